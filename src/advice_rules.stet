// What makes advice safe. Every suggestion, and all that ACCEPT takes, is proved to keep to this.
import ./as_run { AsRun }
import ./introductions { is_in_chain }
import ./lead_in { would_interrupt }
import ./names { Name, share_viewers }
import ./plan { Plan, Place }
import ./schedule { BlockId }

pub spec fn is_safe(plan: Plan, as_run: AsRun, block: BlockId, drop: [Name], add: [Name]) -> Bool {
  cuts_only_optional(plan, block, drop)
    and strands_nothing(plan, as_run, block, drop)
    and adds_only_standby(plan, block, add)
    and adds_no_lone_introduction(plan, block, drop, add)
    and adds_no_interruption(plan, as_run, block, add)
    and keeps_introductions_of_added(plan, drop, add)
}

pub spec fn cuts_only_optional(plan: Plan, block: BlockId, drop: [Name]) -> Bool {
  (every story in drop {
    any place in plan.places {
      place.block == block and place.story == story and place.role is :optional
    }
  })
    and every place in plan.places {
      if place.block == block and place.role is :required { not drop.has(place.story) }
    }
}

// If any of this block's viewers has seen an introduction, or will after the cut, its report stays.
pub spec fn strands_nothing(plan: Plan, as_run: AsRun, block: BlockId, drop: [Name]) -> Bool {
  (every airing in as_run.airings {
    if share_viewers(airing.block.feed, block.feed) {
      not introduces_one_of(plan, airing.story, drop)
    }
  })
    and every place in plan.places {
      if will_air(as_run, place)
          and share_viewers(place.block.feed, block.feed)
          and introduces_one_of(plan, place.story, drop) {
        place.block == block and drop.has(place.story)
      }
    }
}

pub spec fn will_air(as_run: AsRun, place: Place) -> Bool {
  place.role is not :standby
    and not as_run.is_finished
    and place.block.segment + 1 >= as_run.segments_begun
}

pub spec fn introduces_one_of(plan: Plan, story: Name, reports: [Name]) -> Bool {
  plan.stories.get(story)?.introduces is some(report) and reports.has(report)
}

pub spec fn adds_only_standby(plan: Plan, block: BlockId, add: [Name]) -> Bool {
  every story in add {
    any place in plan.places {
      place.block == block and place.story == story and place.role is :standby
    }
  }
}

spec fn adds_no_lone_introduction(plan: Plan, block: BlockId, drop: [Name], add: [Name]) -> Bool {
  every story in add {
    if plan.stories.get(story)?.introduces is some(report) {
      not drop.has(report)
        and will_be_in(plan, block, report, add)
        and is_ahead_of(plan.places, block, story, report)
    }
  }
}

// A report isn't added as its introduction is dropped. `is_in_chain` explains the exception.
spec fn keeps_introductions_of_added(plan: Plan, drop: [Name], add: [Name]) -> Bool {
  every story in drop {
    is_in_chain(plan, story) or not introduces_one_of(plan, story, add)
  }
}

// Only another introduction to a report is added between it and one that leads straight into it.
pub spec fn adds_no_interruption(plan: Plan, as_run: AsRun, block: BlockId, add: [Name]) -> Bool {
  every at, place in plan.places {
    if place.block == block and add.has(place.story) { not would_interrupt(plan, as_run, at) }
  }
}

pub spec fn is_ahead_of(places: [Place], block: BlockId, story: Name, other: Name) -> Bool {
  any i, place in places {
    place.block == block
      and place.story == story
      and any j, later in places { i < j and later.block == block and later.story == other }
  }
}

pub spec fn will_be_in(plan: Plan, block: BlockId, story: Name, add: [Name]) -> Bool {
  (any place in plan.places { place.block == block and place.story == story })
    and every place in plan.places {
      if place.block == block and place.story == story {
        place.role is not :standby or add.has(story)
      }
    }
}
