// What makes advice safe. Every suggestion, and all that ACCEPT takes, is proved to keep to this.
import ./as_run { AsRun }
import ./introductions { is_in_chain }
import ./lead_in { would_interrupt }
import ./names { Name, share_viewers }
import ./plan { Plan, Slot }
import ./schedule { Lane }

pub spec fn is_safe(plan: Plan, as_run: AsRun, lane: Lane, drop: [Name], add: [Name]) -> Bool {
  cuts_only_optional(plan, lane, drop)
    and strands_nothing(plan, as_run, lane, drop)
    and adds_only_standby(plan, lane, add)
    and adds_no_lone_introduction(plan, lane, drop, add)
    and adds_no_interruption(plan, as_run, lane, add)
    and keeps_introductions_of_added(plan, drop, add)
}

pub spec fn cuts_only_optional(plan: Plan, lane: Lane, drop: [Name]) -> Bool {
  (every story in drop {
    any slot in plan.slots {
      slot.lane == lane and slot.story == story and slot.role is :optional
    }
  })
    and every slot in plan.slots {
      if slot.lane == lane and slot.role is :required { not drop.has(slot.story) }
    }
}

// If any of this lane's viewers has seen an introduction, or will after the cut, its report stays.
pub spec fn strands_nothing(plan: Plan, as_run: AsRun, lane: Lane, drop: [Name]) -> Bool {
  (every airing in as_run.airings {
    if share_viewers(airing.lane.feed, lane.feed) {
      not introduces_one_of(plan, airing.story, drop)
    }
  })
    and every slot in plan.slots {
      if will_air(as_run, slot)
          and share_viewers(slot.lane.feed, lane.feed)
          and introduces_one_of(plan, slot.story, drop) {
        slot.lane == lane and drop.has(slot.story)
      }
    }
}

pub spec fn will_air(as_run: AsRun, slot: Slot) -> Bool {
  slot.role is not :standby
    and not as_run.is_finished
    and slot.lane.segment + 1 >= as_run.segments_begun
}

pub spec fn introduces_one_of(plan: Plan, story: Name, reports: [Name]) -> Bool {
  plan.stories.get(story)?.introduces is some(report) and reports.has(report)
}

pub spec fn adds_only_standby(plan: Plan, lane: Lane, add: [Name]) -> Bool {
  every story in add {
    any slot in plan.slots {
      slot.lane == lane and slot.story == story and slot.role is :standby
    }
  }
}

spec fn adds_no_lone_introduction(plan: Plan, lane: Lane, drop: [Name], add: [Name]) -> Bool {
  every story in add {
    if plan.stories.get(story)?.introduces is some(report) {
      not drop.has(report)
        and will_be_in(plan, lane, report, add)
        and is_ahead_of(plan.slots, lane, story, report)
    }
  }
}

// A report isn't added as its introduction is dropped. `is_in_chain` explains the exception.
spec fn keeps_introductions_of_added(plan: Plan, drop: [Name], add: [Name]) -> Bool {
  every story in drop {
    is_in_chain(plan, story) or not introduces_one_of(plan, story, add)
  }
}

// Only another introduction to a report is added between it and one that leads straight into it.
pub spec fn adds_no_interruption(plan: Plan, as_run: AsRun, lane: Lane, add: [Name]) -> Bool {
  every at, slot in plan.slots {
    if slot.lane == lane and add.has(slot.story) { not would_interrupt(plan, as_run, at) }
  }
}

pub spec fn is_ahead_of(slots: [Slot], lane: Lane, story: Name, other: Name) -> Bool {
  any i, slot in slots {
    slot.lane == lane
      and slot.story == story
      and any j, later in slots { i < j and later.lane == lane and later.story == other }
  }
}

pub spec fn will_be_in(plan: Plan, lane: Lane, story: Name, add: [Name]) -> Bool {
  (any slot in plan.slots { slot.lane == lane and slot.story == story })
    and every slot in plan.slots {
      if slot.lane == lane and slot.story == story { slot.role is not :standby or add.has(story) }
    }
}
