// What the code takes for granted about a bulletin. `State.rules` has every change prove that it
// keeps all of this true. None of it runs, as it would if it were a claim on a saved type, which is
// tested each time that a row is read.
import ./as_run { AsRun }
import ./names { Name, share_viewers }
import ./plan { Plan }
import ./schedule { BlockId, Schedule }
import ./story { count_words }

pub spec fn holds(plan: Plan, as_run: AsRun) -> Bool {
  stories_are_whole(plan)
    and places_exist(plan, as_run)
    and has_no_repeats(plan, as_run)
    and airs_one_at_a_time(plan.schedule, as_run)
    and nothing_follows_what_is_on_air(as_run)
    and prompters_are_in_their_scripts(plan, as_run)
}

// Each story's `words` is its script's count, and any report that it introduces exists.
spec fn stories_are_whole(plan: Plan) -> Bool {
  every name: Name {
    if plan.stories.get(name) is some(story) {
      (if count_words(story.script) returns count { story.words == count })
        and (story.introduces is not some(report) or plan.stories.has(report))
    }
  }
}

// Whatever is placed or has aired has a story, a presenter and a block.
spec fn places_exist(plan: Plan, as_run: AsRun) -> Bool {
  (every place in plan.places { can_air(plan, place.block, place.story, place.presenter) })
    and every airing in as_run.airings {
      can_air(plan, airing.block, airing.story, airing.presenter)
    }
}

spec fn can_air(plan: Plan, block: BlockId, story: Name, presenter: Name) -> Bool {
  plan.schedule.has_block(block) and plan.stories.has(story) and plan.presenters.has(presenter)
}

// No viewer gets a story twice.
spec fn has_no_repeats(plan: Plan, as_run: AsRun) -> Bool {
  (every i, a in plan.places {
    every j, b in plan.places {
      if a.story == b.story and share_viewers(a.block.feed, b.block.feed) { i == j }
    }
  })
    and (every i, a in as_run.airings {
      every j, b in as_run.airings {
        if a.story == b.story and share_viewers(a.block.feed, b.block.feed) { i == j }
      }
    })
    and every place in plan.places {
      every airing in as_run.airings {
        place.story != airing.story or not share_viewers(place.block.feed, airing.block.feed)
      }
    }
}

// A feed has at most one story on air, and it's in the segment that's on air.
spec fn airs_one_at_a_time(schedule: Schedule, as_run: AsRun) -> Bool {
  as_run.segments_begun <= schedule.segments.size
    and (every airing in as_run.airings {
      if airing.ended is none {
        not as_run.is_finished and airing.block.segment + 1 == as_run.segments_begun
      }
    })
    and every i, a in as_run.airings {
      every j, b in as_run.airings {
        if a.ended is none and b.ended is none and a.block.feed == b.block.feed { i == j }
      }
    }
}

// A story that's on air is the last that its viewers have seen.
spec fn nothing_follows_what_is_on_air(as_run: AsRun) -> Bool {
  every i, a in as_run.airings {
    every j, b in as_run.airings {
      if a.ended is none and share_viewers(a.block.feed, b.block.feed) { j <= i }
    }
  }
}

// A clip with no script has its prompter at line 0.
spec fn prompters_are_in_their_scripts(plan: Plan, as_run: AsRun) -> Bool {
  every airing in as_run.airings {
    if plan.stories.get(airing.story) is some(story) {
      airing.furthest_line == 0 or airing.furthest_line < story.script.size
    }
  }
}
