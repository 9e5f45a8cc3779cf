// What each job may change in a bulletin, whatever its commands are. `commands.run` is proved to
// keep to this.
import ./as_run { Airing, AsRun }
import ./jobs { Job }
import ./names { Name, national }
import ./plan { Plan, Slot }
import ./schedule { Lane }

// Only the national director changes the segment, and that takes every feed along.
pub spec fn may_change_record(job: Job, before: AsRun, after: AsRun) -> Bool {
  is_same_segment =
    after.segments_begun == before.segments_begun and after.is_finished == before.is_finished
  match job {
    :producer | :monitor => after == before
    :prompter(feed) => is_same_segment
      and only_scrolls(before.airings, after.airings)
      and is_only_in(feed, before.airings, after.airings)
    :director(feed) => only_ends_and_starts(before.airings, after.airings)
      and if is_same_segment {
        is_only_in(feed, before.airings, after.airings)
      } else {
        feed == national
      }
  }
}

spec fn only_scrolls(before: [Airing], after: [Airing]) -> Bool {
  after.size == before.size and every i, was in before {
    after[i].lane == was.lane
      and after[i].story == was.story
      and after[i].presenter == was.presenter
      and after[i].started == was.started
      and after[i].ended == was.ended
  }
}

spec fn only_ends_and_starts(before: [Airing], after: [Airing]) -> Bool {
  every i, was in before {
    after.get(i) is some(now) and now == Airing { ..was, ended: now.ended }
  }
}

spec fn is_only_in(feed: Name, before: [Airing], after: [Airing]) -> Bool {
  every i, airing in after { airing.lane.feed == feed or before.get(i) == airing }
}

// A director only takes stories out of the running order, and a region's only out of its own.
// The rest keep their order.
pub spec fn may_change_plan(job: Job, before: Plan, after: Plan) -> Bool {
  match job {
    :producer => true
    :prompter(_) | :monitor => identical(after, before)
    :director(feed) => identical(after.stories, before.stories)
      and identical(after.presenters, before.presenters)
      and identical(after.slacks, before.slacks)
      and (every slot in after.slots { before.slots.has(slot) })
      and keeps_order(before.slots, after.slots)
      and (feed == national
        or every lane: Lane { lane.feed == feed or has_same_order(lane, before, after) })
  }
}

spec fn keeps_order(before: [Slot], after: [Slot]) -> Bool {
  every j, later in after {
    every i in 0..j { is_ahead_in(before, after[i], later) }
  }
}

spec fn is_ahead_in(slots: [Slot], first: Slot, second: Slot) -> Bool {
  any j, later in slots {
    later == second and any i in 0..j { slots[i] == first }
  }
}

spec fn has_same_order(lane: Lane, before: Plan, after: Plan) -> Bool {
  after.slots.filter(slot => slot.lane == lane) == before.slots.filter(slot => slot.lane == lane)
}
