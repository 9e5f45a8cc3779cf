// What each job may change in a bulletin, whatever its commands are. `commands.run` is proved to
// keep to this.
import ./as_run { Airing, AsRun }
import ./jobs { Job }
import ./names { Name, national }
import ./plan { Plan, Place }
import ./schedule { BlockId }

// Only the national director changes the segment, and that takes every feed along.
pub spec fn may_change_record(job: Job, before: AsRun, after: AsRun) -> Bool {
  is_same_segment =
    after.segments_begun == before.segments_begun and after.is_finished == before.is_finished
  match job {
    :producer | :monitor => after == before
    :prompter(feed) => is_same_segment
      and only_scrolls(before.airings, after.airings)
      and is_only_in(feed, before.airings, after.airings)
    :director(feed) => only_ends_and_starts(before.airings, after.airings)
      and if is_same_segment {
        is_only_in(feed, before.airings, after.airings)
      } else {
        feed == national
      }
  }
}

spec fn only_scrolls(before: [Airing], after: [Airing]) -> Bool {
  after.size == before.size and every i, was in before {
    after[i].block == was.block
      and after[i].story == was.story
      and after[i].presenter == was.presenter
      and after[i].started == was.started
      and after[i].ended == was.ended
  }
}

spec fn only_ends_and_starts(before: [Airing], after: [Airing]) -> Bool {
  every i, was in before {
    after.get(i) is some(now) and now == Airing { ..was, ended: now.ended }
  }
}

spec fn is_only_in(feed: Name, before: [Airing], after: [Airing]) -> Bool {
  every i, airing in after { airing.block.feed == feed or before.get(i) == airing }
}

// A director only takes stories out of the running order, and a region's only out of its own.
// The rest keep their order.
pub spec fn may_change_plan(job: Job, before: Plan, after: Plan) -> Bool {
  match job {
    :producer => true
    :prompter(_) | :monitor => identical(after, before)
    :director(feed) => identical(after.stories, before.stories)
      and identical(after.presenters, before.presenters)
      and identical(after.slacks, before.slacks)
      and (every place in after.places { before.places.has(place) })
      and keeps_order(before.places, after.places)
      and (feed == national
        or every block: BlockId { block.feed == feed or has_same_order(block, before, after) })
  }
}

spec fn keeps_order(before: [Place], after: [Place]) -> Bool {
  every j, later in after {
    every i in 0..j { is_ahead_in(before, after[i], later) }
  }
}

spec fn is_ahead_in(places: [Place], first: Place, second: Place) -> Bool {
  any j, later in places {
    later == second and any i in 0..j { places[i] == first }
  }
}

spec fn has_same_order(block: BlockId, before: Plan, after: Plan) -> Bool {
  after.places.filter(place => place.block == block)
    == before.places.filter(place => place.block == block)
}
