// Times a block backward from its join. Times are in seconds since 1970.
import ./as_run { Airing, AsRun }
import ./names { Second }
import ./plan { Plan, Place }
import ./schedule { BlockId }

// `back_time` is when the story has to start, for the block to end at its join.
pub data TimedPlace { place: Place, seconds: Size, back_time: Int }

// `over` is how long after its join the block will end, so it's negative if the block is short.
pub data Timing { places: List<TimedPlace>, over: Int }

pub fn time_block(plan: Plan, as_run: AsRun, block: BlockId, now: Second) -> Timing {
  spec join = plan.schedule.segments[block.segment].join

  // A story that starts at its back time ends at the next one's, and the last ends at the join.
  claim every i in 0..result.places.size { ends_on_time(result.places, i, join) }

  // The block is over by as much as its first story is late for its back time.
  claim result.over == free_at(plan, as_run, block, now) - due_at(result.places, 0, join)

  // Those are all of the block's stories, in order, each at its own presenter's speed.
  claim result.places.size == plan.places_in(block).size
  claim every i, timed in result.places {
    timed.place == plan.places_in(block)[i] and is_length_of(plan, timed.place, timed.seconds)
  }

  var places = plan.places_in(block)
    .map(place => TimedPlace { place, seconds: length_of(plan, place), back_time: 0 })
  latest_start = set_back_times(edit places, plan.schedule.segments[block.segment].join)
  Timing { places, over: free_at(plan, as_run, block, now) - latest_start }
}

pub spec fn due_at(places: [TimedPlace], i: Int, join: Int) -> Int {
  places.get(i)?.back_time else join
}

pub spec fn ends_on_time(places: [TimedPlace], i: Int, join: Int) -> Bool {
  places.get(i) is some(timed)
    and timed.back_time + (if timed.place.role is :standby { 0 } else { timed.seconds })
      == due_at(places, i + 1, join)
}

// Returns the earliest of the back times, or the join if there are no stories.
fn set_back_times(edit places: List<TimedPlace>, join: Second) -> Int {
  claim places.size == old places.size and result == due_at(places, 0, join)
  claim every i in 0..places.size { ends_on_time(places, i, join) }
  claim every i, timed in places {
    timed.place == (old places)[i].place and timed.seconds == (old places)[i].seconds
  }

  var back_time: Int = join
  for at in reverse 0..places.size {
    if places[at].place.role is not :standby { back_time -= places[at].seconds }
    places[at].back_time = back_time
  }

  back_time
}

// There's time for the clip and for this presenter to read every word, and under a second to spare.
pub spec fn is_length_of(plan: Plan, place: Place, seconds: Int) -> Bool {
  plan.stories.get(place.story) is some(story)
    and plan.presenters.get(place.presenter) is some(speed)
    and 0 <= (seconds - story.clip_seconds) * speed - story.words * 60 < speed
}

fn length_of(plan: Plan, place: Place) -> Size {
  claim is_length_of(plan, place, result)

  plan.story(place.story).seconds_from(0, plan.speed_of(place.presenter))
}

// When the block's next story can start. A later segment starts at the join before it, however the
// segment on air is running, since that join is fixed.
pub fn free_at(plan: Plan, as_run: AsRun, block: BlockId, now: Second) -> Int {
  claim result >= now
  claim if block.segment >= as_run.segments_begun {
    result
      == max(now, plan.schedule.segments.get(block.segment - 1)?.join else plan.schedule.starts)
  }

  if as_run.segment() != block.segment { return max(plan.schedule.start_of(block.segment), now) }
  airing = as_run.on_air(block.feed) else return now
  expected_end(plan, airing, now)
}

// This counts from the prompter's line, so it follows the pace that the presenter has really kept.
pub fn expected_end(plan: Plan, airing: Airing, now: Second) -> Int {
  remaining = plan.story(airing.story).seconds_from(airing.line, plan.speed_of(airing.presenter))
  max(airing.line_started + remaining, now)
}
