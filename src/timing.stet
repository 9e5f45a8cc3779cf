// Times a lane backward from its join. Times are in seconds since 1970.
import ./as_run { Airing, AsRun }
import ./names { Second }
import ./plan { Plan, Slot }
import ./schedule { Lane }

// `back_time` is when the story has to start, for the lane to end at its join.
pub data TimedSlot { slot: Slot, seconds: Size, back_time: Int }

// `over` is how long after its join the lane will end, so it's negative if the lane is short.
pub data Timing { slots: List<TimedSlot>, over: Int }

pub fn time_lane(plan: Plan, as_run: AsRun, lane: Lane, now: Second) -> Timing {
  spec join = plan.schedule.segments[lane.segment].join

  // A story that starts at its back time ends at the next one's, and the last ends at the join.
  claim every i in 0..result.slots.size { ends_on_time(result.slots, i, join) }

  // The lane is over by as much as its first story is late for its back time.
  claim result.over == free_at(plan, as_run, lane, now) - due_at(result.slots, 0, join)

  // Those are all of the lane's stories, in order, each at its own presenter's speed.
  claim result.slots.size == plan.slots_in(lane).size
  claim every i, timed in result.slots {
    timed.slot == plan.slots_in(lane)[i] and is_length_of(plan, timed.slot, timed.seconds)
  }

  var slots = plan.slots_in(lane)
    .map(slot => TimedSlot { slot, seconds: length_of(plan, slot), back_time: 0 })
  latest_start = set_back_times(edit slots, plan.schedule.segments[lane.segment].join)
  Timing { slots, over: free_at(plan, as_run, lane, now) - latest_start }
}

pub spec fn due_at(slots: [TimedSlot], i: Int, join: Int) -> Int {
  slots.get(i)?.back_time else join
}

pub spec fn ends_on_time(slots: [TimedSlot], i: Int, join: Int) -> Bool {
  slots.get(i) is some(timed)
    and timed.back_time + (if timed.slot.role is :standby { 0 } else { timed.seconds })
      == due_at(slots, i + 1, join)
}

// Returns the earliest of the back times, or the join if there are no stories.
fn set_back_times(edit slots: List<TimedSlot>, join: Second) -> Int {
  claim slots.size == old slots.size and result == due_at(slots, 0, join)
  claim every i in 0..slots.size { ends_on_time(slots, i, join) }
  claim every i, timed in slots {
    timed.slot == (old slots)[i].slot and timed.seconds == (old slots)[i].seconds
  }

  var back_time: Int = join
  for at in reverse 0..slots.size {
    if slots[at].slot.role is not :standby { back_time -= slots[at].seconds }
    slots[at].back_time = back_time
  }

  back_time
}

// There's time for the clip and for this presenter to read every word, and under a second to spare.
pub spec fn is_length_of(plan: Plan, slot: Slot, seconds: Int) -> Bool {
  plan.stories.get(slot.story) is some(story)
    and plan.presenters.get(slot.presenter) is some(speed)
    and 0 <= (seconds - story.clip_seconds) * speed - story.words * 60 < speed
}

fn length_of(plan: Plan, slot: Slot) -> Size {
  claim is_length_of(plan, slot, result)

  plan.story(slot.story).seconds_from(0, plan.speed_of(slot.presenter))
}

// When the lane's next story can start. A later segment starts at the join before it, however the
// segment on air is running, since that join is fixed.
pub fn free_at(plan: Plan, as_run: AsRun, lane: Lane, now: Second) -> Int {
  claim result >= now
  claim if lane.segment >= as_run.segments_begun {
    result == max(now, plan.schedule.segments.get(lane.segment - 1)?.join else plan.schedule.starts)
  }

  if as_run.segment() != lane.segment { return max(plan.schedule.start_of(lane.segment), now) }
  airing = as_run.on_air(lane.feed) else return now
  expected_end(plan, airing, now)
}

// This counts from the prompter's line, so it follows the pace that the presenter has really kept.
pub fn expected_end(plan: Plan, airing: Airing, now: Second) -> Int {
  remaining = plan.story(airing.story).seconds_from(airing.line, plan.speed_of(airing.presenter))
  max(airing.line_started + remaining, now)
}
