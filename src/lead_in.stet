// Follows each region's viewers through their blocks, to find where an introduction leads straight
// into its report.
import ./as_run { AsRun }
import ./introductions { report_of }
import ./names { Name, share_viewers }
import ./plan { Plan, Slot }
import ./schedule { Lane }

// The standby stories that would come between an introduction and a report that's next after it.
pub fn interruptions(plan: Plan, as_run: AsRun, lane: Lane) -> Set<Name> {
  claim every at, slot in plan.slots {
    if slot.lane == lane and would_interrupt(plan, as_run, at) { result.has(slot.story) }
  }

  // Following the viewers finds only the introductions that air. One on standby needs a second
  // pass, because the same advice could add it along with the story that would interrupt it.
  var found = after_airing_introductions(plan, as_run, lane)
  add_after_standby_introductions(edit found, plan, lane)

  // A standby introduction only leads into its own lane, which is all that the second pass reads.
  prove every region in plan.schedule.regions {
    every to, report in plan.slots {
      every from, introduction in plan.slots {
        every at, slot in plan.slots {
          if introduction.role is :standby
              and slot.lane == lane
              and is_lead_in(plan, as_run, region, from, to)
              and is_between(plan, as_run, region, from, at, to) {
            report.lane == lane and from < at < to and are_on_standby(plan, lane, from + 1, to)
          }
        }
      }
    }
  }

  found
}

// Finds those for each introduction that some of the lane's viewers saw last, or will see.
fn after_airing_introductions(plan: Plan, as_run: AsRun, lane: Lane) -> Set<Name> {
  claim every region in plan.schedule.regions {
    if share_viewers(region, lane.feed) { has_followed(result, plan, as_run, lane, region) }
  }

  order = positions_to_come(plan, as_run, lane.feed)
  var found = Set<Name>()
  for done, region in plan.schedule.regions {
    invariant every i, other in plan.schedule.regions {
      if i < done and share_viewers(other, lane.feed) {
        has_followed(found, plan, as_run, lane, other)
      }
    }

    if share_viewers(region, lane.feed) {
      follow_viewers(edit found, plan, as_run, lane, region, order)
    }
  }

  found
}

fn add_after_standby_introductions(edit found: Set<Name>, plan: Plan, lane: Lane) {
  claim found.has_all(old found)
  claim every at, slot in plan.slots {
    if slot.role is :standby and slot.lane == lane {
      has_interruptions(found, plan, lane, slot.story, at + 1)
    }
  }

  for at, slot in plan.slots {
    invariant found.has_all(old found)
    invariant every i, other in plan.slots {
      if i < at and other.role is :standby and other.lane == lane {
        has_interruptions(found, plan, lane, other.story, i + 1)
      }
    }

    if slot.role is :standby and slot.lane == lane {
      add_interruptions(edit found, plan, lane, slot.story, at + 1)
    }
  }
}

// The slots that any of this feed's viewers may yet see, in the order that they would air.
fn positions_to_come(plan: Plan, as_run: AsRun, feed: Name) -> List<Size> {
  claim is_in_order(plan, as_run, result) and has_all_to_come(plan, as_run, feed, result)

  var positions = List<Size>()
  for at, slot in plan.slots {
    invariant every i in 0..at {
      if is_to_come(as_run, feed, plan.slots[i]) { positions.has(i) }
    }

    invariant every j, position in positions {
      position < at
        and not as_run.is_past(plan.slots[position].lane.segment)
        and every i in 0..j { positions[i] < position }
    }

    if share_viewers(feed, slot.lane.feed) and not as_run.is_past(slot.lane.segment) {
      positions.push(at)
    }
  }

  positions.sorted_by(at => (plan.slots[at].lane.segment, at))
}

// Adds those for each introduction that this region's viewers saw last, or will see.
fn follow_viewers(
  edit found: Set<Name>,
  plan: Plan,
  as_run: AsRun,
  lane: Lane,
  region: Name,
  order: [Size],
) {
  proved require is_in_order(plan, as_run, order) and has_all_to_come(plan, as_run, region, order)
  claim found.has_all(old found) and has_followed(found, plan, as_run, lane, region)

  // `unrelated` has the lane's standby stories since `previous`, the last that isn't on standby.
  var previous: Str? =
    as_run.airings.last_where(airing => share_viewers(region, airing.lane.feed))?.story
  var unrelated = List<Name>()
  spec var previous_at = -1
  for done, position in order {
    invariant found.has_all(old found)
    invariant every i in 0..done { has_followed_to(found, plan, as_run, lane, region, order[i]) }
    invariant match plan.slots.get(previous_at) {
      some(slot) => previous == slot.story
        and slot.role is not :standby
        and is_to_come(as_run, region, slot)
        and any i in 0..done { order[i] == previous_at }
      none => previous_at == -1 and every i, airing in as_run.airings {
        if is_last_seen(as_run, region, i) { previous == airing.story }
      }
    }

    invariant every i in 0..done {
      slot = plan.slots[order[i]]
      if is_to_come(as_run, region, slot) and comes_before(plan.slots, previous_at, order[i]) {
        slot.role is :standby
          and if slot.lane == lane
              and previous is some(story)
              and report_of(plan, story) is some(report) {
                unrelated.has(slot.story) or introduces(plan, slot.story, report)
              }
      }
    }

    slot = plan.slots[position]
    if not share_viewers(region, slot.lane.feed) { continue }

    prove every at, other in plan.slots {
      if is_to_come(as_run, region, other) and comes_before(plan.slots, at, position) {
        any i in 0..done { order[i] == at }
      }
    }

    prove comes_before(plan.slots, previous_at, position)
    prove every from in -1..plan.slots.size {
      if plan.slots.get(from)?.role != :standby
          and is_lead_in(plan, as_run, region, from, position) {
        from == previous_at
      }
    }

    if previous is some(story)
        and (slot.lane == lane or not unrelated.is_empty())
        and report_of(plan, story) is some(report) {
      if slot.story == report { found.extend(unrelated) }
      if slot.lane == lane and report_of(plan, slot.story) != report { unrelated.push(slot.story) }
    }

    if slot.role is not :standby {
      previous = slot.story
      spec previous_at = position
      unrelated.clear()
    }
  }
}

// Adds those in its own lane for one standby story, which is followed by the slots from `from` on.
fn add_interruptions(edit found: Set<Name>, plan: Plan, lane: Lane, story: Name, from: Size) {
  claim found.has_all(old found) and has_interruptions(found, plan, lane, story, from)

  report = report_of(plan, story) else return
  var report_at = from
  for at in from..plan.slots.size {
    invariant every i, other in plan.slots {
      if from <= i < at and other.lane == lane and other.story == report { i <= report_at }
    }

    slot = plan.slots[at]
    if slot.lane != lane { continue }
    if slot.story == report { report_at = at }
    if slot.role is not :standby { break }
  }

  for at in from..report_at {
    invariant every i, other in plan.slots {
      if from <= i < at and other.lane == lane and report_of(plan, other.story) != report {
        found.has(other.story)
      }
    }

    slot = plan.slots[at]
    if slot.lane == lane and report_of(plan, slot.story) != report { found.add(slot.story) }
  }
}

// ## The rule
// A position is an index into the plan's slots, or -1 for the last story that the viewers saw.

// Whether airing this slot would give some viewers an unrelated story, in place of the report that
// they'd been led into. Another introduction to that report isn't unrelated.
pub spec fn would_interrupt(plan: Plan, as_run: AsRun, at: Int) -> Bool {
  any region in plan.schedule.regions {
    any to, report in plan.slots {
      any from in -1..plan.slots.size {
        is_lead_in(plan, as_run, region, from, to)
          and is_between(plan, as_run, region, from, at, to)
          and not introduces(plan, plan.slots[at].story, report.story)
      }
    }
  }
}

// Whether these are an introduction and its report, with only standby stories between them for this
// region's viewers. An introduction that's on standby itself only leads into its own block.
pub spec fn is_lead_in(plan: Plan, as_run: AsRun, region: Name, from: Int, to: Int) -> Bool {
  report = plan.slots.get(to) else return false
  is_introduction = match plan.slots.get(from) {
    some(slot) => is_to_come(as_run, region, slot)
      and introduces(plan, slot.story, report.story)
      and if slot.role is :standby {
        every at, other in plan.slots {
          if at == to or is_between(plan, as_run, region, from, at, to) { other.lane == slot.lane }
        }
      }
    none => any i, airing in as_run.airings {
      is_last_seen(as_run, region, i) and introduces(plan, airing.story, report.story)
    }
  }

  is_introduction
    and is_to_come(as_run, region, report)
    and comes_before(plan.slots, from, to)
    and every at, slot in plan.slots {
      if is_between(plan, as_run, region, from, at, to) { slot.role is :standby }
    }
}

pub spec fn is_between(
  plan: Plan,
  as_run: AsRun,
  region: Name,
  from: Int,
  at: Int,
  to: Int,
) -> Bool {
  plan.slots.get(at) is some(slot)
    and is_to_come(as_run, region, slot)
    and comes_before(plan.slots, from, at)
    and comes_before(plan.slots, at, to)
}

spec fn is_to_come(as_run: AsRun, region: Name, slot: Slot) -> Bool {
  share_viewers(region, slot.lane.feed)
    and not as_run.is_finished
    and slot.lane.segment + 1 >= as_run.segments_begun
}

spec fn comes_before(slots: [Slot], first: Int, second: Int) -> Bool {
  later = slots.get(second) else return false
  earlier = slots.get(first) else return first == -1
  earlier.lane.segment < later.lane.segment
    or (earlier.lane.segment == later.lane.segment and first < second)
}

// That includes any story that's on air, as consistency.stet says.
spec fn is_last_seen(as_run: AsRun, region: Name, at: Int) -> Bool {
  every i, airing in as_run.airings {
    if i >= at { share_viewers(region, airing.lane.feed) == (i == at) }
  }
}

spec fn introduces(plan: Plan, story: Name, report: Name) -> Bool {
  plan.stories.get(story)?.introduces == report
}

// ## Terms for the proof

spec fn is_in_order(plan: Plan, as_run: AsRun, order: [Size]) -> Bool {
  every i, at in order {
    plan.slots.get(at) is some(slot)
      and not as_run.is_past(slot.lane.segment)
      and every j, other in order { comes_before(plan.slots, at, other) == (i < j) }
  }
}

spec fn has_all_to_come(plan: Plan, as_run: AsRun, feed: Name, order: [Size]) -> Bool {
  every at, slot in plan.slots {
    if is_to_come(as_run, feed, slot) { order.has(at) }
  }
}

spec fn has_followed(
  found: Set<Name>,
  plan: Plan,
  as_run: AsRun,
  lane: Lane,
  region: Name,
) -> Bool {
  every to in 0..plan.slots.size { has_followed_to(found, plan, as_run, lane, region, to) }
}

spec fn has_followed_to(
  found: Set<Name>,
  plan: Plan,
  as_run: AsRun,
  lane: Lane,
  region: Name,
  to: Int,
) -> Bool {
  report = plan.slots.get(to) else return true
  every from in -1..plan.slots.size {
    if plan.slots.get(from)?.role != :standby and is_lead_in(plan, as_run, region, from, to) {
      every at, slot in plan.slots {
        if slot.lane == lane and is_between(plan, as_run, region, from, at, to) {
          found.has(slot.story) or introduces(plan, slot.story, report.story)
        }
      }
    }
  }
}

spec fn has_interruptions(
  found: Set<Name>,
  plan: Plan,
  lane: Lane,
  story: Name,
  from: Int,
) -> Bool {
  every to, report in plan.slots {
    if report.lane == lane
        and report_of(plan, story) == report.story
        and are_on_standby(plan, lane, from, to) {
      every at, slot in plan.slots {
        if from <= at < to and slot.lane == lane and report_of(plan, slot.story) != report.story {
          found.has(slot.story)
        }
      }
    }
  }
}

spec fn are_on_standby(plan: Plan, lane: Lane, from: Int, to: Int) -> Bool {
  every at, slot in plan.slots {
    if from <= at < to and slot.lane == lane { slot.role is :standby }
  }
}
