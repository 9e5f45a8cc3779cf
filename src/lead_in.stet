// Follows each region's viewers through their blocks, to find where an introduction leads straight
// into its report.
import ./as_run { AsRun }
import ./names { Name, share_viewers }
import ./plan { Plan, Slot }

// ## The rule
// A position is an index into the plan's slots, or -1 for the last story that the viewers saw.

// Whether airing this slot would give some viewers an unrelated story, in place of the report that
// they'd been led into. Another introduction to that report isn't unrelated.
pub spec fn would_interrupt(plan: Plan, as_run: AsRun, at: Int) -> Bool {
  any region in plan.schedule.regions {
    any to, report in plan.slots {
      any from in -1..plan.slots.size {
        is_lead_in(plan, as_run, region, from, to)
          and is_between(plan, as_run, region, from, at, to)
          and not introduces(plan, plan.slots[at].story, report.story)
      }
    }
  }
}

// Whether these are an introduction and its report, with only standby stories between them for this
// region's viewers. An introduction that's on standby itself only leads into its own block.
pub spec fn is_lead_in(plan: Plan, as_run: AsRun, region: Name, from: Int, to: Int) -> Bool {
  report = plan.slots.get(to) else return false
  is_introduction = match plan.slots.get(from) {
    some(slot) => is_to_come(as_run, region, slot)
      and introduces(plan, slot.story, report.story)
      and (slot.role is not :standby or slot.lane == report.lane)
    none => any i, airing in as_run.airings {
      is_last_seen(as_run, region, i) and introduces(plan, airing.story, report.story)
    }
  }

  is_introduction
    and is_to_come(as_run, region, report)
    and comes_before(plan.slots, from, to)
    and every at, slot in plan.slots {
      if is_between(plan, as_run, region, from, at, to) { slot.role is :standby }
    }
}

pub spec fn is_between(
  plan: Plan,
  as_run: AsRun,
  region: Name,
  from: Int,
  at: Int,
  to: Int,
) -> Bool {
  plan.slots.get(at) is some(slot)
    and is_to_come(as_run, region, slot)
    and comes_before(plan.slots, from, at)
    and comes_before(plan.slots, at, to)
}

spec fn is_to_come(as_run: AsRun, region: Name, slot: Slot) -> Bool {
  share_viewers(region, slot.lane.feed)
    and not as_run.is_finished
    and slot.lane.segment + 1 >= as_run.segments_begun
}

spec fn comes_before(slots: [Slot], first: Int, second: Int) -> Bool {
  later = slots.get(second) else return false
  earlier = slots.get(first) else return first == -1
  earlier.lane.segment < later.lane.segment
    or (earlier.lane.segment == later.lane.segment and first < second)
}

// That includes any story that's on air, as consistency.stet says.
spec fn is_last_seen(as_run: AsRun, region: Name, at: Int) -> Bool {
  every i, airing in as_run.airings {
    if i >= at { share_viewers(region, airing.lane.feed) == (i == at) }
  }
}

spec fn introduces(plan: Plan, story: Name, report: Name) -> Bool {
  plan.stories.get(story)?.introduces == report
}
