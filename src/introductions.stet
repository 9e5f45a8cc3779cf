// What advice needs to know about introductions. lead_in.stet finds the stories that would come
// between one and its report.
import ./advice_rules { is_ahead_of, will_air }
import ./as_run { AsRun }
import ./names { Name, share_viewers }
import ./plan { Plan }
import ./schedule { Lane }

pub fn report_of(plan: Plan, story: Str) -> Name? { plan.stories.get(story)?.introduces }

pub fn bundle_of(plan: Plan, story: Name) -> Name { report_of(plan, story) else story }

// Whether this story introduces another introduction, which puts the two in different bundles.
pub fn is_in_chain(plan: Plan, story: Name) -> Bool {
  report_of(plan, story) is some(report) and report_of(plan, report) is not none
}

// A lane's promised reports that are on standby, each with the introductions that promise it.
pub type Promises = Map<Name, List<Name>>

pub fn promises_in(plan: Plan, as_run: AsRun, lane: Lane) -> Promises {
  var introduced = Promises(), promises = Promises()
  for airing in as_run.airings {
    if share_viewers(airing.lane.feed, lane.feed) {
      note_introduction(edit introduced, plan, airing.story)
    }
  }

  for slot in plan.slots {
    is_seen_earlier = slot.role is not :standby
      and slot.lane.segment < lane.segment
      and not as_run.is_past(slot.lane.segment)
      and share_viewers(slot.lane.feed, lane.feed)
    if is_seen_earlier { note_introduction(edit introduced, plan, slot.story) }
  }

  for slot in plan.slots {
    if slot.lane != lane { continue }
    if slot.role is not :standby {
      note_introduction(edit introduced, plan, slot.story)
    } else if introduced.get(slot.story) is some(introductions)
        and report_of(plan, slot.story) is none {
      promises[slot.story] = introductions
    }
  }

  promises
}

fn note_introduction(edit introduced: Promises, plan: Plan, story: Name) {
  if report_of(plan, story) is some(report) { introduced.get_or_insert(report, []).push(story) }
}

// The reports whose introductions this lane's viewers will have seen, even if the report's own
// bundle is dropped.
pub fn introduced_reports(plan: Plan, as_run: AsRun, lane: Lane) -> Set<Name> {
  claim every airing in as_run.airings {
    if share_viewers(airing.lane.feed, lane.feed)
        and report_of(plan, airing.story) is some(report) {
      result.has(report)
    }
  }

  claim every slot in plan.slots {
    if will_air(as_run, slot)
        and share_viewers(slot.lane.feed, lane.feed)
        and report_of(plan, slot.story) is some(report) {
      result.has(report) or (slot.lane == lane and report_of(plan, report) is none)
    }
  }

  aired = as_run.airings.filter(airing => share_viewers(airing.lane.feed, lane.feed))
  staying = plan.slots.filter(slot => {
    slot.role is not :standby
      and not as_run.is_past(slot.lane.segment)
      and share_viewers(slot.lane.feed, lane.feed)
      and (slot.lane != lane or is_in_chain(plan, slot.story))
  })

  Set.of(
    aired.filter_map(airing => report_of(plan, airing.story))
      + staying.filter_map(slot => report_of(plan, slot.story))
  )
}

// The lane's introductions whose reports aren't later in it.
pub fn misplaced_introductions(plan: Plan, lane: Lane) -> Set<Name> {
  claim every story in result { report_of(plan, story) is not none }
  claim every slot in plan.slots {
    if slot.lane == lane and report_of(plan, slot.story) is some(report) {
      result.has(slot.story) or is_ahead_of(plan.slots, lane, slot.story, report)
    }
  }

  var misplaced = Set<Name>(), later = Set<Name>()
  for at, slot in reverse plan.slots {
    invariant every story in later {
      any j, other in plan.slots { j >= at and other.lane == lane and other.story == story }
    }

    invariant every i, other in plan.slots {
      if i >= at and other.lane == lane and report_of(plan, other.story) is some(report) {
        misplaced.has(other.story) or is_ahead_of(plan.slots, lane, other.story, report)
      }
    }

    if slot.lane != lane { continue }
    if report_of(plan, slot.story) is some(report) and not later.has(report) {
      misplaced.add(slot.story)
    }

    later.add(slot.story)
  }

  misplaced
}
