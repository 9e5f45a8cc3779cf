// What advice needs to know about introductions. lead_in.stet finds the stories that would come
// between one and its report.
import ./advice_rules { is_ahead_of, will_air }
import ./as_run { AsRun }
import ./names { Name, share_viewers }
import ./plan { Plan, Slot }
import ./schedule { Lane }

pub fn report_of(plan: Plan, story: Str) -> Name? { plan.stories.get(story)?.introduces }

// A report and its introductions make a bundle, which is named after the report. Any other story is
// a bundle by itself. Advice drops or adds a bundle's stories in one lane together.
pub fn bundle_of(plan: Plan, story: Name) -> Name { report_of(plan, story) else story }

// Whether this story introduces another introduction. That puts it in a different bundle from its
// own report, so advice can't change the two together. The rule for such a story is:
// - It's never added, since its report might not be.
// - While viewers will get it, its report isn't dropped, even from the same lane.
// - It can be dropped without its report, even by advice that adds the report.
// - It doesn't promise its report.
pub fn is_in_chain(plan: Plan, story: Name) -> Bool {
  report_of(plan, story) is some(report) and report_of(plan, report) is not none
}

// ## The introductions that viewers get

data Introduction { story: Name, report: Name }

// Those that any of this feed's viewers has seen, and those that they will see in a slot that
// `counts`.
inline fn introductions_for(
  plan: Plan,
  as_run: AsRun,
  feed: Name,
  counts: fn(Slot) -> Bool,
) -> List<Introduction> {
  seen = as_run.airings.filter_map(airing => {
    if share_viewers(airing.lane.feed, feed) { introduction_by(plan, airing.story) } else { none }
  })

  to_come = plan.slots.filter_map(slot => {
    will_be_seen = slot.role is not :standby
      and not as_run.is_past(slot.lane.segment)
      and share_viewers(slot.lane.feed, feed)
    if will_be_seen and counts(slot) { introduction_by(plan, slot.story) } else { none }
  })

  seen + to_come
}

fn introduction_by(plan: Plan, story: Name) -> Introduction? {
  report = try report_of(plan, story)
  Introduction { story, report }
}

// A lane's promised reports that are on standby, each with the introductions that promise it.
pub type Promises = Map<Name, List<Name>>

// Only an introduction that's ahead of its report promises it. So this starts with those before the
// lane's waiting stories, and takes in the lane's own as it passes them.
pub fn promises_in(plan: Plan, as_run: AsRun, lane: Lane) -> Promises {
  earlier = introductions_for(plan, as_run, lane.feed, slot => slot.lane.segment < lane.segment)
  var introduced = Promises(), promises = Promises()
  for introduction in take earlier { note_introduction(edit introduced, introduction) }

  for slot in plan.slots {
    if slot.lane != lane { continue }
    if slot.role is not :standby {
      introduction = introduction_by(plan, slot.story) else continue
      note_introduction(edit introduced, introduction)
    } else if introduced.get(slot.story) is some(introductions)
        and not introductions.any(story => is_in_chain(plan, story)) {
      promises[slot.story] = introductions
    }
  }

  promises
}

fn note_introduction(edit introduced: Promises, take introduction: Introduction) {
  Introduction { story, report } = take introduction
  introduced.get_or_insert(report, []).push(story)
}

// The reports that this lane can't drop, because its viewers would still get an introduction.
// Unlike a promise, that may come after the report. The lane's own waiting introductions don't
// count, since they'd be dropped in the report's bundle, unless they're in a chain.
pub fn introduced_reports(plan: Plan, as_run: AsRun, lane: Lane) -> Set<Name> {
  claim every airing in as_run.airings {
    if share_viewers(airing.lane.feed, lane.feed)
        and report_of(plan, airing.story) is some(report) {
      result.has(report)
    }
  }

  claim every slot in plan.slots {
    if will_air(as_run, slot)
        and share_viewers(slot.lane.feed, lane.feed)
        and report_of(plan, slot.story) is some(report) {
      result.has(report) or (slot.lane == lane and report_of(plan, report) is none)
    }
  }

  staying = introductions_for(plan, as_run, lane.feed, slot => {
    slot.lane != lane or is_in_chain(plan, slot.story)
  })

  Set.of(staying.map(introduction => introduction.report))
}

// ## Introductions that can't be added

// The lane's introductions whose reports aren't later in it.
pub fn misplaced_introductions(plan: Plan, lane: Lane) -> Set<Name> {
  claim every story in result { report_of(plan, story) is not none }
  claim every slot in plan.slots {
    if slot.lane == lane and report_of(plan, slot.story) is some(report) {
      result.has(slot.story) or is_ahead_of(plan.slots, lane, slot.story, report)
    }
  }

  var misplaced = Set<Name>(), later = Set<Name>()
  for at, slot in reverse plan.slots {
    invariant every story in later {
      any j, other in plan.slots { j >= at and other.lane == lane and other.story == story }
    }

    invariant every i, other in plan.slots {
      if i >= at and other.lane == lane and report_of(plan, other.story) is some(report) {
        misplaced.has(other.story) or is_ahead_of(plan.slots, lane, other.story, report)
      }
    }

    if slot.lane != lane { continue }
    if report_of(plan, slot.story) is some(report) and not later.has(report) {
      misplaced.add(slot.story)
    }

    later.add(slot.story)
  }

  misplaced
}
