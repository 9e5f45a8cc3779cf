// Suggests stories to drop and to add, so that a lane meets its join.
//
// A report and its introductions make a bundle, which is named after the report. Any other story is
// a bundle by itself. The search only picks bundles, and `allowed_changes` decides what may be done
// with them, so the rules don't depend on the search.
import json { Json }
import ./as_run { AsRun }
import ./fit { Piece, best_fit }
import ./lead_in { interruptions, report_of, would_interrupt }
import ./names { Name, share_viewers }
import ./plan { Plan, Role, Slot }
import ./schedule { Lane, max_segment_seconds }
import ./timing { TimedSlot, Timing }

// The search grows with the gap, which is only this long if a segment has begun over an hour early.
// Past it, only a lane that's over is worth searching.
const max_gap = 2 * max_segment_seconds

// `leaves` is how far over the lane would then be.
pub data Advice is Json { drop: List<Name>, add: List<Name>, leaves: Int }

data Changes { drop: List<Name>, add: List<Name> }
data Bundles { drop: Set<Name> = Set(), add: Set<Name> = Set() }

// A lane's promised reports that are on standby, each with the introductions that promise it.
type Promises = Map<Name, List<Name>>

// Returns none if no change would help.
pub fn suggest(plan: Plan, as_run: AsRun, lane: Lane, forecast: Timing) -> Advice? {
  claim if result is some(advice) { is_safe(plan, as_run, lane, advice.drop, advice.add) }
  claim if -plan.slack_in(lane) <= forecast.over <= 0 { result is none }

  if -plan.slack_in(lane) <= forecast.over <= 0 { return none }

  promises = promises_in(plan, as_run, lane)
  allowed = allowed_changes(plan, as_run, lane, promises)
  Changes { drop, add } = allowed.only(plan, best_bundles(plan, lane, forecast, allowed, promises))
  if drop.is_empty() and add.is_empty() { return none }
  leaves = forecast.over - seconds_of(forecast, drop) + seconds_of(forecast, add)
  Advice { drop, add, leaves }
}

fn seconds_of(forecast: Timing, stories: [Name]) -> Int {
  forecast.slots.sum(timed => if stories.has(timed.slot.story) { timed.seconds } else { 0 })
}

fn best_bundles(
  plan: Plan,
  lane: Lane,
  forecast: Timing,
  allowed: Changes,
  promises: Promises,
) -> Bundles {
  flexible = Set.of(allowed.drop + allowed.add)
  slots = forecast.slots.filter(timed => flexible.has(timed.slot.story))

  // The gap is the time that there would be to fill, with every flexible story out.
  gap = slots.sum(timed => if timed.slot.role is :optional { timed.seconds } else { 0 })
    - forecast.over
  var bundles = Bundles {}
  if slots.is_empty() or (gap > max_gap and forecast.over <= 0) { return bundles }

  // A bundle has a piece for what it may drop, and then one for what it may add.
  var names = List<Name>(), pieces = List<Piece>()
  for bundle, members in slots.group_by(timed => bundle_of(plan, timed.slot.story)) {
    for role in [Role.optional, Role.standby] {
      var piece = piece_of(members, role) else continue
      piece.mends_promise = promises.get(bundle) is some(introductions)
        and (role is :standby or introductions.all(story => flexible.has(story)))
      piece.needs_previous = names.last() == bundle
      names.push(bundle)
      pieces.push(piece)
    }
  }

  for at, is_in in best_fit(pieces, gap, plan.slack_in(lane)) {
    if is_in == pieces[at].is_in { continue }
    if is_in { bundles.add.add(names[at]) } else { bundles.drop.add(names[at]) }
  }

  bundles
}

fn piece_of(members: [TimedSlot], role: Role) -> Piece? {
  chosen = members.filter(timed => timed.slot.role == role)
  Piece {
    seconds: chosen.sum(timed => timed.seconds),
    is_in: role is :optional,
    priority: try chosen.map(timed => timed.slot.priority).max(),
  }
}

fn promises_in(plan: Plan, as_run: AsRun, lane: Lane) -> Promises {
  var introduced = Promises(), promises = Promises()
  for airing in as_run.airings {
    if share_viewers(airing.lane.feed, lane.feed) {
      note_introduction(edit introduced, plan, airing.story)
    }
  }

  for slot in plan.slots {
    is_seen_earlier = slot.role is not :standby
      and slot.lane.segment < lane.segment
      and not as_run.is_past(slot.lane.segment)
      and share_viewers(slot.lane.feed, lane.feed)
    if is_seen_earlier { note_introduction(edit introduced, plan, slot.story) }
  }

  for slot in plan.slots {
    if slot.lane != lane { continue }
    if slot.role is not :standby {
      note_introduction(edit introduced, plan, slot.story)
    } else if introduced.get(slot.story) is some(introductions)
        and report_of(plan, slot.story) is none {
      promises[slot.story] = introductions
    }
  }

  promises
}

fn note_introduction(edit introduced: Promises, plan: Plan, story: Name) {
  if report_of(plan, story) is some(report) { introduced.get_or_insert(report, []).push(story) }
}

// ## What may be changed

// Tests advice that a producer accepts, which may be out of date. The director may have taken an
// introduction to air since its report was suggested.
pub fn allows(plan: Plan, as_run: AsRun, lane: Lane, drop: [Name], add: [Name]) -> Bool {
  claim if result { is_safe(plan, as_run, lane, drop, add) }

  bundles = Bundles {
    drop: Set.of(drop.map(story => bundle_of(plan, story))),
    add: Set.of(add.map(story => bundle_of(plan, story))),
  }

  promises = promises_in(plan, as_run, lane)
  allowed = allowed_changes(plan, as_run, lane, promises).only(plan, bundles)
  prove is_safe(plan, as_run, lane, allowed.drop, allowed.add)
  have_same_names(allowed.drop, drop) and have_same_names(allowed.add, add)
}

fn have_same_names(a: [Name], b: [Name]) -> Bool {
  claim result == ((every name in a { b.has(name) }) and every name in b { a.has(name) })

  a.all(name => b.has(name)) and b.all(name => a.has(name))
}

// All that the rules let this lane drop, and all that they let it add.
fn allowed_changes(plan: Plan, as_run: AsRun, lane: Lane, promises: Promises) -> Changes {
  claim is_safe_by_bundle(plan, as_run, lane, result)

  Changes { drop: cuts(plan, as_run, lane), add: additions(plan, as_run, lane, promises) }
}

// A bundle is never both dropped and added.
fn Changes.only(self, plan: Plan, bundles: Bundles) -> Changes {
  claim every as_run: AsRun {
    every lane: Lane {
      if is_safe_by_bundle(plan, as_run, lane, self) {
        is_safe(plan, as_run, lane, result.drop, result.add)
      }
    }
  }

  added = bundles.add.difference(bundles.drop)
  Changes {
    drop: @drop.filter(story => bundles.drop.has(bundle_of(plan, story))),
    add: @add.filter(story => added.has(bundle_of(plan, story))),
  }
}

// The cuts are safe by themselves, and so are the additions. None relies on a change to another
// bundle.
spec fn is_safe_by_bundle(plan: Plan, as_run: AsRun, lane: Lane, changes: Changes) -> Bool {
  is_safe(plan, as_run, lane, changes.drop, [])
    and is_safe(plan, as_run, lane, [], changes.add)
    and cuts_no_chain(plan, as_run, lane, changes.drop)
    and every story in changes.add { not is_in_chain(plan, story) }
}

spec fn cuts_no_chain(plan: Plan, as_run: AsRun, lane: Lane, drop: [Name]) -> Bool {
  every slot in plan.slots {
    if slot.lane == lane and will_air(as_run, slot) and introduces_one_of(plan, slot.story, drop) {
      not is_in_chain(plan, slot.story)
    }
  }
}

fn cuts(plan: Plan, as_run: AsRun, lane: Lane) -> List<Name> {
  claim cuts_only_optional(plan, lane, result)
  claim strands_nothing(plan, as_run, lane, result)
  claim cuts_no_chain(plan, as_run, lane, result)

  slots = plan.slots_in(lane)
  introduced = introduced_reports(plan, as_run, lane)
  fixed = slots.filter(
    slot => slot.role is :required or (slot.role is :optional and introduced.has(slot.story))
  )
  fixed_bundles = Set.of(fixed.map(slot => bundle_of(plan, slot.story)))
  dropped = slots.filter(
    slot => slot.role is :optional and not fixed_bundles.has(bundle_of(plan, slot.story))
  )
  dropped.map(slot => slot.story)
}

// The reports whose introductions this lane's viewers will have seen, even if the report's own
// bundle is dropped.
fn introduced_reports(plan: Plan, as_run: AsRun, lane: Lane) -> Set<Name> {
  claim every airing in as_run.airings {
    if share_viewers(airing.lane.feed, lane.feed)
        and report_of(plan, airing.story) is some(report) {
      result.has(report)
    }
  }

  claim every slot in plan.slots {
    if will_air(as_run, slot)
        and share_viewers(slot.lane.feed, lane.feed)
        and report_of(plan, slot.story) is some(report) {
      result.has(report) or (slot.lane == lane and report_of(plan, report) is none)
    }
  }

  aired = as_run.airings.filter(airing => share_viewers(airing.lane.feed, lane.feed))
  staying = plan.slots.filter(slot => {
    slot.role is not :standby
      and not as_run.is_past(slot.lane.segment)
      and share_viewers(slot.lane.feed, lane.feed)
      and (slot.lane != lane or is_in_chain(plan, slot.story))
  })

  Set.of(
    aired.filter_map(airing => report_of(plan, airing.story))
      + staying.filter_map(slot => report_of(plan, slot.story))
  )
}

// A bundle with an optional story can only be dropped, unless its report is promised and on
// standby.
fn additions(plan: Plan, as_run: AsRun, lane: Lane, promises: Promises) -> List<Name> {
  claim adds_only_standby(plan, lane, result)
  claim adds_no_interruption(plan, as_run, lane, result)
  claim every story in result {
    if report_of(plan, story) is some(report) {
      will_be_in(plan, lane, report, result) and is_ahead_of(plan.slots, lane, story, report)
    }
  }

  slots = plan.slots_in(lane)
  misplaced = misplaced_introductions(plan, lane)
  barred = interruptions(plan, as_run, lane)
  optional = slots.filter(slot => slot.role is :optional)
  optional_bundles = Set.of(optional.map(slot => bundle_of(plan, slot.story)))
  added = slots.filter(slot => {
    bundle = bundle_of(plan, slot.story)
    slot.role is :standby
      and (promises.has(bundle) or not optional_bundles.has(bundle))
      and not misplaced.has(slot.story)
      and not barred.has(slot.story)
      and not barred.has(bundle)  // An introduction has to wait for its report.
      and not is_in_chain(plan, slot.story)
  })

  // An added introduction's report is in this lane, and in the same bundle.
  prove every slot in added {
    if report_of(plan, slot.story) is some(report) {
      bundle_of(plan, report) == report
        and not misplaced.has(report)
        and not barred.has(report)
        and is_ahead_of(plan.slots, lane, slot.story, report)
        and (promises.has(report) or not optional_bundles.has(report))
    }
  }

  added.map(slot => slot.story)
}

// The lane's introductions whose reports aren't later in it.
fn misplaced_introductions(plan: Plan, lane: Lane) -> Set<Name> {
  claim every story in result { report_of(plan, story) is not none }
  claim every slot in plan.slots {
    if slot.lane == lane and report_of(plan, slot.story) is some(report) {
      result.has(slot.story) or is_ahead_of(plan.slots, lane, slot.story, report)
    }
  }

  var misplaced = Set<Name>(), later = Set<Name>()
  for at, slot in reverse plan.slots {
    invariant every story in later {
      any j, other in plan.slots { j >= at and other.lane == lane and other.story == story }
    }

    invariant every i, other in plan.slots {
      if i >= at and other.lane == lane and report_of(plan, other.story) is some(report) {
        misplaced.has(other.story) or is_ahead_of(plan.slots, lane, other.story, report)
      }
    }

    if slot.lane != lane { continue }
    if report_of(plan, slot.story) is some(report) and not later.has(report) {
      misplaced.add(slot.story)
    }

    later.add(slot.story)
  }

  misplaced
}

fn bundle_of(plan: Plan, story: Name) -> Name { report_of(plan, story) else story }

// Whether this story introduces another introduction, which puts the two in different bundles.
fn is_in_chain(plan: Plan, story: Name) -> Bool {
  report_of(plan, story) is some(report) and report_of(plan, report) is not none
}

// ## The rules

pub spec fn is_safe(plan: Plan, as_run: AsRun, lane: Lane, drop: [Name], add: [Name]) -> Bool {
  cuts_only_optional(plan, lane, drop)
    and strands_nothing(plan, as_run, lane, drop)
    and adds_only_standby(plan, lane, add)
    and adds_no_lone_introduction(plan, lane, drop, add)
    and adds_no_interruption(plan, as_run, lane, add)
    and keeps_introductions_of_added(plan, drop, add)
}

spec fn cuts_only_optional(plan: Plan, lane: Lane, drop: [Name]) -> Bool {
  (every story in drop {
    any slot in plan.slots {
      slot.lane == lane and slot.story == story and slot.role is :optional
    }
  })
    and every slot in plan.slots {
      if slot.lane == lane and slot.role is :required { not drop.has(slot.story) }
    }
}

// If any of this lane's viewers has seen an introduction, or will after the cut, its report stays.
spec fn strands_nothing(plan: Plan, as_run: AsRun, lane: Lane, drop: [Name]) -> Bool {
  (every airing in as_run.airings {
    if share_viewers(airing.lane.feed, lane.feed) {
      not introduces_one_of(plan, airing.story, drop)
    }
  })
    and every slot in plan.slots {
      if will_air(as_run, slot)
          and share_viewers(slot.lane.feed, lane.feed)
          and introduces_one_of(plan, slot.story, drop) {
        slot.lane == lane and drop.has(slot.story)
      }
    }
}

spec fn will_air(as_run: AsRun, slot: Slot) -> Bool {
  slot.role is not :standby
    and not as_run.is_finished
    and slot.lane.segment + 1 >= as_run.segments_begun
}

spec fn introduces_one_of(plan: Plan, story: Name, reports: [Name]) -> Bool {
  plan.stories.get(story)?.introduces is some(report) and reports.has(report)
}

spec fn adds_only_standby(plan: Plan, lane: Lane, add: [Name]) -> Bool {
  every story in add {
    any slot in plan.slots {
      slot.lane == lane and slot.story == story and slot.role is :standby
    }
  }
}

spec fn adds_no_lone_introduction(plan: Plan, lane: Lane, drop: [Name], add: [Name]) -> Bool {
  every story in add {
    if plan.stories.get(story)?.introduces is some(report) {
      not drop.has(report)
        and will_be_in(plan, lane, report, add)
        and is_ahead_of(plan.slots, lane, story, report)
    }
  }
}

// A report isn't added as its introduction is dropped.
spec fn keeps_introductions_of_added(plan: Plan, drop: [Name], add: [Name]) -> Bool {
  every story in drop {
    is_in_chain(plan, story) or not introduces_one_of(plan, story, add)
  }
}

// Only another introduction to a report is added between it and one that leads straight into it.
spec fn adds_no_interruption(plan: Plan, as_run: AsRun, lane: Lane, add: [Name]) -> Bool {
  every at, slot in plan.slots {
    if slot.lane == lane and add.has(slot.story) { not would_interrupt(plan, as_run, at) }
  }
}

spec fn is_ahead_of(slots: [Slot], lane: Lane, story: Name, other: Name) -> Bool {
  any i, slot in slots {
    slot.lane == lane
      and slot.story == story
      and any j, later in slots { i < j and later.lane == lane and later.story == other }
  }
}

spec fn will_be_in(plan: Plan, lane: Lane, story: Name, add: [Name]) -> Bool {
  (any slot in plan.slots { slot.lane == lane and slot.story == story })
    and every slot in plan.slots {
      if slot.lane == lane and slot.story == story { slot.role is not :standby or add.has(story) }
    }
}

// Whether any of this slot's viewers has seen an introduction to its story, or is due to.
pub spec fn is_introduced(plan: Plan, as_run: AsRun, report: Slot) -> Bool {
  (any airing in as_run.airings {
    share_viewers(airing.lane.feed, report.lane.feed)
      and plan.stories.get(airing.story)?.introduces == report.story
  })
    or any slot in plan.slots {
      will_air(as_run, slot)
        and share_viewers(slot.lane.feed, report.lane.feed)
        and plan.stories.get(slot.story)?.introduces == report.story
    }
}

// If this slot's story is an introduction, its report is later in the same lane, and isn't on
// standby.
pub spec fn has_report(plan: Plan, introduction: Slot) -> Bool {
  report = plan.stories.get(introduction.story)?.introduces else return true
  is_ahead_of(plan.slots, introduction.lane, introduction.story, report)
    and any slot in plan.slots {
      slot.lane == introduction.lane and slot.story == report and slot.role is not :standby
    }
}
