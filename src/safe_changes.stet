// Decides what advice may drop from a lane and add to it, and so what ACCEPT takes.
import ./advice_rules {
  adds_no_interruption, adds_only_standby, cuts_only_optional, introduces_one_of, is_ahead_of,
  is_safe, strands_nothing, will_air, will_be_in,
}
import ./as_run { AsRun }
import ./introductions {
  Promises, bundle_of, introduced_reports, is_in_chain, misplaced_introductions, promises_in,
  report_of,
}
import ./lead_in { interruptions }
import ./names { Name }
import ./plan { Plan }
import ./schedule { Lane }

pub data Changes { drop: List<Name>, add: List<Name> }
pub data Bundles { drop: Set<Name> = Set(), add: Set<Name> = Set() }

// Tests advice that a producer accepts, which may be out of date. The director may have taken an
// introduction to air since its report was suggested.
pub fn allows(plan: Plan, as_run: AsRun, lane: Lane, drop: [Name], add: [Name]) -> Bool {
  claim if result { is_safe(plan, as_run, lane, drop, add) }

  bundles = Bundles {
    drop: Set.of(drop.map(story => bundle_of(plan, story))),
    add: Set.of(add.map(story => bundle_of(plan, story))),
  }

  promises = promises_in(plan, as_run, lane)
  allowed = allowed_changes(plan, as_run, lane, promises).only(plan, bundles)
  prove is_safe(plan, as_run, lane, allowed.drop, allowed.add)
  have_same_names(allowed.drop, drop) and have_same_names(allowed.add, add)
}

fn have_same_names(a: [Name], b: [Name]) -> Bool {
  claim result == ((every name in a { b.has(name) }) and every name in b { a.has(name) })

  a.all(name => b.has(name)) and b.all(name => a.has(name))
}

// All that the rules let this lane drop, and all that they let it add.
pub fn allowed_changes(plan: Plan, as_run: AsRun, lane: Lane, promises: Promises) -> Changes {
  claim is_safe_by_bundle(plan, as_run, lane, result)

  Changes { drop: cuts(plan, as_run, lane), add: additions(plan, as_run, lane, promises) }
}

// A bundle is never both dropped and added.
pub fn Changes.only(self, plan: Plan, bundles: Bundles) -> Changes {
  claim every as_run: AsRun {
    every lane: Lane {
      if is_safe_by_bundle(plan, as_run, lane, self) {
        is_safe(plan, as_run, lane, result.drop, result.add)
      }
    }
  }

  added = bundles.add.difference(bundles.drop)
  Changes {
    drop: @drop.filter(story => bundles.drop.has(bundle_of(plan, story))),
    add: @add.filter(story => added.has(bundle_of(plan, story))),
  }
}

// The cuts are safe by themselves, and so are the additions. None relies on a change to another
// bundle, as one in a chain would (see `is_in_chain`).
spec fn is_safe_by_bundle(plan: Plan, as_run: AsRun, lane: Lane, changes: Changes) -> Bool {
  is_safe(plan, as_run, lane, changes.drop, [])
    and is_safe(plan, as_run, lane, [], changes.add)
    and cuts_no_chain(plan, as_run, lane, changes.drop)
    and every story in changes.add { not is_in_chain(plan, story) }
}

spec fn cuts_no_chain(plan: Plan, as_run: AsRun, lane: Lane, drop: [Name]) -> Bool {
  every slot in plan.slots {
    if slot.lane == lane and will_air(as_run, slot) and introduces_one_of(plan, slot.story, drop) {
      not is_in_chain(plan, slot.story)
    }
  }
}

fn cuts(plan: Plan, as_run: AsRun, lane: Lane) -> List<Name> {
  claim cuts_only_optional(plan, lane, result)
  claim strands_nothing(plan, as_run, lane, result)
  claim cuts_no_chain(plan, as_run, lane, result)

  slots = plan.slots_in(lane)
  introduced = introduced_reports(plan, as_run, lane)
  fixed = slots.filter(
    slot => slot.role is :required or (slot.role is :optional and introduced.has(slot.story))
  )
  fixed_bundles = Set.of(fixed.map(slot => bundle_of(plan, slot.story)))
  dropped = slots.filter(
    slot => slot.role is :optional and not fixed_bundles.has(bundle_of(plan, slot.story))
  )
  dropped.map(slot => slot.story)
}

// A bundle with an optional story can only be dropped, unless its report is promised and on
// standby.
fn additions(plan: Plan, as_run: AsRun, lane: Lane, promises: Promises) -> List<Name> {
  claim adds_only_standby(plan, lane, result)
  claim adds_no_interruption(plan, as_run, lane, result)
  claim every story in result {
    if report_of(plan, story) is some(report) {
      will_be_in(plan, lane, report, result) and is_ahead_of(plan.slots, lane, story, report)
    }
  }

  slots = plan.slots_in(lane)
  misplaced = misplaced_introductions(plan, lane)
  barred = interruptions(plan, as_run, lane)
  optional = slots.filter(slot => slot.role is :optional)
  optional_bundles = Set.of(optional.map(slot => bundle_of(plan, slot.story)))
  added = slots.filter(slot => {
    bundle = bundle_of(plan, slot.story)
    slot.role is :standby
      and (promises.has(bundle) or not optional_bundles.has(bundle))
      and not misplaced.has(slot.story)
      and not barred.has(slot.story)
      and not barred.has(bundle)  // An introduction has to wait for its report.
      and not is_in_chain(plan, slot.story)
  })

  // An added introduction's report is in this lane, and in the same bundle.
  prove every slot in added {
    if report_of(plan, slot.story) is some(report) {
      bundle_of(plan, report) == report
        and not misplaced.has(report)
        and not barred.has(report)
        and is_ahead_of(plan.slots, lane, slot.story, report)
        and (promises.has(report) or not optional_bundles.has(report))
    }
  }

  added.map(slot => slot.story)
}
