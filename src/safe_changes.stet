// Decides what advice may drop from a block and add to it, and so what ACCEPT takes.
import ./advice_rules {
  adds_no_interruption, adds_only_standby, cuts_only_optional, introduces_one_of, is_ahead_of,
  is_safe, strands_nothing, will_air, will_be_in,
}
import ./as_run { AsRun }
import ./introductions {
  Promises, bundle_of, introduced_reports, is_in_chain, misplaced_introductions, promises_in,
  report_of,
}
import ./lead_in { interruptions }
import ./names { Name }
import ./plan { Plan }
import ./schedule { BlockId }

pub data Changes { drop: List<Name>, add: List<Name> }
pub data Bundles { drop: Set<Name> = Set(), add: Set<Name> = Set() }

// Tests advice that a producer accepts, which may be out of date. The director may have taken an
// introduction to air since its report was suggested.
pub fn allows(plan: Plan, as_run: AsRun, block: BlockId, drop: [Name], add: [Name]) -> Bool {
  claim if result { is_safe(plan, as_run, block, drop, add) }

  bundles = Bundles {
    drop: Set.of(drop.map(story => bundle_of(plan, story))),
    add: Set.of(add.map(story => bundle_of(plan, story))),
  }

  promises = promises_in(plan, as_run, block)
  allowed = allowed_changes(plan, as_run, block, promises).only(plan, bundles)
  prove is_safe(plan, as_run, block, allowed.drop, allowed.add)
  have_same_names(allowed.drop, drop) and have_same_names(allowed.add, add)
}

fn have_same_names(a: [Name], b: [Name]) -> Bool {
  claim result == ((every name in a { b.has(name) }) and every name in b { a.has(name) })

  a.all(name => b.has(name)) and b.all(name => a.has(name))
}

// All that the rules let this block drop, and all that they let it add.
pub fn allowed_changes(plan: Plan, as_run: AsRun, block: BlockId, promises: Promises) -> Changes {
  claim is_safe_by_bundle(plan, as_run, block, result)

  Changes { drop: cuts(plan, as_run, block), add: additions(plan, as_run, block, promises) }
}

// A bundle is never both dropped and added.
pub fn Changes.only(self, plan: Plan, bundles: Bundles) -> Changes {
  claim every as_run: AsRun {
    every block: BlockId {
      if is_safe_by_bundle(plan, as_run, block, self) {
        is_safe(plan, as_run, block, result.drop, result.add)
      }
    }
  }

  added = bundles.add.difference(bundles.drop)
  Changes {
    drop: @drop.filter(story => bundles.drop.has(bundle_of(plan, story))),
    add: @add.filter(story => added.has(bundle_of(plan, story))),
  }
}

// The cuts are safe by themselves, and so are the additions. None relies on a change to another
// bundle, as one in a chain would (see `is_in_chain`).
spec fn is_safe_by_bundle(plan: Plan, as_run: AsRun, block: BlockId, changes: Changes) -> Bool {
  is_safe(plan, as_run, block, changes.drop, [])
    and is_safe(plan, as_run, block, [], changes.add)
    and cuts_no_chain(plan, as_run, block, changes.drop)
    and every story in changes.add { not is_in_chain(plan, story) }
}

spec fn cuts_no_chain(plan: Plan, as_run: AsRun, block: BlockId, drop: [Name]) -> Bool {
  every place in plan.places {
    if place.block == block
        and will_air(as_run, place)
        and introduces_one_of(plan, place.story, drop) {
      not is_in_chain(plan, place.story)
    }
  }
}

fn cuts(plan: Plan, as_run: AsRun, block: BlockId) -> List<Name> {
  claim cuts_only_optional(plan, block, result)
  claim strands_nothing(plan, as_run, block, result)
  claim cuts_no_chain(plan, as_run, block, result)

  places = plan.places_in(block)
  introduced = introduced_reports(plan, as_run, block)
  fixed = places.filter(
    place => place.role is :required or (place.role is :optional and introduced.has(place.story))
  )
  fixed_bundles = Set.of(fixed.map(place => bundle_of(plan, place.story)))
  dropped = places.filter(
    place => place.role is :optional and not fixed_bundles.has(bundle_of(plan, place.story))
  )
  dropped.map(place => place.story)
}

// A bundle with an optional story can only be dropped, unless its report is promised and on
// standby.
fn additions(plan: Plan, as_run: AsRun, block: BlockId, promises: Promises) -> List<Name> {
  claim adds_only_standby(plan, block, result)
  claim adds_no_interruption(plan, as_run, block, result)
  claim every story in result {
    if report_of(plan, story) is some(report) {
      will_be_in(plan, block, report, result) and is_ahead_of(plan.places, block, story, report)
    }
  }

  places = plan.places_in(block)
  misplaced = misplaced_introductions(plan, block)
  barred = interruptions(plan, as_run, block)
  optional = places.filter(place => place.role is :optional)
  optional_bundles = Set.of(optional.map(place => bundle_of(plan, place.story)))
  added = places.filter(place => {
    bundle = bundle_of(plan, place.story)
    place.role is :standby
      and (promises.has(bundle) or not optional_bundles.has(bundle))
      and not misplaced.has(place.story)
      and not barred.has(place.story)
      and not barred.has(bundle)  // An introduction has to wait for its report.
      and not is_in_chain(plan, place.story)
  })

  // An added introduction's report is in this block, and in the same bundle.
  prove every place in added {
    if report_of(plan, place.story) is some(report) {
      bundle_of(plan, report) == report
        and not misplaced.has(report)
        and not barred.has(report)
        and is_ahead_of(plan.places, block, place.story, report)
        and (promises.has(report) or not optional_bundles.has(report))
    }
  }

  added.map(place => place.story)
}
