// Suggests stories to drop and to add, so that a block meets its join.
//
// The search only picks bundles (see introductions.stet), and safe_changes.stet decides what may be
// done with them, so the rules don't depend on the search.
import json { Json }
import ./advice_rules { is_safe }
import ./as_run { AsRun }
import ./fit { Piece, best_fit, push_bundle }
import ./introductions { Promises, bundle_of, promises_in }
import ./names { Name }
import ./plan { Plan, Role }
import ./safe_changes { Bundles, Changes, allowed_changes }
import ./schedule { BlockId, max_segment_seconds }
import ./timing { TimedPlace, Timing }

// The search grows with the gap, which is only this long if a segment has begun over an hour early.
// Past it, only a block that's over is worth searching.
const max_gap = 2 * max_segment_seconds

// `leaves` is how far over the block would then be.
pub data Advice is Json { drop: List<Name>, add: List<Name>, leaves: Int }

// Returns none if no change would help.
pub fn suggest(plan: Plan, as_run: AsRun, block: BlockId, forecast: Timing) -> Advice? {
  claim if result is some(advice) { is_safe(plan, as_run, block, advice.drop, advice.add) }
  claim if -plan.slack_in(block) <= forecast.over <= 0 { result is none }

  if -plan.slack_in(block) <= forecast.over <= 0 { return none }

  promises = promises_in(plan, as_run, block)
  allowed = allowed_changes(plan, as_run, block, promises)
  Changes { drop, add } = allowed.only(plan, best_bundles(plan, block, forecast, allowed, promises))
  if drop.is_empty() and add.is_empty() { return none }
  leaves = forecast.over - seconds_of(forecast, drop) + seconds_of(forecast, add)
  Advice { drop, add, leaves }
}

fn seconds_of(forecast: Timing, stories: [Name]) -> Int {
  forecast.places.sum(timed => if stories.has(timed.place.story) { timed.seconds } else { 0 })
}

fn best_bundles(
  plan: Plan,
  block: BlockId,
  forecast: Timing,
  allowed: Changes,
  promises: Promises,
) -> Bundles {
  flexible = Set.of(allowed.drop + allowed.add)
  places = forecast.places.filter(timed => flexible.has(timed.place.story))

  // The gap is the time that there would be to fill, with every flexible story out.
  gap = places.sum(timed => if timed.place.role is :optional { timed.seconds } else { 0 })
    - forecast.over
  var bundles = Bundles {}
  if places.is_empty() or (gap > max_gap and forecast.over <= 0) { return bundles }

  // `names` has the bundle that each piece is from.
  var names = List<Name>(), pieces = List<Piece>()
  for bundle, members in places.group_by(timed => bundle_of(plan, timed.place.story)) {
    // A promise is mended by adding its report, or by dropping every introduction that makes it.
    can_withdraw = promises.get(bundle) is some(introductions)
      and introductions.all(story => flexible.has(story))
    to_drop = piece_of(members, :optional, mends_promise: can_withdraw)
    to_add = piece_of(members, :standby, mends_promise: promises.has(bundle))
    push_bundle(edit pieces, to_drop, to_add)
    names.grow_to(pieces.size, bundle)
  }

  for at, is_in in best_fit(pieces, gap, plan.slack_in(block)) {
    if is_in == pieces[at].is_in { continue }
    if is_in { bundles.add.add(names[at]) } else { bundles.drop.add(names[at]) }
  }

  bundles
}

fn piece_of(members: [TimedPlace], role: Role, mends_promise: Bool) -> Piece? {
  chosen = members.filter(timed => timed.place.role == role)
  Piece {
    seconds: chosen.sum(timed => timed.seconds),
    is_in: role is :optional,
    priority: try chosen.map(timed => timed.place.priority).max(),
    mends_promise,
  }
}
