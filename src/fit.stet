// Chooses which pieces to air in a gap, so as to keep the important ones and never overrun.
import ./plan { Priority }

// The search's work and memory are the gap times the number of pieces. This is enough for a
// bulletin's 500 stories over two hours, by the second.
const max_work = 4_000_000

const above_every_priority = 6

pub type Work = Int where it >= 1

pub data Piece {
  seconds: Size,
  is_in: Bool,
  priority: Priority = 1,
  mends_promise: Bool = false,   // Changing it leaves one fewer report promised and on standby.
  needs_previous: Bool = false,  // It may be added only if the piece before it stays in.
} where not needs_previous or (mends_promise and not is_in)

// Appends what may be dropped of a bundle, and what may be added. It can't have both done to it, so
// the second needs the first to stay. The search can only see to that if they're in this order,
// with nothing between.
pub fn push_bundle(edit pieces: List<Piece>, to_drop: Piece?, to_add: Piece?) {
  if to_drop is some(piece) { pieces.push(piece) }
  if to_add is some(piece) {
    pieces.push(Piece { ..piece, needs_previous: to_drop is not none })
  }
}

// Returns whether each piece should be in, by the rules in NOTES.md. If that would take more than
// `work`, the choice still fits and drops the fewest important pieces, but may be looser.
pub fn best_fit(pieces: [Piece], gap: Int, slack: Size = 0, work: Work = max_work) -> List<Bool> {
  // What's chosen never overruns. If there's no time to fill, it takes none.
  claim result.size == pieces.size and seconds_chosen(pieces, result) <= max(gap, 0)

  // An important piece stays in, if there's room for it and for all that matter as much.
  claim every at, piece in pieces {
    if piece.is_in and piece.priority > 1 and seconds_as_important(pieces, piece) <= gap {
      result[at]
    }
  }

  room = max(gap, 0)
  (kept, left) = keep_important(pieces, room, is_rough: step_for(pieces, room, work) > 1)

  // The kept pieces have been given their time, so to the search they take none.
  rest = List.filled_by(pieces.size, at => {
    Piece { ..pieces[at], seconds: if kept[at] { 0 } else { pieces[at].seconds } }
  })

  chosen = stepped_fit(rest, left, slack, step_for(rest, left, work))
  List.filled_by(pieces.size, at => kept[at] or chosen[at])
}

// Returns the pieces that stay whatever the search finds, and the room that they leave.
fn keep_important(pieces: [Piece], room: Int, is_rough: Bool) -> (List<Bool>, Int) {
  require room >= 0
  claim result.0.size == pieces.size
  claim result.1 >= 0 and seconds_chosen(pieces, result.0) + result.1 == room
  claim every at, piece in pieces {
    if piece.is_in and piece.priority > 1 and seconds_as_important(pieces, piece) <= room {
      result.0[at]
    }
  }

  // Every piece stays, from the top priority down, for as long as a whole priority fits. If not
  // even the top one does, none stays.
  min_priority = [2, 3, 4, 5].first_where(priority => seconds_from(pieces, priority) <= room)
    else above_every_priority
  var kept = pieces.map(piece => piece.is_in and piece.priority >= min_priority)
  var left = room - seconds_from(pieces, min_priority)
  if not is_rough { return (kept, left) }

  // A rough search could drop more of the others than it has to. Keeping the shortest of each
  // priority keeps the most, and leaves the most room for the next.
  positions = List.filled_by(pieces.size, at => at)
  for at in positions.sorted_by(at => (-pieces[at].priority, pieces[at].seconds)) {
    piece = pieces[at]
    if piece.is_in and piece.priority > 1 and not kept[at] and piece.seconds <= left {
      kept[at] = true
      left -= piece.seconds
    }
  }

  (kept, left)
}

// The time taken by the pieces that are in, and have at least this priority.
fn seconds_from(pieces: [Piece], min_priority: Int) -> Int {
  pieces.sum(piece => {
    if piece.is_in and piece.priority >= min_priority { piece.seconds } else { 0 }
  })
}

// How many seconds the search has to count at a time, to stay within `work`.
fn step_for(pieces: [Piece], room: Int, work: Work) -> Int {
  max_seconds = min(room, pieces.sum(piece => piece.seconds))
  max((max_seconds * pieces.size).ceil_div(work), 1)
}

fn stepped_fit(pieces: [Piece], room: Int, slack: Size, step: Int) -> List<Bool> {
  require room >= 0 and step >= 1
  claim result.size == pieces.size and seconds_chosen(pieces, result) <= room

  rounded = pieces.map(piece => Piece { ..piece, seconds: piece.seconds.ceil_div(step) })
  chosen = exact_fit(rounded, room / step, slack / step)
  proof rounding_up_is_safe(pieces, rounded, chosen, step)
  chosen
}

// A choice's cost is one number, whose digits are counts. From the top, they're the pieces that it
// drops at each priority, the promises that it doesn't mend, its other changes, and the pieces that
// it doesn't add at each priority. So comparing two costs compares those counts in turn.
//
// With `plan.max_stories`, that only just fits in an Int. It relies on each promise taking up two
// stories, whose changes needn't be counted again.
data Prices {
  not_added: Map<Priority, Int>,
  change: Int,
  promise: Int,  // more than the lower digits can add up to
  dropped: Map<Priority, Int>,
  ceiling: Int,  // more than any two choices' costs differ by
}

fn prices_for(pieces: [Piece]) -> Prices {
  (not_added, change) = digits_by_priority(pieces.filter(piece => not piece.is_in), 1)
  promise = change * (pieces.count(piece => not piece.mends_promise) + 1)
  least_drop = promise * (count_promises(pieces) + 1)
  (dropped, ceiling) = digits_by_priority(pieces.filter(piece => piece.is_in), least_drop)
  Prices { not_added, change, promise, dropped, ceiling }
}

// A piece and the one that it needs are two ways to mend the same promise.
fn count_promises(pieces: [Piece]) -> Int {
  var count = 0
  for at, piece in pieces {
    if piece.mends_promise and not is_needed_by_next(pieces, at) { count += 1 }
  }

  count
}

// Prices each priority above 1 at more than all the pieces below it. Also returns the next digit's
// price.
fn digits_by_priority(pieces: [Piece], first_price: Int) -> (Map<Priority, Int>, Int) {
  var prices = Map<Priority, Int>(), price = first_price
  prices[1] = 0
  for priority in 2..=5 {
    prices[priority] = price
    price *= pieces.count(piece => piece.priority == priority) + 1
  }

  (prices, price)
}

// What it costs to have this piece in, and to have it out.
fn Prices.in_and_out(self, piece: Piece) -> (Int, Int) {
  (unchanged, changed) = if piece.mends_promise { (@promise, 0) } else { (0, @change) }
  if piece.is_in {
    (unchanged, changed + @dropped[piece.priority])
  } else {
    (changed, unchanged + @not_added[piece.priority])
  }
}

fn Prices.saving(self, piece: Piece) -> Int {
  (cost_in, cost_out) = @in_and_out(piece)
  cost_out - cost_in
}

fn is_needed_by_next(pieces: [Piece], at: Size) -> Bool {
  pieces.get(at + 1)?.needs_previous == true
}

fn exact_fit(pieces: [Piece], room: Int, slack: Size) -> List<Bool> {
  require room >= 0
  claim result.size == pieces.size and seconds_chosen(pieces, result) <= room

  // For each total, the least that it costs to make it from the pieces so far, with the rest out.
  // The digits from `promise` up count from every piece being out, so they may be negative. A total
  // that can't be made starts a ceiling higher, which no saving makes up for.
  max_total = min(room, pieces.sum(piece => piece.seconds))
  prices = prices_for(pieces)
  all_out = pieces.sum(piece => prices.in_and_out(piece).1) % prices.promise
  var costs = List.filled(max_total + 1, all_out + prices.ceiling)
  costs[0] = all_out
  var uses_piece = List<List<Bool>>(), earlier = List<Int>()
  for at, piece in pieces {
    if is_needed_by_next(pieces, at) { earlier = costs }
    if piece.needs_previous {
      previous = pieces[at - 1]
      saving = prices.saving(previous) + prices.saving(piece)
      uses_piece.push(try_pair(edit costs, earlier, previous.seconds + piece.seconds, saving))
    } else {
      uses_piece.push(try_piece(edit costs, piece.seconds, prices.saving(piece)))
    }
  }

  var total = best_total(costs, prices, room - slack)
  var chosen = List.filled(pieces.size, false)
  for at in reverse 0..pieces.size {
    invariant seconds_chosen(pieces[at..], chosen[at..]) + total <= room

    chosen[at] = uses_piece[at][total] or (is_needed_by_next(pieces, at) and chosen[at + 1])
    if chosen[at] { total -= pieces[at].seconds }
  }

  chosen
}

// Lowers each total's cost where this piece would, and says where it did. It goes from the top
// down, so that no cost that it reads has the piece already. `try_pair` could do this job from a
// copy of the costs, but the copying makes a long search a third slower.
fn try_piece(edit costs: [Int], seconds: Size, saving: Int) -> List<Bool> {
  var uses = List.filled(costs.size, false)
  for total in reverse seconds..costs.size {
    uses[total] = lower(edit costs[total], to: costs[total - seconds] - saving)
  }

  uses
}

// Tries a piece together with the one that it needs. The current costs may have that one already,
// so this builds on the `earlier` costs, from before either was tried.
fn try_pair(edit costs: [Int], earlier: [Int], seconds: Size, saving: Int) -> List<Bool> {
  var uses = List.filled(costs.size, false)
  for total in seconds..costs.size {
    uses[total] = lower(edit costs[total], to: earlier[total - seconds] - saving)
  }

  uses
}

// Returns false if the cost was already that low.
inline fn lower(edit cost: Int, to: Int) -> Bool {
  is_lower = to < cost
  cost = min(to, cost)
  is_lower
}

// Ranks the totals by the digits from `promise` up, which are the important pieces that they drop
// and then the promises that they don't mend. Next comes how far they're short of `on_time`, and
// then the rest of their cost. The longest wins a tie. One that can't be made loses on the first
// count.
fn best_total(costs: [Int], prices: Prices, on_time: Int) -> Size {
  require not costs.is_empty()
  claim result < costs.size

  var best = 0, best_rank = (Int.max_value(), 0, 0)
  for total, cost in costs {
    rank = (cost.floor_div(prices.promise), max(on_time - total, 0), cost)
    if rank <= best_rank { (best, best_rank) = (total, rank) }
  }

  best
}

spec fn seconds_as_important(pieces: [Piece], piece: Piece) -> Int {
  pieces.sum(other => if other.is_in and other.priority >= piece.priority {
    other.seconds
  } else {
    0
  })
}

spec fn seconds_chosen(pieces: [Piece], chosen: [Bool]) -> Int {
  if pieces.is_empty() or chosen.is_empty() { return 0 }
  (if chosen[0] { pieces[0].seconds } else { 0 }) + seconds_chosen(pieces[1..], chosen[1..])
}

proof fn rounding_up_is_safe(pieces: [Piece], rounded: [Piece], chosen: [Bool], step: Int) {
  require rounded.size == pieces.size
  require every at, piece in pieces { piece.seconds <= rounded[at].seconds * step }
  claim seconds_chosen(pieces, chosen) <= seconds_chosen(rounded, chosen) * step

  if pieces.is_empty() or chosen.is_empty() { return }
  rounding_up_is_safe(pieces[1..], rounded[1..], chosen[1..], step)
}
