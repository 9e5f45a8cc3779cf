// Chooses which pieces to air, so as to fill as much of a gap as possible without overrunning it.

// The search's work and memory are the gap times the number of pieces. This is enough for a
// bulletin's 500 stories over two hours, by the second.
const max_work = 4_000_000

pub data Piece { seconds: Size, is_in: Bool }

// Returns whether each piece should be in. The total is the longest that fits in `gap`, and in a
// tie it's made with the fewest changes. Past `max_work` it's found in steps of several seconds, so
// it still fits, but may not be the longest.
pub fn best_fit(pieces: [Piece], gap: Int) -> List<Bool> {
  // What's chosen never overruns. If there's no time to fill, it takes none.
  claim result.size == pieces.size and seconds_chosen(pieces, result) <= max(gap, 0)

  room = max(gap, 0)
  max_seconds = min(room, pieces.sum(piece => piece.seconds))
  step = max((max_seconds * pieces.size).ceil_div(max_work), 1)
  rounded = pieces.map(piece => Piece { ..piece, seconds: piece.seconds.ceil_div(step) })
  chosen = exact_fit(rounded, room / step)
  proof rounding_up_is_safe(pieces, rounded, chosen, step)
  chosen
}

fn exact_fit(pieces: [Piece], room: Int) -> List<Bool> {
  require room >= 0
  claim result.size == pieces.size and seconds_chosen(pieces, result) <= room

  // For each total, the fewest changes that make it from the pieces so far.
  max_total = min(room, pieces.sum(piece => piece.seconds))
  impossible = pieces.size + 1
  var changes = List.filled(max_total + 1, impossible), uses_piece = List<List<Bool>>()
  changes[0] = 0
  for piece in pieces {
    (cost_in, cost_out) = if piece.is_in { (0, 1) } else { (1, 0) }
    var uses = List.filled(changes.size, false)
    for total in reverse 0..changes.size {
      without = changes[total] + cost_out
      uses[total] = total >= piece.seconds and changes[total - piece.seconds] + cost_in < without
      changes[total] = if uses[total] { changes[total - piece.seconds] + cost_in } else { without }
    }

    uses_piece.push(uses)
  }

  var total: Size = changes.find_last_where(count => count < impossible) else panic("0 can be made")
  var chosen = List.filled(pieces.size, false)
  for at in reverse 0..pieces.size {
    invariant seconds_chosen(pieces[at..], chosen[at..]) + total <= room

    chosen[at] = uses_piece[at][total]
    if chosen[at] { total -= pieces[at].seconds }
  }

  chosen
}

spec fn seconds_chosen(pieces: [Piece], chosen: [Bool]) -> Int {
  if pieces.is_empty() or chosen.is_empty() { return 0 }
  (if chosen[0] { pieces[0].seconds } else { 0 }) + seconds_chosen(pieces[1..], chosen[1..])
}

proof fn rounding_up_is_safe(pieces: [Piece], rounded: [Piece], chosen: [Bool], step: Int) {
  require rounded.size == pieces.size
  require every at, piece in pieces { piece.seconds <= rounded[at].seconds * step }
  claim seconds_chosen(pieces, chosen) <= seconds_chosen(rounded, chosen) * step

  if pieces.is_empty() or chosen.is_empty() { return }
  rounding_up_is_safe(pieces[1..], rounded[1..], chosen[1..], step)
}
