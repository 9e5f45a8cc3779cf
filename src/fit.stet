// Chooses which pieces to air, so as to fill a gap as exactly as possible.

pub data Piece { seconds: Size, is_in: Bool }

// Returns whether each piece should be in. The total is as close to `gap` as any can be. In a tie
// it's the shorter, since an overrun is cut off, and then the one with the fewest changes.
//
// The work and the memory are about twice `gap` for each piece.
pub fn best_fit(pieces: [Piece], gap: Int) -> List<Bool> {
  // What's chosen never overruns. If there's no time to fill, it takes none.
  claim result.size == pieces.size and seconds_chosen(pieces, result) <= max(gap, 0)

  // Any total above this is further off than it would be without one of its pieces.
  longest = pieces.map(piece => piece.seconds).max() else return []
  max_total = min(max(gap, 0) + min(longest, max(gap, 0)), pieces.sum(piece => piece.seconds))

  // For each total, the fewest changes that make it from the pieces so far.
  impossible = pieces.size + 1
  var changes = List.filled(max_total + 1, impossible), uses_piece = List<List<Bool>>()
  changes[0] = 0
  for piece in pieces {
    (cost_in, cost_out) = if piece.is_in { (0, 1) } else { (1, 0) }
    var uses = List.filled(changes.size, false)
    for total in reverse 0..changes.size {
      without = changes[total] + cost_out
      uses[total] = total >= piece.seconds and changes[total - piece.seconds] + cost_in < without
      changes[total] = if uses[total] { changes[total - piece.seconds] + cost_in } else { without }
    }

    uses_piece.push(uses)
  }

  var total = 0
  for other, count in changes {
    if count < impossible and (other - gap).abs() < (total - gap).abs() { total = other }
  }

  var chosen = List.filled(pieces.size, false)
  for at in reverse 0..pieces.size {
    chosen[at] = uses_piece[at][total]
    if chosen[at] { total -= pieces[at].seconds }
  }

  chosen
}

spec fn seconds_chosen(pieces: [Piece], chosen: [Bool]) -> Int {
  range_list(0, min(pieces.size, chosen.size))
    .sum(at => if chosen[at] { pieces[at].seconds } else { 0 })
}
