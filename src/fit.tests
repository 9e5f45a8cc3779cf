type SmallSeconds = Int where 0 <= it <= 40
type SmallGap = Int where -10 <= it <= 150
type FewPieces = List<(SmallSeconds, Bool)> where it.size <= 8

// A lower score is a better fit.
fn score(pieces: [Piece], gap: Int, chosen: [Bool]) -> (Bool, Int, Int) {
  var total = 0, changes = 0
  for at, piece in pieces {
    if chosen[at] { total += piece.seconds }
    if chosen[at] != piece.is_in { changes += 1 }
  }

  (total > gap, (total - gap).abs(), changes)
}

test "no other choice fits better" (few: FewPieces, gap: SmallGap) {
  pieces = few.map(((seconds, is_in)) => Piece { seconds, is_in })
  best = score(pieces, gap, best_fit(pieces, gap))
  for bits in 0..(1 << pieces.size) {
    expect best <= score(pieces, gap, List.filled_by(pieces.size, at => ((bits >> at) & 1) == 1))
  }
}

test "a long piece is swapped for a shorter one" {
  pieces = [Piece { seconds: 90, is_in: true }, Piece { seconds: 60, is_in: false }]
  expect best_fit(pieces, 60) == [false, true]
  expect best_fit(pieces, 89) == [false, true]
  expect best_fit(pieces, 90) == [true, false]
  expect best_fit(pieces, 1_000_000_000) == [true, true]
  expect best_fit(pieces, -1_000_000_000) == [false, false]
}

test "a gap of days is searched in steps, and is nearly filled" {
  pieces = List.filled_by(500, at => Piece { seconds: 3_600 - at, is_in: true })
  chosen = best_fit(pieces, 1_000_000)
  (is_over, missed_by, _) = score(pieces, 1_000_000, chosen)

  // A step is 125 seconds here, and each piece may be rounded up by nearly one.
  expect not is_over and missed_by < 125 * (chosen.count(is_in => is_in) + 1)
}
