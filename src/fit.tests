type SmallSeconds = Int where 0 <= it <= 40
type SmallGap = Int where -10 <= it <= 150
type FewPieces = List<(SmallSeconds, Bool, Priority)> where it.size <= 8

// A choice's marks at each step of advice, in order. Lower is better.
data Score {
  over: Int,
  dropped: List<Int>,
  mended: Int,
  under_slack: Int,
  changes: Int,
  added: List<Int>,
  under: Int,
}

Score is Ordered

fn score(pieces: [Piece], gap: Int, slack: Int, chosen: [Bool]) -> Score {
  var total = 0, changed = List<Piece>()
  for at, piece in pieces {
    if chosen[at] { total += piece.seconds }
    if chosen[at] != piece.is_in { changed.push(piece) }
  }

  Score {
    over: max(total - gap, 0),
    dropped: [5, 4, 3, 2].map(at => changed.count(piece => piece.is_in and piece.priority == at)),
    mended: -changed.count(piece => piece.mends_promise),
    under_slack: max(gap - total - slack, 0),
    changes: changed.size,
    added: [5, 4, 3, 2].map(
      at => -changed.count(piece => not piece.is_in and piece.priority == at)
    ),
    under: gap - total,
  }
}

fn is_allowed(pieces: [Piece], chosen: [Bool]) -> Bool {
  every at, piece in pieces { not (piece.needs_previous and chosen[at]) or chosen[at - 1] }
}

fn best_score(pieces: [Piece], gap: Int, slack: Int) -> Score {
  choices = List.filled_by(1 << pieces.size, bits => {
    List.filled_by(pieces.size, at => ((bits >> at) & 1) == 1)
  })

  scores = choices
    .filter(chosen => is_allowed(pieces, chosen))
    .map(chosen => score(pieces, gap, slack, chosen))
  scores.min() else panic("there's always a choice")
}

test "no other choice is better" (few: FewPieces, gap: SmallGap, slack: SmallSeconds) {
  has_priorities = each(false, true)
  pieces = few.map(((seconds, is_in, priority)) => {
    Piece { seconds, is_in, priority: if has_priorities { priority } else { 1 } }
  })

  for allowed in [0, slack] {
    expect score(pieces, gap, allowed, best_fit(pieces, gap, allowed))
      == best_score(pieces, gap, allowed)
  }
}

type LittleWork = Int where 1 <= it <= 300

test "a rough search still makes the join, and drops the fewest important pieces" (
  few: FewPieces,
  gap: SmallGap,
  slack: SmallSeconds,
  work: LittleWork,
) {
  pieces = few.map(((seconds, is_in, priority)) => Piece { seconds, is_in, priority })
  rough = score(pieces, gap, slack, best_fit(pieces, gap, slack, work))
  best = best_score(pieces, gap, slack)
  expect rough.over == best.over and rough.dropped == best.dropped
}

// A promised report, after an introduction that may be dropped instead.
fn with_introduction(introduction: Piece, seconds: Size, priority: Priority) -> List<Piece> {
  [
    Piece { ..introduction, is_in: true },
    Piece { seconds, is_in: false, priority, mends_promise: true, needs_previous: true },
  ]
}

data Bundle {
  seconds: SmallSeconds,
  is_in: Bool,
  priority: Priority,
  mends_promise: Bool,
  report: (SmallSeconds, Priority)?,
}

type FewBundles = List<Bundle> where it.size <= 5

test "no other choice is better with promises, and a rough one keeps to the first two steps" (
  bundles: FewBundles,
  gap: SmallGap,
  slack: SmallSeconds,
  work: LittleWork,
) {
  pieces = bundles.flat_map(bundle => {
    Bundle { seconds, is_in, priority, mends_promise, .. } = bundle
    piece = Piece { seconds, is_in, priority, mends_promise }
    report = bundle.report else return List.filled(1, piece)
    with_introduction(piece, report.0, report.1)
  })

  best = best_score(pieces, gap, slack)
  exact = best_fit(pieces, gap, slack)
  expect is_allowed(pieces, exact) and score(pieces, gap, slack, exact) == best

  rough = best_fit(pieces, gap, slack, work)
  Score { over, dropped, .. } = score(pieces, gap, slack, rough)
  expect is_allowed(pieces, rough) and over == best.over and dropped == best.dropped
}

test "one piece outranks any number that are less important" {
  (low, high) = each((2, 3), (3, 4), (4, 5))
  is_in = each(false, true)
  pieces = List.filled(499, Piece { seconds: 1, is_in, priority: Priority(low) })
    + [Piece { seconds: 499, is_in, priority: Priority(high) }]
  expect best_fit(pieces, 499, slack: 498) == List.filled(499, false) + [true]
}

test "the costliest 500 pieces don't overflow" {
  expect plan.max_stories <= 500  // If it's raised, this test and the next need that many pieces.
  pieces = List.filled_by(500, at => {
    Piece { seconds: 10, is_in: at % 8 < 4, priority: Priority(2 + at % 4) }
  })

  expect prices_for(pieces).ceiling < 1 << 57
  expect best_fit(pieces, 630) == List.filled_by(500, at => at % 8 == 3)
}

test "nor do 500 with any number of promises" {
  pairs = each(0..=250)
  pieces = List.filled_by(500, at => Piece {
    seconds: 1,
    is_in: at % 2 == 0,
    priority: Priority(2 + at / 2 % 4),
    mends_promise: at < 2 * pairs,
    needs_previous: at < 2 * pairs and at % 2 == 1,
  })

  Score { dropped, mended, under, .. } = score(pieces, 300, 0, best_fit(pieces, 300))
  expect dropped == [0, 0, 0, 0] and mended == -min(pairs, 50) and under == 0
}

test "a long piece is swapped for a shorter one" {
  pieces = [Piece { seconds: 90, is_in: true }, Piece { seconds: 60, is_in: false }]
  expect best_fit(pieces, 60) == [false, true]
  expect best_fit(pieces, 89) == [false, true]
  expect best_fit(pieces, 90) == [true, false]
  expect best_fit(pieces, 1_000_000_000) == [true, true]
  expect best_fit(pieces, -1_000_000_000) == [false, false]
}

test "a gap of days is searched in steps, and is nearly filled" {
  pieces = List.filled_by(500, at => Piece { seconds: 3_600 - at, is_in: true })
  chosen = best_fit(pieces, 1_000_000)
  Score { over, under, .. } = score(pieces, 1_000_000, 0, chosen)

  // A step is 125 seconds here, and each piece may be rounded up by nearly one.
  expect over == 0 and under < 125 * (chosen.count(is_in => is_in) + 1)
}
