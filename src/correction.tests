fn correct(line: Str, from: Str, to: Str) -> Text {
  Correction { from: Line(from), to: Line(to) }.apply_to(Line(line))
}

test "a name matches exactly, and not inside a longer word" {
  expect correct("Ann, Anna, JoAnn, ANN, Ann2, Annë and Ann’s", "Ann", "Anne")
    == "Anne, Anna, JoAnn, ANN, Ann2, Annë and Anne’s"
  expect correct("(Ann) Jo-Ann _Ann_\u{a0}Ann", "Ann", "Bo") == "(Bo) Jo-Bo _Bo_\u{a0}Bo"
}

test "matches are found from left to right in the text as it was, and don't overlap" {
  expect correct("Rain in Wagga.", "Wagga", "Wagga Wagga") == "Rain in Wagga Wagga."
  expect correct("Woy Woy Woy", "Woy Woy", "Gosford") == "Gosford Woy"
  expect correct("McWoy Woy Woy", "Woy Woy", "Gosford") == "McWoy Gosford"
  expect correct("??", "?", "a") == "aa"
}

test "a letter or digit of any alphabet bars a match, with or without accents" {
  neighbor = each("é", "Ж", "李", "𠮷", "٣", "e\u{301}", "e\u{323}\u{302}", "की")
  line = each("{neighbor}Li", "Li{neighbor}")
  expect correct(line, "Li", "Lee") == line
}

test "an accent is part of its letter" {
  line = "Zoe, Zoe\u{308}, Zo\u{eb}"
  expect correct(line, "Zoe", "Jo") == "Jo, Zoe\u{308}, Zo\u{eb}"
  expect correct(line, "Zoe\u{308}", "Jo") == "Zoe, Jo, Zo\u{eb}"
  expect correct(line, "\u{308}", "Jo") == line
}

test "a mark on an emoji isn't part of a letter" {
  expect correct("\u{2764}\u{fe0f}Li", "Li", "Lee") == "\u{2764}\u{fe0f}Lee"
}

test "a line can grow to 500 bytes, and no further" {
  expect correct("é".repeat(248) + " Li", "Li", "Lee").size == 500
  expect correct("é".repeat(248) + " Li", "Li", "Lée") fails :full
}

// ## A plain model, which knows only these characters

table Glyph | text: Str {
  letter    | "a"
  cyrillic  | "Ж"
  digit     | "2"
  accent    | "\u{301}"
  space     | " "
}

fn spell(glyphs: [Glyph]) -> Text { glyphs.map(glyph => glyph.text).join("") }

fn ends_in_word(glyphs: [Glyph]) -> Bool {
  glyphs.last_where(glyph => glyph is not :accent) is some(:letter | :cyrillic | :digit)
}

fn model(line: [Glyph], from: [Glyph], to: [Glyph]) -> List<Glyph> {
  var starts = List<Int>()
  for at in 0..line.size {
    end = at + from.size
    if line[at..].first_items(from.size) != from { continue }
    if ends_in_word(line[..at]) or (end < line.size and ends_in_word(line[..end + 1])) { continue }
    if starts.all(start => start + from.size <= at) { starts.push(at) }
  }

  var result = copy line
  for at in reverse starts { result = result[..at] + to + result[at + from.size..] }
  result
}

type Phrase = List<Glyph> where 1 <= it.size <= 3
type Pattern = List<Glyph?> where it.size <= 20  // Each none stands for the whole of `from`.

test "a correction agrees with the model" (pattern: Pattern, from: Phrase, to: Phrase) {
  if from == to { return }
  line = pattern.flat_map(piece => if piece is some(glyph) { List.filled(1, glyph) } else { from })
  expect correct(spell(line), spell(from), spell(to)) == spell(model(line, from, to))
}
