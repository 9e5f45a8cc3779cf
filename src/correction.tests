import ./newsroom { Newsroom }

test "a correction raises each story that it changes by one revision, and changes nothing else" {
  var room = Newsroom()
  expect room.write("storm", ["li and li", "", "Ask  li."], clip: 20) == "ok"
  expect room.place("nsw", "states", "storm", "standby") == "ok"
  room.add_clip("national", "top", "li", 10, introduces: "storm")
  expect room.write("fete", ["No names."], introduces: "li") == "ok"
  before = room.plan()

  expect room.correct("li", "lee") == "[li storm]"
  after = room.plan()
  expect after.story("li") == Story { ..before.story("li"), title: "lee", revision: 2 }
  expect after.story("storm")
    == Story { ..before.story("storm"), script: ["lee and lee", "", "Ask  lee."], revision: 2 }
  expect after.story("fete") == before.story("fete") and after.places == before.places
}

test "a correction doesn't match across two lines" {
  var room = Newsroom()
  expect room.write("storm", ["Jane", "Smyth"]) == "ok"
  expect room.correct("Jane Smyth", "Jane Smith") == "[]"
  expect room.plan().story("storm").script == ["Jane", "Smyth"]
}

test "a no-break space parts words but doesn't match a space, and a right name can be doubled" {
  var room = Newsroom()
  expect room.write("storm", ["Wagga Wagga or Wagga", "Smyth\u{a0}Jr paid $1,234,567"]) == "ok"
  expect room.plan().story("storm").words == 8
  expect room.correct("Smyth Jr", "Smith Jr") == "[]"

  expect room.correct("Wagga", "Wagga Wagga") == "[storm]"
  expect room.plan().story("storm").script[0] == "Wagga Wagga Wagga Wagga or Wagga Wagga"
  expect room.plan().story("storm").words == 11
}

test "words, back times and over follow a correction" {
  var room = Newsroom()
  expect room.write("speech", ["Mr Vanderberg spoke."], clip: 57) == "ok"
  expect room.place("national", "close", "speech") == "ok"
  before = room.block("nsw", "close")

  expect room.correct("Vanderberg", "van der Berg") == "[speech]"
  after = room.block("nsw", "close")
  expect room.plan().story("speech").words == 5 and before.over == 0 and after.over == 2
  expect after.waiting[0].back_time == (before.waiting[0].back_time else panic("it's timed")) - 2s
}

test "advice follows a correction" {
  var room = Newsroom()
  expect room.write("speech", ["Mr Vanderberg spoke."], clip: 52) == "ok"
  expect room.place("national", "close", "speech") == "ok"
  room.add_clip("national", "close", "koala", 5, "optional")
  expect room.block("nsw", "close").advice is none
  expect room.correct("Vanderberg", "van der Berg") == "[speech]"
  expect room.block("nsw", "close").advice?.drop == ["koala"]
}

test "a correction that would overfill a line or a title changes no story" {
  var room = Newsroom()
  size = each(499, 500)
  long = "a".repeat(size - 3) + " Li"
  (title, line) = each(("Storm", long[..]), (long[..], "Rain."))
  expect room.write("koala", ["Li spoke."]) == "ok"
  storm = json.object().put("story", "storm").put("title", title).put("script", [Text(line)])
  expect room.produce("WRITE", storm.finish()) == "ok"
  before = room.version("national")

  if size == 500 {
    expect room.correct("Li", "Lee") == "full" and room.version("national") == before
  } else {
    expect room.correct("Li", "Lee") == "[koala storm]"
  }
}

test "a correction can fill the bulletin's megabyte of scripts, but not go over it" {
  var room = Newsroom()
  for name in ["koala", "storm"] { expect room.write(name, ["Li"]) == "ok" }
  for i in 0..10 {
    expect room.write("long-{i}", List.filled(200, "a".repeat(500))) == "ok"
  }

  spare = each(1, 2)
  expect room.write("rest", List.filled(97, "a".repeat(500)) + ["a".repeat(72 - spare)]) == "ok"
  expect room.plan().stories.values().sum(story => story.script_size()) == (1 << 20) - spare

  expect room.correct("Li", "Lee") == if spare == 1 { "full" } else { "[koala storm]" }
  expect room.plan().story("koala").script[0] == if spare == 1 { "Li" } else { "Lee" }
}

test "a correction's from and to are different, not empty, and within a title's limits" {
  var room = Newsroom()
  for bad in ["", "Smyth", "two\nlines", "a".repeat(501)[..]] {
    expect room.correct(bad, "Smyth") == "malformed" and room.correct("Smyth", bad) == "malformed"
  }

  expect room.produce("CORRECT", `{"from":"Smyth"}`) == "malformed"
  expect room.correct("a".repeat(500), "b".repeat(500)) == "[]"
}

test "only a producer corrects, in a bulletin that exists" {
  var room = Newsroom()
  for job in ["director.national", "director.nsw", "prompter.nsw", "monitor"] {
    expect room.send(job, "CORRECT", `{"from":"Smyth","to":"Smith"}`) == "forbidden"
  }

  expect room.produce("DELETE", "\{}") == "ok"
  expect room.correct("Smyth", "Smith") == "no_bulletin"
}

// ## One title or line

fn correct_line(line: Str, from: Str, to: Str) -> Text {
  Correction { from: Line(from), to: Line(to) }.apply_to(Line(line))
}

test "a name matches exactly, and not inside a longer word" {
  expect correct_line("Ann, Anna, JoAnn, ANN, Ann2, Annë and Ann’s", "Ann", "Anne")
    == "Anne, Anna, JoAnn, ANN, Ann2, Annë and Anne’s"
  expect correct_line("(Ann) Jo-Ann _Ann_\u{a0}Ann", "Ann", "Bo") == "(Bo) Jo-Bo _Bo_\u{a0}Bo"
}

test "matches are found from left to right in the text as it was, and don't overlap" {
  expect correct_line("Rain in Wagga.", "Wagga", "Wagga Wagga") == "Rain in Wagga Wagga."
  expect correct_line("Woy Woy Woy", "Woy Woy", "Gosford") == "Gosford Woy"
  expect correct_line("McWoy Woy Woy", "Woy Woy", "Gosford") == "McWoy Gosford"
  expect correct_line("??", "?", "a") == "aa"
}

test "a letter or digit of any alphabet bars a match, with or without accents" {
  neighbor = each("é", "Ж", "李", "𠮷", "٣", "e\u{301}", "e\u{323}\u{302}", "की")
  line = each("{neighbor}Li", "Li{neighbor}")
  expect correct_line(line, "Li", "Lee") == line
}

test "an accent is part of its letter" {
  line = "Zoe, Zoe\u{308}, Zo\u{eb}"
  expect correct_line(line, "Zoe", "Jo") == "Jo, Zoe\u{308}, Zo\u{eb}"
  expect correct_line(line, "Zoe\u{308}", "Jo") == "Zoe, Jo, Zo\u{eb}"
  expect correct_line(line, "\u{308}", "Jo") == line
}

test "a mark on an emoji isn't part of a letter" {
  expect correct_line("\u{2764}\u{fe0f}Li", "Li", "Lee") == "\u{2764}\u{fe0f}Lee"
}

test "a line can grow to 500 bytes, and no further" {
  expect correct_line("é".repeat(248) + " Li", "Li", "Lee").size == 500
  expect correct_line("é".repeat(248) + " Li", "Li", "Lée") fails :full
}

// ## A plain model, which knows only these characters

table Glyph | text: Str {
  letter    | "a"
  cyrillic  | "Ж"
  digit     | "2"
  accent    | "\u{301}"
  space     | " "
}

fn spell(glyphs: [Glyph]) -> Text { glyphs.map(glyph => glyph.text).join("") }

fn ends_in_word(glyphs: [Glyph]) -> Bool {
  glyphs.last_where(glyph => glyph is not :accent) is some(:letter | :cyrillic | :digit)
}

fn model(line: [Glyph], from: [Glyph], to: [Glyph]) -> List<Glyph> {
  var starts = List<Int>()
  for at in 0..line.size {
    end = at + from.size
    if line[at..].first_items(from.size) != from { continue }
    if ends_in_word(line[..at]) or (end < line.size and ends_in_word(line[..end + 1])) { continue }
    if starts.all(start => start + from.size <= at) { starts.push(at) }
  }

  var result = copy line
  for at in reverse starts { result = result[..at] + to + result[at + from.size..] }
  result
}

type Phrase = List<Glyph> where 1 <= it.size <= 3
type Pattern = List<Glyph?> where it.size <= 20  // Each none stands for the whole of `from`.

test "a correction agrees with the model" (pattern: Pattern, from: Phrase, to: Phrase) {
  if from == to { return }
  line = pattern.flat_map(piece => if piece is some(glyph) { List.filled(1, glyph) } else { from })
  expect correct_line(spell(line), spell(from), spell(to)) == spell(model(line, from, to))
}
