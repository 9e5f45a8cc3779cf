import ./newsroom { Newsroom }

// NSW has the shared story on air, with its prompter on "two". Victoria has it next.
fn with_shared_storm_on_air() -> Newsroom {
  var room = Newsroom()
  expect room.write("storm", ["one", "two", "three"]) == "ok"
  expect room.place("nsw", "states", "storm") == "ok"
  room.add_clip("vic", "states", "tram", 10)
  expect room.place("vic", "states", "storm") == "ok"
  room.begin_split()
  expect room.scroll("nsw", "storm", 1) == "ok"
  room
}

test "only the lines below the prompter can be rewritten" {
  var room = with_shared_storm_on_air()
  expect room.write("storm", ["ONE", "two", "three"]) == "aired"
  expect room.write("storm", ["one", "TWO", "three"]) == "aired"
  expect room.write("storm", ["new", "one", "two", "three"]) == "aired"
  expect room.write("storm", ["one"]) == "aired"
  expect room.write("storm", ["one", "two", "three"], clip: 5) == "aired"
  expect room.write("storm", ["one", "two", "three"], introduces: "tram") == "aired"
  retitled = `{"story":"storm","replaces":1,"title":"Gale","script":["one","two","three"]}`
  expect room.produce("WRITE", retitled) == "aired"
  expect room.write("storm", ["one", "two"]) == "ok"
  expect room.write("storm", ["one", "two", "THREE", "four"]) == "ok"
}

test "a line stays fixed after a scroll back, and for a region that hasn't reached it" {
  var room = with_shared_storm_on_air()
  expect room.scroll("nsw", "storm", 0) == "ok"
  expect room.advance("vic", "tram") == "ok"
  expect room.write("storm", ["one", "TWO", "three"]) == "aired"

  expect room.scroll("vic", "storm", 2) == "ok"
  expect room.write("storm", ["one", "two", "THREE"]) == "aired"
}

test "a story that one region has aired is fixed for the others" {
  var room = with_shared_storm_on_air()
  expect room.advance("nsw", "storm") == "ok"
  expect room.write("storm", ["one", "two", "three", "four"]) == "aired"
  expect room.produce("REMOVE", `{"feed":"vic","story":"storm"}`) == "ok"
  expect room.produce("DISCARD", `{"story":"storm"}`) == "aired"
}

test "a clip with no script can't be given one while it plays" {
  var room = with_shared_storm_on_air()
  expect room.write("tram", ["late words"], clip: 10) == "aired"
}

test "a story on air can't be moved, dropped or repeated, and nothing can go before it" {
  var room = with_shared_storm_on_air()
  expect room.produce("REMOVE", `{"feed":"nsw","story":"storm"}`) == "not_placed"
  expect room.produce("SET", `{"feed":"nsw","story":"storm","presenter":"bo"}`) == "not_placed"
  expect room.place("nsw", "states", "storm") == "repeated"
  expect room.place("national", "close", "tram") == "repeated"
  move = `{"feed":"vic","story":"storm","segment":"states","before":"tram"}`
  expect room.produce("MOVE", move) == "not_placed"
}

test "a story that missed its segment can move to a later one, but none can move into the past" {
  var room = Newsroom()
  for name in ["budget", "polls"] { room.add_clip("national", "top", name, 10) }
  room.begin_split()

  expect room.produce("MOVE", `{"feed":"national","story":"polls","segment":"close"}`) == "ok"
  expect room.produce("MOVE", `{"feed":"national","story":"polls","segment":"top"}`) == "past"
  expect room.write("late") == "ok"
  expect room.place("national", "top", "late") == "past"
}

test "the rule itself rejects a change to what has aired" {
  room = with_shared_storm_on_air()
  (script, is_allowed) = each(("one two 3", true), ("one 2 three", false), ("one", false))
  var other = Newsroom()
  expect other.write("tram", clip: 10) == "ok"
  expect other.write("storm", script.words().map(word => Text(word))) == "ok"
  expect is_kept(room.as_run(), room.plan(), other.plan()) == is_allowed
  expect not is_kept(room.as_run(), room.plan(), Newsroom().plan())
}

test "the rule itself fixes all of a story that has ended, even below its prompter" {
  var room = with_shared_storm_on_air()
  var rewritten = copy room
  expect rewritten.write("storm", ["one", "two", "THREE"]) == "ok"
  expect is_kept(room.as_run(), room.plan(), rewritten.plan())

  expect room.advance("nsw", "storm") == "ok"
  expect is_kept(room.as_run(), room.plan(), room.plan())
  expect not is_kept(room.as_run(), room.plan(), rewritten.plan())
}

// ## Corrections

test "a waiting story is corrected while another is on air" {
  var room = Newsroom()
  for (name, line) in [("budget", "Taxes are up."), ("storm", "Ask Smyth.")] {
    expect room.write(name, [Text(line)]) == "ok"
    expect room.place("national", "top", name) == "ok"
  }

  expect room.begin("top") == "ok"
  expect room.correct("Smyth", "Smith") == "[storm]"
}

test "a correction reaches only the lines below every prompter's furthest, and not the title" {
  var room = with_shared_storm_on_air()
  expect room.write("storm", ["one", "two", "two", "two"]) == "ok"
  expect room.advance("vic", "tram") == "ok"
  for line in [2, 0] { expect room.scroll("vic", "storm", line) == "ok" }

  expect room.correct("two", "2") == "[storm] skipped [storm]"
  expect room.plan().story("storm").script == ["one", "two", "two", "2"]
  for from in ["one", "storm"] { expect room.correct(from, "gale") == "[] skipped [storm]" }
  expect room.plan().story("storm").revision == 3
}

test "a correction leaves a story that has ended in any region, and corrects the rest" {
  var room = with_shared_storm_on_air()
  expect room.write("koala", ["three"]) == "ok"
  expect room.advance("nsw", "storm") == "ok"
  match each("waiting", "on air", "finished") {
    "on air" => expect room.advance("vic", "tram") == "ok"
    "finished" => expect room.finish() == "ok"
    else => {}
  }

  before = room.plan()
  expect room.correct("three", "3") == "[koala] skipped [storm]"
  expect room.plan().story("storm") == before.story("storm")
}

test "a match that has aired can't make a correction too long" {
  var room = Newsroom()
  expect room.write("storm", ["a".repeat(497) + " Li", "Li"]) == "ok"
  expect room.place("national", "top", "storm") == "ok"
  expect room.begin("top") == "ok"
  expect room.correct("Li", "Lee") == "[storm] skipped [storm]"
}

test "the stories that a correction skipped are sorted by name, and each is named once" {
  var room = Newsroom()
  for story in ["storm", "budget", "koala"] {
    expect room.write(story, ["Smyth", "Smyth"]) == "ok"
    for feed in ["nsw", "vic"] { expect room.place(feed, "states", story) == "ok" }
  }

  room.begin_split()
  expect room.advance("nsw", "storm") == "ok"
  expect room.correct("Smyth", "Smith") == "[budget koala] skipped [budget storm]"
}
