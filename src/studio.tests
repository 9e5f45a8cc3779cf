import ./newsroom { Newsroom }

fn with_clips_in_every_block() -> Newsroom {
  var room = Newsroom()
  room.add_clip("national", "top", "budget", 120)
  room.add_clip("nsw", "states", "spare", 30, "standby")
  room.add_clip("nsw", "states", "ferry", 60)
  room.add_clip("nsw", "states", "storm", 120, "optional")
  room.add_clip("vic", "states", "tram", 180)
  room.add_clip("national", "close", "goodnight", 60)
  room
}

fn on_air(room: Newsroom) -> List<Text> {
  live = room.as_run().airings.filter(airing => airing.is_on_air())
  live.map(airing => "{airing.block.feed}: {airing.story}")
}

test "the regions split, advance by themselves, and rejoin together" {
  var room = with_clips_in_every_block()
  expect room.begin("top") == "ok"
  expect on_air(room) == ["national: budget"]

  room.wait(120)
  expect room.begin("states") == "ok"
  expect on_air(room) == ["nsw: ferry", "vic: tram"]

  room.wait(60)
  expect room.advance("nsw", "ferry") == "ok"
  expect on_air(room) == ["vic: tram", "nsw: storm"]

  room.wait(120)
  expect room.begin("close") == "ok"
  expect on_air(room) == ["national: goodnight"]

  room.wait(60)
  expect room.finish() == "ok"
  times = room.as_run().airings.map(airing => (airing.started, airing.ended else 0))
  expect times.map(((started, ended)) => (started - newsroom.seven, ended - newsroom.seven))
    == [(0, 120), (120, 180), (120, 300), (180, 300), (300, 360)]
}

test "a cue that's sent twice or out of turn is refused" {
  var room = with_clips_in_every_block()
  expect room.advance("national", none) == "off_air"
  expect room.finish() == "off_air"
  expect room.begin("states") == "not_next"
  expect room.begin("top") == "ok"
  expect room.begin("top") == "not_next"
  expect room.advance("nsw", none) == "wrong_feed"

  expect room.begin("states") == "ok"
  expect room.advance("national", none) == "wrong_feed"
  expect room.advance("nsw", "ferry") == "ok"
  expect room.advance("nsw", "ferry") == "stale"
  expect room.advance("nsw", none) == "stale"

  expect room.finish() == "ok"
  expect on_air(room) == []
  expect room.begin("close") == "off_air"
}

test "an ADVANCE with nothing on air and nothing to start is accepted, and changes nothing" {
  var room = with_clips_in_every_block()
  expect room.begin("top") == "ok"
  expect room.advance("national", "budget") == "ok"
  record = room.as_run()
  for _ in 0..2 { expect room.advance("national", none) == "ok" }

  expect room.as_run() == record
}

test "a region that has run out can air a story that's added later" {
  var room = with_clips_in_every_block()
  room.begin_split()
  expect room.advance("vic", "tram") == "ok"
  expect on_air(room) == ["nsw: ferry"]

  room.add_clip("vic", "states", "footy", 10)
  expect room.advance("vic", none) == "ok"
  expect on_air(room) == ["nsw: ferry", "vic: footy"]
}

test "a prompter scrolls both ways, within the story that its feed has on air" {
  var room = with_clips_in_every_block()
  expect room.write("budget", ["one", "two", "three"]) == "ok"
  expect room.scroll("national", "budget", 1) == "stale"
  expect room.begin("top") == "ok"
  expect room.scroll("nsw", "budget", 1) == "stale"
  expect room.scroll("national", "budget", 3) == "no_line"
  expect room.scroll("national", "budget", 2) == "ok"
  expect room.scroll("national", "budget", 1) == "ok"
  expect room.as_run().airings[0] is as_run.Airing { line: 1, furthest_line: 2, .. }
}

test "each command is open to just one job" {
  (owner, verb, body) = each(
    ("producer", "CREATE", newsroom.seven_schedule),
    ("producer", "DELETE", "\{}"),
    ("producer", "REMOVE", `{"feed":"nsw","story":"ferry"}`),
    ("director.national", "BEGIN", `{"segment":"top"}`),
    ("director.national", "FINISH", "\{}"),
    ("director.nsw", "ADVANCE", `{"feed":"nsw"}`),
    ("prompter.nsw", "SCROLL", `{"feed":"nsw","story":"ferry","line":0}`),
  )
  job = each(
    "producer",
    "director.national",
    "director.nsw",
    "director.vic",
    "prompter.national",
    "prompter.nsw",
    "monitor",
  )
  var room = with_clips_in_every_block()
  expect (room.send(job, verb, body) == "forbidden") == (job != owner)
}

test "a bulletin can be deleted before or after it airs, but not while it does" {
  var room = with_clips_in_every_block()
  if each(false, true) {
    expect room.begin("top") == "ok"
    expect room.produce("DELETE", "\{}") == "on_air"
    expect room.finish() == "ok"
  }

  expect room.produce("DELETE", `{"story":"ferry"}`) == "malformed"
  expect room.produce("DELETE", "\{}") == "ok"
  expect room.produce("DELETE", "\{}") == "no_bulletin"
  expect room.produce("CREATE", newsroom.seven_schedule) == "ok"
  expect room.as_run().airings == []
}
