import ./advice_setup { advice_in, over_in, with_block, with_lead }
import ./newsroom { Clip, Newsroom, schedule_with }

test "a block that's over drops the optional stories that leave it least under" {
  var room = with_lead(150)
  room.add_clip("nsw", "states", "ferry", 40, "optional")
  room.add_clip("nsw", "states", "koala", 29, "optional")
  expect advice_in(room) == "drop [ferry] add [] leaves -1"
}

test "a block that's under adds standby stories, or swaps one in" {
  var room = with_lead(120)
  room.add_clip("nsw", "states", "ferry", 20, "optional")
  room.add_clip("nsw", "states", "koala", 35, "standby")
  expect advice_in(room) == "drop [] add [koala] leaves -5"
  room.add_clip("nsw", "states", "surf", 60, "standby")
  expect advice_in(room) == "drop [ferry] add [surf] leaves 0"
}

test "nothing is suggested for a block that's on time, or has only required stories" {
  var room = with_lead(180)
  room.add_clip("nsw", "states", "koala", 35, "standby")
  expect advice_in(room) == "none"
  room.add_clip("nsw", "states", "storm", 60)
  expect advice_in(room) == "none"
}

test "an introduction and its report are dropped or added together" {
  (lead, role, expected) = each(
    (170, "optional", "drop [intro report] add [] leaves -10"),
    (120, "standby", "drop [] add [intro report] leaves -10"),
    (140, "standby", "none"),
  )
  var room = with_lead(lead)
  expect room.write("report", clip: 40) == "ok"
  room.add_clip("nsw", "states", "intro", 10, role, introduces: "report")
  expect room.place("nsw", "states", "report", role) == "ok"
  expect advice_in(room) == expected
}

test "an introduction that follows its report is dropped with it, but isn't added with it" {
  (lead, role, expected) = each(
    (170, "optional", "drop [report intro] add [] leaves -10"),
    (140, "standby", "drop [] add [report] leaves 0"),
  )
  var room = with_lead(lead)
  room.add_clip("nsw", "states", "report", 40, role)
  room.add_clip("nsw", "states", "intro", 10, role, introduces: "report")
  expect advice_in(room) == expected
}

test "a report stays if its introduction is required, and so does the reverse" {
  (report_role, intro_role) = each(("optional", "required"), ("required", "optional"))
  var room = with_lead(180)
  room.add_clip("nsw", "states", "report", 40, report_role)
  room.add_clip("nsw", "states", "intro", 10, intro_role, introduces: "report")
  expect advice_in(room) == "none"
}

test "a report stays once its introduction is on air, but only in that region" {
  var room = Newsroom()
  room.add_clip("vic", "states", "tram", 180)
  expect room.write("report", clip: 40) == "ok"
  expect room.write("intro", clip: 10, introduces: "report") == "ok"
  for feed in ["nsw", "vic"] {
    for story in ["intro", "report"] {
      expect room.place(feed, "states", story, "optional") == "ok"
    }
  }

  room.add_clip("nsw", "states", "lead", 180)
  room.begin_split(after: 120)
  expect advice_in(room, "nsw") == "none"
  expect advice_in(room, "vic") == "drop [intro report] add [] leaves 0"
}

test "a report stays for an introduction in an earlier segment, unless that missed its turn" {
  var room = with_lead(180)
  room.add_clip("nsw", "states", "report", 40, "optional")
  room.add_clip("national", "top", "budget", 110)
  room.add_clip("national", "top", "tease", 10, "optional", introduces: "report")
  expect advice_in(room) == "none"

  room.begin_split(after: 120)
  expect advice_in(room) == "drop [report] add [] leaves 0"
}

test "a national report stays if a single region introduces it" {
  var room = Newsroom()
  room.add_clip("national", "close", "goodnight", 60)
  room.add_clip("national", "close", "report", 40, "optional")
  expect advice_in(room, "national", "close") == "drop [report] add [] leaves 0"
  room.add_clip("vic", "states", "intro", 10, introduces: "report")
  expect advice_in(room, "national", "close") == "none"
}

test "an introduction to an introduction isn't stranded either" {
  var room = with_lead(175)
  room.add_clip("nsw", "states", "report", 40, "optional")
  room.add_clip("nsw", "states", "intro", 10, "optional", introduces: "report")
  room.add_clip("nsw", "states", "sting", 5, "optional", introduces: "intro")
  expect advice_in(room) == "drop [sting] add [] leaves 45"
}

test "a tease that names the report is dropped with it and its introduction" {
  room = with_block(60, [
    Clip("tease", 5, "optional", introduces: "flood"),
    Clip("budget", 55, "required"),
    Clip("intro", 10, "optional", introduces: "flood"),
    Clip("flood", 40, "optional"),
  ])
  expect advice_in(room) == "drop [tease intro flood] add [] leaves -5"
}

test "a standby introduction isn't added without its report" {
  var room = with_lead(170)
  expect room.write("report", clip: 40) == "ok"
  room.add_clip("nsw", "states", "intro", 10, "standby", introduces: "report")
  expect advice_in(room) == "none"
}

test "a standby introduction isn't added once its report has been moved ahead of it" {
  var room = with_lead(130)
  expect room.write("report", clip: 40) == "ok"
  room.add_clip("nsw", "states", "intro", 10, "standby", introduces: "report")
  expect room.place("nsw", "states", "report") == "ok"
  expect advice_in(room) == "drop [] add [intro] leaves 0"

  move = `{"feed":"nsw","story":"report","segment":"states","before":"lead"}`
  expect room.produce("MOVE", move) == "ok"
  expect advice_in(room) == "none"
  expect room.accept("nsw", "states", [], ["intro"]) == "unsafe"
}

test "an introduction whose report is across a join can be dropped, but not added back" {
  var room = Newsroom(schedule_with(top: 60))
  room.add_clip("nsw", "states", "flood", 40)
  room.add_clip("national", "top", "budget", 55)
  room.add_clip("national", "top", "intro", 10, "optional", introduces: "flood")
  expect advice_in(room, "national", "top") == "drop [intro] add [] leaves -5"
  expect room.accept("national", "top", ["intro"], []) == "ok"

  expect room.write("budget", clip: 50) == "ok"
  expect over_in(room, :top) == -10 and advice_in(room, "national", "top") == "none"
  expect room.accept("national", "top", [], ["intro"]) == "unsafe"
}

test "the advice changes as a story overruns, and stops when the segment is over" {
  var room = with_lead(150)
  room.add_clip("nsw", "states", "ferry", 30, "optional")
  room.begin_split(after: 120)
  room.wait(150)
  expect advice_in(room) == "none"
  room.wait(1)
  expect advice_in(room) == "drop [ferry] add [] leaves -29"
  expect room.begin("close") == "ok"
  expect advice_in(room) == "none"
}

test "a segment that begins days early is timed, but gets no advice" {
  var room = Newsroom()
  room.add_clip("national", "top", "budget", 120)
  room.add_clip("national", "top", "spare", 30, "standby")
  room.wait(-1_000_000)
  expect room.begin("top") == "ok"
  expect room.block("national", "top").over == -1_000_000
  expect advice_in(room, "national", "top") == "none"
}

// NSW is 50 seconds over, with an introduction and its report next after the lead.
fn with_bundle_to_drop() -> Newsroom {
  var room = with_lead(160)
  expect room.write("report", clip: 60) == "ok"
  room.add_clip("nsw", "states", "intro", 10, "optional", introduces: "report")
  for feed in ["nsw", "vic"] {
    expect room.place(feed, "states", "report", "optional") == "ok"
  }

  room.add_clip("nsw", "states", "koala", 20, "standby")
  room
}

test "accepting advice brings that one block to time" {
  var room = with_bundle_to_drop()
  expect advice_in(room) == "drop [intro report] add [koala] leaves 0"
  expect room.accept("nsw", "states", ["report", "intro"], ["koala"]) == "ok"

  block = room.block("nsw", "states")
  expect block.over == 0 and block.advice is none
  expect block.waiting.map(row => row.role) == [:required, :standby, :standby, :optional]
  expect room.block("vic", "states").waiting[0].role == :optional
}

test "advice is refused if it breaks a rule, or has come to since it was given" {
  var room = with_bundle_to_drop()
  for story in ["lead", "report", "koala", "unknown"] {
    expect room.accept("nsw", "states", [story], []) == "unsafe"
  }

  expect room.accept("nsw", "states", [], ["lead"]) == "unsafe"

  room.begin_split()
  expect room.advance("nsw", "lead") == "ok"
  expect room.accept("nsw", "states", ["intro", "report"], ["koala"]) == "unsafe"
  expect room.accept("nsw", "states", ["report"], []) == "unsafe"
  expect room.begin("close") == "ok"
  expect room.accept("nsw", "states", [], ["koala"]) == "past"
}

// ## Making the join

test "advice doesn't push a required story past the join, though ACCEPT may" {
  var room = with_block(120, [Clip("koala", 150, "standby"), Clip("budget", 20, "required")])
  expect room.block("nsw", "states").over == -100 and advice_in(room) == "none"
  expect room.accept("nsw", "states", [], ["koala"]) == "ok"
}

test "advice runs well under, sooner than a second over" {
  (koala, expected) =
    each((101, "drop [] add [fete] leaves -30"), (100, "drop [] add [koala] leaves 0"))
  room = with_block(120, [
    Clip("koala", koala, "standby"),
    Clip("fete", 70, "standby"),
    Clip("budget", 20, "required"),
  ])
  expect advice_in(room) == expected
}

test "a block that's over is cut to make the join, or else to miss it by the least" {
  (budget, over, leaves) = each((43, 3, -17), (70, 30, 10))
  room = with_block(60, [Clip("fete", 20, "optional"), Clip("budget", budget, "required")])
  expect room.block("nsw", "states").over == over
  expect advice_in(room) == "drop [fete] add [] leaves {leaves}"
}

test "a block that's over is cut to make the join, even if it began hours early" {
  var room = with_block(120, [
    Clip("lead", 0, "required"),
    Clip("budget", 3_600, "optional"),
    Clip("storm", 3_599, "optional"),
    Clip("sport", 3_599, "optional"),
    Clip("fete", 20, "optional"),
    Clip("koala", 3, "standby"),
  ])
  room.wait(240 - 10_801)
  room.begin_split()
  expect room.block("nsw", "states").over == 17
  expect advice_in(room) == "drop [fete] add [koala] leaves 0"
}

// ## Priorities and slack

test "an important story is dropped only if the join needs it" {
  (budget, over, expected) = each(
    (75, 10, "drop [fete] add [] leaves -25"),
    (105, 40, "drop [quake fete] add [] leaves -15"),
    (130, 65, "drop [quake fete] add [] leaves 10"),
  )
  var room = with_block(120, [
    Clip("budget", budget, "required"),
    Clip("quake", 20, "optional"),
    Clip("fete", 35, "optional"),
  ])
  room.prioritize([("quake", 4), ("fete", 2)])
  expect over_in(room) == over and advice_in(room) == expected
}

test "two lesser stories are dropped before one that matters more, though ACCEPT may drop that" {
  var room = with_block(100, [
    Clip("budget", 65, "required"),
    Clip("quake", 30, "optional"),
    Clip("fete", 15, "optional"),
    Clip("dog", 20, "optional"),
  ])
  room.prioritize([("quake", 3), ("fete", 2), ("dog", 2)])
  expect advice_in(room) == "drop [fete dog] add [] leaves -5"
  expect room.accept("nsw", "states", ["quake"], []) == "ok"
  quake = room.block("nsw", "states").waiting[1]
  expect quake.role == :standby and quake.priority == 3
}

test "a block within its slack is left alone, and only priority 1 is swapped for a closer fit" {
  var room = with_block(120, [
    Clip("budget", 90, "required"),
    Clip("fete", 20, "optional"),
    Clip("koala", 30, "standby"),
  ])
  expect room.set_slack("nsw", "states", 10) == "ok"
  expect over_in(room) == -10 and advice_in(room) == "none"

  waiting = room.block("nsw", "states").waiting
  expect room.set_slack("nsw", "states", 9) == "ok"
  expect over_in(room) == -10 and room.block("nsw", "states").waiting == waiting
  expect advice_in(room) == "drop [fete] add [koala] leaves 0"

  room.prioritize([("fete", 2)])
  expect advice_in(room) == "none"
}

test "slack doesn't excuse being over, but lets advice make fewer changes" {
  (slack, expected) =
    each((10, "drop [fete] add [] leaves -7"), (0, "drop [dog] add [koala] leaves 0"))
  var room = with_block(120, [
    Clip("budget", 76, "required"),
    Clip("fete", 8, "optional"),
    Clip("dog", 37, "optional"),
    Clip("koala", 36, "standby"),
  ])
  expect room.set_slack("nsw", "states", slack) == "ok"
  expect over_in(room) == 1 and advice_in(room) == expected
}

test "within the slack, advice adds the more important story, and then the closer fit" {
  (slack, koala, expected) = each(
    (5, 1, "drop [] add [rescue] leaves -5"),
    (4, 1, "drop [] add [koala] leaves 0"),
    (5, 5, "drop [] add [koala] leaves 0"),
  )
  var room = with_block(60, [
    Clip("budget", 30, "required"),
    Clip("koala", 30, "standby"),
    Clip("rescue", 25, "standby"),
  ])
  room.prioritize([("koala", koala), ("rescue", 5)])
  expect room.set_slack("nsw", "states", slack) == "ok"
  expect advice_in(room) == expected
}

test "a report and its introduction count as one story, at the higher of their priorities" {
  (intro, flood, expected) = each(
    (1, 4, "drop [fete] add [] leaves -15"),
    (4, 1, "drop [fete] add [] leaves -15"),
    (3, 3, "drop [intro flood] add [] leaves 0"),
  )
  var room = with_block(60, [
    Clip("budget", 25, "required"),
    Clip("intro", 5, "optional", introduces: "flood"),
    Clip("flood", 15, "optional"),
    Clip("fete", 35, "optional"),
  ])
  room.prioritize([("intro", intro), ("flood", flood), ("fete", 3)])
  expect advice_in(room) == expected
}

test "a report that stays on standby doesn't lend its priority to its introduction" {
  var room = with_block(60, [
    Clip("budget", 45, "required"),
    Clip("intro", 10, "optional", introduces: "flood"),
    Clip("flood", 15, "standby"),
    Clip("fete", 15, "optional"),
  ])
  room.prioritize([("flood", 5), ("fete", 2)])
  expect advice_in(room) == "drop [intro] add [] leaves 0"
}

test "a segment that began days early drops no more important stories than it must" {
  (first_priority, others) = each((1, 5), (4, 5), (2, 2))
  var room = with_lead(0)
  for at in 0..80 {
    room.add_clip("nsw", "states", "story-{at}", 3_599, "optional")
    room.prioritize([("story-{at}", if at == 0 { first_priority } else { others })])
  }

  // With one story dropped, it has no time to spare.
  room.wait(300 - 79 * 3_599)
  room.begin_split()
  advice = room.block("nsw", "states").advice else panic("it's over")
  expect advice.drop.size == 1 and advice.leaves == 0
  expect first_priority == others or advice.drop == ["story-0"]
}

// ## Promised reports

fn with_promise(flood: Int = 45, koala: Int = 50, koala_role: Str = "standby") -> Newsroom {
  with_block(60, [
    Clip("intro", 10, "required", introduces: "flood"),
    Clip("flood", flood, "standby"),
    Clip("koala", koala, koala_role),
  ])
}

test "a promised report is added before a closer fit, though ACCEPT may add the other" {
  var room = with_promise()
  expect advice_in(room) == "drop [] add [flood] leaves -5"
  expect room.accept("nsw", "states", [], ["koala"]) == "ok"
}

test "a promised report isn't added to a block that's within its slack, or would then be over" {
  var room = with_promise()
  expect room.set_slack("nsw", "states", 50) == "ok"
  expect advice_in(room) == "none"
  expect advice_in(with_promise(flood: 51)) == "drop [] add [koala] leaves 0"
}

test "a promised report takes the place of a story of priority 1, but not of 2" {
  var room = with_promise(koala: 48, koala_role: "optional")
  expect advice_in(room) == "drop [koala] add [flood] leaves -5"
  room.prioritize([("koala", 2)])
  expect advice_in(room) == "none"
}

test "an optional introduction gets its report, or is dropped, but not both" {
  (flood, expected) =
    each((50, "drop [] add [flood] leaves 0"), (51, "drop [intro] add [] leaves -60"))
  var room = with_block(60, [
    Clip("intro", 10, "optional", introduces: "flood"),
    Clip("flood", flood, "standby"),
  ])
  expect advice_in(room) == expected
  expect room.accept("nsw", "states", ["intro"], ["flood"]) == "unsafe"
  expect room.accept("nsw", "states", [], ["flood"]) == "ok"
}

test "with room for one of two promised reports, priority counts only within the slack" {
  (slack, expected) =
    each((0, "drop [] add [sport] leaves -5"), (10, "drop [] add [flood] leaves -10"))
  var room = with_block(60, [
    Clip("intro", 5, "required", introduces: "flood"),
    Clip("promo", 5, "required", introduces: "sport"),
    Clip("budget", 10, "required"),
    Clip("flood", 30, "standby"),
    Clip("sport", 35, "standby"),
  ])
  room.prioritize([("flood", 2)])
  expect room.set_slack("nsw", "states", slack) == "ok"
  expect advice_in(room) == expected
}
