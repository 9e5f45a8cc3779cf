import json
import ./newsroom { Clip, Newsroom, Place, broken_promises, schedule_with, started_in }
import ./plan { Priority, Role }
import ./schedule { Slack }
import ./version { Block, Version, Waiting }

// The three-minute split, with a required story of this length in NSW.
fn with_lead(seconds: Int) -> Newsroom {
  var room = Newsroom()
  room.add_clip("nsw", "states", "lead", seconds)
  room
}

fn advice_in(room: Newsroom, feed: Name = "nsw", segment: Str = "states") -> Text {
  advice = room.block(feed, segment).advice else return "none"
  "drop [{advice.drop.join(" ")}] add [{advice.add.join(" ")}] leaves {advice.leaves}"
}

test "a lane that's over drops the optional stories that leave it least under" {
  var room = with_lead(150)
  room.add_clip("nsw", "states", "ferry", 40, "optional")
  room.add_clip("nsw", "states", "koala", 29, "optional")
  expect advice_in(room) == "drop [ferry] add [] leaves -1"
}

test "a lane that's under adds standby stories, or swaps one in" {
  var room = with_lead(120)
  room.add_clip("nsw", "states", "ferry", 20, "optional")
  room.add_clip("nsw", "states", "koala", 35, "standby")
  expect advice_in(room) == "drop [] add [koala] leaves -5"
  room.add_clip("nsw", "states", "surf", 60, "standby")
  expect advice_in(room) == "drop [ferry] add [surf] leaves 0"
}

test "nothing is suggested for a lane that's on time, or has only required stories" {
  var room = with_lead(180)
  room.add_clip("nsw", "states", "koala", 35, "standby")
  expect advice_in(room) == "none"
  room.add_clip("nsw", "states", "storm", 60)
  expect advice_in(room) == "none"
}

test "an introduction and its report are dropped or added together" {
  (lead, role, expected) = each(
    (170, "optional", "drop [intro report] add [] leaves -10"),
    (120, "standby", "drop [] add [intro report] leaves -10"),
    (140, "standby", "none"),
  )
  var room = with_lead(lead)
  expect room.write("report", clip: 40) == "ok"
  room.add_clip("nsw", "states", "intro", 10, role, introduces: "report")
  expect room.place("nsw", "states", "report", role) == "ok"
  expect advice_in(room) == expected
}

test "an introduction that follows its report is dropped with it, but isn't added with it" {
  (lead, role, expected) = each(
    (170, "optional", "drop [report intro] add [] leaves -10"),
    (140, "standby", "drop [] add [report] leaves 0"),
  )
  var room = with_lead(lead)
  room.add_clip("nsw", "states", "report", 40, role)
  room.add_clip("nsw", "states", "intro", 10, role, introduces: "report")
  expect advice_in(room) == expected
}

test "a report stays if its introduction is required, and so does the reverse" {
  (report_role, intro_role) = each(("optional", "required"), ("required", "optional"))
  var room = with_lead(180)
  room.add_clip("nsw", "states", "report", 40, report_role)
  room.add_clip("nsw", "states", "intro", 10, intro_role, introduces: "report")
  expect advice_in(room) == "none"
}

test "a report stays once its introduction is on air, but only in that region" {
  var room = Newsroom()
  room.add_clip("vic", "states", "tram", 180)
  expect room.write("report", clip: 40) == "ok"
  expect room.write("intro", clip: 10, introduces: "report") == "ok"
  for feed in ["nsw", "vic"] {
    for story in ["intro", "report"] {
      expect room.place(feed, "states", story, "optional") == "ok"
    }
  }

  room.add_clip("nsw", "states", "lead", 180)
  room.begin_split(after: 120)
  expect advice_in(room, "nsw") == "none"
  expect advice_in(room, "vic") == "drop [intro report] add [] leaves 0"
}

test "a report stays for an introduction in an earlier segment, unless that missed its turn" {
  var room = with_lead(180)
  room.add_clip("nsw", "states", "report", 40, "optional")
  room.add_clip("national", "top", "budget", 110)
  room.add_clip("national", "top", "tease", 10, "optional", introduces: "report")
  expect advice_in(room) == "none"

  room.begin_split(after: 120)
  expect advice_in(room) == "drop [report] add [] leaves 0"
}

test "a national report stays if a single region introduces it" {
  var room = Newsroom()
  room.add_clip("national", "close", "goodnight", 60)
  room.add_clip("national", "close", "report", 40, "optional")
  expect advice_in(room, "national", "close") == "drop [report] add [] leaves 0"
  room.add_clip("vic", "states", "intro", 10, introduces: "report")
  expect advice_in(room, "national", "close") == "none"
}

test "an introduction to an introduction isn't stranded either" {
  var room = with_lead(175)
  room.add_clip("nsw", "states", "report", 40, "optional")
  room.add_clip("nsw", "states", "intro", 10, "optional", introduces: "report")
  room.add_clip("nsw", "states", "sting", 5, "optional", introduces: "intro")
  expect advice_in(room) == "drop [sting] add [] leaves 45"
}

test "a tease that names the report is dropped with it and its introduction" {
  room = with_block(60, [
    Clip("tease", 5, "optional", introduces: "flood"),
    Clip("budget", 55, "required"),
    Clip("intro", 10, "optional", introduces: "flood"),
    Clip("flood", 40, "optional"),
  ])
  expect advice_in(room) == "drop [tease intro flood] add [] leaves -5"
}

test "a standby introduction isn't added without its report" {
  var room = with_lead(170)
  expect room.write("report", clip: 40) == "ok"
  room.add_clip("nsw", "states", "intro", 10, "standby", introduces: "report")
  expect advice_in(room) == "none"
}

test "a standby introduction isn't added once its report has been moved ahead of it" {
  var room = with_lead(130)
  expect room.write("report", clip: 40) == "ok"
  room.add_clip("nsw", "states", "intro", 10, "standby", introduces: "report")
  expect room.place("nsw", "states", "report") == "ok"
  expect advice_in(room) == "drop [] add [intro] leaves 0"

  move = `{"feed":"nsw","story":"report","segment":"states","before":"lead"}`
  expect room.produce("MOVE", move) == "ok"
  expect advice_in(room) == "none"
  expect room.accept("nsw", "states", [], ["intro"]) == "unsafe"
}

test "the advice changes as a story overruns, and stops when the segment is over" {
  var room = with_lead(150)
  room.add_clip("nsw", "states", "ferry", 30, "optional")
  room.begin_split(after: 120)
  room.wait(150)
  expect advice_in(room) == "none"
  room.wait(1)
  expect advice_in(room) == "drop [ferry] add [] leaves -29"
  expect room.begin("close") == "ok"
  expect advice_in(room) == "none"
}

test "a segment that begins days early is timed, but gets no advice" {
  var room = Newsroom()
  room.add_clip("national", "top", "budget", 120)
  room.add_clip("national", "top", "spare", 30, "standby")
  room.wait(-1_000_000)
  expect room.begin("top") == "ok"
  expect room.block("national", "top").over == -1_000_000
  expect advice_in(room, "national", "top") == "none"
}

// NSW is 50 seconds over, with an introduction and its report next after the lead.
fn with_bundle_to_drop() -> Newsroom {
  var room = with_lead(160)
  expect room.write("report", clip: 60) == "ok"
  room.add_clip("nsw", "states", "intro", 10, "optional", introduces: "report")
  for feed in ["nsw", "vic"] {
    expect room.place(feed, "states", "report", "optional") == "ok"
  }

  room.add_clip("nsw", "states", "koala", 20, "standby")
  room
}

test "accepting advice brings that one lane to time" {
  var room = with_bundle_to_drop()
  expect advice_in(room) == "drop [intro report] add [koala] leaves 0"
  expect room.accept("nsw", "states", ["report", "intro"], ["koala"]) == "ok"

  block = room.block("nsw", "states")
  expect block.over == 0 and block.advice is none
  expect block.waiting.map(row => row.role) == [:required, :standby, :standby, :optional]
  expect room.block("vic", "states").waiting[0].role == :optional
}

test "advice is refused if it breaks a rule, or has come to since it was given" {
  var room = with_bundle_to_drop()
  for story in ["lead", "report", "koala", "unknown"] {
    expect room.accept("nsw", "states", [story], []) == "unsafe"
  }

  expect room.accept("nsw", "states", [], ["lead"]) == "unsafe"

  room.begin_split()
  expect room.advance("nsw", "lead") == "ok"
  expect room.accept("nsw", "states", ["intro", "report"], ["koala"]) == "unsafe"
  expect room.accept("nsw", "states", ["report"], []) == "unsafe"
  expect room.begin("close") == "ok"
  expect room.accept("nsw", "states", [], ["koala"]) == "past"
}

// ## Making the join

// NSW's part of the split is this long, and has these clips.
fn with_block(length: Int, clips: [Clip]) -> Newsroom {
  var room = Newsroom(schedule_with(states: length))
  room.add_clips("nsw", "states", clips)
  room
}

test "advice doesn't push a required story past the join, though ACCEPT may" {
  var room = with_block(120, [Clip("koala", 150, "standby"), Clip("budget", 20, "required")])
  expect room.block("nsw", "states").over == -100 and advice_in(room) == "none"
  expect room.accept("nsw", "states", [], ["koala"]) == "ok"
}

test "advice runs well under, sooner than a second over" {
  (koala, expected) =
    each((101, "drop [] add [fete] leaves -30"), (100, "drop [] add [koala] leaves 0"))
  room = with_block(120, [
    Clip("koala", koala, "standby"),
    Clip("fete", 70, "standby"),
    Clip("budget", 20, "required"),
  ])
  expect advice_in(room) == expected
}

test "a block that's over is cut to make the join, or else to miss it by the least" {
  (budget, over, leaves) = each((43, 3, -17), (70, 30, 10))
  room = with_block(60, [Clip("fete", 20, "optional"), Clip("budget", budget, "required")])
  expect room.block("nsw", "states").over == over
  expect advice_in(room) == "drop [fete] add [] leaves {leaves}"
}

test "a block that's over is cut to make the join, even if it began hours early" {
  var room = with_block(120, [
    Clip("lead", 0, "required"),
    Clip("budget", 3_600, "optional"),
    Clip("storm", 3_599, "optional"),
    Clip("sport", 3_599, "optional"),
    Clip("fete", 20, "optional"),
    Clip("koala", 3, "standby"),
  ])
  room.wait(240 - 10_801)
  room.begin_split()
  expect room.block("nsw", "states").over == 17
  expect advice_in(room) == "drop [fete] add [koala] leaves 0"
}

// ## Keeping an introduction next to its report

test "advice puts nothing between an introduction and its report, though a producer may" {
  var room = with_block(60, [
    Clip("intro", 10, "required", introduces: "flood"),
    Clip("koala", 10, "standby"),
    Clip("flood", 30, "required"),
    Clip("fete", 8, "standby"),
    Clip("sport", 10, "required"),
  ])
  expect advice_in(room) == "drop [] add [fete] leaves -2"
  expect room.accept("nsw", "states", [], ["koala"]) == "unsafe"
  expect room.produce("SET", `{"feed":"nsw","story":"koala","role":"optional"}`) == "ok"
}

test "a story that was passed over isn't added while an introduction is on air" {
  var room = with_block(80, [
    Clip("koala", 30, "standby"),
    Clip("intro", 10, "required", introduces: "flood"),
    Clip("flood", 40, "required"),
  ])
  room.begin_split(after: 120)
  expect room.block("nsw", "states").on_air?.story == "intro" and advice_in(room) == "none"
  expect room.accept("nsw", "states", [], ["koala"]) == "unsafe"

  expect room.advance("nsw", "intro") == "ok"
  expect room.accept("nsw", "states", [], ["koala"]) == "ok"
}

test "a standby introduction and its report are added without the story between them" {
  room = with_block(60, [
    Clip("intro", 10, "standby", introduces: "flood"),
    Clip("koala", 10, "standby"),
    Clip("flood", 40, "standby"),
  ])
  expect advice_in(room) == "drop [] add [intro flood] leaves -10"
}

test "a tease bars nothing" {
  room = with_block(80, [
    Clip("tease", 10, "required", introduces: "flood"),
    Clip("sport", 20, each("required", "optional")),
    Clip("koala", 10, "standby"),
    Clip("flood", 40, "required"),
  ])
  expect advice_in(room) == "drop [] add [koala] leaves 0"
}

test "another introduction to the same report may go between them" {
  room = with_block(70, [
    Clip("tease", 10, "required", introduces: "flood"),
    Clip("koala", 10, "standby"),
    Clip("intro", 10, "standby", introduces: "flood"),
    Clip("flood", 40, "required"),
  ])
  expect advice_in(room) == "drop [] add [intro] leaves -10"
}

test "an introduction isn't added if its report would part another from its own" {
  var room = with_block(180, [
    Clip("lead", 10, "required"),
    Clip("tease", 10, "standby", introduces: "flood"),
    Clip("promo", 10, "required"),
    Clip("flood", 40, "standby"),
    Clip("sport", 10, "required"),
  ])
  expect advice_in(room) == "drop [] add [tease flood] leaves -100"
  expect room.write("promo", clip: 10, introduces: "sport") == "ok"
  expect advice_in(room) == "none"
  expect room.accept("nsw", "states", [], ["tease"]) == "unsafe"
  expect room.accept("nsw", "states", [], ["tease", "flood"]) == "unsafe"
}

test "a national introduction keeps its report next in each region, unless it's on standby" {
  (role, segments_begun) = each(("required", 0), ("required", 1), ("optional", 0), ("standby", 0))
  var room = Newsroom(schedule_with(top: 20, states: 60))
  room.add_clips("national", "top", [Clip("intro", 20, role, introduces: "flood")])
  room.add_clips("nsw", "states", [Clip("koala", 20, "standby"), Clip("flood", 40, "required")])
  room.add_clips("vic", "states", [
    Clip("sport", 10, "required"),
    Clip("fete", 10, "standby"),
    Clip("flood", 40, "required"),
  ])
  if segments_begun == 1 { expect room.begin("top") == "ok" }

  expect advice_in(room, "vic") == "drop [] add [fete] leaves 0"
  if role == "standby" {
    expect advice_in(room) == "drop [] add [koala] leaves 0"
  } else {
    expect advice_in(room) == "none"
    expect room.accept("nsw", "states", [], ["koala"]) == "unsafe"
  }
}

test "one region's introduction keeps a national report next, on both sides of the rejoin" {
  var room = Newsroom(schedule_with(states: 30, close: 50))
  room.add_clips("nsw", "states", [
    Clip("intro", 10, "required", introduces: "flood"),
    Clip("koala", 20, "standby"),
  ])
  room.add_clips("vic", "states", [Clip("sport", 10, "required"), Clip("koala", 20, "standby")])
  room.add_clips("national", "close", [Clip("fete", 10, "standby"), Clip("flood", 40, "required")])
  expect advice_in(room) == "none" and advice_in(room, "national", "close") == "none"
  expect room.accept("nsw", "states", [], ["koala"]) == "unsafe"
  expect room.accept("national", "close", [], ["fete"]) == "unsafe"
  expect advice_in(room, "vic") == "drop [] add [koala] leaves 0"
}

test "an introduction that has ended keeps its report next" {
  var room = with_block(60, [
    Clip("intro", 5, "required", introduces: "flood"),
    Clip("koala", 20, "standby"),
    Clip("flood", 30, "standby"),
  ])
  room.begin_split(after: 120)
  room.wait(5)
  expect room.advance("nsw", "intro") == "ok"
  expect advice_in(room) == "drop [] add [flood] leaves -25"
  expect room.accept("nsw", "states", [], ["koala", "flood"]) == "unsafe"
}

// ## Priorities and slack

fn Newsroom.prioritize(edit self, priorities: [(Str, Int)]) {
  for (story, priority) in priorities { expect @set_priority("nsw", story, priority) == "ok" }
}

test "an important story is dropped only if the join needs it" {
  (budget, over, expected) = each(
    (75, 10, "drop [fete] add [] leaves -25"),
    (105, 40, "drop [quake fete] add [] leaves -15"),
    (130, 65, "drop [quake fete] add [] leaves 10"),
  )
  var room = with_block(120, [
    Clip("budget", budget, "required"),
    Clip("quake", 20, "optional"),
    Clip("fete", 35, "optional"),
  ])
  room.prioritize([("quake", 4), ("fete", 2)])
  expect over_in(room) == over and advice_in(room) == expected
}

test "two lesser stories are dropped before one that matters more, though ACCEPT may drop that" {
  var room = with_block(100, [
    Clip("budget", 65, "required"),
    Clip("quake", 30, "optional"),
    Clip("fete", 15, "optional"),
    Clip("dog", 20, "optional"),
  ])
  room.prioritize([("quake", 3), ("fete", 2), ("dog", 2)])
  expect advice_in(room) == "drop [fete dog] add [] leaves -5"
  expect room.accept("nsw", "states", ["quake"], []) == "ok"
  quake = room.block("nsw", "states").waiting[1]
  expect quake.role == :standby and quake.priority == 3
}

test "a block within its slack is left alone, and only priority 1 is swapped for a closer fit" {
  var room = with_block(120, [
    Clip("budget", 90, "required"),
    Clip("fete", 20, "optional"),
    Clip("koala", 30, "standby"),
  ])
  expect room.set_slack("nsw", "states", 10) == "ok"
  expect over_in(room) == -10 and advice_in(room) == "none"

  waiting = room.block("nsw", "states").waiting
  expect room.set_slack("nsw", "states", 9) == "ok"
  expect over_in(room) == -10 and room.block("nsw", "states").waiting == waiting
  expect advice_in(room) == "drop [fete] add [koala] leaves 0"

  room.prioritize([("fete", 2)])
  expect advice_in(room) == "none"
}

test "slack doesn't excuse being over, but lets advice make fewer changes" {
  (slack, expected) =
    each((10, "drop [fete] add [] leaves -7"), (0, "drop [dog] add [koala] leaves 0"))
  var room = with_block(120, [
    Clip("budget", 76, "required"),
    Clip("fete", 8, "optional"),
    Clip("dog", 37, "optional"),
    Clip("koala", 36, "standby"),
  ])
  expect room.set_slack("nsw", "states", slack) == "ok"
  expect over_in(room) == 1 and advice_in(room) == expected
}

test "within the slack, advice adds the more important story, and then the closer fit" {
  (slack, koala, expected) = each(
    (5, 1, "drop [] add [rescue] leaves -5"),
    (4, 1, "drop [] add [koala] leaves 0"),
    (5, 5, "drop [] add [koala] leaves 0"),
  )
  var room = with_block(60, [
    Clip("budget", 30, "required"),
    Clip("koala", 30, "standby"),
    Clip("rescue", 25, "standby"),
  ])
  room.prioritize([("koala", koala), ("rescue", 5)])
  expect room.set_slack("nsw", "states", slack) == "ok"
  expect advice_in(room) == expected
}

test "a report and its introduction count as one story, at the higher of their priorities" {
  (intro, flood, expected) = each(
    (1, 4, "drop [fete] add [] leaves -15"),
    (4, 1, "drop [fete] add [] leaves -15"),
    (3, 3, "drop [intro flood] add [] leaves 0"),
  )
  var room = with_block(60, [
    Clip("budget", 25, "required"),
    Clip("intro", 5, "optional", introduces: "flood"),
    Clip("flood", 15, "optional"),
    Clip("fete", 35, "optional"),
  ])
  room.prioritize([("intro", intro), ("flood", flood), ("fete", 3)])
  expect advice_in(room) == expected
}

test "a report that stays on standby doesn't lend its priority to its introduction" {
  var room = with_block(60, [
    Clip("budget", 45, "required"),
    Clip("intro", 10, "optional", introduces: "flood"),
    Clip("flood", 15, "standby"),
    Clip("fete", 15, "optional"),
  ])
  room.prioritize([("flood", 5), ("fete", 2)])
  expect advice_in(room) == "drop [intro] add [] leaves 0"
}

test "a segment that began days early drops no more important stories than it must" {
  (first_priority, others) = each((1, 5), (4, 5), (2, 2))
  var room = with_lead(0)
  for at in 0..80 {
    room.add_clip("nsw", "states", "story-{at}", 3_599, "optional")
    room.prioritize([("story-{at}", if at == 0 { first_priority } else { others })])
  }

  // With one story dropped, it has no time to spare.
  room.wait(300 - 79 * 3_599)
  room.begin_split()
  advice = room.block("nsw", "states").advice else panic("it's over")
  expect advice.drop.size == 1 and advice.leaves == 0
  expect first_priority == others or advice.drop == ["story-0"]
}

// ## Promised reports

fn with_promise(flood: Int = 45, koala: Int = 50, koala_role: Str = "standby") -> Newsroom {
  with_block(60, [
    Clip("intro", 10, "required", introduces: "flood"),
    Clip("flood", flood, "standby"),
    Clip("koala", koala, koala_role),
  ])
}

test "a promised report is added before a closer fit, though ACCEPT may add the other" {
  var room = with_promise()
  expect advice_in(room) == "drop [] add [flood] leaves -5"
  expect room.accept("nsw", "states", [], ["koala"]) == "ok"
}

test "a promised report isn't added to a block that's within its slack, or would then be over" {
  var room = with_promise()
  expect room.set_slack("nsw", "states", 50) == "ok"
  expect advice_in(room) == "none"
  expect advice_in(with_promise(flood: 51)) == "drop [] add [koala] leaves 0"
}

test "a promised report takes the place of a story of priority 1, but not of 2" {
  var room = with_promise(koala: 48, koala_role: "optional")
  expect advice_in(room) == "drop [koala] add [flood] leaves -5"
  room.prioritize([("koala", 2)])
  expect advice_in(room) == "none"
}

test "an optional introduction gets its report, or is dropped, but not both" {
  (flood, expected) =
    each((50, "drop [] add [flood] leaves 0"), (51, "drop [intro] add [] leaves -60"))
  var room = with_block(60, [
    Clip("intro", 10, "optional", introduces: "flood"),
    Clip("flood", flood, "standby"),
  ])
  expect advice_in(room) == expected
  expect room.accept("nsw", "states", ["intro"], ["flood"]) == "unsafe"
  expect room.accept("nsw", "states", [], ["flood"]) == "ok"
}

// ## Any block

type Tens = Int where 0 <= it <= 9
type FewRows = List<(Tens, Role, Tens)> where it.size <= 5

// Each row is a story's length in units, its role, and the row that it introduces if there's such
// another. They follow a lead of a minute.
fn with_rows(rows: FewRows, unit: Int = 10) -> Newsroom {
  var room = with_lead(60)
  for at in 0..rows.size { expect room.write("story-{at}") == "ok" }
  for at, (units, role, report) in rows {
    report_name = "story-{report}"
    introduces = if report < rows.size and report != at { report_name[..] } else { none }
    room.add_clip("nsw", "states", "story-{at}", units * unit, role.name, introduces)
  }

  room
}

fn over_in(room: Newsroom, place: Place = :nsw) -> Int {
  room.block_at(place).over else panic("it's timed")
}

fn over_after_advice(room: Newsroom) -> Int {
  room.block("nsw", "states").advice?.leaves else over_in(room)
}

// The block after each choice that ACCEPT takes, including no change.
fn allowed_outcomes(room: Newsroom, place: Place = :nsw) -> List<Newsroom> {
  rows = room.block_at(place).waiting.filter(row => row.role is not :required)
  var outcomes = List<Newsroom>()
  for bits in 0..(1 << rows.size) {
    var drop = List<Text>(), add = List<Text>()
    for at, row in rows {
      if ((bits >> at) & 1) == 0 { continue }
      if row.role is :standby { add.push(row.story) } else { drop.push(row.story) }
    }

    var changed = copy room
    if changed.accept(place.feed, place.segment, drop, add) == "ok" { outcomes.push(changed) }
  }

  outcomes
}

// The seconds over, the broken promises and the seconds under.
fn misses(room: Newsroom) -> (Int, Int, Int) {
  (max(over_in(room), 0), broken_promises(room).size, -over_in(room))
}

test "advice is the least over, then breaks the fewest promises, and then is the least under" (
  rows: FewRows,
) {
  room = with_rows(rows)
  choices: List<Newsroom> = if over_in(room) == 0 { [copy room] } else { allowed_outcomes(room) }
  best = choices.map(outcome => misses(outcome)).min()
  expect misses(after_advice(room)) == best
  expect (room.block("nsw", "states").advice is none) == (misses(room) == best)
}

test "a block that's exactly on time gets no advice, even if a promised report would fit" {
  room = with_rows([(0, :standby, 0), (5, :optional, 0), (7, :optional, 3), (0, :standby, 3)])
  expect misses(room) == (0, 1, 0) and advice_in(room) == "none"
}

test "advice makes the join if anything could, however early the segment began" (rows: FewRows) {
  var room = with_rows(rows, unit: 400)
  room.wait(-each(0, 1, 2, 3) * 3_600)
  room.begin_split()
  if allowed_outcomes(room).any(outcome => over_in(outcome) <= 0) {
    expect over_after_advice(room) <= 0
  }
}

// The stories that went from one role to another.
fn changed_rows(
  before: Newsroom,
  after: Newsroom,
  from: Role,
  place: Place = :nsw,
) -> List<Waiting> {
  later = after.block_at(place).waiting
  before.block_at(place).waiting.filter(row => {
    row.role == from and later.any(other => other.story == row.story and other.role != from)
  })
}

// The priority of each of these stories, where a report and its introductions count as one.
fn priorities_of(room: Newsroom, rows: [Waiting]) -> List<Int> {
  stories = room.plan().stories
  reports = Set.of(rows.map(row => stories[row.story].introduces else row.story))
  reports.map(report => {
    together = rows.filter(row => (stories[row.story].introduces else row.story) == report)
    Int(together.map(row => row.priority).max() else panic("it has a story"))
  })
}

// A choice's marks at each step of advice, in order. Lower is better.
fn marks(before: Newsroom, after: Newsroom, place: Place) -> List<Int> {
  over = over_in(after, place)
  slack = after.block_at(place).slack
  dropped = priorities_of(before, changed_rows(before, after, :optional, place))
  added = priorities_of(before, changed_rows(before, after, :standby, place))
  [max(over, 0)]
    + [5, 4, 3, 2].map(priority => dropped.count(other => other == priority))
    + [broken_promises(after, place).size]
    + [if over < -slack { -over } else { 0 }, dropped.size + added.size]
    + [5, 4, 3, 2].map(priority => -added.count(other => other == priority))
    + [-over]
}

fn after_advice(room: Newsroom, place: Place = :nsw) -> Newsroom {
  var changed = copy room
  advice = room.block_at(place).advice else return changed
  (drop, add) = (advice.drop.map(name => Text(name)), advice.add.map(name => Text(name)))
  expect changed.accept(place.feed, place.segment, drop, add) == "ok"
    and over_in(changed, place) == advice.leaves
  changed
}

fn Newsroom.prioritize_rows(edit self, rows: FewRows, priorities: [Priority; 5]) {
  for at in 0..rows.size { @prioritize([("story-{at}", priorities[at])]) }
}

fn check_advice_is_best(room: Newsroom, place: Place) {
  block = room.block_at(place)
  if block.stage is :past or -block.slack <= over_in(room, place) <= 0 {
    expect block.advice is none
  } else {
    best = allowed_outcomes(room, place).map(outcome => marks(room, outcome, place)).min()
    expect marks(room, after_advice(room, place), place) == best
  }
}

type SmallSlack = Int where 0 <= it <= 70

test "no choice that ACCEPT takes does better by the seven steps" (
  rows: FewRows,
  priorities: [Priority; 5],
  slack: SmallSlack,
  lead: Tens,
) {
  var room = with_rows(rows)
  expect room.write("lead", clip: lead * 20) == "ok"
  room.prioritize_rows(rows, priorities)
  expect room.set_slack("nsw", "states", slack) == "ok"
  check_advice_is_best(room, :nsw)
}

fn highest_dropped(before: Newsroom, after: Newsroom) -> Int {
  changed_rows(before, after, :optional).map(row => Int(row.priority)).max() else 0
}

test "no important story is lost for nothing, however early the segment began" (
  rows: FewRows,
  priorities: [Priority; 5],
  slack: Slack,
) {
  var room = with_rows(rows, unit: 400)
  room.prioritize_rows(rows, priorities)
  expect room.set_slack("nsw", "states", slack) == "ok"
  room.wait(-each(0, 1, 2, 3) * 3_600)
  room.begin_split()

  if -slack <= over_in(room) <= 0 { expect advice_in(room) == "none" }
  advised = after_advice(room)
  for outcome in allowed_outcomes(room).filter(outcome => over_in(outcome) <= 0) {
    expect over_in(advised) <= 0
    expect highest_dropped(room, advised) <= max(highest_dropped(room, outcome), 1)
  }
}

// The standby stories that lie between an introduction and its report with nothing else to air.
fn barred_in(room: Newsroom) -> List<Name> {
  block = room.block("nsw", "states")
  stories = room.plan().stories
  var order = block.waiting.map(row => (row.story, row.role))
  if started_in(block).last() is some(story) { order.insert(0, (story, :required)) }

  var barred = List<Name>()
  for from, (introduction, _) in order {
    for to in from + 1..order.size {
      report = order[to].0
      between = order[from + 1..to]
      if stories[introduction].introduces != report { continue }
      if between.any(((_, role)) => role is not :standby) { continue }
      for (story, _) in between {
        if stories[story].introduces != report { barred.push(story) }
      }
    }
  }

  barred
}

test "ACCEPT adds nothing that parts an introduction, and any other plain story" (rows: FewRows) {
  var room = with_rows(rows)
  room.begin_split()
  for _ in 0..each(0, 1, 2) {
    on_air = room.block("nsw", "states").on_air else break
    expect room.advance("nsw", on_air.story) == "ok"
  }

  barred = barred_in(room)
  stories = room.plan().stories
  outcomes = allowed_outcomes(room).map(outcome => outcome.block("nsw", "states"))
  for at, row in room.block("nsw", "states").waiting {
    if row.role is not :standby { continue }
    can_be_added = outcomes.any(block => block.waiting[at].role is :optional)
    is_plain = stories[row.story].introduces is none
      and not stories.any((_, other) => other.introduces == row.story)
    if barred.has(row.story) { expect not can_be_added } else if is_plain { expect can_be_added }
  }
}

// The sets of stories that ACCEPT would add along with this one.
fn ways_to_add(room: Newsroom, story: Name) -> Set<List<Name>> {
  added = allowed_outcomes(room)
    .map(outcome => changed_rows(room, outcome, :standby).map(row => row.story))
  Set.of(added.filter(stories => stories.has(story)))
}

test "a promised report is added as if its introductions were required" (rows: FewRows) {
  room = with_rows(rows)
  for report in broken_promises(room) {
    var as_required = copy room
    for row in room.block_at(:nsw).waiting {
      if row.role is :optional and room.plan().story(row.story).introduces == report {
        body = json.object().put("feed", "nsw").put("story", row.story).put("role", "required")
        expect as_required.produce("SET", body.finish()) == "ok"
      }
    }

    expect ways_to_add(room, report) == ways_to_add(as_required, report)
  }
}

// ## Any bulletin

// There are two reports, each with introductions, and two plain stories.
table Slug | report: Str? {
  intro    | "flood"
  flood    | none
  koala    | none
  tease    | "flood"
  promo    | "sport"
  sport    | none
  fete     | none
}

type Placements = [(Place, Slug, Role); 10]
type Cue = begin | advance(Place)
type FewCues = List<Cue> where it.size <= 8

// A placement that would repeat a story is refused, which leaves some stories out.
fn with_placements(placements: Placements) -> Newsroom {
  var room = Newsroom()
  for report in ["flood", "sport"] { expect room.write(report) == "ok" }
  for slug in Slug.all {
    expect room.write(slug.name, clip: 10, introduces: slug.report) == "ok"
  }

  for (place, slug, role) in placements {
    expect room.place(place.feed, place.segment, slug.name, role.name) is "ok" | "repeated"
  }

  room
}

fn Newsroom.give(edit self, cue: Cue) {
  match cue {
    :begin => @begin_next()
    :advance(place) => @advance_in(place)
  }
}

data Showing { segment: Name, story: Name, is_standby: Bool = false }

// The last story that a region's viewers saw, and then all that they still may.
fn showings_in(version: Version) -> List<Showing> {
  var showings = List<Showing>()
  for block in version.order.blocks {
    segment = block.segment
    if started_in(block).last() is some(story) { showings = [Showing { segment, story }] }
    if block.stage is :past { continue }
    for row in block.waiting {
      showings.push(Showing { segment, story: row.story, is_standby: row.role is :standby })
    }
  }

  showings
}

fn parts_an_introduction(version: Version, story: Str) -> Bool {
  showings = showings_in(version)
  at = showings.find_where(showing => showing.story == story) else return false
  for from, introduction in showings[..at] {
    for to in at + 1..showings.size {
      report = showings[to]
      if version.stories[introduction.story].introduces != report.story { continue }
      if introduction.is_standby and introduction.segment != report.segment { continue }
      if showings[from + 1..to].all(showing => showing.is_standby) { return true }
    }
  }

  false
}

// Tries a spare story on standby at each position in the block.
fn check_spare_story(room: Newsroom, place: Place) {
  block = room.block_at(place)
  if block.stage is :past { return }
  for at in 0..=block.waiting.size {
    var body = json.object().put("feed", place.feed).put("segment", place.segment)
    body = body.put("story", "spare").put("presenter", "ann").put("role", "standby")
    if block.waiting.get(at) is some(next) { body = body.put("before", next.story) }
    var changed = copy room
    expect changed.produce("PLACE", body.finish()) == "ok"
    parts = ["nsw", "vic"].any(feed => parts_an_introduction(changed.version(Name(feed)), "spare"))
    reply = changed.accept(place.feed, place.segment, [], ["spare"])
    expect reply == if parts { "unsafe" } else { "ok" }
  }
}

test "a plain story can be added anywhere, unless it would part an introduction for some viewers" (
  placements: Placements,
  cues: FewCues,
) {
  var room = with_placements(placements)
  expect room.write("spare") == "ok"
  for cue in cues { room.give(cue) }
  for place in Place.all { check_spare_story(room, place) }
}

test "advice follows the seven steps, wherever its reports were introduced" (
  placements: Placements,
  cues: FewCues,
  lengths: [Tens; 7],
) {
  var room = with_placements(placements)
  for at, slug in Slug.all {
    expect room.write(slug.name, clip: lengths[at] * 15, introduces: slug.report) == "ok"
  }

  for cue in cues { room.give(cue) }
  for place in Place.all { check_advice_is_best(room, place) }
}
