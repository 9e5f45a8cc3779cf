import ./newsroom { Newsroom, schedule_with, seven }

// The storm has 60 words, on two lines. Ann reads it in NSW, and Bo in Victoria.
fn with_two_presenters() -> Newsroom {
  var room = Newsroom()
  room.add_clip("national", "top", "budget", 120)
  expect room.write("storm", ["word ".repeat(20), "word ".repeat(40)], clip: 30) == "ok"
  expect room.place("nsw", "states", "storm") == "ok"
  room.add_clip("nsw", "states", "spare", 45, "standby")
  room.add_clip("nsw", "states", "ferry", 100)
  room.add_clip("vic", "states", "tram", 110)
  expect room.place("vic", "states", "storm", presenter: "bo") == "ok"
  room.add_clip("national", "close", "goodnight", 60)
  room
}

fn overs(room: Newsroom, feed: Name) -> List<Int?> {
  room.version(feed).order.blocks.map(block => block.over)
}

fn after_seven(seconds: Int) -> Moment? { moment(seven + seconds) }

test "each region is timed backward from the same join" {
  room = with_two_presenters()
  expect overs(room, "nsw") == [0, 10, 0]
  expect overs(room, "vic") == [0, -10, 0]
  expect overs(room, "national") == [0, 10, -10, 0]

  waiting = room.block("nsw", "states").waiting
  expect waiting.map(row => row.seconds) == [90, 45, 100]
  expect waiting.map(row => row.back_time) == [after_seven(110), none, after_seven(200)]
  expect waiting.map(row => row.starts) == [after_seven(120), none, after_seven(210)]
}

test "a region is sent its own stories and the national ones, and a shared one is the same" {
  var room = with_two_presenters()
  expect room.write("unplaced") == "ok"
  expect room.write("storm", ["rewritten"]) == "ok"
  expect room.version("vic").stories.keys() == ["budget", "storm", "tram", "goodnight"]
  expect room.version("national").stories.size == 7
  for feed in ["nsw", "vic"] {
    expect room.version(Name(feed)).stories["storm"].script == ["rewritten"]
  }

  expect version_of(room.plan(), room.as_run(), "wa", seven) fails :no_feed
}

test "a presenter's new speed retimes what they read" {
  var room = with_two_presenters()
  expect room.produce("PRESENTER", `{"name":"ann","words_per_minute":90}`) == "ok"
  expect overs(room, "national") == [0, -10, -10, 0]
}

test "a late start or an overrun counts up, but doesn't move the next join" {
  var room = with_two_presenters()
  room.wait(3)
  expect overs(room, "nsw") == [3, 10, 0]
  expect room.begin("top") == "ok"
  room.wait(100)
  expect overs(room, "nsw") == [3, 10, 0]
  room.wait(22)
  expect overs(room, "nsw") == [5, 15, 0]
}

test "the forecast follows the prompter" {
  var room = with_two_presenters()
  room.begin_split(after: 120)

  room.wait(14)  // Ann was expected to take 20 seconds over the first line.
  expect room.scroll("nsw", "storm", 1) == "ok"
  room.wait(5)
  expect room.scroll("nsw", "storm", 1) == "ok"
  expect overs(room, "national") == [0, 4, -10, 0]
  expect room.block("nsw", "states").on_air?.ends == after_seven(204)
}

test "a region that has run out counts down to the join, and then shows how it ended" {
  var room = with_two_presenters()
  room.begin_split()
  room.wait(280)
  for story in ["tram", "storm"] { expect room.advance("vic", story) == "ok" }
  room.wait(15)
  expect room.block("vic", "states").over == -5

  room.wait(5)
  expect room.begin("close") == "ok"
  expect overs(room, "national") == [-120, 0, -20, 0]
  missed = room.block("nsw", "states").waiting[1]
  expect missed
    == Waiting { story: "ferry", presenter: "ann", role: :required, priority: 1, seconds: 100 }
}

test "a story that the join cut off counts as aired, and a block that aired nothing has no over" {
  var room = Newsroom(
    `{"regions":["nsw","vic"],"starts":"2030-03-01T19:00:00+11:00","segments":[`
      + `{"name":"states","split":true,"join":"2030-03-01T19:00:10+11:00"},`
      + `{"name":"weather","split":true,"join":"2030-03-01T19:01:00+11:00"}]}`
  )
  room.add_clip("nsw", "states", "storm", 40)
  expect room.begin("states") == "ok" and room.block("nsw", "states").over == 30

  room.wait(10)
  expect room.begin("weather") == "ok"
  expect room.block("nsw", "states").over == 0 and room.block("vic", "states").over is none
  expect room.place("nsw", "weather", "storm") == "repeated"
}

// ## Nudging the prompter

// A block of 42 seconds has just begun. Each of the storm's lines takes a second, before its clip.
fn with_storm_and_clip_on_air(lines: Size) -> Newsroom {
  var room = Newsroom(schedule_with(top: 42))
  expect room.write("storm", List.filled(lines, "word"), clip: 20) == "ok"
  expect room.place("national", "top", "storm") == "ok"
  room.add_clip("national", "top", "koala", 20, "optional")
  expect room.begin("top") == "ok"
  room
}

fn Newsroom.scroll_at(edit self, second: Int, line: Int) {
  @now = seven + second
  expect @scroll("national", "storm", line) == "ok"
}

test "a prompter that's back on its furthest line within 5 seconds doesn't restart the clip" {
  (back, over) = each((17, 0), (21, 0), (22, 21), (24, 23))
  var room = with_storm_and_clip_on_air(lines: 2)
  for (second, line) in [(1, 1), (16, 0)] { room.scroll_at(second, line) }
  expect room.block("national", "top").over == 16

  room.scroll_at(back, 1)
  block = room.block("national", "top")
  expect block.over == over and (block.advice is none) == (over == 0)
}

test "an overshoot isn't a nudge, but a quick return to the line that it reached is" {
  var room = Newsroom(schedule_with(top: 50))
  expect room.write("storm", List.filled(3, "word ".repeat(10)), clip: 20) == "ok"
  expect room.place("national", "top", "storm") == "ok"
  expect room.begin("top") == "ok"
  for (second, line, over) in [(10, 1, 0), (15, 2, -5), (16, 1, 6), (18, 2, -5)] {
    room.scroll_at(second, line)
    expect room.block("national", "top").over == over
  }
}

type Pause = Int where 0 <= it <= 6
type ShortScriptLine = Int where 0 <= it <= 3

data Move { second: Int, line: Int }

// When the prompter counts as having reached the line of its last move.
fn reached_at(moves: [Move]) -> Int {
  latest = moves[moves.size - 1]
  earlier = moves[..moves.size - 1]
  at = earlier.find_last_where(move => move.line == latest.line) else return latest.second
  is_nudge =
    moves.all(move => move.line <= latest.line) and latest.second - moves[at + 1].second <= 5
  if is_nudge { reached_at(moves[..at + 1]) } else { latest.second }
}

test "however a prompter moves, the forecast is from when it reached its line, nudges aside" (
  scrolls: List<(Pause, ShortScriptLine)>,
) {
  var room = with_storm_and_clip_on_air(lines: 4), second = 0
  var moves: List<Move> = [Move { second: 0, line: 0 }]
  for (pause, line) in scrolls {
    second += pause
    room.scroll_at(second, line)
    if moves.last()?.line != line { moves.push(Move { second, line }) }
    ends = max(reached_at(moves) + (4 - line) + 20, second)
    block = room.block("national", "top")
    expect block.on_air?.ends == after_seven(ends) and block.over == ends + 20 - 42
  }
}
