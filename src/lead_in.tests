import ./advice_setup { advice_in, with_block }
import ./newsroom { Clip, Newsroom, schedule_with }

test "advice puts nothing between an introduction and its report, though a producer may" {
  var room = with_block(60, [
    Clip("intro", 10, "required", introduces: "flood"),
    Clip("koala", 10, "standby"),
    Clip("flood", 30, "required"),
    Clip("fete", 8, "standby"),
    Clip("sport", 10, "required"),
  ])
  expect advice_in(room) == "drop [] add [fete] leaves -2"
  expect room.accept("nsw", "states", [], ["koala"]) == "unsafe"
  expect room.produce("SET", `{"feed":"nsw","story":"koala","role":"optional"}`) == "ok"
}

test "a story that was passed over isn't added while an introduction is on air" {
  var room = with_block(80, [
    Clip("koala", 30, "standby"),
    Clip("intro", 10, "required", introduces: "flood"),
    Clip("flood", 40, "required"),
  ])
  room.begin_split(after: 120)
  expect room.block("nsw", "states").on_air?.story == "intro" and advice_in(room) == "none"
  expect room.accept("nsw", "states", [], ["koala"]) == "unsafe"

  expect room.advance("nsw", "intro") == "ok"
  expect room.accept("nsw", "states", [], ["koala"]) == "ok"
}

test "a standby introduction and its report are added without the story between them" {
  room = with_block(60, [
    Clip("intro", 10, "standby", introduces: "flood"),
    Clip("koala", 10, "standby"),
    Clip("flood", 40, "standby"),
  ])
  expect advice_in(room) == "drop [] add [intro flood] leaves -10"
}

test "a tease bars nothing" {
  room = with_block(80, [
    Clip("tease", 10, "required", introduces: "flood"),
    Clip("sport", 20, each("required", "optional")),
    Clip("koala", 10, "standby"),
    Clip("flood", 40, "required"),
  ])
  expect advice_in(room) == "drop [] add [koala] leaves 0"
}

test "another introduction to the same report may go between them" {
  room = with_block(70, [
    Clip("tease", 10, "required", introduces: "flood"),
    Clip("koala", 10, "standby"),
    Clip("intro", 10, "standby", introduces: "flood"),
    Clip("flood", 40, "required"),
  ])
  expect advice_in(room) == "drop [] add [intro] leaves -10"
}

test "an introduction isn't added if its report would part another from its own" {
  var room = with_block(180, [
    Clip("lead", 10, "required"),
    Clip("tease", 10, "standby", introduces: "flood"),
    Clip("promo", 10, "required"),
    Clip("flood", 40, "standby"),
    Clip("sport", 10, "required"),
  ])
  expect advice_in(room) == "drop [] add [tease flood] leaves -100"
  expect room.write("promo", clip: 10, introduces: "sport") == "ok"
  expect advice_in(room) == "none"
  expect room.accept("nsw", "states", [], ["tease"]) == "unsafe"
  expect room.accept("nsw", "states", [], ["tease", "flood"]) == "unsafe"
}

test "a national introduction keeps its report next in each region, unless it's on standby" {
  (role, segments_begun) = each(("required", 0), ("required", 1), ("optional", 0), ("standby", 0))
  var room = Newsroom(schedule_with(top: 20, states: 60))
  room.add_clips("national", "top", [Clip("intro", 20, role, introduces: "flood")])
  room.add_clips("nsw", "states", [Clip("koala", 20, "standby"), Clip("flood", 40, "required")])
  room.add_clips("vic", "states", [
    Clip("sport", 10, "required"),
    Clip("fete", 10, "standby"),
    Clip("flood", 40, "required"),
  ])
  if segments_begun == 1 { expect room.begin("top") == "ok" }

  expect advice_in(room, "vic") == "drop [] add [fete] leaves 0"
  if role == "standby" {
    expect advice_in(room) == "drop [] add [koala] leaves 0"
  } else {
    expect advice_in(room) == "none"
    expect room.accept("nsw", "states", [], ["koala"]) == "unsafe"
  }
}

test "one region's introduction keeps a national report next, on both sides of the rejoin" {
  var room = Newsroom(schedule_with(states: 30, close: 50))
  room.add_clips("nsw", "states", [
    Clip("intro", 10, "required", introduces: "flood"),
    Clip("koala", 20, "standby"),
  ])
  room.add_clips("vic", "states", [Clip("sport", 10, "required"), Clip("koala", 20, "standby")])
  room.add_clips("national", "close", [Clip("fete", 10, "standby"), Clip("flood", 40, "required")])
  expect advice_in(room) == "none" and advice_in(room, "national", "close") == "none"
  expect room.accept("nsw", "states", [], ["koala"]) == "unsafe"
  expect room.accept("national", "close", [], ["fete"]) == "unsafe"
  expect advice_in(room, "vic") == "drop [] add [koala] leaves 0"
}

test "an introduction that has ended keeps its report next" {
  var room = with_block(60, [
    Clip("intro", 5, "required", introduces: "flood"),
    Clip("koala", 20, "standby"),
    Clip("flood", 30, "standby"),
  ])
  room.begin_split(after: 120)
  room.wait(5)
  expect room.advance("nsw", "intro") == "ok"
  expect advice_in(room) == "drop [] add [flood] leaves -25"
  expect room.accept("nsw", "states", [], ["koala", "flood"]) == "unsafe"
}
