import json
import ./newsroom { Newsroom, schedule_with }

test "a rewrite has to start from the latest revision" {
  var room = Newsroom()
  expect room.produce("WRITE", `{"story":"storm","title":"One"}`) == "ok"
  expect room.produce("WRITE", `{"story":"storm","title":"Again"}`) == "stale"
  expect room.produce("WRITE", `{"story":"storm","replaces":1,"title":"Two"}`) == "ok"
  expect room.produce("WRITE", `{"story":"storm","replaces":1,"title":"Late"}`) == "stale"
  expect room.produce("WRITE", `{"story":"fire","replaces":1,"title":"New"}`) == "stale"
  expect room.plan().stories["storm"].title == "Two"
}

test "a discarded story's revisions start again" {
  var room = Newsroom()
  for _ in 0..2 { expect room.write("storm") == "ok" }
  expect room.produce("DISCARD", `{"story":"storm"}`) == "ok"
  expect room.produce("WRITE", `{"story":"storm","replaces":2,"title":"Storm"}`) == "stale"
  expect room.produce("WRITE", `{"story":"storm","title":"Storm"}`) == "ok"
  expect room.plan().story("storm").revision == 1
}

test "an introduction has to name another story that exists" {
  var room = Newsroom()
  expect room.write("intro", introduces: "storm") == "no_report"
  expect room.write("storm") == "ok"
  expect room.write("storm", introduces: "storm") == "no_report"
  expect room.write("intro", introduces: "storm") == "ok"
}

test "values out of range are refused" {
  var room = Newsroom()
  expect room.produce("PRESENTER", `{"name":"cy","words_per_minute":0}`) == "malformed"
  expect room.produce("WRITE", `{"story":"a","title":"A","introduce":"b"}`) == "malformed"
  expect room.write("storm", ["two\nlines"]) == "malformed"
  expect room.write("storm", ["a".repeat(501)]) == "malformed"
  expect room.write("storm", List.filled(201, "a")) == "malformed"
  expect room.write("storm", clip: -1) == "malformed"
}

test "a bulletin holds a megabyte of scripts, which can still be rewritten" {
  var room = Newsroom()
  longest = List.filled(200, "a".repeat(500))
  for i in 0..10 { expect room.write("story-{i}", longest) == "ok" }

  expect room.write("one-more", longest) == "full"
  expect room.write("story-0", longest) == "ok"
}

fn order_of(room: Newsroom, segment: Size, feed: Name) -> Text {
  room.plan().places_in(BlockId { segment, feed }).map(place => place.story).join(" ")
}

test "each region orders its own stories, including those that it shares" {
  var room = Newsroom()
  for name in ["storm", "fire"] {
    room.add_clip("nsw", "states", name, 10)
    expect room.place("vic", "states", name) == "ok"
  }

  move = `{"feed":"vic","story":"fire","segment":"states","before":"storm"}`
  expect room.produce("MOVE", move) == "ok"
  expect room.write("tram") == "ok"
  tram = `{"feed":"vic","story":"tram","segment":"states","before":"storm","presenter":"bo"}`
  expect room.produce("PLACE", tram) == "ok"
  expect order_of(room, 1, "vic") == "fire tram storm"

  expect room.produce("REMOVE", `{"feed":"vic","story":"storm"}`) == "ok"
  expect order_of(room, 1, "vic") == "fire tram"
  expect order_of(room, 1, "nsw") == "storm fire"
}

test "a story moves to another segment with its role and presenter" {
  var room = Newsroom()
  room.add_clip("national", "top", "budget", 10)
  setting = `{"feed":"national","story":"budget","role":"optional","presenter":"bo"}`
  expect room.produce("SET", setting) == "ok"
  expect room.produce("MOVE", `{"feed":"national","story":"budget","segment":"close"}`) == "ok"
  block = BlockId { segment: 2, feed: "national" }
  expect room.plan().places == [Place { block, story: "budget", presenter: "bo", role: :optional }]
}

test "no viewer is given a story twice" {
  var room = Newsroom()
  room.add_clip("national", "top", "budget", 10)
  room.add_clip("nsw", "states", "storm", 10)
  expect room.place("national", "close", "budget") == "repeated"
  expect room.place("vic", "states", "budget") == "repeated"
  expect room.place("national", "close", "storm") == "repeated"
  expect room.place("nsw", "states", "storm") == "repeated"
}

test "a place in the order has to name things that exist" {
  var room = Newsroom()
  room.add_clip("nsw", "states", "storm", 10)
  room.add_clip("vic", "states", "tram", 10)
  expect room.place("wa", "states", "storm") == "no_feed"
  expect room.place("vic", "sport", "storm") == "no_segment"
  expect room.place("vic", "top", "storm") == "wrong_feed"
  expect room.place("national", "states", "storm") == "wrong_feed"
  expect room.place("vic", "states", "fire") == "no_story"
  expect room.place("vic", "states", "storm", presenter: "cy") == "no_presenter"
  expect room.produce("SET", `{"feed":"nsw","story":"storm","presenter":"cy"}`) == "no_presenter"
  expect room.produce("REMOVE", `{"feed":"vic","story":"storm"}`) == "not_placed"
  move = `{"feed":"nsw","story":"storm","segment":"states","before":"tram"}`
  expect room.produce("MOVE", move) == "not_placed"
}

test "a story can be discarded only when nothing refers to it" {
  var room = Newsroom()
  room.add_clip("nsw", "states", "storm", 10)
  expect room.produce("DISCARD", `{"story":"storm"}`) == "in_use"
  expect room.produce("REMOVE", `{"feed":"nsw","story":"storm"}`) == "ok"
  expect room.write("intro", introduces: "storm") == "ok"
  expect room.produce("DISCARD", `{"story":"storm"}`) == "in_use"
  expect room.produce("DISCARD", `{"story":"intro"}`) == "ok"
  expect room.produce("DISCARD", `{"story":"storm"}`) == "ok"
  expect room.produce("DISCARD", `{"story":"storm"}`) == "no_story"
}

test "a bulletin has a hundred presenters, whose speeds can still change" {
  var room = Newsroom()
  for i in 2..=100 {
    body = json.object().put("name", "reader-{i}").put("words_per_minute", 60).finish()
    expect room.produce("PRESENTER", body) == if i < 100 { "ok" } else { "full" }
  }

  expect room.produce("PRESENTER", `{"name":"ann","words_per_minute":90}`) == "ok"
}

// ## Priorities

fn priorities_in(room: Newsroom, feed: Name, segment: Str) -> List<Priority> {
  room.block(feed, segment).waiting.map(row => row.priority)
}

test "each region gives a shared story its own priority, which is 1 by default" {
  var room = Newsroom()
  room.add_clip("nsw", "states", "storm", 10)
  placement = `{"feed":"vic","segment":"states","story":"storm","presenter":"ann","priority":5}`
  expect room.produce("PLACE", placement) == "ok"
  expect priorities_in(room, "nsw", "states") == [1]
  expect room.set_priority("nsw", "storm", 2) == "ok"
  expect priorities_in(room, "nsw", "states") == [2] and priorities_in(room, "vic", "states") == [5]
}

test "a priority is kept through other edits, until the story is removed" {
  var room = Newsroom()
  room.add_clip("national", "top", "budget", 10)
  expect room.set_priority("national", "budget", 4) == "ok"
  for (verb, body) in [
    ("MOVE", `{"feed":"national","story":"budget","segment":"close"}`),
    ("WRITE", `{"story":"budget","replaces":1,"title":"Budget"}`),
    ("SET", `{"feed":"national","story":"budget","role":"optional","presenter":"bo"}`),
    ("ACCEPT", `{"feed":"national","segment":"close","drop":["budget"]}`),
    ("ACCEPT", `{"feed":"national","segment":"close","add":["budget"]}`),
  ] {
    expect room.produce(verb, body) == "ok"
    expect priorities_in(room, "national", "close") == [4]
  }

  expect room.produce("REMOVE", `{"feed":"national","story":"budget"}`) == "ok"
  expect room.place("national", "close", "budget") == "ok"
  expect priorities_in(room, "national", "close") == [1]
}

test "a priority is a whole number from 1 to 5" {
  var room = Newsroom()
  room.add_clip("nsw", "states", "storm", 10)
  (verb, fields) = each(
    ("PLACE", `"feed":"vic","segment":"states","story":"storm","presenter":"ann"`),
    ("SET", `"feed":"nsw","story":"storm"`),
  )
  for priority in ["0", "6", "2.5", `"3"`, "null"] {
    expect room.produce(verb, "\{{fields},\"priority\":{priority}}") == "malformed"
  }

  expect room.produce(verb, "\{{fields},\"priority\":{each(1, 5)}}") == "ok"
}

// ## Slack

fn slacks_in(room: Newsroom) -> List<Slack> {
  room.version("national").order.blocks.map(block => block.slack)
}

test "each block starts with its segment's slack, and SLACK changes just one" {
  var room = Newsroom(schedule_with(slack: "10"))
  expect slacks_in(room) == [0, 10, 10, 0]
  expect room.set_slack("vic", "states", 0) == "ok"
  expect room.set_slack("national", "close", 600) == "ok"
  expect slacks_in(room) == [0, 10, 0, 600]

  expect room.produce("DELETE", "\{}") == "ok"
  expect room.produce("CREATE", schedule_with(slack: "600")) == "ok"
  expect slacks_in(room) == [0, 600, 600, 0]
}

test "a slack is a whole number from 0 to 600" {
  var room = Newsroom()
  for slack in ["-1", "601", "2.5", `"3"`, "null"] {
    expect room.produce("CREATE", schedule_with(slack: slack)) == "malformed"
    setting = `{"feed":"nsw","segment":"states","seconds":` + "{slack}}"
    expect room.produce("SLACK", setting) == "malformed"
  }

  expect room.produce("SLACK", `{"feed":"nsw","segment":"states"}`) == "malformed"
}

test "only a producer changes a slack, of a block that exists and isn't over" {
  var room = Newsroom()
  for job in ["director.national", "director.nsw", "prompter.nsw", "monitor"] {
    expect room.send(job, "SLACK", `{"feed":"nsw","segment":"states","seconds":5}`) == "forbidden"
  }

  expect room.set_slack("national", "states", 5) == "wrong_feed"
  expect room.set_slack("nsw", "top", 5) == "wrong_feed"
  expect room.set_slack("wa", "states", 5) == "no_feed"
  expect room.set_slack("nsw", "sport", 5) == "no_segment"

  room.begin_split()
  expect room.set_slack("nsw", "states", 5) == "ok"
  expect room.begin("close") == "ok"
  expect room.set_slack("nsw", "states", 6) == "past"
  expect room.finish() == "ok"
  expect room.set_slack("national", "close", 6) == "past"
  expect slacks_in(room) == [0, 5, 0, 0]
}
