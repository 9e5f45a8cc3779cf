import ./newsroom { Newsroom }

test "a rewrite has to start from the latest revision" {
  var room = Newsroom()
  expect room.produce("WRITE", `{"story":"storm","title":"One"}`) == "ok"
  expect room.produce("WRITE", `{"story":"storm","title":"Again"}`) == "stale"
  expect room.produce("WRITE", `{"story":"storm","replaces":1,"title":"Two"}`) == "ok"
  expect room.produce("WRITE", `{"story":"storm","replaces":1,"title":"Late"}`) == "stale"
  expect room.produce("WRITE", `{"story":"fire","replaces":1,"title":"New"}`) == "stale"
  expect room.plan().stories["storm"].title == "Two"
}

test "an introduction has to name another story that exists" {
  var room = Newsroom()
  expect room.write("intro", introduces: "storm") == "no_report"
  expect room.write("storm") == "ok"
  expect room.write("storm", introduces: "storm") == "no_report"
  expect room.write("intro", introduces: "storm") == "ok"
}

test "values out of range are refused" {
  var room = Newsroom()
  expect room.produce("PRESENTER", `{"name":"cy","words_per_minute":0}`) == "malformed"
  expect room.produce("WRITE", `{"story":"a","title":"A","introduce":"b"}`) == "malformed"
  expect room.write("storm", ["two\nlines"]) == "malformed"
  expect room.write("storm", ["a".repeat(501)]) == "malformed"
  expect room.write("storm", List.filled(201, "a")) == "malformed"
  expect room.write("storm", clip: -1) == "malformed"
}

test "a bulletin holds a megabyte of scripts, which can still be rewritten" {
  var room = Newsroom()
  longest = List.filled(200, "a".repeat(500))
  for i in 0..10 { expect room.write("story-{i}", longest) == "ok" }

  expect room.write("one-more", longest) == "full"
  expect room.write("story-0", longest) == "ok"
}
