// These tests break the rules in `State.rules` on purpose, which the commands never do.
import ./newsroom { Newsroom }

fn after_first_story() -> Newsroom {
  var room = Newsroom()
  room.add_clip("national", "top", "budget", 10)
  expect room.begin("top") == "ok"
  expect room.advance("national", "budget") == "ok"
  room
}

fn is_allowed_in(room: Newsroom, make_change: fn(edit State) fails Refusal) -> Bool {
  var after = copy room.state, tx = saved_state.fake_tx("", Moment.epoch())
  make_change(edit after)
  saved_state.run_rules(room.state, after, edit tx)
  tx.broken_rule is none
}

// Returns whether the rules allow this change, to a bulletin whose first story has aired.
fn is_allowed(make_change: fn(edit State) fails Refusal) -> Bool {
  is_allowed_in(after_first_story(), make_change)
}

test "an aired story can't be lost" {
  expect not is_allowed(state => state.plans.put("seven", Newsroom().plan()))
  expect not is_allowed(state => state.plans.remove("seven"))
}

test "the record of a bulletin on air can be added to, but not erased or rewritten" {
  expect is_allowed(state => state.direct("seven", :finish, newsroom.seven))
  expect not is_allowed(state => state.as_runs.remove("seven"))
  expect not is_allowed(state => state.as_runs.put("seven", AsRun()))

  var later = Newsroom()
  later.add_clip("national", "top", "budget", 10)
  expect later.begin("top") == "ok"
  later.wait(1)
  expect later.advance("national", "budget") == "ok"
  expect not is_allowed(state => state.as_runs.put("seven", later.as_run()))
}

test "a finished bulletin can't go back on air, or be said to have aired more" {
  var finished = after_first_story()
  expect finished.finish() == "ok"
  expect is_allowed_in(finished, state => state.delete("seven"))

  var other = after_first_story()
  match each("resumed", "another segment", "another story") {
    "another segment" => expect other.begin("states") == "ok" and other.finish() == "ok"
    "another story" => {
      other.add_clip("national", "top", "polls", 10)
      expect other.advance("national", none) == "ok" and other.finish() == "ok"
    }
    else => {}
  }

  expect not is_allowed_in(finished, state => state.as_runs.put("seven", other.as_run()))
}

test "a bulletin's joins, start, segments and regions are fixed" {
  (was, now) = each(
    ("19:05:00", "19:05:01"),
    ("19:00:00", "18:59:59"),
    (`"split":true`, `"split":false`),
    (`"vic"`, `"vic","wa"`),
  )
  var other = Newsroom()
  expect other.produce("DELETE", "\{}") == "ok"
  expect other.produce("CREATE", newsroom.seven_schedule.replace(was, now)) == "ok"
  expect not is_allowed_in(Newsroom(), state => state.plans.put("seven", other.plan()))
}

test "the server holds a thousand bulletins" {
  var state = State()
  schedule = Newsroom().plan().schedule
  for i in 0..1_000 { state.create(Name("bulletin-{i}"), schedule) }

  expect state.create("one-more", schedule) fails :full
  state.delete("bulletin-0")
  expect state.create("one-more", schedule) succeeds
}
