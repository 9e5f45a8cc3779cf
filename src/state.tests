// These tests break the rules in `State.rules` on purpose, which the commands never do.
import ./newsroom { Newsroom }

// Returns whether the rules allow this change, to a bulletin whose first story has aired.
fn is_allowed(make_change: fn(edit State) fails Refusal) -> Bool {
  var room = Newsroom()
  room.add_clip("national", "top", "budget", 10)
  expect room.begin("top") == "ok"
  expect room.advance("national", "budget") == "ok"

  var after = copy room.state, tx = saved_state.fake_tx("", Moment.epoch())
  make_change(edit after)
  saved_state.run_rules(room.state, after, edit tx)
  tx.broken_rule is none
}

test "an aired story can't be lost" {
  expect not is_allowed(state => state.plans.put("seven", Newsroom().plan()))
  expect not is_allowed(state => state.plans.remove("seven"))
}

test "the record of a bulletin on air can be added to, but not erased or rewritten" {
  expect is_allowed(state => state.direct("seven", :finish, newsroom.seven))
  expect not is_allowed(state => state.as_runs.remove("seven"))
  expect not is_allowed(state => state.as_runs.put("seven", AsRun()))

  var later = Newsroom()
  later.add_clip("national", "top", "budget", 10)
  expect later.begin("top") == "ok"
  later.wait(1)
  expect later.advance("national", "budget") == "ok"
  expect not is_allowed(state => state.as_runs.put("seven", later.as_run()))
}
