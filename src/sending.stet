// Rations the sending of versions, which take long to build and then stay in memory until their
// client has read them. There are three kinds of turn:
// - Each job has one turn to build. So however many connections it has, another job waits for only
//   a few of them.
// - Each job has one turn to send, which no other job's clients can hold up.
// - All the jobs share some spare turns to send, so that one slow client needn't hold up its job.
//
// A version is built in its job's turn to build, and sent in a spare turn if one is free. Otherwise
// it's sent in its job's own. A connection may wait to build while it holds a turn to send, but
// never the reverse, and it never waits for its client while it holds a turn to build.
import tasks
import server/listener
import server/slots
import ./jobs { Job }
import ./names { clock_second }
import ./protocol { View }
import ./state { database }
import ./version { Version }

// A version that's being sent can hold about 7 MiB, counting its stories. One for this many
// connections comes to under a quarter of the server's memory.
const connections_per_spare_turn = 64

type Turn = to_build(Job) | to_send(Job) | spare

fn Turn.key(self) -> Text { "{self}" }

pub type Sender { job: Job, spare_turns: slots.Limit }

pub fn Sender.new(job: Job, max_connections: Int) -> Sender {
  count = max_connections / connections_per_spare_turn
  Sender { job, spare_turns: slots.Limit { name: "turns to send", max_per_key: count } }
}

// Sends the line that `line_for` makes of the latest version. Returns false if no turn to send came
// in time.
pub fn Sender.send_version(
  self,
  edit connection: listener.Connection,
  view: View,
  timeout: Duration,
  line_for: fn(take Version) -> Text,
) -> Bool {
  // If the first way fails, its version is thrown away, and the second builds another. A version
  // that waited would grow stale, and take up the memory that the turns are there to limit.
  @build_then_try_spare_turn(edit connection, view, line_for)
    or @wait_for_own_turn_then_build(edit connection, view, timeout, line_for)
}

// A spare turn isn't taken until the version is built, so clients that read don't use them up.
fn Sender.build_then_try_spare_turn(
  self,
  edit connection: listener.Connection,
  view: View,
  line_for: fn(take Version) -> Text,
) -> Bool {
  latest = @build(edit connection, view)
  slots.try_run(@spare_turns, Turn.spare.key(), () => {
    send_now(edit connection, line_for(latest))
  }) is not none
}

fn Sender.wait_for_own_turn_then_build(
  self,
  edit connection: listener.Connection,
  view: View,
  timeout: Duration,
  line_for: fn(take Version) -> Text,
) -> Bool {
  slots.run_when_free(Turn.to_send(@job).key(), () => 1, timeout, () => {
    latest = @build(edit connection, view)
    send_now(edit connection, line_for(latest))
  }) is not none
}

fn Sender.build(self, edit connection: listener.Connection, view: View) -> Version {
  connection.flush()
  slots.run_when_free(Turn.to_build(@job).key(), () => 1, forever, () => {
    // The job's other connections now join the queue, and other jobs get ahead of them.
    _ = tasks.sleep(0s)
    database.state().version(view.bulletin, view.feed, clock_second(Clock.now()))
  }) else fail listener.EndReason.draining
}

pub fn send_now(edit connection: listener.Connection, line: Str) {
  connection.send(line)
  connection.flush()
}
