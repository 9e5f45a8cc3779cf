// Handles one connection. A change gets its reply only once it's on disk.
import error
import json
import net
import tasks
import server/config
import server/listener
import server/rules
import server/saved_state
import server/slots
import ./auth
import ./commands { Command }
import ./jobs { Job }
import ./mirror { Sent }
import ./names { Name, clock_second }
import ./plan { Corrected }
import ./protocol { Malformed, View }
import ./refusal { Refusal }
import ./sending { Sender, send_now }
import ./state { database }
import ./version { Version }

const max_line_size = 128 << 10

pub const options: listener.Options = listener.Options {
  request_read_timeout: 30s,
  write_timeout: 5s,  // A client that has stopped reading may be holding up the rest of its job.
  shutdown_timeout: 4s,
  files_per_connection: 0,
  memory_per_connection: 256 << 10,
}

// What a client is watching, and what it has been sent of it.
data Mirror { view: View, sent: Sent? = none }

data Client { job: Job, sender: Sender, mirror: Mirror? = none }

pub fn handle_connection(
  edit connection: listener.Connection,
  tokens: config.Tokens,
  max_connections: Int,
) {
  // A command runs as the job that this connection signed in as.
  claim before run_and_save(job, _, _) { last auth.sign_in returned signed_in and signed_in == job }

  job = auth.sign_in(edit connection, tokens) else return

  // No job can take the room that the others need to sign in.
  share = slots.Limit { name: "connections", max_per_key: max_connections / 2 }
  if slots.try_run(share, "{job}", () => serve_job(edit connection, job, max_connections)) is none {
    connection.send("ERR busy your job has all the connections that it may\n")
  }
}

fn serve_job(edit connection: listener.Connection, job: Job, max_connections: Int) {
  connection.send("OK\n")
  sender = Sender(job, max_connections)
  var client = Client { job, sender }

  // A studio may say nothing all day. TCP keepalive drops one that has gone.
  connection.idle_timeout = forever
  loop {
    if edit client.mirror is some(watched) {
      follow(edit connection, sender, edit watched) catch Refusal(_) {
        client.mirror = none
        connection.send("GONE\n")
      }
    }

    connection.mark_idle()
    line = connection.read_line(max_line_size)
    reply = reply_to(edit connection, edit client, line) else continue
    if client.mirror is none {
      connection.send("{reply}\n")
    } else {
      while_mirror_waits(edit client.mirror, () => send_now(edit connection, "{reply}\n"))
    }
  }
}

// Sends updates until a request has arrived. It fails with a Refusal if the bulletin is deleted.
// Each update is worked out from the latest state, so a slow client skips ahead and needs no queue.
fn follow(edit connection: listener.Connection, sender: Sender, edit watched: Mirror) {
  view = watched.view
  loop {
    // The watch comes first, so that no change can fall between the read and the wait.
    news = database.watch(state => state.is_missing(view.bulletin)) catch _ {
      fail listener.EndReason.aborted
    }

    // The timings can change with each second, even if nothing else does.
    next_second = Moment.from_seconds(clock_second(Clock.now()) + 1)
    if not sender.send_version(edit connection, view, 1s, latest => watched.catch_up(latest)) {
      watched.forget_outdated()
    }

    loop {
      connection.mark_idle()
      if connection.buffered().has('\n') or connection.buffered_size() > max_line_size { return }
      if listener.is_draining() { fail listener.EndReason.draining }
      timeout = min(next_second - Clock.now(), 1s)
      if connection.wait_for_more_input_or(news.key, timeout, () => news.is_due()) is not :input {
        break
      }
    }
  }
}

// Returns the line that brings the client up to date, which is empty if it already is.
fn Mirror.catch_up(edit self, take latest: Version) -> Text {
  update = mirror.update_from(@sent, latest) else return ""
  @sent = Sent { version: latest }
  "MIRROR {json.encode(update)}\n"
}

// Otherwise each mirror that has fallen behind could keep a different copy of every script alive.
fn Mirror.forget_outdated(edit self) {
  edit sent = @sent else return
  sent.forget_outdated(database.state().plan(@view.bulletin).stories catch _ { Map() })
}

fn while_mirror_waits<E>(edit mirror: Mirror?, wait: fn() fails E) fails E {
  edit watched = mirror else return wait()
  tasks.cancel_when_with(edit watched, wait, behind => {
    while tasks.sleep(1s) is :woke { behind.forget_outdated() }
  })
}

fn show(edit connection: listener.Connection, sender: Sender, view: View) {
  if not sender.send_version(
    edit connection,
    view,
    forever,
    latest => "OK {json.encode(latest)}\n",
  ) {
    fail listener.EndReason.draining
  }
}

// Returns none if the reply is a version, which has already been sent.
fn reply_to(edit connection: listener.Connection, edit client: Client, line: [u8]) -> Text? {
  carry_out(edit connection, edit client, line) catch e {
    match e {
      listener.EndReason(reason) => fail reason
      Malformed(malformed) => "ERR malformed {malformed.why}"
      Refusal(refusal) => "ERR {refusal.name} {refusal.message}"
      error.Error(failure) => {
        Log.line("can't save a change: {failure}")
        if failure.had_no_effect() { return "ERR not_saved the change wasn't saved" }
        "ERR unsure the change may or may not have been saved"
      }
    }
  }
}

fn carry_out(edit connection: listener.Connection, edit client: Client, line: [u8]) -> Text? {
  // A change is confirmed only once the store has saved it.
  claim if succeeds {
    after protocol.parse(_) returned :change(_, _) { saved_state.Database.change returned _ }
  }

  match protocol.parse(line) {
    :list => "OK {json.encode(database.state().bulletin_names())}"
    :show(view) => {
      sender = client.sender
      while_mirror_waits(edit client.mirror, () => show(edit connection, sender, view))
      none
    }
    :watch(view) => {
      if not database.state().plan(view.bulletin).schedule.has_feed(view.feed) {
        fail Refusal.no_feed
      }

      client.mirror = Mirror { view }
      "OK"
    }
    :change(bulletin, command) => {
      corrected = run_and_save(client.job, bulletin, command) else return "OK"
      "OK {json.encode(corrected)}"
    }
  }
}

// This is the only way to change the store, and it does nothing but run the command.
pub fn run_and_save(job: Job, bulletin: Name, command: Command) -> Corrected? {
  claim before commands.run(_, run_by, _, _, _) { run_by == job }

  database.change(
    rules.no_caller(),
    (state, tx) => commands.run(edit state, job, bulletin, command, clock_second(tx.now)),
  )
}

pub fn send_goodbye(socket: net.Conn, reason: listener.EndReason) {
  match reason {
    :full => _ = Net.write(socket, "BYE full\n")
    :draining => _ = Net.write(socket, "BYE stopping\n")
    :too_long => _ = Net.write(socket, "BYE too_long\n")
    :idle | :stopped(_) | :closed | :aborted => {}
  }
}
