// Answers one connection's requests. A change gets its reply only once it's on disk.
import error
import json
import net
import server/config
import server/listener
import server/rules
import server/saved_state
import server/slots
import ./auth
import ./commands { Command }
import ./correction { Corrected }
import ./jobs { Job }
import ./mirror { Mirror }
import ./names { Name, clock_second }
import ./protocol { Malformed, View, max_line_size }
import ./refusal { Refusal }
import ./sending { Sender, send_now }
import ./state { database }
import ./watching { follow, while_mirror_waits }

pub const options: listener.Options = listener.Options {
  request_read_timeout: 30s,
  write_timeout: 5s,  // A client that has stopped reading may be holding up the rest of its job.
  shutdown_timeout: 4s,
  files_per_connection: 0,
  memory_per_connection: 256 << 10,
}

data Client { job: Job, sender: Sender, mirror: Mirror? = none }

// A version isn't built until it's time to send it.
type Reply = line(Text) | version(View)

pub fn handle_connection(
  edit connection: listener.Connection,
  tokens: config.Tokens,
  max_connections: Int,
) {
  // A command runs as the job that this connection signed in as.
  claim before run_and_save(job, _, _) { last auth.sign_in returned signed_in and signed_in == job }

  job = auth.sign_in(edit connection, tokens) else return

  // No job can take the room that the others need to sign in.
  share = slots.Limit { name: "connections", max_per_key: max_connections / 2 }
  if slots.try_run(share, "{job}", () => serve_job(edit connection, job, max_connections)) is none {
    connection.send("ERR busy your job has all the connections that it may\n")
  }
}

fn serve_job(edit connection: listener.Connection, job: Job, max_connections: Int) {
  connection.send("OK\n")
  sender = Sender(job, max_connections)
  var client = Client { job, sender }

  // A studio may say nothing all day. TCP keepalive drops one that has gone.
  connection.idle_timeout = forever
  loop {
    if edit client.mirror is some(watched) {
      follow(edit connection, sender, edit watched) catch Refusal(_) {
        client.mirror = none
        connection.send("GONE\n")
      }
    }

    connection.mark_idle()
    line = connection.read_line(max_line_size)
    answer(edit connection, edit client, line)
  }
}

// Sends one reply. A SHOW isn't refused until its version is built, so the catch covers that too.
fn answer(edit connection: listener.Connection, edit client: Client, line: [u8]) {
  {
    match carry_out(edit client, line) {
      :line(text) => reply_with_line(edit connection, edit client, text)
      :version(view) => reply_with_version(edit connection, edit client, view)
    }
  } catch e {
    why: Text = match e {
      listener.EndReason(reason) => fail reason
      Malformed(malformed) => "malformed {malformed.why}"
      Refusal(refusal) => "{refusal.name} {refusal.message}"
      error.Error(failure) => {
        Log.line("can't save a change: {failure}")
        if failure.had_no_effect() {
          "not_saved the change wasn't saved"
        } else {
          "unsure the change may or may not have been saved"
        }
      }
    }

    reply_with_line(edit connection, edit client, "ERR {why}")
  }
}

fn carry_out(edit client: Client, line: [u8]) -> Reply {
  // A change is confirmed only once the store has saved it.
  claim if succeeds {
    after protocol.parse(_) returned :change(_, _) { saved_state.Database.change returned _ }
  }

  match protocol.parse(line) {
    :list => :line("OK {json.encode(database.state().bulletin_names())}")
    :show(view) => :version(view)
    :watch(view) => {
      if not database.state().plan(view.bulletin).schedule.has_feed(view.feed) {
        fail Refusal.no_feed
      }

      client.mirror = Mirror(view)
      :line("OK")
    }
    :change(bulletin, command) => {
      corrected = run_and_save(client.job, bulletin, command) else return :line("OK")
      :line("OK {json.encode(corrected)}")
    }
  }
}

fn reply_with_line(edit connection: listener.Connection, edit client: Client, text: Str) {
  if client.mirror is none {
    connection.send("{text}\n")
  } else {
    while_mirror_waits(edit client.mirror, () => send_now(edit connection, "{text}\n"))
  }
}

fn reply_with_version(edit connection: listener.Connection, edit client: Client, view: View) {
  sender = client.sender
  while_mirror_waits(edit client.mirror, () => {
    was_sent =
      sender.send_version(edit connection, view, forever, latest => "OK {json.encode(latest)}\n")
    if not was_sent { fail listener.EndReason.draining }
  })
}

// This is the only way to change the store, and it does nothing but run the command.
pub fn run_and_save(job: Job, bulletin: Name, command: Command) -> Corrected? {
  claim before commands.run(_, run_by, _, _, _) { run_by == job }

  database.change(
    rules.no_caller(),
    (state, tx) => commands.run(edit state, job, bulletin, command, clock_second(tx.now)),
  )
}

pub fn send_goodbye(socket: net.Conn, reason: listener.EndReason) {
  match reason {
    :full => _ = Net.write(socket, "BYE full\n")
    :draining => _ = Net.write(socket, "BYE stopping\n")
    :too_long => _ = Net.write(socket, "BYE too_long\n")
    :idle | :stopped(_) | :closed | :aborted => {}
  }
}
