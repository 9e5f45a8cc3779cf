// Runs the built server with little memory, and crowds of clients that stop reading. PORT is a free
// port.
import exec
import json
import net
import settings
import tasks
import ./harness { Client, connect, largest_schedule, start_small_server }

const story_count = 500
const watch: Text = `WATCH big {"feed":"national"}`

fn write_stories(edit desk: Client, title: Str, script: [Text]) {
  desk.must("CREATE big {largest_schedule()}")
  for i in 0..story_count {
    draft = json.object().put("story", "story-{i}").put("title", title).put("script", script)
    desk.must("WRITE big {draft.finish()}")
  }
}

// Takes every story to this revision.
fn correct_to(edit desk: Client, revision: Int) {
  (from, to) = if revision % 2 == 0 { ("Smyth", "Smith") } else { ("Smith", "Smyth") }
  reply = desk.ask("CORRECT big {json.object().put("from", from).put("to", to).finish()}")
  if not reply.starts_with("OK ") { panic("the correction got {reply}") }
}

// The bulletin is late to begin, so there's also an update with no stories each second.
fn expect_revision(edit gallery: Client, revision: Int) {
  for _ in 0..30 {
    update = gallery.read_line() catch reason { panic("the director was cut off: {reason}") }
    if update.count("\"revision\":{revision},") == story_count { return }
  }

  panic("the director didn't get revision {revision}")
}

// The galleries share their job's turn to send, and any may get it first. So each is read in a task
// of its own, or the one that has the turn could go unread until it's reset.
fn expect_revision_soon(edit galleries: [Client], revision: Int) {
  started = Clock.monotonic()
  tasks.each(edit galleries, (_, gallery) => expect_revision(edit gallery, revision))

  // This takes milliseconds, unless it waits out most of a stalled monitor's 5 seconds.
  elapsed = Clock.monotonic() - started
  if elapsed > 3s { panic("the director waited {elapsed} for the monitors") }
}

fn watch_as_director(port: net.Port, revision: Int) -> Client {
  var gallery = connect(port, "director.national")
  gallery.must(watch)
  expect_revision(edit gallery, revision)
  gallery
}

// The client sends these requests, and reads nothing more.
fn stall(port: net.Port, job: Str, requests: Str) -> Client {
  var client = connect(port, job)
  client.connection.send(requests)
  client
}

fn check_stalled_monitors(port: net.Port) {
  var desk = connect(port, "producer")
  write_stories(edit desk, "Storm", List.filled(40, "Smyth ".pad_end(52, 'a')))
  var galleries: List<Client> = [watch_as_director(port, 1)], crowd = List<Client>()
  for _ in 0..256 { crowd.push(stall(port, "monitor", "{watch}\n")) }
  for revision in 2..=11 {
    _ = tasks.sleep(1s)
    correct_to(edit desk, revision)
    expect_revision_soon(edit galleries, revision)
    if revision == 6 { galleries.push(watch_as_director(port, revision)) }
  }

  desk.must("DELETE big")
}

// Each wave arrives after another correction, and so stalls on a revision of its own.
table Crowd      | jobs: Str           | verbs: Str          | waves: Int                         | per_wave: Int {
  showing        | "prompter.region-0" | "SHOW SHOW SHOW"    | 2                                  | 100
  watching_again | "producer"          | "WATCH WATCH WATCH" | 2                                  | 100
  of_many_jobs   | "monitor producer prompter.region-0 director.region-0" | "WATCH SHOW SHOW" | 2 | 25
  staggered      | "monitor"           | "WATCH SHOW"        | 40                                 | 1
}

// Each byte of this bulletin takes as much room as it can, both in memory and as JSON.
fn check_other_crowds(port: net.Port) {
  var desk = connect(port, "producer")
  write_stories(edit desk, "Smyth".pad_end(500, '"'), List.filled(200, "\"".repeat(10)))
  var gallery = watch_as_director(port, 1), revision = 1
  for kind in Crowd.all {
    Log.line("the next crowd is {kind.name}")
    requests = kind.verbs.words().map(verb => watch.replace("WATCH", verb) + "\n").join("")
    var crowd = List<Client>()
    for _ in 0..kind.waves {
      for job in kind.jobs.words() {
        for _ in 0..kind.per_wave { crowd.push(stall(port, job, requests)) }
      }

      if kind.per_wave > 1 { _ = tasks.sleep(1s) }
      revision += 1
      correct_to(edit desk, revision)
      expect_revision(edit gallery, revision)
    }

    _ = watch_as_director(port, revision)
  }
}

fn main() {
  port = settings.port("PORT") else panic("PORT isn't set")
  server = start_small_server(port)
  check_stalled_monitors(port)
  check_other_crowds(port)
  _ = exec.stop(server, :kill, 10s)
}
