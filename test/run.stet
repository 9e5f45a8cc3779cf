// Runs the built server with the largest bulletin that it allows, and a mirror for every studio and
// prompter. PROGRAM is the server's path, and PORT is a free port.
import exec
import json
import net
import settings
import tasks
import time
import ./harness {
  Client, connect, dial, largest_schedule, region_count, start_server, start_small_server,
}

const long_story_count = 10
const short_story_count = 490
const crowd_size = 120

const small_room = 512  // the connections that a small server has room for

fn story_line(story: Str, script: [Text], clip_seconds: Int) -> Text {
  body = json.object().put("story", story).put("title", story).put("script", script)
  "WRITE big {body.put("clip_seconds", clip_seconds).finish()}"
}

fn place_line(region: Int, segment: Int, story: Str, role: Str, priority: Int = 1) -> Text {
  var body = json.object().put("feed", "region-{region}").put("segment", "segment-{segment}")
  body = body.put("story", story).put("role", role).put("priority", priority)
  "PLACE big {body.put("presenter", "ann").finish()}"
}

// Every region opens with the long stories. Two have hundreds of short ones to choose among later,
// and one of those has every priority and the most slack.
fn fill_bulletin(edit desk: Client) {
  desk.must("CREATE big {largest_schedule()}")
  desk.must(`PRESENTER big {"name":"ann","words_per_minute":180}`)
  for i in 0..long_story_count {
    desk.must(story_line("long-{i}", List.filled(200, "a ".repeat(250)), 0))
    for region in 0..region_count { desk.must(place_line(region, 0, "long-{i}", "required")) }
  }

  for i in 0..short_story_count {
    desk.must(story_line("short-{i}", ["A few words."], 1 + i * 7))
  }

  for i in 0..1_000 - long_story_count * region_count {
    role = if i % 3 == 0 { "optional" } else { "standby" }
    desk.must(place_line(i % 2, 2, "short-{i / 2}", role, if i % 2 == 0 { 1 } else { 1 + i % 5 }))
  }

  desk.must(`SLACK big {"feed":"region-1","segment":"segment-2","seconds":600}`)

  for line in [story_line("extra", [], 0), place_line(5, 2, "short-0", "required")] {
    if not desk.ask(line).starts_with("ERR full ") { panic("the bulletin should be full") }
  }
}

// The most stories, at every priority, in a block that has begun 400 hours early. Dropping those
// of priority 1 makes the join, with only a little to spare.
fn check_very_early_advice(edit desk: Client, port: net.Port) {
  join = Clock.now() + 1h * 400 - 1m
  segment = json.object().put("name", "all").put("join", time.format(join)).put("slack", 600)
  desk.must(
    `CREATE early {"regions":["nsw"],"starts":"`
      + time.format(join - 1h)
      + `","segments":[`
      + "{segment.finish()}]}"
  )
  desk.must(`PRESENTER early {"name":"ann","words_per_minute":180}`)
  for i in 0..500 {
    story = "priority-{5 - i % 5}-{i}"
    draft = json.object().put("story", story).put("title", story).put("clip_seconds", 3_599)
    desk.must("WRITE early {draft.finish()}")
    var place = json.object().put("feed", "national").put("segment", "all").put("story", story)
    place = place.put("presenter", "ann").put("role", "optional").put("priority", 5 - i % 5)
    desk.must("PLACE early {place.finish()}")
  }

  var gallery = connect(port, "director.national")
  gallery.must(`BEGIN early {"segment":"all"}`)
  reply = desk.ask(`SHOW early {"feed":"national"}`)
  version = json.parse(reply.trim_prefix("OK "))
  dropped = version.at("order").at("blocks").item(0).at("advice").at("drop").decode<List<Text>>()
  if dropped.size != 100 or not dropped.all(story => story.starts_with("priority-1-")) {
    panic("the advice dropped {dropped}")
  }
}

// The most stories, with the longest titles and the most lines, and every word is a match.
fn check_largest_correction(edit desk: Client) {
  desk.must("CREATE names {largest_schedule()}")
  stories = List.filled_by(500, i => "story-{i}")
  script: List<Text> = List.filled(200, "a a a a a ")
  for story in stories {
    draft = json.object().put("story", story).put("title", "a ".repeat(250)).put("script", script)
    desk.must("WRITE names {draft.finish()}")
  }

  started = Clock.monotonic()
  reply = desk.ask(`CORRECT names {"from":"a","to":"b"}`)
  Log.line("the largest correction took {Clock.monotonic() - started}")
  if reply != "OK {json.object().put("stories", stories.sorted()).finish()}" {
    panic("the correction got {reply}")
  }

  if desk.ask(`CORRECT names {"from":"a","to":"b"}`) != `OK {"stories":[]}` {
    panic("the correction missed a match")
  }

  desk.must("DELETE names")
}

// Once the long stories have aired, nearly all of the bulletin's text is fixed.
fn check_late_correction(port: net.Port) {
  stories = List.filled_by(long_story_count, i => "long-{i}")
  var studio = connect(port, "director.region-0"), desk = connect(port, "producer")
  for story in stories {
    studio.must("ADVANCE big {json.object().put("feed", "region-0").put("from", story).finish()}")
  }

  reply = desk.ask(`CORRECT big {"from":"a","to":"b"}`)
  if reply != `OK {"stories":[],"skipped":` + "{json.encode(stories)}}" {
    panic("the late correction got {reply}")
  }

  if desk.ask(`CORRECT big {"from":"b","to":"a"}`) != `OK {"stories":[]}` {
    panic("the late correction changed what had aired")
  }
}

// A job's clients may have to take turns to be sent to, in any order, so they're all read at once.
fn await_updates(edit clients: [Client], text: Str) {
  tasks.each(edit clients, (_, client) => client.await_update(text))
}

fn check_mirrors(port: net.Port) {
  var mirrors = List<Client>()
  for i in 0..2 * region_count + 8 {
    feed = if i < 2 * region_count { "region-{i / 2}" } else { "national" }
    var client = connect(port, "monitor")
    client.must("WATCH big {json.object().put("feed", feed).finish()}")
    client.await_update("long-9")
    mirrors.push(client)
  }

  var gallery = connect(port, "director.national")
  started = Clock.monotonic()
  gallery.must(`BEGIN big {"segment":"segment-0"}`)
  await_updates(edit mirrors, `"on_air"`)

  Log.line("{mirrors.size} mirrors followed the split in {Clock.monotonic() - started}")

  // If mirrors only noticed a change at each second's tick, these would take 20 seconds.
  mirrors.truncate(1)
  var prompter = connect(port, "prompter.region-0")
  scrolling = Clock.monotonic()
  for line in 1..=20 {
    prompter.must(`SCROLL big {"feed":"region-0","story":"long-0","line":` + "{line}}")
    mirrors[0].await_update("\"line\":{line}}")
  }

  elapsed = Clock.monotonic() - scrolling
  Log.line("20 scrolls were mirrored in {elapsed}")
  if elapsed > 15s { panic("the mirror was too slow") }
}

// Connects as the first region's prompter, which mirrors its own feed.
fn connect_prompter(port: net.Port) -> Client {
  var prompter = connect(port, "prompter.region-0")
  prompter.must(`WATCH big {"feed":"region-0"}`)
  prompter.await_update("long-9")
  prompter
}

// Returns once the prompter's own mirror has the line.
fn scroll_to(edit prompter: Client, line: Int) {
  prompter.connection.send(`SCROLL big {"feed":"region-0","story":"long-0","line":` + "{line}}\n")
  prompter.await_update("\"line\":{line}}")
}

// Many monitors send these requests at once.
fn send_from_crowd(port: net.Port, requests: Str) -> List<Client> {
  var crowd = List<Client>()
  for _ in 0..crowd_size { crowd.push(connect(port, "monitor")) }
  for edit client in crowd { client.connection.send(requests) }
  crowd
}

// The prompter's wait is compared with the crowd's, so that the machine's speed doesn't matter.
fn check_prompter_passes_crowd(port: net.Port, verb: Str, line: Int) {
  var prompter = connect_prompter(port)
  var crowd = send_from_crowd(port, "{verb} big " + `{"feed":"national"}` + "\n")
  started = Clock.monotonic()
  scroll_to(edit prompter, line)
  prompter_wait = Clock.monotonic() - started
  await_updates(edit crowd, "long-9")

  crowd_wait = Clock.monotonic() - started
  Log.line("a scroll took {prompter_wait}, and the crowd took {crowd_wait}")
  if prompter_wait > crowd_wait / 3 { panic("the prompter had to wait for the monitors") }
}

// As many monitors as the server has room for try to sign in, and none of them hangs up.
fn check_director_passes_crowd(port: net.Port) {
  var crowd = List<Client>(), replies = List<Text>()
  for _ in 0..small_room {
    var client = dial(port)
    replies.push(client.ask("AUTH the-test-token-of-monitor"))
    crowd.push(client)
  }

  _ = connect(port, "director.national")
  for at, reply in replies {
    is_right = if at < small_room / 2 { reply == "OK" } else { reply.starts_with("ERR busy ") }
    if not is_right { panic("monitor {at} got {reply}") }
    if reply != "OK" and not crowd[at].is_closed() { panic("monitor {at} wasn't closed") }
  }

  // Once the server has closed its side, it has noticed that this one left.
  _ = Net.shutdown(crowd[0].socket)
  if not crowd[0].is_closed() { panic("the monitor wasn't closed") }
  _ = connect(port, "monitor")
}

fn main() {
  port = settings.port("PORT") else panic("PORT isn't set")
  first_server = start_server(port)
  var desk = connect(port, "producer")
  started = Clock.monotonic()
  fill_bulletin(edit desk)
  Log.line("the bulletin was filled in {Clock.monotonic() - started}")
  check_very_early_advice(edit desk, port)
  check_largest_correction(edit desk)
  check_mirrors(port)
  check_prompter_passes_crowd(port, "SHOW", 21)
  check_prompter_passes_crowd(port, "WATCH", 22)
  _ = exec.stop(first_server, :kill, 10s)

  second_server = start_server(port)
  var wall = connect(port, "monitor")
  if not wall.ask(`SHOW big {"feed":"national"}`).contains(`"line":22}`) {
    panic("the prompter lost its line")
  }

  check_late_correction(port)
  if exec.stop(second_server, :term, 10s) is not :exited(0) {
    panic("the server didn't stop cleanly")
  }

  small_server = start_small_server(port)
  check_director_passes_crowd(port)
  _ = exec.stop(small_server, :kill, 10s)
}
