// These tests run the real main on a simulated network, disk and clock.
import json
import tasks
import server/listener
import server/scenarios { checkpoint, move_clock, power_loss, send_sigterm, start, write_bytes }
import ./mirror { Update }
import ./newsroom { schedule_with, seven_schedule }
import ./version { Version }

with scenarios

const job_names: List<Text> = [
  "producer",
  "director.national",
  "director.nsw",
  "director.vic",
  "prompter.national",
  "prompter.nsw",
  "monitor",
]

fn token_of(job: Str) -> Text { "the-test-token-of-{job}" }

// Each job has two tokens.
fn tokens_setting() -> Text {
  pairs = job_names.map(job => "{job}:{token_of(job)},{job}:{token_of(job)}-2")
  "TOKENS={pairs.join(",")}"
}

fn with_server(scenario: fn()) {
  scenarios.run(main, settings: ["--listen", "127.0.0.1:8090", tokens_setting()], scenario)
}

// Sends a line on the named connection, which stays open. Returns whatever comes back.
fn send(connection: Str, line: Str) -> Text {
  write_bytes(connection, "{line}\n", 10s).bytes().utf8_lossy().trim_end()
}

fn sign_in(connection: Str, job: Str) { expect send(connection, "AUTH {token_of(job)}") == "OK" }

test "a client has to sign in before anything else runs" {
  with_server(() => {
    first_line = each("LIST", "AUTH wrong", "AUTH ", "")
    lines = "{first_line}\nAUTH {token_of("producer")}\nCREATE seven {seven_schedule}\n"
    reply = write_bytes("stranger", lines, 1s)
    expect reply.bytes().starts_with("ERR sign_in ") and reply.is_closed()

    sign_in("wall", "monitor")
    expect send("wall", "LIST") == "OK []"
  })
}

test "a token that names no job stops the server from starting" {
  with_server(() => {
    send_sigterm()
    since = checkpoint()
    start(["TOKENS=editor:the-test-token-of-editor"])
    expect since.exit_codes() == [2]
  })
}

test "a producer creates a bulletin, which survives a power failure" {
  with_server(() => {
    sign_in("wall", "monitor")
    expect send("wall", "CREATE seven {seven_schedule}").starts_with("ERR forbidden ")
    sign_in("desk", "producer")
    expect send("desk", "CREATE seven {seven_schedule}") == "OK"
    expect send("desk", "CREATE seven {seven_schedule}") == "ERR exists that name is taken"

    power_loss()
    start([])
    sign_in("later", "monitor")
    expect send("later", "LIST") == `OK ["seven"]`
  })
}

// The last build without priorities or slack wrote this. It has a minute, and a 70-second clip.
const journal_before_priorities: [u8] = embed "../test/data/before-priorities"

test "a bulletin that was saved without priorities or slack opens with the defaults" {
  settings = ["--listen", "127.0.0.1:8090", tokens_setting()[..]]
  scenarios.run(
    main,
    settings: settings,
    files: [("data/state.1", journal_before_priorities)],
    () => {
      block = show("wall", "nsw").order.blocks[0]
      expect block.slack == 0 and block.waiting.map(row => row.priority) == [1]
      expect block.over == 10 and block.advice?.drop == ["storm"]
    },
  )
}

// The last build that didn't time nudges wrote this. Its prompter has gone to line 1 and back to 0.
const journal_before_nudges: [u8] = embed "../test/data/before-nudges"

test "a prompter that an older build saved above its furthest line is timed from its return" {
  settings = ["--listen", "127.0.0.1:8090", tokens_setting()[..]]
  scenarios.run(main, settings: settings, files: [("data/state.1", journal_before_nudges)], () => {
    saved = show("wall", "nsw").order.blocks[0].on_air else panic("it's on air")
    sign_in("prompter", "prompter.national")
    move_clock(saved.started + 3s - Clock.now())
    must("prompter", "SCROLL", `{"feed":"national","story":"storm","line":1}`)
    expect show("later", "nsw").order.blocks[0].on_air?.ends == saved.started + 24s
  })
}

test "a bad schedule is refused, and the connection stays open" {
  with_server(() => {
    sign_in("desk", "producer")
    for (good, bad, code) in [
      (`"vic"`, `"nsw"`, "bad_regions"),
      (`"vic"`, `"national"`, "bad_regions"),
      (`"nsw","vic"`, "", "malformed"),
      (`"vic"`, `"Vic"`, "malformed"),
      (`"close"`, `"top"`, "bad_segments"),
      ("19:05:00", "19:02:00", "bad_time"),
      ("19:06:00", "20:05:01", "bad_time"),
      ("2030", "1969", "bad_time"),
      ("2030", "9999", "bad_time"),
      ("2030-03-01T19:06", "9999-03-01T19:06", "bad_time"),
      (`"split"`, `"spl\nit"`, "malformed"),
    ] {
      reply = send("desk", "CREATE seven {seven_schedule.replace(good, bad)}")
      expect reply.starts_with("ERR {code} ") and reply.lines().size == 1
    }

    expect send("desk", "LIST") == "OK []"
  })
}

test "a line that isn't a request is refused, and the connection stays open" {
  with_server(() => {
    sign_in("desk", "producer")
    expect send("desk", "CREATE seven {seven_schedule}") == "OK"
    for line in ["", "DELETE", "DELETE Seven", "delete seven", "DELETE seven \{", "SHOW seven"] {
      expect send("desk", line).starts_with("ERR malformed ")
    }

    expect write_bytes("desk", [0xff, '\n'], 1s).bytes().starts_with("ERR malformed ")
    expect send("desk", "LIST") == `OK ["seven"]`
    expect send("desk", "DELETE seven") == "OK"
  })
}

test "lines may end with CR and LF, and times come back in UTC and whole seconds" {
  with_server(() => {
    schedule = `{"regions":["nsw"],"starts":"2035-03-01T19:00:00.900+11:00","segments":[`
      + `{"name":"top","join":"2035-03-01T19:01:00.100+11:00"}]}`
    expect send("desk", "AUTH {token_of("producer")}\r") == "OK"
    expect send("desk", "CREATE seven {schedule}\r") == "OK"
    reply = send("desk", `SHOW seven {"feed":"national"}` + "\r")
    expect reply.contains(`"starts":"2035-03-01T08:00:00.000Z"`)
    expect reply.contains(`"join":"2035-03-01T08:01:00.000Z"`) and reply.contains(`"over":-60,`)
  })
}

// ## Mirrors

fn must(connection: Str, verb: Str, body: Str) {
  expect send(connection, "{verb} seven {body}") == "OK"
}

// Returns the updates that arrive within half a second.
fn updates(connection: Str) -> List<Update> {
  parse_updates(write_bytes(connection, "", 500ms).bytes().utf8_lossy())
}

fn parse_updates(text: Str) -> List<Update> {
  text.lines()
    .map(line => json.decode<Update>(line.strip_prefix("MIRROR ") else panic("got {line}")))
}

// Opens a connection that mirrors a feed, and returns its first update.
fn watch(connection: Str, feed: Str) -> Update {
  sign_in(connection, "monitor")
  reply = send(connection, "WATCH seven \{\"feed\":\"{feed}\"}")
  parse_updates(reply.strip_prefix("OK\n") else panic("got {reply}"))[0]
}

fn place_in_split(feed: Str, story: Str) {
  body = json.object().put("feed", feed).put("segment", "states").put("story", story)
  must("desk", "PLACE", body.put("presenter", "ann").finish())
}

// Writes these stories, and has both states carry the storm. The producer's connection is "desk".
fn with_bulletin(schedule: Str, drafts: [Text], scenario: fn()) {
  with_server(() => {
    sign_in("desk", "producer")
    must("desk", "CREATE", schedule)
    must("desk", "PRESENTER", `{"name":"ann","words_per_minute":60}`)
    for draft in drafts { must("desk", "WRITE", draft) }
    place_in_split("nsw", "storm")
    place_in_split("vic", "storm")
    scenario()
  })
}

const storm_draft: Text = `{"story":"storm","title":"Storm","script":["one","two","three"]}`

fn with_storm(scenario: fn()) { with_bulletin(seven_schedule, [storm_draft], scenario) }

// Sets the clock to the time of the split, and takes the bulletin there.
fn split_on_time() {
  move_clock(Moment.from_seconds(newsroom.seven + 120) - Clock.now())
  sign_in("gallery", "director.national")
  must("gallery", "BEGIN", `{"segment":"top"}`)
  must("gallery", "BEGIN", `{"segment":"states"}`)
}

test "a rewrite reaches every region that carries the story, and no other mirror is disturbed" {
  with_storm(() => {
    for feed in ["nsw", "vic"] { expect watch(feed, feed).stories["storm"].script.size == 3 }

    must("desk", "WRITE", `{"story":"storm","replaces":1,"title":"Storm","script":["new"]}`)
    for feed in ["nsw", "vic"] {
      [update] = updates(feed) else panic("expected one update")
      expect update.stories["storm"].script == ["new"] and update.order.blocks[1].over == -179
    }

    must("desk", "REMOVE", `{"feed":"vic","story":"storm"}`)
    expect updates("vic").map(update => update.removed) == [["storm"]]
    expect updates("nsw") == []
  })
}

// The storm's priority and the slack, in each block that carries it.
fn storm_settings(update: Update) -> List<(Int, Int)> {
  update.order.blocks.filter_map(block => {
    storm = try block.waiting.first_where(row => row.story == "storm")
    (Int(storm.priority), Int(block.slack))
  })
}

test "each region's own priority and slack are mirrored, and survive edits and a restart" {
  with_bulletin(schedule_with(slack: "10"), [storm_draft], () => {
    expected: List<(Text, List<(Int, Int)>)> = [
      ("nsw", [(4, 10)]),
      ("vic", [(1, 20)]),
      ("national", [(4, 10), (1, 20)]),
    ]
    for (feed, _) in expected { _ = watch(feed, feed) }

    must("desk", "SET", `{"feed":"nsw","story":"storm","priority":4}`)
    must("desk", "SLACK", `{"feed":"vic","segment":"states","seconds":20}`)
    for (feed, settings) in expected { expect updates(feed).map(storm_settings).last() == settings }

    must("desk", "WRITE", `{"story":"ferry","title":"Ferry"}`)
    place_in_split("nsw", "ferry")
    must("desk", "MOVE", `{"feed":"nsw","segment":"states","story":"storm"}`)
    expect send("desk", rewrite_line("new")) == "OK"
    for (feed, settings) in expected { expect updates(feed).map(storm_settings).last() == settings }

    power_loss()
    start([])
    for (feed, settings) in expected {
      expect storm_settings(watch("new-{feed}", feed)) == settings
    }
  })
}

test "a mirror follows the prompter at once, without being sent the script again" {
  with_storm(() => {
    split_on_time()
    _ = watch("studio", "nsw")
    sign_in("prompter", "prompter.nsw")
    must("prompter", "SCROLL", `{"feed":"nsw","story":"storm","line":1}`)
    [update] = parse_updates(write_bytes("studio", "", 1ms).bytes().utf8_lossy())
      else panic("expected one update")
    expect update.order.blocks[1].on_air?.line == 1 and update.stories.is_empty()
  })
}

test "an overrun ticks each second, even while half of a request has arrived" {
  with_storm(() => {
    split_on_time()
    _ = watch("studio", "nsw")
    _ = write_bytes("studio", "LI", 1ms)
    scenarios.wait(7s)
    expect updates("studio").map(update => update.order.blocks[1].over).first_items(4)
      == [-176, -175, -174, -173]
    expect send("studio", "ST").lines().has(`OK ["seven"]`)
  })
}

test "a second WATCH replaces the first, and starts again with every story" {
  with_storm(() => {
    _ = watch("studio", "nsw")
    reply = send("studio", `WATCH seven {"feed":"vic"}`)
    received = parse_updates(reply.strip_prefix("OK\n") else panic("got {reply}"))
    expect mirrored(received) == show("wall", "vic")

    must("desk", "REMOVE", `{"feed":"nsw","story":"storm"}`)
    expect updates("studio") == []
  })
}

test "a SHOW of another feed leaves a connection's mirror as it was" {
  with_storm(() => {
    must("desk", "REMOVE", `{"feed":"vic","story":"storm"}`)
    for (feed, story) in [("nsw", "koala"), ("vic", "sport")] {
      must("desk", "WRITE", json.object().put("story", story).put("title", story).finish())
      place_in_split(feed, story)
    }

    _ = watch("wall", "nsw")
    shown = json.decode<Version>(send("wall", `SHOW seven {"feed":"vic"}`).trim_prefix("OK "))
    expect shown.stories.keys() == ["sport"]
    expect send("wall", `SHOW seven {"feed":"wa"}`).starts_with("ERR no_feed ")

    must("desk", "WRITE", `{"story":"sport","replaces":1,"title":"Cricket"}`)
    expect updates("wall") == []
    must("desk", "WRITE", `{"story":"storm","replaces":1,"title":"Gale"}`)
    expect updates("wall").map(update => update.stories.keys()) == [["storm"]]
  })
}

test "a mirror ends when its bulletin is deleted" {
  with_storm(() => {
    _ = watch("studio", "nsw")
    expect send("studio", `WATCH seven {"feed":"wa"}`).starts_with("ERR no_feed ")
    must("desk", "DELETE", "\{}")
    expect write_bytes("studio", "", 1s).bytes() == "GONE\n"
    expect send("studio", `WATCH seven {"feed":"nsw"}`).starts_with("ERR no_bulletin ")
  })
}

test "a line that's too long ends the connection, whether or not it's watching" {
  with_storm(() => {
    if each(false, true) { _ = watch("studio", "nsw") } else { sign_in("studio", "monitor") }
    reply = write_bytes("studio", "a".repeat(140_000), 5s)
    expect reply.bytes() == "BYE too_long\n"
  })
}

test "a shutdown tells a mirror, and doesn't wait for it" {
  with_storm(() => {
    _ = watch("studio", "nsw")
    since = checkpoint()
    send_sigterm()
    expect since.exit_codes() == [0] and checkpoint().at - since.at < 1_000
    expect write_bytes("studio", "", 1s).bytes() == "BYE stopping\n"
  })
}

// ## Sharing the connections

fn with_room_for(connections: Int, scenario: fn()) {
  limits = listener.Options { ..talk.options, max_connections: connections }
  scenarios.run(
    () => {
      run(limits) catch e { panic("the server didn't start") }
      0
    },
    settings: ["--listen", "127.0.0.1:8090", tokens_setting()],
    scenario,
  )
}

type SmallRoom = Int where 2 <= it <= 7
type JobIndex = Int where 0 <= it <= 3
type Exit = hangs_up | hangs_up_watching | hangs_up_partway | sends_too_much | stalls_partway
type Visit = arrive(JobIndex, has_second_token: Bool) | leave(JobIndex, Exit)
type FewVisits = List<Visit> where it.size <= 16

fn leave(connection: Str, exit: Exit) {
  match exit {
    :hangs_up => {}
    :hangs_up_watching => {
      expect send(connection, `WATCH seven {"feed":"nsw"}`).starts_with("OK\nMIRROR ")
    }
    :hangs_up_partway => _ = write_bytes(connection, "LI", 1ms)
    :sends_too_much => expect write_bytes(connection, "a".repeat(140_000), 5s).is_closed()
    :stalls_partway => expect write_bytes(connection, "LI", 40s).is_closed()
  }

  if exit is :hangs_up | :hangs_up_watching | :hangs_up_partway { scenarios.close(connection) }
  scenarios.wait(10ms)
}

test "a job can sign in until it holds half of the connections, however they come and go" (
  room: SmallRoom,
  visits: FewVisits,
) {
  with_room_for(room, () => {
    sign_in("desk", "producer")
    must("desk", "CREATE", seven_schedule)
    leave("desk", :hangs_up)

    var held = List.filled(4, List<Text>())
    for number, visit in visits {
      match visit {
        :arrive(job, has_second_token) => {
          // Several jobs together can fill the server, which the listener then has to deal with.
          if held.sum(connections => connections.size) == room { continue }
          connection = "client-{number}"
          token = token_of(job_names[job]) + if has_second_token { "-2" } else { "" }
          reply = write_bytes(connection, "AUTH {token}\n", 10s)
          if held[job].size < room / 2 {
            expect reply.bytes() == "OK\n"
            held[job].push(connection)
          } else {
            expect reply.bytes().starts_with("ERR busy ") and reply.is_closed()
          }
        }
        :leave(job, exit) => if held[job].pop() is some(connection) { leave(connection, exit) }
      }
    }

    for connection in held.flat_map(connections => connections) {
      expect send(connection, "LIST") == `OK ["seven"]`
    }
  })
}

test "when monitors race for their last connections, the director still gets in" {
  with_room_for(7, () => {
    jobs: List<Text> = ["monitor", "monitor", "monitor", "monitor", "monitor", "director.national"]
    replies = simulate(
      only: [],
      () => tasks.map_index(jobs.size, at => send("client-{at}", "AUTH {token_of(jobs[at])}")),
    )
    expect replies.last() == "OK" and replies.count(reply => reply == "OK") == 4
    expect replies.count(reply => reply.starts_with("ERR busy ")) == 2
  })
}

// ## Clients that stop reading

const watch_national: Text = `WATCH seven {"feed":"national"}`

// The server is too small to have spare turns, and one version is more than a connection buffers.
fn with_long_story(scenario: fn()) {
  with_room_for(12, () => {
    sign_in("desk", "producer")
    must("desk", "CREATE", seven_schedule)
    draft = json.object().put("story", "long").put("title", "Long")
    must("desk", "WRITE", draft.put("script", List.filled(200, "a".repeat(500))).finish())
    for story in ["fete", "koala"] {
      must("desk", "WRITE", json.object().put("story", story).put("title", "Smyth").finish())
    }

    scenario()
  })
}

// The client sends the request twice, and doesn't wait to read anything.
fn stall(connection: Str, job: Str, request: Str) {
  sign_in(connection, job)
  _ = write_bytes(connection, "{request}\n{request}\n", 0s)
}

test "a client that reads nothing for 5 seconds is cut off, but not one that's only idle" {
  with_long_story(() => {
    _ = watch("wall", "national")
    stall("stuck", "monitor", each(watch_national[..], `SHOW seven {"feed":"national"}`))
    pause = each(4s, 7s)
    scenarios.wait(pause)
    expect write_bytes("stuck", "", 1s).is_closed() == (pause > 5s)

    scenarios.wait(2m)
    _ = send("desk", correct_smyth)
    expect updates("wall").map(update => update.stories.keys()) == [["fete", "koala"]]
  })
}

test "a client that stops reading delays only its own job, whose mirrors then catch up" {
  with_long_story(() => {
    first = watch("wall", "national")
    sign_in("gallery", "director.national")
    expect send("gallery", watch_national).starts_with("OK\nMIRROR ")
    stall("stuck", "monitor", watch_national)

    expect send("desk", correct_smyth) == `OK {"stories":["fete","koala"]}`
    expect updates("gallery").map(update => update.stories.keys()) == [["fete", "koala"]]

    // By now the wall's mirror has let go of both stories, but it still has to be told of this.
    scenarios.wait(1s)
    must("desk", "DISCARD", `{"story":"fete"}`)
    expect updates("gallery").map(update => update.removed) == [["fete"]]
    expect send("wall", "LIST") == `OK ["seven"]`

    scenarios.wait(5s)
    [update] = updates("wall") else panic("expected one update")
    expect update.stories.keys() == ["koala"] and update.removed == ["fete"]
    expect mirrored([first, update]) == show("later", "national")
  })
}

test "a SHOW waits for a client of its job that has stopped reading, and replies keep their order" {
  with_long_story(() => {
    expected = show("wall", "national")
    stall("stuck", "monitor", watch_national)
    reply = send("wall", `SHOW seven {"feed":"national"}` + "\nLIST")
    expect reply == "OK {json.encode(expected)}\n" + `OK ["seven"]`
  })
}

// ## Races and failures

fn show(connection: Str, feed: Str) -> Version {
  sign_in(connection, "monitor")
  reply = send(connection, "SHOW seven \{\"feed\":\"{feed}\"}")
  json.decode<Version>(reply.strip_prefix("OK ") else panic("got {reply}"))
}

fn rewrite_line(last_line: Str) -> Text {
  `WRITE seven {"story":"storm","replaces":1,"title":"Storm","script":["one","two",`
    + "\"{last_line}\"]}"
}

test "when two producers rewrite a story at once, one wins, and every mirror gets that one" {
  with_storm(() => {
    producers = ["left", "right"]
    for producer in producers { sign_in(producer, "producer") }
    for feed in ["nsw", "vic"] { _ = watch(feed, feed) }

    replies = simulate(only: [], () => tasks.map(producers, name => send(name, rewrite_line(name))))
    winner = replies.find("OK") else panic("neither won")
    expect replies[1 - winner].starts_with("ERR stale ")
    for feed in ["nsw", "vic"] {
      expect updates(feed).map(update => update.stories["storm"].script[2]) == [producers[winner]]
    }
  })
}

test "when a rewrite races the prompter to a line, it lands first or is refused" {
  with_storm(() => {
    split_on_time()
    sign_in("prompter", "prompter.nsw")
    _ = watch("studio", "nsw")
    (written, _) = simulate(
      only: [],
      () => tasks.all(
        () => send("desk", rewrite_line("late")),
        () => must("prompter", "SCROLL", `{"feed":"nsw","story":"storm","line":2}`),
      ),
    )
    expect written == "OK" or written.starts_with("ERR aired ")

    // The studio never has the prompter on the line with any words but the final ones.
    final_words = if written == "OK" { "late" } else { "three" }
    var words: Text = "three", line: Size? = 0
    for update in updates("studio") {
      if update.stories.get("storm") is some(story) { words = story.script[2] }
      line = update.order.blocks[1].on_air?.line
      if line == 2 { expect words == final_words }
    }

    expect line == 2
  })
}

test "when a region advances as the national director makes the join, it isn't left behind" {
  with_storm(() => {
    must("desk", "WRITE", `{"story":"ferry","title":"Ferry"}`)
    place_in_split("nsw", "ferry")
    split_on_time()
    sign_in("sydney", "director.nsw")
    (advanced, _) = simulate(
      only: [],
      () => tasks.all(
        () => send("sydney", `ADVANCE seven {"feed":"nsw","from":"storm"}`),
        () => must("gallery", "BEGIN", `{"segment":"close"}`),
      ),
    )
    expect advanced == "OK" or advanced.starts_with("ERR wrong_feed ")
    block = show("wall", "nsw").order.blocks[1]
    expect block.on_air is none and block.aired.size == if advanced == "OK" { 2 } else { 1 }
  })
}

test "when a SLACK races the join, it lands first or is refused" {
  with_storm(() => {
    split_on_time()
    (reply, _) = simulate(
      only: [],
      () => tasks.all(
        () => send("desk", `SLACK seven {"feed":"nsw","segment":"states","seconds":20}`),
        () => must("gallery", "BEGIN", `{"segment":"close"}`),
      ),
    )
    expect reply == "OK" or reply.starts_with("ERR past ")
    expect show("wall", "nsw").order.blocks[1].slack == if reply == "OK" { 20 } else { 0 }
  })
}

// Applies updates as README.md tells a client to.
fn mirrored(received: [Update]) -> Version {
  var version = Version { order: received[0].order, stories: Map() }
  for update in received {
    version.order = update.order
    for name, story in update.stories { version.stories[name] = story }
    version.stories.retain((name, _) => not update.removed.has(name))
  }

  version
}

// The clips are long, so that no timing changes while the test compares the versions.
test "when everyone acts at once, each mirror ends with the version that a restart finds" {
  with_storm(() => {
    script = `"script":["one","two","three"],"clip_seconds":600}`
    must("desk", "WRITE", `{"story":"storm","replaces":1,"title":"Storm",` + script)
    must("desk", "WRITE", `{"story":"tram","title":"Tram",` + script)
    place_in_split("vic", "tram")
    split_on_time()
    for job in ["director.vic", "prompter.nsw"] { sign_in(job, job) }
    feeds: List<Text> = ["nsw", "vic", "national"]
    firsts = feeds.map(feed => watch(feed, feed))

    _ = simulate(
      only: [],
      () => tasks.all(
        () => {
          must("desk", "WRITE", `{"story":"ferry","title":"Ferry"}`)
          place_in_split("nsw", "ferry")
          must("desk", "PRESENTER", `{"name":"ann","words_per_minute":180}`)
          must("desk", "REMOVE", `{"feed":"nsw","story":"ferry"}`)
        },
        () => must("director.vic", "ADVANCE", `{"feed":"vic","from":"storm"}`),
        () => {
          must("prompter.nsw", "SCROLL", `{"feed":"nsw","story":"storm","line":2}`)
          must("prompter.nsw", "SCROLL", `{"feed":"nsw","story":"storm","line":1}`)
        },
      ),
    )

    copies = List.filled_by(feeds.size, i => mirrored([firsts[i]] + updates(feeds[i])))
    power_loss()
    start([])
    for i, feed in feeds { expect copies[i] == show("wall-{feed}", feed) }

    whole = copies[2]
    expect whole.order.blocks[1..3].map(block => (block.on_air?.story, block.on_air?.line))
      == [("storm", 1), ("tram", 0)]
    expect whole.order.presenters["ann"] == 180 and whole.stories.has("ferry")
    expect not copies[0].stories.has("ferry")
  })
}

test "a change that can't be saved isn't mirrored" {
  with_storm(() => {
    _ = watch("studio", "nsw")
    scenarios.set_disk_fault(:full)
    expect send("desk", rewrite_line("lost")) == "ERR not_saved the change wasn't saved"
    expect updates("studio") == []

    scenarios.set_disk_fault(:ok)
    expect send("desk", rewrite_line("kept")) == "OK"
    expect updates("studio").map(update => update.stories["storm"].script[2]) == ["kept"]
  })
}

test "a change whose sync fails isn't confirmed, or said to be unsaved" {
  with_storm(() => {
    scenarios.set_disk_fault(:error)
    expect send("desk", rewrite_line("maybe")).starts_with("ERR unsure ")
  })
}

test "after a power failure, the prompter is on its line and what aired is still fixed" {
  with_storm(() => {
    split_on_time()
    sign_in("prompter", "prompter.nsw")
    must("prompter", "SCROLL", `{"feed":"nsw","story":"storm","line":2}`)
    power_loss()
    start([])
    expect show("wall", "nsw").order.blocks[1].on_air?.line == 2
    sign_in("later", "producer")
    expect send("later", rewrite_line("late")).starts_with("ERR aired ")
  })
}

test "a nudge of the prompter is still a nudge across a power failure" {
  with_storm(() => {
    script = `"script":["one","two"],"clip_seconds":20}`
    must("desk", "WRITE", `{"story":"storm","replaces":1,"title":"Storm",` + script)
    split_on_time()
    sign_in("prompter", "prompter.nsw")
    must("prompter", "SCROLL", `{"feed":"nsw","story":"storm","line":1}`)
    before = show("wall", "nsw")
    scenarios.wait(10s)
    must("prompter", "SCROLL", `{"feed":"nsw","story":"storm","line":0}`)
    power_loss()
    start([])
    sign_in("new-prompter", "prompter.nsw")
    must("new-prompter", "SCROLL", `{"feed":"nsw","story":"storm","line":1}`)
    expect show("new-wall", "nsw") == before
  })
}

// This runs many times, with a crash, a power failure or a bad disk at each write and sync in turn.
test "whatever fails, every region splits or none does, and a confirmed split is kept" {
  with_storm(() => {
    sign_in("gallery", "director.national")
    must("gallery", "BEGIN", `{"segment":"top"}`)
    reply = simulate(() => send("gallery", `BEGIN seven {"segment":"states"}`))

    blocks = show("wall", "national").order.blocks[1..3]
      .map(block => (block.on_air?.story, block.waiting.size))
    has_split = blocks == [("storm", 0), ("storm", 0)]
    expect has_split or (blocks == [(none, 1), (none, 1)] and reply != "OK")
  })
}

// ## Corrections

const correct_smyth: Text = `CORRECT seven {"from":"Smyth","to":"Smith"}`
const corrected_both: Text = `OK {"stories":["koala","storm"]}`

// Both states carry the storm, and the other two stories aren't placed.
fn with_smyth(scenario: fn()) {
  drafts: List<Text> = [
    `{"story":"storm","title":"Smyth visits","script":`
      + `["Premier Smyth is here.","It's Smyth's plan, said Smyth."]}`,
    `{"story":"koala","title":"Koala","script":["Ask Smyth."]}`,
    `{"story":"fete","title":"Fete","script":["No names."]}`,
  ]
  with_bulletin(seven_schedule, drafts, scenario)
}

fn check_storm_is_corrected(update: Update) {
  storm = update.stories["storm"]
  expect storm.revision == 2 and storm.title == "Smith visits"
  expect storm.script == ["Premier Smith is here.", "It's Smith's plan, said Smith."]
}

fn revisions_in(version: Version) -> List<Int> {
  ["fete", "koala", "storm"].map(name => Int(version.stories[name].revision))
}

test "a correction is mirrored as one change, and survives a restart" {
  with_smyth(() => {
    feeds = ["nsw", "vic", "national"]
    for feed in feeds { _ = watch(feed, feed) }
    expect send("desk", correct_smyth) == corrected_both
    for feed in feeds {
      [update] = updates(feed) else panic("expected one update")
      check_storm_is_corrected(update)
      expect update.stories.has("koala") == (feed == "national")
    }

    expect send("desk", rewrite_line("late")).starts_with("ERR stale ")
    expect send("desk", correct_smyth) == `OK {"stories":[]}`
    expect updates("national") == []

    power_loss()
    start([])
    for feed in feeds { check_storm_is_corrected(watch("new-{feed}", feed)) }
    expect revisions_in(show("wall", "national")) == [1, 2, 2]
  })
}

test "a correction names the stories in which it passed over a match" {
  with_storm(() => {
    script = `"script":["Ask Smyth.","Smyth and Jonse agree."]}`
    must("desk", "WRITE", `{"story":"storm","replaces":1,"title":"Storm",` + script)
    must("desk", "WRITE", `{"story":"tram","title":"Tram"}`)
    tram = `{"feed":"vic","segment":"states","story":"tram","before":"storm","presenter":"ann"}`
    must("desk", "PLACE", tram)
    split_on_time()
    expect send("desk", correct_smyth) == `OK {"stories":["storm"],"skipped":["storm"]}`
    storm = show("wall", "vic").stories["storm"]
    expect storm.script == ["Ask Smyth.", "Smith and Jonse agree."]

    sign_in("sydney", "director.nsw")
    must("sydney", "ADVANCE", `{"feed":"nsw","from":"storm"}`)
    expect send("desk", `CORRECT seven {"from":"Jonse","to":"Jones"}`)
      == `OK {"stories":[],"skipped":["storm"]}`
    expect send("desk", `CORRECT seven {"from":"Jon","to":"John"}`) == `OK {"stories":[]}`
    expect show("later", "vic").stories["storm"] == storm
  })
}

test "a correction that's refused partway is neither kept nor mirrored" {
  with_smyth(() => {
    before = mirrored([watch("studio", "national")])

    // The koala's one match would fit, but the storm has two in a line.
    body = json.object().put("from", "Smyth").put("to", "a".repeat(300)).finish()
    expect send("desk", "CORRECT seven {body}").starts_with("ERR full ")
    expect updates("studio") == [] and show("wall", "national") == before
  })
}

test "when a correction races a rewrite, the old spelling doesn't come back" {
  with_smyth(() => {
    sign_in("writer", "producer")
    (corrected, written) = simulate(
      only: [],
      () => tasks.all(
        () => send("desk", correct_smyth),
        () => send("writer", rewrite_line("Smyth")),
      ),
    )
    expect corrected == corrected_both
    update = watch("studio", "nsw")
    if written == "OK" {
      expect update.stories["storm"].script == ["one", "two", "Smith"]
    } else {
      expect written.starts_with("ERR stale ")
      check_storm_is_corrected(update)
    }
  })
}

test "whatever fails, every story is corrected or none is, and a confirmed correction is kept" {
  with_smyth(() => {
    reply = simulate(() => send("desk", correct_smyth))
    revisions = revisions_in(show("wall", "national"))
    expect revisions == [1, 2, 2] or (revisions == [1, 1, 1] and reply != corrected_both)
  })
}
