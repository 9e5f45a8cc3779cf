// A newsroom for tests. It takes the protocol's lines, but has no network or disk.
import json
import ./as_run { AsRun }
import ./commands
import ./jobs
import ./names { Name, Second }
import ./plan { Plan }
import ./protocol
import ./state { State }
import ./version { Block, Version }

pub const seven: Second = 1_898_582_400  // when the tests' bulletin starts

// A national segment, a split and another national segment, which are this many seconds long.
// `slack` is the split's, as JSON, so that it can be malformed.
pub fn schedule_with(
  top: Int = 120,
  states: Int = 180,
  close: Int = 60,
  slack: Str? = none,
) -> Text {
  var split = segment_until("states", top + states).put("split", true)
  if slack is some(value) { split = split.raw("slack", value) }
  segments = [
    segment_until("top", top).finish(),
    split.finish(),
    segment_until("close", top + states + close).finish(),
  ]
  schedule = json.object().texts("regions", ["nsw", "vic"]).put("starts", time_after_seven(0))
  schedule.raw_list("segments", segments).finish()
}

fn segment_until(name: Str, join: Int) -> json.Writer {
  json.object().put("name", name).put("join", time_after_seven(join))
}

fn time_after_seven(seconds: Int) -> Text {
  require 0 <= seconds < 3_600

  "2030-03-01T19:{(seconds / 60).zero_pad(2)}:{(seconds % 60).zero_pad(2)}+11:00"
}

pub const seven_schedule: Text = schedule_with()

pub type Newsroom { pub state: State, pub now: Second = seven }

// It has one bulletin. Ann reads a word a second, and Bo reads two.
pub fn Newsroom.new(schedule: Str = seven_schedule) -> Newsroom {
  var room = Newsroom { state: State.new() }
  expect room.produce("CREATE", schedule) == "ok"
  expect room.produce("PRESENTER", `{"name":"ann","words_per_minute":60}`) == "ok"
  expect room.produce("PRESENTER", `{"name":"bo","words_per_minute":120}`) == "ok"
  room
}

// Returns "ok", the stories that a correction changed and skipped, or the code of the refusal.
pub fn Newsroom.send(edit self, job_name: Str, verb: Str, body: Str) -> Text {
  job = jobs.job_named(job_name) else panic("no such job")
  request = protocol.parse("{verb} seven {body}") catch _ { return "malformed" }
  :change(bulletin, command) = request else panic("that isn't a command")
  var draft = copy @state
  reply = commands.run(edit draft, job, bulletin, command, @now) catch refusal {
    return refusal.name
  }

  @state = draft
  corrected = reply else return "ok"
  changed = "[{corrected.stories.join(" ")}]"
  if corrected.skipped is some(skipped) {
    "{changed} skipped [{skipped.join(" ")}]"
  } else {
    changed
  }
}

pub fn Newsroom.produce(edit self, verb: Str, body: Str) -> Text { @send("producer", verb, body) }

pub fn Newsroom.plan(self) -> Plan {
  @state.plan("seven") catch _ { panic("no bulletin") }
}

pub fn Newsroom.as_run(self) -> AsRun {
  @state.as_run("seven") catch _ { panic("no bulletin") }
}

pub fn Newsroom.version(self, feed: Name) -> Version {
  @state.version("seven", feed, @now) catch _ { panic("no such feed") }
}

pub fn Newsroom.block(self, feed: Name, segment: Str) -> Block {
  blocks = @version(feed).order.blocks
  blocks.first_where(block => block.segment == segment) else panic("no such segment")
}

pub fn Newsroom.wait(edit self, seconds: Int) { @now += seconds }

// Writes a story, or replaces its latest revision.
pub fn Newsroom.write(
  edit self,
  story: Str,
  script: [Text] = [],
  clip: Int = 0,
  introduces: Str? = none,
) -> Text {
  revision = @plan().stories.get(story)?.revision else 0
  var body = json.object().put("story", story).put("title", story).put("replaces", revision)
  body = body.put("script", script).put("clip_seconds", clip)
  if introduces is some(report) { body = body.put("introduces", report) }
  @produce("WRITE", body.finish())
}

pub fn Newsroom.correct(edit self, from: Str, to: Str) -> Text {
  @produce("CORRECT", json.object().put("from", from).put("to", to).finish())
}

// Puts a story at the end of a segment.
pub fn Newsroom.place(
  edit self,
  feed: Str,
  segment: Str,
  story: Str,
  role: Str = "required",
  presenter: Str = "ann",
) -> Text {
  body = json.object().put("feed", feed).put("segment", segment).put("story", story)
  @produce("PLACE", body.put("role", role).put("presenter", presenter).finish())
}

// Writes and places a story that is just a clip.
pub fn Newsroom.add_clip(
  edit self,
  feed: Str,
  segment: Str,
  story: Str,
  seconds: Int,
  role: Str = "required",
  introduces: Str? = none,
) {
  expect @write(story, clip: seconds, introduces: introduces) == "ok"
  expect @place(feed, segment, story, role) == "ok"
}

pub data Clip { story: Str, seconds: Int, role: Str, introduces: Str? }

pub fn Clip.new(story: Str, seconds: Int, role: Str, introduces: Str? = none) -> Clip {
  Clip { story, seconds, role, introduces }
}

// A report has to exist before its introduction, so one that doesn't yet is first written empty.
pub fn Newsroom.add_clips(edit self, feed: Str, segment: Str, clips: [Clip]) {
  for clip in clips {
    if clip.introduces is some(report) and not @plan().stories.has(report) {
      expect @write(report) == "ok"
    }

    @add_clip(feed, segment, clip.story, clip.seconds, clip.role, clip.introduces)
  }
}

pub fn Newsroom.set_priority(edit self, feed: Str, story: Str, priority: Int) -> Text {
  body = json.object().put("feed", feed).put("story", story).put("priority", priority)
  @produce("SET", body.finish())
}

// Sets the priorities of these stories in NSW.
pub fn Newsroom.prioritize(edit self, priorities: [(Str, Int)]) {
  for (story, priority) in priorities { expect @set_priority("nsw", story, priority) == "ok" }
}

pub fn Newsroom.set_slack(edit self, feed: Str, segment: Str, seconds: Int) -> Text {
  body = json.object().put("feed", feed).put("segment", segment).put("seconds", seconds)
  @produce("SLACK", body.finish())
}

pub fn Newsroom.accept(edit self, feed: Str, segment: Str, drop: [Text], add: [Text]) -> Text {
  body = json.object().put("feed", feed).put("segment", segment)
  @produce("ACCEPT", body.put("drop", drop).put("add", add).finish())
}

pub fn Newsroom.begin(edit self, segment: Str) -> Text {
  @send("director.national", "BEGIN", json.object().put("segment", segment).finish())
}

// Begins the first segment, and this many seconds later, the split.
pub fn Newsroom.begin_split(edit self, after: Int = 0) {
  expect @begin("top") == "ok"
  @wait(after)
  expect @begin("states") == "ok"
}

pub fn Newsroom.finish(edit self) -> Text { @send("director.national", "FINISH", "\{}") }

pub fn Newsroom.advance(edit self, feed: Str, from: Str?) -> Text {
  var body = json.object().put("feed", feed)
  if from is some(story) { body = body.put("from", story) }
  @send("director.{feed}", "ADVANCE", body.finish())
}

pub fn Newsroom.scroll(edit self, feed: Str, story: Str, line: Int) -> Text {
  body = json.object().put("feed", feed).put("story", story).put("line", line)
  @send("prompter.{feed}", "SCROLL", body.finish())
}

// ## For generated tests

// Names each of the four blocks in the tests' bulletin.
pub table TestBlockId | feed: Str  | segment: Str {
  top                 | "national" | "top"
  nsw                 | "nsw"      | "states"
  vic                 | "vic"      | "states"
  close               | "national" | "close"
}

pub fn Newsroom.block_at(self, id: TestBlockId) -> Block { @block(Name(id.feed), id.segment) }

// These two cues may be out of turn, and then they're refused and change nothing.
pub fn Newsroom.begin_next(edit self) {
  _ = @begin(["top", "states", "close"].get(@as_run().segments_begun) else "top")
}

pub fn Newsroom.advance_in(edit self, id: TestBlockId) {
  block = @block_at(id)
  _ = @advance(id.feed, if block.on_air is some(live) { live.story } else { none })
}

pub fn started_in(block: Block) -> List<Name> {
  var names = block.aired.map(row => row.story)
  if block.on_air is some(live) { names.push(live.story) }
  names
}
