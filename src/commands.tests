// Runs random commands on a small bulletin, and checks the rules in NOTES.md after each one. The
// checks look only at the versions that clients are sent.
import json
import ./advice_model { broken_promises }
import ./newsroom { Newsroom, TestBlockId, started_in }
import ./plan { Priority, Role }
import ./schedule { Slack }
import ./version { Block, Version }

type Slug = a | b | c | d | e | f
type Word = a | d | one | two | revision  // Each can be in a title or a script.
type Few = Int where 0 <= it <= 3

type ProducerStep =
  | rewrite(Slug, kept_lines: Few, new_lines: Few)
  | link(Slug, report: Slug?, clip: Few)
  | correct(from: Word, to: Word)
  | discard(Slug)
  | place(TestBlockId, Slug, Role)
  | move(TestBlockId, Slug, before: Slug?)
  | set(TestBlockId, Slug, Role)
  | prioritize(TestBlockId, Slug, Priority)
  | slack(TestBlockId, Slack)
  | remove(TestBlockId, Slug)
  | accept_advice(TestBlockId)

type Step =
  | produce(ProducerStep)
  | begin
  | advance(TestBlockId)
  | scroll(TestBlockId, Few)
  | wait(u8)
  | finish

fn small_bulletin() -> Newsroom {
  var room = Newsroom()
  for slug in Slug.all {
    expect room.write(slug.name, ["one", "two"], clip: 60) == "ok"
  }

  expect room.write("b", ["one", "two"], introduces: "c") == "ok"
  expect room.place("national", "top", "a") == "ok"
  for feed in ["nsw", "vic"] {
    for (story, role) in [
      ("d", "required"),
      ("b", "optional"),
      ("c", "optional"),
      ("e", "standby"),
    ] {
      expect room.place(feed, "states", story, role) == "ok"
    }
  }

  room
}

fn Newsroom.take_step(edit self, step: Step) {
  match step {
    :produce(change) => _ = @make_edit(change)
    :begin => @begin_next()
    :advance(id) => @advance_in(id)
    :scroll(id, line) => _ = @scroll(id.feed, @block_at(id).on_air?.story else "a", line)
    :wait(seconds) => @wait(seconds)
    :finish => _ = @finish()
  }
}

fn fields(id: TestBlockId, slug: Slug) -> json.Writer {
  json.object().put("feed", id.feed).put("story", slug.name)
}

fn Newsroom.make_edit(edit self, change: ProducerStep) -> Text {
  match change {
    :rewrite(slug, kept_lines, new_lines) => {
      story = @plan().stories.get(slug.name) else return @write(slug.name)
      var script = List<Text>()
      for line in story.script.first_items(kept_lines) { script.push(line) }
      for _ in 0..new_lines { script.push("revision {story.revision}") }
      report = if story.introduces is some(name) { name[..] } else { none }
      @write(slug.name, script, story.clip_seconds, report)
    }
    :link(slug, report, clip) => @write(slug.name, ["one", "two"], clip * 30, report?.name)
    :correct(from, to) => {
      // Whatever has aired, it isn't refused.
      reply = @correct(from.name, to.name)
      expect if from == to { reply == "malformed" } else { reply.starts_with("[") }
      reply
    }
    :discard(slug) => @produce("DISCARD", json.object().put("story", slug.name).finish())
    :place(id, slug, role) => @place(id.feed, id.segment, slug.name, role.name)
    :move(id, slug, before) => {
      var body = fields(id, slug).put("segment", id.segment)
      if before is some(next) { body = body.put("before", next.name) }
      @produce("MOVE", body.finish())
    }
    :set(id, slug, role) => @produce("SET", fields(id, slug).put("role", role.name).finish())
    :prioritize(id, slug, priority) => @set_priority(id.feed, slug.name, priority)
    :slack(id, seconds) => @set_slack(id.feed, id.segment, seconds)
    :remove(id, slug) => @produce("REMOVE", fields(id, slug).finish())
    :accept_advice(id) => @accept_advice(id)
  }
}

fn Newsroom.accept_advice(edit self, id: TestBlockId) -> Text {
  block = @block_at(id)
  advice = block.advice else return "none"
  stranded = ["nsw", "vic"].map(feed => stranded_in(@version(Name(feed))))
  broken = broken_promises(self, id)
  expect block.waiting.all(row => row.role is :optional or not advice.drop.has(row.story))

  expect @accept(
    id.feed,
    id.segment,
    advice.drop.map(name => Text(name)),
    advice.add.map(name => Text(name)),
  ) == "ok"
  expect @block_at(id).over == advice.leaves
  over = block.over else panic("it's timed")
  still_broken = broken_promises(self, id)
  expect broken.has_all(still_broken)
  if over > 0 {
    expect advice.leaves < over or (advice.leaves == over and still_broken != broken)
  } else {
    expect advice.leaves <= 0 and (over < advice.leaves or still_broken != broken)
  }

  for i, feed in ["nsw", "vic"] {
    expect stranded[i].has_all(stranded_in(@version(Name(feed))))
  }

  "ok"
}

// The introductions that this region's viewers get with no report to follow.
fn stranded_in(version: Version) -> Set<Name> {
  seen = version.order.blocks.flat_map(block => {
    started_in(block) + block.waiting.filter(row => row.starts is not none).map(row => row.story)
  })

  var stranded = Set<Name>()
  for at, name in seen {
    report = version.stories[name].introduces else continue
    if not seen[at..].has(report) { stranded.add(name) }
  }

  stranded
}

fn check_version(version: Version, whole: Version) {
  names =
    version.order.blocks.flat_map(block => started_in(block) + block.waiting.map(row => row.story))
  expect Set.of(names).size == names.size and names.size == version.stories.size
  for name in names { expect version.stories[name] == whole.stories[name] }

  for block in version.order.blocks {
    expect whole.order.blocks.has(block)
    expect block.on_air is none or block.stage is :current
    if block.over is some(over) and -block.slack <= over <= 0 { expect block.advice is none }
    var due = block.join
    for row in block.waiting.reversed() {
      back_time = row.back_time else continue
      expect back_time + Duration.from_seconds(row.seconds) == due
      expect row.starts == back_time + Duration.from_seconds(block.over else panic("it's timed"))
      due = back_time
    }
  }
}

fn check_edit(before: Version, after: Version) {
  for i, block in before.order.blocks {
    later = after.order.blocks[i]
    expect later.aired == block.aired
    for row in block.aired { expect after.stories[row.story] == before.stories[row.story] }

    expect later.on_air?.story == block.on_air?.story and later.on_air?.line == block.on_air?.line
    live = block.on_air else continue
    expect after.stories[live.story].script.first_items(live.line + 1)
      == before.stories[live.story].script.first_items(live.line + 1)
  }
}

fn check_times_are_kept(before: Version, after: Version) {
  for i, block in before.order.blocks {
    later = after.order.blocks[i]
    expect later.join == block.join and later.over == block.over
    expect later.waiting.map(row => row.back_time) == block.waiting.map(row => row.back_time)
  }
}

test "the rules hold whatever producers, directors and prompters do" (
  segments_begun: Few,
  steps: List<Step>,
) {
  var room = small_bulletin()
  for _ in 0..segments_begun {
    room.take_step(:begin)
    room.wait(120)
  }

  for step in steps {
    before = room.version("national")
    room.take_step(step)
    after = room.version("national")
    if step is :produce(_) { check_edit(before, after) }
    if step is :produce(:prioritize(_, _, _) | :slack(_, _)) { check_times_are_kept(before, after) }
    check_version(room.version("nsw"), after)
    check_version(room.version("vic"), after)
  }
}
