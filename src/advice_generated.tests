// Compares advice with the models in advice_model.tests, on generated blocks and bulletins.
import json
import ./advice_model {
  after_advice, allowed_outcomes, barred_in, broken_promises, changed_rows, check_advice_is_best,
  highest_dropped, misses, parts_an_introduction,
}
import ./advice_setup { advice_in, over_in, with_lead }
import ./names { Name }
import ./newsroom { Newsroom, TestBlockId }
import ./plan { Priority, Role }
import ./schedule { Slack }

// ## Any block

type Tens = Int where 0 <= it <= 9
type FewRows = List<(Tens, Role, Tens)> where it.size <= 5

// Each row is a story's length in units, its role, and the row that it introduces if there's such
// another. They follow a lead of a minute.
fn with_rows(rows: FewRows, unit: Int = 10) -> Newsroom {
  var room = with_lead(60)
  for at in 0..rows.size { expect room.write("story-{at}") == "ok" }
  for at, (units, role, report) in rows {
    report_name = "story-{report}"
    introduces = if report < rows.size and report != at { report_name[..] } else { none }
    room.add_clip("nsw", "states", "story-{at}", units * unit, role.name, introduces)
  }

  room
}

fn over_after_advice(room: Newsroom) -> Int {
  room.block("nsw", "states").advice?.leaves else over_in(room)
}

test "advice is the least over, then breaks the fewest promises, and then is the least under" (
  rows: FewRows,
) {
  room = with_rows(rows)
  choices: List<Newsroom> = if over_in(room) == 0 { [copy room] } else { allowed_outcomes(room) }
  best = choices.map(outcome => misses(outcome)).min()
  expect misses(after_advice(room)) == best
  expect (room.block("nsw", "states").advice is none) == (misses(room) == best)
}

test "a block that's exactly on time gets no advice, even if a promised report would fit" {
  room = with_rows([(0, :standby, 0), (5, :optional, 0), (7, :optional, 3), (0, :standby, 3)])
  expect misses(room) == (0, 1, 0) and advice_in(room) == "none"
}

test "advice makes the join if anything could, however early the segment began" (rows: FewRows) {
  var room = with_rows(rows, unit: 400)
  room.wait(-each(0, 1, 2, 3) * 3_600)
  room.begin_split()
  if allowed_outcomes(room).any(outcome => over_in(outcome) <= 0) {
    expect over_after_advice(room) <= 0
  }
}

fn Newsroom.prioritize_rows(edit self, rows: FewRows, priorities: [Priority; 5]) {
  for at in 0..rows.size { @prioritize([("story-{at}", priorities[at])]) }
}

type SmallSlack = Int where 0 <= it <= 70

test "no choice that ACCEPT takes does better by the seven steps" (
  rows: FewRows,
  priorities: [Priority; 5],
  slack: SmallSlack,
  lead: Tens,
) {
  var room = with_rows(rows)
  expect room.write("lead", clip: lead * 20) == "ok"
  room.prioritize_rows(rows, priorities)
  expect room.set_slack("nsw", "states", slack) == "ok"
  check_advice_is_best(room, :nsw)
}

test "no important story is lost for nothing, however early the segment began" (
  rows: FewRows,
  priorities: [Priority; 5],
  slack: Slack,
) {
  var room = with_rows(rows, unit: 400)
  room.prioritize_rows(rows, priorities)
  expect room.set_slack("nsw", "states", slack) == "ok"
  room.wait(-each(0, 1, 2, 3) * 3_600)
  room.begin_split()

  if -slack <= over_in(room) <= 0 { expect advice_in(room) == "none" }
  advised = after_advice(room)
  for outcome in allowed_outcomes(room).filter(outcome => over_in(outcome) <= 0) {
    expect over_in(advised) <= 0
    expect highest_dropped(room, advised) <= max(highest_dropped(room, outcome), 1)
  }
}

test "ACCEPT adds nothing that parts an introduction, and any other plain story" (rows: FewRows) {
  var room = with_rows(rows)
  room.begin_split()
  for _ in 0..each(0, 1, 2) {
    on_air = room.block("nsw", "states").on_air else break
    expect room.advance("nsw", on_air.story) == "ok"
  }

  barred = barred_in(room)
  stories = room.plan().stories
  outcomes = allowed_outcomes(room).map(outcome => outcome.block("nsw", "states"))
  for at, row in room.block("nsw", "states").waiting {
    if row.role is not :standby { continue }
    can_be_added = outcomes.any(block => block.waiting[at].role is :optional)
    is_plain = stories[row.story].introduces is none
      and not stories.any((_, other) => other.introduces == row.story)
    if barred.has(row.story) { expect not can_be_added } else if is_plain { expect can_be_added }
  }
}

// The sets of stories that ACCEPT would add along with this one.
fn ways_to_add(room: Newsroom, story: Name) -> Set<List<Name>> {
  added = allowed_outcomes(room)
    .map(outcome => changed_rows(room, outcome, :standby).map(row => row.story))
  Set.of(added.filter(stories => stories.has(story)))
}

test "a promised report is added as if its introductions were required" (rows: FewRows) {
  room = with_rows(rows)
  for report in broken_promises(room) {
    var as_required = copy room
    for row in room.block_at(:nsw).waiting {
      if row.role is :optional and room.plan().story(row.story).introduces == report {
        body = json.object().put("feed", "nsw").put("story", row.story).put("role", "required")
        expect as_required.produce("SET", body.finish()) == "ok"
      }
    }

    expect ways_to_add(room, report) == ways_to_add(as_required, report)
  }
}

// ## Any bulletin

// There are two reports, each with introductions, and two plain stories.
table Slug | report: Str? {
  intro    | "flood"
  flood    | none
  koala    | none
  tease    | "flood"
  promo    | "sport"
  sport    | none
  fete     | none
}

type Placements = [(TestBlockId, Slug, Role); 10]
type Cue = begin | advance(TestBlockId)
type FewCues = List<Cue> where it.size <= 8

// A placement that would repeat a story is refused, which leaves some stories out.
fn with_placements(placements: Placements) -> Newsroom {
  var room = Newsroom()
  for report in ["flood", "sport"] { expect room.write(report) == "ok" }
  for slug in Slug.all {
    expect room.write(slug.name, clip: 10, introduces: slug.report) == "ok"
  }

  for (id, slug, role) in placements {
    expect room.place(id.feed, id.segment, slug.name, role.name) is "ok" | "repeated"
  }

  room
}

fn Newsroom.give(edit self, cue: Cue) {
  match cue {
    :begin => @begin_next()
    :advance(id) => @advance_in(id)
  }
}

// Tries a spare story on standby at each position in the block.
fn check_spare_story(room: Newsroom, id: TestBlockId) {
  block = room.block_at(id)
  if block.stage is :past { return }
  for at in 0..=block.waiting.size {
    var body = json.object().put("feed", id.feed).put("segment", id.segment)
    body = body.put("story", "spare").put("presenter", "ann").put("role", "standby")
    if block.waiting.get(at) is some(next) { body = body.put("before", next.story) }
    var changed = copy room
    expect changed.produce("PLACE", body.finish()) == "ok"
    parts = ["nsw", "vic"].any(feed => parts_an_introduction(changed.version(Name(feed)), "spare"))
    reply = changed.accept(id.feed, id.segment, [], ["spare"])
    expect reply == if parts { "unsafe" } else { "ok" }
  }
}

test "a plain story can be added anywhere, unless it would part an introduction for some viewers" (
  placements: Placements,
  cues: FewCues,
) {
  var room = with_placements(placements)
  expect room.write("spare") == "ok"
  for cue in cues { room.give(cue) }
  for id in TestBlockId.all { check_spare_story(room, id) }
}

test "advice follows the seven steps, wherever its reports were introduced" (
  placements: Placements,
  cues: FewCues,
  lengths: [Tens; 7],
) {
  var room = with_placements(placements)
  for at, slug in Slug.all {
    expect room.write(slug.name, clip: lengths[at] * 15, introduces: slug.report) == "ok"
  }

  for cue in cues { room.give(cue) }
  for id in TestBlockId.all { check_advice_is_best(room, id) }
}
