// Slow, plain models of advice, written from NOTES.md. They share no code with what they check.
import ./names { Name }
import ./advice_setup { over_in }
import ./newsroom { Newsroom, TestBlockId, started_in }
import ./plan { Role }
import ./version { Version, Waiting }

// ## The choices

// The block after each choice that ACCEPT takes, including no change.
pub fn allowed_outcomes(room: Newsroom, id: TestBlockId = :nsw) -> List<Newsroom> {
  rows = room.block_at(id).waiting.filter(row => row.role is not :required)
  var outcomes = List<Newsroom>()
  for bits in 0..(1 << rows.size) {
    var drop = List<Text>(), add = List<Text>()
    for at, row in rows {
      if ((bits >> at) & 1) == 0 { continue }
      if row.role is :standby { add.push(row.story) } else { drop.push(row.story) }
    }

    var changed = copy room
    if changed.accept(id.feed, id.segment, drop, add) == "ok" { outcomes.push(changed) }
  }

  outcomes
}

pub fn after_advice(room: Newsroom, id: TestBlockId = :nsw) -> Newsroom {
  var changed = copy room
  advice = room.block_at(id).advice else return changed
  (drop, add) = (advice.drop.map(name => Text(name)), advice.add.map(name => Text(name)))
  expect changed.accept(id.feed, id.segment, drop, add) == "ok"
    and over_in(changed, id) == advice.leaves
  changed
}

// The stories that went from one role to another.
pub fn changed_rows(
  before: Newsroom,
  after: Newsroom,
  from: Role,
  id: TestBlockId = :nsw,
) -> List<Waiting> {
  later = after.block_at(id).waiting
  before.block_at(id).waiting.filter(row => {
    row.role == from and later.any(other => other.story == row.story and other.role != from)
  })
}

// ## How good a choice is

// The block's standby reports that some of its viewers will have seen introduced by their turn.
pub fn broken_promises(room: Newsroom, id: TestBlockId = :nsw) -> Set<Name> {
  stories = room.plan().stories
  var broken = Set<Name>()
  for region in ["nsw", "vic"] {
    var introduced = Set<Name>()
    for block in room.version(Name(region)).order.blocks {
      is_named = block.feed == id.feed and block.segment == id.segment
      introduced.extend(started_in(block).filter_map(story => stories[story].introduces))
      for row in block.waiting {
        if stories[row.story].introduces is some(report) {
          if row.starts is not none { introduced.add(report) }
        } else if is_named and row.role is :standby and introduced.has(row.story) {
          broken.add(row.story)
        }
      }
    }
  }

  broken
}

// The seconds over, the broken promises and the seconds under.
pub fn misses(room: Newsroom) -> (Int, Int, Int) {
  (max(over_in(room), 0), broken_promises(room).size, -over_in(room))
}

pub fn highest_dropped(before: Newsroom, after: Newsroom) -> Int {
  changed_rows(before, after, :optional).map(row => Int(row.priority)).max() else 0
}

// The priority of each of these stories, where a report and its introductions count as one.
fn priorities_of(room: Newsroom, rows: [Waiting]) -> List<Int> {
  stories = room.plan().stories
  reports = Set.of(rows.map(row => stories[row.story].introduces else row.story))
  reports.map(report => {
    together = rows.filter(row => (stories[row.story].introduces else row.story) == report)
    Int(together.map(row => row.priority).max() else panic("it has a story"))
  })
}

// A choice's marks at each step of advice, in order. Lower is better.
fn marks(before: Newsroom, after: Newsroom, id: TestBlockId) -> List<Int> {
  over = over_in(after, id)
  slack = after.block_at(id).slack
  dropped = priorities_of(before, changed_rows(before, after, :optional, id))
  added = priorities_of(before, changed_rows(before, after, :standby, id))
  [max(over, 0)]
    + [5, 4, 3, 2].map(priority => dropped.count(other => other == priority))
    + [broken_promises(after, id).size]
    + [if over < -slack { -over } else { 0 }, dropped.size + added.size]
    + [5, 4, 3, 2].map(priority => -added.count(other => other == priority))
    + [-over]
}

pub fn check_advice_is_best(room: Newsroom, id: TestBlockId) {
  block = room.block_at(id)
  if block.stage is :past or -block.slack <= over_in(room, id) <= 0 {
    expect block.advice is none
  } else {
    best = allowed_outcomes(room, id).map(outcome => marks(room, outcome, id)).min()
    expect marks(room, after_advice(room, id), id) == best
  }
}

// ## What would part an introduction from its report

// The standby stories that lie between an introduction and its report with nothing else to air.
pub fn barred_in(room: Newsroom) -> List<Name> {
  block = room.block("nsw", "states")
  stories = room.plan().stories
  var order = block.waiting.map(row => (row.story, row.role))
  if started_in(block).last() is some(story) { order.insert(0, (story, :required)) }

  var barred = List<Name>()
  for from, (introduction, _) in order {
    for to in from + 1..order.size {
      report = order[to].0
      between = order[from + 1..to]
      if stories[introduction].introduces != report { continue }
      if between.any(((_, role)) => role is not :standby) { continue }
      for (story, _) in between {
        if stories[story].introduces != report { barred.push(story) }
      }
    }
  }

  barred
}

data Showing { segment: Name, story: Name, is_standby: Bool = false }

// The last story that a region's viewers saw, and then all that they still may.
fn showings_in(version: Version) -> List<Showing> {
  var showings = List<Showing>()
  for block in version.order.blocks {
    segment = block.segment
    if started_in(block).last() is some(story) { showings = [Showing { segment, story }] }
    if block.stage is :past { continue }
    for row in block.waiting {
      showings.push(Showing { segment, story: row.story, is_standby: row.role is :standby })
    }
  }

  showings
}

pub fn parts_an_introduction(version: Version, story: Str) -> Bool {
  showings = showings_in(version)
  at = showings.find_where(showing => showing.story == story) else return false
  for from, introduction in showings[..at] {
    for to in at + 1..showings.size {
      report = showings[to]
      if version.stories[introduction.story].introduces != report.story { continue }
      if introduction.is_standby and introduction.segment != report.segment { continue }
      if showings[from + 1..to].all(showing => showing.is_standby) { return true }
    }
  }

  false
}
