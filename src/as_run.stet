// The record of a bulletin's broadcast: what has aired, what's on air, and where each prompter is.
import server/store
import ./names { Name, Second }
import ./schedule { BlockId }

// A prompter that's back on its furthest line this soon was only nudged, and the story ran on.
const max_nudge_seconds = 5

// When a prompter was last on its furthest line.
pub data Stay { started: Second, ended: Second }

// One feed's broadcast of one story. Lines count from 0.
pub data Airing {
  block: BlockId,
  story: Name,
  presenter: Name,
  started: Second,
  ended: Second?,  // none while it's on air
  line: Size,      // where the prompter is
  line_started: Second,
  furthest_line: Size,          // Scrolling back doesn't unsay a line.
  furthest_stay: Stay? = none,  // none while the prompter is still there
} where line <= furthest_line

pub Airing is store.Row { block as "lane" }

pub fn Airing.is_on_air(self) -> Bool { @ended is none }

pub type AsRun {
  pub readonly segments_begun: Size = 0,
  pub readonly is_finished: Bool = false,
  pub readonly airings: List<Airing> = [],  // in the order that they started
}
  claim every method { keeps_history(old self, self) }

pub AsRun is store.Row

// The record only grows, an airing that has ended never changes, and nothing follows the finish.
pub fn keeps_history(before: AsRun, after: AsRun) -> Bool {
  before.segments_begun <= after.segments_begun
    and before.airings.size <= after.airings.size
    and (not before.is_finished or stays_finished(before, after))
    and every i, airing in before.airings { continues(airing, after.airings[i]) }
}

fn stays_finished(before: AsRun, after: AsRun) -> Bool {
  after.is_finished
    and after.segments_begun == before.segments_begun
    and after.airings.size == before.airings.size
}

fn continues(before: Airing, after: Airing) -> Bool {
  if before.ended is not none { return after == before }
  after.block == before.block
    and after.story == before.story
    and after.presenter == before.presenter
    and after.started == before.started
    and after.furthest_line >= before.furthest_line
}

pub fn AsRun.new() -> AsRun { AsRun {} }

// The segment that's on air.
pub fn AsRun.segment(self) -> Size? {
  if @is_finished { none } else { Size.of(@segments_begun - 1) }
}

pub fn AsRun.is_past(self, segment: Size) -> Bool { @is_finished or segment < @segments_begun - 1 }

pub fn AsRun.on_air(self, feed: Name) -> read Airing? {
  @airings.first_where(airing => airing.is_on_air() and airing.block.feed == feed)
}

// ## Changes

pub fn AsRun.begin_next_segment(edit self, now: Second) {
  proved require not @is_finished
  claim @segments_begun == old @segments_begun + 1
  claim every airing in @airings { not airing.is_on_air() }

  @airings = @airings.map(airing => ended_by(airing, now))
  @segments_begun += 1
}

pub fn AsRun.finish(edit self, now: Second) {
  @airings = @airings.map(airing => ended_by(airing, now))
  @is_finished = true
}

fn ended_by(airing: Airing, now: Second) -> Airing {
  Airing { ..airing, ended: airing.ended else now }
}

pub fn AsRun.start_story(edit self, block: BlockId, story: Name, presenter: Name, now: Second) {
  proved require not @is_finished

  @airings.push(Airing {
    block,
    story,
    presenter,
    started: now,
    ended: none,
    line: 0,
    line_started: now,
    furthest_line: 0,
  })
}

pub fn AsRun.end_story(edit self, feed: Name, now: Second) {
  at = @find_on_air(feed) else return
  @airings[at].ended = now
}

pub fn AsRun.scroll(edit self, feed: Name, line: Size, now: Second) {
  at = @find_on_air(feed) else panic("the caller checked what's on air")
  airing = @airings[at]

  // A repeated request mustn't restart the line's clock.
  if line == airing.line { return }
  stay = if airing.line == airing.furthest_line {
    Stay { started: airing.line_started, ended: now }
  } else {
    airing.furthest_stay
  }

  line_started = match stay {
    some(last) if line == airing.furthest_line and now - last.ended <= max_nudge_seconds =>
      last.started
    else => now
  }

  furthest_line = max(line, airing.furthest_line)
  furthest_stay = if line < furthest_line { stay } else { none }
  @airings[at] = Airing { ..airing, line, line_started, furthest_line, furthest_stay }
}

fn AsRun.find_on_air(self, feed: Name) -> Size? {
  @airings.find_where(airing => airing.is_on_air() and airing.block.feed == feed)
}
