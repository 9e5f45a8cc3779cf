// One feed's version of a bulletin, as its studio and its prompter are sent it. A region's has the
// national segments and its own part of each split. The national version has everything.
import json { Json }
import ./advice { Advice, suggest }
import ./as_run { AsRun }
import ./block_rules
import ./consistency
import ./names { Name, Second, national, share_viewers }
import ./plan { Plan, Priority, Role, Place }
import ./refusal { Refusal }
import ./schedule { BlockId, Slack }
import ./story { Story, WordsPerMinute }
import ./timing

pub data Version is Json { order: Order, stories: Map<Name, Frozen<Story>> }

pub data Order { starts: Moment, presenters: Map<Name, WordsPerMinute>, blocks: List<Block> }

pub type Stage = past | current | future

// All that a client is told of one block.
pub data Block {
  segment: Name,
  feed: Name,
  stage: Stage,
  join: Moment,
  slack: Slack,
  over: Int?,  // none for a past block in which nothing aired
  advice: Advice?,
  aired: List<Aired>,
  on_air: OnAir?,
  waiting: List<Waiting>,
}

pub data Aired { story: Name, presenter: Name, started: Moment, ended: Moment }
pub data OnAir { story: Name, presenter: Name, started: Moment, ends: Moment, line: Size }

// A story that won't air, because it's on standby or its block is past, has no times.
pub data Waiting {
  story: Name,
  presenter: Name,
  role: Role,
  priority: Priority,
  seconds: Size,
  starts: Moment? = none,
  back_time: Moment? = none,
}

pub fn version_of(plan: Plan, as_run: AsRun, feed: Name, now: Second) -> Version {
  claim succeeds == plan.schedule.has_feed(feed)

  // Every feed is given the bulletin's one copy of a story, so no two can differ.
  claim if succeeds {
    every name, story in result.stories { plan.stories.get(name) == story }
  }

  // It's given every story that its viewers have seen, or may see.
  claim if succeeds {
    every place in plan.places {
      if share_viewers(feed, place.block.feed) {
        result.stories.get(place.story) == plan.stories.get(place.story)
      }
    }
  }

  claim if succeeds {
    every airing in as_run.airings {
      if share_viewers(feed, airing.block.feed) {
        result.stories.get(airing.story) == plan.stories.get(airing.story)
      }
    }
  }

  claim if succeeds {
    result.order.starts.seconds() == plan.schedule.starts
      and result.order.presenters == plan.presenters
  }

  // It has each block that its viewers see, and no others, and each is right.
  spec ids = plan.schedule.blocks_seen_by(feed)
  claim if succeeds {
    result.order.blocks.size == ids.size and every i, id in ids {
      block_rules.is_right(result.order.blocks[i], plan, as_run, id, now)
    }
  }

  // A consistent bulletin has each story, presenter and line that's looked up.
  spec is_consistent = consistency.holds(plan, as_run)
  claim before Plan.story(source, name) {
    if is_consistent { source.stories.has(name) }
  }

  claim before Plan.speed_of(source, name) {
    if is_consistent { source.presenters.has(name) }
  }

  claim before Story.seconds_from(story, line, _) {
    if is_consistent { line <= story.script.size }
  }

  if not plan.schedule.has_feed(feed) { fail Refusal.no_feed }

  blocks = plan.schedule.blocks_seen_by(feed).map(id => block_of(plan, as_run, id, now))
  order = Order { starts: moment(plan.schedule.starts), presenters: plan.presenters, blocks }
  Version { order, stories: stories_for(plan, as_run, feed) }
}

// At any one second, two feeds that share a block are sent the same one. So every region has the
// same national blocks, and the national studio sees each region's block just as that region does.
pub proof fn shared_blocks_are_the_same(plan: Plan, as_run: AsRun, a: Name, b: Name, now: Second) {
  claim if version_of(plan, as_run, a, now) returns first {
    if version_of(plan, as_run, b, now) returns second {
      every block in first.order.blocks {
        if share_viewers(b, block.feed) { second.order.blocks.has(block) }
      }
    }
  }
}

fn stories_for(plan: Plan, as_run: AsRun, feed: Name) -> Map<Name, Frozen<Story>> {
  var stories = copy plan.stories
  if feed == national { return stories }

  placed =
    plan.places.filter(place => share_viewers(feed, place.block.feed)).map(place => place.story)
  shown = as_run.airings
    .filter(airing => share_viewers(feed, airing.block.feed))
    .map(airing => airing.story)
  carried = Set.of(placed + shown)
  stories.retain((name, _) => carried.has(name))
  stories
}

fn block_of(plan: Plan, as_run: AsRun, id: BlockId, now: Second) -> Block {
  claim block_rules.is_right(result, plan, as_run, id, now)
  claim if result.stage is not :past {
    result.over
      == timing.free_at(plan, as_run, id, now)
        + block_rules.air_time(result.waiting)
        - result.join.seconds()
  }

  segment = plan.schedule.segments[id.segment]
  var block = Block {
    segment: segment.name,
    feed: id.feed,
    stage: stage_of(as_run, id.segment),
    join: moment(segment.join),
    slack: plan.slack_in(id),
    over: none,
    advice: none,
    aired: [],
    on_air: none,
    waiting: [],
  }

  for airing in as_run.airings {
    // The prover can find this by itself, but takes most of a minute.
    invariant block_rules.shows_how_it_ended(block)

    if airing.block != id { continue }
    story = airing.story
    presenter = airing.presenter
    started = moment(airing.started)
    if airing.ended is some(ended) {
      block.aired.push(Aired { story, presenter, started, ended: moment(ended) })
      block.over = ended - segment.join
    } else {
      ends = moment(timing.expected_end(plan, airing, now))
      block.on_air = OnAir { story, presenter, started, ends, line: airing.line }
    }
  }

  forecast = timing.time_block(plan, as_run, id, now)
  is_past = block.stage is :past
  if not is_past {
    block.over = forecast.over
    block.advice = suggest(plan, as_run, id, forecast)
  }

  block.waiting = forecast.places.map(timed => waiting_row(timed, forecast.over, is_past))
  prove every i in 0..=block.waiting.size {
    timing.due_at(forecast.places, i, segment.join) + block_rules.air_time(block.waiting[i..])
      == segment.join
  } by {
    back_times_add_up(forecast.places, block.waiting, i, segment.join)
  }

  block
}

proof fn back_times_add_up(places: [timing.TimedPlace], rows: [Waiting], from: Int, join: Int) {
  require rows.size == places.size and 0 <= from <= places.size
  require every i, timed in places {
    timing.ends_on_time(places, i, join)
      and rows[i].role == timed.place.role
      and rows[i].seconds == timed.seconds
  }

  claim timing.due_at(places, from, join) + block_rules.air_time(rows[from..]) == join
  decreases places.size - from

  if from < places.size { back_times_add_up(places, rows, from + 1, join) }
}

fn stage_of(as_run: AsRun, segment: Size) -> Stage {
  if as_run.is_past(segment) {
    :past
  } else if as_run.segment() == segment {
    :current
  } else {
    :future
  }
}

fn waiting_row(timed: timing.TimedPlace, over: Int, is_past: Bool) -> Waiting {
  place = timed.place
  row = Waiting {
    story: place.story,
    presenter: place.presenter,
    role: place.role,
    priority: place.priority,
    seconds: timed.seconds,
  }

  if is_past or place.role is :standby { return row }
  Waiting { ..row, starts: moment(timed.back_time + over), back_time: moment(timed.back_time) }
}

fn moment(second: Int) -> Moment { Moment.from_seconds(second) }

// ## Priority and slack don't move anything

// Two plans that differ only in priorities and slack give a block the same times.
pub proof fn times_are_the_same(a: Plan, b: Plan, as_run: AsRun, id: BlockId, now: Second) {
  require identical(a.stories, b.stories) and identical(a.presenters, b.presenters)
  require a.schedule.starts == b.schedule.starts
  require a.schedule.segments.size == b.schedule.segments.size
  require every i, segment in a.schedule.segments { segment.join == b.schedule.segments[i].join }
  require differ_only_in_priority(a.places, b.places)

  claim if block_of(a, as_run, id, now) returns first {
    if block_of(b, as_run, id, now) returns second {
      first.join.seconds() == second.join.seconds()
        and first.over == second.over
        and first.waiting.size == second.waiting.size
        and every i, row in first.waiting {
          row.back_time?.seconds() == second.waiting[i].back_time?.seconds()
        }
    }
  }

  blocks_differ_only_in_priority(a.places, b.places, id)
  if block_of(a, as_run, id, now) returns first {
    if block_of(b, as_run, id, now) returns second {
      prove first.waiting.size == second.waiting.size
      prove every i, row in first.waiting { row.role == second.waiting[i].role }
      prove every i, row in first.waiting { row.seconds == second.waiting[i].seconds }
      prove every i in 0..=first.waiting.size {
        block_rules.air_time(first.waiting[i..]) == block_rules.air_time(second.waiting[i..])
      }
    }
  }
}

spec fn differ_only_in_priority(a: [Place], b: [Place]) -> Bool {
  a.size == b.size and every i, place in a { b[i] == Place { ..place, priority: b[i].priority } }
}

proof fn blocks_differ_only_in_priority(a: [Place], b: [Place], id: BlockId) {
  require differ_only_in_priority(a, b)
  claim differ_only_in_priority(
    a.filter(place => place.block == id),
    b.filter(place => place.block == id),
  )

  if not a.is_empty() {
    blocks_differ_only_in_priority(a[..a.size - 1], b[..b.size - 1], id)
  }
}
