// One feed's version of a bulletin, as its studio and its prompter are sent it. A region's has the
// national segments and its own part of each split. The national version has everything.
import json { Json }
import ./advice { Advice, suggest }
import ./as_run { AsRun }
import ./block_rules
import ./consistency
import ./names { Name, Second, national, share_viewers }
import ./plan { Plan, Priority, Role, Slot }
import ./refusal { Refusal }
import ./schedule { Lane, Slack }
import ./story { Story, WordsPerMinute }
import ./timing

pub data Version is Json { order: Order, stories: Map<Name, Frozen<Story>> }

pub data Order { starts: Moment, presenters: Map<Name, WordsPerMinute>, blocks: List<Block> }

pub type Stage = past | current | future

// One feed's part of one segment.
pub data Block {
  segment: Name,
  feed: Name,
  stage: Stage,
  join: Moment,
  slack: Slack,
  over: Int?,  // none for a past block in which nothing aired
  advice: Advice?,
  aired: List<Aired>,
  on_air: OnAir?,
  waiting: List<Waiting>,
}

pub data Aired { story: Name, presenter: Name, started: Moment, ended: Moment }
pub data OnAir { story: Name, presenter: Name, started: Moment, ends: Moment, line: Size }

// A story that won't air, because it's on standby or its block is past, has no times.
pub data Waiting {
  story: Name,
  presenter: Name,
  role: Role,
  priority: Priority,
  seconds: Size,
  starts: Moment? = none,
  back_time: Moment? = none,
}

pub fn version_of(plan: Plan, as_run: AsRun, feed: Name, now: Second) -> Version {
  claim succeeds == plan.schedule.has_feed(feed)

  // Every feed is given the bulletin's one copy of a story, so no two can differ.
  claim if succeeds {
    every name, story in result.stories { plan.stories.get(name) == story }
  }

  // It's given every story that its viewers have seen, or may see.
  claim if succeeds {
    every slot in plan.slots {
      if share_viewers(feed, slot.lane.feed) {
        result.stories.get(slot.story) == plan.stories.get(slot.story)
      }
    }
  }

  claim if succeeds {
    every airing in as_run.airings {
      if share_viewers(feed, airing.lane.feed) {
        result.stories.get(airing.story) == plan.stories.get(airing.story)
      }
    }
  }

  claim if succeeds {
    result.order.starts.seconds() == plan.schedule.starts
      and result.order.presenters == plan.presenters
  }

  // It has the right block for each lane that its viewers see, and no others.
  spec lanes = plan.schedule.lanes_seen_by(feed)
  claim if succeeds {
    result.order.blocks.size == lanes.size and every i, lane in lanes {
      block_rules.is_right(result.order.blocks[i], plan, as_run, lane, now)
    }
  }

  // A consistent bulletin has each story, presenter and line that's looked up.
  spec is_consistent = consistency.holds(plan, as_run)
  claim before Plan.story(source, name) {
    if is_consistent { source.stories.has(name) }
  }

  claim before Plan.speed_of(source, name) {
    if is_consistent { source.presenters.has(name) }
  }

  claim before Story.seconds_from(story, line, _) {
    if is_consistent { line <= story.script.size }
  }

  if not plan.schedule.has_feed(feed) { fail Refusal.no_feed }

  blocks = plan.schedule.lanes_seen_by(feed).map(lane => block_of(plan, as_run, lane, now))
  order = Order { starts: moment(plan.schedule.starts), presenters: plan.presenters, blocks }
  Version { order, stories: stories_for(plan, as_run, feed) }
}

// At any one second, two feeds that share a block are sent the same one. So every region has the
// same national blocks, and the national studio sees each region's block just as that region does.
pub proof fn shared_blocks_are_the_same(plan: Plan, as_run: AsRun, a: Name, b: Name, now: Second) {
  claim if version_of(plan, as_run, a, now) returns first {
    if version_of(plan, as_run, b, now) returns second {
      every block in first.order.blocks {
        if share_viewers(b, block.feed) { second.order.blocks.has(block) }
      }
    }
  }
}

fn stories_for(plan: Plan, as_run: AsRun, feed: Name) -> Map<Name, Frozen<Story>> {
  var stories = copy plan.stories
  if feed == national { return stories }

  placed = plan.slots.filter(slot => share_viewers(feed, slot.lane.feed)).map(slot => slot.story)
  shown = as_run.airings
    .filter(airing => share_viewers(feed, airing.lane.feed))
    .map(airing => airing.story)
  carried = Set.of(placed + shown)
  stories.retain((name, _) => carried.has(name))
  stories
}

fn block_of(plan: Plan, as_run: AsRun, lane: Lane, now: Second) -> Block {
  claim block_rules.is_right(result, plan, as_run, lane, now)
  claim if result.stage is not :past {
    result.over
      == timing.free_at(plan, as_run, lane, now)
        + block_rules.air_time(result.waiting)
        - result.join.seconds()
  }

  segment = plan.schedule.segments[lane.segment]
  var block = Block {
    segment: segment.name,
    feed: lane.feed,
    stage: stage_of(as_run, lane.segment),
    join: moment(segment.join),
    slack: plan.slack_in(lane),
    over: none,
    advice: none,
    aired: [],
    on_air: none,
    waiting: [],
  }

  for airing in as_run.airings {
    // The prover can find this by itself, but takes most of a minute.
    invariant block_rules.shows_how_it_ended(block)

    if airing.lane != lane { continue }
    story = airing.story
    presenter = airing.presenter
    started = moment(airing.started)
    if airing.ended is some(ended) {
      block.aired.push(Aired { story, presenter, started, ended: moment(ended) })
      block.over = ended - segment.join
    } else {
      ends = moment(timing.expected_end(plan, airing, now))
      block.on_air = OnAir { story, presenter, started, ends, line: airing.line }
    }
  }

  forecast = timing.time_lane(plan, as_run, lane, now)
  is_past = block.stage is :past
  if not is_past {
    block.over = forecast.over
    block.advice = suggest(plan, as_run, lane, forecast)
  }

  block.waiting = forecast.slots.map(timed => waiting_row(timed, forecast.over, is_past))
  prove every i in 0..=block.waiting.size {
    timing.due_at(forecast.slots, i, segment.join) + block_rules.air_time(block.waiting[i..])
      == segment.join
  } by {
    back_times_add_up(forecast.slots, block.waiting, i, segment.join)
  }

  block
}

proof fn back_times_add_up(slots: [timing.TimedSlot], rows: [Waiting], from: Int, join: Int) {
  require rows.size == slots.size and 0 <= from <= slots.size
  require every i, timed in slots {
    timing.ends_on_time(slots, i, join)
      and rows[i].role == timed.slot.role
      and rows[i].seconds == timed.seconds
  }

  claim timing.due_at(slots, from, join) + block_rules.air_time(rows[from..]) == join
  decreases slots.size - from

  if from < slots.size { back_times_add_up(slots, rows, from + 1, join) }
}

fn stage_of(as_run: AsRun, segment: Size) -> Stage {
  if as_run.is_past(segment) {
    :past
  } else if as_run.segment() == segment {
    :current
  } else {
    :future
  }
}

fn waiting_row(timed: timing.TimedSlot, over: Int, is_past: Bool) -> Waiting {
  slot = timed.slot
  row = Waiting {
    story: slot.story,
    presenter: slot.presenter,
    role: slot.role,
    priority: slot.priority,
    seconds: timed.seconds,
  }

  if is_past or slot.role is :standby { return row }
  Waiting { ..row, starts: moment(timed.back_time + over), back_time: moment(timed.back_time) }
}

fn moment(second: Int) -> Moment { Moment.from_seconds(second) }

// ## Priority and slack don't move anything

// Two plans that differ only in priorities and slack give a block the same times.
pub proof fn times_are_the_same(a: Plan, b: Plan, as_run: AsRun, lane: Lane, now: Second) {
  require identical(a.stories, b.stories) and identical(a.presenters, b.presenters)
  require a.schedule.starts == b.schedule.starts
  require a.schedule.segments.size == b.schedule.segments.size
  require every i, segment in a.schedule.segments { segment.join == b.schedule.segments[i].join }
  require differ_only_in_priority(a.slots, b.slots)

  claim if block_of(a, as_run, lane, now) returns first {
    if block_of(b, as_run, lane, now) returns second {
      first.join.seconds() == second.join.seconds()
        and first.over == second.over
        and first.waiting.size == second.waiting.size
        and every i, row in first.waiting {
          row.back_time?.seconds() == second.waiting[i].back_time?.seconds()
        }
    }
  }

  lanes_differ_only_in_priority(a.slots, b.slots, lane)
  if block_of(a, as_run, lane, now) returns first {
    if block_of(b, as_run, lane, now) returns second {
      prove first.waiting.size == second.waiting.size
      prove every i, row in first.waiting { row.role == second.waiting[i].role }
      prove every i, row in first.waiting { row.seconds == second.waiting[i].seconds }
      prove every i in 0..=first.waiting.size {
        block_rules.air_time(first.waiting[i..]) == block_rules.air_time(second.waiting[i..])
      }
    }
  }
}

spec fn differ_only_in_priority(a: [Slot], b: [Slot]) -> Bool {
  a.size == b.size and every i, slot in a { b[i] == Slot { ..slot, priority: b[i].priority } }
}

proof fn lanes_differ_only_in_priority(a: [Slot], b: [Slot], lane: Lane) {
  require differ_only_in_priority(a, b)
  claim differ_only_in_priority(
    a.filter(slot => slot.lane == lane),
    b.filter(slot => slot.lane == lane),
  )

  if not a.is_empty() {
    lanes_differ_only_in_priority(a[..a.size - 1], b[..b.size - 1], lane)
  }
}
