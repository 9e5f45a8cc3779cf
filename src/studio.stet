// What directors and prompter operators do. A cue names what its sender believes is on air or next,
// so one that's sent twice is refused, and doesn't skip a story.
import json { Json }
import ./as_run { Airing, AsRun, keeps_history }
import ./consistency
import ./duties
import ./names { Name, Second, national }
import ./plan { Plan, Place }
import ./refusal { Refusal }
import ./schedule { BlockId }

pub type Cue = begin(Begin) | advance(Advance) | finish

pub data Begin is Json { segment: Name }

// `from` is the story on air, if there is one.
pub data Advance is Json { feed: Name, from: Name? }
pub data Scroll is Json { feed: Name, story: Name, line: Size }

pub fn direct(edit plan: Plan, edit as_run: AsRun, cue: Cue, now: Second) {
  claim keeps_history(old as_run, as_run)
  claim if succeeds and consistency.holds(old plan, old as_run) { consistency.holds(plan, as_run) }

  // It does no more than the director who gives it may do.
  spec feed = if cue is :advance(request) { request.feed } else { national }
  claim duties.may_change_record(:director(feed), old as_run, as_run)
  claim duties.may_change_plan(:director(feed), old plan, plan)

  // A story leaves the running order only by going on air.
  claim every place in old plan.places {
    plan.places.has(place) or any airing in as_run.airings { is_start_of(airing, place, now) }
  }

  match cue {
    :begin(request) => begin(edit plan, edit as_run, request.segment, now)
    :advance(request) => advance(edit plan, edit as_run, request, now)
    :finish => {
      if as_run.segment() is none { fail Refusal.off_air }
      as_run.finish(now)
    }
  }
}

// Takes every feed into the next segment. This is both how the regions split and how they rejoin.
fn begin(edit plan: Plan, edit as_run: AsRun, segment_name: Name, now: Second) {
  claim if succeeds and consistency.holds(old plan, old as_run) { consistency.holds(plan, as_run) }

  // No region is left behind in an earlier segment, and all start the new one at the same second.
  claim if succeeds {
    every airing in as_run.airings {
      if airing.ended is none {
        airing.block.segment == old as_run.segments_begun and airing.started == now
      }
    }
  }

  spec next = (old as_run).segments_begun
  claim succeeds
    == (not old as_run.is_finished and (old plan).schedule.segments.get(next)?.name == segment_name)

  // Whatever was on air ends at that second.
  claim if succeeds {
    as_run.segments_begun == next + 1 and every i, airing in old as_run.airings {
      as_run.airings.get(i)?.ended == (airing.ended else now)
    }
  }

  // Each feed that has a story ready starts its first, and nothing else is on air.
  claim if succeeds {
    every feed in plan.schedule.feeds_in(next) {
      if first_ready(old plan, BlockId { segment: next, feed }) is some(place) {
        any airing in as_run.airings { is_start_of(airing, place, now) }
      }
    }
  }

  claim if succeeds {
    every airing in as_run.airings {
      if airing.ended is none {
        first_ready(old plan, airing.block) is some(place) and is_start_of(airing, place, now)
      }
    }
  }

  segment = plan.schedule.find_segment(segment_name)
  if as_run.is_finished { fail Refusal.off_air }
  if segment != as_run.segments_begun { fail Refusal.not_next }

  as_run.begin_next_segment(now)
  feeds = plan.schedule.feeds_in(segment)
  for done, feed in feeds {
    invariant every block: BlockId {
      if not feeds[..done].has(block.feed) {
        first_ready(plan, block) == first_ready(old plan, block)
      }
    }

    invariant every i in 0..done {
      if first_ready(old plan, BlockId { segment, feed: feeds[i] }) is some(place) {
        any airing in as_run.airings { is_start_of(airing, place, now) }
      }
    }

    invariant every airing in as_run.airings {
      if airing.ended is none {
        first_ready(old plan, airing.block) is some(place) and is_start_of(airing, place, now)
      }
    }

    start_next_story(edit plan, edit as_run, BlockId { segment, feed }, now)
  }
}

// After its last story, a feed waits for the join with nothing on air.
fn advance(edit plan: Plan, edit as_run: AsRun, request: Advance, now: Second) {
  claim if succeeds and consistency.holds(old plan, old as_run) { consistency.holds(plan, as_run) }

  // It ends the story that the director named, and leaves the other feeds alone.
  claim if succeeds and request.from is some(story) {
    any i, airing in old as_run.airings {
      airing.block.feed == request.feed
        and airing.story == story
        and airing.ended is none
        and as_run.airings.get(i)?.ended == now
    }
  }

  claim if succeeds {
    every i, airing in old as_run.airings {
      if airing.block.feed != request.feed { as_run.airings.get(i) == airing }
    }
  }

  // It starts the feed's next story, if there is one.
  claim if succeeds {
    match first_ready(old plan, BlockId {
      segment: as_run.segments_begun - 1,
      feed: request.feed,
    }) {
      some(place) => as_run.airings.size == old as_run.airings.size + 1
        and as_run.airings.last() is some(airing)
        and is_start_of(airing, place, now)
      none => as_run.airings.size == old as_run.airings.size
    }
  }

  segment = as_run.segment() else fail Refusal.off_air
  block = plan.schedule.find_block(plan.schedule.segments[segment].name, request.feed)
  if as_run.on_air(block.feed)?.story != request.from { fail Refusal.stale }

  as_run.end_story(block.feed, now)
  start_next_story(edit plan, edit as_run, block, now)
}

fn start_next_story(edit plan: Plan, edit as_run: AsRun, block: BlockId, now: Second) {
  proved require not as_run.is_finished
  claim every other: BlockId {
    if other != block { first_ready(plan, other) == first_ready(old plan, other) }
  }

  claim match first_ready(old plan, block) {
    some(place) => place.block == block
      and as_run.airings.last() is some(airing)
      and is_start_of(airing, place, now)
      and as_run.airings == old as_run.airings + [airing]
    none => as_run.airings == old as_run.airings
  }

  place = plan.remove_next(block) else return
  as_run.start_story(block, place.story, place.presenter, now)
}

pub fn scroll(plan: Plan, edit as_run: AsRun, request: Scroll, now: Second) {
  claim if consistency.holds(plan, old as_run) { consistency.holds(plan, as_run) }
  claim if succeeds {
    as_run.on_air(request.feed) is some(airing)
      and airing.story == request.story
      and airing.line == request.line
  }

  if as_run.on_air(request.feed)?.story != request.story { fail Refusal.stale }
  if request.line >= plan.story(request.story).script.size { fail Refusal.no_line }
  as_run.scroll(request.feed, request.line, now)
}

// The block's first story that isn't on standby.
spec fn first_ready(plan: Plan, block: BlockId) -> Place? {
  plan.places.filter(place => place.block == block and place.role is not :standby).first()
}

// The place's story is on air from `now`, with its prompter at the top.
spec fn is_start_of(airing: Airing, place: Place, now: Second) -> Bool {
  airing.block == place.block
    and airing.story == place.story
    and airing.presenter == place.presenter
    and airing.started == now
    and airing.ended is none
    and airing.line == 0
}
