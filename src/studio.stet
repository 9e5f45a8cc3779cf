// What directors and prompter operators do. A cue names what its sender believes is on air or next,
// so one that's sent twice is refused, and doesn't skip a story.
import json { Json }
import ./as_run { AsRun }
import ./names { Name, Second }
import ./plan { Plan }
import ./refusal { Refusal }
import ./schedule { Lane }

pub type Cue = begin(Begin) | advance(Advance) | finish

pub data Begin is Json { segment: Name }

// `from` is the story on air, if there is one.
pub data Advance is Json { feed: Name, from: Name? }
pub data Scroll is Json { feed: Name, story: Name, line: Size }

pub fn direct(edit plan: Plan, edit as_run: AsRun, cue: Cue, now: Second) {
  match cue {
    :begin(request) => begin(edit plan, edit as_run, request.segment, now)
    :advance(request) => advance(edit plan, edit as_run, request, now)
    :finish => {
      if as_run.segment() is none { fail Refusal.off_air }
      as_run.finish(now)
    }
  }
}

// Takes every feed into the next segment. This is both how the regions split and how they rejoin.
fn begin(edit plan: Plan, edit as_run: AsRun, segment_name: Name, now: Second) {
  // No region is left behind in an earlier segment, and all start the new one at the same second.
  claim if succeeds {
    every airing in as_run.airings {
      if airing.ended is none {
        airing.lane.segment == old as_run.segments_begun and airing.started == now
      }
    }
  }

  segment = plan.schedule.find_segment(segment_name)
  if as_run.is_finished { fail Refusal.off_air }
  if segment != as_run.segments_begun { fail Refusal.not_next }

  as_run.begin_next_segment(now)
  feeds = plan.schedule.feeds_in(segment)
  for feed in feeds {
    start_next_story(edit plan, edit as_run, Lane { segment, feed }, now)
  }
}

// After its last story, a feed waits for the join with nothing on air.
fn advance(edit plan: Plan, edit as_run: AsRun, request: Advance, now: Second) {
  segment = as_run.segment() else fail Refusal.off_air
  lane = plan.schedule.lane(plan.schedule.segments[segment].name, request.feed)
  if as_run.on_air(lane.feed)?.story != request.from { fail Refusal.stale }

  as_run.end_story(lane.feed, now)
  start_next_story(edit plan, edit as_run, lane, now)
}

fn start_next_story(edit plan: Plan, edit as_run: AsRun, lane: Lane, now: Second) {
  proved require not as_run.is_finished

  slot = plan.remove_next(lane) else return
  as_run.start_story(lane, slot.story, slot.presenter, now)
}

pub fn scroll(plan: Plan, edit as_run: AsRun, request: Scroll, now: Second) {
  if as_run.on_air(request.feed)?.story != request.story { fail Refusal.stale }
  if request.line >= plan.story(request.story).script.size { fail Refusal.no_line }
  as_run.scroll(request.feed, request.line, now)
}
