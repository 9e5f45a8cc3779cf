// What advice needs to know about introductions. lead_in.stet finds the stories that would come
// between one and its report.
import ./advice_rules { is_ahead_of, will_air }
import ./as_run { AsRun }
import ./names { Name, share_viewers }
import ./plan { Plan, Place }
import ./schedule { BlockId }

pub fn report_of(plan: Plan, story: Str) -> Name? { plan.stories.get(story)?.introduces }

// A report and its introductions make a bundle, which is named after the report. Any other story is
// a bundle by itself. Advice drops or adds a bundle's stories in one block together.
pub fn bundle_of(plan: Plan, story: Name) -> Name { report_of(plan, story) else story }

// Whether this story introduces another introduction. That puts it in a different bundle from its
// own report, so advice can't change the two together. The rule for such a story is:
// - It's never added, since its report might not be.
// - While viewers will get it, its report isn't dropped, even from the same block.
// - It can be dropped without its report, even by advice that adds the report.
// - It doesn't promise its report.
pub fn is_in_chain(plan: Plan, story: Name) -> Bool {
  report_of(plan, story) is some(report) and report_of(plan, report) is not none
}

// ## The introductions that viewers get

data Introduction { story: Name, report: Name }

// Those that any of this feed's viewers has seen, and those that they will see in a place that
// `counts`.
inline fn introductions_for(
  plan: Plan,
  as_run: AsRun,
  feed: Name,
  counts: fn(Place) -> Bool,
) -> List<Introduction> {
  seen = as_run.airings.filter_map(airing => {
    if share_viewers(airing.block.feed, feed) { introduction_by(plan, airing.story) } else { none }
  })

  to_come = plan.places.filter_map(place => {
    will_be_seen = place.role is not :standby
      and not as_run.is_past(place.block.segment)
      and share_viewers(place.block.feed, feed)
    if will_be_seen and counts(place) { introduction_by(plan, place.story) } else { none }
  })

  seen + to_come
}

fn introduction_by(plan: Plan, story: Name) -> Introduction? {
  report = try report_of(plan, story)
  Introduction { story, report }
}

// A block's promised reports that are on standby, each with the introductions that promise it.
pub type Promises = Map<Name, List<Name>>

// Only an introduction that's ahead of its report promises it. So this starts with those before the
// block's waiting stories, and takes in the block's own as it passes them.
pub fn promises_in(plan: Plan, as_run: AsRun, block: BlockId) -> Promises {
  earlier =
    introductions_for(plan, as_run, block.feed, place => place.block.segment < block.segment)
  var introduced = Promises(), promises = Promises()
  for introduction in take earlier { note_introduction(edit introduced, introduction) }

  for place in plan.places {
    if place.block != block { continue }
    if place.role is not :standby {
      introduction = introduction_by(plan, place.story) else continue
      note_introduction(edit introduced, introduction)
    } else if introduced.get(place.story) is some(introductions)
        and not introductions.any(story => is_in_chain(plan, story)) {
      promises[place.story] = introductions
    }
  }

  promises
}

fn note_introduction(edit introduced: Promises, take introduction: Introduction) {
  Introduction { story, report } = take introduction
  introduced.get_or_insert(report, []).push(story)
}

// The reports that this block can't drop, because its viewers would still get an introduction.
// Unlike a promise, that may come after the report. The block's own waiting introductions don't
// count, since they'd be dropped in the report's bundle, unless they're in a chain.
pub fn introduced_reports(plan: Plan, as_run: AsRun, block: BlockId) -> Set<Name> {
  claim every airing in as_run.airings {
    if share_viewers(airing.block.feed, block.feed)
        and report_of(plan, airing.story) is some(report) {
      result.has(report)
    }
  }

  claim every place in plan.places {
    if will_air(as_run, place)
        and share_viewers(place.block.feed, block.feed)
        and report_of(plan, place.story) is some(report) {
      result.has(report) or (place.block == block and report_of(plan, report) is none)
    }
  }

  staying = introductions_for(plan, as_run, block.feed, place => {
    place.block != block or is_in_chain(plan, place.story)
  })

  Set.of(staying.map(introduction => introduction.report))
}

// ## Introductions that can't be added

// The block's introductions whose reports aren't later in it.
pub fn misplaced_introductions(plan: Plan, block: BlockId) -> Set<Name> {
  claim every story in result { report_of(plan, story) is not none }
  claim every place in plan.places {
    if place.block == block and report_of(plan, place.story) is some(report) {
      result.has(place.story) or is_ahead_of(plan.places, block, place.story, report)
    }
  }

  var misplaced = Set<Name>(), later = Set<Name>()
  for at, place in reverse plan.places {
    invariant every story in later {
      any j, other in plan.places { j >= at and other.block == block and other.story == story }
    }

    invariant every i, other in plan.places {
      if i >= at and other.block == block and report_of(plan, other.story) is some(report) {
        misplaced.has(other.story) or is_ahead_of(plan.places, block, other.story, report)
      }
    }

    if place.block != block { continue }
    if report_of(plan, place.story) is some(report) and not later.has(report) {
      misplaced.add(place.story)
    }

    later.add(place.story)
  }

  misplaced
}
