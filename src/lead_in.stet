// Follows each region's viewers through their blocks, to find where an introduction leads straight
// into its report.
import ./as_run { AsRun }
import ./introductions { report_of }
import ./names { Name, share_viewers }
import ./plan { Plan, Place }
import ./schedule { BlockId }

// The standby stories that would come between an introduction and a report that's next after it.
pub fn interruptions(plan: Plan, as_run: AsRun, block: BlockId) -> Set<Name> {
  claim every at, place in plan.places {
    if place.block == block and would_interrupt(plan, as_run, at) { result.has(place.story) }
  }

  // Following the viewers finds only the introductions that air. One on standby needs a second
  // pass, because the same advice could add it along with the story that would interrupt it.
  var found = after_airing_introductions(plan, as_run, block)
  add_after_standby_introductions(edit found, plan, block)

  // A standby introduction only leads into its own block, which is all that the second pass reads.
  prove every region in plan.schedule.regions {
    every to, report in plan.places {
      every from, introduction in plan.places {
        every at, place in plan.places {
          if introduction.role is :standby
              and place.block == block
              and is_lead_in(plan, as_run, region, from, to)
              and is_between(plan, as_run, region, from, at, to) {
            report.block == block and from < at < to and are_on_standby(plan, block, from + 1, to)
          }
        }
      }
    }
  }

  found
}

// Finds those for each introduction that some of the block's viewers saw last, or will see.
fn after_airing_introductions(plan: Plan, as_run: AsRun, block: BlockId) -> Set<Name> {
  claim every region in plan.schedule.regions {
    if share_viewers(region, block.feed) { has_followed(result, plan, as_run, block, region) }
  }

  order = positions_to_come(plan, as_run, block.feed)
  var found = Set<Name>()
  for done, region in plan.schedule.regions {
    invariant every i, other in plan.schedule.regions {
      if i < done and share_viewers(other, block.feed) {
        has_followed(found, plan, as_run, block, other)
      }
    }

    if share_viewers(region, block.feed) {
      follow_viewers(edit found, plan, as_run, block, region, order)
    }
  }

  found
}

fn add_after_standby_introductions(edit found: Set<Name>, plan: Plan, block: BlockId) {
  claim found.has_all(old found)
  claim every at, place in plan.places {
    if place.role is :standby and place.block == block {
      has_interruptions(found, plan, block, place.story, at + 1)
    }
  }

  for at, place in plan.places {
    if place.role is :standby and place.block == block {
      add_interruptions(edit found, plan, block, place.story, at + 1)
    }
  }
}

// The places whose stories this feed's viewers may yet see, in the order that they would air.
fn positions_to_come(plan: Plan, as_run: AsRun, feed: Name) -> List<Size> {
  claim is_in_order(plan, as_run, result) and has_all_to_come(plan, as_run, feed, result)

  var positions = List<Size>()
  for at, place in plan.places {
    invariant every i in 0..at {
      if is_to_come(as_run, feed, plan.places[i]) { positions.has(i) }
    }

    invariant every j, position in positions {
      position < at
        and not as_run.is_past(plan.places[position].block.segment)
        and every i in 0..j { positions[i] < position }
    }

    if share_viewers(feed, place.block.feed) and not as_run.is_past(place.block.segment) {
      positions.push(at)
    }
  }

  positions.sorted_by(at => (plan.places[at].block.segment, at))
}

// Adds those for each introduction that this region's viewers saw last, or will see.
fn follow_viewers(
  edit found: Set<Name>,
  plan: Plan,
  as_run: AsRun,
  block: BlockId,
  region: Name,
  order: [Size],
) {
  proved require is_in_order(plan, as_run, order) and has_all_to_come(plan, as_run, region, order)
  claim found.has_all(old found) and has_followed(found, plan, as_run, block, region)

  // `unrelated` has the block's standby stories since `previous`, the last that isn't on standby.
  var previous: Str? =
    as_run.airings.last_where(airing => share_viewers(region, airing.block.feed))?.story
  var unrelated = List<Name>()
  spec var previous_at = -1
  for done, position in order {
    invariant found.has_all(old found)
    invariant every i in 0..done {
      has_followed_to(found, plan, as_run, block, region, order[i])
    }

    invariant match plan.places.get(previous_at) {
      some(place) => previous == place.story
        and place.role is not :standby
        and is_to_come(as_run, region, place)
        and any i in 0..done { order[i] == previous_at }
      none => previous_at == -1 and every i, airing in as_run.airings {
        if is_last_seen(as_run, region, i) { previous == airing.story }
      }
    }

    invariant every i in 0..done {
      place = plan.places[order[i]]
      if is_to_come(as_run, region, place) and comes_before(plan.places, previous_at, order[i]) {
        place.role is :standby
          and if place.block == block
              and previous is some(story)
              and report_of(plan, story) is some(report) {
                unrelated.has(place.story) or introduces(plan, place.story, report)
              }
      }
    }

    place = plan.places[position]
    if not share_viewers(region, place.block.feed) { continue }

    prove every at, other in plan.places {
      if is_to_come(as_run, region, other) and comes_before(plan.places, at, position) {
        any i in 0..done { order[i] == at }
      }
    }

    prove comes_before(plan.places, previous_at, position)
    prove every from in -1..plan.places.size {
      if plan.places.get(from)?.role != :standby
          and is_lead_in(plan, as_run, region, from, position) {
        from == previous_at
      }
    }

    if previous is some(story)
        and (place.block == block or not unrelated.is_empty())
        and report_of(plan, story) is some(report) {
      if place.story == report { found.extend(unrelated) }
      if place.block == block and report_of(plan, place.story) != report {
        unrelated.push(place.story)
      }
    }

    if place.role is not :standby {
      previous = place.story
      spec previous_at = position
      unrelated.clear()
    }
  }
}

// Adds those in its own block for one standby story, which is followed by the places from `from`
// on.
fn add_interruptions(edit found: Set<Name>, plan: Plan, block: BlockId, story: Name, from: Size) {
  claim found.has_all(old found) and has_interruptions(found, plan, block, story, from)

  report = report_of(plan, story) else return
  var report_at = from
  for at in from..plan.places.size {
    invariant every i, other in plan.places {
      if from <= i < at and other.block == block and other.story == report { i <= report_at }
    }

    place = plan.places[at]
    if place.block != block { continue }
    if place.story == report { report_at = at }
    if place.role is not :standby { break }
  }

  for at in from..report_at {
    invariant every i, other in plan.places {
      if from <= i < at and other.block == block and report_of(plan, other.story) != report {
        found.has(other.story)
      }
    }

    place = plan.places[at]
    if place.block == block and report_of(plan, place.story) != report { found.add(place.story) }
  }
}

// ## The rule
// A position is an index into the plan's places, or -1 for the last story that the viewers saw.

// Whether airing this story would give some viewers something unrelated, instead of the report that
// they'd been led into. Another introduction to that report isn't unrelated.
pub spec fn would_interrupt(plan: Plan, as_run: AsRun, at: Int) -> Bool {
  any region in plan.schedule.regions {
    any to, report in plan.places {
      any from in -1..plan.places.size {
        is_lead_in(plan, as_run, region, from, to)
          and is_between(plan, as_run, region, from, at, to)
          and not introduces(plan, plan.places[at].story, report.story)
      }
    }
  }
}

// Whether these are an introduction and its report, with only standby stories between them for this
// region's viewers. An introduction that's on standby itself only leads into its own block.
pub spec fn is_lead_in(plan: Plan, as_run: AsRun, region: Name, from: Int, to: Int) -> Bool {
  report = plan.places.get(to) else return false
  is_introduction = match plan.places.get(from) {
    some(place) => is_to_come(as_run, region, place)
      and introduces(plan, place.story, report.story)
      and if place.role is :standby {
        every at, other in plan.places {
          if at == to or is_between(plan, as_run, region, from, at, to) {
            other.block == place.block
          }
        }
      }
    none => any i, airing in as_run.airings {
      is_last_seen(as_run, region, i) and introduces(plan, airing.story, report.story)
    }
  }

  is_introduction
    and is_to_come(as_run, region, report)
    and comes_before(plan.places, from, to)
    and every at, place in plan.places {
      if is_between(plan, as_run, region, from, at, to) { place.role is :standby }
    }
}

pub spec fn is_between(
  plan: Plan,
  as_run: AsRun,
  region: Name,
  from: Int,
  at: Int,
  to: Int,
) -> Bool {
  plan.places.get(at) is some(place)
    and is_to_come(as_run, region, place)
    and comes_before(plan.places, from, at)
    and comes_before(plan.places, at, to)
}

spec fn is_to_come(as_run: AsRun, region: Name, place: Place) -> Bool {
  share_viewers(region, place.block.feed)
    and not as_run.is_finished
    and place.block.segment + 1 >= as_run.segments_begun
}

spec fn comes_before(places: [Place], first: Int, second: Int) -> Bool {
  later = places.get(second) else return false
  earlier = places.get(first) else return first == -1
  earlier.block.segment < later.block.segment
    or (earlier.block.segment == later.block.segment and first < second)
}

// That includes any story that's on air, as consistency.stet says.
spec fn is_last_seen(as_run: AsRun, region: Name, at: Int) -> Bool {
  every i, airing in as_run.airings {
    if i >= at { share_viewers(region, airing.block.feed) == (i == at) }
  }
}

spec fn introduces(plan: Plan, story: Name, report: Name) -> Bool {
  plan.stories.get(story)?.introduces == report
}

// ## Terms for the proof

spec fn is_in_order(plan: Plan, as_run: AsRun, order: [Size]) -> Bool {
  every i, at in order {
    plan.places.get(at) is some(place)
      and not as_run.is_past(place.block.segment)
      and every j, other in order { comes_before(plan.places, at, other) == (i < j) }
  }
}

spec fn has_all_to_come(plan: Plan, as_run: AsRun, feed: Name, order: [Size]) -> Bool {
  every at, place in plan.places {
    if is_to_come(as_run, feed, place) { order.has(at) }
  }
}

spec fn has_followed(
  found: Set<Name>,
  plan: Plan,
  as_run: AsRun,
  block: BlockId,
  region: Name,
) -> Bool {
  every to in 0..plan.places.size { has_followed_to(found, plan, as_run, block, region, to) }
}

spec fn has_followed_to(
  found: Set<Name>,
  plan: Plan,
  as_run: AsRun,
  block: BlockId,
  region: Name,
  to: Int,
) -> Bool {
  report = plan.places.get(to) else return true
  every from in -1..plan.places.size {
    if plan.places.get(from)?.role != :standby and is_lead_in(plan, as_run, region, from, to) {
      every at, place in plan.places {
        if place.block == block and is_between(plan, as_run, region, from, at, to) {
          found.has(place.story) or introduces(plan, place.story, report.story)
        }
      }
    }
  }
}

spec fn has_interruptions(
  found: Set<Name>,
  plan: Plan,
  block: BlockId,
  story: Name,
  from: Int,
) -> Bool {
  every to, report in plan.places {
    if report.block == block
        and report_of(plan, story) == report.story
        and are_on_standby(plan, block, from, to) {
      every at, place in plan.places {
        if from <= at < to
            and place.block == block
            and report_of(plan, place.story) != report.story {
          found.has(place.story)
        }
      }
    }
  }
}

spec fn are_on_standby(plan: Plan, block: BlockId, from: Int, to: Int) -> Bool {
  every at, place in plan.places {
    if from <= at < to and place.block == block { place.role is :standby }
  }
}
