// What a block has to say. Every block that a client is sent is proved to keep to this.
import ./advice_rules
import ./as_run { Airing, AsRun }
import ./names { Second }
import ./plan { Plan }
import ./schedule { BlockId }
import ./timing
import ./version { Aired, Block, Waiting }

pub spec fn is_right(block: Block, plan: Plan, as_run: AsRun, id: BlockId, now: Second) -> Bool {
  is_for(block, plan, id)
    and has_right_stage(block, as_run, id)
    and shows_order(block, plan, id)
    and shows_broadcast(block, as_run.airings, id)
    and (if block.stage is :past {
      shows_how_it_ended(block) and every row in block.waiting { has_no_times(row) }
    } else {
      is_timed_to_join(block, now)
    })
    and has_safe_advice(block, plan, as_run, id)
    and (block.advice is none or not is_within_slack(block))
}

spec fn is_for(block: Block, plan: Plan, id: BlockId) -> Bool {
  plan.schedule.segments.get(id.segment) is some(segment)
    and block.segment == segment.name
    and block.feed == id.feed
    and block.join.seconds() == segment.join
    and block.slack == (plan.slacks.get(id) else segment.starting_slack)
}

spec fn has_right_stage(block: Block, as_run: AsRun, id: BlockId) -> Bool {
  match block.stage {
    :past => as_run.is_finished or id.segment + 1 < as_run.segments_begun
    :current => not as_run.is_finished and id.segment + 1 == as_run.segments_begun
    :future => not as_run.is_finished and id.segment >= as_run.segments_begun
  }
}

// It lists the block's waiting stories, in order.
spec fn shows_order(block: Block, plan: Plan, id: BlockId) -> Bool {
  places = plan.places.filter(place => place.block == id)
  block.waiting.size == places.size and every i, row in block.waiting {
    row.story == places[i].story
      and row.presenter == places[i].presenter
      and row.role == places[i].role
      and row.priority == places[i].priority
      and timing.is_length_of(plan, places[i], row.seconds)
  }
}

// It lists the block's ended stories in order, and any that's on air with its prompter's line.
spec fn shows_broadcast(block: Block, airings: [Airing], id: BlockId) -> Bool {
  ended = airings.filter(airing => airing.block == id and airing.ended is not none)
  block.aired.size == ended.size
    and (every i, row in block.aired { is_record_of(row, ended[i]) })
    and match block.on_air {
      some(live) => any airing in airings {
        airing.block == id
          and airing.ended is none
          and live.story == airing.story
          and live.presenter == airing.presenter
          and live.started.seconds() == airing.started
          and live.line == airing.line
      }
      none => every airing in airings { airing.block != id or airing.ended is not none }
    }
}

spec fn is_record_of(row: Aired, airing: Airing) -> Bool {
  row.story == airing.story
    and row.presenter == airing.presenter
    and row.started.seconds() == airing.started
    and airing.ended == row.ended.seconds()
}

// From any story's back time, it and those after it reach the join on the second. From its forecast
// start, they miss the join by `over`. The block is never forecast to go on from before `now`.
spec fn is_timed_to_join(block: Block, now: Second) -> Bool {
  over = block.over else return false
  join = block.join.seconds()
  join + over - air_time(block.waiting) >= now and every i, row in block.waiting {
    if row.role is :standby {
      has_no_times(row)
    } else {
      row.back_time is some(back_time)
        and row.starts is some(starts)
        and back_time.seconds() + air_time(block.waiting[i..]) == join
        and starts.seconds() == back_time.seconds() + over
    }
  }
}

// A past block is over by as much as its last story ended after the join.
pub spec fn shows_how_it_ended(block: Block) -> Bool {
  last = block.aired.last() else return block.over is none
  block.over == last.ended.seconds() - block.join.seconds()
}

pub spec fn air_time(rows: [Waiting]) -> Int {
  rows.sum(row => if row.role is :standby { 0 } else { row.seconds })
}

spec fn has_no_times(row: Waiting) -> Bool { row.starts is none and row.back_time is none }

spec fn is_within_slack(block: Block) -> Bool {
  block.over is some(over) and -block.slack <= over <= 0
}

// Besides being safe, it never drops a story that the block itself shows as required.
spec fn has_safe_advice(block: Block, plan: Plan, as_run: AsRun, id: BlockId) -> Bool {
  given = block.advice else return true
  block.stage is not :past
    and advice_rules.is_safe(plan, as_run, id, given.drop, given.add)
    and every row in block.waiting { row.role is not :required or not given.drop.has(row.story) }
}
