// The shape of a bulletin: its regions, and the segments that it's divided into. Each segment ends
// at a fixed time, its join, which is the same for every region.
import json { Json }
import server/store
import ./names { national, Name, Second, second_of, share_viewers }
import ./refusal { Refusal }

const max_regions = 16
const max_segments = 24
pub const max_segment_seconds = 3_600

// How many seconds under a block may be, because its studio can fill them.
pub type Slack = Int where 0 <= it <= 600

// In a split segment each region airs its own stories. In any other, all take the national feed.
pub data Segment { name: Name, is_split: Bool, join: Second, starting_slack: Slack = 0 }

// A block is one feed's part of one segment, which is given here by its position in the schedule.
pub data BlockId { segment: Size, feed: Name }

pub type Schedule {
  pub readonly regions: List<Name>,
  pub readonly starts: Second,
  pub readonly segments: List<Segment>,
}
  // Each feed and each segment has a name of its own, so a block's two names say which it is.
  claim not @regions.has(national)
  // allow(slow-guard): There are at most 16 regions.
  claim every i in 0..@regions.size {
    every j in 0..i { @regions[j] != @regions[i] }
  }
  // allow(slow-guard): There are at most 24 segments.
  claim every i in 0..@segments.size {
    every j in 0..i { @segments[j].name != @segments[i].name }
  }

pub Schedule is store.Row

pub data NewSegment is Json { name: Name, split: Bool = false, join: Moment, slack: Slack = 0 }

pub data NewSchedule is Json { regions: List<Name>, starts: Moment, segments: List<NewSegment> }
  where 1 <= regions.size <= max_regions, "must have 1 to 16 regions",
    1 <= segments.size <= max_segments, "must have 1 to 24 segments"

pub fn Schedule.new(request: NewSchedule) -> Schedule {
  claim never fails :forbidden

  // The joins and slacks are the ones that were asked for.
  claim if succeeds {
    result.regions == request.regions
      and result.starts == request.starts.seconds()
      and result.segments.size == request.segments.size
      and every i, asked in request.segments {
        result.segments[i].name == asked.name
          and result.segments[i].is_split == asked.split
          and result.segments[i].join == asked.join.seconds()
          and result.segments[i].starting_slack == asked.slack
      }
  }

  if request.regions.has(national) or has_repeats(request.regions) { fail Refusal.bad_regions }
  if has_repeats(request.segments.map(segment => segment.name)) { fail Refusal.bad_segments }

  starts = second_of(request.starts) else fail Refusal.bad_time
  var segments = List<Segment>()
  for segment in request.segments {
    join = second_of(segment.join) else fail Refusal.bad_time
    segments.push(Segment {
      name: segment.name,
      is_split: segment.split,
      join,
      starting_slack: segment.slack,
    })
  }

  check_joins(starts, segments)
  Schedule { regions: request.regions, starts, segments }
}

fn has_repeats(names: [Name]) -> Bool { Set.of(names).size < names.size }

fn check_joins(starts: Second, segments: [Segment]) {
  var previous = starts
  for segment in segments {
    if not (1 <= segment.join - previous <= max_segment_seconds) { fail Refusal.bad_time }
    previous = segment.join
  }
}

pub fn Schedule.has_feed(self, feed: Name) -> Bool { feed == national or @regions.has(feed) }

pub fn Schedule.feeds_in(self, segment: Size) -> List<Name> {
  if @segments[segment].is_split { @regions } else { [national] }
}

// Each region has a block in a split segment, and the national feed has one in any other.
pub spec fn Schedule.has_block(self, block: BlockId) -> Bool {
  @segments.get(block.segment) is some(segment)
    and if segment.is_split { @regions.has(block.feed) } else { block.feed == national }
}

pub fn Schedule.blocks_seen_by(self, feed: Name) -> List<BlockId> {
  claim every block: BlockId {
    result.has(block) == (@has_block(block) and share_viewers(feed, block.feed))
  }

  // Each comes once, in the order of the segments.
  claim every i, block in result {
    every j in 0..i { result[j] != block and result[j].segment <= block.segment }
  }

  var blocks = List<BlockId>()
  for segment in 0..@segments.size {
    feeds = @feeds_in(segment)
    for done, other in feeds {
      invariant every block: BlockId {
        blocks.has(block)
          == (share_viewers(feed, block.feed)
            and if block.segment == segment {
              feeds[..done].has(block.feed)
            } else {
              block.segment < segment and @has_block(block)
            })
      }

      if share_viewers(feed, other) { blocks.push(BlockId { segment, feed: other }) }
    }
  }

  blocks
}

pub fn Schedule.start_of(self, segment: Size) -> Second {
  if segment == 0 { @starts } else { @segments[segment - 1].join }
}

pub fn Schedule.find_segment(self, name: Name) -> Size {
  @segments.find_where(segment => segment.name == name) else fail Refusal.no_segment
}

pub fn Schedule.find_block(self, segment_name: Name, feed: Name) -> BlockId {
  segment = @find_segment(segment_name)
  if not @has_feed(feed) { fail Refusal.no_feed }
  if @segments[segment].is_split == (feed == national) { fail Refusal.wrong_feed }
  BlockId { segment, feed }
}
