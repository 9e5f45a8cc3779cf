// Why a request was refused. The client gets `ERR`, the case's name and its message.
pub table Refusal | message: Str {
  forbidden       | "your job doesn't allow that"
  no_bulletin     | "there's no such bulletin"
  exists          | "that name is taken"
  bad_regions     | "each region needs a name of its own, other than national"
  bad_segments    | "each segment needs a name of its own"
  bad_time        | "each segment must last from a second to an hour, between 1970 and 3000"
  no_report       | "a story can only introduce another that exists"
  stale           | "that has changed since you last saw it"
  no_feed         | "the bulletin has no such feed"
  no_segment      | "the bulletin has no such segment"
  no_story        | "the bulletin has no such story"
  no_presenter    | "the bulletin has no such presenter"
  wrong_feed      | "regions air the split segments, and national airs the others"
  not_placed      | "that story isn't waiting to air there"
  repeated        | "some viewers would see that story twice"
  in_use          | "that story is in a running order, or has an introduction"
  off_air         | "the bulletin isn't on air"
  not_next        | "that segment isn't the next one"
  no_line         | "the script has no such line"
  aired           | "that would change what has aired, or a line that a prompter has reached"
  past            | "that segment is over"
  unsafe          | "the rules for suggestions don't allow those changes now"
  on_air          | "the bulletin is on air"
  full            | "there's no room for any more"
}
