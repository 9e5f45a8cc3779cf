// Why a request was refused. The client gets `ERR`, the case's name and its message.
pub table Refusal | message: Str {
  forbidden       | "your job doesn't allow that"
  no_bulletin     | "there's no such bulletin"
  exists          | "that name is taken"
  bad_regions     | "each region needs a name of its own, other than national"
  bad_segments    | "each segment needs a name of its own"
  bad_time        | "each segment must last from a second to an hour, between 1970 and 3000"
  no_report       | "a story can only introduce another that exists"
  stale           | "that has changed since you last saw it"
  full            | "there's no room for any more"
}
