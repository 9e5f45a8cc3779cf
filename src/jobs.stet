// A client's job comes from the name of its token, and decides what it may do.
import ./names { Name }

pub type Job = producer | director(feed: Name) | prompter(feed: Name) | monitor

pub fn job_named(name: Str) -> Job? {
  match name.split('.').list() {
    ["producer"] => :producer
    ["director", feed] => :director(try Name.of(feed))
    ["prompter", feed] => :prompter(try Name.of(feed))
    ["monitor"] => :monitor
    else => none
  }
}

expect job_named("director.nsw") == :director("nsw")
expect job_named("director") is none
expect job_named("producer.nsw") is none
