// Parses a line into a request. Most are a verb, a bulletin's name and a JSON object.
import json { Json }
import ./commands { Command }
import ./names { Name }

pub const max_line_size = 128 << 10

pub type Request = list | show(View) | watch(View) | change(bulletin: Name, command: Command)

pub data View { bulletin: Name, feed: Name }
data FeedField is Json { feed: Name }

pub data Malformed { why: Text }

pub fn parse(line: [u8]) -> Request {
  text = line.utf8() else fail Malformed { why: "a line must be UTF-8" }
  if text == "LIST" { return :list }

  (verb, rest) = text.cut(' ')
  (name, fields) = (rest else "").cut(' ')
  bulletin = Name.of(name) else fail Malformed { why: "expected a verb and a bulletin's name" }
  body = fields else "\{}"
  match verb {
    "SHOW" => :show(View { bulletin, feed: decode<FeedField>(body).feed })
    "WATCH" => :watch(View { bulletin, feed: decode<FeedField>(body).feed })
    else => :change(bulletin, parse_command(verb, body))
  }
}

fn parse_command(verb: Str, body: Str) -> Command {
  match verb {
    "CREATE" => :create(decode(body))
    "DELETE" => without_fields(body, :delete)
    "PRESENTER" => :edit_plan(:presenter(decode(body)))
    "WRITE" => :edit_plan(:write(decode(body)))
    "CORRECT" => :edit_plan(:correct(decode(body)))
    "DISCARD" => :edit_plan(:discard(decode(body)))
    "PLACE" => :edit_plan(:place(decode(body)))
    "MOVE" => :edit_plan(:move(decode(body)))
    "SET" => :edit_plan(:set(decode(body)))
    "REMOVE" => :edit_plan(:remove(decode(body)))
    "ACCEPT" => :edit_plan(:accept(decode(body)))
    "SLACK" => :edit_plan(:slack(decode(body)))
    "BEGIN" => :direct(:begin(decode(body)))
    "ADVANCE" => :direct(:advance(decode(body)))
    "FINISH" => without_fields(body, :direct(:finish))
    "SCROLL" => :scroll(decode(body))
    else => fail Malformed { why: "there's no such verb" }
  }
}

// Unknown fields are refused, so that a misspelled one isn't silently ignored.
fn decode<T: Json + Owned>(body: Str) -> T {
  json.decode_strict<T>(body) catch e { fail Malformed { why: "{e}" } }
}

data NoFields is Json {}

fn without_fields(body: Str, take command: Command) -> Command {
  _ = decode<NoFields>(body)
  command
}
