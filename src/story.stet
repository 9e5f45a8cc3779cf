// A story's words and pictures, and how long they take.
import json { Json }
import unicode
import ./names { Name }

// One line of a prompter, or a title.
pub type Line = Text where is_line(it), "must be at most 500 bytes, with no control characters"

fn is_line(text: Str) -> Bool {
  text.size <= 500 and text.bytes.all(byte => byte >= ' ' and byte != 0x7f)
}

pub type Script = List<Line> where it.size <= 200, "must have at most 200 lines"
pub type ClipSeconds = Int where 0 <= it <= 3_600
pub type WordsPerMinute = Int where 60 <= it <= 400

// The presenter reads the script, and then the clip plays.
pub data Story is Json {
  title: Line,
  script: Script,
  clip_seconds: ClipSeconds,
  introduces: Name?,  // the report that this story leads into
  revision: Size,     // how many times it has been written
  words: Size,        // in the script, counted once because mirrors need it each second
}

pub fn count_words(lines: [Line]) -> Size { lines.sum(line => unicode.words(line).size) }

pub fn Story.script_size(self) -> Int { @script.sum(line => line.size) }

// Estimates the time from the start of a line to the end of the story.
pub fn Story.seconds_from(self, line: Size, speed: WordsPerMinute) -> Size {
  reading_seconds(@words - count_words(@script[..line]), speed) + @clip_seconds
}

fn reading_seconds(words: Size, speed: WordsPerMinute) -> Size {
  // There's time to read every word, and less than a second to spare.
  claim result * speed >= words * 60 and (result - 1) * speed < words * 60

  (words * 60).ceil_div(speed)
}

test "a story's length depends on who reads it" {
  script: Script = ["A storm  has hit", "", "the\u{a0}coast tonight"]
  story = Story {
    title: "Storm",
    script,
    clip_seconds: 20,
    introduces: none,
    revision: 1,
    words: count_words(script),
  }

  expect story.seconds_from(0, 60) == 27
  expect story.seconds_from(0, 180) == 23
  expect story.seconds_from(2, 180) == 21
}
