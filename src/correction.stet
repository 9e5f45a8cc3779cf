// Replaces a name in one title or line of a script.
import json { Json }
import unicode
import ./refusal { Refusal }
import ./story { Line }

pub data Correction is Json { from: Line, to: Line }
  where from.size > 0 and to.size > 0 and from != to, "from and to must differ, and can't be empty"

pub fn Correction.apply_to(self, line: Line) -> Line {
  if not line.contains(@from) { return line }
  corrected = replace_matches(line.char_list(), @from.char_list(), @to.char_list())
  Line.of(Text.from_chars(corrected)) else fail Refusal.full
}

fn replace_matches(text: [Char], from: [Char], to: [Char]) -> List<Char> {
  require from.size > 0

  in_word = word_flags(text)
  var corrected = List<Char>(), at = 0
  while at < text.size {
    end = at + from.size
    is_match = end <= text.size
      and (at == 0 or not in_word[at - 1])
      and (end == text.size or not in_word[end])
      and text[at..end] == from
    if is_match {
      corrected.extend(to)
      at = end
    } else {
      corrected.push(text[at])
      at += 1
    }
  }

  corrected
}

// Says of each character whether it's a letter, a digit or an accent on one.
fn word_flags(text: [Char]) -> List<Bool> {
  var flags = List<Bool>()
  for c in text {
    flags.push(unicode.is_letter(c) or unicode.is_digit(c) or (is_mark(c) and flags.last() == true))
  }

  flags
}

fn is_mark(c: Char) -> Bool {
  unicode.category(c) is :nonspacing_mark | :spacing_mark | :enclosing_mark
}
