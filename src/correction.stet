// Replaces a name in one title or line of a script.
import json { Json }
import unicode
import ./refusal { Refusal }
import ./story { Line }

pub data Correction is Json { from: Line, to: Line }
  where from.size > 0 and to.size > 0 and from != to, "from and to must differ, and can't be empty"

pub fn Correction.apply_to(self, line: Line) -> Line {
  claim if succeeds { @turns(line, result) }

  corrected = replace_matches(line.char_list(), @from.char_list(), @to.char_list())
  text = Text.from_chars(corrected)
  prove text.chars.remaining() == corrected by {
    prove text.chars.remaining().size == corrected.size
  }

  Line.of(text) else fail Refusal.full
}

pub fn Correction.matches_in(self, line: Line) -> Bool {
  claim result == @has_match(line)

  (text, from) = (line.char_list(), @from.char_list())
  in_word = word_flags(text)
  any at in 0..text.size { is_match(text, in_word, at, from) }
}

fn replace_matches(text: [Char], from: [Char], to: [Char]) -> List<Char> {
  require from.size > 0
  claim result == replaced_from(0, text, from, to)

  in_word = word_flags(text)
  var corrected = List<Char>(), at = 0
  while at < text.size {
    invariant corrected + replaced_from(at, text, from, to) == replaced_from(0, text, from, to)

    if is_match(text, in_word, at, from) {
      corrected.extend(to)
      at += from.size
    } else {
      corrected.push(text[at])
      at += 1
    }
  }

  corrected
}

fn is_match(text: [Char], in_word: [Bool], at: Size, from: [Char]) -> Bool {
  end = at + from.size
  end <= text.size
    and (at == 0 or not in_word[at - 1])
    and (end == text.size or not in_word[end])
    and text[at..end] == from
}

// Says of each character whether it's a letter, a digit or an accent on one.
fn word_flags(text: [Char]) -> List<Bool> {
  claim result.size == text.size and every i, flag in result { flag == is_in_word(text, i) }

  var flags = List<Bool>()
  for c in text {
    flags.push(unicode.is_letter(c) or unicode.is_digit(c) or (is_mark(c) and flags.last() == true))
  }

  flags
}

fn is_mark(c: Char) -> Bool {
  unicode.category(c) is :nonspacing_mark | :spacing_mark | :enclosing_mark
}

// ## What a correction has to do

// `now` is `was` with each match replaced, and every other character as it was.
pub spec fn Correction.turns(self, was: Line, now: Line) -> Bool {
  now.chars.remaining()
    == replaced_from(0, was.chars.remaining(), @from.chars.remaining(), @to.chars.remaining())
}

pub spec fn Correction.has_match(self, line: Line) -> Bool {
  text = line.chars.remaining()
  any at in 0..text.size { matches_at(at, text, @from.chars.remaining()) }
}

spec fn replaced_from(at: Int, text: [Char], from: [Char], to: [Char]) -> [Char] {
  decreases text.size - at

  c = text.get(at) else return []
  if matches_at(at, text, from) { return to + replaced_from(at + from.size, text, from, to) }
  [c] + replaced_from(at + 1, text, from, to)
}

spec fn matches_at(at: Int, text: [Char], from: [Char]) -> Bool {
  0 <= at < at + from.size <= text.size
    and text[at..at + from.size] == from
    and not is_in_word(text, at - 1)
    and not is_in_word(text, at + from.size)
}

spec fn is_in_word(text: [Char], at: Int) -> Bool {
  c = text.get(at) else return false
  is_accent = unicode.category(c) is :nonspacing_mark | :spacing_mark | :enclosing_mark
  unicode.is_letter(c) or unicode.is_digit(c) or (is_accent and is_in_word(text, at - 1))
}
