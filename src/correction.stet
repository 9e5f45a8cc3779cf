// Replaces a name in all of a bulletin's titles and scripts, apart from the text that's fixed.
import json { Json }
import unicode
import ./aired
import ./as_run { AsRun }
import ./consistency
import ./fixed { fixed_in }
import ./names { Name }
import ./plan { Draft, Plan }
import ./refusal { Refusal }
import ./story { Line, Story }

pub data Correction is Json { from: Line, to: Line }
  where from.size > 0 and to.size > 0 and from != to, "from and to must differ, and can't be empty"

// The reply to a correction. No other edit has anything to report.
pub data Corrected is Json {
  stories: List<Name>,
  skipped: List<Name>?,  // those with a match in fixed text, left out if there aren't any
}

pub fn correct(edit plan: Plan, correction: Correction, as_run: AsRun) -> Corrected {
  // No story is added, lost or moved. Each is corrected, and the reply names those that changed.
  claim plan.differs_only_in_stories(old plan)
  claim every name: Name { plan.stories.has(name) == (old plan.stories).has(name) }
  claim if succeeds {
    every name: Name {
      if (old plan.stories).get(name) is some(was) and plan.stories.get(name) is some(now) {
        is_corrected(name, was, now, correction, as_run)
      }
    }
  }

  claim if succeeds {
    every name: Name {
      result.stories.has(name) == (plan.stories.get(name) != (old plan.stories).get(name))
    }
  }

  // It also names just those in which a match was passed over.
  claim if succeeds {
    every name: Name {
      (result.skipped is some(skipped) and skipped.has(name))
        == ((old plan.stories).get(name) is some(was)
          and has_fixed_match(name, was, correction, as_run))
    }
  }

  claim if succeeds and result.skipped is some(skipped) { not skipped.is_empty() }

  // The proofs about every edit and every command rely on these.
  claim aired.is_kept(as_run, old plan, plan)
  claim if succeeds and consistency.holds(old plan, as_run) { consistency.holds(plan, as_run) }
  claim never (fails :forbidden)

  skipped = skipped_stories(plan, correction, as_run)
  names = plan.stories.keys().sorted()
  prove every name: Name { names.has(name) == plan.stories.has(name) }
  prove every i, a in names { not names[..i].has(a) }
  var changed = List<Name>()
  for at, name in names {
    invariant every other: Name { plan.stories.has(other) == (old plan.stories).has(other) }
    invariant every other: Name {
      if (old plan.stories).get(other) is some(was) and plan.stories.get(other) is some(now) {
        if names[..at].has(other) {
          is_corrected(other, was, now, correction, as_run)
        } else {
          now == was
        }
      }
    }

    invariant if consistency.holds(old plan, as_run) { consistency.holds(plan, as_run) }

    current = plan.story(name)
    draft = corrected_draft(name, current, correction, as_run)
    if draft.title == current.title and draft.script == current.script { continue }

    // Every match adds the same number of bytes, so if the whole correction fits, each step does.
    plan.write(draft, as_run)
    changed.push(name)
  }

  Corrected { stories: changed, skipped: if skipped.is_empty() { none } else { skipped } }
}

fn corrected_draft(name: Name, current: Story, correction: Correction, as_run: AsRun) -> Draft {
  claim if succeeds {
    has_corrected_text(name, current, result.title, result.script, correction, as_run)
  }

  fixed = fixed_in(as_run, name)
  var script = current.script
  for at, line in current.script {
    if not fixed.has_line(at) { script[at] = correction.apply_to(line) }
  }

  Draft {
    story: name,
    replaces: current.revision,
    title: if fixed.has_title() { current.title } else { correction.apply_to(current.title) },
    script,
    clip_seconds: current.clip_seconds,
    introduces: current.introduces,
  }
}

fn skipped_stories(plan: Plan, correction: Correction, as_run: AsRun) -> List<Name> {
  claim every name: Name {
    result.has(name)
      == (plan.stories.get(name) is some(was) and has_fixed_match(name, was, correction, as_run))
  }

  var skipped = List<Name>()
  for name, current in plan.stories {
    invariant every other: Name {
      skipped.has(other)
        == (not _rest.has(other)
          and plan.stories.get(other) is some(was)
          and has_fixed_match(other, was, correction, as_run))
    }

    if skips_a_match(name, current, correction, as_run) { skipped.push(name) }
  }

  skipped.sorted()
}

fn skips_a_match(name: Name, current: Story, correction: Correction, as_run: AsRun) -> Bool {
  claim result == has_fixed_match(name, current, correction, as_run)

  fixed = fixed_in(as_run, name)
  (fixed.has_title() and correction.matches_in(current.title))
    or any at, line in current.script { fixed.has_line(at) and correction.matches_in(line) }
}

// ## One title or line

fn Correction.apply_to(self, line: Line) -> Line {
  claim if succeeds { @turns(line, result) }

  corrected = replace_matches(line.char_list(), @from.char_list(), @to.char_list())
  text = Text.from_chars(corrected)
  prove text.chars.remaining() == corrected by {
    prove text.chars.remaining().size == corrected.size
  }

  Line.of(text) else fail Refusal.full
}

fn Correction.matches_in(self, line: Line) -> Bool {
  claim result == @has_match(line)

  (text, from) = (line.char_list(), @from.char_list())
  in_word = word_flags(text)
  any at in 0..text.size { is_match(text, in_word, at, from) }
}

fn replace_matches(text: [Char], from: [Char], to: [Char]) -> List<Char> {
  require from.size > 0
  claim result == replaced_from(0, text, from, to)

  in_word = word_flags(text)
  var corrected = List<Char>(), at = 0
  while at < text.size {
    invariant corrected + replaced_from(at, text, from, to) == replaced_from(0, text, from, to)

    if is_match(text, in_word, at, from) {
      corrected.extend(to)
      at += from.size
    } else {
      corrected.push(text[at])
      at += 1
    }
  }

  corrected
}

fn is_match(text: [Char], in_word: [Bool], at: Size, from: [Char]) -> Bool {
  end = at + from.size
  end <= text.size
    and (at == 0 or not in_word[at - 1])
    and (end == text.size or not in_word[end])
    and text[at..end] == from
}

// Says of each character whether it's a letter, a digit or an accent on one.
fn word_flags(text: [Char]) -> List<Bool> {
  claim result.size == text.size and every i, flag in result { flag == is_in_word(text, i) }

  var flags = List<Bool>()
  for c in text {
    flags.push(unicode.is_letter(c) or unicode.is_digit(c) or (is_mark(c) and flags.last() == true))
  }

  flags
}

fn is_mark(c: Char) -> Bool {
  unicode.category(c) is :nonspacing_mark | :spacing_mark | :enclosing_mark
}

// ## What a correction has to do

spec fn is_corrected(
  name: Name,
  was: Story,
  now: Story,
  correction: Correction,
  as_run: AsRun,
) -> Bool {
  is_same_text = now.title == was.title and now.script == was.script
  has_corrected_text(name, was, now.title, now.script, correction, as_run)
    and now.clip_seconds == was.clip_seconds
    and now.introduces == was.introduces
    and if is_same_text { now == was } else { now.revision == was.revision + 1 }
}

spec fn has_corrected_text(
  name: Name,
  was: Story,
  title: Line,
  script: [Line],
  correction: Correction,
  as_run: AsRun,
) -> Bool {
  (if has_started(as_run, name) { title == was.title } else { correction.turns(was.title, title) })
    and script.size == was.script.size
    and every at, line in was.script {
      if is_fixed(as_run, name, at) {
        script[at] == line
      } else {
        correction.turns(line, script[at])
      }
    }
}

spec fn has_fixed_match(name: Name, was: Story, correction: Correction, as_run: AsRun) -> Bool {
  (has_started(as_run, name) and correction.has_match(was.title))
    or any at, line in was.script { is_fixed(as_run, name, at) and correction.has_match(line) }
}

spec fn has_started(as_run: AsRun, name: Name) -> Bool {
  any airing in as_run.airings { airing.story == name }
}

spec fn is_fixed(as_run: AsRun, name: Name, line: Int) -> Bool {
  any airing in as_run.airings {
    airing.story == name and (airing.ended is not none or line <= airing.furthest_line)
  }
}

// `now` is `was` with each match replaced, and every other character as it was.
spec fn Correction.turns(self, was: Line, now: Line) -> Bool {
  now.chars.remaining()
    == replaced_from(0, was.chars.remaining(), @from.chars.remaining(), @to.chars.remaining())
}

spec fn Correction.has_match(self, line: Line) -> Bool {
  text = line.chars.remaining()
  any at in 0..text.size { matches_at(at, text, @from.chars.remaining()) }
}

spec fn replaced_from(at: Int, text: [Char], from: [Char], to: [Char]) -> [Char] {
  decreases text.size - at

  c = text.get(at) else return []
  if matches_at(at, text, from) { return to + replaced_from(at + from.size, text, from, to) }
  [c] + replaced_from(at + 1, text, from, to)
}

spec fn matches_at(at: Int, text: [Char], from: [Char]) -> Bool {
  0 <= at < at + from.size <= text.size
    and text[at..at + from.size] == from
    and not is_in_word(text, at - 1)
    and not is_in_word(text, at + from.size)
}

spec fn is_in_word(text: [Char], at: Int) -> Bool {
  c = text.get(at) else return false
  is_accent = unicode.category(c) is :nonspacing_mark | :spacing_mark | :enclosing_mark
  unicode.is_letter(c) or unicode.is_digit(c) or (is_accent and is_in_word(text, at - 1))
}
