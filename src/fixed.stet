// Decides how much of a story is fixed, because it has aired. WRITE and CORRECT both go by this,
// and aired.stet checks them by itself.
import ./as_run { AsRun }
import ./names { Name }
import ./story { Story }

// A story that has ended in any region is fixed whole. Of one that's on air, only the lines below
// the furthest that any prompter has reached can change.
pub type Fixed = nothing | down_to(line: Size) | everything

pub fn fixed_in(as_run: AsRun, story: Name) -> Fixed {
  airings = as_run.airings.filter(airing => airing.story == story)
  furthest = airings.max_by(airing => airing.furthest_line) else return :nothing
  if airings.all(airing => airing.is_on_air()) {
    :down_to(furthest.furthest_line)
  } else {
    :everything
  }
}

pub fn Fixed.has_title(self) -> Bool { self is not :nothing }

pub fn Fixed.has_line(self, line: Size) -> Bool {
  match self {
    :nothing => false
    :down_to(furthest) => line <= furthest
    :everything => true
  }
}

pub fn Fixed.allows_rewrite(self, current: Story, rewritten: Story) -> Bool {
  match self {
    :nothing => true
    :down_to(furthest) => rewritten.title == current.title
      and rewritten.clip_seconds == current.clip_seconds
      and rewritten.introduces == current.introduces
      and rewritten.script.first_items(furthest + 1) == current.script.first_items(furthest + 1)
    :everything => false
  }
}
