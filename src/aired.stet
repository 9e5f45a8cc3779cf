// What an edit has to leave alone. The store tests every change against this. It shares no code
// with the edits' own checks, so that one slip can't change both.
import ./as_run { Airing, AsRun }
import ./plan { Plan }
import ./story { Story }

pub fn is_kept(as_run: AsRun, before: Plan, after: Plan) -> Bool {
  as_run.airings.all(airing => {
    was = before.stories.get(airing.story) else return true
    after.stories.get(airing.story) is some(now) and looks_the_same(airing, was, now)
  })
}

// A story that has ended is fixed. One that's on air is fixed down to the furthest line that its
// prompter has reached, so that the prompter's line keeps its number and its words.
fn looks_the_same(airing: Airing, was: Story, now: Story) -> Bool {
  if airing.ended is not none { return now == was }
  now.title == was.title
    and now.clip_seconds == was.clip_seconds
    and now.introduces == was.introduces
    and every line in 0..=airing.furthest_line { now.script.get(line) == was.script.get(line) }
}
