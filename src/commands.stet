// The requests that change a bulletin, and who may make each one.
import ./jobs { Job }
import ./names { Name, Second, national }
import ./plan
import ./refusal { Refusal }
import ./schedule { NewSchedule, Schedule }
import ./state { State }
import ./studio

pub type Command =
  | create(NewSchedule)
  | delete
  | edit_plan(plan.Edit)
  | direct(studio.Cue)
  | scroll(studio.Scroll)

// The one job that may give this command.
fn Command.job(self) -> Job {
  match self {
    :create(_) | :delete | :edit_plan(_) => :producer
    :direct(:begin(_) | :finish) => :director(national)
    :direct(:advance(request)) => :director(request.feed)
    :scroll(request) => :prompter(request.feed)
  }
}

// Edits a draft of the State, which is discarded if the command is refused.
pub fn run(edit state: State, job: Job, bulletin: Name, command: Command, now: Second) {
  if job != command.job() { fail Refusal.forbidden }
  match command {
    :create(request) => state.create(bulletin, Schedule(request))
    :delete => state.delete(bulletin)
    :edit_plan(change) => state.edit_plan(bulletin, change)
    :direct(cue) => state.direct(bulletin, cue, now)
    :scroll(request) => state.scroll(bulletin, request, now)
  }
}
