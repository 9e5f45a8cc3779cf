// The requests that change a bulletin, and who may make each one.
import ./jobs { Job }
import ./names { Name }
import ./plan
import ./refusal { Refusal }
import ./schedule { NewSchedule, Schedule }
import ./state { State }

pub type Command = create(NewSchedule) | edit_plan(plan.Edit)

// Edits a draft of the State, which is discarded if the command is refused.
pub fn run(edit state: State, job: Job, bulletin: Name, command: Command) {
  if job is not :producer { fail Refusal.forbidden }
  match command {
    :create(request) => state.create(bulletin, Schedule(request))
    :edit_plan(change) => state.edit_plan(bulletin, change)
  }
}
