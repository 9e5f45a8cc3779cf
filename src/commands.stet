// The requests that change a bulletin, and who may make each one.
import ./correction { Corrected }
import ./duties
import ./jobs { Job }
import ./names { Name, Second, national }
import ./refusal { Refusal }
import ./schedule { NewSchedule, Schedule }
import ./state { State }
import ./studio
import ./plan

pub type Command =
  | create(NewSchedule)
  | delete
  | edit_plan(plan.Edit)
  | direct(studio.Cue)
  | scroll(studio.Scroll)

// The one job that may give this command.
fn Command.job(self) -> Job {
  match self {
    :create(_) | :delete | :edit_plan(_) => :producer
    :direct(:begin(_) | :finish) => :director(national)
    :direct(:advance(request)) => :director(request.feed)
    :scroll(request) => :prompter(request.feed)
  }
}

// Edits a draft of the State, which is discarded if the command is refused.
pub fn run(
  edit state: State,
  job: Job,
  bulletin: Name,
  command: Command,
  now: Second,
) -> Corrected? {
  claim (fails :forbidden) == not is_open_to(job, command)

  // The rest are about what a job can do, by any command. It touches only the bulletin that it
  // names.
  claim every other: Name {
    if other != bulletin {
      identical(state.plan_row(other), (old state).plan_row(other))
        and identical(state.as_run_row(other), (old state).as_run_row(other))
    }
  }

  // Only a producer creates or deletes a bulletin.
  claim if job is not :producer {
    (state.plan_row(bulletin) is none) == ((old state).plan_row(bulletin) is none)
      and (state.as_run_row(bulletin) is none) == ((old state).as_run_row(bulletin) is none)
  }

  // No edit changes what's on air, or moves a prompter, and nobody changes another's feed.
  claim if (old state).plan_row(bulletin) is not none
      and (old state).as_run_row(bulletin) is some(before)
      and state.as_run_row(bulletin) is some(after) {
    duties.may_change_record(job, before, after)
  }

  // Only producers edit.
  claim if (old state).plan_row(bulletin) is some(before)
      and state.plan_row(bulletin) is some(after) {
    duties.may_change_plan(job, before, after)
  }

  if job != command.job() { fail Refusal.forbidden }
  match command {
    :create(request) => state.create(bulletin, Schedule(request))
    :delete => state.delete(bulletin)
    :edit_plan(change) => return state.edit_plan(bulletin, change)
    :direct(cue) => state.direct(bulletin, cue, now)
    :scroll(request) => state.scroll(bulletin, request, now)
  }

  none
}

spec fn is_open_to(job: Job, command: Command) -> Bool {
  match job {
    :producer => command is :create(_) | :delete | :edit_plan(_)
    :director(feed) => match command {
      :direct(:advance(request)) => request.feed == feed
      :direct(_) => feed == national
      else => false
    }
    :prompter(feed) => command is :scroll(request) and request.feed == feed
    :monitor => false
  }
}
