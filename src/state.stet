// The stored data. On disk, a block is still called a lane, and a place a slot.
import server/saved_state
import server/store
import ./aired
import ./as_run { AsRun, keeps_history }
import ./consistency
import ./correction { Corrected }
import ./names { Name, Second }
import ./plan { Plan }
import ./refusal { Refusal }
import ./schedule { Schedule }
import ./studio
import ./version { Version, version_of }

const max_bulletins = 1_000

// A bulletin has a row in each table. They're apart so that a scroll doesn't save every script
// again.
pub type State {
  plans: store.Table<Name, Plan> = store.Table(max_rows: max_bulletins),
  as_runs: store.Table<Name, AsRun> = store.Table(max_rows: max_bulletins),
}

pub State is store.Tables

pub const database = saved_state.Database<State>.new()

pub State is saved_state.Stored {
  // This runs after every change, and nothing is saved if a rule is broken.
  fn rules(before: State, after: State, edit tx: saved_state.Tx) {
    history_is_kept = after.as_runs.all_changes(before.as_runs, (_, was, now) => {
      match (was, now) {
        (none, _) => true
        (some(earlier), some(later)) => keeps_history(earlier, later)
        (some(deleted), none) => deleted.segments_begun == 0 or deleted.is_finished
      }
    })

    kept_history = tx.keeps_rule("the record of what aired only grows", history_is_kept)
    proved require kept_history

    stories_are_kept = after.plans.all_changes(before.plans, (bulletin, was, now) => {
      earlier = was else return true
      later = now else return not after.as_runs.has(bulletin)
      before.as_runs.get(bulletin) is not some(record) or aired.is_kept(record, earlier, later)
    })

    kept_stories = tx.keeps_rule("no edit changes what has aired", stories_are_kept)
    proved require kept_stories

    schedules_are_kept = after.plans.all_changes(before.plans, (_, was, now) => {
      earlier = was else return true
      now is not some(later) or later.schedule == earlier.schedule
    })

    kept_schedules = tx.keeps_rule("a bulletin's regions and joins are fixed", schedules_are_kept)
    proved require kept_schedules

    // This one is only proved. The tests that break a rule on purpose skip it.
    if not tx.skips_proof {
      proved require if before.is_consistent() { after.is_consistent() }
    }
  }
}

pub spec fn State.plan_row(self, bulletin: Name) -> Plan? { @plans.row(bulletin) }
pub spec fn State.as_run_row(self, bulletin: Name) -> AsRun? { @as_runs.row(bulletin) }

pub spec fn State.is_consistent(self) -> Bool {
  every bulletin: Name {
    match (@plans.row(bulletin), @as_runs.row(bulletin)) {
      (some(plan), some(record)) => consistency.holds(plan, record)
      (none, none) => true
      else => false
    }
  }
}

pub fn State.new() -> State {
  claim result.is_consistent()

  State {}
}

pub fn State.bulletin_names(self) -> List<Name> { @plans.all().keys() }

// Reads both of a bulletin's rows, so that a watch on this is woken by a change to either.
pub fn State.is_missing(self, bulletin: Name) -> Bool {
  not (@plans.has(bulletin) and @as_runs.has(bulletin))
}

pub fn State.plan(self, bulletin: Name) -> Plan {
  @plans.get(bulletin) else fail Refusal.no_bulletin
}

pub fn State.as_run(self, bulletin: Name) -> AsRun {
  @as_runs.get(bulletin) else fail Refusal.no_bulletin
}

pub fn State.version(self, bulletin: Name, feed: Name, now: Second) -> Version {
  version_of(@plan(bulletin), @as_run(bulletin), feed, now)
}

pub fn State.create(edit self, bulletin: Name, schedule: Schedule) {
  if @plans.has(bulletin) { fail Refusal.exists }
  if @plans.size() >= max_bulletins { fail Refusal.full }
  @plans.insert(bulletin, Plan(schedule))
  @as_runs.insert(bulletin, AsRun())
}

pub fn State.delete(edit self, bulletin: Name) {
  if @as_run(bulletin).segment() is not none { fail Refusal.on_air }
  @plans.remove(bulletin)
  @as_runs.remove(bulletin)
}

pub fn State.edit_plan(edit self, bulletin: Name, change: plan.Edit) -> Corrected? {
  // No edit changes what's on air, or moves a prompter.
  claim identical(@as_runs, old @as_runs)

  // One that's refused changes nothing, however far it had got.
  claim if fails { identical(self, old self) }

  var edited = @plan(bulletin)
  corrected = edited.apply(change, @as_run(bulletin))
  @plans.put(bulletin, edited)
  corrected
}

pub fn State.direct(edit self, bulletin: Name, cue: studio.Cue, now: Second) {
  var remaining = @plan(bulletin), record = @as_run(bulletin)
  studio.direct(edit remaining, edit record, cue, now)
  @plans.put(bulletin, remaining)
  @as_runs.put(bulletin, record)
}

pub fn State.scroll(edit self, bulletin: Name, request: studio.Scroll, now: Second) {
  var record = @as_run(bulletin)
  studio.scroll(@plan(bulletin), edit record, request, now)
  @as_runs.put(bulletin, record)
}
