// The stored data.
import server/saved_state
import server/store
import ./names { Name }
import ./plan { Plan }
import ./refusal { Refusal }
import ./schedule { Schedule }

const max_bulletins = 1_000

pub type State { plans: store.Table<Name, Plan> = store.Table(max_rows: max_bulletins) }

pub State is store.Tables

pub const database = saved_state.Database<State>.new()

pub State is saved_state.Stored {
  fn rules(_before: State, _after: State, edit _tx: saved_state.Tx) {}
}

pub fn State.new() -> State { State {} }

pub fn State.bulletin_names(self) -> List<Name> { @plans.all().keys() }

pub fn State.plan(self, bulletin: Name) -> Plan {
  @plans.get(bulletin) else fail Refusal.no_bulletin
}

pub fn State.create(edit self, bulletin: Name, schedule: Schedule) {
  if @plans.has(bulletin) { fail Refusal.exists }
  if @plans.size() >= max_bulletins { fail Refusal.full }
  @plans.insert(bulletin, Plan(schedule))
}

pub fn State.edit_plan(edit self, bulletin: Name, change: plan.Edit) {
  var edited = @plan(bulletin)
  edited.apply(change)
  @plans.put(bulletin, edited)
}
