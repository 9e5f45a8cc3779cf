// The stored data.
import server/saved_state
import server/store
import ./names { Name }
import ./refusal { Refusal }
import ./schedule { Schedule }

const max_bulletins = 1_000

pub type State { schedules: store.Table<Name, Schedule> = store.Table(max_rows: max_bulletins) }

pub State is store.Tables

pub const database = saved_state.Database<State>.new()

pub State is saved_state.Stored {
  fn rules(_before: State, _after: State, edit _tx: saved_state.Tx) {}
}

pub fn State.new() -> State { State {} }

pub fn State.bulletin_names(self) -> List<Name> { @schedules.all().keys() }

pub fn State.create(edit self, bulletin: Name, schedule: Schedule) {
  if @schedules.has(bulletin) { fail Refusal.exists }
  if @schedules.size() >= max_bulletins { fail Refusal.full }
  @schedules.insert(bulletin, schedule)
}
