// The stored data, and the rules that every change to it has to follow.
import server/saved_state
import server/store
import ./mirror { Mirror }
import ./refusal { Refusal }
import ./shape { Name, Shape }

const max_volumes = 10_000

pub type State { mirrors: store.Table<Name, Mirror> = store.Table(max_rows: max_volumes) }

pub State is store.Tables

pub const database = saved_state.Database<State>.new()

pub State is saved_state.Stored {
  fn rules(_before: State, _after: State, edit _tx: saved_state.Tx) {}
}

pub fn State.mirror(self, volume: Name) -> Mirror {
  @mirrors.get(volume) else fail Refusal.no_volume
}

pub fn State.create(edit self, volume: Name, shape: Shape) {
  if @mirrors.has(volume) { fail Refusal.exists }
  if @mirrors.size() >= max_volumes { fail Refusal.too_many }
  @mirrors.insert(volume, Mirror(shape))
}
