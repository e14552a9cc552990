// All that the server saves.
import server/saved_state
import server/store
import ./collection { Collection }
import ./edits { Edit }

pub type State { pub readonly collection: Collection = Collection.new() }

pub State is store.Tables

pub const database = saved_state.Database<State>.new()

pub State is saved_state.Stored {
  fn rules(_before: State, _after: State, edit _tx: saved_state.Tx) {}
}

pub fn State.submit(edit self, change: Edit) { edits.apply(edit @collection, change) }
