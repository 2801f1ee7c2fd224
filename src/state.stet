// The saved data, and the rules that every change to it has to follow.
import server/saved_state
import server/store
import ./names { Name, Subject }

// The lowest rank is asked first.
pub type Rank = Int where 1 <= it <= 9999
pub data Substitute { rank: Rank, subjects: List<Subject> }

pub type State { pub roster: store.Table<Name, Substitute> = store.Table() }

pub State is store.Tables

pub const database = saved_state.Database<State>.new()

pub State is saved_state.Stored {
  fn rules(_before: State, _after: State, edit _tx: saved_state.Tx) {}
}
