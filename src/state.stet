// The saved data, and the rules that every change to it has to follow.
import time
import server/saved_state
import server/store
import ./absences { Absence, AbsenceId, Event, Job }
import ./names { Name, Subject }

// The lowest rank is asked first.
pub type Rank = Int where 1 <= it <= 9999
pub data Substitute { rank: Rank, subjects: List<Subject> }

pub data AbsenceIndexes {
  open: store.Index<AbsenceId>,  // those that still need a substitute, oldest first
  teacher: store.Index<(time.Date, Name)>,
}

pub AbsenceIndexes is store.Indexes<AbsenceId, Absence> {
  fn add_keys(edit self, id: AbsenceId, absence: Absence) {
    @open.add(id)
    @teacher.add((absence.job.shift.date, absence.job.teacher))
  }
}

// The history has an entry for each event, and they count from 1.
pub type EntryId = Int
pub data Entry { absence: AbsenceId, event: Event }

pub type State {
  pub roster: store.Table<Name, Substitute> = store.Table(),

  // Only this module edits these two, so an absence can't change without an entry that tells of it.
  pub readonly absences: store.Table<AbsenceId, Absence, store.InMemory, AbsenceIndexes> =
    store.Table(),
  pub readonly history: store.Table<EntryId, Entry> = store.Table(),
}

pub State is store.Tables

pub const database = saved_state.Database<State>.new()

pub State is saved_state.Stored {
  fn rules(_before: State, _after: State, edit _tx: saved_state.Tx) {}
}

// Looks up an id that came from the State, and not from a client.
pub fn State.absence(self, id: AbsenceId) -> Absence {
  @absences.get(id) else panic("an absence is never removed")
}

pub fn State.add_absence(edit self, job: Job) -> AbsenceId {
  id = AbsenceId(@absences.size() + 1)
  @absences.insert(id, Absence { job, status: :waiting })
  @history.insert(@history.size() + 1, Entry { absence: id, event: :posted })
  id
}
