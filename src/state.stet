// The saved data. state_rules.stet has the rules that every change to it has to follow, and
// state_terms.stet has the terms that the claims here use.
part state_rules, state_terms

import settings { Given }
import time
import zone { Zone }
import server/saved_state
import server/store
import ./absences { Absence, AbsenceId, Event, Job, PassReason }
import ./calendar
import ./names { Name, Subject }
import ./shifts { Cutoff, Shift }

// The lowest rank is asked first.
pub type Rank = Int where 1 <= it <= 9999
pub data Substitute { rank: Rank, subjects: Set<Subject> }

pub data RosterIndexes { rank: store.Index<(Rank, Name)> }

pub RosterIndexes is store.Indexes<Name, Substitute> {
  fn add_keys(edit self, name: Name, substitute: Substitute) { @rank.add((substitute.rank, name)) }
}

pub data DayAway {}

pub data AbsenceIndexes {
  open: store.Index<AbsenceId>,  // those that still need a substitute, oldest first
  date_and_teacher: store.Index<(time.Date, Name)>,  // all, in the order that signing in shows them
  taker: store.Index<(Name, time.Date)>,  // each person's bookings and offers
}

pub AbsenceIndexes is store.Indexes<AbsenceId, Absence> {
  fn add_keys(edit self, id: AbsenceId, absence: Absence) {
    date = absence.job.shift.date
    if absence.is_open() { @open.add(id) }
    @date_and_teacher.add((date, absence.job.teacher))
    if absence.taker() is some(name) { @taker.add((name, date)) }
  }
}

// The history has an entry for each event, and they count from 1.
pub type EntryId = Int
pub data Entry { absence: AbsenceId, event: Event }

pub data EntryIndexes {
  substitute: store.Index<Name>,
  pass: store.Index<(AbsenceId, Name)>,
  hours_change: store.Index<AbsenceId>,
}

pub EntryIndexes is store.Indexes<EntryId, Entry> {
  fn add_keys(edit self, _id: EntryId, entry: Entry) {
    if entry.event.substitute() is some(name) { @substitute.add(name) }
    if entry.event is :passed(name, _) { @pass.add_unique((entry.absence, name)) }
    if entry.event is :hours_changed(_, _, _) { @hours_change.add(entry.absence) }
  }
}

pub type State {
  pub roster: store.Table<Name, Substitute, store.InMemory, RosterIndexes> = store.Table(),
  pub days_away: store.Table<(Name, time.Date), DayAway> = store.Table(),

  // Only this module edits these two, so an absence can't change without an entry that tells of it.
  pub readonly absences: store.Table<AbsenceId, Absence, store.InMemory, AbsenceIndexes> =
    store.Table(),
  pub readonly history: store.Table<EntryId, Entry, store.InMemory, EntryIndexes> = store.Table(),
}

pub State is store.Tables

pub const database = saved_state.Database<State>.new()

pub fn State.new() -> State { State {} }

// ## Reading and recording

// Looks up an id that came from the State, and not from a client.
pub fn State.absence(self, id: AbsenceId) -> Absence {
  @absences.get(id) else panic("an absence is never removed")
}

// Returns an absence with the hours that it had just after this entry was made.
pub fn State.absence_as_of(self, id: AbsenceId, key: EntryId) -> Absence {
  claim @had_job_at(id, key, result.job)

  var absence = @absence(id)
  var later = @history.all_with_key(it => it.hours_change, id).after(key)
  spec changes = later.rows_left()
  prove every other: EntryId {
    if key < other and @changes_hours(id, other) { changes.get(other) is not none }
  }

  if later.next() is some(next) {
    prove every other: EntryId {
      if changes.get(other) is not none { next.key() <= other }
    }

    :hours_changed(from, _, _) =
      next.value().event else panic("only changes of hours are in this index")
    absence.job.shift = from
  }

  absence
}

pub fn State.open_ids(self) -> List<AbsenceId> {
  claim every id: AbsenceId {
    result.has(id) == (@absences.row(id)?.status is some(:waiting | :standing_by | :offered(_)))
  }

  @absences.all_by(it => it.open).keys()
}

pub fn State.open_count(self) -> Size { @absences.all_by(it => it.open).count() }

// Returns the jobs on a date that someone is booked for, or holds the offer for.
pub fn State.taken_by(self, name: Name, date: time.Date) -> List<(AbsenceId, Absence)> {
  claim every id: AbsenceId {
    if @absences.row(id) is some(absence)
        and absence.taker() == name
        and absence.job.shift.date == date {
      result.has((id, absence))
    }
  }

  claim every (id, absence) in result {
    absence.taker() == name and absence.job.shift.date == date and @absences.row(id) == absence
  }

  @absences.all_with_key(it => it.taker, (name, date)).to_list()
}

// Returns those of someone's bookings and offers that overlap a shift.
pub fn State.taken_during(self, name: Name, shift: Shift) -> List<(AbsenceId, Absence)> {
  claim every id: AbsenceId {
    if @absences.row(id) is some(absence)
        and absence.taker() == name
        and absence.job.shift.overlaps(shift) {
      result.has((id, absence))
    }
  }

  claim every (id, absence) in result {
    absence.taker() == name and absence.job.shift.overlaps(shift) and @absences.row(id) == absence
  }

  var jobs = @taken_by(name, shift.date)
  jobs.retain(((_, absence)) => absence.job.shift.overlaps(shift))
  jobs
}

// Returns why this absence passed on from someone, if it did.
pub fn State.pass_reason(self, id: AbsenceId, name: Name) -> PassReason? {
  claim (result is not none) == @has_lost(id, name)
  claim every reason: PassReason { (result == reason) == @has_entry(id, :passed(name, reason)) }

  (_, entry) = try @history.find(it => it.pass, (id, name))
  :passed(_, reason) = entry.event else panic("only passes are in this index")
  reason
}

pub fn State.add_absence(edit self, job: Job, cutoff: Cutoff?) -> AbsenceId {
  claim if (old self).agrees_with_history() { @agrees_with_history() }

  id = AbsenceId(@absences.size() + 1)
  @absences.insert(id, Absence { job, status: :waiting, cutoff })
  @history.insert(@history.size() + 1, Entry { absence: id, event: :posted })
  id
}

pub fn State.record(edit self, id: AbsenceId, event: Event) {
  proved require @can_come_next(id, event)
  claim if (old self).agrees_with_history() { @agrees_with_history() }
  claim every other: AbsenceId, told: Event {
    @has_entry(other, told)
      == ((old self).has_entry(other, told) or (other == id and told == event))
  }

  claim every other: AbsenceId, name: Name {
    @has_lost(other, name)
      == ((old self).has_lost(other, name)
        or (other == id and event is :passed(from, _) and from == name))
  }

  // The new entry goes with the hours that the job now has, and each earlier one keeps its own.
  claim if (old self).agrees_with_history() {
    @absences.row(id) is some(changed) and @had_job_at(id, @history.size(), changed.job)
  }

  claim every other: AbsenceId, key: EntryId, job: Job {
    if (old self).agrees_with_history()
        and (old self).history.row(key) is not none
        and (old self).had_job_at(other, key, job) {
      @had_job_at(other, key, job)
    }
  }

  var absence = @absence(id)
  if event.status_after() is some(status) { absence.status = status }
  if event is :hours_changed(_, shift, _) { absence.job.shift = shift }
  @absences.put(id, absence)
  @history.insert(@history.size() + 1, Entry { absence: id, event })
}
