// The saved data. state_rules.stet has the rules that every change to it has to follow.
part state_rules

import settings { Given }
import time
import zone { Zone }
import server/saved_state
import server/store
import ./absences { Absence, AbsenceId, Event, Job, PassReason }
import ./calendar
import ./names { Name, Subject }
import ./shifts { Cutoff, Shift }

// The lowest rank is asked first.
pub type Rank = Int where 1 <= it <= 9999
pub data Substitute { rank: Rank, subjects: Set<Subject> }

pub data RosterIndexes { rank: store.Index<(Rank, Name)> }

pub RosterIndexes is store.Indexes<Name, Substitute> {
  fn add_keys(edit self, name: Name, substitute: Substitute) { @rank.add((substitute.rank, name)) }
}

pub data DayAway {}

pub data AbsenceIndexes {
  open: store.Index<AbsenceId>,  // those that still need a substitute, oldest first
  date_and_teacher: store.Index<(time.Date, Name)>,  // all, in the order that signing in shows them
  taker: store.Index<(Name, time.Date)>,  // each person's bookings and offers
}

pub AbsenceIndexes is store.Indexes<AbsenceId, Absence> {
  fn add_keys(edit self, id: AbsenceId, absence: Absence) {
    date = absence.job.shift.date
    if absence.is_open() { @open.add(id) }
    @date_and_teacher.add((date, absence.job.teacher))
    if absence.taker() is some(name) { @taker.add((name, date)) }
  }
}

// The history has an entry for each event, and they count from 1.
pub type EntryId = Int
pub data Entry { absence: AbsenceId, event: Event }

pub data EntryIndexes {
  substitute: store.Index<Name>,
  pass: store.Index<(AbsenceId, Name)>,
  hours_change: store.Index<AbsenceId>,
}

pub EntryIndexes is store.Indexes<EntryId, Entry> {
  fn add_keys(edit self, _id: EntryId, entry: Entry) {
    if entry.event.substitute() is some(name) { @substitute.add(name) }
    if entry.event is :passed(name, _) { @pass.add_unique((entry.absence, name)) }
    if entry.event is :hours_changed(_, _, _) { @hours_change.add(entry.absence) }
  }
}

pub type State {
  pub roster: store.Table<Name, Substitute, store.InMemory, RosterIndexes> = store.Table(),
  pub days_away: store.Table<(Name, time.Date), DayAway> = store.Table(),

  // Only this module edits these two, so an absence can't change without an entry that tells of it.
  pub readonly absences: store.Table<AbsenceId, Absence, store.InMemory, AbsenceIndexes> =
    store.Table(),
  pub readonly history: store.Table<EntryId, Entry, store.InMemory, EntryIndexes> = store.Table(),
}

pub State is store.Tables

pub const database = saved_state.Database<State>.new()

pub fn State.new() -> State { State {} }

// ## Terms for claims

// Nobody has two jobs that overlap, counting both their bookings and the offers that they hold.
pub spec fn State.has_no_clash(self) -> Bool {
  every first: AbsenceId, second: AbsenceId {
    if first != second and @absences.row(first) is some(a) and @absences.row(second) is some(b) {
      a.taker() is none or a.taker() != b.taker() or not a.job.shift.overlaps(b.job.shift)
    }
  }
}

pub proof fn new_state_has_no_clash() { claim State {}.has_no_clash() }

// Whether someone has neither a booking nor an offer in these hours.
pub spec fn State.is_free(self, name: Name, shift: Shift) -> Bool {
  every id: AbsenceId {
    if @absences.row(id) is some(absence) and absence.taker() == name {
      not absence.job.shift.overlaps(shift)
    }
  }
}

pub spec fn State.has_same_jobs(self, before: State) -> Bool {
  every id: AbsenceId { @absences.row(id)?.job == before.absences.row(id)?.job }
}

// Whether the history tells of this event.
pub spec fn State.has_entry(self, id: AbsenceId, event: Event) -> Bool {
  any key: EntryId {
    @history.row(key) is some(entry) and entry.absence == id and entry.event == event
  }
}

// Whether this absence has passed on from someone, who lost its offer or withdrew.
pub spec fn State.has_lost(self, id: AbsenceId, name: Name) -> Bool {
  any key: EntryId {
    @history.row(key) is some(entry)
      and entry.absence == id
      and entry.event is :passed(from, _)
      and from == name
  }
}

// Whether the history has an offer of this absence to someone.
pub spec fn State.was_offered(self, id: AbsenceId, name: Name) -> Bool {
  any key: EntryId {
    @history.row(key) is some(entry)
      and entry.absence == id
      and entry.event is :offered(offer)
      and offer.holder == name
  }
}

// Whether this is an absence's job, with the hours that it had just after an entry was made. Those
// are the ones that its next change replaced, or else the ones that it still has.
pub spec fn State.had_job_at(self, id: AbsenceId, key: EntryId, job: Job) -> Bool {
  absence = @absences.row(id) else return false
  (job == absence.job and every later: EntryId { not (key < later and @changes_hours(id, later)) })
    or any next: EntryId {
      key < next
        and @history.row(next) is some(entry)
        and entry.absence == id
        and entry.event is :hours_changed(from, _, _)
        and job == Job { ..absence.job, shift: from }
        and every between: EntryId { not (key < between < next and @changes_hours(id, between)) }
    }
}

spec fn State.changes_hours(self, id: AbsenceId, key: EntryId) -> Bool {
  @history.row(key) is some(entry)
    and entry.absence == id
    and entry.event is :hours_changed(_, _, _)
}

// Whether this absence had already passed on from someone when an entry was made.
pub spec fn State.had_lost_before(self, id: AbsenceId, name: Name, key: EntryId) -> Bool {
  any earlier: EntryId {
    earlier < key
      and @history.row(earlier) is some(entry)
      and entry.absence == id
      and entry.event is :passed(from, _)
      and from == name
  }
}

// Clients learn of events from the history, so it has to tell the same story as the absences.
pub spec fn State.agrees_with_history(self) -> Bool {
  @is_each_status_told()
    and @is_each_loss_final()
    and @names_only_those_asked()
    and @is_history_in_order()
    and @names_nobody_after_their_turn()
}

spec fn State.is_each_status_told(self) -> Bool {
  every id: AbsenceId {
    if @absences.row(id)?.status.cause() is some(event) { @has_entry(id, event) }
  }
}

spec fn State.is_each_loss_final(self) -> Bool {
  every id: AbsenceId, name: Name {
    if @has_lost(id, name) {
      @absences.row(id) is some(absence) and not absence.status.is_about(name)
    }
  }
}

spec fn State.names_only_those_asked(self) -> Bool {
  every key: EntryId, name: Name {
    if @history.row(key) is some(entry) and entry.event.is_about(name) {
      @was_offered(entry.absence, name)
    }
  }
}

// The next entry will come after all of these.
spec fn State.is_history_in_order(self) -> Bool {
  every key: EntryId {
    if @history.row(key) is not none { key <= @history.size() }
  }
}

spec fn State.names_nobody_after_their_turn(self) -> Bool {
  every key: EntryId, name: Name {
    if @history.row(key) is some(entry) and entry.event.is_about(name) {
      not @had_lost_before(entry.absence, name, key)
    }
  }
}

pub proof fn new_state_agrees_with_history() { claim State {}.agrees_with_history() }

// Whether an event can be the next one for an absence. An offer has to end before another is made.
pub spec fn State.can_come_next(self, id: AbsenceId, event: Event) -> Bool {
  absence = @absences.row(id) else return false
  match event {
    :posted => false
    :standing_by => absence.status is :waiting
    :offered(offer) => absence.status is :waiting | :standing_by and not @has_lost(id, offer.holder)
    :passed(name, :withdrawn) => absence.status == :filled(name)
    :passed(name, _) | :filled(name) => absence.status is :offered(offer) and offer.holder == name
    :nobody_left | :job_over => absence.status is :waiting | :standing_by
    :canceled(taker) => absence.status is not :canceled(_) and taker == absence.taker()
    :hours_changed(from, _, taker) => from == absence.job.shift and taker == absence.taker()
  }
}

// ## Reading and recording

// Looks up an id that came from the State, and not from a client.
pub fn State.absence(self, id: AbsenceId) -> Absence {
  @absences.get(id) else panic("an absence is never removed")
}

// Returns an absence with the hours that it had just after this entry was made.
pub fn State.absence_as_of(self, id: AbsenceId, key: EntryId) -> Absence {
  claim @had_job_at(id, key, result.job)

  var absence = @absence(id)
  var later = @history.all_with_key(it => it.hours_change, id).after(key)
  spec changes = later.rows_left()
  prove every other: EntryId {
    if key < other and @changes_hours(id, other) { changes.get(other) is not none }
  }

  if later.next() is some(next) {
    prove every other: EntryId {
      if changes.get(other) is not none { next.key() <= other }
    }

    :hours_changed(from, _, _) =
      next.value().event else panic("only changes of hours are in this index")
    absence.job.shift = from
  }

  absence
}

pub fn State.open_ids(self) -> List<AbsenceId> {
  claim every id: AbsenceId {
    result.has(id) == (@absences.row(id)?.status is some(:waiting | :standing_by | :offered(_)))
  }

  @absences.all_by(it => it.open).keys()
}

pub fn State.open_count(self) -> Size { @absences.all_by(it => it.open).count() }

// Returns the jobs on a date that someone is booked for, or holds the offer for.
pub fn State.taken_by(self, name: Name, date: time.Date) -> List<(AbsenceId, Absence)> {
  claim every id: AbsenceId {
    if @absences.row(id) is some(absence)
        and absence.taker() == name
        and absence.job.shift.date == date {
      result.has((id, absence))
    }
  }

  claim every (id, absence) in result {
    absence.taker() == name and absence.job.shift.date == date and @absences.row(id) == absence
  }

  @absences.all_with_key(it => it.taker, (name, date)).to_list()
}

// Returns those of someone's bookings and offers that overlap a shift.
pub fn State.taken_during(self, name: Name, shift: Shift) -> List<(AbsenceId, Absence)> {
  claim every id: AbsenceId {
    if @absences.row(id) is some(absence)
        and absence.taker() == name
        and absence.job.shift.overlaps(shift) {
      result.has((id, absence))
    }
  }

  claim every (id, absence) in result {
    absence.taker() == name and absence.job.shift.overlaps(shift) and @absences.row(id) == absence
  }

  var jobs = @taken_by(name, shift.date)
  jobs.retain(((_, absence)) => absence.job.shift.overlaps(shift))
  jobs
}

// Returns why this absence passed on from someone, if it did.
pub fn State.pass_reason(self, id: AbsenceId, name: Name) -> PassReason? {
  claim (result is not none) == @has_lost(id, name)
  claim every reason: PassReason { (result == reason) == @has_entry(id, :passed(name, reason)) }

  (_, entry) = try @history.find(it => it.pass, (id, name))
  :passed(_, reason) = entry.event else panic("only passes are in this index")
  reason
}

pub fn State.add_absence(edit self, job: Job, cutoff: Cutoff?) -> AbsenceId {
  claim if (old self).agrees_with_history() { @agrees_with_history() }

  id = AbsenceId(@absences.size() + 1)
  @absences.insert(id, Absence { job, status: :waiting, cutoff })
  @history.insert(@history.size() + 1, Entry { absence: id, event: :posted })
  id
}

pub fn State.record(edit self, id: AbsenceId, event: Event) {
  proved require @can_come_next(id, event)
  claim if (old self).agrees_with_history() { @agrees_with_history() }
  claim every other: AbsenceId, told: Event {
    @has_entry(other, told)
      == ((old self).has_entry(other, told) or (other == id and told == event))
  }

  claim every other: AbsenceId, name: Name {
    @has_lost(other, name)
      == ((old self).has_lost(other, name)
        or (other == id and event is :passed(from, _) and from == name))
  }

  // The new entry goes with the hours that the job now has, and each earlier one keeps its own.
  claim if (old self).agrees_with_history() {
    @absences.row(id) is some(changed) and @had_job_at(id, @history.size(), changed.job)
  }

  claim every other: AbsenceId, key: EntryId, job: Job {
    if (old self).agrees_with_history()
        and (old self).history.row(key) is not none
        and (old self).had_job_at(other, key, job) {
      @had_job_at(other, key, job)
    }
  }

  var absence = @absence(id)
  if event.status_after() is some(status) { absence.status = status }
  if event is :hours_changed(_, shift, _) { absence.job.shift = shift }
  @absences.put(id, absence)
  @history.insert(@history.size() + 1, Entry { absence: id, event })
}
