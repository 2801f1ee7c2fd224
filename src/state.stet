// The saved data, and the rules that every change to it has to follow.
import time
import server/saved_state
import server/store
import ./absences { Absence, AbsenceId, Event, Job, PassReason }
import ./names { Name, Subject }
import ./shifts { Shift }

// The lowest rank is asked first.
pub type Rank = Int where 1 <= it <= 9999
pub data Substitute { rank: Rank, subjects: Set<Subject> }

pub data RosterIndexes { rank: store.Index<(Rank, Name)> }

pub RosterIndexes is store.Indexes<Name, Substitute> {
  fn add_keys(edit self, name: Name, substitute: Substitute) { @rank.add((substitute.rank, name)) }
}

pub data DayAway {}

pub data AbsenceIndexes {
  open: store.Index<AbsenceId>,  // those that still need a substitute, oldest first
  teacher: store.Index<(time.Date, Name)>,
  taker: store.Index<(Name, time.Date)>,
  substitute: store.Index<(Name, time.Date)>,  // the taker, even if the job was then canceled
}

pub AbsenceIndexes is store.Indexes<AbsenceId, Absence> {
  fn add_keys(edit self, id: AbsenceId, absence: Absence) {
    date = absence.job.shift.date
    if absence.is_open() { @open.add(id) }
    @teacher.add((date, absence.job.teacher))
    if absence.taker() is some(name) { @taker.add((name, date)) }
    if absence.status.cause()?.substitute() is some(name) { @substitute.add((name, date)) }
  }
}

// The history has an entry for each event, and they count from 1.
pub type EntryId = Int
pub data Entry { absence: AbsenceId, event: Event }

pub data EntryIndexes { substitute: store.Index<Name>, pass: store.Index<(AbsenceId, Name)> }

pub EntryIndexes is store.Indexes<EntryId, Entry> {
  fn add_keys(edit self, _id: EntryId, entry: Entry) {
    if entry.event.substitute() is some(name) { @substitute.add(name) }
    if entry.event is :passed(name, _) { @pass.add_unique((entry.absence, name)) }
  }
}

pub type State {
  pub roster: store.Table<Name, Substitute, store.InMemory, RosterIndexes> = store.Table(),
  pub days_away: store.Table<(Name, time.Date), DayAway> = store.Table(),

  // Only this module edits these two, so an absence can't change without an entry that tells of it.
  pub readonly absences: store.Table<AbsenceId, Absence, store.InMemory, AbsenceIndexes> =
    store.Table(),
  pub readonly history: store.Table<EntryId, Entry, store.InMemory, EntryIndexes> = store.Table(),
}

pub State is store.Tables

pub const database = saved_state.Database<State>.new()

pub fn State.new() -> State { State {} }

pub State is saved_state.Stored {
  // These are proved of every change, including any that's added later. They're also checked as the
  // server runs, and a change that broke one wouldn't be saved.
  fn rules(before: State, after: State, edit tx: saved_state.Tx) {
    in_turn = after.absences.all_changes(
      before.absences,
      (_, was, absence) => is_booked_in_turn(was, absence, tx.now),
    )
    kept_in_turn = tx.keeps_rule("only an offer's holder is booked, and only in time", in_turn)
    proved require kept_in_turn

    stands = after.absences.all_changes(
      before.absences,
      (_, was, absence) => does_booking_stand(was, absence),
    )
    kept_stands = tx.keeps_rule("a booking stands unless it's canceled", stands)
    proved require kept_stands

    suitable = after.absences.all_changes(
      before.absences,
      (_, _, absence) => after.is_taker_suitable(absence),
    )
    kept_suitable =
      tx.keeps_rule("a job goes only to someone who's qualified and isn't away", suitable)
    proved require kept_suitable

    holder_told = after.absences.all_changes(
      before.absences,
      (id, was, absence) => after.is_holder_told(id, was, absence),
    )
    kept_told = tx.keeps_rule("an offer ends only with word to its holder", holder_told)
    proved require kept_told

    asked_once = after.absences.all_changes(
      before.absences,
      (id, _, absence) => after.is_first_offer(id, absence),
    )
    kept_once = tx.keeps_rule("nobody is offered the same absence twice", asked_once)
    proved require kept_once

    passed_fairly = after.history.all_changes(
      before.history,
      (_, _, entry) => is_fair_pass(before, after, entry, tx.now),
    )
    kept_fair =
      tx.keeps_rule("an offer passes on only from its holder, for a true reason", passed_fairly)
    proved require kept_fair

    stays_ended = after.absences.all_changes(
      before.absences,
      (_, was, absence) => does_ending_stand(was, absence),
    )
    kept_ended = tx.keeps_rule("an absence that has ended is never reopened", stays_ended)
    proved require kept_ended

    same_job = after.absences.all_changes(
      before.absences,
      (_, was, absence) => was is none or was?.job == absence?.job,
    )
    kept_job = tx.keeps_rule("an absence is never removed, and its job never changes", same_job)
    proved require kept_job

    history_stands = after.history.all_old_rows(before.history, _ => false)
    kept_history = tx.keeps_rule("the history is never rewritten", history_stands)
    proved require kept_history

    no_clash = after.absences.all_changes(
      before.absences,
      (id, was, absence) => after.adds_no_clash(id, was, absence),
    )
    tx.guard_rule("nobody is given jobs that overlap", no_clash)
    if not tx.skips_proof {
      proved require if before.has_no_clash() { after.has_no_clash() }
    }
  }
}

// Nobody has two jobs that overlap, counting both their bookings and the offers that they hold.
pub spec fn State.has_no_clash(self) -> Bool {
  every first: AbsenceId, second: AbsenceId {
    if first != second and @absences.row(first) is some(a) and @absences.row(second) is some(b) {
      a.taker() is none or a.taker() != b.taker() or not a.job.shift.overlaps(b.job.shift)
    }
  }
}

pub proof fn new_state_has_no_clash() { claim State {}.has_no_clash() }

// Whether someone has neither a booking nor an offer in these hours.
pub spec fn State.is_free(self, name: Name, shift: Shift) -> Bool {
  every id: AbsenceId {
    if @absences.row(id) is some(absence) and absence.taker() == name {
      not absence.job.shift.overlaps(shift)
    }
  }
}

// Whether the history tells of this event.
pub spec fn State.has_entry(self, id: AbsenceId, event: Event) -> Bool {
  any key: EntryId {
    @history.row(key) is some(entry) and entry.absence == id and entry.event == event
  }
}

// Whether this absence's offer has passed on from someone.
pub spec fn State.has_lost(self, id: AbsenceId, name: Name) -> Bool {
  any key: EntryId {
    @history.row(key) is some(entry)
      and entry.absence == id
      and entry.event is :passed(from, _)
      and from == name
  }
}

// ## The rules. Each is about one absence that a change has added, edited or removed.

fn is_booked_in_turn(before: Absence?, after: Absence?, now: Moment) -> Bool {
  some(:filled(name)) = after?.status else return true
  before is some(was)
    and was.job == after?.job
    and was.status is :offered(offer)
    and offer.holder == name
    and now < offer.expires
}

fn does_booking_stand(before: Absence?, after: Absence?) -> Bool {
  some(:filled(name)) = before?.status else return true
  after?.status == :canceled(name)
}

// Its holder is booked, or is named in its cancellation, or has a pass in the history.
fn State.is_holder_told(self, id: AbsenceId, before: Absence?, after: Absence?) -> Bool {
  some(:offered(offer)) = before?.status else return true
  after?.status == :filled(offer.holder)
    or after?.status == :canceled(offer.holder)
    or @pass_reason(id, offer.holder) is not none
}

// Together with the rule above, this means that a deadline can't be moved.
fn State.is_first_offer(self, id: AbsenceId, changed: Absence?) -> Bool {
  some(:offered(offer)) = changed?.status else return true
  @pass_reason(id, offer.holder) is none
}

// The saved data can't show that someone declined or disconnected, so cascade.stet proves those.
pub fn is_fair_pass(before: State, after: State, added: Entry?, now: Moment) -> Bool {
  entry = added else return true
  :passed(name, reason) = entry.event else return true
  absence = before.absences.get(entry.absence) else return false
  :offered(offer) = absence.status else return false
  if offer.holder != name { return false }

  is_in_time = offer.made <= now < offer.expires
  match reason {
    :expired => not is_in_time
    :unqualified => is_in_time and not after.teaches(name, absence.job.subject)
    :away => is_in_time and after.days_away.has((name, absence.job.shift.date))
    :declined | :disconnected => is_in_time
  }
}

fn State.teaches(self, name: Name, subject: Subject) -> Bool {
  @roster.get(name) is some(substitute) and substitute.subjects.has(subject)
}

fn does_ending_stand(before: Absence?, after: Absence?) -> Bool {
  match before?.status {
    some(:canceled(_)) => after?.status == before?.status
    some(:unfilled) => after?.status is some(:unfilled | :canceled(none))
    else => true
  }
}

fn State.is_taker_suitable(self, changed: Absence?) -> Bool {
  absence = changed else return true
  name = absence.taker() else return true
  @teaches(name, absence.job.subject) and not @days_away.has((name, absence.job.shift.date))
}

fn State.adds_no_clash(self, id: AbsenceId, before: Absence?, after: Absence?) -> Bool {
  absence = after else return true
  name = absence.taker() else return true
  if before is some(was) and was.taker() == name and was.job == absence.job { return true }

  shift = absence.job.shift
  @absences
    .all_with_key(it => it.taker, (name, shift.date))
    .to_list()
    .all(((other_id, other)) => other_id == id or not other.job.shift.overlaps(shift))
}

// ## Reading and recording

// Looks up an id that came from the State, and not from a client.
pub fn State.absence(self, id: AbsenceId) -> Absence {
  @absences.get(id) else panic("an absence is never removed")
}

pub fn State.open_ids(self) -> List<AbsenceId> { @absences.all_by(it => it.open).keys() }

pub fn State.open_count(self) -> Size { @absences.all_by(it => it.open).count() }

// Returns the jobs on a date that someone is booked for, or holds the offer for.
pub fn State.taken_by(self, name: Name, date: time.Date) -> List<Absence> {
  claim every id: AbsenceId {
    if @absences.row(id) is some(absence)
        and absence.taker() == name
        and absence.job.shift.date == date {
      result.has(absence)
    }
  }

  @absences.all_with_key(it => it.taker, (name, date)).values()
}

// Returns why this absence's offer passed on from someone, if it did.
pub fn State.pass_reason(self, id: AbsenceId, name: Name) -> PassReason? {
  claim (result is not none) == @has_lost(id, name)
  claim every reason: PassReason { (result == reason) == @has_entry(id, :passed(name, reason)) }

  (_, entry) = try @history.find(it => it.pass, (id, name))
  :passed(_, reason) = entry.event else panic("only passes are in this index")
  reason
}

pub fn State.add_absence(edit self, job: Job) -> AbsenceId {
  id = AbsenceId(@absences.size() + 1)
  @absences.insert(id, Absence { job, status: :waiting })
  @history.insert(@history.size() + 1, Entry { absence: id, event: :posted })
  id
}

pub fn State.record(edit self, id: AbsenceId, event: Event) {
  claim every other: AbsenceId, name: Name {
    @has_lost(other, name)
      == ((old self).has_lost(other, name)
        or (other == id and event is :passed(from, _) and from == name))
  }

  @absences.put(id, Absence { job: @absence(id).job, status: event.status_after() })
  @history.insert(@history.size() + 1, Entry { absence: id, event })
}
