// Carries out a client's request, and returns the reply. A change is on disk before it's confirmed.
import error
import settings { Given }
import zone { Zone }
import server/rules
import ./absences { AbsenceId }
import ./answers
import ./dispatcher
import ./names { Name }
import ./postings
import ./presence { Presence }
import ./refusal { Refusal }
import ./requests { OfficeRequest, SubstituteRequest }
import ./roster
import ./sign_in { Client }
import ./state { database, State }

pub fn run(client: Client, line: [u8]) -> Text {
  match (client, requests.parse(line)) {
    (:office, :office(request)) => run_for_office(request)
    (:substitute(name), :substitute(request)) => run_for_substitute(name, request)
    (:office, :substitute(_)) => fail Refusal.subs_only
    (:substitute(_), :office(_)) => fail Refusal.office_only
  }
}

fn run_for_office(request: OfficeRequest) -> Text {
  match request {
    :enroll(name, substitute) => save((state, _, _) => roster.enroll(edit state, name, substitute))
    :remove(name) => return remove(name)
    :list_roster => return list_roster(database.state(), Presence.online())
    :change_hours(id, hours) =>
      save((state, now, zone) => postings.change_hours(edit state, id, hours, now, zone))
    :cancel(id) => save((state, _, _) => postings.cancel(edit state, id))
    :post(job, cutoff) =>
      return "OK {save((state, now, zone) => postings.post(edit state, job, cutoff, now, zone))}"
  }

  "OK"
}

// The classes that someone is booked for still look covered once they're gone, so this lists them.
fn remove(name: Name) -> Text {
  bookings = save((state, now, zone) => {
    roster.remove(edit state, name)
    roster.remaining_bookings(state, name, now, zone)
  })

  if bookings.is_empty() { return "OK" }

  var reply = "OK {bookings.size}"
  for (id, absence) in bookings { reply.add("\n{id} {absence.job.text()}") }
  reply
}

fn run_for_substitute(name: Name, request: SubstituteRequest) -> Text {
  save((state, now, zone) => apply_for_substitute(edit state, name, request, now, zone))
  "OK"
}

// A substitute's reply says only whether this was refused, and why. privacy.stet proves what that
// can depend on, so put any new logic here.
pub fn apply_for_substitute(
  edit state: State,
  name: Name,
  request: SubstituteRequest,
  now: Moment,
  zone: Zone,
) {
  // Nothing that a substitute sends ends a booking, except withdrawing from their own.
  claim every id: AbsenceId {
    if old state.absences.row(id)?.status is some(:filled(booked)) {
      state.absences.row(id) == old state.absences.row(id)
        or (booked == name and request == :withdraw(id))
    }
  }

  claim state.has_same_jobs(old state)

  match request {
    :accept(id) => answers.accept(edit state, id, name, now)
    :decline(id) => answers.decline(edit state, id, name, now)
    :withdraw(id) => answers.withdraw(edit state, id, name, now, zone)
    :away(date) => roster.mark_away(edit state, name, date, now, zone)
    :free(date) => roster.mark_free(edit state, name, date)
  }
}

fn list_roster(state: State, online: Set<Name>) -> Text {
  var reply = "OK {state.roster.size()}"
  for name in roster.ranked(state) {
    substitute = state.roster.get(name) else panic("only those on the roster are ranked")
    status = if online.has(name) { "online" } else { "offline" }
    reply.add("\n{name} {substitute.rank} {status}")
    for subject in substitute.subjects { reply.add(" {subject}") }
  }

  reply
}

// Runs `apply` on a draft of the State, with the time and the zone that the store's rules go by,
// and waits until its edits are on disk. If it fails, they're discarded.
fn save<T: Copy + Owned>(
  apply: pure fn(edit State, Moment, Zone) -> T fails Refusal uses nothing,
) -> T fails Refusal {
  value = database.change(
    rules.no_caller(),
    (state, tx) => apply(edit state, tx.now, Given<Zone>.get()),
  ) catch error.Error(e) {
    Log.line("can't save a change: {e}")
    fail if e.had_no_effect() { Refusal.try_later } else { Refusal.unconfirmed }
  }

  dispatcher.wake()
  value
}
