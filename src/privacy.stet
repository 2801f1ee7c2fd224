// Proves that a substitute's replies depend on nothing but their own jobs. Nothing calls this code.
// The claims on what their notices say are in notices.stet.
import time
import zone { Zone }
import ./absences { Absence, AbsenceId, PassReason }
import ./commands
import ./names { Name }
import ./promises
import ./refusal { Refusal }
import ./requests { SubstituteRequest }
import ./roster
import ./state { State }

// Returns an absence only if it's on offer to this person or booked to them, or was when it was
// canceled. Once its offer has passed on, they mustn't learn what became of it.
spec fn own_absence(state: State, name: Name, id: AbsenceId) -> Absence? {
  absence = try state.absences.row(id)
  if absence.status.is_about(name) { absence } else { none }
}

// Whether two States are the same in all that this person may know. Any other absence or person can
// differ, or be in just one of them.
spec fn look_alike(a: State, b: State, name: Name) -> Bool {
  identical(a.roster.row(name), b.roster.row(name))
    and (every date: time.Date {
      a.days_away.row((name, date)) == b.days_away.row((name, date))
    })
    and (every id: AbsenceId { own_absence(a, name, id) == own_absence(b, name, id) })
    and (every id: AbsenceId, reason: PassReason {
      a.has_entry(id, :passed(name, reason)) == b.has_entry(id, :passed(name, reason))
    })
}

// A job that was never offered to someone is no part of what they may know.
pub proof fn never_offered_is_hidden(state: State, name: Name, id: AbsenceId) {
  require state.agrees_with_history() and not state.was_offered(id, name)
  claim own_absence(state, name, id) is none
  claim every reason: PassReason { not state.has_entry(id, :passed(name, reason)) }
}

fn refusal_of(
  edit state: State,
  name: Name,
  request: SubstituteRequest,
  now: Moment,
  zone: Zone,
) -> Refusal? {
  commands.apply_for_substitute(edit state, name, request, now, zone) catch refusal {
    return refusal
  }

  none
}

// Any request gets the same reply in both, and leaves them alike for the next one.
pub fn other_jobs_change_no_reply(
  edit a: State,
  edit b: State,
  name: Name,
  request: SubstituteRequest,
  now: Moment,
  zone: Zone,
) -> ProofOnly<Bool> fails nothing {
  proved require a.agrees_with_history() and b.agrees_with_history() and look_alike(a, b, name)
  claim result

  prove every date: time.Date {
    roster.is_booked_on(a, name, date) == roster.is_booked_on(b, name, date)
  }

  prove every id: AbsenceId {
    promises.refusal_due(a, id, name, now) == promises.refusal_due(b, id, name, now)
  }

  in_a = refusal_of(edit a, name, request, now, zone)
  in_b = refusal_of(edit b, name, request, now, zone)
  prove in_a == in_b by { cases request }
  prove look_alike(a, b, name) by { cases request }
  proof_only(in_a == in_b and look_alike(a, b, name))
}
