// The substitutes: what each can teach, when they're away, and the order in which they're asked.
import time
import zone { Zone }
import ./absences { Absence, AbsenceId }
import ./calendar
import ./names { Name, Subject }
import ./refusal { Refusal }
import ./state { DayAway, State, Substitute }

const max_substitutes = 500

// A saved Substitute may have no subject, if an earlier version enrolled them.
pub type Enrollment = Substitute where not it.subjects.is_empty()

// Adds a substitute, or replaces their rank and subjects.
pub fn enroll(edit state: State, name: Name, substitute: Enrollment) {
  if state.roster.size() >= max_substitutes and not state.roster.has(name) {
    fail Refusal.roster_full
  }

  state.roster.put(name, substitute)
}

// Their bookings stand until the office cancels them, or they withdraw.
pub fn remove(edit state: State, name: Name) {
  if not state.roster.has(name) { fail Refusal.not_enrolled }
  state.roster.remove(name)
}

// Returns someone's bookings whose jobs aren't over, by date and then start.
pub fn remaining_bookings(
  state: State,
  name: Name,
  now: Moment,
  zone: Zone,
) -> List<(AbsenceId, Absence)> {
  claim every (id, absence) in result {
    state.absences.row(id) == absence and is_still_booked(absence, name, now, zone)
  }

  claim every id: AbsenceId {
    if state.absences.row(id) is some(absence) and is_still_booked(absence, name, now, zone) {
      result.has((id, absence))
    }
  }

  // This can't start from today, since a change of the clocks can make a job outlast its date.
  var bookings = state.absences.all_by(it => it.taker).under(name).to_list()
  prove every (_, absence) in bookings { absence.taker() == name }
  prove every id: AbsenceId {
    if state.absences.row(id) is some(absence) and absence.taker() == name {
      bookings.has((id, absence))
    }
  }

  bookings.retain(
    ((_, absence)) => absence.status is :filled(_)
      and now < calendar.end_of(absence.job.shift, zone)
  )
  bookings.sort_by(((_, absence)) => (absence.job.shift.date, absence.job.shift.start))
  bookings
}

spec fn is_still_booked(absence: Absence, name: Name, now: Moment, zone: Zone) -> Bool {
  absence.status == :filled(name) and now < calendar.end_of(absence.job.shift, zone)
}

// Returns everyone, in the order in which they're asked: by rank, and then by name.
pub fn ranked(state: State) -> List<Name> {
  claim every name: Name { result.has(name) == (state.roster.row(name) is not none) }
  claim is_in_order(state, result)

  state.roster.all_by(it => it.rank).keys()
}

pub spec fn ranks_before(state: State, first: Name, second: Name) -> Bool {
  state.roster.row(first) is some(a)
    and state.roster.row(second) is some(b)
    and (a.rank < b.rank or (a.rank == b.rank and first < second))
}

pub spec fn is_in_order(state: State, names: [Name]) -> Bool {
  every later in 0..names.size {
    every earlier in 0..later { not ranks_before(state, names[later], names[earlier]) }
  }
}

pub fn is_qualified(state: State, name: Name, subject: Subject) -> Bool {
  state.roster.read(name, substitute => substitute.subjects.has(subject)) == true
}

pub fn mark_away(edit state: State, name: Name, date: time.Date, now: Moment, zone: Zone) {
  // Nobody can be away on a day that they're booked for, and no other job stands in the way.
  claim if is_booked_on(old state, name, date) { fails }
  claim if fails Refusal.booked { is_booked_on(old state, name, date) }
  claim if succeeds { state.days_away.row((name, date)) is not none }

  calendar.check_is_upcoming(date, now, zone)
  if state.taken_by(name, date).any(((_, absence)) => absence.status is :filled(_)) {
    fail Refusal.booked
  }

  state.days_away.put((name, date), DayAway {})
}

pub spec fn is_booked_on(state: State, name: Name, date: time.Date) -> Bool {
  any id: AbsenceId {
    state.absences.row(id) is some(absence)
      and absence.status == :filled(name)
      and absence.job.shift.date == date
  }
}

pub fn mark_free(edit state: State, name: Name, date: time.Date) {
  state.days_away.remove((name, date))
}

pub fn is_away(state: State, name: Name, date: time.Date) -> Bool {
  state.days_away.has((name, date))
}
