// What a substitute does with a job: they accept or decline its offer, or give it back once booked.
import zone { Zone }
import ./absences { AbsenceId, Job, Offer, PassReason }
import ./calendar
import ./names { Name }
import ./promises { changes_only, has_started, is_anothers, is_late, may_answer, refusal_due }
import ./refusal { Refusal }
import ./roster
import ./state { State }

pub fn accept(edit state: State, id: AbsenceId, name: Name, now: Moment) {
  // It succeeds exactly for the holder who's in time and can still do the job, or for a repeat.
  spec is_repeat = old state.absences.row(id)?.status == :filled(name)
  claim succeeds == (may_answer(old state, id, name, now) or is_repeat)
  claim if succeeds { state.absences.row(id)?.status == :filled(name) }
  claim if is_late(old state, id, name, now) { fails Refusal.expired }
  claim every refusal: Refusal {
    if fails refusal { refusal_due(old state, id, name, now) == refusal }
  }

  // It takes nothing from anyone else, and if it's refused it changes nothing.
  claim if fails or is_anothers(old state, id, name) { identical(state, old state) }
  claim changes_only(id, old state, state)

  // Someone who missed the confirmation can ask again.
  if state.absences.get(id)?.status == :filled(name) { return }

  check_holds_offer(state, id, name, now)
  state.record(id, :filled(name))
}

pub fn decline(edit state: State, id: AbsenceId, name: Name, now: Moment) {
  // It succeeds exactly for someone who could have accepted, and the absence then needs an offer.
  claim succeeds == may_answer(old state, id, name, now)
  claim if succeeds {
    state.absences.row(id)?.status == :waiting and state.has_entry(id, :passed(name, :declined))
  }

  claim if is_late(old state, id, name, now) { fails Refusal.expired }
  claim every refusal: Refusal {
    if fails refusal { refusal_due(old state, id, name, now) == refusal }
  }

  // It takes nothing from anyone else, and if it's refused it changes nothing.
  claim if fails or is_anothers(old state, id, name) { identical(state, old state) }
  claim changes_only(id, old state, state)

  check_holds_offer(state, id, name, now)
  state.record(id, :passed(name, :declined))
}

// This checks the time itself, since the offer may have lapsed without yet having been passed on.
fn check_holds_offer(state: State, id: AbsenceId, name: Name, now: Moment) {
  claim if refusal_due(state, id, name, now) is some(refusal) { fails refusal } else { succeeds }

  absence = state.absences.get(id) else fail Refusal.not_offered
  match absence.status {
    :offered(offer) if offer.holder == name => {
      if lapse_reason(state, absence.job, offer, now) is some(reason) { fail refusal_for(reason) }
    }
    :filled(booked) if booked == name => fail Refusal.booked
    :canceled(taker) if taker == name => fail Refusal.canceled
    else => fail refusal_for(state.pass_reason(id, name) else fail Refusal.not_offered)
  }
}

// An offer has lapsed if its holder can no longer accept it. Returns why, or none if it hasn't.
pub fn lapse_reason(state: State, job: Job, offer: Offer, now: Moment) -> PassReason? {
  if not offer.is_in_time(now) { return :expired }
  if not roster.is_qualified(state, offer.holder, job.subject) { return :unqualified }
  if roster.is_away(state, offer.holder, job.shift.date) { return :away }
  none
}

table refusal_for(reason: PassReason) -> Refusal {
  :declined     => :declined
  :expired      => :expired
  :disconnected => :disconnected
  :unqualified  => :unqualified
  :away         => :away
  :withdrawn    => :withdrawn
}

pub fn withdraw(edit state: State, id: AbsenceId, name: Name, now: Moment, zone: Zone) {
  // It succeeds exactly for whoever is booked, before the job starts, or for a repeat.
  spec is_repeat = (old state).has_entry(id, :passed(name, :withdrawn))
  spec is_theirs = old state.absences.row(id)?.status == :filled(name)
  claim if is_repeat {
    succeeds
  } else if not is_theirs {
    fails Refusal.not_booked
  } else if has_started(old state, id, now, zone) {
    fails Refusal.started
  } else {
    succeeds and state.absences.row(id)?.status == :waiting
  }

  claim if succeeds { state.has_entry(id, :passed(name, :withdrawn)) }

  // It takes nothing from anyone else, and if it's refused or repeated it changes nothing.
  claim if fails or is_repeat or is_anothers(old state, id, name) { identical(state, old state) }
  claim changes_only(id, old state, state)

  if state.pass_reason(id, name) == :withdrawn { return }

  absence = state.absences.get(id) else fail Refusal.not_booked
  if absence.status != :filled(name) { fail Refusal.not_booked }
  if now >= calendar.start_of(absence.job.shift, zone) { fail Refusal.started }
  state.record(id, :passed(name, :withdrawn))
}
