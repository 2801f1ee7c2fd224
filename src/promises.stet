// The terms that the cascade's claims use. They're written from SPEC.md and README.md, and mustn't
// call the helpers that the cascade decides by, or a mistake in one would be in the claims too.
part of cascade

spec fn is_suitable(state: State, name: Name, job: Job) -> Bool {
  state.roster.row(name) is some(substitute)
    and substitute.subjects.has(job.subject)
    and state.days_away.row((name, job.shift.date)) is none
}

// Whether an absence is on offer to someone who's connected, and could still accept it.
spec fn has_good_offer(state: State, id: AbsenceId, online: Set<Name>, now: Moment) -> Bool {
  state.absences.row(id) is some(absence)
    and absence.status is :offered(offer)
    and offer.made <= now < offer.expires
    and online.has(offer.holder)
    and is_suitable(state, offer.holder, absence.job)
}

// Whether a change leaves the substitutes and every other absence alone.
spec fn changes_only(id: AbsenceId, before: State, after: State) -> Bool {
  has_same_people(before, after) and every other: AbsenceId {
    other == id or after.absences.row(other) == before.absences.row(other)
  }
}

// ## Answers

// Whether someone holds an absence's offer, is in time, and can still do the job.
spec fn may_answer(state: State, id: AbsenceId, name: Name, now: Moment) -> Bool {
  state.absences.row(id) is some(absence)
    and absence.status is :offered(offer)
    and offer.holder == name
    and offer.made <= now < offer.expires
    and is_suitable(state, name, absence.job)
}

// Whether someone's time to answer has run out, whether or not the offer has passed on yet.
spec fn is_late(state: State, id: AbsenceId, name: Name, now: Moment) -> Bool {
  holds_expired_offer(state, id, name, now)
    or (state.agrees_with_history() and state.has_entry(id, :passed(name, :expired)))
}

spec fn holds_expired_offer(state: State, id: AbsenceId, name: Name, now: Moment) -> Bool {
  state.absences.row(id)?.status is some(:offered(offer))
    and offer.holder == name
    and now >= offer.expires
}

// Whether an absence is on offer to someone else, or is booked to them.
spec fn is_anothers(state: State, id: AbsenceId, name: Name) -> Bool {
  state.absences.row(id)?.taker() is some(taker) and taker != name
}

// ## What moving down the list changes

spec fn has_same_people(before: State, after: State) -> Bool {
  identical(after.roster, before.roster) and identical(after.days_away, before.days_away)
}

spec fn changes_only_open(before: State, after: State) -> Bool {
  every id: AbsenceId {
    after.absences.row(id) == before.absences.row(id)
      or (before.absences.row(id) is some(was)
        and was.is_open()
        and after.absences.row(id)?.job == was.job)
  }
}

spec fn only_ends_offers(before: State, after: State) -> Bool {
  every id: AbsenceId {
    after.absences.row(id) == before.absences.row(id) or after.absences.row(id)?.status == :waiting
  }
}

spec fn are_holders_told(before: State, after: State) -> Bool {
  every id: AbsenceId {
    if before.absences.row(id)?.status is some(:offered(offer)) {
      after.absences.row(id) == before.absences.row(id) or after.has_lost(id, offer.holder)
    }
  }
}

spec fn are_offers_new(before: State, after: State) -> Bool {
  every id: AbsenceId {
    if after.absences.row(id)?.status is some(:offered(offer)) {
      after.absences.row(id) == before.absences.row(id) or not after.has_lost(id, offer.holder)
    }
  }
}

spec fn are_passes_fair(before: State, after: State, now: Moment) -> Bool {
  every key: EntryId {
    after.history.row(key) == before.history.row(key)
      or is_fair_pass(before, after, after.history.row(key), now)
  }
}

spec fn are_entries_true(before: State, after: State) -> Bool {
  every key: EntryId {
    after.history.row(key) == before.history.row(key)
      or has_happened(before, after, after.history.row(key))
  }
}
