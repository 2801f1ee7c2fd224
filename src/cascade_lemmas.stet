// The steps by which `advance` is proved. What it promises is in promises.stet.
part of cascade

spec fn only_passes_offers_on(before: State, after: State, online: Set<Name>, now: Moment) -> Bool {
  has_same_people(before, after) and every id: AbsenceId {
    after.absences.row(id) == before.absences.row(id)
      or (is_due_to_pass_on(before, id, online, now)
        and before.absences.row(id) is some(was)
        and was.status is :offered(offer)
        and after.absences.row(id) == Absence { ..was, status: :waiting }
        and after.has_lost(id, offer.holder))
  }
}

// Whether a change leaves everyone as eligible as they were, and ends no offer.
spec fn only_settles_waiting(before: State, after: State) -> Bool {
  has_same_people(before, after) and has_same_losses(before, after) and every id: AbsenceId {
    after.absences.row(id) == before.absences.row(id)
      or (before.absences.row(id) is some(was)
        and was.status is :waiting | :standing_by
        and after.absences.row(id) is some(absence)
        and absence.job == was.job
        and absence.cutoff == was.cutoff
        and absence.status is :standing_by | :offered(_) | :nobody_left | :job_over)
  }
}

spec fn has_same_losses(before: State, after: State) -> Bool {
  every id: AbsenceId, name: Name { after.has_lost(id, name) == before.has_lost(id, name) }
}

spec fn adds_no_pass(before: State, after: State) -> Bool {
  every key: EntryId {
    after.history.row(key) == before.history.row(key)
      or (before.history.row(key) is none
        and after.history.row(key)?.event
          is some(:standing_by | :offered(_) | :nobody_left | :job_over))
  }
}

spec fn lists_all_online(state: State, ranked: [Name], online: Set<Name>) -> Bool {
  every name: Name {
    ranked.has(name) == (online.has(name) and state.roster.row(name) is not none)
  }
}

spec fn needs_offer(state: State, id: AbsenceId) -> Bool {
  state.absences.row(id)?.status is some(:waiting | :standing_by)
}

// Whether an absence that needed an offer has been dealt with as README.md says.
spec fn is_right_outcome(
  state: State,
  id: AbsenceId,
  stood_by: Bool,
  online: Set<Name>,
  now: Moment,
  zone: Zone,
  window: Window,
) -> Bool {
  opaque
  absence = state.absences.row(id) else return false
  if should_stand_by(state, id, absence, online, now, zone) {
    return absence.status is :standing_by
  }

  if is_over(absence.job, now, zone) { return absence.status is :job_over }
  match absence.status {
    :offered(offer) => offer.made == window.made
      and offer.expires == min(window.expires, calendar.end_of(absence.job.shift, zone))
      and is_first_in_line(state, id, absence.job, online, offer.holder)
    :waiting => not stood_by and has_to_wait(state, id, absence.job, online)
    :standing_by => stood_by and has_to_wait(state, id, absence.job, online)
    :nobody_left => is_nobody_left(state, id, absence.job, online)
    :job_over | :filled(_) | :canceled(_) => false
  }
}

proof fn settling_keeps_people_eligible(before: State, after: State) {
  require only_settles_waiting(before, after)
  claim every id: AbsenceId, job: Job, name: Name {
    is_eligible(after, id, job, name) == is_eligible(before, id, job, name)
  }

  claim every name: Name, shift: Shift {
    if holds_offer_during(before, name, shift) { holds_offer_during(after, name, shift) }
  }
}

// Dealing with one absence doesn't spoil what was decided for an earlier one.
proof fn outcomes_stay_right(
  before: State,
  after: State,
  online: Set<Name>,
  now: Moment,
  zone: Zone,
  window: Window,
) {
  require only_settles_waiting(before, after)
  claim every id: AbsenceId, stood_by: Bool {
    if after.absences.row(id) == before.absences.row(id)
        and is_right_outcome(before, id, stood_by, online, now, zone, window) {
      is_right_outcome(after, id, stood_by, online, now, zone, window)
    }
  }
}
