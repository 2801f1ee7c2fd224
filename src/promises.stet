// The terms for the claims in postings.stet, answers.stet and cascade.stet. They're written from
// SPEC.md and README.md, and mustn't call the helpers that those modules decide by, or a mistake in
// one would be in the claims too.
import zone { Zone }
import ./absences { Absence, AbsenceId, Job, Offer }
import ./calendar
import ./names { Name }
import ./refusal { Refusal }
import ./roster
import ./shifts { Cutoff, Hours, Shift }
import ./state { EntryId, State, has_happened, is_fair_pass }

// ## Starts, ends, cutoffs and deadlines

pub spec fn has_started(state: State, id: AbsenceId, now: Moment, zone: Zone) -> Bool {
  state.absences.row(id) is some(absence) and now >= calendar.start_of(absence.job.shift, zone)
}

pub spec fn is_over(job: Job, now: Moment, zone: Zone) -> Bool {
  now >= calendar.end_of(job.shift, zone)
}

// Whether there's a cutoff, and it hasn't come by this moment.
pub spec fn is_before_cutoff(moment: Moment, cutoff: Cutoff?, zone: Zone) -> Bool {
  cutoff is some(until) and moment < calendar.time_of(until, zone)
}

// NOTES.md promises this much for a clock that's set back. It's apart from the code's constant on
// purpose, so that a slip in either one is caught.
const promised_allowance = 1m

// Whether the clock hasn't reached an offer's deadline, and isn't too long before it was made.
spec fn is_current(offer: Offer, now: Moment) -> Bool {
  now < offer.expires and not (offer.made - now > promised_allowance)
}

// ## Posting, and changing the hours

// Returns why a job can't be given these hours, or none if it can.
pub spec fn hours_refusal_due(
  state: State,
  id: AbsenceId,
  hours: Hours,
  now: Moment,
  zone: Zone,
) -> Refusal? {
  absence = state.absences.row(id) else return :missing
  if absence.status is :canceled(_) | :nobody_left | :job_over { return :ended }

  shift = Shift { date: absence.job.shift.date, start: hours.start, end: hours.end }
  (job, end) = (Job { ..absence.job, shift }, calendar.end_of(shift, zone))
  if is_over(absence.job, now, zone) or is_over(job, now, zone) { return :past }
  if is_before_cutoff(end, absence.cutoff, zone) { return :bad_until }
  if is_duplicate(state, job, id) { return :duplicate }
  if has_hours(state, id, hours) { return none }
  if absence.taker() is some(name) and would_clash(state, name, shift, id) { return :clash }
  if absence.status is :offered(offer) and end < offer.expires { :offer_open } else { none }
}

pub spec fn has_hours(state: State, id: AbsenceId, hours: Hours) -> Bool {
  state.absences.row(id)?.job.shift is some(shift)
    and shift.start == hours.start
    and shift.end == hours.end
}

pub spec fn is_duplicate(state: State, job: Job, except: AbsenceId?) -> Bool {
  any id: AbsenceId {
    id != except
      and state.absences.row(id) is some(other)
      and other.status is not :canceled(_) | :nobody_left | :job_over
      and other.job.teacher == job.teacher
      and other.job.shift.overlaps(job.shift)
  }
}

pub spec fn would_clash(state: State, name: Name, shift: Shift, except: AbsenceId) -> Bool {
  any id: AbsenceId {
    id != except
      and state.absences.row(id) is some(other)
      and other.taker() == name
      and other.job.shift.overlaps(shift)
  }
}

// ## Answers

spec fn is_suitable(state: State, name: Name, job: Job) -> Bool {
  state.roster.row(name) is some(substitute)
    and substitute.subjects.has(job.subject)
    and state.days_away.row((name, job.shift.date)) is none
}

// Whether someone holds an absence's offer, is in time, and can still do the job.
pub spec fn may_answer(state: State, id: AbsenceId, name: Name, now: Moment) -> Bool {
  state.absences.row(id) is some(absence)
    and absence.status is :offered(offer)
    and offer.holder == name
    and is_current(offer, now)
    and is_suitable(state, name, absence.job)
}

// Whether someone's time to answer has run out, whether or not the offer has passed on yet.
pub spec fn is_late(state: State, id: AbsenceId, name: Name, now: Moment) -> Bool {
  holds_expired_offer(state, id, name, now)
    or (state.agrees_with_history() and state.has_entry(id, :passed(name, :expired)))
}

spec fn holds_expired_offer(state: State, id: AbsenceId, name: Name, now: Moment) -> Bool {
  state.absences.row(id)?.status is some(:offered(offer))
    and offer.holder == name
    and now >= offer.expires
}

// Returns why someone can't answer an offer, or none if they can.
pub spec fn refusal_due(state: State, id: AbsenceId, name: Name, now: Moment) -> Refusal? {
  absence = state.absences.row(id) else return :not_offered
  if absence.status.is_about(name) {
    return match absence.status {
      :filled(_) => :booked
      :offered(offer) if not is_current(offer, now) => :expired
      :offered(_) if state.roster.row(name)?.subjects.has(absence.job.subject) != true =>
        :unqualified
      :offered(_) if state.days_away.row((name, absence.job.shift.date)) is not none => :away
      :offered(_) => none
      else => :canceled
    }
  }

  if state.has_entry(id, :passed(name, :expired)) { return :expired }
  if state.has_entry(id, :passed(name, :declined)) { return :declined }
  if state.has_entry(id, :passed(name, :disconnected)) { return :disconnected }
  if state.has_entry(id, :passed(name, :unqualified)) { return :unqualified }
  if state.has_entry(id, :passed(name, :away)) { return :away }
  if state.has_entry(id, :passed(name, :withdrawn)) { return :withdrawn }
  :not_offered
}

// Whether an absence is on offer to someone else, or is booked to them.
pub spec fn is_anothers(state: State, id: AbsenceId, name: Name) -> Bool {
  state.absences.row(id)?.taker() is some(taker) and taker != name
}

// ## Who is left

// Whether someone could still be given an absence: they aren't its teacher, are qualified, aren't
// away, haven't had its offer, and aren't booked for any of its hours.
pub spec fn is_eligible(state: State, id: AbsenceId, job: Job, name: Name) -> Bool {
  name != job.teacher
    and is_suitable(state, name, job)
    and not state.has_lost(id, name)
    and not is_booked_during(state, name, job.shift)
}

spec fn is_booked_during(state: State, name: Name, shift: Shift) -> Bool {
  any id: AbsenceId {
    state.absences.row(id) is some(other)
      and other.status == :filled(name)
      and other.job.shift.overlaps(shift)
  }
}

pub spec fn holds_offer_during(state: State, name: Name, shift: Shift) -> Bool {
  any id: AbsenceId {
    state.absences.row(id) is some(other)
      and other.status is :offered(offer)
      and offer.holder == name
      and other.job.shift.overlaps(shift)
  }
}

pub spec fn is_nobody_left(state: State, id: AbsenceId, job: Job, online: Set<Name>) -> Bool {
  every name: Name { not (online.has(name) and is_eligible(state, id, job, name)) }
}

// Whether someone is left, but all who are have yet to answer another offer for the same hours.
pub spec fn has_to_wait(state: State, id: AbsenceId, job: Job, online: Set<Name>) -> Bool {
  not is_nobody_left(state, id, job, online) and every name: Name {
    if online.has(name) and is_eligible(state, id, job, name) {
      holds_offer_during(state, name, job.shift)
    }
  }
}

// Whether someone is the best-ranked of those who are left, apart from any who have yet to answer
// another offer for the same hours.
pub spec fn is_first_in_line(
  state: State,
  id: AbsenceId,
  job: Job,
  online: Set<Name>,
  first: Name,
) -> Bool {
  online.has(first) and is_eligible(state, id, job, first) and every name: Name {
    if online.has(name)
        and is_eligible(state, id, job, name)
        and roster.ranks_before(state, name, first) {
      holds_offer_during(state, name, job.shift)
    }
  }
}

// ## Making offers and passing them on

// Whether each offer that a change made went to the right person, for a job that isn't over, and
// lasts until the end of the offer time or of the job.
pub spec fn offers_rightly(
  before: State,
  after: State,
  online: Set<Name>,
  now: Moment,
  clock: Moment,
  zone: Zone,
  offer_time: Duration,
) -> Bool {
  every id: AbsenceId {
    if after.absences.row(id) is some(absence)
        and absence.status is :offered(offer)
        and before.absences.row(id) != absence {
      is_first_in_line(after, id, absence.job, online, offer.holder)
        and not is_over(absence.job, now, zone)
        and offer.made == min(now, clock)
        and offer.expires == min(now + offer_time, calendar.end_of(absence.job.shift, zone))
    }
  }
}

pub spec fn are_offers_new(before: State, after: State) -> Bool {
  every id: AbsenceId {
    if after.absences.row(id)?.status is some(:offered(offer)) {
      after.absences.row(id) == before.absences.row(id) or not after.has_lost(id, offer.holder)
    }
  }
}

// Whether an absence is on offer to someone who's connected, and could still accept it.
pub spec fn has_good_offer(state: State, id: AbsenceId, online: Set<Name>, now: Moment) -> Bool {
  state.absences.row(id) is some(absence)
    and absence.status is :offered(offer)
    and is_current(offer, now)
    and online.has(offer.holder)
    and is_suitable(state, offer.holder, absence.job)
}

// Whether an absence is on offer, but that has lapsed or its holder isn't connected.
pub spec fn is_due_to_pass_on(state: State, id: AbsenceId, online: Set<Name>, now: Moment) -> Bool {
  state.absences.row(id)?.status is some(:offered(_)) and not has_good_offer(state, id, online, now)
}

pub spec fn are_holders_told(before: State, after: State) -> Bool {
  every id: AbsenceId {
    if before.absences.row(id)?.status is some(:offered(offer)) {
      after.absences.row(id) == before.absences.row(id) or after.has_lost(id, offer.holder)
    }
  }
}

pub spec fn are_passes_fair(before: State, after: State, now: Moment) -> Bool {
  every key: EntryId {
    after.history.row(key) == before.history.row(key)
      or is_fair_pass(before, after, after.history.row(key), now)
  }
}

// Nobody declines or withdraws but by asking, and they're called disconnected only if they are.
pub spec fn blames_nobody_wrongly(before: State, after: State, online: Set<Name>) -> Bool {
  every key: EntryId {
    if before.history.row(key) is none
        and after.history.row(key)?.event is some(:passed(name, reason)) {
      reason is not :declined | :withdrawn and (reason is not :disconnected or not online.has(name))
    }
  }
}

// ## Standing by and ending

pub spec fn stands_by(state: State, id: AbsenceId) -> Bool {
  state.absences.row(id)?.status == :standing_by
}

// Whether nobody can take an absence, but it's too soon to give up. A job can be over before its
// cutoff only after a change of zone.
pub spec fn should_stand_by(
  state: State,
  id: AbsenceId,
  absence: Absence,
  online: Set<Name>,
  now: Moment,
  zone: Zone,
) -> Bool {
  is_before_cutoff(now, absence.cutoff, zone)
    and (is_nobody_left(state, id, absence.job, online) or is_over(absence.job, now, zone))
}

// Whether each absence that a change gave up on, or left standing by, was given a true reason.
pub spec fn gives_up_rightly(
  before: State,
  after: State,
  online: Set<Name>,
  now: Moment,
  zone: Zone,
) -> Bool {
  every id: AbsenceId {
    if after.absences.row(id) is some(absence) and before.absences.row(id) != absence {
      match absence.status {
        :nobody_left =>
          is_nobody_left(after, id, absence.job, online) and not is_over(absence.job, now, zone)
        :job_over => is_over(absence.job, now, zone)
        :standing_by => should_stand_by(after, id, absence, online, now, zone)
        :waiting | :offered(_) | :filled(_) | :canceled(_) => true
      }
    }
  }
}

// Whether an absence isn't held up, unless it's by other offers and its job isn't over, or it's
// rightly standing by.
pub spec fn waits_rightly(
  state: State,
  id: AbsenceId,
  online: Set<Name>,
  now: Moment,
  zone: Zone,
) -> Bool {
  if state.absences.row(id) is some(absence) and absence.status is :waiting | :standing_by {
    (has_to_wait(state, id, absence.job, online) and not is_over(absence.job, now, zone))
      or (stands_by(state, id) and should_stand_by(state, id, absence, online, now, zone))
  } else {
    true
  }
}

// ## What a change keeps true

// Whether a change leaves the substitutes and every other absence alone.
pub spec fn changes_only(id: AbsenceId, before: State, after: State) -> Bool {
  has_same_people(before, after) and every other: AbsenceId {
    other == id or after.absences.row(other) == before.absences.row(other)
  }
}

pub spec fn has_same_people(before: State, after: State) -> Bool {
  identical(after.roster, before.roster) and identical(after.days_away, before.days_away)
}

pub spec fn stays_sound(before: State, after: State) -> Bool {
  (not before.has_no_clash() or after.has_no_clash())
    and (not before.agrees_with_history() or after.agrees_with_history())
}

pub spec fn are_entries_true(before: State, after: State) -> Bool {
  every key: EntryId {
    after.history.row(key) == before.history.row(key)
      or (before.history.row(key) is none and has_happened(before, after, after.history.row(key)))
  }
}
