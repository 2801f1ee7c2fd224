// The dispatcher's step, which moves each open absence down the list of substitutes. Nothing here
// waits or reads the clock.
part cascade_lemmas

import zone { Zone }
import ./absences { Absence, AbsenceId, Event, Job, Offer }
import ./answers
import ./calendar
import ./names { Name }
import ./promises {
  are_entries_true, are_holders_told, are_offers_new, are_passes_fair, blames_nobody_wrongly,
  changes_only, gives_up_rightly, has_good_offer, has_same_people, has_to_wait, holds_offer_during,
  is_before_cutoff, is_due_to_pass_on, is_eligible, is_first_in_line, is_late, is_nobody_left,
  is_over, may_answer, offers_rightly, should_stand_by, stands_by, stays_sound, waits_rightly,
}
import ./roster
import ./shifts { Shift }
import ./state { EntryId, State }

// Ends each offer that has lapsed or whose holder isn't connected, and then finds the next holder
// for each absence that has none, oldest first.
//
// `now` is the store's time, which stands still through a small step back of the clock, and `clock`
// is what the clock itself shows.
pub fn advance(
  edit state: State,
  online: Set<Name>,
  now: Moment,
  clock: Moment,
  zone: Zone,
  offer_time: Duration,
) {
  claim stays_sound(old state, state)

  // It changes no job, books nobody and cancels nothing.
  claim state.has_same_jobs(old state)
  claim every id: AbsenceId {
    state.absences.row(id) == (old state).absences.row(id)
      or state.absences.row(id)?.status
        is some(:waiting | :standing_by | :offered(_) | :nobody_left | :job_over)
  }

  // Nobody loses an offer that they could still accept.
  claim every id: AbsenceId {
    if has_good_offer(old state, id, online, now) {
      state.absences.row(id) == (old state).absences.row(id)
    }
  }

  // An offer passes on only with word to its holder and a true reason, and never returns to them.
  claim are_holders_told(old state, state)
  claim are_offers_new(old state, state)
  claim are_passes_fair(old state, state, now) and blames_nobody_wrongly(old state, state, online)
  claim are_entries_true(old state, state)

  // Someone who's late stays late, whatever the clock says afterward.
  claim every id: AbsenceId, name: Name {
    if (old state).agrees_with_history() and is_late(old state, id, name, now) {
      state.has_entry(id, :passed(name, :expired))
    }
  }

  // Each offer goes to the best-ranked person who could take it, and the office hears that nobody
  // is left only when that's so. Before an absence's cutoff, it stands by instead.
  claim offers_rightly(old state, state, online, now, clock, zone, offer_time)
  claim gives_up_rightly(old state, state, online, now, zone)

  // Whoever is connected, nothing that's open ends before its cutoff.
  claim every id: AbsenceId {
    if (old state).absences.row(id) is some(was)
        and was.is_open()
        and is_before_cutoff(now, was.cutoff, zone) {
      state.absences.row(id)?.status is some(:waiting | :standing_by | :offered(_))
    }
  }

  // The office isn't told again that an absence is standing by, unless it's been offered since.
  claim every id: AbsenceId {
    if stands_by(old state, id) { state.absences.row(id)?.status != :waiting }
  }

  // No absence is stuck. Each that's open has an offer that can be accepted, has to wait, or is
  // standing by because nobody can take it.
  claim every id: AbsenceId { waits_rightly(state, id, online, now, zone) }
  claim if now < now + offer_time {
    every id: AbsenceId { not is_due_to_pass_on(state, id, online, now) }
  }

  open_ids = state.open_ids()
  pass_offers_on(edit state, open_ids, online, now)

  // An offer is dated by the clock itself, or a step back from before it was made would count
  // against it.
  window = Window { made: min(now, clock), expires: now + offer_time }
  make_offers(edit state, open_ids, online, now, zone, window)
}

// Takes the place of `advance` while people are reconnecting after a restart. It ends each offer
// that has lapsed, and does nothing else.
pub fn end_lapsed_offers(edit state: State, now: Moment) {
  claim stays_sound(old state, state) and state.has_same_jobs(old state)
  claim every id: AbsenceId {
    if (old state).absences.row(id)?.status is some(:offered(offer))
        and not may_answer(old state, id, offer.holder, now) {
      state.absences.row(id)?.status == :waiting and state.has_lost(id, offer.holder)
    } else {
      state.absences.row(id) == (old state).absences.row(id)
    }
  }

  // Nobody may lose an offer for being offline yet, so the whole roster counts as connected. A
  // holder who's no longer on it is unqualified, so their offer has lapsed anyway.
  presumed_online = Set.of(roster.ranked(state))
  pass_offers_on(edit state, state.open_ids(), presumed_online, now)
}

pub fn next_expiry(state: State) -> Moment? {
  state.open_ids()
    .filter_map(id => {
      :offered(offer) = state.absence(id).status else return none
      offer.expires
    })
    .min()
}

// ## Ending offers

fn pass_offers_on(edit state: State, ids: [AbsenceId], online: Set<Name>, now: Moment) {
  claim stays_sound(old state, state)
  claim only_passes_offers_on(old state, state, online, now)
  claim are_passes_fair(old state, state, now) and are_entries_true(old state, state)
  claim blames_nobody_wrongly(old state, state, online)
  claim every id in ids { not is_due_to_pass_on(state, id, online, now) }

  for done, id in ids {
    invariant only_passes_offers_on(old state, state, online, now)
    invariant are_passes_fair(old state, state, now) and are_entries_true(old state, state)
    invariant blames_nobody_wrongly(old state, state, online)
    invariant every other in ids[..done] { not is_due_to_pass_on(state, other, online, now) }

    pass_on_if_due(edit state, id, online, now)
  }
}

fn pass_on_if_due(edit state: State, id: AbsenceId, online: Set<Name>, now: Moment) {
  claim stays_sound(old state, state)

  absence = state.absence(id)
  :offered(offer) = absence.status else return
  if answers.lapse_reason(state, absence.job, offer, now) is some(reason) {
    state.record(id, :passed(offer.holder, reason))
  } else if not online.has(offer.holder) {
    state.record(id, :passed(offer.holder, :disconnected))
  }
}

// ## Making offers

// The times that each of a step's offers gets, unless its job ends sooner.
data Window { made: Moment, expires: Moment }

fn make_offers(
  edit state: State,
  ids: [AbsenceId],
  online: Set<Name>,
  now: Moment,
  zone: Zone,
  window: Window,
) {
  claim stays_sound(old state, state)
  claim only_settles_waiting(old state, state)
  claim adds_no_pass(old state, state) and are_entries_true(old state, state)
  claim every id: AbsenceId {
    if ids.has(id) and needs_offer(old state, id) {
      is_right_outcome(state, id, stands_by(old state, id), online, now, zone, window)
    } else {
      state.absences.row(id) == old state.absences.row(id)
    }
  }

  ranked = roster.ranked(state).filter(name => online.has(name))
  for done, id in ids {
    invariant only_settles_waiting(old state, state)
    invariant adds_no_pass(old state, state) and are_entries_true(old state, state)

    // Each absence that's done stays rightly decided, since later offers only add to what's held.
    invariant every other: AbsenceId {
      if ids[..done].has(other) and needs_offer(old state, other) {
        is_right_outcome(state, other, stands_by(old state, other), online, now, zone, window)
      } else {
        state.absences.row(other) == old state.absences.row(other)
      }
    }

    spec before = state
    move_along(edit state, id, ranked, proof_only(online), now, zone, window)
    proof outcomes_stay_right(before, state, online, now, zone, window)
  }
}

fn move_along(
  edit state: State,
  id: AbsenceId,
  ranked: [Name],
  online: ProofOnly<Set<Name>>,
  now: Moment,
  zone: Zone,
  window: Window,
) {
  proved require lists_all_online(state, ranked, online) and roster.is_in_order(state, ranked)
  claim stays_sound(old state, state)
  claim only_settles_waiting(old state, state) and changes_only(id, old state, state)
  claim adds_no_pass(old state, state) and are_entries_true(old state, state)
  claim if needs_offer(old state, id) {
    is_right_outcome(state, id, stands_by(old state, id), online, now, zone, window)
  } else {
    identical(state, old state)
  }

  absence = state.absence(id)
  if absence.status is not :waiting | :standing_by { return }

  if next_event(state, id, absence, ranked, now, zone, window) is some(event) {
    state.record(id, event)
  }

  proof settling_keeps_people_eligible(old state, state)
}

// Returns what happens to an absence that needs an offer, or none if it stays as it is.
fn next_event(
  state: State,
  id: AbsenceId,
  absence: Absence,
  ranked: [Name],
  now: Moment,
  zone: Zone,
  window: Window,
) -> Event? {
  proved require roster.is_in_order(state, ranked)

  end = calendar.end_of(absence.job.shift, zone)
  if now >= end { return end_or_stand_by(absence, :job_over, now, zone) }

  match choose(state, id, absence.job, ranked) {
    :ask(holder) => :offered(Offer { holder, made: window.made, expires: min(window.expires, end) })
    :wait => none
    :nobody_left => end_or_stand_by(absence, :nobody_left, now, zone)
  }
}

// Before its cutoff, an absence stands by instead of ending, and the office is told that just once.
fn end_or_stand_by(absence: Absence, ending: Event, now: Moment, zone: Zone) -> Event? {
  keeps_looking = absence.cutoff is some(cutoff) and now < calendar.time_of(cutoff, zone)
  if not keeps_looking { return ending }
  if absence.status is :standing_by { none } else { :standing_by }
}

// ## Who is asked

// An absence has to `wait` if all who are left have yet to answer another offer.
type Choice = ask(Name) | wait | nobody_left

fn choose(state: State, id: AbsenceId, job: Job, ranked: [Name]) -> Choice {
  proved require roster.is_in_order(state, ranked)

  // It asks the first who's eligible and free, and finds nobody left only if nobody is eligible.
  claim match result {
    :ask(first) => ranked.has(first)
      and is_eligible(state, id, job, first)
      and state.is_free(first, job.shift)
      and every name in ranked {
        if is_eligible(state, id, job, name) and roster.ranks_before(state, name, first) {
          holds_offer_during(state, name, job.shift)
        }
      }
    :wait => (any name in ranked { is_eligible(state, id, job, name) }) and every name in ranked {
      if is_eligible(state, id, job, name) { holds_offer_during(state, name, job.shift) }
    }
    :nobody_left => every name in ranked { not is_eligible(state, id, job, name) }
  }

  var is_anyone_left = false
  for name in ranked {
    match standing(state, id, job, name) {
      :free => return :ask(name)
      :deciding => is_anyone_left = true
      :out => {}
    }
  }

  if is_anyone_left { :wait } else { :nobody_left }
}

// Someone who is `deciding` holds an offer for the same hours, and may be free again after it.
type Standing = free | deciding | out

fn standing(state: State, id: AbsenceId, job: Job, name: Name) -> Standing {
  claim (result is not :out) == is_eligible(state, id, job, name)
  claim if result is :deciding { holds_offer_during(state, name, job.shift) }
  claim if result is :free { state.is_free(name, job.shift) }

  if name == job.teacher { return :out }
  if not roster.is_qualified(state, name, job.subject) { return :out }
  if roster.is_away(state, name, job.shift.date) { return :out }
  if state.pass_reason(id, name) is not none { return :out }

  clashes = state.taken_during(name, job.shift)
  if clashes.is_empty() { return :free }
  if clashes.any(((_, other)) => other.status is :filled(_)) { :out } else { :deciding }
}
