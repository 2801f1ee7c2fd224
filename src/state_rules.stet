// The rules that every change to the saved data has to follow. They're proved of every change,
// including any that's added later. Those with a name are also checked as the server runs, and a
// change that broke one wouldn't be saved.
//
// Each group is followed by its helpers, which judge one row that a change added, edited or
// removed. They repeat the code's decisions in order to check them, so don't merge the two.
part of state

pub State is saved_state.Stored {
  // Only the first rule that's broken is reported, so state.tests depends on this order.
  fn rules(before: State, after: State, edit tx: saved_state.Tx) {
    zone = Given<Zone>.get()
    booking_rules(before, after, zone, edit tx)
    offer_rules(before, after, zone, edit tx)
    ending_rules(before, after, zone, edit tx)
    posting_rules(before, after, edit tx)
    roster_rules(before, after, edit tx)
    history_rules(before, after, edit tx)

    // A proof starts from any saved rows at all, and this rule depends on rows that the change
    // didn't touch. So it's guarded here, and proved below, in place of using `keeps_rule`.
    no_clash = after.absences.all_changes(
      before.absences,
      (id, was, absence) => after.adds_no_clash(id, was, absence),
    )
    tx.guard_rule("nobody is given jobs that overlap", no_clash)

    // Two facts about all of the rows are true of an empty State, and each change keeps them so.
    // `skips_proof` leaves out the tests that break a rule on purpose, as `keeps_rule` does by
    // itself, and package.stet stops the server from setting it. These lines have to be in this
    // function, or the groups' `proved require` lines wouldn't be passed on to the code that makes
    // a change.
    if not tx.skips_proof {
      proved require if before.has_no_clash() { after.has_no_clash() }
      proved require if before.has_no_clash() { no_clash }
      proved require if before.agrees_with_history() { after.agrees_with_history() }
    }
  }
}

fn State.adds_no_clash(self, id: AbsenceId, before: Absence?, after: Absence?) -> Bool {
  absence = after else return true
  name = absence.taker() else return true
  if before is some(was) and was.taker() == name and was.job == absence.job { return true }

  shift = absence.job.shift
  @absences
    .all_with_key(it => it.taker, (name, shift.date))
    .to_list()
    .all(((other_id, other)) => other_id == id or not other.job.shift.overlaps(shift))
}

// The rules on how a status comes about don't apply again when only the hours change.
fn keeps_status(before: Absence?, after: Absence?) -> Bool { before?.status == after?.status }

// ## Bookings

fn booking_rules(before: State, after: State, zone: Zone, edit tx: saved_state.Tx) {
  in_turn = after.absences.all_changes(
    before.absences,
    (_, was, absence) => keeps_status(was, absence) or is_booked_in_turn(was, absence, tx.now),
  )
  kept_in_turn = tx.keeps_rule("only an offer's holder is booked, and only in time", in_turn)
  proved require kept_in_turn

  stands = after.absences.all_changes(
    before.absences,
    (id, was, absence) => keeps_status(was, absence)
      or after.does_booking_stand(id, was, absence, tx.now, zone),
  )
  kept_stands = tx.keeps_rule("a booking stands unless it's canceled or withdrawn in time", stands)
  proved require kept_stands
}

fn is_booked_in_turn(before: Absence?, after: Absence?, now: Moment) -> Bool {
  some(:filled(name)) = after?.status else return true
  before is some(was)
    and was.job == after?.job
    and was.status is :offered(offer)
    and offer.holder == name
    and now < offer.expires
}

// A withdrawal has to be in the history, since that's how the office is told.
fn State.does_booking_stand(
  self,
  id: AbsenceId,
  before: Absence?,
  after: Absence?,
  now: Moment,
  zone: Zone,
) -> Bool {
  was = before else return true
  :filled(name) = was.status else return true
  after?.status == :canceled(name)
    or (after?.status == :waiting
      and @pass_reason(id, name) == :withdrawn
      and now < calendar.start_of(was.job.shift, zone))
}

// ## Offers

fn offer_rules(before: State, after: State, zone: Zone, edit tx: saved_state.Tx) {
  suitable = after.absences.all_changes(
    before.absences,
    (_, was, absence) => keeps_status(was, absence) or after.is_taker_suitable(absence),
  )
  kept_suitable =
    tx.keeps_rule("a job goes only to someone who's qualified and isn't away", suitable)
  proved require kept_suitable

  // An offer that was saved before there was this rule stands, and can be accepted.
  not_own = after.absences.all_changes(
    before.absences,
    (_, was, absence) => keeps_status(was, absence) or not is_offered_to_its_teacher(absence),
  )
  kept_not_own = tx.keeps_rule("nobody is offered their own absence", not_own)
  proved require kept_not_own

  before_end = after.absences.all_changes(
    before.absences,
    (_, _, absence) => is_offered_before_end(absence, tx.now, zone),
  )
  kept_before_end =
    tx.keeps_rule("an offer is made before its job's end, and runs out by then", before_end)
  proved require kept_before_end

  holder_told = after.absences.all_changes(
    before.absences,
    (id, was, absence) => keeps_status(was, absence) or after.is_holder_told(id, was, absence),
  )
  kept_told = tx.keeps_rule("an offer ends only with word to its holder", holder_told)
  proved require kept_told

  asked_once = after.absences.all_changes(
    before.absences,
    (id, was, absence) => keeps_status(was, absence) or after.is_first_offer(id, absence),
  )
  kept_once = tx.keeps_rule("nobody is offered the same absence twice", asked_once)
  proved require kept_once

  passed_fairly = after.history.all_changes(
    before.history,
    (_, _, entry) => is_fair_pass(before, after, entry, tx.now),
  )
  kept_fair =
    tx.keeps_rule("an offer passes on only from its holder, for a true reason", passed_fairly)
  proved require kept_fair
}

fn State.is_taker_suitable(self, changed: Absence?) -> Bool {
  absence = changed else return true
  name = absence.taker() else return true
  @teaches(name, absence.job.subject) and not @days_away.has((name, absence.job.shift.date))
}

fn State.teaches(self, name: Name, subject: Subject) -> Bool {
  @roster.get(name) is some(substitute) and substitute.subjects.has(subject)
}

fn is_offered_to_its_teacher(changed: Absence?) -> Bool {
  absence = changed else return false
  absence.status is :offered(offer) and offer.holder == absence.job.teacher
}

fn is_offered_before_end(changed: Absence?, now: Moment, zone: Zone) -> Bool {
  absence = changed else return true
  :offered(offer) = absence.status else return true
  end = calendar.end_of(absence.job.shift, zone)
  now < end and offer.expires <= end
}

// Its holder is booked, or is named in its cancellation, or has a pass in the history.
fn State.is_holder_told(self, id: AbsenceId, before: Absence?, after: Absence?) -> Bool {
  some(:offered(offer)) = before?.status else return true
  after?.status == :filled(offer.holder)
    or after?.status == :canceled(offer.holder)
    or @pass_reason(id, offer.holder) is not none
}

// Together with `is_holder_told`, this means that a deadline can't be moved.
fn State.is_first_offer(self, id: AbsenceId, changed: Absence?) -> Bool {
  some(:offered(offer)) = changed?.status else return true
  @pass_reason(id, offer.holder) is none
}

// The saved data can't show who declined, withdrew or disconnected, so answers.stet and
// cascade.stet prove those.
pub fn is_fair_pass(before: State, after: State, added: Entry?, now: Moment) -> Bool {
  entry = added else return true
  :passed(name, reason) = entry.event else return true
  absence = before.absences.get(entry.absence) else return false
  if absence.status == :filled(name) { return reason is :withdrawn }

  :offered(offer) = absence.status else return false
  if offer.holder != name { return false }

  // This is a deliberate check on `Offer.is_in_time`, so it mustn't call that or use its constant.
  allowance_for_clock = 1m
  is_in_time = offer.made - now <= allowance_for_clock and now < offer.expires
  match reason {
    :expired => not is_in_time
    :unqualified => is_in_time and not after.teaches(name, absence.job.subject)
    :away => is_in_time and after.days_away.has((name, absence.job.shift.date))
    :declined | :disconnected => is_in_time
    :withdrawn => false
  }
}

// ## Endings

fn ending_rules(before: State, after: State, zone: Zone, edit tx: saved_state.Tx) {
  true_reason = after.absences.all_changes(
    before.absences,
    (_, _, absence) => is_ending_true(absence, tx.now, zone),
  )
  kept_reason = tx.keeps_rule("an unfilled absence is called over exactly when it is", true_reason)
  proved require kept_reason

  not_early = after.absences.all_changes(
    before.absences,
    (_, was, absence) => keeps_status(was, absence) or heeds_cutoff(absence, tx.now, zone),
  )
  kept_not_early = tx.keeps_rule(
    "an absence stands by only before its cutoff, and isn't unfilled until then",
    not_early,
  )
  proved require kept_not_early

  stays_ended = after.absences.all_changes(
    before.absences,
    (_, was, absence) => does_ending_stand(was, absence),
  )
  kept_ended = tx.keeps_rule("an absence that has ended is never reopened", stays_ended)
  proved require kept_ended
}

// The saved data can't show who is connected, so cascade.stet proves that nobody is left.
fn is_ending_true(changed: Absence?, now: Moment, zone: Zone) -> Bool {
  absence = changed else return true
  match absence.status {
    :nobody_left => now < calendar.end_of(absence.job.shift, zone)
    :job_over => now >= calendar.end_of(absence.job.shift, zone)
    :waiting | :standing_by | :offered(_) | :filled(_) | :canceled(_) => true
  }
}

fn heeds_cutoff(changed: Absence?, now: Moment, zone: Zone) -> Bool {
  absence = changed else return true
  is_early = absence.cutoff is some(cutoff) and now < calendar.time_of(cutoff, zone)
  match absence.status {
    :standing_by => is_early
    :nobody_left | :job_over => not is_early
    :waiting | :offered(_) | :filled(_) | :canceled(_) => true
  }
}

fn does_ending_stand(before: Absence?, after: Absence?) -> Bool {
  match before?.status {
    some(:canceled(_)) => after?.status == before?.status
    some(:nobody_left | :job_over) =>
      after?.status == before?.status or after?.status == :canceled(none)
    else => true
  }
}

// ## What was posted, and its hours

fn posting_rules(before: State, after: State, edit tx: saved_state.Tx) {
  same_job = after.absences.all_changes(
    before.absences,
    (_, was, absence) => is_same_but_for_hours(was, absence),
  )
  kept_job = tx.keeps_rule("an absence is never removed, and only its job's hours change", same_job)
  proved require kept_job

  same_cutoff = after.absences.all_changes(
    before.absences,
    (_, was, absence) => was is none or was?.cutoff == absence?.cutoff,
  )
  kept_cutoff = tx.keeps_rule("a cutoff never changes", same_cutoff)
  proved require kept_cutoff

  same_status = after.absences.all_changes(
    before.absences,
    (_, was, absence) => do_hours_change_alone(was, absence),
  )
  kept_status = tx.keeps_rule(
    "hours change only for an open or filled absence, which stays as it was",
    same_status,
  )
  proved require kept_status

  hours_told =
    after.absences.all_changes(before.absences, (id, _, _) => are_new_hours_told(before, after, id))
  kept_hours_told = tx.keeps_rule("hours change only with word to whoever has the job", hours_told)
  proved require kept_hours_told
}

fn is_same_but_for_hours(before: Absence?, after: Absence?) -> Bool {
  was = before else return true
  absence = after else return false
  absence.job.teacher == was.job.teacher
    and absence.job.subject == was.job.subject
    and absence.job.shift.date == was.job.shift.date
}

fn do_hours_change_alone(before: Absence?, after: Absence?) -> Bool {
  was = before else return true
  absence = after else return true
  absence.job.shift == was.job.shift or (was.is_active() and absence.status == was.status)
}

// The entry has to be a new one, since the hours may have gone the same way before.
fn are_new_hours_told(before: State, after: State, id: AbsenceId) -> Bool {
  was = before.absences.get(id) else return true
  absence = after.absences.get(id) else return true
  if absence.job.shift == was.job.shift { return true }

  key = before.history.size() + 1
  event: Event = :hours_changed(was.job.shift, absence.job.shift, was.taker())
  not before.history.has(key) and after.history.get(key) == Entry { absence: id, event }
}

// ## The roster

fn roster_rules(before: State, after: State, edit tx: saved_state.Tx) {
  // Someone who was saved with no subject before there was this rule stays on the roster.
  has_subject = after.roster.all_changes(
    before.roster,
    (_, _, substitute) => substitute?.subjects.is_empty() != true,
  )
  kept_subject = tx.keeps_rule("nobody is enrolled without a subject", has_subject)
  proved require kept_subject
}

// ## The history

fn history_rules(before: State, after: State, edit tx: saved_state.Tx) {
  history_stands = after.history.all_old_rows(before.history, _ => false)
  kept_history = tx.keeps_rule("the history is never rewritten", history_stands)
  proved require kept_history

  happened =
    after.history.all_changes(before.history, (_, _, entry) => has_happened(before, after, entry))
  kept_happened = tx.keeps_rule("the history tells only of what has just happened", happened)
  proved require kept_happened
}

// Each entry is sent to clients as a notice, so a false one would mislead them.
pub fn has_happened(before: State, after: State, added: Entry?) -> Bool {
  entry = added else return true
  was = before.absences.get(entry.absence)?.status
  status = after.absences.get(entry.absence)?.status else return false
  match entry.event {
    :posted => was is none
    :passed(_, _) => was != status
    :standing_by | :offered(_) | :filled(_) | :nobody_left | :job_over | :canceled(_) =>
      was != status and entry.event.status_after() == status
    :hours_changed(from, to, taker) => from != to
      and before.absences.get(entry.absence)?.job.shift == from
      and after.absences.get(entry.absence)?.job.shift == to
      and after.absences.get(entry.absence)?.taker() == taker
  }
}
