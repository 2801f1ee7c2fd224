// What the office does with an absence: it posts one, changes its hours or cancels it.
import zone { Zone }
import ./absences { Absence, AbsenceId, Job }
import ./calendar
import ./names { Name }
import ./promises {
  changes_only, has_hours, hours_refusal_due, is_before_cutoff, is_duplicate, is_over, would_clash,
}
import ./refusal { Refusal }
import ./shifts { Cutoff, Hours, Shift }
import ./state { State }

// Each waiting absence goes through the whole roster in `cascade.advance`, while other changes
// wait. With this many and a full roster, that takes about a tenth of a second if each substitute
// has one booking that day, and a second if each has twenty.
const max_open_absences = 250

// A posting with a cutoff is refused sooner, to keep room for sick calls.
const max_open_for_cutoff = 200

pub fn post(edit state: State, job: Job, cutoff: Cutoff?, now: Moment, zone: Zone) -> AbsenceId {
  claim (fails Refusal.past)
    == (is_over(job, now, zone) or (cutoff is not none and not is_before_cutoff(now, cutoff, zone)))
  claim (fails Refusal.bad_until)
    == (not is_over(job, now, zone)
      and is_before_cutoff(calendar.end_of(job.shift, zone), cutoff, zone))
  claim if fails { identical(state, old state) }
  claim if succeeds {
    old state.absences.row(result) is none
      and state.absences.row(result) == Absence { job, status: :waiting, cutoff }
      and state.has_entry(result, :posted)
      and changes_only(result, old state, state)
  }

  end = calendar.end_of(job.shift, zone)
  check_is_to_come(end, now)
  if cutoff is some(until) { check_is_to_come(calendar.time_of(until, zone), now) }
  check_cutoff_fits(cutoff, end, zone)
  calendar.check_is_near(job.shift.date, now, zone)
  check_is_not_duplicate(state, job, except: none)

  max_open = if cutoff is none { max_open_absences } else { max_open_for_cutoff }
  if state.open_count() >= max_open { fail Refusal.too_many_open }

  state.add_absence(job, cutoff)
}

pub fn change_hours(edit state: State, id: AbsenceId, hours: Hours, now: Moment, zone: Zone) {
  claim if hours_refusal_due(old state, id, hours, now, zone) is some(refusal) {
    fails refusal
  } else {
    succeeds and has_hours(state, id, hours)
  }

  // It ends no booking or offer, and moves no deadline.
  claim state.absences.row(id)?.status == old state.absences.row(id)?.status
  claim changes_only(id, old state, state)
  claim if fails or has_hours(old state, id, hours) { identical(state, old state) }

  absence = state.absences.get(id) else fail Refusal.missing
  if not absence.is_active() { fail Refusal.ended }

  was = absence.job.shift
  shift = hours.on(was.date)
  end = calendar.end_of(shift, zone)
  check_is_to_come(calendar.end_of(was, zone), now)
  check_is_to_come(end, now)
  check_cutoff_fits(absence.cutoff, end, zone)  // Unlike a new posting's, it may have come already.
  check_is_not_duplicate(state, Job { ..absence.job, shift }, except: id)
  if shift == was { return }

  // Its booking or offer has to stand, with the same deadline, so it's the change that gives way.
  taker = absence.taker()
  if taker is some(name) and has_other_job(state, name, shift, except: id) { fail Refusal.clash }
  if absence.status is :offered(offer) and offer.expires > end { fail Refusal.offer_open }

  state.record(id, :hours_changed(was, shift, taker))
}

pub fn cancel(edit state: State, id: AbsenceId) {
  claim succeeds == (old state.absences.row(id) is not none)
  claim if succeeds { state.absences.row(id)?.status is some(:canceled(_)) }
  claim changes_only(id, old state, state) and state.has_same_jobs(old state)

  absence = state.absences.get(id) else fail Refusal.missing
  if absence.status is not :canceled(_) { state.record(id, :canceled(absence.taker())) }
}

// ## What's checked first

fn check_is_to_come(moment: Moment, now: Moment) {
  if now >= moment { fail Refusal.past }
}

fn check_cutoff_fits(cutoff: Cutoff?, end: Moment, zone: Zone) {
  if cutoff is some(until) and calendar.time_of(until, zone) > end { fail Refusal.bad_until }
}

// Refuses a job if its teacher already has an absence in those hours. That keeps two people in the
// office, or one who retries, from calling in two substitutes for one class.
fn check_is_not_duplicate(state: State, job: Job, except: AbsenceId?) {
  claim if is_duplicate(state, job, except) { fails Refusal.duplicate } else { succeeds }

  same_day =
    state.absences.all_with_key(it => it.date_and_teacher, (job.shift.date, job.teacher)).to_list()
  for (id, other) in same_day {
    if id != except and other.is_active() and other.job.shift.overlaps(job.shift) {
      fail Refusal.duplicate
    }
  }
}

// Whether someone has another booking or offer in these hours.
fn has_other_job(state: State, name: Name, shift: Shift, except: AbsenceId) -> Bool {
  claim result == would_clash(state, name, shift, except)

  state.taken_during(name, shift).any(((id, _)) => id != except)
}
