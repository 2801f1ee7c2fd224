// What the office does with an absence: it posts one, changes its hours or cancels it.
import zone { Zone }
import ./absences { Absence, AbsenceId, Job }
import ./calendar
import ./names { Name }
import ./promises {
  changes_only, has_hours, hours_refusal_due, is_before, is_duplicate, is_over, would_clash,
}
import ./refusal { Refusal }
import ./shifts { Cutoff, Hours, Shift }
import ./state { State }

// Each waiting absence goes through the whole roster in `cascade.advance`, while other changes
// wait. With this many and a full roster, that takes about a tenth of a second if each substitute
// has one booking that day, and a second if each has twenty.
const max_open_absences = 250

// A posting with a cutoff is refused sooner, to keep room for sick calls.
const max_open_for_cutoff = 200

pub fn post(edit state: State, job: Job, cutoff: Cutoff?, now: Moment, zone: Zone) -> AbsenceId {
  claim (fails Refusal.past)
    == (is_over(job, now, zone) or (cutoff is not none and not is_before(now, cutoff, zone)))
  claim (fails Refusal.bad_until)
    == (not is_over(job, now, zone) and is_before(calendar.end_of(job.shift, zone), cutoff, zone))
  claim if fails { identical(state, old state) }
  claim if succeeds {
    old state.absences.row(result) is none
      and state.absences.row(result) == Absence { job, status: :waiting, cutoff }
      and state.has_entry(result, :posted)
      and changes_only(result, old state, state)
  }

  end = calendar.end_of(job.shift, zone)
  if now >= end { fail Refusal.past }
  if cutoff.map(it => calendar.time_of(it, zone)) is some(until) {
    if now >= until { fail Refusal.past }
    if until > end { fail Refusal.bad_until }
  }

  calendar.check_is_near(job.shift.date, now, zone)
  if is_posted(state, job, except: none) { fail Refusal.duplicate }

  max_open = if cutoff is none { max_open_absences } else { max_open_for_cutoff }
  if state.open_count() >= max_open { fail Refusal.too_many_open }

  state.add_absence(job, cutoff)
}

// Whether the teacher already has an absence in these hours. Refusing another keeps two people in
// the office, or one who retries, from calling in two substitutes for one class.
fn is_posted(state: State, job: Job, except: AbsenceId?) -> Bool {
  claim result == is_duplicate(state, job, except)

  same_day = state.absences.all_with_key(it => it.teacher, (job.shift.date, job.teacher)).to_list()
  same_day.any(
    ((id, other)) => id != except and other.is_active() and other.job.shift.overlaps(job.shift)
  )
}

pub fn change_hours(edit state: State, id: AbsenceId, hours: Hours, now: Moment, zone: Zone) {
  claim if hours_refusal_due(old state, id, hours, now, zone) is some(refusal) {
    fails refusal
  } else {
    succeeds and has_hours(state, id, hours)
  }

  // It ends no booking or offer, and moves no deadline.
  claim state.absences.row(id)?.status == old state.absences.row(id)?.status
  claim changes_only(id, old state, state)
  claim if fails or has_hours(old state, id, hours) { identical(state, old state) }

  absence = state.absences.get(id) else fail Refusal.missing
  if not absence.is_active() { fail Refusal.ended }

  was = absence.job.shift
  shift = hours.on(was.date)
  end = calendar.end_of(shift, zone)
  if now >= calendar.end_of(was, zone) or now >= end { fail Refusal.past }
  if absence.cutoff is some(cutoff) and calendar.time_of(cutoff, zone) > end {
    fail Refusal.bad_until
  }

  if is_posted(state, Job { ..absence.job, shift }, except: id) { fail Refusal.duplicate }
  if shift == was { return }

  // Its booking or offer has to stand, with the same deadline, so it's the change that gives way.
  taker = absence.taker()
  if taker is some(name) and has_other_job(state, name, shift, except: id) { fail Refusal.clash }
  if absence.status is :offered(offer) and offer.expires > end { fail Refusal.offer_open }

  state.record(id, :hours_changed(was, shift, taker))
}

// Whether someone has another booking or offer in these hours.
fn has_other_job(state: State, name: Name, shift: Shift, except: AbsenceId) -> Bool {
  claim result == would_clash(state, name, shift, except)

  state.taken_during(name, shift).any(((id, _)) => id != except)
}

pub fn cancel(edit state: State, id: AbsenceId) {
  claim succeeds == (old state.absences.row(id) is not none)
  claim if succeeds { state.absences.row(id)?.status is some(:canceled(_)) }
  claim changes_only(id, old state, state) and state.has_same_jobs(old state)

  absence = state.absences.get(id) else fail Refusal.missing
  if absence.status is not :canceled(_) { state.record(id, :canceled(absence.taker())) }
}
