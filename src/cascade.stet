// Takes each absence from its posting to its end. Nothing here waits or reads the clock.
import ./absences { AbsenceId, Job }
import ./calendar
import ./refusal { Refusal }
import ./state { State }

const max_open_absences = 1_000

pub fn post(edit state: State, job: Job, now: Moment) -> AbsenceId {
  calendar.check_is_upcoming(job.shift.date, now)
  if is_posted(state, job) { fail Refusal.duplicate }
  if state.absences.all_by(it => it.open).count() >= max_open_absences {
    fail Refusal.too_many_open
  }

  state.add_absence(job)
}

// Whether the teacher already has an absence in these hours. Refusing another keeps two people in
// the office, or one who retries, from calling in two substitutes for one class.
fn is_posted(state: State, job: Job) -> Bool {
  same_day = state.absences.all_with_key(it => it.teacher, (job.shift.date, job.teacher)).values()
  same_day.any(other => other.job.shift.overlaps(job.shift))
}
