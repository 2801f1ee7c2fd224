// An absence, and the events that it goes through.
import ./names { Name, Subject }
import ./shifts { Shift }

pub type AbsenceId = distinct Int  // These count from 1.

pub data Job { teacher: Name, subject: Subject, shift: Shift }

pub fn Job.text(self) -> Text { "{@teacher} {@subject} {@shift.text()}" }

pub type Status =
  | waiting  // It's about to be offered to someone.

pub data Absence { job: Job, status: Status }

pub type Event = | posted
