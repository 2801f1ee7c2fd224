// An absence, and the events that it goes through.
import bytes { Bytes }
import ./names { Name, Subject }
import ./shifts { Cutoff, Shift }

pub type AbsenceId = distinct Int  // These count from 1.

pub data Job { teacher: Name, subject: Subject, shift: Shift }

pub fn Job.text(self) -> Text { "{@teacher} {@subject} {@shift.text()}" }

pub data Offer { holder: Name, made: Moment, expires: Moment }

// An offer outlasts a clock that's set back to this long before it was made. Beyond that it ends,
// so that it can't hold up the list for hours. promises.stet and state_rules.stet each check this
// against a minute of their own.
const clock_allowance = 1m

pub fn Offer.is_in_time(self, now: Moment) -> Bool { @made - clock_allowance <= now < @expires }

// How an absence stands now. There's room for one offer, so two people can't hold it at once.
pub type Status =
  | waiting      // It needs an offer, and may have to wait for someone to answer another one.
  | standing_by  // It needs one too, but nobody was left. It stays so until it's offered or ends.
  | offered(Offer)
  | filled(Name)
  | nobody_left  // This and the next are the two ways to go unfilled.
  | job_over
  | canceled(taker: Name?)

// This case was called `unfilled` until there was a second way to go unfilled. Saved data has that
// name, so it has to stay.
pub Status is Bytes { nobody_left as "unfilled" }

pub spec fn Status.is_about(self, name: Name) -> Bool {
  (self is :offered(offer) and offer.holder == name)
    or self == :filled(name)
    or self == :canceled(name)
}

// The cutoff is no part of the job, since substitutes aren't shown it.
pub data Absence { job: Job, status: Status, cutoff: Cutoff? = none }

// Returns it as the office posted it.
pub fn Absence.posting(self) -> Text {
  if @cutoff is some(cutoff) { "{@job.text()} {cutoff.text()}" } else { @job.text() }
}

pub fn Absence.is_open(self) -> Bool { @status is :waiting | :standing_by | :offered(_) }

// Whether it's being filled, or has been.
pub fn Absence.is_active(self) -> Bool { @is_open() or @status is :filled(_) }

// Returns who has this job's hours set aside for it.
pub fn Absence.taker(self) -> Name? {
  // The rules and the code both call this, so a mistake here would get past the rules' proofs.
  claim if @status is :offered(offer) { result == offer.holder }
  claim if @status is :filled(name) { result == name }
  claim if @status is not :offered(_) | :filled(_) { result is none }

  match @status {
    :offered(offer) => offer.holder
    :filled(name) => name
    :waiting | :standing_by | :nobody_left | :job_over | :canceled(_) => none
  }
}

// Why an absence passed on from someone. `withdrawn` ends a booking, and the others end an offer.
pub type PassReason = declined | expired | disconnected | unqualified | away | withdrawn

// Something that happened to an absence, which the history keeps and a notice tells of. Most lead
// to the Status of the same name, but the two types can't be one: `posted` and `passed` both leave
// an absence waiting, and `hours_changed` leaves it as it was.
pub type Event =
  | posted
  | standing_by
  | offered(Offer)
  | passed(Name, PassReason)
  | filled(Name)
  | nobody_left
  | job_over
  | canceled(taker: Name?)
  | hours_changed(from: Shift, to: Shift, taker: Name?)

// The saved history has the old name too, for the same reason as Status.
pub Event is Bytes { nobody_left as "unfilled" }

pub spec fn Event.is_about(self, name: Name) -> Bool {
  (self is :offered(offer) and offer.holder == name)
    or (self is :passed(from, _) and from == name)
    or self == :filled(name)
    or self == :canceled(name)
    or (self is :hours_changed(_, _, taker) and taker == name)
}

// Returns none if it leaves the status as it was.
pub fn Event.status_after(self) -> Status? {
  match self {
    :posted | :passed(_, _) => :waiting
    :standing_by => :standing_by
    :offered(offer) => :offered(offer)
    :filled(name) => :filled(name)
    :nobody_left => :nobody_left
    :job_over => :job_over
    :canceled(taker) => :canceled(taker)
    :hours_changed(_, _, _) => none
  }
}

// Returns the event that brought an absence to this status, unless it's only waiting.
pub fn Status.cause(self) -> Event? {
  claim if result is some(event) { event.status_after() == self } else { self is :waiting }

  match self {
    :waiting => none
    :standing_by => :standing_by
    :offered(offer) => :offered(offer)
    :filled(name) => :filled(name)
    :nobody_left => :nobody_left
    :job_over => :job_over
    :canceled(taker) => :canceled(taker)
  }
}

// Returns the substitute that this event is about.
pub fn Event.substitute(self) -> Name? {
  match self {
    :offered(offer) => offer.holder
    :passed(name, _) | :filled(name) => name
    :canceled(taker) | :hours_changed(_, _, taker) => taker
    :posted | :standing_by | :nobody_left | :job_over => none
  }
}
