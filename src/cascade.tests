// Compares the cascade with a plain model of README.md's rules, which uses none of its code.
import sim
import time
import tzdata
import ./answers
import ./names { Subject }
import ./postings
import ./refusal { Refusal }
import ./shifts { Cutoff, Hours, Shift }
import ./state { Substitute }

// There are few of each, so that the steps often meet.
const people: [Str] = ["ann", "bo", "cy"]
const teachers: [Str] = ["smith", "jones", "lee", "wu", "ann"]
const subjects: [Str] = ["math", "art"]
const offer_seconds = 3

// ## The model

data ModelPerson {
  rank: Int = 1,
  subjects: List<Int> = [],
  days_away: List<Int> = [],
  is_online: Bool = true,
}

type Stage = waiting | offered | filled | nobody_left | job_over | canceled

data ModelJob {
  teacher: Int,
  subject: Int,
  day: Int,
  hours: List<Int>,  // each hour that it takes up
  cutoff: Int? = none,
  stage: Stage = :waiting,
  standbys: Int = 0,              // how often the office has been told that it's standing by
  is_standby_told: Bool = false,  // since its last offer
  person: Int? = none,
  deadline: Int = 0,
  passes: Map<Int, Text> = Map(),    // why it passed on from each person
  told_of_changes: List<Int?> = [],  // who had the job at each change of its hours
}

type Model {
  people: List<ModelPerson>,
  jobs: List<ModelJob> = [],
  seconds: Int,  // since the first day began at the school
}

fn ModelJob.start(self) -> Int { (24 * @day + @hours[0]) * 3600 }

fn ModelJob.end(self) -> Int { (24 * @day + @hours[0] + @hours.size) * 3600 }

fn clash(a: ModelJob, b: ModelJob) -> Bool {
  a.day == b.day and a.hours.any(hour => b.hours.has(hour))
}

fn Model.post(edit self, job: ModelJob) -> Text {
  if @seconds >= job.end() { return "past" }
  if job.cutoff is some(cutoff) {
    if cutoff <= @seconds { return "past" }
    if cutoff > job.end() { return "bad_until" }
  }

  is_repeat = @jobs.any(
    other => other.teacher == job.teacher
      and clash(other, job)
      and other.stage is :waiting | :offered | :filled
  )
  if is_repeat { return "duplicate" }
  @jobs.push(job)
  "ok"
}

fn Model.change_hours(edit self, index: Int, hours: List<Int>) -> Text {
  job = @jobs.get(index) else return "missing"
  if job.stage is :canceled | :nobody_left | :job_over { return "ended" }

  var changed = ModelJob { ..job, hours }
  if @seconds >= min(job.end(), changed.end()) { return "past" }
  if job.cutoff is some(cutoff) and changed.end() < cutoff { return "bad_until" }

  rivals = (@jobs[..index] + @jobs[index + 1..]).filter(
    other => other.stage is :waiting | :offered | :filled and clash(other, changed)
  )
  if rivals.any(other => other.teacher == job.teacher) { return "duplicate" }
  if hours == job.hours { return "ok" }
  if job.person is not none and rivals.any(other => other.person == job.person) { return "clash" }
  if job.stage is :offered and job.deadline > changed.end() { return "offer_open" }

  changed.told_of_changes.push(job.person)
  @jobs[index] = changed
  "ok"
}

fn Model.why_offer_is_over(self, job: ModelJob, person: Int) -> Text? {
  if @seconds >= job.deadline { return "expired" }
  if not @people[person].subjects.has(job.subject) { return "unqualified" }
  if @people[person].days_away.has(job.day) { "away" } else { none }
}

fn Model.pass_on(edit self, index: Int, person: Int, reason: Str) {
  edit job = @jobs[index]
  job.passes[person] = reason
  job.stage = :waiting
  job.person = none
}

fn Model.answer(edit self, index: Int, person: Int, is_yes: Bool) -> Text {
  job = @jobs.get(index) else return "not_offered"
  if job.person != person { return job.passes.get(person) else "not_offered" }
  if job.stage is :canceled { return "canceled" }
  if job.stage is :filled {
    return if is_yes { "ok" } else { "booked" }
  }

  if @why_offer_is_over(job, person) is some(reason) { return reason }
  if is_yes { @jobs[index].stage = :filled } else { @pass_on(index, person, "declined") }
  "ok"
}

fn Model.withdraw(edit self, index: Int, person: Int) -> Text {
  job = @jobs.get(index) else return "not_booked"
  if job.passes.get(person) == "withdrawn" { return "ok" }
  if job.stage is not :filled or job.person != person { return "not_booked" }
  if @seconds >= job.start() { return "started" }
  @pass_on(index, person, "withdrawn")
  "ok"
}

fn Model.cancel(edit self, index: Int) -> Text {
  if index >= @jobs.size { return "missing" }
  @jobs[index].stage = :canceled
  "ok"
}

fn Model.mark_away(edit self, person: Int, day: Int) -> Text {
  if @jobs.any(job => job.stage is :filled and job.person == person and job.day == day) {
    return "booked"
  }

  @people[person].days_away.push(day)
  "ok"
}

fn Model.has_clash(self, person: Int, job: ModelJob, stage: Stage) -> Bool {
  @jobs.any(other => other.stage == stage and other.person == person and clash(other, job))
}

fn Model.could_take(self, person: Int, job: ModelJob) -> Bool {
  @people[person].is_online
    and people[person] != teachers[job.teacher]
    and @people[person].subjects.has(job.subject)
    and not @people[person].days_away.has(job.day)
    and not job.passes.has(person)
    and not @has_clash(person, job, :filled)
}

fn Model.advance(edit self) {
  for index, job in copy @jobs {
    if job.stage is not :offered { continue }
    person = job.person else panic("an offer has a holder")
    if @why_offer_is_over(job, person) is some(reason) {
      @pass_on(index, person, reason)
    } else if not @people[person].is_online {
      @pass_on(index, person, "disconnected")
    }
  }

  for index, job in copy @jobs {
    if job.stage is not :waiting { continue }
    if @seconds >= job.end() {
      @jobs[index].stage = :job_over
      continue
    }

    left = [0, 1, 2].filter(person => @could_take(person, job))
    free = left.filter(person => not @has_clash(person, job, :offered))
    if left.is_empty() {
      if job.cutoff is some(cutoff) and @seconds < cutoff {
        if not job.is_standby_told { @jobs[index].standbys += 1 }
        @jobs[index].is_standby_told = true
      } else {
        @jobs[index].stage = :nobody_left
      }
    }

    if free.min_by(person => (@people[person].rank, person)) is some(person) {
      deadline = min(@seconds + offer_seconds, job.end())
      @jobs[index] = ModelJob { ..job, stage: :offered, person, deadline, is_standby_told: false }
    }
  }
}

// ## The comparison

const monday = time.Date { year: 2027, month: 3, day: 1 }

fn date_of(day: Int) -> time.Date { monday.with_day(1 + day) }

const chicago = tzdata.load("America/Chicago") else panic("expected a zone's name")

// Chicago is six hours behind UTC on these days.
fn moment_at(seconds: Int) -> Moment { monday.start_of_day() + 6h + 1s * seconds }

fn Model.now(self) -> Moment { moment_at(@seconds) }

fn outcome(command: fn() fails Refusal) -> Text {
  command() catch refusal { return refusal.name }
  "ok"
}

fn enroll_in_both(edit state: State, edit model: Model, person: Int, rank: Int, taught: [Int]) {
  model.people[person].rank = rank
  model.people[person].subjects = copy taught
  substitute = Substitute { rank, subjects: Set.of(taught.map(index => Subject(subjects[index]))) }
  roster.enroll(edit state, people[person], substitute)
}

fn post_in_both(edit state: State, edit model: Model) {
  (teacher, subject, day) = (Sim.below(teachers.size), Sim.below(2), Sim.below(2))
  (start, length) = (8 + Sim.below(5), 1 + Sim.below(3))
  shift = Shift { date: date_of(day), start: start * 60, end: (start + length) * 60 }
  job = Job { teacher: teachers[teacher], subject: subjects[subject], shift }
  hours = List.filled_by(length, hour => start + hour)
  until: Int? = if Sim.below(2) == 0 { 24 * Sim.below(day + 1) + 6 + Sim.below(10) } else { none }
  cutoff = until.map(hour => Cutoff { date: date_of(hour / 24), minute: hour % 24 * 60 })
  expect outcome(() => {
    _ = postings.post(edit state, job, cutoff, model.now(), chicago)
  })
    == model.post(ModelJob { teacher, subject, day, hours, cutoff: until.map(hour => hour * 3600) })
}

fn change_hours_in_both(edit state: State, edit model: Model, index: Int) {
  (start, length) = (8 + Sim.below(5), 1 + Sim.below(3))
  hours = Hours { start: start * 60, end: (start + length) * 60 }
  expect outcome(
    () => postings.change_hours(edit state, AbsenceId(index + 1), hours, model.now(), chicago)
  ) == model.change_hours(index, List.filled_by(length, hour => start + hour))
}

fn advance_both(edit state: State, edit model: Model) {
  online =
    [0, 1, 2].filter(person => model.people[person].is_online).map(person => Name(people[person]))
  advance(edit state, Set.of(online), model.now(), model.now(), chicago, 1s * offer_seconds)
  model.advance()
}

fn take_random_step(edit state: State, edit model: Model) {
  // This favors the latest absences, and is sometimes one that doesn't exist.
  index = max(model.jobs.size - Sim.below(4), 0)
  holder = model.jobs.get(index)?.person
  person = if holder is some(found) and Sim.below(3) > 0 { found } else { Sim.below(3) }
  (id, name, day, now) = (AbsenceId(index + 1), Name(people[person]), Sim.below(2), model.now())
  match Sim.below(30) {
    0..=3 => post_in_both(edit state, edit model)
    4..=5 => expect outcome(() => answers.accept(edit state, id, name, now))
      == model.answer(index, person, true)
    6 => expect outcome(() => answers.decline(edit state, id, name, now))
      == model.answer(index, person, false)
    7 => expect outcome(() => postings.cancel(edit state, id)) == model.cancel(index)
    8 => expect outcome(() => roster.mark_away(edit state, name, date_of(day), now, chicago))
      == model.mark_away(person, day)
    9 => {
      roster.mark_free(edit state, name, date_of(day))
      model.people[person].days_away.retain(other => other != day)
    }
    10 => enroll_in_both(edit state, edit model, person, 1 + Sim.below(2), [
      Sim.below(2),
      Sim.below(2),
    ])
    11..=12 => model.people[person].is_online = Sim.below(3) > 0
    13..=14 => model.seconds += 1 + Sim.below(2)
    // Jobs end on the hour, so this goes to just before the next.
    15..=16 => model.seconds = max(model.seconds, (model.seconds + 1).round_up(3600) - Sim.below(4))
    17..=19 => expect outcome(() => answers.withdraw(edit state, id, name, now, chicago))
      == model.withdraw(index, person)
    20..=24 => change_hours_in_both(edit state, edit model, index)
    else => advance_both(edit state, edit model)
  }
}

fn expect_agreement(state: State, model: Model) {
  expect state.absences.size() == model.jobs.size
  entries = state.history.all().values()
  for index, job in model.jobs {
    id = AbsenceId(index + 1)
    status = state.absence(id).status
    expect (status is :standing_by) == (job.stage is :waiting and job.is_standby_told)
    expect entries.count(entry => entry.absence == id and entry.event is :standing_by)
      == job.standbys

    shift = state.absence(id).job.shift
    expect calendar.start_of(shift, chicago) == moment_at(job.start())
    expect calendar.end_of(shift, chicago) == moment_at(job.end())
    changes =
      entries.filter(entry => entry.absence == id and entry.event is :hours_changed(_, _, _))
    expect changes.map(entry => entry.event.substitute())
      == job.told_of_changes.map(told => told.map(person => Name(people[person])))

    found: (Stage, Name?) = match status {
      :waiting | :standing_by => (:waiting, none)
      :offered(offer) => {
        expect offer.expires == moment_at(job.deadline)
        (:offered, offer.holder)
      }
      :filled(name) => (:filled, name)
      :nobody_left => (:nobody_left, none)
      :job_over => (:job_over, none)
      :canceled(taker) => (:canceled, taker)
    }

    expect found == (job.stage, job.person.map(person => Name(people[person])))
  }
}

test "the cascade agrees with a plain model, and every absence reaches an end" {
  simulate(() => {
    var state = State.new()
    var model = Model { people: List.filled(3, ModelPerson {}), seconds: (4 + Sim.below(8)) * 3600 }
    for person in 0..3 {
      enroll_in_both(edit state, edit model, person, 1 + Sim.below(2), [0, 1])
    }

    for _ in 0..96 {
      take_random_step(edit state, edit model)
      expect_agreement(state, model)
    }

    // Once the cutoffs have come, if nobody answers, each round uses up at least one offer.
    for job in model.jobs {
      if job.cutoff is some(cutoff) { model.seconds = max(model.seconds, cutoff) }
    }

    for _ in 0..=people.size * state.open_count() {
      model.seconds += offer_seconds
      advance_both(edit state, edit model)
    }

    expect_agreement(state, model)
    expect state.open_count() == 0
  })
}
