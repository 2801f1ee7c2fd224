// These tests break each rule in `State.rules` on purpose, which the commands never do.
import settings
import ./absences { Offer }

with Given = settings.give(Zone.new_utc())

const monday = time.Date { year: 2027, month: 3, day: 1 }

fn at(elapsed: Duration) -> Moment { monday.start_of_day() + elapsed }

fn offer_to(holder: Name) -> Event { :offered(Offer { holder, made: at(0s), expires: at(2m) }) }

// Ann holds the offer for absence 1, and absence 2 overlaps it. Cy can't teach either, and Di is
// away.
fn starting_state() -> State {
  var state = State {}
  for (name, subject) in [("ann", "math"), ("bo", "math"), ("cy", "art"), ("di", "math")] {
    state.roster.put(name, Substitute { rank: 1, subjects: Set.of([subject]) })
  }

  state.days_away.put(("di", monday), DayAway {})
  for (teacher, start, end) in [("smith", 480, 720), ("jones", 719, 900)] {
    job = Job { teacher, subject: "math", shift: Shift { date: monday, start, end } }
    _ = state.add_absence(job, none)
  }

  state.record(AbsenceId(1), offer_to("ann"))
  state
}

// Returns the name of the first rule that's broken by editing the State, or "" if there's none.
fn broken_by_editing(before: State, change: fn(edit State), elapsed: Duration = 0s) -> Text {
  var after = copy before, tx = saved_state.fake_tx("", at(elapsed))
  change(edit after)
  saved_state.run_rules(before, after, edit tx)
  if tx.broken_rule is some(rule) { "{rule.text()}" } else { "" }
}

// The same, for a change that records these events for one absence.
fn broken_by_recording(before: State, id: Int, events: [Event], elapsed: Duration = 0s) -> Text {
  broken_by_editing(before, (edit state) => {
    for event in events { state.record(AbsenceId(id), event) }
  }, elapsed)
}

// ## Bookings

test "only an offer's holder can be booked, and only in time" {
  state = starting_state()
  rule = "only an offer's holder is booked, and only in time"
  expect broken_by_recording(state, 1, [:filled("ann")], 2m - 1ms) == ""
  expect broken_by_recording(state, 1, [:filled("ann")], 2m) == rule
  expect broken_by_recording(state, 1, [:filled("bo")]) == rule
  expect broken_by_recording(state, 2, [:filled("bo")]) == rule
}

const lost_booking = "a booking stands unless it's canceled or withdrawn in time"

test "a booked job can't be offered again" {
  var state = starting_state()
  state.record(AbsenceId(1), :filled("ann"))
  expect broken_by_recording(state, 1, [:canceled("ann")]) == ""
  expect broken_by_recording(state, 1, [offer_to("bo")]) == lost_booking
}

test "only its own substitute can withdraw from a booking, and only before it starts" {
  var state = starting_state()
  state.record(AbsenceId(1), :filled("ann"))
  expect broken_by_recording(state, 1, [:passed("ann", :withdrawn)], 8h - 1ms) == ""
  expect broken_by_recording(state, 1, [:passed("ann", :withdrawn)], 8h) == lost_booking
  expect broken_by_recording(state, 1, [:passed("bo", :withdrawn)]) == lost_booking
  expect broken_by_recording(state, 1, [:passed("ann", :declined)]) == lost_booking
}

test "a booking can't be withdrawn without word to the office" {
  var start = starting_state()
  start.record(AbsenceId(1), :filled("ann"))
  reopened = Absence { ..start.absence(AbsenceId(1)), status: :waiting }
  expect broken_by_editing(start, (edit state) => state.absences.put(AbsenceId(1), reopened))
    == lost_booking
}

// ## Offers

test "an offer can't go to someone who's unqualified, away or taken" {
  state = starting_state()
  expect broken_by_recording(state, 2, [offer_to("bo")]) == ""
  expect broken_by_recording(state, 2, [offer_to(each("cy", "di", "stranger"))])
    == "a job goes only to someone who's qualified and isn't away"
  expect broken_by_recording(state, 2, [offer_to("ann")]) == "nobody is given jobs that overlap"
}

test "an offer can't go to the teacher who's absent" {
  var state = starting_state()
  _ = state.add_absence(Job { ..state.absence(AbsenceId(2)).job, teacher: "bo" }, none)
  expect broken_by_recording(state, 3, [offer_to("bo")]) == "nobody is offered their own absence"
  expect broken_by_recording(state, 2, [offer_to("bo")]) == ""
}

fn later_offer_to(holder: Name) -> Event {
  :offered(Offer { holder, made: at(2m), expires: at(4m) })
}

test "an offer can't be made once its job is over, or last beyond that" {
  end = 15h
  (made, expires, is_allowed) = each(
    (end - 1ms, end, true),
    (end - 1ms, end + 1ms, false),
    (end, end, false),
    (end + 24h, end + 25h, false),
  )
  offer = Offer { holder: "bo", made: at(made), expires: at(expires) }
  expect broken_by_recording(starting_state(), 2, [:offered(offer)], made)
    == if is_allowed {
      ""
    } else {
      "an offer is made before its job's end, and runs out by then"
    }
}

test "an offer can't be taken away without word to its holder" {
  state = starting_state()
  expect broken_by_recording(state, 1, [:passed("ann", :declined), offer_to("bo")]) == ""
  expect broken_by_recording(state, 1, [:passed("ann", :disconnected), :nobody_left]) == ""
  expect broken_by_recording(state, 1, [:canceled("ann")]) == ""

  event = each(
    offer_to("bo"),
    :passed("bo", :declined),
    :nobody_left,
    :posted,
    :canceled(none),
    :canceled("bo"),
  )
  expect broken_by_recording(state, 1, [event], each(0s, 2m))
    == "an offer ends only with word to its holder"
}

test "an offer that has expired can't be given a later deadline" {
  var state = starting_state()
  expect broken_by_recording(state, 1, [later_offer_to("ann")], 2m)
    == "an offer ends only with word to its holder"

  rule = "nobody is offered the same absence twice"
  expect broken_by_recording(state, 1, [:passed("ann", :expired), later_offer_to("ann")], 2m)
    == rule

  state.record(AbsenceId(1), :passed("ann", :expired))
  expect broken_by_recording(state, 1, [later_offer_to("ann")], 2m) == rule
  expect broken_by_recording(state, 1, [later_offer_to("bo")], 2m) == ""
}

const unfair_pass = "an offer passes on only from its holder, for a true reason"

test "an offer can't pass on from someone who doesn't hold it" {
  state = starting_state()
  expect broken_by_recording(state, 2, [:passed("bo", :declined)]) == unfair_pass
  expect broken_by_recording(state, 1, [:passed("ann", :declined), :passed("bo", :declined)])
    == unfair_pass
}

test "an offer can't be withdrawn from, since it isn't a booking" {
  expect broken_by_recording(starting_state(), 1, [:passed("ann", :withdrawn)]) == unfair_pass
}

test "an offer is said to have expired exactly when it has" {
  (state, reason) = (starting_state(), each(PassReason.expired, :declined, :disconnected))
  (elapsed, is_over) =
    each((-1m - 1ms, true), (-1m, false), (-1ms, false), (0s, false), (2m - 1ms, false), (2m, true))
  expect broken_by_recording(state, 1, [:passed("ann", reason)], elapsed)
    == if is_over == (reason is :expired) { "" } else { unfair_pass }
}

test "a holder can't be called unqualified or away unless they are" {
  var state = starting_state()
  reason = each(PassReason.unqualified, :away)
  expect broken_by_recording(state, 1, [:passed("ann", reason)]) == unfair_pass

  if reason is :away {
    state.days_away.put(("ann", monday), DayAway {})
  } else {
    state.roster.remove("ann")
  }

  expect broken_by_recording(state, 1, [:passed("ann", reason)]) == ""
  expect broken_by_recording(state, 1, [:passed("ann", reason)], 2m) == unfair_pass
}

// ## Endings

test "an unfilled absence is called over exactly when it is" {
  state = starting_state()
  rule = "an unfilled absence is called over exactly when it is"
  expect broken_by_recording(state, 2, [:nobody_left], 15h - 1ms) == ""
  expect broken_by_recording(state, 2, [:nobody_left], 15h) == rule
  expect broken_by_recording(state, 2, [:job_over], 15h - 1ms) == rule
  expect broken_by_recording(state, 2, [:job_over], 15h) == ""
}

const ignored_cutoff = "an absence stands by only before its cutoff, and isn't unfilled until then"

test "an absence stands by only before its cutoff, and goes unfilled only from then on" {
  var state = starting_state()
  _ = state.add_absence(state.absence(AbsenceId(2)).job, Cutoff { date: monday, minute: 420 })
  expect broken_by_recording(state, 3, [:standing_by], 7h - 1ms) == ""
  expect broken_by_recording(state, 3, [:standing_by], 7h) == ignored_cutoff
  expect broken_by_recording(state, 2, [:standing_by]) == ignored_cutoff
  expect broken_by_recording(state, 3, [:nobody_left], 7h - 1ms) == ignored_cutoff
  expect broken_by_recording(state, 3, [:nobody_left], 7h) == ""
}

test "an unfilled absence's reason never changes" {
  var state = starting_state()
  (first, second, elapsed) =
    each((Event.nobody_left, Event.job_over, 15h), (Event.job_over, Event.nobody_left, 0s))
  state.record(AbsenceId(2), first)
  expect broken_by_recording(state, 2, [second], elapsed)
    == "an absence that has ended is never reopened"
}

test "an absence that's canceled or unfilled can't be reopened" {
  var state = starting_state()
  state.record(AbsenceId(2), each(Event.nobody_left, :job_over, :canceled(none)))
  expect broken_by_recording(state, 2, [each(offer_to("bo"), :posted)])
    == "an absence that has ended is never reopened"
}

test "an unfilled absence can be canceled, but a canceled one can't be unfilled" {
  var state = starting_state()
  state.record(AbsenceId(2), each(Event.nobody_left, :job_over))
  expect broken_by_recording(state, 2, [:canceled(none)]) == ""
  state.record(AbsenceId(2), :canceled(none))
  expect broken_by_recording(state, 2, [:nobody_left])
    == "an absence that has ended is never reopened"
}

// ## What was posted, and its hours

test "an absence can't be removed, or turned into another job" {
  (start, id) = (starting_state(), AbsenceId(2))
  rule = "an absence is never removed, and only its job's hours change"
  expect broken_by_editing(start, (edit state) => state.absences.remove(id)) == rule

  job = start.absence(id).job
  other = Absence {
    job: each(
      Job { ..job, subject: "art" },
      Job { ..job, teacher: "lee" },
      Job { ..job, shift: Shift { ..job.shift, date: monday.with_day(2) } },
    ),
    status: :waiting,
  }

  expect broken_by_editing(start, (edit state) => state.absences.put(id, other)) == rule
}

test "an absence's cutoff can't be moved or dropped" {
  var start = starting_state()
  id = start.add_absence(start.absence(AbsenceId(2)).job, Cutoff { date: monday, minute: 420 })
  other = Absence {
    ..start.absence(id),
    cutoff: if each(true, false) { Cutoff { date: monday, minute: 419 } } else { none },
  }

  expect broken_by_editing(start, (edit state) => state.absences.put(id, other))
    == "a cutoff never changes"
}

const morning = Shift { date: monday, start: 480, end: 720 }  // Absence 1 starts with these hours.
const early = Shift { date: monday, start: 420, end: 600 }

test "a change of hours can't end a booking or an offer, or follow an ending" {
  var state = starting_state()
  rule = "hours change only for an open or filled absence, which stays as it was"
  if each(true, false) { state.record(AbsenceId(1), :filled("ann")) }
  change: Event = :hours_changed(morning, early, "ann")
  expect broken_by_recording(state, 1, [change]) == ""
  expect broken_by_recording(state, 1, [change, :canceled("ann")]) == rule

  state.record(AbsenceId(1), :canceled("ann"))
  expect broken_by_recording(state, 1, [:hours_changed(morning, early, none)]) == rule
}

test "hours can't change without word to whoever has the job, even if they've had the same before" {
  var start = starting_state()
  (id, rule) = (AbsenceId(1), "hours change only with word to whoever has the job")
  start.record(id, :hours_changed(morning, early, "ann"))
  moved = start.absence(id)
  start.record(id, :hours_changed(early, morning, "ann"))
  expect broken_by_editing(start, (edit state) => state.absences.put(id, moved)) == rule
  expect broken_by_recording(start, 1, [:hours_changed(morning, early, none)]) == rule
  expect broken_by_recording(start, 1, [:hours_changed(morning, early, "bo")]) == rule
}

test "new hours can't overlap the substitute's other job, or end before the offer does" {
  var state = starting_state()
  before_deadline = Shift { date: monday, start: 0, end: 1 }
  expect broken_by_recording(state, 1, [:hours_changed(morning, before_deadline, "ann")])
    == "an offer is made before its job's end, and runs out by then"

  state.record(AbsenceId(1), :hours_changed(morning, early, "ann"))
  state.record(AbsenceId(2), offer_to("ann"))
  expect broken_by_recording(state, 1, [:hours_changed(early, morning, "ann")])
    == "nobody is given jobs that overlap"
}

// ## The roster

test "nobody can be enrolled without a subject, or lose all of theirs" {
  (name, idle) = (each("ann", "newcomer"), Substitute { rank: 3, subjects: Set() })
  expect broken_by_editing(starting_state(), (edit state) => state.roster.put(name, idle))
    == "nobody is enrolled without a subject"
}

// ## The history

test "an entry in the history can't be removed or replaced" {
  start = starting_state()
  rule = "the history is never rewritten"
  expect broken_by_editing(start, (edit state) => state.history.remove(3)) == rule

  other = Entry { absence: AbsenceId(1), event: offer_to("bo") }
  expect broken_by_editing(start, (edit state) => state.history.put(3, other)) == rule
}

test "the history can't tell of something that didn't happen, or tell of it twice" {
  (id, event) = each(
    (1, Event.posted),
    (1, offer_to("ann")),
    (1, offer_to("bo")),
    (1, :passed("ann", :declined)),
    (1, :filled("ann")),
    (1, :canceled("ann")),
    (2, :nobody_left),
    (2, :job_over),
    (2, :standing_by),
    (1, :hours_changed(morning, morning, "ann")),
    (1, :hours_changed(morning, early, "ann")),
    (1, :hours_changed(early, morning, "ann")),
    (3, :posted),
  )
  entry = Entry { absence: AbsenceId(id), event }
  expect broken_by_editing(starting_state(), (edit state) => state.history.insert(4, entry))
    == "the history tells only of what has just happened"
}
