// These tests break each rule in `State.rules` on purpose, which the commands never do.
import ./absences { Offer }

const monday = time.Date { year: 2027, month: 3, day: 1 }

fn at(elapsed: Duration) -> Moment { monday.start_of_day() + elapsed }

fn offer_to(holder: Name) -> Event { :offered(Offer { holder, made: at(0s), expires: at(2m) }) }

// Ann holds the offer for absence 1, and absence 2 overlaps it. Cy can't teach either, and Di is
// away.
fn starting_state() -> State {
  var state = State {}
  for (name, subject) in [("ann", "math"), ("bo", "math"), ("cy", "art"), ("di", "math")] {
    state.roster.put(name, Substitute { rank: 1, subjects: Set.of([subject]) })
  }

  state.days_away.put(("di", monday), DayAway {})
  for (teacher, start, end) in [("smith", 480, 720), ("jones", 719, 900)] {
    _ = state.add_absence(Job {
      teacher,
      subject: "math",
      shift: Shift { date: monday, start, end },
    })
  }

  state.record(AbsenceId(1), offer_to("ann"))
  state
}

// Returns the name of the rule that an event breaks, or "" if there's none.
fn broken_rule(before: State, id: Int, event: Event, elapsed: Duration = 0s) -> Text {
  var after = copy before, tx = saved_state.fake_tx("", at(elapsed))
  after.record(AbsenceId(id), event)
  saved_state.run_rules(before, after, edit tx)
  if tx.broken_rule is some(rule) { "{rule.text()}" } else { "" }
}

test "only an offer's holder can be booked, and only in time" {
  state = starting_state()
  rule = "only an offer's holder is booked, and only in time"
  expect broken_rule(state, 1, :filled("ann"), 2m - 1ms) == ""
  expect broken_rule(state, 1, :filled("ann"), 2m) == rule
  expect broken_rule(state, 1, :filled("bo")) == rule
  expect broken_rule(state, 2, :filled("bo")) == rule
}

test "a booked job can't be offered again" {
  var state = starting_state()
  state.record(AbsenceId(1), :filled("ann"))
  expect broken_rule(state, 1, :canceled("ann")) == ""
  expect broken_rule(state, 1, offer_to("bo")) == "a booking stands unless it's canceled"
}

test "an offer can't go to someone who's unqualified, away or taken" {
  state = starting_state()
  expect broken_rule(state, 2, offer_to("bo")) == ""
  expect broken_rule(state, 2, offer_to(each("cy", "di", "stranger")))
    == "a job goes only to someone who's qualified and isn't away"
  expect broken_rule(state, 2, offer_to("ann")) == "nobody is given jobs that overlap"
}
