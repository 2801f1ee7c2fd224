// Carries out a client's request, and returns the reply. A change is on disk before it's confirmed.
import error
import server/rules
import ./refusal { Refusal }
import ./requests
import ./roster
import ./state { database, State }

pub fn run_for_office(line: [u8]) -> Text {
  match requests.parse_for_office(line) {
    :enroll(name, substitute) => save((state, _) => roster.enroll(edit state, name, substitute))
    :list_roster => return list_roster(database.state())
  }

  "OK"
}

fn list_roster(state: State) -> Text {
  substitutes = roster.ranked(state)
  var reply = "OK {substitutes.size}"
  for (name, substitute) in substitutes {
    reply.add("\n{name} {substitute.rank}")
    for subject in substitute.subjects { reply.add(" {subject}") }
  }

  reply
}

// Runs `apply` on a draft of the State, with the time of the change, and waits until its edits are
// on disk. If it fails, they're discarded.
fn save<T: Copy + Owned>(apply: pure fn(edit State, Moment) -> T fails Refusal uses nothing) -> T
    fails Refusal {
  database.change(
    rules.no_caller(),
    (state, tx) => apply(edit state, tx.now),
  ) catch error.Error(e) {
    Log.line("can't save a change: {e}")
    fail if e.had_no_effect() { Refusal.try_later } else { Refusal.unconfirmed }
  }
}
