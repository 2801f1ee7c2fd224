// The background task that moves the absences along. It's the only place where an offer is made,
// and it works from the saved state and who is connected, so it can't miss an event.
import settings { Given }
import tasks
import zone { Zone }
import server/listener
import server/rules
import ./cascade
import ./presence { Presence }
import ./state { database }

// It looks this often even if nothing wakes it, to retry a failed save or notice a clock change.
const max_pause = 1s

const time_to_reconnect = 30s

const something_changed = tasks.Notify.new()

pub fn wake() { something_changed.wake_all() }

pub fn run(offer_time: Duration) {
  // Nobody is connected just after a restart, so every absence would be given up on, whether it's
  // open already or is about to be posted or given back.
  is_in_use = database.state().roster.size() > 0 or database.state().open_count() > 0
  resumes_at = Clock.monotonic() + if is_in_use { time_to_reconnect } else { 0s }

  // A shutdown ends every connection, and that mustn't count against their offers.
  while not tasks.is_canceled() and not listener.is_stopping() {
    are_people_reconnecting = Clock.monotonic() < resumes_at

    // The watch also notes a wake that comes during the step.
    _ = something_changed.watch(changes => changes.wait(step(offer_time, are_people_reconnecting)))
  }
}

// Returns how long to pause.
fn step(offer_time: Duration, are_people_reconnecting: Bool) -> Duration {
  if database.state().open_count() == 0 { return max_pause }

  online = Presence.online()
  database.change(rules.no_caller(), (state, tx) => {
    if are_people_reconnecting {
      cascade.end_lapsed_offers(edit state, tx.now)
    } else {
      cascade.advance(edit state, online, tx.now, Clock.now(), Given<Zone>.get(), offer_time)
    }

    expiry = cascade.next_expiry(state) else return max_pause
    min(expiry - tx.now, max_pause)
  }) catch e {
    Log.line("can't move the offers along: {e}")
    max_pause
  }
}
