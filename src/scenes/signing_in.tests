// What a client is told on signing in.
import server/scenarios { close, move_clock }
import ./happenings { Happening, Person, live_through }
import ./helpers {
  gather, jones, last_notice, log_in, log_in_on, receive, send, smith, with_server,
}

with scenarios

test "someone who signs in is told how the upcoming absences stand" {
  with_server(() => {
    gather(["ann"])
    lee = "lee math 2027-03-09 08:00 15:00"
    for job in [smith, jones, lee] { _ = send("office", "POST {job}") }
    _ = send("ann", "ACCEPT 1")
    expect log_in_on("phone", "ann") == ["OK substitute ann", "BOOKED 1 {smith}", "OFFER 3 {lee}"]
    expect log_in("bo") == ["OK substitute bo"]
    expect log_in("head") == [
      "OK office",
      "POSTED 2 {jones}",
      "UNFILLED 2 nobody is left",
      "POSTED 1 {smith}",
      "FILLED 1 ann",
      "POSTED 3 {lee}",
      "OFFERED 3 ann",
    ]

    // The offer is the person's, so it outlasts one of their connections.
    close("ann")
    expect send("phone", "ACCEPT 3") == ["OK", "BOOKED 3 {lee}"]
    move_clock(48h)
    expect log_in("ann") == ["OK substitute ann", "BOOKED 3 {lee}"]
  })
}

test "someone whose offer passed on while they were offline is told when they sign in" {
  with_server(() => {
    gather(["ann", "bo"])
    _ = send("office", "POST {smith}")
    expect receive("ann") == ["OFFER 1 {smith}"]
    close("ann")
    expect receive("bo") == ["OFFER 1 {smith}"]
    expect log_in("ann") == ["OK substitute ann", "ENDED 1 disconnected"]
  })
}

// ## After any steps

// Returns the start of the reply that this notice leads a substitute to expect, if they accept.
fn reply_promised_by(notice: Str) -> Text {
  match notice.words().list()[..] {
    ["OFFER" | "BOOKED", ..] => "OK"
    ["ENDED", _, reason] => "ERR {reason}"
    ["CANCELED", ..] => "ERR canceled"
    else => "ERR not_offered"
  }
}

test "what a substitute is told on signing in is what they find when they accept" (
  happenings: [Happening; 8],
) {
  with_server(() => {
    _ = live_through(happenings)
    for person in Person.all {
      phone = "{person.name}'s phone"
      told = log_in_on(phone, person.name)
      for id in 1..=7 {
        reply = send(phone, "ACCEPT {id}")[0]
        expect reply.words().list().first_items(2).join(" ")
          == reply_promised_by(last_notice(told, id))
      }
    }
  })
}

// Returns these lines without any CHANGED, and with its job put into the absence's POSTED instead.
fn with_latest_hours(lines: [Text]) -> List<Text> {
  lines.filter(line => not line.starts_with("CHANGED")).map(line => {
    ["POSTED", id, ..] = line.words().list()[..] else return line
    change = lines.last_where(other => other.starts_with("CHANGED {id} ")) else return line
    posted = change.replace("CHANGED", "POSTED")
    posted + line[posted.size..]  // Any cutoff is kept.
  })
}

test "the office is told the same on signing in as if it had been connected all along" (
  happenings: [Happening; 8],
) {
  with_server(() => {
    followed = with_latest_hours(live_through(happenings))
    told = log_in_on("laptop", "head")
    for id in 1..=7 {
      latest = last_notice(followed, id)
      expected = if latest.starts_with("PASSED") or latest.starts_with("WITHDRAWN") {
        followed.first_where(line => line.starts_with("POSTED {id} "))  // It's waiting again.
      } else {
        latest
      }

      expect last_notice(told, id) == expected
      expect told.filter(line => line.starts_with("POSTED {id} "))
        == followed.filter(line => line.starts_with("POSTED {id} "))
    }
  })
}
