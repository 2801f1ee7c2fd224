// The office posts an absence, or cancels it.
import tasks
import server/scenarios { close }
import ./helpers {
  chicago, gather, heard_by_office_at, jones, log_in, on_monday_evening, on_tuesday_at_seven,
  post_to_stand_by, receive, refusal, restart, send, set_clock, smith, smith_tuesday, until_seven,
  with_server,
}

with scenarios

// ## Posting

test "everyone in the office hears of an absence" {
  with_server(() => {
    for name in ["office", "head"] { _ = log_in(name) }
    expect send("office", "POST {smith}")
      == ["OK 1", "POSTED 1 {smith}", "UNFILLED 1 nobody is left"]
    expect receive("head") == ["POSTED 1 {smith}", "UNFILLED 1 nobody is left"]
  })
}

test "when two people in the office post the same absence at once, one is refused" {
  with_server(() => {
    gather(["ann"])
    _ = log_in("head")
    heard =
      simulate(only: [], () => tasks.map(["office", "head"], name => send(name, "POST {smith}")))
    lines = heard.flat_map(it => copy it)
    expect lines.count(line => line.starts_with("OK")) == 1
    expect lines.count(line => line.starts_with("ERR duplicate")) == 1
  })
}

test "late in the evening, the 366 days still count from the school's date" {
  on_monday_evening([], () => {
    set_clock(chicago("2027-03-02 23:00:00"))
    expect send("office", "POST smith math 2028-03-02 08:00 15:00").first() == "OK 1"
    expect refusal("office", "POST smith math 2028-03-03 08:00 15:00") == "too_far"
  })
}

// ## Cutoffs

test "the office is shown a cutoff, and a substitute isn't" {
  on_monday_evening(["ann"], () => {
    posted = "POSTED 1 {smith_tuesday} {until_seven}"
    expect send("office", "POST {smith_tuesday} {until_seven}") == ["OK 1", posted, "OFFERED 1 ann"]
    expect send("ann", "ACCEPT 1") == ["OFFER 1 {smith_tuesday}", "OK", "BOOKED 1 {smith_tuesday}"]
    restart(["office", "ann"])
    expect log_in("office") == ["OK office", posted, "FILLED 1 ann"]
    expect log_in("ann") == ["OK substitute ann", "BOOKED 1 {smith_tuesday}"]
  })
}

test "a cutoff has to be well written, still to come, and no later than its job's end" {
  on_monday_evening([], () => {
    for (cutoff, reason) in [
      ("UNTIL 2027-03-01 18:00", "past"),
      ("UNTIL 0000-01-01 00:00", "past"),
      ("UNTIL 2027-03-02 15:01", "bad_until"),
      ("UNTIL 9999-12-31 23:59", "bad_until"),
      ("UNTIL 2027-02-30 07:00", "bad_date"),
      ("UNTIL 2027-03-02 7:00", "bad_hours"),
      ("UNTIL 2027-03-01 24:00", "bad_hours"),
      ("UNTIL 07:00", "usage"),
      ("BEFORE 2027-03-02 07:00", "usage"),
    ] {
      expect refusal("office", "POST {smith_tuesday} {cutoff}") == reason
    }

    expect refusal("office", "POST {smith} {until_seven}") == "past"
    expect send("office", "POST {smith_tuesday} UNTIL 2027-03-02 15:00")
      == ["OK 1", "POSTED 1 {smith_tuesday} UNTIL 2027-03-02 15:00", "STANDBY 1"]
    expect heard_by_office_at("2027-03-02 15:00:00") == ["UNFILLED 1 the job is over"]
  })
}

test "a posting that's too far ahead is told first what's wrong with its cutoff" {
  on_tuesday_at_seven(() => {
    for (cutoff, reason) in [
      ("2027-03-02 06:00", "past"),
      ("2028-03-03 15:01", "bad_until"),
      ("2028-03-03 07:00", "too_far"),
    ] {
      expect refusal("office", "POST smith math 2028-03-03 08:00 15:00 UNTIL {cutoff}") == reason
    }

    expect receive("office") == []
    expect send("office", "POST {smith_tuesday}").first() == "OK 1"
  })
}

test "cutoffs leave room for sick calls, and a withdrawal may go past the limit" {
  on_monday_evening(["ann", "bo"], () => {
    hours = "2027-03-02 08:00 15:00"
    _ = send("office", "POST {smith_tuesday}")
    _ = send("ann", "ACCEPT 1")
    _ = receive("office")
    for id in 2..=201 { post_to_stand_by(id, "teacher-{id} art {hours}") }
    expect refusal("office", "POST lee art {hours} {until_seven}") == "too_many_open"
    for id in 202..=251 {
      expect send("office", "POST teacher-{id} math {hours}").first() == "OK {id}"
    }

    expect refusal("office", "POST lee math {hours}") == "too_many_open"
    expect receive("bo") == ["OFFER 202 teacher-202 math {hours}"]
    expect send("ann", "WITHDRAW 1")
      == ["OK", "ENDED 1 withdrawn", "OFFER 203 teacher-203 math {hours}"]
    expect send("bo", "DECLINE 202") == ["OK", "ENDED 202 declined", "OFFER 1 {smith_tuesday}"]
  })
}

// ## Canceling

test "canceling an absence withdraws its offer, and frees its holder for another" {
  with_server(() => {
    gather(["ann"])
    for job in [smith, jones] { _ = send("office", "POST {job}") }
    expect send("office", "CANCEL 1") == ["OK", "CANCELED 1", "OFFERED 2 ann"]
    expect receive("ann") == ["OFFER 1 {smith}", "CANCELED 1 {smith}", "OFFER 2 {jones}"]
    expect refusal("ann", "ACCEPT 1") == "canceled"
    expect send("office", "CANCEL 1") == ["OK"]
    expect refusal("office", "CANCEL 3") == "missing"
    expect send("office", "POST {smith}").first() == "OK 3"
  })
}

test "someone whose booking is canceled while they're offline is told when they sign in" {
  with_server(() => {
    gather(["ann"])
    _ = send("office", "POST {smith}")
    expect send("ann", "ACCEPT 1").has("OK")
    close("ann")
    _ = send("office", "CANCEL 1")
    expect log_in("ann") == ["OK substitute ann", "CANCELED 1 {smith}"]
  })
}

test "when an acceptance races a cancellation, the last word to its sender is that it's canceled" {
  with_server(() => {
    gather(["ann"])
    _ = send("office", "POST {smith}")
    (heard, _) = simulate(
      only: [],
      () => tasks.all(() => send("ann", "ACCEPT 1"), () => send("office", "CANCEL 1")),
    )
    notices = (heard + receive("ann")).filter(line => line != "OK" and not line.starts_with("ERR"))
    expect notices.last() == "CANCELED 1 {smith}"
  })
}
