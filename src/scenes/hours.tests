// The office changes a job's hours.
import tasks
import time
import server/scenarios { close, wait, write_bytes, write_bytes_until }
import ./helpers {
  book_ann, chicago, jones_for, jones_tuesday, lines_of, log_in, log_in_on, log_in_verbatim,
  on_monday_evening, on_tuesday_at_seven, post_to_stand_by, receive, receive_deadline, refusal,
  restart, send, set_clock, smith_for, smith_tuesday, until_seven,
}

with scenarios

// ## What follows a change

test "a booking stands when its hours change, and takes up the new ones" {
  on_monday_evening(["ann", "bo"], () => {
    book_ann(1, smith_for("08:00 12:00"))
    changed = "CHANGED 1 {smith_for("08:00 15:00")}"
    expect send("office", "HOURS 1 08:00 15:00") == ["OK", changed]
    expect receive("ann") == [changed]
    expect send("office", "HOURS 1 08:00 15:00") == ["OK"]
    for name in ["ann", "bo"] { expect receive(name) == [] }
    expect send("office", "POST {jones_for("13:00 15:00")}").last() == "OFFERED 2 bo"
  })
}

test "an offer stands when its hours change, and keeps its deadline" {
  on_monday_evening(["ann", "bo"], () => {
    _ = send("office", "POST {smith_tuesday}")
    _ = send("ann", "DECLINE 1")
    deadline = time.format_ms(receive_deadline("bo"))
    expect deadline.starts_with("2027-03-02T00:02:0")
    expect receive("office") == ["PASSED 1 ann declined", "OFFERED 1 bo"]

    set_clock(chicago("2027-03-01 18:01:00"))
    job = smith_for("09:00 14:00")
    expect send("office", "HOURS 1 09:00 14:00") == ["OK", "CHANGED 1 {job}"]
    expect receive("bo") == ["CHANGED 1 {job}"]
    expect receive("ann") == []
    expect log_in_verbatim("phone", "bo") == "OK substitute bo\nOFFER 1 {job} {deadline}\n"
    expect send("bo", "ACCEPT 1") == ["OK", "BOOKED 1 {job}"]
  })
}

test "hours that are freed go to another job" {
  on_monday_evening(["ann", "bo"], () => {
    close("bo")
    book_ann(1, smith_tuesday)
    (morning, afternoon) = (smith_for("08:00 12:00"), jones_for("12:00 15:00"))
    post_to_stand_by(2, afternoon)
    expect send("office", "HOURS 1 08:00 12:00") == ["OK", "CHANGED 1 {morning}", "OFFERED 2 ann"]
    expect send("ann", "ACCEPT 2").has("OK")
    expect log_in_on("phone", "ann")
      == ["OK substitute ann", "BOOKED 2 {afternoon}", "BOOKED 1 {morning}"]
  })
}

test "new hours survive a crash, are shown on signing in, and set the time to withdraw" {
  on_monday_evening(["ann", "bo"], () => {
    book_ann(1, smith_for("08:00 12:00"))
    close("ann")
    expect send("office", "HOURS 1 10:00 15:00").first() == "OK"

    restart(["office", "bo"], :power_loss)
    job = smith_for("10:00 15:00")
    expect log_in("office") == ["OK office", "POSTED 1 {job}", "FILLED 1 ann"]
    expect log_in("ann") == ["OK substitute ann", "BOOKED 1 {job}"]
    expect log_in("bo") == ["OK substitute bo"]
    wait(31s)
    set_clock(chicago("2027-03-02 09:00:00"))
    expect send("ann", "WITHDRAW 1") == ["OK", "ENDED 1 withdrawn"]
    expect receive("bo") == ["OFFER 1 {job}"]
  })
}

test "a job that has begun can be given back once its start is moved to a time that's to come" {
  on_tuesday_at_seven(() => {
    book_ann(1, smith_tuesday)
    set_clock(chicago("2027-03-02 09:00:00"))
    expect refusal("ann", "WITHDRAW 1") == "started"

    job = smith_for("10:00 15:00")
    expect send("office", "HOURS 1 10:00 15:00") == ["OK", "CHANGED 1 {job}"]
    expect send("ann", "WITHDRAW 1") == ["CHANGED 1 {job}", "OK", "ENDED 1 withdrawn"]
    expect receive("office") == ["WITHDRAWN 1 ann", "OFFERED 1 bo"]
    expect receive("bo") == ["OFFER 1 {job}"]
  })
}

test "a slow reader gets each notice with the hours of its time, and none from after her turn" {
  on_monday_evening(["ann", "bo"], () => {
    _ = log_in("head")

    // The replies fill their sockets.
    for name in ["ann", "head"] {
      _ = write_bytes_until(name, "?\n".repeat(5_000), 0s, _ => true)
    }

    wait(1s)
    _ = send("office", "POST {smith_for("08:00 12:00")}")
    for hours in ["08:00 13:00", "08:00 12:00"] { _ = send("office", "HOURS 1 {hours}") }
    _ = send("office", "REMOVE ann")
    expect send("office", "HOURS 1 09:00 15:00").has("OK")

    notices_for = ["ann", "head"].map(
      name => lines_of(write_bytes(name, "", 5s)).filter(line => not line.starts_with("ERR"))
    )
    changes: List<Text> = [
      "CHANGED 1 {smith_for("08:00 13:00")}",
      "CHANGED 1 {smith_for("08:00 12:00")}",
    ]
    expect notices_for[0]
      == ["OFFER 1 {smith_for("08:00 12:00")}", changes[0], changes[1], "ENDED 1 unqualified"]
    expect notices_for[1] == [
      "POSTED 1 {smith_for("08:00 12:00")}",
      "OFFERED 1 ann",
      changes[0],
      changes[1],
      "PASSED 1 ann unqualified",
      "OFFERED 1 bo",
      "CHANGED 1 {smith_for("09:00 15:00")}",
    ]
  })
}

// ## When a change is allowed

test "a change of hours that's refused is told why" {
  on_monday_evening(["ann", "bo"], () => {
    expect refusal("ann", "HOURS 1 08:00 13:00") == "office_only"
    for name in ["ann", "bo"] { close(name) }
    for id, hours in ["08:00 12:00", "13:00 15:00"] {
      expect send("office", "POST {smith_for(hours)} UNTIL 2027-03-02 10:00").last()
        == "STANDBY {id + 1}"
    }

    expect send("office", "POST {jones_tuesday}").last() == "UNFILLED 3 nobody is left"
    for (arguments, reason) in [
      ("1 08:00", "usage"),
      ("one 08:00 13:00", "bad_id"),
      ("1 12:00 08:00", "bad_hours"),
      ("99 08:00 24:00", "bad_hours"),
      ("99 08:00 13:00", "missing"),
      ("3 08:00 13:00", "ended"),
      ("1 08:00 09:59", "bad_until"),
      ("2 08:00 09:59", "bad_until"),
      ("1 08:00 13:01", "duplicate"),
    ] {
      expect refusal("office", "HOURS {arguments}") == reason
    }

    expect send("office", "HOURS 1 08:00 13:00") == ["OK", "CHANGED 1 {smith_for("08:00 13:00")}"]
    expect send("office", "CANCEL 2") == ["OK", "CANCELED 2"]
    expect refusal("office", "HOURS 2 13:00 15:00") == "ended"
    for hours in ["08:00 15:00", "08:00 10:00"] {
      expect send("office", "HOURS 1 {hours}") == ["OK", "CHANGED 1 {smith_for(hours)}"]
    }
  })
}

test "hours can change once a job has begun, but not if it's over by the old ones or the new" {
  on_monday_evening(["ann", "bo"], () => {
    book_ann(1, "{smith_for("08:00 12:00")} {until_seven}")
    set_clock(chicago("2027-03-02 11:00:00"))
    for hours in ["08:00 11:00", "05:00 06:00"] {
      expect refusal("office", "HOURS 1 {hours}") == "past"
    }

    expect send("office", "HOURS 1 08:00 13:00") == ["OK", "CHANGED 1 {smith_for("08:00 13:00")}"]

    set_clock(chicago("2027-03-02 13:00:00"))
    for hours in ["08:00 15:00", "08:00 13:00"] {
      expect refusal("office", "HOURS 1 {hours}") == "past"
    }

    expect log_in_on("phone", "ann") == ["OK substitute ann", "BOOKED 1 {smith_for("08:00 13:00")}"]
  })
}

test "new hours can't overlap another job of the substitute's, whether each is booked or offered" {
  on_monday_evening(["ann"], () => {
    for job in [smith_for("08:00 12:00"), jones_for("13:00 15:00")] {
      _ = send("office", "POST {job}")
    }

    for id in [1, 2] {
      if each(true, false) { expect send("ann", "ACCEPT {id}").has("OK") }
    }

    for name in ["office", "ann"] { _ = receive(name) }
    for line in ["HOURS 1 08:00 13:01", "HOURS 2 11:59 15:00"] {
      expect refusal("office", line) == "clash"
    }

    expect receive("ann") == []
    expect send("office", "HOURS 1 08:00 13:00") == ["OK", "CHANGED 1 {smith_for("08:00 13:00")}"]
    _ = send("office", "CANCEL 2")
    expect send("office", "HOURS 1 08:00 15:00") == ["OK", "CHANGED 1 {smith_tuesday}"]
  })
}

test "a job can't be made to end before its offer's deadline" {
  on_monday_evening(["ann"], () => {
    set_clock(chicago("2027-03-02 11:59:00"))
    _ = send("office", "POST {smith_for("08:00 12:01")}")
    expect receive_deadline("ann") == chicago("2027-03-02 12:01:00")
    expect refusal("office", "HOURS 1 08:00 12:00") == "offer_open"
    expect send("office", "HOURS 1 09:00 12:01") == ["OK", "CHANGED 1 {smith_for("09:00 12:01")}"]

    expect send("ann", "ACCEPT 1").has("OK")
    expect send("office", "HOURS 1 08:00 12:00")
      == ["FILLED 1 ann", "OK", "CHANGED 1 {smith_for("08:00 12:00")}"]
  })
}

test "a booking's hours can change after its substitute is removed, and she's told" {
  on_monday_evening(["ann"], () => {
    book_ann(1, smith_for("08:00 12:00"))
    _ = send("office", each("REMOVE ann", "ENROLL ann 1 art"))
    expect send("office", "HOURS 1 08:00 15:00") == ["OK", "CHANGED 1 {smith_tuesday}"]
    expect receive("ann") == ["CHANGED 1 {smith_tuesday}"]
  })
}

test "hours can change for an absence that's still standing by after its cutoff" {
  on_monday_evening([], () => {
    post_to_stand_by(1, smith_for("08:00 12:00"))
    post_to_stand_by(2, jones_tuesday)
    set_clock(chicago("2027-03-02 06:59:00"))
    _ = log_in("ann")
    expect receive("office") == ["OFFERED 1 ann"]
    set_clock(chicago("2027-03-02 07:00:30"))
    expect send("office", "HOURS 2 12:00 15:00")
      == ["OK", "CHANGED 2 {jones_for("12:00 15:00")}", "OFFERED 2 ann"]
  })
}

// ## Races

test "when two changes race for the same free hour of a substitute's, one is refused" {
  on_monday_evening(["ann"], () => {
    book_ann(1, smith_for("08:00 11:00"))
    book_ann(2, jones_for("12:00 15:00"))
    _ = log_in("head")
    (first, second) = simulate(
      only: [],
      () => tasks.all(
        () => send("office", "HOURS 1 08:00 12:00"),
        () => send("head", "HOURS 2 11:00 15:00"),
      ),
    )
    expect first.has("OK") != second.has("OK")
    expect (first + second).count(line => line.starts_with("ERR clash")) == 1
    expect receive("ann") == [
      if first.has("OK") {
        "CHANGED 1 {smith_for("08:00 12:00")}"
      } else {
        "CHANGED 2 {jones_for("11:00 15:00")}"
      },
    ]
  })
}

test "when an acceptance races a change of hours, she's booked, and is told the new ones" {
  on_monday_evening(["ann"], () => {
    _ = send("office", "POST {smith_for("08:00 12:00")}")
    _ = receive("ann")
    (from_ann, from_office) = simulate(
      only: [],
      () => tasks.all(
        () => send("ann", "ACCEPT 1") + receive("ann"),
        () => send("office", "HOURS 1 08:00 15:00"),
      ),
    )
    expect from_ann.has("OK") and from_office.has("OK")
    (notices, changed) = (from_ann.filter(line => line != "OK"), "CHANGED 1 {smith_tuesday}")
    expect notices == ["BOOKED 1 {smith_for("08:00 12:00")}", changed]
      or notices == [changed, "BOOKED 1 {smith_tuesday}"]
  })
}
