// What the time decides: when a job or a day is over, and what happens if the clock is set.
import time
import server/scenarios { close, move_clock, start, wait, write_bytes }
import ../main { with_flags }
import ./helpers {
  Stop, chicago, gather, heard_by_office_at, in_chicago, log_in, log_in_on, log_in_verbatim,
  on_tuesday_at_seven, receive, receive_deadline, refusal, restart, restart_in_zone, send,
  set_clock, smith, smith_tuesday, stop, utc, wait_until, with_server,
}

with scenarios

// ## Jobs that are over

test "yesterday's job can't be posted on a school morning" {
  with_server(() => {
    gather(["ann"])
    set_clock(utc("2027-01-06 07:21:00"))
    expect send("office", "POST smith math 2027-01-05 08:00 15:00")[0].starts_with("ERR past")
    expect receive("ann") == []
  })
}

test "a long offer can't be accepted after its job's date" {
  with_flags(["--offer-time", "24h"], () => {
    gather(["ann"])
    set_clock(utc("2027-03-01 20:00:00"))
    expect send("office", "POST {smith}").last() == "OFFERED 1 ann"
    set_clock(utc("2027-03-02 13:00:00"))
    expect send("ann", "ACCEPT 1").has("ERR expired your time to answer ran out")
  })
}

test "a job can be posted until its end, and its offer lasts no longer" {
  in_chicago(() => {
    gather(["ann", "bo"])
    set_clock(chicago("2027-03-01 12:00:00"))
    expect send("office", "POST smith math 2027-03-01 08:00 12:00")
      == ["ERR past that date or time has passed"]
    expect send("office", "POST smith math 2027-03-01 08:00 12:01").first() == "OK 1"
    expect write_bytes("ann", "", 1s).bytes()
      == "OFFER 1 smith math 2027-03-01 08:00 12:01 2027-03-01T18:01:00.000Z\n"
    expect send("ann", "ACCEPT 1").has("OK")

    // The booking outlasts the job.
    wait(2m)
    expect receive("office") == ["FILLED 1 ann"]
    expect log_in("head")
      == ["OK office", "POSTED 1 smith math 2027-03-01 08:00 12:01", "FILLED 1 ann"]
  })
}

test "an absence isn't offered again once its date has passed" {
  with_server(() => {
    gather(["ann", "bo"])
    _ = send("office", "POST {smith}")
    move_clock(48h)
    wait(2s)
    expect receive("office") == ["PASSED 1 ann expired", "UNFILLED 1 the job is over"]
  })
}

test "the office is told that a job is over, and told the same after a restart" {
  in_chicago(() => {
    gather(["ann", "bo"])
    job = "smith math 2027-03-01 08:00 12:01"
    set_clock(chicago("2027-03-01 12:00:00"))
    _ = send("office", "POST {job}")
    wait_until(chicago("2027-03-01 12:00:59"))
    expect receive("office") == []

    wait(1s)
    expect receive("office") == ["PASSED 1 ann expired", "UNFILLED 1 the job is over"]
    expect receive("ann") == ["OFFER 1 {job}", "ENDED 1 expired"]
    expect refusal("ann", "ACCEPT 1") == "expired"
    expect receive("bo") == []

    restart(["office", "ann", "bo"], after: 4m)
    expect log_in("office") == ["OK office", "POSTED 1 {job}", "UNFILLED 1 the job is over"]
  })
}

test "an absence that's waiting for someone ends when its job does" {
  in_chicago(() => {
    gather(["ann"])
    (long, short) = ("smith math 2027-03-01 08:00 15:00", "jones math 2027-03-01 08:00 12:00")
    set_clock(chicago("2027-03-01 11:59:00"))
    _ = send("office", "POST {long}")
    expect send("office", "POST {short}") == ["OK 2", "POSTED 2 {short}"]
    expect 0s <= receive_deadline("ann") - chicago("2027-03-01 12:01:00") <= 100ms
    wait_until(chicago("2027-03-01 11:59:59"))
    expect receive("office") == []

    wait_until(chicago("2027-03-01 12:00:01"))
    expect receive("office") == ["UNFILLED 2 the job is over"]
    wait(29s)
    expect send("ann", "DECLINE 1") == ["OK", "ENDED 1 declined"]
    expect receive("office") == ["PASSED 1 ann declined", "UNFILLED 1 nobody is left"]
    expect log_in("head") == [
      "OK office",
      "POSTED 2 {short}",
      "UNFILLED 2 the job is over",
      "POSTED 1 {long}",
      "UNFILLED 1 nobody is left",
    ]
  })
}

// ## Zones

test "a day ends at the school's midnight" {
  in_chicago(() => {
    gather(["ann", "bo"])
    job = "smith math 2027-03-01 08:00 15:00"
    _ = send("office", "POST {job}")
    expect send("ann", "ACCEPT 1").has("OK")

    set_clock(chicago("2027-03-01 23:59:00"))
    expect log_in_on("phone", "ann") == ["OK substitute ann", "BOOKED 1 {job}"]
    expect log_in("head") == ["OK office", "POSTED 1 {job}", "FILLED 1 ann"]
    expect send("bo", "AWAY 2027-03-01") == ["OK"]

    set_clock(chicago(each("2027-03-02 00:00:00", "2027-03-02 05:30:00")))
    expect refusal("head", "POST jones math 2027-03-01 08:00 15:00") == "past"
    expect refusal("bo", "AWAY 2027-03-01") == "past"
    expect send("bo", "AWAY 2027-03-02") == ["OK"]
    expect log_in_on("tablet", "ann") == ["OK substitute ann"]
    expect log_in_on("laptop", "office") == ["OK office"]
  })
}

test "without a zone, a job is over once it's over everywhere" {
  with_server(() => {
    gather(["ann", "bo"])
    set_clock(utc("2027-03-02 02:59:00"))
    expect send("office", "POST smith math 2027-03-01 08:00 15:00").first() == "OK 1"
    expect receive_deadline("ann") == utc("2027-03-02 03:00:00")
    set_clock(utc("2027-03-02 03:00:00"))
    expect send("office", "POST jones math 2027-03-01 08:00 15:00")
      .any(it => it.starts_with("ERR past"))
  })
}

test "a job's end follows the school's zone, and its changes of the clocks" {
  (zone, hours, end) = each(
    ("America/Chicago", "2027-06-01 08:00 15:00", "2027-06-01 20:00:00"),
    ("America/Chicago", "2027-11-07 00:30 01:30", "2027-11-07 07:30:00"),
    ("Pacific/Auckland", "2027-03-01 08:00 15:00", "2027-03-01 02:00:00"),

    // The clocks skip from 23:00 to midnight, so this job ends after its date does.
    ("America/Nuuk", "2027-03-27 22:00 23:30", "2027-03-28 01:30:00"),
  )
  with_flags(["--zone", zone], () => {
    gather([])
    set_clock(utc(end) - 1m)
    expect send("office", "POST smith math {hours}").first() == "OK 1"
    set_clock(utc(end))
    expect refusal("office", "POST jones math {hours}") == "past"
  })
}

test "a deadline doesn't move if the server restarts with another zone" {
  in_chicago(() => {
    gather(["ann", "bo"])
    set_clock(chicago("2027-03-01 14:59:00"))
    _ = send("office", "POST {smith}")

    // The job is long over in Auckland, and has hours to go in Honolulu.
    restart_in_zone(["office", "ann", "bo"], each("Pacific/Auckland", "Pacific/Honolulu"))
    for name in ["ann", "bo"] { _ = log_in(name) }
    wait_until(chicago("2027-03-01 14:59:59"))
    expect receive("ann") == []
    wait(1s)
    expect receive("ann") == ["ENDED 1 expired"]
  })
}

test "an absence isn't unfilled before its cutoff, even if a new zone puts that after its end" {
  with_server(() => {
    gather(["ann"])
    close("ann")
    job = "math 2027-03-14 01:00 03:00 UNTIL 2027-03-14 02:30"
    wait(1s)
    expect send("office", "POST smith {job}").last() == "STANDBY 1"

    // Chicago skips from 02:00 to 03:00, so there the cutoff comes half an hour after the end.
    restart_in_zone(["office"], "America/Chicago")
    _ = log_in("office")
    expect refusal("office", "POST jones {job}") == "bad_until"
    wait(40s)
    set_clock(chicago("2027-03-14 02:00:00"))
    expect log_in("ann") == ["OK substitute ann"]
    expect heard_by_office_at("2027-03-14 02:30:00") == ["UNFILLED 1 the job is over"]
  })
}

// ## A clock that's set back

test "an offer ends if the clock jumps either way" {
  with_server(() => {
    gather(["ann"])
    _ = send("office", "POST {smith}")
    move_clock(each(-1h, 1h))
    wait(2s)
    expect receive("ann") == ["OFFER 1 {smith}", "ENDED 1 expired"]
  })
}

test "an offer that's made between two small steps back of the clock outlasts the second" {
  on_tuesday_at_seven(() => {
    _ = send("office", "ENROLL cy 3 art")  // The store notes the time of each change.
    move_clock(-50s)
    _ = send("office", "POST {smith_tuesday}")
    move_clock(-20s)
    wait(2s)
    expect send("ann", "ACCEPT 1") == ["OFFER 1 {smith_tuesday}", "OK", "BOOKED 1 {smith_tuesday}"]
  })
}

test "two small steps back of the clock add up, and end an offer that was made before both" {
  on_tuesday_at_seven(() => {
    _ = send("office", "POST {smith_tuesday}")
    expect receive("ann") == ["OFFER 1 {smith_tuesday}"]
    wait_until(chicago("2027-03-02 07:00:05"))
    set_clock(chicago("2027-03-02 06:59:25"))
    wait(5s)
    for name in ["office", "ann"] { expect receive(name) == [] }

    set_clock(chicago("2027-03-02 06:58:50"))
    wait(1s)
    expect receive("office") == ["PASSED 1 ann expired", "OFFERED 1 bo"]
    expect receive("ann") == ["ENDED 1 expired"]
    expect refusal("ann", "ACCEPT 1") == "expired"
    expect send("bo", "ACCEPT 1") == ["OFFER 1 {smith_tuesday}", "OK", "BOOKED 1 {smith_tuesday}"]
  })
}

// Ann is offered a job. Five seconds later the server stops, and it starts again at this time of
// day. Returns her deadline.
fn offer_and_restart_at(time_of_day: Str) -> Moment {
  _ = send("office", "POST {smith_tuesday}")
  deadline = receive_deadline("ann")
  expect 0s <= deadline - chicago("2027-03-02 07:02:00") <= 100ms
  wait_until(chicago("2027-03-02 07:00:05"))
  stop(["office", "ann", "bo"], each(Stop.shutdown, :kill))

  set_clock(chicago("2027-03-02 {time_of_day}"))
  start([])
  for name in ["office", "bo"] { _ = log_in(name) }
  deadline
}

test "an offer lasts until its deadline, after a restart with the clock a little behind" {
  on_tuesday_at_seven(() => {
    deadline = offer_and_restart_at(each("06:59:55", "06:59:06"))
    expect log_in_verbatim("ann", "ann")
      == "OK substitute ann\nOFFER 1 {smith_tuesday} {time.format_ms(deadline)}\n"
    if each(true, false) {
      expect send("ann", "ACCEPT 1") == ["OK", "BOOKED 1 {smith_tuesday}"]
    } else {
      wait_until(deadline - 300ms)
      expect receive("office") == []
      wait(200ms)
      expect receive("office") == ["PASSED 1 ann expired", "OFFERED 1 bo"]
    }
  })
}

test "an offer expires after a restart with the clock over a minute before it was made" {
  on_tuesday_at_seven(() => {
    _ = offer_and_restart_at("06:58:30")
    expect log_in("ann") == ["OK substitute ann", "ENDED 1 expired"]
    expect refusal("ann", "ACCEPT 1") == "expired"
    wait_until(chicago("2027-03-02 06:58:59"))
    expect receive("bo") == []
    wait(2s)
    expect receive("bo") == ["OFFER 1 {smith_tuesday}"]
  })
}

type Seconds = Int where 0 <= it <= 110

test "a clock that's set back ends an offer early just if it's over a minute before it was made" (
  earlier_step: Seconds,
  held_for: Seconds,
  behind_offer: Seconds,
  restarts: Bool,
  answers_at_once: Bool,
) {
  on_tuesday_at_seven(() => {
    _ = send("office", "ENROLL cy 3 art")
    move_clock(-1s * earlier_step)
    _ = send("office", "POST {smith_tuesday}")
    offered_at = Clock.now()
    deadline = receive_deadline("ann")
    wait(1s * held_for)

    if restarts { stop(["ann"]) }
    set_clock(offered_at - 1s * behind_offer)
    if restarts {
      start([])
      _ = log_in("ann")
    }

    if behind_offer > 60 {
      expect send("ann", "ACCEPT 1").has("ERR expired your time to answer ran out")
    } else {
      if not answers_at_once { wait(deadline - 100ms - Clock.now()) }
      expect send("ann", "ACCEPT 1") == ["OK", "BOOKED 1 {smith_tuesday}"]
    }
  })
}
