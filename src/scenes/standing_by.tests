// An absence with a cutoff keeps looking when nobody is left.
import server/scenarios { close }
import ./helpers {
  chicago, heard_by_office_at, jones_tuesday, log_in, log_in_verbatim, on_monday_evening,
  on_tuesday_at_seven, post_to_stand_by, receive, refusal, send, set_clock, smith_tuesday,
  wait_until,
}

with scenarios

test "an absence stands by until someone who hasn't been asked signs in" {
  on_monday_evening([], () => {
    post_to_stand_by(1, smith_tuesday)
    expect refusal("office", "POST {smith_tuesday}") == "duplicate"

    set_clock(chicago("2027-03-01 19:00:00"))
    offer = log_in_verbatim("bo", "bo")
    expect offer.starts_with("OK substitute bo\nOFFER 1 {smith_tuesday} 2027-03-02T01:02:00.")
    _ = send("bo", "DECLINE 1")
    expect receive("office") == ["OFFERED 1 bo", "PASSED 1 bo declined", "STANDBY 1"]

    close("bo")
    set_clock(chicago("2027-03-01 20:00:00"))
    expect log_in("bo") == ["OK substitute bo", "ENDED 1 declined"]
    expect heard_by_office_at("2027-03-02 06:00:00") == []
    _ = log_in("ann")
    expect send("ann", "ACCEPT 1").has("OK")
    expect receive("office") == ["OFFERED 1 ann", "FILLED 1 ann"]
    expect heard_by_office_at("2027-03-02 07:00:00") == []
  })
}

test "from its cutoff on, an absence is like any other" {
  on_monday_evening([], () => {
    post_to_stand_by(1, smith_tuesday)
    post_to_stand_by(2, "lee art 2027-03-02 08:00 15:00")
    set_clock(chicago("2027-03-02 06:59:00"))
    for name in ["ann", "bo"] { _ = log_in(name) }
    expect receive("office") == ["OFFERED 1 ann"]
    expect heard_by_office_at("2027-03-02 07:00:00") == ["UNFILLED 2 nobody is left"]
    expect heard_by_office_at("2027-03-02 07:01:00") == ["PASSED 1 ann expired", "OFFERED 1 bo"]
    _ = send("bo", "DECLINE 1")
    expect receive("office") == ["PASSED 1 bo declined", "UNFILLED 1 nobody is left"]
  })
}

test "an absence still stands by after its cutoff while it waits for another offer's answer" {
  on_tuesday_at_seven(() => {
    for name in ["ann", "bo"] { close(name) }
    until = "UNTIL 2027-03-02 07:30"
    for index, job in [smith_tuesday, jones_tuesday] {
      expect send("office", "POST {job} {until}").last() == "STANDBY {index + 1}"
    }

    set_clock(chicago("2027-03-02 07:29:30"))
    _ = log_in("ann")
    expect receive("office") == ["OFFERED 1 ann"]
    wait_until(chicago("2027-03-02 07:30:30"))
    expect receive("office") == []
    expect log_in("head") == [
      "OK office",
      "POSTED 2 {jones_tuesday} {until}",
      "STANDBY 2",
      "POSTED 1 {smith_tuesday} {until}",
      "OFFERED 1 ann",
    ]

    expect send("ann", "ACCEPT 1").has("OK")
    expect receive("office") == ["FILLED 1 ann", "UNFILLED 2 nobody is left"]
  })
}

test "someone who becomes free is offered the oldest absence that's standing by" {
  on_monday_evening(["ann"], () => {
    _ = send("ann", "AWAY 2027-03-02")
    post_to_stand_by(1, smith_tuesday)
    post_to_stand_by(2, jones_tuesday)
    expect send("ann", "FREE 2027-03-02") == ["OK", "OFFER 1 {smith_tuesday}"]
    expect send("ann", "ACCEPT 1").has("OK")
    expect receive("office") == ["OFFERED 1 ann", "FILLED 1 ann"]

    _ = send("office", "CANCEL 1")
    expect receive("ann") == ["CANCELED 1 {smith_tuesday}", "OFFER 2 {jones_tuesday}"]
    for id in [1, 2, 99] { expect refusal("ann", "WITHDRAW {id}") == "not_booked" }
    expect send("ann", "ACCEPT 2").has("OK")
  })
}

test "an absence that's standing by can be canceled, or go to someone who's then enrolled" {
  on_monday_evening(["di"], () => {
    post_to_stand_by(1, smith_tuesday)
    post_to_stand_by(2, jones_tuesday)
    expect send("office", "CANCEL 1") == ["OK", "CANCELED 1"]
    expect send("office", "ENROLL di 4 math") == ["OK", "OFFERED 2 di"]
  })
}
