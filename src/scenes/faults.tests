// A disk that's slow, full or failing, and crashes in the middle of a change.
import server/scenarios { close, set_disk_fault, wait, write_bytes }
import ./helpers {
  book_ann, chicago, gather, heard_by_office_at, in_chicago, last_notice, log_in, log_in_on,
  on_monday_evening, receive, refusal, send, set_clock, smith, smith_for, smith_tuesday,
  until_seven, with_server,
}

with scenarios

// ## A bad disk

test "a reply isn't held back by the requests that were sent after it" {
  with_server(() => {
    _ = log_in("office")
    set_disk_fault(:slow(800ms))
    expect send("office", "ENROLL ann 1 math\nENROLL bo 2 math") == ["OK"]
  })
}

test "a change that can't be saved isn't confirmed" {
  with_server(() => {
    _ = log_in("office")
    set_disk_fault(:full)
    expect refusal("office", "ENROLL ann 1 math") == "try_later"
    set_disk_fault(:ok)
    expect send("office", "ROSTER") == ["OK 0"]
  })
}

test "a change that may or may not have been saved says so, and ends the connection" {
  with_server(() => {
    _ = log_in("office")
    set_disk_fault(:error)
    reply = write_bytes("office", "ENROLL ann 1 math\nROSTER\n", 1m)
    expect reply.bytes()
      == "ERR unconfirmed that may or may not have been saved, so sign in again to see\n"
    expect reply.is_closed()
  })
}

test "an offer passes on once a full disk has room again" {
  with_server(() => {
    gather(["ann", "bo"])
    _ = send("office", "POST {smith}")
    _ = receive("ann")
    set_disk_fault(:full)
    wait(2m)

    // The offer is still saved as ann's, but its time has run out.
    expect log_in_on("phone", "ann") == ["OK substitute ann", "OFFER 1 {smith}"]
    expect refusal("ann", "ACCEPT 1") == "expired"
    expect receive("bo") == []
    set_disk_fault(:ok)
    wait(10s)
    expect receive("bo") == ["OFFER 1 {smith}"]
  })
}

// ## Any fault

// Each of these runs many times, with a different crash, power loss or disk fault in `simulate`.
test "whatever fails, a confirmed booking is kept, and the job goes to nobody else" {
  with_server(() => {
    gather(["ann", "bo"])
    _ = send("office", "POST {smith}")
    _ = receive("ann")
    heard = simulate(() => send("ann", "ACCEPT 1"))
    was_confirmed = heard.has("OK") or heard.has("BOOKED 1 {smith}")

    for name in ["ann", "bo"] { close(name) }
    is_booked = log_in("ann").has("BOOKED 1 {smith}")
    expect is_booked or not was_confirmed
    if is_booked {
      _ = log_in("bo")
      wait(3m)
      expect refusal("bo", "ACCEPT 1") == "not_offered"
    }
  })
}

test "whatever fails, an offer that has passed on doesn't go back to its last holder" {
  with_server(() => {
    gather(["ann", "bo"])
    _ = send("office", "POST {smith}")
    _ = receive("ann")
    (from_ann, from_bo) = simulate(() => (send("ann", "DECLINE 1"), receive("bo")))
    has_passed =
      from_ann.has("OK") or from_ann.has("ENDED 1 declined") or from_bo.has("OFFER 1 {smith}")

    holders = ["ann", "bo"].filter(name => log_in_on("{name}'s phone", name).has("OFFER 1 {smith}"))
    expect holders.size <= 1
    expect not (has_passed and holders.has("ann"))
  })
}

test "whatever fails, a job that ends unanswered is called over, and nobody can then accept it" {
  in_chicago(() => {
    gather(["ann", "bo"])
    set_clock(chicago("2027-03-01 14:59:00"))
    _ = send("office", "POST {smith}")

    // The faults begin at the job's end. Before then, one that cut everyone off would leave nobody.
    set_clock(chicago("2027-03-01 15:00:00"))
    simulate(() => wait(2s))
    wait(40s)
    expect log_in("head") == ["OK office", "POSTED 1 {smith}", "UNFILLED 1 the job is over"]
    for name in ["ann", "bo"] {
      _ = log_in_on("{name}'s phone", name)
      expect refusal("{name}'s phone", "ACCEPT 1")
        == if name == "ann" { "expired" } else { "not_offered" }
    }
  })
}

test "whatever fails, an absence that was confirmed reaches an end" {
  with_server(() => {
    gather(["ann"])
    was_confirmed = simulate(() => send("office", "POST {smith}")).has("OK 1")
    close("ann")
    wait(40s)
    standing = log_in("head")
    has_ended = standing == ["OK office", "POSTED 1 {smith}", "UNFILLED 1 nobody is left"]
    expect has_ended or (standing == ["OK office"] and not was_confirmed)
  })
}

test "whatever fails, an absence that was confirmed stands by until its cutoff, and then ends" {
  on_monday_evening([], () => {
    posting = "{smith_tuesday} {until_seven}"
    was_confirmed = simulate(() => send("office", "POST {posting}")).has("OK 1")
    wait(40s)
    close("office")
    standing = log_in("office")
    if was_confirmed or standing != ["OK office"] {
      expect standing == ["OK office", "POSTED 1 {posting}", "STANDBY 1"]
      expect heard_by_office_at("2027-03-02 07:00:00") == ["UNFILLED 1 nobody is left"]
    }
  })
}

test "whatever fails, a confirmed withdrawal is kept, and both sides are told the same" {
  on_monday_evening(["ann"], () => {
    _ = send("office", "POST {smith_tuesday} {until_seven}")
    _ = send("ann", "ACCEPT 1")
    heard = simulate(() => send("ann", "WITHDRAW 1"))
    was_confirmed = heard.has("OK") or heard.has("ENDED 1 withdrawn")

    wait(40s)
    told = [log_in("head"), log_in_on("phone", "ann")].map(lines => last_notice(lines, 1))
    expect told == ["STANDBY 1", "ENDED 1 withdrawn"]
      or (told == ["FILLED 1 ann", "BOOKED 1 {smith_tuesday}"] and not was_confirmed)
  })
}

test "whatever fails, confirmed hours are kept, with the booking, and both sides are told the same" {
  on_monday_evening(["ann"], () => {
    book_ann(1, smith_for("08:00 12:00"))
    heard = simulate(() => send("office", "HOURS 1 08:00 15:00") + receive("ann"))
    was_confirmed = heard.has("OK") or heard.has("CHANGED 1 {smith_tuesday}")

    told = log_in_on("phone", "ann")
    is_changed = was_confirmed or told.has("BOOKED 1 {smith_tuesday}")
    job = smith_for(if is_changed { "08:00 15:00" } else { "08:00 12:00" })
    expect told == ["OK substitute ann", "BOOKED 1 {job}"]
    expect log_in("head") == ["OK office", "POSTED 1 {job}", "FILLED 1 ann"]
  })
}
