// An offer moves down the list until someone accepts it.
import tasks
import server/scenarios { close, wait, write_bytes_until }
import ../main { with_flags }
import ./helpers {
  gather, heard_by_office_at, jones, log_in, on_tuesday_at_seven, receive, receive_deadline,
  refusal, send, smith, smith_tuesday, wait_until, with_server,
}

with scenarios

// ## Moving down the list

test "an offer passes on when its time runs out or its holder disconnects, until nobody is left" {
  with_server(() => {
    gather(["cy", "ann", "bo"])
    expect send("office", "POST {smith}") == ["OK 1", "POSTED 1 {smith}", "OFFERED 1 cy"]
    expect receive("cy") == ["OFFER 1 {smith}"]
    wait(118s)
    for name in ["office", "cy", "ann", "bo"] { expect receive(name) == [] }

    wait(1s)
    expect receive("cy") == ["ENDED 1 expired"]
    expect receive("ann") == ["OFFER 1 {smith}"]
    expect receive("bo") == []

    close("ann")
    expect receive("bo") == ["OFFER 1 {smith}"]
    wait(2m)
    expect receive("office") == [
      "PASSED 1 cy expired",
      "OFFERED 1 ann",
      "PASSED 1 ann disconnected",
      "OFFERED 1 bo",
      "PASSED 1 bo expired",
      "UNFILLED 1 nobody is left",
    ]
  })
}

test "an offer ends at the time that it gives" {
  with_server(() => {
    gather(["ann"])
    posted_at = Clock.now()
    _ = send("office", "POST {smith}")
    expires = receive_deadline("ann")
    expect 2m - 1ms <= expires - posted_at <= 2m + 100ms

    _ = write_bytes_until("ann", "", 3m, reply => reply.contains("ENDED"))
    expect 0s <= Clock.now() - expires <= 200ms
  })
}

test "each of several offers ends on time, when that's between the dispatcher's regular looks" {
  with_flags(["--offer-time", "2500ms"], () => {
    gather(["ann", "bo"])
    for job in [smith, jones] { _ = send("office", "POST {job}") }
    deadlines = ["ann", "bo"].map(name => receive_deadline(name))
    expect 2s < deadlines[1] - Clock.now() < 2500ms

    _ = write_bytes_until("ann", "", 5s, reply => reply.contains("ENDED"))
    expect 0s <= Clock.now() - deadlines[0] <= 150ms
  })
}

test "an absence that's waiting is offered as soon as someone else connects" {
  with_server(() => {
    gather(["ann"])
    _ = send("office", "ENROLL bo 2 math")
    for job in [smith, jones] { _ = send("office", "POST {job}") }
    expect log_in("bo") == ["OK substitute bo", "OFFER 2 {jones}"]
  })
}

test "someone who isn't qualified, enrolled or connected is skipped" {
  with_server(() => {
    gather([])
    for entry in ["ann 1 art", "bo 2 math", "cy 3 art math"] {
      _ = send("office", "ENROLL {entry}")
    }

    for name in ["ann", "cy", "di"] { _ = log_in(name) }
    expect send("office", "POST {smith}").last() == "OFFERED 1 cy"

    // The list is ranked again at each step, so it has whoever has connected by then.
    _ = log_in("bo")
    expect send("office", "ENROLL cy 3 art") == ["OK", "PASSED 1 cy unqualified", "OFFERED 1 bo"]
    for name in ["ann", "di"] { expect receive(name) == [] }
  })
}

test "an absence waits for someone who holds another offer for the same hours" {
  with_server(() => {
    gather(["ann"])
    _ = send("office", "POST {smith}")
    expect send("office", "POST {jones}") == ["OK 2", "POSTED 2 {jones}"]
    wait(2m)
    expect receive("ann") == ["OFFER 1 {smith}", "ENDED 1 expired", "OFFER 2 {jones}"]
  })
}

test "a holder who has stopped reading doesn't hold up the list" {
  with_server(() => {
    gather(["ann", "bo"])

    // The replies fill her socket.
    _ = write_bytes_until("ann", "?\n".repeat(5_000), 0s, _ => true)
    expect send("office", "POST {smith}").last() == "OFFERED 1 ann"
    wait(2m)
    expect receive("bo") == ["OFFER 1 {smith}"]
  })
}

// ## Someone's own absence

const ann_tuesday = "ann math 2027-03-02 08:00 15:00"

test "nobody is offered their own absence, even if nobody else is left" {
  on_tuesday_at_seven(() => {
    expect send("office", "POST {ann_tuesday}")
      == ["OK 1", "POSTED 1 {ann_tuesday}", "OFFERED 1 bo"]
    expect refusal("ann", "ACCEPT 1") == "not_offered"
    close("bo")
    expect receive("office") == ["PASSED 1 bo disconnected", "UNFILLED 1 nobody is left"]

    posting = "{ann_tuesday} UNTIL 2027-03-02 07:30"
    expect send("office", "POST {posting}") == ["OK 2", "POSTED 2 {posting}", "STANDBY 2"]
    expect heard_by_office_at("2027-03-02 07:30:00") == ["UNFILLED 2 nobody is left"]
    expect receive("ann") == []
  })
}

test "an absence doesn't wait for its own teacher to answer another offer, or end that offer" {
  on_tuesday_at_seven(() => {
    close("bo")
    expect send("office", "POST {smith_tuesday}").last() == "OFFERED 1 ann"
    expect send("office", "POST {ann_tuesday}")
      == ["OK 2", "POSTED 2 {ann_tuesday}", "UNFILLED 2 nobody is left"]
    expect send("ann", "ACCEPT 1") == ["OFFER 1 {smith_tuesday}", "OK", "BOOKED 1 {smith_tuesday}"]
  })
}

// ## Answers

test "a decline passes the offer on, and an acceptance books the job" {
  with_server(() => {
    gather(["ann", "bo", "cy"])
    _ = send("office", "POST {smith}")
    expect receive("ann") == ["OFFER 1 {smith}"]
    for line in ["ACCEPT 1", "DECLINE 1", "ACCEPT 2"] {
      expect refusal("bo", line) == "not_offered"
    }

    expect send("ann", "DECLINE 1") == ["OK", "ENDED 1 declined"]
    expect refusal("ann", "ACCEPT 1") == "declined"
    expect receive("bo") == ["OFFER 1 {smith}"]
    expect send("bo", "ACCEPT 1") == ["OK", "BOOKED 1 {smith}"]
    expect send("bo", "ACCEPT 1") == ["OK"]
    expect refusal("bo", "DECLINE 1") == "booked"

    // Neither the deadline nor a disconnection undoes a booking.
    close("bo")
    wait(5m)
    expect receive("office") == ["PASSED 1 ann declined", "OFFERED 1 bo", "FILLED 1 bo"]
    expect receive("cy") == []
  })
}

test "a late answer is told why it's refused, and takes nothing from the next holder" {
  with_server(() => {
    gather(["ann", "bo"])
    _ = send("office", "POST {smith}")
    wait(2m)
    for name in ["ann", "bo"] { _ = receive(name) }
    expect send("ann", "ACCEPT 1") == ["ERR expired your time to answer ran out"]
    expect refusal("ann", "DECLINE 1") == "expired"
    expect send("bo", "ACCEPT 1") == ["OK", "BOOKED 1 {smith}"]
    expect refusal("ann", "ACCEPT 1") == "expired"
  })
}

test "reconnecting doesn't bring back an offer that has passed on" {
  with_server(() => {
    gather(["ann", "bo"])
    _ = send("office", "POST {smith}")
    close("ann")
    expect receive("bo") == ["OFFER 1 {smith}"]
    _ = log_in("ann")
    expect refusal("ann", "ACCEPT 1") == "disconnected"
  })
}

test "a booking rules out the jobs that overlap it, but not one that starts as it ends" {
  with_server(() => {
    gather(["ann"])
    for job in [smith, jones, "lee math 2027-03-01 15:00 16:00"] {
      _ = send("office", "POST {job}")
    }

    for id in [3, 1] { expect send("ann", "ACCEPT {id}").has("OK") }
    expect receive("office") == ["FILLED 3 ann", "UNFILLED 2 nobody is left", "FILLED 1 ann"]
  })
}

test "an acceptance that races its deadline either books the job or leaves it to the next" {
  with_server(() => {
    gather(["ann", "bo"])
    _ = send("office", "POST {smith}")
    wait_until(receive_deadline("ann") + each(-2ms, -1ms, 0ms, 1ms))
    is_accepted = simulate(only: [], () => send("ann", "ACCEPT 1")).has("OK")
    if is_accepted {
      expect receive("office") == ["FILLED 1 ann"]
    } else {
      expect receive("office") == ["PASSED 1 ann expired", "OFFERED 1 bo"]
    }

    expect send("bo", "ACCEPT 1").has("OK") != is_accepted
  })
}

test "a decline that races its deadline passes the offer on just once" {
  with_server(() => {
    gather(["ann", "bo", "cy"])
    _ = send("office", "POST {smith}")
    wait_until(receive_deadline("ann") + each(-2ms, -1ms, 0ms, 1ms))
    (from_ann, from_cy) = simulate(
      only: [],
      () => tasks.all(() => send("ann", "DECLINE 1\nDECLINE 1"), () => refusal("cy", "DECLINE 1")),
    )
    reason = if from_ann.has("OK") { "declined" } else { "expired" }
    expect from_ann.last_where(line => line.starts_with("ERR"))?.starts_with("ERR {reason} ")
      == true
    expect from_cy == "not_offered"
    expect receive("office") == ["PASSED 1 ann {reason}", "OFFERED 1 bo"]
    expect send("bo", "ACCEPT 1") == ["OFFER 1 {smith}", "OK", "BOOKED 1 {smith}"]
  })
}

test "when overlapping absences are posted and grabbed at once, each person gets one" {
  with_server(() => {
    gather(["ann", "bo"])
    _ = log_in("head")
    simulate(only: [], () => {
      _ = tasks.all(() => send("office", "POST {smith}"), () => send("head", "POST {jones}"))
      heard = tasks.map(["ann", "bo"], name => send(name, "ACCEPT 1\nACCEPT 2"))
      booked = heard.map(lines => lines.filter(line => line.starts_with("BOOKED")))
      expect booked.map(lines => lines.map(line => line.first_bytes(8)))
        == [["BOOKED 1"], ["BOOKED 2"]]
    })
  })
}
