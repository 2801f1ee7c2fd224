// A substitute gives a booked job back.
import tasks
import server/scenarios { close, wait }
import ./helpers {
  chicago, last_notice, log_in, log_in_on, on_monday_evening, receive, refusal, restart, send,
  set_clock, smith_tuesday, until_seven,
}

with scenarios

test "a job that's given back goes on down the list, and can't be given back once it starts" {
  on_monday_evening(["ann", "bo", "cy"], () => {
    _ = send("office", "POST {smith_tuesday}")
    _ = send("ann", "DECLINE 1")
    _ = send("bo", "ACCEPT 1")
    expect receive("office").last() == "FILLED 1 bo"

    set_clock(chicago("2027-03-02 06:00:00"))
    for line in ["AWAY 2027-03-02", "DECLINE 1"] {
      expect send("bo", line)
        == ["ERR booked you're booked for that, and can give it back with WITHDRAW until it starts"]
    }

    expect send("bo", "WITHDRAW 1") == ["OK", "ENDED 1 withdrawn"]
    expect receive("office") == ["WITHDRAWN 1 bo", "OFFERED 1 cy"]
    expect receive("ann") == []
    expect send("cy", "ACCEPT 1").has("OK")
    expect send("bo", "AWAY 2027-03-02") == ["OK"]
    for line in ["ACCEPT 1", "DECLINE 1"] { expect refusal("bo", line) == "withdrawn" }
    expect receive("office") == ["FILLED 1 cy"]

    set_clock(chicago("2027-03-02 08:00:00"))
    expect refusal("cy", "WITHDRAW 1") == "started"
    expect send("bo", "WITHDRAW 1") == ["OK"]
    expect refusal("ann", "WITHDRAW 1") == "not_booked"
    expect refusal("office", "WITHDRAW 1") == "subs_only"
    expect log_in("head") == ["OK office", "POSTED 1 {smith_tuesday}", "FILLED 1 cy"]
  })
}

test "someone who has withdrawn isn't told what became of the job" {
  on_monday_evening(["ann", "bo"], () => {
    _ = send("office", "POST {smith_tuesday}")
    _ = send("ann", "ACCEPT 1\nWITHDRAW 1")
    expect send("bo", "ACCEPT 1").has("OK")
    _ = send("office", "CANCEL 1")
    expect send("ann", "WITHDRAW 1") == ["OK"]
    expect refusal("ann", "ACCEPT 1") == "withdrawn"
    expect log_in_on("phone", "ann") == ["OK substitute ann", "ENDED 1 withdrawn"]
    expect receive("bo") == ["CANCELED 1 {smith_tuesday}"]
    expect refusal("bo", "WITHDRAW 1") == "not_booked"
  })
}

test "a job that's given back keeps its cutoff, and stands by through a crash" {
  on_monday_evening(["ann", "bo"], () => {
    _ = send("office", "POST {smith_tuesday} {until_seven}")
    _ = send("ann", "ACCEPT 1")
    close("bo")
    expect receive("office") == ["FILLED 1 ann"]
    set_clock(chicago("2027-03-01 20:00:00"))
    _ = send("ann", "WITHDRAW 1")
    expect receive("office") == ["WITHDRAWN 1 ann", "STANDBY 1"]

    restart(["office", "ann"], :power_loss)
    expect log_in("office") == ["OK office", "POSTED 1 {smith_tuesday} {until_seven}", "STANDBY 1"]
    expect log_in("ann") == ["OK substitute ann", "ENDED 1 withdrawn"]
    wait(1m)
    for name in ["office", "ann"] { expect receive(name) == [] }

    set_clock(chicago("2027-03-01 21:00:00"))
    _ = log_in("bo")
    _ = send("bo", "ACCEPT 1")
    expect receive("office") == ["OFFERED 1 bo", "FILLED 1 bo"]
    set_clock(chicago("2027-03-02 07:59:59"))
    expect send("bo", "WITHDRAW 1") == ["OK", "ENDED 1 withdrawn"]
    expect receive("office") == ["WITHDRAWN 1 bo", "UNFILLED 1 nobody is left"]
  })
}

test "when withdrawals race a cancellation, the booking ends once, and everyone is told the same" {
  on_monday_evening(["ann", "bo"], () => {
    _ = send("office", "POST {smith_tuesday}")
    _ = send("ann", "ACCEPT 1")
    _ = log_in_on("phone", "ann")
    (from_ann, from_phone, from_office) = simulate(
      only: [],
      () => tasks.all(
        () => send("ann", "WITHDRAW 1") + receive("ann"),
        () => send("phone", "WITHDRAW 1") + receive("phone"),
        () => send("office", "CANCEL 1") + receive("office"),
      ),
    )
    has_withdrawn = from_ann.has("OK")
    expect from_phone.has("OK") == has_withdrawn
    expect from_office.count(line => line == "WITHDRAWN 1 ann") == if has_withdrawn { 1 } else { 0 }
    expect last_notice(from_office, 1) == "CANCELED 1"
    expect last_notice(from_ann, 1)
      == if has_withdrawn { "ENDED 1 withdrawn" } else { "CANCELED 1 {smith_tuesday}" }
  })
}
