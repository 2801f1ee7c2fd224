// What a restart keeps, and the time that people then have to reconnect.
import server/scenarios { close, wait }
import ../main { token_of }
import ./happenings { AnyId, Happening, Person, Request, Teacher, live_through }
import ./helpers {
  Stop, book_ann, chicago, gather, heard_by_office_at, in_chicago, jones, jones_tuesday,
  last_notice, log_in, log_in_on, on_monday_evening, on_tuesday_at_seven, post_to_stand_by, receive,
  refusal, restart, send, set_clock, smith, smith_tuesday, wait_until, with_server,
}

with scenarios

// ## What was open before

test "after a restart, an offer's holder has time to reconnect, and then the list carries on" {
  with_server(() => {
    gather(["ann", "bo", "cy"])
    for job in [smith, jones] { _ = send("office", "POST {job}") }
    restart(["office", "ann", "bo", "cy"], each(Stop.shutdown, :power_loss))
    wait(20s)
    expect log_in("ann") == ["OK substitute ann", "OFFER 1 {smith}"]
    expect send("ann", "ACCEPT 1") == ["OK", "BOOKED 1 {smith}"]
    expect log_in("cy") == ["OK substitute cy"]
    wait(10s)
    expect receive("cy") == ["OFFER 2 {jones}"]
  })
}

test "an offer that ran out while the server was down isn't shown as open" {
  with_server(() => {
    gather(["ann", "bo"])
    _ = send("office", "POST {smith}")
    restart(["office", "ann", "bo"], after: 10m)
    expect log_in("ann") == ["OK substitute ann", "ENDED 1 expired"]
    expect log_in("office") == ["OK office", "POSTED 1 {smith}"]

    // The next offer still waits until everyone has had time to reconnect.
    wait(28s)
    expect log_in("bo") == ["OK substitute bo"]
    wait(3s)
    expect receive("bo") == ["OFFER 1 {smith}"]
  })
}

test "a restart doesn't forget who was late, or ask them again" {
  with_server(() => {
    gather(["ann", "bo"])
    _ = send("office", "POST {smith}")
    wait(2m)
    expect receive("bo") == ["OFFER 1 {smith}"]

    restart(["office", "ann", "bo"], :power_loss)
    expect log_in("ann") == ["OK substitute ann", "ENDED 1 expired"]
    expect refusal("ann", "ACCEPT 1") == "expired"
    _ = log_in("office")
    wait(30s)
    expect receive("office") == ["PASSED 1 bo disconnected", "UNFILLED 1 nobody is left"]
    expect receive("ann") == []
  })
}

test "a job that ends while the server is down isn't given up on until people have reconnected" {
  in_chicago(() => {
    gather(["ann"])
    set_clock(chicago("2027-03-01 14:59:00"))
    _ = send("office", "POST {smith}")
    restart(["office", "ann"], after: 2m)
    expect log_in("office") == ["OK office", "POSTED 1 {smith}"]
    wait(28s)
    expect receive("office") == []

    // Nobody is left either, but that isn't the reason that's given.
    wait(3s)
    expect receive("office") == ["UNFILLED 1 the job is over"]
  })
}

test "a cutoff that comes while the server is down still leaves people time to reconnect" {
  on_monday_evening([], () => {
    post_to_stand_by(1, smith_tuesday)
    post_to_stand_by(2, "lee art 2027-03-02 08:00 15:00")
    set_clock(chicago("2027-03-02 06:59:00"))
    restart(["office"], after: 2m)
    for name in ["office", "bo", "ann"] { _ = log_in(name) }
    wait(28s)
    expect receive("office") == []
    wait(3s)
    expect receive("office") == ["OFFERED 1 ann", "UNFILLED 2 nobody is left"]
  })
}

// ## What happens just after

fn restart_at_five_past_seven() {
  set_clock(chicago("2027-03-02 07:05:00"))
  restart(["office", "ann", "bo"])
  _ = log_in("office")
}

test "a job that's given back just after a restart waits for people to reconnect" {
  on_tuesday_at_seven(() => {
    book_ann(1, smith_tuesday)
    restart_at_five_past_seven()
    _ = log_in("ann")
    expect send("ann", "WITHDRAW 1") == ["OK", "ENDED 1 withdrawn"]
    expect receive("office") == ["WITHDRAWN 1 ann"]
    wait_until(chicago("2027-03-02 07:05:10"))
    _ = log_in("bo")
    expect heard_by_office_at("2027-03-02 07:05:30") == ["OFFERED 1 bo"]
  })
}

test "a sick call just after a restart waits for people to reconnect" {
  on_tuesday_at_seven(() => {
    restart_at_five_past_seven()
    expect send("office", "POST {smith_tuesday}") == ["OK 1", "POSTED 1 {smith_tuesday}"]
    if each(true, false) {
      for name in ["bo", "ann"] {
        wait(4s)
        _ = log_in(name)
      }

      expect heard_by_office_at("2027-03-02 07:05:30") == ["OFFERED 1 ann"]
    } else {
      expect heard_by_office_at("2027-03-02 07:05:30") == ["UNFILLED 1 nobody is left"]
    }
  })
}

test "there's no wait after a restart with nobody on the roster and nothing open" {
  on_tuesday_at_seven(() => {
    book_ann(1, smith_tuesday)
    for name in ["ann", "bo"] { _ = send("office", "REMOVE {name}") }
    restart_at_five_past_seven()
    _ = send("office", "ENROLL bo 2 math")
    expect send("office", "POST {jones_tuesday}").last() == "UNFILLED 2 nobody is left"
  })
}

type EarlyStep = posts(Teacher) | cancels(AnyId) | visits(Person, Request, stays: Bool)

test "whatever happens around a restart, no search moves on for 30 seconds, and then it does" (
  before: [Happening; 3],
  ends_every_search: Bool,
  empties_roster: Bool,
  is_crash: Bool,
  steps: [EarlyStep; 5],
) {
  with_server(() => {
    _ = live_through(before)
    if ends_every_search {
      _ = send("ann", "ACCEPT 3")
      shown = log_in_on("laptop", "head")
      for id in 1..=7 {
        if not last_notice(shown, id).starts_with("FILLED") { _ = send("office", "CANCEL {id}") }
      }
    }

    if empties_roster {
      for person in Person.all { _ = send("office", "REMOVE {person.name}") }

      // Someone could still be enrolled for this.
      posting = "wu art 2027-03-03 08:00 15:00 UNTIL 2027-03-03 07:00"
      expect send("office", "POST {posting}")[0].starts_with("OK ")
    }

    restart(["office", "head", "ann", "bo"], if is_crash { :power_loss } else { :shutdown })
    started = Clock.now()
    for name in ["office", "head"] { _ = log_in(name) }
    for index, step in steps {
      match step {
        :posts(teacher) => _ = send("office", "POST {teacher.name} math 2027-03-04 08:00 15:00")
        :cancels(id) => _ = send("office", "CANCEL {id}")
        :visits(person, request, stays) => {
          _ = send("phone-{index}", "LOGIN {token_of(person.name)}\n{request.line()}")
          if not stays { close("phone-{index}") }
        }
      }
    }

    _ = receive("office")
    id = send("office", "POST roy music 2027-03-04 08:00 15:00")[0].trim_prefix("OK ")
    wait_until(started + 29s)
    expect not receive("head").any(
      line => line.starts_with("UNFILLED")
        or line.starts_with("OFFERED")
        or line.starts_with("STANDBY")
    )
    wait(2s)
    expect receive("head").has("UNFILLED {id} nobody is left")
  })
}
