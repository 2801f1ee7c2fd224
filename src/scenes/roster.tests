// Enrolling and removing substitutes, and their days away.
import server/scenarios { wait }
import ../main { with_flags }
import ./happenings { Day }
import ./helpers {
  book_ann, chicago, gather, log_in, log_in_on, on_tuesday_at_seven, receive, refusal, restart,
  send, set_clock, smith, smith_for, smith_tuesday, utc, with_server,
}

with scenarios

// ## Enrolling

test "the roster is in order of rank and then name, and survives a power failure" {
  with_server(() => {
    _ = log_in("office")
    for entry in ["cy 9 art", "bo 2 math art", "ann 2 math", "cy 1 music"] {
      expect send("office", "ENROLL {entry}") == ["OK"]
    }

    restart(["office"], :power_loss)
    _ = log_in("head")
    expect send("head", "ROSTER")
      == ["OK 3", "cy 1 offline music", "ann 2 offline math", "bo 2 offline math art"]
  })
}

test "an enrollment with no subject is refused, and changes nothing" {
  on_tuesday_at_seven(() => {
    _ = send("office", "POST {smith_tuesday}")
    expect receive("ann") == ["OFFER 1 {smith_tuesday}"]
    for arguments in ["ann 3", "cy 3", "ann math", "Ann 0", "ann 3  "] {
      expect refusal("office", "ENROLL {arguments}") == "usage"
    }

    for name in ["office", "ann", "bo"] { expect receive(name) == [] }
    expect send("office", "ROSTER") == ["OK 2", "ann 1 online math", "bo 2 online math"]
    expect send("office", "ENROLL ann 3 math") == ["OK"]
    expect send("ann", "ACCEPT 1") == ["OK", "BOOKED 1 {smith_tuesday}"]
  })
}

// ## Days away

test "someone who's away on a day is skipped, and gives up an offer for it" {
  with_server(() => {
    gather(["ann", "bo", "cy"])
    for line in ["AWAY 2027-03-02", "AWAY 2027-03-01"] { expect send("ann", line) == ["OK"] }
    expect send("office", "POST {smith}").last() == "OFFERED 1 bo"

    expect send("ann", "FREE 2027-03-01") == ["OK"]
    expect send("bo", "AWAY 2027-03-01") == ["OFFER 1 {smith}", "OK", "ENDED 1 away"]
    expect refusal("bo", "ACCEPT 1") == "away"
    expect send("ann", "ACCEPT 1") == ["OFFER 1 {smith}", "OK", "BOOKED 1 {smith}"]
    expect refusal("ann", "AWAY 2027-03-01") == "booked"
    expect refusal("ann", "AWAY 2030-03-01") == "too_far"
  })
}

// ## Removing

test "someone who's removed from the roster loses their offers, and keeps their bookings" {
  with_server(() => {
    gather(["ann", "bo"])
    for job in [smith, "lee math 2027-03-02 08:00 15:00"] { _ = send("office", "POST {job}") }
    _ = send("ann", "ACCEPT 1")
    expect send("office", "REMOVE ann")
      == ["FILLED 1 ann", "OK 1", "1 {smith}", "PASSED 2 ann unqualified", "OFFERED 2 bo"]
    expect refusal("office", "REMOVE ann") == "not_enrolled"
    expect log_in_on("phone", "ann")
      == ["OK substitute ann", "BOOKED 1 {smith}", "ENDED 2 unqualified"]
  })
}

test "removing someone lists their bookings that aren't over, and those stand" {
  on_tuesday_at_seven(() => {
    (wednesday, morning) = ("jones math 2027-03-03 08:00 15:00", smith_for("08:00 12:00"))
    afternoon = "lee math 2027-03-02 12:00 15:00"
    book_ann(1, wednesday)
    book_ann(2, morning)
    book_ann(3, afternoon)
    set_clock(chicago("2027-03-02 11:59:00"))
    expect send("office", "POST jones math 2027-03-04 08:00 15:00").last() == "OFFERED 4 ann"
    _ = receive("ann")

    set_clock(chicago("2027-03-02 12:00:00"))
    expect send("office", "REMOVE ann")
      == ["OK 2", "3 {afternoon}", "1 {wednesday}", "PASSED 4 ann unqualified", "OFFERED 4 bo"]
    expect receive("ann") == ["ENDED 4 unqualified"]
    expect refusal("office", "REMOVE ann") == "not_enrolled"
    expect send("office", "REMOVE bo")
      == ["OK", "PASSED 4 bo unqualified", "UNFILLED 4 nobody is left"]
    expect log_in_on("phone", "ann") == [
      "OK substitute ann",
      "BOOKED 3 {afternoon}",
      "BOOKED 2 {morning}",
      "BOOKED 1 {wednesday}",
      "ENDED 4 unqualified",
    ]
  })
}

test "someone who's removed and enrolled again keeps their booking and their days away" {
  on_tuesday_at_seven(() => {
    book_ann(1, smith_tuesday)
    expect send("office", "REMOVE ann") == ["OK 1", "1 {smith_tuesday}"]
    expect refusal("ann", "AWAY 2027-03-02") == "booked"
    expect send("ann", "AWAY 2027-03-03") == ["OK"]

    expect send("office", "ENROLL ann 1 math") == ["OK"]
    for (day, notice) in [(2, "OFFERED 2 bo"), (3, "OFFERED 3 bo"), (4, "OFFERED 4 ann")] {
      expect send("office", "POST jones math 2027-03-0{day} 08:00 15:00").last() == notice
    }
  })
}

test "someone who's removed just after a restart isn't offered the job as they sign in" {
  with_server(() => {
    gather(["ann", "bo"])
    _ = send("office", "POST {smith}")
    restart(["office", "ann", "bo"])
    _ = log_in("office")
    _ = send("office", "REMOVE ann")
    expect log_in("ann") == ["OK substitute ann", "ENDED 1 unqualified"]
  })
}

test "removing someone lists yesterday's booking, if a change of the clocks means it isn't over" {
  with_flags(["--zone", "America/Nuuk"], () => {
    gather(["ann"])
    job = "smith math 2027-03-27 22:00 23:30"  // The clocks skip from 23:00 to midnight.
    book_ann(1, job)
    set_clock(utc("2027-03-28 01:29:00"))
    expect send("office", "REMOVE ann") == ["OK 1", "1 {job}"]
  })
}

type Fate = offered | booked | lengthened | withdrawn | canceled | booked_by_bo
type Hour = Int where 8 <= it <= 11

// Whatever became of each job, the reply has to match what the office is shown as covered by her.
test "removing someone lists just the classes that the office is counting on them for" (
  jobs: [(Day, Hour, Fate); 6],
  removed_at: (Day, Hour),
) {
  on_tuesday_at_seven(() => {
    for index, (day, hour, fate) in jobs {
      (id, begins) = (index + 1, "{hour.zero_pad(2)}:00")
      ends = "{(hour + 1).zero_pad(2)}:00"
      _ = send("office", "POST teacher-{id} math 2027-03-0{day + 1} {begins} {ends}")
      if fate is not :offered | :booked_by_bo { _ = send("ann", "ACCEPT {id}") }
      match fate {
        :offered | :booked => {}
        :lengthened => _ = send("office", "HOURS {id} {begins} 12:00")
        :withdrawn => _ = send("ann", "WITHDRAW {id}")
        :canceled => _ = send("office", "CANCEL {id}")
        :booked_by_bo => _ = send("ann", "DECLINE {id}") + send("bo", "ACCEPT {id}")
      }
    }

    now = "2027-03-0{removed_at.0 + 1} {removed_at.1.zero_pad(2)}:00"
    shown = log_in("head")
    covered = shown.filter_map(line => {
      ["POSTED", id, _, _, date, begins, ends] = line.words().list()[..] else return none
      if not shown.has("FILLED {id} ann") or "{date} {ends}" <= now { return none }
      ("{date} {begins}", Text(line.trim_prefix("POSTED ")))
    })

    set_clock(chicago("{now}:00"))
    wait(2s)
    _ = receive("office")
    reply =
      send("office", "REMOVE ann").filter(line => line.starts_with("OK") or line[0].is_digit())
    expect reply[0] == if covered.is_empty() { "OK" } else { "OK {covered.size}" }
    expect reply[1..] == covered.sorted().map(((_, line)) => line)
  })
}
