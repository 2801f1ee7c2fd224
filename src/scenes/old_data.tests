// The data that earlier versions saved still opens.
import server/scenarios { start, wait, write_file }
import ../main { before_starting }
import ./helpers {
  chicago, log_in, receive, refusal, send, set_clock, smith, smith_for, smith_tuesday, until_seven,
  utc,
}

with scenarios

// Starts the server in Chicago at this moment, on a data folder that an earlier version left.
fn with_old_data(files: [(Str, [u8])], now: Moment, scene: fn()) {
  before_starting(["--zone", "America/Chicago"], () => {
    for (name, contents) in files { write_file("data/{name}", contents) }
    set_clock(now)
    start([])
    scene()
  })
}

// The data folder that was left by the last version that had only one reason for giving up.
const before_zones: [(Str, [u8])] = embed "../../test/old_data/before_zones/"

test "data from before there was a zone still opens, and keeps its reasons" {
  now = chicago(each("2027-03-01 06:00:00", "2027-03-01 16:00:00"))
  with_old_data(before_zones, now, () => {
    expect log_in("office") == [
      "OK office",
      "POSTED 1 {smith}",
      "FILLED 1 ann",
      "POSTED 2 wu math 2027-03-01 10:00 15:00",
      "UNFILLED 2 nobody is left",
    ]
    expect send("office", "CANCEL 2") == ["OK", "CANCELED 2"]
  })
}

// The data folder that was left by the last version that had no cutoffs or withdrawals.
const before_withdrawals: [(Str, [u8])] = embed "../../test/old_data/before_withdrawals/"

test "a booking from before there were withdrawals still opens, and can be withdrawn" {
  with_old_data(before_withdrawals, chicago("2027-03-01 18:00:00"), () => {
    expect log_in("office") == ["OK office", "POSTED 1 {smith_tuesday}", "FILLED 1 ann"]
    expect log_in("ann") == ["OK substitute ann", "BOOKED 1 {smith_tuesday}"]
    _ = log_in("bo")
    wait(31s)

    // She needn't be on the roster.
    expect send("office", "REMOVE ann") == ["OK 1", "1 {smith_tuesday}"]
    expect send("ann", "WITHDRAW 1") == ["OK", "ENDED 1 withdrawn"]
    expect receive("office") == ["WITHDRAWN 1 ann", "OFFERED 1 bo"]
  })
}

// The data folder that was left by the last version in which hours couldn't change.
const before_new_hours: [(Str, [u8])] = embed "../../test/old_data/before_new_hours/"

test "data from before hours could change still opens, and its hours can change" {
  with_old_data(before_new_hours, chicago("2027-03-01 18:00:00"), () => {
    expect log_in("office") == [
      "OK office",
      "POSTED 1 {smith_for("08:00 12:00")}",
      "FILLED 1 bo",
      "POSTED 2 wu art 2027-03-02 08:00 12:00 {until_seven}",
      "STANDBY 2",
    ]
    expect log_in("ann") == ["OK substitute ann", "ENDED 1 withdrawn"]
    expect log_in("bo") == ["OK substitute bo", "BOOKED 1 {smith_for("08:00 12:00")}"]

    expect send("office", "HOURS 1 08:00 15:00") == ["OK", "CHANGED 1 {smith_tuesday}"]
    expect receive("bo") == ["CHANGED 1 {smith_tuesday}"]
    expect receive("ann") == []
    expect refusal("office", "HOURS 2 05:00 06:00") == "bad_until"
  })
}

// The data folder that was left by the last version that could offer someone their own absence, or
// enroll them with no subject. Its offer was made at 15:56:51 UTC on 2027-01-06.
const own_absence: [(Str, [u8])] = embed "../../test/old_data/own_absence/"

test "a saved offer or booking of one's own absence stands, as does someone with no subject" {
  with_old_data(own_absence, utc("2027-01-06 15:57:00"), () => {
    (booked, offered) = ("ann math 2027-03-02 08:00 15:00", "ann math 2027-03-03 08:00 15:00")
    expect log_in("ann") == ["OK substitute ann", "BOOKED 1 {booked}", "OFFER 2 {offered}"]
    for name in ["office", "bo"] { _ = log_in(name) }
    wait(40s)
    expect send("office", "ROSTER")
      == ["OK 3", "ann 1 online math", "bo 2 online math", "cy 3 offline"]
    expect send("office", "ENROLL di 4 art") == ["OK"]

    shorter = "ann math 2027-03-03 08:00 12:00"
    expect send("office", "HOURS 2 08:00 12:00") == ["OK", "CHANGED 2 {shorter}"]
    expect send("ann", "ACCEPT 2") == ["CHANGED 2 {shorter}", "OK", "BOOKED 2 {shorter}"]
    expect send("ann", "WITHDRAW 1") == ["OK", "ENDED 1 withdrawn"]
    expect receive("office") == ["FILLED 2 ann", "WITHDRAWN 1 ann", "OFFERED 1 bo"]
    expect send("office", "REMOVE cy") == ["OK"]
  })
}
