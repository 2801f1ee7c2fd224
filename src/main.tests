// These tests run the real main on a simulated network, disk and clock, so a wait takes no time and
// a race can be repeated. Each begins on 2027-03-01, just after 09:00 UTC.
import fake_net
import server/scenarios {
  checkpoint, close, send_sigterm, set_disk_fault, start, wait, write_bytes, write_file,
}
import ./scenes/helpers {
  book_ann, chicago, gather, heard_by_office_at, in_chicago, last_notice, log_in, log_in_on,
  on_monday_evening, receive, refusal, send, set_clock, smith, smith_for, smith_tuesday,
  until_seven, utc, with_server,
}

with scenarios

pub fn token_of(name: Str) -> Text { "token-0123456789-{name}" }

fn tokens(names: [Str]) -> Text { names.map(name => "{name}:{token_of(name)}").join(",") }

pub fn settings_with(flags: [Str]) -> List<Text> {
  var settings: List<Text> = ["--listen", "127.0.0.1:8090"]
  for flag in flags { settings.push(flag) }
  settings.push("OFFICE_TOKENS={tokens(["office", "head"])}")
  settings.push("SUB_TOKENS={tokens(["ann", "bo", "cy", "di"])}")
  settings
}

pub fn with_flags(flags: [Str], scene: fn()) {
  scenarios.run(main, settings: settings_with(flags).map(it => it[..]), scene)
}

// Runs a scene that starts the server itself.
pub fn before_starting(flags: [Str], scene: fn()) {
  scenarios.run(main, autostart: false, settings: settings_with(flags).map(it => it[..]), scene)
}

// ## Connections

// Signs in from an address on the Internet, where guesses are limited, and returns the reply.
fn log_in_from_afar(token: Str) -> Text {
  fake_net.at(fake_net.nth_address(1))
  :ok(socket) = Net.connect("127.0.0.1", 8090) else panic("the server is listening")
  expect Net.write(socket, "LOGIN {token}\n") is :sent
  var reply = List<u8>()
  expect Net.read(socket, edit reply, 100) is :ok(_)
  reply.utf8_lossy()
}

test "an address gets 30 wrong tokens, and a right one never counts against it" {
  // Only a token of under 16 bytes is limited.
  settings: [Str] = [
    "--listen",
    "127.0.0.1:8090",
    "OFFICE_TOKENS=pat:short-pat,head:token-0123456789-head",
    "SUB_TOKENS=ann:short-ann",
  ]
  scenarios.run(main, settings: settings, () => {
    (token, welcome) = each(("short-pat", "OK office\n"), ("short-ann", "OK substitute ann\n"))
    for _ in 0..40 { expect log_in_from_afar(token) == welcome }
    for _ in 0..30 {
      expect log_in_from_afar("guess").starts_with("ERR bad_token")
    }

    for limited in ["guess", token] {
      expect log_in_from_afar(limited).starts_with("ERR try_later")
    }

    expect log_in_from_afar(token_of("head")) == "OK office\n"
  })
}

test "a shutdown doesn't wait for an idle client" {
  with_server(() => {
    _ = log_in("office")
    since = checkpoint()
    send_sigterm()
    expect since.exit_codes() == [0]
    expect checkpoint().at - since.at < 1000
  })
}

test "the server doesn't start with a token that has two roles, or a name it couldn't send" {
  with_server(() => {
    send_sigterm()
    since = checkpoint()
    start([each("SUB_TOKENS=ann:{token_of("office")}", "SUB_TOKENS={tokens(["Ann"])}")])
    expect since.exit_codes() == [2]
  })
}

test "the server doesn't start with an offer time that's out of range" {
  before_starting(["--offer-time", each("0s", "25h")], () => {
    since = checkpoint()
    start([])
    expect since.exit_codes() == [2]
  })
}

test "the server doesn't start with a zone that it doesn't know, and says so" {
  before_starting(["--zone", each("Mars/Base", "america/chicago", "CST6", "")], () => {
    since = checkpoint()
    start([])
    expect since.exit_codes() == [2]
    expect since.was_logged("--zone has to be an IANA name")
  })
}

// ## The roster

test "a reply isn't held back by the requests that were sent after it" {
  with_server(() => {
    _ = log_in("office")
    set_disk_fault(:slow(800ms))
    expect send("office", "ENROLL ann 1 math\nENROLL bo 2 math") == ["OK"]
  })
}

test "a change that can't be saved isn't confirmed" {
  with_server(() => {
    _ = log_in("office")
    set_disk_fault(:full)
    expect refusal("office", "ENROLL ann 1 math") == "try_later"
    set_disk_fault(:ok)
    expect send("office", "ROSTER") == ["OK 0"]
  })
}

test "a change that may or may not have been saved says so, and ends the connection" {
  with_server(() => {
    _ = log_in("office")
    set_disk_fault(:error)
    reply = write_bytes("office", "ENROLL ann 1 math\nROSTER\n", 1m)
    expect reply.bytes()
      == "ERR unconfirmed that may or may not have been saved, so sign in again to see\n"
    expect reply.is_closed()
  })
}

// ## Reconnecting and restarting

// Starts the server in Chicago at this moment, on a data folder that an earlier version left.
fn with_old_data(files: [(Str, [u8])], now: Moment, scene: fn()) {
  before_starting(["--zone", "America/Chicago"], () => {
    for (name, contents) in files { write_file("data/{name}", contents) }
    set_clock(now)
    start([])
    scene()
  })
}

// The data folder that was left by the last version that had only one reason for giving up.
const before_zones: [(Str, [u8])] = embed "../test/old_data/before_zones/"

test "data from before there was a zone still opens, and keeps its reasons" {
  now = chicago(each("2027-03-01 06:00:00", "2027-03-01 16:00:00"))
  with_old_data(before_zones, now, () => {
    expect log_in("office") == [
      "OK office",
      "POSTED 1 {smith}",
      "FILLED 1 ann",
      "POSTED 2 wu math 2027-03-01 10:00 15:00",
      "UNFILLED 2 nobody is left",
    ]
    expect send("office", "CANCEL 2") == ["OK", "CANCELED 2"]
  })
}

test "an offer passes on once a full disk has room again" {
  with_server(() => {
    gather(["ann", "bo"])
    _ = send("office", "POST {smith}")
    _ = receive("ann")
    set_disk_fault(:full)
    wait(2m)

    // The offer is still saved as ann's, but its time has run out.
    expect log_in_on("phone", "ann") == ["OK substitute ann", "OFFER 1 {smith}"]
    expect refusal("ann", "ACCEPT 1") == "expired"
    expect receive("bo") == []
    set_disk_fault(:ok)
    wait(10s)
    expect receive("bo") == ["OFFER 1 {smith}"]
  })
}

// This runs many times, each with a different crash, power loss or disk fault inside `simulate`.
test "whatever fails, a confirmed booking is kept, and the job goes to nobody else" {
  with_server(() => {
    gather(["ann", "bo"])
    _ = send("office", "POST {smith}")
    _ = receive("ann")
    heard = simulate(() => send("ann", "ACCEPT 1"))
    was_confirmed = heard.has("OK") or heard.has("BOOKED 1 {smith}")

    for name in ["ann", "bo"] { close(name) }
    is_booked = log_in("ann").has("BOOKED 1 {smith}")
    expect is_booked or not was_confirmed
    if is_booked {
      _ = log_in("bo")
      wait(3m)
      expect refusal("bo", "ACCEPT 1") == "not_offered"
    }
  })
}

test "whatever fails, an offer that has passed on doesn't go back to its last holder" {
  with_server(() => {
    gather(["ann", "bo"])
    _ = send("office", "POST {smith}")
    _ = receive("ann")
    (from_ann, from_bo) = simulate(() => (send("ann", "DECLINE 1"), receive("bo")))
    has_passed =
      from_ann.has("OK") or from_ann.has("ENDED 1 declined") or from_bo.has("OFFER 1 {smith}")

    holders = ["ann", "bo"].filter(name => log_in_on("{name}'s phone", name).has("OFFER 1 {smith}"))
    expect holders.size <= 1
    expect not (has_passed and holders.has("ann"))
  })
}

test "whatever fails, a job that ends unanswered is called over, and nobody can then accept it" {
  in_chicago(() => {
    gather(["ann", "bo"])
    set_clock(chicago("2027-03-01 14:59:00"))
    _ = send("office", "POST {smith}")

    // The faults begin at the job's end. Before then, one that cut everyone off would leave nobody.
    set_clock(chicago("2027-03-01 15:00:00"))
    simulate(() => wait(2s))
    wait(40s)
    expect log_in("head") == ["OK office", "POSTED 1 {smith}", "UNFILLED 1 the job is over"]
    for name in ["ann", "bo"] {
      _ = log_in_on("{name}'s phone", name)
      expect refusal("{name}'s phone", "ACCEPT 1")
        == if name == "ann" { "expired" } else { "not_offered" }
    }
  })
}

test "whatever fails, an absence that was confirmed reaches an end" {
  with_server(() => {
    gather(["ann"])
    was_confirmed = simulate(() => send("office", "POST {smith}")).has("OK 1")
    close("ann")
    wait(40s)
    standing = log_in("head")
    has_ended = standing == ["OK office", "POSTED 1 {smith}", "UNFILLED 1 nobody is left"]
    expect has_ended or (standing == ["OK office"] and not was_confirmed)
  })
}

// ## Giving a job back

// The data folder that was left by the last version that had no cutoffs or withdrawals.
const before_withdrawals: [(Str, [u8])] = embed "../test/old_data/before_withdrawals/"

test "a booking from before there were withdrawals still opens, and can be withdrawn" {
  with_old_data(before_withdrawals, chicago("2027-03-01 18:00:00"), () => {
    expect log_in("office") == ["OK office", "POSTED 1 {smith_tuesday}", "FILLED 1 ann"]
    expect log_in("ann") == ["OK substitute ann", "BOOKED 1 {smith_tuesday}"]
    _ = log_in("bo")
    wait(31s)

    // She needn't be on the roster.
    expect send("office", "REMOVE ann") == ["OK 1", "1 {smith_tuesday}"]
    expect send("ann", "WITHDRAW 1") == ["OK", "ENDED 1 withdrawn"]
    expect receive("office") == ["WITHDRAWN 1 ann", "OFFERED 1 bo"]
  })
}

test "whatever fails, a confirmed withdrawal is kept, and both sides are told the same" {
  on_monday_evening(["ann"], () => {
    _ = send("office", "POST {smith_tuesday} {until_seven}")
    _ = send("ann", "ACCEPT 1")
    heard = simulate(() => send("ann", "WITHDRAW 1"))
    was_confirmed = heard.has("OK") or heard.has("ENDED 1 withdrawn")

    wait(40s)
    told = [log_in("head"), log_in_on("phone", "ann")].map(lines => last_notice(lines, 1))
    expect told == ["STANDBY 1", "ENDED 1 withdrawn"]
      or (told == ["FILLED 1 ann", "BOOKED 1 {smith_tuesday}"] and not was_confirmed)
  })
}

// ## Standing by

test "whatever fails, an absence that was confirmed stands by until its cutoff, and then ends" {
  on_monday_evening([], () => {
    posting = "{smith_tuesday} {until_seven}"
    was_confirmed = simulate(() => send("office", "POST {posting}")).has("OK 1")
    wait(40s)
    close("office")
    standing = log_in("office")
    if was_confirmed or standing != ["OK office"] {
      expect standing == ["OK office", "POSTED 1 {posting}", "STANDBY 1"]
      expect heard_by_office_at("2027-03-02 07:00:00") == ["UNFILLED 1 nobody is left"]
    }
  })
}

// ## Changing the hours

test "whatever fails, confirmed hours are kept, with the booking, and both sides are told the same" {
  on_monday_evening(["ann"], () => {
    book_ann(1, smith_for("08:00 12:00"))
    heard = simulate(() => send("office", "HOURS 1 08:00 15:00") + receive("ann"))
    was_confirmed = heard.has("OK") or heard.has("CHANGED 1 {smith_tuesday}")

    told = log_in_on("phone", "ann")
    is_changed = was_confirmed or told.has("BOOKED 1 {smith_tuesday}")
    job = smith_for(if is_changed { "08:00 15:00" } else { "08:00 12:00" })
    expect told == ["OK substitute ann", "BOOKED 1 {job}"]
    expect log_in("head") == ["OK office", "POSTED 1 {job}", "FILLED 1 ann"]
  })
}

// The data folder that was left by the last version in which hours couldn't change.
const before_new_hours: [(Str, [u8])] = embed "../test/old_data/before_new_hours/"

test "data from before hours could change still opens, and its hours can change" {
  with_old_data(before_new_hours, chicago("2027-03-01 18:00:00"), () => {
    expect log_in("office") == [
      "OK office",
      "POSTED 1 {smith_for("08:00 12:00")}",
      "FILLED 1 bo",
      "POSTED 2 wu art 2027-03-02 08:00 12:00 {until_seven}",
      "STANDBY 2",
    ]
    expect log_in("ann") == ["OK substitute ann", "ENDED 1 withdrawn"]
    expect log_in("bo") == ["OK substitute bo", "BOOKED 1 {smith_for("08:00 12:00")}"]

    expect send("office", "HOURS 1 08:00 15:00") == ["OK", "CHANGED 1 {smith_tuesday}"]
    expect receive("bo") == ["CHANGED 1 {smith_tuesday}"]
    expect receive("ann") == []
    expect refusal("office", "HOURS 2 05:00 06:00") == "bad_until"
  })
}

// ## Someone's own absence

// The data folder that was left by the last version that could offer someone their own absence, or
// enroll them with no subject. Its offer was made at 15:56:51 UTC on 2027-01-06.
const own_absence: [(Str, [u8])] = embed "../test/old_data/own_absence/"

test "a saved offer or booking of one's own absence stands, as does someone with no subject" {
  with_old_data(own_absence, utc("2027-01-06 15:57:00"), () => {
    (booked, offered) = ("ann math 2027-03-02 08:00 15:00", "ann math 2027-03-03 08:00 15:00")
    expect log_in("ann") == ["OK substitute ann", "BOOKED 1 {booked}", "OFFER 2 {offered}"]
    for name in ["office", "bo"] { _ = log_in(name) }
    wait(40s)
    expect send("office", "ROSTER")
      == ["OK 3", "ann 1 online math", "bo 2 online math", "cy 3 offline"]
    expect send("office", "ENROLL di 4 art") == ["OK"]

    shorter = "ann math 2027-03-03 08:00 12:00"
    expect send("office", "HOURS 2 08:00 12:00") == ["OK", "CHANGED 2 {shorter}"]
    expect send("ann", "ACCEPT 2") == ["CHANGED 2 {shorter}", "OK", "BOOKED 2 {shorter}"]
    expect send("ann", "WITHDRAW 1") == ["OK", "ENDED 1 withdrawn"]
    expect receive("office") == ["FILLED 2 ann", "WITHDRAWN 1 ann", "OFFERED 1 bo"]
    expect send("office", "REMOVE cy") == ["OK"]
  })
}
