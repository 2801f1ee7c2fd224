// These tests run the real main on a simulated network, disk and clock, so a wait takes no time and
// a race can be repeated. Each begins on 2027-03-01, just after 09:00 UTC.
import tasks
import server/scenarios {
  Reply, checkpoint, close, power_loss, send_sigterm, set_disk_fault, start, wait, write_bytes,
}

with scenarios

const smith = "smith math 2027-03-01 10:00 15:00"

fn token_of(name: Str) -> Text { "token-0123456789-{name}" }

fn tokens(names: [Str]) -> Text { names.map(name => "{name}:{token_of(name)}").join(",") }

fn with_server(scene: fn()) {
  scenarios.run(
    main,
    settings: [
      "--listen",
      "127.0.0.1:8090",
      "OFFICE_TOKENS={tokens(["office", "head"])}",
      "SUB_TOKENS={tokens(["ann", "bo", "cy", "di"])}",
    ],
    scene,
  )
}

// Sends a line on the named connection, which stays open, and returns the lines that arrive.
fn send(connection: Str, line: Str) -> List<Text> {
  lines_of(write_bytes(connection, "{line}\n", 1s))
}

// Returns the lines that have arrived on a connection, or that do within 200 ms.
fn receive(connection: Str) -> List<Text> { lines_of(write_bytes(connection, "", 200ms)) }

fn lines_of(reply: Reply) -> List<Text> {
  reply.bytes().utf8_lossy().lines().map(line => copy line)
}

// Signs in on a connection that's named after the person.
fn log_in(name: Str) -> List<Text> { send(name, "LOGIN {token_of(name)}") }

// Sends a request that should be refused, and returns the word that says why.
fn refusal(connection: Str, line: Str) -> Text {
  [reply] = send(connection, line)[..] else panic("expected one line")
  ["ERR", reason, _, ..] = reply.words().list()[..] else panic("expected a refusal")
  reason
}

// ## Connections

test "a connection that doesn't begin with a valid token is closed, and nothing it sent is run" {
  with_server(() => {
    (line, expected) = each(
      ("ROSTER", "ERR sign_in sign in first, with LOGIN and your token\n"),
      ("LOGIN guess", "ERR bad_token that token isn't valid\n"),
    )
    reply = write_bytes("stranger", "{line}\nENROLL ann 1 math\n", 1s)
    expect reply.bytes() == expected
    expect reply.is_closed()

    expect log_in("office") == ["OK office"]
    expect send("office", "ROSTER") == ["OK 0"]
  })
}

test "a line that's too long closes the connection" {
  with_server(() => {
    _ = log_in("office")
    expect send("office", "x".repeat(2_000)) == ["BYE too_long a line is at most 1024 bytes"]
  })
}

test "a shutdown doesn't wait for an idle client" {
  with_server(() => {
    _ = log_in("office")
    since = checkpoint()
    send_sigterm()
    expect since.exit_codes() == [0]
    expect checkpoint().at - since.at < 1000
  })
}

test "the server doesn't start with a token that has two roles, or a name it couldn't send" {
  with_server(() => {
    send_sigterm()
    since = checkpoint()
    start([each("SUB_TOKENS=ann:{token_of("office")}", "SUB_TOKENS={tokens(["Ann"])}")])
    expect since.exit_codes() == [2]
  })
}

test "a substitute is online until their last connection ends, and may have 16" {
  with_server(() => {
    _ = log_in("office")
    _ = send("office", "ENROLL ann 1 math")
    login = "LOGIN {token_of("ann")}"
    for i in 0..16 { expect send("device-{i}", login) == ["OK substitute ann"] }
    expect refusal("one more", login) == "too_many"

    for i in 0..16 {
      expect send("office", "ROSTER") == ["OK 1", "ann 1 online math"]
      close("device-{i}")
      wait(1s)
    }

    expect send("office", "ROSTER") == ["OK 1", "ann 1 offline math"]
  })
}

test "a substitute can't act for the office" {
  with_server(() => {
    _ = log_in("ann")
    for line in ["ENROLL ann 1 math", "ROSTER", "POST {smith}"] {
      expect refusal("ann", line) == "office_only"
    }
  })
}

// ## The roster

test "the roster is in order of rank and then name, and survives a power failure" {
  with_server(() => {
    _ = log_in("office")
    for entry in ["cy 9 art", "bo 2 math art", "ann 2 math", "cy 1"] {
      expect send("office", "ENROLL {entry}") == ["OK"]
    }

    power_loss()
    start([])
    _ = log_in("head")
    expect send("head", "ROSTER")
      == ["OK 3", "cy 1 offline", "ann 2 offline math", "bo 2 offline math art"]
  })
}

test "a malformed request is told why, and the connection stays open" {
  with_server(() => {
    _ = log_in("office")
    for (line, reason) in [
      ("", "unknown"),
      ("HELLO", "unknown"),
      ("ENROLL ann", "usage"),
      ("ENROLL Ann 1 math", "bad_name"),
      ("ENROLL ann 1 math,art", "bad_name"),
      ("ENROLL ann 0 math", "bad_rank"),
      ("ENROLL ann 99999999999999999999 math", "bad_rank"),
      ("POST smith math 2027-03-01", "usage"),
      ("POST smith math 2027-02-29 08:00 15:00", "bad_date"),
      ("POST smith math 2027-03-01 8:00 15:00", "bad_hours"),
      ("POST smith math 2027-03-01 08:00:30 15:00", "bad_hours"),
      ("POST smith math 2027-03-01 08:00 24:00", "bad_hours"),
      ("POST smith math 2027-03-01 08:00 08:00", "bad_hours"),
      ("POST smith math 2027-03-01 15:00 08:00", "bad_hours"),
      ("POST smith math 2027-02-27 08:00 15:00", "past"),
      ("POST smith math 2028-03-02 08:00 15:00", "too_far"),
      ("POST smith math 9999-12-31 08:00 15:00", "too_far"),
    ] {
      expect refusal("office", line) == reason
    }
  })
}

test "a change that can't be saved isn't confirmed" {
  with_server(() => {
    _ = log_in("office")
    set_disk_fault(:full)
    expect refusal("office", "ENROLL ann 1 math") == "try_later"
    set_disk_fault(:ok)
    expect send("office", "ROSTER") == ["OK 0"]
  })
}

// ## Posting

test "everyone in the office hears of an absence" {
  with_server(() => {
    for name in ["office", "head"] { _ = log_in(name) }
    expect send("office", "POST {smith}") == ["OK 1", "POSTED 1 {smith}"]
    expect receive("head") == ["POSTED 1 {smith}"]
  })
}

test "when two people in the office post the same absence at once, one is refused" {
  with_server(() => {
    for name in ["office", "head"] { _ = log_in(name) }
    heard =
      simulate(only: [], () => tasks.map(["office", "head"], name => send(name, "POST {smith}")))
    lines = heard.flat_map(it => copy it)
    expect lines.count(line => line.starts_with("OK")) == 1
    expect lines.count(line => line.starts_with("ERR duplicate")) == 1
  })
}
