// Connecting, and what each request gets before it reaches any decision.
import server/scenarios { checkpoint, close, send_sigterm, wait, write_bytes }
import ../main { token_of }
import ./helpers { log_in, log_in_on, on_tuesday_at_seven, refusal, send, smith, with_server }

with scenarios

// ## Connecting

test "a connection that doesn't begin with a valid token is closed, and nothing it sent is run" {
  with_server(() => {
    (line, expected) = each(
      ("ROSTER", "ERR sign_in sign in first, with LOGIN and your token\n"),
      ("LOGIN guess", "ERR bad_token that token isn't valid\n"),
    )
    reply = write_bytes("stranger", "{line}\nENROLL ann 1 math\n", 1s)
    expect reply.bytes() == expected
    expect reply.is_closed()

    expect log_in("office") == ["OK office"]
    expect send("office", "ROSTER") == ["OK 0"]
  })
}

test "a line that's too long closes the connection" {
  with_server(() => {
    _ = log_in("office")
    expect send("office", "x".repeat(2_000)) == ["BYE too_long a line is at most 1024 bytes"]
  })
}

test "a substitute is online until their last connection ends, and may have 16" {
  with_server(() => {
    _ = log_in("office")
    _ = send("office", "ENROLL ann 1 math")
    for i in 0..16 {
      expect log_in_on("device-{i}", "ann") == ["OK substitute ann"]
    }

    expect refusal("one more", "LOGIN {token_of("ann")}") == "too_many"

    for i in 0..16 {
      expect send("office", "ROSTER") == ["OK 1", "ann 1 online math"]
      close("device-{i}")
      wait(1s)
    }

    expect send("office", "ROSTER") == ["OK 1", "ann 1 offline math"]
  })
}

test "a shutdown doesn't wait for an idle client" {
  with_server(() => {
    _ = log_in("office")
    since = checkpoint()
    send_sigterm()
    expect since.exit_codes() == [0]
    expect checkpoint().at - since.at < 1000
  })
}

// ## Requests

test "a substitute can't act for the office" {
  with_server(() => {
    _ = log_in("ann")
    for line in [
      "ENROLL ann 1 math",
      "REMOVE bo",
      "ROSTER",
      "POST {smith}",
      "HOURS 1 08:00 13:00",
      "CANCEL 1",
    ] {
      expect refusal("ann", line) == "office_only"
    }
  })
}

test "a malformed request is told why, and the connection stays open" {
  with_server(() => {
    _ = log_in("office")
    for (line, reason) in [
      ("", "unknown"),
      ("HELLO", "unknown"),
      ("ENROLL ann", "usage"),
      ("ACCEPT", "usage"),
      ("ACCEPT -1", "bad_id"),
      ("ACCEPT 1", "subs_only"),
      ("WITHDRAW", "usage"),
      ("WITHDRAW one", "bad_id"),
      ("ENROLL Ann 1 math", "bad_name"),
      ("ENROLL ann 1 math,art", "bad_name"),
      ("ENROLL ann 0 math", "bad_rank"),
      ("ENROLL ann 99999999999999999999 math", "bad_rank"),
      ("POST smith math 2027-03-01", "usage"),
      ("POST smith math 2027-02-29 08:00 15:00", "bad_date"),
      ("POST smith math 2027-03-01 8:00 15:00", "bad_hours"),
      ("POST smith math 2027-03-01 08:00:30 15:00", "bad_hours"),
      ("POST smith math 2027-03-01 08:00 24:00", "bad_hours"),
      ("POST smith math 2027-03-01 08:00 08:00", "bad_hours"),
      ("POST smith math 2027-03-01 15:00 08:00", "bad_hours"),
      ("POST smith math 2027-02-27 08:00 15:00", "past"),
      ("POST smith math 2028-03-02 08:00 15:00", "too_far"),
      ("POST smith math 9999-12-31 08:00 15:00", "too_far"),
    ] {
      expect refusal("office", line) == reason
    }
  })
}

test "extra spaces are ignored, but lower case, a second LOGIN and bad UTF-8 are unknown" {
  on_tuesday_at_seven(() => {
    expect send("office", "  ENROLL  cy   3 art  math art  \r") == ["OK"]
    for line in ["roster", "LOGIN {token_of("ann")}"] {
      expect refusal("office", line) == "unknown"
    }

    not_utf8: List<u8> = [0xff, '\n']
    expect write_bytes("office", not_utf8, 1s).bytes() == "ERR unknown that isn't a command\n"
    expect send("office", "ROSTER")
      == ["OK 3", "ann 1 online math", "bo 2 online math", "cy 3 offline art math"]
  })
}
