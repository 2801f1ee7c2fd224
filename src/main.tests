// A scene runs the real main on a simulated network, disk and clock, so a wait takes no time and a
// race can be repeated. Each begins on 2027-03-01, just after 09:00 UTC. This file starts the
// server for them, and tests its settings. The other scenes are in scenes/, with a file for each
// topic.
import fake_net
import server/scenarios { checkpoint, send_sigterm, start }

with scenarios

pub fn token_of(name: Str) -> Text { "token-0123456789-{name}" }

fn tokens(names: [Str]) -> Text { names.map(name => "{name}:{token_of(name)}").join(",") }

pub fn settings_with(flags: [Str]) -> List<Text> {
  var settings: List<Text> = ["--listen", "127.0.0.1:8090"]
  for flag in flags { settings.push(flag) }
  settings.push("OFFICE_TOKENS={tokens(["office", "head"])}")
  settings.push("SUB_TOKENS={tokens(["ann", "bo", "cy", "di"])}")
  settings
}

pub fn with_flags(flags: [Str], scene: fn()) {
  scenarios.run(main, settings: settings_with(flags).map(it => it[..]), scene)
}

// Runs a scene that starts the server itself.
pub fn before_starting(flags: [Str], scene: fn()) {
  scenarios.run(main, autostart: false, settings: settings_with(flags).map(it => it[..]), scene)
}

// ## Settings

// Signs in from an address on the Internet, where guesses are limited, and returns the reply.
fn log_in_from_afar(token: Str) -> Text {
  fake_net.at(fake_net.nth_address(1))
  :ok(socket) = Net.connect("127.0.0.1", 8090) else panic("the server is listening")
  expect Net.write(socket, "LOGIN {token}\n") is :sent
  var reply = List<u8>()
  expect Net.read(socket, edit reply, 100) is :ok(_)
  reply.utf8_lossy()
}

test "an address gets 30 wrong tokens, and a right one never counts against it" {
  // Only a token of under 16 bytes is limited.
  settings: [Str] = [
    "--listen",
    "127.0.0.1:8090",
    "OFFICE_TOKENS=pat:short-pat,head:token-0123456789-head",
    "SUB_TOKENS=ann:short-ann",
  ]
  scenarios.run(main, settings: settings, () => {
    (token, welcome) = each(("short-pat", "OK office\n"), ("short-ann", "OK substitute ann\n"))
    for _ in 0..40 { expect log_in_from_afar(token) == welcome }
    for _ in 0..30 {
      expect log_in_from_afar("guess").starts_with("ERR bad_token")
    }

    for limited in ["guess", token] {
      expect log_in_from_afar(limited).starts_with("ERR try_later")
    }

    expect log_in_from_afar(token_of("head")) == "OK office\n"
  })
}

test "the server doesn't start with a token that has two roles, or a name it couldn't send" {
  with_flags([], () => {
    send_sigterm()
    since = checkpoint()
    start([each("SUB_TOKENS=ann:{token_of("office")}", "SUB_TOKENS={tokens(["Ann"])}")])
    expect since.exit_codes() == [2]
  })
}

test "the server doesn't start with an offer time that's out of range" {
  before_starting(["--offer-time", each("0s", "25h")], () => {
    since = checkpoint()
    start([])
    expect since.exit_codes() == [2]
  })
}

test "the server doesn't start with a zone that it doesn't know, and says so" {
  before_starting(["--zone", each("Mars/Base", "america/chicago", "CST6", "")], () => {
    since = checkpoint()
    start([])
    expect since.exit_codes() == [2]
    expect since.was_logged("--zone has to be an IANA name")
  })
}
