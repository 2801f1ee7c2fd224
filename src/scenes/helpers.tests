// The jobs and the steps that the scenes share.
import time
import server/scenarios {
  Reply, close, kill, move_clock, power_loss, send_sigterm, start, wait, write_bytes,
}
import ../main { settings_with, token_of, with_flags }

// ## Jobs

pub const smith = "smith math 2027-03-01 10:00 15:00"
pub const jones = "jones math 2027-03-01 11:00 16:00"  // This overlaps smith's.
pub const smith_tuesday = "smith math 2027-03-02 08:00 15:00"
pub const jones_tuesday = "jones math 2027-03-02 08:00 15:00"
pub const until_seven = "UNTIL 2027-03-02 07:00"

pub fn smith_for(hours: Str) -> Text { "smith math 2027-03-02 {hours}" }

pub fn jones_for(hours: Str) -> Text { "jones math 2027-03-02 {hours}" }

// ## Time

pub fn utc(date_and_time: Str) -> Moment {
  time.parse("{date_and_time}Z") else panic("expected a date and a time")
}

// Chicago is six hours behind UTC in winter.
pub fn chicago(date_and_time: Str) -> Moment { utc(date_and_time) + 6h }

// The clock moves by whole milliseconds, so the exact difference would leave it just short.
pub fn set_clock(moment: Moment) { move_clock(Duration.from_ms(moment.ms() - Clock.now().ms())) }

pub fn wait_until(moment: Moment) { wait(moment - Clock.now()) }

// ## Sending and receiving

// Sends a line on the named connection, which stays open, and returns the lines that arrive.
pub fn send(connection: Str, line: Str) -> List<Text> {
  lines_of(write_bytes(connection, "{line}\n", 1s))
}

// Returns the lines that have arrived on a connection, or that do within 200 ms.
pub fn receive(connection: Str) -> List<Text> { lines_of(write_bytes(connection, "", 200ms)) }

pub fn lines_of(reply: Reply) -> List<Text> {
  reply.bytes().utf8_lossy().lines().map(line => without_deadline(line))
}

// An offer's deadline depends on just when it was made, so it has tests of its own.
fn without_deadline(line: Str) -> Text {
  if line.starts_with("OFFER ") { line.cut_last(' ').0 } else { line }
}

pub fn receive_deadline(connection: Str) -> Moment {
  offer = write_bytes(connection, "", 1s).bytes().trim_end()
  time.parse(offer.cut_last(' ').1 else "") else panic("expected an offer")
}

// Sends a request that should be refused, and returns the word that says why.
pub fn refusal(connection: Str, line: Str) -> Text {
  [reply] = send(connection, line)[..] else panic("expected one line")
  ["ERR", reason, _, ..] = reply.words().list()[..] else panic("expected a refusal")
  reason
}

pub fn last_notice(lines: [Text], id: Int) -> Text {
  lines.last_where(line => line.words().get(1) == "{id}") else ""
}

// Returns what the office gets within about a second of this time, and expects nothing before it.
pub fn heard_by_office_at(date_and_time: Str) -> List<Text> {
  moment = chicago(date_and_time)

  // A long wait is slow to simulate. A short one has to be real, since moving the clock doesn't use
  // up the time to reconnect.
  if moment - Clock.now() > 1m { set_clock(moment - 3s) }
  wait_until(moment - 300ms)
  expect receive("office") == []
  wait_until(moment + 1s)
  receive("office")
}

// ## Signing in

pub fn log_in_on(device: Str, name: Str) -> List<Text> { send(device, "LOGIN {token_of(name)}") }

// Signs in on a connection that's named after the person.
pub fn log_in(name: Str) -> List<Text> { log_in_on(name, name) }

// Signs in, and returns exactly what arrives, including any deadlines.
pub fn log_in_verbatim(device: Str, name: Str) -> Text {
  write_bytes(device, "LOGIN {token_of(name)}\n", 1s).bytes().utf8_lossy()
}

// Signs in the office, which enrolls these substitutes for math, ranked in this order.
pub fn enroll(substitutes: [Str]) {
  _ = log_in("office")
  for index, name in substitutes {
    expect send("office", "ENROLL {name} {index + 1} math") == ["OK"]
  }
}

pub fn connect(substitutes: [Str]) {
  for name in substitutes { expect log_in(name) == ["OK substitute {name}"] }
}

pub fn gather(substitutes: [Str]) {
  enroll(substitutes)
  connect(substitutes)
}

// ## Openings

pub fn with_server(scene: fn()) { with_flags([], scene) }

pub fn in_chicago(scene: fn()) { with_flags(["--zone", "America/Chicago"], scene) }

// Ann, Bo and Cy teach math, and are ranked in that order. The office and these are signed in.
pub fn on_monday_evening(connected: [Str], scene: fn()) {
  in_chicago(() => {
    enroll(["ann", "bo", "cy"])
    connect(connected)
    set_clock(chicago("2027-03-01 18:00:00"))
    scene()
  })
}

// Ann and then Bo teach math, and they and the office are signed in.
pub fn on_tuesday_at_seven(scene: fn()) {
  in_chicago(() => {
    gather(["ann", "bo"])
    set_clock(chicago("2027-03-02 07:00:00"))
    scene()
  })
}

// Posts an absence that Ann is first in line for, and has her accept it.
pub fn book_ann(id: Int, posting: Str) {
  expect send("office", "POST {posting}").last() == "OFFERED {id} ann"
  expect send("ann", "ACCEPT {id}").has("OK")
  expect receive("office") == ["FILLED {id} ann"]
}

pub fn post_to_stand_by(id: Int, job: Str) {
  expect send("office", "POST {job} {until_seven}")
    == ["OK {id}", "POSTED {id} {job} {until_seven}", "STANDBY {id}"]
}

// ## Restarts

pub type Stop = shutdown | kill | power_loss

// Stops the server, and closes these connections so that their names can be used again.
pub fn stop(connections: [Str], how: Stop = :shutdown) {
  match how {
    :shutdown => send_sigterm()
    :kill => kill()
    :power_loss => power_loss()
  }

  for name in connections { close(name) }
}

pub fn restart(connections: [Str], how: Stop = :shutdown, after: Duration = 0s) {
  stop(connections, how)
  wait(after)
  start([])
}

pub fn restart_in_zone(connections: [Str], zone: Str) {
  stop(connections)
  start(settings_with(["--zone", zone]))
}
