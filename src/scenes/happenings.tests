// The random steps that several scenes draw. There are few of each thing, so that they often meet.
import server/scenarios { close, wait }
import ./helpers { gather, jones, log_in, receive, restart, send, set_clock, smith, utc }

pub type AnyId = Int where 1 <= it <= 7
pub type Day = Int where 1 <= it <= 2
pub type Person = ann | bo
pub type Teacher = smith | jones
pub type Request = accept(AnyId) | decline(AnyId) | withdraw(AnyId) | away(Day) | free(Day)

pub fn Request.line(self) -> Text {
  match self {
    :accept(id) => "ACCEPT {id}"
    :decline(id) => "DECLINE {id}"
    :withdraw(id) => "WITHDRAW {id}"
    :away(day) => "AWAY 2027-03-0{day}"
    :free(day) => "FREE 2027-03-0{day}"
  }
}

pub type Happening =
  | posts(Teacher, Day, has_cutoff: Bool)
  | cancels(AnyId)
  | changes_hours(AnyId, is_long: Bool)
  | enrolls(Person, teaches_math: Bool)
  | sends(Person, Request)
  | reconnects(Person)
  | time_passes
  | first_job_ends
  | restarts(is_long_outage: Bool)

// Returns what the head of the office was sent on the connection that's still open.
pub fn live_through(happenings: [Happening]) -> List<Text> {
  gather(["ann", "bo"])
  var heard_by_head = log_in("head")
  for job in [smith, jones, "lee math 2027-03-02 08:00 12:00"] { _ = send("office", "POST {job}") }
  for happening in happenings {
    match happening {
      :posts(teacher, day, has_cutoff) => {
        cutoff = if has_cutoff { "UNTIL 2027-03-01 15:00" } else { "" }  // as the first job ends
        _ = send("office", "POST {teacher.name} math 2027-03-0{day} 16:00 17:00 {cutoff}")
      }
      :cancels(id) => _ = send("office", "CANCEL {id}")
      :changes_hours(id, is_long) =>
        _ = send("office", "HOURS {id} {if is_long { "09:00 17:00" } else { "15:00 16:00" }}")
      :enrolls(person, teaches_math) =>
        _ = send("office", "ENROLL {person.name} 1 {if teaches_math { "math" } else { "art" }}")
      :sends(person, request) => _ = send(person.name, request.line())
      :reconnects(person) => {
        close(person.name)
        _ = receive("office")
        _ = log_in(person.name)
      }
      :time_passes => wait(2m)
      :first_job_ends => {
        set_clock(max(Clock.now(), utc("2027-03-02 03:00:00")))
        wait(2s)
      }
      :restarts(is_long_outage) => {
        restart(["office", "head", "ann", "bo"], after: if is_long_outage { 2m } else { 0s })
        for name in ["office", "ann", "bo"] { _ = log_in(name) }
        heard_by_head = log_in("head")
      }
    }
  }

  heard_by_head + receive("head")
}
