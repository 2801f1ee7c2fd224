// Parses the lines that clients send. README.md lists the commands.
import time
import ./absences { AbsenceId, Job }
import ./names { Name, Subject }
import ./refusal { Refusal }
import ./roster { Enrollment }
import ./shifts { Cutoff, Hours, Minute }
import ./state { Rank, Substitute }

pub type Request = office(OfficeRequest) | substitute(SubstituteRequest)

pub type SubstituteRequest =
  | accept(AbsenceId)
  | decline(AbsenceId)
  | withdraw(AbsenceId)
  | away(time.Date)
  | free(time.Date)

pub type OfficeRequest =
  | enroll(name: Name, substitute: Enrollment)
  | remove(Name)
  | list_roster
  | post(job: Job, cutoff: Cutoff?)
  | change_hours(AbsenceId, Hours)
  | cancel(AbsenceId)

// Returns the token from a connection's first line.
pub fn parse_login(line: [u8]) -> Text {
  ["LOGIN", token] = words_of(line)[..] else fail Refusal.sign_in
  token
}

pub fn parse(line: [u8]) -> Request {
  words = words_of(line)
  match words[..] {
    ["ENROLL", name, rank, _, ..] => {
      subjects = Set.of(words[3..].map(word => parse_subject(word)))
      :office(:enroll(parse_name(name), Substitute { rank: parse_rank(rank), subjects }))
    }
    ["REMOVE", name] => :office(:remove(parse_name(name)))
    ["ROSTER"] => :office(:list_roster)
    ["POST", teacher, subject, date, start, end] =>
      :office(:post(parse_job(teacher, subject, date, start, end), none))
    ["POST", teacher, subject, date, start, end, "UNTIL", until_date, until_time] => {
      job = parse_job(teacher, subject, date, start, end)
      :office(:post(job, Cutoff { date: parse_date(until_date), minute: parse_minute(until_time) }))
    }
    ["HOURS", id, start, end] => {
      hours = parse_hours(start, end)
      :office(:change_hours(parse_id(id), hours))
    }
    ["CANCEL", id] => :office(:cancel(parse_id(id)))
    ["ACCEPT", id] => :substitute(:accept(parse_id(id)))
    ["DECLINE", id] => :substitute(:decline(parse_id(id)))
    ["WITHDRAW", id] => :substitute(:withdraw(parse_id(id)))
    ["AWAY", date] => :substitute(:away(parse_date(date)))
    ["FREE", date] => :substitute(:free(parse_date(date)))
    ["ENROLL" | "REMOVE" | "ROSTER" | "POST" | "HOURS" | "CANCEL", ..] => fail Refusal.usage
    ["ACCEPT" | "DECLINE" | "WITHDRAW" | "AWAY" | "FREE", ..] => fail Refusal.usage
    else => fail Refusal.unknown
  }
}

fn words_of(line: [u8]) -> List<Str> { (line.utf8() else fail Refusal.unknown).words().list() }

fn parse_name(word: Str) -> Name { Name.of(word) else fail Refusal.bad_name }

fn parse_subject(word: Str) -> Subject { Subject.of(word) else fail Refusal.bad_name }

fn parse_rank(word: Str) -> Rank {
  number = word.parse_digits(10) else fail Refusal.bad_rank
  Rank.of(number) else fail Refusal.bad_rank
}

fn parse_id(word: Str) -> AbsenceId { AbsenceId(word.parse_digits(10) else fail Refusal.bad_id) }

fn parse_date(word: Str) -> time.Date { time.Date.parse(word) else fail Refusal.bad_date }

fn parse_job(teacher: Str, subject: Str, date: Str, start: Str, end: Str) -> Job {
  shift = parse_hours(start, end).on(parse_date(date))
  Job { teacher: parse_name(teacher), subject: parse_subject(subject), shift }
}

fn parse_hours(from: Str, until: Str) -> Hours {
  (start, end) = (parse_minute(from), parse_minute(until))
  if start >= end { fail Refusal.bad_hours }
  Hours { start, end }
}

fn parse_minute(word: Str) -> Minute {
  if word.size != "HH:MM".size { fail Refusal.bad_hours }
  clock = time.TimeOfDay.parse(word) else fail Refusal.bad_hours
  Int(clock.hour) * 60 + clock.minute
}
