// Parses the lines that clients send. README.md lists the commands.
import ./names { Name, Subject }
import ./refusal { Refusal }
import ./state { Rank, Substitute }

pub type OfficeRequest = enroll(name: Name, substitute: Substitute) | list_roster

// Returns the token from a connection's first line.
pub fn parse_login(line: [u8]) -> Text {
  ["LOGIN", token] = words_of(line)[..] else fail Refusal.sign_in
  token
}

pub fn parse(line: [u8]) -> OfficeRequest {
  words = words_of(line)
  match words[..] {
    ["ENROLL", name, rank, ..] => {
      subjects = words[3..].map(word => parse_subject(word))
      :enroll(parse_name(name), Substitute { rank: parse_rank(rank), subjects })
    }
    ["ROSTER"] => :list_roster
    ["ENROLL" | "ROSTER", ..] => fail Refusal.usage
    else => fail Refusal.unknown
  }
}

fn words_of(line: [u8]) -> List<Str> { (line.utf8() else fail Refusal.unknown).words().list() }

fn parse_name(word: Str) -> Name { Name.of(word) else fail Refusal.bad_name }

fn parse_subject(word: Str) -> Subject { Subject.of(word) else fail Refusal.bad_name }

fn parse_rank(word: Str) -> Rank {
  number = word.parse_digits(10) else fail Refusal.bad_rank
  Rank.of(number) else fail Refusal.bad_rank
}
