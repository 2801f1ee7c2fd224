// Why a request was refused. The client gets "ERR", the case's name and its explanation.
pub table Refusal | explanation: Str {
  unknown         | "that isn't a command"
  sign_in         | "sign in first, with LOGIN and your token"
  bad_token       | "that token isn't valid"
  too_many        | "you have too many connections open"
  office_only     | "only the office can do that"
  subs_only       | "only a substitute can do that"
  try_later       | "nothing was changed, so try again later"
  unconfirmed     | "that may or may not have been saved, so sign in again to see"
  usage           | "that command takes other arguments"
  bad_name        | "a name or a subject is 1 to 32 of a-z, 0-9, dot, dash and underscore"
  bad_rank        | "a rank is a number from 1 to 9999"
  roster_full     | "the roster has no room for another substitute"
  not_enrolled    | "that name isn't on the roster"
  bad_date        | "a date is written as 2027-03-01"
  bad_hours       | "hours are written as 08:00 15:30, and the end comes after the start"
  past            | "that date or time has passed"
  bad_until       | "a cutoff can't be after the job's end"
  too_far         | "that date is more than a year away"
  duplicate       | "that teacher already has an absence in those hours"
  too_many_open   | "too many absences are being filled, so try again when some have ended"
  bad_id          | "an absence's id is a number"
  not_offered     | "that job hasn't been offered to you"
  expired         | "your time to answer ran out"
  declined        | "you declined that offer"
  disconnected    | "the offer passed on when you disconnected"
  unqualified     | "you're no longer listed as qualified for that subject"
  booked          | "you're booked for that, and can give it back with WITHDRAW until it starts"
  away            | "you said that you're away that day"
  missing         | "there's no such absence"
  ended           | "that absence was canceled, or went unfilled"
  clash           | "its substitute has another booking or offer in those hours"
  offer_open      | "its offer lasts past that end, so try again once it's answered or passed on"
  canceled        | "the office canceled that job"
  withdrawn       | "you gave that job back"
  not_booked      | "you aren't booked for that job"
  started         | "that job has started, so only the office can cancel it"
}
