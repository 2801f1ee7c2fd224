// Which dates can still be planned for. The server doesn't know the school's time zone, so a date
// has passed only once it's over everywhere.
import time
import ./refusal { Refusal }

const max_days_ahead = 366

// Returns the date in the last time zone to reach it.
pub fn earliest_date(now: Moment) -> time.Date { time.date(now - 12h) }

pub fn has_passed(date: time.Date, now: Moment) -> Bool { date < earliest_date(now) }

pub fn check_is_upcoming(date: time.Date, now: Moment) {
  if has_passed(date, now) { fail Refusal.past }
  if time.days_between(time.date(now), date) > max_days_ahead { fail Refusal.too_far }
}
