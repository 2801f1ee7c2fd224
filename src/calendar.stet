// The school's calendar and clock, which go by its time zone.
import time
import zone { Zone }
import ./refusal { Refusal }

const max_days_ahead = 366

pub fn today(now: Moment, zone: Zone) -> time.Date { zone.to_local(now).date }

pub fn check_is_upcoming(date: time.Date, now: Moment, zone: Zone) {
  if date < today(now, zone) { fail Refusal.past }
  if time.days_between(time.date(now), date) > max_days_ahead { fail Refusal.too_far }
}
