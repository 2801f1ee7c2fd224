// The school's calendar and clock, which go by its time zone.
import time
import zone { LocalTime, Zone }
import ./refusal { Refusal }
import ./shifts { Shift }

const max_days_ahead = 366

pub fn today(now: Moment, zone: Zone) -> time.Date { zone.to_local(now).date }

// Returns the moment from which a shift is over. If a change of the clocks repeats or skips its end
// time, that's the later of the two moments that it could mean.
pub fn end_of(shift: Shift, zone: Zone) -> Moment {
  // The rules and the code both call this, so a mistake here would get past the rules' proofs.
  claim every moment: Moment {
    if 0 < shift.date.year < 9999 and shows_end(zone, moment, shift) {
      shows_end(zone, result, shift) and moment <= result
    }
  }

  clock = time.TimeOfDay { hour: shift.end / 60, minute: shift.end % 60, second: 0, ms: 0 }
  match zone.to_moment(LocalTime { date: shift.date, time: clock }) {
    :unique(end) | :ambiguous(_, end) | :skipped(_, end) => end
  }
}

// Whether the zone's clocks show a shift's date and end time at this moment.
spec fn shows_end(zone: Zone, moment: Moment, shift: Shift) -> Bool {
  moment.micros() + 1_000_000 * zone.offset_at(moment).seconds
    == shift.date.start_of_day().micros() + 60_000_000 * shift.end
}

pub fn check_is_upcoming(date: time.Date, now: Moment, zone: Zone) {
  if date < today(now, zone) { fail Refusal.past }
  check_is_near(date, now, zone)
}

pub fn check_is_near(date: time.Date, now: Moment, zone: Zone) {
  if time.days_between(today(now, zone), date) > max_days_ahead { fail Refusal.too_far }
}
