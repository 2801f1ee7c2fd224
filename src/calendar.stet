// The school's calendar and clock, which go by its time zone.
import time
import zone { LocalTime, Zone }
import ./refusal { Refusal }
import ./shifts { Cutoff, Minute, Shift }

const max_days_ahead = 366

pub fn today(now: Moment, zone: Zone) -> time.Date { zone.to_local(now).date }

// The rules and the code both call these, so a mistake here would get past the rules' proofs.

pub fn start_of(shift: Shift, zone: Zone) -> Moment {
  claim is_last_to_show(result, shift.date, shift.start, zone)

  moment_of(shift.date, shift.start, zone)
}

// Returns the moment from which a shift is over.
pub fn end_of(shift: Shift, zone: Zone) -> Moment {
  claim is_last_to_show(result, shift.date, shift.end, zone)

  moment_of(shift.date, shift.end, zone)
}

pub fn time_of(cutoff: Cutoff, zone: Zone) -> Moment {
  claim is_last_to_show(result, cutoff.date, cutoff.minute, zone)

  moment_of(cutoff.date, cutoff.minute, zone)
}

// If a change of the clocks repeats or skips this time, it's the later of the two moments that it
// could mean.
fn moment_of(date: time.Date, minute: Minute, zone: Zone) -> Moment {
  claim is_last_to_show(result, date, minute, zone)

  clock = time.TimeOfDay { hour: minute / 60, minute: minute % 60, second: 0, ms: 0 }
  match zone.to_moment(LocalTime { date, time: clock }) {
    :unique(later) | :ambiguous(_, later) | :skipped(_, later) => later
  }
}

// Whether this is the last moment at which the zone's clocks show a date and time, if they ever do.
spec fn is_last_to_show(last: Moment, date: time.Date, minute: Minute, zone: Zone) -> Bool {
  every moment: Moment {
    if 0 < date.year < 9999 and shows(zone, moment, date, minute) {
      shows(zone, last, date, minute) and moment <= last
    }
  }
}

spec fn shows(zone: Zone, moment: Moment, date: time.Date, minute: Minute) -> Bool {
  moment.micros() + 1_000_000 * zone.offset_at(moment).seconds
    == date.start_of_day().micros() + 60_000_000 * minute
}

pub fn check_is_upcoming(date: time.Date, now: Moment, zone: Zone) {
  if date < today(now, zone) { fail Refusal.past }
  check_is_near(date, now, zone)
}

pub fn check_is_near(date: time.Date, now: Moment, zone: Zone) {
  if time.days_between(today(now, zone), date) > max_days_ahead { fail Refusal.too_far }
}
