import tzdata

const monday = time.Date { year: 2027, month: 3, day: 1 }

fn zone_named(name: Str) -> Zone { tzdata.load(name) else panic("expected a zone's name") }

test "a date can be planned for until it's over at the school" {
  (name, hours_behind) = each(("Etc/GMT+12", 12), ("America/Chicago", 6), ("Pacific/Auckland", -13))
  (zone, midnight) = (zone_named(name), monday.start_of_day() + 24h + 1h * hours_behind)
  check_is_upcoming(monday, midnight - 1ms, zone)
  expect check_is_upcoming(monday, midnight, zone) fails :past
}

test "a date can be up to 366 days ahead of the school's" {
  (name, hours_behind) = each(("Etc/GMT+12", 12), ("America/Chicago", 6), ("Pacific/Auckland", -13))
  (zone, midnight) = (zone_named(name), monday.start_of_day() + 1h * hours_behind)
  last_date = time.Date { year: 2028, month: 3, day: 1 }
  check_is_upcoming(last_date, midnight, zone)
  expect check_is_upcoming(last_date, midnight - 1ms, zone) fails :too_far
}

test "a time goes by the school's clock, and is the later moment if it's repeated or skipped" {
  for (name, date, hour, minute, expected) in [
    ("America/Chicago", "2027-03-01", 15, 0, "2027-03-01T21:00:00Z"),
    ("America/Chicago", "2027-06-01", 15, 0, "2027-06-01T20:00:00Z"),
    ("America/Chicago", "2027-11-07", 1, 30, "2027-11-07T07:30:00Z"),  // This comes twice.
    ("America/Chicago", "2027-03-14", 2, 30, "2027-03-14T08:30:00Z"),  // This is skipped.
    ("Asia/Kathmandu", "2027-03-01", 0, 1, "2027-02-28T18:16:00Z"),
    ("Etc/GMT+12", "2027-03-01", 23, 59, "2027-03-02T11:59:00Z"),
  ] {
    shift = Shift {
      date: time.Date.parse(date) else panic("expected a date"),
      start: 0,
      end: hour * 60 + minute,
    }

    expect end_of(shift, zone_named(name)) == time.parse(expected)
    expect time_of(Cutoff { date: shift.date, minute: shift.end }, zone_named(name))
      == time.parse(expected)

    // Nothing can start in a day's last minute.
    if shift.end < 23 * 60 + 59 {
      next = Shift { date: shift.date, start: shift.end, end: shift.end + 1 }
      expect start_of(next, zone_named(name)) == time.parse(expected)
    }
  }
}
