import tzdata

const monday = time.Date { year: 2027, month: 3, day: 1 }

fn zone_named(name: Str) -> Zone { tzdata.load(name) else panic("expected a zone's name") }

test "a date can be planned for until it's over at the school" {
  (name, hours_behind) = each(("Etc/GMT+12", 12), ("America/Chicago", 6), ("Pacific/Auckland", -13))
  (zone, midnight) = (zone_named(name), monday.start_of_day() + 24h + 1h * hours_behind)
  check_is_upcoming(monday, midnight - 1ms, zone)
  expect check_is_upcoming(monday, midnight, zone) fails :past
}

test "a date can be up to 366 days ahead" {
  (last_date, zone) = (time.Date { year: 2028, month: 3, day: 1 }, zone_named("Etc/GMT+12"))
  check_is_upcoming(last_date, monday.start_of_day(), zone)
  expect check_is_upcoming(last_date, monday.start_of_day() - 1ms, zone) fails :too_far
}
