const monday = time.Date { year: 2027, month: 3, day: 1 }

test "a date can be planned for until it's over in every time zone" {
  over_everywhere = monday.start_of_day() + 24h + 12h
  check_is_upcoming(monday, over_everywhere - 1ms)
  expect check_is_upcoming(monday, over_everywhere) fails :past
}

test "a date can be up to 366 days ahead" {
  last_date = time.Date { year: 2028, month: 3, day: 1 }
  check_is_upcoming(last_date, monday.start_of_day())
  expect check_is_upcoming(last_date, monday.start_of_day() - 1ms) fails :too_far
}
