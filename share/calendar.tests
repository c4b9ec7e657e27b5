import time

test "every day of two ordinary years has the date that std's calendar gives it" {
  new_year = time.Date.of(2025, 1, 1) else never
  for day in 0..2 * days_in_year {
    (expected, date) = (new_year.plus_days(day) else never, date_on(day))
    expect (Int(date.month) + 1, date.day) == (Int(expected.month), Int(expected.day))
  }
}

expect label(0) == "Jan 1" and label(133) == "May 14" and label(-1) == "Dec 31"
