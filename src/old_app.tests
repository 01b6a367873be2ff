// These tests call the real C function, and pin down its mistakes as well as its successes.
import time
import ./calendar
import ./helpers { on }

fn guess(day: u16, scanned: Str) -> (Text, Bool) {
  answer = OldApp.guess(day, on(scanned).start_of_day())
  ("{time.date(answer.flight)}", answer.is_hidden)
}

test "a pass is kept for two days after its flight" {
  expect guess(100, "2027-04-01") == ("2027-04-10", false)
  expect guess(100, "2027-04-12") == ("2027-04-10", false)
  expect guess(100, "2027-04-13") == ("2027-04-10", true)
}

test "a January flight that's saved in December looks expired" {
  expect guess(5, "2026-12-20") == ("2026-01-05", true)
}

test "a December flight comes back in January" {
  expect guess(350, "2027-01-08") == ("2027-12-16", false)
}

test "day 366 spills out of a year that lacks it" {
  expect guess(366, "2028-12-30") == ("2028-12-31", false)
  expect guess(366, "2029-01-01") == ("2030-01-01", false)
}

// The sweep's proof takes these answers as they come, so only tests say that they're right.
test "it counts from January 1 of the scan's year, on any date" (
  scanned: time.Date,
  day: calendar.DayOfYear,
) {
  answer = OldApp.guess(u16(day), scanned.start_of_day())
  expect answer.flight == scanned.start_of_day() + 24h * (day - scanned.day_of_year())
  expect answer.is_hidden == (scanned.day_of_year() > day + 2)
}
