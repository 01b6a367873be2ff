// These tests call the real C function, and pin down its mistakes as well as its successes.
import time
import ./samples { on }

fn guess(day: u16, scanned: Str) -> (Text, Bool) {
  answer = OldApp.guess(day, on(scanned).start_of_day())
  ("{time.date(answer.flight)}", answer.is_hidden)
}

test "a pass is kept for two days after its flight" {
  expect guess(100, "2027-04-01") == ("2027-04-10", false)
  expect guess(100, "2027-04-12") == ("2027-04-10", false)
  expect guess(100, "2027-04-13") == ("2027-04-10", true)
}

test "a January flight that's saved in December looks expired" {
  expect guess(5, "2026-12-20") == ("2026-01-05", true)
}

test "a December flight comes back in January" {
  expect guess(350, "2027-01-08") == ("2027-12-16", false)
}

test "day 366 spills out of a year that lacks it" {
  expect guess(366, "2028-12-30") == ("2028-12-31", false)
  expect guess(366, "2029-01-01") == ("2030-01-01", false)
}
