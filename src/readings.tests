import ./helpers { on }

// Each flight is a day number and an offset in hours.
fn read(flights: [(DayOfYear, Int)], event: Event, date: Str) -> Text {
  legs = flights.map(((day, hours)) => Leg { day, offset: hours * 60 })
  found = find(legs, Anchor { event, date: on(date) })
  found.map(dates => dates.map(flown => "{flown}").join(" ")).join(" or ")
}

test "New Year falls between the scan and the trip, or within the trip" {
  expect read([(5, 0)], :scan, "2026-12-20") == "2027-01-05"
  expect read([(350, 0)], :scan, "2027-01-08") == "2026-12-16"
  expect read([(365, 0), (1, 4)], :scan, each("2026-12-20", "2027-01-08"))
    == "2026-12-31 2027-01-01"
}

test "day 366 picks the year for the whole trip" {
  expect read([(365, 0), (2, 0)], :scan, "2028-07-01")
    == "2027-12-31 2028-01-02 or 2028-12-30 2029-01-02"
  expect read([(366, 0), (2, 0)], :scan, "2028-07-01") == "2028-12-31 2029-01-02"
  expect read([(366, 0)], :scan, each("2026-12-30", "2100-12-30")) == ""
}

test "the date runs backward only if the offsets allow it" {
  expect read([(1, 13), (365, -10)], :scan, "2026-12-30") == "2027-01-01 2026-12-31"
  expect read([(1, 13), (366, -10)], :scan, "2028-12-30") == "2029-01-01 2028-12-31"
  expect read([(1, 14), (364, -11)], :scan, "2026-12-30") == "2027-01-01 2026-12-30"
  expect read([(1, 13), (364, -11)], :scan, "2026-12-30") == ""
  expect read([(1, 0), (365, 0)], :scan, "2026-12-30") == ""
}

test "flying west over the date line loses the day" {
  expect read([(10, -11), (10, 13)], :scan, "2027-01-08") == ""
  expect read([(10, -11), (11, 13)], :scan, "2027-01-08") == "2027-01-10 2027-01-11"
}

test "a trip can't creep backward, a flight at a time" {
  expect read([(12, 2), (11, 1), (10, 0)], :scan, "2027-01-08") == ""
}

test "270 days is near enough, and 271 isn't" {
  expect read([(271, 0)], :scan, "2027-01-01") == "2026-09-28 or 2027-09-28"
  expect read([(272, 0)], :scan, "2027-01-01") == "2026-09-29"
  expect read([(1, 0)], :scan, "2027-09-28") == "2027-01-01 or 2028-01-01"
  expect read([(1, 0)], :scan, "2027-09-29") == "2028-01-01"
  expect read([(1, 0), (271, 0)], :issue, "2027-01-01") == "2027-01-01 2027-09-28"
  expect read([(1, 0), (272, 0)], :issue, "2027-01-01") == ""
}

test "a pass may be issued during its trip, but not after it" {
  expect read([(360, 0), (6, 0)], :issue, "2027-01-08") == "2026-12-26 2027-01-06"
  expect read([(360, 0), (5, 0)], :issue, "2027-01-08") == ""
}

test "a trip that spans years is found from its end" {
  expect read([(350, 0), (200, 0), (50, 0)], :issue, "2027-02-19")
    .starts_with("2025-12-16 2026-07-19 2027-02-19")
}

test "the ends of the calendar" {
  expect read([(1, 13), (365, -10)], :scan, "0000-01-01") == ""
  expect read([(365, 0)], :scan, "9999-12-31") == "9999-12-31"
  expect read([(1, 0)], :scan, "9999-12-31") == ""
}
