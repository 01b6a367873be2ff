import ./barcode { Airport }
import ./helpers { on, world }

// Each reading is its dates, with spaces between.
fn choose(origins: [Airport], found: [Str], today: Str, offsets: Offsets) -> NextFlight? {
  // Only the origins matter.
  flights = origins.map(origin => Flight { origin, destination: "ZZZ", day: 1 })
  find(flights, found.map(dates => dates.words().map(on)), offsets, on(today))
}

// The next flight's position and date.
fn next(origins: [Airport], found: [Str], today: Str, offsets: Offsets = world) -> Text {
  choose(origins, found, today, offsets).map(flight => "{flight.at} {flight.dates[0]}") else "none"
}

// The dates of the flights that are named after the next one.
fn later(origins: [Airport], found: [Str], today: Str, offsets: Offsets = world) -> Text {
  chosen = choose(origins, found, today, offsets) else panic("it has a next flight")
  chosen.dates[1..].map(date => "{date}").join(" ")
}

test "a flight is gone once its date has ended at its origin" {
  expect next(["LHR"], ["2026-12-31"], "2026-12-31") == "0 2026-12-31"
  expect next([each("LHR", "AKL")], ["2026-12-31"], "2027-01-01") == "none"
  expect next(["JFK"], ["2026-12-31"], "2027-01-01") == "0 2026-12-31"
  expect next(["JFK"], ["2026-12-31"], "2027-01-02") == "none"
  expect next(["LHR"], ["2026-12-31"], "2027-01-01", Map.of_pairs([("LHR", -1)])) == "0 2026-12-31"
}

test "a flight is gone once a later one is" {
  expect next(["JFK", "LHR"], ["2026-12-31 2026-12-31"], "2027-01-01") == "none"
  expect next(["JFK", "LHR", "LHR"], ["2026-12-31 2026-12-31 2027-01-05"], "2027-01-01")
    == "2 2027-01-05"
}

test "over the date line, the next flight needn't have the earliest date" {
  expect next(["AKL", "HNL"], ["2027-01-01 2026-12-31"], "2027-01-01") == "0 2027-01-01"
}

test "the earliest of the readings' next flights is taken" {
  found = ["2025-09-01 2026-05-01", "2026-09-01 2027-05-01", "2027-09-01 2028-04-30"]
  expect next(["LHR", "JFK"], found, "2027-03-01") == "1 2027-05-01"
  expect next(["LHR", "JFK"], found, "2027-06-01") == "0 2027-09-01"
  expect next(["LHR", "JFK"], found, "2028-06-01") == "none"
}

test "on a tie, the flight that comes first in the barcode is taken" {
  found = ["2026-03-01 2026-09-01 2027-03-01", "2027-03-01 2027-09-01 2028-02-29"]
  expect next(["LHR", "JFK", "AKL"], found, "2027-02-01") == "0 2027-03-01"
}

test "a later flight is due if its date begins at its origin before today ends in UTC" {
  found = ["2027-03-10 2027-03-11"]
  expect later(["LHR", "LHR"], found, "2027-03-10") == ""
  expect later(["LHR", "LHR"], found, "2027-03-10", Map.of_pairs([("LHR", 1)])) == "2027-03-11"
}

test "a flight isn't due while an earlier one isn't" {
  found = ["2027-03-10 2027-03-11 2027-03-11"]
  expect later(["LHR", "LHR", "AKL"], found, "2027-03-10") == ""
  expect later(["JFK", "LHR", "AKL"], found, "2027-03-11") == "2027-03-11 2027-03-11"
}

test "the later flights come from the next flight's own reading" {
  found = [
    "2026-03-01 2026-09-01 2027-03-01 2027-03-01",
    "2027-03-01 2027-09-01 2028-02-29 2028-02-29",
  ]
  expect later(["LHR", "JFK", "LHR", "JFK"], found, "2027-03-01") == ""
  expect later(["LHR", "JFK", "LHR", "JFK"], found, "2028-02-29") == "2028-02-29"
}

test "a pass with no reading has no next flight, and needs no offsets" {
  expect next(["SYD"], [], "2027-01-01") == "none"
}

test "the ends of the calendar" {
  expect next(["HNL"], ["9999-12-31"], each("0000-01-01", "9999-12-31")) == "0 9999-12-31"
  expect next(["AKL"], ["0000-01-01"], "0000-01-01") == "0 0000-01-01"
}
