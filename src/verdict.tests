import ./samples { barcode_of, issued_on, on }

const world: Offsets = Map.of_pairs([("LHR", 0), ("AKL", 780), ("HNL", -600)])

fn judge(day: Int, scanned: Str, issued: Str? = none) -> Verdict {
  resolve(barcode.parse(barcode_of([("LHRJFK", day)], issued)), world, on(scanned))
}

test "a pass is kept for two days after its flight, even over New Year" {
  expect judge(365, each("2026-12-01", "2027-01-02")) == :current([on("2026-12-31")])
  expect judge(365, "2027-01-03") == :expired([on("2026-12-31")])
  expect not judge(365, "2027-01-03").is_visible()
}

test "a pass with two readings is uncertain, and visible" {
  expect judge(180, "2027-01-08") == :uncertain([[on("2026-06-29")], [on("2027-06-29")]])
  expect judge(180, "2027-01-08").is_visible()
}

test "an issue date settles the year" {
  expect judge(180, "2027-01-08", "7007") == :current([on("2027-06-29")])
  expect judge(180, "2027-01-08", "6179") == :expired([on("2026-06-29")])
  expect judge(9, "2027-01-08", "9008") == :expired([on("2019-01-09")])
  expect judge(2, "2030-01-01", "9364") == :current([on("2030-01-02")])
}

test "a pass may be issued where it's already next year" {
  expect judge(1, "2029-12-30", "0001") == :current([on("2030-01-01")])
}

test "a pass that can't be dated says why, and is visible" {
  expect judge(5, "2026-12-20", "7004") == :undated(:issued_after_scan)
  expect judge(5, "2027-01-02", "6366") == :undated(:no_such_issue_date)
  expect judge(366, "2027-01-02") == :undated(:no_plausible_dates)
  expect judge(366, "2027-01-02").is_visible()
  pass = barcode.parse(barcode_of([("LHRJFK", 5), ("JFKHNL", 5)]))
  expect resolve(pass, world, on("2027-02-01")) == :undated(:no_offset("JFK"))
}

test "a fault in the issue date is given before a missing offset" {
  expect resolve(barcode.parse(barcode_of([("ZZZJFK", 5)], "7004")), world, on("2027-01-01"))
    == :undated(:issued_after_scan)
  expect resolve(barcode.parse(barcode_of([("ZZZJFK", 5)], "6366")), world, on("2027-01-01"))
    == :undated(:no_such_issue_date)
}

type Wait = Int where 1 <= it <= 3 * 1440
data Hop { offset: airports.Offset, minutes_later: Wait }
type Trip = List<Hop> where 1 <= it.size <= 9
type NewYear = Int where 2020 <= it <= 2110
type HoursEarly = Int where 0 <= it <= 366 * 24

fn local_date(moment: Moment, offset: airports.Offset) -> Date { time.date(moment + 1m * offset) }

// This starts from real instants, drops their years as an airline does, and expects them back.
test "a real trip gets its true dates, from check-in until its last flight lands" (
  year: NewYear,
  hours_early: HoursEarly,
  trip: Trip,
  issuer: airports.Offset?,
  phone: airports.Offset,
) {
  check_in = on("{year}-01-01").start_of_day() - 1h * hours_early
  var departure = check_in, flights = List<Flight>(), true_dates = List<Date>()
  var offsets: Offsets = Map()
  for index, hop in trip {
    origin: Airport = "ABCDEFGHI"[index..index + 1].repeat(3)
    offsets[origin] = hop.offset
    departure += 1m * hop.minutes_later
    date = local_date(departure, hop.offset)
    true_dates.push(date)
    flights.push(Flight { origin, destination: "ZZZ", day: date.day_of_year() })
  }

  issued = issuer.map(offset => issued_on(local_date(check_in, offset)))

  for scan in [check_in, departure, departure + 22h] {
    expect resolve(Pass { flights, issued }, offsets, local_date(scan, phone))
      == :current(true_dates)
  }
}
