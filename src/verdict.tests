import ./helpers { Stop, barcode_of, nth_airport, on, pass_for, world }

fn judge(day: Int, scanned: Str, issued: Str? = none) -> Verdict {
  resolve(barcode.parse(barcode_of([("LHRJFK", day)], issued)), world, on(scanned))
}

test "a pass is kept for two days after its flight, even over New Year" {
  expect judge(365, each("2026-12-01", "2027-01-02")) == :current([on("2026-12-31")])
  expect judge(365, "2027-01-03") == :expired([on("2026-12-31")])
  expect not judge(365, "2027-01-03").is_visible()
}

test "a pass with two readings is uncertain, and visible" {
  expect judge(180, "2027-01-08") == :uncertain([[on("2026-06-29")], [on("2027-06-29")]])
  expect judge(180, "2027-01-08").is_visible()
}

test "an issue date settles the year" {
  expect judge(180, "2027-01-08", "7007") == :current([on("2027-06-29")])
  expect judge(180, "2027-01-08", "6179") == :expired([on("2026-06-29")])
  expect judge(9, "2027-01-08", "9008") == :expired([on("2019-01-09")])
  expect judge(2, "2030-01-01", "9364") == :current([on("2030-01-02")])
}

test "a pass may be issued where it's already next year" {
  expect judge(1, "2029-12-30", "0001") == :current([on("2030-01-01")])
}

test "a pass that can't be dated says why, and is visible" {
  expect judge(5, "2026-12-20", "7004") == :undated(:issued_after_scan)
  expect judge(5, "2027-01-02", "6366") == :undated(:no_such_issue_date)
  expect judge(366, "2027-01-02") == :undated(:no_plausible_dates)
  expect judge(366, "2027-01-02").is_visible()
  pass = barcode.parse(barcode_of([("LHRSYD", 5), ("SYDHNL", 5)]))
  expect resolve(pass, world, on("2027-02-01")) == :undated(:no_offset("SYD"))
}

test "a fault in the issue date is given before a missing offset" {
  expect resolve(barcode.parse(barcode_of([("ZZZJFK", 5)], "7004")), world, on("2027-01-01"))
    == :undated(:issued_after_scan)
  expect resolve(barcode.parse(barcode_of([("ZZZJFK", 5)], "6366")), world, on("2027-01-01"))
    == :undated(:no_such_issue_date)
}

type Wait = Int where 1 <= it <= 3 * 1440
data Hop { offset: airports.Offset, minutes_later: Wait }
type Trip = List<Hop> where 1 <= it.size <= 9
type NewYear = Int where 2020 <= it <= 2110
type HoursEarly = Int where 0 <= it <= 366 * 24

fn local_date(moment: Moment, offset: airports.Offset) -> Date { time.date(moment + 1m * offset) }

data RealTrip { pass: Pass, offsets: Offsets, true_dates: Reading, departures: List<Moment> }

// This starts from real instants, and drops their years as an airline does. Each flight is its
// origin's offset, and how long it leaves after the one before, or after the pass is issued.
fn fly(
  issued_at: Moment,
  issuer: airports.Offset?,
  hops: [(airports.Offset, Duration)],
) -> RealTrip {
  var departure = issued_at, departures = List<Moment>()
  var stops = List<Stop>(), offsets: Offsets = Map()
  for index, (offset, wait) in hops {
    origin = nth_airport(index)
    offsets[origin] = offset
    departure += wait
    departures.push(departure)
    stops.push(Stop { origin, date: local_date(departure, offset) })
  }

  pass = pass_for(stops, issuer.map(offset => local_date(issued_at, offset)))
  RealTrip { pass, offsets, true_dates: stops.map(stop => stop.date), departures }
}

fn RealTrip.last_departure(self) -> Moment { @departures[@departures.size - 1] }

fn RealTrip.scan(self, moment: Moment, phone: airports.Offset) -> Verdict {
  resolve(@pass, @offsets, local_date(moment, phone))
}

test "a real trip gets its true dates, from check-in until its last flight lands" (
  year: NewYear,
  hours_early: HoursEarly,
  trip: Trip,
  issuer: airports.Offset?,
  phone: airports.Offset,
) {
  check_in = on("{year}-01-01").start_of_day() - 1h * hours_early
  real = fly(check_in, issuer, trip.map(hop => (hop.offset, 1m * hop.minutes_later)))
  for scan in [check_in, real.last_departure(), real.last_departure() + 22h] {
    expect real.scan(scan, phone) == :current(real.true_dates)
  }
}

test "a January trip that's saved weeks early, with a return weeks later, is current throughout" {
  saved = on("{each(2026, 2027, 2028, 2099)}-{each("11-25", "12-10", "12-31")}").start_of_day()
  hops: [(airports.Offset, Duration)] = [
    (780, 24h * 42),
    (-600, 10h),
    (-480, 24h * each(7, 21, 49)),
  ]
  real = fly(saved, each(none, 780), hops)
  for day in time.date(saved).through(time.date(real.last_departure())) {
    expect real.scan(day.start_of_day(), 0) == :current(real.true_dates)
  }
}

// The dates can differ by two more days than the instants do, which makes 270.
type Days = Int where 0 <= it < 268
type Minutes = Int where 0 <= it <= 1440
data Stay { offset: airports.Offset, days: Days, minutes: Minutes }
type LongTrip = List<Stay> where 1 <= it.size <= 9

test "a real trip with months before each flight is visible, and offered its true dates" (
  year: NewYear,
  hours_early: HoursEarly,
  trip: LongTrip,
  issuer: airports.Offset?,
  phone: airports.Offset,
) {
  saved = on("{year}-01-01").start_of_day() - 1h * hours_early
  real = fly(saved, issuer, trip.map(stay => (stay.offset, 24h * stay.days + 1m * stay.minutes)))

  // A trip that ends this soon can't be taken for last year's.
  is_certain = real.last_departure() - saved <= 24h * if issuer is none { 92 } else { 360 }
  for scan in [saved, real.last_departure() + 22h] + real.departures {
    judged = real.scan(scan, phone)
    expect judged == :current(real.true_dates)
      or not is_certain and judged is :uncertain(found) and found.has(real.true_dates)
  }
}

// README.md has these as limits.
test "a trip that's further apart than 270 days can be hidden too soon" {
  saved = on("2027-01-01").start_of_day()
  early = fly(saved, none, [(0, 24h * 271)])
  expect early.scan(saved, 0) == :expired([on("2026-09-29")])

  year_away = fly(saved, 0, [(0, 24h), (-300, 24h * 365 + 12h)])
  expect year_away.scan(year_away.last_departure(), 0)
    == :expired([on("2027-01-02"), on("2027-01-02")])
}
