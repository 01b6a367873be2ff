// These tests call the real C function, unless they set its answers.
import ./calendar { DayOfYear }
import ./helpers { Stop, barcode_of, on, pass_for, shifted, world }

fn swept(text: Str, from: Str, to: Str) -> List<Span> {
  wrongly_hidden(barcode.parse(text), world, on(from), on(to))
}

fn ranges(spans: [Span]) -> Text { spans.map(span => "{span.from}..{span.to}").join(" ") }

test "a January flight is wrongly hidden until New Year" {
  mistake = Mistake { old_date: on("2026-01-05"), correction: :current([on("2027-01-05")]) }
  expect swept(barcode_of([("LHRJFK", 5)]), "2026-12-01", "2027-01-31")
    == [Span { from: on("2026-12-01"), to: on("2026-12-31"), mistake }]
}

test "a trip over New Year is wrongly hidden on the day that it begins" {
  trip = barcode_of([("LHRDXB", 365), ("DXBDEL", 1)])
  expect ranges(swept(trip, "2026-12-31", "2026-12-31")) == "2026-12-31..2026-12-31"
}

test "scan dates before a pass can exist don't count" {
  expect ranges(swept(barcode_of([("LHRJFK", 5)], "6360"), "2026-01-01", "2028-12-31"))
    == "2026-12-24..2026-12-31"
}

test "a pass that can't be dated is listed whenever it's hidden, once it exists" {
  spans = swept(barcode_of([("ZZZJFK", 5)], "6360"), "2026-01-01", "2027-01-31")
  expect ranges(spans) == "2026-12-24..2026-12-31 2027-01-08..2027-01-31"
  expect spans.all(span => span.mistake.correction == :undated(:no_offset("ZZZ")))
}

test "a pass that the old function gets right isn't listed" {
  expect swept(barcode_of([("LHRJFK", 170)], "6169"), "2026-01-01", "2028-12-31") == []
}

test "a span ends where the verdict changes" {
  expect ranges(swept(barcode_of([("LHRJFK", 5)]), "2026-01-01", "2026-12-31"))
    == "2026-04-10..2026-10-02 2026-10-03..2026-12-31"
}

test "a span doesn't reach over a day on which the old function shows the pass" {
  flight = on("2026-01-05").start_of_day()
  for is_hidden in [true, true, false, true] {
    OldApp.guess.answer_next(Guess { flight, is_hidden })
  }

  expect ranges(swept(barcode_of([("LHRJFK", 5)]), "2026-12-01", "2026-12-04"))
    == "2026-12-01..2026-12-02 2026-12-04..2026-12-04"
}

type Year = Int where 2026 <= it <= 2029
type CommonDay = DayOfYear where it <= 365

// The old function hides a flight from three days after it. That's wrong once next year's is near.
test "matches a simple model on every day of a year" (year: Year, day: CommonDay) {
  next_years = on("{year + 1}-01-01").day_number() + day - 1
  expected = on("{year}-01-01")
    .through(on("{year}-12-31"))
    .filter(
      scanned => scanned.day_of_year() >= day + 3 and next_years - scanned.day_number() <= 270
    )

  spans = swept(barcode_of([("LHRJFK", day)]), "{year}-01-01", "{year}-12-31")
  expect spans.flat_map(span => span.from.through(span.to)) == expected
}

// Judges each scan date by itself, with no C. The new version's verdict is proved, so it's reused.
fn model(pass: Pass, from: Date, to: Date) -> List<(Date, Mistake)> {
  last_day = pass.flights[pass.flights.size - 1].day
  from.through(to).filter_map(scanned => {
    if scanned.day_of_year() <= last_day + 2 or is_before_issue(pass, scanned) { return none }
    correction = verdict.resolve(pass, world, scanned)
    if correction is :expired(_) { return none }
    (
      scanned,
      Mistake { old_date: try scanned.plus_days(last_day - scanned.day_of_year()), correction },
    )
  })
}

// Looks for the issue date among the days from three days after the scan to the end of next year.
fn is_before_issue(pass: Pass, scanned: Date) -> Bool {
  issued = pass.issued else return false
  [scanned.year, scanned.year + 1].any(year => {
    date = Date.of(year, 1, 1)?.plus_days(issued.day - 1) else return false
    date.year == year and year % 10 == issued.year_digit and time.days_between(scanned, date) > 2
  })
}

fn expect_as_model(pass: Pass, from: Date, to: Date) {
  spans = wrongly_hidden(pass, world, from, to)
  expect spans.flat_map(span => span.from.through(span.to).map(scanned => (scanned, span.mistake)))
    == model(pass, from, to)
  expect spans.all(span => span.from <= span.to)
  for at in 1..spans.size {
    earlier = spans[at - 1]
    expect earlier.mistake != spans[at].mistake or earlier.to.plus_days(1) != spans[at].from
  }
}

test "matches the model around a leap year, for each kind of pass" {
  flights: [(Str, Int)] = each(
    [("LHRJFK", 5)],
    [("LHRJFK", 60)],
    [("LHRJFK", 363)],
    [("LHRJFK", 366)],
    [("LHRDXB", 366), ("DXBDEL", 1)],
    [("LHRDXB", 350), ("DXBLHR", 40)],
    [("LHRDXB", 20), ("DXBLHR", 90), ("LHRJFK", 200)],
    [("AKLHNL", 1), ("HNLLAX", 365)],
    [("LHRZZZ", 366), ("ZZZJFK", 3)],
  )
  issued = each("    ", "7340", "8001", "8366", "7366", "9002")
  expect_as_model(barcode.parse(barcode_of(flights, issued)), on("2027-11-01"), on("2029-03-31"))
}

test "matches the model at the ends of the calendar" {
  pass = barcode.parse(barcode_of([("LHRJFK", each(5, 200, 366))], each("    ", "0003", "9190")))
  expect_as_model(pass, on("0000-01-01"), on("0001-01-31"))
  expect_as_model(pass, on("9998-12-01"), on("9999-12-31"))
}

type Origin = lhr | dxb | akl | hnl | zzz
data Onward { origin: Origin, days_later: DaysLater }
type DaysLater = Int where -2 <= it <= 271
type Connections = List<Onward> where it.size <= 8
type DaysAway = Int where -400 <= it <= 400
type DaysSwept = Int where 0 <= it <= 800

// Random day numbers seldom have a reading, so this begins with dates.
test "matches the model for any trip, issue date and range" (
  year: Year,
  day: DayOfYear,
  connections: Connections,
  issued_after: DaysAway?,
  swept_after: DaysAway,
  days_swept: DaysSwept,
) {
  first = shifted(on("{year}-01-01"), day - 1)
  var date = first, stops: List<Stop> = [Stop { origin: "LHR", date: first }]
  for onward in connections {
    date = shifted(date, onward.days_later)
    stops.push(Stop { origin: onward.origin.name.upper_ascii(), date })
  }

  pass = pass_for(stops, issued_after.map(days => shifted(first, days)))
  from = shifted(first, swept_after)
  expect_as_model(pass, from, shifted(from, days_swept))
}
