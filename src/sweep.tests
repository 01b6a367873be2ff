// These tests call the real C function.
import ./calendar { DayOfYear }
import ./samples { barcode_of, on }

const world: Offsets = Map.of_pairs([("LHR", 0), ("DXB", 240)])

fn swept(text: Str, from: Str, to: Str) -> List<Span> {
  wrongly_hidden(barcode.parse(text), world, on(from), on(to))
}

fn ranges(spans: [Span]) -> Text { spans.map(span => "{span.from}..{span.to}").join(" ") }

test "a January flight is wrongly hidden until New Year" {
  mistake = Mistake { old_date: on("2026-01-05"), correction: :current([on("2027-01-05")]) }
  expect swept(barcode_of([("LHRJFK", 5)]), "2026-12-01", "2027-01-31")
    == [Span { from: on("2026-12-01"), to: on("2026-12-31"), mistake }]
}

test "a trip over New Year is wrongly hidden on the day that it begins" {
  trip = barcode_of([("LHRDXB", 365), ("DXBDEL", 1)])
  expect ranges(swept(trip, "2026-12-31", "2026-12-31")) == "2026-12-31..2026-12-31"
}

test "scan dates before a pass can exist don't count" {
  expect ranges(swept(barcode_of([("LHRJFK", 5)], "6360"), "2026-01-01", "2028-12-31"))
    == "2026-12-24..2026-12-31"
}

test "a pass that can't be dated is listed whenever it's hidden, once it exists" {
  spans = swept(barcode_of([("ZZZJFK", 5)], "6360"), "2026-01-01", "2027-01-31")
  expect ranges(spans) == "2026-12-24..2026-12-31 2027-01-08..2027-01-31"
  expect spans.all(span => span.mistake.correction == :undated(:no_offset("ZZZ")))
}

test "a pass that the old function gets right isn't listed" {
  expect swept(barcode_of([("LHRJFK", 170)], "6169"), "2026-01-01", "2028-12-31") == []
}

test "a span ends where the verdict changes" {
  expect ranges(swept(barcode_of([("LHRJFK", 5)]), "2026-01-01", "2026-12-31"))
    == "2026-04-10..2026-10-02 2026-10-03..2026-12-31"
}

type Year = Int where 2026 <= it <= 2029
type CommonDay = DayOfYear where it <= 365

// The old function hides a flight from three days after it. That's wrong once next year's is near.
test "matches a simple model on every day of a year" (year: Year, day: CommonDay) {
  next_years = on("{year + 1}-01-01").day_number() + day - 1
  expected = on("{year}-01-01")
    .through(on("{year}-12-31"))
    .filter(
      scanned => scanned.day_of_year() >= day + 3 and next_years - scanned.day_number() <= 270
    )

  spans = swept(barcode_of([("LHRJFK", day)]), "{year}-01-01", "{year}-12-31")
  expect spans.flat_map(span => span.from.through(span.to)) == expected
}
