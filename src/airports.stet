// Reads the table of airports' time offsets.
import csv
import ./barcode { Airport }

// Minutes ahead of UTC. The world's clocks run from -12:00 to +14:00.
pub type Offset = Int where -12 * 60 <= it <= 14 * 60

pub type Offsets = Map<Airport, Offset>

data Row { airport: Airport, offset: Text }
Row is csv.Csv

pub type Problem = bad_offset(Airport) | repeated(Airport)

pub Problem is Shown {
  fn text(self) -> LogLine {
    match self {
      :bad_offset(airport) =>
        "the offset for {airport} must be written like +05:30, from -12:00 to +14:00"
      :repeated(airport) => "{airport} is listed twice"
    }
  }
}

// Reads CSV that has the columns airport and offset. Any others are ignored.
pub fn parse(text: Str) -> Offsets {
  var offsets: Offsets = Map()
  for row in read_rows(text) {
    if offsets.has(row.airport) { fail Problem.repeated(row.airport) }
    offsets[row.airport] = parse_offset(row.offset) else fail Problem.bad_offset(row.airport)
  }

  offsets
}

fn read_rows(text: Str) -> List<Row> {
  csv.decode<Row>(text, ',', csv.RecordOptions { trim_cells: true }) catch csv.RecordError(e) {
    // The hint quotes the file, which may be the passes by mistake, and so hold names.
    fail csv.RecordError { ..e, hint: "" }
  }
}

fn parse_offset(field: [u8]) -> Offset? {
  if field is not ['+' | '-', _, _, ':', _, _] { return none }
  hours = Int(try field[1..3].parse_digits(10))
  minutes = Int(try field[4..].parse_digits(10))
  if minutes >= 60 { return none }
  sign = if field[0] == '-' { -1 } else { 1 }
  Offset.of(sign * (hours * 60 + minutes))
}
