// Helpers that the other tests share.
import time { Date }
import ./airports { Offsets }
import ./barcode { IssueDate, Pass }

// Tests use SYD and ZZZ for airports that have no offset.
pub const world: Offsets =
  Map.of_pairs([("AKL", 780), ("DEL", 330), ("DXB", 240), ("HNL", -600), ("JFK", -300), ("LHR", 0)])

// Writes the file that --airports names.
pub fn airports_file(offsets: Offsets) -> Text {
  rows = offsets.map((airport, offset) => "{airport},{offset_text(offset)}\n")
  "airport,offset\n{rows.join("")}"
}

fn offset_text(minutes: Int) -> Text {
  sign = if minutes < 0 { "-" } else { "+" }
  "{sign}{(minutes.abs() / 60).zero_pad(2)}:{(minutes.abs() % 60).zero_pad(2)}"
}

pub fn on(text: Str) -> Date { Date.read(text) else panic("that's a date") }

pub fn issued_on(date: Date) -> IssueDate {
  IssueDate { year_digit: date.year % 10, day: date.day_of_year() }
}

// Writes a barcode. A flight is its two airports and its day, as in ("LHRJFK", 5).
pub fn barcode_of(flights: [(Str, Int)], issued: Str? = none) -> Text {
  var text = "M{flights.size}DOE/JANE            E"
  for index, (route, day) in flights {
    text.add("ABC123 {route}XY 0123 {day.zero_pad(3)}Y012A0034 1")
    text.add(if index == 0 and issued is some(field) { "0B>6070WW{field}" } else { "00" })
  }

  text
}

pub fn barcode_for(pass: Pass) -> Text {
  routes = pass.flights.map(flight => "{flight.origin}{flight.destination}")
  flights = List.filled_by(routes.size, at => (routes[at][..], Int(pass.flights[at].day)))
  issued = pass.issued else return barcode_of(flights)
  barcode_of(flights, "{issued.year_digit}{issued.day.zero_pad(3)}")
}
