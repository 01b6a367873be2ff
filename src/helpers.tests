// Helpers that the other tests share.
import time { Date }
import ./airports { Offsets }
import ./barcode { Airport, Flight, IssueDate, Pass }

// Tests use SYD and ZZZ for airports that have no offset.
pub const world: Offsets =
  Map.of_pairs([("AKL", 780), ("DEL", 330), ("DXB", 240), ("HNL", -600), ("JFK", -300), ("LHR", 0)])

// Writes the file that --airports names.
pub fn airports_file(offsets: Offsets) -> Text {
  rows = offsets.map((airport, offset) => "{airport},{offset_text(offset)}\n")
  "airport,offset\n{rows.join("")}"
}

fn offset_text(minutes: Int) -> Text {
  sign = if minutes < 0 { "-" } else { "+" }
  "{sign}{(minutes.abs() / 60).zero_pad(2)}:{(minutes.abs() % 60).zero_pad(2)}"
}

pub fn on(text: Str) -> Date { Date.read(text) else panic("that's a date") }

pub fn shifted(date: Date, days: Int) -> Date {
  date.plus_days(days) else panic("it's within the calendar")
}

// A flight's origin, and its date there.
pub data Stop { origin: Airport, date: Date }

// Drops a trip's years, as an airline does. The flights go to AAA, BBB and so on, which tells them
// apart.
pub fn pass_for(stops: [Stop], issued: Date?) -> Pass {
  flights = List.filled_by(stops.size, at => Flight {
    origin: stops[at].origin,
    destination: nth_airport(at),
    day: stops[at].date.day_of_year(),
  })

  Pass {
    flights,
    issued: issued.map(date => IssueDate { year_digit: date.year % 10, day: date.day_of_year() }),
  }
}

pub fn nth_airport(at: Int) -> Airport { "ABCDEFGHI"[at..at + 1].repeat(3) }

// A barcode whose flights are each two airports and a day, as in ("LHRJFK", 5).
pub fn barcode_of(routes: [(Str, Int)], issued: Str? = none) -> Text {
  flights =
    routes.map(((route, day)) => Flight { origin: route[..3], destination: route[3..], day })
  with_issue_field(flights, issued)
}

pub fn barcode_for(pass: Pass) -> Text {
  issued = pass.issued else return with_issue_field(pass.flights, none)
  with_issue_field(pass.flights, issue_field(issued))
}

pub fn issue_field(issued: IssueDate) -> Text { "{issued.year_digit}{issued.day.zero_pad(3)}" }

// The shortest first section that holds an issue date's four characters.
pub fn issue_section(field: Str) -> List<u8> { concat([">6070WW", field]) }

fn with_issue_field(flights: [Flight], issued: Str?) -> Text {
  var sections = List.filled(flights.size, List<u8>())
  if issued is some(field) { sections[0] = issue_section(field) }
  with_sections(flights, sections).into_text() else panic("it's all text")
}

// Writes a barcode with the given extra section for each flight.
pub fn with_sections(flights: [Flight], sections: [List<u8>]) -> List<u8> {
  var text = concat(["M{flights.size}DOE/JANE            E"])
  for index, flight in flights {
    text.extend("ABC123 {flight.origin}{flight.destination}XY 0123 {flight.day.zero_pad(3)}")
    text.extend("Y012A0034 1{sections[index].size.hex(2).upper_ascii()}")
    text.extend(sections[index])
  }

  text
}
