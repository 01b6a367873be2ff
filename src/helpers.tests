// Helpers that the other tests share.
import time { Date }
import ./barcode { IssueDate, Pass }

pub fn on(text: Str) -> Date { Date.read(text) else panic("that's a date") }

pub fn issued_on(date: Date) -> IssueDate {
  IssueDate { year_digit: date.year % 10, day: date.day_of_year() }
}

// Writes a barcode. A flight is its two airports and its day, as in ("LHRJFK", 5).
pub fn barcode_of(flights: [(Str, Int)], issued: Str? = none) -> Text {
  var text = "M{flights.size}DOE/JANE            E"
  for index, (route, day) in flights {
    text.add("ABC123 {route}XY 0123 {day.zero_pad(3)}Y012A0034 1")
    text.add(if index == 0 and issued is some(field) { "0B>6070WW{field}" } else { "00" })
  }

  text
}

pub fn barcode_for(pass: Pass) -> Text {
  routes = pass.flights.map(flight => "{flight.origin}{flight.destination}")
  flights = List.filled_by(routes.size, at => (routes[at][..], Int(pass.flights[at].day)))
  issued = pass.issued else return barcode_of(flights)
  barcode_of(flights, "{issued.year_digit}{issued.day.zero_pad(3)}")
}

pub fn offset_text(minutes: Int) -> Text {
  "{if minutes < 0 { "-" } else { "+" }}{(minutes.abs() / 60).zero_pad(2)}:{(minutes.abs() % 60).zero_pad(2)}"
}
