// Where a barcode's name and flights lie, and what counts as a second barcode. The claims judge
// barcode.stet by these definitions, which share none of its code or constants.
import ./barcode { Flight }

pub spec fn flight_count(text: [u8]) -> Int { text.slice(1, 2)?.parse_digits(10) else 0 }

// Where the sizes of the sections before it put a flight. Each flight has 37 bytes before its
// section, and the last two are the size.
pub spec fn flight_start(text: [u8], after_name: Int, index: Int) -> Int {
  claim result > after_name

  if index <= 0 { return after_name + 1 }
  before = flight_start(text, after_name, index - 1)
  before + 37 + (text.slice(before + 35, before + 37)?.parse_digits(16) else 0)
}

pub spec fn has_route_and_day(flight: [u8]) -> Bool {
  flight.size >= 35
    and every at in 7..13 { flight[at] is 'A'..='Z' }
    and flight[21..24].parse_digits(10) is some(day)
    and 1 <= day <= 366
}

pub spec fn is_flight(text: [u8], start: Int) -> Bool {
  0 <= start <= text.size - 37
    and has_route_and_day(text[start..])
    and text[start + 35..start + 37].parse_digits(16) is not none
}

// It begins with a barcode whose flights can all be read, if its name ends there.
pub spec fn has_flights_after(text: [u8], after_name: Int) -> Bool {
  flight_count(text) > 0 and text[0] == 'M' and every index in 0..flight_count(text) {
    is_flight(text, flight_start(text, after_name, index))
  }
}

// Where a name's first characters end, if they're valid UTF-8.
pub spec fn characters_end(text: [u8], count: Int) -> Int? {
  claim if result is some(end) { end >= 2 + count and end >= 2 }

  if count <= 0 { return 2 }
  at = try characters_end(text, count - 1)
  if at < text.size and utf8_whole(text, at) { at + utf8_width(text[at]) } else { none }
}

// A name is 20 characters if the flights can be read that way, and otherwise 20 bytes.
pub spec fn name_end(text: [u8]) -> Int {
  if characters_end(text, 20) is some(end) and has_flights_after(text, end) { end } else { 22 }
}

pub spec fn has_flights(text: [u8]) -> Bool { has_flights_after(text, name_end(text)) }

// These are all the barcode's flights, if its name ends there.
pub spec fn are_flights_after(flights: [Flight], text: [u8], after_name: Int) -> Bool {
  flights.size == flight_count(text) and are_first_flights(flights, text, after_name)
}

pub spec fn are_first_flights(flights: [Flight], text: [u8], after_name: Int) -> Bool {
  every index, flight in flights {
    start = flight_start(text, after_name, index)
    0 <= start <= text.size and begins_with_flight(text[start..], flight)
  }
}

pub spec fn begins_with_flight(text: [u8], flight: Flight) -> Bool {
  text.size >= 24
    and flight.origin.bytes == text[7..10]
    and flight.destination.bytes == text[10..13]
    and text[21..24].parse_digits(10) == Int(flight.day)
}

pub spec fn has_slash_in_name(text: [u8]) -> Bool {
  text.slice(2, name_end(text)) is some(name) and name.has('/')
}

// A readable barcode begins here, and makes the line count as damaged.
pub spec fn counts_as_second(line: [u8], start: Int) -> Bool {
  0 <= start <= line.size
    and has_flights(line[start..])
    and (start >= flight_start(line, name_end(line), flight_count(line) - 1)
      or has_slash_in_name(line[start..])
      or has_flights(line[..start]))
}

pub proof fn ascii_characters_are_bytes(text: [u8], count: Int) {
  require 0 <= count <= 20
  claim if text.first_items(22).is_ascii() and characters_end(text, count) is some(end) {
    end == 2 + count
  }

  if count > 0 { ascii_characters_are_bytes(text, count - 1) }
}

// So a reader may give up at a bad flight, or at a section that leaves no room for the next one.
pub proof fn flight_and_next_are_readable(text: [u8], after_name: Int, index: Int) {
  require 0 <= index < flight_count(text)
  claim if has_flights_after(text, after_name) {
    is_flight(text, flight_start(text, after_name, index))
      and if index + 1 < flight_count(text) {
        is_flight(text, flight_start(text, after_name, index + 1))
      }
  }
}
