// Reads the text of a boarding pass barcode, in IATA's format M (Resolution 792). Only what bears
// on dates can be read from outside, so a passenger's name or booking code can't reach the output.
import cursor { Cursor }
import ./calendar { DayOfYear }
import ./barcode_rules {
  are_first_flights, are_flights_after, characters_end, counts_as_second, flight_count,
  flight_start, has_flights, has_flights_after, has_route_and_day, is_flight, name_end,
  begins_with_flight,
}

pub type Airport = Text
  where it.size == 3 and it.bytes.all(letter => letter is 'A'..='Z'),
    "must be three capital letters"

// The day is the one on the calendar at the origin.
pub data Flight { origin: Airport, destination: Airport, day: DayOfYear }

pub type Digit = Int where 0 <= it <= 9

// A barcode gives only the last digit of the year of issue.
pub data IssueDate { year_digit: Digit, day: DayOfYear }

// The flights are in travel order.
pub data Pass { flights: List<Flight>, issued: IssueDate? } where flights.size > 0

pub table Problem | message: LogLine {
  not_a_pass      | "a barcode begins with M and a count of flights from 1 to 9"
  cut_short       | "the barcode is cut short"
  bad_airport     | "an airport isn't three capital letters"
  bad_day         | "a flight's day isn't from 001 to 366"
  bad_size        | "a section's size isn't two hex digits"
  trailing_text   | "what follows the last flight isn't a signature"
  second_barcode  | "the line holds more than one barcode"
}

// The passenger's name follows M and the count of flights.
const name_start = 2
const name_length = 20

// A pass, its passenger's name, where its last flight begins, and the text after that flight.
data Layout { pass: Pass, name: [u8], last_flight_start: Size, rest: [u8] }

pub fn parse(line: [u8]) -> Pass {
  claim never panics
  claim if succeeds {
    has_flights(line) and are_flights_after(result.flights, line, name_end(line))
  }

  claim if has_flights(line) { succeeds or fails :second_barcode | :trailing_text }
  claim (fails :second_barcode)
    == (has_flights(line) and any start in 1..line.size { counts_as_second(line, start) })

  Layout { pass, last_flight_start, rest, .. } = read_layout(line)

  // Any part may be miscounted or cut short, so no size can say where another barcode begins.
  var at = 0
  while line[at + 1..].find('M') is some(skipped) {
    invariant every start in 1..=at { not counts_as_second(line, start) }

    at += 1 + skipped
    if is_second_barcode(line, at, last_flight_start) {
      prove 1 <= at < line.size and counts_as_second(line, at)
      fail Problem.second_barcode
    }
  }

  // A signature begins with ^, or with > in early versions. Anything else could be a lost flight.
  if rest.trim() is not [] | ['^', ..] | ['>', ..] { fail Problem.trailing_text }
  pass
}

// A pass's own text can read as a barcode. A frequent flyer number such as M1234 looks like a
// header, and the pass's later flights then complete it. So a readable barcode counts as a second
// one only if something shows that it isn't part of the first.
fn is_second_barcode(line: [u8], at: Size, last_flight_start: Size) -> Bool {
  require at <= line.size
  proved require last_flight_start == flight_start(line, name_end(line), flight_count(line) - 1)
  claim result == counts_as_second(line, at)

  second = read_layout(line[at..]) catch _ { return false }
  has_no_flight_to_borrow = at >= last_flight_start
  has_a_passengers_name = second.name.has('/')
  has_no_flight_to_borrow or has_a_passengers_name or holds_whole_barcode(line[..at])
}

// What follows a whole barcode is usually past the line's last flight too, but joining it on can
// change how the first is read. This one's name is padded by bytes, and its first section's size is
// 03:
//
//   M2MÜLLER/JANE        EABC123 LHRJFKXYZ0123 0101012A0034 103E  ABC123 JFKLHRXY 0123 020Y…
//
// Counted in characters, each field is a byte further on, and that size is 3E. On a line of its
// own, that leads nowhere, so bytes are used. With a barcode joined on, it leads to that barcode's
// flight, which is taken for the last. Only reading the earlier text alone shows where it ends.
fn holds_whole_barcode(text: [u8]) -> Bool {
  _ = read_layout(text) catch _ { return false }
  true
}

// Reads up to the signature. A name is counted in characters if that works, and otherwise in bytes.
fn read_layout(text: [u8]) -> Layout {
  claim succeeds == has_flights(text)
  claim never (fails :second_barcode)
  claim if succeeds {
    result.name == text[2..name_end(text)]
      and are_flights_after(result.pass.flights, text, name_end(text))
      and result.last_flight_start == flight_start(text, name_end(text), flight_count(text) - 1)
  }

  // In ASCII, characters are bytes, so both counts give the same reading. Testing for that is only
  // for speed: this runs at every M on a line, and would otherwise decode and read twice.
  proof barcode_rules.ascii_characters_are_bytes(text, 20)
  is_ascii = text.first_items(name_start + name_length).is_ascii()
  if not is_ascii and utf8_name_size(text) is some(size) {
    return read_fields(text, size) catch _ { read_fields(text, name_length) }
  }

  read_fields(text, name_length)
}

// How many bytes the name has if it's counted in characters, or none if those aren't valid UTF-8.
fn utf8_name_size(text: [u8]) -> Size? {
  claim if result is some(size) {
    characters_end(text, 20) == 2 + size
  } else {
    characters_end(text, 20) is none
  }

  var size = 0
  for done in 0..name_length {
    invariant characters_end(text, done) == 2 + size

    (_, width) = try text.decode_char(name_start + size)
    size += width
  }

  size
}

fn read_fields(text: [u8], name_size: Size) -> Layout {
  spec after_name = 2 + name_size
  claim succeeds == has_flights_after(text, after_name)
  claim never (fails :second_barcode)
  claim if succeeds {
    result.name == text[2..after_name]
      and are_flights_after(result.pass.flights, text, after_name)
      and result.last_flight_start == flight_start(text, after_name, flight_count(text) - 1)
  }

  var fields = cursor.new(text)
  if next(edit fields, 1) != "M".bytes { fail Problem.not_a_pass }
  count = next(edit fields, 1).parse_digits(10) else fail Problem.not_a_pass
  if count == 0 { fail Problem.not_a_pass }
  name = next(edit fields, name_size)
  _ = next(edit fields, 1)  // kind of ticket

  var flights = List<Flight>(), issued: IssueDate? = none, last_flight_start: Size = 0
  for index in 0..count {
    invariant fields.position() <= text.size and fields.rest == text[fields.position()..]
    invariant if index < count { fields.position() == flight_start(text, after_name, index) }
    invariant if index > 0 {
      last_flight_start == flight_start(text, after_name, index - 1)
    }

    invariant flights.size == index and are_first_flights(flights, text, after_name)
    invariant every done in 0..index { is_flight(text, flight_start(text, after_name, done)) }

    proof barcode_rules.flight_and_next_are_readable(text, after_name, index)

    last_flight_start = fields.position()
    flights.push(next_flight(edit fields))
    section = next_section(edit fields, is_last: index == count - 1)
    if index == 0 { issued = parse_issue_date(section) }
  }

  Layout { pass: Pass { flights, issued }, name, last_flight_start, rest: fields.rest }
}

fn next(edit fields: Cursor, size: Int) -> [u8] {
  fields.bytes(size) catch _ { fail Problem.cut_short }
}

// A flight's extra section. If its text is shorter than its size, the rest is spaces.
data Section { size: Int, text: [u8] }

// A section begins with its size. The line may end inside the last one, if its spaces were trimmed.
fn next_section(edit fields: Cursor, is_last: Bool) -> Section {
  size = next(edit fields, 2).parse_digits(16) else fail Problem.bad_size
  present = if is_last { min(size, fields.remaining()) } else { size }
  Section { size, text: next(edit fields, present) }
}

fn next_flight(edit fields: Cursor) -> Flight {
  claim succeeds == has_route_and_day(old fields.rest)
  claim if succeeds { begins_with_flight(old fields.rest, result) }

  _ = next(edit fields, 7)  // booking code
  origin = parse_airport(next(edit fields, 3)) else fail Problem.bad_airport
  destination = parse_airport(next(edit fields, 3)) else fail Problem.bad_airport
  _ = next(edit fields, 8)  // airline, flight number
  day = parse_day(next(edit fields, 3)) else fail Problem.bad_day
  _ = next(edit fields, 11)  // cabin, seat, check-in number, passenger's status
  Flight { origin, destination, day }
}

fn parse_airport(field: [u8]) -> Airport? { Airport.of(try field.utf8()) }

fn parse_day(field: [u8]) -> DayOfYear? { DayOfYear.of(try field.parse_digits(10)) }

// The first flight's section holds one about the whole pass, which may stop after any field. An
// issue date that can't be read counts as absent.
fn parse_issue_date(section: Section) -> IssueDate? {
  ['>', _version, ..] = section.text else return none
  inner_size = try (try section.text.slice(2, 4)).parse_digits(16)
  if inner_size > section.size - 4 { return none }

  // It follows the kind of passenger, where they checked in and where the pass was issued.
  field = try section.text[4..].first_items(inner_size).slice(3, 7)
  IssueDate { year_digit: try field[0].to_digit(10), day: try parse_day(field[1..]) }
}
