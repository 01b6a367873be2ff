import ./helpers { barcode_for, barcode_of, issue_field, issue_section, with_sections }

// This has every part: two flights, an issue date, a bag tag, airline data and a signature.
pub const full = "M2DESMARAIS/LUC       EABC123 YULFRAAC 0834 226F001A0025 14D"
  + ">6181WW6225BAC 00141234560032A0141234567890 1AC AC 1234567890123    20KYLX58Z"
  + "DEF456 FRAGVALH 3664 227C012C0002 12E2A0140987654321 1AC AC 1234567890123    2PCNWQ"
  + "^108GIWVC5EH"

test "a barcode with only the required fields" {
  expect parse("M1DESMARAIS/LUC       EABC123 YULFRAAC 0834 326J001A0025 100")
    == Pass { flights: [Flight { origin: "YUL", destination: "FRA", day: 326 }], issued: none }
}

test "a barcode with every part" {
  expect parse(full) == Pass {
    flights: [
      Flight { origin: "YUL", destination: "FRA", day: 226 },
      Flight { origin: "FRA", destination: "GVA", day: 227 },
    ],
    issued: IssueDate { year_digit: 6, day: 225 },
  }
}

test "a barcode is refused if it stops before its last section, and otherwise read" {
  last_section = full.find_bytes("2A0140987654321") else panic("it has one")
  expect parse(full.bytes[..each(0..last_section)]) fails :cut_short
  expect parse(full.bytes[..each(last_section..full.size)]) == parse(full)
}

test "an issue date may be blank, zeros or left off" {
  expect parse(barcode_of([("LHRJFK", 5)], each("    ", "0000"))).issued is none
  required = barcode_of([("LHRJFK", 5)]).first_bytes(58)
  expect parse(required + each("02  ", "02>6", "04>600", "07>6030WW")).issued is none
}

test "a section's size may be in upper or lower case" {
  start = barcode_of([("LHRJFK", 5), ("JFKLHR", 20)])
  for size in 0..=255 {
    for digits in [size.hex(2).upper_ascii(), size.hex(2).lower_ascii()] {
      line = "{start[..58]}{digits}{" ".repeat(size)}{start[60..]}"
      expect parse(line) == Pass { flights: there_and_back, issued: none }
    }
  }
}

test "each damaged field is named" {
  good = barcode_of([("LHRJFK", 5)], "6360")
  expect parse(good.replace("M1", each("S1", "M0", "MM"))) fails :not_a_pass
  expect parse(good.replace(each("LHR", "JFK"), "L-R")) fails :bad_airport
  expect parse(good.replace("005", each("000", "367", "+05", "   "))) fails :bad_day
  expect parse(good.replace("0B", "0G")) fails :bad_size
}

test "an issue date that can't be read counts as absent" {
  good = barcode_of([("LHRJFK", 5)], "6360")
  undated = parse(barcode_of([("LHRJFK", 5)]))
  expect parse(good.replace("6360", each("X360", " 360", "6367", "6000", "6+60", "636 ")))
    == undated
  expect parse(good.replace(">607", each("<607", " 607", ">6ZZ", ">6 7", ">608", ">606")))
    == undated
}

test "a flight that the count leaves out isn't dropped" {
  expect parse(full.replace("M2", "M1")) fails :trailing_text
}

type Days = List<DayOfYear> where 1 <= it.size <= 9

test "what's written is read back" (days: Days, issued: IssueDate) {
  pass = parse(barcode_of(days.map(day => ("LHRJFK", Int(day))), issue_field(issued)))
  expect pass.flights.map(flight => flight.day) == days and pass.issued == issued
}

type Flights = List<(Route, DayOfYear)> where 1 <= it.size <= 9
data Route { origin: [Letter; 3], destination: [Letter; 3] }
type Letter = u8 where 'A' <= it <= 'Z'

fn code(letters: [Letter]) -> Airport { letters.map(letter => "{Char(letter)}").join("") }

fn pass_of(written: Flights, issued: IssueDate?) -> Pass {
  flights = written.map(((route, day)) => Flight {
    origin: code(route.origin),
    destination: code(route.destination),
    day,
  })

  Pass { flights, issued }
}

test "each flight keeps its own airports and day" (written: Flights, issued: IssueDate?) {
  pass = pass_of(written, issued)
  expect parse(barcode_for(pass)) == pass
}

// The size needn't be the content's, since a signature may be miscounted or cut short.
data Signature { is_early_version: Bool, size: u8, content: List<u8> }
data Drawn { flights: Flights, issued: IssueDate?, signature: Signature? }

fn Drawn.pass(self) -> Pass { pass_of(@flights, @issued) }

fn Drawn.barcode(self) -> List<u8> {
  unsigned = barcode_for(@pass())
  signature = @signature else return unsigned.into_bytes()
  mark = if signature.is_early_version { ">" } else { "^" }
  concat([unsigned, "{mark}1{signature.size.hex(2)}", signature.content])
}

test "a barcode is read alone, and refused with another after it, however they're signed" (
  first: Drawn,
  between: List<u8>,
  second: Drawn,
  after: List<u8>,
) {
  expect parse(first.barcode()) == first.pass()
  expect parse(concat([first.barcode(), between, second.barcode(), after])) fails _
}

// Every section ends in blank fields. The count leaves room for an issue date.
data Padded { flights: Flights, issued: IssueDate?, blanks: [Blanks; 9] }
type Blanks = Int where 0 <= it <= 244

fn Padded.pass(self) -> Pass { pass_of(@flights, @issued) }

fn Padded.barcode(self) -> List<u8> {
  first = issue_section(@issued.map(issue_field) else "    ")
  sections = List.filled_by(@flights.size, at => {
    concat([if at == 0 { first[..] } else { [] }, " ".repeat(@blanks[at])])
  })

  with_sections(@pass().flights, sections)
}

table Separator   | text: Str {
  nothing         | ""
  carriage_return | "\r"
  space           | " "
}

test "a barcode is refused with another after it, wherever the first was cut off" (
  first: Padded,
  separator: Separator,
  second: Drawn,
) {
  whole = first.barcode()
  expect parse(whole) == first.pass()
  following = concat([separator.text, second.barcode()])
  for cut in 1..=whole.size { expect parse(concat([whole[..cut], following])) fails _ }
}

// Each part that leads to the issue date is either sound or drawn.
data OddSection { mark: u8?, version: u8, inner_size: InnerSize, date: DateField, rest: Short }
type InnerSize = hex(Small) | other([u8; 2])
type DateField = digits(Digit, day: UpTo999) | other([u8; 4])
type Small = Int where 0 <= it <= 30
type UpTo999 = Int where 0 <= it <= 999
type Short = List<u8> where it.size <= 20  // too short to hold a header

fn OddSection.text(self) -> List<u8> {
  inner_size = match @inner_size {
    :hex(size) => concat([size.hex(2)])
    :other(bytes) => concat([bytes])
  }

  date = match @date {
    :digits(digit, day) => concat(["{digit}{day.zero_pad(3)}"])
    :other(bytes) => concat([bytes])
  }

  concat([[@mark else '>', @version], inner_size, "0WW", date, @rest])
}

// The rule for an issue date, worked out from the characters.
fn model_issue_date(section: [u8]) -> IssueDate? {
  if section.size < 11 or section[0] != '>' { return none }
  inner_size = 16 * Int(try section[2].to_digit(16)) + Int(try section[3].to_digit(16))
  if inner_size < 7 or inner_size > section.size - 4 { return none }
  if not section[7..11].all(byte => byte.is_digit()) { return none }
  digits = section[7..11].map(byte => Int(byte) - Int('0'))
  day = 100 * digits[1] + 10 * digits[2] + digits[3]
  if 1 <= day <= 366 { IssueDate { year_digit: digits[0], day } } else { none }
}

test "whatever the sections hold, the flights are read, with any issue date that can be" (
  written: Flights,
  odd: OddSection,
  later: Short,
) {
  flights = pass_of(written, none).flights
  whole = odd.text()
  for size in 0..=whole.size {
    var sections = List.filled(flights.size, concat([later]))
    sections[0] = whole[..size]
    found: Pass? = parse(with_sections(flights, sections)) catch :second_barcode { none }
    pass = Pass { flights, issued: model_issue_date(whole[..size]) }
    expect found == if ends_with_header(whole[..size], flights.size - 1) { none } else { pass }
  }
}

// With the flights that follow it, such a section makes a second barcode.
fn ends_with_header(section: [u8], flights_left: Int) -> Bool {
  for size in 23..=section.size {
    header = section.last_items(size)
    name = header[2..size - 1]
    if header[0] == 'M'
        and 1 <= Int(header[1]) - Int('0') <= flights_left
        and (name.size == 20 or name.utf8()?.char_count() == 20)
        and name.has('/') {
      return true
    }
  }

  false
}

test "trimming a barcode's trailing spaces doesn't change how it's read" (padded: Padded) {
  whole = padded.barcode()
  for size in whole.trim_end().size..=whole.size { expect parse(whole[..size]) == padded.pass() }
}

test "a line that ends inside its only section is read as if the rest were spaces" (
  odd: OddSection,
  blanks: Small,
) {
  flights = there_and_back[..1]
  section = concat([odd.text(), " ".repeat(blanks)])
  whole = with_sections(flights, [section])
  for missing in 0..=section.size {
    filled = concat([section[..section.size - missing], " ".repeat(missing)])
    expect parse(whole[..whole.size - missing])
      == Pass { flights, issued: model_issue_date(filled) }
  }
}

test "a second barcode is noticed even if it's trimmed or has an odd section" (
  first: Padded,
  separator: Separator,
  odd: OddSection,
  blanks: Small,
) {
  second = with_sections(there_and_back[..1], [concat([odd.text(), " ".repeat(blanks)])])
  whole = first.barcode()
  for size in whole.trim_end().size..=whole.size {
    expect parse(concat([whole[..size], separator.text, second.trim_end()])) fails :second_barcode
  }
}

const there_and_back = [
  Flight { origin: "LHR", destination: "JFK", day: 5 },
  Flight { origin: "JFK", destination: "LHR", day: 20 },
]

test "a second barcode is noticed in the last section, and in an earlier one by its name's slash" {
  named = concat([">600", barcode_of([("DELDXB", 9)])])
  expect parse(with_sections(there_and_back, [named, []])) fails :second_barcode
  expect parse(with_sections(there_and_back, [[], named])) fails :second_barcode

  // The last of these has its slash just after the name.
  unnamed =
    named.replace("DOE/JANE            E", each("SUKARNO             E", "SUKARNO             /"))
  expect parse(with_sections(there_and_back, [[], unnamed])) fails :second_barcode
  expect parse(with_sections(there_and_back, [unnamed, []]))
    == Pass { flights: there_and_back, issued: none }
}

test "a barcode with no slash counts from the first byte of the last flight" {
  // Each ending is both the last flight, with its section, and a barcode that's readable alone.
  first = barcode_of([("LHRJFK", 5), ("JFKLHR", 20)]).first_bytes(58)
  at_flight = "M1AAAAAJFKLHRXY 0123 020AAAAAADELDXBBY 0123 009Y012A0034 100"
  expect parse(first + "00" + at_flight) fails :second_barcode
  just_before = "M1AAAAAAJFKLHRXY 0123 020AAAAADELDXBBB 0123 009Y012A0034 100"
  expect parse(just_before) succeeds
  expect parse(first + "01" + just_before).flights == there_and_back
}

test "a second barcode can't pass its flight off as the first one's" {
  section = each(">600M1ROE/RICHARD         E", ">M100WW0000\0\0\0\0/\0\0\0\0\0\0\0\0")
  line = with_sections(there_and_back, [concat([section]), []])
  expect parse(line) fails :second_barcode
}

test "a frequent flyer number that begins like a barcode isn't one, wherever it falls" {
  section = concat([">600M1234567890", " ".repeat(each(0..100))])
  expect parse(with_sections(there_and_back, [section, section]))
    == Pass { flights: there_and_back, issued: none }
}

// What an airline's own fields could hold that looks like part of a barcode, apart from a slash.
type Decoy = header(Digit) | flight | blanks(Small) | other(NoSlash)
type NoSlash = List<u8> where it.size <= 20 and not it.has('/')
type Decoys = List<Decoy> where it.size <= 4

fn Decoy.text(self) -> List<u8> {
  match self {
    :header(count) => concat(["M{count}234567", " ".repeat(15)])
    :flight => concat(["ABCDEFGDELDXBXYZ00123009Y012A0034 100"])
    :blanks(count) => concat([" ".repeat(count)])
    :other(bytes) => concat([bytes])
  }
}

// A flight whose fields are filled to their ends can also be read a few bytes out of place.
fn with_full_fields(barcode: [u8]) -> List<u8> {
  barcode.replace("ABC123 ", "ABCDEFG").replace("XY 0123 ", "XYZ00101").replace("0034 1", "000341")
}

test "a pass is read whatever comes before its last flight, if that has no slash" (
  written: Flights,
  decoys: Decoys,
  is_full: Bool,
) {
  flights = pass_of(written, none).flights
  for blanks in 0..40 {
    section = concat([">600M1", decoys.flat_map(decoy => decoy.text()), " ".repeat(blanks)])
    var sections = List.filled(flights.size - 1, section)
    sections.push([])
    line = with_sections(flights, sections)
    expect parse(if is_full { with_full_fields(line) } else { line })
      == Pass { flights, issued: none }
  }
}

test "a barcode that's joined on inside a flight isn't taken for a trimmed section" {
  // The first lacks its last four bytes, so DE falls where its section's size should be.
  first = barcode_of([("LHRJFK", 5)]).first_bytes(56)
  second = barcode_of([("JFKLHR", 20)]).replace("DOE/JANE", "DEAN/JOE")
  expect parse(first + second) fails :second_barcode
}

// Characters of each size in UTF-8, and an accent that combines with the one before.
type NamePart = Int where 0 <= it < 8
const name_parts: List<Text> = ["A", "M", " ", "/", "Ü", "Ễ", "𠮷", "\u{308}"]

// Padding by bytes may cut a character in two. Latin-1 stands for any 20 bytes that aren't UTF-8.
type Name = by_characters([NamePart; 20]) | by_bytes([NamePart; 20]) | latin_1([NamePart; 20])

fn Name.field(self) -> List<u8> {
  match self {
    :by_characters(parts) => concat([parts.map(part => name_parts[part]).join("")])
    :by_bytes(parts) => Name.by_characters(parts).field()[..20]
    :latin_1(parts) => parts.map(part => name_parts[part][0])
  }
}

fn with_name(barcode: [u8], name: Name) -> List<u8> {
  concat([barcode[..2], name.field(), barcode[22..]])
}

test "a pass has the same flights and issue date, whatever its name and however that's padded" (
  drawn: Drawn,
  padded: Padded,
  name: Name,
) {
  expect parse(with_name(drawn.barcode(), name)) == drawn.pass()
  expect parse(with_name(with_full_fields(padded.barcode()), name)) == padded.pass()
  expect parse(with_name(padded.barcode(), name).trim_end()) == padded.pass()
}

test "a barcode that follows a whole one is noticed, whatever their names" (
  first: Drawn,
  separator: Separator,
  second: Drawn,
  names: [Name; 2],
) {
  line = concat([
    with_name(first.barcode(), names[0]),
    separator.text,
    with_name(second.barcode(), names[1]),
  ])
  expect parse(line) fails :second_barcode
}

test "a name is counted in bytes if its flights can't be read in characters, with that fault" {
  by_characters = barcode_of([("LHRJFK", 5)]).replace("DOE", "DÖE")
  expect parse(by_characters.replace("005", "367")) fails :bad_airport
  expect parse(by_characters + "X") fails :trailing_text
  by_bytes = by_characters.replace("JANE ", "JANE")
  expect parse(by_bytes.replace("005", "367")) fails :bad_day
}

test "an accent in any other field is counted in bytes" {
  barcode = barcode_of([("LHRJFK", 5)]).replace("DOE", each("DOE", "DÖE"))
  expect parse(barcode.replace("ABC123 ", "ÄBC123")).flights == there_and_back[..1]
  expect parse(barcode.replace("ABC123 ", "ÄBC123 ")) fails :bad_airport
}

test "a second barcode's slash may be anywhere in its 20 characters" {
  second = barcode_of([("DELDXB", 9)]).replace("DOE/JANE            ", "É".repeat(19) + "/")
  expect parse(with_sections(there_and_back, [concat([second]), []])) fails :second_barcode
}

test "a whole barcode can't hide the next by being counted in characters once that's joined on" {
  // Read a byte further on, its first section's size is 3E, which leads to the next one's flight.
  first = "M2MÜLLER/JANE        EABC123 LHRJFKXYZ0123 0051012A0034 103E  "
    + "ABC123 JFKLHRXY 0123 020Y012A0034 100"
  second = barcode_of([("DELDXB", 9)]).replace("DOE/JANE", "SUKARNO ")
  expect parse(first).flights == there_and_back
  expect parse(first + second) fails :second_barcode

  // With the next one damaged, the first really is read that way.
  expect parse(first + second.replace("M1", "M0")).flights[1].origin == "DEL"
}

test "a changed byte is read or refused, with no panic" (position: u8, byte: u8) {
  var damaged = copy full.bytes
  damaged[Int(position) % damaged.size] = byte
  _ = parse(damaged) catch _ {}
}
