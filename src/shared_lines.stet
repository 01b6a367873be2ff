// What's promised of a line that holds two barcodes, and the definitions that its proof uses.
import ./barcode { parse }

pub spec fn flight_count(text: [u8]) -> Int { text.slice(1, 2)?.parse_digits(10) else 0 }

// Where the sizes of the sections before it put a flight. Each flight has 37 bytes before its
// section, and the last two are the size.
pub spec fn flight_start(text: [u8], index: Int) -> Int {
  claim result >= 23

  if index <= 0 { return 23 }
  before = flight_start(text, index - 1)
  before + 37 + (text.slice(before + 35, before + 37)?.parse_digits(16) else 0)
}

pub spec fn has_every_flight(text: [u8]) -> Bool {
  text.size >= 23
    and every index in 0..flight_count(text) { flight_start(text, index) + 37 <= text.size }
}

// Whether a readable barcode that begins here makes the line count as damaged.
pub spec fn counts_as_second(line: [u8], start: Int) -> Bool {
  start >= flight_start(line, flight_count(line) - 1)
    or line.slice(start + 2, start + 22) is some(name) and name.has('/')
}

// A readable barcode that follows another is never dropped in silence, whatever lies between them.
pub proof fn second_barcode_is_refused(line: [u8], first_end: Int, second_start: Int) {
  require 0 <= first_end <= second_start <= line.size
  claim if parse(line[..first_end]) succeeds and parse(line[second_start..]) succeeds {
    parse(line) fails _
  }

  // The first barcode's flights stay where they were, so the second begins after them.
  spec first = line[..first_end]
  prove every index in 0..flight_count(line) {
    if flight_start(first, index) <= first_end {
      flight_start(line, index) == flight_start(first, index)
    }
  }
}

// If it has a slash in its name, that holds after any text at all, such as part of a barcode.
pub proof fn named_barcode_is_refused(line: [u8], start: Int) {
  require 0 < start <= line.size - 22 and line[start + 2..start + 22].has('/')
  claim if parse(line[start..]) succeeds { parse(line) fails _ }
}
