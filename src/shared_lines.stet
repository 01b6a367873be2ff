// What's promised of a line that holds two barcodes.
import ./barcode { parse }
import ./barcode_rules {
  characters_end, counts_as_second, flight_count, flight_start, has_flights, has_flights_after,
  has_slash_in_name, name_end,
}

// A readable barcode that follows another is never dropped in silence, whatever lies between them.
pub proof fn second_barcode_is_refused(line: [u8], first_end: Int, second_start: Int) {
  require 0 <= first_end <= second_start <= line.size
  claim if parse(line[..first_end]) succeeds and parse(line[second_start..]) succeeds {
    parse(line) fails :second_barcode
  }

  more_text_keeps_the_flights(line[..second_start], first_end)
  more_text_keeps_the_flights(line, first_end)
}

// If it has a slash in its name, that holds after any text at all, such as part of a barcode.
pub proof fn named_barcode_is_refused(line: [u8], start: Int) {
  require 0 < start <= line.size and has_slash_in_name(line[start..])
  claim if parse(line[start..]) succeeds { parse(line) fails _ }
}

// The longer text's name may be counted another way, but only if its flights can be read that way.
proof fn more_text_keeps_the_flights(text: [u8], end: Int) {
  require 0 <= end <= text.size
  claim if has_flights(text[..end]) { has_flights(text) }

  spec first = text[..end]
  same_characters(text, end, 20)
  if has_flights(first) {
    prove every index in 0..flight_count(first) {
      if flight_start(first, name_end(first), index) <= end {
        flight_start(text, name_end(first), index) == flight_start(first, name_end(first), index)
      }
    }
  }
}

proof fn same_characters(text: [u8], end: Int, count: Int) {
  require 0 <= end <= text.size
  claim if characters_end(text[..end], count) is some(at) { characters_end(text, count) == at }

  if count > 0 { same_characters(text, end, count - 1) }
}
