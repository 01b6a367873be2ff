// What's promised of a name with an accent. Each proof puts two names before the same text, which
// begins with the kind of ticket.
import ./barcode { parse }
import ./barcode_rules {
  are_flights_after, characters_end, flight_count, flight_start, has_flights, has_flights_after,
  is_flight, name_end, begins_with_flight,
}

// The two barcodes differ only in their names, and the first has 20 ASCII characters.
spec fn is_renamed(plain: [u8], accented: [u8], after_name: Int) -> Bool {
  22 <= plain.size
    and 22 <= after_name <= accented.size
    and plain[..22].is_ascii()
    and accented[..2] == plain[..2]
    and accented[after_name..] == plain[22..]
}

pub proof fn padding_by_characters_keeps_the_flights(plain: [u8], accented: [u8], after_name: Int) {
  require is_renamed(plain, accented, after_name), characters_end(accented, 20) == after_name
  claim if parse(plain) returns pass {
    has_flights(accented) and if parse(accented) returns renamed { renamed.flights == pass.flights }
  }

  same_flights(plain, accented, after_name)
}

// The last two conditions hold if the first flight keeps to the standard. Without them, it could
// also be read out of place.
pub proof fn padding_by_bytes_keeps_the_flights(plain: [u8], accented: [u8]) {
  require is_renamed(plain, accented, 22)
  require plain.size >= 60 and plain[22..60].is_ascii()
  require plain[39] is not 'A'..='Z', plain[47] is not '0'..='9'  // flight number, cabin
  claim if parse(plain) returns pass {
    has_flights(accented) and if parse(accented) returns renamed { renamed.flights == pass.flights }
  }

  same_flights(plain, accented, 22)
  characters_overrun_little(accented, 20)
  if has_flights_after(accented, 22) and characters_end(accented, 20) is some(end) and end > 22 {
    // Read further on, the cabin falls in the day, or the flight number or day in an airport.
    prove is_flight(accented, flight_start(accented, 22, 0))
    prove accented[44] is '0'..='9' and accented[45] is '0'..='9' and accented[46] is '0'..='9'
    prove not is_flight(accented, flight_start(accented, end, 0))
  }
}

// Five characters may fill the 20 bytes, and each one after them takes a byte.
proof fn characters_overrun_little(text: [u8], count: Int) {
  require 0 <= count <= 20, text.size >= 60 and text[22..60].is_ascii()
  claim if characters_end(text, count) is some(end) { end <= min(2 + 4 * count, 17 + count) }

  if count > 0 { characters_overrun_little(text, count - 1) }
}

proof fn same_flights(plain: [u8], accented: [u8], after_name: Int) {
  require is_renamed(plain, accented, after_name)
  claim name_end(plain) == 22 and flight_count(accented) == flight_count(plain)
  claim if has_flights(plain) { has_flights_after(accented, after_name) }
  claim every one: List<barcode.Flight> {
    every other: List<barcode.Flight> {
      if are_flights_after(one, plain, 22) and are_flights_after(other, accented, after_name) {
        other == one
      }
    }
  }

  prove every index in 0..flight_count(plain) {
    flight_start(accented, after_name, index) - after_name == flight_start(plain, 22, index) - 22
  }
}
