// Reads a wallet's line, which is a date, a comma and a barcode.
import time { Date }
import ./barcode { Pass }

// Tells one pass from another. It holds the passenger's name, so other modules can only compare it.
pub type Identity { text: List<u8> }

// A barcode in a wallet, and the date on which it was saved.
pub data Scan { saved: Date, identity: Identity, pass: Pass }

pub table Problem | message: LogLine {
  no_saved_date   | "the line doesn't begin with a saved date"
}

pub fn parse(line: [u8]) -> Scan {
  (date_field, some(text)) = line.cut(',') else fail Problem.no_saved_date
  saved = Date.parse(date_field) else fail Problem.no_saved_date
  Scan { saved, identity: Identity { text: text.trim_end_chars(" ") }, pass: barcode.parse(text) }
}
