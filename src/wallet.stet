// Gathers a wallet's lines into passes, and lists those that are needed soonest first.
import time { Date }
import ./airports { Offsets }
import ./barcode { Pass, Scan }
import ./next_flight { NextFlight }
import ./rescans
import ./verdict { Verdict }

pub data Line { number: Int, scan: Scan }

// One pass, however many times it was saved.
pub data Entry { line_numbers: List<Int>, pass: Pass, judged: Verdict, next: NextFlight? }

// The lines are in the file's order. Grouping and sorting keep that, so ties go by first line.
pub fn list(lines: [Line], offsets: Offsets, today: Date) -> List<Entry> {
  var entries = List<Entry>()
  for _, group in lines.group_by(line => line.scan.identity) {
    entries.push(entry_for(group, offsets, today))
  }

  entries.sort_by(rank)
  entries
}

fn entry_for(group: [Line], offsets: Offsets, today: Date) -> Entry {
  require group.size > 0

  pass = group[0].scan.pass
  judged = rescans.resolve(pass, offsets, group.map(line => line.scan.saved), today)
  next = next_flight.find(pass.flights, judged.readings(), offsets, today)
  Entry { line_numbers: group.map(line => line.number), pass, judged, next }
}

// Passes with a next flight come first, then other visible ones, and then hidden ones, latest
// first.
fn rank(entry: Entry) -> (Int, Int) {
  if entry.next is some(next) { return (1, next.date.day_number()) }
  match entry.judged {
    :current(_) | :uncertain(_) | :undated(_) => (2, 0)
    :expired(dates) => (3, -dates[dates.size - 1].day_number())
  }
}
