// Gathers a wallet's lines into passes, and lists those that are needed soonest first.
import time { Date }
import ./airports { Offsets }
import ./barcode { Pass }
import ./next_flight { NextFlight }
import ./rescans { Standing }
import ./saved_line { Scan }
import ./verdict { DaysKept, Verdict }
import ./wallet_rules { are_in_file_order, is_entry_for, lines_of, may_precede }

pub data Line { number: Int, scan: Scan }

// One pass, however many times it was saved.
pub data Entry { line_numbers: List<Int>, pass: Pass, judged: Verdict, next: NextFlight? }
  where line_numbers.size > 0

// The lines are in the file's order.
pub fn list(lines: [Line], offsets: Offsets, today: Date, keep: DaysKept) -> List<Entry> {
  // Each entry is made from all the lines that have one barcode, and each line is in just one.
  claim every entry in result {
    any line in lines {
      is_entry_for(entry, lines_of(line.scan.identity, lines), offsets, today, keep)
    }
  }

  claim every line in lines {
    if are_in_file_order(lines) {
      result.count(entry => entry.line_numbers.has(line.number)) == 1
    }
  }

  claim every below in 0..result.size {
    every above in 0..below { may_precede(result[above], result[below]) }
  }

  var entries = List<Entry>()
  groups = lines.group_by(line => line.scan.identity)
  for identity, group in groups {
    invariant every line in lines {
      if are_in_file_order(lines) {
        entries.count(entry => entry.line_numbers.has(line.number))
          == if _rest.has(line.scan.identity) { 0 } else { 1 }
      }
    }

    prove identical(group, lines_of(identity, lines))
    prove lines.has(group[0]) and group[0].scan.identity == identity
    prove every line in lines {
      if are_in_file_order(lines) {
        group.map(member => member.number).has(line.number) == (line.scan.identity == identity)
      }
    } by {
      wallet_rules.number_is_in_its_own_group(line, identity, lines)
    }

    entries.push(entry_for(group, offsets, today, keep))
  }

  entries.sort_by(entry => (rank(entry), entry.line_numbers[0]))
  entries
}

fn entry_for(group: [Line], offsets: Offsets, today: Date, keep: DaysKept) -> Entry {
  require group.size > 0
  claim is_entry_for(result, group, offsets, today, keep)

  pass = group[0].scan.pass
  Standing { judged, next } =
    rescans.resolve(pass, offsets, group.map(line => line.scan.saved), today, keep)
  Entry { line_numbers: group.map(line => line.number), pass, judged, next }
}

// Passes with a next flight come first, then other visible ones, and then hidden ones, latest
// first.
fn rank(entry: Entry) -> (Int, Int) {
  if entry.next is some(next) { return (1, next.dates[0].day_number()) }
  match entry.judged {
    :current(_) | :uncertain(_) | :undated(_) => (2, 0)
    :expired(dates) => (3, -dates[dates.size - 1].day_number())
  }
}
