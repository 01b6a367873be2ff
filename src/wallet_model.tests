// A slow, plain wallet, written from README.md's rules. It takes each line's readings from
// `resolve`, and shares no other code with the real one.
import time { Date }
import ./airports { Offsets }
import ./barcode { Pass }
import ./readings { Reading }
import ./helpers { on }
import ./verdict { Verdict }
import ./report

data Row { text: Text, place: (Int, Int, Int) }

// What the command prints. Every line has to be readable.
pub fn table_for(lines: [Text], offsets: Offsets, today: Date, keep: Int) -> Text {
  barcodes = lines.map(line => line[11..].trim_end())
  var rows = List<Row>()
  for first, text in barcodes {
    if barcodes[..first].has(text) { continue }
    numbers = List.filled_by(lines.size, at => at + 1).filter(n => barcodes[n - 1] == text)
    saved = numbers.map(n => on(lines[n - 1][..10]))
    rows.push(row_for(numbers, saved.sorted(), barcode.parse(text), offsets, today, keep))
  }

  "lines,flights,visible,status,dates,reason,next_flight,next_date\n"
    + rows.sorted_by(row => row.place).map(row => row.text).join("")
}

fn row_for(
  numbers: [Int],
  saved: [Date],
  pass: Pass,
  offsets: Offsets,
  today: Date,
  keep: Int,
) -> Row {
  verdicts = saved.map(date => verdict.resolve(pass, offsets, date))
  found = readings_of(verdicts)
  soonest = next_flights(found, pass, offsets, today).min_by(((date, at, _)) => (date, at))
  judged: Verdict = match found {
    [] => verdicts[verdicts.size - 1]
    [only] if soonest is not none => :current(only)  // A pass with a next flight is never hidden.
    [only] if today.start_of_day() > only[only.size - 1].start_of_day() + 24h * keep =>
      :expired(only)
    [only] => :current(only)
    else => :uncertain(found)
  }

  // The middle cells are those of resolve's row.
  cells = numbers.map(n => "{n}").join(" ") + report.resolve_row(0, pass, judged)[1..].trim_end()
  if soonest is some((date, at, reading)) {
    next = next_cells(at, reading, pass, offsets, today)
    return Row { text: "{cells},{next}\n", place: (1, date.day_number(), numbers[0]) }
  }

  :expired(dates) = judged else return Row { text: "{cells},,\n", place: (2, 0, numbers[0]) }
  Row { text: "{cells},,\n", place: (3, -dates[dates.size - 1].day_number(), numbers[0]) }
}

fn readings_of(verdicts: [Verdict]) -> List<Reading> {
  var offers = List<List<Reading>>(), pooled = List<Reading>()
  for judged in verdicts {
    match judged {
      :current(only) | :expired(only) => offers.push([only])
      :uncertain(found) => offers.push(found)
      :undated(_) => {}
    }
  }

  for found in offers {
    for dates in found { pooled.push_unique(dates) }
  }

  pooled.sort_by(dates => dates[0])
  shared = pooled.filter(dates => offers.count(found => found.has(dates)) == offers.size)
  if shared.is_empty() { pooled } else { shared }
}

// The date and position of each reading's first flight that isn't gone, with that reading.
fn next_flights(
  found: [Reading],
  pass: Pass,
  offsets: Offsets,
  today: Date,
) -> List<(Date, Int, Reading)> {
  var nexts = List<(Date, Int, Reading)>()
  for dates in found {
    ends = List.filled_by(dates.size, at => {
      dates[at].start_of_day() + 24h - 1m * offsets[pass.flights[at].origin]
    })

    for at, date in dates {
      if ends[at..].any(end => end <= today.start_of_day()) { continue }
      nexts.push((date, at, dates))
      break
    }
  }

  nexts
}

// The next flight, and then each later one of its reading that's due.
fn next_cells(next: Int, dates: Reading, pass: Pass, offsets: Offsets, today: Date) -> Text {
  starts = List.filled_by(dates.size, at => {
    dates[at].start_of_day() - 1m * offsets[pass.flights[at].origin]
  })

  var named: List<Int> = [next]
  for at in next + 1..dates.size {
    if starts[..at + 1].all(start => start < today.start_of_day() + 24h) { named.push(at) }
  }

  routes = named.map(at => "{pass.flights[at].origin}-{pass.flights[at].destination}")
  routes.join(" ") + "," + named.map(at => "{dates[at]}").join(" ")
}
