// What a printed row has to say, to someone who splits it at its commas. The claims judge
// report.stet by these definitions, which share none of its code.
import time { Date, date_text }
import ./barcode { Flight, Pass }
import ./sweep { Span }
import ./verdict { Verdict }
import ./wallet { Entry }

// The row is one line with no quotes, which has just these cells.
pub spec fn has_cells(row: [u8], cells: [[u8]]) -> Bool {
  row.ends_with("\n")
    and not row[..row.size - 1].has('\n')
    and not row.has('"')
    and row[..row.size - 1].parts(',') == cells
}

pub spec fn resolve_cells(line_number: Int, pass: Pass, judged: Verdict) -> [[u8]] {
  [
    signed_decimal(line_number),
    route_cell(pass.flights),
    visible_cell(judged),
    status_cell(judged),
    dates_cell(judged),
    reason_cell(judged),
  ]
}

pub spec fn sweep_cells(line_number: Int, pass: Pass, span: Span) -> [[u8]] {
  judged = span.mistake.correction
  [
    signed_decimal(line_number),
    route_cell(pass.flights),
    date_text(span.from),
    date_text(span.to),
    date_text(span.mistake.old_date),
    status_cell(judged),
    dates_cell(judged),
    reason_cell(judged),
  ]
}

pub spec fn wallet_cells(entry: Entry) -> [[u8]] {
  [
    lines_cell(entry.line_numbers),
    route_cell(entry.pass.flights),
    visible_cell(entry.judged),
    status_cell(entry.judged),
    dates_cell(entry.judged),
    reason_cell(entry.judged),
    next_flight_cell(entry),
    next_date_cell(entry),
  ]
}

pub spec fn lines_cell(numbers: [Int]) -> [u8] {
  numbers.map(number => signed_decimal(number)).join(" ")
}

pub spec fn next_flight_cell(entry: Entry) -> [u8] {
  next = entry.next else return ""
  route_cell(entry.pass.flights.slice(next.at, next.at + next.dates.size) else [])
}

pub spec fn next_date_cell(entry: Entry) -> [u8] {
  if entry.next is some(next) { spaced_dates(next.dates) } else { "" }
}

spec fn visible_cell(judged: Verdict) -> [u8] {
  if judged is :expired(_) { "no" } else { "yes" }
}

pub spec fn route_cell(flights: [Flight]) -> [u8] {
  flights.map(flight => flight.origin + "-" + flight.destination).join(" ")
}

pub spec fn status_cell(judged: Verdict) -> [u8] {
  match judged {
    :current(_) => "current"
    :expired(_) => "expired"
    :uncertain(_) => "uncertain"
    :undated(_) => "undated"
  }
}

pub spec fn dates_cell(judged: Verdict) -> [u8] {
  match judged {
    :current(dates) | :expired(dates) => spaced_dates(dates)
    :uncertain(found) => found.map(dates => spaced_dates(dates)).join(" or ")
    :undated(_) => ""
  }
}

pub spec fn spaced_dates(dates: [Date]) -> [u8] { dates.map(date => date_text(date)).join(" ") }

pub spec fn reason_cell(judged: Verdict) -> [u8] {
  match judged {
    :undated(:no_offset(airport)) => "no offset for " + airport
    :undated(:no_such_issue_date) => "the issue date doesn't exist"
    :undated(:issued_after_scan) => "issued after the scan date"
    :undated(:no_plausible_dates) => "no plausible dates"
    :current(_) | :expired(_) | :uncertain(_) => ""
  }
}

// A cell that needs no quoting.
spec fn is_plain(cell: [u8]) -> Bool {
  every byte in cell { byte != ',' and byte != '\n' and byte != '"' }
}

pub proof fn resolve_cells_read_back(line_number: Int, pass: Pass, judged: Verdict) {
  spec cells = resolve_cells(line_number, pass, judged)
  claim has_cells(cells.join(",") + "\n", cells)

  route_is_plain(pass.flights)
  verdict_is_plain(judged)
  plain_cells_read_back(cells)
}

pub proof fn sweep_cells_read_back(line_number: Int, pass: Pass, span: Span) {
  spec cells = sweep_cells(line_number, pass, span)
  claim has_cells(cells.join(",") + "\n", cells)

  route_is_plain(pass.flights)
  verdict_is_plain(span.mistake.correction)
  plain_cells_read_back(cells)
}

pub proof fn wallet_cells_read_back(entry: Entry) {
  spec cells = wallet_cells(entry)
  claim has_cells(cells.join(",") + "\n", cells)

  route_is_plain(entry.pass.flights)
  verdict_is_plain(entry.judged)
  plain_cells_read_back(cells)
}

proof fn plain_cells_read_back(cells: [[u8]]) {
  require cells.size > 0, every cell in cells { is_plain(cell) }
  claim cells.join(",").parts(',') == cells
  claim not cells.join(",").has('\n') and not cells.join(",").has('"')

  earlier = cells[..cells.size - 1]
  if earlier.size > 0 { plain_cells_read_back(earlier) }
}

proof fn joined_is_plain(parts: [[u8]], separator: [u8]) {
  require is_plain(separator), every part in parts { is_plain(part) }
  claim is_plain(parts.join(separator))

  if parts.size > 1 { joined_is_plain(parts[..parts.size - 1], separator) }
}

proof fn route_is_plain(flights: [Flight]) {
  claim is_plain(route_cell(flights))

  joined_is_plain(flights.map(flight => flight.origin + "-" + flight.destination), " ")
}

proof fn reading_is_plain(dates: [Date]) { claim is_plain(spaced_dates(dates)) }

proof fn verdict_is_plain(judged: Verdict) {
  claim is_plain(status_cell(judged))
    and is_plain(dates_cell(judged))
    and is_plain(reason_cell(judged))

  match judged {
    :current(dates) | :expired(dates) => reading_is_plain(dates)
    :uncertain(found) => {
      // Each reading is plain, and so is the word between them.
      prove every dates in found { is_plain(spaced_dates(dates)) }
    }
    :undated(_) => {}
  }
}
