// Writes results as CSV. No cell can hold a comma or a quote, so none needs quoting.
import ./barcode { Flight, Pass }
import ./readings { Reading }
import ./rows {
  dates_cell, has_cells, lines_cell, next_date_cell, next_flight_cell, reason_cell, resolve_cells,
  route_cell, spaced_dates, status_cell, sweep_cells, wallet_cells,
}
import ./sweep { Span }
import ./verdict { Reason, Verdict }
import ./wallet { Entry }

pub const resolve_header = "line,flights,visible,status,dates,reason\n"

pub fn resolve_row(line_number: Int, pass: Pass, judged: Verdict) -> Text {
  claim has_cells(result, resolve_cells(line_number, pass, judged)) by {
    spec cells = resolve_cells(line_number, pass, judged)
    prove result == cells.join(",") + "\n" by { unfold cells.join(",") 6 }
    rows.resolve_cells_read_back(line_number, pass, judged)
  }

  "{line_number},{route(pass.flights)},{visible(judged)},{verdict_cells(judged)}\n"
}

pub const sweep_header = "line,flights,hidden_from,hidden_to,old_date,status,dates,reason\n"

pub fn sweep_row(line_number: Int, pass: Pass, span: Span) -> Text {
  claim has_cells(result, sweep_cells(line_number, pass, span)) by {
    spec cells = sweep_cells(line_number, pass, span)
    prove result == cells.join(",") + "\n" by { unfold cells.join(",") 8 }
    rows.sweep_cells_read_back(line_number, pass, span)
  }

  flights = route(pass.flights)
  correction = verdict_cells(span.mistake.correction)
  "{line_number},{flights},{span.from},{span.to},{span.mistake.old_date},{correction}\n"
}

pub const wallet_header = "lines,flights,visible,status,dates,reason,next_flight,next_date\n"

pub fn wallet_row(entry: Entry) -> Text {
  claim has_cells(result, wallet_cells(entry)) by {
    spec cells = wallet_cells(entry)
    prove result == cells.join(",") + "\n" by { unfold cells.join(",") 8 }
    rows.wallet_cells_read_back(entry)
  }

  lines = lines_text(entry.line_numbers)
  flights = route(entry.pass.flights)
  judged = entry.judged
  "{lines},{flights},{visible(judged)},{verdict_cells(judged)},{next_cells(entry)}\n"
}

fn lines_text(numbers: [Int]) -> Text {
  claim result == lines_cell(numbers)

  numbers.map(number => "{number}").join(" ")
}

// The cells next_flight and next_date.
fn next_cells(entry: Entry) -> Text {
  claim result == next_flight_cell(entry) + "," + next_date_cell(entry)

  next = entry.next else return ","
  "{route(entry.pass.flights[next.at..next.at + next.dates.size])},{reading_text(next.dates)}"
}

fn route(flights: [Flight]) -> Text {
  claim result == route_cell(flights)

  flights.map(flight => "{flight.origin}-{flight.destination}").join(" ")
}

fn visible(judged: Verdict) -> Str {
  if judged.is_visible() { "yes" } else { "no" }
}

// The cells status, dates and reason.
fn verdict_cells(judged: Verdict) -> Text {
  claim result == status_cell(judged) + "," + dates_cell(judged) + "," + reason_cell(judged)

  match judged {
    :current(dates) => "current,{reading_text(dates)},"
    :expired(dates) => "expired,{reading_text(dates)},"
    :uncertain(found) => "uncertain,{found.map(reading_text).join(" or ")},"
    :undated(reason) => "undated,,{reason_text(reason)}"
  }
}

fn reading_text(dates: Reading) -> Text {
  claim result == spaced_dates(dates)

  dates.map(date => "{date}").join(" ")
}

fn reason_text(reason: Reason) -> Text {
  match reason {
    :no_offset(airport) => "no offset for {airport}"
    :no_such_issue_date => "the issue date doesn't exist"
    :issued_after_scan => "issued after the scan date"
    :no_plausible_dates => "no plausible dates"
  }
}
