// Writes results as CSV. No cell can hold a comma or a quote, so none needs quoting.
import ./barcode { Pass }
import ./readings { Reading }
import ./sweep { Span }
import ./verdict { Reason, Verdict }

pub const resolve_header = "line,flights,visible,status,dates,reason\n"

pub fn resolve_row(line_number: Int, pass: Pass, judged: Verdict) -> Text {
  visible = if judged.is_visible() { "yes" } else { "no" }
  "{line_number},{route(pass)},{visible},{verdict_cells(judged)}\n"
}

pub const sweep_header = "line,flights,hidden_from,hidden_to,old_date,status,dates,reason\n"

pub fn sweep_row(line_number: Int, pass: Pass, span: Span) -> Text {
  correction = verdict_cells(span.mistake.correction)
  "{line_number},{route(pass)},{span.from},{span.to},{span.mistake.old_date},{correction}\n"
}

fn route(pass: Pass) -> Text {
  pass.flights.map(flight => "{flight.origin}-{flight.destination}").join(" ")
}

// The cells status, dates and reason.
fn verdict_cells(judged: Verdict) -> Text {
  match judged {
    :current(dates) => "current,{reading_text(dates)},"
    :expired(dates) => "expired,{reading_text(dates)},"
    :uncertain(found) => "uncertain,{found.map(reading_text).join(" or ")},"
    :undated(reason) => "undated,,{reason_text(reason)}"
  }
}

fn reading_text(dates: Reading) -> Text { dates.map(date => "{date}").join(" ") }

fn reason_text(reason: Reason) -> Text {
  match reason {
    :no_offset(airport) => "no offset for {airport}"
    :no_such_issue_date => "the issue date doesn't exist"
    :issued_after_scan => "issued after the scan date"
    :no_plausible_dates => "no plausible dates"
  }
}
