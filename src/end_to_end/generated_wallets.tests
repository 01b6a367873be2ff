// Runs wallet on generated passes.
import random
import time { Date }
import server/scenarios { CommandResult, run_command }
import ../airports { Offsets }
import ../helpers { Stop, barcode_for, pass_for }
import ../main { run_wallet_on, with_airports }
import ../verdict { DaysKept }
import ../wallet_model
import ./trips { Origin, day_after }

// These reach other years often, and also land within a day or two of a flight.
type Seasons = Int where -5 <= it <= 5
type FewDays = Int where -3 <= it <= 3
data When { seasons: Seasons, days: FewDays }

fn When.date(self) -> Date { day_after(@seasons * 122 + @days) }

type Stops = List<(Origin, When)> where 1 <= it.size <= 3
data Ticket { stops: Stops, issued: When? }
type Tickets = List<Ticket> where 1 <= it.size <= 4
data Saving { ticket: u8, saved: When, is_padded: Bool }
type Savings = List<Saving> where it.size <= 12

fn Ticket.barcode(self) -> Text {
  stops = @stops.map(((origin, when)) => Stop { origin: origin.airport(), date: when.date() })
  barcode_for(pass_for(stops, @issued.map(when => when.date())))
}

fn saved_lines(tickets: Tickets, savings: Savings) -> List<Text> {
  savings.map(saving => {
    padding = if saving.is_padded { "  " } else { "" }
    "{saving.saved.date()},{tickets[Int(saving.ticket) % tickets.size].barcode()}{padding}"
  })
}

test "a wallet agrees with a plain model, as time passes and with its lines shuffled" (
  tickets: Tickets,
  savings: Savings,
  akl: airports.Offset,
  hnl: airports.Offset?,
  todays: [When; 2],
  keep: DaysKept,
  seed: u64,
) with scenarios {
  var offsets: Offsets = Map.of_pairs([("LHR", 0), ("AKL", akl)])
  if hnl is some(offset) { offsets["HNL"] = offset }
  var lines = saved_lines(tickets, savings), rng = random.new(seed)
  with_airports(offsets, () => {
    for today in todays {
      for (option, days) in [("", 2), (" --keep 0", 0), (" --keep {keep}", Int(keep))] {
        stdout = wallet_model.table_for(lines, offsets, today.date(), days)
        command = "wallet - --airports airports --today {today.date()}{option}"
        expect run_command(command, input: lines.join("\n")) == CommandResult { stdout }
      }

      rng.shuffle(edit lines)
    }
  })
}

// Each flight leaves some minutes after the one before. The first counts from a midnight in UTC.
type Minutes = Int where 0 <= it <= 3 * 24 * 60
type Departures = List<(Origin, Minutes)> where 1 <= it.size <= 9

// This begins with the times at which flights really leave, and not with the wallet's rules.
test "a wallet names each flight of a real trip on the UTC day that it leaves" (
  departures: Departures,
  offsets: [airports.Offset; 3],
  keep: DaysKept,
) with scenarios {
  var now = day_after(0).start_of_day(), stops = List<Stop>(), utc_days = List<Date>()
  for (origin, minutes) in departures {
    now += 1m * minutes
    stops.push(Stop { origin: origin.airport(), date: time.date(now + 1m * offsets[Int(origin)]) })
    utc_days.push(time.date(now))
  }

  pass = pass_for(stops, none)
  line = "{day_after(-7)},{barcode_for(pass)}"
  by_airport: Offsets = Map.of(Origin.all, origin => (origin.airport(), offsets[Int(origin)]))
  with_airports(by_airport, () => {
    for at, flight in pass.flights {
      row = run_wallet_on([line], "{utc_days[at]}", keep: "{keep}").stdout.lines()[1]
      expect named_flights(row).has("{flight.origin}-{flight.destination} {stops[at].date}")
    }
  })
}

// Pairs each flight in a row's next_flight with its date in next_date.
fn named_flights(row: Str) -> List<Text> {
  cells = row.split(',').list()
  routes = cells[6].words().list()
  dates = cells[7].words().list()
  List.filled_by(routes.size, at => "{routes[at]} {dates[at]}")
}
