// The app's older C function, which is in legacy/. old_app.c is the glue that calls it.

// The date that it gives a flight, as the start of that day in UTC, and whether it hides the pass.
pub data Guess { flight: Moment, is_hidden: Bool }

pub port OldApp {
  guess(last_flight_day: u16, now: Moment) readonly -> Guess
}
