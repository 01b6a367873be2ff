// The trips that this folder's generated tests draw.
import time { Date }
import ../barcode { Airport, Pass }
import ../helpers { Stop, on, pass_for, shifted }

pub type Origin = lhr | akl | hnl

pub fn Origin.airport(self) -> Airport { @name.upper_ascii() }

pub type DaysLater = Int where -2 <= it <= 300
pub type Hops = List<(Origin, DaysLater)> where 1 <= it.size <= 4

// Counts from shortly before the end of a leap year.
pub fn day_after(days: Int) -> Date { shifted(on("2028-12-29"), days) }

pub fn pass_of(hops: Hops, issued_before: DaysLater?) -> Pass {
  var days = 0, stops = List<Stop>()
  for (origin, days_later) in hops {
    days += days_later
    stops.push(Stop { origin: origin.airport(), date: day_after(days) })
  }

  pass_for(stops, issued_before.map(before => day_after(-before)))
}
