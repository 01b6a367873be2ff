// Turns a day number into a date.
import time { Date }

pub type DayOfYear = Int where 1 <= it <= 366

pub const minutes_per_day = 24 * 60

pub spec fn is_leap_year(year: Int) -> Bool {
  year % 4 == 0 and (year % 100 != 0 or year % 400 == 0)
}

// Returns none if the year lacks that day, or is outside the calendar's years, 0 to 9999.
pub fn date_in_year(year: Int, day: DayOfYear) -> Date? {
  claim (result is not none) == (0 <= year <= 9999 and (day <= 365 or is_leap_year(year)))
  claim every date: Date {
    (result == date) == (date.year == year and date.day_of_year() == day)
  }

  new_year = try Date.of(year, 1, 1)
  date = try new_year.plus_days(day - 1)
  if date.year == year { date } else { none }
}

pub proof fn years_are_near(date: Date, other: Date) {
  claim if other.day_number() - date.day_number() <= 365 { other.year <= date.year + 1 }
}

pub proof fn day_recurs_yearly(date: Date, other: Date) {
  claim if date.day_of_year() == other.day_of_year() and date != other {
    (other.day_number() - date.day_number()).abs() >= 365
  }
}

pub proof fn eight_years_at_most(date: Date, other: Date) {
  claim if other.day_number() - date.day_number() <= 7 * 365 { other.year <= date.year + 8 }
}
