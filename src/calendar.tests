test "day 366 exists only in a leap year" {
  expect date_in_year(each(1900, 2026, 2027, 2100, 9999), 366) is none
  expect date_in_year(2000, 366) == Date.of(2000, 12, 31)
  expect date_in_year(2028, 366) == Date.of(2028, 12, 31)
}

test "day 60 moves with the leap day" {
  expect date_in_year(2027, 60) == Date.of(2027, 3, 1)
  expect date_in_year(2028, 60) == Date.of(2028, 2, 29)
}

test "a year outside the calendar has no days" { expect date_in_year(each(-1, 10_000), 1) is none }
