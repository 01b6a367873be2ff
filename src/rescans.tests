import ./helpers { barcode_of, on, world }

// The order of the saved dates mustn't matter, so this tries them both ways round.
fn judge(day: Int, saved: [Str], today: Str, issued: Str? = none) -> Verdict {
  pass = barcode.parse(barcode_of([("LHRJFK", day)], issued))
  judged = resolve(pass, world, saved.map(on), on(today), 2).judged
  expect resolve(pass, world, saved.reversed().map(on), on(today), 2).judged == judged
  judged
}

test "a used pass doesn't come back" {
  expect judge(355, ["2025-12-19"], each("2025-01-01", "2025-12-23"))
    == :current([on("2025-12-21")])
  expect judge(355, ["2025-12-19"], each("2025-12-24", "2026-04-15", "2026-12-20", "9999-12-31"))
    == :expired([on("2025-12-21")])
}

test "a pass that was over when it was saved is current on an earlier day" {
  expect judge(2, ["2027-01-10"], "2026-12-30") == :current([on("2027-01-02")])
}

test "a pass with several readings is uncertain, even when all are over" {
  expect judge(170, ["2024-12-20"], "2027-03-01")
    == :uncertain([[on("2024-06-18")], [on("2025-06-19")]])
}

test "another scan narrows the readings to those that both have" {
  expect judge(170, ["2026-12-20", "2026-06-18"], "2026-12-20") == :expired([on("2026-06-19")])
  expect judge(170, ["2026-12-20", "2027-12-20"], "2026-12-20") == :current([on("2027-06-19")])
}

test "scans that share no reading pool them, once each and earliest first" {
  // Each two of the first three that are neighbors do share one.
  expect judge(170, ["2027-12-20", "2026-12-20", "2025-12-20", "2026-12-21"], "2030-01-01")
    == :uncertain([[on("2025-06-19")], [on("2026-06-19")], [on("2027-06-19")], [on("2028-06-18")]])
}

test "a scan with no reading is left aside" {
  expect judge(273, ["2026-01-01", "2026-09-27"], "2026-09-28", "6269")
    == :current([on("2026-09-30")])
  expect judge(366, ["2024-12-30", "2026-12-30"], "2026-12-30") == :expired([on("2024-12-31")])
}

test "a pass with no reading has the reason of its latest saved date, whatever today is" {
  today = each("2026-01-01", "2027-01-01")
  expect judge(200, ["2026-01-01", "2026-09-27", "2026-02-01"], today, "6269")
    == :undated(:no_plausible_dates)
  expect judge(200, ["2026-01-01", "2024-09-27"], today, "6269") == :undated(:issued_after_scan)
}

test "a long trip that's saved over 270 days early stays hidden after another scan" {
  // README.md has this as a limit.
  pass = barcode.parse(barcode_of([("LHRJFK", 272), ("LHRDEL", 107)]))
  expect resolve(pass, world, [on("2026-01-01"), on("2026-09-28")], on("2026-09-29"), 2).judged
    == :expired([on("2025-09-29"), on("2026-04-17")])
  expect verdict.resolve(pass, world, on("2026-09-28")).is_visible()
}

// The last day on which a pass that's saved on 2027-03-01 is shown.
fn last_shown(flights: [(Str, Int)], keep: DaysKept) -> Date {
  pass = barcode.parse(barcode_of(flights))
  saved = on("2027-03-01")
  var today = saved
  loop {
    tomorrow = today.plus_days(1) else panic("the pass is hidden at last")
    if resolve(pass, world, [saved], tomorrow, keep).judged is :expired(_) { return today }
    today = tomorrow
  }
}

test "a used pass is kept for the days that are asked for" {
  expect last_shown([(each("LHRJFK", "DELLHR"), 69)], 0) == on("2027-03-10")

  route = each("LHRJFK", "DELLHR", "JFKLHR")
  expect last_shown([(route, 69)], 1) == on("2027-03-11")
  expect last_shown([(route, 69)], 30) == on("2027-04-09")
  expect last_shown([(route, 69)], 365) == on("2028-03-09")
}

test "a pass that's kept for no days is still shown while its last flight may be yet to leave" {
  expect last_shown([("JFKLHR", 69)], 0) == on("2027-03-11")
  expect last_shown([("LHRJFK", 69), ("JFKLAX", 69)], 0) == on("2027-03-11")
  expect last_shown([("JFKLHR", 69), ("LHRDEL", 69)], 0) == on("2027-03-10")
}

test "the days are counted from the last flight, even if an earlier one has a later date" {
  expect last_shown([("AKLHNL", 70), ("HNLLAX", 69)], each(0, 1)) == on("2027-03-11")
  expect last_shown([("AKLLHR", 70), ("LHRDEL", 69)], 0) == on("2027-03-10")
}
