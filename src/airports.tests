import ./helpers { airports_file }

test "offsets are read in minutes, to both ends of their range" {
  offsets = parse("airport,name,offset\nKTM,Kathmandu,+05:45\nYYT,St John's, -03:30\n")
  expect offsets.keys() == ["KTM", "YYT"] and offsets.values() == [345, -210]
  expect parse_offset("+14:00") == 840 and parse_offset("-12:00") == -720
}

test "every offset is read back" {
  for minutes in -720..=840 {
    expect parse(airports_file(Map.of_pairs([("LHR", minutes)]))).get("LHR") == minutes
  }
}

test "an offset in another form, or that no clock has, is refused" {
  offset = each("5", "05:00", "+5:00", "+05:60", "+-5:00", "+14:01", "-12:01")
  expect parse("airport,offset\nLHR,{offset}\n") fails Problem.bad_offset("LHR")
}

test "an airport has one offset" {
  expect parse("airport,offset\nLHR,+00:00\nLHR,+01:00\n") fails Problem.repeated("LHR")
}

test "a code that no barcode could match is refused" {
  expect parse("airport,offset\n{each("lhr", "EGLL")},+00:00\n") fails csv.RecordError {
    line: 2,
    ..,
  }
}
