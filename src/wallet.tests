import ./helpers { barcode_of, on, world }

// The line numbers of each entry, if all the barcodes are saved on 2026-12-20, which is today.
fn order(barcodes: [Text]) -> Text {
  lines = List.filled_by(barcodes.size, at => Line {
    number: at + 1,
    scan: saved_line.parse("2026-12-20,{barcodes[at]}"),
  })

  list(lines, world, on("2026-12-20"), 2).map(entry => "{entry.line_numbers}").join(" ")
}

fn from_london(day: Int, name: Str = "DOE") -> Text {
  barcode_of([("LHRJFK", day)]).replace("DOE", name)
}

expect order([]) == ""

test "lines with the same barcode are one pass, and another passenger's is separate" {
  expect order([from_london(5), from_london(5, "ROE"), from_london(5) + "  "]) == "[1, 3] [2]"
}

test "next flights come first, then other visible passes, then hidden ones from the latest" {
  expect order([340, 345, 353, 366, 20, 354].map(day => from_london(day)))
    == "[6] [5] [3] [4] [2] [1]"
}

test "ties go by first line number, and not by the barcode or a later line" {
  day = each(5, 366, 340)
  expect order(["ROE", "ZOE", "DOE", "ROE"].map(name => from_london(day, name))) == "[1, 4] [2] [3]"
}

test "a hidden pass goes by its last flight, even if an earlier one has a later date" {
  expect order([barcode_of([("AKLHNL", 341), ("HNLLAX", 340)]), from_london(341)]) == "[2] [1]"
}
