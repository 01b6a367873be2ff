import ./barcode { full }
import ./helpers { on }

test "a wallet's line has a saved date and a barcode, which may hold a comma" {
  scan = parse("2028-02-29,{full.replace("DESMARAIS", each("DESMARAIS", "SMITH, JR"))}")
  expect scan.saved == on("2028-02-29") and scan.pass == barcode.parse(full)
}

test "a wallet's line needs a real date and a comma before anything else" {
  start = each("", ",", "2026-02-30,", "2026-12-19 ", " 2026-12-19,", "2026-12-19 ,", "2026-1-9,")
  expect parse("{start}{each(full, "M1DOE")}") fails :no_saved_date
  expect parse("2026-12-19") fails :no_saved_date
}

test "a saved barcode is damaged just as it would be alone" {
  expect parse("2026-12-19,") fails :cut_short
  expect parse("2026-12-19, {full}") fails :not_a_pass
  expect parse("2026-12-19,{full[..30]}   ") fails :bad_airport
  expect parse("2026-12-19,{full}\r2026-12-19,{full}") fails :second_barcode
}

test "only the saved date and trailing spaces are left out of a pass's identity" {
  identity = parse("2026-12-19,{full}").identity
  expect parse("2027-01-02,{full}{each("", " ", "   ")}").identity == identity
  other = each(full + "\t", full + "X", full.replace("LUC", "LUZ"), full.replace("001A", "001B"))
  expect parse("2026-12-19,{other}").identity != identity
}
