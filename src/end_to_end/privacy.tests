// No command prints a passenger's name or booking code.
import server/scenarios { CommandResult, run_command, write_file }
import ../helpers { barcode_for }
import ../main { with_samples }
import ./trips { Hops, pass_of }

test "swapping the two files doesn't print a passenger's name or booking code" with scenarios {
  with_samples(() => {
    stderr = "passdate: passes: \"airport: there's no column with this name, on line 1\"\n"
    expect run_command("resolve airports --airports passes")
      == CommandResult { exit_code: 2, stderr }
  })
}

type Letter = u8 where 'A' <= it <= 'Z'
data Traveler { name: [Letter; 8], booking_code: [Letter; 6] }
type Damage = intact | cut_at(u8) | changed(at: u8, to: Ascii)
type Ascii = u8 where it < 128
type Barcodes = List<(Hops, Damage)> where 1 <= it.size <= 3

fn passes_file(barcodes: Barcodes, traveler: Traveler) -> List<u8> {
  var file = List<u8>()
  for (hops, damage) in barcodes {
    var line = barcode_for(pass_of(hops, 1)).bytes
      .replace("DOE/JANE", traveler.name)
      .replace("ABC123", traveler.booking_code)
    match damage {
      :intact => {}
      :cut_at(at) => line.truncate(Int(at) % line.size)
      :changed(at, to) => line[Int(at) % line.size] = to
    }

    file.extend(line)
    file.push('\n')
  }

  file
}

test "nothing that's printed depends on who's flying, wherever the passes are given" (
  barcodes: Barcodes,
  one: Traveler,
  other: Traveler,
) with scenarios {
  with_samples(() => {
    for command in ["resolve --scanned 2028-12-29", "sweep --from 2028-12-29 --to 2028-12-31"] {
      for files in ["passes --airports airports", "airports --airports passes"] {
        write_file("passes", passes_file(barcodes, one))
        printed = run_command("{command} {files}")
        write_file("passes", passes_file(barcodes, other))
        expect run_command("{command} {files}") == printed
      }
    }
  })
}

// Each line gets its own seat, so that damage can't make two lines the same for just one traveler.
fn saved_file(barcodes: Barcodes, traveler: Traveler) -> List<u8> {
  var file = List<u8>()
  for index, drawn in barcodes {
    line = passes_file([drawn], traveler).replace("012A", "{index}{index}{index}A")
    file.extend(concat(["2028-12-29,", line, "2028-12-30,", line]))
  }

  file
}

test "nothing that a wallet prints depends on who's flying" (
  barcodes: Barcodes,
  one: Traveler,
  other: Traveler,
) with scenarios {
  with_samples(() => {
    for files in ["saved --airports airports", "airports --airports saved"] {
      write_file("saved", saved_file(barcodes, one))
      printed = run_command("wallet --today 2028-12-29 {files}")
      write_file("saved", saved_file(barcodes, other))
      expect run_command("wallet --today 2028-12-29 {files}") == printed
    }
  })
}
