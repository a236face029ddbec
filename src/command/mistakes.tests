// How a mistake in any file is reported, and slips in numbers that could be misread.
import server/scenarios { run_command, write_file }
import ../main { VillageFiles, bad_input, in_village }
import ./villages { four_stop_village }

test "a mistake in the input names its file and line" with scenarios {
  in_village(four_stop_village, () => {
    write_file("empty", "")
    expect run_command("fares --ridership kept --zones 2 --out plan")
      == bad_input(`kept, line 1: no column is called "trips"`)
    expect run_command("fares --ridership trips --protected empty --zones 2 --out plan")
      == bad_input("empty: the file is empty")
    expect run_command("lost --ridership trips --zones 2 --out plan")
      == bad_input("lost: no such file or folder")
    expect run_command("fares --ridership trips --zones 0 --out plan")
      == bad_input("--zones: must be at least 1 (see --help)")
  })
}

test "a cell can't hide the message about it, or add a line" with scenarios {
  in_village(four_stop_village, () => {
    write_file("kept", "from,to\nHall,\"\u{1b}[8m\nSpa\"\n")
    expect run_command("fares --ridership trips --protected kept --zones 2 --out plan")
      == bad_input(
        "kept, line 2: \"\u{fffd}[8m\u{fffd}Spa\" "
          + "isn't one of the stops along the top of the fare table"
      )
  })
}

test "a footnote's mark isn't read as a digit" with scenarios {
  in_village(four_stop_village, () => {
    write_file("noted", ",Hall,Farm\nFarm,300①\n")
    write_file("none", "from,to,trips\n")
    expect run_command("noted --ridership none --zones 2 --out plan") == bad_input(
      `noted, line 2: the fare to "Hall" is "300①", `
        + "which isn't a whole number of yen from 0 to 1,000,000,000"
    )

    write_file("noted", "from,to,trips\nHall,Spa,12²\n")
    expect run_command("fares --ridership noted --zones 2 --out plan")
      == bad_input(`noted, line 2: "12²" isn't a whole number of trips`)
  })
}

test "a fare of 1,000 without quotes isn't read as ¥1" with scenarios {
  village = VillageFiles { fares: ",Hall,Farm,Spa\nFarm,300\nSpa,500,1,000\n" }
  in_village(village, () => {
    expect run_command("fares --ridership trips --zones 3 --out plan") == bad_input(
      `fares, line 3: "1,000" could be one fare or two. `
        + "Leave out the comma if it's one, or put 円 after the first if it's two"
    )
  })
}

test "1,200 trips without quotes aren't read as 1" with scenarios {
  in_village(four_stop_village, () => {
    write_file("typed", "from,to,trips,note\nHall,Spa,1,200,\n")
    expect run_command("fares --ridership typed --zones 3 --out plan")
      == bad_input("typed, line 2: this row has more cells than the first row")
  })
}

test "a damaged file is planned or refused, and never crashes the command" (
  file: u8,
  position: u8,
  new_byte: u8?,
) with scenarios {
  village = four_stop_village
  (name, text) =
    [("fares", village.fares), ("trips", village.trips), ("kept", village.kept)][file % 3]
  var damaged = copy text.bytes
  at = Int(position) % damaged.size
  if new_byte is some(byte) { damaged[at] = byte } else { damaged.truncate(at) }
  in_village(village, () => {
    write_file(name, damaged)
    ran = run_command("fares --ridership trips --protected kept --zones 2 --out plan")
    expect ran.exit_code is 0 | 1 | 2
    expect (ran.exit_code == 0) == (scenarios.read_file("plan/zones.csv") is not none)
  })
}
