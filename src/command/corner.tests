// The fare table's first cell, which may be blank, a label, or a stop if the corner was left out.
import server/scenarios { CommandResult, run_command }
import ../main { VillageFiles, bad_input, in_village, rows_of, was_anything_written }

test "a half table with no corner doesn't lose its first stop" with scenarios {
  village = VillageFiles { fares: "A,B,C\nB,200\nC,300,400\n", trips: "from,to,trips\nC,B,50\n" }
  in_village(village, () => {
    expect run_command("fares --ridership trips --zones 3 --out plan") == bad_input(
      `fares, line 1: the first cell, "A", could be a stop or a label. `
        + "Either put a blank corner cell before it if it's a stop, or empty it if it's a label"
    )

    expect not was_anything_written()
  })
}

// This is the limit that README.md warns of: the file is also a table of B, C and D with a label.
test "a half table with no corner and a way back filled in is read as having a label"
    with scenarios {
  in_village(VillageFiles { fares: "A,B,C,D\nB,200,,450\nC,300,400\nD,500,600,700\n" }, () => {
    expect run_command("fares --ridership trips --zones 4 --out plan").exit_code == 0
    expect rows_of("plan/zones.csv")[1..].map(row => row[0]) == ["B", "C", "D"]
  })
}

test "a half table with a blank corner may have fares from a stop to itself" with scenarios {
  village = VillageFiles { fares: ",B,C\nB,200\nC,300,400\n", trips: "from,to,trips\nC,B,50\n" }
  in_village(village, () => {
    stdout = """
      2 stops in 2 groups with matching fares became 2 zones.
      Cheaper journeys:   0 of 4
      Protected journeys: 0 kept
      Yearly cost:        ¥0 (income goes from ¥15,000 to ¥15,000)
      No other choice of zones keeps the protected fares and loses less.

      """
    expect run_command("fares --ridership trips --zones 3 --out plan") == CommandResult { stdout }
  })
}

test "a full table with a label may have fares from a stop to itself" with scenarios {
  village = VillageFiles {
    fares: "乗車,B,C\nB,200,300\nC,300,400\n",
    trips: "from,to,trips\nC,B,50\nC,C,10\n",
  }

  in_village(village, () => {
    stdout = """
      2 stops in 2 groups with matching fares became 1 zone.
      Cheaper journeys:   3 of 4
      Protected journeys: 0 kept
      Yearly cost:        ¥7,000 (income goes from ¥19,000 to ¥12,000)
      No other choice of zones keeps the protected fares and loses less.

      """
    expect run_command("fares --ridership trips --zones 1 --out plan") == CommandResult { stdout }
  })
}

test "a half table with a label may have zeros on its diagonal" with scenarios {
  village = VillageFiles {
    fares: "stop,A,B,C\nA,0\nB,200,-\nC,300,400,0\n",
    trips: "from,to,trips\nC,B,50\nC,A,5\n",
  }

  in_village(village, () => {
    stdout = """
      3 stops in 3 groups with matching fares became 2 zones.
      Cheaper journeys:   2 of 6
      Protected journeys: 0 kept
      Yearly cost:        ¥500 (income goes from ¥21,500 to ¥21,000)
      No other choice of zones keeps the protected fares and loses less.

      """
    expect run_command("fares --ridership trips --zones 2 --out plan") == CommandResult { stdout }
  })
}
