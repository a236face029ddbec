// Protected journeys, and the refusal when they can't be kept.
import server/scenarios { CommandResult, run_command }
import ../main { VillageFiles, in_village, lines_of, was_anything_written, zones_written }
import ./villages { example_village, four_stop_village }

test "the example in README.md keeps its two protected fares" with scenarios {
  in_village(example_village, () => {
    stdout = """
      9 stops in 8 groups with matching fares became 5 zones.
      Cheaper journeys:   16 of 72
      Protected journeys: 2 kept
      Yearly cost:        ¥8,700 (income goes from ¥1,640,700 to ¥1,632,000)
      No other choice of zones keeps the protected fares and loses less.

      """
    expect run_command("fares --ridership trips --protected kept --zones 5 --out plan")
      == CommandResult { stdout }
    expect zones_written() == ["1", "1", "1", "1", "2", "3", "4", "4", "5"]
  })
}

test "matching stops are parted if that keeps a protected fare" with scenarios {
  in_village(four_stop_village, () => {
    stdout = """
      4 stops in 3 groups with matching fares became 2 zones.
      Cheaper journeys:   6 of 12
      Protected journeys: 1 kept
      Yearly cost:        ¥100,000 (income goes from ¥226,000 to ¥126,000)
      No other choice of zones keeps the protected fares and loses less.

      """
    expect run_command("fares --ridership trips --protected kept --zones 2 --out plan")
      == CommandResult { stdout }
    expect lines_of("plan/zones.csv") == ["stop,zone", "Hall,1", "Post,2", "Farm,2", "Spa,1"]
  })
}

test "nothing is written if the protected journeys don't fit" with scenarios {
  in_village(four_stop_village, () => {
    stderr = """
      fare-zones: could not fit the protected journeys into 1 zone, so nothing was written.
      It can't be done without more zones. The nearest plan found would cut:
        Hall → Spa: ¥500 to ¥100

      """
    expect run_command("fares --ridership trips --protected kept --zones 1 --out plan")
      == CommandResult { exit_code: 1, stderr }
    expect not was_anything_written()
  })
}

test "a refusal blames the way back only for the journeys that it undercuts" with scenarios {
  village = VillageFiles {
    fares: ",Hall,Farm,Spa\nHall,,300,500\nFarm,250,,200\nSpa,500,150,\n",
    kept: "from,to\nHall,Farm\nFarm,Hall\nHall,Spa\n",
  }

  in_village(village, () => {
    stderr = """
      fare-zones: could not fit the protected journeys into 1 zone, so nothing was written.
      The app has one price for both ways, and the way back is cheaper:
        Hall → Farm: ¥300 to ¥250

      """
    expect run_command("fares --ridership trips --protected kept --zones 1 --out plan")
      == CommandResult { exit_code: 1, stderr }
  })
}

test "with a step, a cheaper way back is still blamed first, at its own fare" with scenarios {
  village = VillageFiles {
    fares: ",Hall,Farm,Spa\nHall,,380,500\nFarm,350,,200\nSpa,500,200,\n",
    trips: "from,to,trips\nHall,Farm,10\n",
    kept: "from,to\nHall,Farm\n",
  }

  in_village(village, () => {
    stderr = """
      fare-zones: could not fit the protected journeys into 3 zones, so nothing was written.
      The app has one price for both ways, and the way back is cheaper:
        Hall → Farm: ¥380 to ¥350

      """
    expect run_command("fares --ridership trips --protected kept --zones 3 --step 100 --out plan")
      == CommandResult { exit_code: 1, stderr }
    expect not was_anything_written()
  })
}
