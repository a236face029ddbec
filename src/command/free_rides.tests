// Zeros and the word "free" in the fare table.
import server/scenarios { CommandResult, run_command }
import ../main {
  VillageFiles, bad_input, in_village, lines_of, was_anything_written, zones_written,
}

test "a ride may be free one way" with scenarios {
  village = VillageFiles {
    fares: ",役場,診療所,駅\n役場,,200,300\n診療所,無料,,400\n駅,300,400,\n",
    trips: "from,to,trips\n役場,診療所,100\n駅,役場,50\n",
  }

  in_village(village, () => {
    stdout = """
      3 stops in 3 groups with matching fares became 3 zones.
      Cheaper journeys:   1 of 6
      Protected journeys: 0 kept
      Yearly cost:        ¥20,000 (income goes from ¥35,000 to ¥15,000)
      No other choice of zones keeps the protected fares and loses less.
      Note: 1 journey costs more than the way back, and the app has one price for both ways.

      """
    expect run_command("fares --ridership trips --zones 3 --out plan") == CommandResult { stdout }
  })
}

test "a 0 is a free ride if its way back is free or a dash" with scenarios {
  village = VillageFiles {
    fares: ",A,B,C\nA,Free,0,0\nB,FREE,0,400\nC,-,400,\n",
    trips: "from,to,trips\nB,C,10\nA,B,70\n",
  }

  in_village(village, () => {
    stdout = """
      3 stops in 2 groups with matching fares became 2 zones.
      Cheaper journeys:   0 of 7
      Protected journeys: 0 kept
      Yearly cost:        ¥0 (income goes from ¥4,000 to ¥4,000)
      No other choice of zones keeps the protected fares and loses less.

      """
    expect run_command("fares --ridership trips --zones 3 --out plan") == CommandResult { stdout }
  })
}

test "zeros in the unused half don't make every ride free" with scenarios {
  village = VillageFiles {
    fares: ",A,B,C\nA,0,0,0\nB,200,0,0\nC,300,400,0\n",
    trips: "from,to,trips\nB,A,100\nC,A,50\n",
  }

  in_village(village, () => {
    expect run_command("fares --ridership trips --zones 3 --out plan") == bad_input(
      `fares, line 2: the fare from "A" to "B" is 0, but the way back is ¥200. `
        + `Instead, leave the cell blank, or write "free" if the ride really is free`
    )

    expect not was_anything_written()
  })
}

test "one stray 0 in a full table is refused" with scenarios {
  village = VillageFiles {
    fares: ",役場,診療所,駅\n役場,,¥200,¥300\n診療所,¥200,,¥400\n駅,¥300,¥0,\n",
    trips: "from,to,trips\n役場,駅,50\n",
  }

  in_village(village, () => {
    expect run_command("fares --ridership trips --zones 3 --out plan") == bad_input(
      `fares, line 4: the fare from "駅" to "診療所" is 0, but the way back is ¥400. `
        + `Instead, leave the cell blank, or write "free" if the ride really is free`
    )

    expect not was_anything_written()
  })
}

test "a free round trip stays free, and a 0 from a stop to itself is ignored" with scenarios {
  village = VillageFiles {
    fares: ",A,B,C\nA,free\nB,200,0\nC,300,300\n",
    trips: "from,to,trips\nA,B,50\nA,C,10\n",
  }

  in_village(village, () => {
    stdout = """
      3 stops in 3 groups with matching fares became 2 zones.
      Cheaper journeys:   2 of 7
      Protected journeys: 0 kept
      Yearly cost:        ¥1,000 (income goes from ¥13,000 to ¥12,000)
      No other choice of zones keeps the protected fares and loses less.

      """
    ran = run_command("fares --ridership trips --zones 2 --out plan")
    expect lines_of("plan/prices.csv") == ["zone,1,2", "1,0,200", "2,200,300"]
    expect ran == CommandResult { stdout } and zones_written() == ["1", "2", "2"]
  })
}

test "a free round trip may have trips and be protected" with scenarios {
  village = VillageFiles {
    fares: ",A,B,C\nA,無料\nB,200\nC,300,300\n",
    trips: "from,to,trips\nA,A,30\nA,B,50\n",
    kept: "from,to\nA,A\n",
  }

  in_village(village, () => {
    stdout = """
      3 stops in 3 groups with matching fares became 1 zone.
      Cheaper journeys:   6 of 7
      Protected journeys: 1 kept
      Yearly cost:        ¥10,000 (income goes from ¥10,000 to ¥0)
      No other choice of zones keeps the protected fares and loses less.

      """
    expect run_command("fares --ridership trips --protected kept --zones 1 --out plan")
      == CommandResult { stdout }
  })
}
