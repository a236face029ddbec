// Prices that are rounded down by --step.
import server/scenarios { CommandResult, run_command, write_file }
import ../main {
  VillageFiles, bad_input, expect_the_same_files, in_village, lines_of, was_anything_written,
  zones_written,
}
import ./villages { odd_fare_village }

test "with a step, the zones are those that lose least at the rounded prices" with scenarios {
  in_village(odd_fare_village, () => {
    stdout = """
      6 stops in 4 groups with matching fares became 3 zones.
      Cheaper journeys:   22 of 30
      Protected journeys: 0 kept
      Price step:         ¥100
      Yearly cost:        ¥22,950 (income goes from ¥229,950 to ¥207,000)
      No other choice of zones keeps the protected fares and loses less.

      """
    expect run_command("fares --ridership trips --zones 3 --step 100 --out plan")
      == CommandResult { stdout }
    expect zones_written() == ["1", "1", "2", "2", "2", "3"]
    expect lines_of("plan/prices.csv")
      == ["zone,1,2,3", "1,200,300,500", "2,300,200,700", "3,500,700,"]
    expect lines_of("plan/changes.csv")[1] == "上野,診療所,380,300,120,9600"
  })
}

test "with no step nothing is rounded, and a step of ¥1 only adds its line" with scenarios {
  in_village(odd_fare_village, () => {
    stdout = """
      6 stops in 6 groups with matching fares became 3 zones.
      Cheaper journeys:   20 of 30
      Protected journeys: 0 kept
      Yearly cost:        ¥10,500 (income goes from ¥229,950 to ¥219,450)
      No other choice of zones keeps the protected fares and loses less.

      """
    expect run_command("fares --ridership trips --zones 3 --out plan") == CommandResult { stdout }
    expect run_command("fares --ridership trips --zones 3 --step 1 --out again")
      == CommandResult { stdout: stdout.replace("Yearly", "Price step:         ¥1\nYearly") }
    expect_the_same_files("plan", "again")
  })
}

test "stops that match once rounded take no spare zone" with scenarios {
  in_village(odd_fare_village, () => {
    stdout = """
      6 stops in 5 groups with matching fares became 5 zones.
      Cheaper journeys:   20 of 30
      Protected journeys: 0 kept
      Price step:         ¥50
      Yearly cost:        ¥8,200 (income goes from ¥229,950 to ¥221,750)
      No other choice of zones keeps the protected fares and loses less.

      """
    expect run_command("fares --ridership trips --zones 6 --step 50 --out plan")
      == CommandResult { stdout }
  })
}

test "with a step, a free ride stays free and the note goes by the fares as typed" with scenarios {
  village = VillageFiles {
    fares: ",役場,診療所,駅\n役場,,free,250\n診療所,free,,200\n駅,220,200,\n",
    trips: "from,to,trips\n役場,駅,40\n駅,役場,30\n役場,診療所,500\n診療所,駅,10\n",
  }

  in_village(village, () => {
    stdout = """
      3 stops in 2 groups with matching fares became 2 zones.
      Cheaper journeys:   2 of 6
      Protected journeys: 0 kept
      Price step:         ¥200
      Yearly cost:        ¥2,600 (income goes from ¥18,600 to ¥16,000)
      No other choice of zones keeps the protected fares and loses less.
      Note: 1 journey costs more than the way back, and the app has one price for both ways.

      """
    expect run_command("fares --ridership trips --zones 3 --step 200 --out plan")
      == CommandResult { stdout }
    expect lines_of("plan/prices.csv") == ["zone,1,2", "1,0,200", "2,200,"]
  })
}

test "a protected fare on a step is kept, and the plan's zones give the same plan again"
    with scenarios {
  in_village(odd_fare_village, () => {
    write_file("kept", "from,to\n温泉,役場\n")
    stdout = """
      6 stops in 4 groups with matching fares became 3 zones.
      Cheaper journeys:   24 of 30
      Protected journeys: 1 kept
      Price step:         ¥100
      Yearly cost:        ¥44,950 (income goes from ¥229,950 to ¥185,000)
      No other choice of zones keeps the protected fares and loses less.

      """
    inputs = "fares --ridership trips --protected kept --zones 3 --step 100"
    expect run_command("{inputs} --out plan") == CommandResult { stdout }

    placed_stdout = """
      6 stops in 4 groups with matching fares became 3 zones.
      Cheaper journeys:   24 of 30
      Protected journeys: 1 kept
      Placed stops:       6 kept
      Price step:         ¥100
      Yearly cost:        ¥44,950 (income goes from ¥229,950 to ¥185,000)
      No other choice of zones keeps the placed stops and protected fares and loses less.

      """
    expect run_command("{inputs} --placed plan/zones.csv --out again")
      == CommandResult { stdout: placed_stdout }
    expect_the_same_files("plan", "again")
  })
}

test "a protected fare between two steps is refused, and not rounded" with scenarios {
  in_village(odd_fare_village, () => {
    write_file("kept", "from,to\n温泉,役場\n上野,診療所\n")
    stderr = """
      fare-zones: could not fit the protected journeys into 6 zones, so nothing was written.
      The price step is the cause. Rounding down to --step 100 would cut:
        上野 → 診療所: ¥380 to ¥300

      """
    expect run_command("fares --ridership trips --protected kept --zones 6 --step 100 --out plan")
      == CommandResult { exit_code: 1, stderr }
    expect not was_anything_written()
  })
}

test "a step above the lowest fare is a mistake" with scenarios {
  in_village(odd_fare_village, () => {
    step = each(201, 250, Int.max_value())
    expect run_command("fares --ridership trips --zones 3 --step {step} --out plan") == bad_input(
      "--step {step} is more than the lowest fare, and would make that ride free. "
        + "役場 → 診療所 costs ¥200"
    )

    expect not was_anything_written()
  })
}

test "any step will do if every ride is free" with scenarios {
  in_village(VillageFiles { fares: ",A,B\nB,free\n" }, () => {
    ran = run_command("fares --ridership trips --zones 2 --step {Int.max_value()} --out plan")
    expect ran.exit_code == 0 and lines_of("plan/prices.csv") == ["zone,1", "1,0"]
  })
}

test "a step has to be a whole number of at least 1" with scenarios {
  in_village(odd_fare_village, () => {
    step = each("0", "-100", "1.5", "1e2", "ten", "99999999999999999999")
    ran = run_command("fares --ridership trips --zones 3 --step {step} --out plan")
    expect ran.exit_code == 2 and ran.stdout == "" and ran.stderr.contains("--step")
    expect not was_anything_written()
  })
}
