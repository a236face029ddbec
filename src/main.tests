// These tests run the real command on a simulated machine.
import csv
import server/scenarios {
  CommandResult, check_all_or_nothing, check_concurrent, run_command, write_file,
}
import ./command/villages { example_village, four_stop_village, odd_fare_village, six_stop_village }

// A village's files, which the command finds as `fares`, `trips` and `kept`. By default nobody
// rides, and no journey is protected.
pub data VillageFiles { fares: Text, trips: Text = "from,to,trips\n", kept: Text = "from,to\n" }

pub fn in_village(village: VillageFiles, scene: fn()) {
  files = [
    ("fares", village.fares.bytes),
    ("trips", village.trips.bytes),
    ("kept", village.kept.bytes),
  ]
  scenarios.run(main, autostart: false, files: files, scene)
}

pub fn lines_of(path: Str) -> List<Text> {
  text = scenarios.read_file(path) else panic("{path} wasn't written")
  text.lines().map(line => copy line)
}

pub fn rows_of(path: Str) -> List<List<Text>> {
  text = scenarios.read_file(path) else panic("{path} wasn't written")
  csv.rows(text, ',').map(row => row.map(cell => csv.unescape_formula(cell)))
}

pub fn zones_written() -> List<Text> { rows_of("plan/zones.csv")[1..].map(row => row[1]) }

pub fn was_anything_written() -> Bool {
  ["zones", "prices", "changes"].any(name => scenarios.read_file("plan/{name}.csv") is not none)
}

pub fn expect_the_same_files(folder: Str, other: Str) {
  for name in ["zones.csv", "prices.csv", "changes.csv"] {
    expect scenarios.read_file_bytes("{folder}/{name}")
      == scenarios.read_file_bytes("{other}/{name}")
  }
}

pub fn bad_input(message: Str) -> CommandResult {
  CommandResult { exit_code: 2, stderr: "fare-zones: {message}\n" }
}

test "a plan is written as three files and a summary" with scenarios {
  in_village(four_stop_village, () => {
    stdout = """
      4 stops in 3 groups with matching fares became 2 zones.
      Cheaper journeys:   4 of 12
      Protected journeys: 0 kept
      Yearly cost:        ¥2,000 (income goes from ¥226,000 to ¥224,000)
      No other choice of zones keeps the protected fares and loses less.

      """
    expect run_command("fares --ridership trips --zones 2 --out plan") == CommandResult { stdout }
    expect lines_of("plan/zones.csv") == ["stop,zone", "Hall,1", "Post,1", "Farm,2", "Spa,2"]
    expect lines_of("plan/prices.csv") == ["zone,1,2", "1,100,300", "2,300,200"]
    expect lines_of("plan/changes.csv") == [
      "from,to,old_fare,new_fare,trips,yearly_cost",
      "Hall,Spa,500,300,10,2000",
      "Post,Spa,500,300,0,0",
      "Spa,Hall,500,300,0,0",
      "Spa,Post,500,300,0,0",
    ]
  })
}

test "matching stops are parted if that keeps a protected fare" with scenarios {
  in_village(four_stop_village, () => {
    expect run_command("fares --ridership trips --protected kept --zones 2 --out plan").exit_code
      == 0
    expect lines_of("plan/zones.csv") == ["stop,zone", "Hall,1", "Post,2", "Farm,2", "Spa,1"]
  })
}

test "matching stops aren't parted for nothing" with scenarios {
  // A matches F, and B matches E.
  fares = """
    ,A,B,C,D,E,F
    B,100
    C,100,200
    D,100,100,100
    E,100,100,200,100
    F,200,100,100,100,100
    """
  in_village(VillageFiles { fares }, () => {
    expect run_command("fares --ridership trips --zones 2 --out plan").exit_code == 0
    zones = zones_written()
    expect zones[0] == zones[5] and zones[1] == zones[4]
  })
}

test "the summary points out fares that differ by direction" with scenarios {
  village = VillageFiles { fares: ",Hall,Farm\nHall,0,free\nFarm,300,0\n" }
  in_village(village, () => {
    expect run_command("fares --ridership trips --zones 2 --out plan").stdout.lines().last()
      == "Note: 1 journey costs more than the way back, and the app has one price for both ways."
  })
}

test "nothing is written if the protected journeys don't fit" with scenarios {
  in_village(four_stop_village, () => {
    stderr = """
      fare-zones: could not fit the protected journeys into 1 zone, so nothing was written.
      It can't be done without more zones. The nearest plan found would cut:
        Hall → Spa: ¥500 to ¥100

      """
    expect run_command("fares --ridership trips --protected kept --zones 1 --out plan")
      == CommandResult { exit_code: 1, stderr }
    expect scenarios.read_file("plan/zones.csv") is none
  })
}

test "a refusal blames the way back only for the journeys that it undercuts" with scenarios {
  village = VillageFiles {
    fares: ",Hall,Farm,Spa\nHall,,300,500\nFarm,250,,200\nSpa,500,150,\n",
    kept: "from,to\nHall,Farm\nFarm,Hall\nHall,Spa\n",
  }

  in_village(village, () => {
    stderr = """
      fare-zones: could not fit the protected journeys into 1 zone, so nothing was written.
      The app has one price for both ways, and the way back is cheaper:
        Hall → Farm: ¥300 to ¥250

      """
    expect run_command("fares --ridership trips --protected kept --zones 1 --out plan")
      == CommandResult { exit_code: 1, stderr }
  })
}

test "with a step, the zones are those that lose least at the rounded prices" with scenarios {
  in_village(odd_fare_village, () => {
    stdout = """
      6 stops in 4 groups with matching fares became 3 zones.
      Cheaper journeys:   22 of 30
      Protected journeys: 0 kept
      Price step:         ¥100
      Yearly cost:        ¥22,950 (income goes from ¥229,950 to ¥207,000)
      No other choice of zones keeps the protected fares and loses less.

      """
    expect run_command("fares --ridership trips --zones 3 --step 100 --out plan")
      == CommandResult { stdout }
    expect zones_written() == ["1", "1", "2", "2", "2", "3"]
    expect lines_of("plan/prices.csv")
      == ["zone,1,2,3", "1,200,300,500", "2,300,200,700", "3,500,700,"]
    expect lines_of("plan/changes.csv")[1] == "上野,診療所,380,300,120,9600"
  })
}

test "with no step nothing is rounded, and a step of ¥1 only adds its line" with scenarios {
  in_village(odd_fare_village, () => {
    stdout = """
      6 stops in 6 groups with matching fares became 3 zones.
      Cheaper journeys:   20 of 30
      Protected journeys: 0 kept
      Yearly cost:        ¥10,500 (income goes from ¥229,950 to ¥219,450)
      No other choice of zones keeps the protected fares and loses less.

      """
    expect run_command("fares --ridership trips --zones 3 --out plan") == CommandResult { stdout }
    expect run_command("fares --ridership trips --zones 3 --step 1 --out again")
      == CommandResult { stdout: stdout.replace("Yearly", "Price step:         ¥1\nYearly") }
    expect_the_same_files("plan", "again")
  })
}

test "stops that match once rounded take no spare zone" with scenarios {
  in_village(odd_fare_village, () => {
    stdout = """
      6 stops in 5 groups with matching fares became 5 zones.
      Cheaper journeys:   20 of 30
      Protected journeys: 0 kept
      Price step:         ¥50
      Yearly cost:        ¥8,200 (income goes from ¥229,950 to ¥221,750)
      No other choice of zones keeps the protected fares and loses less.

      """
    expect run_command("fares --ridership trips --zones 6 --step 50 --out plan")
      == CommandResult { stdout }
  })
}

test "a protected fare on a step is kept, and the plan's zones give the same plan again"
    with scenarios {
  in_village(odd_fare_village, () => {
    write_file("kept", "from,to\n温泉,役場\n")
    stdout = """
      6 stops in 4 groups with matching fares became 3 zones.
      Cheaper journeys:   24 of 30
      Protected journeys: 1 kept
      Price step:         ¥100
      Yearly cost:        ¥44,950 (income goes from ¥229,950 to ¥185,000)
      No other choice of zones keeps the protected fares and loses less.

      """
    inputs = "fares --ridership trips --protected kept --zones 3 --step 100"
    expect run_command("{inputs} --out plan") == CommandResult { stdout }

    placed_stdout = """
      6 stops in 4 groups with matching fares became 3 zones.
      Cheaper journeys:   24 of 30
      Protected journeys: 1 kept
      Placed stops:       6 kept
      Price step:         ¥100
      Yearly cost:        ¥44,950 (income goes from ¥229,950 to ¥185,000)
      No other choice of zones keeps the placed stops and protected fares and loses less.

      """
    expect run_command("{inputs} --placed plan/zones.csv --out again")
      == CommandResult { stdout: placed_stdout }
    expect_the_same_files("plan", "again")
  })
}

test "a protected fare between two steps is refused, and not rounded" with scenarios {
  in_village(odd_fare_village, () => {
    write_file("kept", "from,to\n温泉,役場\n上野,診療所\n")
    stderr = """
      fare-zones: could not fit the protected journeys into 6 zones, so nothing was written.
      The price step is the cause. Rounding down to --step 100 would cut:
        上野 → 診療所: ¥380 to ¥300

      """
    expect run_command("fares --ridership trips --protected kept --zones 6 --step 100 --out plan")
      == CommandResult { exit_code: 1, stderr }
    expect not was_anything_written()
  })
}

test "with a step, a free ride stays free and the note goes by the fares as typed" with scenarios {
  village = VillageFiles {
    fares: ",役場,診療所,駅\n役場,,free,250\n診療所,free,,200\n駅,220,200,\n",
    trips: "from,to,trips\n役場,駅,40\n駅,役場,30\n役場,診療所,500\n診療所,駅,10\n",
  }

  in_village(village, () => {
    stdout = """
      3 stops in 2 groups with matching fares became 2 zones.
      Cheaper journeys:   2 of 6
      Protected journeys: 0 kept
      Price step:         ¥200
      Yearly cost:        ¥2,600 (income goes from ¥18,600 to ¥16,000)
      No other choice of zones keeps the protected fares and loses less.
      Note: 1 journey costs more than the way back, and the app has one price for both ways.

      """
    expect run_command("fares --ridership trips --zones 3 --step 200 --out plan")
      == CommandResult { stdout }
    expect lines_of("plan/prices.csv") == ["zone,1,2", "1,0,200", "2,200,"]
  })
}

test "a step above the lowest fare is a mistake" with scenarios {
  in_village(odd_fare_village, () => {
    step = each(201, 250, Int.max_value())
    expect run_command("fares --ridership trips --zones 3 --step {step} --out plan") == bad_input(
      "--step {step} is more than the lowest fare, and would make that ride free. "
        + "役場 → 診療所 costs ¥200"
    )

    expect not was_anything_written()
  })
}

test "any step will do if every ride is free" with scenarios {
  in_village(VillageFiles { fares: ",A,B\nB,free\n" }, () => {
    ran = run_command("fares --ridership trips --zones 2 --step {Int.max_value()} --out plan")
    expect ran.exit_code == 0 and lines_of("plan/prices.csv") == ["zone,1", "1,0"]
  })
}

test "a step has to be a whole number of at least 1" with scenarios {
  in_village(odd_fare_village, () => {
    step = each("0", "-100", "1.5", "1e2", "ten", "99999999999999999999")
    ran = run_command("fares --ridership trips --zones 3 --step {step} --out plan")
    expect ran.exit_code == 2 and ran.stdout == "" and ran.stderr.contains("--step")
    expect not was_anything_written()
  })
}
