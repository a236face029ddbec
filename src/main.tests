// These tests run the real command on a simulated machine.
import csv
import random
import server/scenarios {
  CommandResult, check_all_or_nothing, check_concurrent, run_command, write_file,
}
import ./command/villages { example_village, four_stop_village, odd_fare_village, six_stop_village }

// A village's files, which the command finds as `fares`, `trips` and `kept`. By default nobody
// rides, and no journey is protected.
pub data VillageFiles { fares: Text, trips: Text = "from,to,trips\n", kept: Text = "from,to\n" }

pub fn in_village(village: VillageFiles, scene: fn()) {
  files = [
    ("fares", village.fares.bytes),
    ("trips", village.trips.bytes),
    ("kept", village.kept.bytes),
  ]
  scenarios.run(main, autostart: false, files: files, scene)
}

pub fn lines_of(path: Str) -> List<Text> {
  text = scenarios.read_file(path) else panic("{path} wasn't written")
  text.lines().map(line => copy line)
}

pub fn rows_of(path: Str) -> List<List<Text>> {
  text = scenarios.read_file(path) else panic("{path} wasn't written")
  csv.rows(text, ',').map(row => row.map(cell => csv.unescape_formula(cell)))
}

pub fn zones_written() -> List<Text> { rows_of("plan/zones.csv")[1..].map(row => row[1]) }

pub fn was_anything_written() -> Bool {
  ["zones", "prices", "changes"].any(name => scenarios.read_file("plan/{name}.csv") is not none)
}

pub fn expect_the_same_files(folder: Str, other: Str) {
  for name in ["zones.csv", "prices.csv", "changes.csv"] {
    expect scenarios.read_file_bytes("{folder}/{name}")
      == scenarios.read_file_bytes("{other}/{name}")
  }
}

pub fn bad_input(message: Str) -> CommandResult {
  CommandResult { exit_code: 2, stderr: "fare-zones: {message}\n" }
}

test "a plan is written as three files and a summary" with scenarios {
  in_village(four_stop_village, () => {
    stdout = """
      4 stops in 3 groups with matching fares became 2 zones.
      Cheaper journeys:   4 of 12
      Protected journeys: 0 kept
      Yearly cost:        ¥2,000 (income goes from ¥226,000 to ¥224,000)
      No other choice of zones keeps the protected fares and loses less.

      """
    expect run_command("fares --ridership trips --zones 2 --out plan") == CommandResult { stdout }
    expect lines_of("plan/zones.csv") == ["stop,zone", "Hall,1", "Post,1", "Farm,2", "Spa,2"]
    expect lines_of("plan/prices.csv") == ["zone,1,2", "1,100,300", "2,300,200"]
    expect lines_of("plan/changes.csv") == [
      "from,to,old_fare,new_fare,trips,yearly_cost",
      "Hall,Spa,500,300,10,2000",
      "Post,Spa,500,300,0,0",
      "Spa,Hall,500,300,0,0",
      "Spa,Post,500,300,0,0",
    ]
  })
}

test "matching stops are parted if that keeps a protected fare" with scenarios {
  in_village(four_stop_village, () => {
    expect run_command("fares --ridership trips --protected kept --zones 2 --out plan").exit_code
      == 0
    expect lines_of("plan/zones.csv") == ["stop,zone", "Hall,1", "Post,2", "Farm,2", "Spa,1"]
  })
}

test "matching stops aren't parted for nothing" with scenarios {
  // A matches F, and B matches E.
  fares = """
    ,A,B,C,D,E,F
    B,100
    C,100,200
    D,100,100,100
    E,100,100,200,100
    F,200,100,100,100,100
    """
  in_village(VillageFiles { fares }, () => {
    expect run_command("fares --ridership trips --zones 2 --out plan").exit_code == 0
    zones = zones_written()
    expect zones[0] == zones[5] and zones[1] == zones[4]
  })
}

test "the summary points out fares that differ by direction" with scenarios {
  village = VillageFiles { fares: ",Hall,Farm\nHall,0,free\nFarm,300,0\n" }
  in_village(village, () => {
    expect run_command("fares --ridership trips --zones 2 --out plan").stdout.lines().last()
      == "Note: 1 journey costs more than the way back, and the app has one price for both ways."
  })
}

test "nothing is written if the protected journeys don't fit" with scenarios {
  in_village(four_stop_village, () => {
    stderr = """
      fare-zones: could not fit the protected journeys into 1 zone, so nothing was written.
      It can't be done without more zones. The nearest plan found would cut:
        Hall → Spa: ¥500 to ¥100

      """
    expect run_command("fares --ridership trips --protected kept --zones 1 --out plan")
      == CommandResult { exit_code: 1, stderr }
    expect scenarios.read_file("plan/zones.csv") is none
  })
}

test "a refusal blames the way back only for the journeys that it undercuts" with scenarios {
  village = VillageFiles {
    fares: ",Hall,Farm,Spa\nHall,,300,500\nFarm,250,,200\nSpa,500,150,\n",
    kept: "from,to\nHall,Farm\nFarm,Hall\nHall,Spa\n",
  }

  in_village(village, () => {
    stderr = """
      fare-zones: could not fit the protected journeys into 1 zone, so nothing was written.
      The app has one price for both ways, and the way back is cheaper:
        Hall → Farm: ¥300 to ¥250

      """
    expect run_command("fares --ridership trips --protected kept --zones 1 --out plan")
      == CommandResult { exit_code: 1, stderr }
  })
}

test "each hamlet stays whole" with scenarios {
  in_village(six_stop_village, () => {
    write_file(
      "placed",
      "stop,hamlet,note\n役場,町\n診療所,町\n上野,野,by the bridge\n下野,野\n駅,\n",
    )
    stdout = """
      6 stops in 5 groups with matching fares became 4 zones.
      Cheaper journeys:   8 of 30
      Protected journeys: 0 kept
      Placed stops:       4 kept
      Yearly cost:        ¥23,500 (income goes from ¥233,500 to ¥210,000)
      No other choice of zones keeps the placed stops and protected fares and loses less.

      """
    expect run_command("fares --ridership trips --placed placed --zones 4 --out plan")
      == CommandResult { stdout }
    expect zones_written() == ["1", "1", "2", "2", "3", "4"]
  })
}

test "a hamlet follows its named stop, and the plan's zones give the same plan again"
    with scenarios {
  in_village(six_stop_village, () => {
    write_file("kept", "from,to\n@ホーム,診療所\n")
    write_file("placed", "stop,zone,hamlet\n駅,1,\n下野,,野\n上野,North,野\n")
    stdout = """
      6 stops in 5 groups with matching fares became 3 zones.
      Cheaper journeys:   14 of 30
      Protected journeys: 1 kept
      Placed stops:       3 kept
      Yearly cost:        ¥48,500 (income goes from ¥233,500 to ¥185,000)
      No other choice of zones keeps the placed stops and protected fares and loses less.

      """
    expect run_command(
      "fares --ridership trips --protected kept --placed placed --zones 3 --out plan"
    ) == CommandResult { stdout }
    expect zones_written() == ["2", "2", "North", "North", "1", "1"]
    expect lines_of("plan/prices.csv")
      == ["zone,2,North,1", "2,200,300,400", "North,300,200,200", "1,400,200,800"]
    expect run_command(
      "fares --ridership trips --protected kept --placed plan/zones.csv --zones 3 --out again"
    ) == CommandResult { stdout: stdout.replace("3 kept", "6 kept") }
    expect_the_same_files("plan", "again")
  })
}

test "zones that are all named are priced as they are, however they're spelled" with scenarios {
  in_village(six_stop_village, () => {
    write_file(
      "placed",
      "Zone,Stop\nTown,役場\nＴＯＷＮ,診療所\n town ,下野\nHills,上野\nhills,@ホーム\nStation,駅\n",
    )
    stdout = """
      6 stops in 5 groups with matching fares became 3 zones.
      Cheaper journeys:   16 of 30
      Protected journeys: 0 kept
      Placed stops:       6 kept
      Yearly cost:        ¥58,500 (income goes from ¥233,500 to ¥175,000)
      No other choice of zones keeps the placed stops and protected fares and loses less.

      """
    expect run_command("fares --ridership trips --placed placed --zones 6 --out plan")
      == CommandResult { stdout }
    expect zones_written() == ["Town", "Town", "Hills", "Town", "Hills", "Station"]
  })
}

test "matching stops with different zone names are parted" with scenarios {
  in_village(six_stop_village, () => {
    write_file("placed", "stop,zone\n役場,A\n診療所,B\n")
    stdout = """
      6 stops in 5 groups with matching fares became 4 zones.
      Cheaper journeys:   10 of 30
      Protected journeys: 0 kept
      Placed stops:       2 kept
      Yearly cost:        ¥500 (income goes from ¥233,500 to ¥233,000)
      No other choice of zones keeps the placed stops and protected fares and loses less.

      """
    expect run_command("fares --ridership trips --placed placed --zones 4 --out plan")
      == CommandResult { stdout }
    expect zones_written()[..2] == ["A", "B"]
  })
}

test "a refusal blames the placed stops if no number of zones would help" with scenarios {
  in_village(six_stop_village, () => {
    write_file("kept", "from,to\n上野,診療所\n")
    write_file("placed", "stop,hamlet\n上野,野\n下野,野\n")
    stderr = """
      fare-zones: could not fit the protected journeys into 6 zones, so nothing was written.
      The placed stops are the cause. However many zones there were, they would cut:
        上野 → 診療所: ¥400 to ¥300

      """
    expect run_command(
      "fares --ridership trips --protected kept --placed placed --zones 6 --out plan"
    ) == CommandResult { exit_code: 1, stderr }
    expect not was_anything_written()
  })
}

test "a hamlet can't be in two named zones" with scenarios {
  in_village(six_stop_village, () => {
    write_file("placed", "stop,zone,hamlet\n上野,North,川沿い\n駅,East,\n下野,South,川沿い\n")
    expect run_command("fares --ridership trips --placed placed --zones 4 --out plan") == bad_input(
      `placed, line 4: the hamlet "川沿い" has stops in two zones, "North" and "South"`
    )
  })
}

test "named zones count toward the limit" with scenarios {
  in_village(six_stop_village, () => {
    write_file("placed", "stop,zone\n役場,Town\n上野,Hills\n診療所,Town\n駅,Station\n")
    expect run_command("fares --ridership trips --placed placed --zones 2 --out plan")
      == bad_input(`placed, line 5: "Station" is one named zone too many, since --zones is 2`)
  })
}

fn run_placed(placed: Str) -> CommandResult {
  write_file("placed", placed)
  run_command("fares --ridership trips --placed placed --zones 5 --out plan")
}

test "stops with a dash for their hamlet aren't put in one zone" with scenarios {
  in_village(example_village, () => {
    expect run_placed("stop,hamlet\n役場,-\n駅,-\n上野,-\n").stdout.lines()[3..5] == [
      "Placed stops:       0 kept",
      "Yearly cost:        ¥8,700 (income goes from ¥1,640,700 to ¥1,632,000)",
    ]
  })
}

test "a dash or an invisible character asks for nothing, but a name may have a dash"
    with scenarios {
  in_village(example_village, () => {
    placed = """
      stop,zone,hamlet
      役場,-,-
      駅,ー,-
      上野,'-,\u{200b}
      診療所,－,\u{200b}
      温泉,A-1,山
      奥山,―,山
      """
    stdout = """
      9 stops in 8 groups with matching fares became 5 zones.
      Cheaper journeys:   16 of 72
      Protected journeys: 0 kept
      Placed stops:       2 kept
      Yearly cost:        ¥8,700 (income goes from ¥1,640,700 to ¥1,632,000)
      No other choice of zones keeps the placed stops and protected fares and loses less.

      """
    expect run_placed(placed) == CommandResult { stdout }
    expect zones_written() == ["1", "1", "1", "1", "2", "3", "A-1", "A-1", "4"]
  })
}

test "a ditto mark isn't taken for the name of a hamlet or a zone" with scenarios {
  in_village(example_village, () => {
    expect run_placed("stop,hamlet\n役場,町\n診療所,\u{3003}\n温泉,山\n奥山,\u{3003}\n")
      == bad_input("placed, line 3: \"\u{3003}\" is a ditto mark, so write the name out")
    expect run_placed("stop,zone\n役場,町\n診療所,同上\n")
      == bad_input(`placed, line 3: "同上" is a ditto mark, so write the name out`)
    expect not was_anything_written()
  })
}

fn ditto_quote(file: Str, line: Int) -> CommandResult {
  bad_input("{file}, line {line}: a quote here may be a \"ditto\" mark, so write the text out")
}

test "a protected journey isn't lost between two quotes that were meant as ditto marks"
    with scenarios {
  in_village(example_village, () => {
    write_file("kept", "from,to,reason\n奥山,診療所,\"\n下野,診療所,\"\n")
    expect run_command("fares --ridership trips --protected kept --zones 5 --out plan")
      == ditto_quote("kept", 2)
    expect not was_anything_written()
  })
}

test "a mistake before a quote by itself is the one that's named" with scenarios {
  (file, text) = each(
    ("fares", ",Hall,Post\nPost,ten\nHall,\"\n"),
    ("trips", "from,to,trips\nHall,Spa,ten\nSpa,Hall,\"\n"),
    ("kept", "from,to\nHall,Sap\nSpa,\"\n"),
    ("kept", "from,to\nHall,Spa,Farm\nSpa,\"\n"),
    ("kept", "from,to\nHall,S\"pa\nS\"pa,\"\n"),
    ("placed", "stop,hamlet\nPost,同上\nSpa,\"\n"),
  )
  in_village(four_stop_village, () => {
    write_file(file, text)
    ran = run_command(
      "fares --ridership trips --protected kept --placed placed --zones 4 --out plan"
    )
    expect ran.exit_code == 2 and ran.stderr.starts_with("fare-zones: {file}, line 2: ")
  })
}

test "a note may have a comma, a line break, a ditto mark or nothing between its quotes"
    with scenarios {
  in_village(example_village, () => {
    kept = """
      from,to,reason
      奥山,診療所,"agreed with the clinic,
      in writing"
      下野,診療所,\u{3003}
      診療所,下野,""
      """
    write_file("kept", kept)
    write_file(
      "placed",
      "stop,hamlet,hamlet note,old zone\n上野,里,by the bridge,2\n下野,里,同上,3\n",
    )
    stdout = """
      9 stops in 8 groups with matching fares became 5 zones.
      Cheaper journeys:   18 of 72
      Protected journeys: 3 kept
      Placed stops:       2 kept
      Yearly cost:        ¥10,000 (income goes from ¥1,640,700 to ¥1,630,700)
      No other choice of zones keeps the placed stops and protected fares and loses less.

      """
    expect run_command(
      "fares --ridership trips --protected kept --placed placed --zones 5 --out plan"
    ) == CommandResult { stdout }
  })
}

test "a misspelled column of hamlets isn't ignored" with scenarios {
  in_village(example_village, () => {
    expect run_placed("stop,zone,hamlets\n上野,,里\n下野,,里\n") == bad_input(
      `placed, line 1: the heading "hamlets" may be misspelled. The right one is "hamlet"`
    )
    expect not was_anything_written()
  })
}

test "with a step, the zones are those that lose least at the rounded prices" with scenarios {
  in_village(odd_fare_village, () => {
    stdout = """
      6 stops in 4 groups with matching fares became 3 zones.
      Cheaper journeys:   22 of 30
      Protected journeys: 0 kept
      Price step:         ¥100
      Yearly cost:        ¥22,950 (income goes from ¥229,950 to ¥207,000)
      No other choice of zones keeps the protected fares and loses less.

      """
    expect run_command("fares --ridership trips --zones 3 --step 100 --out plan")
      == CommandResult { stdout }
    expect zones_written() == ["1", "1", "2", "2", "2", "3"]
    expect lines_of("plan/prices.csv")
      == ["zone,1,2,3", "1,200,300,500", "2,300,200,700", "3,500,700,"]
    expect lines_of("plan/changes.csv")[1] == "上野,診療所,380,300,120,9600"
  })
}

test "with no step nothing is rounded, and a step of ¥1 only adds its line" with scenarios {
  in_village(odd_fare_village, () => {
    stdout = """
      6 stops in 6 groups with matching fares became 3 zones.
      Cheaper journeys:   20 of 30
      Protected journeys: 0 kept
      Yearly cost:        ¥10,500 (income goes from ¥229,950 to ¥219,450)
      No other choice of zones keeps the protected fares and loses less.

      """
    expect run_command("fares --ridership trips --zones 3 --out plan") == CommandResult { stdout }
    expect run_command("fares --ridership trips --zones 3 --step 1 --out again")
      == CommandResult { stdout: stdout.replace("Yearly", "Price step:         ¥1\nYearly") }
    expect_the_same_files("plan", "again")
  })
}

test "stops that match once rounded take no spare zone" with scenarios {
  in_village(odd_fare_village, () => {
    stdout = """
      6 stops in 5 groups with matching fares became 5 zones.
      Cheaper journeys:   20 of 30
      Protected journeys: 0 kept
      Price step:         ¥50
      Yearly cost:        ¥8,200 (income goes from ¥229,950 to ¥221,750)
      No other choice of zones keeps the protected fares and loses less.

      """
    expect run_command("fares --ridership trips --zones 6 --step 50 --out plan")
      == CommandResult { stdout }
  })
}

test "a protected fare on a step is kept, and the plan's zones give the same plan again"
    with scenarios {
  in_village(odd_fare_village, () => {
    write_file("kept", "from,to\n温泉,役場\n")
    stdout = """
      6 stops in 4 groups with matching fares became 3 zones.
      Cheaper journeys:   24 of 30
      Protected journeys: 1 kept
      Price step:         ¥100
      Yearly cost:        ¥44,950 (income goes from ¥229,950 to ¥185,000)
      No other choice of zones keeps the protected fares and loses less.

      """
    inputs = "fares --ridership trips --protected kept --zones 3 --step 100"
    expect run_command("{inputs} --out plan") == CommandResult { stdout }

    placed_stdout = """
      6 stops in 4 groups with matching fares became 3 zones.
      Cheaper journeys:   24 of 30
      Protected journeys: 1 kept
      Placed stops:       6 kept
      Price step:         ¥100
      Yearly cost:        ¥44,950 (income goes from ¥229,950 to ¥185,000)
      No other choice of zones keeps the placed stops and protected fares and loses less.

      """
    expect run_command("{inputs} --placed plan/zones.csv --out again")
      == CommandResult { stdout: placed_stdout }
    expect_the_same_files("plan", "again")
  })
}

test "a protected fare between two steps is refused, and not rounded" with scenarios {
  in_village(odd_fare_village, () => {
    write_file("kept", "from,to\n温泉,役場\n上野,診療所\n")
    stderr = """
      fare-zones: could not fit the protected journeys into 6 zones, so nothing was written.
      The price step is the cause. Rounding down to --step 100 would cut:
        上野 → 診療所: ¥380 to ¥300

      """
    expect run_command("fares --ridership trips --protected kept --zones 6 --step 100 --out plan")
      == CommandResult { exit_code: 1, stderr }
    expect not was_anything_written()
  })
}

test "with a step, a free ride stays free and the note goes by the fares as typed" with scenarios {
  village = VillageFiles {
    fares: ",役場,診療所,駅\n役場,,free,250\n診療所,free,,200\n駅,220,200,\n",
    trips: "from,to,trips\n役場,駅,40\n駅,役場,30\n役場,診療所,500\n診療所,駅,10\n",
  }

  in_village(village, () => {
    stdout = """
      3 stops in 2 groups with matching fares became 2 zones.
      Cheaper journeys:   2 of 6
      Protected journeys: 0 kept
      Price step:         ¥200
      Yearly cost:        ¥2,600 (income goes from ¥18,600 to ¥16,000)
      No other choice of zones keeps the protected fares and loses less.
      Note: 1 journey costs more than the way back, and the app has one price for both ways.

      """
    expect run_command("fares --ridership trips --zones 3 --step 200 --out plan")
      == CommandResult { stdout }
    expect lines_of("plan/prices.csv") == ["zone,1,2", "1,0,200", "2,200,"]
  })
}

test "a step above the lowest fare is a mistake" with scenarios {
  in_village(odd_fare_village, () => {
    step = each(201, 250, Int.max_value())
    expect run_command("fares --ridership trips --zones 3 --step {step} --out plan") == bad_input(
      "--step {step} is more than the lowest fare, and would make that ride free. "
        + "役場 → 診療所 costs ¥200"
    )

    expect not was_anything_written()
  })
}

test "any step will do if every ride is free" with scenarios {
  in_village(VillageFiles { fares: ",A,B\nB,free\n" }, () => {
    ran = run_command("fares --ridership trips --zones 2 --step {Int.max_value()} --out plan")
    expect ran.exit_code == 0 and lines_of("plan/prices.csv") == ["zone,1", "1,0"]
  })
}

test "a step has to be a whole number of at least 1" with scenarios {
  in_village(odd_fare_village, () => {
    step = each("0", "-100", "1.5", "1e2", "ten", "99999999999999999999")
    ran = run_command("fares --ridership trips --zones 3 --step {step} --out plan")
    expect ran.exit_code == 2 and ran.stdout == "" and ran.stderr.contains("--step")
    expect not was_anything_written()
  })
}

// Puts a quote in place of some cells. Returns the text, and the first line that has one.
fn with_lone_quotes(rows: [List<Text>], seed: Int) -> (Text, Int) {
  var rng = random.new(seed), cells = copy rows, first = rows.size
  spaces: List<Text> = ["", "", "", " ", "\t", "\u{3000} "]
  for _ in 0..=rng.below(4) {
    at = rng.below(rows.size)
    cells[at][rng.below(rows[at].size)] =
      spaces[rng.below(spaces.size)] + `"` + spaces[rng.below(spaces.size)]
    first = min(first, at)
  }

  end = if rng.chance(0.5) { "\n" } else { "\r\n" }
  mark = if rng.chance(0.5) { "\u{feff}" } else { "" }
  text = cells.map(row => row.join(",")).join(end) + end.repeat(rng.below(2))
  (mark + text, first + 1)
}

test "in any file and any cells, quotes by themselves are refused at the first" (seed: Int)
    with scenarios {
  files = [
    ("fares", `|Hall|Post|Farm|Spa/Post|100/Farm|300|"300"|""/Spa|500|"1,500"|200`),
    ("trips", `from|to|trips|note/Hall|Spa|10|""/Farm|Post|"1,070"|x/Spa|Farm|9|"""old"", 2"`),
    ("kept", `why|from|to/"a, b"|Hall|Post/|Post|Hall/x|Farm|Spa`),
    ("placed", `stop|hamlet|note/Hall|Town|x/Post|"Town"|" "/Spa||x`),
  ]
  slipped = each(0..4)
  in_village(four_stop_village, () => {
    var refusal = CommandResult {}
    for at, (name, layout) in files {
      write_file(name, layout.replace("|", ",").replace("/", "\n"))
      if at == slipped {
        rows = layout.split('/').map(row => row.split('|').map(cell => copy cell))
        (text, line) = with_lone_quotes(rows, seed)
        write_file(name, text)
        refusal = ditto_quote(name, line)
      }
    }

    expect run_command(
      "fares --ridership trips --protected kept --placed placed --zones 4 --out plan"
    ) == refusal
    expect not was_anything_written()
  })
}

test "a zone that begins with a comma once its guard is off still reads back" with scenarios {
  in_village(four_stop_village, () => {
    write_file("placed", "stop,zone\nFarm,\"{each("',1", "' ,1", "'\t,x", "'\n,x")}\"\n")
    inputs = "fares --ridership trips --zones 3"
    expect run_command("{inputs} --placed placed --out plan").exit_code == 0
    expect run_command("{inputs} --placed plan/zones.csv --out again").exit_code == 0
    expect_the_same_files("plan", "again")
  })
}

// What goes between a cell's quotes.
fn awkward_text(choices: [u8]) -> Text {
  pieces = "'=＝-ー+@,;\"\n\r\t \u{200b}1０a".char_list()
  choices.first_items(5).map(at => pieces[Int(at) % pieces.size].text()).join("").replace(`"`, `""`)
}

test "whatever a stop and a zone are called, zones.csv reads back" (stop: List<u8>, zone: List<u8>)
    with scenarios {
  (typed_stop, typed_zone) = (awkward_text(stop), awkward_text(zone))
  village = VillageFiles { fares: ",Hall,Farm,\"{typed_stop}x\"\nHall,,100,200\nFarm,,,300\n" }
  in_village(village, () => {
    write_file("placed", "stop,zone\nFarm,\"{typed_zone}\"\n")
    inputs = "fares --ridership trips --zones 3"
    ran = run_command("{inputs} --placed placed --out plan")
    for (cell, file, line) in [(typed_stop, "fares", 1), (typed_zone, "placed", 2)] {
      if cell.trim_chars(ascii_set(" \t")).get(0) is some(',' | '\r' | '\n') {
        expect ran == ditto_quote(file, line)
        return
      }
    }

    if ran.stderr.ends_with("is a ditto mark, so write the name out\n") {
      expect typed_zone.replace("\u{200b}", "").trim_chars(ascii_set("' \t\r\n")) == `""`
      return
    }

    expect ran.exit_code == 0
    expect run_command("{inputs} --placed plan/zones.csv --out again").exit_code == 0
    expect_the_same_files("plan", "again")
  })
}
