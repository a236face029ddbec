// Hamlets and named zones, as --placed gives them.
import server/scenarios { CommandResult, run_command, write_file }
import ../main {
  bad_input, expect_the_same_files, in_village, lines_of, was_anything_written, zones_written,
}
import ./villages { example_village, six_stop_village }

test "each hamlet stays whole" with scenarios {
  in_village(six_stop_village, () => {
    write_file(
      "placed",
      "stop,hamlet,note\n役場,町\n診療所,町\n上野,野,by the bridge\n下野,野\n駅,\n",
    )
    stdout = """
      6 stops in 5 groups with matching fares became 4 zones.
      Cheaper journeys:   8 of 30
      Protected journeys: 0 kept
      Placed stops:       4 kept
      Yearly cost:        ¥23,500 (income goes from ¥233,500 to ¥210,000)
      No other choice of zones keeps the placed stops and protected fares and loses less.

      """
    expect run_command("fares --ridership trips --placed placed --zones 4 --out plan")
      == CommandResult { stdout }
    expect zones_written() == ["1", "1", "2", "2", "3", "4"]
  })
}

test "a hamlet follows its named stop, and the plan's zones give the same plan again"
    with scenarios {
  in_village(six_stop_village, () => {
    write_file("kept", "from,to\n@ホーム,診療所\n")
    write_file("placed", "stop,zone,hamlet\n駅,1,\n下野,,野\n上野,North,野\n")
    stdout = """
      6 stops in 5 groups with matching fares became 3 zones.
      Cheaper journeys:   14 of 30
      Protected journeys: 1 kept
      Placed stops:       3 kept
      Yearly cost:        ¥48,500 (income goes from ¥233,500 to ¥185,000)
      No other choice of zones keeps the placed stops and protected fares and loses less.

      """
    expect run_command(
      "fares --ridership trips --protected kept --placed placed --zones 3 --out plan"
    ) == CommandResult { stdout }
    expect zones_written() == ["2", "2", "North", "North", "1", "1"]
    expect lines_of("plan/prices.csv")
      == ["zone,2,North,1", "2,200,300,400", "North,300,200,200", "1,400,200,800"]
    expect run_command(
      "fares --ridership trips --protected kept --placed plan/zones.csv --zones 3 --out again"
    ) == CommandResult { stdout: stdout.replace("3 kept", "6 kept") }
    expect_the_same_files("plan", "again")
  })
}

test "zones that are all named are priced as they are, however they're spelled" with scenarios {
  in_village(six_stop_village, () => {
    write_file(
      "placed",
      "Zone,Stop\nTown,役場\nＴＯＷＮ,診療所\n town ,下野\nHills,上野\nhills,@ホーム\nStation,駅\n",
    )
    stdout = """
      6 stops in 5 groups with matching fares became 3 zones.
      Cheaper journeys:   16 of 30
      Protected journeys: 0 kept
      Placed stops:       6 kept
      Yearly cost:        ¥58,500 (income goes from ¥233,500 to ¥175,000)
      No other choice of zones keeps the placed stops and protected fares and loses less.

      """
    expect run_command("fares --ridership trips --placed placed --zones 6 --out plan")
      == CommandResult { stdout }
    expect zones_written() == ["Town", "Town", "Hills", "Town", "Hills", "Station"]
  })
}

test "matching stops with different zone names are parted" with scenarios {
  in_village(six_stop_village, () => {
    write_file("placed", "stop,zone\n役場,A\n診療所,B\n")
    stdout = """
      6 stops in 5 groups with matching fares became 4 zones.
      Cheaper journeys:   10 of 30
      Protected journeys: 0 kept
      Placed stops:       2 kept
      Yearly cost:        ¥500 (income goes from ¥233,500 to ¥233,000)
      No other choice of zones keeps the placed stops and protected fares and loses less.

      """
    expect run_command("fares --ridership trips --placed placed --zones 4 --out plan")
      == CommandResult { stdout }
    expect zones_written()[..2] == ["A", "B"]
  })
}

test "a refusal blames the placed stops if no number of zones would help" with scenarios {
  in_village(six_stop_village, () => {
    write_file("kept", "from,to\n上野,診療所\n")
    write_file("placed", "stop,hamlet\n上野,野\n下野,野\n")
    stderr = """
      fare-zones: could not fit the protected journeys into 6 zones, so nothing was written.
      The placed stops are the cause. However many zones there were, they would cut:
        上野 → 診療所: ¥400 to ¥300

      """
    expect run_command(
      "fares --ridership trips --protected kept --placed placed --zones 6 --out plan"
    ) == CommandResult { exit_code: 1, stderr }
    expect not was_anything_written()
  })
}

test "a hamlet can't be in two named zones" with scenarios {
  in_village(six_stop_village, () => {
    write_file("placed", "stop,zone,hamlet\n上野,North,川沿い\n駅,East,\n下野,South,川沿い\n")
    expect run_command("fares --ridership trips --placed placed --zones 4 --out plan") == bad_input(
      `placed, line 4: the hamlet "川沿い" has stops in two zones, "North" and "South"`
    )
  })
}

test "named zones count toward the limit" with scenarios {
  in_village(six_stop_village, () => {
    write_file("placed", "stop,zone\n役場,Town\n上野,Hills\n診療所,Town\n駅,Station\n")
    expect run_command("fares --ridership trips --placed placed --zones 2 --out plan")
      == bad_input(`placed, line 5: "Station" is one named zone too many, since --zones is 2`)
  })
}

fn run_placed(placed: Str) -> CommandResult {
  write_file("placed", placed)
  run_command("fares --ridership trips --placed placed --zones 5 --out plan")
}

test "stops with a dash for their hamlet aren't put in one zone" with scenarios {
  in_village(example_village, () => {
    expect run_placed("stop,hamlet\n役場,-\n駅,-\n上野,-\n").stdout.lines()[3..5] == [
      "Placed stops:       0 kept",
      "Yearly cost:        ¥8,700 (income goes from ¥1,640,700 to ¥1,632,000)",
    ]
  })
}

test "a dash or an invisible character asks for nothing, but a name may have a dash"
    with scenarios {
  in_village(example_village, () => {
    placed = """
      stop,zone,hamlet
      役場,-,-
      駅,ー,-
      上野,'-,\u{200b}
      診療所,－,\u{200b}
      温泉,A-1,山
      奥山,―,山
      """
    stdout = """
      9 stops in 8 groups with matching fares became 5 zones.
      Cheaper journeys:   16 of 72
      Protected journeys: 0 kept
      Placed stops:       2 kept
      Yearly cost:        ¥8,700 (income goes from ¥1,640,700 to ¥1,632,000)
      No other choice of zones keeps the placed stops and protected fares and loses less.

      """
    expect run_placed(placed) == CommandResult { stdout }
    expect zones_written() == ["1", "1", "1", "1", "2", "3", "A-1", "A-1", "4"]
  })
}

test "a ditto mark isn't taken for the name of a hamlet or a zone" with scenarios {
  in_village(example_village, () => {
    expect run_placed("stop,hamlet\n役場,町\n診療所,\u{3003}\n温泉,山\n奥山,\u{3003}\n")
      == bad_input("placed, line 3: \"\u{3003}\" is a ditto mark, so write the name out")
    expect run_placed("stop,zone\n役場,町\n診療所,同上\n")
      == bad_input(`placed, line 3: "同上" is a ditto mark, so write the name out`)
    expect not was_anything_written()
  })
}

test "a misspelled column of hamlets isn't ignored" with scenarios {
  in_village(example_village, () => {
    expect run_placed("stop,zone,hamlets\n上野,,里\n下野,,里\n") == bad_input(
      `placed, line 1: the heading "hamlets" may be misspelled. The right one is "hamlet"`
    )
    expect not was_anything_written()
  })
}
