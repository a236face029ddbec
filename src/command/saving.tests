// The folder that the command writes, also when the disk fails or another run is under way.
import server/scenarios {
  CommandResult, check_all_or_nothing, check_concurrent, run_command, write_file,
}
import ../main { expect_the_same_files, in_village, lines_of }
import ./villages { example_village, four_stop_village }

test "an earlier plan or an input is never overwritten" with scenarios {
  in_village(four_stop_village, () => {
    write_file("plan/zones.csv", "earlier")
    out = each("plan", "fares")
    expect run_command("fares --ridership trips --zones 2 --out {out}") == CommandResult {
      exit_code: 3,
      stderr: "fare-zones: can't create the folder {out}: it already exists\n",
    }

    expect scenarios.read_file("plan/zones.csv") == "earlier"
    expect scenarios.read_file("fares") == four_stop_village.fares
  })
}

test "the folder may be an empty one that's already there" with scenarios {
  in_village(four_stop_village, () => {
    scenarios.main_host().edit_disk(disk => { disk.folders["plan"] = true })
    expect run_command("fares --ridership trips --zones 2 --out plan").exit_code == 0
    expect lines_of("plan/prices.csv") == ["zone,1,2", "1,100,300", "2,300,200"]
  })
}

test "whatever fails, the folder has all three files or none" with scenarios {
  set_time_limit(120s)
  in_village(
    four_stop_village,
    () => check_all_or_nothing("fares --ridership trips --zones 2 --out plan"),
  )
}

test "two runs at once don't mix their files" with scenarios {
  in_village(
    four_stop_village,
    () => check_concurrent(
      "fares --ridership trips --zones 2 --out plan",
      "fares --ridership trips --zones 3 --out plan",
    ),
  )
}

test "a second run leaves the first one's plan as it was" with scenarios {
  in_village(example_village, () => {
    inputs = "fares --ridership trips --protected kept --zones 5"
    expect run_command("{inputs} --out plan").exit_code == 0
    expect run_command("{inputs} --out twin").exit_code == 0
    expect run_command("fares --ridership trips --zones 4 --out plan") == CommandResult {
      exit_code: 3,
      stderr: "fare-zones: can't create the folder plan: it already exists\n",
    }

    expect_the_same_files("plan", "twin")
  })
}
