// These tests run the real command on a simulated machine.
import server/scenarios {
  CommandResult, check_all_or_nothing, check_concurrent, run_command, write_file,
}

const fares_text = ",Hall,Post,Farm,Spa\nPost,100\nFarm,300,300\nSpa,500,500,200\n"
const ridership_text = "from,to,trips\nHall,Spa,10\nFarm,Post,70\nSpa,Farm,1000\n"
const protected_text = "from,to\nHall,Spa\n"

fn with_tool(scene: fn()) {
  files = [("fares", fares_text), ("trips", ridership_text), ("kept", protected_text)]
  scenarios.run(main, autostart: false, files: files.map(x => (x.0, x.1.bytes)), scene)
}

fn lines_of(path: Str) -> List<Text> {
  text = scenarios.read_file(path) else panic("{path} wasn't written")
  text.lines().map(line => copy line)
}

test "a plan is written as three files and a summary" with scenarios {
  with_tool(() => {
    stdout = """
      4 stops in 3 groups with matching fares became 2 zones.
      Cheaper journeys:   4 of 12
      Protected journeys: 0 kept
      Yearly cost:        ¥2,000 (income goes from ¥226,000 to ¥224,000)
      No other choice of zones keeps the protected fares and loses less.

      """
    expect run_command("fares --ridership trips --zones 2 --out plan") == CommandResult { stdout }
    expect lines_of("plan/zones.csv") == ["stop,zone", "Hall,1", "Post,1", "Farm,2", "Spa,2"]
    expect lines_of("plan/prices.csv") == ["zone,1,2", "1,100,300", "2,300,200"]
    expect lines_of("plan/changes.csv") == [
      "from,to,old_fare,new_fare,trips,yearly_cost",
      "Hall,Spa,500,300,10,2000",
      "Post,Spa,500,300,0,0",
      "Spa,Hall,500,300,0,0",
      "Spa,Post,500,300,0,0",
    ]
  })
}

test "matching stops are parted if that keeps a protected fare" with scenarios {
  with_tool(() => {
    expect run_command("fares --ridership trips --protected kept --zones 2 --out plan").exit_code
      == 0
    expect lines_of("plan/zones.csv") == ["stop,zone", "Hall,1", "Post,2", "Farm,2", "Spa,1"]
  })
}

test "the summary points out fares that differ by direction" with scenarios {
  with_tool(() => {
    write_file("padded", ",Hall,Farm\nHall,0,0\nFarm,300,0\n")
    write_file("none", "from,to,trips\n")
    expect run_command("padded --ridership none --zones 2 --out plan").stdout.lines().last()
      == "Note: 1 journey costs more than the way back, and the app has one price for both ways."
  })
}

test "nothing is written if the protected journeys don't fit" with scenarios {
  with_tool(() => {
    stderr = """
      fare-zones: could not fit the protected journeys into 1 zone, so nothing was written.
      It can't be done without more zones. The nearest plan found would cut:
        Hall → Spa: ¥500 to ¥100

      """
    expect run_command("fares --ridership trips --protected kept --zones 1 --out plan")
      == CommandResult { exit_code: 1, stderr }
    expect scenarios.read_file("plan/zones.csv") is none
  })
}

test "a refusal blames the way back only for the journeys that it undercuts" with scenarios {
  with_tool(() => {
    write_file("uphill", ",Hall,Farm,Spa\nHall,,300,500\nFarm,250,,200\nSpa,500,150,\n")
    write_file("none", "from,to,trips\n")
    write_file("kept", "from,to\nHall,Farm\nFarm,Hall\nHall,Spa\n")
    stderr = """
      fare-zones: could not fit the protected journeys into 1 zone, so nothing was written.
      The app has one price for both ways, and the way back is cheaper:
        Hall → Farm: ¥300 to ¥250

      """
    expect run_command("uphill --ridership none --protected kept --zones 1 --out plan")
      == CommandResult { exit_code: 1, stderr }
  })
}

fn bad_input(message: Str) -> CommandResult {
  CommandResult { exit_code: 2, stderr: "fare-zones: {message}\n" }
}

test "a mistake in the input names its file and line" with scenarios {
  with_tool(() => {
    write_file("empty", "")
    expect run_command("fares --ridership kept --zones 2 --out plan")
      == bad_input(`kept, line 1: no column is called "trips"`)
    expect run_command("fares --ridership trips --protected empty --zones 2 --out plan")
      == bad_input("empty: the file is empty")
    expect run_command("lost --ridership trips --zones 2 --out plan")
      == bad_input("lost: no such file or folder")
    expect run_command("fares --ridership trips --zones 0 --out plan")
      == bad_input("--zones: must be at least 1 (see --help)")
  })
}

test "an earlier plan or an input is never overwritten" with scenarios {
  with_tool(() => {
    write_file("plan/zones.csv", "earlier")
    out = each("plan", "fares")
    expect run_command("fares --ridership trips --zones 2 --out {out}") == CommandResult {
      exit_code: 3,
      stderr: "fare-zones: can't create the folder {out}: it already exists\n",
    }

    expect scenarios.read_file("plan/zones.csv") == "earlier"
    expect scenarios.read_file("fares") == fares_text
  })
}

test "whatever fails, the folder has all three files or none" with scenarios {
  set_time_limit(120s)
  with_tool(() => check_all_or_nothing("fares --ridership trips --zones 2 --out plan"))
}

test "two runs at once don't mix their files" with scenarios {
  with_tool(
    () => check_concurrent(
      "fares --ridership trips --zones 2 --out plan",
      "fares --ridership trips --zones 3 --out plan",
    )
  )
}

test "a damaged file is planned or refused, and never crashes the command" (
  file: u8,
  position: u8,
  new_byte: u8?,
) with scenarios {
  (name, text) =
    [("fares", fares_text), ("trips", ridership_text), ("kept", protected_text)][file % 3]
  var damaged = copy text.bytes
  at = Int(position) % damaged.size
  if new_byte is some(byte) { damaged[at] = byte } else { damaged.truncate(at) }
  with_tool(() => {
    write_file(name, damaged)
    ran = run_command("fares --ridership trips --protected kept --zones 2 --out plan")
    expect ran.exit_code is 0 | 1 | 2
    expect (ran.exit_code == 0) == (scenarios.read_file("plan/zones.csv") is not none)
  })
}
