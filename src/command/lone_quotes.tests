// A quote that was typed for "the same as above", which CSV would take to open a cell.
import random
import server/scenarios { CommandResult, run_command, write_file }
import ../main { VillageFiles, bad_input, in_village, was_anything_written }
import ./villages { example_village, four_stop_village }

pub fn lone_quote_at(file: Str, line: Int) -> CommandResult {
  bad_input("{file}, line {line}: a quote here may be a \"ditto\" mark, so write the text out")
}

test "a protected journey isn't lost between two quotes that were meant as ditto marks"
    with scenarios {
  in_village(example_village, () => {
    write_file("kept", "from,to,reason\n奥山,診療所,\"\n下野,診療所,\"\n")
    expect run_command("fares --ridership trips --protected kept --zones 5 --out plan")
      == lone_quote_at("kept", 2)
    expect not was_anything_written()
  })
}

test "a mistake before a quote by itself is the one that's named" with scenarios {
  (file, text) = each(
    ("fares", ",Hall,Post\nPost,ten\nHall,\"\n"),
    ("trips", "from,to,trips\nHall,Spa,ten\nSpa,Hall,\"\n"),
    ("kept", "from,to\nHall,Sap\nSpa,\"\n"),
    ("kept", "from,to\nHall,Spa,Farm\nSpa,\"\n"),
    ("kept", "from,to\nHall,S\"pa\nS\"pa,\"\n"),
    ("placed", "stop,hamlet\nPost,同上\nSpa,\"\n"),
  )
  in_village(four_stop_village, () => {
    write_file(file, text)
    ran = run_command(
      "fares --ridership trips --protected kept --placed placed --zones 4 --out plan"
    )
    expect ran.exit_code == 2 and ran.stderr.starts_with("fare-zones: {file}, line 2: ")
  })
}

test "an unknown stop above two lone quotes is named, and nothing is written" with scenarios {
  in_village(four_stop_village, () => {
    write_file("kept", "from,to,reason\nHall,Sap,agreed\nPost,Spa,\"\nFarm,Spa,\"\n")
    expect run_command("fares --ridership trips --protected kept --zones 2 --out plan")
      == bad_input(`kept, line 2: "Sap" isn't one of the stops along the top of the fare table`)
    expect not was_anything_written()
  })
}

test "a lone quote is named before a mistake in the fare table as a whole" with scenarios {
  above = each("A,B,C\nB,200\n", ",A,B,C\nA,,0\nB,200\n", ",A,B,C\nB,200\n", ",A\n")
  in_village(VillageFiles { fares: above + "C,\"\n" }, () => {
    expect run_command("fares --ridership trips --zones 2 --out plan")
      == lone_quote_at("fares", above.count("\n") + 1)
  })
}

test "the cells before a lone quote in its own row only have to be CSV" with scenarios {
  in_village(four_stop_village, () => {
    command = "fares --ridership trips --protected kept --zones 2 --out plan"
    write_file("kept", "from,to\nHall,Spa\nSap,\"a\rb\nc\",extra,\"\n")
    expect run_command(command) == lone_quote_at("kept", 4)

    write_file("kept", "from,to\nHall,Spa\n\"Sp\"a,\"\n")
    ran = run_command(command)
    expect ran.exit_code == 2 and ran.stderr.starts_with("fare-zones: kept, line 3: ")
    expect ran != lone_quote_at("kept", 3)
  })
}

test "a note may have a comma, a line break, a ditto mark or nothing between its quotes"
    with scenarios {
  in_village(example_village, () => {
    kept = """
      from,to,reason
      奥山,診療所,"agreed with the clinic,
      in writing"
      下野,診療所,\u{3003}
      診療所,下野,""
      """
    write_file("kept", kept)
    write_file(
      "placed",
      "stop,hamlet,hamlet note,old zone\n上野,里,by the bridge,2\n下野,里,同上,3\n",
    )
    stdout = """
      9 stops in 8 groups with matching fares became 5 zones.
      Cheaper journeys:   18 of 72
      Protected journeys: 3 kept
      Placed stops:       2 kept
      Yearly cost:        ¥10,000 (income goes from ¥1,640,700 to ¥1,630,700)
      No other choice of zones keeps the placed stops and protected fares and loses less.

      """
    expect run_command(
      "fares --ridership trips --protected kept --placed placed --zones 5 --out plan"
    ) == CommandResult { stdout }
  })
}

// Puts a quote in place of some cells. Returns the text, and the first line that has one.
fn with_lone_quotes(rows: [List<Text>], seed: Int) -> (Text, Int) {
  var rng = random.new(seed), cells = copy rows, first = rows.size
  spaces: List<Text> = ["", "", "", " ", "\t", "\u{3000} "]
  for _ in 0..=rng.below(4) {
    at = rng.below(rows.size)
    cells[at][rng.below(rows[at].size)] =
      spaces[rng.below(spaces.size)] + `"` + spaces[rng.below(spaces.size)]
    first = min(first, at)
  }

  end = if rng.chance(0.5) { "\n" } else { "\r\n" }
  mark = if rng.chance(0.5) { "\u{feff}" } else { "" }
  text = cells.map(row => row.join(",")).join(end) + end.repeat(rng.below(2))
  (mark + text, first + 1)
}

test "in any file and any cells, quotes by themselves are refused at the first" (seed: Int)
    with scenarios {
  files = [
    ("fares", `|Hall|Post|Farm|Spa/Post|100/Farm|300|"300"|""/Spa|500|"1,500"|200`),
    ("trips", `from|to|trips|note/Hall|Spa|10|""/Farm|Post|"1,070"|x/Spa|Farm|9|"""old"", 2"`),
    ("kept", `why|from|to/"a, b"|Hall|Post/|Post|Hall/x|Farm|Spa`),
    ("placed", `stop|hamlet|note/Hall|Town|x/Post|"Town"|" "/Spa||x`),
  ]
  slipped = each(0..4)
  in_village(four_stop_village, () => {
    var refusal = CommandResult {}
    for at, (name, layout) in files {
      write_file(name, layout.replace("|", ",").replace("/", "\n"))
      if at == slipped {
        rows = layout.split('/').map(row => row.split('|').map(cell => copy cell))
        (text, line) = with_lone_quotes(rows, seed)
        write_file(name, text)
        refusal = lone_quote_at(name, line)
      }
    }

    expect run_command(
      "fares --ridership trips --protected kept --placed placed --zones 4 --out plan"
    ) == refusal
    expect not was_anything_written()
  })
}
