// A plan's zones.csv, given back as --placed, when the names in it are awkward.
import server/scenarios { CommandResult, run_command, write_file }
import ../main { VillageFiles, expect_the_same_files, in_village, lines_of }
import ./lone_quotes { lone_quote_at }
import ./villages { four_stop_village }

test "a leading ' is taken off where it's a guard, and is blank by itself" with scenarios {
  village = VillageFiles {
    fares: ",Hall,@Home,Farm,Spa\n@Home,200\nFarm,400,300\nSpa,600,500,200\n",
    trips: "from,to,trips\nHall,Farm,50\nSpa,@Home,20\nFarm,Spa,5\n",
  }

  in_village(village, () => {
    write_file("placed", "stop,zone\nHall,'01\n'@Home,01\nFarm,\"',1\"\nSpa,'\n")
    stdout = """
      4 stops in 4 groups with matching fares became 2 zones.
      Cheaper journeys:   6 of 12
      Protected journeys: 0 kept
      Placed stops:       3 kept
      Yearly cost:        ¥9,000 (income goes from ¥31,000 to ¥22,000)
      No other choice of zones keeps the placed stops and protected fares and loses less.

      """
    expect run_command("fares --ridership trips --placed placed --zones 2 --out plan")
      == CommandResult { stdout }
    expect lines_of("plan/zones.csv")[1..]
      == ["Hall,01", `"'@Home","01"`, `"Farm","'',1"`, `"Spa","'',1"`]
  })
}

test "a zone that begins with a comma once its guard is off still reads back" with scenarios {
  in_village(four_stop_village, () => {
    write_file("placed", "stop,zone\nFarm,\"{each("',1", "' ,1", "'\t,x", "'\n,x")}\"\n")
    inputs = "fares --ridership trips --zones 3"
    expect run_command("{inputs} --placed placed --out plan").exit_code == 0
    expect run_command("{inputs} --placed plan/zones.csv --out again").exit_code == 0
    expect_the_same_files("plan", "again")
  })
}

// What goes between a cell's quotes.
fn awkward_text(choices: [u8]) -> Text {
  pieces = "'=＝-ー+@,;\"\n\r\t \u{200b}1０a".char_list()
  choices.first_items(5).map(at => pieces[Int(at) % pieces.size].text()).join("").replace(`"`, `""`)
}

test "whatever a stop and a zone are called, zones.csv reads back" (stop: List<u8>, zone: List<u8>)
    with scenarios {
  (typed_stop, typed_zone) = (awkward_text(stop), awkward_text(zone))
  village = VillageFiles { fares: ",Hall,Farm,\"{typed_stop}x\"\nHall,,100,200\nFarm,,,300\n" }
  in_village(village, () => {
    write_file("placed", "stop,zone\nFarm,\"{typed_zone}\"\n")
    inputs = "fares --ridership trips --zones 3"
    ran = run_command("{inputs} --placed placed --out plan")
    for (cell, file, line) in [(typed_stop, "fares", 1), (typed_zone, "placed", 2)] {
      if cell.trim_chars(ascii_set(" \t")).get(0) is some(',' | '\r' | '\n') {
        expect ran == lone_quote_at(file, line)
        return
      }
    }

    if ran.stderr.ends_with("is a ditto mark, so write the name out\n") {
      expect typed_zone.replace("\u{200b}", "").trim_chars(ascii_set("' \t\r\n")) == `""`
      return
    }

    expect ran.exit_code == 0
    expect run_command("{inputs} --placed plan/zones.csv --out again").exit_code == 0
    expect_the_same_files("plan", "again")
  })
}
