// A plan's zones.csv, given back as --placed, when the names in it are awkward.
import server/scenarios { run_command, write_file }
import ../main { VillageFiles, expect_the_same_files, in_village }
import ./lone_quotes { lone_quote_at }
import ./villages { four_stop_village }

test "a zone that begins with a comma once its guard is off still reads back" with scenarios {
  in_village(four_stop_village, () => {
    write_file("placed", "stop,zone\nFarm,\"{each("',1", "' ,1", "'\t,x", "'\n,x")}\"\n")
    inputs = "fares --ridership trips --zones 3"
    expect run_command("{inputs} --placed placed --out plan").exit_code == 0
    expect run_command("{inputs} --placed plan/zones.csv --out again").exit_code == 0
    expect_the_same_files("plan", "again")
  })
}

// What goes between a cell's quotes.
fn awkward_text(choices: [u8]) -> Text {
  pieces = "'=＝-ー+@,;\"\n\r\t \u{200b}1０a".char_list()
  choices.first_items(5).map(at => pieces[Int(at) % pieces.size].text()).join("").replace(`"`, `""`)
}

test "whatever a stop and a zone are called, zones.csv reads back" (stop: List<u8>, zone: List<u8>)
    with scenarios {
  (typed_stop, typed_zone) = (awkward_text(stop), awkward_text(zone))
  village = VillageFiles { fares: ",Hall,Farm,\"{typed_stop}x\"\nHall,,100,200\nFarm,,,300\n" }
  in_village(village, () => {
    write_file("placed", "stop,zone\nFarm,\"{typed_zone}\"\n")
    inputs = "fares --ridership trips --zones 3"
    ran = run_command("{inputs} --placed placed --out plan")
    for (cell, file, line) in [(typed_stop, "fares", 1), (typed_zone, "placed", 2)] {
      if cell.trim_chars(ascii_set(" \t")).get(0) is some(',' | '\r' | '\n') {
        expect ran == lone_quote_at(file, line)
        return
      }
    }

    if ran.stderr.ends_with("is a ditto mark, so write the name out\n") {
      expect typed_zone.replace("\u{200b}", "").trim_chars(ascii_set("' \t\r\n")) == `""`
      return
    }

    expect ran.exit_code == 0
    expect run_command("{inputs} --placed plan/zones.csv --out again").exit_code == 0
    expect_the_same_files("plan", "again")
  })
}
