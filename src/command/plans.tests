// The files and the summary of a plan, with none of the optional inputs.
import server/scenarios { CommandResult, run_command }
import ../main { VillageFiles, in_village, lines_of, zones_written }
import ./villages { four_stop_village }

test "a plan is written as three files and a summary" with scenarios {
  in_village(four_stop_village, () => {
    stdout = """
      4 stops in 3 groups with matching fares became 2 zones.
      Cheaper journeys:   4 of 12
      Protected journeys: 0 kept
      Yearly cost:        ¥2,000 (income goes from ¥226,000 to ¥224,000)
      No other choice of zones keeps the protected fares and loses less.

      """
    expect run_command("fares --ridership trips --zones 2 --out plan") == CommandResult { stdout }
    expect lines_of("plan/zones.csv") == ["stop,zone", "Hall,1", "Post,1", "Farm,2", "Spa,2"]
    expect lines_of("plan/prices.csv") == ["zone,1,2", "1,100,300", "2,300,200"]
    expect lines_of("plan/changes.csv") == [
      "from,to,old_fare,new_fare,trips,yearly_cost",
      "Hall,Spa,500,300,10,2000",
      "Post,Spa,500,300,0,0",
      "Spa,Hall,500,300,0,0",
      "Spa,Post,500,300,0,0",
    ]
  })
}

test "matching stops aren't parted for nothing" with scenarios {
  // A matches F, and B matches E.
  fares = """
    ,A,B,C,D,E,F
    B,100
    C,100,200
    D,100,100,100
    E,100,100,200,100
    F,200,100,100,100,100
    """
  in_village(VillageFiles { fares }, () => {
    expect run_command("fares --ridership trips --zones 2 --out plan").exit_code == 0
    zones = zones_written()
    expect zones[0] == zones[5] and zones[1] == zones[4]
  })
}

test "the summary points out fares that differ by direction" with scenarios {
  village = VillageFiles { fares: ",Hall,Farm\nHall,0,free\nFarm,300,0\n" }
  in_village(village, () => {
    expect run_command("fares --ridership trips --zones 2 --out plan").stdout.lines().last()
      == "Note: 1 journey costs more than the way back, and the app has one price for both ways."
  })
}

test "the files may be as a spreadsheet saves them, with names typed in any way" with scenarios {
  village = VillageFiles {
    fares: "\u{feff},役場,バス停,\"Clinic, east\",駅\r\n"
      + "駅,\"¥1,200\",１１００円,1000,\r\n"
      + ",,,,\r\n"
      + "ﾊﾞｽ停,300,,,\r\n"
      + "\"CLINIC, EAST\",400円,￥２００,,\r\n",
    trips: "\u{feff}Month,Trips,To,From\r\n"
      + "4,\"1,000\",駅,役場\r\n"
      + "5,２５０,駅, 役場 \r\n"
      + "4,40,駅,ﾊﾞｽ停\r\n"
      + "4,300,役場,\"clinic, east\"\r\n"
      + "5,7,駅,\"Clinic, east\"\r\n",
  }

  in_village(village, () => {
    stdout = """
      4 stops in 4 groups with matching fares became 3 zones.
      Cheaper journeys:   4 of 12
      Protected journeys: 0 kept
      Yearly cost:        ¥34,000 (income goes from ¥1,671,000 to ¥1,637,000)
      No other choice of zones keeps the protected fares and loses less.

      """
    expect run_command("fares --ridership trips --zones 3 --out plan") == CommandResult { stdout }
    expect zones_written() == ["1", "2", "2", "3"]
  })
}
