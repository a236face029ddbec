// Protected journeys, and the refusal when they can't be kept.
import server/scenarios { CommandResult, run_command }
import ../main { VillageFiles, in_village, lines_of }
import ./villages { four_stop_village }

test "matching stops are parted if that keeps a protected fare" with scenarios {
  in_village(four_stop_village, () => {
    expect run_command("fares --ridership trips --protected kept --zones 2 --out plan").exit_code
      == 0
    expect lines_of("plan/zones.csv") == ["stop,zone", "Hall,1", "Post,2", "Farm,2", "Spa,1"]
  })
}

test "nothing is written if the protected journeys don't fit" with scenarios {
  in_village(four_stop_village, () => {
    stderr = """
      fare-zones: could not fit the protected journeys into 1 zone, so nothing was written.
      It can't be done without more zones. The nearest plan found would cut:
        Hall → Spa: ¥500 to ¥100

      """
    expect run_command("fares --ridership trips --protected kept --zones 1 --out plan")
      == CommandResult { exit_code: 1, stderr }
    expect scenarios.read_file("plan/zones.csv") is none
  })
}

test "a refusal blames the way back only for the journeys that it undercuts" with scenarios {
  village = VillageFiles {
    fares: ",Hall,Farm,Spa\nHall,,300,500\nFarm,250,,200\nSpa,500,150,\n",
    kept: "from,to\nHall,Farm\nFarm,Hall\nHall,Spa\n",
  }

  in_village(village, () => {
    stderr = """
      fare-zones: could not fit the protected journeys into 1 zone, so nothing was written.
      The app has one price for both ways, and the way back is cheaper:
        Hall → Farm: ¥300 to ¥250

      """
    expect run_command("fares --ridership trips --protected kept --zones 1 --out plan")
      == CommandResult { exit_code: 1, stderr }
  })
}
