// Runs the real command on a simulated machine, and reads what it wrote. The tests that use these
// helpers are in command/, with a file for each topic.
import csv
import server/scenarios { CommandResult }

// A village's files, which the command finds as `fares`, `trips` and `kept`. By default nobody
// rides, and no journey is protected.
pub data VillageFiles { fares: Text, trips: Text = "from,to,trips\n", kept: Text = "from,to\n" }

pub fn in_village(village: VillageFiles, scene: fn()) {
  files = [
    ("fares", village.fares.bytes),
    ("trips", village.trips.bytes),
    ("kept", village.kept.bytes),
  ]
  scenarios.run(main, autostart: false, files: files, scene)
}

pub fn lines_of(path: Str) -> List<Text> {
  text = scenarios.read_file(path) else panic("{path} wasn't written")
  text.lines().map(line => copy line)
}

pub fn rows_of(path: Str) -> List<List<Text>> {
  text = scenarios.read_file(path) else panic("{path} wasn't written")
  csv.rows(text, ',').map(row => row.map(cell => csv.unescape_formula(cell)))
}

pub fn zones_written() -> List<Text> { rows_of("plan/zones.csv")[1..].map(row => row[1]) }

pub fn was_anything_written() -> Bool {
  ["zones", "prices", "changes"].any(name => scenarios.read_file("plan/{name}.csv") is not none)
}

pub fn expect_the_same_files(folder: Str, other: Str) {
  for name in ["zones.csv", "prices.csv", "changes.csv"] {
    expect scenarios.read_file_bytes("{folder}/{name}")
      == scenarios.read_file_bytes("{other}/{name}")
  }
}

pub fn bad_input(message: Str) -> CommandResult {
  CommandResult { exit_code: 2, stderr: "fare-zones: {message}\n" }
}
