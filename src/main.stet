// The command: reads the village's files, finds a plan, and saves it in a new folder.
import cli
import file_trees
import io
import printf
import system
import ./fare_table { FareTable }
import ./journey_lists
import ./placed_list
import ./plan { Change, Plan }
import ./report
import ./search
import ./sheet
import ./village { PriceStep, Village }
import ./zoning { ZoneLimit }

// Turns a stop-to-stop fare table into fare zones, so that no passenger pays more than before.
data Options {
  fares: cli.File,  // a CSV grid of fares in yen, with the stops along the top and down the side
  ridership: cli.File,  // a CSV of one year's trips, with the columns from, to and trips
  // a CSV of journeys that must keep their fares, with the columns from and to
  protected: cli.File?,
  // a CSV that puts stops in named zones or hamlets, with the column stop, and zone, hamlet or both
  placed: cli.File?,
  zones: ZoneLimit,  // the most zones that the app accepts
  step: PriceStep?,  // round every price down to a multiple of this
  out: cli.File,     // a new or empty folder for zones.csv, prices.csv and changes.csv
}

Options is cli.Cli {
  fares as "FARES", step as "--step YEN", out as "--out FOLDER"
}

table Exit     | code: u8 {
  does_not_fit | 1
  bad_input    | 2
  write_failed | 3
}

data Failure { exit: Exit, message: Text }

// Nothing else writes a file, and what's saved is for the village that was read.
claim never uses files except [files.read, save_plan]

claim before save_plan(options, village, _, _) {
  last cli.read<Options>(_, _, _, _, _) returned options
    and last read_village(options) returned village
}

// Apart from --help, what's printed is the summary of the plan and the changes that were saved.
claim never uses Console except [io.write_stdout, cli.read, cli.report]

claim before io.write_stdout(printed) {
  last report.summary(_, _, _) returned summary and printed == summary
}

claim before report.summary(village, found, changes) {
  last save_plan(_, village, found.plan, changes) returned _
}

// Passes a file's bytes to `parse`, and puts the file's name on any problem.
fn read_file<T: Owned>(file: cli.File, parse: fn([u8]) -> T fails sheet.Problem) -> T {
  bytes = io.read(file.path()) catch e { fail Failure { exit: :bad_input, message: e.unquoted() } }
  parse(bytes) catch problem {
    location = if problem.line is some(line) { "{file.text()}, line {line}" } else { file.text() }
    message = printf.replace_control_chars("{location}: {problem.message}")
    fail Failure { exit: :bad_input, message }
  }
}

fn read_village(options: Options) -> Village {
  claim if succeeds {
    result.is_well_formed() and result.can_be_placed(options.zones)
  }

  claim if succeeds {
    result.asked_step == options.step and result.has_small_enough_step()
  }

  var (fares, journeys) = read_file(options.fares, bytes => {
    grid = FareTable.read(bytes)
    listed = grid.journeys()
    (grid, listed)
  })

  read_file(options.ridership, bytes => journey_lists.read_ridership(bytes, fares, edit journeys))
  if options.protected is some(file) {
    read_file(file, bytes => journey_lists.read_protected(bytes, fares, edit journeys))
  }

  placing = if options.placed is some(file) {
    some(read_file(file, bytes => placed_list.read(bytes, fares, options.zones)))
  } else {
    none
  }

  village = Village { stops: fares.stops, journeys, placing, asked_step: options.step }
  if village.journey_given_away() is some(journey) {
    fail Failure { exit: :bad_input, message: report.large_step_message(village, journey) }
  }

  village
}

// The folder appears with all three files or not at all, and never replaces one that has files.
fn save_plan(options: Options, village: Village, plan: Plan, changes: [Change]) {
  proved require plan.keeps_promises(village, options.zones), village.allows(plan.zone_of)
  proved require plan.is_in_steps(village.journeys, options.step else 1)
  proved require plan.gives_nothing_away(village.journeys)
  proved require plan.has_changes(village.journeys, changes)
  proved require changes.all_distinct(change => change.journey.ends())
  claim if succeeds {
    report.zones_file(village, plan) returned _
      and report.prices_file(village, plan) returned _
      and report.changes_file(village, changes) returned _
      and file_trees.save_tree_with returned _
  }

  files = [
    ("zones.csv", report.zones_file(village, plan)),
    ("prices.csv", report.prices_file(village, plan)),
    ("changes.csv", report.changes_file(village, changes)),
  ]
  new_folder = system.TreeOptions {
    max_total_bytes: Size.largest(),
    mode: 0o666,
    allow_empty_target: true,
  }

  file_trees.save_tree_with(options.out.path(), new_folder, (edit folder) => {
    for (name, text) in files { folder.add_file(name, fill: add => add(text)) }
  }) catch e {
    fail Failure {
      exit: :write_failed,
      message: "can't create the folder {options.out.text()}: {e.text()}",
    }
  }
}

fn run(options: Options) {
  village = read_village(options)
  found = search.find_plan(village, options.zones) catch refusal {
    message = report.refusal_message(village, refusal, options.zones)
    fail Failure { exit: :does_not_fit, message }
  }

  changes = found.plan.changes(village.journeys)
  save_plan(options, village, found.plan, changes)
  io.write_stdout(report.summary(village, found, changes)) catch e {
    fail Failure {
      exit: :write_failed,
      message: "the plan was saved, but the summary was lost: {e}",
    }
  }
}

fn main() -> u8 {
  options = cli.read<Options>("fare-zones", reject_repeats: true) catch e { return cli.report(e) }
  run(options) catch failure {
    io.print_error("fare-zones: {failure.message}")
    return failure.exit.code
  }

  0
}
