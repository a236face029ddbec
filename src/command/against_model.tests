// Generated villages are typed in and run through the command, and all that it writes is compared
// with a plain model.
import server/scenarios { run_command, write_file }
import ../main {
  VillageFiles, expect_the_same_files, in_village, rows_of, was_anything_written, zones_written,
}
import ../samples { FewStops, FewZones, each_stop_alone, model_fare, model_least_loss, model_loss }
import ../typed_files { typable_village, type_in }
import ../village { Journey, Village }

// Each zone's name, for zones that are counted in the order of their first stops.
fn model_names(village: Village, zone_of: [Size]) -> List<Text> {
  requests = village.placing?.requests else []
  taken = requests.filter_map(request => request.zone).map(name => name.replace("１", "1"))
  var numbers = List.filled_by(20, at => "{at + 1}").filter(number => not taken.has(number))
  List.filled_by(Set.of(zone_of).size, zone => {
    for stop, request in requests {
      if zone_of[stop] == zone and request.zone is some(name) { return name }
    }

    numbers.remove(0)
  })
}

// Returns each stop's zone, counted from 0.
fn expect_zones_file(village: Village, limit: Int) -> List<Size> {
  rows = rows_of("plan/zones.csv")
  expect rows[0] == ["stop", "zone"] and rows[1..].map(row => row[0]) == village.stops
  in_order = Set.of(zones_written()).keys()
  zone_of = zones_written().map(name => Size(in_order.find(name) else panic("it's there")))
  expect in_order.size <= limit and in_order == model_names(village, zone_of)
  expect samples.model_obeys(village, zone_of)
  zone_of
}

fn expect_prices_file(village: Village, zone_of: [Size]) {
  count = Set.of(zone_of).size
  var rows = List.filled(count + 1, List.filled(count + 1, Text("")))
  rows[0][0] = "zone"
  for zone, name in model_names(village, zone_of) {
    rows[0][zone + 1] = name
    rows[zone + 1][0] = name
  }

  for journey in village.journeys {
    rows[zone_of[journey.from] + 1][zone_of[journey.to] + 1] =
      "{model_fare(village, zone_of, journey)}"
  }

  expect rows_of("plan/prices.csv") == rows
}

// The journeys that these zones make cheaper, each with its new fare.
fn model_cuts(village: Village, zone_of: [Size]) -> List<(Journey, Int)> {
  village.journeys
    .map(journey => (journey, model_fare(village, zone_of, journey)))
    .filter(((journey, fare)) => fare != journey.fare)
}

fn expect_changes_file(village: Village, zone_of: [Size]) {
  var rows: List<List<Text>> = [["from", "to", "old_fare", "new_fare", "trips", "yearly_cost"]]
  cuts = model_cuts(village, zone_of)
  for (journey, fare) in cuts.sorted_by(
    ((journey, fare)) => journey.trips * (fare - journey.fare)
  ) {
    (from, to) = (village.stops[journey.from], village.stops[journey.to])
    cost = journey.trips * (journey.fare - fare)
    rows.push([from, to, "{journey.fare}", "{fare}", "{journey.trips}", "{cost}"])
  }

  expect rows_of("plan/changes.csv") == rows
}

// Counts the stops that would cut a further fare by sharing a zone with any earlier one.
fn model_group_count(village: Village) -> Int {
  alone = each_stop_alone(village)
  least = model_loss(village, alone)
  alone.count(
    a => alone[..a].all(
      b => model_loss(village, alone.map(stop => if stop == a { b } else { stop })) != least
    )
  )
}

fn expect_summary(summary: Str, village: Village, zone_of: [Size]) {
  journeys = village.journeys
  before = journeys.sum(journey => journey.trips * journey.fare)
  after = journeys.sum(journey => journey.trips * model_fare(village, zone_of, journey))
  var lines = summary.lines(), kept = "protected fares"
  if village.placing is some(asked) {
    count = asked.requests.count(request => request.zone is not none or request.hamlet is not none)
    expect lines.remove(3) == "Placed stops:       {count} kept"
    kept = "placed stops and protected fares"
  }

  if village.asked_step is some(step) {
    expect lines.remove(3) == "Price step:         ¥{step.with_commas()}"
  }

  groups = model_group_count(village).with_noun("group", "groups")
  expect lines[0].starts_with("{village.stops.size} stops in {groups} with matching fares")
  expect lines[0].ends_with(" became {Set.of(zone_of).size.with_noun("zone", "zones")}.")
  expect lines[1] == "Cheaper journeys:   {model_cuts(village, zone_of).size} of {journeys.size}"
  expect lines[2] == "Protected journeys: {journeys.count(journey => journey.is_protected)} kept"
  expect lines[3]
    == "Yearly cost:        ¥{(before - after).with_commas()} "
      + "(income goes from ¥{before.with_commas()} to ¥{after.with_commas()})"
  expect lines[4] == "No other choice of zones keeps the {kept} and loses less."

  uneven_count = model_cuts(samples.without_step(village), each_stop_alone(village)).size
  expect lines.size == if uneven_count == 0 { 5 } else { 6 }
  expect uneven_count == 0 or lines[5].starts_with("Note: {uneven_count} journey")
}

// The lines of a refusal whose nearest plan has these zones.
fn refused_journeys(village: Village, zone_of: [Size]) -> List<Text> {
  model_cuts(village, zone_of).filter(cut => cut.0.is_protected).map(((journey, fare)) => {
    (from, to) = (village.stops[journey.from], village.stops[journey.to])
    "  {from} → {to}: ¥{journey.fare.with_commas()} to ¥{fare.with_commas()}"
  })
}

fn expect_refusal(message: Str, village: Village, limit: Int) {
  lines = message.lines().map(line => copy line)
  uneven = refused_journeys(samples.without_step(village), each_stop_alone(village))
  rounded = refused_journeys(village, each_stop_alone(village))
  finest = samples.allowed_zonings(village, village.stops.size)
      .max_by(zone_of => Set.of(zone_of).size)
    else panic("the placed stops can be kept")
  forced = refused_journeys(village, finest)
  if not uneven.is_empty() {
    expect lines[1].ends_with("the way back is cheaper:") and lines[2..] == uneven
  } else if not rounded.is_empty() {
    expect lines[1].starts_with("The price step is the cause.") and lines[2..] == rounded
  } else if not forced.is_empty() {
    expect lines[1].starts_with("The placed stops are the cause.") and lines[2..] == forced
  } else {
    expect lines[1].starts_with("It can't be done without more zones.")
    expect samples.allowed_zonings(village, limit)
      .any(zone_of => refused_journeys(village, zone_of) == lines[2..])
  }
}

// Any plan's zones.csv also has to give the same files again.
fn expect_the_models_answer(village: Village, limit: Int, seed: Int) {
  typed = type_in(village, seed)
  files = VillageFiles { fares: typed.fares, trips: typed.ridership, kept: typed.protected }
  in_village(files, () => {
    var inputs = "fares --ridership trips --protected kept --zones {limit}"
    if village.asked_step is some(step) { inputs.add(" --step {step}") }
    ran = if village.placing is some(asked) {
      write_file("placed", typed_files.placed_list(asked, seed))
      run_command("{inputs} --placed placed --out plan")
    } else {
      run_command("{inputs} --out plan")
    }

    cheapest = village.journeys.filter(journey => journey.fare > 0).min_by(journey => journey.fare)
    if village.asked_step is some(step) and cheapest is some(journey) and step > journey.fare {
      (from, to) = (village.stops[journey.from], village.stops[journey.to])
      expect ran.exit_code == 2 and ran.stdout == "" and not was_anything_written()
      expect ran.stderr.ends_with(". {from} → {to} costs ¥{journey.fare.with_commas()}\n")
    } else if model_least_loss(village, limit) is some(least) {
      expect ran.exit_code == 0 and ran.stderr == ""
      zone_of = expect_zones_file(village, limit)
      expect model_loss(village, zone_of) == least
      expect_prices_file(village, zone_of)
      expect_changes_file(village, zone_of)
      expect_summary(ran.stdout, village, zone_of)
      expect run_command("{inputs} --placed plan/zones.csv --out again").exit_code == 0
      expect_the_same_files("plan", "again")
    } else {
      expect ran.exit_code == 1 and ran.stdout == ""
      expect_refusal(ran.stderr, village, limit)
      expect not was_anything_written()
    }
  })
}

test "however a village is typed in, the files and the summary are the model's" (
  size: FewStops,
  limit: FewZones,
  seed: Int,
) with scenarios {
  set_time_limit(120s)
  expect_the_models_answer(typable_village(size, seed), limit, seed)
}

test "however its placed stops are typed in, the answer is the model's" (
  size: FewStops,
  limit: FewZones,
  seed: Int,
) with scenarios {
  set_time_limit(120s)
  village = samples.with_placed_stops(typable_village(size, seed), limit, seed)
  expect_the_models_answer(village, limit, seed)
}

test "with a step, and with or without placed stops, the answer is the model's" (
  size: FewStops,
  limit: FewZones,
  is_placed: Bool,
  seed: Int,
) with scenarios {
  set_time_limit(120s)
  var village = samples.with_price_step(typable_village(size, seed), seed)
  if is_placed { village = samples.with_placed_stops(village, limit, seed) }
  expect_the_models_answer(village, limit, seed)
}
