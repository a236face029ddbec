// Words the results: the three files, the summary, and the messages when there's no plan.
import csv
import printf
import ./plan { Change, Plan }
import ./refusals { Refusal }
import ./search { Found }
import ./sheet
import ./village { Journey, Village }
import ./zoning { ZoneLimit }

// Without this mark, Excel in Japan reads the file as Shift JIS and garbles the stops' names.
const byte_order_mark = "\u{feff}"

fn spreadsheet(header: [Text], fill: fn(edit csv.Writer)) -> Text {
  var writer = csv.Writer.for_people(',')
  writer.write_row(header)
  fill(edit writer)
  byte_order_mark + writer.take_text()
}

// A zone with no name gets the next number that isn't one of the names.
fn zone_names(village: Village, plan: Plan) -> List<Text> {
  proved require village.allows(plan.zone_of)

  // Each stop that was given a named zone is in a zone of that name.
  claim if village.placing is some(asked) {
    every stop, request in asked.requests {
      if request.zone is some(name) { result[plan.zone_of[stop]] == name }
    }
  }

  var given = List<Text?>.filled(plan.zone_count(), none), taken = Set<Text>()
  if village.placing is some(asked) {
    for stop, request in asked.requests {
      invariant every done in 0..stop {
        asked.requests[done].zone is none or given[plan.zone_of[done]] == asked.requests[done].zone
      }

      name = request.zone else continue
      given[plan.zone_of[stop]] = name
      _ = taken.add(sheet.name_key(name))
    }
  }

  var names = List<Text>(), number = 0
  for at, name in given {
    invariant names.size == at
    invariant every done in 0..at { given[done] is none or given[done] == names[done] }

    names.push(name else {
      number += 1
      while taken.has("{number}") { number += 1 }
      "{number}"
    })
  }

  names
}

pub fn zones_file(village: Village, plan: Plan) -> Text {
  proved require village.allows(plan.zone_of)

  names = zone_names(village, plan)
  spreadsheet(["stop", "zone"], (edit writer) => {
    for stop, name in village.stops { writer.write_row([name, names[plan.zone_of[stop]]]) }
  })
}

pub fn prices_file(village: Village, plan: Plan) -> Text {
  proved require village.allows(plan.zone_of)

  names = zone_names(village, plan)
  var header: List<Text> = ["zone"]
  header.extend(names)
  spreadsheet(header, (edit writer) => {
    for from in 0..plan.zone_count() {
      writer.write_cell(names[from])
      for to in 0..plan.zone_count() {
        writer.write_cell(if plan.price(from, to) is some(price) { "{price}" } else { "" })
      }

      writer.end_row()
    }
  })
}

// The costliest changes come first. Ties stay in the order of the fare table.
pub fn changes_file(village: Village, changes: [Change]) -> Text {
  header: List<Text> = ["from", "to", "old_fare", "new_fare", "trips", "yearly_cost"]
  spreadsheet(header, (edit writer) => {
    for change in changes.sorted_by(change => -change.yearly_cost()) {
      journey = change.journey
      writer.write_row([
        village.stops[journey.from],
        village.stops[journey.to],
        "{journey.fare}",
        "{change.new_fare}",
        "{journey.trips}",
        "{change.yearly_cost()}",
      ])
    }
  })
}

fn yen(amount: Int) -> Text { "¥{amount.with_commas()}" }

fn cost_line(cost: Int, before: Int, after: Int) -> Text {
  "Yearly cost:        {yen(cost)} (income goes from {yen(before)} to {yen(after)})"
}

pub fn summary(village: Village, found: Found, changes: [Change]) -> Text {
  proved require found.plan.adds_up(village.journeys, changes)
  spec before = village.journeys.sum(journey => journey.trips * journey.fare)
  spec after = found.plan.yearly_income(village.journeys)
  claim result.contains(cost_line(before - after, before, after))

  stops = village.stops.size.with_noun("stop", "stops")
  groups = found.group_count.with_noun("group", "groups")
  zones = found.plan.zone_count().with_noun("zone", "zones")
  (income, cost) = (village.yearly_income(), changes.sum(change => change.yearly_cost()))
  protected_count = village.journeys.count(journey => journey.is_protected)
  kept = if village.placing is none {
    "protected fares"
  } else {
    "placed stops and protected fares"
  }

  var text = """
    {stops} in {groups} with matching fares became {zones}.
    Cheaper journeys:   {changes.size.with_commas()} of {village.journeys.size.with_commas()}
    Protected journeys: {protected_count.with_commas()} kept

    """
  if village.placing is some(asked) {
    placed_count = asked.requests.count(request => not request.is_blank())
    text.add("Placed stops:       {placed_count.with_commas()} kept\n")
  }

  if village.asked_step is some(step) { text.add("Price step:         {yen(step)}\n") }
  text.add("{cost_line(cost, income, income - cost)}\n")
  if found.is_best {
    text.add("No other choice of zones keeps the {kept} and loses less.\n")
  } else {
    text.add("This is the best that the search found. Another choice of zones might lose less.\n")
  }

  // These are cut however many zones there are, and may be slips in typing the table.
  if found.uneven_count > 0 {
    journeys = found.uneven_count.with_noun("journey costs", "journeys cost")
    text.add("Note: {journeys} more than the way back, and the app has one price for both ways.\n")
  }

  text
}

fn journey_name(village: Village, journey: Journey) -> Text {
  printf.replace_control_chars("{village.stops[journey.from]} → {village.stops[journey.to]}")
}

pub fn large_step_message(village: Village, cheapest: Journey) -> Text {
  "--step {village.price_step()} is more than the lowest fare, and would make that ride free. "
    + "{journey_name(village, cheapest)} costs {yen(cheapest.fare)}"
}

pub fn refusal_message(village: Village, refusal: Refusal, limit: ZoneLimit) -> Text {
  proved require refusal.is_true_of(village, limit)

  zones = limit.with_noun("zone", "zones")
  reason: Text = match refusal.obstacle {
    :cheaper_way_back => "The app has one price for both ways, and the way back is cheaper:"
    :price_step =>
      "The price step is the cause. Rounding down to --step {village.price_step()} would cut:"
    :placed_stops =>
      "The placed stops are the cause. However many zones there were, they would cut:"
    :too_few_zones => "It can't be done without more zones. The nearest plan found would cut:"
    :none_found =>
      "The search found no way, though there may be one. The nearest plan found would cut:"
  }

  var message =
    "could not fit the protected journeys into {zones}, so nothing was written.\n{reason}"
  for change in refusal.changes {
    journey = journey_name(village, change.journey)
    message.add("\n  {journey}: {yen(change.journey.fare)} to {yen(change.new_fare)}")
  }

  message
}
