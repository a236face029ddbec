// Measures what the village gives up when journeys have to share one price.
import ./village { Journey, PriceStep, Village, Yen, max_fare }

// Yen, added up in three ways. One loss is less than another by the first field that differs.
pub data Loss {
  protected: Int = 0,  // once for each protected journey
  income: Int = 0,  // once for each trip in a year
  fares: Int = 0,  // once for each journey, so that a fare nobody has paid isn't cut for nothing
}

pub Loss is Ordered

pub const no_loss = Loss {}

pub fn Loss.plus(self, other: Loss) -> Loss {
  Loss {
    protected: @protected + other.protected,
    income: @income + other.income,
    fares: @fares + other.fares,
  }
}

pub fn Loss.minus(self, other: Loss) -> Loss { @plus(other.times(-1)) }

fn Loss.times(self, factor: Int) -> Loss {
  Loss { protected: @protected * factor, income: @income * factor, fares: @fares * factor }
}

// Journeys that share a price, which is the lowest of their rounded fares. The default has none.
pub type Bundle {
  price: Yen = max_fare,
  loss_per_yen: Loss = no_loss,
  loss_if_free: Loss = no_loss,
}

pub const no_journeys = Bundle {}

pub fn Bundle.joined(self, other: Bundle) -> Bundle {
  Bundle {
    price: min(@price, other.price),
    loss_per_yen: @loss_per_yen.plus(other.loss_per_yen),
    loss_if_free: @loss_if_free.plus(other.loss_if_free),
  }
}

pub fn Bundle.loss(self) -> Loss { @loss_if_free.minus(@loss_per_yen.times(@price)) }

// What joining would lose, beyond what the two have lost already.
pub fn Bundle.loss_of_joining(self, other: Bundle) -> Loss {
  if @price > other.price {
    @loss_per_yen.times(@price - other.price)
  } else {
    other.loss_per_yen.times(other.price - @price)
  }
}

// Rounding a fare, or cutting it to that of the way back, doesn't count as a loss, since every plan
// does it.
fn Bundle.add_direction(edit self, journey: Journey, step: PriceStep) {
  @price = min(@price, journey.rounded_fare(step))
  @loss_per_yen = @loss_per_yen.plus(Loss {
    protected: Int(journey.is_protected),
    income: journey.trips,
    fares: 1,
  })

  @loss_if_free = @loss_per_yen.times(@price)
}

// What the search moves as a whole: one stop, or a set of stops such as a group or a block. It's a
// position in a Grid.
pub type Unit = Size

// A bundle for each pair of units, the same both ways. The first `pinned` units have to stay apart,
// so each is kept in the zone with its own number.
pub type Grid { pub readonly size: Size, pub readonly pinned: Size, bundles: List<Bundle> }
  claim @pinned <= @size

pub fn Grid.empty(size: Size, pinned: Size = 0) -> Grid {
  proved require pinned <= size

  Grid { size, pinned, bundles: List.filled(size * size, no_journeys) }
}

pub fn Grid.of_stops(village: Village) -> Grid {
  proved require village.is_well_formed()

  var grid = Grid.empty(village.stops.size)
  for journey in village.journeys {
    var bundle = grid.at(journey.from, journey.to)
    bundle.add_direction(journey, village.price_step())
    grid.set(journey.from, journey.to, bundle)
  }

  grid
}

pub fn Grid.at(self, a: Unit, b: Unit) -> Bundle {
  proved require a < @size, b < @size

  @bundles[a * @size + b]
}

fn Grid.set(edit self, a: Unit, b: Unit, bundle: Bundle) {
  proved require a < @size, b < @size

  @bundles[a * @size + b] = bundle
  @bundles[b * @size + a] = bundle
}

pub fn Grid.add(edit self, a: Unit, b: Unit, bundle: Bundle) {
  proved require a < @size, b < @size

  @set(a, b, @at(a, b).joined(bundle))
}

// The grid between `count` sets of these units. A unit whose set is none is left out.
pub fn Grid.between_sets(self, set_of: [Size?], count: Size, pinned: Size = 0) -> Grid {
  proved require set_of.size == @size,
    pinned <= count,
    every given in set_of {
      if given is some(set) { set < count }
    }

  var grid = Grid.empty(count, pinned)
  for a in 0..@size {
    first = set_of[a] else continue
    var row = List.filled(count, no_journeys)
    for b in 0..=a {
      if set_of[b] is some(second) { row[second] = row[second].joined(@at(a, b)) }
    }

    for second, bundle in row { grid.add(first, second, bundle) }
  }

  grid
}

// Stops counting what's been lost so far, for units that no plan can split.
pub fn Grid.write_off_loss(edit self) {
  for edit bundle in @bundles {
    bundle.loss_if_free = bundle.loss_per_yen.times(bundle.price)
  }
}

pub fn Grid.loss(self) -> Loss {
  var total = no_loss
  for a in 0..@size {
    for b in 0..=a { total = total.plus(@at(a, b).loss()) }
  }

  total
}

// What would be lost if every journey to or from this unit were free.
pub fn Grid.at_stake(self, unit: Unit) -> Loss {
  proved require unit < @size

  var total = no_loss
  for other in 0..@size { total = total.plus(@at(unit, other).loss_if_free) }
  total
}
