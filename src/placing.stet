// What the office asks of the zones: which stops are in a named zone, and which make up a hamlet.
import ./village { Stop }
import ./zoning { Zone, is_zoning }

// What one stop's own row asks for. A name is always spelled as it first was, so `==` compares it.
pub data Request { zone: Text? = none, hamlet: Text? = none }

pub fn Request.is_blank(self) -> Bool { @zone is none and @hamlet is none }

pub data Placing { requests: List<Request>, zone_names: List<Text> }

// Whether it has a request for each stop, names at most `limit` zones, and puts no hamlet in two.
pub spec fn Placing.is_for(self, stop_count: Int, limit: Int) -> Bool {
  @requests.size == stop_count
    and @zone_names.size <= limit
    and (every request in @requests {
      if request.zone is some(name) { @zone_names.has(name) }
    })
    and every a in @requests {
      every b in @requests { a.agrees_with(b) }
    }
}

spec fn Request.is_in_hamlet_of(self, other: Request) -> Bool {
  @hamlet is not none and @hamlet == other.hamlet
}

pub spec fn Request.agrees_with(self, other: Request) -> Bool {
  @zone is none or other.zone is none or @zone == other.zone or not @is_in_hamlet_of(other)
}

// Whether each hamlet is whole, and stops with named zones share one just when the name is the
// same.
pub spec fn Placing.allows(self, zone_of: [Zone]) -> Bool {
  zone_of.size == @requests.size and every a, first in @requests {
    every b, second in @requests {
      (if first.is_in_hamlet_of(second) { zone_of[a] == zone_of[b] })
        and if first.zone is not none and second.zone is not none {
          (zone_of[a] == zone_of[b]) == (first.zone == second.zone)
        }
    }
  }
}

// Whether these zones are allowed, and only put together the stops that all allowed zones do.
pub spec fn Placing.forces(self, zone_of: [Zone]) -> Bool {
  @allows(zone_of) and every other: List<Zone> {
    if @allows(other) {
      every a in 0..zone_of.size {
        every b in 0..zone_of.size {
          if zone_of[a] == zone_of[b] { other[a] == other[b] }
        }
      }
    }
  }
}

// A block is a set of stops that can only move together.
type Block = zone(Text) | hamlet(Text) | alone(Stop)

// The first `pinned` blocks are named zones, which can't share a zone with each other.
pub data Blocks { of_stop: List<Size>, count: Size, pinned: Size }

pub spec fn Blocks.is_for(self, stop_count: Int) -> Bool {
  is_zoning(@of_stop, stop_count, @count) and @pinned <= @count
}

// Whether `zone_of` keeps each block whole, and no two pinned blocks share a zone.
pub spec fn Blocks.are_kept_by(self, zone_of: [Zone]) -> Bool {
  zone_of.size == @of_stop.size and every a, first in @of_stop {
    every b, second in @of_stop {
      (if first == second { zone_of[a] == zone_of[b] })
        and if first != second and first < @pinned and second < @pinned { zone_of[a] != zone_of[b] }
    }
  }
}

fn Placing.block(self, stop: Stop) -> Block {
  proved require stop < @requests.size

  request = @requests[stop]
  if request.zone is some(name) { return :zone(name) }
  hamlet = request.hamlet else return :alone(stop)
  for other in @requests {
    if other.hamlet == hamlet and other.zone is some(name) { return :zone(name) }
  }

  :hamlet(hamlet)
}

pub fn Placing.blocks(self) -> Blocks {
  proved require @is_for(@requests.size, @zone_names.size)
  claim result.is_for(@requests.size), result.pinned <= @zone_names.size
  claim every zone_of: List<Zone> {
    if result.are_kept_by(zone_of) { @allows(zone_of) }
  }

  claim @forces(result.of_stop)

  // A single name has no other to stay apart from, so it needn't change how the search goes.
  var blocks = List<Block>()
  if @zone_names.size > 1 { blocks = @zone_names.map(name => Block.zone(name)) }
  pinned = blocks.size

  var of_stop = List<Size>()
  for stop in 0..@requests.size {
    invariant is_zoning(of_stop, stop, blocks.size), pinned <= blocks.size
    invariant every done, number in of_stop { blocks[number] == @block(done) }
    invariant every number in of_stop {
      every earlier in 0..number { blocks[earlier] != blocks[number] }
    }

    invariant every at in 0..pinned { blocks[at] == :zone(@zone_names[at]) }

    block = @block(stop)
    number = blocks.find(block) else blocks.size
    if number == blocks.size { blocks.push(block) }
    of_stop.push(number)
  }

  Blocks { of_stop, count: blocks.size, pinned }
}
