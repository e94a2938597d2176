// Finds the nearest wire on another's left that's down, without a look at each one that's up. Wires
// and branches are only numbers here, and a branch's lane is its layout from right to left.

import bitset { BitSet }

// One of the positions that a wire has.
data Spot { lane: Size, at: Size }

pub type Lanes {
  pub readonly wires: List<List<Size>>,
  down: List<BitSet>,       // For each lane, the positions whose wires are down.
  spots: List<List<Spot>>,  // For each wire, its spots in the order of their lanes.
}

// No wire is down at first.
pub fn Lanes.new(take wires: List<List<Size>>, wire_count: Size) -> Lanes {
  var spots = List.filled(wire_count, List<Spot>())
  for lane, numbers in wires {
    for at, wire in numbers { spots[wire].push(Spot { lane, at }) }
  }

  down = List.filled(wires.size, BitSet.new())
  Lanes { wires, down, spots }
}

pub fn Lanes.mark(edit self, wire: Size, is_down: Bool) {
  for spot in @spots[wire] {
    if is_down { @down[spot.lane].add(spot.at) } else { @down[spot.lane].remove(spot.at) }
  }
}

pub fn Lanes.down_on_left(self, lane: Size, wire: Size) -> Size? {
  spots = @spots[wire]
  spot = spots[spots.partition_point(each => each.lane < lane)]
  @wires[lane][try @down[lane].first_from(spot.at + 1)]
}
