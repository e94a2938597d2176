// Finds the nearest wire on another's left that's down, without a look at each one that's up. Wires
// and branches are only numbers here, and a branch's lane is its layout from right to left.

import bitset { BitSet }

// One of the positions that a wire has.
data Spot { lane: Size, at: Size }

pub type Lanes {
  pub readonly wires: List<List<Size>>,
  down: List<BitSet>,       // For each lane, the positions whose wires are down.
  spots: List<List<Spot>>,  // For each wire, its spots in the order of their lanes.
}
  claim @down.size == @wires.size and are_spots_up_to(@wires.size, 0, @spots, @wires)
  claim every lane, positions in @down {
    every at: Int {
      if positions.has(at) { 0 <= at < @wires[lane].size }
    }
  }

pub fn Lanes.new(take wires: List<List<Size>>, wire_count: Size) -> Lanes {
  proved require every numbers in wires {
    every wire in numbers { wire < wire_count }
  }

  claim result.wires == old wires and result.wire_count() == wire_count
  claim every lane, numbers in result.wires {
    every at in 0..numbers.size { not result.is_down(lane, at) }
  }

  var spots = List.filled(wire_count, List<Spot>())
  for lane, numbers in wires {
    invariant spots.size == wire_count and are_spots_up_to(lane, 0, spots, wires)

    for at, wire in numbers {
      invariant spots.size == wire_count and are_spots_up_to(lane, at, spots, wires)

      spots[wire].push(Spot { lane, at })
    }
  }

  down = List.filled(wires.size, BitSet.new())
  Lanes { wires, down, spots }
}

pub spec fn Lanes.wire_count(self) -> Int { @spots.size }

pub spec fn Lanes.is_down(self, lane: Int, at: Int) -> Bool {
  0 <= lane < @down.size and @down[lane].has(at)
}

pub fn Lanes.mark(edit self, wire: Size, is_down: Bool) {
  proved require wire < @wire_count()
  claim @wires == old @wires and @wire_count() == (old self).wire_count()
  claim every lane, numbers in @wires {
    every at, number in numbers {
      @is_down(lane, at) == if number == wire { is_down } else { (old self).is_down(lane, at) }
    }
  }

  for done, spot in @spots[wire] {
    invariant every lane, positions in @down {
      every at: Int {
        positions.has(at)
          == if @spots[wire][..done].any(each => each.lane == lane and each.at == at) {
            is_down
          } else {
            (old @down)[lane].has(at)
          }
      }
    }

    if is_down { @down[spot.lane].add(spot.at) } else { @down[spot.lane].remove(spot.at) }
  }
}

pub fn Lanes.position(self, lane: Size, wire: Size) -> Size {
  proved require lane < @wires.size and @wires[lane].has(wire)
  claim @wires[lane].get(result) == wire

  spots = @spots[wire]
  spots[spots.partition_point(spot => spot.lane < lane)].at
}

// Returns the first position after the given one whose wire is down.
pub fn Lanes.next_down(self, lane: Size, at: Size) -> Size? {
  proved require lane < @wires.size
  claim if result is some(next) { at < next < @wires[lane].size and @is_down(lane, next) }
  claim every between in at + 1..(result else @wires[lane].size) { not @is_down(lane, between) }

  @down[lane].first_from(at + 1)
}

// Whether each wire has just its own spots, from those that come before a given one.
spec fn are_spots_up_to(lane: Int, at: Int, spots: [List<Spot>], wires: [List<Size>]) -> Bool {
  (every wire, own in spots {
    every spot in own {
      spot.lane <= lane
        and spot.lane < wires.size
        and spot.at < wires[spot.lane].size
        and wires[spot.lane][spot.at] == wire
    }
  })
    and (every own in spots {
      every later in 0..own.size {
        every earlier in 0..later { own[earlier].lane <= own[later].lane }
      }
    })
    and every done, numbers in wires {
      every position, wire in numbers {
        if done < lane or (done == lane and position < at) {
          wire < spots.size
            and any spot in spots[wire] { spot.lane == done and spot.at == position }
        }
      }
    }
}
