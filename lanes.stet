// Finds the nearest wire on another's left that's down, without a look at each one that's up. Wires
// and branches are only numbers here, and positions count from the left. A branch's lane is its
// layout, with a mark at each position whose wire is down.

import bitset { BitSet }

// One of the bits that mark a wire.
data Spot { lane: Size, bit: Size }

pub type Lanes {
  pub readonly wires: List<List<Size>>,
  marks: List<BitSet>,      // For each lane, the `mirrored` positions whose wires are down.
  spots: List<List<Spot>>,  // For each wire, its spots in the order of their lanes.
}
  claim @marks.size == @wires.size and are_spots_up_to(@wires.size, 0, @spots, @wires)
  claim every lane, bits in @marks {
    every bit: Int {
      if bits.has(bit) { 0 <= bit < @wires[lane].size }
    }
  }

// A BitSet can only search upward, and the search here goes leftward. So a lane's bits count from
// its right edge. This turns a position into its bit, or a bit into its position.
inline fn mirrored(at: Size, wires: [Size]) -> Size {
  proved require at < wires.size

  wires.size - 1 - at
}

pub fn Lanes.new(take wires: List<List<Size>>, wire_count: Size) -> Lanes {
  proved require every numbers in wires {
    every wire in numbers { wire < wire_count }
  }

  claim result.wires == old wires and result.wire_count() == wire_count
  claim every lane, numbers in result.wires {
    every at in 0..numbers.size { not result.is_down(lane, at) }
  }

  var spots = List.filled(wire_count, List<Spot>())
  for lane, numbers in wires {
    invariant spots.size == wire_count and are_spots_up_to(lane, 0, spots, wires)

    for at, wire in numbers {
      invariant spots.size == wire_count and are_spots_up_to(lane, at, spots, wires)

      spots[wire].push(Spot { lane, bit: mirrored(at, numbers) })
    }
  }

  marks = List.filled(wires.size, BitSet.new())
  Lanes { wires, marks, spots }
}

pub spec fn Lanes.wire_count(self) -> Int { @spots.size }

pub spec fn Lanes.is_down(self, lane: Int, at: Int) -> Bool {
  0 <= lane < @marks.size and @marks[lane].has(@wires[lane].size - 1 - at)
}

pub fn Lanes.mark(edit self, wire: Size, is_down: Bool) {
  proved require wire < @wire_count()
  claim @wires == old @wires and @wire_count() == (old self).wire_count()
  claim every lane, numbers in @wires {
    every at, number in numbers {
      @is_down(lane, at) == if number == wire { is_down } else { (old self).is_down(lane, at) }
    }
  }

  for done, spot in @spots[wire] {
    invariant every lane, bits in @marks {
      every bit: Int {
        is_done = @spots[wire][..done].any(each => each.lane == lane and each.bit == bit)
        bits.has(bit) == if is_done { is_down } else { (old @marks)[lane].has(bit) }
      }
    }

    if is_down { @marks[spot.lane].add(spot.bit) } else { @marks[spot.lane].remove(spot.bit) }
  }
}

fn Lanes.bit_of(self, lane: Size, wire: Size) -> Size {
  proved require lane < @wires.size and @wires[lane].has(wire)
  claim result < @wires[lane].size and @wires[lane][@wires[lane].size - 1 - result] == wire

  spots = @spots[wire]
  spots[spots.partition_point(spot => spot.lane < lane)].bit
}

// Returns the position of the nearest wire on this one's left that's down.
pub fn Lanes.down_on_left(self, lane: Size, wire: Size) -> Size? {
  proved require lane < @wires.size and @wires[lane].has(wire)

  spec at = @wires[lane].size - 1 - @bit_of(lane, wire)
  claim @wires[lane].get(at) == wire
  claim if result is some(nearest) { nearest < at and @is_down(lane, nearest) }
  claim every left in 0..at {
    if @is_down(lane, left) { result is some(nearest) and left <= nearest }
  }

  bit = try @marks[lane].first_from(@bit_of(lane, wire) + 1)
  mirrored(bit, @wires[lane])
}

// Whether each wire has just its own spots, from those that come before a given one.
spec fn are_spots_up_to(lane: Int, at: Int, spots: [List<Spot>], wires: [List<Size>]) -> Bool {
  (every wire, own in spots {
    every spot in own {
      spot.lane <= lane
        and spot.lane < wires.size
        and spot.bit < wires[spot.lane].size
        and wires[spot.lane][wires[spot.lane].size - 1 - spot.bit] == wire
    }
  })
    and (every own in spots {
      every later in 0..own.size {
        every earlier in 0..later { own[earlier].lane <= own[later].lane }
      }
    })
    and every done, numbers in wires {
      every position, wire in numbers {
        if done < lane or (done == lane and position < at) {
          wire < spots.size and any spot in spots[wire] {
            spot.lane == done and spot.bit == numbers.size - 1 - position
          }
        }
      }
    }
}
