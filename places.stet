// Says where a wire goes, among those that are down on one harness.

import ./board { Board }
import ./lanes { Lanes }

// In this branch, a wire goes just to the right of the one that's named, or else at the left edge.
pub data Place { branch: Text, on_left: Text? }

pub type Places { pub readonly board: read Board, lanes: Lanes }

// No wire is down at first.
pub fn Places.new(formboard: Board) -> Places {
  Places { board: formboard, lanes: Lanes.new(formboard.lanes(), formboard.wires.size) }
}

pub fn Places.mark(edit self, wire: Str, is_down: Bool) {
  @lanes.mark(@board.wires.position(wire) else never, is_down)
}

pub fn Places.of(self, wire: Str) -> List<Place> {
  number = @board.wires.position(wire) else never
  @board.wires.value_at(number).route.map(branch => @in_branch(branch, number))
}

fn Places.in_branch(self, branch: Str, wire: Size) -> Place {
  on_left = @lanes.down_on_left(@board.tree.numbers[branch], wire)
    else return Place { branch, on_left: none }

  Place { branch, on_left: @board.wires.key_at(on_left) }
}
