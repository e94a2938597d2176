// Says where a wire goes, among those that are down on one harness.

import ./board { Board }
import ./lanes { Lanes }
import ./progress { runs_through }

// In this branch, a wire goes just to the right of the one that's named, or else at the left edge.
pub data Place { branch: Text, on_left: Text? }

pub type Places { pub readonly board: read Board, lanes: Lanes }
  claim @board.are_numbered_layouts(@lanes.wires) and @lanes.wire_count() == @board.wires.size

pub fn Places.new(formboard: Board) -> Places {
  claim identical(result.board, formboard)
  claim every down: Set<Text> {
    if down.is_empty() { result.follows(down) }
  }

  Places { board: formboard, lanes: Lanes.new(formboard.numbered_layouts(), formboard.wires.size) }
}

// Starts with these wires down.
pub fn Places.restored(formboard: Board, down: Set<Text>) -> Places {
  from formboard
  claim identical(result.board, formboard) and result.follows(down)

  var places = Places.new(formboard)
  for number in 0..formboard.wires.size {
    invariant identical(places.board, formboard) and places.follows_up_to(number, down)

    name = formboard.wires.key_at(number)
    if down.has(name) { places.lanes.mark(number, is_down: true) }
  }

  places
}

// Whether just these wires are marked as down.
pub spec fn Places.follows(self, down: Set<Text>) -> Bool {
  opaque

  every lane, numbers in @lanes.wires {
    every at, number in numbers {
      number < @board.wires.size
        and @lanes.is_down(lane, at) == down.has(@board.wires.key_at(number))
    }
  }
}

// The same, but with the wires from this number on still marked as up.
spec fn Places.follows_up_to(self, end: Int, down: Set<Text>) -> Bool {
  every lane, numbers in @lanes.wires {
    every at, number in numbers {
      number < @board.wires.size
        and @lanes.is_down(lane, at) == (number < end and down.has(@board.wires.key_at(number)))
    }
  }
}

pub fn Places.mark(edit self, wire: Str, is_down: Bool) {
  proved require @board.wires.has(wire)
  claim identical(@board, old @board)
  claim every before: Set<Text> {
    every after: Set<Text> {
      is_marked = every name: Text {
        after.has(name) == if name == wire { is_down } else { before.has(name) }
      }

      if is_marked and (old self).follows(before) { @follows(after) }
    }
  }

  @lanes.mark(@board.wires.position(wire) else never, is_down)
}

pub fn Places.of(self, wire: Str) -> List<Place> {
  proved require @board.wires.has(wire)
  claim result.size == @board.wires[wire].route.size
  claim every step, place in result { place.branch == @board.wires[wire].route[step] }
  claim every down: Set<Text> {
    if @follows(down) {
      every place in result { is_place(place, wire, @board, down) }
    }
  }

  number = @board.wires.position(wire) else never
  @board.wires.value_at(number).route.map(branch => @in_branch(branch, number))
}

fn Places.in_branch(self, branch: Str, wire: Size) -> Place {
  proved require wire < @board.wires.size and @board.wires.value_at(wire).route.has(branch)
  claim result.branch == branch
  claim every down: Set<Text> {
    if @follows(down) { is_place(result, @board.wires.key_at(wire), @board, down) }
  }

  lane = @board.tree.numbers[branch]
  nearest = @lanes.down_on_left(lane, @lanes.position(lane, wire))
    else return Place { branch, on_left: none }

  Place { branch, on_left: @board.wires.key_at(@lanes.wires[lane][nearest]) }
}

// Whether it names the nearest wire on this one's left in the layout that's down, if there is one.
pub spec fn is_place(place: Place, wire: Str, formboard: Board, down: Set<Text>) -> Bool {
  opaque

  branch = place.branch
  (if place.on_left is some(nearest) { is_down_on_left(nearest, wire, branch, formboard, down) })
    and every other: Text {
      if is_down_on_left(other, wire, branch, formboard, down) {
        place.on_left is some(nearest)
          and (other == nearest or formboard.lies_left(branch, other, nearest))
      }
    }
}

spec fn is_down_on_left(
  other: Str,
  wire: Str,
  branch: Str,
  formboard: Board,
  down: Set<Text>,
) -> Bool {
  down.has(other)
    and runs_through(formboard.wires, other, branch)
    and formboard.lies_left(branch, other, wire)
}

// The board and the wires that are down settle a wire's place in a branch.
pub proof fn only_one_place(a: Place, b: Place, wire: Str, formboard: Board, down: Set<Text>) {
  require a.branch == b.branch
  require is_place(a, wire, formboard, down), is_place(b, wire, formboard, down)
  claim a == b
}
