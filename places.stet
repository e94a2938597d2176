// Says where a wire goes, among those that are down on one harness.

import ./board { Board }
import ./lanes { Lanes }
import ./progress { runs_through }

// In this branch, a wire goes just to the right of the one that's named, or else at the left edge.
pub data Place { branch: Text, on_left: Text? }

// The lanes' marks are a copy of `Progress.down`, which is the record. They're only here for speed,
// and `follows` says that the two agree.
pub type Places { pub readonly board: read Board, lanes: Lanes }
  claim @board.are_numbered_layouts(@lanes.wires) and @lanes.wire_count() == @board.wires.size

// Starts with these wires down.
pub fn Places.new(formboard: Board, down: Set<Text>) -> Places {
  from formboard
  proved require every wire in down { formboard.wires.has(wire) }
  claim identical(result.board, formboard) and result.follows(down)

  lanes = Lanes.new(formboard.numbered_layouts(), formboard.wires.size)
  var places = Places { board: formboard, lanes }
  for wire in down {
    invariant places.has_marked(name => down.has(name) and not _rest.has(name))

    places.lanes.mark(formboard.wires.position(wire) else never, is_down: true)
  }

  places
}

// Whether just these wires are marked as down.
pub spec fn Places.follows(self, down: Set<Text>) -> Bool {
  opaque

  @has_marked(name => down.has(name))
}

spec fn Places.has_marked(self, is_down: fn(Str) -> Bool) -> Bool {
  every lane, numbers in @lanes.wires {
    every at, number in numbers {
      number < @board.wires.size
        and @lanes.is_down(lane, at) == is_down(@board.wires.key_at(number))
    }
  }
}

pub fn Places.mark(edit self, wire: Str, is_down: Bool) {
  proved require @board.wires.has(wire)
  claim identical(@board, old @board)
  claim every before: Set<Text> {
    every after: Set<Text> {
      is_marked = every name: Text {
        after.has(name) == if name == wire { is_down } else { before.has(name) }
      }

      if is_marked and (old self).follows(before) { @follows(after) }
    }
  }

  @lanes.mark(@board.wires.position(wire) else never, is_down)
}

pub fn Places.of(self, wire: Str) -> List<Place> {
  proved require @board.wires.has(wire)
  claim result.size == @board.wires[wire].route.size
  claim every step, place in result { place.branch == @board.wires[wire].route[step] }
  claim every down: Set<Text> {
    if @follows(down) {
      every place in result { is_place(place, wire, @board, down) }
    }
  }

  number = @board.wires.position(wire) else never
  @board.wires.value_at(number).route.map(branch => @in_branch(branch, number))
}

fn Places.in_branch(self, branch: Str, wire: Size) -> Place {
  proved require wire < @board.wires.size and @board.wires.value_at(wire).route.has(branch)
  claim result.branch == branch
  claim every down: Set<Text> {
    if @follows(down) { is_place(result, @board.wires.key_at(wire), @board, down) }
  }

  lane = @board.tree.numbers[branch]
  nearest = @lanes.down_on_left(lane, wire) else return Place { branch, on_left: none }
  Place { branch, on_left: @board.wires.key_at(@lanes.wires[lane][nearest]) }
}

// Whether it names the nearest wire on this one's left in the layout that's down, if there is one.
pub spec fn is_place(place: Place, wire: Str, formboard: Board, down: Set<Text>) -> Bool {
  opaque

  branch = place.branch
  (if place.on_left is some(nearest) { is_down_on_left(nearest, wire, branch, formboard, down) })
    and every other: Text {
      if is_down_on_left(other, wire, branch, formboard, down) {
        place.on_left is some(nearest)
          and (other == nearest or formboard.lies_left(branch, other, nearest))
      }
    }
}

spec fn is_down_on_left(
  other: Str,
  wire: Str,
  branch: Str,
  formboard: Board,
  down: Set<Text>,
) -> Bool {
  down.has(other)
    and runs_through(formboard.wires, other, branch)
    and formboard.lies_left(branch, other, wire)
}

// The board and the wires that are down settle a wire's place in a branch.
pub proof fn only_one_place(a: Place, b: Place, wire: Str, formboard: Board, down: Set<Text>) {
  require a.branch == b.branch
  require is_place(a, wire, formboard, down), is_place(b, wire, formboard, down)
  claim a == b
}
