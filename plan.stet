// Describes a board briefly, so that a later run can tell whether it has built the same one.

part of board

// Branches and wires are in the order that they were added, and each parent is a branch's number.
internal data Plan { branches: List<Text>, parents: List<Size?>, wires: List<PlannedWire> }

// A branch has only one way in, so a wire's ends and its length settle its whole route.
internal data PlannedWire { name: Text, length: Size, last: Text, exit: Side, jumper: Box<Jumper>? }

internal fn Board.plan(self) -> Plan {
  Plan {
    branches: @tree.numbers.keys(),
    parents: @tree.parents,
    wires: List.filled_by(@wires.size, number => planned(@wires.value_at(number))),
  }
}

fn planned(wire: Wire) -> PlannedWire {
  proved require not wire.route.is_empty()

  length = wire.route.size
  last = wire.route[length - 1]
  PlannedWire { name: wire.name, length, last, exit: wire.exit, jumper: wire.jumper }
}
