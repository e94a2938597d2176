// Describes a board briefly, so that a later run can tell whether it has built the same one.

part of board

// Branches and wires are in the order that they were added, and each parent is a branch's number.
internal data Plan { branches: List<Text>, parents: List<Size?>, wires: List<PlannedWire> }

// A branch has only one way in, so a wire's ends and its length settle its whole route.
internal data PlannedWire { name: Text, length: Size, last: Text, exit: Side, jumper: Box<Jumper>? }

internal fn Board.plan(self) -> Plan {
  claim result.branches == @tree.numbers.keys() and result.parents == @tree.parents
  claim result.wires.size == @wires.size
  claim every number, wire in result.wires { wire == planned(@wires.value_at(number)) }

  Plan {
    branches: @tree.numbers.keys(),
    parents: @tree.parents,
    wires: List.filled_by(@wires.size, number => planned(@wires.value_at(number))),
  }
}

fn planned(wire: Wire) -> PlannedWire {
  proved require not wire.route.is_empty()

  length = wire.route.size
  last = wire.route[length - 1]
  PlannedWire { name: wire.name, length, last, exit: wire.exit, jumper: wire.jumper }
}

// Whether two boards have the same branches, forks, wires and jumpers, added in the same order.
internal spec fn Board.is_same_as(self, other: Board) -> Bool {
  @tree.numbers.keys() == other.tree.numbers.keys()
    and @tree.parents == other.tree.parents
    and @wires.values() == other.wires.values()
}

// A plan leaves out nothing that could tell two boards apart.
internal proof fn plan_settles_board(a: Board, b: Board) {
  require a.plan() == b.plan()
  claim a.is_same_as(b)

  prove every number in 0..a.wires.size {
    a.wires.value_at(number) == b.wires.value_at(number)
  } by {
    spec wire = a.wires.value_at(number)
    prove every step in 0..wire.route.size {
      wire.route[step] == b.wires.value_at(number).route[step]
    } by {
      routes_agree(a.tree, wire, b.tree, b.wires.value_at(number), step)
    }
  }
}

// Going inward from either end of a wire, there's only one way to go.
proof fn routes_agree(tree: Tree, wire: Wire, other_tree: Tree, other: Wire, step: Int) {
  require tree.parents == other_tree.parents
  require every branch, number in tree.numbers { other_tree.numbers.get(branch) == number }
  require fits(tree, wire), fits(other_tree, other), planned(wire) == planned(other)
  require 0 <= step < wire.route.size
  decreases if step < inward_steps(wire) { step } else { wire.route.size - step }
  claim wire.route[step] == other.route[step]

  if step < inward_steps(wire) {
    if step > 0 {
      routes_agree(tree, wire, other_tree, other, step - 1)
      has_one_parent(tree, other_tree, wire.route[step - 1], wire.route[step], other.route[step])
    }
  } else if step + 1 < wire.route.size {
    routes_agree(tree, wire, other_tree, other, step + 1)
    has_one_parent(tree, other_tree, wire.route[step + 1], wire.route[step], other.route[step])
  }
}

proof fn has_one_parent(tree: Tree, other_tree: Tree, fork: Str, parent: Str, other_parent: Str) {
  require tree.parents == other_tree.parents
  require every branch, number in tree.numbers { other_tree.numbers.get(branch) == number }
  require tree.is_fork(parent, fork), other_tree.is_fork(other_parent, fork)
  claim parent == other_parent
}
