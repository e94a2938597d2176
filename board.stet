// A formboard's tree of branches, and the wires that run through it.

part exits, order, layout, legs, crossings, plan
part proofs/exits, proofs/order, proofs/layout

import ./outline { Span, is_outline, spans_of }
import ./tree { Tree }

// Left and right are as seen facing away from the start of the trunk.
pub type Side = left | right

// A route names the branches that the wire runs through. An ordinary wire's goes outward, and it
// leaves the board at the far end of the last one. A jumper's goes from its first end to its
// second, and its exit is the side of the second.
pub data Wire { name: Text, route: List<Text>, exit: Side, jumper: Box<Jumper>? = none }

// One of the two exits at a branch's far end.
pub data End { branch: Text, side: Side }

// A jumper turns at the far end of its meeting branch, which isn't on its route. Before that, it
// runs inward through the first inward_steps branches of its route.
pub data Jumper { first: End, second: End, meeting: Text, inward_steps: Size }

// An ordinary wire has none, since its whole route goes outward.
fn inward_steps(wire: Wire) -> Size { wire.jumper?.inward_steps else 0 }

pub type BoardError =
  | repeated_branch(branch: Text)
  | unknown_parent(branch: Text, parent: Text)
  | repeated_wire(wire: Text)
  | empty_route(wire: Text)
  | unknown_branch(wire: Text, branch: Text)
  | broken_route(wire: Text, from: Text, to: Text)

BoardError is Shown {
  fn text(self) -> Text {
    match self {
      :repeated_branch(branch) => "there's already a branch named {branch}"
      :unknown_parent(branch, parent) => "branch {branch} leaves {parent}, which isn't on the board"
      :repeated_wire(wire) => "there's already a wire named {wire}"
      :empty_route(wire) => "wire {wire} has an empty route"
      :unknown_branch(wire, branch) => "wire {wire} runs through {branch}, which isn't on the board"
      :broken_route(wire, from, to) => "wire {wire} goes from {from} to {to}, which isn't its fork"
    }
  }
}

pub type JumperError =
  | repeated_wire(jumper: Text)
  | unknown_branch(jumper: Text, branch: Text)
  | ends_on_one_branch(jumper: Text, branch: Text)

JumperError is Shown {
  fn text(self) -> Text {
    match self {
      :repeated_wire(jumper) => "there's already a wire named {jumper}"
      :unknown_branch(jumper, branch) =>
        "jumper {jumper} ends on {branch}, which isn't on the board"
      :ends_on_one_branch(jumper, branch) => "jumper {jumper} has both of its ends on {branch}"
    }
  }
}

pub type LookupError = unknown_branch(branch: Text) | unknown_wire(wire: Text)

LookupError is Shown {
  fn text(self) -> Text {
    match self {
      :unknown_branch(branch) => "there's no branch named {branch}"
      :unknown_wire(wire) => "there's no wire named {wire}"
    }
  }
}

// Its wires include its jumpers, all in the order that they were added.
pub type Board { internal readonly tree: Tree, pub readonly wires: Map<Text, Wire> }
  claim every name, wire in @wires { wire.name == name and fits(@tree, wire) }

// Makes a board that has only its trunk, which is the branch that all the others come from.
pub fn Board.new(trunk: Str) -> Board {
  claim result.tree.is_lone_trunk(trunk) and result.wires.is_empty()

  Board { tree: Tree.new(trunk), wires: Map() }
}

// Adds a fork at the far end of parent, to the right of the forks that it already has.
pub fn Board.add_branch(edit self, name: Str, parent: Str) fails BoardError {
  claim succeeds == ((old @tree).has(parent) and not (old @tree).has(name))
  claim if succeeds {
    @tree.gained_fork(old @tree, parent, name)
  } else {
    identical(self, old self)
  }

  claim identical(@wires, old @wires)

  if @tree.has(name) { fail :repeated_branch(name) }
  if not @tree.has(parent) { fail :unknown_parent(name, parent) }
  @tree.add_fork(parent, name)
}

// Adds a wire, whose route has to be on the board already.
pub fn Board.add_wire(edit self, name: Str, route: [Text], exit: Side) fails BoardError {
  claim succeeds == (@tree.is_route(route) and not (old @wires).has(name))
  claim if succeeds {
    @wires.get(name) is some(wire)
      and wire.route == route
      and wire.exit == exit
      and wire.jumper is none
  } else {
    identical(self, old self)
  }

  claim every other: Text {
    other == name or @wires.get(other) == (old @wires).get(other)
  }

  claim if succeeds { @wires.keys() == (old @wires).keys() + [name] }
  claim identical(@tree, old @tree)

  if @wires.has(name) { fail :repeated_wire(name) }
  if route.is_empty() { fail :empty_route(name) }
  for step, branch in route {
    if not @tree.has(branch) { fail :unknown_branch(name, branch) }
    if step > 0 and not @tree.is_fork(route[step - 1], branch) {
      fail :broken_route(name, route[step - 1], branch)
    }
  }

  @wires[name] = Wire { name, route, exit }
}

// Adds a wire that runs from one exit to another, on a different branch.
pub fn Board.add_jumper(edit self, name: Str, first: End, second: End) fails JumperError {
  claim if (old @wires).has(name) {
    fails :repeated_wire(name)
  } else if not @tree.has(first.branch) {
    fails :unknown_branch(name, first.branch)
  } else if not @tree.has(second.branch) {
    fails :unknown_branch(name, second.branch)
  } else if first.branch == second.branch {
    fails :ends_on_one_branch(name, first.branch)
  } else {
    succeeds
  }

  claim if succeeds {
    @wires.get(name) is some(wire)
      and wire.jumper is some(added)
      and added.first == first
      and added.second == second
  } else {
    identical(self, old self)
  }

  claim every other: Text {
    other == name or @wires.get(other) == (old @wires).get(other)
  }

  claim if succeeds { @wires.keys() == (old @wires).keys() + [name] }
  claim identical(@tree, old @tree)

  if @wires.has(name) { fail :repeated_wire(name) }
  if not @tree.has(first.branch) { fail :unknown_branch(name, first.branch) }
  if not @tree.has(second.branch) { fail :unknown_branch(name, second.branch) }
  if first.branch == second.branch { fail :ends_on_one_branch(name, first.branch) }

  ways = @tree.ways_between(first.branch, second.branch)
  jumper = Jumper { first, second, meeting: ways.meeting, inward_steps: ways.from_first.size }
  route = ways.from_first + ways.from_second.reversed()
  @wires[name] = Wire { name, route, exit: second.side, jumper: Box.of(jumper) }
}

// Whether a wire's route joins up, and a jumper's leads from its first end to its second. It comes
// to the meeting branch by one fork and leaves by another, so that's the outermost that they share.
spec fn fits(tree: Tree, wire: Wire) -> Bool {
  route = wire.route
  jumper = wire.jumper else return tree.is_route(route)
  turn = jumper.inward_steps
  route.size > 0
    and turn <= route.size
    and tree.has(jumper.meeting)
    and (every branch in route { tree.has(branch) })
    and (every step in 1..turn { tree.is_fork(route[step], route[step - 1]) })
    and (every step in turn + 1..route.size { tree.is_fork(route[step - 1], route[step]) })
    and (if turn > 0 { tree.is_fork(jumper.meeting, route[turn - 1]) })
    and (if turn < route.size { tree.is_fork(jumper.meeting, route[turn]) })
    and (if 0 < turn < route.size { route[turn - 1] != route[turn] })
    and jumper.first.branch == (if turn > 0 { route[0] } else { jumper.meeting })
    and jumper.second.branch
      == (if turn < route.size { route[route.size - 1] } else { jumper.meeting })
    and jumper.second.side == wire.exit
}
