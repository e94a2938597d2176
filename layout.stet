// How the wires of a branch lie, from left to right.

part of board

// Returns the wires and jumpers that run through a branch, from left to right.
pub fn Board.layout(self, branch: Str) -> List<Wire> fails LookupError {
  if not @tree.has(branch) { fail :unknown_branch(branch) }

  spans = spans_of(@tree)
  var legs = List<Leg>()
  for number in 0..@wires.size {
    wire = @wires.value_at(number)
    step = wire.route.find(branch) else continue
    legs.push(leg_of(@tree, spans, wire, number, is_inward: step < inward_steps(wire)))
  }

  legs.sort_with(is_left_of)
  legs.map(leg => @wires.value_at(leg.wire))
}

// Returns the layouts of all the branches, by their numbers, at about the cost of one. Each has the
// numbers of its wires, from right to left.
internal fn Board.lanes(self) -> List<List<Size>> {
  spans = spans_of(@tree)
  var legs = List<Leg>()
  for number in 0..@wires.size {
    wire = @wires.value_at(number)
    legs.push(leg_of(@tree, spans, wire, number, is_inward: false))
    if wire.jumper is not none {
      legs.push(leg_of(@tree, spans, wire, number, is_inward: true))
    }
  }

  legs.sort_with(is_left_of)
  var lanes = List.filled(spans.size, List<Size>())
  for leg in reverse legs {
    for branch in branches_of(@wires.value_at(leg.wire), leg.is_inward) {
      lanes[@tree.numbers[branch]].push(leg.wire)
    }
  }

  lanes
}

// The part of a route that leads outward to one exit. An ordinary wire is one leg, and has that
// exit as its other end too. A jumper has a leg on each side of its meeting branch.
data Leg { wire: Size, is_inward: Bool, exit: Int, other_end: Int }

fn leg_of(tree: Tree, spans: [Span], wire: Wire, number: Size, is_inward: Bool) -> Leg {
  proved require fits(tree, wire) and spans.size == tree.parents.size

  jumper = wire.jumper else {
    exit = exit_number(tree, spans, wire)
    return Leg { wire: number, is_inward, exit, other_end: exit }
  }

  first = end_number(tree, spans, jumper.first)
  second = end_number(tree, spans, jumper.second)
  (exit, other_end) = if is_inward { (first, second) } else { (second, first) }
  Leg { wire: number, is_inward, exit, other_end }
}

inline fn branches_of(wire: Wire, is_inward: Bool) -> [Text] {
  if is_inward { wire.route[..inward_steps(wire)] } else { wire.route[inward_steps(wire)..] }
}

fn inward_steps(wire: Wire) -> Size { wire.jumper?.inward_steps else 0 }

fn is_left_of(a: Leg, b: Leg) -> Bool {
  if a.exit != b.exit { return a.exit < b.exit }
  if group(a) != group(b) { return group(a) < group(b) }
  if a.other_end != b.other_end { return a.other_end > b.other_end }

  // Jumpers that share both exits turn side by side, so their order is reversed at the right one.
  if a.other_end < a.exit { a.wire > b.wire } else { a.wire < b.wire }
}

// At one exit, jumpers from the left come first, then ordinary wires, then jumpers to the right.
fn group(leg: Leg) -> Int {
  if leg.other_end < leg.exit { 1 } else if leg.other_end == leg.exit { 2 } else { 3 }
}
