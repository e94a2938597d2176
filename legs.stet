// Sorts the legs of a board's wires, which is how every layout is worked out.

part of board

// The part of a route that leads outward to one exit. An ordinary wire is one leg, and has that
// exit as its other end too. A jumper has a leg on each side of its meeting branch.
data Leg { wire: Size, is_inward: Bool, exit: Int, other_end: Int }

// The legs at one exit lie in these groups, from left to right.
type Group = jumper_from_left | ordinary | jumper_from_right

// Returns the board's legs from left to right, or just those that lead through one branch.
inline fn Board.sorted_legs(self, only_in: Str?) -> List<Leg> {
  claim @are_sorted_legs(result, only_in)

  spans = spans_of(@tree)
  var legs = List<Leg>()
  for number in 0..@wires.size {
    invariant every leg in legs { leg.wire < number and @is_leg(leg, only_in) }
    invariant legs.all_distinct(leg => (leg.wire, leg.is_inward))
    invariant every done in 0..number { @has_legs(legs, done, only_in) }

    wire = @wires.value_at(number)
    if only_in is some(branch) {
      step = wire.route.find(branch) else continue
      proof route_has_no_repeats(@tree, wire)
      legs.push(leg_of(@tree, spans, wire, number, is_inward: step < inward_steps(wire)))
    } else {
      legs.push(leg_of(@tree, spans, wire, number, is_inward: false))
      if wire.jumper is not none {
        legs.push(leg_of(@tree, spans, wire, number, is_inward: true))
      }
    }
  }

  spec unsorted = legs
  legs.sort_with(is_left_of)
  proof permutation_distinct(legs, unsorted, leg => (leg.wire, leg.is_inward))
  legs
}

fn leg_of(tree: Tree, spans: [Span], wire: Wire, number: Size, is_inward: Bool) -> Leg {
  proved require fits(tree, wire) and spans.size == tree.parents.size

  jumper = wire.jumper else {
    exit = exit_number(tree, spans, wire)
    return Leg { wire: number, is_inward, exit, other_end: exit }
  }

  first = end_number(tree, spans, jumper.first)
  second = end_number(tree, spans, jumper.second)
  (exit, other_end) = if is_inward { (first, second) } else { (second, first) }
  Leg { wire: number, is_inward, exit, other_end }
}

inline fn branches_of(wire: Wire, is_inward: Bool) -> [Text] {
  if is_inward { wire.route[..inward_steps(wire)] } else { wire.route[inward_steps(wire)..] }
}

fn is_left_of(a: Leg, b: Leg) -> Bool {
  if a.exit != b.exit { return a.exit < b.exit }
  if group(a) != group(b) { return Int(group(a)) < Int(group(b)) }
  if a.other_end != b.other_end { return a.other_end > b.other_end }

  // Jumpers that share both exits turn side by side, so their order is reversed at the right one.
  if a.other_end < a.exit { a.wire > b.wire } else { a.wire < b.wire }
}

fn group(leg: Leg) -> Group {
  if leg.other_end == leg.exit { return :ordinary }
  if leg.other_end < leg.exit { :jumper_from_left } else { :jumper_from_right }
}
