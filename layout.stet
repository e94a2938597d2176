// How the wires of a branch lie, from left to right.

part of board

// Returns the wires and jumpers that run through a branch, from left to right.
pub fn Board.layout(self, branch: Str) -> List<Wire> fails LookupError {
  claim if @tree.has(branch) { succeeds } else { fails :unknown_branch(branch) }
  claim if succeeds {
    every wire in result { @wires.get(wire.name) == wire and wire.route.has(branch) }
  }

  claim if succeeds {
    every _, wire in @wires {
      if wire.route.has(branch) { result.has(wire) }
    }
  }

  claim if succeeds {
    every right in 0..result.size {
      every left in 0..right { @lies_left(branch, result[left].name, result[right].name) }
    }
  }

  claim if succeeds {
    every right in 0..result.size {
      every left in 0..right { never_cross_in(@tree, branch, result[left], result[right]) }
    }
  }

  if not @tree.has(branch) { fail :unknown_branch(branch) }

  spans = spans_of(@tree)
  var legs = List<Leg>()
  for number in 0..@wires.size {
    invariant every leg in legs {
      leg.wire < number and @is_leg(leg) and @leads_through(leg, branch)
    }

    invariant legs.all_distinct(leg => leg.wire)
    invariant every done in 0..number {
      if @wires.value_at(done).route.has(branch) {
        any leg in legs { leg.wire == done }
      }
    }

    wire = @wires.value_at(number)
    step = wire.route.find(branch) else continue
    legs.push(leg_of(@tree, spans, wire, number, is_inward: step < inward_steps(wire)))
  }

  spec unsorted = legs
  legs.sort_with(is_left_of)
  proof permutation_distinct(legs, unsorted, leg => leg.wire)
  prove every leg in legs { @is_leg(leg) and @leads_through(leg, branch) }
  prove every right in 0..legs.size {
    every left in 0..right {
      @rank_in(branch, legs[left].wire) < @rank_in(branch, legs[right].wire)
        and never_cross_in(
          @tree,
          branch,
          @wires.value_at(legs[left].wire),
          @wires.value_at(legs[right].wire),
        )
    }
  } by {
    legs_follow_ranks(self, branch, legs[left], legs[right])
    ranked_wires_never_cross(self, branch, legs[left].wire, legs[right].wire)
  }

  legs.map(leg => @wires.value_at(leg.wire))
}

// Returns the layout of every branch, in the order that the branches were added. It has just the
// names, since a whole wire for each branch would repeat its route once for each of its steps.
pub fn Board.layouts(self) -> Map<Text, List<Text>> {
  claim result.keys() == @tree.numbers.keys()
  claim every branch, names in result { names == @layout(branch).map(wire => wire.name) } by {
    only_one_layout(self, branch, names)
  }

  var layouts = Map<Text, List<Text>>()
  for number, lane in @lanes() {
    invariant layouts.keys() == @tree.numbers.keys()[..number]
    invariant every branch, names in layouts { @is_layout(branch, names) }

    branch = @tree.numbers.key_at(number)
    names = lane.reversed().map(wire => copy @wires.key_at(wire))
    proof lane_is_layout(self, branch, lane, names)
    layouts[branch] = names
  }

  layouts
}

// Returns the layouts of all the branches, by their numbers, at about the cost of one. Each has the
// numbers of its wires, from right to left.
internal fn Board.lanes(self) -> List<List<Size>> {
  claim @has_lanes(result)

  legs = @sorted_legs()
  var lanes = List.filled(@tree.parents.size, List<Size>())
  for at, leg in reverse legs {
    invariant lanes.size == @tree.parents.size
    invariant every number, lane in lanes {
      @is_lane_from(at, legs, @tree.numbers.key_at(number), lane)
    }

    spec before = lanes
    branches = branches_of(@wires.value_at(leg.wire), leg.is_inward)
    proof route_has_no_repeats(@tree, @wires.value_at(leg.wire))
    join_lanes(edit lanes, @tree, branches, leg.wire)
    prove every number, lane in lanes {
      @is_lane_from(at, legs, @tree.numbers.key_at(number), lane)
    } by {
      lane_grows(self, at, legs, @tree.numbers.key_at(number), before[number], lane)
    }
  }

  prove every number, lane in lanes { @is_lane(@tree.numbers.key_at(number), lane) } by {
    lane_is_whole(self, legs, @tree.numbers.key_at(number), lane)
  }

  lanes
}

fn join_lanes(edit lanes: List<List<Size>>, tree: Tree, branches: [Text], wire: Size) {
  proved require lanes.size == tree.parents.size and every branch in branches { tree.has(branch) }
  proved require every later in 0..branches.size {
    every earlier in 0..later { branches[earlier] != branches[later] }
  }

  claim lanes.size == old lanes.size
  claim every number, lane in lanes {
    lane
      == if branches.has(tree.numbers.key_at(number)) {
        (old lanes)[number] + [wire]
      } else {
        (old lanes)[number]
      }
  }

  for done, branch in branches {
    invariant every number, lane in lanes {
      lane
        == if branches[..done].has(tree.numbers.key_at(number)) {
          (old lanes)[number] + [wire]
        } else {
          (old lanes)[number]
        }
    }

    lanes[tree.numbers[branch]].push(wire)
  }
}

fn Board.sorted_legs(self) -> List<Leg> {
  claim @are_sorted_legs(result)

  spans = spans_of(@tree)
  var legs = List<Leg>()
  for number in 0..@wires.size {
    invariant every leg in legs { leg.wire < number and @is_leg(leg) }
    invariant legs.all_distinct(leg => (leg.wire, leg.is_inward))
    invariant every done in 0..number { @has_legs(legs, done) }

    wire = @wires.value_at(number)
    legs.push(leg_of(@tree, spans, wire, number, is_inward: false))
    if wire.jumper is not none {
      legs.push(leg_of(@tree, spans, wire, number, is_inward: true))
    }
  }

  spec unsorted = legs
  legs.sort_with(is_left_of)
  proof permutation_distinct(legs, unsorted, leg => (leg.wire, leg.is_inward))
  legs
}

// The part of a route that leads outward to one exit. An ordinary wire is one leg, and has that
// exit as its other end too. A jumper has a leg on each side of its meeting branch.
data Leg { wire: Size, is_inward: Bool, exit: Int, other_end: Int }

fn leg_of(tree: Tree, spans: [Span], wire: Wire, number: Size, is_inward: Bool) -> Leg {
  proved require fits(tree, wire) and spans.size == tree.parents.size

  jumper = wire.jumper else {
    exit = exit_number(tree, spans, wire)
    return Leg { wire: number, is_inward, exit, other_end: exit }
  }

  first = end_number(tree, spans, jumper.first)
  second = end_number(tree, spans, jumper.second)
  (exit, other_end) = if is_inward { (first, second) } else { (second, first) }
  Leg { wire: number, is_inward, exit, other_end }
}

inline fn branches_of(wire: Wire, is_inward: Bool) -> [Text] {
  if is_inward { wire.route[..inward_steps(wire)] } else { wire.route[inward_steps(wire)..] }
}

fn inward_steps(wire: Wire) -> Size { wire.jumper?.inward_steps else 0 }

fn is_left_of(a: Leg, b: Leg) -> Bool {
  if a.exit != b.exit { return a.exit < b.exit }
  if group(a) != group(b) { return group(a) < group(b) }
  if a.other_end != b.other_end { return a.other_end > b.other_end }

  // Jumpers that share both exits turn side by side, so their order is reversed at the right one.
  if a.other_end < a.exit { a.wire > b.wire } else { a.wire < b.wire }
}

// At one exit, jumpers from the left come first, then ordinary wires, then jumpers to the right.
fn group(leg: Leg) -> Int {
  if leg.other_end < leg.exit { 1 } else if leg.other_end == leg.exit { 2 } else { 3 }
}

// Whether the layout of a branch has one wire further left than another, if it has them both.
internal spec fn Board.lies_left(self, branch: Str, a: Str, b: Str) -> Bool {
  @wires.position(a) is some(left)
    and @wires.position(b) is some(right)
    and @rank_in(branch, left) < @rank_in(branch, right)
}

// The layout's rule, as what it sorts by: the exit that a wire reaches going outward, its group at
// that exit, its other end from right to left, and when it was added.
internal spec fn Board.rank_in(self, branch: Str, number: Int) -> (Int, Int, Int, Int) {
  opaque

  wire = @wires.value_at(number)
  spans = spans_of(@tree)
  jumper = wire.jumper else return (exit_number(@tree, spans, wire), 2, 0, number)
  first = end_number(@tree, spans, jumper.first)
  second = end_number(@tree, spans, jumper.second)
  is_toward_first = wire.route[..jumper.inward_steps].has(branch)
  (exit, other) = if is_toward_first { (first, second) } else { (second, first) }
  if other < exit { (exit, 1, -other, -number) } else { (exit, 3, -other, number) }
}

// Whether the wire that lies on the left in a branch doesn't leave it to the right of the other.
internal spec fn never_cross_in(tree: Tree, branch: Str, on_left: Wire, on_right: Wire) -> Bool {
  opaque

  every a in 0..on_left.route.size {
    every b in 0..on_right.route.size {
      if on_left.route[a] == branch and on_right.route[b] == branch {
        way_out(tree, on_left, a) <= way_out(tree, on_right, b)
      }
    }
  }
}

internal spec fn Board.has_lanes(self, lanes: [List<Size>]) -> Bool {
  lanes.size == @tree.parents.size
    and every number, lane in lanes { @is_lane(@tree.numbers.key_at(number), lane) }
}

// Whether these are the numbers of just the wires in a branch, from right to left.
internal spec fn Board.is_lane(self, branch: Str, lane: [Size]) -> Bool {
  (every wire in lane {
    wire < @wires.size and @wires.value_at(wire).route.has(branch)
  })
    and (every wire in 0..@wires.size {
      if @wires.value_at(wire).route.has(branch) {
        any other in lane { other == wire }
      }
    })
    and every left in 0..lane.size {
      every right in 0..left { @rank_in(branch, lane[left]) < @rank_in(branch, lane[right]) }
    }
}
