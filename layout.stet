// How the wires of a branch lie, from left to right.

part of board

// Returns the wires and jumpers that run through a branch, from left to right.
pub fn Board.layout(self, branch: Str) -> List<Wire> fails LookupError {
  claim if @tree.has(branch) { succeeds } else { fails :unknown_branch(branch) }
  claim if succeeds {
    every wire in result { @wires.get(wire.name) == wire and wire.route.has(branch) }
  }

  claim if succeeds {
    every _, wire in @wires {
      if wire.route.has(branch) { result.has(wire) }
    }
  }

  claim if succeeds {
    every right in 0..result.size {
      every left in 0..right { @lies_left(branch, result[left].name, result[right].name) }
    }
  }

  claim if succeeds {
    every right in 0..result.size {
      every left in 0..right { never_cross_in(@tree, branch, result[left], result[right]) }
    }
  }

  if not @tree.has(branch) { fail :unknown_branch(branch) }

  legs = @sorted_legs(only_in: branch)
  proof legs_make_layout(self, branch, legs)
  legs.map(leg => @wires.value_at(leg.wire))
}

// Returns the layout of every branch, in the order that the branches were added. It has just the
// names, since a whole wire for each branch would repeat its route once for each of its steps.
pub fn Board.layouts(self) -> Map<Text, List<Text>> {
  claim result.keys() == @tree.numbers.keys()
  claim every branch, names in result { names == @layout(branch).map(wire => wire.name) } by {
    only_one_layout(self, branch, names, _ => true)
  }

  var layouts = Map<Text, List<Text>>()
  for number, wires in @numbered_layouts() {
    invariant layouts.keys() == @tree.numbers.keys()[..number]
    invariant every branch, names in layouts { @is_layout(branch, names, _ => true) }

    branch = @tree.numbers.key_at(number)
    names = wires.map(wire => copy @wires.key_at(wire))
    proof names_make_layout(self, branch, wires, names)
    layouts[branch] = names
  }

  layouts
}

// Returns the layouts of all the branches at about the cost of one, with each branch and wire given
// by its number.
internal fn Board.numbered_layouts(self) -> List<List<Size>> {
  claim @are_numbered_layouts(result)

  legs = @sorted_legs(only_in: none)
  var layouts = List.filled(@tree.parents.size, List<Size>())
  for at, leg in legs {
    invariant every number, wires in layouts {
      @is_made_from(legs, at, @tree.numbers.key_at(number), wires)
    }

    spec before = layouts
    branches = branches_of(@wires.value_at(leg.wire), leg.is_inward)
    proof route_has_no_repeats(@tree, @wires.value_at(leg.wire))
    add_on_right(edit layouts, @tree, branches, leg.wire)
    prove every number, wires in layouts {
      @is_made_from(legs, at + 1, @tree.numbers.key_at(number), wires)
    } by {
      layout_grows(self, legs, at, @tree.numbers.key_at(number), before[number], wires)
    }
  }

  prove every number, wires in layouts {
    @is_numbered_layout(@tree.numbers.key_at(number), wires)
  } by {
    layout_is_whole(self, legs, @tree.numbers.key_at(number), wires)
  }

  layouts
}

// Adds a wire to the layout of each of these branches.
fn add_on_right(edit layouts: List<List<Size>>, tree: Tree, branches: [Text], wire: Size) {
  proved require layouts.size == tree.parents.size and every branch in branches { tree.has(branch) }
  proved require every later in 0..branches.size {
    every earlier in 0..later { branches[earlier] != branches[later] }
  }

  claim layouts.size == old layouts.size
  claim every number, wires in layouts {
    before = (old layouts)[number]
    wires == if branches.has(tree.numbers.key_at(number)) { before + [wire] } else { before }
  }

  for done, branch in branches {
    invariant every number, wires in layouts {
      before = (old layouts)[number]
      has_gained = branches[..done].has(tree.numbers.key_at(number))
      wires == if has_gained { before + [wire] } else { before }
    }

    layouts[tree.numbers[branch]].push(wire)
  }
}

// Whether the layout of a branch has one wire further left than another, if it has them both.
internal spec fn Board.lies_left(self, branch: Str, a: Str, b: Str) -> Bool {
  @wires.position(a) is some(left)
    and @wires.position(b) is some(right)
    and @rank_in(branch, left) < @rank_in(branch, right)
}

// The layout's rule, as what it sorts by: the exit that a wire reaches going outward, its group at
// that exit, its other end from right to left, and when it was added.
internal spec fn Board.rank_in(self, branch: Str, number: Int) -> (Int, Int, Int, Int) {
  opaque

  wire = @wires.value_at(number)
  spans = spans_of(@tree)
  jumper = wire.jumper else return (exit_number(@tree, spans, wire), 2, 0, number)
  first = end_number(@tree, spans, jumper.first)
  second = end_number(@tree, spans, jumper.second)
  is_toward_first = wire.route[..jumper.inward_steps].has(branch)
  (exit, other) = if is_toward_first { (first, second) } else { (second, first) }
  if other < exit { (exit, 1, -other, -number) } else { (exit, 3, -other, number) }
}

// Whether the wire that lies on the left in a branch doesn't leave it to the right of the other.
internal spec fn never_cross_in(tree: Tree, branch: Str, on_left: Wire, on_right: Wire) -> Bool {
  opaque

  every a in 0..on_left.route.size {
    every b in 0..on_right.route.size {
      if on_left.route[a] == branch and on_right.route[b] == branch {
        way_out(tree, on_left, a) <= way_out(tree, on_right, b)
      }
    }
  }
}

internal spec fn Board.are_numbered_layouts(self, layouts: [List<Size>]) -> Bool {
  layouts.size == @tree.parents.size
    and every number, wires in layouts { @is_numbered_layout(@tree.numbers.key_at(number), wires) }
}

// Whether these are the numbers of just the wires in a branch, from left to right.
spec fn Board.is_numbered_layout(self, branch: Str, wires: [Size]) -> Bool {
  (every wire in wires {
    wire < @wires.size and @wires.value_at(wire).route.has(branch)
  })
    and (every wire in 0..@wires.size {
      if @wires.value_at(wire).route.has(branch) {
        any other in wires { other == wire }
      }
    })
    and @is_ranked(branch, wires)
}

spec fn Board.is_ranked(self, branch: Str, wires: [Size]) -> Bool {
  every right in 0..wires.size {
    every left in 0..right {
      @rank_in(branch, wires[left]) < @rank_in(branch, wires[right])
    }
  }
}
