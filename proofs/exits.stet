// How the numbers of exits follow the tree. The proofs of the order and the layouts rest on this.

part of board

// Wires leave a branch in the order of the exits that they go on to.
proof fn ways_out_follow_exits(
  tree: Tree,
  spans: [Span],
  on_left: Wire,
  a: Int,
  on_right: Wire,
  b: Int,
) {
  require is_outline(spans, tree.parents), fits(tree, on_left), fits(tree, on_right)
  require 0 <= a < on_left.route.size, 0 <= b < on_right.route.size
  require on_left.route[a] == on_right.route[b]
  require exit_from(tree, spans, on_left, a) <= exit_from(tree, spans, on_right, b)
  claim way_out(tree, on_left, a) <= way_out(tree, on_right, b)

  exit_is_on_way_out(tree, spans, on_left, a)
  exit_is_on_way_out(tree, spans, on_right, b)
}

// A wire that goes on into a fork exits within that fork's span.
proof fn exit_is_on_way_out(tree: Tree, spans: [Span], wire: Wire, step: Int) {
  require is_outline(spans, tree.parents), fits(tree, wire), 0 <= step < wire.route.size

  spec branch = tree.numbers[wire.route[step]]
  spec way = way_out(tree, wire, step)
  spec exit = exit_from(tree, spans, wire, step)
  claim if way == -1 {
    exit == spans[branch].left
  } else if way == spans.size {
    exit == spans[branch].right
  } else {
    0 <= way < spans.size
      and tree.parents[way] == branch
      and spans[way].left <= exit <= spans[way].right
  }

  if step < inward_steps(wire) {
    if step > 0 { exit_is_within(tree, spans, wire, step - 1) }
  } else if step + 1 < wire.route.size {
    exit_is_within(tree, spans, wire, step + 1)
  }
}

// The exit that a wire reaches from a branch is within that branch's span.
proof fn exit_is_within(tree: Tree, spans: [Span], wire: Wire, step: Int) {
  require is_outline(spans, tree.parents), fits(tree, wire), 0 <= step < wire.route.size
  decreases if step < inward_steps(wire) { step } else { wire.route.size - step }

  spec span = spans[tree.numbers[wire.route[step]]]
  claim span.left <= exit_from(tree, spans, wire, step) <= span.right

  if step < inward_steps(wire) {
    if step > 0 { exit_is_within(tree, spans, wire, step - 1) }
  } else if step + 1 < wire.route.size {
    exit_is_within(tree, spans, wire, step + 1)
  }
}

// Only one of a jumper's exits is within the span of any branch on its route.
proof fn other_end_is_outside(tree: Tree, spans: [Span], wire: Wire, step: Int) {
  require is_outline(spans, tree.parents), fits(tree, wire), 0 <= step < wire.route.size
  decreases if step < inward_steps(wire) { inward_steps(wire) - step } else { step }

  spec span = spans[tree.numbers[wire.route[step]]]
  claim if wire.jumper is some(jumper) {
    other = if step < jumper.inward_steps { jumper.second } else { jumper.first }
    not (span.left <= end_number(tree, spans, other) <= span.right)
  }

  spec turn = inward_steps(wire)
  if step + 1 < turn {
    other_end_is_outside(tree, spans, wire, step + 1)
  } else if step > turn {
    other_end_is_outside(tree, spans, wire, step - 1)
  } else if 0 < turn < wire.route.size {
    exit_is_within(tree, spans, wire, turn - 1)
    exit_is_within(tree, spans, wire, turn)
  }
}

// Each leg of a route only goes outward, and a jumper's two legs lead to exits in different spans.
proof fn route_has_no_repeats(tree: Tree, wire: Wire) {
  require fits(tree, wire)
  claim every later in 0..wire.route.size {
    every earlier in 0..later { wire.route[earlier] != wire.route[later] }
  } by {
    if earlier < inward_steps(wire) <= later {
      exit_is_within(tree, spans_of(tree), wire, earlier)
      other_end_is_outside(tree, spans_of(tree), wire, later)
    } else {
      numbers_grow_outward(tree, wire, earlier, later)
    }
  }
}

proof fn numbers_grow_outward(tree: Tree, wire: Wire, earlier: Int, later: Int) {
  require fits(tree, wire), 0 <= earlier < later < wire.route.size
  require not (earlier < inward_steps(wire) <= later)
  decreases later - earlier

  spec growth = tree.numbers[wire.route[later]] - tree.numbers[wire.route[earlier]]
  claim if later < inward_steps(wire) { growth < 0 } else { growth > 0 }

  if earlier + 1 < later { numbers_grow_outward(tree, wire, earlier, later - 1) }
}
