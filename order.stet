// The order to lay a board's wires in. Wires lie side by side in a branch, and each ordinary one
// goes down to the right of those before it. So none of those cross if they're sorted by where
// their exits come on the board's outline.

part of board

import ./outline { Span, is_outline, spans_of }

// Returns the wires in the order to lay them, with the jumpers last. Ordinary wires that share an
// exit stay in the order that they were added, and so do the jumpers.
pub fn Board.laying_order(self) -> List<Wire> {
  claim is_permutation(result, @wires.values())
  claim result.all_distinct(wire => wire.name)
  claim every later in 0..result.size {
    every earlier in 0..later {
      if result[earlier].jumper is not none { result[later].jumper is not none }
    }
  }

  claim every later in 0..result.size {
    every earlier in 0..later {
      if result[later].jumper is none { never_cross(@tree, result[earlier], result[later]) }
    }
  }

  // Nobody has to lift an ordinary wire over another to reach its connector.
  claim every later in 0..result.size {
    every earlier in 0..later {
      if result[later].jumper is none { leave_exits_clear(result[earlier], result[later]) }
    }
  }

  claim every later in 0..result.size {
    every earlier in 0..later {
      if share_turn(result[earlier], result[later]) {
        appears_before(@wires.values(), result[earlier], result[later])
      }
    }
  }

  claim every later in 0..result.size {
    every earlier in 0..later { @is_laid_before(result[earlier], result[later]) }
  }

  spans = spans_of(@tree)
  var order = @wires.values()
  order.sort_by_int(wire => turn_of(@tree, spans, wire))

  proof permutation_distinct(order, @wires.values(), wire => wire.name)
  prove every wire in order { fits(@tree, wire) }
  prove every later in 0..order.size {
    every earlier in 0..later {
      if order[earlier].jumper is not none { order[later].jumper is not none }
    }
  }

  prove every later in 0..order.size {
    every earlier in 0..later {
      if order[later].jumper is none {
        never_cross(@tree, order[earlier], order[later])
          and leave_exits_clear(order[earlier], order[later])
      }
    }
  } by {
    if order[later].jumper is none {
      sorted_wires_never_cross(@tree, spans, order[earlier], order[later])
    }
  }

  prove every later in 0..order.size {
    every earlier in 0..later {
      if share_turn(order[earlier], order[later]) {
        appears_before(@wires.values(), order[earlier], order[later])
      }
    }
  } by {
    tied_items_kept_order(order, @wires.values(), earlier, later, (a, b) => {
      turn_of(@tree, spans, a) < turn_of(@tree, spans, b)
    })
  }

  prove every later in 0..order.size {
    every earlier in 0..later { @is_laid_before(order[earlier], order[later]) }
  } by {
    tied_items_kept_order(order, @wires.values(), earlier, later, (a, b) => {
      turn_of(@tree, spans, a) < turn_of(@tree, spans, b)
    })
  }

  order
}

// The laying order as a rule about any two wires, so that other lists can claim to follow it.
spec fn Board.is_laid_before(self, a: Wire, b: Wire) -> Bool {
  spans = spans_of(@tree)
  (turn_of(@tree, spans, a), @number_of(a)) < (turn_of(@tree, spans, b), @number_of(b))
}

// Wires are numbered as they're added.
spec fn Board.number_of(self, wire: Wire) -> Int { @wires.position(wire.name) else -1 }

// Whether only the order that they were added in says which of two wires is laid first.
spec fn share_turn(a: Wire, b: Wire) -> Bool {
  if a.jumper is none { b.jumper is none and share_exit(a, b) } else { b.jumper is not none }
}

// Whether, in each branch that two wires share, the one that lies on the left doesn't leave to the
// right of the other.
spec fn never_cross(tree: Tree, on_left: Wire, on_right: Wire) -> Bool {
  every a, branch in on_left.route {
    every b, other in on_right.route {
      if branch == other { way_out(tree, on_left, a) <= way_out(tree, on_right, b) }
    }
  }
}

// Ranks the ways out of a branch from left to right: its left exit, its forks, and its right exit.
// This is the one that a wire takes, going outward from the branch at the given step of its route.
spec fn way_out(tree: Tree, wire: Wire, step: Int) -> Int {
  (beyond, side) = if wire.jumper is some(jumper) and step < jumper.inward_steps {
    (step - 1, jumper.first.side)
  } else {
    (step + 1, wire.exit)
  }

  if wire.route.get(beyond) is some(next) { return tree.numbers.get(next) else 0 }
  match side {
    :left => -1
    :right => tree.parents.size
  }
}

// Whether neither wire lies between the other and its exit, unless it leaves there too.
spec fn leave_exits_clear(on_left: Wire, on_right: Wire) -> Bool {
  left_is_blocked = on_left.exit == :right and passes_exit(on_right, on_left)
  right_is_blocked = on_right.exit == :left and passes_exit(on_left, on_right)
  share_exit(on_left, on_right) or not (left_is_blocked or right_is_blocked)
}

spec fn share_exit(a: Wire, b: Wire) -> Bool {
  a.route.last() == b.route.last() and a.exit == b.exit
}

spec fn passes_exit(wire: Wire, leaving: Wire) -> Bool {
  leaving.route.last() is some(branch) and wire.route.has(branch)
}

// An ordinary wire's turn is the number of its exit, and a jumper's comes after the last exit.
inline fn turn_of(tree: Tree, spans: [Span], wire: Wire) -> Int {
  if wire.jumper is none { exit_number(tree, spans, wire) } else { 2 * spans.size }
}

inline fn exit_number(tree: Tree, spans: [Span], wire: Wire) -> Int {
  number_on(tree, spans, wire.route[wire.route.size - 1], wire.exit)
}

inline fn end_number(tree: Tree, spans: [Span], end: End) -> Int {
  number_on(tree, spans, end.branch, end.side)
}

inline fn number_on(tree: Tree, spans: [Span], branch: Str, side: Side) -> Int {
  span = spans[tree.numbers[branch]]
  match side {
    :left => span.left
    :right => span.right
  }
}

// The number of the exit that a wire reaches, going outward from the given step of its route.
spec fn exit_from(tree: Tree, spans: [Span], wire: Wire, step: Int) -> Int {
  if wire.jumper is some(jumper) and step < jumper.inward_steps {
    end_number(tree, spans, jumper.first)
  } else {
    exit_number(tree, spans, wire)
  }
}

proof fn sorted_wires_never_cross(tree: Tree, spans: [Span], on_left: Wire, on_right: Wire) {
  require is_outline(spans, tree.parents), fits(tree, on_left), fits(tree, on_right)
  require on_left.jumper is none, on_right.jumper is none
  require exit_number(tree, spans, on_left) <= exit_number(tree, spans, on_right)
  claim never_cross(tree, on_left, on_right)
  claim leave_exits_clear(on_left, on_right)

  prove every a, branch in on_left.route {
    every b, other in on_right.route {
      if branch == other { way_out(tree, on_left, a) <= way_out(tree, on_right, b) }
    }
  } by {
    if branch == other { ways_out_follow_exits(tree, spans, on_left, a, on_right, b) }
  }
}

proof fn ways_out_follow_exits(
  tree: Tree,
  spans: [Span],
  on_left: Wire,
  a: Int,
  on_right: Wire,
  b: Int,
) {
  require is_outline(spans, tree.parents), fits(tree, on_left), fits(tree, on_right)
  require 0 <= a < on_left.route.size, 0 <= b < on_right.route.size
  require on_left.route[a] == on_right.route[b]
  require exit_from(tree, spans, on_left, a) <= exit_from(tree, spans, on_right, b)
  claim way_out(tree, on_left, a) <= way_out(tree, on_right, b)

  exit_is_on_way_out(tree, spans, on_left, a)
  exit_is_on_way_out(tree, spans, on_right, b)
}

// A wire that goes on into a fork exits within that fork's span.
proof fn exit_is_on_way_out(tree: Tree, spans: [Span], wire: Wire, step: Int) {
  require is_outline(spans, tree.parents), fits(tree, wire), 0 <= step < wire.route.size

  spec branch = tree.numbers[wire.route[step]]
  spec way = way_out(tree, wire, step)
  spec exit = exit_from(tree, spans, wire, step)
  claim if way == -1 {
    exit == spans[branch].left
  } else if way == spans.size {
    exit == spans[branch].right
  } else {
    0 <= way < spans.size
      and tree.parents[way] == branch
      and spans[way].left <= exit <= spans[way].right
  }

  if step < inward_steps(wire) {
    if step > 0 { exit_is_within(tree, spans, wire, step - 1) }
  } else if step + 1 < wire.route.size {
    exit_is_within(tree, spans, wire, step + 1)
  }
}

// The exit that a wire reaches from a branch is within that branch's span.
proof fn exit_is_within(tree: Tree, spans: [Span], wire: Wire, step: Int) {
  require is_outline(spans, tree.parents), fits(tree, wire), 0 <= step < wire.route.size
  decreases if step < inward_steps(wire) { step } else { wire.route.size - step }

  spec span = spans[tree.numbers[wire.route[step]]]
  claim span.left <= exit_from(tree, spans, wire, step) <= span.right

  if step < inward_steps(wire) {
    if step > 0 { exit_is_within(tree, spans, wire, step - 1) }
  } else if step + 1 < wire.route.size {
    exit_is_within(tree, spans, wire, step + 1)
  }
}
