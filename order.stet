// The order to lay a board's wires in. Wires lie side by side in a branch, and each ordinary one
// goes down to the right of those before it. So none of those cross if they're sorted by where
// their exits come on the board's outline.

part of board

// Returns the wires in the order to lay them, with the jumpers last. Ordinary wires that share an
// exit stay in the order that they were added, and so do the jumpers.
pub fn Board.laying_order(self) -> List<Wire> {
  claim is_permutation(result, @wires.values())
  claim result.all_distinct(wire => wire.name)
  claim every later in 0..result.size {
    every earlier in 0..later {
      if result[earlier].jumper is not none { result[later].jumper is not none }
    }
  }

  claim every later in 0..result.size {
    every earlier in 0..later {
      if result[later].jumper is none { never_cross(@tree, result[earlier], result[later]) }
    }
  }

  // Nobody has to lift an ordinary wire over another to reach its connector.
  claim every later in 0..result.size {
    every earlier in 0..later {
      if result[later].jumper is none { leave_exits_clear(result[earlier], result[later]) }
    }
  }

  claim every later in 0..result.size {
    every earlier in 0..later {
      if share_rank(result[earlier], result[later]) {
        appears_before(@wires.values(), result[earlier], result[later])
      }
    }
  }

  claim every later in 0..result.size {
    every earlier in 0..later { @is_laid_before(result[earlier], result[later]) }
  }

  spans = spans_of(@tree)
  var order = @wires.values()
  order.sort_by_int(wire => laying_rank(@tree, spans, wire))
  proof sorting_gives_order(self, order)
  order
}

// The laying order as a rule about any two wires, so that other lists can claim to follow it.
spec fn Board.is_laid_before(self, a: Wire, b: Wire) -> Bool {
  spans = spans_of(@tree)
  (laying_rank(@tree, spans, a), @number_of(a)) < (laying_rank(@tree, spans, b), @number_of(b))
}

// Wires are numbered as they're added.
spec fn Board.number_of(self, wire: Wire) -> Int { @wires.position(wire.name) else -1 }

// Whether only the order that they were added in says which of two wires is laid first.
spec fn share_rank(a: Wire, b: Wire) -> Bool {
  if a.jumper is none { b.jumper is none and share_exit(a, b) } else { b.jumper is not none }
}

// Whether, in each branch that two wires share, the one that lies on the left doesn't leave to the
// right of the other.
spec fn never_cross(tree: Tree, on_left: Wire, on_right: Wire) -> Bool {
  every a, branch in on_left.route {
    every b, other in on_right.route {
      if branch == other { way_out(tree, on_left, a) <= way_out(tree, on_right, b) }
    }
  }
}

// Whether neither wire lies between the other and its exit, unless it leaves there too.
spec fn leave_exits_clear(on_left: Wire, on_right: Wire) -> Bool {
  left_is_blocked = on_left.exit == :right and passes_exit(on_right, on_left)
  right_is_blocked = on_right.exit == :left and passes_exit(on_left, on_right)
  share_exit(on_left, on_right) or not (left_is_blocked or right_is_blocked)
}

spec fn share_exit(a: Wire, b: Wire) -> Bool {
  a.route.last() == b.route.last() and a.exit == b.exit
}

spec fn passes_exit(wire: Wire, leaving: Wire) -> Bool {
  leaving.route.last() is some(branch) and wire.route.has(branch)
}

// Wires are laid by rank. An ordinary wire's is the number of its exit, and a jumper's comes
// after the last exit.
inline fn laying_rank(tree: Tree, spans: [Span], wire: Wire) -> Int {
  if wire.jumper is none { exit_number(tree, spans, wire) } else { 2 * spans.size }
}
