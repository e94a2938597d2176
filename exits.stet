// Where a wire leaves a branch, and where it leaves the board. An exit's number says where it comes
// on the board's outline, so the laying order, the layouts and the crossings all compare those.

part of board

// The number of the exit at the end of a wire's route.
inline fn exit_number(tree: Tree, spans: [Span], wire: Wire) -> Int {
  number_on(tree, spans, wire.route[wire.route.size - 1], wire.exit)
}

inline fn end_number(tree: Tree, spans: [Span], end: End) -> Int {
  number_on(tree, spans, end.branch, end.side)
}

inline fn number_on(tree: Tree, spans: [Span], branch: Str, side: Side) -> Int {
  span = spans[tree.numbers[branch]]
  match side {
    :left => span.left
    :right => span.right
  }
}

// The number of the exit that a wire reaches, going outward from the given step of its route.
spec fn exit_from(tree: Tree, spans: [Span], wire: Wire, step: Int) -> Int {
  if wire.jumper is some(jumper) and step < jumper.inward_steps {
    end_number(tree, spans, jumper.first)
  } else {
    exit_number(tree, spans, wire)
  }
}

// Ranks the ways out of a branch from left to right: its left exit, its forks, and its right exit.
// This is the one that a wire takes, going outward from the branch at the given step of its route.
spec fn way_out(tree: Tree, wire: Wire, step: Int) -> Int {
  (beyond, side) = if wire.jumper is some(jumper) and step < jumper.inward_steps {
    (step - 1, jumper.first.side)
  } else {
    (step + 1, wire.exit)
  }

  if wire.route.get(beyond) is some(next) { return tree.numbers.get(next) else 0 }
  match side {
    :left => -1
    :right => tree.parents.size
  }
}
