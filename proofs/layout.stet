// Why sorting legs gives each branch the layout that its rule asks for.

part of board

spec fn Board.is_leg(self, leg: Leg) -> Bool {
  leg.wire < @wires.size
    and leg == leg_of(@tree, spans_of(@tree), @wires.value_at(leg.wire), leg.wire, leg.is_inward)
}

spec fn Board.leads_through(self, leg: Leg, branch: Str) -> Bool {
  leg.wire < @wires.size and branches_of(@wires.value_at(leg.wire), leg.is_inward).has(branch)
}

internal proof fn no_wires_tie(board: Board, branch: Str, a: Str, b: Str) {
  require board.wires.has(a), board.wires.has(b), a != b
  claim board.lies_left(branch, a, b) or board.lies_left(branch, b, a)
}

proof fn legs_follow_ranks(board: Board, branch: Str, a: Leg, b: Leg) {
  require board.is_leg(a), board.leads_through(a, branch)
  require board.is_leg(b), board.leads_through(b, branch)
  require a.wire != b.wire, not is_left_of(b, a)
  claim board.rank_in(branch, a.wire) < board.rank_in(branch, b.wire)

  // A rank has the same four parts that legs are sorted by.
  rank_of_leg(board, branch, a)

  // That goes for both of them.
  rank_of_leg(board, branch, b)
}

proof fn ranked_wires_never_cross(board: Board, branch: Str, left: Size, right: Size) {
  require left < board.wires.size, right < board.wires.size
  require board.rank_in(branch, left) < board.rank_in(branch, right)

  spec on_left = board.wires.value_at(left)
  spec on_right = board.wires.value_at(right)
  claim never_cross_in(board.tree, branch, on_left, on_right)

  prove every a in 0..on_left.route.size {
    every b in 0..on_right.route.size {
      if on_left.route[a] == branch and on_right.route[b] == branch {
        way_out(board.tree, on_left, a) <= way_out(board.tree, on_right, b)
      }
    }
  } by {
    if on_left.route[a] == branch and on_right.route[b] == branch {
      rank_starts_with_exit(board, left, a)

      // With this, the two exits are in the order of the ranks.
      rank_starts_with_exit(board, right, b)
      ways_out_follow_exits(board.tree, spans_of(board.tree), on_left, a, on_right, b)
    }
  }
}

proof fn rank_starts_with_exit(board: Board, number: Size, step: Int) {
  require number < board.wires.size, 0 <= step < board.wires.value_at(number).route.size

  spec wire = board.wires.value_at(number)
  claim board.rank_in(wire.route[step], number).0
    == exit_from(board.tree, spans_of(board.tree), wire, step)

  route_has_no_repeats(board.tree, wire)
}

proof fn rank_of_leg(board: Board, branch: Str, leg: Leg) {
  require board.is_leg(leg), board.leads_through(leg, branch)
  claim board.rank_in(branch, leg.wire)
    == (
      leg.exit,
      group(leg),
      if group(leg) == 2 { 0 } else { -leg.other_end },
      if group(leg) == 1 { -leg.wire } else { leg.wire },
    )

  spec wire = board.wires.value_at(leg.wire)
  route_has_no_repeats(board.tree, wire)
  if wire.jumper is not none {
    exit_is_within(board.tree, spans_of(board.tree), wire, 0)
    other_end_is_outside(board.tree, spans_of(board.tree), wire, 0)
  }
}

proof fn route_has_no_repeats(tree: Tree, wire: Wire) {
  require fits(tree, wire)
  claim every later in 0..wire.route.size {
    every earlier in 0..later { wire.route[earlier] != wire.route[later] }
  } by {
    if earlier < inward_steps(wire) <= later {
      exit_is_within(tree, spans_of(tree), wire, earlier)
      other_end_is_outside(tree, spans_of(tree), wire, later)
    } else {
      numbers_grow_outward(tree, wire, earlier, later)
    }
  }
}

proof fn numbers_grow_outward(tree: Tree, wire: Wire, earlier: Int, later: Int) {
  require fits(tree, wire), 0 <= earlier < later < wire.route.size
  require not (earlier < inward_steps(wire) <= later)
  decreases later - earlier

  spec growth = tree.numbers[wire.route[later]] - tree.numbers[wire.route[earlier]]
  claim if later < inward_steps(wire) { growth < 0 } else { growth > 0 }

  if earlier + 1 < later { numbers_grow_outward(tree, wire, earlier, later - 1) }
}

// Only one of a jumper's exits is within the span of any branch on its route.
proof fn other_end_is_outside(tree: Tree, spans: [Span], wire: Wire, step: Int) {
  require is_outline(spans, tree.parents), fits(tree, wire), 0 <= step < wire.route.size
  decreases if step < inward_steps(wire) { inward_steps(wire) - step } else { step }

  spec span = spans[tree.numbers[wire.route[step]]]
  claim if wire.jumper is some(jumper) {
    other = if step < jumper.inward_steps { jumper.second } else { jumper.first }
    not (span.left <= end_number(tree, spans, other) <= span.right)
  }

  spec turn = inward_steps(wire)
  if step + 1 < turn {
    other_end_is_outside(tree, spans, wire, step + 1)
  } else if step > turn {
    other_end_is_outside(tree, spans, wire, step - 1)
  } else if 0 < turn < wire.route.size {
    exit_is_within(tree, spans, wire, turn - 1)
    exit_is_within(tree, spans, wire, turn)
  }
}

spec fn Board.has_legs(self, legs: [Leg], wire: Int) -> Bool {
  (any leg in legs { leg.wire == wire and not leg.is_inward })
    and if @wires.value_at(wire).jumper is not none {
      any leg in legs { leg.wire == wire and leg.is_inward }
    }
}

spec fn Board.are_sorted_legs(self, legs: [Leg]) -> Bool {
  (every leg in legs { @is_leg(leg) })
    and legs.all_distinct(leg => (leg.wire, leg.is_inward))
    and (every wire in 0..@wires.size { @has_legs(legs, wire) })
    and legs.sorted(is_left_of)
}

// Whether this is a branch's lane, as far as the legs from first on make it.
spec fn Board.is_lane_from(self, first: Int, legs: [Leg], branch: Str, lane: [Size]) -> Bool {
  opaque

  (every wire in lane {
    any at in first..legs.size { legs[at].wire == wire and @leads_through(legs[at], branch) }
  })
    and (every at in first..legs.size {
      if @leads_through(legs[at], branch) { lane.has(legs[at].wire) }
    })
    and every left in 0..lane.size {
      every right in 0..left { @rank_in(branch, lane[left]) < @rank_in(branch, lane[right]) }
    }
}

proof fn lane_grows(
  board: Board,
  at: Int,
  legs: [Leg],
  branch: Str,
  before: [Size],
  after: [Size],
) {
  require board.are_sorted_legs(legs), 0 <= at < legs.size
  require board.is_lane_from(at + 1, legs, branch, before)
  require after
    == if board.leads_through(legs[at], branch) { before + [legs[at].wire] } else { before }
  claim board.is_lane_from(at, legs, branch, after)

  if board.leads_through(legs[at], branch) {
    route_has_no_repeats(board.tree, board.wires.value_at(legs[at].wire))
    prove every later in at + 1..legs.size {
      if board.leads_through(legs[later], branch) {
        board.rank_in(branch, legs[at].wire) < board.rank_in(branch, legs[later].wire)
      }
    } by {
      if board.leads_through(legs[later], branch) {
        legs_follow_ranks(board, branch, legs[at], legs[later])
      }
    }
  }
}

proof fn lane_is_whole(board: Board, legs: [Leg], branch: Str, lane: [Size]) {
  require board.are_sorted_legs(legs), board.is_lane_from(0, legs, branch, lane)
  claim board.is_lane(branch, lane)
}

// Whether these are the names of just the wires in a branch, from left to right.
spec fn Board.is_layout(self, branch: Str, names: [Text]) -> Bool {
  opaque

  (every name: Text {
    names.has(name) == (@wires.get(name) is some(wire) and wire.route.has(branch))
  })
    and every right in 0..names.size {
      every left in 0..right { @lies_left(branch, names[left], names[right]) }
    }
}

proof fn lane_is_layout(board: Board, branch: Str, lane: [Size], names: [Text]) {
  require board.is_lane(branch, lane), names.size == lane.size
  require every at, name in names { name == board.wires.key_at(lane[lane.size - 1 - at]) }
  claim board.is_layout(branch, names)
}

proof fn only_one_layout(board: Board, branch: Str, names: [Text]) {
  require board.is_layout(branch, names), board.tree.has(branch)

  spec asked = board.layout(branch).map(wire => wire.name)
  claim names == asked

  same_members_sorted(names, asked, (a, b) => board.lies_left(branch, a, b))
}
