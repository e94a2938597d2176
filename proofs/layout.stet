// Why sorting legs gives each branch the layout that its rule asks for.

part of board

// Whether these are just the legs that `sorted_legs` is asked for, each once, from left to right.
spec fn Board.are_sorted_legs(self, legs: [Leg], only_in: Str?) -> Bool {
  (every leg in legs { @is_leg(leg, only_in) })
    and legs.all_distinct(leg => (leg.wire, leg.is_inward))
    and (every wire in 0..@wires.size { @has_legs(legs, wire, only_in) })
    and legs.sorted(is_left_of)
}

spec fn Board.is_leg(self, leg: Leg, only_in: Str?) -> Bool {
  leg.wire < @wires.size
    and leg == leg_of(@tree, spans_of(@tree), @wires.value_at(leg.wire), leg.wire, leg.is_inward)
    and is_wanted(@wires.value_at(leg.wire), leg.is_inward, only_in)
}

spec fn Board.has_legs(self, legs: [Leg], wire: Int, only_in: Str?) -> Bool {
  (if is_wanted(@wires.value_at(wire), true, only_in) {
    any leg in legs { leg.wire == wire and leg.is_inward }
  })
    and if is_wanted(@wires.value_at(wire), false, only_in) {
      any leg in legs { leg.wire == wire and not leg.is_inward }
    }
}

spec fn is_wanted(wire: Wire, is_inward: Bool, only_in: Str?) -> Bool {
  branch = only_in else return not is_inward or wire.jumper is not none
  branches_of(wire, is_inward).has(branch)
}

spec fn Board.leads_through(self, leg: Leg, branch: Str) -> Bool {
  leg.wire < @wires.size and branches_of(@wires.value_at(leg.wire), leg.is_inward).has(branch)
}

internal proof fn no_wires_tie(board: Board, branch: Str, a: Str, b: Str) {
  require board.wires.has(a), board.wires.has(b), a != b
  claim board.lies_left(branch, a, b) or board.lies_left(branch, b, a)
}

// The legs that lead through a branch are its wires, in the order of their ranks, so none cross.
proof fn legs_make_layout(board: Board, branch: Str, legs: [Leg]) {
  require board.are_sorted_legs(legs, branch)
  claim every leg in legs { board.wires.value_at(leg.wire).route.has(branch) }
  claim every wire in 0..board.wires.size {
    if board.wires.value_at(wire).route.has(branch) {
      any leg in legs { leg.wire == wire }
    }
  }

  claim every right in 0..legs.size {
    every left in 0..right {
      board.rank_in(branch, legs[left].wire) < board.rank_in(branch, legs[right].wire)
        and never_cross_in(
          board.tree,
          branch,
          board.wires.value_at(legs[left].wire),
          board.wires.value_at(legs[right].wire),
        )
    }
  } by {
    legs_follow_ranks(board, branch, legs[left], legs[right])
    ranked_wires_never_cross(board, branch, legs[left].wire, legs[right].wire)
  }
}

// In one branch, the order of legs is the order of their wires' ranks.
proof fn legs_follow_ranks(board: Board, branch: Str, a: Leg, b: Leg) {
  require board.is_leg(a, branch), board.is_leg(b, branch)
  require (a.wire, a.is_inward) != (b.wire, b.is_inward), not is_left_of(b, a)
  claim board.rank_in(branch, a.wire) < board.rank_in(branch, b.wire)

  // A wire's rank is made of the same four things that its leg is sorted by, so the legs can only
  // tie if they belong to one wire.
  prove a.wire == b.wire or board.rank_in(branch, a.wire) < board.rank_in(branch, b.wire) by {
    rank_of_leg(board, branch, a)
    rank_of_leg(board, branch, b)
  }

  // They don't, since that wire would run through this branch twice.
  route_has_no_repeats(board.tree, board.wires.value_at(a.wire))
}

proof fn ranked_wires_never_cross(board: Board, branch: Str, left: Size, right: Size) {
  require left < board.wires.size, right < board.wires.size
  require board.rank_in(branch, left) < board.rank_in(branch, right)

  spec on_left = board.wires.value_at(left)
  spec on_right = board.wires.value_at(right)
  claim never_cross_in(board.tree, branch, on_left, on_right)

  // A rank starts with an exit, and wires leave a branch in the order of their exits.
  prove every a in 0..on_left.route.size {
    every b in 0..on_right.route.size {
      if on_left.route[a] == branch and on_right.route[b] == branch {
        way_out(board.tree, on_left, a) <= way_out(board.tree, on_right, b)
      }
    }
  } by {
    if on_left.route[a] == branch and on_right.route[b] == branch {
      rank_starts_with_exit(board, left, a)
      rank_starts_with_exit(board, right, b)
      ways_out_follow_exits(board.tree, spans_of(board.tree), on_left, a, on_right, b)
    }
  }
}

proof fn rank_starts_with_exit(board: Board, number: Size, step: Int) {
  require number < board.wires.size, 0 <= step < board.wires.value_at(number).route.size

  spec wire = board.wires.value_at(number)
  claim board.rank_in(wire.route[step], number).0
    == exit_from(board.tree, spans_of(board.tree), wire, step)

  route_has_no_repeats(board.tree, wire)
}

proof fn rank_of_leg(board: Board, branch: Str, leg: Leg) {
  require board.is_leg(leg, branch)
  claim board.rank_in(branch, leg.wire) == match group(leg) {
    :jumper_from_left => (leg.exit, 1, -leg.other_end, -leg.wire)
    :ordinary => (leg.exit, 2, 0, leg.wire)
    :jumper_from_right => (leg.exit, 3, -leg.other_end, leg.wire)
  }

  spec wire = board.wires.value_at(leg.wire)
  route_has_no_repeats(board.tree, wire)
  if wire.jumper is not none {
    exit_is_within(board.tree, spans_of(board.tree), wire, 0)
    other_end_is_outside(board.tree, spans_of(board.tree), wire, 0)
  }
}

// Whether this is a branch's numbered layout, as far as the legs before end make it.
spec fn Board.is_made_from(self, legs: [Leg], end: Int, branch: Str, wires: [Size]) -> Bool {
  opaque

  end <= legs.size
    and (every wire in wires {
      any at in 0..end { legs[at].wire == wire and @leads_through(legs[at], branch) }
    })
    and (every at in 0..end {
      if @leads_through(legs[at], branch) { wires.has(legs[at].wire) }
    })
    and @is_ranked(branch, wires)
}

// The next leg ranks after all the earlier ones in its branch, so its wire belongs on their right.
proof fn layout_grows(
  board: Board,
  legs: [Leg],
  at: Int,
  branch: Str,
  before: [Size],
  after: [Size],
) {
  require board.are_sorted_legs(legs, none), 0 <= at < legs.size
  require board.is_made_from(legs, at, branch, before)
  require after
    == if board.leads_through(legs[at], branch) { before + [legs[at].wire] } else { before }
  claim board.is_made_from(legs, at + 1, branch, after)

  if board.leads_through(legs[at], branch) {
    prove every earlier in 0..at {
      if board.leads_through(legs[earlier], branch) {
        board.rank_in(branch, legs[earlier].wire) < board.rank_in(branch, legs[at].wire)
      }
    } by {
      if board.leads_through(legs[earlier], branch) {
        legs_follow_ranks(board, branch, legs[earlier], legs[at])
      }
    }
  }
}

// Each branch of a route is on one of its legs, so no wire is left out.
proof fn layout_is_whole(board: Board, legs: [Leg], branch: Str, wires: [Size]) {
  require board.are_sorted_legs(legs, none), board.is_made_from(legs, legs.size, branch, wires)
  claim board.is_numbered_layout(branch, wires)
}

// Whether these are the names of just the wires in a branch that are present, from left to right.
internal spec fn Board.is_layout(
  self,
  branch: Str,
  names: [Text],
  is_present: fn(Str) -> Bool,
) -> Bool {
  opaque

  @is_in_order(branch, names) and every name: Text {
    names.has(name)
      == (is_present(name) and @wires.get(name) is some(wire) and wire.route.has(branch))
  }
}

internal spec fn Board.is_in_order(self, branch: Str, names: [Text]) -> Bool {
  every right in 0..names.size {
    every left in 0..right { @lies_left(branch, names[left], names[right]) }
  }
}

proof fn names_make_layout(board: Board, branch: Str, wires: [Size], names: [Text]) {
  require board.is_numbered_layout(branch, wires), names.size == wires.size
  require every at, name in names { name == board.wires.key_at(wires[at]) }
  claim board.is_layout(branch, names, _ => true)
}

// The same wires can only be put in order one way. So however such a list was made, it's what
// `layout` gives, without the wires that are absent.
internal proof fn only_one_layout(
  board: Board,
  branch: Str,
  names: [Text],
  is_present: fn(Str) -> Bool,
) {
  require board.is_layout(branch, names, is_present), board.tree.has(branch)

  spec all = board.layout(branch).map(wire => wire.name)
  spec present = all.filter(name => is_present(name))
  claim names == present

  prove board.is_layout(branch, all, _ => true)
  prove board.is_layout(branch, present, is_present)
  same_members_sorted(names, present, (a, b) => board.lies_left(branch, a, b))
}
