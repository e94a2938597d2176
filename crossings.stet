// The crossings that no order can avoid. They come where a jumper turns, across the far end of its
// meeting branch.

part of board

// Returns the wires and jumpers that the named one crosses, in laying order.
pub fn Board.crossings(self, wire: Str) -> List<Wire> fails LookupError {
  claim if @wires.has(wire) { succeeds } else { fails :unknown_wire(wire) }
  claim if succeeds {
    every other in result {
      @wires.get(other.name) == other and must_cross(@tree, @wires[wire], other)
    }
  }

  claim if succeeds {
    every _, other in @wires {
      if must_cross(@tree, @wires[wire], other) { result.has(other) }
    }
  }

  claim if succeeds {
    every later in 0..result.size {
      every earlier in 0..later { @is_laid_before(result[earlier], result[later]) }
    }
  }

  asked = @wires.get(wire) else fail :unknown_wire(wire)
  spans = spans_of(@tree)
  var crossed = List<Wire>()
  for number in 0..@wires.size {
    invariant every other in crossed {
      @wires.get(other.name) == other
        and @number_of(other) < number
        and must_cross(@tree, asked, other)
    }

    invariant every done in 0..number {
      if must_cross(@tree, asked, @wires.value_at(done)) { crossed.has(@wires.value_at(done)) }
    }

    invariant every later in 0..crossed.size {
      every earlier in 0..later { @number_of(crossed[earlier]) < @number_of(crossed[later]) }
    }

    other = @wires.value_at(number)
    if cross(@tree, spans, asked, other) { crossed.push(other) }
  }

  spec unsorted = crossed
  prove every other in crossed { fits(@tree, other) }
  crossed.sort_by_int(other => laying_rank(@tree, spans, other))
  prove every other in crossed { fits(@tree, other) }
  prove every later in 0..crossed.size {
    every earlier in 0..later { @is_laid_before(crossed[earlier], crossed[later]) }
  } by {
    tied_items_kept_order(crossed, unsorted, earlier, later, (a, b) => {
      laying_rank(@tree, spans, a) < laying_rank(@tree, spans, b)
    })
  }

  crossed
}

fn cross(tree: Tree, spans: [Span], a: Wire, b: Wire) -> Bool {
  proved require fits(tree, a) and fits(tree, b) and spans == spans_of(tree)
  claim result == must_cross(tree, a, b)

  one = a.jumper else return b.jumper is some(jumper) and cuts_off(tree, spans, jumper.value, a)
  other = b.jumper else return cuts_off(tree, spans, one.value, b)

  // Each has an exit between the other's just if their four exits alternate.
  x = reach_of(tree, spans, one.value)
  y = reach_of(tree, spans, other.value)
  x.left < y.left < x.right < y.right or y.left < x.left < y.right < x.right
}

// Whether a jumper lies between an ordinary wire and its exit.
inline fn cuts_off(tree: Tree, spans: [Span], jumper: Jumper, wire: Wire) -> Bool {
  if not wire.route.has(jumper.meeting) { return false }

  reach = reach_of(tree, spans, jumper)
  reach.left < exit_number(tree, spans, wire) < reach.right
}

// The numbers of a jumper's left-hand and right-hand exits.
inline fn reach_of(tree: Tree, spans: [Span], jumper: Jumper) -> Span {
  first = end_number(tree, spans, jumper.first)
  second = end_number(tree, spans, jumper.second)
  Span { left: min(first, second), right: max(first, second) }
}

spec fn must_cross(tree: Tree, a: Wire, b: Wire) -> Bool {
  opaque

  if a.jumper is some(one) and b.jumper is some(other) {
    has_exit_between(tree, one.value, other.value)
      and has_exit_between(tree, other.value, one.value)
  } else {
    passes_through(tree, a, b) or passes_through(tree, b, a)
  }
}

// Whether an ordinary wire runs through a jumper's meeting branch, and exits between its exits.
spec fn passes_through(tree: Tree, wire: Wire, other: Wire) -> Bool {
  other.jumper is some(jumper)
    and wire.route.has(jumper.meeting)
    and is_between(tree, exit_number(tree, spans_of(tree), wire), jumper.value)
}

spec fn has_exit_between(tree: Tree, jumper: Jumper, other: Jumper) -> Bool {
  is_between(tree, end_number(tree, spans_of(tree), jumper.first), other)
    or is_between(tree, end_number(tree, spans_of(tree), jumper.second), other)
}

spec fn is_between(tree: Tree, exit: Int, jumper: Jumper) -> Bool {
  first = end_number(tree, spans_of(tree), jumper.first)
  second = end_number(tree, spans_of(tree), jumper.second)
  first < exit < second or second < exit < first
}
