// The crossings that no order can avoid. They come where a jumper turns, across the far end of its
// meeting branch.

part of board

// Returns the wires and jumpers that the named one crosses, in laying order.
pub fn Board.crossings(self, wire: Str) -> List<Wire> fails LookupError {
  asked = @wires.get(wire) else fail :unknown_wire(wire)
  spans = spans_of(@tree)
  var crossed = List<Wire>()
  for _, other in @wires {
    if cross(@tree, spans, asked, other) { crossed.push(other) }
  }

  crossed.sort_by_int(other => turn_of(@tree, spans, other))
  crossed
}

inline fn cross(tree: Tree, spans: [Span], a: Wire, b: Wire) -> Bool {
  one = a.jumper else return b.jumper is some(jumper) and cuts_off(tree, spans, jumper.value, a)
  other = b.jumper else return cuts_off(tree, spans, one.value, b)

  // Each has an exit between the other's just if their four exits alternate.
  x = reach_of(tree, spans, one.value)
  y = reach_of(tree, spans, other.value)
  x.left < y.left < x.right < y.right or y.left < x.left < y.right < x.right
}

// Whether a jumper lies between an ordinary wire and its exit.
inline fn cuts_off(tree: Tree, spans: [Span], jumper: Jumper, wire: Wire) -> Bool {
  if not wire.route.has(jumper.meeting) { return false }

  reach = reach_of(tree, spans, jumper)
  reach.left < exit_number(tree, spans, wire) < reach.right
}

// The numbers of a jumper's left-hand and right-hand exits.
inline fn reach_of(tree: Tree, spans: [Span], jumper: Jumper) -> Span {
  first = end_number(tree, spans, jumper.first)
  second = end_number(tree, spans, jumper.second)
  Span { left: min(first, second), right: max(first, second) }
}
