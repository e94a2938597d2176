// README.md's rules for layouts and crossings, worked out slowly, as one would on paper. It checks
// the package's code for those, so it mustn't share any.
import layup { End, Wire }
import ./sketches { Sketch }

// A board's exits from left to right, and its wires in the order that they were added.
pub data Paper { exits: List<End>, wires: List<Wire> }

pub fn Paper.new(sketch: Sketch) -> Paper {
  Paper { exits: exits_from(sketch, "b0"), wires: sketch.board().wires.values() }
}

fn exits_from(sketch: Sketch, branch: Str) -> List<End> {
  sketch.ways_out(branch).flat_map(way_out => match way_out {
    "left" => [End { branch, side: :left }]
    "right" => [End { branch, side: :right }]
    else => exits_from(sketch, way_out)
  })
}

fn Paper.position(self, end: End) -> Int { @exits.find(end) else never }

// Where a wire's ends are among the exits, from left to right. An ordinary wire has just one.
fn Paper.ends(self, wire: Wire) -> List<Int> {
  if wire.jumper is some(jumper) {
    [@position(jumper.first), @position(jumper.second)].sorted()
  } else {
    [@position(End { branch: wire.route.last() else never, side: wire.exit })]
  }
}

pub fn Paper.layout(self, branch: Str) -> List<Text> {
  bundle = @wires.filter(wire => wire.route.has(branch)).map(wire => (wire.name, @ends(wire)))
  var layout = List<Text>()
  for exit in @position(End { branch, side: :left })..=@position(End { branch, side: :right }) {
    for other in reverse 0..exit { layout.append(with_ends(bundle, [other, exit]).reversed()) }
    layout.append(with_ends(bundle, [exit]))
    for other in reverse exit + 1..@exits.size { layout.append(with_ends(bundle, [exit, other])) }
  }

  layout
}

fn with_ends(bundle: [(Text, List<Int>)], ends: [Int]) -> List<Text> {
  bundle.filter(wire => wire.1 == ends).map(wire => wire.0)
}

pub fn Paper.cross(self, a: Wire, b: Wire) -> Bool {
  if a.jumper is some(jumper) and b.jumper is none {
    b.route.has(jumper.meeting) and @exits_between(b, a)
  } else if a.jumper is none {
    b.jumper is not none and @cross(b, a)
  } else {
    @exits_between(a, b) and @exits_between(b, a)
  }
}

// Whether a wire has an exit that's strictly between a jumper's.
fn Paper.exits_between(self, wire: Wire, jumper: Wire) -> Bool {
  ends = @ends(jumper)
  @ends(wire).any(end => ends[0] < end < ends[1])
}
