// Gets all the layouts of large boards of several shapes, which has to take seconds at most.
import layup { Board }
import ./helpers/spine { spine_length, spine_with_spurs, wire_count }

const branch_count = 200_000
const time_allowed = 10s

data TooSlow {}

fn timed_layouts(board: Board) -> Map<Text, List<Text>> {
  start = Clock.monotonic()
  layouts = board.layouts()
  if Clock.monotonic() - start > time_allowed { fail TooSlow {} }
  layouts
}

fn has_start(layout: [Text], size: Int, start: [Text]) -> Bool {
  layout.size == size and layout.first_items(start.size) == start
}

fn is_spine_right() -> Bool {
  layouts = timed_layouts(spine_with_spurs())
  layouts.size == spine_length + wire_count
    and List.filled_by(wire_count, n => layouts["spur {n}"] == ["{n}"]).all(is_right => is_right)
    and has_start(layouts["spine 0"], 13_333, ["199", "299", "499"])
    and has_start(layouts["spine 1"], 19_800, ["99", "199", "299"])
    and has_start(layouts["spine 99"], 200, ["99", "199", "299"])
}

// One wire runs the whole length, so work on its route for each of its branches would be too slow.
fn is_chain_right() -> Bool {
  chain = List.filled_by(branch_count, n => "link {n}")
  var board = Board.new(chain[0])
  for n in 1..branch_count { board.add_branch(chain[n], parent: chain[n - 1]) }
  board.add_wire("long", chain, :left)
  layouts = timed_layouts(board)
  layouts.keys() == chain and layouts.all((_, layout) => layout == ["long"])
}

// The trunk has every wire, and its forks have none.
fn is_fan_right() -> Bool {
  forks = List.filled_by(branch_count, n => "fork {n}")
  wires = List.filled_by(wire_count, n => "{n}")
  var board = Board.new("trunk")
  for fork in forks { board.add_branch(fork, parent: "trunk") }
  for wire in wires { board.add_wire(wire, ["trunk"], :left) }
  layouts = timed_layouts(board)
  layouts["trunk"] == wires and forks.all(fork => layouts[fork].is_empty())
}

fn main() -> u8 {
  spine = is_spine_right() catch _ { false }
  chain = is_chain_right() catch _ { false }
  fan = is_fan_right() catch _ { false }
  Console.print("layouts are right and in time: spine {spine}, chain {chain}, fan {fan}")
  if spine and chain and fan { 0 } else { 1 }
}
