// Gets the layouts of all 20,100 branches of a board, which has to take seconds at most.
import layup { Board, End }

const spine_length = 100
const wire_count = 20_000
const time_allowed = 10s

data TooSlow {}

// Each wire has a spur of its own off the spine, and a third of them are jumpers.
fn large_board() -> Board {
  spine = List.filled_by(spine_length, n => "spine {n}")
  var board = Board.new(spine[0])
  for n in 1..spine_length { board.add_branch(spine[n], parent: spine[n - 1]) }
  for n in 0..wire_count {
    joint = n % spine_length
    spur = "spur {n}"
    board.add_branch(spur, parent: spine[joint])
    if n % 3 == 0 {
      board.add_jumper(
        "{n}",
        End { branch: spur, side: :left },
        End { branch: spine[0], side: :right },
      )
    } else {
      board.add_wire("{n}", spine[..joint + 1] + [spur], :left)
    }
  }

  board
}

// Returns the names in the layout of each of these branches.
fn timed_layouts(board: Board, branches: [Text]) -> Map<Text, List<Text>> {
  start = Clock.monotonic()
  Map.of(branches, branch => {
    if Clock.monotonic() - start > time_allowed { fail TooSlow {} }
    (branch, board.layout(branch).map(wire => wire.name))
  })
}

fn has_start(layout: [Text], size: Int, start: [Text]) -> Bool {
  layout.size == size and layout.first_items(start.size) == start
}

fn is_spine_right() -> Bool {
  spurs = List.filled_by(wire_count, n => "spur {n}")
  layouts = timed_layouts(large_board(), List.filled_by(spine_length, n => "spine {n}") + spurs)
  layouts.size == spine_length + wire_count
    and List.filled_by(wire_count, n => layouts["spur {n}"] == ["{n}"]).all(is_right => is_right)
    and has_start(layouts["spine 0"], 13_333, ["199", "299", "499"])
    and has_start(layouts["spine 1"], 19_800, ["99", "199", "299"])
    and has_start(layouts["spine 99"], 200, ["99", "199", "299"])
}

fn main() -> u8 {
  is_right = is_spine_right()
  Console.print("layouts are right: {is_right}")
  if is_right { 0 } else { 1 }
}
