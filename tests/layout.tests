import layup { Board }
import ./helpers/boards { door, door_with_lamp, door_with_speaker, left_of, names, right_of }
import ./helpers/paper { Paper }
import ./helpers/sketches { Sketch }

fn layout(board: Board, branch: Str) -> Text { names(board.layout(branch)).join(" ") }

test "each branch of the door has its layout" {
  board = door()
  expect layout(board, "trunk") == "heat power lock"
  expect layout(board, "mirror") == "ajar heat tilt pan"
  expect layout(board, "panel") == "pan tilt power ajar lock"
  expect layout(board, "switch") == "pan tilt power"
  expect layout(board, "latch") == "ajar lock"
  expect board.layout("roof") fails :unknown_branch("roof")
}

test "a jumper isn't in the layout of its meeting branch" {
  board = door_with_lamp()
  expect layout(board, "latch") == "ajar lamp lock"
  expect layout(board, "switch") == "pan tilt power earth"
  expect layout(board, "panel") == "pan tilt power ajar lock"
}

test "a new branch's layout is empty until a jumper ends there" {
  var bare = door()
  bare.add_branch("speaker", parent: "panel")
  expect bare.layout("speaker").is_empty()
  expect layout(door_with_speaker(), "speaker") == "tone"
  expect layout(door_with_speaker(), "switch") == "pan tilt power tone"
}

fn all_layouts(board: Board) -> List<Text> {
  board.layouts().map((branch, wires) => "{branch}: {wires.join(" ")}")
}

test "all the layouts can be had at once, and again after the board changes" {
  var board = door()
  board.add_branch("speaker", parent: "panel")
  before = all_layouts(board)
  expect before == [
    "trunk: heat power lock",
    "mirror: ajar heat tilt pan",
    "panel: pan tilt power ajar lock",
    "switch: pan tilt power",
    "latch: ajar lock",
    "speaker: ",
  ]

  board.add_jumper("tone", left_of("speaker"), right_of("switch"))
  expect all_layouts(board)
    == before[..3] + ["switch: pan tilt power tone", before[4], "speaker: tone"]
}

test "on any board, a branch has the same layout however it's asked for" (sketch: Sketch) {
  board = sketch.board()
  layouts = board.layouts()
  expect layouts.keys() == sketch.branches()
  for branch, wires in layouts { expect wires == names(board.layout(branch)) }
}

test "at one exit, ordinary wires lie between the jumpers from each side" {
  var board = Board.new("trunk")
  for fork in ["a", "b", "c"] { board.add_branch(fork, parent: "trunk") }
  board.add_jumper("near right", left_of("b"), left_of("c"))
  board.add_jumper("far left", left_of("a"), left_of("b"))
  board.add_wire("first", ["b"], :left)
  board.add_jumper("far right", right_of("c"), left_of("b"))
  board.add_jumper("near left", left_of("b"), right_of("a"))
  board.add_wire("second", ["trunk", "b"], :left)
  expect names(board.layout("b"))
    == ["near left", "far left", "first", "second", "far right", "near right"]
}

test "on any board, each layout is the one on paper, and peels off cleanly" (sketch: Sketch) {
  board = sketch.board()
  paper = Paper.new(sketch)
  ordinary = board.laying_order().filter(wire => wire.jumper is none)
  for branch in sketch.branches() {
    wires = board.layout(branch)
    expect names(wires) == paper.layout(branch)
    expect sketch.peels(branch, wires)
    expect wires.filter(wire => wire.jumper is none)
      == ordinary.filter(wire => wire.route.has(branch))
  }
}

test "on any board, wires that go on into a fork keep their order" (sketch: Sketch) {
  board = sketch.board()
  branches = sketch.branches()
  for number, fork in branches {
    parent = branches[sketch.parent(number) else continue]
    expect board.layout(parent).filter(wire => wire.route.has(fork))
      == board.layout(fork).filter(wire => wire.route.has(parent))
  }
}
