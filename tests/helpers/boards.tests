// Boards that several tests use.
import layup { Board, End, Side, Wire }

// The trunk forks into dash and body, from left to right, and body into door and roof.
pub fn car_branches() -> Board {
  var board = Board.new("trunk")
  board.add_branch("dash", parent: "trunk")
  board.add_branch("body", parent: "trunk")
  board.add_branch("door", parent: "body")
  board.add_branch("roof", parent: "body")
  board
}

pub fn car() -> Board {
  var board = car_branches()
  board.add_wire("radio", ["trunk", "dash"], :left)
  board.add_wire("lock", ["trunk", "body", "door"], :left)
  board.add_wire("mirror", ["body", "door"], :right)
  board
}

// A car's door, with three ordinary wires and three jumpers. The trunk forks into mirror and panel,
// and panel into switch and latch.
pub fn door(heat_exit: Side = :right, panel_forks: [Str] = ["switch", "latch"]) -> Board {
  var board = Board.new("trunk")
  board.add_branch("mirror", parent: "trunk")
  board.add_branch("panel", parent: "trunk")
  for fork in panel_forks { board.add_branch(fork, parent: "panel") }
  board.add_wire("heat", ["trunk", "mirror"], heat_exit)
  board.add_wire("power", ["trunk", "panel", "switch"], :left)
  board.add_wire("lock", ["trunk", "panel", "latch"], :right)
  board.add_jumper("tilt", left_of("switch"), right_of("mirror"))
  board.add_jumper("pan", right_of("mirror"), left_of("switch"))
  board.add_jumper("ajar", left_of("latch"), left_of("mirror"))
  board
}

pub fn door_with_lamp() -> Board {
  var board = door()
  board.add_jumper("lamp", left_of("panel"), right_of("latch"))
  board.add_wire("earth", ["switch"], :right)
  board
}

pub fn door_with_speaker() -> Board {
  var board = door()
  board.add_branch("speaker", parent: "panel")
  board.add_jumper("tone", left_of("speaker"), right_of("switch"))
  board
}

pub fn left_of(branch: Str) -> End { End { branch, side: :left } }

pub fn right_of(branch: Str) -> End { End { branch, side: :right } }

pub fn names(wires: [Wire]) -> List<Text> { wires.map(wire => wire.name) }
