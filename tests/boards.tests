// Boards that several tests use.
import layup { Board, Side }

// The trunk forks into dash and body, from left to right, and body into door and roof.
pub fn car_branches() -> Board {
  var board = Board.new("trunk")
  board.add_branch("dash", parent: "trunk")
  board.add_branch("body", parent: "trunk")
  board.add_branch("door", parent: "body")
  board.add_branch("roof", parent: "body")
  board
}

// Small numbers make wires meet often.
pub type Pick = Int where 0 <= it < 12

// A wire that ends in the picked branch, and starts up to reach branches before it.
pub data WireSketch { end: Pick, reach: Pick, exit: Side }

// Any tree, and any wires on it. Each of forks picks the parent of one more branch.
pub data Sketch { forks: List<Pick>, wires: List<WireSketch> }

pub fn Sketch.branches(self) -> List<Text> { List.filled_by(@forks.size + 1, n => "b{n}") }

pub fn Sketch.parent(self, branch: Int) -> Int? {
  if branch == 0 { none } else { @forks[branch - 1] % branch }
}

pub fn Sketch.board(self) -> Board {
  names = @branches()
  var board = Board.new(names[0])
  for branch, name in names {
    if @parent(branch) is some(parent) { board.add_branch(name, names[parent]) }
  }

  for number, wire in @wires {
    var branch = wire.end % names.size
    var route: List<Text> = [names[branch]]
    for _ in 0..wire.reach {
      branch = @parent(branch) else break
      route.insert(0, names[branch])
    }

    board.add_wire("w{number}", route, wire.exit)
  }

  board
}
