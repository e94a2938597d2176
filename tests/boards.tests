// Boards that several tests use.
import layup { Board }

// The trunk forks into dash and body, from left to right, and body into door and roof.
pub fn car_branches() -> Board {
  var board = Board.new("trunk")
  board.add_branch("dash", parent: "trunk")
  board.add_branch("body", parent: "trunk")
  board.add_branch("door", parent: "body")
  board.add_branch("roof", parent: "body")
  board
}
