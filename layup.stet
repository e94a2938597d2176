// Orders a harness's wires for laying on a formboard, and runs each branch's taping job once its
// last wire is down.

pub module

must be proved

import ./board

pub type Board = board.Board
pub type BoardError = board.BoardError
pub type Side = board.Side
pub type Wire = board.Wire
