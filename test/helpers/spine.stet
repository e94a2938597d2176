// A large board that several scripts use.
import layup { Board, End }

pub const spine_length = 100
pub const wire_count = 20_000

// Each wire has a spur of its own off the spine, and a third of them are jumpers.
pub fn spine_with_spurs() -> Board {
  spine = List.filled_by(spine_length, n => "spine {n}")
  var board = Board.new(spine[0])
  for n in 1..spine_length { board.add_branch(spine[n], parent: spine[n - 1]) }
  for n in 0..wire_count {
    joint = n % spine_length
    spur = "spur {n}"
    board.add_branch(spur, parent: spine[joint])
    if n % 3 == 0 {
      board.add_jumper(
        "{n}",
        End { branch: spur, side: :left },
        End { branch: spine[0], side: :right },
      )
    } else {
      board.add_wire("{n}", spine[..joint + 1] + [spur], :left)
    }
  }

  board
}
