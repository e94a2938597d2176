// Restarts halfway through 20,000 wires, a third of them jumpers. Each has a spur of its own, off a
// spine of 100 branches, so jobs fall due all the way through.
import layup { Board, End, Job }

const spine_length = 100
const wire_count = 20_000

port Labels {
  print(branch: Str)
}

shared type Printer { printed: List<Text> = [] }

Printer is Labels {
  fn print(edit self, branch: Str) { @printed.push(branch) }
}

fn Printer.sorted(self) -> List<Text> { @printed.sorted() }

fn print_label(branch: Str) -> Job { () => Labels.print(branch) }

fn large_board() -> Board {
  spine = List.filled_by(spine_length, n => "spine {n}")
  var board = Board.new(spine[0])
  for n in 1..spine_length { board.add_branch(spine[n], parent: spine[n - 1]) }
  for n in 0..wire_count {
    joint = n % spine_length
    spur = "spur {n}"
    board.add_branch(spur, parent: spine[joint])
    if n % 3 == 0 {
      board.add_jumper(
        "{n}",
        End { branch: spur, side: :left },
        End { branch: spine[0], side: :right },
      )
    } else {
      board.add_wire("{n}", spine[..joint + 1] + [spur], :left)
    }
  }

  board
}

fn main() -> u8 {
  order = large_board().laying_order().map(wire => wire.name)
  half = order.size / 2
  var printer = Printer {}
  with Labels = edit printer {
    bookmark = layup.assemble(large_board(), print_label, (edit assembly) => {
      for wire in order[..half] { assembly.lay(wire) }
      assembly.bookmark()
    })

    layup.carry_on(large_board(), bookmark, print_label, (edit assembly) => {
      for wire in order[half..] { assembly.lay(wire) }
    })
  }

  branches =
    List.filled_by(spine_length, n => "spine {n}") + List.filled_by(wire_count, n => "spur {n}")
  is_right = printer.sorted() == branches.sorted()
  Console.print("each job ran once: {is_right}")
  if is_right { 0 } else { 1 }
}
