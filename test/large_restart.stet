// Restarts halfway through 20,000 wires, a third of them jumpers. Each has a spur of its own, off a
// spine of 100 branches, so jobs fall due all the way through.
import layup { Job }
import ./helpers/spine { spine_length, spine_with_spurs, wire_count }

port Labels {
  print(branch: Str)
}

shared type Printer { printed: List<Text> = [] }

Printer is Labels {
  fn print(edit self, branch: Str) { @printed.push(branch) }
}

fn Printer.sorted(self) -> List<Text> { @printed.sorted() }

fn print_label(branch: Str) -> Job { () => Labels.print(branch) }

fn main() -> u8 {
  order = spine_with_spurs().laying_order().map(wire => wire.name)
  half = order.size / 2
  var printer = Printer {}
  with Labels = edit printer {
    bookmark = layup.assemble(spine_with_spurs(), print_label, (edit assembly) => {
      for wire in order[..half] { assembly.lay(wire) }
      assembly.bookmark()
    })

    layup.carry_on(spine_with_spurs(), bookmark, print_label, (edit assembly) => {
      for wire in order[half..] { assembly.lay(wire) }
    })
  }

  branches =
    List.filled_by(spine_length, n => "spine {n}") + List.filled_by(wire_count, n => "spur {n}")
  is_right = printer.sorted() == branches.sorted()
  Console.print("each job ran once: {is_right}")
  if is_right { 0 } else { 1 }
}
