// Reports the wires that are named on the command line, carrying on from the last run if there was
// one.
import io
import layup { Assembly, Board, Job }

const bookmark_file: Path = "harness.bookmark"

fn print_label(branch: Str) -> Job { () => Console.print("label: {branch}") }

fn report_wires(edit assembly: Assembly) {
  for wire in Env.args() {
    assembly.lay(wire)
    io.save(bookmark_file, assembly.bookmark())
  }
}

fn main() {
  var board = Board.new("trunk")
  board.add_branch("dash", parent: "trunk")
  board.add_wire("radio", ["trunk", "dash"], :left)
  board.add_wire("horn", ["trunk"], :right)

  if io.exists(bookmark_file) {
    layup.carry_on(board, io.read_text(bookmark_file), print_label, report_wires)
  } else {
    layup.assemble(board, print_label, report_wires)
  }
}
