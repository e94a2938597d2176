// Builds one small harness, and pulls a wire after its branches were taped.
import layup { Board, Job }

fn print_label(branch: Str) -> Job { () => Console.print("  label: {branch}") }

fn main() {
  var board = Board.new("trunk")
  board.add_branch("dash", parent: "trunk")  // Forks are added from left to right.
  board.add_branch("door", parent: "trunk")
  board.add_wire("lock", ["trunk", "door"], :right)
  board.add_wire("radio", ["trunk", "dash"], :left)
  board.add_wire("mirror", ["trunk", "door"], :left)

  layup.assemble(board, print_label, (edit assembly) => {
    for wire in board.laying_order() {
      Console.print("lay {wire.name}")
      assembly.lay(wire.name)
    }

    assembly.pull("lock")
    assembly.lay("lock")
    for branch in assembly.branches_with(:needs_retaping) {
      Console.print("retape {branch}")
      assembly.mark_retaped(branch)
    }
  })
}
