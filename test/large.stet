// Builds a harness far larger than a real one: a spine of 50,000 branches, with a spur at each
// joint, and 200,000 short wires, and one that runs the whole length.
import layup { Board }

const joints = 50_000

fn large_board() -> Board {
  var board = Board.new("spine 0")
  for n in 0..joints {
    board.add_branch("spur {n}", parent: "spine {n}")
    board.add_branch("spine {n + 1}", parent: "spine {n}")
    board.add_wire("d {n}", ["spine {n}"], :right)
    board.add_wire("c {n}", ["spine {n}", "spur {n}"], :right)
    board.add_wire("b {n}", ["spine {n}", "spur {n}"], :left)
    board.add_wire("a {n}", ["spine {n}"], :left)
  }

  board.add_wire("long", List.filled_by(joints + 1, n => "spine {n}"), :left)
  board
}

fn main() -> u8 {
  board = large_board()
  order = board.laying_order().map(wire => wire.name)
  expected = List.filled_by(3 * joints, n => "{["a", "b", "c"][n % 3]} {n / 3}")
    + ["long"]
    + List.filled_by(joints, n => "d {joints - 1 - n}")

  (taped, flagged) = layup.assemble(
    board,
    _ => () => {},
    (edit assembly) => {
      for wire in order { assembly.lay(wire) }
      assembly.pull("long")
      (assembly.branches_with(:taped).size, assembly.branches_with(:needs_retaping).size)
    },
  )

  is_right = order == expected
  Console.print("order is right: {is_right}, {taped} taped, {flagged} flagged")
  if is_right and taped == joints and flagged == joints + 1 { 0 } else { 1 }
}
