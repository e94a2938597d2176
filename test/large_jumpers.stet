// Lays 20,000 wires in order, a third of them jumpers, and asks each one's place. They all share
// two arms of 50 branches, and the jumpers share both exits. So in the right arm, each jumper has
// all the later ones on its left, and those are still up.
import layup { Board, End }

const arm_length = 50
const jumpers = 6_667
const ordinary = 13_333

fn arm(side: Str) -> List<Text> { List.filled_by(arm_length, n => "{side} {n}") }

fn large_board() -> Board {
  var board = Board.new("trunk")
  for side in ["left", "right"] {
    branches = arm(side)
    for n, branch in branches { board.add_branch(branch, branches.get(n - 1) else "trunk") }
  }

  first = End { branch: "left {arm_length - 1}", side: :right }
  second = End { branch: "right {arm_length - 1}", side: :right }
  for n in 0..jumpers { board.add_jumper("jumper {n}", first, second) }
  for n in 0..ordinary { board.add_wire("wire {n}", arm("right"), :left) }
  board
}

// The wire that's on the left of the nth one in the order, as that's laid.
fn expected(n: Int, branch: Str) -> Text? {
  if n < ordinary {
    return if n > 0 { "wire {n - 1}" } else { none }
  }

  if branch.starts_with("right") { return "wire {ordinary - 1}" }
  if n > ordinary { "jumper {n - ordinary - 1}" } else { none }
}

fn main() -> u8 {
  board = large_board()
  var is_right = true
  taped = layup.assemble(
    board,
    _ => () => {},
    (edit assembly) => {
      for n, wire in board.laying_order() {
        places = assembly.place(wire.name)
        if places.map(place => place.branch) != wire.route { is_right = false }
        if places.any(place => place.on_left != expected(n, place.branch)) { is_right = false }
        assembly.lay(wire.name)
      }

      assembly.branches_with(:taped).size
    },
  )

  Console.print("places are right: {is_right}, {taped} taped")
  if is_right and taped == 2 * arm_length { 0 } else { 1 }
}
