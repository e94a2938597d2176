import ./tests/helpers/boards { left_of, right_of }

// Each change makes a board that's like the first in all but one detail.
type Change =
  | nothing
  | trunk_name
  | empty_branch_name
  | empty_branch_parent
  | extra_branch
  | wire_name
  | wire_start
  | wire_end
  | wire_exit
  | wire_order
  | jumper_name
  | jumper_first_branch
  | jumper_first_side
  | jumper_second_side
  | jumper_reversed
  | wire_for_jumper

fn changed(change: Change) -> Board {
  trunk: Str = if change == :trunk_name { "stem" } else { "trunk" }
  var board = Board.new(trunk)
  board.add_branch("body", parent: trunk)
  board.add_branch("door", parent: "body")
  board.add_branch("roof", parent: "body")
  board.add_branch(
    if change == :empty_branch_name { "boot" } else { "spare" },
    parent: if change == :empty_branch_parent { "door" } else { "roof" },
  )

  if change == :extra_branch { board.add_branch("dash", parent: trunk) }
  if change == :wire_order { board.add_wire("horn", ["door"], :left) }
  match change {
    :wire_name => board.add_wire("Lock", ["body", "door"], :left)
    :wire_start => board.add_wire("lock", ["door"], :left)
    :wire_end => board.add_wire("lock", ["body", "roof"], :left)
    :wire_exit => board.add_wire("lock", ["body", "door"], :right)
    else => board.add_wire("lock", ["body", "door"], :left)
  }

  if change != :wire_order { board.add_wire("horn", ["door"], :left) }
  match change {
    :jumper_name => board.add_jumper("Lamp", left_of("body"), left_of("roof"))
    :jumper_first_branch => board.add_jumper("lamp", left_of("door"), left_of("roof"))
    :jumper_first_side => board.add_jumper("lamp", right_of("body"), left_of("roof"))
    :jumper_second_side => board.add_jumper("lamp", left_of("body"), right_of("roof"))
    :jumper_reversed => board.add_jumper("lamp", left_of("roof"), left_of("body"))
    :wire_for_jumper => board.add_wire("lamp", ["roof"], :left)
    else => board.add_jumper("lamp", left_of("body"), left_of("roof"))
  }

  board
}

test "boards that differ in one detail have different plans" {
  a = each(Change.all)
  b = each(Change.all)
  expect (changed(a).plan() == changed(b).plan()) == (a == b)
}
