import ./helpers/boards { door, door_with_lamp, left_of, names, right_of }
import ./helpers/sketches { Sketch }

test "jumpers are laid last, and each shows its route and its ends" {
  order = door().laying_order()
  expect names(order) == ["heat", "power", "lock", "tilt", "pan", "ajar"]
  expect order.map(wire => wire.jumper is not none) == [false, false, false, true, true, true]
  expect order[3].route == ["switch", "panel", "mirror"]
  expect order[4].route == ["mirror", "panel", "switch"]
  expect order[5].route == ["latch", "panel", "mirror"]

  tilt = try order[3].jumper
  expect tilt.first == left_of("switch") and tilt.second == right_of("mirror")
}

test "a jumper's route leaves out the meeting branch, even if an end is on it" {
  board = door_with_lamp()
  expect names(board.laying_order())
    == ["heat", "power", "earth", "lock", "tilt", "pan", "ajar", "lamp"]
  expect board.wires["lamp"].route == ["latch"]
}

test "a jumper needs a new name, and ends on two branches of the board" {
  var board = door()
  expect board.add_jumper("heat", left_of("roof"), left_of("latch")) fails :repeated_wire("heat")
  expect board.add_jumper("pan", left_of("latch"), left_of("latch")) fails :repeated_wire("pan")
  expect board.add_wire("tilt", ["trunk"], :left) fails :repeated_wire("tilt")
  expect board.add_jumper("horn", left_of("roof"), left_of("boot")) fails :unknown_branch(
    "horn",
    "roof",
  )
  expect board.add_jumper("horn", left_of("latch"), left_of("boot")) fails :unknown_branch(
    "horn",
    "boot",
  )
  expect board.add_jumper("horn", left_of("roof"), right_of("roof")) fails :unknown_branch(
    "horn",
    "roof",
  )
  expect board.add_jumper("loop", left_of("latch"), right_of("latch")) fails :ends_on_one_branch(
    "loop",
    "latch",
  )
  expect board.laying_order() == door().laying_order()
}

// The branch itself, and each one from there to the trunk.
fn way_in(sketch: Sketch, branch: Str) -> List<Text> {
  branches = sketch.branches()
  parent = sketch.parent(branches.find(branch) else never) else return [branch]
  [copy branch] + way_in(sketch, branches[parent])
}

test "on any board, a jumper goes in to the meeting branch and out again" (sketch: Sketch) {
  board = sketch.board()
  for number, sketched in sketch.wires {
    (first, second) = sketch.ends(sketched) else continue
    from_first = way_in(sketch, first.branch)
    from_second = way_in(sketch, second.branch)
    inward = from_first.filter(branch => not from_second.has(branch))
    outward = from_second.filter(branch => not from_first.has(branch)).reversed()

    wire = board.wires["w{number}"]
    jumper = try wire.jumper
    expect wire.route == inward + outward and wire.exit == second.side
    expect jumper.first == first and jumper.second == second
    expect jumper.meeting == from_first[inward.size] and jumper.inward_steps == inward.size
  }
}
