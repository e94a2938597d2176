import layup { Board, Wire }
import ./helpers/boards { car_branches, names }
import ./helpers/sketches { Sketch, WireSketch }

test "wires go down from the leftmost exit to the rightmost" {
  var board = car_branches()
  board.add_wire("ground", ["trunk"], :right)
  board.add_wire("dome", ["trunk", "body", "roof"], :left)
  board.add_wire("lock", ["trunk", "body", "door"], :right)
  board.add_wire("seat", ["trunk", "body"], :left)
  board.add_wire("radio", ["trunk", "dash"], :right)
  board.add_wire("mirror", ["body", "door"], :left)
  board.add_wire("horn", ["trunk"], :left)
  expect names(board.laying_order())
    == ["horn", "radio", "seat", "mirror", "lock", "dome", "ground"]
}

test "wires that share an exit stay in the order they were added" {
  var board = car_branches()
  for name in ["c", "a", "b"] {
    board.add_wire("{name} right", ["trunk", "dash"], :right)
    board.add_wire("{name} left", ["dash"], :left)
  }

  expect names(board.laying_order())
    == ["c left", "a left", "b left", "c right", "a right", "b right"]
}

test "a branch can be added after wires that pass its fork" {
  var board = car_branches()
  board.add_wire("ground", ["trunk"], :right)
  board.add_branch("boot", parent: "trunk")
  board.add_wire("lamp", ["trunk", "boot"], :right)
  expect names(board.laying_order()) == ["lamp", "ground"]
}

expect car_branches().laying_order().is_empty()

fn peels_cleanly(sketch: Sketch, order: [Wire]) -> Bool {
  sketch.branches().all(branch => sketch.peels(branch, order))
}

test "on any board, each wire is laid once, and no ordinary ones cross" (sketch: Sketch) {
  order = sketch.board().laying_order()
  expect names(order).sorted() == List.filled_by(sketch.wires.size, n => "w{n}").sorted()
  expect peels_cleanly(sketch, order.filter(wire => wire.jumper is none))
}

test "on any board, jumpers follow the order that the others have without them" (sketch: Sketch) {
  board = sketch.board()
  var plain = Sketch { ..sketch, wires: [] }.board()
  for name, wire in board.wires {
    if wire.jumper is none { plain.add_wire(name, wire.route, wire.exit) }
  }

  jumpers = board.wires.values().filter(wire => wire.jumper is not none)
  expect board.laying_order() == plain.laying_order() + jumpers
}

test "swapping neighbors in the order makes a crossing" {
  var sketch = Sketch { forks: [0, 0, 1], wires: [] }
  for end in 0..4 {
    sketch.wires.push(WireSketch { end, reach: 3, exit: :right })
    sketch.wires.push(WireSketch { end, reach: 3, exit: :left })
  }

  var order = sketch.board().laying_order()
  expect peels_cleanly(sketch, order)
  at = each(0..7)
  order.swap(at, at + 1)
  expect not peels_cleanly(sketch, order)
}
