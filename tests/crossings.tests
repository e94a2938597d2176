import layup { Board }
import ./helpers/boards { door, door_with_lamp, door_with_speaker, left_of, names, right_of }
import ./helpers/paper { Paper }
import ./helpers/sketches { Sketch }

fn crossings(board: Board, wire: Str) -> Text { names(board.crossings(wire)).join(" ") }

test "only one of the door's jumpers crosses anything" {
  board = door()
  expect crossings(board, "ajar") == "heat power"
  for wire in ["heat", "power"] { expect crossings(board, wire) == "ajar" }
  for wire in ["lock", "tilt", "pan"] { expect board.crossings(wire).is_empty() }
  expect board.crossings("horn") fails :unknown_wire("horn")
}

test "a jumper crosses other jumpers, but no wire that starts beyond its meeting branch" {
  expect crossings(door_with_lamp(), "lamp") == "power tilt pan ajar"
  expect door_with_lamp().crossings("earth").is_empty()
}

expect crossings(door_with_speaker(), "tone") == "lock ajar"

test "on any board, the crossings are those on paper, in laying order" (sketch: Sketch) {
  board = sketch.board()
  paper = Paper.new(sketch)
  order = board.laying_order()
  for wire in order {
    expect board.crossings(wire.name) == order.filter(other => paper.cross(wire, other))
  }
}

// A pair that swapped sides between two branches would cross without the engineer being told.
test "on any board, two jumpers that twist are listed as crossing" (sketch: Sketch) {
  board = sketch.board()
  layouts = Map.of(sketch.branches(), branch => (branch, names(board.layout(branch))))
  jumpers = board.laying_order().filter(wire => wire.jumper is not none)
  for at, wire in jumpers {
    inward_steps = (try wire.jumper).inward_steps
    crossed = names(board.crossings(wire.name))
    for other in jumpers[..at] {
      // Which side the other is on, to someone who follows this jumper from its first end.
      var sides = Set<Bool>()
      for step, branch in wire.route {
        beside = layouts[branch].find(other.name) else continue
        sides.add((beside < try layouts[branch].find(wire.name)) == (step < inward_steps))
      }

      expect sides.size < 2 or crossed.has(other.name)
    }
  }
}

test "the README's jumper lies and crosses as it shows" {
  var board = Board.new("trunk")
  board.add_branch("dash", parent: "trunk")
  board.add_branch("door", parent: "trunk")
  board.add_wire("lock", ["trunk", "door"], :right)
  board.add_wire("radio", ["trunk", "dash"], :left)
  board.add_wire("mirror", ["trunk", "door"], :left)
  board.add_jumper("chime", right_of("door"), left_of("dash"))
  expect board.wires["chime"].route == ["door", "dash"]
  expect names(board.layout("door")) == ["mirror", "chime", "lock"]
  expect crossings(board, "chime") == "mirror"
}
