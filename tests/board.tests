import layup { Wire }
import ./helpers/boards { car_branches }

test "a route can start and end in any branch" {
  var board = car_branches()
  board.add_wire("lock", ["trunk", "body", "door"], :left)
  board.add_wire("splice", ["body"], :right)
  expect board.wires.keys() == ["lock", "splice"]
  expect board.wires["splice"] == Wire { name: "splice", route: ["body"], exit: :right }
}

test "a branch needs a new name and a parent that's on the board" {
  var board = car_branches()
  expect board.add_branch("trunk", parent: "roof") fails :repeated_branch("trunk")
  expect board.add_branch("boot", parent: "tail") fails :unknown_parent("boot", "tail")
  expect board.add_branch("boot", parent: "boot") fails :unknown_parent("boot", "boot")
}

test "a wire needs a new name" {
  var board = car_branches()
  board.add_wire("horn", ["trunk"], :left)
  expect board.add_wire("horn", ["dash"], :right) fails :repeated_wire("horn")
  expect board.wires["horn"].exit == :left
}

test "a route has to go outward through branches that join" {
  var board = car_branches()
  expect board.add_wire("w", [], :left) fails :empty_route("w")
  expect board.add_wire("w", ["trunk", "boot"], :left) fails :unknown_branch("w", "boot")
  expect board.add_wire("w", ["trunk", "door"], :left) fails :broken_route("w", "trunk", "door")
  expect board.add_wire("w", ["door", "body"], :left) fails :broken_route("w", "door", "body")
  expect board.add_wire("w", ["door", "roof"], :left) fails :broken_route("w", "door", "roof")
  expect board.add_wire("w", ["dash", "dash"], :left) fails :broken_route("w", "dash", "dash")
  expect board.wires.is_empty()
}

test "a refusal names the wire and the place" {
  var board = car_branches(), message = ""
  board.add_wire("lock", ["trunk", "door"], :left) catch e { message = "{e}" }
  expect message == "wire lock goes from trunk to door, which isn't its fork"
}
