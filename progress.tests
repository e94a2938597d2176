// The lock and the mirror share the body, and only the lock starts in the trunk.
fn door_harness() -> Progress {
  wires = [
    Wire { name: "lock", route: ["trunk", "body", "door"], exit: :left },
    Wire { name: "mirror", route: ["body", "door"], exit: :right },
    Wire { name: "horn", route: ["trunk"], exit: :right },
  ]
  Progress.new(Map.of(wires, wire => (wire.name, wire)))
}

test "a branch is due when its last wire is down" {
  var progress = door_harness()
  expect progress.lay("lock").is_empty() and progress.status("door") == :waiting
  expect progress.lay("mirror") == ["body", "door"] and progress.status("door") == :taped
  expect progress.lay("horn") == ["trunk"]
}

test "a wire that's reported twice counts once" {
  var progress = door_harness()
  expect progress.lay("horn").is_empty()
  expect progress.lay("horn").is_empty()
  expect progress.lay("lock") == ["trunk"]
  expect progress.lay("lock").is_empty()
}

test "a wire that isn't on the board is refused" {
  var progress = door_harness()
  expect progress.lay("aerial") fails :unknown_wire("aerial")
}

expect door_harness().status("roof") is none
