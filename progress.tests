// The lock and the mirror share the body, and only the lock starts in the trunk.
const three_wires: Map<Text, Wire> = Map.of(
  [
    Wire { name: "lock", route: ["trunk", "body", "door"], exit: :left },
    Wire { name: "mirror", route: ["body", "door"], exit: :right },
    Wire { name: "horn", route: ["trunk"], exit: :right },
  ],
  wire => (wire.name, wire),
)

fn nothing_laid() -> Progress { Progress.new(three_wires) }

test "a branch is due when its last wire is down" {
  var progress = nothing_laid()
  expect progress.lay("lock").is_empty() and progress.status("door") == :waiting
  expect progress.lay("mirror") == ["body", "door"] and progress.status("door") == :taped
  expect progress.lay("horn") == ["trunk"]
}

test "a wire that's reported twice counts once" {
  var progress = nothing_laid()
  expect progress.lay("horn").is_empty()
  expect progress.lay("horn").is_empty()
  expect progress.lay("lock") == ["trunk"]
  expect progress.lay("lock").is_empty()
}

test "a wire that isn't on the board is refused" {
  var progress = nothing_laid()
  expect progress.lay("aerial") fails :unknown_wire("aerial")
  expect progress.pull("aerial") fails :unknown_wire("aerial")
}

expect nothing_laid().status("roof") is none

test "a wire that's pulled before taping has to be laid again" {
  var progress = nothing_laid()
  _ = progress.lay("horn")
  progress.pull("horn")
  expect progress.lay("lock").is_empty() and progress.status("trunk") == :waiting
  expect progress.lay("horn") == ["trunk"]
}

test "a pull flags just the taped branches on that wire's route" {
  var progress = nothing_laid()
  _ = progress.lay("lock")
  _ = progress.lay("mirror")
  progress.pull("horn")
  expect progress.branches_with(:needs_retaping).is_empty()
  progress.pull("lock")
  expect progress.branches_with(:needs_retaping) == ["body", "door"]
  expect progress.branches_with(:waiting) == ["trunk"]
}

test "a flag stays until the wire is back and the branch is retaped" {
  var progress = nothing_laid()
  _ = progress.lay("lock")
  _ = progress.lay("mirror")
  progress.pull("mirror")
  expect progress.mark_retaped("door") fails :wire_missing("door", "mirror")
  expect progress.lay("mirror").is_empty() and progress.status("door") == :needs_retaping
  progress.mark_retaped("door")
  expect progress.branches_with(:needs_retaping) == ["body"]
  progress.pull("lock")
  expect progress.status("door") == :needs_retaping
}

test "retaping can't stand in for a branch's first taping" {
  var progress = nothing_laid()
  _ = progress.lay("lock")
  expect progress.mark_retaped("trunk") fails :wire_missing("trunk", "horn")
  expect progress.mark_retaped("roof") fails :no_bundle("roof")
}
