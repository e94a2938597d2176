import layup { Assembly, Board, Status }
import ./helpers/boards { door, names }
import ./helpers/places { place }
import ./helpers/station { FakeStation, Serials, Station, numbered_job, signal_station }

with Station = FakeStation {}

const door_branches: List<Text> = ["trunk", "mirror", "panel", "switch", "latch"]

fn bookmark_after(board: Board, laid: [Str]) -> Text {
  layup.assemble(board, signal_station, (edit assembly) => {
    for wire in laid { assembly.lay(wire) }
    assembly.bookmark()
  })
}

// Returns the branches whose jobs this ran.
fn lay(edit assembly: Assembly, wire: Str) -> List<Text> {
  before = Station.taped.size
  assembly.lay(wire)
  copy Station.taped[before..]
}

test "a restart asks for just the jobs of the waiting branches, and runs none" {
  bookmark = bookmark_after(door(), ["heat", "power", "lock"])
  expect Station.taped == ["trunk"]
  layup.carry_on(door(), bookmark, numbered_job, (edit assembly) => {
    expect Serials.reserve.calls.map(call => call.args.branch) == door_branches[1..]
    expect assembly.branches_with(:taped) == ["trunk"]
    expect assembly.branches_with(:waiting) == ["mirror", "panel", "switch", "latch"]
  })

  expect Station.taped == ["trunk"]
}

test "the work goes on after a restart, and a second one finds it finished" {
  first = bookmark_after(door(), ["heat", "power", "lock"])
  second = layup.carry_on(door(), first, signal_station, (edit assembly) => {
    expect place(assembly, "ajar") == ["latch: none", "panel: power", "mirror: none"]
    expect lay(edit assembly, "heat").is_empty()
    expect lay(edit assembly, "tilt").is_empty()
    expect lay(edit assembly, "pan") == ["switch"]
    expect lay(edit assembly, "ajar") == ["latch", "panel", "mirror"]
    assembly.bookmark()
  })

  taped =
    layup.carry_on(door(), second, numbered_job, (edit assembly) => assembly.branches_with(:taped))
  expect taped == door_branches
  expect Serials.reserve never called
  expect Station.taped == ["trunk", "switch", "latch", "panel", "mirror"]
}

test "a restart before anything is laid leaves every job to run" {
  board = door()
  layup.carry_on(board, bookmark_after(door(), []), signal_station, (edit assembly) => {
    expect assembly.branches_with(:waiting) == door_branches
    for wire in names(board.laying_order()) { assembly.lay(wire) }
  })

  expect Station.taped == ["trunk", "switch", "latch", "panel", "mirror"]
}

test "a wire that was pulled is up after a restart" {
  bookmark = layup.assemble(door(), signal_station, (edit assembly) => {
    assembly.lay("heat")
    assembly.lay("tilt")
    assembly.pull("heat")
    assembly.bookmark()
  })

  layup.carry_on(door(), bookmark, signal_station, (edit assembly) => {
    expect assembly.branches_with(:waiting) == door_branches
    expect place(assembly, "power") == ["trunk: none", "panel: tilt", "switch: tilt"]
  })
}

test "a flag outlasts a restart, whether or not its wire is back, and its job doesn't run again" {
  is_back = each(false, true)
  bookmark = layup.assemble(door(), signal_station, (edit assembly) => {
    for wire in ["heat", "power", "lock"] { assembly.lay(wire) }
    assembly.pull("heat")
    if is_back { assembly.lay("heat") }
    assembly.bookmark()
  })

  layup.carry_on(door(), bookmark, numbered_job, (edit assembly) => {
    expect assembly.branches_with(:needs_retaping) == ["trunk"]
    if not is_back {
      expect assembly.mark_retaped("trunk") fails :wire_missing("trunk", "heat")
    }

    assembly.lay("heat")
    expect assembly.status("trunk") == :needs_retaping
    assembly.mark_retaped("trunk")
    expect assembly.status("trunk") == :taped
  })

  expect Serials.reserve(branch: "trunk") never called
  expect Station.taped == ["trunk"]
}

fn door_with_earth() -> Board {
  var board = door()
  board.add_wire("earth", ["switch"], :right)
  board
}

test "a bookmark from another board is refused, with no job asked for and no work started" {
  bookmark = bookmark_after(door(), ["heat", "power", "lock"])
  board = each(door(heat_exit: :left), door(panel_forks: ["latch", "switch"]), door_with_earth())
  var has_started = false
  expect layup.carry_on(
    board,
    bookmark,
    numbered_job,
    (edit _) => has_started = true,
  ) fails :another_board
  expect not has_started
  expect Serials.reserve never called
}

test "text that isn't a whole bookmark is refused, with no job asked for and no work started" {
  bookmark = bookmark_after(door(), ["heat", "power", "lock"])
  text = bookmark[..each(0, bookmark.size / 2)]
  var has_started = false
  expect layup.carry_on(
    door(),
    text,
    numbered_job,
    (edit _) => has_started = true,
  ) fails :not_a_bookmark
  expect not has_started
  expect Serials.reserve never called
}

test "a failure of the work passes through carry_on" {
  bookmark = bookmark_after(door(), [])
  expect layup.carry_on(door(), bookmark, signal_station, (edit assembly) => {
    assembly.lay("aerial")
  }) fails :unknown_wire("aerial")
}

fn lone_trunk(trunk: Str, wires: [Str]) -> Board {
  var board = Board.new(trunk)
  for wire in wires { board.add_wire(wire, [trunk], :left) }
  board
}

test "a board with no wires has nothing to lay or tape, before or after a restart" {
  board = Board.new("trunk")
  expect board.laying_order().is_empty()
  expect board.layouts().keys() == ["trunk"] and board.layouts()["trunk"].is_empty()
  bookmark = layup.assemble(board, numbered_job, (edit assembly) => {
    for status in Status.all { expect assembly.branches_with(status).is_empty() }
    assembly.bookmark()
  })

  layup.carry_on(board, bookmark, numbered_job, (edit _) => {})
  expect Serials.reserve never called
}

test "names with commas, quotes and line breaks keep their own wires" {
  wires: List<Str> = ["a", "a, b", "\"a\"", "a\nb"]
  bookmark = bookmark_after(lone_trunk("trunk", wires), [wires[1], wires[3]])
  layup.carry_on(lone_trunk("trunk", wires), bookmark, signal_station, (edit assembly) => {
    expect place(assembly, wires[2]) == ["trunk: a, b"]
    expect place(assembly, wires[1]) == ["trunk: none"]
    expect lay(edit assembly, wires[0]).is_empty()
    expect lay(edit assembly, wires[2]) == ["trunk"]
  })
}

test "a bookmark works whatever the names are" (name: Text) {
  odd = name + each("", "\\", "\u{0}", "\r\n", "\u{feff}", "\u{2028}", "🔌")
  board = lone_trunk(odd, [odd, odd + " "])
  layup.carry_on(board, bookmark_after(board, [odd]), signal_station, (edit assembly) => {
    expect assembly.place(odd + " ")[0].on_left == odd
    expect lay(edit assembly, odd + " ") == [odd]
  })
}

test "a bookmark knows nothing of later reports, so an old one runs a job again" {
  bookmark = layup.assemble(door(), signal_station, (edit assembly) => {
    assembly.lay("heat")
    assembly.lay("power")
    early = assembly.bookmark()
    expect lay(edit assembly, "lock") == ["trunk"]
    early
  })

  layup.carry_on(door(), bookmark, signal_station, (edit assembly) => {
    expect lay(edit assembly, "lock") == ["trunk"]
  })
}
