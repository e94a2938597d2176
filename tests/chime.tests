// One small board, followed from its laying order through to a restart. Its wires start beyond the
// trunk, so the trunk has none, and one of them has the same name as its branch.
import layup { Board }
import ./helpers/boards { left_of, names, right_of }
import ./helpers/places { place }
import ./helpers/station { FakeStation, Serials, Station, numbered_job, signal_station }

with Station = FakeStation {}

fn chime_board(forks: [Str] = ["dash", "door", "roof"], is_radio_first: Bool = false) -> Board {
  var board = Board.new("trunk")
  for fork in forks { board.add_branch(fork, parent: "trunk") }
  board.add_jumper("chime", right_of("door"), left_of("dash"))
  if is_radio_first { board.add_wire("radio", ["dash"], :left) }
  board.add_wire("door", ["door"], :right)
  if not is_radio_first { board.add_wire("radio", ["dash"], :left) }
  board
}

const door_flagged: Text =
  `{"bookmark":{"board":{"branches":["trunk","dash","door","roof"],"parents":[null,0,0,0],`
    + `"wires":[{"name":"chime","length":2,"last":"dash","exit":"left","jumper":`
    + `{"first":{"branch":"door","side":"right"},"second":{"branch":"dash","side":"left"},`
    + `"meeting":"trunk","inward_steps":1}},`
    + `{"name":"door","length":1,"last":"door","exit":"right"},`
    + `{"name":"radio","length":1,"last":"dash","exit":"left"}]},`
    + `"down":["chime"],"flagged":["door"]},"checksum":897003107}`

test "a jumper that's added first is laid last, and lies inside the wires at its exits" {
  board = chime_board()
  expect names(board.laying_order()) == ["radio", "door", "chime"]
  expect board.crossings("chime").is_empty()
  expect board.layouts().map((branch, wires) => "{branch}: {wires.join(" ")}")
    == ["trunk: ", "dash: radio chime", "door: chime door", "roof: "]
}

test "a branch where a jumper only turns has no status, and can't be retaped" {
  layup.assemble(chime_board(), signal_station, (edit assembly) => {
    expect assembly.branches_with(:waiting) == ["door", "dash"]
    expect assembly.status("trunk") is none
    var message = ""
    assembly.mark_retaped("trunk") catch e { message = "{e}" }
    expect message == "no wire runs through a branch named trunk"
  })
}

test "a report that's already true is accepted, and changes nothing" {
  layup.assemble(chime_board(), signal_station, (edit assembly) => {
    assembly.pull("radio")
    for _ in 0..2 { assembly.lay("chime") }
    expect Station.taped.is_empty() and assembly.branches_with(:waiting) == ["door", "dash"]

    assembly.lay("door")
    expect Station.taped == ["door"]
    assembly.mark_retaped("door")
    expect Station.taped == ["door"] and assembly.status("door") == :taped

    for _ in 0..2 { assembly.pull("door") }
    expect assembly.status("door") == :needs_retaping and assembly.status("dash") == :waiting
    expect assembly.bookmark() == door_flagged
  })
}

test "the work carries on from a bookmark's text, with its flag" {
  layup.carry_on(chime_board(), door_flagged, numbered_job, (edit assembly) => {
    expect Serials.reserve.calls.map(call => call.args.branch) == ["dash"]
    expect place(assembly, "door") == ["door: chime"]
    assembly.lay("door")
    expect Station.taped.is_empty()
    assembly.lay("radio")
    expect Station.taped == ["dash"]
    expect assembly.status("dash") == :taped and assembly.status("door") == :needs_retaping
  })
}

test "a board with the same laying order may still be another board" {
  board = each(chime_board(is_radio_first: true), chime_board(forks: ["dash", "door"]))
  expect board.laying_order() == chime_board().laying_order()
  expect layup.carry_on(board, door_flagged, signal_station, (edit _) => {}) fails :another_board
}
