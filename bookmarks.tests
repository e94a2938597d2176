import ./board { End }

// The board that the sample below was taken on.
fn sample_board() -> Board {
  var formboard = Board.new("trunk")
  formboard.add_branch("dash", parent: "trunk")
  formboard.add_branch("roof", parent: "trunk")
  formboard.add_wire("radio", ["trunk", "dash"], :left)
  formboard.add_wire("horn", ["trunk"], :right)
  formboard.add_jumper(
    "clock",
    End { branch: "trunk", side: :left },
    End { branch: "dash", side: :right },
  )
  formboard
}

// Later versions have to go on reading this, since a station may be updated between shifts.
const sample: Text =
  `{"bookmark":{"board":{"branches":["trunk","dash","roof"],"parents":[null,0,0],`
    + `"wires":[{"name":"radio","length":2,"last":"dash","exit":"left"},`
    + `{"name":"horn","length":1,"last":"trunk","exit":"right"},`
    + `{"name":"clock","length":1,"last":"dash","exit":"right","jumper":`
    + `{"first":{"branch":"trunk","side":"left"},"second":{"branch":"dash","side":"right"},`
    + `"meeting":"trunk","inward_steps":0}}]},`
    + `"down":["radio","horn"],"flagged":["dash"]},"checksum":2157924244}`

test "a bookmark is written as it always was" {
  formboard = sample_board()
  var work = Progress.new(formboard.wires)
  for wire in ["radio", "horn", "clock"] { _ = work.lay(wire) }
  work.pull("clock")
  expect write(formboard, work) == sample
}

test "a bookmark reads back, even after an editor has saved it" {
  formboard = sample_board()
  text = each(sample, "{sample}\n", "\u{feff}{sample}\r\n", json.pretty(sample))
  work = restore(formboard, text)
  expect work.down.keys() == ["radio", "horn"]
  expect work.status("trunk") == :taped and work.status("dash") == :needs_retaping
  expect work.status("roof") is none
}

test "other text isn't a bookmark" {
  text: Text = each("", "\n", "null", "[]", `{}`, `{"bookmark":{}}`, sample + sample, sample + "x")
  expect restore(sample_board(), text) fails :not_a_bookmark
}

test "a bookmark that has lost any stretch of its text is refused, on any board" {
  formboard = each(sample_board(), Board.new("stem"))
  from = each(0..sample.size)
  for to in from + 1..=sample.size {
    expect restore(formboard, sample[..from] + sample[to..]) fails :not_a_bookmark
  }
}

test "a bookmark with one character changed is refused, and not taken for another board's" {
  at = each(0..sample.size)
  text = sample[..at] + (if sample[at] == '1' { "2" } else { "1" }) + sample[at + 1..]
  expect restore(sample_board(), text) fails :not_a_bookmark
}

test "text that names a wire or a bundle that its own board lacks isn't a bookmark" {
  empty = Bookmark { board: sample_board().plan(), down: [], flagged: [] }
  bookmark = each(
    Bookmark { ..empty, down: ["aerial"] },
    Bookmark { ..empty, flagged: ["boot"] },
    Bookmark { ..empty, flagged: ["roof"] },
  )

  text = json.encode(Saved { bookmark, checksum: checksum_of(bookmark) })
  expect restore(sample_board(), text) fails :not_a_bookmark
}
