// The rule about where wires end up, for a worker who follows the places.

part of proved

// Returns what's in a branch, from left to right, after any reports by a worker who puts each wire
// in the place that's given. It's the branch's layout without the wires that are up, and a layout
// is proved to have no crossing between any two of its wires.
pub fn places_make_layout(
  edit assembly: Assembly,
  formboard: Board,
  reports: [Report],
  watched: Str,
) -> List<Text> {
  proved require assembly.is_fresh(formboard) and formboard.tree.has(watched)
  claim result == formboard.layout(watched)
    .map(wire => wire.name)
    .filter(name => assembly.progress.down.has(name))

  var row = List<Text>()
  for report in reports {
    invariant formboard.is_layout(watched, row, name => assembly.progress.down.has(name))

    match report {
      :laid(wire) => {
        places = assembly.place(wire) catch _ { continue }
        spec before = assembly.progress.down
        assembly.lay(wire) catch _ { never }
        if places.first_where(place => place.branch == watched) is some(place) {
          put_in_place(edit row, wire, place, formboard, proof_only(before))
        }
      }
      :pulled(wire) => {
        assembly.pull(wire) catch _ { continue }
        row.retain(name => name != wire)
      }
      :retaped(branch) => assembly.mark_retaped(branch) catch _ {}
    }
  }

  proof board.only_one_layout(formboard, watched, row, name => assembly.progress.down.has(name))
  row
}

// Puts a wire in a row as a worker would, going by nothing but its place.
fn put_in_place(
  edit row: List<Text>,
  wire: Str,
  place: Place,
  formboard: Board,
  down: ProofOnly<Set<Text>>,
) {
  proved require formboard.is_layout(place.branch, row, name => down.has(name))
  proved require formboard.wires.has(wire) and is_place(place, wire, formboard, down)
  claim every name: Text { row.has(name) == (name == wire or (old row).has(name)) }
  claim formboard.is_in_order(place.branch, row)

  row.retain(name => name != wire)
  at = if place.on_left is some(nearest) { (row.find(nearest) else never) + 1 } else { 0 }
  prove every name in row {
    formboard.lies_left(place.branch, name, wire) or formboard.lies_left(place.branch, wire, name)
  } by {
    board.no_wires_tie(formboard, place.branch, name, wire)
  }

  prove every left in 0..at { formboard.lies_left(place.branch, row[left], wire) }
  prove every right in at..row.size { formboard.lies_left(place.branch, wire, row[right]) }
  row.insert(at, wire)
}
