import layup { Assembly, Board, Job }
import ./helpers/boards { door, left_of, names, right_of }
import ./helpers/paper { Paper }
import ./helpers/places { place }
import ./helpers/sketches { Pick, Sketch }

fn idle_job(_branch: Str) -> Job {
  () => {}
}

test "a place gives the nearest wire on the left that's down, in each branch of the route" {
  layup.assemble(door(), idle_job, (edit assembly) => {
    for wire in ["heat", "power", "lock", "tilt", "pan"] { assembly.lay(wire) }
    expect place(assembly, "ajar") == ["latch: none", "panel: power", "mirror: none"]
    assembly.lay("ajar")
    expect place(assembly, "ajar") == ["latch: none", "panel: power", "mirror: none"]
    expect place(assembly, "power") == ["trunk: heat", "panel: tilt", "switch: tilt"]

    assembly.pull("tilt")
    assembly.pull("power")
    expect place(assembly, "power") == ["trunk: heat", "panel: pan", "switch: pan"]
    expect assembly.place("horn") fails :unknown_wire("horn")
  })
}

test "a place is found past any number of wires that are up" {
  var board = Board.new("trunk")
  board.add_branch("dash", parent: "trunk")
  for n in 0..200 { board.add_jumper("{n}", left_of("trunk"), right_of("dash")) }
  laid = each(0, 63, 64, 65, 128, 199)
  layup.assemble(board, idle_job, (edit assembly) => {
    assembly.lay("{laid}")
    for n in 0..200 {
      expect place(assembly, "{n}") == [if n < laid { "dash: {laid}" } else { "dash: none" }]
    }
  })
}

type Step = lay(Pick) | pull(Pick) | lay_all

// What's really in each branch, from left to right, for a worker who only follows the places.
type Rows = Map<Text, List<Text>>

fn take_out(edit rows: Rows, wire: Str) {
  for _, edit row in rows { row.retain(name => name != wire) }
}

fn put_in_place(edit assembly: Assembly, edit rows: Rows, wire: Str) {
  take_out(edit rows, wire)
  for place in assembly.place(wire) {
    edit row = rows[place.branch]
    at = if place.on_left is some(name) { (row.find(name) else never) + 1 } else { 0 }
    row.insert(at, wire)
  }

  assembly.lay(wire)
}

test "on any board, wires that are put in their places lie as in the layout" (
  sketch: Sketch,
  steps: List<Step>,
) {
  if sketch.wires.is_empty() { return }
  board = sketch.board()
  paper = Paper.new(sketch)
  layouts = Map.of(sketch.branches(), branch => (branch, paper.layout(branch)))
  var rows = Map.of(sketch.branches(), branch => (branch, List<Text>())), down = Set<Text>()
  layup.assemble(board, idle_job, (edit assembly) => {
    for step in steps {
      match step {
        :lay(n) => {
          put_in_place(edit assembly, edit rows, "w{n % sketch.wires.size}")
          down.add("w{n % sketch.wires.size}")
        }
        :pull(n) => {
          assembly.pull("w{n % sketch.wires.size}")
          take_out(edit rows, "w{n % sketch.wires.size}")
          down.swap_remove("w{n % sketch.wires.size}")
        }
        :lay_all => for wire in names(board.laying_order()) {
          put_in_place(edit assembly, edit rows, wire)
          down.add(wire)
        }
      }

      for branch, row in rows {
        expect row == layouts[branch].filter(wire => down.has(wire))
        expect sketch.peels(branch, row.map(wire => board.wires[wire]))
      }
    }

    for name, wire in board.wires {
      expect assembly.place(name).map(place => place.branch) == wire.route
    }
  })
}
