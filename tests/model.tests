import layup { Assembly, Status, Wire }
import ./boards { Pick, Sketch }
import ./station { FakeStation, Station, signal_station }

with Station = FakeStation {}

// A pick that's past the last wire or branch names one that isn't on the board.
type Step = lay(Pick) | pull(Pick) | retape(Pick) | lay_all

// The spec's rules, worked out afresh from the wires each time.
data Model {
  wires: List<Wire>,
  down: Set<Text> = Set(),
  jobs_run: List<Text> = [],
  flagged: Set<Text> = Set(),
}

fn Model.bundle(self, branch: Str) -> List<Wire> { @wires.filter(wire => wire.route.has(branch)) }

fn Model.is_all_down(self, branch: Str) -> Bool {
  not @bundle(branch).is_empty() and @bundle(branch).all(wire => @down.has(wire.name))
}

fn Model.status(self, branch: Str) -> Status? {
  if @bundle(branch).is_empty() { return none }
  if @flagged.has(branch) { return :needs_retaping }
  if @jobs_run.has(branch) { :taped } else { :waiting }
}

fn lay_in_both(edit assembly: Assembly, edit model: Model, name: Str) {
  wire = model.wires.first_where(each => each.name == name) else {
    expect assembly.lay(name) fails :unknown_wire(_)
    return
  }

  assembly.lay(name)
  model.down.add(name)
  for branch in wire.route {
    if model.is_all_down(branch) { model.jobs_run.push_unique(branch) }
  }
}

fn pull_in_both(edit assembly: Assembly, edit model: Model, name: Str) {
  wire = model.wires.first_where(each => each.name == name) else {
    expect assembly.pull(name) fails :unknown_wire(_)
    return
  }

  assembly.pull(name)
  model.down.swap_remove(name)
  model.flagged.extend(wire.route.filter(branch => model.jobs_run.has(branch)))
}

fn retape_in_both(edit assembly: Assembly, edit model: Model, branch: Str) {
  if model.is_all_down(branch) {
    assembly.mark_retaped(branch)
    model.flagged.swap_remove(branch)
  } else if model.bundle(branch).is_empty() {
    expect assembly.mark_retaped(branch) fails :no_bundle(_)
  } else {
    expect assembly.mark_retaped(branch) fails :wire_missing(_, _)
  }
}

test "any reports on any board run the jobs that the model does" (
  sketch: Sketch,
  steps: List<Step>,
) {
  board = sketch.board()
  branches = sketch.branches()
  var model = Model { wires: board.wires.values() }
  reached = Set.of(model.wires.flat_map(wire => copy wire.route)).keys()
  layup.assemble(board, signal_station, (edit assembly) => {
    for step in steps {
      match step {
        :lay(n) => lay_in_both(edit assembly, edit model, "w{n % (sketch.wires.size + 1)}")
        :pull(n) => pull_in_both(edit assembly, edit model, "w{n % (sketch.wires.size + 1)}")
        :retape(n) => retape_in_both(edit assembly, edit model, "b{n % (branches.size + 1)}")
        :lay_all => for wire in board.laying_order() {
          lay_in_both(edit assembly, edit model, wire.name)
        }
      }

      expect Station.taped == model.jobs_run
      statuses = Map.of(branches, branch => (branch, model.status(branch)))
      for branch, status in statuses { expect assembly.status(branch) == status }
      for status in Status.all {
        expect assembly.branches_with(status) == reached.filter(name => statuses[name] == status)
      }
    }
  })
}
