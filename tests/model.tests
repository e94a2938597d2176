import layup { Assembly, Place, Status, Wire }
import ./helpers/sketches { Pick, Sketch }
import ./helpers/station { FakeStation, Serials, Station, numbered_job, signal_station }

with Station = FakeStation {}

// A pick that's past the last wire or branch names one that isn't on the board.
type Step = lay(Pick) | pull(Pick) | retape(Pick) | lay_all

// The spec's rules, worked out afresh from the wires each time.
data Model {
  wires: List<Wire>,
  down: Set<Text> = Set(),
  jobs_run: List<Text> = [],
  flagged: Set<Text> = Set(),
}

fn Model.bundle(self, branch: Str) -> List<Wire> { @wires.filter(wire => wire.route.has(branch)) }

fn Model.is_all_down(self, branch: Str) -> Bool {
  not @bundle(branch).is_empty() and @bundle(branch).all(wire => @down.has(wire.name))
}

fn Model.status(self, branch: Str) -> Status? {
  if @bundle(branch).is_empty() { return none }
  if @flagged.has(branch) { return :needs_retaping }
  if @jobs_run.has(branch) { :taped } else { :waiting }
}

fn Model.branches_with(self, status: Status) -> List<Text> {
  reached = Set.of(@wires.flat_map(wire => copy wire.route)).keys()
  reached.filter(branch => @status(branch) == status)
}

fn lay_in_both(edit assembly: Assembly, edit model: Model, name: Str) {
  wire = model.wires.first_where(each => each.name == name) else {
    expect assembly.lay(name) fails :unknown_wire(_)
    return
  }

  assembly.lay(name)
  model.down.add(name)
  for branch in wire.route {
    if model.is_all_down(branch) { model.jobs_run.push_unique(branch) }
  }
}

fn pull_in_both(edit assembly: Assembly, edit model: Model, name: Str) {
  wire = model.wires.first_where(each => each.name == name) else {
    expect assembly.pull(name) fails :unknown_wire(_)
    return
  }

  assembly.pull(name)
  model.down.swap_remove(name)
  model.flagged.extend(wire.route.filter(branch => model.jobs_run.has(branch)))
}

fn retape_in_both(edit assembly: Assembly, edit model: Model, branch: Str) {
  if model.is_all_down(branch) {
    assembly.mark_retaped(branch)
    model.flagged.swap_remove(branch)
  } else if model.bundle(branch).is_empty() {
    expect assembly.mark_retaped(branch) fails :no_bundle(_)
  } else {
    expect assembly.mark_retaped(branch) fails :wire_missing(_, _)
  }
}

fn follow_steps(edit assembly: Assembly, edit model: Model, sketch: Sketch, steps: [Step]) {
  for step in steps {
    match step {
      :lay(n) => lay_in_both(edit assembly, edit model, "w{n % (sketch.wires.size + 1)}")
      :pull(n) => pull_in_both(edit assembly, edit model, "w{n % (sketch.wires.size + 1)}")
      :retape(n) => retape_in_both(edit assembly, edit model, "b{n % (sketch.branches().size + 1)}")
      :lay_all => for wire in sketch.board().laying_order() {
        lay_in_both(edit assembly, edit model, wire.name)
      }
    }

    expect_as_modeled(assembly, model, sketch)
  }
}

fn expect_as_modeled(assembly: Assembly, model: Model, sketch: Sketch) {
  expect Station.taped == model.jobs_run
  for branch in sketch.branches() { expect assembly.status(branch) == model.status(branch) }
  for status in Status.all {
    expect assembly.branches_with(status) == model.branches_with(status)
  }
}

test "any reports on any board run the jobs that the model does" (
  sketch: Sketch,
  steps: List<Step>,
) {
  board = sketch.board()
  var model = Model { wires: board.wires.values() }
  layup.assemble(board, signal_station, (edit assembly) => {
    follow_steps(edit assembly, edit model, sketch, steps)
  })
}

fn all_places(assembly: Assembly, model: Model) -> List<List<Place>> {
  model.wires.map(wire => assembly.place(wire.name))
}

// The model is never restarted.
test "restarts between any reports change no job, status or place" (
  sketch: Sketch,
  shifts: [List<Step>; 3],
) {
  var model = Model { wires: sketch.board().wires.values() }
  var saved = layup.assemble(sketch.board(), signal_station, (edit assembly) => {
    (assembly.bookmark(), all_places(assembly, model))
  })

  for steps in shifts {
    (bookmark, places) = saved
    asked_before = Serials.reserve.calls.size
    saved = layup.carry_on(sketch.board(), bookmark, numbered_job, (edit assembly) => {
      asked = Serials.reserve.calls[asked_before..].map(call => call.args.branch)
      expect asked == model.branches_with(:waiting)
      expect all_places(assembly, model) == places
      expect_as_modeled(assembly, model, sketch)

      follow_steps(edit assembly, edit model, sketch, steps)
      (assembly.bookmark(), all_places(assembly, model))
    })
  }
}
