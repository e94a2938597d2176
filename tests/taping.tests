import layup { Assembly, Board, Job }
import tasks { Within }
import ./helpers/boards { car, door, door_with_speaker }
import ./helpers/station { FakeStation, Serials, Station, numbered_job, signal_station }

with Station = FakeStation {}

test "each job runs as its branch's last wire goes down" {
  layup.assemble(car(), signal_station, (edit assembly) => {
    expect Station.taped.is_empty()
    assembly.lay("radio")
    expect Station.taped == ["dash"]
    assembly.lay("mirror")
    expect Station.taped == ["dash"]
    assembly.lay("lock")
    expect Station.taped == ["dash", "trunk", "body", "door"]
  })
}

test "a wire that's pulled and laid again leaves a flag, and runs no job again" {
  layup.assemble(car(), signal_station, (edit assembly) => {
    assembly.lay("radio")
    assembly.pull("radio")
    assembly.lay("radio")
    expect assembly.branches_with(:needs_retaping) == ["dash"]
    assembly.mark_retaped("dash")
    expect assembly.status("dash") == :taped
  })

  expect Station.taped == ["dash"]
}

test "a branch with no wires is never asked for a job" {
  status = layup.assemble(
    car(),
    branch => {
      expect branch != "roof"
      signal_station(branch)
    },
    (edit assembly) => assembly.status("roof"),
  )
  expect status is none
}

test "each job is asked for once, before the work begins" {
  layup.assemble(car(), numbered_job, (edit assembly) => {
    expect Serials.reserve.calls.size == 4
    for wire in ["radio", "lock", "mirror"] { assembly.lay(wire) }
  })

  expect Serials.reserve.calls.map(call => call.args.branch) == ["trunk", "dash", "body", "door"]
}

test "names that look alike each keep their own wire and job" {
  names: List<Text> = ["door", "Door", "DOOR", "door ", " door", "door 1", "door 01", "döör", ""]
  var board = Board.new("trunk")
  for name in names {
    board.add_branch(name, parent: "trunk")
    board.add_wire(name, [name], :left)  // Each wire has the same name as its branch.
  }

  expect board.laying_order().map(wire => wire.name) == names
  layup.assemble(board, signal_station, (edit assembly) => {
    for done, name in names {
      assembly.lay(name)
      expect Station.taped == names[..done + 1]
    }
  })
}

test "each harness on a board has jobs of its own" {
  board = car()
  for _ in 0..2 {
    layup.assemble(board, signal_station, (edit assembly) => assembly.lay("radio"))
  }

  expect Station.taped == ["dash", "dash"]
}

test "a refused report ends the work unless it's caught" {
  expect layup.assemble(
    car(),
    signal_station,
    (edit assembly) => assembly.lay("aerial"),
  ) fails :unknown_wire("aerial")
}

test "work that fails partway repeats no job, and runs none that's still waiting" {
  expect layup.assemble(car(), signal_station, (edit assembly) => {
    assembly.lay("radio")
    assembly.lay("aerial")
  }) fails :unknown_wire("aerial")

  expect Station.taped == ["dash"]
}

fn signal_slowly(branch: Str) -> Job {
  () => {
    _ = tasks.sleep(1m)
    Station.tape(branch)
  }
}

test "a job that waits has finished by the time lay returns" {
  layup.assemble(car(), signal_slowly, (edit assembly) => {
    assembly.lay("radio")
    expect Station.taped == ["dash"]
  })
}

test "jobs that are due still run if lay's time runs out among them" {
  layup.assemble(car(), signal_slowly, (edit assembly) => {
    assembly.lay("radio")
    assembly.lay("mirror")
    expect tasks.within(90s, () => assembly.lay("lock")) is :cut_short(_)
    expect Station.taped == ["dash", "trunk", "body", "door"]
  })
}

// Like a real printer's, this job's work is lost if its wait is interrupted.
fn print_label(branch: Str, print_time: Duration = 1s) -> Job {
  () => {
    if tasks.sleep(print_time) is :woke { Station.tape(branch) }
  }
}

test "a time limit that passes among the jobs costs no label" {
  layup.assemble(car(), print_label, (edit assembly) => {
    assembly.lay("radio")
    assembly.lay("mirror")
    tasks.limit_waits(1500ms, () => assembly.lay("lock"))
    expect Station.taped == ["dash", "trunk", "body", "door"]
  })
}

type Interruption = time_limit | cancel

fn lay_until(edit assembly: Assembly, wire: Str, how: Interruption, delay: Duration) -> Within<()> {
  match how {
    :time_limit => tasks.within(delay, () => assembly.lay(wire))
    :cancel => tasks.cancel_when(
      () => tasks.within(1h, () => assembly.lay(wire)),
      () => { _ = tasks.sleep(delay) },
    )
  }
}

test "whenever lay is interrupted, its jobs get 5 s more, and the caller is told" {
  how = each(Interruption.all)
  delay = 1s * each(0..14)
  print_time = 1s * each(0..5) + 10ms  // The 10 ms rules out ties.
  due: List<Text> = ["trunk", "body", "door"]
  layup.assemble(
    car(),
    branch => print_label(branch, print_time),
    (edit assembly) => {
      assembly.lay("radio")
      assembly.lay("mirror")
      outcome = lay_until(edit assembly, "lock", how, delay)

      in_time = due.first_items((delay + 5s).ms() / print_time.ms())
      expect Station.taped[1..] == in_time
      expect (outcome is :cut_short(_)) == (delay < print_time * due.size)
    },
  )
}

test "harnesses that are built at the same time on one board don't affect each other" {
  board = car()
  wires: List<Text> = ["radio", "radio", "lock"]
  taped = simulate(only: [], () => tasks.map(wires, wire => {
    layup.assemble(board, signal_slowly, (edit assembly) => {
      assembly.lay("mirror")
      assembly.lay(wire)
      assembly.branches_with(:taped).join(" ")
    })
  }))

  expect taped == ["dash", "dash", "body door"]
  expect Station.taped.sorted() == ["body", "dash", "dash", "door"]
}

test "a branch waits for its jumpers, but not for those that only meet at its end" {
  board = door()
  layup.assemble(board, signal_station, (edit assembly) => {
    due = board.laying_order().map(wire => {
      before = Station.taped.size
      assembly.lay(wire.name)
      Station.taped[before..].join(" ")
    })

    expect due == ["", "", "trunk", "", "switch", "latch panel mirror"]
  })
}

test "pulling a jumper flags its whole route, and laying it again runs no job" {
  board = door()
  layup.assemble(board, signal_station, (edit assembly) => {
    for wire in board.laying_order() { assembly.lay(wire.name) }
    assembly.pull("tilt")
    expect assembly.branches_with(:needs_retaping) == ["mirror", "panel", "switch"]
    expect assembly.branches_with(:taped) == ["trunk", "latch"]
    expect assembly.mark_retaped("panel") fails :wire_missing("panel", "tilt")
    assembly.pull("power")
    assembly.lay("tilt")
    assembly.lay("power")
  })

  expect Station.taped == ["trunk", "switch", "latch", "panel", "mirror"]
}

test "a jumper may be laid first, and completes a branch that has no other wire" {
  layup.assemble(door_with_speaker(), signal_station, (edit assembly) => assembly.lay("tone"))
  expect Station.taped == ["speaker"]
}
