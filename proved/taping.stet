// Rules about jobs and flags over a whole run of reports.

part of proved

// Running a job calls it exactly once.
pub fn calls_job_once() -> Int {
  claim result == 1

  var calls = 0
  call_once(() => calls += 1)
  calls
}

// Following the laying order from start to finish is never refused, and runs the job of each branch
// with wires exactly once.
pub fn order_tapes_every_branch(formboard: Board, watched: Str) {
  claim succeeds
  claim if succeeds {
    Assembly.run_job(branch: watched).calls.size
      == if has_wires(formboard.wires, watched) { 1 } else { 0 }
  }

  layup.assemble(formboard, idle_job, (edit assembly) => lay_all(edit assembly, formboard, watched))
}

fn lay_all(edit assembly: Assembly, formboard: Board, watched: Str) {
  proved require assembly.is_fresh(formboard)
  claim succeeds
  claim if succeeds {
    Assembly.run_job(branch: watched).calls.size
      == if has_wires(formboard.wires, watched) { 1 } else { 0 }
  }

  spec at_first = assembly.runs_so_far(watched)
  order = formboard.laying_order()
  for done, wire in order {
    invariant every laid in order[..done] { assembly.progress.down.has(laid.name) }
    invariant Assembly.run_job(branch: watched).calls.size
      == assembly.runs_so_far(watched) - at_first

    assembly.lay(wire.name)
  }

  prove every name, _ in formboard.wires { assembly.progress.down.has(name) }
}

// Whatever is reported, and in whatever order, a branch's job runs once if the branch stops
// waiting, and otherwise not at all.
pub fn job_runs_once(edit assembly: Assembly, reports: [Report], watched: Str) {
  require assembly.status(watched) == :waiting
  claim Assembly.run_job(branch: watched).calls.size == assembly.runs_so_far(watched)

  for report in reports {
    invariant Assembly.run_job(branch: watched).calls.size == assembly.runs_so_far(watched)

    apply(edit assembly, report)
  }
}

// Nothing clears a flag but a report that this very branch was retaped.
pub fn flag_stays(edit assembly: Assembly, reports: [Report], watched: Str) {
  require assembly.status(watched) == :needs_retaping
  require every report in reports { not (report is :retaped(branch) and branch == watched) }
  claim assembly.status(watched) == :needs_retaping

  for report in reports { apply(edit assembly, report) }
}

// A report that's refused is skipped, so that the rules cover what comes after one.
fn apply(edit assembly: Assembly, report: Report) {
  claim every branch: Text {
    if (old assembly).status(branch) == :needs_retaping {
      assembly.status(branch) == :needs_retaping or (report is :retaped(name) and name == branch)
    }
  }

  match report {
    :laid(wire) => assembly.lay(wire) catch _ {}
    :pulled(wire) => assembly.pull(wire) catch _ {}
    :retaped(branch) => assembly.mark_retaped(branch) catch _ {}
  }
}
