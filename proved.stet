// Rules that span several calls. This file is only here for its proofs.

must be proved

import ./jobs { call_once }
import ./layup { Assembly, Board, Job }
import ./progress { Progress }

pub type Report = laid(Text) | pulled(Text) | retaped(Text)

// Stands for any failure of a caller's work.
pub data Abandoned {}

// Stands for whatever a caller does when it's asked for a job, such as numbering a label.
pub port Serials {
  reserve(branch: Text)
}

// `assemble` calls work once, with a fresh assembly, and runs no job itself.
pub fn starts_fresh(formboard: Board) {
  claim expect_fresh.calls.size == 1
  claim Assembly.run_job never called

  // Any job may wait forever, so this also rules out one that's called without run_job.
  claim terminates

  layup.assemble(formboard, idle_job, (edit assembly) => expect_fresh(assembly, formboard))
}

// If work fails, `assemble` fails too. It doesn't start again, which would repeat the jobs.
pub fn failure_ends_assembly(formboard: Board) fails Abandoned {
  claim fails
  claim abandon.calls.size == 1
  claim Assembly.run_job never called

  layup.assemble(formboard, idle_job, (edit _) => abandon())
}

// `assemble` asks for the job of each branch with wires exactly once, and for no other job.
pub fn asks_for_each_job_once(formboard: Board) {
  claim every branch: Text {
    Serials.reserve.calls.map(call => call.args.branch).count_of(branch)
      == if has_wires(formboard, branch) { 1 } else { 0 }
  }

  layup.assemble(formboard, numbered_job, (edit _) => {})
  prove Serials.reserve.calls.map(call => call.args.branch)
    == Progress.new(formboard.wires).branches_with(:waiting)
}

// Running a job calls it exactly once.
pub fn calls_job_once() -> Int {
  claim result == 1

  var calls = 0
  call_once(() => calls += 1)
  calls
}

// Following the laying order from start to finish is never refused, and runs the job of each branch
// with wires exactly once.
pub fn order_tapes_every_branch(formboard: Board, watched: Str) {
  claim succeeds
  claim if succeeds {
    Assembly.run_job(branch: watched).calls.size
      == if has_wires(formboard, watched) { 1 } else { 0 }
  }

  layup.assemble(formboard, idle_job, (edit assembly) => lay_all(edit assembly, formboard, watched))
}

// Whatever is reported, and in whatever order, a branch's job runs once if the branch stops
// waiting, and otherwise not at all.
pub fn job_runs_once(edit assembly: Assembly, reports: [Report], watched: Str) {
  require assembly.status(watched) == :waiting
  claim Assembly.run_job(branch: watched).calls.size == assembly.runs_so_far(watched)

  for report in reports {
    invariant Assembly.run_job(branch: watched).calls.size == assembly.runs_so_far(watched)

    apply(edit assembly, report)
  }
}

// Nothing clears a flag but a report that this very branch was retaped.
pub fn flag_stays(edit assembly: Assembly, reports: [Report], watched: Str) {
  require assembly.status(watched) == :needs_retaping
  require every report in reports { not (report is :retaped(branch) and branch == watched) }
  claim assembly.status(watched) == :needs_retaping

  for report in reports { apply(edit assembly, report) }
}

// A report that's refused is skipped, so that the rules cover what comes after one.
fn apply(edit assembly: Assembly, report: Report) {
  claim every branch: Text {
    if (old assembly).status(branch) == :needs_retaping {
      assembly.status(branch) == :needs_retaping or (report is :retaped(name) and name == branch)
    }
  }

  match report {
    :laid(wire) => assembly.lay(wire) catch _ {}
    :pulled(wire) => assembly.pull(wire) catch _ {}
    :retaped(branch) => assembly.mark_retaped(branch) catch _ {}
  }
}

fn lay_all(edit assembly: Assembly, formboard: Board, watched: Str) {
  proved require assembly.is_fresh(formboard)
  claim succeeds
  claim if succeeds {
    Assembly.run_job(branch: watched).calls.size
      == if has_wires(formboard, watched) { 1 } else { 0 }
  }

  spec at_first = assembly.runs_so_far(watched)
  order = formboard.laying_order()
  for done, wire in order {
    invariant every laid in order[..done] { assembly.progress.down.has(laid.name) }
    invariant Assembly.run_job(branch: watched).calls.size
      == assembly.runs_so_far(watched) - at_first

    assembly.lay(wire.name)
  }

  prove every name, _ in formboard.wires { assembly.progress.down.has(name) }
}

fn idle_job(_branch: Str) -> Job {
  () => {}
}

fn numbered_job(branch: Str) -> Job {
  Serials.reserve(branch)
  idle_job(branch)
}

fn abandon() { fail Abandoned {} }

fn expect_fresh(assembly: Assembly, formboard: Board) {
  proved require assembly.is_fresh(formboard)
}

spec fn has_wires(formboard: Board, branch: Str) -> Bool {
  any _, wire in formboard.wires { wire.route.has(branch) }
}
