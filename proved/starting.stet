// Rules about how `assemble` starts a harness.

part of proved

// `assemble` calls work once, with a fresh assembly, and runs no job itself.
pub fn starts_fresh(formboard: Board) {
  claim expect_fresh.calls.size == 1
  claim Assembly.run_job never called

  // Any job may wait forever, so this also rules out one that's called without run_job.
  claim terminates

  layup.assemble(formboard, idle_job, (edit assembly) => expect_fresh(assembly, formboard))
}

fn expect_fresh(assembly: Assembly, formboard: Board) {
  proved require assembly.is_fresh(formboard)
}

// If work fails, `assemble` fails too. It doesn't start again, which would repeat the jobs.
pub fn failure_ends_assembly(formboard: Board) fails Abandoned {
  claim fails
  claim abandon.calls.size == 1
  claim Assembly.run_job never called

  layup.assemble(formboard, idle_job, (edit _) => abandon())
}

// Stands for any failure of a caller's work.
pub data Abandoned {}

fn abandon() { fail Abandoned {} }

// `assemble` asks for the job of each branch with wires exactly once, and for no other job.
pub fn asks_for_each_job_once(formboard: Board) {
  claim every branch: Text {
    Serials.reserve.calls.map(call => call.args.branch).count_of(branch)
      == if has_wires(formboard.wires, branch) { 1 } else { 0 }
  }

  layup.assemble(formboard, numbered_job, (edit _) => {})
  prove Serials.reserve.calls.map(call => call.args.branch)
    == Progress.new(formboard.wires).branches_with(:waiting)
}
