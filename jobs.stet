// Holds one harness's taping jobs. A claim can't count the calls of a later function, so no job
// ever leaves this module, and the claims count the calls of `Jobs.run`.

import tasks

pub type Job = later fn()

pub type Jobs { by_branch: Map<Text, Job> }

// Asks job_for for the job of each of these branches.
pub fn Jobs.new(branches: [Text], job_for: fn(Str) -> Job) -> Jobs {
  claim every name: Text { result.has(name) == branches.has(name) }

  var by_branch = Map<Text, Job>()
  for done, branch in branches {
    invariant every name: Text { by_branch.has(name) == branches[..done].has(name) }

    by_branch[branch] = job_for(branch)
  }

  Jobs { by_branch }
}

pub spec fn Jobs.has(self, branch: Str) -> Bool { @by_branch.has(branch) }

pub fn Jobs.run(self, branch: Str) {
  proved require @has(branch)
  claim call_once.calls.size == 1

  // A job has only this one run, and in a canceled task its waits, saves and sends would all fail.
  as_cleanup(() => call_once(@by_branch[branch]))

  // A cleanup hides the cancel from the caller's `tasks.within`, but asking reveals it.
  _ = tasks.is_canceled()
}

// A proof can follow a closure. So this takes any function, and `calls_job_once` shows that it
// calls it once.
pub fn call_once(job: fn()) { job() }
