// Orders a harness's wires for laying on a formboard, and runs each branch's taping job once its
// last wire is down.

pub module

must be proved
must not panic

import runs
import ./board
import ./bookmarks
import ./jobs { Jobs }
import ./places { Places, is_place }
import ./progress { Progress, has_wires, runs_through }

pub type Board = board.Board
pub type BoardError = board.BoardError
pub type End = board.End
pub type Jumper = board.Jumper
pub type JumperError = board.JumperError
pub type LookupError = board.LookupError
pub type Side = board.Side
pub type Wire = board.Wire
pub type BookmarkError = bookmarks.BookmarkError
pub type Place = places.Place
pub type ReportError = progress.ReportError
pub type Status = progress.Status

// A job may use ports and wait. It runs only once, so it has to handle its own failures.
pub type Job = jobs.Job

// One harness that's being built. It's unique because a copy would run each job a second time.
pub unique type Assembly {
  internal readonly board: read Board,
  internal readonly progress: Progress,  // The record of the work, and what a bookmark saves.
  places: Places,                        // An index of which wires are down, to make `place` fast.
  jobs: Jobs,
}
  claim every branch: Text {
    if @jobs.has(branch) {
      @progress.status(branch) is not none
    } else {
      @progress.status(branch) != :waiting
    }
  }
  claim identical(@board.wires, @progress.wires)
  claim identical(@places.board, @board) and @places.follows(@progress.down)
  claim every pub method { identical(@board, old @board) }
  claim every pub method {
    identical(@progress.wires, old @progress.wires) and if fails { identical(self, old self) }
  }
  // A job runs just as its branch stops waiting. It follows that no branch starts waiting again.
  claim every pub method {
    every name: Text {
      Assembly.run_job(branch: name).calls.size == @runs_so_far(name) - (old self).runs_so_far(name)
    }
  }
  claim every pub method except [mark_retaped] {
    every name: Text {
      if (old self).status(name) == :needs_retaping { @status(name) == :needs_retaping }
    }
  }

// A method that only reads isn't covered above, so these keep it from running a job.
claim never uses Assembly.run_job except [Assembly.lay]
claim never uses Jobs.run except [Assembly.run_job]

// Builds one harness on a board. It asks job_for for the job of each branch that has wires, and
// then calls work, which reports the wires as they're laid and pulled.
pub fn assemble<R: Owned, E>(
  formboard: Board,
  job_for: scope fn(Str) -> Job,
  work: scope fn(edit Assembly) -> R fails E,
) -> R fails E {
  runs.keeping(() => {
    var assembly = Assembly.new(formboard, Progress.new(formboard.wires), job_for)
    work(edit assembly)
  })
}

// Like `assemble`, but starts where a bookmark was taken, and only asks for the jobs of the
// branches that were still waiting. The board has to have been built by the same calls as the
// bookmark's.
pub fn carry_on<R: Owned, E>(
  formboard: Board,
  bookmark: Str,
  job_for: scope fn(Str) -> Job,
  work: scope fn(edit Assembly) -> R fails E,
) -> R fails BookmarkError | E {
  runs.keeping(() => {
    var assembly = Assembly.new(formboard, bookmarks.restore(formboard, bookmark), job_for)
    work(edit assembly)
  })
}

// Sets up the work that's left, whether on a new harness or after a restart.
fn Assembly.new(formboard: Board, take so_far: Progress, job_for: fn(Str) -> Job) -> Assembly {
  proved require identical(so_far.wires, formboard.wires)
  claim identical(result.board, formboard) and identical(result.progress, old so_far)

  places = Places.new(formboard, so_far.down)
  jobs = Jobs.new(so_far.branches_with(:waiting), job_for)
  Assembly { board: formboard, progress: so_far, places, jobs }
}

// Returns text that `carry_on` can start from, in this run or another. It knows nothing of what's
// reported later.
pub fn Assembly.bookmark(self) -> Text { bookmarks.write(@board, @progress) }

// Reports that a wire is down, and runs the job of each branch that this completes for the first
// time. Those run one after another, in the order of the wire's route. If the caller is canceled or
// its time limit passes, they get 5 s more between them.
pub fn Assembly.lay(edit self, wire: Str) fails ReportError uses tasks {
  claim if @progress.wires.has(wire) { succeeds } else { fails :unknown_wire(wire) }
  claim if succeeds {
    every name: Text {
      @progress.down.has(name) == (name == wire or (old @progress).down.has(name))
    }
  }

  claim every name: Text {
    is_due = (old self).status(name) == :waiting and @progress.is_complete(name)
    Assembly.run_job(branch: name).calls.size == if is_due { 1 } else { 0 }
  }

  claim every name: Text {
    is_due = (old self).status(name) == :waiting and @progress.is_complete(name)
    @status(name) == if is_due { :taped } else { (old self).status(name) }
  }

  due = @progress.lay(wire)
  @places.mark(wire, is_down: true)
  for done, branch in due {
    invariant every name: Text {
      Assembly.run_job(branch: name).calls.size == due[..done].count_of(name)
    }

    @run_job(branch)
  }
}

// Reports that a wire was pulled up, and flags each taped branch on its route for retaping.
pub fn Assembly.pull(edit self, wire: Str) fails ReportError {
  claim if @progress.wires.has(wire) { succeeds } else { fails :unknown_wire(wire) }
  claim if succeeds {
    every name: Text {
      @progress.down.has(name) == (name != wire and (old @progress).down.has(name))
    }
  }

  claim if @progress.wires.get(wire) is some(pulled) {
    succeeds and every branch in pulled.route {
      (old self).status(branch) == :waiting or @status(branch) == :needs_retaping
    }
  }

  // It raises no false alarms.
  claim every branch: Text {
    @status(branch) == (old self).status(branch)
      or ((old self).status(branch) == :taped and runs_through(@progress.wires, wire, branch))
  }

  @progress.pull(wire)
  @places.mark(wire, is_down: false)
}

// Says where a wire goes now in each branch of its route, whether it's up or down.
pub fn Assembly.place(self, wire: Str) -> List<Place> fails ReportError {
  claim if @progress.wires.has(wire) { succeeds } else { fails :unknown_wire(wire) }
  claim if succeeds {
    result.map(place => place.branch) == @progress.wires[wire].route
  }

  claim if succeeds {
    every place in result { is_place(place, wire, @board, @progress.down) }
  }

  if not @progress.wires.has(wire) { fail :unknown_wire(wire) }
  @places.of(wire)
}

// Reports that a flagged branch was taped again. All of its wires have to be down.
pub fn Assembly.mark_retaped(edit self, branch: Str) fails ReportError {
  claim if not has_wires(@progress.wires, branch) {
    fails :no_bundle(branch)
  } else if @progress.is_complete(branch) {
    succeeds and @status(branch) == :taped
  } else {
    fails :wire_missing(branch, wire)
      and runs_through(@progress.wires, wire, branch)
      and not @progress.down.has(wire)
  }

  // It can't stand in for a branch's first taping.
  claim if (old self).status(branch) == :waiting { fails }
  claim every other: Text {
    other == branch or @status(other) == (old self).status(other)
  }

  claim identical(@progress.down, old @progress.down)

  @progress.mark_retaped(branch)
}

// Returns none unless the branch has wires.
pub fn Assembly.status(self, branch: Str) -> Status? {
  claim (result is not none) == has_wires(@progress.wires, branch)
  claim if result == :taped { @progress.is_complete(branch) }
  claim if result == :waiting { not @progress.is_complete(branch) }

  @progress.status(branch)
}

pub fn Assembly.branches_with(self, status: Status) -> List<Text> {
  claim every branch: Text {
    result.count_of(branch) == if @status(branch) == status { 1 } else { 0 }
  }

  @progress.branches_with(status)
}

fn Assembly.run_job(self, branch: Str) {
  // Nobody is told to tape a bundle that's missing a wire.
  proved require has_wires(@progress.wires, branch) and @progress.is_complete(branch)
  proved require @jobs.has(branch)
  claim Jobs.run.calls.size == 1 and Jobs.run(branch: branch) called

  @jobs.run(branch)
}

// Whether it has this board's wires, none is down, and each branch with wires is waiting.
internal spec fn Assembly.is_fresh(self, formboard: Board) -> Bool {
  identical(@board, formboard)
    and identical(@progress.wires, formboard.wires)
    and @progress.down.is_empty()
    and every branch: Text {
      if has_wires(@progress.wires, branch) {
        @status(branch) == :waiting
      } else {
        @status(branch) is none
      }
    }
}

// How many times a branch's job has run, if the branch has one.
internal spec fn Assembly.runs_so_far(self, branch: Str) -> Int {
  if @status(branch) == :waiting { 0 } else { 1 }
}
