// Rules that span several calls. This file is only here for its proofs.

must be proved

import ./board
import ./bookmarks
import ./jobs { call_once }
import ./layup { Assembly, Board, BookmarkError, Job, ReportError }
import ./places { Place, is_place }
import ./progress { Progress, has_wires }

pub type Report = laid(Text) | pulled(Text) | retaped(Text)

// Stands for any failure of a caller's work.
pub data Abandoned {}

// Stands for whatever a caller does when it's asked for a job, such as numbering a label.
pub port Serials {
  reserve(branch: Text)
}

// `assemble` calls work once, with a fresh assembly, and runs no job itself.
pub fn starts_fresh(formboard: Board) {
  claim expect_fresh.calls.size == 1
  claim Assembly.run_job never called

  // Any job may wait forever, so this also rules out one that's called without run_job.
  claim terminates

  layup.assemble(formboard, idle_job, (edit assembly) => expect_fresh(assembly, formboard))
}

// If work fails, `assemble` fails too. It doesn't start again, which would repeat the jobs.
pub fn failure_ends_assembly(formboard: Board) fails Abandoned {
  claim fails
  claim abandon.calls.size == 1
  claim Assembly.run_job never called

  layup.assemble(formboard, idle_job, (edit _) => abandon())
}

// `assemble` asks for the job of each branch with wires exactly once, and for no other job.
pub fn asks_for_each_job_once(formboard: Board) {
  claim every branch: Text {
    Serials.reserve.calls.map(call => call.args.branch).count_of(branch)
      == if has_wires(formboard.wires, branch) { 1 } else { 0 }
  }

  layup.assemble(formboard, numbered_job, (edit _) => {})
  prove Serials.reserve.calls.map(call => call.args.branch)
    == Progress.new(formboard.wires).branches_with(:waiting)
}

// A bookmark is always accepted on its own board. `carry_on` then calls work once, with the same
// wires down and the same statuses, and no job has run.
pub fn restart_changes_nothing(before: Assembly) fails BookmarkError {
  claim succeeds
  claim expect_as_before.calls.size == 1
  claim Assembly.run_job never called

  // As in starts_fresh, this rules out a job that's called without run_job.
  claim terminates

  proof bookmarks.reads_back(before.board, before.progress)
  layup.carry_on(before.board, before.bookmark(), idle_job, (edit after) => {
    expect_as_before(after, before.progress, before.board)
  })
}

// After a restart, a wire's place is as it was.
pub fn restart_keeps_place(before: Assembly, wire: Str) -> Bool fails BookmarkError | ReportError {
  proved require before.progress.wires.has(wire)
  claim succeeds and result

  proof bookmarks.reads_back(before.board, before.progress)
  was = before.place(wire)
  now = layup.carry_on(before.board, before.bookmark(), idle_job, (edit after) => after.place(wire))
  prove every step in 0..was.size { now[step] == was[step] } by {
    places.only_one_place(now[step], was[step], wire, before.board, before.progress.down)
  }

  now == was
}

// `carry_on` asks for the job of each branch that was waiting exactly once, and for no other job.
pub fn restart_asks_for_waiting_jobs(before: Assembly) fails BookmarkError {
  claim every branch: Text {
    Serials.reserve.calls.map(call => call.args.branch).count_of(branch)
      == if before.status(branch) == :waiting { 1 } else { 0 }
  }

  proof bookmarks.reads_back(before.board, before.progress)
  layup.carry_on(before.board, before.bookmark(), numbered_job, (edit _) => {})
  prove Serials.reserve.calls.map(call => call.args.branch)
    == bookmarks.restore(before.board, before.bookmark()).branches_with(:waiting)
}

// A bookmark is refused on a board that differs in any branch, wire or jumper.
pub fn other_board_is_refused(before: Assembly, other: Board) fails BookmarkError {
  proved require not other.is_same_as(before.board)
  claim fails :another_board

  prove other.plan() != before.board.plan() by {
    if other.plan() == before.board.plan() { board.plan_settles_board(other, before.board) }
  }

  proof bookmarks.other_plan_is_refused(before.board, before.progress, other)
  layup.carry_on(other, before.bookmark(), idle_job, (edit _) => {})
}

// Whatever the text is, a refusal asks for no job and starts no work.
pub fn refusal_starts_nothing(formboard: Board, text: Str) fails BookmarkError {
  claim if fails { Serials.reserve never called and begin_work never called }
  claim Assembly.run_job never called

  layup.carry_on(formboard, text, numbered_job, (edit _) => begin_work())
}

// Running a job calls it exactly once.
pub fn calls_job_once() -> Int {
  claim result == 1

  var calls = 0
  call_once(() => calls += 1)
  calls
}

// Following the laying order from start to finish is never refused, and runs the job of each branch
// with wires exactly once.
pub fn order_tapes_every_branch(formboard: Board, watched: Str) {
  claim succeeds
  claim if succeeds {
    Assembly.run_job(branch: watched).calls.size
      == if has_wires(formboard.wires, watched) { 1 } else { 0 }
  }

  layup.assemble(formboard, idle_job, (edit assembly) => lay_all(edit assembly, formboard, watched))
}

// Whatever is reported, and in whatever order, a branch's job runs once if the branch stops
// waiting, and otherwise not at all.
pub fn job_runs_once(edit assembly: Assembly, reports: [Report], watched: Str) {
  require assembly.status(watched) == :waiting
  claim Assembly.run_job(branch: watched).calls.size == assembly.runs_so_far(watched)

  for report in reports {
    invariant Assembly.run_job(branch: watched).calls.size == assembly.runs_so_far(watched)

    apply(edit assembly, report)
  }
}

// Nothing clears a flag but a report that this very branch was retaped.
pub fn flag_stays(edit assembly: Assembly, reports: [Report], watched: Str) {
  require assembly.status(watched) == :needs_retaping
  require every report in reports { not (report is :retaped(branch) and branch == watched) }
  claim assembly.status(watched) == :needs_retaping

  for report in reports { apply(edit assembly, report) }
}

// Returns what's in a branch, from left to right, after any reports by a worker who puts each wire
// in the place that's given. It's the branch's layout without the wires that are up, and a layout
// is proved to have no crossing between any two of its wires.
pub fn places_make_layout(
  edit assembly: Assembly,
  formboard: Board,
  reports: [Report],
  watched: Str,
) -> List<Text> {
  proved require assembly.is_fresh(formboard) and formboard.tree.has(watched)
  claim result == formboard.layout(watched)
    .map(wire => wire.name)
    .filter(name => assembly.progress.down.has(name))

  var row = List<Text>()
  for report in reports {
    invariant formboard.is_layout(watched, row, name => assembly.progress.down.has(name))

    match report {
      :laid(wire) => {
        places = assembly.place(wire) catch _ { continue }
        spec before = assembly.progress.down
        assembly.lay(wire) catch _ { never }
        if places.first_where(place => place.branch == watched) is some(place) {
          put_in_place(edit row, wire, place, formboard, proof_only(before))
        }
      }
      :pulled(wire) => {
        assembly.pull(wire) catch _ { continue }
        row.retain(name => name != wire)
      }
      :retaped(branch) => assembly.mark_retaped(branch) catch _ {}
    }
  }

  proof board.only_one_layout(formboard, watched, row, name => assembly.progress.down.has(name))
  row
}

fn put_in_place(
  edit row: List<Text>,
  wire: Str,
  place: Place,
  formboard: Board,
  down: ProofOnly<Set<Text>>,
) {
  proved require formboard.is_layout(place.branch, row, name => down.has(name))
  proved require formboard.wires.has(wire) and is_place(place, wire, formboard, down)
  claim every name: Text { row.has(name) == (name == wire or (old row).has(name)) }
  claim formboard.is_in_order(place.branch, row)

  row.retain(name => name != wire)
  at = if place.on_left is some(nearest) { (row.find(nearest) else never) + 1 } else { 0 }
  prove every name in row {
    formboard.lies_left(place.branch, name, wire) or formboard.lies_left(place.branch, wire, name)
  } by {
    board.no_wires_tie(formboard, place.branch, name, wire)
  }

  prove every left in 0..at { formboard.lies_left(place.branch, row[left], wire) }
  prove every right in at..row.size { formboard.lies_left(place.branch, wire, row[right]) }
  row.insert(at, wire)
}

// A report that's refused is skipped, so that the rules cover what comes after one.
fn apply(edit assembly: Assembly, report: Report) {
  claim every branch: Text {
    if (old assembly).status(branch) == :needs_retaping {
      assembly.status(branch) == :needs_retaping or (report is :retaped(name) and name == branch)
    }
  }

  match report {
    :laid(wire) => assembly.lay(wire) catch _ {}
    :pulled(wire) => assembly.pull(wire) catch _ {}
    :retaped(branch) => assembly.mark_retaped(branch) catch _ {}
  }
}

fn lay_all(edit assembly: Assembly, formboard: Board, watched: Str) {
  proved require assembly.is_fresh(formboard)
  claim succeeds
  claim if succeeds {
    Assembly.run_job(branch: watched).calls.size
      == if has_wires(formboard.wires, watched) { 1 } else { 0 }
  }

  spec at_first = assembly.runs_so_far(watched)
  order = formboard.laying_order()
  for done, wire in order {
    invariant every laid in order[..done] { assembly.progress.down.has(laid.name) }
    invariant Assembly.run_job(branch: watched).calls.size
      == assembly.runs_so_far(watched) - at_first

    assembly.lay(wire.name)
  }

  prove every name, _ in formboard.wires { assembly.progress.down.has(name) }
}

fn idle_job(_branch: Str) -> Job {
  () => {}
}

fn numbered_job(branch: Str) -> Job {
  Serials.reserve(branch)
  idle_job(branch)
}

fn abandon() { fail Abandoned {} }

fn begin_work() {}

fn expect_as_before(after: Assembly, before: Progress, formboard: Board) {
  proved require after.progress.is_like(before) and identical(after.board, formboard)
}

fn expect_fresh(assembly: Assembly, formboard: Board) {
  proved require assembly.is_fresh(formboard)
}
