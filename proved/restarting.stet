// Rules about taking a bookmark and carrying on from it.

part of proved

// A bookmark is always accepted on its own board. `carry_on` then calls work once, with the same
// wires down and the same statuses, and no job has run.
pub fn restart_changes_nothing(before: Assembly) fails BookmarkError {
  claim succeeds
  claim expect_as_before.calls.size == 1
  claim Assembly.run_job never called

  // Any job may wait forever, so this also rules out one that's called without run_job.
  claim terminates

  proof bookmarks.reads_back(before.board, before.progress)
  layup.carry_on(before.board, before.bookmark(), idle_job, (edit after) => {
    expect_as_before(after, before.progress, before.board)
  })
}

fn expect_as_before(after: Assembly, before: Progress, formboard: Board) {
  proved require after.progress.is_like(before) and identical(after.board, formboard)
}

// After a restart, a wire's place is as it was.
pub fn restart_keeps_place(before: Assembly, wire: Str) -> Bool fails BookmarkError | ReportError {
  proved require before.progress.wires.has(wire)
  claim succeeds and result

  proof bookmarks.reads_back(before.board, before.progress)
  was = before.place(wire)
  now = layup.carry_on(before.board, before.bookmark(), idle_job, (edit after) => after.place(wire))
  prove every step in 0..was.size { now[step] == was[step] } by {
    places.only_one_place(now[step], was[step], wire, before.board, before.progress.down)
  }

  now == was
}

// `carry_on` asks for the job of each branch that was waiting exactly once, and for no other job.
pub fn restart_asks_for_waiting_jobs(before: Assembly) fails BookmarkError {
  claim every branch: Text {
    Serials.reserve.calls.map(call => call.args.branch).count_of(branch)
      == if before.status(branch) == :waiting { 1 } else { 0 }
  }

  proof bookmarks.reads_back(before.board, before.progress)
  layup.carry_on(before.board, before.bookmark(), numbered_job, (edit _) => {})
  prove Serials.reserve.calls.map(call => call.args.branch)
    == bookmarks.restore(before.board, before.bookmark()).branches_with(:waiting)
}

// A bookmark is refused on a board that differs in any branch, wire or jumper.
pub fn other_board_is_refused(before: Assembly, other: Board) fails BookmarkError {
  proved require not other.is_same_as(before.board)
  claim fails :another_board

  prove other.plan() != before.board.plan() by {
    if other.plan() == before.board.plan() { board.plan_settles_board(other, before.board) }
  }

  proof bookmarks.other_plan_is_refused(before.board, before.progress, other)
  layup.carry_on(other, before.bookmark(), idle_job, (edit _) => {})
}

// Whatever the text is, a refusal asks for no job and starts no work.
pub fn refusal_starts_nothing(formboard: Board, text: Str) fails BookmarkError {
  claim if fails { Serials.reserve never called and begin_work never called }
  claim Assembly.run_job never called

  layup.carry_on(formboard, text, numbered_job, (edit _) => begin_work())
}

fn begin_work() {}
