// Reports the wires that are named on the command line, carrying on from the last run if there was
// one.
import error
import io
import layup { Assembly, Board, Job }
import tasks

const bookmark_file: Path = "harness.bookmark"

// The lock needs a file of its own, since each save replaces the bookmark's.
const lock_file: Path = "harness.lock"

// Every run has to build the board by the same calls, or the bookmark will be refused.
fn build_board() -> Board {
  var board = Board.new("trunk")
  board.add_branch("dash", parent: "trunk")
  board.add_wire("radio", ["trunk", "dash"], :left)
  board.add_wire("horn", ["trunk"], :right)
  board
}

// A job can't fail, so it only queues its label, and the report does the printing.
shared port DueLabels = LabelQueue { add, take_all }

type LabelQueue { branches: List<Text> = [] }

fn LabelQueue.add(edit self, branch: Str) { @branches.push(branch) }

fn LabelQueue.take_all(edit self) -> List<Text> { replace(edit @branches, []) }

fn queue_label(branch: Str) -> Job { () => DueLabels.add(branch) }

// Unlike Console.print, this fails if the label can't be written.
fn print_label(branch: Str) {
  io.write_stdout("label: {branch}\n") catch e {
    fail error.other("the label of {branch} couldn't be written, so this report wasn't saved: {e}")
  }
}

fn report(edit assembly: Assembly, wire: Str) {
  assembly.lay(wire)

  // The labels come before the save, so that a branch is never saved as taped without its label.
  // After a cancel or a time limit, writes fail unless they're in a cleanup, which gets 5 s more.
  as_cleanup(() => for branch in DueLabels.take_all() { print_label(branch) })

  // The labels may have used all of those 5 s, and without this save they'd be printed again.
  tasks.uncanceled(forever, () => io.save(bookmark_file, assembly.bookmark()))
}

fn is_finished(assembly: Assembly) -> Bool {
  assembly.branches_with(:waiting).is_empty() and assembly.branches_with(:needs_retaping).is_empty()
}

fn report_wires(edit assembly: Assembly) {
  if is_finished(assembly) {
    fail error.other("this harness is finished. To start the next, remove {bookmark_file}")
  }

  for wire in Env.args() {
    if tasks.is_canceled() { fail error.other("stopped before {wire} was reported") }
    report(edit assembly, wire)
  }
}

fn start_or_carry_on(board: Board) {
  if io.exists(bookmark_file) {
    layup.carry_on(board, io.read_text(bookmark_file), queue_label, report_wires)
  } else {
    layup.assemble(board, queue_label, report_wires)
  }
}

// Waits until no other run is at work, and keeps others out until the result is dropped.
fn lock_harness() -> io.File {
  // Made this way, the file has the same permissions as the bookmark, so other users can lock it.
  // It holds nothing and any run can make it again, so it needn't be synced to outlast a power cut.
  file = io.open_to_write(lock_file, durable: false)
  file.lock()
  file
}

fn main() {
  board = build_board()

  // Without the lock, two runs could read the same bookmark, and one would save over the other.
  _lock = lock_harness()
  with DueLabels = LabelQueue {} { start_or_carry_on(board) }
}
