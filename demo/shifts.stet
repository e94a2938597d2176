// Reports the wires that are named on the command line, carrying on from the last run if there was
// one.
import error
import io
import layup { Assembly, Board, Job }
import tasks

const bookmark_file: Path = "harness.bookmark"

// A job can't fail, so it only queues its label, and the report does the printing.
shared port DueLabels = LabelQueue { add, take_all }

type LabelQueue { branches: List<Text> = [] }

fn LabelQueue.add(edit self, branch: Str) { @branches.push(branch) }

fn LabelQueue.take_all(edit self) -> List<Text> { replace(edit @branches, []) }

fn queue_label(branch: Str) -> Job { () => DueLabels.add(branch) }

// Unlike Console.print, this fails if the label can't be written.
fn print_label(branch: Str) {
  io.write_stdout("label: {branch}\n") catch e {
    fail error.other("the label of {branch} couldn't be written, so this report wasn't saved: {e}")
  }
}

fn report(edit assembly: Assembly, wire: Str) {
  assembly.lay(wire)
  as_cleanup(() => for branch in DueLabels.take_all() { print_label(branch) })

  // After a cancel or a time limit, the labels may have used all 5 s that cleanups get.
  tasks.uncanceled(forever, () => io.save(bookmark_file, assembly.bookmark()))
}

fn is_finished(assembly: Assembly) -> Bool {
  assembly.branches_with(:waiting).is_empty() and assembly.branches_with(:needs_retaping).is_empty()
}

fn report_wires(edit assembly: Assembly) {
  if is_finished(assembly) {
    fail error.other("this harness is finished. To start the next, remove harness.bookmark")
  }

  for wire in Env.args() {
    if tasks.is_canceled() { fail error.other("stopped before {wire} was reported") }
    report(edit assembly, wire)
  }
}

fn main() {
  var board = Board.new("trunk")
  board.add_branch("dash", parent: "trunk")
  board.add_wire("radio", ["trunk", "dash"], :left)
  board.add_wire("horn", ["trunk"], :right)

  // Runs take turns. Each save replaces the bookmark's file, so the lock has a file of its own.
  // If io.lock made that file, no other user could open it.
  turn = io.open_to_write("harness.lock", durable: false)
  turn.lock()

  with DueLabels = LabelQueue {} {
    if io.exists(bookmark_file) {
      layup.carry_on(board, io.read_text(bookmark_file), queue_label, report_wires)
    } else {
      layup.assemble(board, queue_label, report_wires)
    }
  }
}
