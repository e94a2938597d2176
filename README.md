# layup

A Stet package for building wire harnesses on a formboard. It works out an order to lay the wires
in so that none has to cross another to reach its exit, says where each one lies, and lists the
crossings that jumpers force. It also holds a taping job for each branch, and runs that job when the
branch's last wire is reported down. A bookmark lets the work carry on after a restart.

Add it to your project with `stet add PATH/TO/layup shop/layup`. To call `lay`, write
`may use tasks` below its entry in your package.stet. It needs no other grant.

```stet
import shop/layup { Board, Job }

fn print_label(branch: Str) -> Job { () => Console.print("  label: {branch}") }

fn main() {
  var board = Board.new("trunk")
  board.add_branch("dash", parent: "trunk")  // Forks are added from left to right.
  board.add_branch("door", parent: "trunk")
  board.add_wire("lock", ["trunk", "door"], :right)
  board.add_wire("radio", ["trunk", "dash"], :left)
  board.add_wire("mirror", ["trunk", "door"], :left)

  layup.assemble(board, print_label, (edit assembly) => {
    for wire in board.laying_order() {
      Console.print("lay {wire.name}")
      assembly.lay(wire.name)
    }

    assembly.pull("lock")
    assembly.lay("lock")
    for branch in assembly.branches_with(:needs_retaping) {
      Console.print("retape {branch}")
      assembly.mark_retaped(branch)
    }
  })
}
```

demo/main.stet is the same program. It prints:

```text
lay radio
  label: dash
lay mirror
lay lock
  label: trunk
  label: door
retape trunk
retape door
```

## The board

```text
                    radio
           ┌─ dash ───┘           ↑ left
── trunk ──┤        mirror        → outward
           └─ door ───┤           ↓ right
                    lock
```

Left and right are as seen facing outward. Wires lie side by side, and in the laying order each
ordinary wire goes down to the right of those before it. At a branch's far end, its ways out are its
left exit, its forks in the order they were added, and its right exit. For an exit partway along a
channel, make that two branches.

| Call | What it does |
|-|-|
| `Board.new(trunk)` | Makes a board with one branch. |
| `board.add_branch(name, parent)` | Adds a fork at the end of `parent`, to the right of its others. |
| `board.add_wire(name, route, exit)` | Adds a wire. Its route starts in any branch and goes outward, and it exits at the end of the last one. |
| `board.add_jumper(name, first, second)` | Adds a jumper between two exits, each an `End { branch, side }`. |
| `board.laying_order()` | Returns the wires in the order to lay them, with the jumpers last. |
| `board.layout(branch)` | Returns a branch's wires and jumpers from left to right. |
| `board.layouts()` | Returns a map from each branch to the names in its layout. |
| `board.crossings(wire)` | Returns those that a wire or a jumper crosses, in laying order. |

A repeated name, an unknown branch, or a route that's empty or doesn't join up fails with a
`BoardError`. A jumper fails with a `JumperError` for a repeated name, an unknown branch, or two
ends on one branch. Neither changes anything. `layout` and `crossings` fail with a `LookupError` for
an unknown name.

## Jumpers

A jumper runs from one connector to another. Its meeting branch is the outermost one that both ends
are on or beyond. Its route goes inward from the first end to that branch's far end, and outward to
the second, and leaves the meeting branch out. On the board above:

```stet
board.add_jumper("chime", End { branch: "door", side: :right }, End { branch: "dash", side: :left })
board.wires["chime"].route  // door, dash
board.layout("door")        // mirror, chime, lock
board.crossings("chime")    // mirror
```

A jumper is a `Wire` whose `jumper` field isn't none. That has its `first` and `second` ends, its
`meeting` branch, and how many `inward_steps` of its route come before the turn. Its `exit` is the
side of its second end. Wires and jumpers share one set of names, and `board.wires` has both.

A layout is sorted by the exit that each wire reaches going outward. At one exit, jumpers whose
other end is further left come first, then ordinary wires in the order added, then jumpers whose
other end is further right. Within either group of jumpers, the one whose other end is further right
lies further left. Those that share both exits lie in the order added toward the left-hand exit, and
reversed toward the other.

A jumper crosses an ordinary wire that runs through its meeting branch and exits strictly between
its exits. Two jumpers cross when each has an exit strictly between the other's. Each call of
`layout` or `crossings` looks through the whole board, so to get every layout, call `layouts` once:

```stet
for branch, wires in board.layouts() { Console.print("{branch}: {wires.join(", ")}") }
```

It has every branch in the order that they were added, including those with no wires. For more than
a wire's name, look it up in `board.wires`.

## Taping

`layup.assemble(board, job_for, work)` builds one harness. It calls `job_for` to get the job of each
branch that has wires, and then `work`, which gets an `Assembly` to report to.

| Call | What it does |
|-|-|
| `assembly.place(wire)` | Says where a wire goes now, whether it's up or down. Each `Place` has a `branch` of its route, and `on_left`, the nearest wire on its left that's down. It goes just right of that one, or at the left edge if there's none. |
| `assembly.lay(wire)` | Reports a wire down, and runs the jobs of the branches that it completes for the first time. |
| `assembly.pull(wire)` | Reports a wire up, and flags the taped branches on its route. |
| `assembly.mark_retaped(branch)` | Clears a branch's flag. All of its wires have to be down. |
| `assembly.status(branch)` | Returns `:waiting`, `:taped` or `:needs_retaping`, or none if no wire runs through such a branch. |
| `assembly.branches_with(status)` | Lists the branches that have that status. |
| `assembly.bookmark()` | Returns text to carry on from after a restart. It changes nothing. |

Here a jumper counts as a wire of each branch on its route, and is laid and pulled whole. Wires may
be laid in any order, so ask for the place of a jumper, or of a wire that's out of turn.

A report or a `place` that's refused fails with a `ReportError`, and changes nothing. A job can use
your ports and wait. It can't fail and is never run again, so it has to deal with a jammed printer
itself. An assembly is only kept in memory, and `assemble` starts with no wires down.

If your task is canceled or its time limit passes, the jobs that are due get 5 s more between them,
which is the most that Stet lets a package add. Your own cleanups share that time. After it, the
jobs are still called and their branches show as taped, but their waits, saves and sends fail. So
wrap a job that may need longer in `tasks.uncanceled`. A `tasks.within` around `lay` returns
`:cut_short` if the interruption came before the jobs had ended, even if they then finished.

## Carrying on after a restart

Save the text from `assembly.bookmark()`. After a restart, build the board again by the same calls,
and call `layup.carry_on(board, bookmark, job_for, work)` in place of `assemble`. This program,
demo/shifts.stet, lays the wires that are named on its command line:

```stet
import error
import io
import shop/layup { Assembly, Board, Job }
import tasks

const bookmark_file: Path = "harness.bookmark"

// The lock needs a file of its own, since each save replaces the bookmark's.
const lock_file: Path = "harness.lock"

// Every run has to build the board by the same calls, or the bookmark will be refused.
fn build_board() -> Board {
  var board = Board.new("trunk")
  board.add_branch("dash", parent: "trunk")
  board.add_wire("radio", ["trunk", "dash"], :left)
  board.add_wire("horn", ["trunk"], :right)
  board
}

// A job can't fail, so it only queues its label, and the report does the printing.
shared port DueLabels = LabelQueue { add, take_all }

type LabelQueue { branches: List<Text> = [] }

fn LabelQueue.add(edit self, branch: Str) { @branches.push(branch) }

fn LabelQueue.take_all(edit self) -> List<Text> { replace(edit @branches, []) }

fn queue_label(branch: Str) -> Job { () => DueLabels.add(branch) }

// Unlike Console.print, this fails if the label can't be written.
fn print_label(branch: Str) {
  io.write_stdout("label: {branch}\n") catch e {
    fail error.other("the label of {branch} couldn't be written, so this report wasn't saved: {e}")
  }
}

fn report(edit assembly: Assembly, wire: Str) {
  assembly.lay(wire)

  // The labels come before the save, so that a branch is never saved as taped without its label.
  // After a cancel or a time limit, writes fail unless they're in a cleanup, which gets 5 s more.
  as_cleanup(() => for branch in DueLabels.take_all() { print_label(branch) })

  // The labels may have used all of those 5 s, and without this save they'd be printed again.
  tasks.uncanceled(forever, () => io.save(bookmark_file, assembly.bookmark()))
}

fn is_finished(assembly: Assembly) -> Bool {
  assembly.branches_with(:waiting).is_empty() and assembly.branches_with(:needs_retaping).is_empty()
}

fn report_wires(edit assembly: Assembly) {
  if is_finished(assembly) {
    fail error.other("this harness is finished. To start the next, remove {bookmark_file}")
  }

  for wire in Env.args() {
    if tasks.is_canceled() { fail error.other("stopped before {wire} was reported") }
    report(edit assembly, wire)
  }
}

fn start_or_carry_on(board: Board) {
  if io.exists(bookmark_file) {
    layup.carry_on(board, io.read_text(bookmark_file), queue_label, report_wires)
  } else {
    layup.assemble(board, queue_label, report_wires)
  }
}

// Waits until no other run is at work, and keeps others out until the result is dropped.
fn lock_harness() -> io.File {
  // Made this way, the file has the same permissions as the bookmark, so other users can lock it.
  // It holds nothing and any run can make it again, so it needn't be synced to outlast a power cut.
  file = io.open_to_write(lock_file, durable: false)
  file.lock()
  file
}

fn main() {
  board = build_board()

  // Without the lock, two runs could read the same bookmark, and one would save over the other.
  _lock = lock_harness()
  with DueLabels = LabelQueue {} { start_or_carry_on(board) }
}
```

Run with `radio`, it prints the label of dash. Run again with `radio horn`, it prints only trunk's.
The package touches no file itself, but your program's limits may need
`may edit harness.bookmark, harness.lock`.

- **A report is saved only once its labels are written.** If one can't be, the program says so and
  fails. It saves nothing of that report and takes no later one, but earlier reports stay saved.
  Reporting that wire again may repeat a label that did come out, which is better than losing one.
- **You have to keep others away from a bookmark, from reading it until your last save.** Otherwise
  one saves over another's reports. Here runs take turns, by a lock on harness.lock that ends with
  the run, even if it's killed. Leave that file in place.
- **A finished harness is refused.** If every branch is already taped when a run starts, it prints
  no label, leaves the bookmark as it was, and fails. Remove harness.bookmark to start the next.
- **A report whose labels came out is saved,** even if the work was canceled or its time limit
  passed meanwhile. Its labels get 5 s more between them, and its save as long as it takes. If any
  wires are left, the run then fails without reporting them. A crash between a label and its save,
  or a save that fails, may still repeat that label.

After `carry_on`, the same wires and jumpers are down, and each branch has the status that it had.
So **a branch that was flagged for retaping is still flagged**, even if its wires are all down. Any
other branch with wires is taped if they're all down, and waiting if not. `job_for` is only asked
for the jobs of the waiting branches, and none runs until a `lay` completes its branch.

`carry_on` fails with a `BookmarkError` before it asks for a job or calls `work`. That's
`:not_a_bookmark` for text that isn't a whole bookmark, and `:another_board` if the board differs in
any branch, wire or jumper. A checksum catches text that was damaged, but not a forgery.

**A bookmark knows only what was reported before it was taken, and nothing stops you from using an
old one.** Later reports are lost: a job that ran since will run again, a wire that was pulled since
counts as down, and a flag that was raised since is gone. So save one after every report, including
`pull` and `mark_retaped`. Even then, a restart between a `lay` and its save repeats that `lay`'s
jobs. A bookmark doesn't say which harness it's from either, so remove it before you start the next
one on that board.

Each bookmark describes the whole board, in about 100 bytes for each wire if names are short.

## What's proved

The board and its order, where an ordinary wire is one that isn't a jumper:

- A new board has only its trunk. A branch is accepted exactly when its name is new and its parent
  is on the board, and it becomes that parent's rightmost fork.
- An ordinary wire is accepted exactly when its name is new and its route joins up, going outward.
- A jumper is accepted exactly when its name is new and its ends are on two branches of the board,
  and otherwise gets the first `JumperError` that applies. Its route leads in from its first end to
  the meeting branch, and out to its second.
- Every board has a laying order, with each wire and jumper in it exactly once. Ordinary wires that
  share an exit stay in the order that they were added. Jumpers come last, in the order that they
  were added.
- Within every branch, no two ordinary wires in the order cross at an exit or a fork, and none lies
  between another and its exit unless it leaves there too.

Layouts, crossings and places:

- A branch's layout has just the wires and jumpers that run through it, each once, sorted as
  [Jumpers](#jumpers) says. No two of them cross at that branch's exits or forks. A jumper isn't in
  the layout of its meeting branch, so it can still cross others where it turns.
- `layouts` has just the board's branches, each with the names that `layout` gives, in that order.
- `crossings` lists just those that cross by the rule in [Jumpers](#jumpers), each once, in laying
  order. It isn't proved that this rule finds every crossing on a real board.
- For each branch of a route, in order, `place` names the nearest wire on the left in the layout
  that's down, or none if there isn't one.
- After any run of lays, pulls and retapings, wires that were put in the places given lie as in the
  layout, without those that are up.
- `layout`, `crossings` and `place` are refused exactly when the name is unknown.

Taping, where wires include jumpers:

- `assemble` asks `job_for` exactly once for each branch that has wires, and for no other. It runs
  no job, and hands over an assembly in which no wire is down and each of those branches is waiting.
  It calls `work` once, and fails if that does.
- `lay` runs a branch's job exactly when the branch was waiting and all of its wires are now down.
  Over any run of lays, pulls and retapings, the job runs once if that happens, and otherwise never.
  That it's the job which `job_for` gave for that branch is only tested.
- On a new assembly, following the laying order is never refused, and runs every job exactly once.
- A branch has a status exactly when it has wires. It never shows as taped while one of them is up,
  or as waiting once they're all down. `branches_with` lists just the branches that have the status,
  each once.
- Pulling a wire flags each taped branch on its route, and changes no other status. Only
  `mark_retaped` on that branch clears the flag, and it's accepted exactly when the branch has wires
  and they're all down.
- A refused report gives the right `ReportError`, and the wire that `wire_missing` names really is
  missing from that branch.

Bookmarks:

- A bookmark is accepted on the board that it was taken on, whatever the names are. That it also
  works in another run, on a board that's built again by the same calls, is only tested.
- `carry_on` then calls `work` once, with the same wires down, the same status for each branch and
  the same place for each wire. The rules above for places and taping go on holding from there.
- Taking a bookmark runs no job, and neither does carrying on from one.
- `carry_on` asks `job_for` exactly once for each branch that was waiting, and for no other.
- A bookmark is refused as `:another_board` on a board that differs in any branch, wire or jumper.
- Whatever the text is, a refusal asks for no job and doesn't call `work`.

A refused call changes nothing, and no lookup or arithmetic in the package can panic.

### Where the proofs stop

- The proofs are about calls that return. Your job, `job_for` or `work` may still panic or wait
  forever, and then the jobs that were due after it don't run.
- "Runs a job" means that the job is called, and not that it finishes its work. One that runs out of
  time still leaves its branch shown as taped.
- The rules about `assemble` and `carry_on` are proved for any board, but with simple examples of
  `job_for` and `work` in place of yours. Those are in proved.stet.
- A restart is proved from the moment that its bookmark was taken, with the text unchanged. Saving
  it, and using the latest one, are up to you. A job that ran after that moment will run again.
- The package can't see the real board, so nothing checks that a wire was put in its place.
- The rules about crossing cover where wires leave a branch, going outward. An ordinary wire that
  starts partway out may start in the middle of a bundle, so enter one that has a connector there as
  a jumper.
- If you change jobs.stet: the proofs count only the jobs that are called through `Jobs.run`. They
  wouldn't notice new code in that file that called a job directly, or handed one out.

### What else is only tested

- The order of jobs that are due together, of the calls of `job_for`, and of `branches_with`.
- Which `BoardError` a refusal gives, and the text of every error.
- That wires keep their order from a branch into its fork, and that two jumpers which swap sides
  along the way are listed as crossing.
- That due jobs get 5 s more after a cancel or a time limit, and that the caller is told of it.
- That text which is cut short, damaged or no bookmark at all is refused as `:not_a_bookmark`.
- That a failure of `work` passes through `carry_on`.
- That harnesses built at the same time don't affect each other.
- That a program which copies an assembly, and so could run a job twice, doesn't compile.
- That another project can import the package with just the one grant.
- All that's said of the restart example. It's compared with a model, with labels that fail and runs
  that are interrupted, and is run several at a time with kills, power cuts and a failing disk.
- That `layouts` takes seconds at most, on boards of up to 200,000 branches.

The tests also compare the package with plain models on generated boards, reports and restarts. They
build one harness of 200,000 wires. On boards of 20,000, a third of them jumpers, they ask every
place, and restart halfway.
