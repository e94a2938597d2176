# layup

layup is a Stet package for building wire harnesses. A harness is built on a *formboard*, which is a
board with channels that fork like a tree. Each stretch of channel is a *branch*, and the first is
the *trunk*. Workers lay the wires one by one, and each wire leaves by an *exit*, on the left or the
right at the far end of a branch. Once a branch has all of its wires, they *tape* it into a bundle.

The package works out an order to lay the wires in, so that none has to cross another to reach its
exit. It also holds a *job* of yours for each branch, such as printing a label, and runs that job
when the branch's last wire is reported down. If a wire is pulled up after its branch was taped, the
branch is *flagged* as needing to be taped again.

## Building a harness

With `LAYUP` set to the full path of this folder, these commands make a project that uses the
package. The last adds a grant below the package's entry in package.stet. You need that grant to
call `lay`, and the package needs no other.

```sh
stet new station tool empty
cd station
stet add "$LAYUP" shop/layup
echo '  may use tasks' >> package.stet
```

Put this program in src/main.stet, and run it with `stet run`. There's a copy in demo/main.stet.

```stet
import shop/layup { Board, Job }

fn print_label(branch: Str) -> Job { () => Console.print("  label: {branch}") }

fn main() {
  var board = Board.new("trunk")
  board.add_branch("dash", parent: "trunk")  // Forks are added from left to right.
  board.add_branch("door", parent: "trunk")
  board.add_wire("lock", ["trunk", "door"], :right)
  board.add_wire("radio", ["trunk", "dash"], :left)
  board.add_wire("mirror", ["trunk", "door"], :left)

  layup.assemble(board, print_label, (edit assembly) => {
    for wire in board.laying_order() {
      Console.print("lay {wire.name}")
      assembly.lay(wire.name)
    }

    assembly.pull("lock")
    assembly.lay("lock")
    for branch in assembly.branches_with(:needs_retaping) {
      Console.print("retape {branch}")
      assembly.mark_retaped(branch)
    }
  })
}
```

```text
lay radio
  label: dash
lay mirror
lay lock
  label: trunk
  label: door
retape trunk
retape door
```

## The board

This is the board of that program. Left and right are as seen facing outward, away from the trunk.

```text
                    radio
           ┌─ dash ───┘           ↑ left
── trunk ──┤        mirror        → outward
           └─ door ───┤           ↓ right
                    lock
```

At a branch's far end, its ways out are its left exit, its forks in the order that they were added,
and its right exit. For an exit partway along a channel, make that two branches.

A wire's *route* lists the branches that it runs through. An *ordinary wire* starts in any branch,
only goes outward, and exits at the end of its last branch. A *jumper* runs from one exit to
another. Wires lie side by side, and a branch's *layout* is their order from left to right. In the
laying order, each ordinary wire goes down to the right of those before it.

| Call | What it does |
|-|-|
| `Board.new(trunk)` | Makes a board with one branch. |
| `board.add_branch(name, parent)` | Adds a fork at the end of `parent`, to the right of its others. |
| `board.add_wire(name, route, exit)` | Adds an ordinary wire. |
| `board.add_jumper(name, first, second)` | Adds a jumper between two exits, each an `End { branch, side }`. |
| `board.laying_order()` | Returns the wires in the order to lay them, with the jumpers last. |
| `board.layout(branch)` | Returns a branch's wires and jumpers from left to right. |
| `board.layouts()` | Returns a map from each branch, in the order added, to the names in its layout. A branch with no wires has an empty one. |
| `board.crossings(wire)` | Returns those that a wire or a jumper crosses, in laying order. |
| `board.wires` | Maps each name to its wire or jumper. The two kinds share one set of names. |

A branch or a wire fails with a `BoardError` for a repeated name, an unknown branch, or a route
that's empty or doesn't join up. A jumper fails with a `JumperError` for a repeated name, an unknown
branch, or two ends on one branch. `layout` and `crossings` fail with a `LookupError` for an unknown
name. Each call of those two looks through the whole board, so to get every layout, call `layouts`.

## Jumpers

A jumper's *meeting branch* is the outermost one that both of its ends are on or beyond. Its route
goes inward from the first end, turns at that branch's far end, and goes outward to the second. The
meeting branch isn't on the route. This program adds a jumper to the same board:

```stet
import shop/layup { Board, End }

fn main() {
  var board = Board.new("trunk")
  for fork in ["dash", "door"] { board.add_branch(fork, parent: "trunk") }
  board.add_wire("lock", ["trunk", "door"], :right)
  board.add_wire("radio", ["trunk", "dash"], :left)
  board.add_wire("mirror", ["trunk", "door"], :left)
  first = End { branch: "door", side: :right }
  board.add_jumper("chime", first, End { branch: "dash", side: :left })

  Console.print("chime runs through {board.wires["chime"].route.join(", ")}")
  for wire in board.crossings("chime") { Console.print("chime crosses {wire.name}") }
  for branch, wires in board.layouts() { Console.print("{branch}: {wires.join(", ")}") }
}
```

```text
chime runs through door, dash
chime crosses mirror
trunk: radio, mirror, lock
dash: radio, chime
door: mirror, chime, lock
```

A jumper is a `Wire` whose `jumper` field isn't none. That field has its `first` and `second` ends,
its `meeting` branch, and how many `inward_steps` of its route come before the turn. The wire's
`exit` is the side of its second end.

A layout is sorted by the exit that each wire reaches going outward. At one exit, jumpers whose
other end is further left come first, then ordinary wires in the order added, then jumpers whose
other end is further right. Within either group of jumpers, the one whose other end is further right
lies further left. Those that share both exits lie in the order added toward the left-hand exit, and
reversed toward the other.

A jumper crosses an ordinary wire that runs through its meeting branch and exits strictly between
its exits. Two jumpers cross when each has an exit strictly between the other's.

## Taping

`layup.assemble(board, job_for, work)` builds one harness. It calls `job_for` to get the job of each
branch that has wires, and then `work`, which gets an `Assembly` to report to. An assembly is only
kept in memory. Here a jumper counts as a wire of each branch on its route, and is laid and pulled
whole. Wires may be laid in any order, so ask for the place of a jumper, or of a wire that's out of
turn.

| Call | What it does |
|-|-|
| `assembly.place(wire)` | Says where a wire goes now, whether it's up or down. Each `Place` has a `branch` of its route, and `on_left`, the nearest wire on its left that's down. It goes just right of that one, or at the left edge if there's none. |
| `assembly.lay(wire)` | Reports a wire down, and runs the jobs of the branches that it completes for the first time. |
| `assembly.pull(wire)` | Reports a wire up, and flags the taped branches on its route. |
| `assembly.mark_retaped(branch)` | Clears a branch's flag. All of its wires have to be down. |
| `assembly.status(branch)` | Returns `:waiting`, `:taped` or `:needs_retaping`, or none if no wire runs through such a branch. |
| `assembly.branches_with(status)` | Lists the branches that have that status. |
| `assembly.bookmark()` | Returns text to carry on from after a restart. It changes nothing. |

A report or a `place` that's refused fails with a `ReportError`. A job can use your ports and wait.
It can't fail and is never run again, so it has to deal with a jammed printer itself.

If your task is canceled or its time limit passes, the jobs that are due get 5 s more between them,
which is the most that Stet lets a package add. Your own cleanups share that time. After it, the
jobs are still called and their branches show as taped, but their waits, saves and sends fail. So
wrap a job that may need longer in `tasks.uncanceled`. A `tasks.within` around `lay` returns
`:cut_short` if the interruption came before the jobs had ended, even if they then finished.

## Carrying on after a restart

The package touches no file, so save the text from `assembly.bookmark()` yourself. Each *bookmark*
describes the whole board, in about 100 bytes for each wire if names are short. After a restart,
build the board again by the same calls, and call `layup.carry_on(board, bookmark, job_for, work)`
in place of `assemble`. The work goes on from where it was, so **a branch that was flagged is still
flagged**, even if its wires are all down.

`carry_on` may fail with a `BookmarkError`. That's `:not_a_bookmark` for text that isn't a whole
bookmark, and `:another_board` if the board differs in any branch, wire or jumper. A checksum
catches text that was damaged, but not a forgery.

- **A bookmark knows only what was reported before it was taken, and nothing stops you from using an
  old one.** Later reports are lost: a job that ran since will run again, a wire that was pulled
  since counts as down, and a flag that was raised since is gone. So save one after every report,
  including `pull` and `mark_retaped`. Even then, a crash between a `lay` and its save, or a save
  that fails, repeats that `lay`'s jobs.
- **A bookmark doesn't say which harness it's from,** so remove it before you start the next one on
  that board.
- **You have to keep others away from a bookmark, from reading it until your last save.** Otherwise
  one saves over another's reports.

### The restart example

[demo/shifts.stet](demo/shifts.stet) is a program to copy. It lays the wires that are named on its
command line, prints a label for each branch that they complete, and saves to harness.bookmark. It
won't build in the project above until you add this `may edit` line to that project's package.stet,
just below `limits src/main.stet`:

```text
limits src/main.stet
  may edit harness.bookmark, harness.lock
```

Then copy it in, and run it twice. The first run prints dash's label, and the second only trunk's.

```sh
sed 's|^import layup|import shop/layup|' "$LAYUP/demo/shifts.stet" > src/main.stet
stet run -- radio
stet run -- radio horn
```

- **A report is saved only once its labels are written.** If one can't be, the program says so and
  fails. It saves nothing of that report and takes no later one, but earlier reports stay saved.
  Reporting that wire again may repeat a label that did come out, which is better than losing one.
- **A report whose labels came out is saved,** even if the work was canceled or its time limit
  passed meanwhile. Its labels get 5 s more between them, and its save as long as it takes. If any
  wires are left, the run then fails without reporting them.
- **Runs take turns,** by a lock on harness.lock that ends with the run, even if it's killed. Leave
  that file in place.
- **A finished harness is refused.** If every branch is already taped when a run starts, it prints
  no label, leaves the bookmark as it was, and fails. Remove harness.bookmark to start the next.

## What's proved

`stet prove` proves these rules. Each names the functions whose claims state it, and each group
names the files that those are in.

The board and its order, in board.stet and order.stet:

- A new board has only its trunk (`Board.new`). A branch is accepted exactly when its name is new
  and its parent is on the board, and it becomes that parent's rightmost fork (`add_branch`).
- An ordinary wire is accepted exactly when its name is new and its route joins up, going outward
  (`add_wire`).
- A jumper is accepted exactly when its name is new and its ends are on two branches of the board,
  and otherwise gets the first `JumperError` that applies (`add_jumper`). Its route leads in from
  its first end to the meeting branch, and out to its second (the type `Board`).
- Every board has a laying order, with each wire and jumper in it exactly once. Ordinary wires that
  share an exit stay in the order that they were added. Jumpers come last, in the order that they
  were added (`laying_order`).
- Within every branch, no two ordinary wires in the order cross at an exit or a fork, and none lies
  between another and its exit unless it leaves there too (`laying_order`).

Layouts, crossings and places, in layout.stet, crossings.stet, layup.stet and proved/placing.stet:

- A branch's layout has just the wires and jumpers that run through it, each once, sorted as
  [Jumpers](#jumpers) says. No two of them cross at that branch's exits or forks (`layout`).
- `layouts` has just the board's branches, each with the names that `layout` gives, in that order.
- `crossings` lists just those that cross by the rule in [Jumpers](#jumpers), each once, in laying
  order.
- For each branch of a route, in order, `place` names the nearest wire on the left in the layout
  that's down, or none if there isn't one.
- After any run of lays, pulls and retapings, wires that were put in the places given lie as in the
  layout, without those that are up (`places_make_layout`).
- `layout`, `crossings` and `place` are refused exactly when the name is unknown.

Starting, in proved/starting.stet:

- `assemble` asks `job_for` exactly once for each branch that has wires, and for no other
  (`asks_for_each_job_once`).
- It runs no job, and calls `work` once, with no wire down and each of those branches waiting
  (`starts_fresh`). It fails if `work` does (`failure_ends_assembly`).

Taping, in layup.stet and proved/taping.stet:

- `lay` runs a branch's job exactly when the branch was waiting and all of its wires are now down.
  Over any run of lays, pulls and retapings, the job runs once if that happens, and otherwise never
  (`job_runs_once`, `calls_job_once`).
- On a new assembly, following the laying order is never refused, and runs every job exactly once
  (`order_tapes_every_branch`).
- A branch has a status exactly when it has wires. It never shows as taped while one of them is up,
  or as waiting once they're all down (`status`). `branches_with` lists just the branches that have
  the status, each once.
- `pull` flags each taped branch on the wire's route, and changes no other status. Only retaping
  that branch clears the flag (`flag_stays`), and `mark_retaped` is accepted exactly when the branch
  has wires and they're all down.
- A refused report gives the right `ReportError`, and the wire that `wire_missing` names really is
  missing from that branch (`lay`, `pull`, `mark_retaped`).

Bookmarks, in proved/restarting.stet:

- A bookmark is accepted on the board that it was taken on, whatever the names are. `carry_on` then
  calls `work` once, with the same wires down and the same status for each branch. Neither taking it
  nor carrying on runs a job (`restart_changes_nothing`).
- Each wire has the same place (`restart_keeps_place`), and the rules above for places and taping go
  on holding from there.
- `carry_on` asks `job_for` exactly once for each branch that was waiting, and for no other
  (`restart_asks_for_waiting_jobs`).
- A bookmark is refused as `:another_board` on any board that differs (`other_board_is_refused`).
- Whatever the text is, a refusal asks for no job and doesn't call `work`
  (`refusal_starts_nothing`).

A refused call changes nothing (`add_branch`, `add_wire`, `add_jumper` and the type `Assembly`). No
lookup or arithmetic in the package can panic (`must not panic`, in layup.stet).

### Where the proofs stop

- The proofs are about calls that return. Your job, `job_for` or `work` may still panic or wait
  forever, and then the jobs that were due after it don't run.
- "Runs a job" means that the job is called, and not that it finishes its work.
- The rules about `assemble` and `carry_on` are proved for any board, but with simple examples of
  `job_for` and `work` in place of yours.
- A restart is proved from the moment that its bookmark was taken, with the text unchanged.
- The package can't see the real board, so nothing checks that a wire was put in its place, and it
  isn't proved that the rule for `crossings` finds every crossing there.
- A jumper isn't in the layout of its meeting branch, so it can still cross others where it turns.
- The rules about crossing cover where wires leave a branch, going outward. An ordinary wire that
  starts partway out may start in the middle of a bundle, so enter one that has a connector there as
  a jumper.
- If you change jobs.stet: the proofs count only the jobs that are called through `Jobs.run`. They
  wouldn't notice new code in that file that called a job directly, or handed one out.

## What's only tested

`stet test --scripts` checks these:

- The job that runs for a branch is the one that `job_for` gave for it.
- Jobs that are due together, the calls of `job_for`, and `branches_with` are each in the order that
  NOTES.md gives.
- A refusal gives the right `BoardError`, and every error has the right text.
- Wires keep their order from a branch into its fork, and two jumpers that swap sides along the way
  are listed as crossing.
- Due jobs get 5 s more after a cancel or a time limit, and the caller is told of it.
- A bookmark works in another run, on a board that's built again by the same calls.
- Text that's cut short, damaged or no bookmark at all is refused as `:not_a_bookmark`.
- A failure of `work` passes through `carry_on`.
- Harnesses that are built at the same time don't affect each other.
- A program that copies an assembly, and so could run a job twice, doesn't compile.
- The examples on this page run as shown in a new project, where the package has just the one grant.
- The restart example does all that's said of it. It's compared with a model, with labels that fail
  and runs that are interrupted, and is run several at a time with kills, power cuts and a failing
  disk.
- `layouts` takes seconds at most, on boards of up to 200,000 branches.

The tests also compare the package with plain models on generated boards, reports and restarts. They
build one harness of 200,000 wires. On boards of 20,000, a third of them jumpers, they ask every
place, and restart halfway.
