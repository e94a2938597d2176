# layup

A Stet package for building wire harnesses on a formboard. It works out an order to lay the wires
in so that none has to cross another to reach its exit. It also holds a taping job for each branch,
and runs that job when the branch's last wire is reported down.

Add it to your project with `stet add PATH/TO/layup shop/layup`. It needs no grants.

```stet
import shop/layup { Board, Job }

fn print_label(branch: Str) -> Job { () => Console.print("  label: {branch}") }

fn main() {
  var board = Board.new("trunk")
  board.add_branch("dash", parent: "trunk")  // Forks are added from left to right.
  board.add_branch("door", parent: "trunk")
  board.add_wire("lock", ["trunk", "door"], :right)
  board.add_wire("radio", ["trunk", "dash"], :left)
  board.add_wire("mirror", ["trunk", "door"], :left)

  layup.assemble(board, print_label, (edit assembly) => {
    for wire in board.laying_order() {
      Console.print("lay {wire.name}")
      assembly.lay(wire.name)
    }

    assembly.pull("lock")
    assembly.lay("lock")
    for branch in assembly.branches_with(:needs_retaping) {
      Console.print("retape {branch}")
      assembly.mark_retaped(branch)
    }
  })
}
```

demo/main.stet is the same program. It prints:

```text
lay radio
  label: dash
lay mirror
lay lock
  label: trunk
  label: door
retape trunk
retape door
```

## The board

```text
                    radio
           ┌─ dash ───┘           ↑ left
── trunk ──┤        mirror        → outward
           └─ door ───┤           ↓ right
                    lock
```

Left and right are as seen facing outward. Wires lie side by side, and each goes down to the right
of those before it. At a branch's far end, its ways out are its left exit, its forks in the order
they were added, and its right exit. For an exit partway along a channel, make that two branches.

| Call | What it does |
|-|-|
| `Board.new(trunk)` | Makes a board with one branch. |
| `board.add_branch(name, parent)` | Adds a fork at the end of `parent`, to the right of its others. |
| `board.add_wire(name, route, exit)` | Adds a wire. Its route starts in any branch and goes outward, and it exits at the end of the last one. |
| `board.laying_order()` | Returns the wires in the order to lay them. |

A repeated name, an unknown branch, or a route that's empty or doesn't join up fails with a
`BoardError`, and changes nothing.

## Taping

`layup.assemble(board, job_for, work)` builds one harness. It calls `job_for` to get the job of each
branch that has wires, and then `work`, which gets an `Assembly` to report to.

| Call | What it does |
|-|-|
| `assembly.lay(wire)` | Reports a wire down, and runs the jobs of the branches that it completes for the first time. |
| `assembly.pull(wire)` | Reports a wire up, and flags the taped branches on its route. |
| `assembly.mark_retaped(branch)` | Clears a branch's flag. All of its wires have to be down. |
| `assembly.status(branch)` | Returns `:waiting`, `:taped` or `:needs_retaping`, or none if no wire runs through such a branch. |
| `assembly.branches_with(status)` | Lists the branches that have that status. |

A report that's refused fails with a `ReportError`, and changes nothing. A job can use your ports
and wait. It can't fail and is never run again, so it has to deal with a jammed printer itself. An
assembly is only kept in memory, and a new one starts with no wires down.

## What's proved

- The laying order has each of the board's wires exactly once.
- Within every branch, no two wires in the order cross at an exit or a fork, and no wire lies
  between another and its exit unless it leaves there too.
- A wire is accepted exactly when its name is new and its route joins up, so every such board has
  an order.
- `lay` runs a branch's job exactly when the branch was waiting and all of its wires are now down.
  Over any run of lays, pulls and retapings, the job runs once if that happens, and otherwise never.
- A branch never shows as taped while one of its wires is up. Pulling a wire flags each taped
  branch on its route, and only `mark_retaped` on that branch, with its wires down, clears the flag.

The proofs about jobs count the calls of the two-line function that looks up a branch's job and
runs it. That it finds and runs the job that `job_for` gave is only tested. So are the order of
wires that share an exit, the order of jobs that are due together, and which error a refusal gives.
The tests compare the package with plain models on generated boards and reports, and build one
harness of 200,000 wires. Lookups and arithmetic are checked at run time where they aren't proved.
