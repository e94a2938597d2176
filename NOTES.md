# Notes

## Rules that must always hold
1. The laying order has each wire and jumper exactly once.
2. Within a branch, no two wires cross at an exit. That holds for ordinary wires that are laid in
   the laying order. It also holds for wires and jumpers that are put in the places given, which lie
   as in the layout after any order of laying and pulling.
3. A branch has the same layout however it's asked for.
4. A branch's job runs once all of its wires and jumpers are down, and never before. It never runs
   again, even if a wire is pulled and laid again or the branch is retaped.
5. A branch that loses a wire after it was taped is flagged, and stays flagged until it's retaped.
6. Taking a bookmark and carrying on from it runs no job. The same wires are down, every wire's
   place is as it was, and rules 4 and 5 still hold for what was reported before it was taken.
7. The restart example never saves a branch as taped whose label couldn't be written.
8. A wire that a successful run of the example reported is in its bookmark, whatever other runs
   there were.

## Other rules
- A jumper is refused for a repeated name, then for an unknown branch (first end first), and then
  for two ends on one branch. Each message names the jumper.
- A report that's already true changes nothing and isn't an error: laying a wire that's down,
  pulling one that's up, or retaping a branch that's taped.
- Jobs that are due together run one after another, in the order of the wire's route, and have all
  finished when `lay` returns.
- `branches_with` lists branches in the order that routes first reach them, taking the wires and
  jumpers together in the order that they were added. `assemble` and `carry_on` ask for their
  jobs in that order too.
- Names are compared exactly, and a wire may have the same name as a branch.
- A board whose branches, or whose wires and jumpers, were added in another order counts as another
  board. So does one that differs only in a branch with no wires.
- A damaged bookmark is refused as not being a bookmark, whichever board it's tried on. White space
  around one, such as a final line break, isn't damage.
- A run of the restart example waits for its turn for as long as it takes. Waiting runs go in no
  set order.
- The example refuses a finished harness even if no wire is named. One with a flagged branch isn't
  finished.
