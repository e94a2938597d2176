# Notes

## Open questions
None.

## Rules that must always hold
1. The laying order has each wire and jumper exactly once.
2. Within every branch, no two ordinary wires in the order cross at an exit.
3. Wires and jumpers that are put in the places given, in any order of laying and pulling, lie as in
   the layout, and no two cross at an exit within a branch.
4. A branch's taping job never runs before all of its wires are down, including its jumpers.
5. A branch's job runs once its last wire is down, and never again, even if a wire is pulled and
   laid again.
6. A branch that loses a wire after it was taped is flagged, and stays flagged until it's retaped.
7. After carrying on from a bookmark, the same wires are down, and every wire's place is as it was.
8. Taking a bookmark runs no job, and neither does carrying on from one.
9. The restart example never saves a branch as taped whose label couldn't be written.
10. A wire that a successful run of the example reported is in its bookmark, whatever other runs
    there were.
11. A branch has the same layout however it's asked for.

Rules 4 to 6 hold across a restart too, for what was reported before the bookmark was taken.

## Other rules
- An ordinary wire's route may not turn back toward the trunk.
- A jumper is refused for a repeated name, then for an unknown branch (first end first), and then
  for two ends on one branch. Each message names the jumper.
- Ordinary wires that share an exit are laid in the order that they were added.
- A branch with no wires has an empty layout, and no job.
- Retaping doesn't run the job again.
- A job that's due when the caller has no time left is still used up.
- A report that's already true changes nothing and isn't an error: laying a wire that's down,
  pulling one that's up, or retaping a branch that's taped.
- Jobs that are due together run one after another, in the order of the wire's route, and have all
  finished when `lay` returns.
- `branches_with` lists branches in the order that routes first reach them, taking the wires and
  jumpers together in the order that they were added. `assemble` and `carry_on` ask for their
  jobs in that order too.
- Names are compared exactly, and a wire may have the same name as a branch.
- A board whose branches, or whose wires and jumpers, were added in another order counts as another
  board. So does one that differs only in a branch with no wires.
- A damaged bookmark is refused as not being a bookmark, whichever board it's tried on. White space
  around one, such as a final line break, isn't damage.
- A run of the restart example waits for its turn for as long as it takes. Waiting runs go in no
  set order.
- The example refuses a finished harness even if no wire is named. One with a flagged branch isn't
  finished.
