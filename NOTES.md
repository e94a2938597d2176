# Notes

## Open questions
None.

## Rules that must always hold
1. The laying order has each wire and jumper exactly once.
2. Within every branch, no two ordinary wires in the order cross at an exit.
3. Wires and jumpers that are put in the places given, in any order of laying and pulling, lie as in
   the layout, and no two cross at an exit within a branch.
4. A branch's taping job never runs before all of its wires are down, including its jumpers.
5. A branch's job runs once its last wire is down, and never again, even if a wire is pulled and
   laid again.
6. A branch that loses a wire after it was taped is flagged, and stays flagged until it's retaped.

## Other rules
- An ordinary wire's route may not turn back toward the trunk.
- A jumper is refused for a repeated name, then for an unknown branch (first end first), and then
  for two ends on one branch. Each message names the jumper.
- Ordinary wires that share an exit are laid in the order that they were added.
- A branch with no wires has an empty layout, and no job.
- Retaping doesn't run the job again.
- A job that's due when the caller has no time left is still used up.
- A report that's already true changes nothing and isn't an error: laying a wire that's down,
  pulling one that's up, or retaping a branch that's taped.
- Jobs that are due together run one after another, in the order of the wire's route, and have all
  finished when `lay` returns.
- `branches_with` lists branches in the order that routes first reach them, taking the wires and
  jumpers together in the order that they were added. `assemble` asks for their jobs in that order
  too.
- Names are compared exactly, and a wire may have the same name as a branch.
