# Notes

## Open questions
- **Can a wire run back toward the trunk?** SPEC.md gives a wire one route and one exit side, and
  promises an order for every board. That only holds if routes run outward: two wires that each
  join two tips of the tree can be forced to cross. So a route may start in any branch, but one
  that turns back is refused.
- **How does a wire get into the branch where it starts?** SPEC.md only gives it an exit. So one that
  starts partway out may begin between two wires that come from the trunk, which suits a splice. If
  it has a connector there, it has to cross one of them. Wires could be given an entry side too, but
  then some boards would have no order.
- **Should a wire that's laid out of turn be refused?** SPEC.md doesn't say, and one that's laid
  again is usually out of turn. So wires may be reported down in any order, and a bundle that this
  twists is taped with no warning. `lay` could instead refuse a wire's first laying while one that
  belongs to its left in the same branch is still up.
- **Which side does the first wire lie on?** SPEC.md doesn't say. Here wires lie side by side, and
  the first one laid is leftmost, as seen facing away from the trunk's start.
- **Does retaping run the job again?** SPEC.md says that a job runs exactly once, so it doesn't.
  The flag stays until someone reports that the branch was retaped.
- **Is a branch with no wires taped?** It has no last wire and no bundle, so it has no job.
- **What if there's no time left to run a job?** Once the caller is canceled or past its time limit,
  due jobs get 5 s more. One that comes after that is used up, though it can't wait, save or send.
  It could instead be held for a later report, but then a branch could have all of its wires down
  and not be taped, and its job might never run.

## Rules that must always hold
1. The laying order has each wire exactly once.
2. Within every branch, no two wires in the order cross at an exit.
3. A branch's taping job never runs before all of its wires are down.
4. A branch's job runs once its last wire is down, and never again, even if a wire is pulled and
   laid again.
5. A branch that loses a wire after it was taped is flagged, and stays flagged until it's retaped.

## Other rules
- Wires that share an exit are laid in the order that they were added.
- A report that's already true changes nothing and isn't an error: laying a wire that's down,
  pulling one that's up, or retaping a branch that's taped.
- Jobs that are due together run one after another, in the order of the wire's route, and have all
  finished when `lay` returns.
- `branches_with` lists branches in the order that routes first reach them, taking the wires in the
  order that they were added. `assemble` asks for their jobs in that order too.
- Names are compared exactly, and a wire may have the same name as a branch.
