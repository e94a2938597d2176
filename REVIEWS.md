# Reviews

## 2027-01-07, at 6ab31a5

**No bug found.** These were tried from another project that imports the package:

- 4,000 random boards, each with three restarts, against a separate model of the order, layouts,
  crossings, places, jobs and statuses. Names were empty, long or alike, or had NUL, quotes, line
  breaks or JSON in them. Every answer matched, and a board with one wire changed was refused.
- About 100,000 cut, doubled or altered bookmarks. Each was refused as not being one, unless it was
  still the same JSON.
- Jobs that wait, save, set time limits or start tasks, with `lay` canceled or out of time.
- README.md's restart program as a release, with an unknown wire, a repeated one and a spoiled file.
- Placing, laying, restarting and pulling, with many ties and in reverse order. 20,000 wires took
  under 2 s, and 200,000 up to 26 s.

### For the owner to decide

README.md names each of these gaps, but each could hurt a user. The worst is first.

1. **An old bookmark hides a flag.** Lay a trunk's only wire, take a bookmark, and pull the wire.
   Carrying on from that bookmark shows the trunk as taped, with no warning. The ticket allows this.
2. **A leftover bookmark silences the next harness.** Run README.md's program with `radio horn`, and
   again for a second harness. The second run prints no label, and succeeds. Should the example
   remove its file once every branch is taped?
3. **Even an orderly shutdown prints a label twice.** Put that program inside
   `sockets.until_signal`, give it a job that takes 1 s, and send SIGTERM during `lay("radio")`. The
   job gets its extra time and prints, but the save is refused, so the next run prints dash's label
   again. With the save inside `as_cleanup`, it printed once. Should the example do that?
4. **A job that runs out of time counts as done.** With two jobs of 6 s and a limit of 0.5 s on
   `lay`, neither finished, and both branches showed as taped. The jumper ticket accepted this, but
   a bookmark now keeps those statuses, so a restart no longer brings the labels back.
5. **Asking for every layout or every crossing can take minutes.** On the board in
   test/large_restart.stet (20,000 wires, 20,100 branches), all the layouts took 215 s. All the
   crossings, 89 million entries, took 424 s. With 20,000 wires on 511 branches, they took 0.5 s and
   8 s. Are boards with that many branches real?
6. **A wire that starts partway out can be boxed in.** A and B run through trunk and door, and exit
   left and right. C starts in door, and goes on into its fork. Door's layout is A, C, B, and C has
   no crossings listed, though it has one if it starts at a connector. The jumper ticket says to
   enter such a wire as a jumper.

The question in NOTES.md is still open. A flag does outlast a restart, and its job isn't run again,
which is what SPEC.md asks for.
