# Reviews

## 2027-01-07, at 6ab31a5

**No bug found.** These were tried from another project that imports the package:

- 4,000 random boards, each with three restarts, against a separate model of the order, layouts,
  crossings, places, jobs and statuses. Names were empty, long or alike, or had NUL, quotes, line
  breaks or JSON in them. Every answer matched, and a board with one wire changed was refused.
- About 100,000 cut, doubled or altered bookmarks. Each was refused as not being one, unless it was
  still the same JSON.
- Jobs that wait, save, set time limits or start tasks, with `lay` canceled or out of time.
- README.md's restart program as a release, with an unknown wire, a repeated one and a spoiled file.
- Placing, laying, restarting and pulling, with many ties and in reverse order. 20,000 wires took
  under 2 s, and 200,000 up to 26 s.

### For the owner to decide

README.md names each of these gaps, but each could hurt a user. The worst is first.

1. **An old bookmark hides a flag.** Lay a trunk's only wire, take a bookmark, and pull the wire.
   Carrying on from that bookmark shows the trunk as taped, with no warning. The ticket allows this.
2. **A leftover bookmark silences the next harness.** Run README.md's program with `radio horn`, and
   again for a second harness. The second run prints no label, and succeeds. Should the example
   remove its file once every branch is taped?
3. **Even an orderly shutdown prints a label twice.** Put that program inside
   `sockets.until_signal`, give it a job that takes 1 s, and send SIGTERM during `lay("radio")`. The
   job gets its extra time and prints, but the save is refused, so the next run prints dash's label
   again. With the save inside `as_cleanup`, it printed once. Should the example do that?
4. **A job that runs out of time counts as done.** With two jobs of 6 s and a limit of 0.5 s on
   `lay`, neither finished, and both branches showed as taped. The jumper ticket accepted this, but
   a bookmark now keeps those statuses, so a restart no longer brings the labels back.
5. **Asking for every layout or every crossing can take minutes.** On the board in
   test/large_restart.stet (20,000 wires, 20,100 branches), all the layouts took 215 s. All the
   crossings, 89 million entries, took 424 s. With 20,000 wires on 511 branches, they took 0.5 s and
   8 s. Are boards with that many branches real?
6. **A wire that starts partway out can be boxed in.** A and B run through trunk and door, and exit
   left and right. C starts in door, and goes on into its fork. Door's layout is A, C, B, and C has
   no crossings listed, though it has one if it starts at a connector. The jumper ticket says to
   enter such a wire as a jumper.

The question in NOTES.md is still open. A flag does outlast a restart, and its job isn't run again,
which is what SPEC.md asks for.

## 2027-01-07, at 330720e

**No bug found.** This review looked where the one above didn't, again from other projects:

- Whether `crossings` finds the real crossings, which isn't proved. Every tree of up to 6 branches
  got two of each possible wire and jumper, and a separate model drew each junction from the
  layouts. Of 5.9 million pairs, just those that were listed crossed, each once. The model starts a
  wire inside its first branch, so it doesn't cover item 6 above.
- Bookmarks with a byte-order mark, CR LF or other indenting were accepted. One inside another, a
  repeated field, millions of nested brackets and a huge number were refused at once. Forged ones
  with a right checksum were believed, as README.md says, unless they named an unknown wire or branch.
- Native and JavaScript builds wrote the same bookmark for a board with odd names, and read it back.
- README.md's restart program, killed at a random moment 2,000 times. No label was lost and no file
  was spoiled. 504 runs repeated one label, as README.md warns. A linked file stayed a link.
- Four time limits in a row, a lost race, a harness built inside a job, and README.md's advice on
  `tasks.uncanceled`. Every job finished. A server whose caller hung up mid-job ran that job once.
- Changing the board during the work, editing private fields, and laying from another task. None of
  these compiles.
- A chain of 300,000 branches, a million wires or empty branches, and 300,000 jumpers between the
  same exits each took about 3 s or less to place, lay and restart. A bookmark of 450 MB worked too.
  Saving after each of 20,000 reports took 9 ms a report, or 3 minutes in all.

### For the owner to decide

These add to the six above. Each is in a part that README.md leaves to the caller. The worst is first.

7. **Two runs at once silently lose a report.** Start README.md's program with `radio`, and at the
   same moment with `horn`. In 190 of 200 tries both succeeded, the bookmark had only one of the two
   wires, and trunk's label didn't print. Two requests to a server that carries on and saves in the
   same way also lost one. README.md warns of old bookmarks, but not of sharing one. Should it say
   that only one program may work on a harness at a time, or should the example lock its file?
8. **A label that couldn't be written is saved as done.** Run that program with `radio > /dev/full`.
   It reports the failed output and exits with 101, but has saved dash as taped. Running it again
   with `radio horn` prints only trunk's label, so dash never gets one. Should the example show a job
   that deals with a failed print?
9. **A job that keeps panicking blocks the rest.** One wire runs through b0, b1 and b2, and b1's job
   panics. Each try of `lay` from the last bookmark prints b0's label again, and never reaches b2's.
10. **Carrying on in each request can be too slow for a server.** On the board in
    test/large_restart.stet, a request that carried on, laid one wire and saved was close to the
    server's default limit of 250 ms of CPU, and some were stopped with a 500. With 2,000 wires it
    took 20 ms. Is that a use that matters?
