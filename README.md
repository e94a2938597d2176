# layup

A Stet package that orders a harness's wires for laying on a formboard, and runs each branch's
taping job once its last wire is down. SPEC.md has the brief.
