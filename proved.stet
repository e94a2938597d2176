// Rules that span several calls. This file is only here for its proofs.

import ./layup { Assembly }

pub type Report = laid(Text) | pulled(Text) | retaped(Text)

// Whatever is reported, and in whatever order, a branch's job runs once if the branch stops
// waiting, and otherwise not at all.
pub fn job_runs_once(edit assembly: Assembly, reports: [Report], watched: Str) {
  require assembly.status(watched) == :waiting
  claim Assembly.run_job(branch: watched).calls.size == assembly.runs_so_far(watched)

  for report in reports {
    invariant Assembly.run_job(branch: watched).calls.size == assembly.runs_so_far(watched)

    apply(edit assembly, report)
  }
}

// Nothing clears a flag but a report that this very branch was retaped.
pub fn flag_stays(edit assembly: Assembly, reports: [Report], watched: Str) {
  require assembly.status(watched) == :needs_retaping
  require every report in reports { not (report is :retaped(branch) and branch == watched) }
  claim assembly.status(watched) == :needs_retaping

  for report in reports {
    invariant assembly.status(watched) == :needs_retaping

    apply(edit assembly, report)
  }
}

// A report that's refused is skipped, so that the rules cover what comes after one.
fn apply(edit assembly: Assembly, report: Report) {
  claim every branch: Text {
    if (old assembly).status(branch) == :needs_retaping {
      assembly.status(branch) == :needs_retaping or (report is :retaped(name) and name == branch)
    }
  }

  match report {
    :laid(wire) => assembly.lay(wire) catch _ {}
    :pulled(wire) => assembly.pull(wire) catch _ {}
    :retaped(branch) => assembly.mark_retaped(branch) catch _ {}
  }
}
