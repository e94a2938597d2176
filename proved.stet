// Rules that span several calls. They're only here for their proofs, with a file in proved/ for
// each subject, and this one has what those share. A rule about one call is a claim on that
// function.

part proved/starting, proved/taping, proved/placing, proved/restarting

must be proved

import ./board
import ./bookmarks
import ./jobs { call_once }
import ./layup { Assembly, Board, BookmarkError, Job, ReportError }
import ./places { Place, is_place }
import ./progress { Progress, has_wires }

// Anything that a worker can report.
pub type Report = laid(Text) | pulled(Text) | retaped(Text)

// Stands for whatever a caller does when it's asked for a job, such as numbering a label.
pub port Serials {
  reserve(branch: Text)
}

// This and the next stand for a caller's job_for.
fn idle_job(_branch: Str) -> Job {
  () => {}
}

fn numbered_job(branch: Str) -> Job {
  Serials.reserve(branch)
  idle_job(branch)
}
