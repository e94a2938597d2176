// Saves the progress on one harness as text, and reads it back for the same board.

import crc
import json { Json }
import ./board { Board, Plan }
import ./progress { Progress, has_wires, settled_by_down_and_flagged }

pub type BookmarkError = not_a_bookmark | another_board

BookmarkError is Shown {
  fn text(self) -> Text {
    match self {
      :not_a_bookmark => "this text isn't a whole bookmark"
      :another_board => "this bookmark is from another board"
    }
  }
}

// The wires that are down say whether a branch is waiting or taped, but not whether it's flagged.
data Bookmark is Json { board: Plan, down: List<Text>, flagged: List<Text> }

// Without the checksum, text that had lost a name could still pass for a bookmark.
data Saved { bookmark: Bookmark, checksum: u32 }

Saved is Json { is_saved = true }

pub fn write(formboard: Board, progress: Progress) -> Text {
  bookmark = Bookmark {
    board: formboard.plan(),
    down: progress.down.keys(),
    flagged: progress.branches_with(:needs_retaping),
  }

  checksum = checksum_of(bookmark)
  json.encode(Saved { bookmark, checksum })
}

pub fn restore(formboard: Board, text: Str) -> Progress fails BookmarkError {
  claim if succeeds { identical(result.wires, formboard.wires) }

  Saved { bookmark, checksum } = json.decode_saved<Saved>(text) catch _ { fail :not_a_bookmark }
  if checksum != checksum_of(bookmark) { fail :not_a_bookmark }
  if bookmark.board != formboard.plan() { fail :another_board }

  // No assembly would have named a wire or a bundle that isn't on its board.
  Progress.restored(formboard.wires, bookmark.down, bookmark.flagged) catch _ {
    fail :not_a_bookmark
  }
}

fn checksum_of(bookmark: Bookmark) -> u32 { crc.crc32(0, json.encode(bookmark)) }

pub proof fn reads_back(formboard: Board, progress: Progress) {
  require identical(progress.wires, formboard.wires)
  claim restore(formboard, write(formboard, progress)).is_like(progress)

  spec down = progress.down.keys()
  spec flagged = progress.branches_with(:needs_retaping)
  prove progress.is_at(down, flagged)
  prove every wire in down { formboard.wires.has(wire) }
  prove every branch in flagged { has_wires(progress.wires, branch) }
  prove Progress.restored(formboard.wires, down, flagged) succeeds
  settled_by_down_and_flagged(
    Progress.restored(formboard.wires, down, flagged),
    progress,
    down,
    flagged,
  )
}

pub proof fn other_plan_is_refused(formboard: Board, progress: Progress, other: Board) {
  require other.plan() != formboard.plan()
  claim restore(other, write(formboard, progress)) fails :another_board
}
