// Saves the progress on one harness as text, and reads it back for the same board.

import crc
import json { Json }
import ./board { Board, Plan }
import ./progress { Progress }

pub type BookmarkError = not_a_bookmark | another_board

BookmarkError is Shown {
  fn text(self) -> Text {
    match self {
      :not_a_bookmark => "this text isn't a whole bookmark"
      :another_board => "this bookmark is from another board"
    }
  }
}

// The wires that are down say whether a branch is waiting or taped, but not whether it's flagged.
data Bookmark is Json { board: Plan, down: List<Text>, flagged: List<Text> }

// Without the checksum, text that had lost a name could still pass for a bookmark.
data Saved { bookmark: Bookmark, checksum: u32 }

Saved is Json { is_saved = true }

pub fn write(formboard: Board, progress: Progress) -> Text {
  bookmark = Bookmark {
    board: formboard.plan(),
    down: progress.down.keys(),
    flagged: progress.branches_with(:needs_retaping),
  }

  checksum = checksum_of(bookmark)
  json.encode(Saved { bookmark, checksum })
}

pub fn restore(formboard: Board, text: Str) -> Progress fails BookmarkError {
  Saved { bookmark, checksum } = json.decode_saved<Saved>(text) catch _ { fail :not_a_bookmark }
  if checksum != checksum_of(bookmark) { fail :not_a_bookmark }
  if bookmark.board != formboard.plan() { fail :another_board }

  // No assembly would have named a wire or a bundle that isn't on its board.
  Progress.restored(formboard.wires, bookmark.down, bookmark.flagged) catch _ {
    fail :not_a_bookmark
  }
}

fn checksum_of(bookmark: Bookmark) -> u32 { crc.crc32(0, json.encode(bookmark)) }
