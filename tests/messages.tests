// What a worker reads for each refusal. The names in a message all differ, so a swap shows.
import layup { BoardError, BookmarkError, JumperError, LookupError, ReportError }

fn board_message(error: BoardError) -> Text { "{error}" }

fn bookmark_message(error: BookmarkError) -> Text { "{error}" }

fn jumper_message(error: JumperError) -> Text { "{error}" }

fn lookup_message(error: LookupError) -> Text { "{error}" }

fn report_message(error: ReportError) -> Text { "{error}" }

test board_message {
  :repeated_branch("door")              => "there's already a branch named door"
  :unknown_parent("boot", "tail")       => "branch boot leaves tail, which isn't on the board"
  :repeated_wire("horn")                => "there's already a wire named horn"
  :empty_route("horn")                  => "wire horn has an empty route"
  :unknown_branch("lamp", "boot")       => "wire lamp runs through boot, which isn't on the board"
  :broken_route("lock", "dash", "door") => "wire lock goes from dash to door, which isn't its fork"
}

test bookmark_message {
  :not_a_bookmark => "this text isn't a whole bookmark"
  :another_board  => "this bookmark is from another board"
}

test jumper_message {
  :repeated_wire("heat")               => "there's already a wire named heat"
  :unknown_branch("horn", "roof")      => "jumper horn ends on roof, which isn't on the board"
  :ends_on_one_branch("loop", "latch") => "jumper loop has both of its ends on latch"
}

test lookup_message {
  :unknown_branch("roof") => "there's no branch named roof"
  :unknown_wire("horn")   => "there's no wire named horn"
}

test report_message {
  :unknown_wire("aerial")         => "there's no wire named aerial"
  :no_bundle("roof")              => "no wire runs through a branch named roof"
  :wire_missing("door", "mirror") => "branch door is still missing wire mirror"
}
