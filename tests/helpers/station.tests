// A taping station that remembers the branches that it was told to tape.
import layup { Job }

pub port Station {
  tape(branch: Str)
}

pub shared type FakeStation { pub taped: List<Text> = [] }

pub FakeStation is Station {
  fn tape(edit self, branch: Str) { @taped.push(branch) }
}

pub fn signal_station(branch: Str) -> Job { () => Station.tape(branch) }

// Numbers a label when its job is asked for.
pub port Serials {
  reserve(branch: Text)
}

pub fn numbered_job(branch: Str) -> Job {
  Serials.reserve(branch)
  signal_station(branch)
}
