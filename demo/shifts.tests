import json { Json }
import system { FakeDisk, FakeEnv, FakeLog, Stdout }
import tasks
import server/scenarios { check_concurrent, read_file, run_command }

// The example's board, on paper.
table Wire | route: [Str] {
  radio    | ["trunk", "dash"]
  horn     | ["trunk"]
}

fn names(wires: [Wire]) -> List<Text> { wires.map(wire => copy wire.name) }

// Returns the labels that are due as a wire is laid among those that are down.
fn labels_due(down: [Wire], wire: Wire) -> List<Text> {
  if down.has(wire) { return [] }
  still_up = Wire.all.filter(other => other != wire and not down.has(other))
  wire.route
    .filter(branch => not still_up.any(other => other.route.has(branch)))
    .map(branch => "label: {branch}")
}

// Standard output, which loses the label of a given try, counting from 0.
shared type Printer { jam_at: Int? = none, tries: Int = 0, labels: List<Text> = [] }

fn Printer.accept(edit self, line: Str) -> Bool {
  is_jammed = @jam_at == @tries
  @tries += 1
  if not is_jammed { @labels.push(line.trim()) }
  not is_jammed
}

Printer is Console {
  fn print(edit self, t: Str) { _ = @accept(t) }

  fn line(edit self, l: LogLine) { _ = @accept("{l}") }
}

Printer is Stdout {
  fn write(edit self, data: [u8]) { _ = @accept(data.utf8_lossy()) }

  fn flush(self) -> Stdout.flush {
    if @labels.size == @tries { :done } else { :failed(:full) }
  }

  fn write_unbuffered(edit self, data: [u8], _more_ms: Int) -> Stdout.write_unbuffered {
    if @accept(data.utf8_lossy()) { :done } else { :failed(:full) }
  }
}

// Makes each label take a while. Once one has begun, it comes out whatever happens.
type SlowOutput { print_time: Duration }

SlowOutput is Stdout {
  forward write, flush

  fn write_unbuffered(self, data: [u8], more_ms: Int) -> Stdout.write_unbuffered {
    tasks.uncanceled(forever, () => {
      _ = tasks.sleep(@print_time)
      Stdout.write_unbuffered(data, more_ms)
    })
  }
}

data Outcome { exit_code: u8, labels: List<Text> = [], errors: List<Text> = [] }

type Try = Int where 0 <= it < 2

type Wires = List<Wire> where it.size <= 3

data Run { wires: Wires, jam_at: Try? = none }

fn Run.perform(self, print_time: Duration = 0s) -> Outcome {
  var printer = Printer { jam_at: @jam_at }, log = FakeLog.new()
  env = FakeEnv { arguments: names(@wires) }
  exit_code = with Console, Stdout = edit printer, Log = edit log, Env = env {
    with Stdout = SlowOutput { print_time } { main() }
  }

  Outcome { exit_code, labels: printer.labels, errors: log.lines }
}

type Interruption = time_limit | cancel

fn Run.interrupt(self, how: Interruption, delay: Duration, print_time: Duration) -> Outcome {
  match how {
    :time_limit => tasks.limit_waits(delay, () => @perform(print_time))
    :cancel => tasks.cancel_when(() => @perform(print_time), () => { _ = tasks.sleep(delay) })
  }
}

// Returns the wires that a bookmark has down, sorted by name.
fn wires_in(bookmark: Str?) -> List<Text> {
  json.decode<Saved>(bookmark else return []).bookmark.down.sorted()
}

fn saved_wires() -> List<Text> {
  if io.exists(bookmark_file) { wires_in(io.read_text(bookmark_file)) } else { [] }
}

data Saved is Json { bookmark: Progress }
data Progress is Json { down: List<Text> }

// Takes a run's reports on paper. Returns the labels that come out, and whether it succeeds. After
// an interruption no report is begun, and a label only for 5 s more.
fn Run.on_paper(
  self,
  edit down: List<Wire>,
  delay: Duration = forever,
  print_time: Duration = 0s,
) -> (List<Text>, Bool) {
  if down.size == Wire.all.size { return ([], false) }

  var labels = List<Text>()
  for wire in @wires {
    if print_time * labels.size > delay { return (labels, false) }
    for label in labels_due(down, wire) {
      is_late = print_time * labels.size - 5s > delay
      if is_late or @jam_at == labels.size { return (labels, false) }
      labels.push(label)
    }

    down.push_unique(wire)
  }

  (labels, true)
}

fn expect_as_on_paper(outcome: Outcome, paper: (List<Text>, Bool), down: [Wire]) {
  (labels, is_success) = paper
  expect saved_wires() == names(down).sorted()
  expect outcome.labels == labels
  expect outcome.exit_code == if is_success { 0 } else { 1 }
  expect outcome.errors.is_empty() == is_success
}

type Step = run(Run) | next_harness
type Steps = List<Step> where it.size <= 8

test "each run prints, saves and fails as it does on paper" (steps: Steps)
    with Fs, Disk, FileInfo, FileControl = FakeDisk.new() {
  var down = List<Wire>()
  for step in steps {
    :run(run) = step else {
      io.remove(bookmark_file)
      down.clear()
      continue
    }

    paper = run.on_paper(edit down)
    expect_as_on_paper(run.perform(), paper, down)
  }
}

test "a harness whose wires are all down isn't finished while a branch is flagged"
    with Fs, Disk, FileInfo, FileControl = FakeDisk.new() {
  layup.assemble(
    build_board(),
    _ => () => {},
    (edit assembly) => {
      for wire in ["radio", "horn"] { assembly.lay(wire) }
      assembly.pull("horn")
      assembly.lay("horn")
      io.save(bookmark_file, assembly.bookmark())
    },
  )

  expect Run { wires: [:horn] }.perform() == Outcome { exit_code: 0 }
}

test "a label that comes out after a cancel or a time limit isn't printed again"
    with Fs, Disk, FileInfo, FileControl = FakeDisk.new() {
  first = Run { wires: [:radio] }.interrupt(each(Interruption.all), delay: 400ms, print_time: 1s)
  expect first.labels == ["label: dash"]
  expect Run { wires: [:radio, :horn] }.perform().labels == ["label: trunk"]
  expect first.exit_code == 0
}

test "a canceled run says which wire it stopped before, and the next run starts there"
    with Fs, Disk, FileInfo, FileControl = FakeDisk.new() {
  first = Run { wires: [:radio, :horn] }.interrupt(:cancel, delay: 400ms, print_time: 1s)
  expect first.labels == ["label: dash"] and first.exit_code == 1
  expect first.errors == ["error: stopped before horn was reported"]
  expect Run { wires: [:horn] }.perform() == Outcome { exit_code: 0, labels: ["label: trunk"] }
}

test "whenever a run is interrupted, it saves just the reports whose labels came out"
    with Fs, Disk, FileInfo, FileControl = FakeDisk.new() {
  run = Run { wires: List.filled_by(each(1..=3), _ => each(Wire.all)) }
  how = each(Interruption.all)
  delay = each(400ms, 1400ms, 6400ms)
  print_time = each(1s, 5s, 6s)
  var down = List<Wire>()
  paper = run.on_paper(edit down, delay, print_time)
  expect_as_on_paper(run.interrupt(how, delay, print_time), paper, down)
}

test "two runs at once act as if one ran after the other" (first: Wires, second: Wires)
    with scenarios {
  scenarios.run(main, autostart: false, () => {
    check_concurrent(names(first).join(" "), names(second).join(" "))
  })
}

test "whatever fails among three runs, none loses another's report or keeps a later run out"
    with scenarios {
  scenarios.run(main, autostart: false, () => {
    wires: List<Text> = ["radio", each("radio", "horn"), "horn"]
    outcomes = simulate(() => tasks.map(wires, wire => run_command(wire)))
    saved = wires_in(read_file("harness.bookmark"))
    for at, wire in wires {
      if outcomes[at].exit_code == 0 { expect saved.has(wire) }
    }

    var printed = outcomes.map(outcome => outcome.stdout).join("")
    for wire in names(Wire.all).filter(wire => not saved.has(wire)) {
      later = run_command(wire)
      expect later.exit_code == 0
      printed += later.stdout
    }

    expect printed.contains("label: dash") and printed.contains("label: trunk")
  })
}
