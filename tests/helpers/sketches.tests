// Boards that tests generate.
import layup { Board, End, Side, Wire }

// Small numbers make wires meet often.
pub type Pick = Int where 0 <= it < 12

// A wire that ends in the picked branch, and starts up to reach branches before it. Given a side to
// start from, it's a jumper instead, and reach picks its first branch from among the others.
pub data WireSketch { end: Pick, reach: Pick, exit: Side, start: Side? = none }

// Any tree, and any wires on it. Each of forks picks the parent of one more branch.
pub data Sketch { forks: List<Pick>, wires: List<WireSketch> }

pub fn Sketch.branches(self) -> List<Text> { List.filled_by(@forks.size + 1, n => "b{n}") }

pub fn Sketch.parent(self, branch: Int) -> Int? {
  if branch == 0 { none } else { @forks[branch - 1] % branch }
}

pub fn Sketch.ends(self, wire: WireSketch) -> (End, End)? {
  side = try wire.start
  if @forks.is_empty() { return none }
  count = @forks.size + 1
  first = (wire.end + 1 + wire.reach % (count - 1)) % count
  (End { branch: "b{first}", side }, End { branch: "b{wire.end % count}", side: wire.exit })
}

pub fn Sketch.board(self) -> Board {
  branches = @branches()
  var board = Board.new(branches[0])
  for branch, name in branches {
    if @parent(branch) is some(parent) { board.add_branch(name, branches[parent]) }
  }

  for number, wire in @wires {
    if @ends(wire) is some((first, second)) {
      board.add_jumper("w{number}", first, second)
      continue
    }

    var branch = wire.end % branches.size
    var route: List<Text> = [branches[branch]]
    for _ in 0..wire.reach {
      branch = @parent(branch) else break
      route.insert(0, branches[branch])
    }

    board.add_wire("w{number}", route, wire.exit)
  }

  board
}

// A branch's ways out from left to right: its left exit, its forks, and its right exit.
pub fn Sketch.ways_out(self, branch: Str) -> List<Text> {
  branches = @branches()
  var ways_out: List<Text> = ["left"]
  for fork, name in branches {
    if @parent(fork) is some(parent) and branches[parent] == branch { ways_out.push(name) }
  }

  ways_out + ["right"]
}

// Does what a worker would at the end of a branch: goes through its ways out from left to right,
// and peels wires off the left of the bundle for each. A wire that's left over would have to cross.
pub fn Sketch.peels(self, branch: Str, wires: [Wire]) -> Bool {
  ways_out = @ways_out(branch)
  var bundle = wires.filter(wire => wire.route.has(branch)).map(wire => {
    if wire.route.first_where(next => ways_out.has(next)) is some(fork) { return copy fork }
    if wire.jumper is some(jumper) and jumper.first.branch == branch {
      return copy jumper.first.side.name
    }

    copy wire.exit.name
  })

  for way_out in ways_out {
    while bundle.first() == way_out { _ = bundle.remove(0) }
  }

  bundle.is_empty()
}
