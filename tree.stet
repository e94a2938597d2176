// The tree of a formboard's branches.

// Branches are numbered as they're added, so the trunk is 0 and a fork comes after its parent. Of
// two forks of one branch, the one with the lower number is on the left.
pub type Tree { pub readonly numbers: Map<Text, Size>, pub readonly parents: List<Size?> }
  claim every _, number in @numbers { number < @parents.size }
  claim every branch, number in @numbers {
    every other, other_number in @numbers { branch == other or number != other_number }
  }
  claim every fork, parent in @parents {
    if parent is some(number) { number < fork } else { fork == 0 }
  }
  claim @numbers.size == @parents.size
  claim every number in 0..@numbers.size { @numbers.value_at(number) == number }

pub fn Tree.new(trunk: Str) -> Tree {
  claim result.is_lone_trunk(trunk)

  var numbers = Map<Text, Size>()
  numbers[trunk] = 0
  Tree { numbers, parents: [none] }
}

pub fn Tree.has(self, branch: Str) -> Bool { @numbers.has(branch) }

// Whether both branches are in the tree, and fork starts at the far end of parent.
pub fn Tree.is_fork(self, parent: Str, fork: Str) -> Bool {
  @has(parent) and @has(fork) and @parents[@numbers[fork]] == @numbers[parent]
}

// Adds a fork to the right of those that parent already has.
pub fn Tree.add_fork(edit self, parent: Str, fork: Str) {
  require @has(parent), not @has(fork)
  claim @gained_fork(old self, parent, fork)
  claim (old @parents).is_prefix_of(@parents)

  parent_number = @numbers[parent]
  @numbers[fork] = @parents.size
  @parents.push(parent_number)
}

// Two branches meet at the outermost one that both are on or beyond. Each list goes inward from one
// of them, and stops short of the meeting branch.
pub data Ways { meeting: Text, from_first: List<Text>, from_second: List<Text> }

pub fn Tree.ways_between(self, first: Str, second: Str) -> Ways {
  proved require @has(first) and @has(second)
  claim @leads_in(first, result.from_first, result.meeting)
  claim @leads_in(second, result.from_second, result.meeting)
  claim result.from_first.is_empty() or result.from_first.last() != result.from_second.last()

  var a = @numbers[first], from_first = List<Text>()
  var b = @numbers[second], from_second = List<Text>()
  while a != b {
    invariant a < @parents.size and @leads_in(first, from_first, @numbers.key_at(a))
    invariant b < @parents.size and @leads_in(second, from_second, @numbers.key_at(b))
    invariant if from_first.last() is some(passed) { @numbers[passed] > b }
    invariant if from_second.last() is some(passed) { @numbers[passed] > a }
    invariant from_first.is_empty() or from_first.last() != from_second.last()
    decreases a + b

    // The branch that was added later can't be the one where they meet.
    if a > b {
      from_first.push(@numbers.key_at(a))
      a = @parents[a] else never
    } else {
      from_second.push(@numbers.key_at(b))
      b = @parents[b] else never
    }
  }

  Ways { meeting: @numbers.key_at(a), from_first, from_second }
}

// Whether a way starts at from and goes inward, until the next branch would be to.
pub spec fn Tree.leads_in(self, from: Str, way: [Text], to: Str) -> Bool {
  @has(to)
    and (if way.is_empty() {
      from == to
    } else {
      from == way[0] and @is_fork(to, way[way.size - 1])
    })
    and (every branch in way { @has(branch) })
    and every step in 1..way.size { @is_fork(way[step], way[step - 1]) }
}

// Whether these are one or more branches of the tree, each a fork of the one before.
pub spec fn Tree.is_route(self, route: [Text]) -> Bool {
  route.size > 0
    and (every branch in route { @has(branch) })
    and every step in 1..route.size { @is_fork(route[step - 1], route[step]) }
}

pub spec fn Tree.is_lone_trunk(self, trunk: Str) -> Bool {
  (every branch: Text { @has(branch) == (branch == trunk) }) and not @is_fork(trunk, trunk)
}

// Whether this is the tree from before with just one more branch, which is parent's rightmost fork.
pub spec fn Tree.gained_fork(self, before: Tree, parent: Str, fork: Str) -> Bool {
  (every branch: Text { @has(branch) == (branch == fork or before.has(branch)) })
    and (every from: Text {
      every to: Text {
        @is_fork(from, to) == ((from == parent and to == fork) or before.is_fork(from, to))
      }
    })
    and every branch, number in before.numbers {
      @numbers.get(branch) == number and number < @numbers[fork]
    }
}
