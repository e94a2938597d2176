// The tree of a formboard's branches.

// Branches are numbered as they're added, so the trunk is 0 and a fork comes after its parent. Of
// two forks of one branch, the one with the lower number is on the left.
pub type Tree { pub readonly numbers: Map<Text, Size>, pub readonly parents: List<Size?> }
  claim every _, number in @numbers { number < @parents.size }
  claim every branch, number in @numbers {
    every other, other_number in @numbers { branch == other or number != other_number }
  }
  claim every fork, parent in @parents {
    if parent is some(number) { number < fork } else { fork == 0 }
  }
  claim @numbers.size == @parents.size
  claim every number in 0..@numbers.size { @numbers.value_at(number) == number }

pub fn Tree.new(trunk: Str) -> Tree {
  claim result.is_lone_trunk(trunk)

  var numbers = Map<Text, Size>()
  numbers[trunk] = 0
  Tree { numbers, parents: [none] }
}

pub fn Tree.has(self, branch: Str) -> Bool { @numbers.has(branch) }

// Whether both branches are in the tree, and fork starts at the far end of parent.
pub fn Tree.is_fork(self, parent: Str, fork: Str) -> Bool {
  @has(parent) and @has(fork) and @parents[@numbers[fork]] == @numbers[parent]
}

// Adds a fork to the right of those that parent already has.
pub fn Tree.add_fork(edit self, parent: Str, fork: Str) {
  require @has(parent), not @has(fork)
  claim @gained_fork(old self, parent, fork)
  claim (old @parents).is_prefix_of(@parents)

  parent_number = @numbers[parent]
  @numbers[fork] = @parents.size
  @parents.push(parent_number)
}

// The way between two branches. They meet at the outermost branch that both are on or beyond, and
// each list goes outward from there to one of them, leaving the meeting branch out.
pub data Ways { meeting: Text, to_first: List<Text>, to_second: List<Text> }

pub fn Tree.ways_between(self, first: Str, second: Str) -> Ways {
  require @has(first), @has(second)

  var a = @numbers[first], to_first = List<Text>()
  var b = @numbers[second], to_second = List<Text>()
  while a != b {
    decreases a + b

    // The branch that was added later can't be the one where they meet.
    if a > b {
      to_first.push(@numbers.key_at(a))
      a = @parents[a] else never
    } else {
      to_second.push(@numbers.key_at(b))
      b = @parents[b] else never
    }
  }

  to_first.reverse()
  to_second.reverse()
  Ways { meeting: @numbers.key_at(a), to_first, to_second }
}

// Whether these are one or more branches of the tree, each a fork of the one before.
pub spec fn Tree.is_route(self, route: [Text]) -> Bool {
  route.size > 0
    and (every branch in route { @has(branch) })
    and every step in 1..route.size { @is_fork(route[step - 1], route[step]) }
}

pub spec fn Tree.is_lone_trunk(self, trunk: Str) -> Bool {
  (every branch: Text { @has(branch) == (branch == trunk) }) and not @is_fork(trunk, trunk)
}

// Whether this is the tree from before with just one more branch, which is parent's rightmost fork.
pub spec fn Tree.gained_fork(self, before: Tree, parent: Str, fork: Str) -> Bool {
  (every branch: Text { @has(branch) == (branch == fork or before.has(branch)) })
    and (every from: Text {
      every to: Text {
        @is_fork(from, to) == ((from == parent and to == fork) or before.is_fork(from, to))
      }
    })
    and every branch, number in before.numbers {
      @numbers.get(branch) == number and number < @numbers[fork]
    }
}
