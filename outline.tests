test "a lone trunk has two exits" {
  expect spans_of(Tree.new("trunk")) == [Span { left: 0, right: 1 }]
}

test "the walk goes all the way around a fork before it reaches the next" {
  var tree = Tree.new("trunk")
  tree.add_fork("trunk", "dash")
  tree.add_fork("trunk", "body")
  tree.add_fork("dash", "radio")
  expect spans_of(tree).map(span => (span.left, span.right)) == [(0, 7), (1, 4), (5, 6), (2, 3)]
}
