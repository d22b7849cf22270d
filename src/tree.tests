fn Tree.assume_all(edit self, statements: [Statement]) -> ContextId {
  var context = root
  for statement in statements {
    context = @assume(context, Assumption { statement, line: 1 })
  }

  context
}

test "lists share a context for as long as they begin alike" {
  var tree = Tree.new()
  ab = tree.assume_all(["a", "b"])
  ac = tree.assume_all(["a", "c"])
  expect tree.assume_all(["a", "b"]) == ab
  expect ab != ac and tree.path(ab)[..2] == tree.path(ac)[..2]
}

test "order and repetition make a different context" {
  var tree = Tree.new()
  ab = tree.assume_all(["a", "b"])
  expect tree.assume_all(["b", "a"]) != ab
  expect tree.assume_all(["a", "b", "b"]) != ab
  expect tree.assume_all(["b"]) != ab
}

test "a goal is beneath each context on its path, and no other" {
  var tree = Tree.new()
  ab = tree.assume_all(["a", "b"])
  _ = tree.assume_all(["a", "b", "c"])
  _ = tree.assume_all(["b"])
  tree.add_goal(Goal { name: "g", statement: "p", context: ab })
  expect tree.contexts.map(context => context.beneath.size) == [1, 1, 1, 0, 0]
}
