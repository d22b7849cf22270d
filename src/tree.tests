fn Tree.assume_all(edit self, statements: [Statement]) -> ContextId {
  var context = root
  for statement in statements {
    context = @assume(context, Assumption { statement, line: 1 })
  }

  context
}

test "lists share a context for as long as they begin alike" {
  var tree = Tree.new()
  ab = tree.assume_all(["a", "b"])
  ac = tree.assume_all(["a", "c"])
  expect tree.assume_all(["a", "b"]) == ab
  expect ab != ac and tree.path(ab)[..2] == tree.path(ac)[..2]
}

test "order and repetition make a different context" {
  var tree = Tree.new()
  ab = tree.assume_all(["a", "b"])
  expect tree.assume_all(["b", "a"]) != ab
  expect tree.assume_all(["a", "b", "b"]) != ab
  expect tree.assume_all(["b"]) != ab
}

test "a goal is beneath each context on its path, and no other" {
  var tree = Tree.new()
  ab = tree.assume_all(["a", "b"])
  _ = tree.assume_all(["a", "b", "c"])
  _ = tree.assume_all(["b"])
  tree.add_goal(Goal { name: "g", statement: "p", context: ab })
  expect tree.contexts.map(context => context.beneath.size) == [1, 1, 1, 0, 0]
}

type Spelling = Int where 0 <= it <= 4

const spellings: List<Statement> = ["a b", "a  b", "A b", "a", "a b c"]

test "a goal is marked with the innermost of its own assumptions that has exactly its text" (
  sequents: List<(List<Spelling>, Spelling)>,
) {
  var tree = Tree.new()
  for (assumed, stated) in sequents {
    context = tree.assume_all(assumed.map(spelling => spellings[spelling]))
    tree.add_goal(Goal { name: "g", statement: spellings[stated], context })
  }

  expect tree.repeats.is_empty()
  tree.mark_repeats()
  for number, (assumed, stated) in sequents {
    depth = assumed.find_last_where(spelling => spelling == stated)
    expect tree.repeats.get(GoalId(number)) == depth.map(at => tree.needs(GoalId(number))[at + 1])
  }
}
