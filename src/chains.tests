import ./outline
import ./tree { GoalId }

const sample = """
  assume library
    assume case1
      goal g0: x
    assume step1
      assume step2
        assume last
          goal g1: x
      assume case2
        goal g2: x
  """

fn places(waiting: Backlog, goals: Tree) -> List<(Size, Size)> {
  links(goals, waiting).items.map(link => (link.above, link.below))
}

test "a chain follows the longest way down, whether its cases come first or last" {
  goals = outline.parse(sample)
  expect places(Backlog.new(goals), goals)
    == [(0, 4), (1, 3), (0, 0), (2, 2), (3, 1), (4, 0), (0, 0)]
}

test "a chain doesn't lead to a goal that isn't waiting" {
  goals = outline.parse(sample)
  var waiting = Backlog.new(goals)
  waiting.remove(GoalId(1), goals)
  expect places(waiting, goals) == [(0, 3), (1, 2), (0, 0), (2, 1), (0, 0), (0, 0), (3, 0)]
}
