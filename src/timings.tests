import ./outline
import ./tree { GoalId }

const sample = "assume a\n goal g: x\nassume b\n goal h: x\nassume c\n goal i: x"

test "an assumption is predicted by its own loads, or else by all the others" {
  goals = outline.parse(sample)
  var timings = Timings.new(goals)
  timings.record(:load(root), 1h, goals)
  expect timings.predict(:load(ContextId(1)), goals) == guessed_load

  timings.record(:load(ContextId(1)), 2s, goals)
  timings.record(:load(ContextId(1)), 4s, goals)
  timings.record(:load(ContextId(2)), 9s, goals)
  expect timings.predict(:load(ContextId(1)), goals) == 3s
  expect timings.predict(:load(ContextId(3)), goals) == 5s
}

test "a goal is predicted by its neighbors, or else by all the others" {
  goals = outline.parse(sample)
  var timings = Timings.new(goals)
  timings.record(:attempt(GoalId(0)), 1s, goals)
  timings.record(:attempt(GoalId(1)), 5s, goals)
  expect timings.predict(:attempt(GoalId(0)), goals) == 1s
  expect timings.predict(:attempt(GoalId(2)), goals) == 3s
}
