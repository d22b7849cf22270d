import ./outline
import ./tree { GoalId }

const sample = "assume a\n goal g: x\nassume b\n goal h: x\nassume c\n goal i: x"

test "an assumption is predicted by its own loads, or else by all the others" {
  goals = outline.parse(sample)
  var timings = Timings.new(goals, Backlog.new(goals))
  timings.record(:load(root), 1h, goals)
  expect timings.predict(:load(ContextId(1)), goals) == guessed_load

  timings.record(:load(ContextId(1)), 2s, goals)
  timings.record(:load(ContextId(1)), 4s, goals)
  timings.record(:load(ContextId(2)), 9s, goals)
  expect timings.predict(:load(ContextId(1)), goals) == 3s
  expect timings.predict(:load(ContextId(3)), goals) == 5s
}

test "a goal is predicted by its neighbors, or else by all the others" {
  goals = outline.parse(sample)
  var timings = Timings.new(goals, Backlog.new(goals))
  timings.record(:attempt(GoalId(0)), 1s, goals)
  timings.record(:attempt(GoalId(1)), 5s, goals)
  expect timings.predict(:attempt(GoalId(0)), goals) == 1s
  expect timings.predict(:attempt(GoalId(2)), goals) == 3s
}

test "the next goals are expected to take as long as that many of the latest did" (
  times: List<u8>,
  count: u8,
) {
  goals = outline.parse(sample)
  var timings = Timings.new(goals, Backlog.new(goals))
  for seconds in times { timings.record(:attempt(GoalId(0)), 1s * seconds, goals) }
  latest = times.last_items(count).sum(seconds => 1s * seconds)
  expected = if count <= times.size {
    latest
  } else if times.is_empty() {
    100ms * count
  } else {
    latest / times.size * count
  }

  // The second context has no goals of its own to go by.
  expect timings.next_goals(ContextId(each(1, 2)), count) == expected
}
