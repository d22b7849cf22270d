import ./outline
import ./tree { root }

const sample = """
  assume a
    assume b
      goal g0: x
      goal g1: a
    assume c
      assume d
        goal g2: x
    goal g3: x
    assume unused
  assume e
    goal g4: e
  """

test "a context's own goals come before deeper ones" {
  goals = outline.parse(sample)
  var backlog = Backlog.new(goals), order = List<Int>()
  while backlog.first_goal(root) is some(goal) {
    order.push(Int(goal))
    backlog.remove(goal, goals)
  }

  expect order == [3, 0, 1, 2, 4]
}

type GoalNumber = Int where 0 <= it <= 4

test "the index agrees with a search of the whole tree" (changes: List<(GoalNumber, Bool)>) {
  var goals = outline.parse(sample)
  goals.mark_repeats()
  var backlog = Backlog.new(goals), is_waiting = [true; 5]
  for (number, waits) in changes {
    if waits { backlog.add(GoalId(number), goals) } else { backlog.remove(GoalId(number), goals) }
    is_waiting[number] = waits
  }

  open = goals.contexts.filter(context => context.beneath.any(goal => is_waiting[Int(goal)]))
  for id: ContextId, context in goals.contexts {
    below = open.filter(other => other.path.has(id) and other.path != context.path)
    children = below.filter(other => other.path.size == context.path.size + 1)
    expect backlog.at(id).goal_count == context.beneath.count(goal => is_waiting[Int(goal)])
    expect backlog.at(id).open_descendants == below.size
    expect backlog.at(id).open_children.keys() == children.filter_map(child => child.path.last())

    repeats = context.beneath.filter(goal => is_waiting[Int(goal)] and Int(goal) is 1 | 4)
    expect backlog.at(id).try_count == backlog.at(id).goal_count - repeats.size
    expect backlog.at(id).own_repeats.keys()
      == repeats.filter(goal => goals.goals[goal].context == id)
  }
}

test "the first goal is found that takes no reserved request" (
  is_goal_reserved: [Bool; 5],
  is_load_reserved: [Bool; 6],
) {
  goals = outline.parse(sample)
  var reserved = List<Request>()
  for at in 0..5 {
    if is_goal_reserved[at] { reserved.push(:attempt(GoalId(at))) }
  }

  for at in 0..6 {
    if is_load_reserved[at] { reserved.push(:load(ContextId(at + 1))) }
  }

  free = [3, 0, 1, 2, 4].map(number => GoalId(number)).filter(goal => {
    not reserved.has(:attempt(goal))
      and not goals.needs(goal).any(step => reserved.has(:load(step)))
  })

  expect Backlog.new(goals).first_goal(root, reserved) == free.first()
}
