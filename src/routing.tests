import ./outline

const sample = """
  assume a
    assume b
      goal b1: x
      goal b2: x
      goal b3: x
    assume c
      goal c1: x
  assume d
    goal d1: x
  """

const goals = outline.parse(sample)
const a = ContextId(1)
const b = ContextId(2)
const c = ContextId(3)
const d = ContextId(4)

fn vacant() -> Position { Position { held: [], destination: none } }

fn idle_at(context: ContextId) -> Position {
  Position { held: goals.path(context), destination: context }
}

fn trying_b1(elapsed: Duration) -> Position {
  Position { ..idle_at(b), request: :attempt(GoalId(0)), elapsed }
}

// Says who heads for which goal, when each assumption takes 10 s to load.
fn route(
  positions: [Position],
  waiting: [Str],
  goal_time: Duration = 1s,
  reload_weight: ReloadWeight = 1,
  barred: [ContextId] = [],
  reserved: [Request] = [],
) -> (Int, Text)? {
  var backlog = Backlog.new(goals), timings = Timings.new(goals, Backlog.new(goals))
  for id: GoalId, goal in goals.goals {
    if not waiting.has(goal.name) { backlog.remove(id, goals) }
  }

  timings.record(:load(a), 10s, goals)
  timings.record(:attempt(GoalId(0)), goal_time, goals)
  situation = Situation { goals, backlog, timings, positions, barred, reserved, reload_weight }
  chosen = try situation.best_assignment()
  (chosen.position, goals.goals[chosen.goal].name)
}

test "somebody starts, whatever reloading costs" {
  expect route([vacant(), vacant()], ["d1"], reload_weight: Int.max_value()) == (0, "d1")
}

test "a goal goes to the checker that shares the most with it" {
  expect route([vacant(), idle_at(d), idle_at(b)], ["c1"]) == (2, "c1")
}

test "a checker takes the work that it can reach by undoing the least" {
  expect route([idle_at(c)], ["b1", "d1"]) == (0, "b1")
}

test "untouched work comes before repeating another checker's loads" {
  expect route([trying_b1(0s), vacant()], ["b2", "b3", "d1"], goal_time: 1h) == (1, "d1")
}

test "a checker stays idle if the holder will be done before it could reload" {
  expect route([trying_b1(0s), idle_at(d)], ["b2", "b3"]) is none
}

test "a checker reloads if that saves more than it costs" {
  expect route([trying_b1(0s), idle_at(d)], ["b2", "b3"], goal_time: 21s) == (1, "b2")
}

test "the weight decides whether a small saving is worth a reload" {
  positions = [trying_b1(0s), idle_at(d)]
  expect route(positions, ["b2", "b3"], goal_time: 15s, reload_weight: 1) is none
  expect route(positions, ["b2", "b3"], goal_time: 15s, reload_weight: 0) == (1, "b2")
}

test "goals behind a stuck checker get help in the end" {
  expect route([trying_b1(30s), idle_at(d)], ["b2"]) is none
  expect route([trying_b1(50s), idle_at(d)], ["b2"]) == (1, "b2")
}

test "nobody races a slow load by starting the same one" {
  loading = Position { held: goals.path(root), destination: b, request: :load(a), elapsed: 1h }
  expect route([loading, idle_at(d)], ["b1"], reload_weight: 0) is none
}

test "a nearer checker overtakes one that has far to go" {
  loading = Position { held: goals.path(root), destination: b, request: :load(a), elapsed: 1h }
  expect route([loading, idle_at(c)], ["b1"]) == (1, "b1")
}

test "a context that keeps failing to load is left to those that hold it" {
  expect route([trying_b1(1h), idle_at(d)], ["b2"], barred: [a]) is none
  expect route([trying_b1(1h), idle_at(c)], ["b2"], barred: [a]) == (1, "b2")
}

test "nobody is routed to a reserved goal, or through a reserved load" {
  b2 = Request.attempt(GoalId(1))
  position = each(vacant(), idle_at(a), idle_at(b), idle_at(d))
  expect route([position], ["b2"], reserved: [b2]) is none
  expect route([position], ["b2", "b3"], reserved: [b2]) == (0, "b3")
  expect route([position], ["b2", "c1", "d1"], reserved: [b2, :load(c)]) == (0, "d1")
  expect route([trying_b1(1h), idle_at(d)], ["b2"], reserved: [:load(b)]) is none
}

type ContextNumber = Int where 0 <= it <= 4

test "the crowds agree with a plain count" (
  destinations: List<ContextNumber>,
  is_waiting: [Bool; 5],
) {
  var backlog = Backlog.new(goals), timings = Timings.new(goals, Backlog.new(goals))
  for number, waits in is_waiting {
    if not waits { backlog.remove(GoalId(number), goals) }
    timings.record(:load(ContextId(number)), 1s * (1 << number), goals)
  }

  positions = destinations.map(number => idle_at(ContextId(number)))
  situation = Situation { goals, backlog, timings, positions, barred: [], reload_weight: 1 }
  crowds = situation.crowds()
  occupied = [root, a, b, c, d].filter(context => positions.any(one => one.held.has(context)))
  expect crowds.keys().sorted() == occupied
  for context, crowd in crowds {
    path = goals.path(context)
    below = occupied.filter(other => {
      other != context and goals.path(other).has(context) and backlog.at(other).goal_count > 0
    })

    expect crowd.load_time == 1s * path.sum(step => 1 << Int(step))
    expect crowd.size == positions.count(one => one.held.has(context))
    expect crowd.residents == positions.count(one => one.destination == context)
    expect crowd.open_descendants == below.size
    expect crowd.open_children == below.count(other => goals.path(other).size == path.size + 1)
  }
}
