import ./outline

const sample = """
  assume a
    goal above: x
    assume bad
      goal answered: x
      goal running: x
      assume c
        goal deep: x
  assume bad
    goal elsewhere: x
  """

fn partly_done(goals: Tree) -> Ledger {
  var ledger = Ledger.new(goals)
  ledger.begin(GoalId(1))
  ledger.settle(GoalId(1), :proved(""))
  ledger.begin(GoalId(2))
  ledger
}

test "blocking reaches only the goals that wait beneath that context" {
  goals = outline.parse(sample)
  var ledger = partly_done(goals)
  ledger.block(ContextId(2), :rejected("no"), goals)
  blocked = State.settled(:blocked(ContextId(2), :rejected("no")))
  expect ledger.states == [:waiting, :settled(:proved("")), :running, blocked, :waiting]
}

test "an interruption keeps the outcomes so far" {
  var ledger = partly_done(outline.parse(sample))
  ledger.interrupt()
  expect ledger.state(GoalId(1)) == :settled(:proved(""))
  expect ledger.states.count(state => state is :settled(:interrupted)) == 4
}

expect excerpt("é".repeat(1000)) == "é".repeat(1000)
expect excerpt("é".repeat(1001)) == "é".repeat(998) + "..."
