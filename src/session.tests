import ./outline

const sample = """
  assume a
    assume b
      goal first: x
    assume c
      goal second: y
  """

// Acknowledges every step until the goal is tried, and returns what was sent.
fn Session.reach(edit self, goal: GoalId) -> Text {
  goals = outline.parse(sample)
  var sent = @step_toward(goal, goals)
  while @pending is not some(:attempt(_)) {
    expect @hear(Reply { number: @last_number, answer: :ok }) is :loaded(_) | :retracted
    sent += @step_toward(goal, goals)
  }

  sent
}

test "moving between goals keeps their shared beginning" {
  var session = Session.new()
  expect session.reach(GoalId(0)) == "1 hello\n2 assume a\n3 assume b\n4 try x\n"
  expect session.hear(Reply { number: 4, answer: :proved }) == :proved(GoalId(0))
  expect session.reach(GoalId(1)) == "5 retract\n6 assume c\n7 try y\n"
  expect session.hear(Reply { number: 7, answer: :refuted }) == :refuted(GoalId(1))
}

test "a reply with another number isn't a verdict" {
  var session = Session.new()
  _ = session.reach(GoalId(0))
  expect session.hear(Reply { number: each(3, 5), answer: :proved }) is :off_protocol
}

test "a request is answered only once" {
  var session = Session.new()
  _ = session.reach(GoalId(0))
  expect session.hear(Reply { number: 4, answer: :unknown }) == :gave_up(GoalId(0))
  expect session.hear(Reply { number: 4, answer: :proved }) is :off_protocol
}

test "hello can only be acknowledged" {
  var session = Session.new()
  _ = session.step_toward(GoalId(0), outline.parse(sample))
  reply = Reply { number: 1, answer: each(:rejected, :proved, :refuted, :unknown) }
  expect session.hear(reply) is :off_protocol
}
