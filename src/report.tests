import ./outline

const goals = outline.parse("assume a\n goal g: x\n goal h: y")

fn settle(edit outcomes: Ledger, number: Int, outcome: Outcome) {
  outcomes.begin(GoalId(number))
  outcomes.settle(GoalId(number), outcome)
}

fn line_and_code(outcome: Outcome) -> (Text, u8) {
  var outcomes = Ledger.new(goals), report = Report.new()
  settle(edit outcomes, 0, outcome)
  line = report.new_lines(outcomes, goals)
  (line, report.exit_code())
}

expect line_and_code(:proved("")) == ("proved g\n", 0)
expect line_and_code(:by_assumption(ContextId(1))) == ("proved g: by the assumption on line 1\n", 0)
expect line_and_code(:refuted("p=0")) == ("refuted g: p=0\n", 1)
expect line_and_code(:gave_up("")) == ("unknown g: the checker gave up\n", 1)

expect line_and_code(:fault(:off_protocol("proved")))
  == ("unknown g: the checker unexpectedly said \"proved\"\n", 1)

expect line_and_code(:blocked(ContextId(1), :rejected("why")))
  == ("unknown g: blocked by the assumption on line 1: the checker rejected it: why\n", 1)

expect line_and_code(:blocked(root, :fault(:timed_out)))
  == ("unknown g: no checker would start: the checker timed out\n", 2)

test "each line comes once, after those of the earlier goals" {
  var outcomes = Ledger.new(goals), report = Report.new()
  settle(edit outcomes, 1, :proved(""))
  expect report.new_lines(outcomes, goals) == ""
  settle(edit outcomes, 0, :refuted(""))
  expect report.new_lines(outcomes, goals) == "refuted g\nproved h\n"
  expect report.new_lines(outcomes, goals) == ""
  expect report.summary(Effort { starts: 1, loads: 1 })
    == "1 proved, 1 refuted, 0 unknown (1 load, 0 retractions, 1 checker started, 0 lost)"
}
