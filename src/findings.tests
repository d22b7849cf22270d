test "the first refutation is kept, or else the first proof" (arrivals: List<(Bool, Finding)>) {
  asked: Question = [1; 32]
  var known = Findings.new()
  for (is_asked, finding) in arrivals {
    _ = known.learn(if is_asked { asked } else { [2; 32] }, finding)
  }

  own = arrivals.filter(((is_asked, _)) => is_asked).map(((_, finding)) => finding)
  expect known.by_question.get(asked)
    == (own.first_where(finding => finding is :refuted(_)) else own.first())
}
