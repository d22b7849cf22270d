// Writes goals as they'd be in a file, for the tests that generate them.

// The goal g0, g1 or so on, beneath its own copy of each of its assumptions.
pub fn goal_block(number: Int, assumptions: [Text], statement: Str) -> Text {
  var text = ""
  for depth, assumption in assumptions { text.add("{" ".repeat(depth)}assume {assumption}\n") }
  text + "{" ".repeat(assumptions.size)}goal g{number}: {statement}\n"
}

// Puts all of `text` beneath one more assumption.
pub fn beneath(assumption: Str, text: Str) -> Text {
  "assume {assumption}\n" + text.lines().map(line => " {line}\n").join("")
}
