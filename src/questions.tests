import codec
import ./layout { goal_block }
import ./outline

const shell = Identity { program: "sh", arguments: ["checker.sh"], version: "" }

fn last_question(text: Str, checker: Identity = shell) -> Question {
  of_goals(checker, outline.parse(text)).last() else panic("the text has a goal")
}

// Python's hashlib gave this. If it changes, every file of verdicts stops matching.
expect codec.hex(last_question("assume a\n goal g: x"))
  == "8edf6d47e75cb03a20c5e3e54974bf71e4346e507463643a6ff70ea268988b3b"

test "names, lines, indents, comments and other goals don't count" {
  expect last_question("assume a\n assume b\n  goal g: x")
    == last_question("# Moved.\nassume b\n goal g: y\nassume  a \n   assume b\n      goal h:  x")
}

// Few enough words that lists often match, or differ only in where they're divided.
type Word = a | b | ab
type Words = List<Word> where it.size <= 3
data Sequent { assumptions: Words, statement: Word }

test "goals share a question just when their assumptions and statements are the same" (
  sequents: List<Sequent>,
) {
  var text = ""
  for number, goal in sequents {
    text.add(goal_block(number, goal.assumptions.map(word => "{word.name}"), goal.statement.name))
  }

  asked = of_goals(shell, outline.parse(text))
  for number, goal in sequents { expect asked.find(asked[number]) == sequents.find(goal) }
}

test "the same words ask another question if they're divided or placed otherwise" {
  checkers = [
    Identity { program: "ab", arguments: [], version: "" },
    Identity { program: "a", arguments: [], version: "" },
    Identity { program: "a", arguments: [], version: "b" },
    Identity { program: "a", arguments: [""], version: "" },
    Identity { program: "a", arguments: [""], version: "b" },
    Identity { program: "a", arguments: ["b"], version: "" },
    Identity { program: "a", arguments: ["b"], version: "c" },
    Identity { program: "a", arguments: ["b", "c"], version: "" },
    Identity { program: "a", arguments: ["c", "b"], version: "" },
    Identity { program: "a", arguments: ["b c"], version: "" },
    Identity { program: "a", arguments: ["bc"], version: "" },
  ]
  goals = outline.parse("goal g: c\ngoal h: bc\nassume b\n goal i: c\nassume c\n goal j: b")
  asked = checkers.flat_map(checker => of_goals(checker, goals))
  expect Set.of(asked).size == checkers.size * 4
}
