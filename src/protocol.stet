// The lines that go to and from a checker. A reply repeats its request's number, so a stray or
// repeated line can't be taken for the answer to a later question.
import printf
import ./tree { ContextId, GoalId, Tree }

pub type Request = load(ContextId) | retract | attempt(GoalId)
pub type Answer = ok | rejected | proved | refuted | unknown

// `note` is the rest of the line, such as a counterexample, made safe to print.
pub data Reply { number: Int, answer: Answer, note: Text = "" }

pub fn request_line(number: Int, request: Request, goals: Tree) -> Text {
  match request {
    :load(context) => match goals.contexts[context].assumption {
      some(assumption) => "{number} assume {assumption.statement}\n"
      none => "{number} hello\n"
    }
    :retract => "{number} retract\n"
    :attempt(goal) => "{number} try {goals.goals[goal].statement}\n"
  }
}

pub fn is_comment(line: Str) -> Bool { line.is_blank() or line.starts_with("#") }

// Whether the line's first two words are exactly these.
spec fn says(line: Str, number: Int, word: Str) -> Bool {
  (first, some(rest)) = line.cut(' ') else return false
  parsed_int(first) == number and rest.cut(' ').0 == word
}

pub fn parse_reply(line: Str) -> Reply? {
  claim if result is some(reply) and reply.answer is :proved { says(line, reply.number, "proved") }
  claim if result is some(reply) and reply.answer is :refuted {
    says(line, reply.number, "refuted")
  }

  claim if result is some(reply) and reply.answer is :rejected {
    says(line, reply.number, "rejected")
  }

  claim if result is some(reply) and reply.answer is :ok { says(line, reply.number, "ok") }

  (digits, rest) = line.cut(' ')
  (word, note) = (try rest).cut(' ')
  Reply {
    number: try digits.to_int(),
    answer: try Answer.from_name(word),
    note: printf.replace_control_chars((note else "").trim().replace("\t", " ")),
  }
}
