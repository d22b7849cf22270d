// The verdicts that are worth keeping, by their questions.
import json { Json }
import ./questions { Question }

// A verdict with its note. There's no case for an unknown, so none can be kept or reused.
pub type Finding = proved(Text) | refuted(Text)

pub Finding is Json

pub type Findings { pub readonly by_question: Map<Question, Finding> = Map() }

pub fn Findings.new() -> Findings { Findings {} }

// Keeps a question's first refutation, or else its first proof. Returns whether `finding` is kept.
pub fn Findings.learn(edit self, question: Question, finding: Finding) -> Bool {
  spec earlier = (old @by_question).get(question)
  claim result == (earlier is none or (earlier is some(:proved(_)) and finding is :refuted(_)))
  claim @by_question.get(question) == if result { some(finding) } else { earlier }
  claim every other: Question {
    other == question or @by_question.get(other) == (old @by_question).get(other)
  }

  // What has once been refuted is never taken for proved.
  claim if finding is :refuted(_) or earlier is some(:refuted(_)) {
    @by_question.get(question) is some(:refuted(_))
  }

  if @by_question.get(question) is some(kept) and (kept is :refuted(_) or finding is :proved(_)) {
    return false
  }

  @by_question[question] = finding
  true
}
