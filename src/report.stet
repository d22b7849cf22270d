// Words the outcomes for the user.
import ./dispatcher { Effort }
import ./ledger { Fault, Ledger, Obstacle, Outcome }
import ./tree { ContextId, GoalId, Tree, root }

pub type Verdict = proved | refuted | unknown

pub fn verdict(outcome: Outcome) -> Verdict {
  claim (result is :proved) == (outcome is :proved(_) | :by_assumption(_))
  claim (result is :refuted) == (outcome is :refuted(_))

  match outcome {
    :proved(_) | :by_assumption(_) => :proved
    :refuted(_) => :refuted
    :gave_up(_) | :fault(_) | :blocked(_, _) | :interrupted => :unknown
  }
}

// The verdicts that have been printed so far.
pub type Report { verdicts: List<Verdict> = [], lacked_checker: Bool = false }

pub fn Report.new() -> Report { Report {} }

// Returns the lines that have become ready. They come in the file's order, whichever checker
// finishes first, so that two runs can be compared.
pub fn Report.new_lines(edit self, outcomes: Ledger, goals: Tree) -> Text {
  // Each goal is counted once, with its own outcome's verdict, and none that's ready is held back.
  claim (old @verdicts).is_prefix_of(@verdicts)
  claim every at in old @verdicts.size..@verdicts.size {
    outcomes.states.get(at) is some(:settled(settled)) and @verdicts[at] == verdict(settled)
  }

  claim outcomes.states.get(@verdicts.size) is not some(:settled(_))

  var lines = ""
  while outcomes.states.get(@verdicts.size) is some(:settled(outcome)) {
    name = goals.goals[GoalId(@verdicts.size)].name
    lines.add(with_note("{verdict(outcome).name} {name}", explain(outcome, goals)) + "\n")
    @verdicts.push(verdict(outcome))
    if outcome is :blocked(context, _) and context == root { @lacked_checker = true }
  }

  lines
}

// `reused` is none unless the run keeps its verdicts.
pub fn Report.summary(self, effort: Effort, reused: Size? = none) -> Text {
  counts = Verdict.all.map(kind => "{@verdicts.count(given => given == kind)} {kind.name}")
  var work: List<Text> = [
    effort.loads.with_noun("load", "loads"),
    effort.retracts.with_noun("retraction", "retractions"),
    effort.starts.with_noun("checker started", "checkers started"),
    "{effort.losses} lost",
  ]
  if reused is some(count) { work.push("{count} reused") }
  "{counts.join(", ")} ({work.join(", ")})"
}

pub fn Report.exit_code(self) -> u8 {
  claim (result == 0) == (not @lacked_checker and @verdicts.all(given => given is :proved))
  claim (result == 2) == @lacked_checker and result <= 2

  if @lacked_checker { 2 } else if @verdicts.all(given => given is :proved) { 0 } else { 1 }
}

fn explain(outcome: Outcome, goals: Tree) -> Text {
  match outcome {
    :proved(note) | :refuted(note) => note
    :by_assumption(source) => {
      assumption = goals.contexts[source].assumption else panic("no goal repeats the root")
      "by the assumption on line {assumption.line}"
    }
    :gave_up(note) => with_note("the checker gave up", note)
    :fault(fault) => explain_fault(fault)
    :blocked(context, obstacle) => explain_block(context, obstacle, goals)
    :interrupted => "the run was interrupted"
  }
}

fn explain_fault(fault: Fault) -> Text {
  match fault {
    :timed_out => "the checker timed out"
    :ended(how) => "the checker {how}"
    :off_protocol(line) => "the checker unexpectedly said \"{line}\""
  }
}

fn explain_block(context: ContextId, obstacle: Obstacle, goals: Tree) -> Text {
  cause = match obstacle {
    :rejected(note) => with_note("the checker rejected it", note)
    :fault(fault) => explain_fault(fault)
  }

  match goals.contexts[context].assumption {
    some(assumption) => "blocked by the assumption on line {assumption.line}: {cause}"
    none => "no checker would start: {cause}"
  }
}

fn with_note(text: Str, note: Str) -> Text {
  if note.is_empty() { text } else { "{text}: {note}" }
}
