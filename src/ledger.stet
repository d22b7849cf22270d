// What has become of each goal.
import ./findings { Finding }
import ./lines { cut_mark }
import ./tree { ContextId, GoalId, Tree }

const max_excerpt_bytes = 2000

// A checker's words, short enough to repeat for each of thousands of blocked goals.
pub type Excerpt = Text where it.size <= max_excerpt_bytes

pub fn excerpt(words: Str) -> Excerpt {
  claim if words.size <= max_excerpt_bytes { result == words }

  if words.size <= max_excerpt_bytes { return words }
  words.first_bytes(max_excerpt_bytes - cut_mark.size) + cut_mark
}

// How a checker was lost. `:ended` says how its process ended, and `:off_protocol` has its line.
pub type Fault = timed_out | ended(Text) | off_protocol(Excerpt)

// Why a context can't be loaded.
pub type Obstacle = rejected(Excerpt) | fault(Fault)

// All but the first three are reported as unknown. The texts are the checker's notes.
pub type Outcome =
  | proved(Text)
  | by_assumption(ContextId)
  | refuted(Text)
  | gave_up(Text)
  | fault(Fault)
  | blocked(ContextId, Obstacle)
  | interrupted

pub type State = waiting | running | settled(Outcome)

pub fn State.finding(self) -> Finding? {
  match self {
    :settled(:proved(note)) => :proved(note)
    :settled(:refuted(note)) => :refuted(note)
    else => none
  }
}

pub type Ledger {
  pub readonly states: List<State>,
  pub readonly arrivals: List<GoalId> = [],  // the goals whose tries gave an outcome, in that order
}

pub fn Ledger.new(goals: Tree, reused: Map<GoalId, Finding> = Map()) -> Ledger {
  states = List<State>.filled_by(goals.goals.size, number => match reused.get(GoalId(number)) {
    // Any kept verdict shows that the checker accepts a repeat's assumptions. Its line has to be
    // the one that it would get if they were loaded again.
    some(_) if goals.repeats.get(GoalId(number)) is some(source) => :settled(:by_assumption(source))
    some(:proved(note)) => :settled(:proved(note))
    some(:refuted(note)) => :settled(:refuted(note))
    none => :waiting
  })

  Ledger { states }
}

pub fn Ledger.state(self, goal: GoalId) -> read State { @states[Int(goal)] }

pub fn Ledger.begin(edit self, goal: GoalId) {
  require @state(goal) is :waiting

  @states[Int(goal)] = :running
}

pub fn Ledger.put_back(edit self, goal: GoalId) {
  require @state(goal) is :running
  proved require @states.get(Int(goal)) is some(:running)

  @states[Int(goal)] = :waiting
}

pub fn Ledger.settle(edit self, goal: GoalId, take outcome: Outcome) {
  require @state(goal) is :running
  proved require @states.get(Int(goal)) is some(:running)

  @states[Int(goal)] = :settled(outcome)
  @arrivals.push(goal)
}

pub fn Ledger.prove_by_assumption(edit self, goal: GoalId, source: ContextId) {
  require @state(goal) is :waiting

  @states[Int(goal)] = :settled(:by_assumption(source))
}

// Gives up on the goals that are waiting beneath `context`.
pub fn Ledger.block(edit self, context: ContextId, obstacle: Obstacle, goals: Tree) {
  require @states.size == goals.goals.size
  claim @states.size == old @states.size
  claim every goal: GoalId {
    if Int(goal) < @states.size {
      if goals.needs(goal).has(context) and (old self).state(goal) is :waiting {
        @state(goal) == :settled(:blocked(context, obstacle))
      } else {
        @state(goal) == (old self).state(goal)
      }
    }
  }

  for goal in goals.contexts[context].beneath {
    if @state(goal) is :waiting { @states[Int(goal)] = :settled(:blocked(context, obstacle)) }
  }
}

// Gives up on every goal that has no outcome yet.
pub fn Ledger.interrupt(edit self) {
  for edit state in @states {
    if state is not :settled(_) { state = :settled(:interrupted) }
  }
}
