// Runs a dispatcher against make-believe checkers, in make-believe time. They see only the lines
// that are sent to them, and keep stacks of their own.
//
// A statement is "LABEL MILLISECONDS ACT...". The first time that any checker gets it, it does the
// first act, and so on, and the last act repeats.
import ./dispatcher { Dispatcher, Effort, Policy, SlotId }
import ./findings { Finding }
import ./ledger { Outcome }
import ./outline
import ./tree { ContextId, GoalId, Tree }

// What a checker does with a request. The last four answer with ok, or prove the goal, and then
// leave.
pub type Act =
  | ok
  | rejected
  | proved
  | refuted
  | unknown
  | crash
  | hang
  | babble
  | stutter
  | quit     // by exiting at once
  | ramble   // by printing a stray line
  | retire   // by exiting at its next request
  | hang_up  // by closing its input and output, and then outlasting any time limit

pub type Parting = Act where it is :quit | :ramble | :retire | :hang_up

// An act that's over with its own request, and can't be taken for a failure of the next.
pub type PromptAct = Act where it is not :retire | :hang_up

// How many verdicts a checker gives before it leaves.
pub type Lifespan = Int where 1 <= it <= 4

// A checker is fresh until it gives its first verdict.
pub data Attempt { label: Text, stack: List<Text>, act: Act, is_fresh: Bool }

// A hello or an assumption. `stack` is what the checker would hold after accepting it.
pub data Load { stack: List<Text>, act: Act, is_fresh: Bool, due: Duration }

pub data Record {
  goals: Tree,
  outcomes: List<Outcome>,
  arrivals: List<GoalId>,
  attempts: List<Attempt>,
  loads: List<Load>,
  effort: Effort,
  took: Duration,
}

// The labels of a context's assumptions.
pub fn Record.stack(self, context: ContextId) -> List<Text> {
  assumptions = @goals.path(context).filter_map(step => @goals.contexts[step].assumption)
  assumptions.map(assumption => "{assumption.statement.cut(' ').0}")
}

pub const one_job = Policy {
  jobs: 1,
  goal_timeout: 5s,
  load_timeout: 20s,
  retries: 1,
  reload_weight: 1,
}

// What a checker will print at `due`, and whether it then exits.
type Output { due: Duration, lines: List<Text>, exits: Bool = false }

type FakeChecker {
  has_started: Bool = false,
  stack: List<Text> = [],
  verdicts: Size = 0,
  parting: Parting? = none,  // once it has got its last request
  number: Text = "",
  output: Output? = none,
}

// There are licenses or memory for only `room` checkers to have the hello or the assumption with
// this label. It crashes any other.
pub data Shortage { label: Text, room: Size }

type Bench {
  now: Duration = 0s,
  checkers: Map<SlotId, FakeChecker> = Map(),
  times_seen: Map<Text, Int> = Map(),
  attempts: List<Attempt> = [],
  loads: List<Load> = [],
  hello: Text,
  retract: Text,
  shortage: Shortage?,
  lifespan: Size?,
  parting: Parting,
}

// `hello` and `retract` are the statements that those two requests act out. A checker that has
// given `lifespan` verdicts leaves as `parting` says.
pub fn run(
  text: Str,
  policy: Policy,
  hello: Str = "hello 1 ok",
  retract: Str = "retract 1 ok",
  shortage: Shortage? = none,
  lifespan: Size? = none,
  parting: Parting = :retire,
  reused: Map<GoalId, Finding> = Map(),
  by_assumption: Bool = false,
) -> Record {
  var goals = outline.parse(text)
  if by_assumption { goals.mark_repeats() }
  var state = Dispatcher.new(goals, policy, reused)
  var bench = Bench { hello, retract, shortage, lifespan, parting }
  loop {
    for order in state.plan(bench.now) {
      match order {
        :start(slot) => { expect bench.checkers.put(slot, FakeChecker {}) is none }
        :send(slot, line) => bench.receive(slot, line)
        :kill(slot) | :dismiss(slot) => bench.kill(slot)
      }
    }

    expect bench.checkers.size <= policy.jobs
    if state.is_finished() { break }
    bench.advance(edit state)
    state.enforce_limits(bench.now, bench.hung_up())
    expect bench.now < 1h
  }

  outcomes = state.ledger.states.map(goal => {
    :settled(outcome) = goal else panic("the run finished without an outcome for every goal")
    outcome
  })

  Record {
    goals: state.goals,
    outcomes,
    arrivals: state.ledger.arrivals,
    attempts: bench.attempts,
    loads: bench.loads,
    effort: state.effort,
    took: bench.now,
  }
}

fn Bench.receive(edit self, slot: SlotId, line: Str) {
  (number, some(request)) = line.trim().cut(' ') else panic("a request has a number")
  (command, argument) = request.cut(' ')
  statement: Text = argument else if command == "hello" { @hello } else { @retract }
  words = statement.words().list()
  label = words[0]
  due = @now + Duration.from_ms(words[1].parse_digits(10) else panic("a statement has a time"))
  @times_seen.increment(statement)
  scripted =
    Act.from_name(words[min(1 + @times_seen[statement], words.size - 1)]) else panic("no such act")
  has_left = @checkers[slot].parting is not none
  act = if @has_room(slot, label) and not has_left { scripted } else { Act.crash }

  edit checker = @checkers[slot]
  expect checker.output is none
  is_fresh = checker.verdicts == 0
  if command == "hello" { @loads.push(Load { stack: [], act, is_fresh, due }) }
  if command == "assume" {
    @loads.push(Load { stack: checker.stack + ["{label}"], act, is_fresh, due })
  }

  stays_loaded = act is :ok | :retire | :hang_up
  if command == "hello" and stays_loaded { checker.has_started = true }
  if command == "assume" and stays_loaded { checker.stack.push(label) }
  if command == "retract" { expect checker.stack.pop() is not none }
  if command == "try" {
    @attempts.push(Attempt { label, stack: checker.stack, act, is_fresh })
  }

  if command == "try" and act.gives_verdict() { checker.verdicts += 1 }
  checker.number = number
  if checker.parting is some(:hang_up) {
    checker.output = Output { due: 24h, lines: [] }
    return
  }

  checker.parting = Parting.of(act) else if checker.verdicts == @lifespan { @parting } else { none }
  var lines = act.lines(number, command)
  if checker.parting is some(:ramble) { lines.push("by the way") }
  checker.output = Output {
    due: if act is :hang { 24h } else { due },
    lines,
    exits: act is :crash or checker.parting is some(:quit),
  }
}

fn Act.gives_verdict(self) -> Bool {
  self is :proved | :refuted | :unknown | :stutter or Parting.of(self) is not none
}

// What a checker prints in answer to this request.
fn Act.lines(self, number: Str, command: Str) -> List<Text> {
  match self {
    :ok | :rejected | :proved | :refuted | :unknown => ["# working", "{number} {@name}"]
    :crash | :hang => []
    :babble => ["proved", "{number} proved"]
    :stutter => ["{number} unknown", "{number} proved"]
    :quit | :ramble | :retire | :hang_up => [
      "{number} {if command == "try" { "proved" } else { "ok" }}",
    ]
  }
}

fn Bench.hung_up(self) -> List<SlotId> {
  @checkers.keys().filter(slot => @checkers[slot].parting is some(:hang_up))
}

fn Bench.has_room(self, slot: SlotId, label: Str) -> Bool {
  shortage = @shortage else return true
  users = @checkers.count((other, checker) => {
    other != slot and if label == "hello" { checker.has_started } else { checker.stack.has(label) }
  })

  label != shortage.label or users < shortage.room
}

// A killed checker takes a moment to die, and claims a proof as it does.
fn Bench.kill(edit self, slot: SlotId) {
  edit checker = @checkers[slot]
  checker.output = Output { due: @now + 2ms, lines: ["{checker.number} proved"], exits: true }
}

fn Bench.advance(edit self, edit state: Dispatcher) {
  first_output = @checkers.filter_map((_, checker) => checker.output?.due).min() else forever
  @now = min(first_output, @now + state.patience(@now))
  for slot in @checkers.keys() {
    if @checkers[slot].output?.due != @now { continue }
    output = @checkers[slot].output.take() else continue
    for line in output.lines { state.hear(slot, line, @now) }
    if output.exits {
      _ = @checkers.swap_remove(slot)
      state.note_end(slot, "crashed", @now)
    }
  }
}
