// Predicts how long a request will take, from those that this run has timed so far.
import ./backlog { Backlog }
import ./chains { Link }
import ./protocol { Request }
import ./tree { ContextId, Tree, root }

// Until something has been timed, assumptions are taken to be slow and goals to be small.
const guessed_start = 100ms
const guessed_load = 1s
const guessed_goal = 100ms
const guessed_retract = 1ms

type Mean { total: Duration = 0s, count: Size = 0 }

fn Mean.add(edit self, took: Duration) {
  @total += took
  @count += 1
}

fn Mean.value(self) -> Duration? {
  if @count > 0 { @total / @count } else { none }
}

// `totals[n]` is how long the first n + 1 goals took together.
type History { totals: List<Duration> = [] }

fn History.add(edit self, took: Duration) { @totals.push((@totals.last() else 0s) + took) }

fn History.prolong_latest(edit self, extra: Duration) {
  if not @totals.is_empty() { @totals[@totals.size - 1] += extra }
}

fn History.mean(self) -> Duration? { (try @totals.last()) / @totals.size }

// How long the latest `count` goals took. If there were fewer, their mean stands in for the rest.
fn History.latest(self, count: Size) -> Duration? {
  total = try @totals.last()
  if count > @totals.size { return total / @totals.size * count }
  total - (@totals[..@totals.size - count].last() else 0s)
}

// What has been timed at one context and beneath it. The cost of a lost checker is put with the
// work that helpers could share, and never with a load that each of them would have to repeat.
type Samples {
  own_loads: Mean = Mean {},

  // The loads further down this context's chain.
  steps_beneath: Mean = Mean {},

  // All the other loads beneath, and the cost of each lost checker that isn't put down to a goal.
  sides_beneath: Mean = Mean {},

  // Each try of a goal, with the cost of a checker that was lost on it or was spent after it.
  goals_beneath: History = History {},
}

fn Samples.loads_beneath(self) -> Mean {
  Mean {
    total: @steps_beneath.total + @sides_beneath.total,
    count: @steps_beneath.count + @sides_beneath.count,
  }
}

pub type Timings {
  samples: SideTable<ContextId, Samples>,
  links: SideTable<ContextId, Link>,
  retracts: Mean = Mean {},
}

pub fn Timings.new(goals: Tree, waiting: Backlog) -> Timings {
  Timings {
    samples: SideTable.filled(goals.contexts, Samples {}),
    links: chains.links(goals, waiting),
  }
}

pub fn Timings.record(edit self, request: Request, took: Duration, goals: Tree) {
  match request {
    :retract => @retracts.add(took)
    :attempt(goal) => for context in goals.needs(goal) { @samples[context].goals_beneath.add(took) }
    :load(loaded) => {
      @samples[loaded].own_loads.add(took)
      @record_above(loaded, took, goals)
    }
  }
}

// The loss of a checker holds up the work behind it until `needed` is rebuilt, whatever it was
// doing. It's spent if it may just have exited after its latest verdict.
pub fn Timings.record_loss(
  edit self,
  request: Request?,
  took: Duration,
  needed: [ContextId],
  is_spent: Bool,
  goals: Tree,
) {
  cost = took + needed.sum(context => @predict(:load(context), goals))
  if request is some(:attempt(goal)) { return @record(:attempt(goal), cost, goals) }

  // This says nothing of how long any one assumption takes when it does load.
  for context in needed {
    edit samples = @samples[context]
    if is_spent {
      samples.goals_beneath.prolong_latest(cost)
    } else {
      samples.sides_beneath.add(cost)
    }
  }
}

fn Timings.record_above(edit self, loaded: ContextId, took: Duration, goals: Tree) {
  path = goals.path(loaded)
  chain_top = path.size - 1 - @links[loaded].above
  for depth, context in path[..path.size - 1] {
    edit samples = @samples[context]
    if depth >= chain_top {
      samples.steps_beneath.add(took)
    } else {
      samples.sides_beneath.add(took)
    }
  }
}

pub fn Timings.predict(self, request: Request, goals: Tree) -> Duration {
  match request {
    :retract => @retracts.value() else guessed_retract
    :attempt(goal) => @typical_goal(goals.goals[goal].context)
    :load(context) => @samples[context].own_loads.value() else @first_load(context, goals)
  }
}

// A step is expected to be like the others of its chain, and not like the cases beside them.
fn Timings.first_load(self, context: ContextId, goals: Tree) -> Duration {
  if context == root { return guessed_start }
  if @links[context].below == 0 { return @typical_load(root) }
  @mean_along_chain(context, goals, samples => samples.steps_beneath) else @typical_load(root)
}

pub fn Timings.has_timed_goal(self) -> Bool { @samples[root].goals_beneath.totals.size > 0 }

fn Timings.typical_goal(self, beneath: ContextId) -> Duration {
  @samples[beneath].goals_beneath.mean() else @samples[root].goals_beneath.mean() else guessed_goal
}

// The next `count` goals are expected to take as long as the latest `count` did. A window of a
// fixed size would multiply one slow goal, or a moment's holdup, by the thousands that are waiting.
pub fn Timings.next_goals(self, beneath: ContextId, count: Size) -> Duration {
  @samples[beneath].goals_beneath.latest(count)
    else @samples[root].goals_beneath.latest(count)
    else (guessed_goal * count)
}

pub fn Timings.typical_load(self, beneath: ContextId) -> Duration {
  @samples[beneath].loads_beneath().value()
    else @samples[root].loads_beneath().value()
    else guessed_load
}

// Each checker that goes down a chain loads its steps, but only one has to load a side branch.
pub data Loading { steps: Duration, sides: Duration }

// How long the `count` loads take that are left beneath a context. Side branches aren't guessed at.
pub fn Timings.loads_left(self, beneath: ContextId, count: Size, goals: Tree) -> Loading {
  step =
    @mean_along_chain(beneath, goals, samples => samples.steps_beneath) else @typical_load(beneath)
  side = @mean_along_chain(beneath, goals, samples => samples.sides_beneath) else 0s
  step_count = min(@links[beneath].below, count)
  Loading { steps: step * step_count, sides: side * (count - step_count) }
}

// A chain often begins with a library that's far slower than its steps. So this takes the mean
// beneath the point halfway down to `context`, or the nearest one above that with anything timed
// beneath it.
fn Timings.mean_along_chain(
  self,
  context: ContextId,
  goals: Tree,
  pick: fn(Samples) -> Mean,
) -> Duration? {
  chain = goals.path(context).last_items(@links[context].above + 1)
  halfway = chain.size / 2

  // The halfway point has usually been timed. Trying it first saves a search for each of the
  // thousands of openings that a deep chain has at every decision.
  if pick(@samples[chain[halfway]]).value() is some(mean) { return mean }

  upper_half = chain[..halfway]
  timed = upper_half.partition_point(step => pick(@samples[step]).count > 0)
  pick(@samples[try upper_half[..timed].last()]).value()
}
