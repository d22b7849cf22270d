// Builds files of goals in several shapes for the bench, and counts the work that's in them. Every
// assumption is accepted, and every goal is proved.
import ./bench { Record, one_job }
import ./dispatcher { Policy }

// How long each assumption and each goal takes, in one part of a workload.
pub data Pace { load_ms: Int, goal_ms: Int }

pub const instant = Pace { load_ms: 0, goal_ms: 0 }

// `depth` is that of the deepest assumption.
pub data Workload { text: Text = "", assumptions: Int = 0, goals: Int = 0, depth: Int = 0 }

pub fn Workload.assume(edit self, depth: Size, load_ms: Int) {
  @assumptions += 1
  @depth = max(@depth, depth + 1)
  @text.add("{" ".repeat(depth)}assume a{@assumptions} {load_ms} ok\n")
}

pub fn Workload.add_goal(edit self, depth: Size, goal_ms: Int) {
  @goals += 1
  @text.add("{" ".repeat(depth)}goal g{@goals}: g {goal_ms} proved\n")
}

// A leaf is `size` goals, beneath `depth` assumptions of its own.
pub data Leaf { depth: Size, size: Size = 1 }

pub fn one_goal(has_own_assumption: Bool) -> Leaf {
  Leaf { depth: if has_own_assumption { 1 } else { 0 } }
}

pub fn Workload.add_leaf(edit self, top: Size, leaf: Leaf, pace: Pace) {
  for depth in top..top + leaf.depth { @assume(depth, pace.load_ms) }
  for _ in 0..leaf.size { @add_goal(top + leaf.depth, pace.goal_ms) }
}

pub type ChainCount = Int where 1 <= it <= 3
pub type ChainLength = Int where 1 <= it <= 12
pub type GoalsPerStep = Int where 0 <= it <= 2

// Some chains of assumptions side by side. Each has `goals` at every step, and one more at its end,
// which is also where the next layer hangs. A comb has each goal under a further assumption.
pub data Layer { chains: ChainCount, length: ChainLength, goals: GoalsPerStep, is_comb: Bool }

pub fn Workload.add_layers(edit self, layers: [Layer], pace: Pace, top: Size = 0) {
  layer = layers.first() else return
  for _ in 0..layer.chains {
    for depth in top..top + layer.length {
      @assume(depth, pace.load_ms)
      for _ in 0..layer.goals { @add_leaf(depth + 1, one_goal(layer.is_comb), pace) }
    }

    @add_goal(top + layer.length, pace.goal_ms)
    @add_layers(layers[1..], pace, top + layer.length)
  }
}

// The `count` cases that hang beside each step of a chain.
pub data Cases { count: Size = 1, leaf: Leaf, pace: Pace }

// Goes on from the deepest assumption, with a chain of `length` steps and their cases.
pub fn Workload.add_cases(edit self, length: Size, step_ms: Int, cases: Cases) {
  first = @depth
  for top in first..first + length {
    for _ in 0..cases.count { @add_leaf(top, cases.leaf, cases.pace) }
    @assume(top, step_ms)
  }
}

// A chain with one goal at each step.
pub fn chain(length: Size, pace: Pace) -> Workload {
  var workload = Workload {}
  for depth in 0..length {
    workload.assume(depth, pace.load_ms)
    workload.add_goal(depth + 1, pace.goal_ms)
  }

  workload
}

// 20 instant goals with no assumptions, and then goals with these times under one assumption.
pub fn uneven_goals(load_ms: Int, goal_times: [Int]) -> Workload {
  var workload = Workload {}
  for _ in 0..20 { workload.add_goal(0, goal_ms: 0) }
  workload.assume(0, load_ms)
  for goal_ms in goal_times { workload.add_goal(1, goal_ms) }
  workload
}

// Instant goals, beneath a library if that takes any time to load.
pub fn instant_goals(count: Size, library_ms: Int, has_own_assumptions: Bool) -> Workload {
  var workload = Workload {}
  if library_ms > 0 { workload.assume(0, library_ms) }
  top = workload.depth
  for _ in 0..count {
    workload.add_leaf(top, one_goal(has_own_assumptions), instant)
  }

  workload
}

pub fn Workload.run(self, jobs: Int, reload_weight: Int) -> Record {
  run = bench.run(@text, Policy { ..one_job, jobs, reload_weight })
  expect run.outcomes.all(outcome => outcome is :proved(_))
  run
}

// How many of a run's loads repeated an earlier one.
pub fn Workload.reloads(self, run: Record) -> Int { run.effort.loads - @assumptions }

// How often the first assumption was loaded.
pub fn library_loads(run: Record) -> Size { run.loads.count(load => load.stack == ["a1"]) }
