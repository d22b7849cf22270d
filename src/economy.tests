// Checks that several checkers weigh reloading against idle time, on trees of many shapes.
// The limits come from the work that's in the tree, and not from the router's estimates.
import ./bench { Act, Lifespan, Parting, Record, one_job }
import ./dispatcher { Policy }

// What NOTES.md says a goal is expected to take until one has been timed.
const guessed_goal_ms = 100

type Branches = Int where 1 <= it <= 3
type Length = Int where 1 <= it <= 12
type GoalCount = Int where 0 <= it <= 2
type Milliseconds = Int where 1 <= it <= 200
type SeveralJobs = Int where 2 <= it <= 16
type Weight = Int where 0 <= it <= 8

// Some chains of assumptions side by side. Each has `goals` at every level, and one more at its
// end, which is also where the next layer hangs. A comb has each goal under a further assumption.
data Layer { branches: Branches, length: Length, goals: GoalCount, is_comb: Bool }

type Layers = List<Layer> where 1 <= it.size <= 2

type Workload {
  load_ms: Int,
  goal_ms: Int,
  text: Text = "",
  assumptions: Int = 0,
  goals: Int = 0,
  depth: Int = 0,
}

fn Workload.assume(edit self, depth: Size) {
  @assumptions += 1
  @depth = max(@depth, depth + 1)
  @text.add("{" ".repeat(depth)}assume a{@assumptions} {@load_ms} ok\n")
}

fn Workload.add_goal(edit self, depth: Size) {
  @goals += 1
  @text.add("{" ".repeat(depth)}goal g{@goals}: g {@goal_ms} proved\n")
}

fn Workload.add_leaf(edit self, depth: Size, has_own_assumption: Bool) {
  if has_own_assumption { @assume(depth) }
  @add_goal(if has_own_assumption { depth + 1 } else { depth })
}

fn Workload.add_layers(edit self, layers: [Layer], top: Size = 0) {
  layer = layers.first() else return
  for _ in 0..layer.branches {
    for depth in top..top + layer.length {
      @assume(depth)
      for _ in 0..layer.goals { @add_leaf(depth + 1, layer.is_comb) }
    }

    @add_goal(top + layer.length)
    @add_layers(layers[1..], top + layer.length)
  }
}

fn chain(length: Size, load_ms: Int, goal_ms: Int) -> Workload {
  var workload = Workload { load_ms, goal_ms }
  for depth in 0..length {
    workload.assume(depth)
    workload.add_goal(depth + 1)
  }

  workload
}

fn Workload.run(self, jobs: Int, reload_weight: Int) -> Record {
  run = bench.run(@text, Policy { ..one_job, jobs, reload_weight })
  expect run.outcomes.all(outcome => outcome is :proved(_))
  run
}

fn Workload.reloading_ms(self, run: Record) -> Int { (run.effort.loads - @assumptions) * @load_ms }

test "neither idle time nor reloading is out of proportion to the weight" (
  layers: Layers,
  load_ms: Milliseconds,
  goal_ms: Milliseconds,
  jobs: SeveralJobs,
  weight: Weight,
) {
  set_time_limit(120s)
  var workload = Workload { load_ms, goal_ms }
  workload.add_layers(layers)
  run = workload.run(jobs, weight)

  // A start and a retraction each take 1 ms. A trip is the farthest that a checker can have to go.
  all_work = workload.assumptions * (load_ms + 1) + workload.goals * goal_ms
  trip = 1 + workload.depth * (load_ms + 1)

  // Beyond an even share of the work, a run needs a trip to begin and one to even out at the end.
  // And each checker may stay idle to save a trip.
  expect run.took.ms() <= all_work / jobs + goal_ms + 2 * trip + weight * trip * (jobs - 1)

  // Nothing is reloaded if one load outweighs all the work that's expected.
  prohibitive = (all_work + workload.goals * max(guessed_goal_ms - goal_ms, 0)).ceil_div(load_ms)
  expect workload.reloading_ms(workload.run(jobs, prohibitive)) == 0
}

type LeafCount = Int where 1 <= it <= 60

test "a shared beginning is reloaded only as often as the work beneath it is worth" (
  length: Length,
  leaves: LeafCount,
  has_own_assumptions: Bool,
  load_ms: Milliseconds,
  goal_ms: Milliseconds,
  jobs: SeveralJobs,
  weight: Weight,
) {
  var workload = Workload { load_ms, goal_ms }
  for depth in 0..length { workload.assume(depth) }
  for _ in 0..leaves { workload.add_leaf(length, has_own_assumptions) }

  // Before the last helper came, a goal could wait for one leaf and then a share of the rest.
  run = workload.run(jobs, weight)
  helpers = workload.reloading_ms(run) / (length * load_ms)
  leaf_ms = max(goal_ms, guessed_goal_ms) + if has_own_assumptions { load_ms + 1 } else { 0 }
  expect helpers == 0 or weight * length * load_ms <= leaf_ms + leaves * leaf_ms / helpers
}

type Trouble = hang | crash | babble
type SlowMilliseconds = Int where 1 <= it <= 9000
type FewJobs = Int where 2 <= it <= 4
type LowWeight = Int where 0 <= it <= 2

test "work is shared even if each piece of it costs a checker" (
  trouble: Trouble,
  is_in_assumption: Bool,
  load_ms: SlowMilliseconds,
  trouble_ms: Milliseconds,
  jobs: FewJobs,
  weight: LowWeight,
) {
  set_time_limit(120s)
  leaves = 60
  var text = "assume shared {load_ms} ok\n"
  for leaf in 0..leaves {
    statement = "t{leaf} {trouble_ms} {trouble.name}"
    text.add(
      if is_in_assumption {
        " assume {statement}\n  goal g{leaf}: g 1 proved\n"
      } else {
        " goal g{leaf}: {statement}\n"
      }
    )
  }

  policy = Policy { ..one_job, load_timeout: 10s, reload_weight: weight }
  alone = bench.run(text, policy).took

  // Beyond an even share, it takes a leaf to learn what they cost and one to even out at the end.
  // And each checker may stay idle to save a reload, which is less than a leaf.
  extra_leaves = 2 + weight * (jobs - 1)
  expect bench.run(text, Policy { ..policy, jobs }).took
    <= alone / jobs + alone / leaves * extra_leaves
}

test "with weight 0, every checker takes its share of a chain's goals" (
  load_ms: Milliseconds,
  goal_ms: Milliseconds,
  jobs: SeveralJobs,
) {
  set_time_limit(120s)
  took = chain(32, load_ms, goal_ms).run(jobs, 0).took
  expect took.ms() <= 1 + 32 * load_ms + 32.ceil_div(jobs) * goal_ms
}

test "a long chain gets about as many checkers as its goals are worth" {
  set_time_limit(120s)
  (load_ms, goal_ms) = each((6, 1), (2, 2), (1, 3), (1, 6), (1, 30), (300, 100), (20, 120))
  jobs = each(2, 4, 16)
  weight = each(0, 1, 4)
  length = 150
  workload = chain(length, load_ms, goal_ms)
  run = workload.run(jobs, weight)

  // If the first guess is too high, each helper may be sent for one goal before any has been timed,
  // and the others may wait for it rather than repeat its loads.
  misled_ms = if goal_ms < guessed_goal_ms { jobs * (jobs - 1) / 2 * load_ms } else { 0 }

  // Waiting costs no more than having any fixed team load the whole chain and split its goals.
  for helpers in 0..jobs {
    team_cost = length * load_ms * (1 + weight * helpers) + length.ceil_div(helpers + 1) * goal_ms
    expect run.took.ms() <= 1 + team_cost + misled_ms
  }

  // With n checkers the last goal waits for 1/n of the goals, which is the most that another can
  // save it. So all the helpers together may reload for as long as the goals take, by weight.
  expect weight * (workload.reloading_ms(run) - misled_ms) <= length * goal_ms
}

test "a slow chain isn't replayed on a guess about its goals" {
  var workload = Workload { load_ms: 30, goal_ms: 5 }
  for depth in 0..60 {
    workload.assume(depth)
    if depth < 30 { continue }
    for _ in 0..3 { workload.add_goal(depth + 1) }
  }

  expect workload.reloading_ms(workload.run(4, 1)) == 0
}

// Has 20 instant goals with no assumptions, and then goals with these times under one assumption.
fn run_uneven(load_ms: Int, goal_times: [Int], jobs: Int) -> Record {
  var workload = Workload { load_ms, goal_ms: 0 }
  for _ in 0..20 { workload.add_goal(0) }
  workload.assume(0)
  for goal_ms in goal_times {
    workload.goal_ms = goal_ms
    workload.add_goal(1)
  }

  workload.run(jobs, 1)
}

test "slow goals get help, whether they come before or after many quick ones" {
  quick = List.filled(3000, 0)
  slow = List.filled(24, 1500)
  expect run_uneven(1000, if each(true, false) { slow + quick } else { quick + slow }, 8).took < 15s
}

test "one slow goal among many quick ones gets at most one helper" {
  quick = List.filled(1500, 0)
  expect run_uneven(1000, quick + [1500] + quick, 8).effort.loads <= 2
}

type QuickCount = Int where 0 <= it <= 600
type GoalMilliseconds = Int where 1 <= it <= 2000

test "quick goals hold up help for later slow ones by little, however many there were" (
  quick_count: QuickCount,
  slow_count: LeafCount,
  slow_ms: GoalMilliseconds,
  load_ms: Milliseconds,
  jobs: SeveralJobs,
) {
  set_time_limit(120s)
  quick = List.filled(quick_count, 0)
  slow = List.filled(slow_count, Int(slow_ms))
  run = run_uneven(load_ms, quick + slow + quick[..each(0, quick_count)], jobs)

  // Beyond an even share, it takes a goal to learn what they cost and one to even out at the end.
  // And each checker may stay idle until the wait is twice its trip, and take 20 ms to notice.
  trip = 1 + load_ms
  expect run.took.ms() <= slow_count * slow_ms / jobs + 2 * slow_ms + jobs * (2 * trip + 20)
}

test "a few slow goals among quick ones cause no more reloading than their own time" (
  slow_times: [GoalMilliseconds; 3],
  later_count: QuickCount,
  load_ms: SlowMilliseconds,
  jobs: SeveralJobs,
) {
  set_time_limit(120s)
  slow = slow_times.map(time => Int(time))
  run = run_uneven(load_ms, List.filled(600, 0) + slow + List.filled(later_count, 0), jobs)

  // Some helpers may set out on the first guess, with or without the slow goals.
  all_quick = run_uneven(load_ms, List.filled(603 + later_count, 0), jobs)
  expect (run.effort.loads - all_quick.effort.loads) * load_ms <= slow.sum()
}

// Instant goals, beneath a library if that takes any time to load.
fn instant_goals(count: Size, library_ms: Int, has_own_assumptions: Bool) -> Workload {
  var workload = Workload { load_ms: library_ms, goal_ms: 0 }
  if library_ms > 0 { workload.assume(0) }
  workload.load_ms = 0
  for _ in 0..count { workload.add_leaf(min(library_ms, 1), has_own_assumptions) }
  workload
}

test "checkers that exit after a verdict use all the jobs" {
  set_time_limit(120s)
  (workload, start_ms, lifespan, parting, limit) = each(
    (instant_goals(400, 500, true), 0, 1, Act.retire, 27s),
    (instant_goals(400, 500, true), 0, 1, Act.quit, 27s),
    (instant_goals(2000, 500, true), 0, 10, Act.retire, 15s),
    (instant_goals(200, 0, true), 500, 1, Act.retire, 15s),
    (instant_goals(400, 500, false), 0, 1, Act.ramble, 27s),
  )

  run = bench.run(
    workload.text,
    Policy { ..one_job, jobs: 8 },
    hello: "hello {start_ms} ok",
    lifespan: lifespan,
    parting: parting,
  )
  expect run.outcomes.all(outcome => outcome is :proved(_))
  expect run.took < limit
  expect run.effort.starts <= workload.goals / lifespan + 8
}

type LeafSize = Int where 1 <= it <= 3

test "work is shared wherever a checker's last verdict leaves it" (
  parting: Parting,
  lifespan: Lifespan,
  leaf_depth: GoalCount,
  leaf_size: LeafSize,
  is_along_chain: Bool,
  is_start_slow: Bool,
  slow_ms: SlowMilliseconds,
  jobs: FewJobs,
  weight: LowWeight,
) {
  set_time_limit(120s)
  var workload = Workload { load_ms: if is_start_slow { 0 } else { slow_ms }, goal_ms: 0 }
  workload.assume(0)
  workload.load_ms = 0
  var top = 1
  while workload.goals < 40 * lifespan {
    for depth in top..top + leaf_depth { workload.assume(depth) }
    for _ in 0..leaf_size { workload.add_goal(top + leaf_depth) }
    if is_along_chain {
      workload.assume(top)
      top += 1
    }
  }

  // On a bare chain, everyone has to wait at a step whose last try is kept for a fresh checker.
  // With enough retries, it never comes to that.
  retries = if is_along_chain and leaf_depth == 0 { 100 } else { 1 }
  took = [1, Int(jobs)].map(
    count => bench.run(
      workload.text,
      Policy {
        ..one_job,
        jobs: count,
        retries,
        goal_timeout: 10s,
        load_timeout: 10s,
        reload_weight: weight,
      },
      hello: "hello {if is_start_slow { slow_ms } else { 0 }} ok",
      retract: "retract 0 ok",
      lifespan: lifespan,
      parting: parting,
    ).took
  )

  // It takes 40 checkers, however they're shared, and the run doesn't wait for the last to leave.
  life = took[0] / 39 + 20ms

  // Beyond an even share, it takes a life to learn what they cost and one to even out at the end.
  // And each job may stay idle to save a reload. A chain is allowed twice that, since a helper
  // there has to shorten the whole run, and a checker that hangs up at a step looks like a slow
  // load.
  extra_lives = (2 + weight * (jobs - 1)) * if is_along_chain { 2 } else { 1 }
  expect took[1] <= took[0] / jobs + life * extra_lives
}

// A chain with `width` cases beside each step. Each is `depth` assumptions over `size` goals.
data Cases { width: Size = 1, depth: Size = 1, size: Size = 1, load_ms: Int }

fn Workload.add_cases(edit self, length: Size, step_ms: Int, cases: Cases) {
  first = @depth
  for top in first..first + length {
    @load_ms = cases.load_ms
    for _ in 0..cases.width {
      for depth in top..top + cases.depth { @assume(depth) }
      for _ in 0..cases.size { @add_goal(top + cases.depth) }
    }

    @load_ms = step_ms
    @assume(top)
  }
}

fn Record.library_loads(self) -> Size { @loads.count(load => load.stack == ["a1"]) }

test "slow cases along a chain use all the jobs, unless the weight is high" {
  set_time_limit(120s)
  (weight, limit, most_libraries) = each((0, 58s, 8), (1, 65s, 8), (10, 150s, 3), (100, 410s, 1))
  var workload = Workload { load_ms: 5000, goal_ms: 0 }
  workload.assume(0)
  workload.add_cases(200, 0, Cases { load_ms: 2000 })
  run = workload.run(8, weight)
  expect run.took < limit and run.library_loads() <= most_libraries
}

type OneOrTwo = Int where 1 <= it <= 2
type StepMilliseconds = Int where 0 <= it <= 50

test "a chain gets about as many checkers as the cases beside it are worth" (
  libraries: Branches,
  library_ms: SlowMilliseconds,
  step_ms: StepMilliseconds,
  width: OneOrTwo,
  depth: OneOrTwo,
  size: OneOrTwo,
  case_ms: GoalMilliseconds,
  goal_ms: StepMilliseconds,
  jobs: SeveralJobs,
  weight: Weight,
) {
  set_time_limit(120s)
  length = 40
  var workload = Workload { load_ms: library_ms, goal_ms }
  for level in 0..libraries { workload.assume(level) }
  workload.add_cases(length, step_ms, Cases { width, depth, size, load_ms: case_ms })
  run = workload.run(jobs, weight)

  // Every checker has to start, go down the chain and back out of a case, but only one does each
  // case.
  trip = 1 + libraries * library_ms + length * step_ms + depth
  one_case = depth * (case_ms + 1) + size * goal_ms
  all_cases = length * width * one_case

  // Waiting costs no more than any fixed team would. Its helpers may set out a trip late, since it
  // takes a few cases to learn the pace, and one more evens out the end.
  for helpers in 0..jobs {
    team_cost = trip * (2 + weight * helpers) + all_cases / (helpers + 1)
    expect run.took.ms() <= team_cost + (libraries + 2) * width * one_case
  }

  // The helpers together may reload for as long as the cases take, by weight. But until a case has
  // been timed, each of its loads is taken to be like the library's, and may draw a helper. With
  // several cases to a step, that goes for the whole chain.
  if width == 1 {
    helpers = run.library_loads() - 1 - depth
    expect weight * helpers * libraries * library_ms <= all_cases + workload.goals * guessed_goal_ms
  }
}
