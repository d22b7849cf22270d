// Checks that several checkers weigh reloading against idle time, on trees of many shapes.
// The limits come from the work that's in the tree, and not from the router's estimates.
import ./bench { Act, Lifespan, Parting, one_job }
import ./dispatcher { Policy }
import ./workloads {
  Cases, ChainLength, Layer, Leaf, Pace, Workload, chain, instant, instant_goals, library_loads,
  one_goal, uneven_goals,
}

// What NOTES.md says a goal is expected to take until one has been timed.
const guessed_goal_ms = 100

// Times in milliseconds, for a start, an assumption or a goal.
type TinyMs = Int where 0 <= it <= 50
type ShortMs = Int where 1 <= it <= 200
type MediumMs = Int where 1 <= it <= 2000
type LongMs = Int where 1 <= it <= 9000

// Values of --jobs and of --reload-weight.
type Team = Int where 2 <= it <= 16
type SmallTeam = Int where 2 <= it <= 4
type Weight = Int where 0 <= it <= 8
type LowWeight = Int where 0 <= it <= 2

type Layers = List<Layer> where 1 <= it.size <= 2

test "neither idle time nor reloading is out of proportion to the weight" (
  layers: Layers,
  load_ms: ShortMs,
  goal_ms: ShortMs,
  jobs: Team,
  weight: Weight,
) {
  set_time_limit(120s)
  var workload = Workload {}
  workload.add_layers(layers, Pace { load_ms, goal_ms })
  run = workload.run(jobs, weight)

  // A start and a retraction each take 1 ms. A trip is the farthest that a checker can have to go.
  all_work = workload.assumptions * (load_ms + 1) + workload.goals * goal_ms
  trip = 1 + workload.depth * (load_ms + 1)

  // Beyond an even share of the work, a run needs a trip to begin and one to even out at the end.
  // And each checker may stay idle to save a trip.
  expect run.took.ms() <= all_work / jobs + goal_ms + 2 * trip + weight * trip * (jobs - 1)

  // Nothing is reloaded if one load outweighs all the work that's expected.
  prohibitive = (all_work + workload.goals * max(guessed_goal_ms - goal_ms, 0)).ceil_div(load_ms)
  expect workload.reloads(workload.run(jobs, prohibitive)) == 0
}

type LeafCount = Int where 1 <= it <= 60

test "a shared beginning is reloaded only as often as the work beneath it is worth" (
  length: ChainLength,
  leaves: LeafCount,
  has_own_assumptions: Bool,
  load_ms: ShortMs,
  goal_ms: ShortMs,
  jobs: Team,
  weight: Weight,
) {
  var workload = Workload {}
  for depth in 0..length { workload.assume(depth, load_ms) }
  for _ in 0..leaves {
    workload.add_leaf(length, one_goal(has_own_assumptions), Pace { load_ms, goal_ms })
  }

  // Before the last helper came, a goal could wait for one leaf and then a share of the rest.
  run = workload.run(jobs, weight)
  helpers = workload.reloads(run) / length
  leaf_ms = max(goal_ms, guessed_goal_ms) + if has_own_assumptions { load_ms + 1 } else { 0 }
  expect helpers == 0 or weight * length * load_ms <= leaf_ms + leaves * leaf_ms / helpers
}

type Trouble = hang | crash | babble

test "work is shared even if each piece of it costs a checker" (
  trouble: Trouble,
  is_in_assumption: Bool,
  load_ms: LongMs,
  trouble_ms: ShortMs,
  jobs: SmallTeam,
  weight: LowWeight,
) {
  set_time_limit(120s)
  leaves = 60
  var text = "assume shared {load_ms} ok\n"
  for leaf in 0..leaves {
    statement = "t{leaf} {trouble_ms} {trouble.name}"
    text.add(
      if is_in_assumption {
        " assume {statement}\n  goal g{leaf}: g 1 proved\n"
      } else {
        " goal g{leaf}: {statement}\n"
      }
    )
  }

  policy = Policy { ..one_job, load_timeout: 10s, reload_weight: weight }
  alone = bench.run(text, policy).took

  // Beyond an even share, it takes a leaf to learn what they cost and one to even out at the end.
  // And each checker may stay idle to save a reload, which is less than a leaf.
  extra_leaves = 2 + weight * (jobs - 1)
  expect bench.run(text, Policy { ..policy, jobs }).took
    <= alone / jobs + alone / leaves * extra_leaves
}

test "with weight 0, every checker takes its share of a chain's goals" (
  load_ms: ShortMs,
  goal_ms: ShortMs,
  jobs: Team,
) {
  set_time_limit(120s)
  took = chain(32, Pace { load_ms, goal_ms }).run(jobs, 0).took
  expect took.ms() <= 1 + 32 * load_ms + 32.ceil_div(jobs) * goal_ms
}

test "a long chain gets about as many checkers as its goals are worth" {
  set_time_limit(120s)
  (load_ms, goal_ms) = each((6, 1), (2, 2), (1, 3), (1, 6), (1, 30), (300, 100), (20, 120))
  jobs = each(2, 4, 16)
  weight = each(0, 1, 4)
  length = 150
  workload = chain(length, Pace { load_ms, goal_ms })
  run = workload.run(jobs, weight)

  // If the first guess is too high, each helper may be sent for one goal before any has been timed,
  // and the others may wait for it rather than repeat its loads.
  misled_ms = if goal_ms < guessed_goal_ms { jobs * (jobs - 1) / 2 * load_ms } else { 0 }

  // Waiting costs no more than having any fixed team load the whole chain and split its goals.
  for helpers in 0..jobs {
    team_cost = length * load_ms * (1 + weight * helpers) + length.ceil_div(helpers + 1) * goal_ms
    expect run.took.ms() <= 1 + team_cost + misled_ms
  }

  // With n checkers the last goal waits for 1/n of the goals, which is the most that another can
  // save it. So all the helpers together may reload for as long as the goals take, by weight.
  expect weight * (workload.reloads(run) * load_ms - misled_ms) <= length * goal_ms
}

test "a slow chain isn't replayed on a guess about its goals" {
  var workload = Workload {}
  for depth in 0..60 {
    workload.assume(depth, load_ms: 30)
    if depth < 30 { continue }
    for _ in 0..3 { workload.add_goal(depth + 1, goal_ms: 5) }
  }

  expect workload.reloads(workload.run(4, 1)) == 0
}

test "slow goals get help, whether they come before or after many quick ones" {
  quick = List.filled(3000, 0)
  slow = List.filled(24, 1500)
  expect uneven_goals(1000, each(slow + quick, quick + slow)).run(8, 1).took < 15s
}

test "one slow goal among many quick ones gets at most one helper" {
  quick = List.filled(1500, 0)
  expect uneven_goals(1000, quick + [1500] + quick).run(8, 1).effort.loads <= 2
}

type QuickCount = Int where 0 <= it <= 600
type SlowCount = Int where 1 <= it <= 60

test "quick goals hold up help for later slow ones by little, however many there were" (
  quick_count: QuickCount,
  slow_count: SlowCount,
  slow_ms: MediumMs,
  load_ms: ShortMs,
  jobs: Team,
) {
  set_time_limit(120s)
  quick = List.filled(quick_count, 0)
  slow = List.filled(slow_count, Int(slow_ms))
  run = uneven_goals(load_ms, quick + slow + quick[..each(0, quick_count)]).run(jobs, 1)

  // Beyond an even share, it takes a goal to learn what they cost and one to even out at the end.
  // And each checker may stay idle until the wait is twice its trip, and take 20 ms to notice.
  trip = 1 + load_ms
  expect run.took.ms() <= slow_count * slow_ms / jobs + 2 * slow_ms + jobs * (2 * trip + 20)
}

test "a few slow goals among quick ones cause no more reloading than their own time" (
  slow_times: [MediumMs; 3],
  later_count: QuickCount,
  load_ms: LongMs,
  jobs: Team,
) {
  set_time_limit(120s)
  slow = slow_times.map(time => Int(time))
  run = uneven_goals(load_ms, List.filled(600, 0) + slow + List.filled(later_count, 0)).run(jobs, 1)

  // Some helpers may set out on the first guess, with or without the slow goals.
  all_quick = uneven_goals(load_ms, List.filled(603 + later_count, 0)).run(jobs, 1)
  expect (run.effort.loads - all_quick.effort.loads) * load_ms <= slow.sum()
}

test "checkers that exit after a verdict use all the jobs" {
  set_time_limit(120s)
  (workload, start_ms, lifespan, parting, limit) = each(
    (instant_goals(400, 500, true), 0, 1, Act.retire, 27s),
    (instant_goals(400, 500, true), 0, 1, Act.quit, 27s),
    (instant_goals(2000, 500, true), 0, 10, Act.retire, 15s),
    (instant_goals(200, 0, true), 500, 1, Act.retire, 15s),
    (instant_goals(400, 500, false), 0, 1, Act.ramble, 27s),
  )

  run = bench.run(
    workload.text,
    Policy { ..one_job, jobs: 8 },
    hello: "hello {start_ms} ok",
    lifespan: lifespan,
    parting: parting,
  )
  expect run.outcomes.all(outcome => outcome is :proved(_))
  expect run.took < limit
  expect run.effort.starts <= workload.goals / lifespan + 8
}

type LeafDepth = Int where 0 <= it <= 2
type LeafSize = Int where 1 <= it <= 3

test "work is shared wherever a checker's last verdict leaves it" (
  parting: Parting,
  lifespan: Lifespan,
  leaf_depth: LeafDepth,
  leaf_size: LeafSize,
  is_along_chain: Bool,
  is_start_slow: Bool,
  slow_ms: LongMs,
  jobs: SmallTeam,
  weight: LowWeight,
) {
  set_time_limit(120s)
  var workload = Workload {}
  workload.assume(0, load_ms: if is_start_slow { 0 } else { slow_ms })
  var top = 1
  while workload.goals < 40 * lifespan {
    workload.add_leaf(top, Leaf { depth: leaf_depth, size: leaf_size }, instant)
    if is_along_chain {
      workload.assume(top, load_ms: 0)
      top += 1
    }
  }

  // On a bare chain, everyone has to wait at a step whose last try is kept for a fresh checker.
  // With enough retries, it never comes to that.
  retries = if is_along_chain and leaf_depth == 0 { 100 } else { 1 }
  took = [1, Int(jobs)].map(
    count => bench.run(
      workload.text,
      Policy {
        ..one_job,
        jobs: count,
        retries,
        goal_timeout: 10s,
        load_timeout: 10s,
        reload_weight: weight,
      },
      hello: "hello {if is_start_slow { slow_ms } else { 0 }} ok",
      retract: "retract 0 ok",
      lifespan: lifespan,
      parting: parting,
    ).took
  )

  // It takes 40 checkers, however they're shared, and the run doesn't wait for the last to leave.
  life = took[0] / 39 + 20ms

  // Beyond an even share, it takes a life to learn what they cost and one to even out at the end.
  // And each job may stay idle to save a reload. A chain is allowed twice that, since a helper
  // there has to shorten the whole run, and a checker that hangs up at a step looks like a slow
  // load.
  extra_lives = (2 + weight * (jobs - 1)) * if is_along_chain { 2 } else { 1 }
  expect took[1] <= took[0] / jobs + life * extra_lives
}

test "slow cases along a chain use all the jobs, unless the weight is high" {
  set_time_limit(120s)
  (weight, limit, most_libraries) = each((0, 58s, 8), (1, 65s, 8), (10, 150s, 3), (100, 410s, 1))
  var workload = Workload {}
  workload.assume(0, load_ms: 5000)
  cases = Cases { leaf: Leaf { depth: 1 }, pace: Pace { load_ms: 2000, goal_ms: 0 } }
  workload.add_cases(200, step_ms: 0, cases: cases)
  run = workload.run(8, weight)
  expect run.took < limit and library_loads(run) <= most_libraries
}

type LibraryCount = Int where 1 <= it <= 3
type CasesPerStep = Int where 1 <= it <= 2
type CaseDepth = Int where 1 <= it <= 2
type CaseSize = Int where 1 <= it <= 2

test "a chain gets about as many checkers as the cases beside it are worth" (
  libraries: LibraryCount,
  library_ms: LongMs,
  step_ms: TinyMs,
  cases_per_step: CasesPerStep,
  depth: CaseDepth,
  size: CaseSize,
  case_ms: MediumMs,
  goal_ms: TinyMs,
  jobs: Team,
  weight: Weight,
) {
  set_time_limit(120s)
  length = 40
  var workload = Workload {}
  for level in 0..libraries { workload.assume(level, library_ms) }
  pace = Pace { load_ms: case_ms, goal_ms }
  workload.add_cases(length, step_ms, Cases {
    count: cases_per_step,
    leaf: Leaf { depth, size },
    pace,
  })

  run = workload.run(jobs, weight)

  // Every checker has to start, go down the chain and back out of a case, but only one does each
  // case.
  trip = 1 + libraries * library_ms + length * step_ms + depth
  one_case = depth * (case_ms + 1) + size * goal_ms
  all_cases = length * cases_per_step * one_case

  // Waiting costs no more than any fixed team would. Its helpers may set out a trip late, since it
  // takes a few cases to learn the pace, and one more evens out the end.
  for helpers in 0..jobs {
    team_cost = trip * (2 + weight * helpers) + all_cases / (helpers + 1)
    expect run.took.ms() <= team_cost + (libraries + 2) * cases_per_step * one_case
  }

  // The helpers together may reload for as long as the cases take, by weight. But until a case has
  // been timed, each of its loads is taken to be like the library's, and may draw a helper. With
  // several cases to a step, that goes for the whole chain.
  if cases_per_step == 1 {
    helpers = library_loads(run) - 1 - depth
    expect weight * helpers * libraries * library_ms <= all_cases + workload.goals * guessed_goal_ms
  }
}
