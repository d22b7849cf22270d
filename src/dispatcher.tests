import ./bench { Act, Lifespan, Parting, PromptAct, Record, Shortage, one_job }
import ./layout { beneath, goal_block }
import ./ledger { Outcome }

const proved = Outcome.proved("")
const crashed = Fault.ended("crashed")

test "each goal gets its checker's verdict" {
  run = bench.run("goal g: g 1 proved\ngoal h: h 1 refuted\ngoal i: i 1 unknown", one_job)
  expect run.outcomes == [proved, :refuted(""), :gave_up("")]
  expect run.effort == Effort { starts: 1 }
}

test "no goals need no checker" {
  expect bench.run("assume a 1 ok", one_job).effort == Effort {}
}

test "a rejected assumption blocks the goals beneath it, and its checker carries on" {
  text = """
    assume a 1 ok
      assume bad 1 rejected
        goal g: g 1 proved
        assume b 1 ok
          goal h: h 1 proved
      assume b 1 ok
        goal i: i 1 proved
    """
  run = bench.run(text, one_job)
  blocked = Outcome.blocked(ContextId(2), :rejected(""))
  expect run.outcomes == [blocked, blocked, proved]
  expect run.effort == Effort { starts: 1, loads: 3 }
}

test "the context is rebuilt after a timeout" {
  text = "assume a 1 ok\n assume b 1 ok\n  goal g: g 1 hang proved\n  goal h: h 1 proved"
  run = bench.run(text, one_job)
  expect run.outcomes == [:fault(:timed_out), proved]
  expect run.attempts.all(attempt => attempt.stack == ["a", "b"])
  expect run.effort == Effort { starts: 2, loads: 4, losses: 1 }
}

test "a goal that crashes its checker is retried as often as allowed" {
  text = "goal g: g 1 crash proved\ngoal h: h 1 crash crash proved"
  expect bench.run(text, one_job).outcomes == [proved, :fault(crashed)]
  expect bench.run(text, Policy { ..one_job, retries: 0 }).outcomes
    == [:fault(crashed), :fault(crashed)]
}

test "a goal isn't lost when it gets the wrong kind of answer" {
  expect bench.run("goal g: g 0 babble ok", one_job).outcomes == [:fault(:off_protocol("2 ok"))]
}

test "an assumption that never loads blocks the goals beneath it" {
  text = "assume a 1 crash hang\n goal g: g 1 proved\ngoal h: h 1 proved"
  expect bench.run(text, one_job).outcomes == [:blocked(ContextId(1), :fault(:timed_out)), proved]
}

// One assumption, with `count` goals beneath it that each take `goal_ms`.
fn family(assumption: Str, count: Int, goal_ms: Int) -> Text {
  (label, _) = assumption.cut(' ')
  var text = "assume {assumption}\n"
  for number in 0..count { text.add(" goal {label}{number}: g {goal_ms} proved\n") }
  text
}

const four_jobs = Policy { ..one_job, jobs: 4 }

test "an assumption that crashes other checkers doesn't block the one that holds it" {
  run = bench.run(family("a 10 ok crash", 100, 1000), four_jobs)
  expect run.outcomes.all(outcome => outcome == proved)
  expect run.effort.losses == 3
}

test "an assumption that's out of retries gets one more try when its last holder is lost" {
  (act, outcome) = each(("ok", proved), ("crash", Outcome.blocked(ContextId(1), :fault(crashed))))
  text = "assume a 1000 ok crash {act}\n goal g: g 1 hang\n goal h: h 1 proved"
  run = bench.run(text, Policy { ..one_job, jobs: 2, retries: 0 })
  expect run.outcomes == [:fault(:timed_out), outcome] and run.effort.loads == 3
}

test "a checker that times out is replaced, even if there's no room for two" {
  text = "goal g: g 1 hang\ngoal h: h 1 proved\ngoal i: i 1 proved"
  run = bench.run(text, four_jobs, shortage: Shortage { label: "hello", room: 1 })
  expect run.outcomes == [:fault(:timed_out), proved, proved]
}

test "a rejection spares a goal that another checker is trying, and that goal's retry" {
  text = "assume a 1000 ok rejected ok\n goal g: g 4000 crash proved\n goal h: h 1 proved"
  expect bench.run(text, Policy { ..one_job, jobs: 2 }).outcomes
    == [proved, :blocked(ContextId(1), :rejected(""))]
}

test "a checker that never starts is given up on once, and not for each goal" {
  run = bench.run(family("a 1 ok", 100, 1), one_job, hello: "hello 1 crash")
  expect run.outcomes.all(outcome => outcome == :blocked(root, :fault(crashed)))
  expect run.effort.starts == 2
}

test "a checker that's always lost just after an ok isn't replaced forever" {
  (act, fault) = each((Act.quit, crashed), (Act.ramble, Fault.off_protocol("by the way")))
  starting = bench.run("goal g: g 1 proved", one_job, hello: "hello 900 {act.name}")
  expect starting.outcomes == [:blocked(root, :fault(fault))] and starting.effort.starts == 2

  loading = bench.run(family("a 900 {act.name}", 1, 1) + family("b 1 ok", 1, 1), one_job)
  expect loading.outcomes == [:blocked(ContextId(1), :fault(fault)), proved]
  expect loading.effort.losses == 2
}

test "an assumption's failures only add up if they come in a row" {
  text = "assume a 1 crash ok quit ok\n goal g: g 1 crash proved"
  expect bench.run(text, one_job).outcomes == [proved]
}

test "a checker that can't retract is replaced, at no cost to any goal" {
  retract = "retract 1 {each("crash", "hang", "rejected")}"
  run = bench.run(
    family("a 1 ok", 1, 1) + family("b 1 ok", 1, 1),
    Policy { ..one_job, retries: 0 },
    retract: retract,
  )
  expect run.outcomes == [proved, proved]
}

test "checkers that exit after one goal prove every goal" {
  run = bench.run(family("a 1 ok", 200, 1), Policy { ..one_job, jobs: each(1, 8) }, lifespan: 1)
  expect run.outcomes.count(outcome => outcome == proved) == 200
}

test "with no retries, a checker that exits after one goal costs the next" {
  run = bench.run(family("a 1 ok", 3, 1), Policy { ..one_job, retries: 0 }, lifespan: 1)
  expect run.outcomes == [proved, :fault(crashed), proved]
}

test "a goal that crashes every checker gets just its retries" {
  text = "assume a 1 ok\n goal before: x 1 proved\n goal bad: bad 1 crash\n goal after: y 1 proved"
  run = bench.run(text, Policy { ..four_jobs, retries: 2 })
  expect run.outcomes == [proved, :fault(crashed), proved]
  expect run.attempts.count(attempt => attempt.label == "bad") == 3
}

test "an assumption that crashes every checker gets just its retries, the last on a fresh one" {
  text = family("a 1 ok", 40, 100) + " assume bad 1 crash\n  goal g: g 1 proved"
  run = bench.run(text, Policy { ..four_jobs, retries: 2 }, hello: "hello 300 ok")
  loads = run.loads.filter(load => load.stack == ["a", "bad"])
  expect loads.map(load => load.is_fresh) == [false, false, true]
  expect run.outcomes[40] == :blocked(ContextId(2), :fault(crashed))
}

test "if an assumption has stopped loading, its holder gets a last try after its other goals" {
  (act, outcome) = each(("proved", proved), ("crash", Outcome.fault(crashed)))
  text = family("a 10 ok ok crash", 20, 100).replace("a5: g 100 proved", "a5: bad 50 crash {act}")
  run = bench.run(text, Policy { ..one_job, jobs: 2 })
  expect run.attempts.last()?.label == "bad" and run.attempts.last()?.is_fresh == false
  for number, given in run.outcomes {
    expect given == if number == 5 { outcome } else { proved }
  }
}

test "if no more checkers will start, a fresh one that's idle gets the last try" {
  text = """
    goal first: first 1 proved
    assume a 10 ok
      goal g: g 100 crash proved
    assume b 10 rejected
      goal h: h 1 proved
    """
  run = bench.run(text, Policy { ..one_job, jobs: 3 }, hello: "hello 1 ok ok ok crash")
  expect run.attempts.all(attempt => attempt.is_fresh) and run.outcomes[1] == proved
}

test "a checker makes way for a last try if it has taken the only room" {
  text = """
    assume a 0 ok
      goal g: g 0 proved
      assume b 30 ok
        goal h: h 0 proved
      assume c 30 ok
        goal i: i 0 proved
    """
  run = bench.run(
    text,
    Policy { ..one_job, jobs: 2, reload_weight: 0 },
    hello: "hello 30 ok",
    shortage: Shortage { label: "a", room: 1 },
    lifespan: 1,
  )
  expect run.outcomes == [proved, proved, proved]
}

test "unrelated families are spread out, and nothing is loaded twice" {
  run = bench.run(
    ["a", "b", "c", "d"].map(label => family("{label} 10000 ok", 50, 10)).join(""),
    four_jobs,
  )
  expect run.effort == Effort { starts: 4, loads: 4 }
  expect run.took == 10_501ms
}

test "a long queue is shared, and a short one isn't" {
  long = bench.run(family("a 1000 ok", 400, 100), four_jobs)
  expect long.effort.loads == 4 and long.took == 11_001ms
  short = bench.run(family("a 10000 ok", 8, 100), four_jobs)
  expect short.effort.loads == 1 and short.took == 10_801ms
}

test "a chain of slow assumptions is replayed only if its goals are worth sharing" {
  (goal_ms, loads) = each((10, 30), (20_000, 114))
  var text = ""
  for depth in 0..30 {
    indent = " ".repeat(depth)
    text.add("{indent}assume a 1000 ok\n{indent} goal g{depth}: g {goal_ms} proved\n")
  }

  expect bench.run(text, Policy { ..four_jobs, goal_timeout: 1m }).effort.loads == loads
}

test "idle checkers join in once the goals turn out to be slow" {
  run = bench.run(family("a 1000 ok", 4, 60_000), Policy { ..four_jobs, goal_timeout: 2m })

  // They join about 3 s apart, each when the newest goal is overdue by twice the load's time.
  expect run.effort.loads == 4 and run.took == 70_164ms
}

test "idle checkers join in once the goals turn out to time out" {
  // One checker takes 15 s for each, since it has to load the assumption again.
  text = family("a 10000 ok", 40, 1).replace("proved", "hang")
  expect bench.run(text, four_jobs).took < 40 * 15s / 3
}

type Letter = a | b | c
type Milliseconds = Int where 0 <= it <= 4000
type FewJobs = Int where 1 <= it <= 5
type FewRetries = Int where 0 <= it <= 2
data Sequent { assumptions: List<Letter>, time: Milliseconds, first: PromptAct, later: PromptAct }

// Writes out the goals. `acts` says how each letter behaves when it's assumed.
fn outline_of(sequents: [Sequent], acts: fn(Letter) -> Text) -> Text {
  var text = ""
  for number, goal in sequents {
    assumptions = goal.assumptions.map(letter => "{letter.name} {acts(letter)}")
    statement = "g{number} {goal.time} {goal.first.name} {goal.later.name}"
    text.add(goal_block(number, assumptions, statement))
  }

  text
}

test "whatever the checkers do, a verdict is the one given under the goal's own assumptions" (
  sequents: List<Sequent>,
  jobs: FewJobs,
  retries: FewRetries,
  reload_weight: ReloadWeight,
  trouble: [PromptAct; 4],
) {
  text = outline_of(sequents, letter => match letter {
    :a => "700 ok"
    :b => "30 ok {trouble[0].name} ok"
    :c => "2 ok ok {trouble[1].name}"
  })

  run = bench.run(
    text,
    Policy { ..one_job, jobs, retries, reload_weight },
    hello: "hello 5 ok {trouble[2].name} ok",
    retract: "retract 1 ok {trouble[3].name} ok",
  )

  expect_justified(run, sequents, retries)
}

// What a request does each time, where none is ok. The last one repeats.
type Script = List<PromptAct?> where 1 <= it.size <= 6
type FewSequents = List<Sequent> where it.size <= 8

fn spell(script: Script) -> Text { script.map(act => (act else Act.ok).name).join(" ") }

test "a goal is unknown only for trouble of its own, even if requests fail from the first" (
  sequents: FewSequents,
  jobs: FewJobs,
  retries: FewRetries,
  reload_weight: ReloadWeight,
  scripts: [Script; 3],
) {
  run = bench.run(
    outline_of(sequents, letter => if letter is :c { "200 {spell(scripts[0])}" } else { "30 ok" }),
    Policy { ..one_job, jobs, retries, reload_weight },
    hello: "hello 5 {spell(scripts[1])}",
    retract: "retract 1 {spell(scripts[2])}",
  )

  expect_justified(run, sequents, retries)
}

test "outcomes are justified even if checkers wear out while assumptions stop loading" (
  sequents: FewSequents,
  jobs: FewJobs,
  retries: FewRetries,
  lifespan: Lifespan,
  scripts: [Script; 4],
) {
  run = bench.run(
    outline_of(sequents, letter => "{10 * Int(letter)} ok {spell(scripts[Int(letter)])}"),
    Policy { ..one_job, jobs, retries, reload_weight: each(0, 1) },
    hello: "hello 5 ok {spell(scripts[3])}",
    lifespan: lifespan,
  )

  expect_justified(run, sequents, retries)
}

// Expects each outcome to follow from what the checkers did with that goal, or with its own
// assumptions.
fn expect_justified(run: Record, sequents: [Sequent], retries: Int) {
  for number, goal in sequents {
    own_stack = goal.assumptions.map(letter => "{letter.name}")
    attempts = run.attempts.filter(attempt => attempt.label == "g{number}")
    expect attempts.size <= retries + 1
    expect attempts.all(attempt => attempt.stack == own_stack)

    // Only a crash or a broken protocol is retried.
    failures = attempts.count(attempt => attempt.act is :crash | :babble | :ok | :rejected)
    expect attempts[..failures].all(attempt => attempt.act is :crash | :babble | :ok | :rejected)

    last_act = attempts.last()?.act
    outcome = run.outcomes[number]
    expect (outcome is :proved(_)) == (last_act is some(:proved | :quit | :ramble))
    expect (outcome is :refuted(_)) == (last_act == :refuted)
    expect (outcome is :gave_up(_)) == (last_act is some(:unknown | :stutter))
    expect (outcome is :fault(:timed_out)) == (last_act == :hang)
    expect (outcome is :fault(:ended(_) | :off_protocol(_))) == (failures > retries)
    expect attempts.size <= failures + 1 and outcome is not :interrupted
    expect run.arrivals.has(GoalId(number)) == (outcome is not :blocked(_, _))

    // Crashes only count if the last was on a fresh checker, unless those can't get to the goal.
    if retries > 0 and failures > retries and not attempts[retries].is_fresh {
      expect run.goals.needs(GoalId(number)).any(step => {
        stack = run.stack(step)
        failed = run.loads.filter(load => load.stack == stack and load.act is not :ok)
        failed.size > retries and failed.any(load => load.is_fresh)
      })
    }

    :blocked(context, obstacle) = outcome else continue
    blocker = run.stack(context)
    expect own_stack.first_items(blocker.size) == blocker
    acts = run.loads.filter(load => load.stack == blocker).map(load => load.act)
    expect match obstacle {
      :rejected(_) => acts.has(:rejected)
      :fault(_) => acts.count(act => act is not :ok) > retries
    }

    if retries > 0 and obstacle is :fault(:ended(_) | :off_protocol(_)) {
      // Several tries may end at the same moment.
      tries = run.loads.filter(load => load.stack == blocker)
      expect tries.any(load => load.is_fresh and load.due == tries.last()?.due)
    }
  }
}

test "a goal is blocked exactly if it's beneath a rejected assumption" (
  sequents: List<Sequent>,
  jobs: FewJobs,
) {
  text = outline_of(sequents, letter => if letter is :c { "9 rejected" } else { "50 ok" })
  run = bench.run(text, Policy { ..one_job, jobs })
  for number, goal in sequents {
    expect (run.outcomes[number] is :blocked(_, _)) == goal.assumptions.has(:c)
    expect run.attempts.any(attempt => attempt.label == "g{number}") != goal.assumptions.has(:c)
  }
}

type Room = Int where 1 <= it <= 2

test "having more jobs than there's room for changes no outcome" (
  sequents: FewSequents,
  jobs: FewJobs,
  retries: FewRetries,
  room: Room,
  start_ms: Milliseconds,
  load_ms: Milliseconds,
) {
  text = beneath("shared {load_ms} ok", outline_of(sequents, _ => "30 ok"))
  alone = bench.run(text, Policy { ..one_job, retries })
  crowded = bench.run(
    text,
    Policy { ..one_job, jobs, retries, reload_weight: each(0, 1) },
    hello: "hello {start_ms} ok",
    shortage: Shortage { label: each("hello", "shared"), room },
  )

  // A stray line holds its request's number, which may differ.
  for number, outcome in alone.outcomes {
    if outcome is :fault(:off_protocol(_)) {
      expect crowded.outcomes[number] is :fault(:off_protocol(_))
    } else {
      expect crowded.outcomes[number] == outcome
    }
  }
}

type SomeRetries = Int where 1 <= it <= 2

test "checkers that exit only after a verdict cost no goal, even if there's room for few" (
  goals: List<(List<Letter>, Milliseconds)>,
  jobs: FewJobs,
  retries: SomeRetries,
  lifespan: Lifespan,
  parting: Parting,
  room: Room,
  start_ms: Milliseconds,
  load_ms: Milliseconds,
) {
  set_time_limit(120s)
  sequents = goals.map(((assumptions, time)) => Sequent {
    assumptions,
    time,
    first: :proved,
    later: :proved,
  })

  text = beneath("shared {load_ms} ok", outline_of(sequents, _ => "30 ok"))
  run = bench.run(
    text,
    Policy { ..one_job, jobs, retries, reload_weight: each(0, 1) },
    hello: "hello {start_ms} ok",
    shortage: Shortage { label: each("nothing", "hello", "shared"), room },
    lifespan: lifespan,
    parting: parting,
  )

  for number, outcome in run.outcomes {
    expect outcome == proved
    expect run.attempts.count(attempt => attempt.label == "g{number}") <= retries + 1
  }
}

test "one healthy checker loads each shared beginning once" (lists: List<List<Letter>>) {
  sequents =
    lists.map(assumptions => Sequent { assumptions, time: 1, first: :proved, later: :proved })
  var beginnings = Set<List<Letter>>()
  for list in lists {
    for size in 1..=list.size { beginnings.add(list[..size]) }
  }

  run = bench.run(outline_of(sequents, _ => "50 ok"), one_job)
  expect run.outcomes.all(outcome => outcome == proved)
  expect run.effort.loads == beginnings.size
}

test "outcomes are listed in the order of their arrival" {
  text = "goal g: g 3000 proved\ngoal h: h 1000 refuted\ngoal i: i 2000 proved"
  expect bench.run(text, Policy { ..four_jobs, reload_weight: 0 }).arrivals
    == [GoalId(1), GoalId(2), GoalId(0)]
}

test "a reused verdict stands under a rejected assumption, or if no checker starts" {
  text = "assume a 1 rejected\n goal g: g 1 proved\n goal h: h 1 proved"
  reused = Map.of_pairs([(GoalId(1), Finding.refuted("earlier"))])
  run = bench.run(text, one_job, hello: "hello 1 {each("ok", "crash")}", reused: reused)
  expect run.outcomes[0] is :blocked(_, _) and run.outcomes[1] == :refuted("earlier")
}

test "the checkers do just what they would if the reused goals weren't in the file" (
  sequents: FewSequents,
  is_reused: [Bool; 8],
  jobs: FewJobs,
  script: Script,
) {
  text = outline_of(sequents, letter => if letter is :c { "200 {spell(script)}" } else { "30 ok" })
  var reused = Map<GoalId, Finding>(), without = copy text
  for number in 0..sequents.size {
    if not is_reused[number] { continue }
    reused[GoalId(number)] = :proved("earlier")
    without = without.replace("goal g{number}:", "#")
  }

  run = bench.run(text, Policy { ..one_job, jobs }, reused: reused)
  plain = bench.run(without, Policy { ..one_job, jobs })
  expect run.attempts == plain.attempts and run.loads == plain.loads
  expect run.effort == plain.effort and run.took == plain.took
  expect run.outcomes.filter(outcome => outcome != :proved("earlier")) == plain.outcomes
  for goal, _ in reused { expect run.outcomes[Int(goal)] == :proved("earlier") }
}

test "a repeat is proved as soon as its assumptions are accepted, even if the checker then exits" {
  statement = "a 1000 {each("ok", "quit", "ramble")}"
  run = bench.run("assume {statement}\n goal g: {statement}", one_job, by_assumption: true)
  expect run.outcomes == [:by_assumption(ContextId(1))] and run.attempts.is_empty()
  expect run.took == 1001ms
}

// Turns each goal that has a letter in `copied` into a copy of that letter's assumption.
fn outline_with_copies(sequents: [Sequent], copied: [Letter?], acts: fn(Letter) -> Text) -> Text {
  var text = outline_of(sequents, acts)
  for number in 0..sequents.size {
    letter = copied[number] else continue
    text = text.replace("goal g{number}:", "goal g{number}: {letter.name} {acts(letter)}\n#")
  }

  text
}

test "a repeat is blocked exactly if it's beneath an assumption that's never accepted" (
  sequents: FewSequents,
  copied: [Letter?; 8],
  jobs: FewJobs,
) {
  trouble = each("rejected", "crash", "hang")
  text = outline_with_copies(sequents, copied, letter => {
    if letter is :c { "9 {trouble}" } else { "50 ok" }
  })

  run = bench.run(text, Policy { ..one_job, jobs }, by_assumption: true)
  for number, goal in sequents {
    is_blocked = goal.assumptions.has(:c)
    is_repeat = copied[number] is some(letter) and goal.assumptions.has(letter)
    expect (run.outcomes[number] is :blocked(_, _)) == is_blocked
    expect (run.outcomes[number] is :by_assumption(_)) == (is_repeat and not is_blocked)
    expect run.arrivals.has(GoalId(number)) == (not is_repeat and not is_blocked)
  }
}

test "whatever the checkers do, a repeat is never tried, and is proved just if it was loaded" (
  sequents: FewSequents,
  copied: [Letter?; 8],
  jobs: FewJobs,
  retries: FewRetries,
  lifespan: Lifespan,
  scripts: [Script; 2],
) {
  text = outline_with_copies(sequents, copied, letter => {
    if letter is :c { "200 {spell(scripts[0])}" } else { "30 ok" }
  })

  run = bench.run(
    text,
    Policy { ..one_job, jobs, retries, reload_weight: each(0, 1) },
    hello: "hello 5 ok {spell(scripts[1])}",
    lifespan: lifespan,
    by_assumption: true,
  )

  expect not run.attempts.any(attempt => attempt.stack.has(attempt.label))
  for number, goal in sequents {
    own_stack = goal.assumptions.map(letter => "{letter.name}")
    was_loaded =
      run.loads.any(load => load.stack == own_stack and load.act is :ok | :quit | :ramble)
    is_repeat = copied[number] is some(letter) and goal.assumptions.has(letter)
    expect (run.outcomes[number] is :by_assumption(_)) == (is_repeat and was_loaded)
  }
}

test "repeats take no time, so they draw no helpers, wherever they are" {
  (above, below) = each((300, 0), (0, 300))
  var text = "assume a 1000 ok\n"
  for number in 0..above { text.add(" goal copy{number}: a 1000 ok\n") }
  for branch in ["b", "c"] {
    text.add(" assume {branch} 10 ok\n  goal {branch}: x 100 proved\n")
    for number in 0..below { text.add("  goal copy{branch}{number}: a 1000 ok\n") }
  }

  run = bench.run(text, four_jobs, by_assumption: true)
  without = bench.run(text.replace("goal copy", "#"), four_jobs)
  expect run.effort == without.effort and run.took == without.took
  expect run.effort.starts < four_jobs.jobs
}
