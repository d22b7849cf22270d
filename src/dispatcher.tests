import ./bench { Act, one_job }
import ./ledger { Outcome }

const proved = Outcome.proved("")
const crashed = Fault.ended("crashed")

test "each goal gets its checker's verdict" {
  run = bench.run("goal g: g 1 proved\ngoal h: h 1 refuted\ngoal i: i 1 unknown", one_job)
  expect run.outcomes == [proved, :refuted(""), :gave_up("")]
  expect run.effort == Effort { starts: 1 }
}

test "no goals need no checker" {
  expect bench.run("assume a 1 ok", one_job).effort == Effort {}
}

test "a rejected assumption blocks the goals beneath it, and its checker carries on" {
  text = """
    assume a 1 ok
      assume bad 1 rejected
        goal g: g 1 proved
        assume b 1 ok
          goal h: h 1 proved
      assume b 1 ok
        goal i: i 1 proved
    """
  run = bench.run(text, one_job)
  blocked = Outcome.blocked(ContextId(2), :rejected(""))
  expect run.outcomes == [blocked, blocked, proved]
  expect run.effort == Effort { starts: 1, loads: 3 }
}

test "the context is rebuilt after a timeout" {
  text = "assume a 1 ok\n assume b 1 ok\n  goal g: g 1 hang proved\n  goal h: h 1 proved"
  run = bench.run(text, one_job)
  expect run.outcomes == [:fault(:timed_out), proved]
  expect run.attempts.all(attempt => attempt.stack == ["a", "b"])
  expect run.effort == Effort { starts: 2, loads: 4, losses: 1 }
}

test "a goal that crashes its checker is retried as often as allowed" {
  text = "goal g: g 1 crash proved\ngoal h: h 1 crash crash proved"
  expect bench.run(text, one_job).outcomes == [proved, :fault(crashed)]
  expect bench.run(text, Policy { ..one_job, retries: 0 }).outcomes
    == [:fault(crashed), :fault(crashed)]
}
