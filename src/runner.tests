import exec { FakeExec, FakeStreams, Scripts }
import sim
import ./bench { one_job }
import ./dispatcher { Policy }
import ./ledger { State }
import ./outline
import ./scripted { Checker }

with Exec, Scripts = FakeExec.new(), Net = FakeStreams.new()

const limit = 1s

type TimelyMs = Int where 0 <= it < 1000
type HoldupMs = Int where 0 <= it <= 3000

// A scripted checker only runs while it's waited for, so test/processes.py has the replies that
// come during a holdup.
test "a checker that answers in time never times out, however this program is held up" (
  answer_times: [TimelyMs; 6],
  holdups: List<HoldupMs>,
) {
  sim.set_max_delay(0ms)  // A delay in the fakes would make the checker itself late.
  exchanges: List<(Str, Str)> = [
    ("hello", "ok"),
    ("assume a", "ok"),
    ("try x", "proved"),
    ("retract", "ok"),
    ("assume b", "ok"),
    ("try y", "proved"),
  ]
  var checker = Checker.new()
  for at, (request, reply) in exchanges {
    checker = checker.gets(request).sleeps(Duration.from_ms(answer_times[at])).replies(reply)
  }

  Exec.register("checker", checker.stays())
  goals = outline.parse("assume a\n goal g: x\nassume b\n goal h: y")
  var state = Dispatcher.new(goals, Policy { ..one_job, goal_timeout: limit, load_timeout: limit })
  var remaining = copy holdups
  run(edit state, exec.any_program("checker"), _ => {
    if remaining.pop() is some(ms) { _ = tasks.sleep(Duration.from_ms(ms)) }
  })

  expect state.effort.losses == 0
  expect state.ledger.states.all(goal => goal == State.settled(:proved("")))
}
