import exec { FakeExec, FakeStreams, Script, ScriptStep, Scripts }
import sim
import ./bench { one_job }
import ./dispatcher { Policy }
import ./ledger { State }
import ./outline

with Exec, Scripts = FakeExec.new(), Net = FakeStreams.new()

const limit = 1s

type TimelyMs = Int where 0 <= it < 1000
type HoldupMs = Int where 0 <= it <= 3000

// A scripted checker only runs while it's waited for, so test/processes.py has the replies that
// come during a holdup.
test "a checker that answers in time never times out, however this program is held up" (
  answer_times: [TimelyMs; 6],
  holdups: List<HoldupMs>,
) {
  sim.set_max_delay(0ms)  // A delay in the fakes would make the checker itself late.
  exchanges: List<(Text, Text)> = [
    ("1 hello\n", "1 ok\n"),
    ("2 assume a\n", "2 ok\n"),
    ("3 try x\n", "3 proved\n"),
    ("4 retract\n", "4 ok\n"),
    ("5 assume b\n", "5 ok\n"),
    ("6 try y\n", "6 proved\n"),
  ]
  var steps = List<ScriptStep>()
  for at, (request, reply) in exchanges {
    steps += [:read_until(request), :sleep(Duration.from_ms(answer_times[at])), :stdout(reply)]
  }

  Exec.register("checker", Script { steps: steps + [:read_to_end] })
  goals = outline.parse("assume a\n goal g: x\nassume b\n goal h: y")
  var state = Dispatcher.new(goals, Policy { ..one_job, goal_timeout: limit, load_timeout: limit })
  var remaining = copy holdups
  run(edit state, exec.any_program("checker"), _ => {
    if remaining.pop() is some(ms) { _ = tasks.sleep(Duration.from_ms(ms)) }
  })

  expect state.effort.losses == 0
  expect state.ledger.states.all(goal => goal == State.settled(:proved("")))
}
