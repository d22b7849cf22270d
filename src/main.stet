// warmstack [--goals FILE] [OPTION...] CHECKER [ARGUMENT...]
import cli
import exec
import io
import queue { Queue }
import sockets
import system
import tasks
import unix
import ./dispatcher { Dispatcher, Jobs, Policy, Retries, TimeLimit }
import ./keeper { Keeper, NotVerdicts }
import ./outline
import ./questions { Identity }
import ./report { Report }
import ./routing { ReloadWeight }
import ./runner

// Sends each proof goal to a running checker that already holds the most of its assumptions.
data Options {
  goals: cli.File?,                 // the file of goals (default: standard input)
  checker: cli.Setting,             // the checker's program
  arguments: cli.Rest,              // the checker's arguments
  jobs: Jobs?,                      // the most checkers to run at once (default: one for each CPU)
  timeout: TimeLimit = 1m,          // the time limit for a goal
  load_timeout: TimeLimit = 10m,    // the time limit to start, to assume or to retract
  retries: Retries = 1,             // how often to repeat a request that a checker died on
  reload_weight: ReloadWeight = 1,  // the seconds of waiting that a second of reloading must save
  keep: cli.File?,                  // the file that keeps verdicts between runs
  checker_version: Text?,           // change this to stop reusing what an earlier checker said
  prune: Bool,                      // end by dropping the kept verdicts of all but these goals
  by_assumption: Bool,              // prove a goal that repeats an assumption, without trying it
}
  where keep is not none or checker_version is none, "--checker-version needs --keep",
    keep is not none or not prune, "--prune needs --keep"

Options is cli.Cli {
  goals as "-g --goals FILE"
  checker as "CHECKER"
  arguments as "ARGUMENT"
  jobs as "-j --jobs"
  keep as "--keep FILE"
  checker_version as "--checker-version TEXT"
}

fn Options.policy(self) -> Policy {
  Policy {
    jobs: @jobs else Process.cpu_count(),
    goal_timeout: @timeout,
    load_timeout: @load_timeout,
    retries: @retries,
    reload_weight: @reload_weight,
  }
}

fn Options.identity(self) -> Identity {
  Identity {
    program: @checker.text(),
    arguments: @arguments.texts(),
    version: @checker_version else "",
  }
}

// How long there is after a signal to stop the checkers and print the remaining lines.
const signal_grace = 5s

// The lines are printed by a task of their own, so that a slow reader can't hold up the checkers.
fn check_and_print(edit state: Dispatcher, checker: Command, edit keeping: Keeper?) -> u8 {
  var results = Report.new()
  _ = Queue<Text>.new(system.no_limit).with_handle(
    unprinted => tasks.all(
      () => {
        runner.run(edit state, checker, progress => {
          if edit keeping is some(kept) { kept.keep_arrivals(progress.ledger) }
          lines = results.new_lines(progress.ledger, progress.goals)
          if not lines.is_empty() and not queue.try_put(unprinted, lines) {
            panic("the queue is open and has no limit")
          }
        })

        queue.close(unprinted)
      },
      () => tasks.uncanceled(forever, () => {
        while queue.pop(unprinted) is :ok(lines) { io.write_stdout(lines) }
      }),
    )
  )

  io.print_error(results.summary(state.effort, keeping?.reused.size))
  results.exit_code()
}

fn check_and_keep(
  edit state: Dispatcher,
  checker: Command,
  edit keeping: Keeper?,
  should_prune: Bool,
) -> u8 {
  // Entries are dropped only on request, by a run that would otherwise exit with 0 or 1.
  claim before Keeper.prune(_) {
    should_prune and check_and_print returned 0 | 1 and Keeper.finish returned _
  }

  exit_code = check_and_print(edit state, checker, edit keeping) catch e {
    io.report(3, "warmstack: output was lost: {e}")
  }

  var kept = keeping.take() else return exit_code
  kept.finish() catch e { return io.report(3, "warmstack: verdicts weren't kept: {e}") }
  if should_prune and exit_code <= 1 and not tasks.is_canceled() {
    kept.prune() catch e {
      return io.report(3, "warmstack: the pruned verdicts weren't kept: {e}")
    }
  }

  exit_code
}

fn main() -> u8 {
  options = cli.read<Options>("warmstack") catch e { return cli.report(e) }
  input = io.reader_or_stdin(options.goals?.path()).read_all() catch e {
    return io.report(2, "warmstack: {e}")
  }

  text = input.utf8() else return io.report(2, "warmstack: the goals aren't UTF-8 text")
  var goals = outline.parse(text) catch e {
    return io.report(2, "warmstack: line {e.line}: {e.mistake.message}")
  }

  // A generator that fails leaves no goals. This comes first, since opening the file may change it.
  if options.prune and goals.goals.is_empty() {
    return io.report(2, "warmstack: there are no goals, so --prune would drop every kept verdict")
  }

  if options.by_assumption { goals.mark_repeats() }

  var keeping: Keeper? = none
  if options.keep is some(file) {
    keeping = Keeper.open(file.path(), questions.of_goals(options.identity(), goals)) catch e {
      return io.report(2, match e {
        NotVerdicts(_) => "warmstack: {file} isn't a file of kept verdicts"
        io.Error { reason: :busy, .. } => "warmstack: another run is using {file}"
        io.Error(cause) => "warmstack: can't keep verdicts in {cause}"
      })
    }
  }

  checker = exec.any_program(options.checker.setting(), options.arguments.texts())
  var state = Dispatcher.new(goals, options.policy(), keeping?.reused else Map())
  (exit_code, received) = sockets.until_signal([:int, :term, :hup], signal_grace, () => {
    check_and_keep(edit state, checker, edit keeping, options.prune)
  })

  if received is some(signal) { Signals.exit_with_signal(signal) }
  exit_code
}
