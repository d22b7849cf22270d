// These tests run the real main on a simulated machine, with scripted checkers.
import exec { Script }
import tasks
import server/scenarios {
  CommandResult, read_file, read_file_bytes, remove_file, run_command, set_disk_fault,
  start_command, write_file,
}
import ./entries { header }
import ./scripted { Checker, greeting }

fn with_tool(scene: fn()) {
  goals = "assume a\n  goal g: x\n  goal h: y\n"
  scenarios.run(main, autostart: false, files: [("goals", goals.bytes)], scene)
}

const keeping_command = "--keep kept -j 1 -g goals checker"
const pruning_command = "--keep kept --prune -j 1 -g fewer checker"

fn refusal(message: Str) -> CommandResult {
  CommandResult { exit_code: 2, stderr: "warmstack: {message}\n" }
}

// A checker that has loaded the assumption in the file of goals.
fn loaded() -> Checker { greeting().answers("assume a", "ok") }

fn rejects_the_assumption() -> Script { greeting().answers("assume a", "rejected").stays() }

fn refutes_h() -> Script { loaded().answers("try y", "refuted y=0").stays() }

// It proves up to two goals beneath the assumption, whichever they are.
fn proves_any() -> Script {
  loaded().gets_any_goal().replies("proved").gets_any_goal().replies("proved").stays()
}

fn answers_both(checker: Checker = loaded()) -> Script {
  checker.answers("try x", "proved by cases").answers("try y", "refuted y=0").stays()
}

// What `answers_both` leads to.
const both_lines = "proved g: by cases\nrefuted h: y=0\n"

// Running checkers, and reading goals

test "one checker answers both goals, and gets its arguments unchanged" with scenarios {
  with_tool(() => {
    in_pieces = loaded().gets("try x").prints("3 pro").sleeps(1s).prints("ved\r\n")
    Exec.register("checker", in_pieces.answers("try y", "proved").stays())
    expect run_command("-j 1 -g goals checker -j --help") == CommandResult {
      stdout: "proved g\nproved h\n",
      stderr: "2 proved, 0 refuted, 0 unknown (1 load, 0 retractions, 1 checker started, 0 lost)\n",
    }

    expect Exec.calls == [["checker", "-j", "--help"]]
  })
}

test "a late proof doesn't count, and the context is replayed" with scenarios {
  with_tool(() => {
    Exec.register_once("checker", loaded().gets("try x").sleeps(3s).replies("proved").stays())
    Exec.register("checker", refutes_h())
    run = run_command("-j 1 --timeout 2s -g goals checker")
    expect run.stdout == "unknown g: the checker timed out\nrefuted h: y=0\n" and run.exit_code == 1
    expect Exec.stdin_of(1) == "1 hello\n2 assume a\n3 try y\n"
  })
}

test "a proof that's cut short by a crash doesn't count" with scenarios {
  with_tool(() => {
    Exec.register_once("checker", loaded().gets("try x").prints("3 proved").exits(7))
    Exec.register("checker", refutes_h())
    expect run_command("-j 1 --retries 0 -g goals checker").stdout
      == "unknown g: the checker exited with code 7\nrefuted h: y=0\n"
  })
}

test "a signal keeps the verdicts so far, and the rest are unknown" with scenarios {
  with_tool(() => {
    Exec.register("checker", loaded().answers("try x", "proved").sleeps(1h).exits(0))
    process = start_command("-j 1 -g goals checker")
    _ = tasks.sleep(5s)
    expect process.stdout() == "proved g\n"
    process.signal(:term)
    expect process.wait_for_exit(1s) == 143
    expect process.stdout() == "proved g\nunknown h: the run was interrupted\n"
  })
}

test "a checker that can't be run is an error" with scenarios {
  with_tool(() => {
    Exec.register("checker", Script { runnable: false })
    run = run_command("checker", input: "goal g: x")
    expect run.stdout == "unknown g: no checker would start: the checker isn't a program\n"
    expect run.exit_code == 2
  })
}

test "a checker with a banner after its hello is given up on" with scenarios {
  with_tool(() => {
    Exec.register("checker", Checker.new().gets("hello").prints("1 ok\nWelcome\n").stays())
    run = run_command("checker", input: "goal g: x")
    expect run.stdout
      == "unknown g: no checker would start: the checker unexpectedly said \"Welcome\"\n"
    expect run.exit_code == 2
  })
}

test "bad input is refused before any checker starts" with scenarios {
  with_tool(() => {
    expect run_command("checker", input: "goal g: x\ngoal g: y")
      == refusal("line 2: an earlier goal has this name")
    expect run_command("-g x checker") == refusal("\"x\": no such file or folder")
    for option in ["-j 0", "--timeout 0s", "--retries -1", "--reload-weight -1"] {
      expect run_command("{option} -g goals checker").exit_code == 2
    }

    expect Exec.calls.is_empty()
  })
}

test "a name may hold colons, and so may its statement" with scenarios {
  with_tool(() => {
    var checker = greeting().answers("assume n: Nat", "ok")
    for reply in ["proved", "proved", "proved", "proved w"] {
      checker = checker.gets_any_goal().replies(reply)
    }

    Exec.register("checker", checker.stays())
    input = """
      assume n: Nat
        goal Nat::add: x
        goal Nat::mul: forall y: Nat, y::nil
        goal Nat : z
        goal file.c:12:7:\tw
      """
    expect run_command("-j 1 checker", input: input).stdout
      == "proved Nat::add\nproved Nat::mul\nproved Nat\nproved file.c:12:7: w\n"
    expect Exec.stdin_of(0)
      == "1 hello\n2 assume n: Nat\n3 try x\n4 try forall y: Nat, y::nil\n5 try z\n6 try w\n"
  })
}

test "a goal with no space after its colon is refused before any checker starts" with scenarios {
  with_tool(() => {
    Exec.register("checker", Script {})
    expect run_command("checker", input: "goal fine: x\ngoal g:x\n")
      == refusal("line 2: a goal's name ends with a colon, and the colon needs a space after it")
    expect Exec.calls.is_empty()
  })
}

// --keep

test "a second run reuses the verdicts, starts no checker and writes nothing" with scenarios {
  with_tool(() => {
    Exec.register("checker", answers_both())
    expect run_command(keeping_command).stderr.ends_with("0 lost, 0 reused)\n")
    before = read_file("kept")
    expect run_command(keeping_command) == CommandResult {
      exit_code: 1,
      stdout: both_lines,
      stderr: "1 proved, 1 refuted, 0 unknown (0 loads, 0 retractions, 0 checkers started, 0 lost, 2 reused)\n",
    }

    expect Exec.calls.size == 1 and read_file("kept") == before
  })
}

test "a run that can't keep verdicts is refused, and touches no file" with scenarios {
  with_tool(() => {
    Exec.register("checker", Script {})
    before = read_file("goals")
    expect run_command("--keep goals -g goals checker")
      == refusal("goals isn't a file of kept verdicts")
    expect run_command("--keep no/kept -g goals checker")
      == refusal("can't keep verdicts in \"no/kept\": no such file or folder")
    expect run_command("--keep kept checker", input: "goal g: x\ngoal g: y")
      == refusal("line 2: an earlier goal has this name")

    for (option, value) in [("--checker-version", "''"), ("--prune", "")] {
      lone = run_command("{option} {value} -g goals checker")
      expect lone.exit_code == 2 and lone.stderr.contains("{option} needs --keep")
    }

    expect Exec.calls.is_empty() and read_file("goals") == before and read_file("kept") is none
  })
}

test "no unknown is kept, and an empty file stays empty" with scenarios {
  with_tool(() => {
    write_file("kept", "")
    asked = loaded().gets_any_goal()
    Exec.register(
      "checker",
      each(
        asked.replies("unknown").stays(),
        asked.prints("3 proved").exits(7),
        asked.prints("2 proved\n").stays(),
        asked.sleeps(3s).replies("proved").stays(),
        rejects_the_assumption(),
      ),
    )

    run = run_command("--timeout 2s {keeping_command}")
    expect run.stderr.starts_with("0 proved, 0 refuted, 2 unknown") and read_file("kept") == ""
  })
}

test "a verdict outlasts a signal, even if its line was waiting" with scenarios {
  with_tool(() => {
    write_file("goals", "assume a\n goal g: x\ngoal h: y\n")
    Exec.register(
      "checker",
      greeting().answers("try y", "proved early").answers("assume a", "ok").stays(),
    )
    first = start_command(keeping_command)
    _ = tasks.sleep(1s)
    expect first.stdout() == ""
    first.signal(each(:int, :term, :hup, :kill))
    expect first.wait_for_exit(1s) is not none

    second = start_command(keeping_command)
    _ = tasks.sleep(1s)
    second.signal(:term)
    expect second.wait_for_exit(1s) == 143
    expect second.stdout() == "unknown g: the run was interrupted\nproved h: early\n"
    expect second.stderr().ends_with(" 1 reused)\n")
  })
}

test "a file that another run is using is refused" with scenarios {
  with_tool(() => {
    Exec.register("checker", loaded().answers("try x", "proved").stays())
    first = start_command(keeping_command)
    _ = tasks.sleep(1s)
    before = read_file("kept")
    expect run_command(keeping_command) == refusal("another run is using kept")
    expect Exec.calls.size == 1 and read_file("kept") == before
    first.signal(:kill)
  })
}

test "a goal whose entry is cut off or damaged is tried and kept again" with scenarios {
  with_tool(() => {
    Exec.register_once("checker", answers_both())
    Exec.register("checker", refutes_h())
    _ = run_command(keeping_command)
    whole = read_file("kept") else panic("the run made the file")
    write_file("kept", each(whole[..whole.size - 9], whole.replace("refuted", "proved")[..]))
    for reused in [1, 2] {
      run = run_command(keeping_command)
      expect run.stdout == both_lines and run.stderr.ends_with(" {reused} reused)\n")
    }
  })
}

test "a run whose verdicts can't be written still reports every goal" with scenarios {
  with_tool(() => {
    Exec.register("checker", answers_both(loaded().sleeps(2s)))
    process = start_command(keeping_command)
    _ = tasks.sleep(1s)
    if each(true, false) { set_disk_fault(each(:full, :error)) } else { remove_file("kept") }
    expect process.wait_for_exit(10s) == 3 and process.stdout() == both_lines
    expect process.stderr().contains("warmstack: verdicts weren't kept: \"kept")
  })
}

test "a new file on a full disk is refused before any checker starts" with scenarios {
  with_tool(() => {
    Exec.register("checker", Script {})
    set_disk_fault(:full)
    run = run_command(keeping_command)
    expect run.exit_code == 2 and run.stderr.contains("can't keep verdicts in \"kept\"")
    expect Exec.calls.is_empty()
  })
}

fn expect_to_resume() {
  expect run_command(keeping_command).stdout == "proved g\nproved h\n"
  last = run_command(keeping_command)
  expect last.stdout == "proved g\nproved h\n" and last.stderr.ends_with(" 2 reused)\n")
}

test "a kill or a failing disk at any moment leaves nothing to repair" with scenarios {
  with_tool(() => {
    Exec.register("checker", proves_any())
    _ = simulate(except: [:power_loss], () => run_command(keeping_command))
    expect_to_resume()
  })
}

test "nor does a power cut, unless it tears a new file's first line" with scenarios {
  with_tool(() => {
    Exec.register("checker", proves_any())
    _ = simulate(() => run_command(keeping_command))
    left = read_file_bytes("kept") else []
    if left.size <= header.size and not header.bytes.starts_with(left) {
      expect run_command(keeping_command) == refusal("kept isn't a file of kept verdicts")
    } else {
      expect_to_resume()
    }
  })
}

// --prune

test "a prune drops the other questions or none, whatever fails meanwhile" with scenarios {
  with_tool(() => {
    Exec.register("checker", answers_both())
    _ = run_command(keeping_command)
    whole = read_file("kept") else panic("the run made the file")
    pruned = whole.lines()[..2].join("\n") + "\n"
    write_file("fewer", "assume a\n goal g: x\n")

    run = simulate(() => run_command(pruning_command))
    expect read_file("kept") == pruned or (run.exit_code != 0 and read_file("kept") == whole)
    expect run_command(pruning_command).stdout == "proved g: by cases\n"
    expect read_file("kept") == pruned and Exec.calls.size == 1
  })
}

test "a generator that fails costs no kept verdict" with scenarios {
  with_tool(() => {
    Exec.register("checker", answers_both())
    _ = run_command(keeping_command)
    input = each("", "# The generator stopped here.\nassume p\n")
    run = run_command("--keep kept --prune checker", input: input)
    expect run_command(keeping_command).stderr.ends_with("0 checkers started, 0 lost, 2 reused)\n")
    expect run.exit_code == 2 and run.stdout == "" and run.stderr.contains("no goals")
  })
}

type Filler = blank | comment | commented_goal | assumption | nested_assumptions
type KeptFile = missing | empty | whole | cut_off

test "input with no goals is refused just with --prune, which then touches no file" (
  lines: List<Filler>,
  kept: KeptFile,
  is_piped: Bool,
) with scenarios {
  with_tool(() => {
    Exec.register("checker", answers_both())
    _ = run_command(keeping_command)
    whole = read_file("kept") else panic("the run made the file")
    match kept {
      :missing => remove_file("kept")
      :empty => write_file("kept", "")
      :whole => {}
      :cut_off => write_file("kept", whole[..whole.size - 9])
    }

    input = lines
      .map(line => match line {
        :blank => " "
        :comment => "# nothing"
        :commented_goal => "# goal g: x"
        :assumption => "assume a"
        :nested_assumptions => "assume a\n assume b"
      })
      .join("\n")
    write_file("goals", input)
    command = if is_piped { "--keep kept checker" } else { "--keep kept -g goals checker" }

    before = read_file("kept")
    pruning = run_command("--prune {command}", input: input)
    expect read_file("kept") == before
    expect pruning.exit_code == 2 and pruning.stdout == "" and pruning.stderr.contains("no goals")
    expect run_command(command, input: input).exit_code == 0 and Exec.calls.size == 1
  })
}

type Mishap = interrupted | no_checker | lost_output

test "a run that ends badly prunes nothing" with scenarios {
  with_tool(() => {
    (mishap, code) =
      each((Mishap.interrupted, 143), (Mishap.no_checker, 2), (Mishap.lost_output, 3))
    Exec.register_once("checker", answers_both())
    _ = run_command(keeping_command)
    before = read_file("kept")

    gives_up = loaded().gets("try z").sleeps(2s).replies("unknown").stays()
    Exec.register("checker", Script { ..gives_up, runnable: mishap is not :no_checker })
    write_file("fewer", "assume a\n goal new: z\n")
    process = start_command(pruning_command)
    _ = tasks.sleep(1s)
    if mishap is :interrupted { process.signal(:term) }
    if mishap is :lost_output { process.close_output() }
    expect process.wait_for_exit(10s) == code and read_file("kept") == before
  })
}

test "a prune and another run at once act as if they took turns" with scenarios {
  with_tool(() => {
    Exec.register("checker", proves_any())
    write_file("fewer", "assume a\n goal new: z\n")
    (first, second) = each((pruning_command, keeping_command), (keeping_command, pruning_command))
    scenarios.check_concurrent(first, second, busy: ["another run is using"])
  })
}

// --by-assumption

const repeating_goals = "assume a\n goal g: a\n goal h: y\n"
const repeating_lines = "proved g: by the assumption on line 1\nproved h\n"

fn tries_only_y() -> Script { loaded().answers("try y", "proved").stays() }

test "a goal that repeats an assumption counts as proved, and isn't sent" with scenarios {
  with_tool(() => {
    Exec.register("checker", tries_only_y())
    expect run_command("--by-assumption -j 1 checker", input: repeating_goals) == CommandResult {
      stdout: repeating_lines,
      stderr: "2 proved, 0 refuted, 0 unknown (1 load, 0 retractions, 1 checker started, 0 lost)\n",
    }

    expect Exec.stdin_of(0) == "1 hello\n2 assume a\n3 try y\n"
  })
}

test "a rejected assumption doesn't prove its own copy" with scenarios {
  with_tool(() => {
    Exec.register("checker", rejects_the_assumption())
    run = run_command("--by-assumption checker", input: "assume a\n goal g: a")
    expect run.stdout == "unknown g: blocked by the assumption on line 1: the checker rejected it\n"
    expect run.exit_code == 1
  })
}

test "a proof by assumption isn't kept, so a run without the option tries the goal" with scenarios {
  with_tool(() => {
    write_file("goals", repeating_goals)
    Exec.register_once("checker", tries_only_y())
    Exec.register("checker", loaded().answers("try a", "unknown").stays())
    expect run_command("--by-assumption {keeping_command}").stdout == repeating_lines
    expect run_command(keeping_command).stdout == "unknown g: the checker gave up\nproved h\n"
  })
}

test "a repeat's kept verdict saves its loads, changes no line and outlasts a prune"
    with scenarios {
  with_tool(() => {
    verdict = each("proved", "refuted")
    write_file("goals", repeating_goals)
    checker = loaded().answers("try a", "{verdict} somehow").answers("try y", "proved")
    Exec.register("checker", checker.stays())
    _ = run_command(keeping_command)
    expect run_command("--by-assumption --prune {keeping_command}") == CommandResult {
      stdout: repeating_lines,
      stderr: "2 proved, 0 refuted, 0 unknown (0 loads, 0 retractions, 0 checkers started, 0 lost, 2 reused)\n",
    }

    expect run_command(keeping_command).stdout == "{verdict} g: somehow\nproved h\n"
    expect Exec.calls.size == 1
  })
}
