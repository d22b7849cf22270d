#!/usr/bin/env python3
"""Runs the built program, $PROGRAM, against real processes, pipes and signals."""
import os
import random
import signal
import subprocess
import sys
import time
from pathlib import Path

from harness import expect, finish, live_processes, outline, run, run_tests, sh, start, wait_until


def python(program):
    return [sys.executable, "-c", program]


# A goal is "ACT ASSUMPTION...". The checker refutes it if its stack holds anything else.
ACTING_CHECKER = python(r"""
import atexit, itertools, os, signal, subprocess, sys, time
stack = []
for line in sys.stdin:
    number, command, *words = line.split()
    answer = "ok"
    if command == "assume" and words == ["bad"]:
        answer = "rejected"
    elif command == "assume" and words in [["wordy"], ["stray"]]:
        answer = ("rejected " if words == ["wordy"] else "") + "x" * 100_000
    elif command == "assume":
        stack += words
    elif command == "retract":
        stack.pop()
    elif command == "try":
        answer = "proved" if words[1:] == stack else "refuted"
        if words[0] in ["hang", "orphan", "spawn", "linger"]:
            helper = subprocess.Popen(["sleep", "120"], start_new_session=True)
            with open("pids", "a") as pids:
                print(os.getpid(), helper.pid, file=pids)
        if words[0] == "hang":
            time.sleep(120)
        if words[0] in ["crash", "orphan"]:
            print(number, "proved", end="", flush=True)
            os.kill(os.getpid(), 9)
        if words[0] == "linger":
            signal.signal(signal.SIGTERM, signal.SIG_IGN)
            atexit.register(time.sleep, 120)
        if words[0] == "chatter":
            answer += " " + "x" * 100_000
        if words[0] in ["flood", "endless"]:
            print(number, answer, end=" ")
            for _ in range(300) if words[0] == "flood" else itertools.count():
                sys.stdout.write("x" * 1_000_000)
            print(flush=True)
            continue
        if words[0] == "mark":
            open("mark", "w").close()
    print(number, answer, flush=True)
""")

# A statement is the number of seconds that it takes.
SLEEPING_CHECKER = python(r"""
import sys, time
for line in sys.stdin:
    number, command, *words = line.split()
    time.sleep(sum(map(float, words)))
    print(number, "proved" if command == "try" else "ok", flush=True)
""")

# It proves every goal, once the file "gate" exists.
GATED_CHECKER = sh(r"""
while read -r number command statement; do
  if [ "$command" != try ]; then echo "$number ok"; continue; fi
  : > "trying.$$"
  until [ -e gate ]; do sleep 0.5; done
  echo "$number proved"
done
""")

# It answers one goal, and exits at its next request.
ONE_GOAL_CHECKER = sh(r"""
while read -r number command statement; do
  [ -n "$spent" ] && exit 0
  if [ "$command" = try ]; then echo "$number proved"; spent=1; else echo "$number ok"; fi
done
""")

# The first one exits at its goal, and the second takes the only license before the third can. It
# answers one goal, and gives the license back only if it's left to exit by itself.
LICENSED_CHECKER = sh(r"""
if mkdir first 2> /dev/null; then role=first
elif mkdir second 2> /dev/null; then until [ -e third ]; do sleep 0.02; done
elif [ ! -e released ]; then : > third; until [ -e answered ]; do sleep 0.02; done; exit 1
fi
while read -r number command statement && [ -z "$spent" ]; do
  if [ "$command" != try ]; then echo "$number ok"; continue; fi
  if [ "$role" = first ]; then until [ -e second ]; do sleep 0.02; done; exit 1; fi
  echo "$number proved"
  spent=1
  : > answered
done
: > released
""")


def start_acts(goals, options="", **settings):
    """Starts the program with ACTING_CHECKER. Each goal is an act and a list of assumptions."""
    Path("pids").write_text("")
    text = outline((assumptions, " ".join([act, *assumptions])) for act, assumptions in goals)
    return start(options, ACTING_CHECKER, text, **settings)


def test_thousands_of_goals_each_get_their_own_assumptions():
    draw = random.Random(1)
    goals, expected = [], []
    for number in range(20_000):
        assumptions = draw.choices(["a", "b", "c", "bad"], [20, 20, 20, 1], k=draw.randrange(9))
        act = "crash" if number % 1000 == 0 else "check"
        goals.append((act, assumptions))
        verdict = "unknown" if act == "crash" or "bad" in assumptions else "proved"
        expected.append(f"{verdict} g{number}")
    assert [line.split(":")[0] for line in finish(start_acts(goals, "-j 6"))] == expected


def test_routing_on_a_deep_chain_takes_little_of_the_processor():
    goals = "".join(f"{' ' * n}assume 0.0005\n{' ' * n} goal g{n}: 0.003\n" for n in range(2000))
    options = "--jobs 16 --reload-weight 0"
    process = start(options, SLEEPING_CHECKER, goals, stdout=subprocess.DEVNULL)

    # This is the program's own time in user mode, which a busy machine hardly changes.
    os.waitid(os.P_PID, process.pid, os.WEXITED | os.WNOWAIT)
    ticks = int(Path("/proc", str(process.pid), "stat").read_text().rsplit(")")[-1].split()[11])
    seconds = ticks / os.sysconf("SC_CLK_TCK")
    print(f"{seconds} s of processor time", flush=True)
    assert process.wait() == 0 and seconds < 3


def test_slow_goals_after_many_quick_ones_get_help():
    goals = "".join(f"goal w{n}: 0\n" for n in range(20)) + "assume 0.5\n"
    goals += "".join(f" goal q{n}: 0\n" for n in range(150))
    goals += "".join(f" goal s{n}: 0.5\n" for n in range(24))
    result = run("--jobs 8", SLEEPING_CHECKER, goals)
    names = [line.split()[1][:-1] for line in goals.splitlines() if "goal" in line]
    expect(result, 0, [f"proved {name}" for name in names])
    assert "(1 load," not in result.stderr


def test_a_timeout_kills_the_whole_tree_and_the_context_is_rebuilt():
    process = start_acts([("hang", ["a", "b"]), ("check", ["a", "b"])], "-j 1 --timeout 3s")
    assert finish(process) == ["unknown g0: the checker timed out", "proved g1"]
    assert Path("pids").read_text() and not live_processes()


def test_checkers_that_exit_after_one_goal_prove_every_goal():
    goals = "assume a\n" + "".join(f" goal g{n}: x\n" for n in range(200))
    expect(run("--jobs 8", ONE_GOAL_CHECKER, goals), 0, [f"proved g{n}" for n in range(200)])


def test_an_idle_checker_gives_up_its_license_for_a_last_try():
    goals = "assume a\n goal g: x\nassume b\n goal h: x\n"
    expect(run("--jobs 2", LICENSED_CHECKER, goals), 0, ["proved g", "proved h"])


def test_a_suspended_run_blames_no_checker():
    process = start_acts([("check", [])] * 200_000, "-j 16 --timeout 2s")
    time.sleep(1)
    for _ in range(4):
        process.send_signal(signal.SIGSTOP)
        time.sleep(2.1)
        process.send_signal(signal.SIGCONT)
        time.sleep(0.05)
    assert [line for line in finish(process) if not line.startswith("proved")] == []
    assert process.returncode == 0


def test_many_replies_that_come_during_a_suspension_all_count():
    goals = outline(([f"a{n}"], "x") for n in range(100))
    options = "--jobs 100 --reload-weight 0 --timeout 5s"
    process = start(options, GATED_CHECKER, goals, stdout=subprocess.DEVNULL)
    wait_until(lambda: len(list(Path().glob("trying.*"))) >= 90)
    process.send_signal(signal.SIGSTOP)
    Path("gate").touch()
    time.sleep(5.1)
    process.send_signal(signal.SIGCONT)
    assert process.wait(timeout=30) == 0


def test_no_process_outlives_a_signal():
    for sent in [signal.SIGTERM, signal.SIGKILL]:
        process = start_acts([("check", []), ("hang", [])], "-j 1")
        wait_until(live_processes)
        process.send_signal(sent)
        rest = [] if sent == signal.SIGKILL else ["unknown g1: the run was interrupted"]
        assert finish(process) == ["proved g0"] + rest
        assert process.returncode == -sent
        wait_until(lambda: not live_processes())


def test_no_process_outlives_a_crash_or_the_end_of_the_run():
    for act, line in [
        ("orphan", "unknown g0: the checker was killed by signal 9"),
        ("spawn", "proved g0"),
        ("linger", "proved g0"),
    ]:
        assert finish(start_acts([(act, [])])) == [line]
        assert Path("pids").read_text() and not live_processes()


def test_a_statement_may_be_larger_than_a_pipe():
    assert finish(start_acts([("check", ["a" * 5_000_000])])) == ["proved g0"]


def test_a_huge_line_is_cut_and_takes_little_memory():
    process = start_acts([("flood", []), ("hang", [])], "-j 1")
    try:
        line = process.stdout.readline()
        status = Path("/proc", str(process.pid), "status").read_text()
    finally:
        process.terminate()
        finish(process)
    assert line == "proved g0: " + "x" * (2**20 - len("2 proved ")) + "...\n"
    peak_kilobytes = int(status.split("VmHWM:")[1].split()[0])
    assert peak_kilobytes < 100_000, peak_kilobytes


def test_a_long_message_is_not_multiplied_by_the_goals_that_it_blocks():
    for assumption in ["wordy", "stray"]:
        lines = finish(start_acts([("check", [assumption])] * 2000))
        assert len(lines) == 2000 and all("blocked" in line and "xxx" in line for line in lines)
        assert sum(map(len, lines)) < 10_000_000


def test_a_line_that_never_ends_is_a_timeout():
    process = start_acts([("endless", []), ("check", [])], "-j 1 --timeout 2s")
    assert finish(process) == ["unknown g0: the checker timed out", "proved g1"]


def test_unread_output_does_not_hold_up_the_checkers():
    process = start_acts([("chatter", [])] * 5 + [("mark", [])], "-j 1")
    wait_until(Path("mark").exists)
    assert len(finish(process)) == 6 and process.returncode == 0


def test_lost_output_ends_the_run():
    with open("/dev/full", "w") as full:
        process = start_acts([("check", []), ("hang", [])], "-j 1", stdout=full)
    assert process.wait(timeout=30) == 3 and not live_processes()


run_tests(globals())
