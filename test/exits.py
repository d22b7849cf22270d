#!/usr/bin/env python3
"""Runs the built program, $PROGRAM, against real checkers that exit in awkward ways."""
import itertools
import random
import signal
import subprocess
import tempfile
import time
from concurrent.futures import ThreadPoolExecutor
from pathlib import Path

from harness import finish, live_processes, outline, run_tests, start


def bash(script):
    return ["bash", "-c", script]


def lines_from(checker, count, options):
    """Runs a bash script on the goals g0, g1 and so on, whose statements are their numbers."""
    return finish(start(options, bash(checker), outline(([], n) for n in range(count))))


def proofs(count):
    return [f"proved g{n}: {n}" for n in range(count)]


ONE_GOAL = """
read -r n request; echo "$n ok"
read -r n request statement; echo "$n proved $statement"
"""


def test_a_checker_that_logs_its_replies_loses_no_goal():
    slow_logger = 'exec > >(while IFS= read -r line; do sleep 0.05; echo "$line"; done)'
    assert lines_from(slow_logger + ONE_GOAL, 3, "--jobs 1") == proofs(3)
    assert lines_from("exec > >(tee -a replies.log)" + ONE_GOAL, 1000, "--jobs 8") == proofs(1000)


def answering(lifespan):
    return f"""
    for _ in $(seq 0 {lifespan}); do
      read -r n request statement || exit
      if [ "$request" = try ]; then echo "$n proved $statement"; else echo "$n ok"; fi
    done
    """


def delaying(seconds):
    """A command that passes on its input, with each verdict that much later."""
    wait = f"case $line in *proved*) sleep {seconds};; esac"
    return f"""sh -c 'while read -r line; do {wait}; echo "$line"; done'"""


# Ways to leave a process behind. The first holds the checker's input and output, the second just
# its output, and the third neither.
LINGERERS = [
    f"{command} & echo $! >> pids\n"
    for command in ["sleep 120 <&0", "setsid sleep 120", "sleep 120 > /dev/null"]
]


def test_a_reply_counts_whatever_passes_it_on_and_nothing_is_left():
    draw = random.Random(1)
    for _ in range(12):
        relays = ["cat", "tee -a log", "setsid cat", delaying(0.01), "setsid " + delaying(0.1)]
        checker = draw.choice(["", "", *LINGERERS])
        for relay in draw.choices(relays, k=draw.randint(1, 3)):
            checker += f"exec > >({relay}); echo $! >> pids\n"
        checker += answering(draw.randint(1, 3))
        count, jobs = draw.randint(1, 3), draw.choice(["1", "8"])
        assert lines_from(checker, count, f"--jobs {jobs}") == proofs(count), checker
        assert not live_processes(), checker


def test_a_reply_has_one_second_after_the_exit():
    for seconds, lines in [(0.6, proofs(1)), (1.6, ["unknown g0: the checker exited with code 0"])]:
        assert lines_from(f"exec > >({delaying(seconds)})" + ONE_GOAL, 1, "--retries 0") == lines


def test_what_a_checker_leaves_behind_does_not_turn_its_exit_into_a_timeout():
    limits = "--jobs 1 --timeout 700ms"
    for lingerer in LINGERERS:
        assert lines_from(lingerer + ONE_GOAL, 2, limits) == proofs(2), lingerer
        crashing = lingerer + "read -r line; echo 1 ok; read -r line; exit 7"
        lines = lines_from(crashing, 1, limits)
        assert lines == ["unknown g0: the checker exited with code 7"], lingerer
        assert not live_processes(), lingerer


def test_a_timeout_or_a_signal_kills_everything_at_once():
    # The relay is outside the checker's group, and leaves a mark if it long outlives the checker.
    relay = "exec > >(setsid sh -c 'cat; sleep 0.6; : > survived'); echo $! >> pids\n"
    for ending, options, sent in [
        ("sleep 120", "--timeout 300ms", None),
        ("sleep 120", "", signal.SIGTERM),
        ("exit", "--timeout 300ms", None),
        ("exit", "", signal.SIGTERM),
        ("exit", "", signal.SIGKILL),
    ]:
        checker = relay + f"read -r line; echo 1 ok; read -r line; echo asked >&2; {ending}"
        process = start(options, bash(checker), "goal g: x", stderr=subprocess.PIPE)
        assert process.stderr.readline() == "asked\n"
        if sent:
            time.sleep(0.05)
            process.send_signal(sent)
        assert "proved" not in process.communicate(timeout=30)[0]
        assert not Path("survived").exists(), (ending, options, sent)


def test_a_checker_that_is_slow_to_exit_costs_no_goal():
    checker = ONE_GOAL + "exec <&- >&-; sleep 2"
    assert lines_from(checker, 3, "--jobs 1 --retries 5 --timeout 1s") == proofs(3)


def test_only_a_checker_with_a_verdict_and_both_pipes_closed_counts_as_having_exited():
    def check(closing, has_verdict, closes_early, is_logged):
        # Only the first checker stalls, so a request that's retried succeeds.
        folder = tempfile.mkdtemp(dir=".")
        checker = f"mkdir {folder}/first 2> /dev/null || {{ {answering(2)} exit; }}\n"
        checker += f"echo $$ > {folder}/pid\n" + ("exec > >(cat)\n" if is_logged else "")
        checker += answering(int(has_verdict)) + ("" if closes_early else "sleep 0.2; ")
        checker += f"exec {closing}; sleep 120"
        expected = proofs(2)
        if not (has_verdict and closing == "<&- >&-"):
            expected[has_verdict] = f"unknown g{int(has_verdict)}: the checker timed out"
        assert lines_from(checker, 2, "--jobs 1 --timeout 2s") == expected, checker
        assert not live_processes(f"{folder}/pid"), checker

    cases = itertools.product(["", "<&-", ">&-", "<&- >&-"], *[[False, True]] * 3)
    with ThreadPoolExecutor(16) as pool:
        list(pool.map(lambda case: check(*case), cases))


run_tests(globals())
