#!/usr/bin/env python3
"""Runs the built program, $PROGRAM, against real checkers that exit in awkward ways."""
import os
import subprocess


def run(checker, count, *options):
    """Runs a bash script on the goals g0, g1 and so on, whose statements are their numbers."""
    goals = "".join(f"goal g{n}: {n}\n" for n in range(count))
    command = [os.environ["PROGRAM"], *options, "bash", "-c", checker]
    result = subprocess.run(command, input=goals, stdout=subprocess.PIPE, text=True, timeout=120)
    return result.stdout.splitlines()


def proofs(count):
    return [f"proved g{n}: {n}" for n in range(count)]


ONE_GOAL = """
read -r n request; echo "$n ok"
read -r n request statement; echo "$n proved $statement"
"""


def test_a_checker_that_logs_its_replies_loses_no_goal():
    slow_logger = 'exec > >(while IFS= read -r line; do sleep 0.05; echo "$line"; done)'
    assert run(slow_logger + ONE_GOAL, 3, "--jobs", "1") == proofs(3)
    assert run("exec > >(tee -a replies.log)" + ONE_GOAL, 1000, "--jobs", "8") == proofs(1000)


for name, test in list(globals().items()):
    if name.startswith("test_"):
        print(name, flush=True)
        test()
