#!/usr/bin/env python3
"""Runs the built program, $PROGRAM, with --keep against real files, locks and kills."""
import random
import resource
import subprocess
import time
from pathlib import Path

from harness import expect, outline, run, run_tests, sh, stack_checker, start, wait_until

# Its notes say which start of this checker gave the verdict, and under what. Only its first start
# accepts `once`, and only later ones can prove `hard`.
COUNTING_CHECKER = stack_checker(setup="echo >> starts; start=$(($(wc -l < starts)))", cases=r"""
    "assume once")
      if [ "$start" = 1 ]; then stack="$stack/once"; echo "$n ok"
      else echo "$n rejected no more"; fi ;;
    "try hard")
      if [ "$start" = 1 ]; then echo "$n unknown too hard"
      else echo "$n proved start $start under $stack"; fi ;;
    "try false") echo "$n refuted start $start under $stack" ;;
    "try "*) echo "$n proved start $start under $stack" ;;
""")

# A goal's statement is its reply, to which the checker adds its stack.
STEADY_CHECKER = stack_checker(r"""
    "assume bad") echo "$n rejected under $stack" ;;
    "try "*) echo "$n $statement $stack" ;;
""")

PROVING_CHECKER = sh(r"""
exec python3 -c 'import sys
for line in sys.stdin: print(line.split()[0], "proved" if " try " in line else "ok", flush=True)'
""")

KEEP = "--keep kept"


def reused(result):
    return int(result.stderr.split()[-2])


def numbered_goals(count):
    """Returns the goals, and the output that STEADY_CHECKER leads to."""
    goals = "".join(f"goal g{n}: proved {n}\n" for n in range(count))
    return goals, "".join(f"proved g{n}: {n}\n" for n in range(count))


def test_verdicts_follow_their_questions_from_run_to_run():
    def expect_next(options, goals, code, lines, summary):
        expect(run(f"{KEEP} {options}", COUNTING_CHECKER, goals), code, lines, summary)

    g1, g1_line = "assume a\n assume b\n  goal g1: x\n", "proved g1: start 1 under /a/b"
    expect_next("-j 1", g1 + "  goal g2: false\n  goal g3: hard\nassume once\n goal g4: x\n", 1, [
        g1_line,
        "refuted g2: start 1 under /a/b",
        "unknown g3: the checker gave up: too hard",
        "proved g4: start 1 under /once",
    ], "0 reused")
    moved = "# Moved, renamed and indented anew.\nassume once\n    goal g1: x\nassume  a \n"
    moved += "  assume b\n     goal again: hard\n     goal Nat::no: false\n"
    expect_next("-j 1", moved + "     goal one:  x\n     goal two: x\n", 1, [
        "proved g1: start 1 under /once",
        "proved again: start 2 under /a/b",
        "refuted Nat::no: start 1 under /a/b",
        "proved one: start 1 under /a/b",
        "proved two: start 1 under /a/b",
    ], "(2 loads, 0 retractions, 1 checker started, 0 lost, 4 reused)")
    expect_next("-j 8 --timeout 5s --retries 0", g1 + "  goal g3: hard\n", 0, [
        g1_line,
        "proved g3: start 2 under /a/b",
    ], "0 checkers started")
    others = "assume once\n goal new: y\n goal g4: x\nassume b\n assume a\n  goal g1: x\n"
    expect_next("-j 1", others + "assume a\n goal fewer: x\nassume ab\n goal joined: x\n", 1, [
        "unknown new: blocked by the assumption on line 1: the checker rejected it: no more",
        "proved g4: start 1 under /once",
        "proved g1: start 3 under /b/a",
        "proved fewer: start 3 under /a",
        "proved joined: start 3 under /ab",
    ], "1 reused")
    expect_next("-j 1 --checker-version 2", g1, 0, ["proved g1: start 4 under /a/b"], "0 reused")
    expect_next("-j 1 --prune", g1, 0, [g1_line], "1 reused")
    expect_next("-j 1", g1 + "  goal g2: false\n", 1, [
        g1_line,
        "refuted g2: start 5 under /a/b",
    ], "1 reused")


def test_a_refutation_overrules_a_proof_of_the_same_question_in_later_runs():
    checker = sh("""
        read -r n request; echo "$n ok"
        read -r n request; echo "$n proved at first"
        read -r n request; echo "$n refuted after all"
        cat > /dev/null
    """)
    for first_line, summary in [
        ("proved a: at first", "0 reused"),
        ("refuted a: after all", "0 checkers started, 0 lost, 2 reused"),
    ]:
        result = run(f"{KEEP} --jobs 1", checker, "goal a: x\ngoal b: x\n")
        expect(result, 1, [first_line, "refuted b: after all"], summary)


def test_every_byte_of_an_argument_counts_and_an_empty_version_is_the_default():
    goals, _ = numbered_goals(1)
    for argument, count in [(b"\xff", 0), (b"\xfe", 0), ("\ufffd".encode(), 0), (b"\xff", 1)]:
        assert reused(run(KEEP, [*STEADY_CHECKER, argument], goals)) == count
    assert reused(run(f"{KEEP} --checker-version ''", [*STEADY_CHECKER, b"\xff"], goals)) == 1


def compare_with_and_without_keep(rounds, assumptions, statements, choices):
    """Runs new random goals both ways in each round, with one of the `choices` of options.

    Returns how many verdicts were reused.
    """
    draw, total_reused = random.Random(1), 0
    for _ in range(rounds):
        goals = outline(
            (draw.choices(assumptions, k=draw.randrange(4)), draw.choice(statements))
            for _ in range(draw.randrange(40))
        )
        options = draw.choice(choices)
        kept = run(f"{KEEP} {options}", STEADY_CHECKER, goals)
        if "--prune" in options and not goals:
            expect(kept, 2, [], "there are no goals")
            continue
        plain = run(options.replace("--prune", ""), STEADY_CHECKER, goals)
        assert (kept.returncode, kept.stdout) == (plain.returncode, plain.stdout)
        total_reused += reused(kept)
    return total_reused


def test_keeping_changes_no_line_however_the_goals_are_edited():
    assumptions = ["a", "b", "ab", "bad"]
    statements = ["proved", "proved é\t\"b\"", "refuted", "unknown"]
    assert compare_with_and_without_keep(60, assumptions, statements, ["", "", "--prune"]) > 100


def test_keeping_changes_no_line_as_by_assumption_comes_and_goes():
    statements = ["proved", "refuted", "unknown"]
    compare_with_and_without_keep(40, [*statements, "bad"], statements, ["", "--by-assumption"])


def test_runs_that_overlap_and_are_killed_lose_nothing_that_was_kept():
    draw, kept_so_far = random.Random(1), 0
    goals, lines = numbered_goals(20_000)
    Path("kept").touch()
    quietly = {"stdout": subprocess.DEVNULL, "stderr": subprocess.DEVNULL}
    for _ in range(40):
        rivals = [start(f"{KEEP} --prune", STEADY_CHECKER, goals, **quietly) for _ in range(3)]
        for process in rivals:
            time.sleep(draw.random() * 0.03)
            process.kill()
            process.wait()
        entries = Path("kept").read_text().split("\n")[1:-1]
        assert len(set(entries)) == len(entries) >= kept_so_far
        kept_so_far = len(entries)
    last = run(KEEP, STEADY_CHECKER, goals)
    assert last.stdout == lines and reused(last) == kept_so_far


def test_unread_output_does_not_hold_up_the_file():
    goals, lines = numbered_goals(20_000)
    Path("kept").touch()
    process = start(KEEP, STEADY_CHECKER, goals)
    wait_until(lambda: Path("kept").read_text().count("\n") > 20_000, seconds=60)
    process.kill()
    process.wait()
    last = run(KEEP, STEADY_CHECKER, goals)
    assert last.stdout == lines and reused(last) == 20_000


def test_a_file_that_fills_up_keeps_what_fitted():
    goals, lines = numbered_goals(100)
    limit = lambda: resource.setrlimit(resource.RLIMIT_FSIZE, (1000, 1000))
    full = run(KEEP, STEADY_CHECKER, goals, preexec_fn=limit)
    assert (full.returncode, full.stdout) == (3, lines) and "weren't kept" in full.stderr
    last = run(KEEP, STEADY_CHECKER, goals)
    assert last.stdout == lines and reused(last) == 9


def test_a_chain_of_assumptions_is_not_repeated_for_each_goal():
    goals = "".join(f"{' ' * n}assume a{n}\n{' ' * n} goal g{n}: x\n" for n in range(2000))
    for count in [0, 2000]:
        assert reused(run(KEEP, PROVING_CHECKER, goals)) == count
        assert Path("kept").stat().st_size < 2000 * 110


def test_reusing_100_000_goals_is_quick():
    goals = outline(([f"a{n // 100}"], f"x{n}") for n in range(100_000))
    first = run(KEEP, PROVING_CHECKER, goals)
    began = time.monotonic()
    second = run(KEEP, PROVING_CHECKER, goals)
    assert time.monotonic() - began < 3
    assert second.stdout == first.stdout and reused(second) == 100_000


run_tests(globals())
