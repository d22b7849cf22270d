#!/usr/bin/env python3
"""Runs the built program, $PROGRAM, with --by-assumption."""
from harness import expect, run, run_tests, stack_checker

CHECKER = stack_checker(r"""
    "try inv") echo "$n unknown too hard" ;;
    "try slow") sleep 8 ;;
    "try false") echo "$n refuted under $stack" ;;
""")


def test_only_the_option_proves_a_repeat():
    goals = "# One step of a loop.\n\nassume inv\n  goal at-entry: inv\n  assume step\n"
    goals += "    goal in-bounds: x\n    goal still-sorted: inv\n"
    expect(run("--by-assumption --jobs 1", CHECKER, goals), 0, [
        "proved at-entry: by the assumption on line 3",
        "proved in-bounds: under /inv/step",
        "proved still-sorted: by the assumption on line 3",
    ], "3 proved, 0 refuted, 0 unknown")
    expect(run("--jobs 1", CHECKER, goals), 1, [
        "unknown at-entry: the checker gave up: too hard",
        "proved in-bounds: under /inv/step",
        "unknown still-sorted: the checker gave up: too hard",
    ], "1 proved, 0 refuted, 2 unknown")


def test_only_a_goals_own_assumptions_count():
    goals = "assume a\n goal before: inv\n assume inv\n  goal inside: inv\n goal after: inv\n"
    goals += " assume b\n  goal beside: inv\nassume inv\ngoal level: inv\n"
    expect(run("--by-assumption --jobs 1", CHECKER, goals), 1, [
        "unknown before: the checker gave up: too hard",
        "proved inside: by the assumption on line 3",
        "unknown after: the checker gave up: too hard",
        "unknown beside: the checker gave up: too hard",
        "unknown level: the checker gave up: too hard",
    ], "1 proved, 0 refuted, 4 unknown")


def test_all_but_the_space_around_a_statement_counts():
    goals = "assume   a b  \n assume p\n  goal around:  a b \n  goal within: a  b\n  goal part: a\n"
    goals += "  goal longer: a b p\n  goal capital: P\n  goal Nat::same: p\n  goal p: false\n"
    expect(run("--by-assumption --jobs 2", CHECKER, goals), 1, [
        "proved around: by the assumption on line 1",
        "proved within: under /a b/p",
        "proved part: under /a b/p",
        "proved longer: under /a b/p",
        "proved capital: under /a b/p",
        "proved Nat::same: by the assumption on line 2",
        "refuted p: under /a b/p",
    ], "6 proved, 1 refuted, 0 unknown")


def test_the_innermost_is_named_by_the_line_where_it_first_appears():
    goals = "assume inv\n assume a\n  assume inv\n   goal inner: inv\n  goal outer: inv\n"
    goals += "assume b\n assume inv\n  goal apart: inv\nassume inv\n goal shared: inv\n"
    expect(run("--by-assumption --jobs 3", CHECKER, goals), 0, [
        "proved inner: by the assumption on line 3",
        "proved outer: by the assumption on line 1",
        "proved apart: by the assumption on line 7",
        "proved shared: by the assumption on line 1",
    ], "4 proved, 0 refuted, 0 unknown")


def test_a_repeat_that_would_hang_loses_no_checker():
    goals = "assume slow\n goal g1: slow\n assume a\n  goal g2: slow\n  goal g3: x\n"
    expect(run("--by-assumption --jobs 4 --timeout 2s", CHECKER, goals), 0, [
        "proved g1: by the assumption on line 1",
        "proved g2: by the assumption on line 1",
        "proved g3: under /slow/a",
    ], ", 0 lost)")


def test_20_000_repeats_beneath_a_chain_of_2_000():
    goals = "".join(f"{' ' * n}assume a{n}\n" for n in range(2000))
    goals += "".join(f"{' ' * 2000}goal g{n}: a{n % 2000}\n" for n in range(20_000))
    lines = [f"proved g{n}: by the assumption on line {n % 2000 + 1}" for n in range(20_000)]
    result = run("--by-assumption --jobs 1", CHECKER, goals)
    expect(result, 0, lines, "(2,000 loads, 0 retractions")


run_tests(globals())
