#!/usr/bin/env python3
"""Runs the built program, $PROGRAM, to see the lines that each kind of fault leads to."""
from harness import expect, run, run_tests, sh, stack_checker

CHECKER = stack_checker(r"""
    "assume bad") echo "$n rejected no such symbol" ;;
    "assume stuck") sleep 8 ;;
    "assume fatal") exit 4 ;;
    "try slow") sleep 8; echo "$n proved" ;;
    "try stale") echo "1 proved" ;;
    "try cut") printf '%s proved' "$n"; exit 7 ;;
    "try chatty") printf '# thinking\n\n%s refuted p=0\tq=1\r\n' "$n" ;;
""")


def test_a_timeout_costs_one_goal_and_its_context_is_rebuilt():
    goals = "assume a\n  assume b\n    goal first: x\n    goal stuck: slow\n    goal after: y\n"
    expect(run("--jobs 1 --timeout 1s", CHECKER, goals + "  goal above: z\n"), 1, [
        "proved first: under /a/b",
        "unknown stuck: the checker timed out",
        "proved after: under /a/b",
        "proved above: under /a",
    ], "(4 loads, 0 retractions, 2 checkers started, 1 lost)")


def test_an_assumption_that_fails_in_any_way_blocks_just_the_goals_beneath_it():
    goals = "assume a\n  assume bad\n    goal g1: x\n  assume stuck\n    goal g2: x\n"
    goals += "  assume fatal\n    goal g3: x\n  goal g4: x\n"
    goals += "assume a\n  assume bad\n    goal g5: x\n  assume c\n    goal g6: x\n"
    expect(run("--jobs 1 --load-timeout 1s", CHECKER, goals), 1, [
        "unknown g1: blocked by the assumption on line 2: the checker rejected it: no such symbol",
        "unknown g2: blocked by the assumption on line 4: the checker timed out",
        "unknown g3: blocked by the assumption on line 6: the checker exited with code 4",
        "proved g4: under /a",
        "unknown g5: blocked by the assumption on line 2: the checker rejected it: no such symbol",
        "proved g6: under /a/c",
    ], "2 proved, 0 refuted, 4 unknown")


def test_only_a_whole_reply_with_the_right_number_counts():
    goals = "assume a\n  goal old-number: stale\n  goal no-ending: cut\n"
    goals += "  goal with-comments: chatty\n  goal fine: x\n"
    expect(run("--jobs 2", CHECKER, goals), 1, [
        'unknown old-number: the checker unexpectedly said "1 proved"',
        "unknown no-ending: the checker exited with code 7",
        "refuted with-comments: p=0 q=1",
        "proved fine: under /a",
    ], "1 proved, 1 refuted, 2 unknown")


def test_a_checker_that_opens_with_a_banner_is_given_up_on():
    checker, goals = sh("echo Welcome; cat > /dev/null"), "goal a: x\nassume p\n  goal b: y\n"
    expect(run("--jobs 1", checker, goals), 2, [
        'unknown a: no checker would start: the checker unexpectedly said "Welcome"',
        'unknown b: no checker would start: the checker unexpectedly said "Welcome"',
    ], "2 checkers started")


def test_an_exit_that_is_found_at_the_time_limit_is_retried():
    checker = sh('sleep 8 & read -r n request; echo "$n ok"; read -r n request; exit 7')
    expect(run("--jobs 1 --timeout 800ms", checker, "goal g: x\n"), 1, [
        "unknown g: the checker exited with code 7",
    ], "2 checkers started, 2 lost")


def test_with_no_retries_a_checker_that_hangs_up_costs_the_next_goal():
    checker = sh("""
        read -r n request; echo "$n ok"
        read -r n request; echo "$n proved"
        exec <&- >&-; sleep 8
    """)
    goals = "goal a: x\ngoal b: y\ngoal c: z\n"
    expect(run("--jobs 1 --retries 0 --timeout 1s", checker, goals), 1, [
        "proved a",
        "unknown b: the checker closed its input and output",
        "proved c",
    ])


run_tests(globals())
