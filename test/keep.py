#!/usr/bin/env python3
"""Runs the built program, $PROGRAM, with --keep against real files, locks and kills."""
import os
import random
import resource
import subprocess
import time
from pathlib import Path

# Its notes say which start of this checker gave the verdict, and under what. Only its first start
# accepts `once`, and only later ones can prove `hard`.
COUNTING_CHECKER = r"""
echo >> starts
start=$(($(wc -l < starts)))
stack=
while read -r n request statement; do
  case "$start $request $statement" in
    [2-9]" assume once") echo "$n rejected no more" ;;
    ?" assume "*) stack="$stack/$statement"; echo "$n ok" ;;
    ?" retract "*) stack=${stack%/*}; echo "$n ok" ;;
    "1 try hard") echo "$n unknown too hard" ;;
    ?" try false") echo "$n refuted start $start under $stack" ;;
    ?" try "*) echo "$n proved start $start under $stack" ;;
    *) echo "$n ok" ;;
  esac
done
"""

# A goal's statement is its reply, to which the checker adds its stack.
STEADY_CHECKER = r"""
while read -r n request statement; do
  case "$request $statement" in
    "assume bad") echo "$n rejected under $stack" ;;
    "assume "*) stack="$stack/$statement"; echo "$n ok" ;;
    "retract ") stack=${stack%/*}; echo "$n ok" ;;
    "try "*) echo "$n $statement $stack" ;;
    *) echo "$n ok" ;;
  esac
done
"""

PROVING_CHECKER = r"""
exec python3 -c 'import sys
for line in sys.stdin: print(line.split()[0], "proved" if " try " in line else "ok", flush=True)'
"""

KEEP = ["--keep", "kept"]


def command(*options, checker=STEADY_CHECKER, arguments=()):
    return [os.environ["PROGRAM"], "--goals", "goals", *options, "sh", "-c", checker, *arguments]


def run(words, **settings):
    return subprocess.run(words, capture_output=True, text=True, timeout=120, **settings)


def reused(result):
    return int(result.stderr.split()[-2])


def write_numbered_goals(count):
    """Returns the lines that STEADY_CHECKER leads to."""
    Path("goals").write_text("".join(f"goal g{n}: proved {n}\n" for n in range(count)))
    return "".join(f"proved g{n}: {n}\n" for n in range(count))


def test_verdicts_follow_their_questions_from_run_to_run():
    def expect(options, goals, code, lines, summary):
        Path("goals").write_text(goals)
        result = run(command(*KEEP, *options.split(), checker=COUNTING_CHECKER))
        assert (result.returncode, result.stdout.splitlines()) == (code, lines), result
        assert summary in result.stderr, result

    g1, g1_line = "assume a\n assume b\n  goal g1: x\n", "proved g1: start 1 under /a/b"
    expect("-j 1", g1 + "  goal g2: false\n  goal g3: hard\nassume once\n goal g4: x\n", 1, [
        g1_line,
        "refuted g2: start 1 under /a/b",
        "unknown g3: the checker gave up: too hard",
        "proved g4: start 1 under /once",
    ], "0 reused")
    moved = "# Moved, renamed and indented anew.\nassume once\n    goal g1: x\nassume  a \n"
    moved += "  assume b\n     goal again: hard\n     goal Nat::no: false\n"
    expect("-j 1", moved + "     goal one:  x\n     goal two: x\n", 1, [
        "proved g1: start 1 under /once",
        "proved again: start 2 under /a/b",
        "refuted Nat::no: start 1 under /a/b",
        "proved one: start 1 under /a/b",
        "proved two: start 1 under /a/b",
    ], "(2 loads, 0 retractions, 1 checker started, 0 lost, 4 reused)")
    expect("-j 8 --timeout 5s --retries 0", g1 + "  goal g3: hard\n", 0, [
        g1_line,
        "proved g3: start 2 under /a/b",
    ], "0 checkers started")
    others = "assume once\n goal new: y\n goal g4: x\nassume b\n assume a\n  goal g1: x\n"
    expect("-j 1", others + "assume a\n goal fewer: x\nassume ab\n goal joined: x\n", 1, [
        "unknown new: blocked by the assumption on line 1: the checker rejected it: no more",
        "proved g4: start 1 under /once",
        "proved g1: start 3 under /b/a",
        "proved fewer: start 3 under /a",
        "proved joined: start 3 under /ab",
    ], "1 reused")
    expect("-j 1 --checker-version 2", g1, 0, ["proved g1: start 4 under /a/b"], "0 reused")
    expect("-j 1 --prune", g1, 0, [g1_line], "1 reused")
    expect("-j 1", g1 + "  goal g2: false\n", 1, [
        g1_line,
        "refuted g2: start 5 under /a/b",
    ], "1 reused")


def test_every_byte_of_an_argument_counts_and_an_empty_version_is_the_default():
    write_numbered_goals(1)
    for argument, count in [(b"\xff", 0), (b"\xfe", 0), ("\ufffd".encode(), 0), (b"\xff", 1)]:
        assert reused(run(command(*KEEP, arguments=[argument]))) == count
    assert reused(run(command(*KEEP, "--checker-version", "", arguments=[b"\xff"]))) == 1


def test_keeping_changes_no_line_however_the_goals_are_edited():
    draw, total_reused = random.Random(1), 0
    for _ in range(60):
        with open("goals", "w") as file:
            for number in range(draw.randrange(40)):
                assumptions = draw.choices(["a", "b", "ab", "bad"], k=draw.randrange(4))
                for depth, assumption in enumerate(assumptions):
                    print(" " * depth + "assume", assumption, file=file)
                reply = draw.choice(["proved", "proved é\t\"b\"", "refuted", "unknown"])
                print(" " * len(assumptions) + f"goal g{number}:", reply, file=file)
        plain, kept = run(command()), run(command(*KEEP, *draw.choice([[], [], ["--prune"]])))
        assert (kept.returncode, kept.stdout) == (plain.returncode, plain.stdout)
        total_reused += reused(kept)
    assert total_reused > 100


def test_keeping_changes_no_line_as_by_assumption_comes_and_goes():
    draw, statements = random.Random(1), ["proved", "refuted", "unknown"]
    for _ in range(40):
        with open("goals", "w") as file:
            for number in range(draw.randrange(40)):
                assumptions = draw.choices([*statements, "bad"], k=draw.randrange(4))
                for depth, assumption in enumerate(assumptions):
                    print(" " * depth + "assume", assumption, file=file)
                print(" " * len(assumptions) + f"goal g{number}:", draw.choice(statements), file=file)
        options = draw.choice([[], ["--by-assumption"]])
        plain, kept = run(command(*options)), run(command(*options, *KEEP))
        assert (kept.returncode, kept.stdout) == (plain.returncode, plain.stdout)


def test_runs_that_overlap_and_are_killed_lose_nothing_that_was_kept():
    draw, kept_so_far = random.Random(1), 0
    lines = write_numbered_goals(20_000)
    Path("kept").touch()
    quietly = {"stdout": subprocess.DEVNULL, "stderr": subprocess.DEVNULL}
    for _ in range(40):
        rivals = [subprocess.Popen(command(*KEEP, "--prune"), **quietly) for _ in range(3)]
        for process in rivals:
            time.sleep(draw.random() * 0.03)
            process.kill()
            process.wait()
        entries = Path("kept").read_text().split("\n")[1:-1]
        assert len(set(entries)) == len(entries) >= kept_so_far
        kept_so_far = len(entries)
    last = run(command(*KEEP))
    assert last.stdout == lines and reused(last) == kept_so_far


def test_unread_output_does_not_hold_up_the_file():
    lines = write_numbered_goals(20_000)
    Path("kept").touch()
    process = subprocess.Popen(command(*KEEP), stdout=subprocess.PIPE)
    deadline = time.monotonic() + 60
    while Path("kept").read_text().count("\n") <= 20_000 and time.monotonic() < deadline:
        time.sleep(0.1)
    process.kill()
    process.wait()
    last = run(command(*KEEP))
    assert last.stdout == lines and reused(last) == 20_000


def test_a_file_that_fills_up_keeps_what_fitted():
    lines = write_numbered_goals(100)
    limit = lambda: resource.setrlimit(resource.RLIMIT_FSIZE, (1000, 1000))
    full = run(command(*KEEP), preexec_fn=limit)
    assert (full.returncode, full.stdout) == (3, lines) and "weren't kept" in full.stderr
    last = run(command(*KEEP))
    assert last.stdout == lines and reused(last) == 9


def test_a_chain_of_assumptions_is_not_repeated_for_each_goal():
    chain = (f"{' ' * n}assume a{n}\n{' ' * n} goal g{n}: x\n" for n in range(2000))
    Path("goals").write_text("".join(chain))
    for count in [0, 2000]:
        assert reused(run(command(*KEEP, checker=PROVING_CHECKER))) == count
        assert Path("kept").stat().st_size < 2000 * 110


def test_reusing_100_000_goals_is_quick():
    with open("goals", "w") as file:
        for number in range(100_000):
            print(f"assume a{number // 100}\n goal g{number}: x{number}", file=file)
    first = run(command(*KEEP, checker=PROVING_CHECKER))
    began = time.monotonic()
    second = run(command(*KEEP, checker=PROVING_CHECKER))
    assert time.monotonic() - began < 3
    assert second.stdout == first.stdout and reused(second) == 100_000


for name, test in list(globals().items()):
    if name.startswith("test_"):
        print(name, flush=True)
        Path("kept").unlink(missing_ok=True)
        test()
