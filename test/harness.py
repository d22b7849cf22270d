"""What the scripts in this folder share. It has no #! line, so it isn't run as a test itself."""
import os
import shlex
import subprocess
import tempfile
import time
from pathlib import Path

TIME_LIMIT = 120


def command(options, checker):
    """The built program, $PROGRAM, with a string of options and a list of the checker's words."""
    return [os.environ["PROGRAM"], *shlex.split(options), *checker]


def run(options, checker, goals="", **settings):
    """Runs the program to its end, with `goals` on its standard input."""
    settings |= {"capture_output": True, "text": True, "timeout": TIME_LIMIT}
    return subprocess.run(command(options, checker), input=goals, **settings)


def start(options, checker, goals, stdout=subprocess.PIPE, **settings):
    """Starts the program with `goals` in a file, and doesn't wait for it."""
    # Each run gets a file of its own, since an earlier one may still be reading.
    with tempfile.NamedTemporaryFile("w", dir=".", delete=False) as file:
        file.write(goals)
    words = command(f"--goals {shlex.quote(file.name)} {options}", checker)
    return subprocess.Popen(words, stdout=stdout, text=True, **settings)


def finish(process):
    """Waits for a program that was started, and returns the lines that it printed."""
    return process.communicate(timeout=TIME_LIMIT)[0].splitlines()


def expect(result, code, lines, summary=""):
    """Checks a run's exit code and all of its lines, and that standard error has `summary`."""
    seen = (result.returncode, result.stdout[:2000], result.stderr)
    output = "".join(f"{line}\n" for line in lines)
    assert (result.returncode, result.stdout) == (code, output), seen
    assert summary in result.stderr, seen


def sh(script):
    return ["sh", "-c", script]


def stack_checker(cases, setup=""):
    """A shell checker that keeps its assumptions in $stack, as in /a/b, and proves every goal.

    `cases` are arms of a `case` on "$request $statement" that come first. $n is the number.
    """
    return sh(f"""
        {setup}
        stack=
        while read -r n request statement; do
          case "$request $statement" in
            {cases}
            "assume "*) stack="$stack/$statement"; echo "$n ok" ;;
            "retract "*) stack=${{stack%/*}}; echo "$n ok" ;;
            "try "*) echo "$n proved under $stack" ;;
            *) echo "$n ok" ;;
          esac
        done
    """)


def outline(goals):
    """Writes out g0, g1 and so on. Each goal is a list of assumptions and a statement."""
    lines = []
    for number, (assumptions, statement) in enumerate(goals):
        lines += [f"{' ' * depth}assume {assumed}\n" for depth, assumed in enumerate(assumptions)]
        lines.append(f"{' ' * len(assumptions)}goal g{number}: {statement}\n")
    return "".join(lines)


def wait_until(condition, seconds=30):
    deadline = time.monotonic() + seconds
    while not condition():
        assert time.monotonic() < deadline, "waited too long"
        time.sleep(0.02)


def live_processes(listing="pids"):
    """Those that are still there, of the processes whose ids the checkers wrote to a file."""
    return [pid for pid in Path(listing).read_text().split() if Path("/proc", pid).exists()]


def run_tests(names):
    """Runs each function in `names` that begins with test_, in an empty folder of its own."""
    top = Path.cwd()
    for name, test in list(names.items()):
        if name.startswith("test_"):
            print(name, flush=True)
            (top / name).mkdir()
            os.chdir(top / name)
            test()
