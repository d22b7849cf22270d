# warmstack
Sends proof goals to running checkers that already hold the right assumptions, undoing and replaying as little as it can. It reports each goal as proved, refuted or unknown. It runs on Linux.

## Try it
Goals are indented beneath their assumptions, as in examples/weather.goals:

    assume not rain or wet
      goal always-wet: wet
      assume rain
        goal gets-wet: wet
      assume rain and and
        goal typo: wet
      assume not wet
        goal stays-dry: not rain

Indent with spaces. A statement is one line in the checker's own language, and a line that begins with `#` is a comment. Each goal's name is one word that no other has. It ends at the first colon that's followed by a space or a tab, so `goal Nat::add: x` is named `Nat::add`, and `goal g:x` is refused. Blocks that begin with the same assumptions share them, wherever they are in the file.

    $ stet build -o tmp/warmstack
    $ tmp/warmstack --jobs 1 --goals examples/weather.goals python3 examples/truth_table.py
    refuted always-wet: rain=0 wet=0
    proved gets-wet
    unknown typo: blocked by the assumption on line 5: the checker rejected it: not a formula
    proved stays-dry
    2 proved, 1 refuted, 1 unknown (4 loads, 1 retraction, 1 checker started, 0 lost)

Verdicts come in the file's order, and the summary goes to standard error. After Ctrl-C, SIGTERM or SIGHUP, the unfinished goals are reported as unknown. Options go before the checker's command.

| Option | Default | |
|-|-|-|
| `-g`, `--goals FILE` | standard input | The goals |
| `-j`, `--jobs N` | one for each CPU | The most checkers to run at once |
| `--timeout TIME` | 1m | The time limit for a goal |
| `--load-timeout TIME` | 10m | The time limit to start, to assume or to retract |
| `--retries N` | 1 | How often to repeat a request that a checker died on |
| `--reload-weight N` | 1 | The seconds of waiting that a second of reloading must save. 0 aims to finish soonest, and more saves work |
| `--by-assumption` | | Proves a goal that repeats one of its assumptions, without trying it |
| `--keep FILE` | | Keeps verdicts between runs |
| `--checker-version TEXT` | empty | With `--keep`, tells apart checkers that have the same command |
| `--prune` | | With `--keep`, ends by dropping the verdicts of all but these goals |

It exits with 0 if every goal is proved, 1 if any isn't, 2 for bad input, a `--keep` file that can't be used or a checker that won't start, and 3 if output was lost or verdicts weren't kept.

## Goals that repeat an assumption
**`--by-assumption` is only for checkers in whose logic a statement follows from itself.** With it, a goal whose statement is the same text as one of its own assumptions counts as proved, and no checker is asked to try it:

    proved still-sorted: by the assumption on line 3

The space around a statement doesn't count, and everything else does. If several assumptions match, the innermost is named, by the line where it first appears.

A checker still has to accept all of the goal's assumptions, so they're still loaded. If one is rejected or won't load, the goal is blocked like any other.

`--keep` never keeps such a proof. If it already has a checker's verdict for the goal, nothing is loaded and the goal counts as reused, but its line is still the one above.

## Keeping verdicts
With `--keep FILE`, a run pays only for what's new or unfinished, except that with `--by-assumption` the repeats' assumptions are loaded on every run, since their proofs aren't kept. Each proof or refutation is written to FILE as it arrives, with its note, under its *question*: the checker's program and arguments as written, the version text, the goal's assumptions in order, and its statement. Names, line numbers, indents, comments and other options don't count. An unknown is never kept.

**A checker that changes behind the same command needs a new `--checker-version`.** That includes an edit to its script, an upgrade of its solver, or a change to a file or a variable that it reads. Otherwise the old checker's verdicts are reused.

A goal whose question was in FILE when the run began gets that verdict (or its proof by assumption), whatever else happens in the run, and nothing is sent or loaded for it. It counts in the totals and the exit code, and the summary ends like `0 lost, 3 reused)`. Goals that share a new question are each tried. The first refutation to arrive is kept, or else the first proof.

After a signal or a kill, just run again. A goal whose entry is cut off or damaged is tried again. A power cut can cost that run's verdicts, and one just as FILE is begun can leave a few stray bytes for you to remove. A missing or empty FILE starts afresh. One that holds something else, can't be read or written, or is in use by another run is refused and left as it was. If writing fails later, every goal is still reported.

An entry takes about 100 bytes and its note, however many assumptions it has. Entries stay until a run with `--prune` exits with 0 or 1, uninterrupted. That drops all but its own goals' questions, including those of other checkers and versions.

With `--prune`, input that has no goals is refused with exit code 2, and FILE is left untouched. But **input that's cut short is taken as whole.** If a generator dies partway, the verdicts of the goals that it didn't print are dropped, so write its output to a file and check that it succeeded first.

## What a checker does
It reads requests on standard input, answers each with one flushed line that repeats the request's number, and exits when its input ends. examples/truth_table.py is a whole one.

| Request | Replies |
|-|-|
| `1 hello` | `1 ok`, when it's ready and has assumed nothing |
| `2 assume STATEMENT` | `2 ok`, or `2 rejected` with its stack unchanged |
| `3 try STATEMENT` | `3 proved`, `3 refuted` or `3 unknown`, with its stack unchanged |
| `4 retract` | `4 ok`, when it has dropped its latest assumption |

A note for the report may follow a verdict or a rejection. Blank lines and those that begin with `#` are ignored, and standard error is passed through. A checker that prints anything else, or runs out of time, is killed along with all that it started. A new one then reloads what the remaining goals need.

A checker may exit once it has given a verdict, and with `--retries` of 1 or more that costs no goal. After a crash, the last try of a goal or an assumption goes to a fresh checker, which is one that has given no verdict. That may cost a reload, whatever `--reload-weight` is. The exception is where no fresh checker can get there, as when an assumption above has stopped loading.

A whole reply that's passed on by something the checker started, such as `tee`, counts if it arrives **within one second of the checker's exit.** Whatever is left then is killed, so a checker that leaves a process running keeps its job for that second. A timeout or a signal kills everything at once, even during that second.

A checker that has given a verdict, and has closed both its input and its output when a time limit ends, counts as having exited, and is killed. **Any other that's still running then has timed out.** So one that's slow to exit should close both before it cleans up, or it can cost the next goal.

## How goals are routed
A checker first takes the work that it can reach by retracting the fewest assumptions. It repeats another's loads only if that saves enough waiting, judged by the times measured so far, and otherwise it stays idle. On a long chain of assumptions, it weighs replaying the whole chain against the time that sharing its goals and side branches would save. A request that's overdue is expected to take longer still, so goals behind a stuck checker get help. A checker that's lost is timed too, along with the reloading that it causes, whatever it was doing. So checkers that exit after a few verdicts share the work like any others. src/routing.stet has the policy.

The next n goals beneath an assumption are expected to take as long as the latest n there did. If fewer have been timed, their mean stands in for the rest, and if none has, the whole run's goals are used. This still guesses badly where the pace changes:
- When slow goals follow quick ones, helpers come a few at a time, as the slow ones add up. With 8 jobs and a 1 s assumption, 24 goals of 1.5 s take about 12 s after 3,000 instant ones, and 8 s before them.
- A slow goal among the first few of thousands is taken as typical, and can draw every job for nothing. So can a long run of slow goals that's about to end, or a slow side branch near the top of a long chain.

Before any goal has been timed, helpers set out on a guess of 100 ms for each. That can cost every job a slow load for little gain. A higher `--reload-weight` or fewer `--jobs` limits it.

While an assumption waits for its last try, so does everything beneath it. That costs checkers which exit after a few verdicts some of their speed on a long chain with no side branches, and a higher `--retries` avoids it.

## What's proved, and what's tested
The checker is trusted to do what it says. The proofs are about the program's own record of a run, and don't rule out a panic or a hang. What goes into that record or comes out of it is only tested:
- Reading the options and the file of goals, including which assumptions a line's indent puts it beneath.
- Wording each request, sending it to the right checker, recognizing every valid reply, and noticing exits, closed pipes and timeouts on time.
- Wording the report, with its notes and line numbers.
- Reading and writing `--keep`'s file, including that every verdict gets there and that a damaged entry is never used.

These are proved of a run:
- Adding an assumption to a list adds just that statement, and changes no other list. Blocks that begin with the same assumptions share them.
- A goal is sent only to a checker that holds exactly its assumptions, in order, going by the loads and retractions that the checker has acknowledged. On its way to a goal, a checker never retracts from the beginning that they share, and loads only the goal's next assumption.
- Unless it's reused or proved by assumption, a goal is proved or refuted only if the checker that was sent it answers with that word and that request's number. Any other outcome is unknown, and an outcome never changes.
- A rejection blocks exactly the goals that are waiting beneath the rejected assumption. No goal is ever blocked by an assumption that isn't its own.
- A crash, a timeout or a stray line can cost only the goal that its checker had been sent, or the goals waiting beneath what it was loading or had just loaded. For a failed start, that's every waiting goal. A goal that times out isn't retried.
- With retries allowed, the crash of a checker that has given a verdict can cost at most the one goal that it had been sent. That it doesn't cost that goal either, because the last try goes to a fresh checker, is only tested. So is the number of tries that a goal gets over a whole run.
- No goal is with two checkers at once. A run counts as finished just when every goal has an outcome, and an interruption makes the rest unknown.
- What's held of a checker's unfinished line never exceeds a fixed limit.

These are proved of `--by-assumption`. That the option turns it on, and nothing else does, is only tested.
- A goal is proved by assumption only by one of its own assumptions, with exactly its text, and by the innermost if several match.
- Every goal that repeats an assumption is found, and none is ever tried. It's proved once a checker has accepted all of its assumptions, unless it was blocked or interrupted first. If it has a kept verdict, even a refutation, it's proved from the start.

These are proved of `--keep`:
- A goal's question is built from the checker, each of the goal's own assumptions in order, and its statement. That a different command, version, assumption or statement makes a different question is only tested, and trusts SHA-256 not to collide.
- A goal reuses only a verdict that was read under its own question. A run adds only a checker's proof or refutation of a goal, under that goal's question.
- Only a refutation replaces a kept verdict, and only a proof is replaced.
- Entries are pruned only on request, by a run that would otherwise exit with 0 or 1. That an interruption or a lack of goals stops this, and which entries are left, are only tested.

Before each try, the program checks that the goal is still waiting. It's only tested that every run ends and prints each goal once, that routing is economical, and that no process is left behind. The tests include these:
- With generated checkers that crash, hang and babble, every outcome, including unknown, has to follow from what they did with that goal or its own assumptions.
- With checkers that exit after a few verdicts, every generated goal has to be proved, even if there's room for only one checker. They exit when asked or at once, print a stray line, or close their pipes and linger.
- If licenses or memory leave room for fewer checkers than `--jobs`, generated goals have to get the outcomes that they would with one.
- Goals and assumptions that keep losing their checkers have to be shared among the jobs, and so does generated work whose checkers leave after a few verdicts.
- One healthy checker loads each shared assumption once. With up to 16, generated trees with uniform times have to finish within a limit that grows with `--reload-weight`. Reloading is held to the weight on chains and under one shared beginning. On other trees it's only tested to stop when the weight is high enough.
- Generated chains with a slow library and slow cases beside their steps have to finish about as soon as any fixed team of checkers would, allowing for the weight. With one case to a step, their reloading is held to the weight too.
- A generated run of slow goals has to get help in a time that doesn't grow with the quick ones before it, and three slow goals after many quick ones may cause no more reloading than their own time.
- Checkers have to do just what they would if the reused goals weren't in the file, and randomly changed goals have to print the same lines with `--keep` as without, even as `--by-assumption` comes and goes.
- Hundreds of goals that repeat an assumption may draw no more checkers than the goals beside them do.
- A file of verdicts is cut off at each byte, and has each bit of its entries flipped. Runs that keep or prune meet simulated kills, power cuts, failing disks and each other.
- Real checkers send their replies through generated chains of loggers, leave processes behind, and close each of their pipes before a time limit.
- Real processes get 20,000 goals, a chain of 2,000 assumptions, a 300 MB line, signals and suspensions. Reusing 100,000 goals, each under one assumption, has to take less than three seconds.
