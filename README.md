# warmstack
warmstack checks many small proof goals whose assumptions are slow to load. It keeps several copies of your checker running, and sends each goal to one that already holds the right assumptions, so that little has to be undone or loaded again. It reports each goal as proved, refuted or unknown. It runs on Linux.

## Run it
Write each goal indented beneath its assumptions. This is examples/weather.goals:

    assume not rain or wet
      goal always-wet: wet
      assume rain
        goal gets-wet: wet
      assume rain and and
        goal typo: wet
      assume not wet
        goal stays-dry: not rain

Build the program, and give it the options and then the checker's command. This example uses a small checker that comes with the project.

    $ stet build -o tmp/warmstack
    $ tmp/warmstack --jobs 1 --goals examples/weather.goals python3 examples/truth_table.py
    refuted always-wet: rain=0 wet=0
    proved gets-wet
    unknown typo: blocked by the assumption on line 5: the checker rejected it: not a formula
    proved stays-dry
    2 proved, 1 refuted, 1 unknown (4 loads, 1 retraction, 1 checker started, 0 lost)

The verdicts come in the file's order, and the summary goes to standard error. A goal is *blocked*, and so unknown, if one of its assumptions is rejected or won't load. After Ctrl-C, SIGTERM or SIGHUP, the unfinished goals are unknown too.

| Option | Default | Meaning |
|-|-|-|
| `-g`, `--goals FILE` | standard input | The goals |
| `-j`, `--jobs N` | one for each CPU | The most checkers to run at once |
| `--timeout TIME` | 1m | The time limit for a goal |
| `--load-timeout TIME` | 10m | The time limit to start, to assume or to retract |
| `--retries N` | 1 | How often to repeat a request that a checker died on |
| `--reload-weight N` | 1 | The seconds of waiting that a second of reloading must save. 0 aims to finish soonest, and more saves work |
| `--by-assumption` | | Proves a goal that repeats one of its assumptions, without trying it |
| `--keep FILE` | | Keeps verdicts between runs |
| `--checker-version TEXT` | empty | With `--keep`, tells apart checkers that have the same command |
| `--prune` | | With `--keep`, ends by dropping the verdicts of all but these goals |

| Exit code | Meaning |
|-|-|
| 0 | Every goal is proved, or there are none. |
| 1 | Some goal isn't proved. |
| 2 | The input is bad, `--keep`'s file can't be used, or no checker will start. |
| 3 | Output was lost, or verdicts weren't kept. |

### Use your own checker
The protocol is this project's own, so an existing checker needs a small adapter, such as examples/truth_table.py. It reads requests on standard input, answers each with one flushed line that has the same number, and exits when its input ends.

| Request | Replies |
|-|-|
| `1 hello` | `1 ok`, when it's ready and has assumed nothing |
| `2 assume STATEMENT` | `2 ok`, or `2 rejected` with its assumptions unchanged |
| `3 try STATEMENT` | `3 proved`, `3 refuted` or `3 unknown`, with its assumptions unchanged |
| `4 retract` | `4 ok`, when it has dropped its latest assumption |

A note for the report may follow a verdict or a rejection. Blank lines and those that begin with `#` are ignored, and standard error is passed through. Any other line is a *stray line*, and counts as a crash.

## What is proved, and what is only tested
The checker is trusted to do what it says. The proofs are about the program's own record of a run, and they don't rule out a panic or a hang.

These are proved of every run:
- Adding an assumption to a list adds just that statement, and changes no other list. Lists that begin alike share that beginning.
- A goal is sent only to a checker that has acknowledged exactly its assumptions, in order. On the way, that checker retracts nothing from their shared beginning, and loads only what the goal needs next.
- Unless it's reused or proved by assumption, a goal is proved or refuted only if the checker that was sent it replies with that word and that request's number. An outcome never changes.
- A rejection blocks exactly the goals that are waiting beneath that assumption. No goal is blocked by an assumption that isn't its own.
- A crash or a timeout can cost only the goal that its checker was sent, or the goals waiting beneath what it was loading or had just loaded. For a failed start, that's every waiting goal. A goal that times out isn't retried.
- With retries allowed, the crash of a checker that has given a verdict costs at most the goal that it was sent.
- No goal is with two checkers at once. A run is finished just when every goal has an outcome, and an interruption makes the rest unknown.
- A checker's unfinished line is held only up to a fixed size.

These are proved of `--by-assumption` and `--keep`:
- A goal is proved by assumption only by one of its own assumptions that has exactly its text, and by the innermost if several match.
- Every goal that repeats an assumption is found, and none is tried. It's proved once a checker accepts all its assumptions, unless it was blocked or interrupted first. With a kept verdict, it's proved from the start.
- A verdict is kept under its goal's *question*, which is built from the checker, the goal's assumptions in order, and its statement. A goal reuses only what was read under its own question, and a run adds only a checker's proofs and refutations.
- Only a refutation replaces a kept verdict, and only a proof is replaced.
- Entries are pruned only on request, by a run that would otherwise exit with 0 or 1.

Everything else is only tested, including these:
- The options and the goals are read correctly, with each goal beneath the assumptions that its indent shows.
- Each request is worded correctly and reaches the right checker. Valid replies, exits, closed pipes and timeouts are all noticed in time.
- Every run ends, words its report correctly, prints each goal once and leaves no process behind.
- A goal gets no more tries than it should, and a checker that exits after a verdict costs no goal.
- Routing keeps the jobs busy without needless reloading.
- Every new proof or refutation reaches `--keep`'s file, and a damaged entry is never used. Pruning leaves the right entries, and doesn't happen after an interruption or without goals.
- Different checkers, assumptions or statements make different questions. This also trusts SHA-256 not to collide.

The tests in src/ simulate checkers that crash, hang, babble or run short of licenses, as well as kills, power cuts and failing disks. The scripts in test/ use real processes and signals, with up to 200,000 goals and chains of 2,000 assumptions. To check it all, run `stet prove --thorough` and `stet test --thorough --scripts`.

## Fine points
NOTES.md has the smaller rules that aren't here.

### The file of goals
Indent with spaces. A statement is one line in the checker's own language, and a line that begins with `#` is a comment. Blocks that begin with the same assumptions share them, wherever they are in the file.

Each goal's name is one word that no other goal has. It ends at the first colon that's followed by a space or a tab, so `goal Nat::add: x` is named `Nat::add`, and `goal g:x` is refused.

### Checkers that crash, exit or time out
A checker that prints a stray line or runs out of time is killed, along with all that it started. A new one then loads what the remaining goals need.

A checker may exit once it has given a verdict, and with `--retries` of 1 or more that costs no goal. This works because, after a crash, the last try of a goal or an assumption goes to a *fresh* checker, which is one that has given no verdict, as long as one can get there. That may cost a reload, whatever `--reload-weight` is.

A reply that's passed on by another process, such as `tee`, counts if it arrives **within one second of the checker's exit.** Whatever is left then is killed, so a checker that leaves a process running holds its job for that second. A timeout or a signal kills everything at once, even during that second.

When a time limit ends, a checker that has exited hasn't timed out, even if it left something running. One that has given a verdict and closed both its input and its output counts as having exited, and is killed. **Any other that's still running has timed out.** So one that's slow to exit should close both before it cleans up, or it can cost the next goal.

### Goals that repeat an assumption
**`--by-assumption` is only for checkers in whose logic a statement follows from itself.** With it, a goal that has the same text as one of its own assumptions, apart from the space around it, is proved without being tried. Its line names the place where the innermost such assumption first appears:

    proved still-sorted: by the assumption on line 3

A checker still has to accept all of the goal's assumptions, or the goal is blocked like any other. `--keep` never keeps such a proof, so those assumptions are loaded on every run. But if the file already has a checker's verdict for the goal, nothing is loaded and the goal counts as reused. Its line is still the one above, even if that verdict is a refutation.

### Keeping verdicts
With `--keep FILE`, each proof or refutation is written to FILE as it arrives, with its note. An unknown is never kept. A goal whose question was in FILE when the run began gets that verdict, whatever else happens in the run, and nothing is sent or loaded for it. It counts in the totals and the exit code, and the summary ends like `0 lost, 3 reused)`.

A question knows the checker only by its command as written and by `--checker-version`. Names, line numbers, indents, comments and other options don't count. Goals that share a new question are each tried, and the first refutation to arrive is kept, or else the first proof.

**A checker that changes behind the same command needs a new `--checker-version`.** That includes an edit to its script, an upgrade of its solver, or a change to a file or a variable that it reads. Otherwise the old checker's verdicts are reused.

After a signal or a kill, just run again. A goal whose entry is cut off or damaged is tried again. A power cut can cost that run's verdicts, and one just as FILE is begun can leave a few stray bytes for you to remove. A missing or empty FILE starts afresh. One that holds something else, can't be read or written, or is in use by another run is refused and left as it was. If writing fails later, every goal is still reported.

An entry takes about 100 bytes and its note, however many assumptions it has. It stays until a run with `--prune` exits with 0 or 1, uninterrupted. That run drops every question but its own goals', including those of other checkers and versions.

With `--prune`, input that has no goals is refused with exit code 2, and FILE is left untouched. But **input that's cut short is taken as whole.** If a generator dies partway, the verdicts of the goals that it didn't print are dropped. So write its output to a file, and check that it succeeded first.

### How goals are routed
An idle checker first takes the work that it can reach by retracting the fewest assumptions. It may also become a *helper*, which loads what another checker already holds so as to share its goals. It does that only if the times measured so far say that it would save enough waiting. Those include the time that lost checkers have cost, and an overdue request is expected to take longer still. src/routing.stet has the policy.

A *chain* is a long run of nested assumptions, and its *side branches* are the other assumptions that hang from it. A helper has to load the whole chain, so that's weighed against the goals and side branches that it would share.

The next n goals beneath an assumption are expected to take as long as the latest n there did. If fewer have been timed, their mean stands in for the rest, and if none has, the whole run's goals are used.

## Known limits
Routing can guess badly:
- Before any goal has been timed, helpers set out on a guess. That can cost every job a slow load for little gain. A higher `--reload-weight` or fewer `--jobs` limits it.
- When slow goals follow quick ones, helpers come only a few at a time. Slow assumptions that follow thousands of quick ones get no help.
- One slow goal among the first few of thousands can draw every job for nothing. So can a run of slow goals that's about to end, or a slow side branch near the top of a long chain.
- If the run is suspended during a load, the pause is timed as part of that load, which can leave jobs idle afterward.
- While an assumption waits for its last try, so does everything beneath it. On a chain with no side branches, that slows checkers which exit after a few verdicts. A higher `--retries` avoids it.

With `--keep`:
- Touching FILE before a run's first new verdict loses that run's verdicts. Emptying it during a run can leave junk that the next run refuses.
- The working folder is no part of a question, so the same command in two folders shares its verdicts.

With checkers:
- Set `--jobs` to the number of licenses that you have.
- A checker that runs out of memory should exit, and not reject the assumption, since a rejection blocks the goals beneath it.
- A checker that exits after a rejection can, rarely, cost another goal.
- A timeout runs none of the checker's cleanup, so it can leave a lock behind.
- If nobody reads standard error, a checker that writes there can be held up until its goals time out. Under `stty tostop`, writing there kills the checker.

After a signal, a slow reader gets only five seconds to take the rest of the report.

examples/truth_table.py takes some Unicode names for the same one, such as `ϕ` and `φ`, as Python does.
