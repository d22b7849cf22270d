# Reviews
Bugs 1, 2, 4 and 6 have since been fixed, and questions 1 and 4 are settled as README.md says. The rest are open.

## 2027-01-08, at 37b8ed1
Three bugs. None gives a false proof or refutation, or tries a goal under the wrong assumptions.

### What was tried
All of it was on the built program, with real processes.
- 6,000 runs of random trees against a model, mixing `--jobs`, `--retries`, `--reload-weight`, `--keep`, `--prune` and `--by-assumption`. The checkers rejected, crashed, babbled, exited after a few verdicts or shared too few licenses. One run differed (question 6).
- About 45 timed routing cases, with slow goals, loads, starts and retractions in several orders. Also 100,000 sibling assumptions (3 s), 100,000 goals along a chain of 2,000 (7 s and 1.4 GB, or 2 s to reuse), 256 jobs, and too few file descriptors.
- Checkers that leave daemons, stop themselves or kill their group, and SIGINT, SIGTERM, SIGQUIT, SIGKILL and `nohup`. No leftover process was found.
- A file of verdicts that's linked, in use, replaced during a run or also standard output. Notes with invalid bytes or of 2 MB, statements that look like keywords, comments or replies, and extreme options.

### Bug 1: checkers that exit after a verdict use one job of eight, if each goal has its own assumption
This is checker.sh:

    while read -r n request statement; do
      [ "$spent" ] && exit
      [ "$statement" = library ] && sleep 0.5
      if [ "$request" = try ]; then echo "$n proved"; spent=1; else echo "$n ok"; fi
    done

Run:

    { echo 'assume library'; for i in $(seq 400); do echo " assume h$i"; echo "  goal g$i: x"; done; } > own.goals
    warmstack -j 8 -g own.goals sh checker.sh

**Right:** about 25 s. Every goal costs a new checker and a load of `library` whichever job takes it, so sharing costs no extra reloading. SPEC.md has reloading weighed against idle time, and README.md lets a checker exit after a verdict. With `--reload-weight 0` it takes 25 s, for the same 800 loads and 400 starts. It also takes 25 s with the `assume h` lines removed.

**Seen:** 198 s, against 201 s with `-j 1`. All 400 are proved. These are as slow:
- A checker that exits straight after its verdict: 198 s.
- One that exits after every tenth verdict, with 2,000 such goals: 97 s, against 13 s without their own assumptions.
- One that answers a single goal and takes 0.5 s to start, with 200 such goals and no `library`: 97 s, against 13 s.
- One that stays, but prints a stray line with each verdict (`printf "$n proved\nstats\n"`): 198 s, even with the `assume h` lines removed.

### Bug 2: a checker that's slow to exit after its verdict costs the next goal
This checker.sh answers one goal, closes its input and output, and takes 2 s to clean up:

    read -r n request; echo "$n ok"
    read -r n request; echo "$n proved"
    exec <&- >&-
    sleep 2

Run:

    printf 'goal a: x\ngoal b: y\ngoal c: z\n' > three.goals
    warmstack -j 1 --retries 5 --timeout 1s -g three.goals sh checker.sh

**Right:** three proofs and exit code 0. NOTES.md's rule 8 says that, with retries allowed, a checker that exits only after it has given a verdict costs no goal.

**Seen:** `unknown b: the checker timed out`, and exit code 1, though no checker ever read `b`. With six goals, every second one is lost. It takes an exit that's slower than `--timeout`: with `3s`, all are proved.

### Bug 3: touching the file of verdicts early in a run loses all of that run's verdicts
This is checker.sh:

    while read -r n request statement; do
      sleep 1
      if [ "$request" = try ]; then echo "$n proved"; else echo "$n ok"; fi
    done

Run, with three.goals from above:

    echo 'goal old: w' | warmstack --keep kept sh checker.sh
    warmstack -j 1 -g three.goals --keep kept sh checker.sh & sleep 0.5; touch kept; wait $!

A script that begins with `touch kept` does this if it's started twice.

**Right:** the three verdicts are kept, as they are if the `touch` comes at 2.5 s. It's the same file, with the same bytes, and can still be written. NOTES.md counts removing or replacing it as a failure, and says that even after one, "later verdicts are still kept if they can be".

**Seen:** none is kept, and the next run tries all three again. Only once the run is over does it say `verdicts weren't kept: "kept": it has changed since it was read`, and exit with 3. The older entry survives.

### For the owner to decide
Each of these was seen, and is deliberate or arguably allowed, but could hurt a user.
1. **Should `--prune` run when there are no goals?** If a generator fails, as in `false | warmstack --keep kept --prune CHECKER`, the file is emptied and the exit code is 0.
2. **Should a last line with no ending be refused in the goals?** Under `assume p`, input that's cut off in `goal g: p and q`, just after the `p`, gives `proved g` and exit code 0.
3. **Should `--by-assumption` hide a kept refutation?** If the checker refuted `false` under `assume false`, a later run with the option prints `proved g: by the assumption on line 1` and exits with 0. The file shows that this checker doesn't suit the option, and nothing warns of that.
4. **Should a repeat wait for its assumptions to load?** This is NOTES.md's open question. If the large formula times out as an assumption too, its repeat is still unknown. The other way round, if a checker prints `ok` and an error and dies, the repeat is proved while the goal beside it is blocked by that same assumption.
5. **Should two projects be able to share verdicts by accident?** Two folders each had their own checker.sh, and ran `--keep ../kept sh checker.sh`. The second got the first's proof of a goal that its own checker refutes. README.md's warning names edits and upgrades, but not the working folder.
6. **Should a checker that has rejected an assumption still count as fresh?** With one license, and checkers that exit after a rejection or a third verdict, a last try went to one that had just rejected. A goal with no assumptions ended as `unknown g6: the checker exited with code 1`, though no checker had read it. This happened once in the 6,000 runs.
7. **Should a verdict stand if its checker contradicts it at once?** `2 proved` and `2 refuted` in one write, and then a crash, give a proof and exit code 0. The only sign is `1 lost`.
8. **Should the report outlast a signal if its reader is slow?** With 100,000 goals and a reader that waited 7 s after SIGTERM, the output stopped in mid-line after 26,492 goals, with a dump of tasks on standard error.
9. **Are the bad guesses that README.md lists acceptable?** One goal of 1.5 s, ahead of 3,000 instant ones, made all eight jobs load their assumption.

## 2027-01-08, second review, at 9c3f193
Six more bugs, in the same code. The numbers go on from those above. None gives a false proof or refutation, or tries a goal under the wrong assumptions.

### What was tried
All of it was on the built program, with real processes.
- 9,000 runs of random trees, in threes that shared a file of verdicts. In the first two, checkers hung, answered late, twice or a byte at a time, closed a pipe or crashed, while the run was suspended, signaled or killed. Each proof's note gave the checker's real stack. No verdict was wrong, every run ended, and the third always proved all that it should.
- About 40 timed routing cases, many with the other jobs busy at first, so that they couldn't all set out on the first guess. Also side branches along a chain, loads that hang, and licenses that are taken at a start, a load or a try.
- What a checker inherits, an ignored SIGCHLD, closed or full standard streams, an unread terminal or socket, and arguments that look like options. Killing the program by its name or its group left no process behind.
- 2.2 GB of goals (6 s), a statement of 200 MB (1 s), a chain of 10,000 (6 s), a byte-order mark, and a checker that floods its output with comments.
- A file of verdicts that's emptied during a run, or replaced by another run's before a prune.

### Bug 4: a checker that logs through `tee` and exits after its verdict loses about a tenth of the goals
This is logged.sh:

    exec > >(tee -a replies.log)
    read -r n request; echo "$n ok"
    read -r n request; echo "$n proved"

Run:

    seq -f 'goal g%g: x' 1000 > many.goals
    warmstack -j 8 -g many.goals bash logged.sh

**Right:** 1,000 proofs and exit code 0. By README.md and rule 8, a checker may exit once it has given a verdict, and that costs no goal. Read through a shell's pipe, this checker's `2 proved` arrived in 1,000 runs of 1,000.

**Seen:** from 73 to 119 goals in each of six runs ended like `unknown g4: the checker exited with code 0`, and different ones each time. With `-j 1` it was 58, and with `--retries 5` still one. Without the script's first line, all are proved.

### Bug 5: slow assumptions that follow many quick ones get no help, even with `--reload-weight 0`
This is checker.sh, for bugs 5 to 7. A statement's second word is how many seconds it takes:

    while read -r n request name seconds; do
      [ "$seconds" ] && sleep "$seconds"
      if [ "$request" = try ]; then echo "$n proved"; else echo "$n ok"; fi
    done

Run:

    each() { for i in $(seq $2); do echo " assume $1$i $3"; echo "  goal $1$i: x"; done; }
    others() { for i in $(seq 7); do echo "assume other$i $1"; echo " goal o$i: x 1"; done; }
    { echo 'assume library 5'; each quick 3000; each slow 100 2; others 5; } > late.goals
    warmstack -j 8 -g late.goals sh checker.sh

**Right:** a minute at most. Seven checkers are idle after 6 s, and one 5 s reload would save nearly 100 s. SPEC.md has reloading weighed against idle time, and README.md says that a weight of 0 "aims to finish soonest". The bad guesses that it admits to are all about goals. With the slow assumptions first, the run takes 37 s, and with the 2 s moved from each of them to its goal, 57 s.

**Seen:** 205 s, with a weight of 1 or 0. `library` is loaded once, and one checker does all the work beneath it.

### Bug 6: slow side branches along a chain use two jobs of eight
Each step of this proof has one case beside it, and the pace never changes:

    { echo 'assume library 5'; s=' '; for i in $(seq 200); do
      echo "${s}assume case$i 2"; echo "$s goal g$i: x"; echo "${s}assume step$i"; s="$s "
    done; } > cases.goals
    warmstack -j 8 -g cases.goals sh checker.sh

**Right:** not much over a minute. The steps are instant, so a third checker would cost 5 s of reloading and save about 65 s, where the default weight asks it to save only 5 s. With `--reload-weight 0`, the run takes 57 s, for 30 s more of reloading in all.

**Seen:** 205 s, and `2 checkers started`. With 100 cases it's 105 s, or 205 s and one checker with `--reload-weight 2`. The same 100 cases directly beneath `library` take 31 s with either weight.

### Bug 7: a suspension during a load leaves seven jobs idle after the run resumes
Run, with `others` from bug 5:

    { echo 'assume library 2'; seq -f ' goal g%g: x 0.1' 600; others 2; } > paused.goals
    warmstack -j 8 -g paused.goals sh checker.sh &
    sleep 1; kill -STOP $!; sleep 60; kill -CONT $!; time wait $!

**Right:** no more than 12 s after it resumes, which is what the whole run takes if it's left alone. `library` still takes 2 s to load, and there's a minute of goals beneath it.

**Seen:** 61 s after it resumes. `library` is loaded once, and one checker tries all 600 goals.

### Bug 8: under `stty tostop`, a checker that writes to standard error is killed
Put `echo starting >&2` at the top of checker.sh, and run in a terminal's foreground:

    stty tostop
    echo 'goal a: x' | warmstack sh checker.sh

**Right:** `starting`, `proved a` and exit code 0. README.md says that standard error is passed through, and the user put nothing in the background. The checker works by itself on that terminal, and so does the run with `2>&1 | cat`.

**Seen:** `unknown a: no checker would start: the checker needed the terminal`, and exit code 2. The checker's message is lost, and the user is told to "use group: :inherit".

### Bug 9: a run can write junk into a file of verdicts that was emptied, so that the next run refuses it
It takes a checker that proves and then refutes one question, as this flip.sh does:

    read -r line; echo 1 ok; read -r line; echo 2 proved; read -r line; sleep 1; echo 3 refuted

Run:

    printf 'goal a: x\ngoal b: x\n' > twice.goals
    warmstack -j 1 -g twice.goals --keep kept sh flip.sh & sleep 0.5; : > kept; wait
    warmstack -j 1 -g twice.goals --keep kept sh flip.sh

**Right:** the first run says that verdicts weren't kept, which it does. The second then runs as usual, since the user left an empty file, and README.md says that one starts afresh.

**Seen:** the first run leaves 21 zero bytes and a `#` in the file. The second is refused with `kept isn't a file of kept verdicts`.

### For the owner to decide
Each of these was seen, and is deliberate or arguably allowed, but could hurt a user.

10. **Should checkers that time out be replaced once a start has been given up on?** NOTES.md leaves a failing start to the checkers that are running. With seven licenses and `-j 8`, six timeouts left one checker for the next 2,000 goals, while six licenses were free. That took 205 s, against 32 s with `-j 7`.
11. **Should one helper's rejection block goals that another checker could try?** With room for one copy of an assumption, the other checkers answered `rejected out of memory`. All 200 goals were blocked with `-j 8`, and all proved with `-j 1`. README.md doesn't tell an adapter to exit in that case.
12. **Should a last try go to a fresh checker if licenses are taken at the first `try`?** With one such license and `-j 8`, 193 of 200 goals were unknown within half a second, after 387 starts. With `-j 1`, all were proved. README.md's line on too few licenses could be read as covering this.
13. **Should a timeout give a checker a moment to clean up?** One that holds a lock folder, and removes it on exit or SIGTERM, leaves it behind when it's killed. So one timeout made the 200 goals after it unknown, with `no checker would start`. Failed starts are retried with no pause.
14. **Should a slow reader of standard error time goals out?** With `2>&1` into a pipe that's left unread, as by a pager, a checker that logs much is held up. All three of its instant goals were reported as timed out.
15. **Should examples/truth_table.py keep Python's rules for names?** It proves `ϕ or not φ`, taking the two letters for one variable. It's offered as an adapter to copy.
