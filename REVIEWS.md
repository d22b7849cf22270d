# Reviews

## 2027-01-08, at 37b8ed1
Three bugs. None gives a false proof or refutation, or tries a goal under the wrong assumptions.

### What was tried
All of it was on the built program, with real processes.
- 6,000 runs of random trees against a model, mixing `--jobs`, `--retries`, `--reload-weight`, `--keep`, `--prune` and `--by-assumption`. The checkers rejected, crashed, babbled, exited after a few verdicts or shared too few licenses. One run differed (question 6).
- About 45 timed routing cases, with slow goals, loads, starts and retractions in several orders. Also 100,000 sibling assumptions (3 s), 100,000 goals along a chain of 2,000 (7 s and 1.4 GB, or 2 s to reuse), 256 jobs, and too few file descriptors.
- Checkers that leave daemons, stop themselves or kill their group, and SIGINT, SIGTERM, SIGQUIT, SIGKILL and `nohup`. No leftover process was found.
- A file of verdicts that's linked, in use, replaced during a run or also standard output. Notes with invalid bytes or of 2 MB, statements that look like keywords, comments or replies, and extreme options.

### Bug 1: checkers that exit after a verdict use one job of eight, if each goal has its own assumption
This is checker.sh:

    while read -r n request statement; do
      [ "$spent" ] && exit
      [ "$statement" = library ] && sleep 0.5
      if [ "$request" = try ]; then echo "$n proved"; spent=1; else echo "$n ok"; fi
    done

Run:

    { echo 'assume library'; for i in $(seq 400); do echo " assume h$i"; echo "  goal g$i: x"; done; } > own.goals
    warmstack -j 8 -g own.goals sh checker.sh

**Right:** about 25 s. Every goal costs a new checker and a load of `library` whichever job takes it, so sharing costs no extra reloading. SPEC.md has reloading weighed against idle time, and README.md lets a checker exit after a verdict. With `--reload-weight 0` it takes 25 s, for the same 800 loads and 400 starts. It also takes 25 s with the `assume h` lines removed.

**Seen:** 198 s, against 201 s with `-j 1`. All 400 are proved. These are as slow:
- A checker that exits straight after its verdict: 198 s.
- One that exits after every tenth verdict, with 2,000 such goals: 97 s, against 13 s without their own assumptions.
- One that answers a single goal and takes 0.5 s to start, with 200 such goals and no `library`: 97 s, against 13 s.
- One that stays, but prints a stray line with each verdict (`printf "$n proved\nstats\n"`): 198 s, even with the `assume h` lines removed.

### Bug 2: a checker that's slow to exit after its verdict costs the next goal
This checker.sh answers one goal, closes its input and output, and takes 2 s to clean up:

    read -r n request; echo "$n ok"
    read -r n request; echo "$n proved"
    exec <&- >&-
    sleep 2

Run:

    printf 'goal a: x\ngoal b: y\ngoal c: z\n' > three.goals
    warmstack -j 1 --retries 5 --timeout 1s -g three.goals sh checker.sh

**Right:** three proofs and exit code 0. NOTES.md's rule 8 says that, with retries allowed, a checker that exits only after it has given a verdict costs no goal.

**Seen:** `unknown b: the checker timed out`, and exit code 1, though no checker ever read `b`. With six goals, every second one is lost. It takes an exit that's slower than `--timeout`: with `3s`, all are proved.

### Bug 3: touching the file of verdicts early in a run loses all of that run's verdicts
This is checker.sh:

    while read -r n request statement; do
      sleep 1
      if [ "$request" = try ]; then echo "$n proved"; else echo "$n ok"; fi
    done

Run, with three.goals from above:

    echo 'goal old: w' | warmstack --keep kept sh checker.sh
    warmstack -j 1 -g three.goals --keep kept sh checker.sh & sleep 0.5; touch kept; wait $!

A script that begins with `touch kept` does this if it's started twice.

**Right:** the three verdicts are kept, as they are if the `touch` comes at 2.5 s. It's the same file, with the same bytes, and can still be written. NOTES.md counts removing or replacing it as a failure, and says that even after one, "later verdicts are still kept if they can be".

**Seen:** none is kept, and the next run tries all three again. Only once the run is over does it say `verdicts weren't kept: "kept": it has changed since it was read`, and exit with 3. The older entry survives.

### For the owner to decide
Each of these was seen, and is deliberate or arguably allowed, but could hurt a user.
1. **Should `--prune` run when there are no goals?** If a generator fails, as in `false | warmstack --keep kept --prune CHECKER`, the file is emptied and the exit code is 0.
2. **Should a last line with no ending be refused in the goals?** Under `assume p`, input that's cut off in `goal g: p and q`, just after the `p`, gives `proved g` and exit code 0.
3. **Should `--by-assumption` hide a kept refutation?** If the checker refuted `false` under `assume false`, a later run with the option prints `proved g: by the assumption on line 1` and exits with 0. The file shows that this checker doesn't suit the option, and nothing warns of that.
4. **Should a repeat wait for its assumptions to load?** This is NOTES.md's open question. If the large formula times out as an assumption too, its repeat is still unknown. The other way round, if a checker prints `ok` and an error and dies, the repeat is proved while the goal beside it is blocked by that same assumption.
5. **Should two projects be able to share verdicts by accident?** Two folders each had their own checker.sh, and ran `--keep ../kept sh checker.sh`. The second got the first's proof of a goal that its own checker refutes. README.md's warning names edits and upgrades, but not the working folder.
6. **Should a checker that has rejected an assumption still count as fresh?** With one license, and checkers that exit after a rejection or a third verdict, a last try went to one that had just rejected. A goal with no assumptions ended as `unknown g6: the checker exited with code 1`, though no checker had read it. This happened once in the 6,000 runs.
7. **Should a verdict stand if its checker contradicts it at once?** `2 proved` and `2 refuted` in one write, and then a crash, give a proof and exit code 0. The only sign is `1 lost`.
8. **Should the report outlast a signal if its reader is slow?** With 100,000 goals and a reader that waited 7 s after SIGTERM, the output stopped in mid-line after 26,492 goals, with a dump of tasks on standard error.
9. **Are the bad guesses that README.md lists acceptable?** One goal of 1.5 s, ahead of 3,000 instant ones, made all eight jobs load their assumption.
