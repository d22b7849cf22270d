# Notes

## Open questions
None.

## Rules that must always hold
1. A goal is tried only under exactly its own assumptions, in order, with none left over from another.
2. A rejected assumption blocks just the goals beneath it.
3. A crash, a timeout, a kill, a damaged file of verdicts or the answer to some other question never becomes a proof or a refutation, in this run or a later one. So a verdict is reused only if that checker really gave it, for exactly that statement under exactly those assumptions, in order.
4. Every goal is reported exactly once, and the run ends, however the checkers behave.
5. On its way to a goal, a checker never undoes the beginning that they share, and never loads an assumption that the goal lacks.
6. No checker, and nothing that a checker started, is left running afterward.
7. The checker is asked exactly the statement that was written, and the verdict carries the goal's whole name.
8. With retries allowed, a checker that exits only after it has given a verdict costs no goal, whatever the number of jobs. Its replies have to arrive in time, and within a second of its exit. If it's still running when a time limit ends, it has to have closed both its input and its output.
9. With a checker that always answers a request the same way under the same assumptions, every goal's line is the same with `--keep` as without, however the goals were edited between runs. But a quoted stray reply or a cut note may depend on its request's number.
10. A goal is proved by assumption only with `--by-assumption`, and only by one of its own assumptions that has exactly its text. Without the option, such a goal is treated like any other.

## Other rules
These are the rules that neither SPEC.md nor README.md gives.

### The file of goals
- Lines end with LF or CR LF. Any other line break inside a statement or a comment is refused.
- Two assumptions are the same if their text is, apart from the space around it, and they follow the same assumptions. A blocked goal's message names the line where that assumption first appears.

### Replies and time limits
- A whole reply that's read before its checker is killed counts, even if the checker then crashes. A line with no ending doesn't count.
- Only the first 1 MiB of a checker's line is kept. A longer one still counts once it ends, and its note ends in `...`. A rejection's note or a stray line is cut to 2,000 bytes, since it may be repeated for many goals.
- A time limit starts once the request is written, and a reply that's waiting when it ends counts. So suspending a run times out no checker that answers meanwhile, unless its request or reply is too large for a pipe.
- A checker that has closed its pipes keeps its job until it exits or its time limit ends. If that costs a goal, as with `--retries 0`, the note says that it `closed its input and output`.
- Checkers are started only as they're needed. At the end, or to make room, they have one second to exit after their input closes.

### Rejections and lost checkers
- A rejection isn't retried. It leaves alone any goal that a checker which accepted the assumption has tried or is trying. If one of those has to be retried, the assumption is loaded again for it.
- A checker that exits or prints a stray line together with its `ok` has failed that start or assumption. If that comes later, or after a verdict, it may count against the next request.
- With `--by-assumption`, a goal that repeats an assumption is proved at the `ok` for the last of its assumptions, even if that checker then crashes or another rejects one of them.
- A start or an assumption that crashes or times out more than `--retries` times in a row is left to the checkers that already have it or are on their way. If none has it or is loading it, the goals waiting beneath it are unknown. But it gets one more try in two cases:
  - Another checker had it when the last try began, so there may have been no room for both. That try comes when they're all gone.
  - Its retries ran out in a crash of a checker that isn't fresh, and `--retries` isn't 0.
- If no fresh checker can get to a last try, because a start or an assumption on the way keeps failing, that try waits until all other work is done. If no checker has loaded the failing step since the crash, one that still holds it gets the try. Otherwise the idle checkers may have taken all the room, so they're closed, and a fresh one sets out alone.

### Routing
- A reload has to be worth either the longest that one goal might otherwise wait, or what it takes off the time to finish a whole branch. The first can spend more on reloading than it takes off the run.
- Until one of each has been timed, a goal and a start are expected to take 100 ms, and an assumption 1 s.
- A goal that's being tried is overdue once it has taken longer than the mean of all those timed beneath its assumptions.
- A chain follows the longest way down to a waiting goal, and everything else that hangs from it is a side branch. Its steps and its side branches are timed apart, each by the nearer half of the chain so far.

### The file of verdicts
- A damaged entry is passed over without a message, and stays until `--prune`. A file that's cut off inside its first line starts afresh, and one whose first line is damaged, even by a power cut, isn't recognizable.
- A proof that a later refutation overrules is struck out of the file, so that losing the refutation can't bring it back.
- A run waits a quarter of a second for a file that's in use, since a run that was just killed may still hold it. Anything but a regular file, or a link to one, is refused.
- A full disk is found before any checker starts only if the file is missing or empty, and then leaves it empty. Otherwise it's found at the first new verdict.
- After a write fails, later verdicts are still kept if they can be. Removing or replacing the file during a run counts as a failed write, and so does a prune that fails. That exit code, 3, outranks the 2 for a checker that won't start.
- `--prune` replaces the file, so it has to be able to write in the file's folder.
