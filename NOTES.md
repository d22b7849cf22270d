# Notes

## Open questions
- SPEC.md names no checker, protocol or file format. Both formats here are this project's own, so an existing checker needs a small adapter. Should one checker's language be spoken directly?
- SPEC.md has three verdicts, and also says that a goal can be blocked. A blocked goal is reported as unknown, with the assumption that blocked it.

## Rules that must always hold
1. A goal is tried only under exactly its own assumptions, in order, with none left over from another.
2. A rejected assumption blocks just the goals beneath it.
3. A crash or a timeout is never reported as a proof or a refutation, and nor is the answer to some other question.
4. Every goal is reported exactly once, and the run ends, however the checkers behave.
5. A checker never undoes an assumption that the goal it's heading for needs, and never loads one that it doesn't.
6. No checker, and nothing that a checker started, is left running afterward.
