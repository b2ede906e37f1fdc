# Notes

## Rules that must always hold
1. A series is finalized only when each member's allocations are non-negative, name only that member's accounts and sum exactly to the contracts it was assigned.
2. No customer is allocated more than their short, whether by a draw or by the member's own program.
3. A draw always sums to the assignment, and the same seed gives the same result, in every later version of this program too.
4. A program that times out, crashes or fails the checks gets a draw, with its seed recorded. A program that answers correctly keeps its answer, however the runner is stalled.
5. Every series in a batch ends up finalized or held back. None is dropped. One that `--only` doesn't name, and that has never been run, is held back and logged once with that reason, so `run` and `release` exit with 1 until it has been run.
6. A finalized series never changes, except that its allocations are signed off and released. Neither of those is ever undone or replaced.
7. Input that stops in the middle of a line never finalizes anything.
8. Where `open` is given, a run finalizes a series only if every member's shorts add up to exactly that number.
9. No allocation is in two releases, none that's ready is left out, and a release's notices never change.
10. No draw is released without sign-off, and one that doesn't match its seed is never signed off or released.
11. A member's notice has only its own accounts, and in each series adds up to exactly what it was assigned.
12. With `--only`, no program is started for a series that wasn't named, and a named series comes out just as it would in a full run, apart from its fresh seeds.
13. A batch that assigns contracts in a series that the shorts file lacks never finalizes anything.
14. In the assignments file, a heading that's `open`, or differs from it only in case, spaces or invisible characters, is either checked or refused, never ignored.

## Other rules
These are the ones that neither SPEC.md nor README.md gives.

### The input
- No name has an invisible character, such as a byte-order mark, or any space but the ordinary one. An account's or a member's name is one word, and a member's has no slash. Spaces around a cell or the name in `sign --by` are dropped, and case matters.
- An account belongs to its member, so two members may use the same name. A short that matches no assignment is ignored, since most series have no exercises.
- A bad `open` cell, or a series that the shorts file lacks, stops the run even if that series is already finalized. A series that it lacks is reported before any unknown name in `--only`.
- A heading such as `Open` stops the run even beside `open`, or with no rows below it. The message shows each space or invisible character in it by its number, as in `open<U+00A0>`.
- `--only` gives every name that isn't in the assignments file, once, even one that's in the results or the shorts file.

### The members' programs
- Series are run, and first listed in the results, in the order of the assignments file, whichever `--only` names and in whatever order. Copies of one member's program may run at the same time, for different series.
- Every program of a series is run even if the series is then held back, and is run again when the series is retried. Its first answer isn't kept.
- A program gets no arguments, and none of the runner's variables but PATH.
- If a program's `#!` line is absent or names an interpreter that can't be run, the reason says that the file is there, and points to that line. A binary that's damaged or is for another machine gets the same reason.
- A start that's refused as busy, or takes over 30 seconds as it can in a stall, is tried three times in all before its series is held back.
- A program that has started and then hangs or exits with an error has failed, even if it printed a right answer. That includes exit codes 126 and 127.
- Output may have extra spaces. It's rejected if it names an account that isn't among the member's shorts in the series, even to give it 0, or is longer than 64 KiB plus 256 bytes and the name for each account.
- Helpers are killed once their second is up, plus up to 100 ms, or at the program's time limit if that's sooner.
- A program gets 20 ms back each time that the runner finds 32 KiB or more of its output waiting, since a stall of that length may go unnoticed.

### The log and the results
- If a member's shorts don't add up to its `open`, that's the only reason given for that member in that series, whatever it's assigned and however its program ended.
- The operator can't choose a seed. A draw takes the accounts in the order of their names' bytes.
- The last 500 bytes of a program's standard error are logged if it times out, crashes or writes too much.
- A run carries on if its log can't be written, and may exit with 0. Each seed and its cause are still in the results.
- Results are saved once, at the end of a run, so a seed in the log of a run that was killed may never have been used.
- A run saves in the folder that it locked, even if that's been moved or its link now leads elsewhere, and saves nothing if it's been removed. The folder may be a link, but results.json may not.

### Sign-offs, releases and notices
- If none of a member's unsigned draws matches its seed, `sign` prints `0 signed off`.
- `release` logs every unreleased draw that doesn't match its seed, and counts it as waiting, whether or not it's signed off.
- `sign` and `release` don't write the results if they have nothing to add.
- `notice` refuses the results as damaged if a draw that it would print no longer matches its seed, since that isn't what was released.
- A notice is just the header if its allocations are all of 0 contracts.
