# Notes

## Rules that must always hold
1. A series is finalized only when each member's allocations are non-negative, name only that member's accounts and sum exactly to the contracts it was assigned.
2. No customer is allocated more than their open short position, whether by a draw or by the member's own program.
3. A random allocation always sums to the assignment, and the same seed gives the same result, in every later version of this program too.
4. A program that times out, crashes or fails the checks gets a random allocation, with its seed recorded. A program that answers correctly keeps its answer, however the runner is stalled.
5. Every series in a batch ends up finalized or held back. None is dropped.
6. A finalized series never changes, except that its allocations are signed off and released. Neither of those is ever undone or replaced.
7. Input that stops in the middle of a line never finalizes anything.
8. Where `open` is given, a run finalizes a series only if every member's shorts add up to exactly that number.
9. No allocation is in two releases, none that's ready is left out, and a release's notices never change.
10. No draw is released without sign-off, and one that doesn't match its seed is never signed off or released.
11. A member's notice has only its own accounts, and in each series adds up to exactly what it was assigned.
12. With `--only`, no program is started for a series that wasn't named, and a named series comes out just as it would in a full run, apart from its fresh seeds.
13. A batch that assigns contracts in a series that the shorts file lacks never finalizes anything.
14. In the assignments file, a heading that's `open`, or differs from it only in case, spaces or invisible characters, is either checked or refused, never ignored.
15. With `--only`, a series that isn't named and has never been run is held back, and logged once, with the reason that it wasn't named. The run exits with 1, and so does `release` until the rest have been run.

## Other rules
- A member's accounts, and its eligible shorts, are its rows for that series in the shorts file. A program that names any other account is rejected, even if it gives that account 0.
- If a member's shorts don't add up to its `open`, that's the only reason given for that member in that series, whatever it's assigned and however its program ended.
- A bad `open` cell stops the run even if its series is already finalized. So does a heading such as `Open` in the assignments file, even beside `open` or with no rows below it. The message shows each space or invisible character in it by its number, as in `open<U+00A0>`.
- An assignment above the member's shorts holds the whole series back. So does a program that can't be started, since the fault may be the clearing house's.
- A program whose `#!` line is absent, or names an interpreter that can't be run, can't be started, so it holds its series back. The reason says that the file is there, and points to that line. A binary that's damaged or is for another machine gets the same reason.
- Once a program has started, exit codes 126 and 127 are crashes like any other. That includes `#!/usr/bin/env` with a command that `env` can't find.
- A short that matches no assignment is ignored, since most series have no exercises.
- The results needn't be safe from the people who run the batch.
- A run carries on if its log can't be written, and may exit with 0. Each seed and its cause are still in the results.
- A program's output may have blank lines and extra spaces. It's rejected if it names an account twice, or is longer than 64 KiB plus 256 bytes and the name for each account.
- A program that prints a right answer and then hangs or exits with an error has still failed.
- Time in which the runner is stalled, as when it's suspended or nobody is reading its log, doesn't count against a program's limit or its helpers' second. Up to 20 ms of a suspension may go unnoticed, so a program gets 20 ms back each time that the runner finds 32 KiB or more of its output waiting.
- A start that's refused as busy, or takes over 30 seconds as it can in a stall, is tried three times in all before its series is held back.
- A program gets no arguments, and none of the runner's variables but PATH. Any process that it starts is killed a second after it ends, plus up to 100 ms, or at its time limit if that's sooner. What such a process prints until then is part of the answer.
- Copies of one member's program may run at the same time, for different series.
- A shutdown may signal the programs before the runner, so a run waits half a second before it believes how a program ended. A program that's killed longer before the runner than that has crashed.
- Every program of a series is run even if the series is then held back, and is run again when the series is retried. Its first answer isn't kept.
- The last 500 bytes of a program's standard error are logged if it times out, crashes or writes too much.
- Each random allocation has a fresh seed of its own, which the operator can't choose. The order of the shorts doesn't affect the draw, which takes the accounts in the order of their names' bytes.
- An account's or a member's name is one word, and a member's has no slash. No name has an invisible character, such as a byte-order mark, or any space but the ordinary one. Spaces around a cell are dropped, and case matters. An account belongs to its member, so two members may use the same name.
- A series that the shorts file lacks stops the run even if it's already finalized, and is reported before any unknown name in `--only`. If all of its assignments are 0, it's run as usual.
- A repeated assignment or short stops the run before any program starts.
- A run is refused if the results folder has a finalized series that the input lacks, or gives other assignments or shorts.
- Saved results are refused as damaged if an allocation breaks rule 1 or 2, if a finalized series has no members or has one twice, if a program's allocation is signed off, if a draw is released without sign-off, or if the releases' numbers have a gap.
- A series that was held back stays listed as held back if it's later left out of the input.
- A series that `--only` doesn't name keeps its reasons even if the input has since been corrected, or is now wrong in another way.
- `--only` refuses a name that's in the results or the shorts file, but not in the assignments file. It gives every such name, once.
- Series are run, and first listed in the results, in the order of the assignments file, whichever `--only` names and in whatever order.
- A run saves in the folder that it locked, even if that's been moved or its link now leads elsewhere, and saves nothing if it's been removed. The folder may be a link, but results.json may not.
- Results are saved once, at the end of a run. A run that's killed outright saves nothing, so a seed in its log may never have been used.
- Spaces around the name in `sign --by` are dropped, as they are around a series' name.
- If none of a member's unsigned draws matches its seed, `sign` prints `0 signed off` and exits with 1.
- `release` logs every unreleased draw that doesn't match its seed, and counts it as waiting, whether or not it's signed off.
- `sign` and `release` don't write the results if they have nothing to add.
- `notice` refuses the results as damaged if a draw that it would print no longer matches its seed, since that isn't what was released.
- A notice is just the header if its allocations are all of 0 contracts.
