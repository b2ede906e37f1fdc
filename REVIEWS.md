# Reviews

## 2027-01-07, at 8d77eaa

I read the code, and tried the built program with:
- About 35 member programs that hang, crash, flood, print odd bytes, leave helpers or can't start, and some that end just before or after their limit.
- Odd headings, numbers, names and options, including 11 wrong uses of `--only`.
- Signals, `nohup`, a lost terminal, a suspended runner and a log that nobody reads.
- Results that were cut at each byte, linked, moved during a run or too large to save, and eight `release`s at once.
- 25 random nights of `run --only`, `sign`, `release` and `notice`, against a model of my own, and 5,000 draws for fairness.
- A million shorts in one series (2 s), 4,000 members (5 s), and 40,000 assignments (42 s).

I found two bugs, and none in `--only`.

### Bug 1: a stall in the runner replaces a right answer with a draw

It takes an answer of more than 64 KiB that goes through a helper, such as `tee`. Make `programs/BIG` executable, with:

    #!/bin/bash
    exec > >(tee -a answers.log)
    answer=$(awk '$1 == "short" { print $2, 1 }')
    sleep 1
    echo "$answer"

Then suspend the run for three seconds:

    printf 'series,member,contracts\nX,BIG,6000\n' > a.csv
    { echo series,member,account,contracts; seq -f X,BIG,account%05g,2 6000; } > s.csv
    tmp/main run --assignments a.csv --shorts s.csv --programs programs --results results &
    sleep 0.5; kill -STOP $!; sleep 3; kill -CONT $!; wait $!

**Right answer:** BIG keeps its allocation of 1 for each account, as it does without the stall. It printed that and exited with 0, a second into its 30. NOTES.md's rule 4 says that a program that answers correctly keeps its answer, and README.md supports both stalls and `tee`. NOTES.md does give a helper only a second, but here it's the runner that keeps the helper waiting.

**What it did,** three times out of three: it logged `output rejected: line 4370 isn't an account and a whole number`, though that line is right, finalized X with a random allocation, and exited with 0. That can't be corrected, and the review blames the member.

A like program lost its answer with no signal at all, when 200 other members crashed and the log went to a pager that waited five seconds. It kept its answer without `tee`, and with 2,000 accounts.

### Bug 2: an invisible character in the heading `open` turns its check off

The heading may have a no-break space or a zero-width space after it, or a byte-order mark before it, as when the column is pasted on from a spreadsheet's export. With the example's ACME:

    printf 'series,member,contracts,open\302\240\nX,ACME,5,10\n' > a.csv
    printf 'series,member,account,contracts\nX,ACME,a,6\nx,ACME,b,4\n' > s.csv

**Right answer:** the file is refused, as it is for `Open` or for such a character in a name, or else X is held back with `it has 10 open but its customers are short 6`. Anyone who looks at the file sees a column `open`, and rule 8 says that the shorts then have to add up to it.

**What it did,** for each of the three characters: it finalized X without b's misspelled short, logged nothing and exited with 0. All 5 contracts went to a, and `release` released them.

### For the owner to decide

README.md or NOTES.md names each of these. I tried them, and each could hurt someone.

1. **A misspelled series keeps the night from ever being done.** If the assignments file has `S-A` for `S-a`, it's held back. Once that's corrected, `S-a` is finalized, but `S-A` stays held back, so `run` and `release` exit with 1 for good. A new folder would draw everything again. Should staff be able to withdraw a series that was never finalized?
2. **A member can still hold a series back,** for every member in it. A script that starts `#!/no/such`, or has a CR after `#!/bin/sh`, is held back with `no such file or folder`, though it's there. One of mode 755 with no `#!` is held back with `it isn't executable`. So is a later series, if a program takes away its own permission to run. NOTES.md's "even if a script's interpreter is missing" reads as if the first would get a draw.
3. **`sign` can sign off a draw that nobody has read.** I ran one series with `--only`, reviewed its draw, ran the rest and signed, and both draws were signed off. `--only` makes that order of events likelier.
4. **Lost rows are finalized.** An assignments file that lost one of a series' two members was finalized and released with exit code 0, even with `open`, and the whole file was then refused as another batch's. A file with only its heading exits with 0 too. Without `open`, a misspelled short is left out with no warning.
5. **An earlier copy of results.json reuses a release's number.** After I put one back, a second release 1 had the first's allocation again, and another member's too. Contracts that I moved between accounts in a program's allocation also passed `review`.
6. **A program can read every member's shorts,** since it isn't sandboxed. Mine printed the shorts file.
7. **An unnamed series that has never been run is held back** by `--only`, which is NOTES.md's open question. On 20,000 series that's 19,999 errors in the log, among which a real one is hard to see.

## 2027-01-07, again, at 31dc3c8

The code is the same as above, so those two bugs are still open. I read it, and tried what that review doesn't list:
- Programs that signal their own group or parent, use the terminal, leave their input unread, read it a byte at a time, or run a batch of their own. 1,050 hung with a right answer in hand, and all were timed out. Large answers survived beside 24 floods.
- Suspending the whole job while programs are starting, by four signals and for up to two minutes.
- A runner with few open files, blocked signals or no variables, and one whose file was replaced during a run.
- Names with shell characters, odd paths to the folders, input from pipes, closed streams, repeated options, and numbers up to 2^63 - 1.
- 100 `release`s that were killed at different moments, each beside a `review`.
- Every command on results with 200,000 series, 20,000 members in a series, 1.5 million shorts, or a million in one allocation. None took 2 s.

I found one bug. It's rare, and finalizes nothing wrongly.

### Bug 3: a run that's stopped and continued can hang for good

It takes SIGSTOP to the run's process group, as from `kill -STOP %1`, while programs are being started. One stop of 0.2 s did it in 1 run of 60. To see it every time, stop the run repeatedly, in bash:

    { echo series,member,contracts; seq -f S%g,ACME,1 3000; } > a.csv
    { echo series,member,account,contracts; seq -f S%g,ACME,a,2 3000; } > s.csv
    set -m
    tmp/main run --assignments a.csv --shorts s.csv --programs example/programs \
      --results results --timeout 2s &
    sh -c "for i in \$(seq 1000); do
      kill -STOP -$! || break; sleep 0.002; kill -CONT -$!; sleep 0.002; done"

**Right answer:** `3000 series finalized, 0 held back`, within seconds. README.md and NOTES.md allow for a runner that's suspended, and that's the answer with Ctrl-Z's signal, or with SIGSTOP to the runner alone.

**What it did,** five times out of five: it hung after it was continued. I watched the run that had a single stop for 100 s, at `--timeout 2s`. It logged nothing, and kept the folder locked. SIGTERM neither ended it nor made it save, though README.md says that it does both. A Ctrl-C after that ended it with nothing saved, so every answer so far was lost. It also left a stopped process behind.

### More for the owner to decide

I tried each of these, and each could hurt someone.

8. **One misspelled row can block the rest of the night, even with `open`.** Two members were assigned in `XYZ 45P`, and one's row said `XYZ 45p`. `XYZ 45P` was finalized with just the other member, and `XYZ 45p` was held back. I fixed the cause and ran again, as README.md says, and the corrected file was refused as another batch's. So was `--only` for an unrelated series. This is worse than 1 above, since that member's contracts can't be allocated under the right name in that folder. Should a series wait if another's assignment has no shorts at all, or should a member be able to join a finalized series?
9. **The clearing house's own fault can cost every member its answer.** With a short PATH, as under cron, right programs that start `#!/usr/bin/env` and name an interpreter outside it all crashed with 127. Each got a draw, the run exited with 0, and a retry with the right PATH changed nothing. A shutdown that reached the programs a second before the runner did the same. NOTES.md has both rules. Should a run finalize when every program has failed?
10. **`release` can say that the night is done when a member is missing.** After I removed one of a series' two members from results.json, `review` and `release` both exited with 0. README.md says that only another `run` notices.

### Noticed, and not counted as bugs

- After Ctrl-Z for about half a minute or more, 17 busy runs of 100 held a series back, with `its program can't be started: it's busy`. Nothing was wrong with the program, and a retry finalized it.
- `--only` can be repeated, but a repeated `--member` silently means the last one. `sign --member G --member H` signed off only H's draw, said so, and exited with 0.
