#!/bin/sh
# Runs the built program, $PROGRAM, with real member programs that misbehave in various ways.
# Stalls of the runner itself are tested in stalls.py.
set -eu

expect_exit() {
  expected_code=$1
  shift
  code=0
  "$@" > stdout 2> stderr || code=$?
  if [ "$code" != "$expected_code" ]; then
    echo "$*: expected exit code $expected_code, but got $code: $(cat stderr)"
    exit 1
  fi
}

expect_text() {
  grep -qF -- "$2" "$1" || { echo "expected '$2' in $1, but got: $(cat "$1")"; exit 1; }
}

# member NAME SCRIPT adds a member, with a series of its own in which it's assigned 7.
member() {
  printf '#!/bin/sh\n%s\n' "$2" > "programs/$1"
  chmod +x "programs/$1"
  echo "S-$1,$1,7" >> assignments.csv
  printf '%s\n' "S-$1,$1,ann,6" "S-$1,$1,bob,4" >> shorts.csv
}

run='run --assignments assignments.csv --shorts shorts.csv --programs programs --results results'

# run_batch [OPTION...] runs the batch. The options replace a short time limit and 16 jobs.
run_batch() {
  if [ $# = 0 ]; then set -- --timeout 3s --jobs 16; fi
  "$PROGRAM" $run "$@"
}

# start_batch [OPTION...] starts a run in the background, and leaves its process id in $!.
start_batch() {
  "$PROGRAM" $run "$@" > stdout 2> stderr &
}

# wait_until COMMAND... waits for the command to succeed, for up to 30 seconds.
wait_until() {
  for _ in $(seq 300); do
    if "$@"; then break; fi
    sleep 0.1
  done
}

# terminate_after PID COMMAND... sends SIGTERM once the command succeeds, and expects PID to end by it.
terminate_after() {
  runner=$1
  shift
  wait_until "$@"
  kill -TERM "$runner"
  code=0
  wait "$runner" || code=$?
  test "$code" = 143
}

# new_batch FOLDER moves to a new folder, which has a batch with no members.
new_batch() {
  mkdir -p "$1/programs"
  cd "$1"
  echo series,member,contracts > assignments.csv
  echo series,member,account,contracts > shorts.csv
}

new_batch mixed

export HOUSE_SECRET=hidden
answer='echo ann 3; echo bob 4'
member good "cat > request; env > variables; $answer"
member linked "$answer"
member parent "(sleep 2; touch outlived) & $answer"
member slow "trap '' TERM; sleep 600"
member noisy 'yes >&2'
member flood 'yes'
member exits "$answer; echo oops >&2; exit 9"
member killed 'kill -KILL $$'
member stranger 'echo eve 7'
member locked "$answer"
mv programs/linked elsewhere
ln -s ../elsewhere programs/linked
chmod -x programs/locked

expect_exit 1 run_batch
expect_text stdout '9 series finalized, 1 held back'
printf 'series S-good\nmember good\nassigned 7\nshort ann 6\nshort bob 4\n' | diff - request
if grep -q HOUSE_SECRET variables; then echo "a program got the runner's variables"; exit 1; fi
test ! -e outlived

expect_text stderr 'member="slow" cause="timed out after 3s"'
expect_text stderr 'member="noisy" cause="timed out after 3s"'
expect_text stderr "member=\"flood\" cause=\"output rejected: it's too long\""
expect_text stderr 'member="exits" cause="crashed with exit code 9" stderr="oops"'
expect_text stderr 'member="killed" cause="crashed with signal 9"'
expect_text stderr "member=\"stranger\" cause=\"eve isn't one of the member's accounts"
expect_text stderr "series held back series=\"S-locked\" reason=\"locked: its program can't be started"
test "$(grep -c 'random fallback .* seed=[0-9]' stderr)" = 6

expect_exit 1 "$PROGRAM" review --results results
test "$(grep -c 'allocated at RANDOM' stdout)" = 6
test "$(grep -c 'allocated by its program' stdout)" = 3
test "$(tail -n 1 stdout)" = '9 series finalized, 1 held back'

# A full disk under standard output has the exit code that README.md gives.
expect_exit 3 eval 'run_batch > /dev/full'

# SIGTERM holds back what's unfinished, and leaves no program running.
member stuck 'echo $$ > stuck.pid; exec sleep 600'
start_batch --timeout 60s
terminate_after $! test -s stuck.pid
expect_text stdout '9 series finalized, 2 held back'
expect_text results/results.json 'stuck: the run was interrupted'
if kill -0 "$(cat stuck.pid)" 2> /dev/null; then echo "a program is still running"; exit 1; fi

# A member can't hold a series back with the codes that a shell gives for a missing command.
new_batch ../codes
member denied 'exit 126'
member missing 'exec env no-such-interpreter'
expect_exit 0 run_batch
expect_text stderr 'member="denied" cause="crashed with exit code 126"'
expect_text stderr 'member="missing" cause="crashed with exit code 127"'

# A run carries on if its log can't be written, and the seeds are still in the results.
rm -r results
expect_exit 0 eval 'run_batch 2> /dev/full'
expect_exit 0 "$PROGRAM" review --results results
test "$(grep -c 'allocated at RANDOM with seed [0-9]' stdout)" = 2

# A script whose first line is wrong holds its series back, but isn't said to be missing.
new_batch ../first_lines
for name in unknown crlf bare locked absent; do member $name "$answer"; done
printf '#!/no/such\n' > programs/unknown
printf '#!/bin/sh\r\necho ann 3\r\n' > programs/crlf
echo "$answer" > programs/bare
chmod -x programs/locked
rm programs/absent
expect_exit 1 run_batch
expect_text stdout '0 series finalized, 5 held back'
bad_first_line="its program can't be started: the file is there, so check its #! line"
for name in unknown crlf bare; do expect_text stderr "reason=\"$name: $bad_first_line"; done
expect_text stderr "reason=\"locked: its program can't be started: access is denied\""
expect_text stderr "reason=\"absent: its program can't be started: no such file or folder\""

# Whatever is wrong with the first line, the reason blames the file only if the file is at fault.
new_batch ../reasons
ln -s loop loop
n=0
for line in '' '#!' '#! ' '#/bin/sh' ' #!/bin/sh' '\357\273\277#!/bin/sh' '\177ELF' '#!sh' \
  '#!/no/such -x' '#!/bin/sh\r' '#!/bin/sh/' '#!/bin' '#!shorts.csv' '#!loop' '#!/%0300d'; do
  n=$((n + 1))
  for state in runnable linked locked dangling; do member "$state$n" ''; done
  for state in runnable locked; do printf "$line\n" > "programs/$state$n"; done
  chmod -x "programs/locked$n"
  ln -sf "runnable$n" "programs/linked$n"
  ln -sf nothing "programs/dangling$n"
done
member folder ''
rm programs/folder
mkdir programs/folder
expect_exit 1 run_batch
expect_text stdout "0 series finalized, $((4 * n + 1)) held back"
for n in $(seq $n); do
  for state in runnable linked; do expect_text stderr "reason=\"$state$n: $bad_first_line"; done
  expect_text stderr "reason=\"locked$n: its program can't be started: access is denied\""
  expect_text stderr "reason=\"dangling$n: its program can't be started: no such file or folder\""
done
expect_text stderr "reason=\"folder: its program can't be started: access is denied\""

# A shutdown signals every process, and may reach a program just before the runner.
new_batch ../shutdown
member victim 'echo $$ > victim.pid; exec sleep 600'
start_batch
wait_until test -s victim.pid
kill -TERM "$(cat victim.pid)"
sleep 0.05
kill -TERM $! 2> /dev/null || true
wait $! || true
expect_text stdout '0 series finalized, 1 held back'

# A program's clock runs from its start, so it has to be fed while the others are still starting.
new_batch ../many
for n in $(seq 100); do member "early$n" "read -r line; : > fed; $answer"; done
member middle "test -e fed && { $answer; }"
for n in $(seq 100); do member "late$n" "$answer"; done
expect_exit 0 run_batch --jobs 201
diff /dev/null stderr

# SIGTERM during a long draw lets it finish. The first series' seed is logged just before it begins.
new_batch ../long
member crashes 'exit 1'
echo long,crashes,400000000 >> assignments.csv
printf '%s\n' long,crashes,ann,400000000 long,crashes,bob,400000000 >> shorts.csv
start_batch
terminate_after $! grep -qs 'random fallback' stderr
expect_text stdout '2 series finalized, 0 held back'
expect_text results/results.json '"long":{"status":"finalized"'

# A program's output may still be on its way through a helper, such as tee, when the program exits.
new_batch ../helpers
member relayed "mkfifo relay; (sleep 0.05; cat) < relay & exec > relay; $answer"
member logged "exec bash -c 'exec > >(tee /dev/null); $answer'"
member split 'echo ann 3; (sleep 0.05; echo bob 4) &'
member detached "setsid sh -c 'sleep 0.05; $answer' &"

# A helper that never ends doesn't cost a right answer, even one that comes near the limit.
member daemon "sleep 600 & $answer"
member tardy "sleep 600 & sleep 2.2; $answer"

# Nor does a helper make up for a program's failure.
member exits "sleep 600 & sleep 2.2; $answer; exit 9"
member killed "sleep 600 & $answer; kill -KILL \$\$"
member hangs "trap 'exit 0' TERM; $answer; sleep 600 & wait"
member spoiled "$answer; (sleep 0.05; echo eve 1) &"

expect_exit 0 run_batch
expect_text stderr 'member="exits" cause="crashed with exit code 9"'
expect_text stderr 'member="killed" cause="crashed with signal 9"'
expect_text stderr 'member="hangs" cause="timed out after 3s"'
expect_text stderr "member=\"spoiled\" cause=\"eve isn't one of the member's accounts"
test "$(grep -c 'random fallback' stderr)" = 4

# A series that's been fixed is retried without the programs of 40 others, which would all hang.
new_batch ../only
member fixed "$answer"
for n in $(seq 40); do member "blocked$n" ': > started; exec sleep 600'; done
chmod -x programs/*
expect_exit 1 run_batch
chmod +x programs/*
expect_exit 1 run_batch --only S-fixed
expect_text stdout '1 series finalized, 40 held back'
diff /dev/null stderr
test ! -e started
