// A run from start to finish, and its retries.
import exec { Script }
import tasks
import server/scenarios { CommandResult, run_command, start_command, write_file }
import ./scenes { assignments, install, run_batch, run_review, saved, shorts, with_batch }

with scenarios

test "right answers are finalized and saved" {
  with_batch(() => {
    expect run_command(run_batch) == CommandResult { stdout: "2 series finalized, 0 held back\n" }
    for allocation in [`{"ann":3,"bob":4}`, `{"cy":3}`, `{"dee":2}`] {
      expect saved().contains("\"allocation\":{allocation}")
    }
  })
}

test "a timeout is logged, and the seed in the log is the one that's saved" {
  with_batch(() => {
    install("M1", "ann 3\nbob 4\n", time: 10s)
    run = run_command("{run_batch} --timeout 5s")
    expect run.exit_code == 0 and run.stdout == "2 series finalized, 0 held back\n"
    (_, some(rest)) = saved().cut_text(`"seed":`) else panic("no seed was saved")
    about = `series="A" member="M1"`
    expect run.stderr.lines() == [
      "warn: program failed {about} cause=\"timed out after 5s\" stderr=\"\"",
      "warn: random fallback {about} seed={rest.cut('}').0} cause=\"timed out after 5s\"",
    ]
  })
}

test "a program has 30 seconds, unless the operator sets a limit" {
  with_batch(() => {
    install("M1", "ann 3\nbob 4\n", time: 29s)
    install("M2", "cy 3\n", time: 31s)
    failures = run_command(run_batch).stderr.lines().filter(line => line.contains("program failed"))
    expect failures
      == [`warn: program failed series="A" member="M2" cause="timed out after 30s" stderr=""`]
  })
}

type Seconds = Int where 0 <= it <= 60

// M1 has more input than a pipe holds, so it depends on the runner. M2 never ends.
test "a program is only timed out for its own slowness, however the runner is held up" (
  stall_at: Seconds,
  stall: Seconds,
) {
  with_batch(() => {
    others = List.filled_by(100, n => "A,M1,{"x".repeat(2000)}{n},1\n")
    write_file("s.csv", shorts + others.join(""))
    steps: List<exec.ScriptStep> = [
      :sleep(20s),
      :read_to_end,
      :sleep(9s),
      :stdout("ann 3\nbob 4\n"),
    ]
    Exec.register("/bin/M1", Script { steps })
    install("M2", "cy 3\n", time: 1h)

    process = start_command(run_batch)
    _ = tasks.sleep(Duration.from_seconds(stall_at) / 2)
    process.signal(:stop)
    _ = tasks.sleep(Duration.from_seconds(stall))
    process.signal(:cont)

    expect process.wait_for_exit(32s - Duration.from_seconds(stall_at) / 2) == 0
    failures = process.stderr().lines().filter(line => line.contains("program failed"))
    expect failures
      == [`warn: program failed series="A" member="M2" cause="timed out after 30s" stderr=""`]
  })
}

test "four programs run at once, unless the operator sets a number" {
  with_batch(() => {
    write_file("a.csv", "{assignments}C,M3,0\nD,M3,0\nE,M3,0\n")
    (option, started) = each(("", 4), ("--jobs 1", 1), ("--jobs 5", 5))
    process = start_command("{run_batch} {option}")
    _ = tasks.sleep(500ms)
    expect Exec.calls.size == started
    expect process.wait_for_exit(10s) == 0
  })
}

test "a series that's held back doesn't hold up the others" {
  with_batch(() => {
    write_file("s.csv", shorts.replace("cy,3", "cy,2"))
    run = run_command(run_batch)
    expect run.exit_code == 1 and run.stdout == "1 series finalized, 1 held back\n"
    expect not saved().contains("ann") and saved().contains(`"allocation":{"dee":2}`)
  })
}

test "a second run retries what was held back, and doesn't draw a finalized series again" {
  with_batch(() => {
    install("M1", "nonsense")
    write_file("s.csv", shorts.replace("dee,5", "dee,1"))
    expect run_command(run_batch).exit_code == 1
    (series_a, _) = saved().cut_text(`"B":`)

    write_file("s.csv", shorts)
    expect run_command(run_batch) == CommandResult { stdout: "2 series finalized, 0 held back\n" }
    expect series_a.contains("seed") and saved().starts_with(series_a)
    expect Exec.calls[3..] == [["/bin/M3"]]
  })
}

test "a retry runs every program of the series again, and keeps only the new answers" {
  with_batch(() => {
    write_file("s.csv", shorts.replace("cy,3", "cy,2"))
    expect run_command(run_batch).exit_code == 1 and Exec.calls.size == 3

    write_file("s.csv", shorts)
    install("M1", "ann 6\nbob 1\n")
    expect run_command(run_batch).exit_code == 0
    expect Exec.calls[3..] == [["/bin/M1"], ["/bin/M2"]]
    expect saved().contains(`"allocation":{"ann":6,"bob":1}`)
  })
}

test "a series that was held back still needs attention if it's left out of the input" {
  with_batch(() => {
    write_file("s.csv", shorts.replace("dee,5", "dee,1"))
    expect run_command(run_batch).exit_code == 1
    before = saved()

    write_file("a.csv", assignments.replace("B,M3,2\n", ""))
    expect run_command(run_batch)
      == CommandResult { exit_code: 1, stdout: "1 series finalized, 1 held back\n" }
    expect saved() == before
  })
}

test "a run that can't print its summary says so, and that the results were saved" {
  with_batch(() => {
    process = start_command(run_batch, has_piped_output: true)
    process.close_output()
    expect process.wait_for_exit(10s) == 3
    expect process.stderr()
      .starts_with("allocate: the results were saved, but the summary was lost: ")
    expect run_command(run_review).exit_code == 0
  })
}
