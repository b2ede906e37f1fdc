// A run that's sent SIGINT, SIGTERM or SIGHUP.
import exec { Script }
import tasks
import unix
import server/scenarios { CommandResult, read_file, run_command, start_command, write_file }
import ./scenes { assignments, install, run_batch, run_review, saved, shorts, with_batch }

with scenarios

test "a signal holds back the unfinished series, and the next run finishes them" {
  with_batch(() => {
    install("M3", "dee 2\n", time: 20s)
    process = start_command(run_batch)
    _ = tasks.sleep(5s)
    (signal, exit_code) = each((unix.SignalKind.term, 143), (:int, 130), (:hup, 129))
    process.signal(signal)
    expect process.wait_for_exit(1s) == exit_code
    expect process.stdout() == "1 series finalized, 1 held back\n"
    expect saved().contains("M3: the run was interrupted") and not saved().contains("seed")
    expect run_command(run_batch) == CommandResult { stdout: "2 series finalized, 0 held back\n" }
  })
}

type Lead = Int where 0 <= it <= 400

// A program may handle the signal, and then exit with any code and any part of its answer.
test "a program that ends just before a signal isn't blamed, and one that ended earlier is" (
  lead_ms: Lead,
  code: u8,
  is_last: Bool,
) {
  set_time_limit(120s)
  with_batch(() => {
    write_file("a.csv", assignments.replace("A,M2", "C,M2"))
    write_file("s.csv", shorts.replace("A,M2", "C,M2"))
    install("M1", "ann 3\nbob 4\n", time: if is_last { 1s } else { 20s })
    Exec.register("/bin/M2", Script { steps: [:sleep(9s)], code })
    Exec.register("/bin/M3", Script { steps: [:sleep(10s), :stdout("dee")], code })

    process = start_command(run_batch)
    while Exec.calls.size < 3 { _ = tasks.sleep(1ms) }
    _ = tasks.sleep(10s + Duration.from_ms(lead_ms))
    process.signal(:term)
    _ = process.wait_for_exit(1s)
    report = run_command(run_review).stdout.lines()
    expect report.has("B: HELD BACK") and report.has("C: finalized")
  })
}

test "a signal while the input is being read ends the run, with nothing started or saved" {
  with_batch(() => {
    scenarios.set_disk_fault(:slow(2s))
    process = start_command(run_batch)
    _ = tasks.sleep(1s)
    process.signal(:term)
    expect process.wait_for_exit(1m) == 143 and process.stdout() == ""
    expect Exec.calls.is_empty() and read_file("out/results.json") is none
  })
}

test "a signal after the programs have ended doesn't stop the results from being saved" {
  with_batch(() => {
    install("M1", "nonsense", time: 1m)
    process = start_command("{run_batch} --timeout 2m")
    _ = tasks.sleep(30s)
    scenarios.set_disk_fault(:slow(2s))
    scenarios.wait_for(1m, () => process.stderr().contains("random fallback"))
    expect read_file("out/results.json") is none

    (signal, exit_code) = each((unix.SignalKind.term, 143), (:int, 130), (:hup, 129))
    process.signal(signal)
    expect process.wait_for_exit(1m) == exit_code
    expect process.stdout() == "2 series finalized, 0 held back\n"
    expect run_command(run_review).exit_code == 0
  })
}
