// The results folder when it's damaged, in use, moved or on a failing disk.
import file_details
import io
import tasks
import server/scenarios { read_file, run_command, start_command, write_file }
import ./scenes { first_version, install, run_batch, run_review, saved, shorts, with_batch }

with scenarios

test "damaged results aren't overwritten" {
  with_batch(() => {
    write_file("out/results.json", "oops")
    run = run_command(run_batch)
    expect run.exit_code == 2 and run.stderr.contains("are damaged") and saved() == "oops"
  })
}

// If the field were skipped, the review would show a draw as the program's own allocation.
test "a field that no run writes is damage" {
  with_batch(() => {
    write_file("out/results.json", first_version.replace(`"fallback"`, `"fall_back"`))
    review = run_command(run_review)
    expect review.exit_code == 2 and review.stderr.contains("are damaged")
  })
}

test "a finalized series with no shares, or with a member's twice, is damage" {
  with_batch(() => {
    expect run_command(run_batch).exit_code == 0
    (start, some(rest)) = saved().cut_last('[') else panic("B has a list of shares")
    (share, some(end)) = rest.cut(']') else panic("the list ends")
    damaged = "{start}[{each("", "{share},{share}")}]{end}"
    write_file("out/results.json", damaged)

    run = run_command(each(run_review, run_batch))
    expect run.exit_code == 2 and run.stdout == "" and saved() == damaged
    expect run.stderr.contains("are damaged") and run.stderr.contains(`breaks a rule on "shares"`)
  })
}

test "a run that can't save doesn't say that anything is finalized" {
  with_batch(() => {
    process = start_command(run_batch)
    _ = tasks.sleep(500ms)
    scenarios.set_disk_fault(:full)
    expect process.wait_for_exit(10s) == 3 and process.stdout() == ""
    expect process.stderr().starts_with("allocate: the results may not have been saved: ")
    expect read_file("out/results.json") is none
  })
}

test "of two runs at once, only one runs the programs" {
  with_batch(() => {
    (first, second) = tasks.all(() => run_command(run_batch), () => run_command(run_batch))
    expect [first.exit_code, second.exit_code].sorted() == [0, 2]
    expect first.stderr + second.stderr == "allocate: another run is using out\n"
    expect Exec.calls.size == 3
  })
}

test "a run whose folder was removed doesn't replace what a later run finalized there" {
  with_batch(() => {
    install("M1", "ann 3\nbob 4\n", time: 20s)
    first = start_command(run_batch)
    _ = tasks.sleep(5s)
    scenarios.main_host().run_function(() => io.remove_tree("out"))

    install("M1", "ann 6\nbob 1\n")
    expect run_command(run_batch).exit_code == 0
    finalized = saved()
    exit_code = first.wait_for_exit(1m)
    expect saved() == finalized
    expect exit_code == 3 and first.stdout() == ""
  })
}

// What becomes of `out`, which starts as a link to the folder `monday`.
type Upset = unlinked | relinked | emptied | removed | moved | file_linked
type Delay = Int where 0 <= it < 25

fn upset_folder(upset: Upset) {
  match upset {
    :unlinked => io.remove("out")
    :relinked => {
      io.make_folders("tuesday")
      io.remove("out")
      file_details.make_symlink("tuesday", "out")
    }
    :emptied => io.remove("monday/results.json")
    :removed => {
      io.remove_tree("monday")
      io.make_folders("monday")
    }
    :moved => {
      io.rename("monday", "archive")
      io.make_folders("monday")
    }
    :file_linked => {
      io.remove("out")
      io.make_folders("out")
      file_details.make_symlink("../monday/results.json", "out/results.json")
    }
  }
}

test "what a run reports as finalized stays, whatever became of an earlier run's folder" (
  upset: Upset,
  delay: Delay,
) {
  with_batch(() => {
    scenarios.main_host().run_function(() => {
      io.make_folders("monday")
      file_details.make_symlink("monday", "out")
    })

    install("M1", "ann 3\nbob 4\n", time: 20s)
    first = start_command(run_batch)
    _ = tasks.sleep(Duration.from_seconds(delay) + 250ms)
    scenarios.main_host().run_function(() => upset_folder(upset))

    install("M1", "ann 6\nbob 1\n")
    second = run_command(run_batch)
    report = run_command(run_review)
    expect first.wait_for_exit(1m) is not none
    if second.exit_code == 0 {
      expect report.exit_code == 0 and run_command(run_review) == report
    } else {
      // It may be refused only if its results could be the first run's.
      expect second.exit_code == 2 and upset is :emptied | :file_linked
    }
  })
}

// A simulation also makes programs crash, so a series may be finalized in more than one way. That
// rules out `check_all_or_nothing`, which expects the same results every time.
test "whatever fails, what's finalized stays so, and the next run finishes the rest" {
  with_batch(() => {
    write_file("s.csv", shorts.replace("dee,5", "dee,1"))
    expect run_command(run_batch).exit_code == 1
    write_file("s.csv", shorts)
    before = saved()

    run = simulate(() => run_command(run_batch))
    after = saved()
    is_finished = run_command(run_review).exit_code == 0
    was_interrupted = run.exit_code > 128
      and after == before.replace(
        "it's assigned 2 but its customers are short 1",
        "the run was interrupted",
      )
    expect is_finished or after == before or was_interrupted or after.contains("can't be started")
    if run.exit_code == 0 { expect is_finished }

    expect run_command(run_batch).exit_code == 0
    expect saved().starts_with(before.cut_text(`"B":`).0)
    expect saved().contains(`"allocation":{"dee":2}`)
    if is_finished { expect saved() == after }
  })
}
