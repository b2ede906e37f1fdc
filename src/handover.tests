// The sign and release commands.
import exec
import io
import tasks
import time
import server/scenarios { CommandResult, run_command, start_command, write_file }
import ./saved_night {
  cedar_cause, night, night_assignments, night_shorts, run_notice, run_release, sign_birch,
  sign_cedar, spoil_draw, with_night,
}
import ./scenes { edit_saved, refused, run_batch, run_review, saved }

with scenarios

// Runs the batch again with a new series, in which BIRCH's program crashes.
fn finalize_another_draw() {
  Exec.register("/bin/BIRCH", exec.Script { code: 1 })
  write_file("a.csv", "{night_assignments}NEW,BIRCH,1\n")
  write_file("s.csv", "{night_shorts}NEW,BIRCH,B-7,1\n")
  expect run_command(run_batch).stdout == "3 series finalized, 1 held back\n"
}

const spoiled_log = "error: draw doesn't match its seed "
  + "series=\"XYZ 50C\" member=\"BIRCH\" seed=244273340065226\n"

test "a sign-off records the name and the time, and changes nothing else" {
  with_night(() => {
    start = Clock.now()
    by = each("Night desk", " Night desk ")
    expect run_command("sign --results out --member BIRCH --by '{by}'")
      == CommandResult { stdout: "BIRCH: 1 signed off\n" }

    (before, some(rest)) =
      saved().cut_text(`,"sign_off":{"by":"Night desk","at":"`) else panic("no sign-off was saved")
    (at, some(after)) = rest.cut_text(`"}`) else panic("the sign-off ends")
    expect time.parse(at) is some(moment) and start <= moment <= Clock.now()
    expect (before + after).bytes == night
    expect run_command(run_review).stdout
      .contains("(timed out after 2s)\n    signed off by Night desk\n    account  short")
  })
}

test "a member with no unsigned draw can't be signed off" {
  with_night(() => {
    expect run_command(sign_birch).exit_code == 0
    before = saved()
    member = each("BIRCH", "ACME", "cedar", "NOBODY")
    expect run_command("sign --results out --member {member} --by Ann")
      == refused("{member} has no unsigned draw")
    expect saved() == before
  })
}

test "a sign-off needs a name that a series could have" {
  with_night(() => {
    by = each("", "--by ''", "--by ' '", "--by 'A\nB'", "--by 'A\u{200b}'", "--by 'A\u{a0}B'")
    expect run_command("sign --results out --member BIRCH {by}").exit_code == 2
    expect saved().bytes == night
  })
}

test "a name with an invisible character is refused as that" {
  with_night(() => {
    rule = "can't be blank, or have invisible or control characters, such as a byte-order mark"
    expect run_command("sign --results out --member BIRCH --by 'Night\u{200b}desk'")
      == refused("--by: {rule} (see --help)")
  })
}

test "a retry keeps a sign-off, and a draw that it finalizes needs its own" {
  with_night(() => {
    expect run_command(sign_birch).exit_code == 0
    finalize_another_draw()
    expect run_command(run_review).stdout.count("signed off by") == 1
    expect run_command("sign --results out --member BIRCH --by Ann").stdout
      == "BIRCH: 1 signed off\n"
    expect run_command(run_review).stdout.lines().filter(line => line.contains("signed off"))
      == ["    signed off by Night desk", "    signed off by Ann"]
  })
}

test "a draw that doesn't match its seed is logged and left unsigned, and the others are signed" {
  with_night(() => {
    finalize_another_draw()
    spoil_draw()
    for signed in [1, 0] {
      stdout = "BIRCH: {signed} signed off\n"
      expect run_command(sign_birch) == CommandResult { exit_code: 1, stdout, stderr: spoiled_log }
    }

    expect run_command(run_review).stdout.contains("a different allocation\n    account")
    expect run_command(sign_cedar) == CommandResult { stdout: "CEDAR: 1 signed off\n" }
  })
}

test "missing or damaged results are refused, and nothing is created" {
  with_night(() => {
    command = each(sign_birch, run_release, "{run_notice} 1")
    write_file("other/note", "")
    for folder in ["absent", "other"] {
      expect run_command(command.replace("--results out", "--results {folder}"))
        == refused("there are no results in {folder}")
    }

    edit_saved(`"A9":5}}`, `"A9":4}}`)
    before = saved()
    result = run_command(command)
    expect result.exit_code == 2 and result.stdout == "" and result.stderr.contains("are damaged")
    expect saved() == before
    scenarios.main_host().run_function(() => {
      expect not io.exists("absent") and io.list_names("other") == ["note"]
      expect io.list_names("out") == ["results.json"]
    })
  })
}

test "programs' allocations are released at once, and each draw after its sign-off" {
  with_night(() => {
    stdout = """
      release 1
        ACME: 2 series
        BIRCH: 1 series
        DELTA: 1 series
      draws waiting: 2, series held back: 1

      """
    expect run_command(run_release) == CommandResult { exit_code: 1, stdout }
    expect run_command(run_release) == CommandResult {
      exit_code: 1,
      stdout: "nothing to release\ndraws waiting: 2, series held back: 1\n",
    }

    expect run_command(sign_birch) == CommandResult { stdout: "BIRCH: 1 signed off\n" }
    before = saved()
    expect run_command(run_batch).stdout == "2 series finalized, 1 held back\n"
      and saved() == before
    expect run_command(run_release) == CommandResult {
      exit_code: 1,
      stdout: "release 2\n  BIRCH: 1 series\ndraws waiting: 1, series held back: 1\n",
    }

    report = """
      XYZ 50C: finalized
        BIRCH: 12 assigned, allocated at RANDOM with seed 244273340065226 (timed out after 2s)
          signed off by Night desk
          in release 2
          account  short  allocated
          B-7         20          7
          B-9         10          5
        ACME: 70 assigned, allocated by its program
          in release 1
          account  short  allocated
          A9          60         60
          A10         40         10
          A3           5          0

      ABC 1,200P: finalized
        DELTA: 0 assigned, allocated by its program
          in release 1
          account  short  allocated
          D1           4          0
        CEDAR: 30 assigned, allocated at RANDOM with seed 94401502312008 ({cedar_cause})
          account  short  allocated
          C-1         25         15
          C-2         25         15
        BIRCH: 3 assigned, allocated by its program
          in release 1
          account  short  allocated
          B-7          8          3
        ACME: 5 assigned, allocated by its program
          in release 1
          account  short  allocated
          A9           5          5

      XYZ 40P: HELD BACK
        ACME: it's assigned 3 but its customers are short 2

      2 series finalized, 1 held back

      """
    expect run_command(run_review) == CommandResult { exit_code: 1, stdout: report }
  })
}

test "release exits with 0 once no draw is waiting and no series is held back" {
  with_night(() => {
    expect run_command(sign_birch).exit_code == 0 and run_command(sign_cedar).exit_code == 0
    first = run_command(run_release)
    expect first.exit_code == 1 and first.stdout.ends_with("waiting: 0, series held back: 1\n")

    Exec.register("/bin/ACME", exec.Script { steps: [:stdout("A9 3\n")] })
    write_file("s.csv", night_shorts.replace("A9,2", "A9,3"))
    expect run_command(run_batch).exit_code == 0
    for start in ["release 2\n  ACME: 1 series", "nothing to release"] {
      expect run_command(run_release)
        == CommandResult { stdout: "{start}\ndraws waiting: 0, series held back: 0\n" }
    }
  })
}

test "a draw that doesn't match its seed is logged and left waiting, even if it's signed off" {
  with_night(() => {
    if each(true, false) { expect run_command(sign_birch).exit_code == 0 }
    expect run_command(sign_cedar).exit_code == 0
    spoil_draw()
    stdout = """
      release 1
        ACME: 2 series
        BIRCH: 1 series
        CEDAR: 1 series
        DELTA: 1 series
      draws waiting: 1, series held back: 1

      """
    expect run_command(run_release) == CommandResult { exit_code: 1, stdout, stderr: spoiled_log }
  })
}

// BIRCH's draw in XYZ 45P isn't what its seed gives.
const one_wrong_draw = `{"series":{"XYZ 50C":{"status":"finalized",`
  + `"at":"2027-01-07T12:30:56.783014Z","shares":[`
  + `{"assignment":{"member":"BIRCH","contracts":12,"shorts":{"B-7":20,"B-9":10}},`
  + `"allocation":{"B-7":7,"B-9":5},`
  + `"fallback":{"cause":"timed out after 2s","seed":244273340065226}},`
  + `{"assignment":{"member":"DELTA","contracts":0,"shorts":{"D1":4}},"allocation":{}}]},`
  + `"XYZ 45P":{"status":"finalized","at":"2027-01-07T12:30:56.783014Z","shares":[`
  + `{"assignment":{"member":"BIRCH","contracts":30,"shorts":{"C-1":25,"C-2":25}},`
  + `"allocation":{"C-1":16,"C-2":14},`
  + `"fallback":{"cause":"crashed with exit code 1","seed":94401502312008}},`
  + `{"assignment":{"member":"ACME","contracts":5,"shorts":{"A1":5}},"allocation":{"A1":5}}]}}}`

test "a wrong draw waits by itself, while the member's other draw is signed off and released" {
  with_night(() => {
    write_file("out/results.json", one_wrong_draw)
    stderr = "error: draw doesn't match its seed "
      + "series=\"XYZ 45P\" member=\"BIRCH\" seed=94401502312008\n"
    expect run_command(sign_birch)
      == CommandResult { exit_code: 1, stdout: "BIRCH: 1 signed off\n", stderr }

    stdout = """
      release 1
        ACME: 1 series
        BIRCH: 1 series
        DELTA: 1 series
      draws waiting: 1, series held back: 0

      """
    expect run_command(run_release) == CommandResult { exit_code: 1, stdout, stderr }

    report = """
      XYZ 45P: finalized
        BIRCH: 30 assigned, allocated at RANDOM with seed 94401502312008 (crashed with exit code 1)
          WRONG: that seed gives a different allocation
          account  short  allocated
          C-1         25         16
          C-2         25         14

      2 series finalized, 0 held back
      random allocations that don't match their seeds: 1

      """
    expect run_command("{run_review} --exceptions")
      == CommandResult { exit_code: 1, stdout: report }
    expect run_command("{run_notice} 1 --member DELTA")
      == CommandResult { stdout: "release,series,member,account,contracts,seed\n" }
  })
}

test "results that have release 2 but no release 1 are damaged" {
  with_night(() => {
    results = `{"series":{"XYZ 45P":{"status":"finalized","at":"2027-01-07T12:30:56.783014Z",`
      + `"shares":[{"assignment":{"member":"ACME","contracts":5,"shorts":{"A1":5}},`
      + `"allocation":{"A1":5},"release":2},`
      + `{"assignment":{"member":"DELTA","contracts":1,"shorts":{"D1":4}},`
      + `"allocation":{"D1":1}}]}}}`
    write_file("out/results.json", results)
    expect run_command(run_release)
      == refused("the results in out are damaged: a release is missing")
  })
}

test "a sign-off or a release that no command could have made is damage" {
  with_night(() => {
    (place, added) = each(
      (`"allocation":{"A9":5}`, `"sign_off":{"by":"Ann","at":"2027-01-07T13:00:00Z"}`),
      (`"allocation":{"B-7":7,"B-9":5}`, `"release":1`),
      (`"allocation":{"A9":5}`, `"release":0`),
      (`"allocation":{"A9":5}`, `"release":2`),
      (`"allocation":{"A9":5}`, `"release":9223372036854775807`),
      (`"allocation":{"A9":5}`, `"release":2,"release":1`),
    )
    edit_saved(place, "{place},{added}")
    before = saved()
    result = run_command(each(run_release, sign_cedar, run_review, run_batch))
    expect result.exit_code == 2 and result.stderr.contains("are damaged") and saved() == before
  })
}

test "sign and release save all or nothing" {
  set_time_limit(120s)
  with_night(() => scenarios.check_all_or_nothing(each(sign_birch, run_release), reads: [
    run_review,
  ]))
}

test "what sign or release has printed survives whatever fails" {
  with_night(() => {
    (command, line) = each((sign_birch, "signed off by Night desk"), (run_release, "in release 1"))
    result = simulate(() => run_command(command))
    if result.stdout != "" { expect run_command(run_review).stdout.contains(line) }
  })
}

test "two commands at once end as if one had come first" {
  set_time_limit(120s)
  with_night(() => {
    (first, second) = each(
      (run_release, run_release),
      (run_release, sign_birch),
      (sign_birch, run_release),
      (sign_birch, sign_cedar),
      (run_release, "{run_notice} 1"),
    )
    scenarios.check_concurrent(first, second, reads: [run_review], busy: ["another run is using"])
  })
}

test "during a run, notice works but sign and release are refused" {
  with_night(() => {
    expect run_command(run_release).exit_code == 1
    sent = run_command("{run_notice} 1")
    before = saved()

    Exec.register("/bin/ACME", exec.Script { steps: [:sleep(20s)] })
    process = start_command(run_batch)
    _ = tasks.sleep(5s)
    for command in [sign_birch, run_release] {
      expect run_command(command) == refused("another run is using out")
    }

    expect sent.exit_code == 0 and run_command("{run_notice} 1") == sent
    expect process.wait_for_exit(1m) == 1 and saved() == before
  })
}

test "sign and release print nothing if they can't save" {
  with_night(() => {
    scenarios.set_disk_fault(:full)
    result = run_command(each(sign_birch, run_release))
    expect result.exit_code == 3 and result.stdout == "" and saved().bytes == night
    expect result.stderr.starts_with("allocate: the results may not have been saved: ")
  })
}

test "a command that can't print says what it had done" {
  with_night(() => {
    for (command, message) in [
      (sign_birch, "1 signed off, but the summary was lost"),
      (run_release, "release 1 was saved, but the summary was lost"),
      (run_release, "there was nothing to release, but the summary was lost"),
      ("{run_notice} 1", "the notice is incomplete"),
    ] {
      process = start_command(command, has_piped_output: true)
      process.close_output()
      expect process.wait_for_exit(10s) == 3
      expect process.stderr().starts_with("allocate: {message}: ")
    }

    expect run_command(run_review).stdout.contains("signed off by Night desk\n    in release 1\n")
  })
}
