// These tests run the real main on a simulated machine.
import exec { Script }
import file_details
import unix
import server/scenarios { CommandResult, read_file, run_command, start_command, write_file }
import ./scenes {
  assignments, expect_nothing_done, install, refused, refused_as_lacking, run_batch, run_review,
  saved, shorts, with_batch,
}

with scenarios

test "right answers are finalized and saved" {
  with_batch(() => {
    expect run_command(run_batch) == CommandResult { stdout: "2 series finalized, 0 held back\n" }
    for allocation in [`{"ann":3,"bob":4}`, `{"cy":3}`, `{"dee":2}`] {
      expect saved().contains("\"allocation\":{allocation}")
    }
  })
}

test "a timeout is logged, and the seed in the log is the one that's saved" {
  with_batch(() => {
    install("M1", "ann 3\nbob 4\n", time: 10s)
    run = run_command("{run_batch} --timeout 5s")
    expect run.exit_code == 0 and run.stdout == "2 series finalized, 0 held back\n"
    (_, some(rest)) = saved().cut_text(`"seed":`) else panic("no seed was saved")
    about = `series="A" member="M1"`
    expect run.stderr.lines() == [
      "warn: program failed {about} cause=\"timed out after 5s\" stderr=\"\"",
      "warn: random fallback {about} seed={rest.cut('}').0} cause=\"timed out after 5s\"",
    ]
  })
}

test "a program has 30 seconds, unless the operator sets a limit" {
  with_batch(() => {
    install("M1", "ann 3\nbob 4\n", time: 29s)
    install("M2", "cy 3\n", time: 31s)
    failures = run_command(run_batch).stderr.lines().filter(line => line.contains("program failed"))
    expect failures
      == [`warn: program failed series="A" member="M2" cause="timed out after 30s" stderr=""`]
  })
}

type Seconds = Int where 0 <= it <= 60

// M1 has more input than a pipe holds, so it depends on the runner. M2 never ends.
test "a program is only timed out for its own slowness, however the runner is held up" (
  stall_at: Seconds,
  stall: Seconds,
) {
  with_batch(() => {
    others = List.filled_by(100, n => "A,M1,{"x".repeat(2000)}{n},1\n")
    write_file("s.csv", shorts + others.join(""))
    steps: List<exec.ScriptStep> = [
      :sleep(20s),
      :read_to_end,
      :sleep(9s),
      :stdout("ann 3\nbob 4\n"),
    ]
    Exec.register("/bin/M1", Script { steps })
    install("M2", "cy 3\n", time: 1h)

    process = start_command(run_batch)
    _ = tasks.sleep(Duration.from_seconds(stall_at) / 2)
    process.signal(:stop)
    _ = tasks.sleep(Duration.from_seconds(stall))
    process.signal(:cont)

    expect process.wait_for_exit(32s - Duration.from_seconds(stall_at) / 2) == 0
    failures = process.stderr().lines().filter(line => line.contains("program failed"))
    expect failures
      == [`warn: program failed series="A" member="M2" cause="timed out after 30s" stderr=""`]
  })
}

test "four programs run at once, unless the operator sets a number" {
  with_batch(() => {
    write_file("a.csv", "{assignments}C,M3,0\nD,M3,0\nE,M3,0\n")
    (option, started) = each(("", 4), ("--jobs 1", 1), ("--jobs 5", 5))
    process = start_command("{run_batch} {option}")
    _ = tasks.sleep(500ms)
    expect Exec.calls.size == started
    expect process.wait_for_exit(10s) == 0
  })
}

test "a series that's held back doesn't hold up the others" {
  with_batch(() => {
    write_file("s.csv", shorts.replace("cy,3", "cy,2"))
    run = run_command(run_batch)
    expect run.exit_code == 1 and run.stdout == "1 series finalized, 1 held back\n"
    expect not saved().contains("ann") and saved().contains(`"allocation":{"dee":2}`)
  })
}

test "a series is held back if a member's shorts aren't what it has open" {
  with_batch(() => {
    Exec.only_scripts = true
    write_file(
      "a.csv",
      """
        series,member,contracts,open
        XYZ 50C,ACME,30,100
        XYZ 50C,BIRCH,12,10
        XYZ 45P,ACME,0,5
        XYZ 45P,CEDAR,30,50
        XYZ 40P,ACME,1,2

        """,
    )
    write_file(
      "s.csv",
      """
        series,member,account,contracts
        XYZ 50c,ACME,A1,60
        XYZ 50C,ACME,A2,40
        XYZ 50C,BIRCH,B1,10
        XYZ 45P,ACME,A1,5
        XYZ 45P,ACME,A3,3
        XYZ 40P,ACME,A1,2

        """,
    )
    run = run_command(run_batch)
    expect run.exit_code == 1 and run.stdout == "0 series finalized, 3 held back\n"
    reason = "ACME: it has 100 open but its customers are short 40"
    expect run.stderr.lines().has("error: series held back series=\"XYZ 50C\" reason=\"{reason}\"")

    stdout = """
      XYZ 50C: HELD BACK
        ACME: it has 100 open but its customers are short 40
        BIRCH: it's assigned 12 but its customers are short 10

      XYZ 45P: HELD BACK
        ACME: it has 5 open but its customers are short 8
        CEDAR: it has 50 open but its customers are short 0

      XYZ 40P: HELD BACK
        ACME: its program can't be started: no such file or folder

      0 series finalized, 3 held back

      """
    expect run_command(run_review) == CommandResult { exit_code: 1, stdout }
  })
}

test "a series with a misspelled short isn't finalized until that's corrected" {
  with_batch(() => {
    whole = "series,member,account,contracts\nXYZ 50C,ACME,A1,60\nXYZ 50C,ACME,A2,40\n"
    install("ACME", "A2 30\n")
    write_file("a.csv", "series,member,contracts,open\nXYZ 50C,ACME,30,100\n")
    write_file("s.csv", whole.replace("50C,ACME,A1", "50c,ACME,A1"))
    expect run_command(run_batch).stdout == "0 series finalized, 1 held back\n"

    install("ACME", "A1 30\n")
    write_file("s.csv", whole)
    expect run_command(run_batch) == CommandResult { stdout: "1 series finalized, 0 held back\n" }
    expect saved().contains(`"allocation":{"A1":30}`)
  })
}

const two_members = """
  series,member,account,contracts
  XYZ 45P,ACME,A1,6
  XYZ 45P,BIRCH,B1,4
  XYZ 50C,ACME,A1,9
  XYZ 55C,BIRCH,B1,0

  """

test "a misspelled series stops the run, and the corrected file is then accepted" {
  with_batch(() => {
    Exec.only_scripts = true
    misspelled = """
      series,member,contracts,open
      XYZ 45P,ACME,5,6
      XYZ 45p,BIRCH,3,4
      XYZ 50C,BIRCH,2,2
      XYZ 55C,BIRCH,1,0
      XYZ 40P,BIRCH,0,0

      """
    install("ACME", "A1 5\n")
    write_file("a.csv", misspelled)
    write_file("s.csv", two_members)
    expect run_command(run_batch) == refused_as_lacking(["XYZ 45p"])
    expect_nothing_done()

    write_file("a.csv", misspelled.replace("45p", "45P"))
    expect run_command(run_batch).exit_code == 1
    stdout = """
      XYZ 45P: HELD BACK
        BIRCH: its program can't be started: no such file or folder

      XYZ 50C: HELD BACK
        BIRCH: it has 2 open but its customers are short 0

      XYZ 55C: HELD BACK
        BIRCH: it's assigned 1 but its customers are short 0

      XYZ 40P: HELD BACK
        BIRCH: its program can't be started: no such file or folder

      0 series finalized, 4 held back

      """
    expect run_command(run_review) == CommandResult { exit_code: 1, stdout }
  })
}

test "every misspelled series is named, whatever --only names" {
  with_batch(() => {
    Exec.only_scripts = true
    write_file(
      "a.csv",
      "series,member,contracts\nXYZ 45P,ACME,5\nXYZ 54P,BIRCH,3\nXZY 50C,ACME,1\n",
    )
    write_file("s.csv", two_members)
    expect run_command("{run_batch} --only \"{each("XYZ 45P", "XYZ 54P", "unknown")}\"")
      == refused_as_lacking(["XYZ 54P", "XZY 50C"])
  })
}

type Few = Int where 0 <= it <= 5

type Spelling = calls | cals | puts | weekly
data Listing { series: Spelling, is_m1: Bool, contracts: Few }

fn rows_of(listings: [Listing], account: Str) -> Text {
  rows = Map.of(listings, row => ("{row.series},M{if row.is_m1 { 1 } else { 2 }}", row.contracts))
  rows.map((names, contracts) => "{names},{account}{contracts}\n").join("")
}

test "a run is refused exactly if it assigns contracts in a series with no short's row" (
  assigned: List<Listing>,
  short: List<Listing>,
  only: Spelling?,
) {
  with_batch(() => {
    rows = rows_of(assigned, "")
    write_file("a.csv", "series,member,contracts\n{rows}")
    write_file("s.csv", "series,member,account,contracts\n{rows_of(short, "ann,")}")
    lacking = Spelling.all.filter(series => {
      rows.lines().any(row => row.starts_with(series.name) and not row.ends_with(",0"))
        and not short.any(row => row.series == series)
    })

    run = run_command("{run_batch} {only.map(series => "--only {series}") else ""}")
    if lacking.is_empty() {
      is_known = only is none or assigned.any(row => row.series == only)
      expect (run.exit_code < 2) == is_known
      return
    }

    expect run.exit_code == 2 and run.stdout == ""
    expect_nothing_done()
    for series in Spelling.all {
      expect run.stderr.count("\"{series}\"") == if lacking.has(series) { 1 } else { 0 }
    }
  })
}

// What becomes of a short's row on its way to the runner.
type Damage = intact | lost | series_misspelled | member_misspelled | resized(Few)

data Holding { shorts: List<(Few, Damage)>, assigned: Few }

type Program = answers | crashes | is_missing

test "a series is finalized only if all that its members have open arrived" (
  holdings: [Holding; 3],
  program: Program,
) {
  with_batch(() => {
    Exec.only_scripts = true
    if program != :is_missing {
      Exec.register("/bin/P", Script { code: if program == :crashes { 1 } else { 0 } })
    }

    var assignment_rows = "series,member,contracts,open\n"
    var short_rows = "series,member,account,contracts\n"
    var reasons = Map<Text, List<Text>>(), exercised = Set<Text>()
    for i, (series, member) in [("A", "M1"), ("A", "P"), ("B", "M1")] {
      var open = 0, arrived = 0
      for n, (contracts, damage) in holdings[i].shorts {
        open += contracts
        (names, number, counted) = match damage {
          :intact => ("{series},{member}", contracts, contracts)
          :lost => continue
          :series_misspelled => ("{series.lower_ascii()},{member}", contracts, 0)
          :member_misspelled => ("{series},{member.lower_ascii()}", contracts, 0)
          :resized(other) => ("{series},{member}", other, other)
        }

        short_rows.add("{names},account{n},{number}\n")
        arrived += counted
      }

      assigned = holdings[i].assigned
      assignment_rows.add("{series},{member},{assigned},{open}\n")
      if assigned > 0 { exercised.add(series) }
      edit listed = reasons.get_or_insert(series, [])
      if arrived != open {
        listed.push("{member}: it has {open} open but its customers are short {arrived}")
      } else if assigned > open {
        listed.push("{member}: it's assigned {assigned} but its customers are short {open}")
      } else if member == "P" and program == :is_missing {
        listed.push("P: its program can't be started: no such file or folder")
      }
    }

    write_file("a.csv", assignment_rows)
    write_file("s.csv", short_rows)
    run = run_command(run_batch)
    lacking =
      ["A", "B"].filter(name => exercised.has(name) and not short_rows.contains("\n{name},"))
    if not lacking.is_empty() {
      expect run == refused_as_lacking(lacking)
      return
    }

    expect run.exit_code == if reasons.all((_, listed) => listed.is_empty()) { 0 } else { 1 }
    report = run_command(run_review).stdout
    for series, listed in reasons {
      if listed.is_empty() {
        expect report.lines().has("{series}: finalized")
      } else {
        expect report.contains("{series}: HELD BACK\n  {listed.join("\n  ")}\n\n")
      }
    }
  })
}

test "bad input or options stop the run before any program starts" {
  with_batch(() => {
    expect run_command("{run_batch} {each("--jobs 0", "--timeout 0s")}").exit_code == 2
    write_file("a.csv", "{assignments}A,M1,1\n")
    expect run_command(run_batch) == refused("a.csv: line 5: M1 already has an assignment in A")
    expect_nothing_done()
  })
}

test "a blank open cell stops the run before any program starts" {
  with_batch(() => {
    write_file("a.csv", "series,open,member,contracts\nXYZ 50C,100,ACME,70\nXYZ 45P,,ACME,0\n")
    expect run_command(run_batch)
      == refused("a.csv: open: is empty, but must be a whole number, on line 3")
    expect_nothing_done()
  })
}

test "a heading such as Open stops the run before any program starts" {
  with_batch(() => {
    write_file("a.csv", assignments_with_open.replace("open", "Open"))
    expect run_command(run_batch) == refused("a.csv: the heading Open has to be written as open")
    expect_nothing_done()
  })
}

const misspelled_short = "series,member,account,contracts\nXYZ 50C,ACME,A1,6\nXYZ 50c,ACME,A2,4\n"

test "an invisible character in the heading open stops the run, and is shown" {
  with_batch(() => {
    (text, shown) = each(
      ("series,member,contracts,open\u{a0}\nXYZ 50C,ACME,5,10\n", "open<U+00A0>"),
      (
        "series,member,\u{feff}Op\u{ad}en\u{200b},contracts\nXYZ 50C,ACME,10,5\n",
        "<U+FEFF>Op<U+00AD>en<U+200B>",
      ),
    )
    install("ACME", "A1 5\n")
    write_file("a.csv", text)
    write_file("s.csv", misspelled_short)
    expect run_command(run_batch) == refused("a.csv: the heading {shown} has to be written as open")
    expect_nothing_done()
  })
}

test "open is checked after a file's byte-order mark, and beside a longer heading" {
  with_batch(() => {
    install("ACME", "A1 5\n")
    heading = "\u{feff}open ,series,member,contracts,open note\u{a0}"
    write_file("a.csv", "{heading}\n10,XYZ 50C,ACME,5,late\n")
    write_file("s.csv", misspelled_short)
    run = run_command(run_batch)
    expect run.exit_code == 1 and run.stdout == "0 series finalized, 1 held back\n"
    expect run.stderr.contains("it has 10 open but its customers are short 6")
  })
}

fn refused_as_cut(file: Str) -> CommandResult {
  refused("{file}: its last line has no line ending, so it may be cut short")
}

test "a file that stops within its last number is refused" {
  with_batch(() => {
    (cut_file, assigned, last_short) = each(
      ("a.csv", "series,member,contracts\nXYZ 50C,ACME,7", "40\n"),
      ("s.csv", "series,member,contracts\r\nXYZ 50C,ACME,62\r\n", "4"),
    )
    install("ACME", "nonsense")
    write_file("a.csv", assigned)
    write_file(
      "s.csv",
      "series,member,account,contracts\nXYZ 50C,ACME,A1,60\nXYZ 50C,ACME,A2,{last_short}",
    )
    expect run_command(run_batch) == refused_as_cut(cut_file)
    expect run_command(run_review) == refused("there are no results in out")
  })
}

// The cut may fall in the header, a number, a character, a quoted cell or a line ending.
test "wherever a file is cut, it's only used if the cut is between rows" {
  with_batch(() => {
    (file, rows) = each(
      ("a.csv", ["series,member,contracts", "A,M1,10", "€,M3,0"]),
      ("s.csv", ["series,member,account,contracts,note", "A,M1,zoë,10,\"a\nb\"", "B,M3,dee,25,"]),
    )
    ending = each("\n", "\r\n")
    whole = rows.join(ending) + ending
    arrived = whole.bytes[..each(0..=whole.size)]
    write_file(file, arrived)

    run = run_command(run_batch)
    if any count in 1..=rows.size { arrived == (rows[..count].join(ending) + ending).bytes } {
      lacking = ["A", "B"].filter(name => file == "s.csv" and not arrived.contains("\n{name},"))
      if lacking.is_empty() {
        expect run.exit_code < 2
      } else {
        expect run == refused_as_lacking(lacking)
      }

      return
    }

    expect run.exit_code == 2
    expect_nothing_done()
    if arrived.last() is some(byte) and byte != '\n' { expect run == refused_as_cut(file) }
  })
}

test "a whole file that isn't UTF-8 is refused as that" {
  with_batch(() => {
    write_file("a.csv", concat([assignments, [0xe9], ",M1,1\n"]))
    expect run_command(run_batch) == refused("\"a.csv\": it isn't UTF-8 text")
  })
}

test "damaged results aren't overwritten" {
  with_batch(() => {
    write_file("out/results.json", "oops")
    run = run_command(run_batch)
    expect run.exit_code == 2 and run.stderr.contains("are damaged") and saved() == "oops"
  })
}

// If the field were skipped, the review would show a draw as the program's own allocation.
test "a field that no run writes is damage" {
  with_batch(() => {
    write_file("out/results.json", first_release.replace(`"fallback"`, `"fall_back"`))
    review = run_command(run_review)
    expect review.exit_code == 2 and review.stderr.contains("are damaged")
  })
}

test "a finalized series with no shares, or with a member's twice, is damage" {
  with_batch(() => {
    expect run_command(run_batch).exit_code == 0
    (start, some(rest)) = saved().cut_last('[') else panic("B has a list of shares")
    (share, some(end)) = rest.cut(']') else panic("the list ends")
    damaged = "{start}[{each("", "{share},{share}")}]{end}"
    write_file("out/results.json", damaged)

    run = run_command(each(run_review, run_batch))
    expect run.exit_code == 2 and run.stdout == "" and saved() == damaged
    expect run.stderr.contains("are damaged") and run.stderr.contains(`breaks a rule on "shares"`)
  })
}

test "a second run retries what was held back, and doesn't draw a finalized series again" {
  with_batch(() => {
    install("M1", "nonsense")
    write_file("s.csv", shorts.replace("dee,5", "dee,1"))
    expect run_command(run_batch).exit_code == 1
    (series_a, _) = saved().cut_text(`"B":`)

    write_file("s.csv", shorts)
    expect run_command(run_batch) == CommandResult { stdout: "2 series finalized, 0 held back\n" }
    expect series_a.contains("seed") and saved().starts_with(series_a)
    expect Exec.calls[3..] == [["/bin/M3"]]
  })
}

const assignments_with_open = "series,member,contracts,open\nA,M1,7,10\nA,M2,3,3\nB,M3,2,5\n"

test "a series is retried once its open is corrected, and its program's input is the same" {
  with_batch(() => {
    write_file("a.csv", assignments_with_open.replace("2,5", "2,6"))
    expect run_command(run_batch).stdout == "1 series finalized, 1 held back\n"

    write_file("a.csv", each(assignments_with_open, assignments))
    expect run_command(run_batch) == CommandResult { stdout: "2 series finalized, 0 held back\n" }
    expect Exec.calls[3..] == [["/bin/M3"]]
    for call in [2, 3] {
      expect Exec.stdin_of(call) == "series B\nmember M3\nassigned 2\nshort dee 5\n"
    }
  })
}

test "a finalized series is skipped whatever open now says, or if it's added or removed" {
  with_batch(() => {
    write_file("a.csv", each(assignments, assignments_with_open))
    expect run_command(run_batch).exit_code == 0
    before = saved()

    wrong = assignments_with_open.replace("7,10", "7,11")
    write_file("a.csv", each(assignments, assignments_with_open, wrong))
    expect run_command(run_batch) == CommandResult { stdout: "2 series finalized, 0 held back\n" }
    expect saved() == before and Exec.calls.size == 3
  })
}

test "a series that was finalized before there was an open column is skipped too" {
  with_batch(() => {
    older = `{"series":{"XYZ 50C":{"status":"finalized","at":"2027-01-07T11:58:51.762149Z",`
      + `"shares":[{"assignment":{"member":"ACME","contracts":70,"shorts":{"A1":60,"A2":40}},`
      + `"allocation":{"A1":60,"A2":10}}]}}}`
      + "\n"
    write_file("out/results.json", older)
    write_file("a.csv", "series,member,contracts,open\nXYZ 50C,ACME,70,101\n")
    write_file("s.csv", "series,member,account,contracts\nXYZ 50C,ACME,A1,60\nXYZ 50C,ACME,A2,40\n")
    expect run_command(run_batch) == CommandResult { stdout: "1 series finalized, 0 held back\n" }
    expect saved() == older and Exec.calls.is_empty()
  })
}

test "a retry runs every program of the series again, and keeps only the new answers" {
  with_batch(() => {
    write_file("s.csv", shorts.replace("cy,3", "cy,2"))
    expect run_command(run_batch).exit_code == 1 and Exec.calls.size == 3

    write_file("s.csv", shorts)
    install("M1", "ann 6\nbob 1\n")
    expect run_command(run_batch).exit_code == 0
    expect Exec.calls[3..] == [["/bin/M1"], ["/bin/M2"]]
    expect saved().contains(`"allocation":{"ann":6,"bob":1}`)
  })
}

test "a series that was held back still needs attention if it's left out of the input" {
  with_batch(() => {
    write_file("s.csv", shorts.replace("dee,5", "dee,1"))
    expect run_command(run_batch).exit_code == 1
    before = saved()

    write_file("a.csv", assignments.replace("B,M3,2\n", ""))
    expect run_command(run_batch)
      == CommandResult { exit_code: 1, stdout: "1 series finalized, 1 held back\n" }
    expect saved() == before
  })
}

test "a run that can't save doesn't say that anything is finalized" {
  with_batch(() => {
    process = start_command(run_batch)
    _ = tasks.sleep(500ms)
    scenarios.set_disk_fault(:full)
    expect process.wait_for_exit(10s) == 3 and process.stdout() == ""
    expect process.stderr().starts_with("allocate: the results may not have been saved: ")
    expect read_file("out/results.json") is none
  })
}

test "a run that can't print its summary says so, and that the results were saved" {
  with_batch(() => {
    process = start_command(run_batch, has_piped_output: true)
    process.close_output()
    expect process.wait_for_exit(10s) == 3
    expect process.stderr()
      .starts_with("allocate: the results were saved, but the summary was lost: ")
    expect run_command(run_review).exit_code == 0
  })
}

test "a folder with another batch's results is refused" {
  with_batch(() => {
    expect run_command(run_batch).exit_code == 0
    before = saved()
    write_file("s.csv", "{shorts}C,M1,ann,7\n")
    (file, text) = each(
      ("a.csv", assignments.replace("M1,7", "M1,6")),
      ("a.csv", assignments.replace("A,M2,3\n", "")),
      ("a.csv", assignments.replace("A,", "C,")),
      ("a.csv", "{assignments}A,M3,0\n"),
      ("s.csv", shorts.replace("bob,4", "bob,5")),
    )
    write_file(file, text)
    expect run_command(run_batch)
      == refused("out is another batch's: it has A finalized from other input")
    expect saved() == before
  })
}

test "a finalized assignment can't move to another member, even with the same shorts" {
  with_batch(() => {
    expect run_command(run_batch).exit_code == 0
    before = saved()
    write_file("a.csv", assignments.replace("M2", "M3"))
    write_file("s.csv", shorts.replace("M2", "M3"))
    expect run_command(run_batch)
      == refused("out is another batch's: it has A finalized from other input")
    expect saved() == before
  })
}

test "the same rows in another order are the same batch" {
  with_batch(() => {
    expect run_command(run_batch).exit_code == 0
    write_file("a.csv", "series,member,contracts\nB,M3,2\nA,M2,3\nA,M1,7\n")
    write_file("s.csv", shorts.replace("A,M1,ann,6\nA,M1,bob,4", "A,M1,bob,4\nA,M1,ann,6"))
    expect run_command(run_batch).exit_code == 0 and Exec.calls.size == 3
  })
}

test "of two runs at once, only one runs the programs" {
  with_batch(() => {
    (first, second) = tasks.all(() => run_command(run_batch), () => run_command(run_batch))
    expect [first.exit_code, second.exit_code].sorted() == [0, 2]
    expect first.stderr + second.stderr == "allocate: another run is using out\n"
    expect Exec.calls.size == 3
  })
}

test "a run whose folder was removed doesn't replace what a later run finalized there" {
  with_batch(() => {
    install("M1", "ann 3\nbob 4\n", time: 20s)
    first = start_command(run_batch)
    _ = tasks.sleep(5s)
    scenarios.main_host().run_function(() => io.remove_tree("out"))

    install("M1", "ann 6\nbob 1\n")
    expect run_command(run_batch).exit_code == 0
    finalized = saved()
    exit_code = first.wait_for_exit(1m)
    expect saved() == finalized
    expect exit_code == 3 and first.stdout() == ""
  })
}

// What becomes of `out`, which starts as a link to the folder `monday`.
type Upset = unlinked | relinked | emptied | removed | moved | file_linked
type Delay = Int where 0 <= it < 25

fn upset_folder(upset: Upset) {
  match upset {
    :unlinked => io.remove("out")
    :relinked => {
      io.make_folders("tuesday")
      io.remove("out")
      file_details.make_symlink("tuesday", "out")
    }
    :emptied => io.remove("monday/results.json")
    :removed => {
      io.remove_tree("monday")
      io.make_folders("monday")
    }
    :moved => {
      io.rename("monday", "archive")
      io.make_folders("monday")
    }
    :file_linked => {
      io.remove("out")
      io.make_folders("out")
      file_details.make_symlink("../monday/results.json", "out/results.json")
    }
  }
}

test "what a run reports as finalized stays, whatever became of an earlier run's folder" (
  upset: Upset,
  delay: Delay,
) {
  with_batch(() => {
    scenarios.main_host().run_function(() => {
      io.make_folders("monday")
      file_details.make_symlink("monday", "out")
    })

    install("M1", "ann 3\nbob 4\n", time: 20s)
    first = start_command(run_batch)
    _ = tasks.sleep(Duration.from_seconds(delay) + 250ms)
    scenarios.main_host().run_function(() => upset_folder(upset))

    install("M1", "ann 6\nbob 1\n")
    second = run_command(run_batch)
    report = run_command(run_review)
    expect first.wait_for_exit(1m) is not none
    if second.exit_code == 0 {
      expect report.exit_code == 0 and run_command(run_review) == report
    } else {
      // It may be refused only if its results could be the first run's.
      expect second.exit_code == 2 and upset is :emptied | :file_linked
    }
  })
}

test "a signal holds back the unfinished series, and the next run finishes them" {
  with_batch(() => {
    install("M3", "dee 2\n", time: 20s)
    process = start_command(run_batch)
    _ = tasks.sleep(5s)
    (signal, exit_code) = each((unix.SignalKind.term, 143), (:int, 130), (:hup, 129))
    process.signal(signal)
    expect process.wait_for_exit(1s) == exit_code
    expect process.stdout() == "1 series finalized, 1 held back\n"
    expect saved().contains("M3: the run was interrupted") and not saved().contains("seed")
    expect run_command(run_batch) == CommandResult { stdout: "2 series finalized, 0 held back\n" }
  })
}

type Lead = Int where 0 <= it <= 400

// A program may handle the signal, and then exit with any code and any part of its answer.
test "a program that ends just before a signal isn't blamed, and one that ended earlier is" (
  lead_ms: Lead,
  code: u8,
  is_last: Bool,
) {
  set_time_limit(120s)
  with_batch(() => {
    write_file("a.csv", assignments.replace("A,M2", "C,M2"))
    write_file("s.csv", shorts.replace("A,M2", "C,M2"))
    install("M1", "ann 3\nbob 4\n", time: if is_last { 1s } else { 20s })
    Exec.register("/bin/M2", Script { steps: [:sleep(9s)], code })
    Exec.register("/bin/M3", Script { steps: [:sleep(10s), :stdout("dee")], code })

    process = start_command(run_batch)
    while Exec.calls.size < 3 { _ = tasks.sleep(1ms) }
    _ = tasks.sleep(10s + Duration.from_ms(lead_ms))
    process.signal(:term)
    _ = process.wait_for_exit(1s)
    report = run_command(run_review).stdout.lines()
    expect report.has("B: HELD BACK") and report.has("C: finalized")
  })
}

test "a signal while the input is being read ends the run, with nothing started or saved" {
  with_batch(() => {
    scenarios.set_disk_fault(:slow(2s))
    process = start_command(run_batch)
    _ = tasks.sleep(1s)
    process.signal(:term)
    expect process.wait_for_exit(1m) == 143 and process.stdout() == ""
    expect Exec.calls.is_empty() and read_file("out/results.json") is none
  })
}

test "a signal after the programs have ended doesn't stop the results from being saved" {
  with_batch(() => {
    install("M1", "nonsense", time: 1m)
    process = start_command("{run_batch} --timeout 2m")
    _ = tasks.sleep(30s)
    scenarios.set_disk_fault(:slow(2s))
    scenarios.wait_for(1m, () => process.stderr().contains("random fallback"))
    expect read_file("out/results.json") is none

    (signal, exit_code) = each((unix.SignalKind.term, 143), (:int, 130), (:hup, 129))
    process.signal(signal)
    expect process.wait_for_exit(1m) == exit_code
    expect process.stdout() == "2 series finalized, 0 held back\n"
    expect run_command(run_review).exit_code == 0
  })
}

test "the review shows each allocation, how it was made, and what was held back" {
  with_batch(() => {
    install("M1", "ann 6\nbob 1\n")
    install("M2", "\u{1b}[2J 3\n")
    write_file("s.csv", shorts.replace("dee,5", "dee,1\nA,M1,nobody,0"))
    seed = run_command(run_batch).stderr
      .words()
      .filter_map(word => word.strip_prefix("seed=")?.to_int())[0]
    why = "output rejected: \u{fffd}[2J isn't one of the member's accounts in this series"
    stdout = """
      A: finalized
        M1: 7 assigned, allocated by its program
          account  short  allocated
          ann          6          6
          bob          4          1
          nobody       0          0
        M2: 3 assigned, allocated at RANDOM with seed {seed} ({why})
          account  short  allocated
          cy           3          3

      B: HELD BACK
        M3: it's assigned 2 but its customers are short 1

      1 series finalized, 1 held back

      """
    expect run_command(run_review) == CommandResult { exit_code: 1, stdout }
  })
}

test "the review shows 0 for an account that the program left out" {
  with_batch(() => {
    write_file("s.csv", "{shorts}B,M3,eve,9\n")
    expect run_command(run_batch).exit_code == 0
    expect run_command(run_review).stdout.lines().has("    eve          9          0")
  })
}

test "the review notices a random allocation that its seed doesn't give" {
  with_batch(() => {
    expect run_command(run_batch).exit_code == 0

    // Passes M1's answer off as a draw. Seed 1 gives ann 4 and bob 3.
    write_file(
      "out/results.json",
      saved().replace(`"ann":3,"bob":4}`, `"ann":3,"bob":4},"fallback":{"cause":"x","seed":1}`),
    )
    review = run_command(run_review)
    expect review.exit_code == 1 and review.stdout.contains("WRONG")
  })
}

// The first release saved this for the batch in example/. Don't make it again.
const first_release: [u8] = embed "golden/first_release.json"

test "results that the first release saved still pass the review" {
  with_batch(() => {
    write_file("out/results.json", first_release)
    review = run_command(run_review)
    expect review.exit_code == 0 and review.stdout.ends_with("\n2 series finalized, 0 held back\n")
    expect review.stdout.count("allocated at RANDOM") == 2
  })
}

test "the review draws every seed again, and marks just the allocations that don't match" {
  with_batch(() => {
    (honest, altered, heading) = each(
      (`"B-7":8,"B-9":4`, `"B-7":9,"B-9":3`, "  BIRCH:"),
      (`"C-1":14,"C-2":16`, `"C-1":16,"C-2":14`, "  CEDAR:"),
    )
    write_file("out/results.json", first_release.replace(honest, altered))
    review = run_command(run_review)
    expect review.exit_code == 1 and review.stdout.count("WRONG") == 1
    expect review.stdout.cut_text("\n    WRONG").0.lines().last() is some(line)
      and line.starts_with(heading)
    expect review.stdout.ends_with("\nrandom allocations that don't match their seeds: 1\n")
  })
}

test "a review that can't be printed says so" {
  with_batch(() => {
    write_file("out/results.json", first_release)
    process = start_command(run_review, has_piped_output: true)
    process.close_output()
    expect process.wait_for_exit(10s) == 3
    expect process.stderr().starts_with("allocate: the report is incomplete: ")
  })
}

test "there's nothing to review before a run" {
  with_batch(() => {
    expect run_command(run_review) == refused("there are no results in out")
  })
}

// A simulation also makes programs crash, so a series may be finalized in more than one way. That
// rules out `check_all_or_nothing`, which expects the same results every time.
test "whatever fails, what's finalized stays so, and the next run finishes the rest" {
  with_batch(() => {
    write_file("s.csv", shorts.replace("dee,5", "dee,1"))
    expect run_command(run_batch).exit_code == 1
    write_file("s.csv", shorts)
    before = saved()

    run = simulate(() => run_command(run_batch))
    after = saved()
    is_finished = run_command(run_review).exit_code == 0
    was_interrupted = run.exit_code > 128
      and after == before.replace(
        "it's assigned 2 but its customers are short 1",
        "the run was interrupted",
      )
    expect is_finished or after == before or was_interrupted or after.contains("can't be started")
    if run.exit_code == 0 { expect is_finished }

    expect run_command(run_batch).exit_code == 0
    expect saved().starts_with(before.cut_text(`"B":`).0)
    expect saved().contains(`"allocation":{"dee":2}`)
    if is_finished { expect saved() == after }
  })
}
