// The assignments file's column `open`.
import exec { Script }
import server/scenarios { CommandResult, run_command, write_file }
import ./scenes {
  assignments, expect_nothing_done, install, refused, refused_as_lacking, run_batch, run_review,
  saved, shorts, with_batch,
}

with scenarios

const assignments_with_open = "series,member,contracts,open\nA,M1,7,10\nA,M2,3,3\nB,M3,2,5\n"

test "a series is held back if a member's shorts aren't what it has open" {
  with_batch(() => {
    Exec.only_scripts = true
    write_file(
      "a.csv",
      """
        series,member,contracts,open
        XYZ 50C,ACME,30,100
        XYZ 50C,BIRCH,12,10
        XYZ 45P,ACME,0,5
        XYZ 45P,CEDAR,30,50
        XYZ 40P,ACME,1,2

        """,
    )
    write_file(
      "s.csv",
      """
        series,member,account,contracts
        XYZ 50c,ACME,A1,60
        XYZ 50C,ACME,A2,40
        XYZ 50C,BIRCH,B1,10
        XYZ 45P,ACME,A1,5
        XYZ 45P,ACME,A3,3
        XYZ 40P,ACME,A1,2

        """,
    )
    run = run_command(run_batch)
    expect run.exit_code == 1 and run.stdout == "0 series finalized, 3 held back\n"
    reason = "ACME: it has 100 open but its customers are short 40"
    expect run.stderr.lines().has("error: series held back series=\"XYZ 50C\" reason=\"{reason}\"")

    stdout = """
      XYZ 50C: HELD BACK
        ACME: it has 100 open but its customers are short 40
        BIRCH: it's assigned 12 but its customers are short 10

      XYZ 45P: HELD BACK
        ACME: it has 5 open but its customers are short 8
        CEDAR: it has 50 open but its customers are short 0

      XYZ 40P: HELD BACK
        ACME: its program can't be started: no such file or folder

      0 series finalized, 3 held back

      """
    expect run_command(run_review) == CommandResult { exit_code: 1, stdout }
  })
}

test "a series with a misspelled short isn't finalized until that's corrected" {
  with_batch(() => {
    whole = "series,member,account,contracts\nXYZ 50C,ACME,A1,60\nXYZ 50C,ACME,A2,40\n"
    install("ACME", "A2 30\n")
    write_file("a.csv", "series,member,contracts,open\nXYZ 50C,ACME,30,100\n")
    write_file("s.csv", whole.replace("50C,ACME,A1", "50c,ACME,A1"))
    expect run_command(run_batch).stdout == "0 series finalized, 1 held back\n"

    install("ACME", "A1 30\n")
    write_file("s.csv", whole)
    expect run_command(run_batch) == CommandResult { stdout: "1 series finalized, 0 held back\n" }
    expect saved().contains(`"allocation":{"A1":30}`)
  })
}

type Few = Int where 0 <= it <= 5

// What becomes of a short's row on its way to the runner.
type Damage = intact | lost | series_misspelled | member_misspelled | resized(Few)

data Holding { shorts: List<(Few, Damage)>, assigned: Few }

type Program = answers | crashes | is_missing

test "a series is finalized only if all that its members have open arrived" (
  holdings: [Holding; 3],
  program: Program,
) {
  with_batch(() => {
    Exec.only_scripts = true
    if program != :is_missing {
      Exec.register("/bin/P", Script { code: if program == :crashes { 1 } else { 0 } })
    }

    var assignment_rows = "series,member,contracts,open\n"
    var short_rows = "series,member,account,contracts\n"
    var reasons = Map<Text, List<Text>>(), exercised = Set<Text>()
    for i, (series, member) in [("A", "M1"), ("A", "P"), ("B", "M1")] {
      var open = 0, arrived = 0
      for n, (contracts, damage) in holdings[i].shorts {
        open += contracts
        (names, number, counted) = match damage {
          :intact => ("{series},{member}", contracts, contracts)
          :lost => continue
          :series_misspelled => ("{series.lower_ascii()},{member}", contracts, 0)
          :member_misspelled => ("{series},{member.lower_ascii()}", contracts, 0)
          :resized(other) => ("{series},{member}", other, other)
        }

        short_rows.add("{names},account{n},{number}\n")
        arrived += counted
      }

      assigned = holdings[i].assigned
      assignment_rows.add("{series},{member},{assigned},{open}\n")
      if assigned > 0 { exercised.add(series) }
      edit listed = reasons.get_or_insert(series, [])
      if arrived != open {
        listed.push("{member}: it has {open} open but its customers are short {arrived}")
      } else if assigned > open {
        listed.push("{member}: it's assigned {assigned} but its customers are short {open}")
      } else if member == "P" and program == :is_missing {
        listed.push("P: its program can't be started: no such file or folder")
      }
    }

    write_file("a.csv", assignment_rows)
    write_file("s.csv", short_rows)
    run = run_command(run_batch)
    lacking =
      ["A", "B"].filter(name => exercised.has(name) and not short_rows.contains("\n{name},"))
    if not lacking.is_empty() {
      expect run == refused_as_lacking(lacking)
      return
    }

    expect run.exit_code == if reasons.all((_, listed) => listed.is_empty()) { 0 } else { 1 }
    report = run_command(run_review).stdout
    for series, listed in reasons {
      if listed.is_empty() {
        expect report.lines().has("{series}: finalized")
      } else {
        expect report.contains("{series}: HELD BACK\n  {listed.join("\n  ")}\n\n")
      }
    }
  })
}

test "a blank open cell stops the run before any program starts" {
  with_batch(() => {
    write_file("a.csv", "series,open,member,contracts\nXYZ 50C,100,ACME,70\nXYZ 45P,,ACME,0\n")
    expect run_command(run_batch)
      == refused("a.csv: open: is empty, but must be a whole number, on line 3")
    expect_nothing_done()
  })
}

test "a heading such as Open stops the run before any program starts" {
  with_batch(() => {
    write_file("a.csv", assignments_with_open.replace("open", "Open"))
    expect run_command(run_batch) == refused("a.csv: the heading Open has to be written as open")
    expect_nothing_done()
  })
}

const misspelled_short = "series,member,account,contracts\nXYZ 50C,ACME,A1,6\nXYZ 50c,ACME,A2,4\n"

test "an invisible character in the heading open stops the run, and is shown" {
  with_batch(() => {
    (text, shown) = each(
      ("series,member,contracts,open\u{a0}\nXYZ 50C,ACME,5,10\n", "open<U+00A0>"),
      (
        "series,member,\u{feff}Op\u{ad}en\u{200b},contracts\nXYZ 50C,ACME,10,5\n",
        "<U+FEFF>Op<U+00AD>en<U+200B>",
      ),
    )
    install("ACME", "A1 5\n")
    write_file("a.csv", text)
    write_file("s.csv", misspelled_short)
    expect run_command(run_batch) == refused("a.csv: the heading {shown} has to be written as open")
    expect_nothing_done()
  })
}

test "open is checked after a file's byte-order mark, and beside a longer heading" {
  with_batch(() => {
    install("ACME", "A1 5\n")
    heading = "\u{feff}open ,series,member,contracts,open note\u{a0}"
    write_file("a.csv", "{heading}\n10,XYZ 50C,ACME,5,late\n")
    write_file("s.csv", misspelled_short)
    run = run_command(run_batch)
    expect run.exit_code == 1 and run.stdout == "0 series finalized, 1 held back\n"
    expect run.stderr.contains("it has 10 open but its customers are short 6")
  })
}

test "a series is retried once its open is corrected, and its program's input is the same" {
  with_batch(() => {
    write_file("a.csv", assignments_with_open.replace("2,5", "2,6"))
    expect run_command(run_batch).stdout == "1 series finalized, 1 held back\n"

    write_file("a.csv", each(assignments_with_open, assignments))
    expect run_command(run_batch) == CommandResult { stdout: "2 series finalized, 0 held back\n" }
    expect Exec.calls[3..] == [["/bin/M3"]]
    for call in [2, 3] {
      expect Exec.stdin_of(call) == "series B\nmember M3\nassigned 2\nshort dee 5\n"
    }
  })
}

test "a finalized series is skipped whatever open now says, or if it's added or removed" {
  with_batch(() => {
    write_file("a.csv", each(assignments, assignments_with_open))
    expect run_command(run_batch).exit_code == 0
    before = saved()

    wrong = assignments_with_open.replace("7,10", "7,11")
    write_file("a.csv", each(assignments, assignments_with_open, wrong))
    expect run_command(run_batch) == CommandResult { stdout: "2 series finalized, 0 held back\n" }
    expect saved() == before and Exec.calls.size == 3
  })
}

test "a series that was finalized before there was an open column is skipped too" {
  with_batch(() => {
    older = `{"series":{"XYZ 50C":{"status":"finalized","at":"2027-01-07T11:58:51.762149Z",`
      + `"shares":[{"assignment":{"member":"ACME","contracts":70,"shorts":{"A1":60,"A2":40}},`
      + `"allocation":{"A1":60,"A2":10}}]}}}`
      + "\n"
    write_file("out/results.json", older)
    write_file("a.csv", "series,member,contracts,open\nXYZ 50C,ACME,70,101\n")
    write_file("s.csv", "series,member,account,contracts\nXYZ 50C,ACME,A1,60\nXYZ 50C,ACME,A2,40\n")
    expect run_command(run_batch) == CommandResult { stdout: "1 series finalized, 0 held back\n" }
    expect saved() == older and Exec.calls.is_empty()
  })
}
