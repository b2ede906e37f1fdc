// The input that a run refuses.
import server/scenarios { CommandResult, run_command, write_file }
import ./scenes {
  assignments, expect_nothing_done, install, refused, refused_as_lacking, run_batch, run_review,
  saved, shorts, with_batch,
}

with scenarios

test "bad input or options stop the run before any program starts" {
  with_batch(() => {
    expect run_command("{run_batch} {each("--jobs 0", "--timeout 0s")}").exit_code == 2
    write_file("a.csv", "{assignments}A,M1,1\n")
    expect run_command(run_batch) == refused("a.csv: line 5: M1 already has an assignment in A")
    expect_nothing_done()
  })
}

fn refused_as_cut(file: Str) -> CommandResult {
  refused("{file}: its last line has no line ending, so it may be cut short")
}

test "a file that stops within its last number is refused" {
  with_batch(() => {
    (cut_file, assigned, last_short) = each(
      ("a.csv", "series,member,contracts\nXYZ 50C,ACME,7", "40\n"),
      ("s.csv", "series,member,contracts\r\nXYZ 50C,ACME,62\r\n", "4"),
    )
    install("ACME", "nonsense")
    write_file("a.csv", assigned)
    write_file(
      "s.csv",
      "series,member,account,contracts\nXYZ 50C,ACME,A1,60\nXYZ 50C,ACME,A2,{last_short}",
    )
    expect run_command(run_batch) == refused_as_cut(cut_file)
    expect run_command(run_review) == refused("there are no results in out")
  })
}

// The cut may fall in the header, a number, a character, a quoted cell or a line ending.
test "wherever a file is cut, it's only used if the cut is between rows" {
  with_batch(() => {
    (file, rows) = each(
      ("a.csv", ["series,member,contracts", "A,M1,10", "€,M3,0"]),
      ("s.csv", ["series,member,account,contracts,note", "A,M1,zoë,10,\"a\nb\"", "B,M3,dee,25,"]),
    )
    ending = each("\n", "\r\n")
    whole = rows.join(ending) + ending
    arrived = whole.bytes[..each(0..=whole.size)]
    write_file(file, arrived)

    run = run_command(run_batch)
    if any count in 1..=rows.size { arrived == (rows[..count].join(ending) + ending).bytes } {
      lacking = ["A", "B"].filter(name => file == "s.csv" and not arrived.contains("\n{name},"))
      if lacking.is_empty() {
        expect run.exit_code < 2
      } else {
        expect run == refused_as_lacking(lacking)
      }

      return
    }

    expect run.exit_code == 2
    expect_nothing_done()
    if arrived.last() is some(byte) and byte != '\n' { expect run == refused_as_cut(file) }
  })
}

test "a whole file that isn't UTF-8 is refused as that" {
  with_batch(() => {
    write_file("a.csv", concat([assignments, [0xe9], ",M1,1\n"]))
    expect run_command(run_batch) == refused("\"a.csv\": it isn't UTF-8 text")
  })
}

const two_members = """
  series,member,account,contracts
  XYZ 45P,ACME,A1,6
  XYZ 45P,BIRCH,B1,4
  XYZ 50C,ACME,A1,9
  XYZ 55C,BIRCH,B1,0

  """

test "a misspelled series stops the run, and the corrected file is then accepted" {
  with_batch(() => {
    Exec.only_scripts = true
    misspelled = """
      series,member,contracts,open
      XYZ 45P,ACME,5,6
      XYZ 45p,BIRCH,3,4
      XYZ 50C,BIRCH,2,2
      XYZ 55C,BIRCH,1,0
      XYZ 40P,BIRCH,0,0

      """
    install("ACME", "A1 5\n")
    write_file("a.csv", misspelled)
    write_file("s.csv", two_members)
    expect run_command(run_batch) == refused_as_lacking(["XYZ 45p"])
    expect_nothing_done()

    write_file("a.csv", misspelled.replace("45p", "45P"))
    expect run_command(run_batch).exit_code == 1
    stdout = """
      XYZ 45P: HELD BACK
        BIRCH: its program can't be started: no such file or folder

      XYZ 50C: HELD BACK
        BIRCH: it has 2 open but its customers are short 0

      XYZ 55C: HELD BACK
        BIRCH: it's assigned 1 but its customers are short 0

      XYZ 40P: HELD BACK
        BIRCH: its program can't be started: no such file or folder

      0 series finalized, 4 held back

      """
    expect run_command(run_review) == CommandResult { exit_code: 1, stdout }
  })
}

test "every misspelled series is named, whatever --only names" {
  with_batch(() => {
    Exec.only_scripts = true
    write_file(
      "a.csv",
      "series,member,contracts\nXYZ 45P,ACME,5\nXYZ 54P,BIRCH,3\nXZY 50C,ACME,1\n",
    )
    write_file("s.csv", two_members)
    expect run_command("{run_batch} --only \"{each("XYZ 45P", "XYZ 54P", "unknown")}\"")
      == refused_as_lacking(["XYZ 54P", "XZY 50C"])
  })
}

type Few = Int where 0 <= it <= 5

type Spelling = calls | cals | puts | weekly
data Listing { series: Spelling, is_m1: Bool, contracts: Few }

fn rows_of(listings: [Listing], account: Str) -> Text {
  rows = Map.of(listings, row => ("{row.series},M{if row.is_m1 { 1 } else { 2 }}", row.contracts))
  rows.map((names, contracts) => "{names},{account}{contracts}\n").join("")
}

test "a run is refused exactly if it assigns contracts in a series with no short's row" (
  assigned: List<Listing>,
  short: List<Listing>,
  only: Spelling?,
) {
  with_batch(() => {
    rows = rows_of(assigned, "")
    write_file("a.csv", "series,member,contracts\n{rows}")
    write_file("s.csv", "series,member,account,contracts\n{rows_of(short, "ann,")}")
    lacking = Spelling.all.filter(series => {
      rows.lines().any(row => row.starts_with(series.name) and not row.ends_with(",0"))
        and not short.any(row => row.series == series)
    })

    run = run_command("{run_batch} {only.map(series => "--only {series}") else ""}")
    if lacking.is_empty() {
      is_known = only is none or assigned.any(row => row.series == only)
      expect (run.exit_code < 2) == is_known
      return
    }

    expect run.exit_code == 2 and run.stdout == ""
    expect_nothing_done()
    for series in Spelling.all {
      expect run.stderr.count("\"{series}\"") == if lacking.has(series) { 1 } else { 0 }
    }
  })
}

test "a folder with another batch's results is refused" {
  with_batch(() => {
    expect run_command(run_batch).exit_code == 0
    before = saved()
    write_file("s.csv", "{shorts}C,M1,ann,7\n")
    (file, text) = each(
      ("a.csv", assignments.replace("M1,7", "M1,6")),
      ("a.csv", assignments.replace("A,M2,3\n", "")),
      ("a.csv", assignments.replace("A,", "C,")),
      ("a.csv", "{assignments}A,M3,0\n"),
      ("s.csv", shorts.replace("bob,4", "bob,5")),
    )
    write_file(file, text)
    expect run_command(run_batch)
      == refused("out is another batch's: it has A finalized from other input")
    expect saved() == before
  })
}

test "a finalized assignment can't move to another member, even with the same shorts" {
  with_batch(() => {
    expect run_command(run_batch).exit_code == 0
    before = saved()
    write_file("a.csv", assignments.replace("M2", "M3"))
    write_file("s.csv", shorts.replace("M2", "M3"))
    expect run_command(run_batch)
      == refused("out is another batch's: it has A finalized from other input")
    expect saved() == before
  })
}

test "the same rows in another order are the same batch" {
  with_batch(() => {
    expect run_command(run_batch).exit_code == 0
    write_file("a.csv", "series,member,contracts\nB,M3,2\nA,M2,3\nA,M1,7\n")
    write_file("s.csv", shorts.replace("A,M1,ann,6\nA,M1,bob,4", "A,M1,bob,4\nA,M1,ann,6"))
    expect run_command(run_batch).exit_code == 0 and Exec.calls.size == 3
  })
}
