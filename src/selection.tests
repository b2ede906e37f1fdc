// These tests give --only to the real main, on a simulated machine.
import exec { Script }
import tasks
import server/scenarios { CommandResult, read_file, run_command, start_command, write_file }
import ./scenes { expect_nothing_done, install, refused, run_batch, run_review, saved, with_input }

with scenarios

const assignments = """
  series,member,contracts,open
  XYZ 50C,ACME,70,100
  XYZ 45P,ACME,5,5
  "ABC 1,200P",BIRCH,11,10
  XYZ 40P,CEDAR,3,4

  """

const shorts = """
  series,member,account,contracts
  XYZ 50C,ACME,A1,60
  XYZ 50C,ACME,A2,40
  XYZ 45P,ACME,A1,5
  "ABC 1,200P",BIRCH,B1,10
  XYZ 40P,CEDAR,C1,4

  """

const finalized = `"XYZ 50C":{"status":"finalized","at":"2027-01-07T11:58:51.762149Z","shares":[`
  + `{"assignment":{"member":"ACME","contracts":70,"shorts":{"A1":60,"A2":40}},`
  + `"allocation":{"A1":60,"A2":10}}]}`

// What a run saved from earlier versions of the two files.
const earlier = `{"series":{`
  + finalized
  + `,"XYZ 45P":{"status":"held_back",`
  + `"reasons":["ACME: it has 6 open but its customers are short 5"]},`
  + `"ABC 1,200P":{"status":"held_back",`
  + `"reasons":["BIRCH: it's assigned 12 but its customers are short 10"]},`
  + `"XYZ 40P":{"status":"held_back",`
  + `"reasons":["CEDAR: it has 9 open but its customers are short 4"]}}}`
  + "\n"

const exceptions = "{run_review} --exceptions"
const not_named = "it hasn't been run, since --only didn't name it"

// Starts with no results, and no member has a program.
fn with_no_results(scene: fn()) {
  with_input(assignments, shorts, () => {
    Exec.only_scripts = true
    scene()
  })
}

fn with_earlier_run(scene: fn()) {
  with_no_results(() => {
    write_file("out/results.json", earlier)
    scene()
  })
}

fn held_back(series: Str, reason: Str) -> Text {
  "error: series held back series=\"{series}\" reason=\"{reason}\"\n"
}

test "only the named series get new reasons, and only they are logged" {
  with_earlier_run(() => {
    stdout = "1 series finalized, 3 held back\n"
    no_program = "ACME: its program can't be started: no such file or folder"
    expect run_command("{run_batch} --only \"XYZ 45P\"")
      == CommandResult { exit_code: 1, stdout, stderr: held_back("XYZ 45P", no_program) }

    report = """
      XYZ 45P: HELD BACK
        ACME: its program can't be started: no such file or folder

      ABC 1,200P: HELD BACK
        BIRCH: it's assigned 12 but its customers are short 10

      XYZ 40P: HELD BACK
        CEDAR: it has 9 open but its customers are short 4

      1 series finalized, 3 held back

      """
    expect run_command(exceptions) == CommandResult { exit_code: 1, stdout: report }

    expect run_command(run_batch + ` --only "XYZ 40P" --only "xyz 45p"`)
      == refused(`a.csv has no series "xyz 45p"`)

    // One series is named twice, and the other is already finalized.
    stderr = held_back("ABC 1,200P", "BIRCH: it's assigned 11 but its customers are short 10")
    expect run_command(run_batch + ` --only " ABC 1,200P " --only "XYZ 50C" --only "ABC 1,200P"`)
      == CommandResult { exit_code: 1, stdout, stderr }
    expect run_command(exceptions)
      == CommandResult { exit_code: 1, stdout: report.replace("assigned 12", "assigned 11") }
    expect Exec.calls == [["/bin/ACME"], ["/bin/BIRCH"]]
  })
}

test "a series that's been fixed doesn't wait for the others' programs" {
  with_earlier_run(() => {
    install("ACME", "A1 5\n")
    for member in ["BIRCH", "CEDAR"] { install(member, "", time: 1h) }
    start = Clock.monotonic()
    expect run_command(run_batch + ` --only "XYZ 45P"`)
      == CommandResult { exit_code: 1, stdout: "2 series finalized, 2 held back\n" }
    expect Clock.monotonic() - start < 2s and Exec.calls == [["/bin/ACME"]]
    expect saved().contains(`"allocation":{"A1":5}`)
  })
}

test "naming only a finalized series runs nothing" {
  with_earlier_run(() => {
    expect run_command(run_batch + ` --only "XYZ 50C"`)
      == CommandResult { exit_code: 1, stdout: "1 series finalized, 3 held back\n" }
    expect saved() == earlier

    write_file("a.csv", "series,member,contracts,open\nXYZ 50C,ACME,70,100\n")
    write_file("out/results.json", `{"series":{` + finalized + "}}\n")
    expect run_command(run_batch + ` --only "XYZ 50C"`)
      == CommandResult { stdout: "1 series finalized, 0 held back\n" }
    expect Exec.calls.is_empty()
  })
}

test "a name that isn't in the assignments file starts nothing, and creates nothing" {
  with_no_results(() => {
    name = each("xyz 45p", "XYZ", "XYZ  45P", "ABC 1", "XYZ 45P,XYZ 40P", "ACME", "")
    expect run_command("{run_batch} {each("", `--only "XYZ 40P"`)} --only \" {name}\"")
      == refused("a.csv has no series \"{name}\"")
    expect_nothing_done()
  })
}

test "every unknown name is given once, even one that's in the results and the shorts" {
  with_earlier_run(() => {
    write_file("a.csv", assignments.replace("XYZ 40P,CEDAR,3,4\n", ""))
    expect run_command(run_batch + ` --only "XYZ 40P" --only "XYZ 45P" --only Q --only "Q "`)
      == refused(`a.csv has no series "XYZ 40P" or "Q"`)
    expect Exec.calls.is_empty() and saved() == earlier
  })
}

test "the rows of a series that isn't named are still checked, and compared with the results" {
  with_earlier_run(() => {
    conflict = "out is another batch's: it has XYZ 50C finalized from other input"
    (file, text, message) = each(
      ("a.csv", assignments.replace("ACME,70", "ACME,71"), conflict),
      ("a.csv", assignments.replace("XYZ 50C,ACME,70,100\n", ""), conflict),
      ("s.csv", shorts.replace("C1,4", "C1,four"), "s.csv: contracts: "),
      ("a.csv", assignments.replace("3,4", "3,"), "a.csv: open: "),
    )
    write_file(file, text)
    result = run_command(run_batch + ` --only "XYZ 45P"`)
    expect result.exit_code == 2 and result.stdout == ""
    expect result.stderr.starts_with("allocate: {message}")
    expect Exec.calls.is_empty() and saved() == earlier
  })
}

test "an urgent series can go first, and the night isn't done until the rest have been run" {
  with_no_results(() => {
    write_file("a.csv", assignments.replace("BIRCH,11", "BIRCH,10"))
    install("CEDAR", "C1 3\n")
    others = ["XYZ 50C", "XYZ 45P", "ABC 1,200P"]
    stdout = "1 series finalized, 3 held back\n"
    stderr = others.map(series => held_back(series, not_named)).join("")
    expect run_command(run_batch + ` --only "XYZ 40P"`)
      == CommandResult { exit_code: 1, stdout, stderr }
    expect run_command(run_batch + ` --only "XYZ 40P"`) == CommandResult { exit_code: 1, stdout }
    expect Exec.calls == [["/bin/CEDAR"]]

    report = others.map(series => "{series}: HELD BACK\n  {not_named}\n\n").join("") + stdout
    expect run_command(exceptions) == CommandResult { exit_code: 1, stdout: report }
    released = "release 1\n  CEDAR: 1 series\ndraws waiting: 0, series held back: 3\n"
    expect run_command("release --results out") == CommandResult { exit_code: 1, stdout: released }

    for member in ["ACME", "BIRCH"] { install(member, "") }
    rest = run_command(run_batch)
    expect rest.exit_code == 0 and rest.stdout == "4 series finalized, 0 held back\n"
    expect Exec.calls[1..] == [["/bin/ACME"], ["/bin/ACME"], ["/bin/BIRCH"]]
  })
}

// The headings are padded, and two are only like open, so their cells aren't checked.
test "the results keep the batch's order, and the log has the series that weren't named first" {
  with_no_results(() => {
    headings = "series\t, member ,contracts,opne,\u{43e}pen"
    rows = "XYZ 50C,ACME,5,99,99\nXYZ 45P,BIRCH,5,99,99\nXYZ 40P,ACME,1,99,99\n"
    write_file("a.csv", "{headings}\n{rows}")
    write_file(
      "s.csv",
      "series,member,account,contracts\nXYZ 40P,ACME,A1,2\nXYZ 45P,BIRCH,B1,4\nXYZ 50C,ACME,A1,6\n",
    )
    too_few = "BIRCH: it's assigned 5 but its customers are short 4"
    stderr = held_back("XYZ 50C", not_named)
      + held_back("XYZ 40P", not_named)
      + held_back("XYZ 45P", too_few)
    expect run_command(run_batch + ` --only "XYZ 45P"`)
      == CommandResult { exit_code: 1, stdout: "0 series finalized, 3 held back\n", stderr }

    stdout = """
      XYZ 50C: HELD BACK
        {not_named}

      XYZ 45P: HELD BACK
        {too_few}

      XYZ 40P: HELD BACK
        {not_named}

      0 series finalized, 3 held back

      """
    expect run_command(run_review) == CommandResult { exit_code: 1, stdout }
  })
}

test "a series that wasn't named is logged before any program has ended" {
  with_no_results(() => {
    install("CEDAR", "C1 3\n", time: 20s)
    process = start_command(run_batch + ` --only "XYZ 40P"`)
    _ = tasks.sleep(5s)
    expect process.stderr().count(not_named) == 3
    expect process.wait_for_exit(1m) == 1 and process.stderr().count(not_named) == 3
  })
}

test "a signal holds back the named series, and the others keep their reasons" {
  with_earlier_run(() => {
    install("ACME", "A1 5\n", time: 20s)
    process = start_command(run_batch + ` --only "XYZ 45P"`)
    _ = tasks.sleep(5s)
    process.signal(:term)
    expect process.wait_for_exit(1s) == 143
    expect saved()
      == earlier.replace("it has 6 open but its customers are short 5", "the run was interrupted")
  })
}

test "two runs at once don't share a folder, even for different series" {
  with_earlier_run(() => {
    install("ACME", "A1 5\n")
    install("CEDAR", "C1 3\n")
    (first, second) = tasks.all(
      () => run_command(run_batch + ` --only "XYZ 45P"`),
      () => run_command(run_batch + ` --only "XYZ 40P"`),
    )
    expect [first, second].has(refused("another run is using out")) and Exec.calls.size == 1
    expect first.stdout + second.stdout == "2 series finalized, 2 held back\n"
  })
}

type Name = calls | puts | weekly
type Program = answers | is_wrong | crashes | hangs | is_missing
type Few = Int where 0 <= it <= 3

// A member has one account, which is short 2, so a draw doesn't depend on its seed.
data Row { assigned: Few, is_open_wrong: Bool, program: Program }

// The input for one run, with two members in each series.
data Attempt { rows: [[Row; 2]; 3], only: List<Name> }

// Each row has a member of its own, so a program's name tells its series. A finalized series keeps
// its assignments, or the run would be refused.
fn set_up(rows: [[Row; 2]], round: Int, edit assigned: Map<Text, Int>, before: Map<Text, Text>) {
  var assignment_rows = "series,member,contracts,open\n"
  var short_rows = "series,member,account,contracts\n"
  for i, name in Name.all {
    for j, row in rows[i] {
      member = "{name}{j}"
      if not is_final(before, name) { assigned[member] = row.assigned }
      open = if row.is_open_wrong { 3 + round } else { 2 }
      assignment_rows.add("{name},{member},{assigned[member]},{open}\n")
      short_rows.add("{name},{member},ann,2\n")
      Exec.register("/round{round}/{member}", match row.program {
        :answers => Script { steps: [:stdout("ann {assigned[member]}")] }
        :is_wrong => Script { steps: [:stdout("eve 1")] }
        :crashes => Script { code: 1 }
        :hangs => Script { steps: [:sleep(1h)] }
        :is_missing => continue
      })
    }
  }

  write_file("a.csv", assignment_rows)
  write_file("s.csv", short_rows)
}

// Returns each series' part of the review.
fn outcomes_in(folder: Str) -> Map<Text, Text> {
  parts = run_command("review --results {folder}").stdout.split_text("\n\n").list()
  Map.of(parts[..parts.size - 1], part => (copy part.cut(':').0, copy part))
}

fn is_final(outcomes: Map<Text, Text>, name: Name) -> Bool {
  outcomes.get(name.name) is some(text) and text.starts_with("{name}: finalized")
}

fn without_seeds(text: Str) -> Text {
  text.split_text("seed ").map(part => copy part.trim_chars(ascii_set("0123456789"))).join("")
}

test "a named series comes out as in a full run, and no other is run or changed" (
  attempts: [Attempt; 3],
) {
  set_time_limit(120s)
  with_no_results(() => {
    var assigned = Map<Text, Int>(), before = Map<Text, Text>()
    for round, attempt in attempts {
      set_up(attempt.rows, round, edit assigned, before)
      command = "run --assignments a.csv --shorts s.csv --programs /round{round} --timeout 1s"
      if round > 0 { write_file("full/results.json", saved()) }
      expect run_command("{command} --results full").exit_code < 2

      started = Exec.calls.size
      only = attempt.only.map(name => " --only {name}").join("")
      result = run_command("{command} --results out{only}")
      (after, full) = (outcomes_in("out"), outcomes_in("full"))
      expect after.keys() == full.keys()

      var due = List<List<Text>>()
      for name in Name.all {
        outcome = after[name.name]
        is_logged = result.stderr.contains("series=\"{name}\"")
        if not is_final(before, name) and (attempt.only.is_empty() or attempt.only.has(name)) {
          due.append([["/round{round}/{name}0"], ["/round{round}/{name}1"]])
          expect without_seeds(outcome) == without_seeds(full[name.name])
        } else if before.get(name.name) is some(kept) {
          expect outcome == kept and not is_logged
        } else {
          expect outcome.starts_with("{name}: HELD BACK\n  it hasn't been run") and is_logged
        }
      }

      expect Exec.calls[started..] == due
      held = Name.all.count(name => not is_final(after, name))
      expect result.stdout == "{3 - held} series finalized, {held} held back\n"
      expect result.exit_code == if held == 0 { 0 } else { 1 }
      before = after
    }
  })
}
