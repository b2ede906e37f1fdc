// Runs generated nights through the real main, and compares them with a plain model of the rules.
import csv
import exec
import server/scenarios { CommandResult, run_command, write_file }
import ./main

with scenarios

// Each program gives the same answer in every series, so any other assignment gets a draw.
table Member | answer: Str          | total: Int {
  ash        | ""                   | 0
  birch      | "birch1 2\nbirch2 0" | 2
  cedar      | "cedar2 1\ncedar1 2" | 3
}

// A series is held back until its shorts arrive.
type Series = calls | puts | weekly
type Step = retry_with(Series) | sign(Member) | release
type Few = Int where 0 <= it <= 3

data Allocation {
  member: Member,
  series: Series,
  assigned: Int,
  is_finalized: Bool = false,
  is_signed: Bool = false,
  release: Int? = none,
}

fn Allocation.is_draw(self) -> Bool { @assigned != @member.total }

fn run_batch(model: [Allocation]) {
  var assignments = "series,member,contracts,open\n", shorts = "series,member,account,contracts\n"

  // The run would be refused if a series had no row at all.
  for series in Series.all { shorts.add("{series},OTHER,nobody,0\n") }
  for item in model.reversed() {
    names = "{item.series},{item.member}"
    assignments.add("{names},{item.assigned},4\n")
    if item.is_finalized {
      shorts.add("{names},{item.member}2,2\n{names},{item.member}1,2\n")
    }
  }

  write_file("a.csv", assignments)
  write_file("s.csv", shorts)
  run = run_command("run --results r --assignments a.csv --shorts s.csv --programs /bin")
  expect run.exit_code < 2
}

fn sign(edit model: List<Allocation>, member: Member) {
  var count = 0
  for edit item in model {
    if item.member == member and item.is_finalized and item.is_draw() and not item.is_signed {
      item.is_signed = true
      count += 1
    }
  }

  result = run_command("sign --results r --member {member} --by Ann")
  if count == 0 {
    expect result.exit_code == 2 and result.stdout == ""
  } else {
    expect result == CommandResult { stdout: "{member}: {count} signed off\n" }
  }
}

// Returns whether anything was ready.
fn release(edit model: List<Allocation>, number: Int) -> Bool {
  for edit item in model {
    if item.is_finalized and item.release is none and (item.is_signed or not item.is_draw()) {
      item.release = number
    }
  }

  is_used = model.any(item => item.release == number)
  var stdout: Text = if is_used { "release {number}\n" } else { "nothing to release\n" }
  for member in Member.all {
    count = model.count(item => item.member == member and item.release == number)
    if count > 0 { stdout.add("  {member}: {count} series\n") }
  }

  waiting = model.count(item => item.is_finalized and item.release is none)
  held = model.count(item => item.member == :ash and not item.is_finalized)
  stdout.add("draws waiting: {waiting}, series held back: {held}\n")
  expect run_command("release --results r")
    == CommandResult { exit_code: if waiting + held == 0 { 0 } else { 1 }, stdout }
  is_used
}

fn check_notice(model: [Allocation], number: Int, member: Member) -> List<List<Text>> {
  result = run_command("notice --results r --release {number} --member {member}")
  due = model.filter(item => item.member == member and item.release == number)
  if due.is_empty() {
    expect result.exit_code == 2 and result.stdout == ""
    return []
  }

  expect result.exit_code == 0
  rows = copy csv.rows(result.stdout, ',')[1..]
  expect rows.is_sorted()
  var totals = Map.of(due, item => (item.series.name, 0))
  for row in rows {
    [release, series, name, account, contracts, seed] = row else panic("a row has six cells")
    expect release == "{number}" and name == member.name and account.starts_with(name)
    expect due.any(item => item.series.name == series and item.is_draw() == (seed != ""))
    expect contracts != "0"
    totals[series] += contracts.to_int() else panic("it's a number")
  }

  expect due.all(item => totals[item.series.name] == item.assigned)
  rows
}

// These finish any night, with as many releases as they can.
fn closing_steps() -> List<Step> {
  retries = Series.all.map(series => Step.retry_with(series))
  sign_offs = Member.all.map(member => Step.sign(member))
  (retries + sign_offs).flat_map(step => [step, :release])
}

test "each allocation is released once, as soon as it's ready, and its notice never changes" (
  assigned: [[Few; 3]; 3],
  steps: List<Step>,
) {
  set_time_limit(120s)
  scenarios.run(main.main, autostart: false, () => {
    var model = List<Allocation>(), sent = List<Text>()
    for i, member in Member.all {
      Exec.register("/bin/{member}", exec.Script { steps: [:stdout(member.answer)] })
      for j, series in Series.all {
        model.push(Allocation { member, series, assigned: assigned[i][j] })
      }
    }

    run_batch(model)
    for step in steps + closing_steps() {
      match step {
        :retry_with(series) => {
          for edit item in model {
            if item.series == series { item.is_finalized = true }
          }

          run_batch(model)
        }
        :sign(member) => sign(edit model, member)
        :release => if release(edit model, sent.size + 1) {
          sent.push(run_command("notice --results r --release {sent.size + 1}").stdout)
        }
      }
    }

    expect model.all(item => item.release is not none)
    for at, text in sent {
      expect run_command("notice --results r --release {at + 1}") == CommandResult { stdout: text }
      expect csv.rows(text, ',')[1..]
        == Member.all.flat_map(member => check_notice(model, at + 1, member))
    }

    expect run_command("notice --results r --release {sent.size + 1}").exit_code == 2
  })
}
