// What the tests that run the real main on a simulated machine share. Each of those is in the
// .tests file of its subject. The scripts in test/ run real programs.
import exec { Script }
import io
import server/scenarios { CommandResult, read_file, write_file }
import ./main

with scenarios

pub const run_batch = "run --assignments a.csv --shorts s.csv --programs /bin --results out"
pub const run_review = "review --results out"

// The first version of this program saved this for the batch in example/. Don't make it again.
pub const first_version: [u8] = embed "golden/first_version.json"

// Starts with these two input files, no results and no programs.
pub fn with_input(assignments_csv: Str, shorts_csv: Str, scene: fn()) {
  files = [("a.csv", assignments_csv.bytes), ("s.csv", shorts_csv.bytes)]
  scenarios.run(main.main, autostart: false, files: files, scene)
}

pub fn install(member: Str, output: Str, time: Duration = 1s) {
  Exec.register("/bin/{member}", Script { steps: [:read_to_end, :sleep(time), :stdout(output)] })
}

pub fn saved() -> Text {
  read_file("out/results.json") else panic("nothing was saved")
}

pub fn edit_saved(from: Str, to: Str) {
  expect saved().contains(from)
  write_file("out/results.json", saved().replace(from, to))
}

pub fn refused(message: Str) -> CommandResult {
  CommandResult { exit_code: 2, stderr: "allocate: {message}\n" }
}

pub fn refused_as_lacking(names: [Str]) -> CommandResult {
  listed = names.map(name => "\"{name}\"").join(" or ")
  refused("s.csv has no series {listed}, in which a.csv assigns contracts")
}

// No program was started, and the results folder wasn't even created.
pub fn expect_nothing_done() {
  expect Exec.calls.is_empty()
  scenarios.main_host().run_function(() => { expect not io.exists("out") })
}

// A small batch, for the tests of a run.

pub const assignments = "series,member,contracts\nA,M1,7\nA,M2,3\nB,M3,2\n"

pub const shorts = """
  series,member,account,contracts
  A,M1,ann,6
  A,M1,bob,4
  A,M2,cy,3
  B,M3,dee,5

  """

// Starts with the small batch, and programs that all answer correctly.
pub fn with_batch(scene: fn()) {
  with_input(assignments, shorts, () => {
    install("M1", "ann 3\nbob 4\n")
    install("M2", "cy 3\n")
    install("M3", "dee 2\n")
    scene()
  })
}
