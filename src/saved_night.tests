// A night whose batch has been run, for the tests of the commands that come after a run.
import server/scenarios { write_file }
import ./scenes { edit_saved, with_input }

with scenarios

// Saved before there were sign-offs. BIRCH and CEDAR each have a draw, and XYZ 40P is held back.
pub const night: [u8] = embed "golden/before_sign_offs.json"

pub const cedar_cause = "output rejected: the total is 25 but 30 were assigned"

pub const night_assignments = """
  series,member,contracts
  XYZ 50C,BIRCH,12
  XYZ 50C,ACME,70
  "ABC 1,200P",DELTA,0
  "ABC 1,200P",CEDAR,30
  "ABC 1,200P",BIRCH,3
  "ABC 1,200P",ACME,5
  XYZ 40P,ACME,3

  """

pub const night_shorts = """
  series,member,account,contracts
  XYZ 50C,BIRCH,B-7,20
  XYZ 50C,BIRCH,B-9,10
  XYZ 50C,ACME,A9,60
  XYZ 50C,ACME,A10,40
  XYZ 50C,ACME,A3,5
  "ABC 1,200P",DELTA,D1,4
  "ABC 1,200P",CEDAR,C-1,25
  "ABC 1,200P",CEDAR,C-2,25
  "ABC 1,200P",BIRCH,B-7,8
  "ABC 1,200P",ACME,A9,5
  XYZ 40P,ACME,A9,2

  """

pub const sign_birch = `sign --results out --member BIRCH --by "Night desk"`
pub const sign_cedar = "sign --results out --member CEDAR --by Ann"
pub const run_release = "release --results out"
pub const run_notice = "notice --results out --release"

pub fn with_night(scene: fn()) {
  with_input(night_assignments, night_shorts, () => {
    Exec.only_scripts = true
    write_file("out/results.json", night)
    scene()
  })
}

// Leaves BIRCH's draw in XYZ 50C sound, but not what its seed gives.
pub fn spoil_draw() { edit_saved(`"B-7":7,"B-9":5`, `"B-7":8,"B-9":4`) }
