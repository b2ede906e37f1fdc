// The notice command.
import server/scenarios { CommandResult, run_command }
import ./saved_night { run_notice, run_release, sign_birch, spoil_draw, with_night }
import ./scenes { edit_saved, refused, run_batch, saved }

with scenarios

fn printed(rows: [Text]) -> CommandResult {
  header = "release,series,member,account,contracts,seed\n"
  CommandResult { stdout: header + rows.map(row => "{row}\n").join("") }
}

test "a notice has a row for each account that gets contracts, and stays the same" {
  with_night(() => {
    acme: List<Text> = [
      `1,"ABC 1,200P",ACME,A9,5,`,
      "1,XYZ 50C,ACME,A10,10,",
      "1,XYZ 50C,ACME,A9,60,",
    ]
    birch: List<Text> = [`1,"ABC 1,200P",BIRCH,B-7,3,`]
    for command in [run_release, sign_birch, run_batch, run_release] {
      _ = run_command(command)
      before = saved()
      expect run_command("{run_notice} 1 --member ACME") == printed(acme)
      expect run_command("{run_notice} 1 --member BIRCH") == printed(birch)
      expect run_command("{run_notice} 1 --member DELTA") == printed([])
      expect run_command("{run_notice} 1") == printed(acme + birch)
      expect saved() == before
    }

    expect run_command("{run_notice} 2")
      == printed(["2,XYZ 50C,BIRCH,B-7,7,244273340065226", "2,XYZ 50C,BIRCH,B-9,5,244273340065226"])
  })
}

test "there's no notice for a missing release, or for a member who isn't in it" {
  with_night(() => {
    expect run_command("{run_notice} 1") == refused("there's no release 1")
    expect run_command(run_release).exit_code == 1
    for number in [2, 0, -1] {
      expect run_command("{run_notice} {number}") == refused("there's no release {number}")
    }

    for member in ["CEDAR", "acme", "ACM", ""] {
      expect run_command("{run_notice} 1 --member '{member}'")
        == refused("there's no release 1 for {member}")
    }
  })
}

test "a notice quotes only commas and quotes, and names are in the order of their bytes" {
  with_night(() => {
    edit_saved(`"XYZ 50C"`, `"ABC 1"`)
    edit_saved(`"ACME"`, `"acme"`)
    edit_saved(`"A9"`, `"\"é\""`)
    edit_saved(`"A10"`, `"='A';#"`)
    expect run_command(run_release).stdout.lines()[1..4]
      == ["  BIRCH: 1 series", "  DELTA: 1 series", "  acme: 2 series"]
    expect run_command("{run_notice} 1") == printed([
      `1,"ABC 1,200P",BIRCH,B-7,3,`,
      `1,ABC 1,acme,"""é""",60,`,
      `1,ABC 1,acme,='A';#,10,`,
      `1,"ABC 1,200P",acme,"""é""",5,`,
    ])
  })
}

test "a draw that was altered after its release isn't sent out with its seed" {
  with_night(() => {
    expect run_command(sign_birch).exit_code == 0 and run_command(run_release).exit_code == 1
    acme = run_command("{run_notice} 1 --member ACME")
    spoil_draw()
    expect run_command("{run_notice} 1 {each("", "--member BIRCH")}")
      == refused("the results in out are damaged: BIRCH's draw in XYZ 50C doesn't match its seed")
    expect acme.exit_code == 0 and run_command("{run_notice} 1 --member ACME") == acme
  })
}
