// The review command.
import server/scenarios { CommandResult, run_command, start_command, write_file }
import ./saved_night { cedar_cause, run_release, sign_birch, sign_cedar, spoil_draw, with_night }
import ./scenes {
  first_version, install, refused, run_batch, run_review, saved, shorts, with_batch,
}

with scenarios

test "the review shows each allocation, how it was made, and what was held back" {
  with_batch(() => {
    install("M1", "ann 6\nbob 1\n")
    install("M2", "\u{1b}[2J 3\n")
    write_file("s.csv", shorts.replace("dee,5", "dee,1\nA,M1,nobody,0"))
    seed = run_command(run_batch).stderr
      .words()
      .filter_map(word => word.strip_prefix("seed=")?.to_int())[0]
    why = "output rejected: \u{fffd}[2J isn't one of the member's accounts in this series"
    stdout = """
      A: finalized
        M1: 7 assigned, allocated by its program
          account  short  allocated
          ann          6          6
          bob          4          1
          nobody       0          0
        M2: 3 assigned, allocated at RANDOM with seed {seed} ({why})
          account  short  allocated
          cy           3          3

      B: HELD BACK
        M3: it's assigned 2 but its customers are short 1

      1 series finalized, 1 held back

      """
    expect run_command(run_review) == CommandResult { exit_code: 1, stdout }
  })
}

test "the review shows 0 for an account that the program left out" {
  with_batch(() => {
    write_file("s.csv", "{shorts}B,M3,eve,9\n")
    expect run_command(run_batch).exit_code == 0
    expect run_command(run_review).stdout.lines().has("    eve          9          0")
  })
}

test "the review notices a random allocation that its seed doesn't give" {
  with_batch(() => {
    expect run_command(run_batch).exit_code == 0

    // Passes M1's answer off as a draw. Seed 1 gives ann 4 and bob 3.
    write_file(
      "out/results.json",
      saved().replace(`"ann":3,"bob":4}`, `"ann":3,"bob":4},"fallback":{"cause":"x","seed":1}`),
    )
    review = run_command(run_review)
    expect review.exit_code == 1 and review.stdout.contains("WRONG")
  })
}

test "results that the first version saved still pass the review" {
  with_batch(() => {
    write_file("out/results.json", first_version)
    review = run_command(run_review)
    expect review.exit_code == 0 and review.stdout.ends_with("\n2 series finalized, 0 held back\n")
    expect review.stdout.count("allocated at RANDOM") == 2
  })
}

test "the review draws every seed again, and marks just the allocations that don't match" {
  with_batch(() => {
    (honest, altered, heading) = each(
      (`"B-7":8,"B-9":4`, `"B-7":9,"B-9":3`, "  BIRCH:"),
      (`"C-1":14,"C-2":16`, `"C-1":16,"C-2":14`, "  CEDAR:"),
    )
    write_file("out/results.json", first_version.replace(honest, altered))
    review = run_command(run_review)
    expect review.exit_code == 1 and review.stdout.count("WRONG") == 1
    expect review.stdout.cut_text("\n    WRONG").0.lines().last() is some(line)
      and line.starts_with(heading)
    expect review.stdout.ends_with("\nrandom allocations that don't match their seeds: 1\n")
  })
}

test "a review that can't be printed says so" {
  with_batch(() => {
    write_file("out/results.json", first_version)
    process = start_command(run_review, has_piped_output: true)
    process.close_output()
    expect process.wait_for_exit(10s) == 3
    expect process.stderr().starts_with("allocate: the report is incomplete: ")
  })
}

test "there's nothing to review before a run" {
  with_batch(() => {
    expect run_command(run_review) == refused("there are no results in out")
  })
}

test "the exceptions are the unsigned draws and the held-back series" {
  with_night(() => {
    expect run_command(sign_birch).exit_code == 0
    if each(true, false) { expect run_command(run_release).exit_code == 1 }
    stdout = """
      ABC 1,200P: finalized
        CEDAR: 30 assigned, allocated at RANDOM with seed 94401502312008 ({cedar_cause})
          account  short  allocated
          C-1         25         15
          C-2         25         15

      XYZ 40P: HELD BACK
        ACME: it's assigned 3 but its customers are short 2

      2 series finalized, 1 held back

      """
    expect run_command("{run_review} --exceptions") == CommandResult { exit_code: 1, stdout }
  })
}

test "the exceptions end as the full review does, and include a released draw that's wrong" {
  with_night(() => {
    write_file("out/results.json", saved().cut_text(`,"XYZ 40P"`).0 + `}}`)
    summary = "2 series finalized, 0 held back\n"
    unsigned = run_command("{run_review} --exceptions")
    expect unsigned.exit_code == 0 and unsigned.stdout.count("at RANDOM") == 2

    for command in [sign_birch, sign_cedar, run_release] {
      expect run_command(command).exit_code == 0
    }

    expect run_command("{run_review} --exceptions") == CommandResult { stdout: summary }

    spoil_draw()
    stdout = """
      XYZ 50C: finalized
        BIRCH: 12 assigned, allocated at RANDOM with seed 244273340065226 (timed out after 2s)
          WRONG: that seed gives a different allocation
          signed off by Night desk
          in release 1
          account  short  allocated
          B-7         20          8
          B-9         10          4

      {summary}random allocations that don't match their seeds: 1

      """
    expect run_command("{run_review} --exceptions") == CommandResult { exit_code: 1, stdout }
  })
}
