import ./samples { assignment_of }

// Series A is finalized, and B is held back.
fn sample_results() -> Results {
  assignments: List<Assignment> = [assignment_of(7)]
  share = Share.from_output(assignments[0], "ann 5\nbob 2")
  var results = Results.new()
  for name in ["A", "B"] {
    results.hold_back(Finalization.begin(Series { name, assignments }), ["why"])
  }

  finalized = Finalized { at: Moment.epoch(), shares: [share] }
  results.commit(Finalization.begin(Series { name: "A", assignments }), finalized)
  results
}

test "a series that was held back can be finalized later" {
  results = sample_results()
  expect results.is_finalized("A") and not results.is_finalized("B")
  expect results.series["B"] == :held_back(HeldBack { reasons: ["why"] })
}

test "results read back as they were written" {
  expect json.decode_strict<Results>(json.encode(sample_results())) == sample_results()
}

test "results whose allocations break the rules can't be read" {
  lines = each(`"ann":5,"bob":3`, `"ann":5,"eve":2`, `"ann":7,"bob":0`, `"ann":8,"bob":-1`)
  edited = json.encode(sample_results()).replace(`"ann":5,"bob":2`, lines)
  expect json.decode_strict<Results>(edited) fails json.Error { .. }
}
