import clock { FakeRandom }
import system { FakeLog }
import ./results { HeldBack, Outcome }
import ./samples { assignment_of }

with Log = FakeLog.new(), Random = FakeRandom.new()

const right_answer = Ending.answered("ann 3\nbob 4\n".bytes)

// Settles a series in which M1's program gives a right answer, and M2's ends as given.
fn outcome_of(ending: Ending, contracts: u8 = 7) -> Outcome {
  var results = Results.new()
  series = Series { name: "A", assignments: [assignment_of(7), assignment_of(contracts, "M2")] }
  settle(edit results, series, [right_answer, ending])
  results.series["A"]
}

fn shares_of(ending: Ending) -> List<Share> {
  :finalized(finalized) = outcome_of(ending) else panic("it was held back")
  finalized.shares
}

test "right answers are finalized as they were given" {
  shares = shares_of(:answered("ann 6\nbob 1\n".bytes))
  expect shares.map(share => share.allocation.values().sum()) == [7, 7]
  expect shares.map(share => Int(share.allocation["ann"])) == [3, 6]
  expect shares.all(share => share.fallback is none) and Log.lines.is_empty()
}

test "only the member that failed gets a random allocation, and its seed is recorded" {
  Random.below.answer_next(42)
  shares = shares_of(:failed("timed out"))
  expect shares[0] == Share.from_output(assignment_of(7), "ann 3\nbob 4\n")
  expect shares[1]
    == Share.at_random(assignment_of(7, "M2"), Fallback { cause: "timed out", seed: 42 })
  expect Log.lines == [`warn: random fallback series="A" member="M2" seed=42 cause="timed out"`]
}

test "each random allocation has a seed of its own, from too many to try them all" {
  Random.below.answer_next(999_999_999_999_999)
  Random.below.answer_next(0)
  var results = Results.new()
  series = Series { name: "A", assignments: [assignment_of(7), assignment_of(7, "M2")] }
  settle(edit results, series, [:failed("timed out"), :answered("nonsense".bytes)])
  :finalized(finalized) = results.series["A"] else panic("it was held back")
  expect finalized.shares.filter_map(share => share.fallback?.seed) == [999_999_999_999_999, 0]
  expect Random.below.calls.map(call => call.args.n) == [Int(10).pow(15), Int(10).pow(15)]
}

test "rejected output is logged, and replaced by a random allocation" {
  Random.below.answer_next(42)
  why = "the total is 6 but 7 were assigned"
  expect shares_of(:answered("ann 6".bytes))[1].fallback
    == Fallback { cause: "output rejected: {why}", seed: 42 }
  expect Log.lines == [
    "warn: output rejected series=\"A\" member=\"M2\" cause=\"{why}\"",
    "warn: random fallback series=\"A\" member=\"M2\" seed=42 cause=\"output rejected: {why}\"",
  ]
}

test "a series is held back if a member has too few shorts, whatever its program did" {
  ending = each(Ending.answered("ann 7\nbob 4".bytes), :failed("timed out"))
  reason = "M2: it's assigned 11 but its customers are short 10"
  expect outcome_of(ending, 11) == :held_back(HeldBack { reasons: [reason] })
  expect Log.lines == ["error: series held back series=\"A\" reason=\"{reason}\""]
}

test "shorts that aren't what's open are a member's only reason, however its program ended" {
  var results = Results.new()
  open = each(0, 9, 11)
  series = Series {
    name: "A",
    assignments: [assignment_of(each(0, 7, 11))],
    stated_open: Map.of_pairs([("M1", open)]),
  }

  ending = each(right_answer, :answered("nonsense".bytes), :failed("timed out"), :incomplete("why"))
  settle(edit results, series, [ending])
  reason = "M1: it has {open} open but its customers are short 10"
  expect results.series["A"] == :held_back(HeldBack { reasons: [reason] })
  expect Log.lines == ["error: series held back series=\"A\" reason=\"{reason}\""]
}

test "a series is held back if a program didn't get its turn" {
  expect outcome_of(:incomplete("why")) == :held_back(HeldBack { reasons: ["M2: why"] })
}
