fn draw(shorts: Shorts, assigned: Contracts, seed: Seed) -> Allocation {
  require assigned <= shorts.values().sum() <= Int.max_value()

  allocate(shorts, assigned, seed)
}

const three: Shorts = Map.of_pairs([("ann", 60), ("bob", 30), ("cy", 10)])

// If this fails, seeds that were already recorded no longer give their allocations.
test "a recorded seed keeps its result" {
  expect draw(three, 40, 1).values() == [25, 11, 4]
  expect draw(three, 40, 999_999_999_999_999).values() == [25, 13, 2]
}

// Accounts are drawn in the order of their names' bytes. Ignoring case or punctuation, or comparing
// digits as numbers, would give other results. These came from the version in test/draws.py.
test "a recorded seed keeps its result, with names of every kind" {
  // The account, its short, and what it gets of 1,500 contracts and of 40.
  rows: List<(Text, Contracts, Contracts, Contracts)> = [
    ("acct-7", 310, 131, 3),
    ("A-20", 250, 116, 2),
    ("Z9", 120, 60, 2),
    ("A-100", 600, 266, 8),
    ("9", 75, 29, 0),
    ("A100", 410, 193, 5),
    ("É-1", 90, 40, 0),
    ("A-10", 330, 166, 6),
    ("10", 505, 217, 7),
    ("A_3", 180, 87, 2),
    ("a-20", 260, 122, 4),
    ("007", 0, 0, 0),
    ("A.5", 145, 73, 1),
  ]

  shorts: Shorts = Map.of(rows, row => (row.0, row.1))
  expect draw(shorts, 1500, 746_686_078_745_396) == Map.of(rows, row => (row.0, row.2))
  expect draw(shorts, 40, 746_686_078_745_396) == Map.of(rows, row => (row.0, row.3))
}

test "assigning nothing or everything leaves no choice" (seed: Seed) {
  expect draw(three, 0, seed).values() == [0, 0, 0]
  expect draw(three, 100, seed) == three
  expect draw(Shorts(), 0, seed).is_empty()
}

test "the order of the accounts doesn't affect the result" (shorts: List<u8>, seed: Seed) {
  var forward = Shorts(), backward = Shorts()
  for at, short in shorts { forward["account{at}"] = short }
  for at, short in reverse shorts { backward["account{at}"] = short }
  assigned = forward.values().sum() / 2
  expect draw(forward, assigned, seed) == draw(backward, assigned, seed)
}

test "a small assignment is quick to draw from the largest shorts" {
  shorts: Shorts = Map.of_pairs([("ann", Int.max_value() - 1), ("bob", 1)])
  expect draw(shorts, 5, 1).values() == [5, 0]
}

// There are 20 ways to pick 3 of 6 contracts. Each split should come up as often as its ways.
test "every choice of contracts is equally likely" {
  shorts: Shorts = Map.of_pairs([("ann", 1), ("bob", 3), ("cy", 2)])
  ways = [("0 1 2", 3), ("0 2 1", 6), ("0 3 0", 1), ("1 0 2", 1), ("1 1 1", 6), ("1 2 0", 3)]
  var seen = Map<Text, Int>()
  for seed in 0..20_000 {
    seen.increment(draw(shorts, 3, seed).values().map(n => "{n}").join(" "))
  }

  expect seen.size == ways.size
  for (split, count) in ways {
    // Four standard deviations.
    expect (seen[split] - 1000 * count).abs() < 4 * (50 * count * (20 - count)).isqrt()
  }
}
