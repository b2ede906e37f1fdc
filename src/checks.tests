import ./samples { assignment_of }

fn flaw_in(lines: [(Text, Contracts)]) -> Flaw? {
  find_flaw(Map.of_pairs(copy lines), assignment_of(7))
}

test "an allocation may leave accounts out, give them nothing or use up their shorts" {
  expect flaw_in([("bob", 4), ("ann", 3)]) is none
  expect find_flaw(Map.of_pairs([("ann", 6)]), assignment_of(6)) is none
  expect find_flaw(Map.of_pairs([("ann", 0)]), assignment_of(0)) is none
}

test "each flaw is named" {
  expect flaw_in([("ann", 6), ("eve", 1)]) == :unknown_account("eve")
  expect flaw_in([("ann", 6), ("bob", 1), ("eve", 0)]) == :unknown_account("eve")
  expect flaw_in([("ann", 7)]) == :over_short("ann", 7, 6)
  expect flaw_in([("ann", 6)]) == :wrong_total(6, 7)
  expect flaw_in([("ann", 6), ("bob", 2)]) == :wrong_total(8, 7)
  expect flaw_in([]) == :wrong_total(0, 7)
}

test "numbers that would overflow a total are refused" {
  most = Int.max_value()
  expect flaw_in([("ann", most), ("bob", most)]) == :over_short("ann", most, 6)
  expect Assignment.of("M1", 1, Map.of_pairs([("ann", most), ("bob", 1)])) is none
}
