import ./samples { assignment_of }

fn answer(output: [u8]) -> Allocation { read_answer(output, assignment_of(7)) }

expect write_request("XYZ 50C", assignment_of(7))
  == "series XYZ 50C\nmember M1\nassigned 7\nshort ann 6\nshort bob 4\n"

test "spacing, line endings and the order of lines don't matter" {
  output = each("ann 5\nbob 2\n", "bob 2\nann 5", "\n  ann\t5 \r\n\r\nbob     2\r\n")
  expect answer(output) == Map.of_pairs([("ann", 5), ("bob", 2)])
}

test "a line has to be an account and a whole number" {
  line = each("bob", "bob 2 x", "bob,2", "bob 2.0", "bob two", "bob 9223372036854775808")
  expect answer("ann 5\n{line}\n") fails Rejection.malformed(2)
}

test "other output that can't be used is rejected" {
  expect answer("ann 8\nbob -1\n") fails Rejection.negative(2)
  expect answer("ann 5\n\nann 2\n") fails Rejection.repeated(3)
  expect answer([0xff]) fails Rejection.not_utf8
  expect answer("") fails Rejection.flawed(:wrong_total(0, 7))
}

test "a rejection says what was wrong, for the log and the review" {
  (output, message) = each(
    ("ann 8\nbob -1\n", "line 2 has a negative number"),
    ("ann 5\nann 2\n", "line 2 repeats an account"),
    ("ann\n", "line 1 isn't an account and a whole number"),
    ("ann 7\n", "ann is given 7 but is short 6"),
  )
  expect answer(output) fails Rejection(rejection) and rejection.text() == message
}

type Account = ann | bob | eve
type Small = Int where -1 <= it <= 7

test "output is accepted exactly when it follows the rules" (
  first: (Account, Small),
  rest: List<(Account, Small)>,
) {
  lines = [first] + rest.first_items(2)
  assigned = max(lines.sum(line => line.1) + each(-1, 0, 1), 0)
  is_right = lines.sum(line => line.1) == assigned and lines.all(((account, n)) => {
    is_within_short = account is :ann and n <= 6 or account is :bob and n <= 4
    n >= 0 and is_within_short and lines.count(other => other.0 == account) == 1
  })

  output = lines.map(((account, n)) => "{account.name} {n}\n").join("")
  if is_right {
    expected: Allocation = Map.of(lines, ((account, n)) => ("{account.name}", Contracts(n)))
    expect read_answer(output, assignment_of(assigned)) == expected
  } else {
    expect read_answer(output, assignment_of(assigned)) fails Rejection(_)
  }
}

test "no output makes the runner panic" (output: List<u8>) {
  _ = answer(output) catch _ {}
}
