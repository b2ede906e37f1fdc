// What a member's program reads and writes. README.md describes both formats.
import ./checks
import ./positions { Allocation, Assignment, Contracts }

// Why a program's output was rejected. Lines count from 1.
pub type Rejection =
  | too_long
  | not_utf8
  | malformed(line: Int)
  | negative(line: Int)
  | repeated(line: Int)
  | flawed(checks.Flaw)

Rejection is Shown {
  fn text(self) -> Text {
    match self {
      :too_long => "it's too long"
      :not_utf8 => "it isn't UTF-8"
      :malformed(line) => "line {line} isn't an account and a whole number"
      :negative(line) => "line {line} has a negative number"
      :repeated(line) => "line {line} repeats an account"
      :flawed(flaw) => flaw.text()
    }
  }
}

// Returns the program's input.
pub fn write_request(series: Str, assignment: Assignment) -> Text {
  var request = "series {series}\nmember {assignment.member}\nassigned {assignment.contracts}\n"
  for account, short in assignment.shorts { request.add("short {account} {short}\n") }
  request
}

// A program that never stops writing mustn't use up the runner's memory. A right answer has at most
// one line for each account, so this leaves plenty of room for padding.
pub fn max_answer_bytes(assignment: Assignment) -> Int {
  65_536 + assignment.shorts.keys().sum(account => account.size + 256)
}

// Whether the output's lines, apart from blank ones, are the allocation's entries in order.
pub spec fn says(output: [u8], allocation: Allocation) -> Bool {
  output.utf8() is some(text) and lists(text.lines(), allocation)
}

spec fn lists(lines: [Str], allocation: Allocation) -> Bool {
  entries = allocation.entry_list()
  not_blank(lines).size == entries.size
    and every i, line in not_blank(lines) { spells(line, entries[i].key, entries[i].value) }
}

spec fn not_blank(lines: [Str]) -> [Str] { lines.filter(line => not line.is_blank()) }

spec fn spells(line: Str, account: Str, contracts: Int) -> Bool {
  line.word_list() is [name, digits] and name == account and parsed_int(digits) == contracts
}

pub spec fn is_right_answer(output: [u8], assignment: Assignment) -> Bool {
  any allocation: Allocation {
    says(output, allocation) and checks.is_sound(allocation, assignment)
  }
}

// Reads and checks the program's output.
pub fn read_answer(output: [u8], assignment: Assignment) -> Allocation {
  claim succeeds == is_right_answer(output, assignment)
  claim if succeeds { says(output, result) and checks.is_sound(result, assignment) }

  allocation = parse_lines(output.utf8() else fail Rejection.not_utf8)
  if checks.find_flaw(allocation, assignment) is some(flaw) { fail Rejection.flawed(flaw) }
  allocation
}

fn parse_lines(output: Str) -> Allocation {
  claim if succeeds { lists(output.lines(), result) }
  claim every meant: Allocation {
    if lists(output.lines(), meant) { succeeds and result.entry_list() == meant.entry_list() }
  }

  spec lines = output.lines()
  var allocation = Allocation()
  for index, text in output.lines() {
    invariant lists(lines[..index], allocation)

    // What has been read is the start of any allocation that the output lists.
    invariant every meant: Allocation {
      if lists(lines, meant) { allocation.entry_list().is_prefix_of(meant.entry_list()) }
    }

    if text.is_blank() { continue }

    // This line is the next entry of any allocation that the output lists.
    prove not_blank(lines) == not_blank(lines[..index]) + [text] + not_blank(lines[index + 1..])
    prove every meant: Allocation {
      if lists(lines, meant) {
        meant.entry_list().get(allocation.size) is some(next) and spells(text, next.key, next.value)
      }
    }

    line = index + 1
    [account, digits] = text.words().list() else fail Rejection.malformed(line)
    number = digits.to_int() else fail Rejection.malformed(line)
    contracts = Contracts.of(number) else fail Rejection.negative(line)
    if allocation.has(account) { fail Rejection.repeated(line) }
    allocation[account] = contracts
  }

  allocation
}
