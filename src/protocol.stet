// What a member's program reads and writes. README.md describes both formats.
import ./checks
import ./positions { Allocation, Assignment, Contracts }

// Why a program's output was rejected. Lines count from 1.
pub type Rejection =
  | too_long
  | not_utf8
  | malformed(line: Int)
  | negative(line: Int)
  | repeated(line: Int)
  | flawed(checks.Flaw)

Rejection is Shown {
  fn text(self) -> Text {
    match self {
      :too_long => "it's too long"
      :not_utf8 => "it isn't UTF-8"
      :malformed(line) => "line {line} isn't an account and a whole number"
      :negative(line) => "line {line} has a negative number"
      :repeated(line) => "line {line} repeats an account"
      :flawed(flaw) => flaw.text()
    }
  }
}

// Returns the program's input.
pub fn write_request(series: Str, assignment: Assignment) -> Text {
  var request = "series {series}\nmember {assignment.member}\nassigned {assignment.contracts}\n"
  for account, open in assignment.shorts { request.add("short {account} {open}\n") }
  request
}

// A program that never stops writing mustn't use up the runner's memory. A right answer has at most
// one line for each account, so this leaves plenty of room for padding.
pub fn max_answer_bytes(assignment: Assignment) -> Int {
  65_536 + assignment.shorts.keys().sum(account => account.size + 256)
}

// Reads and checks the program's output.
pub fn read_answer(output: [u8], assignment: Assignment) -> Allocation {
  claim if succeeds { checks.is_sound(result, assignment) }

  allocation = parse_lines(output.utf8() else fail Rejection.not_utf8)
  if checks.find_flaw(allocation, assignment) is some(flaw) { fail Rejection.flawed(flaw) }
  allocation
}

fn parse_lines(output: Str) -> Allocation {
  var allocation = Allocation()
  for index, text in output.lines() {
    if text.is_blank() { continue }
    line = index + 1
    [account, digits] = text.words().list() else fail Rejection.malformed(line)
    number = digits.to_int() else fail Rejection.malformed(line)
    contracts = Contracts.of(number) else fail Rejection.negative(line)
    if allocation.has(account) { fail Rejection.repeated(line) }
    allocation[account] = contracts
  }

  allocation
}
