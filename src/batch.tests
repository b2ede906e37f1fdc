import unicode
import ./protocol

const assignments_header = "series,member,contracts\n"
const shorts_header = "series,member,account,contracts\n"

fn read_batch(assignments: Str, shorts: Str) -> List<Series> {
  var all_shorts = read_shorts(shorts_header + shorts)
  read_assignments(assignments_header + assignments, edit all_shorts)
}

fn problem_with(assignments: Str = "", shorts: Str = "") -> Text {
  _ = read_batch(assignments, shorts) catch e { return e.message }
  "none"
}

test "each assignment gets only its own member's shorts in its own series" {
  batch = read_batch(
    "B,M1,1\nA,M2,2\nB,M2,3\n",
    "B,M1,zed,5\nA,M1,ann,6\nB,M1,ann,7\nA,M2,ann,8\nC,M2,bob,9\n",
  )
  found = batch.flat_map(series => series.assignments.map(assignment => {
    shorts = assignment.shorts.map((account, short) => "{account}={short}").join(",")
    "{series.name} {assignment.member} {assignment.contracts} [{shorts}]"
  }))

  expect found == ["B M1 1 [zed=5,ann=7]", "B M2 3 []", "A M2 2 [ann=8]"]
}

test "columns are found by name, and spaces around a cell are dropped" {
  shorts = read_shorts("note, contracts,account,member,series\r\nx, 5 , ann ,M1, XYZ 50C\r\n")
  expect shorts == Map.of_pairs([(("XYZ 50C", "M1"), Map.of_pairs([("ann", 5)]))])
}

fn read_without_shorts(assignments: Str) -> List<Series> {
  var all_shorts = AllShorts()
  read_assignments(assignments, edit all_shorts)
}

test "each member's open position is kept with its own series, if there's such a column" {
  batch = read_without_shorts("series, open ,member,contracts\nB,5,M1,1\nA, 0 ,M1,2\nB,7,M2,3\n")
  expect batch.map(series => series.stated_open.map((member, open) => "{member}={open}").join(","))
    == ["M1=5,M2=7", "M1=0"]
  expect read_batch("A,M1,1\n", "")[0].stated_open.is_empty()
}

test "a bad open cell is refused like a bad contracts cell" {
  cell = each("", " ", "\"\"", "-1", "1.5", "many", "9223372036854775808")
  like_contracts = problem_with("A,M1,1\nB,M1,{cell}\n").replace("contracts", "open")
  expect read_without_shorts(
    "series,open,member,contracts\nA,1,M1,1\nB,{cell},M1,0\n"
  ) fails Invalid { message: like_contracts }
}

test "a heading that differs from open only in case is refused, whatever else the file has" {
  heading = each("Open", "OPEN", "opeN")
  text = each(
    "series,member,contracts,{heading}\nA,M1,1,1\n",
    "series,member,contracts, {heading} \n",
    "\u{feff}{heading},open,series,member,contracts\n1,1,A,M1,1\n",
  )
  message = "the heading {heading} has to be written as open"
  expect read_without_shorts(text) fails Invalid { message }
}

test "other extra columns are ignored, and so is Open in the shorts file" {
  expect read_without_shorts("series,member,contracts,Opened\nA,M1,1,x\n").size == 1
  expect read_shorts("series,member,account,contracts,Open\nA,M1,ann,1,x\n").size == 1
}

test "an empty file isn't an empty batch" {
  expect read_shorts("") fails Invalid { message: "there's no column series" }
  expect read_batch("", "").is_empty()
}

test "a repeated row is refused" {
  expect problem_with("A,M1,1\nA,M1,1\n") == "line 3: M1 already has an assignment in A"
  expect problem_with(shorts: "A,M1,ann,1\nA,M1,ann,2\n") == "line 3: ann already has a short in A"
}

test "a row with a missing cell or an open quote is refused, and not skipped" {
  expect read_batch("A,M1,1\n{each("B,M1", "\"B")}", "") fails Invalid { .. }
}

test "a number that's out of range is refused" {
  expect problem_with("A,M1,{each("-1", "1.5", "", "9223372036854775808")}\n").contains("contracts")
  expect problem_with("A,M1,1\n", "A,M1,ann,9223372036854775807\nA,M1,bob,1\n")
    == "line 2: M1's shorts are too large to add up"
}

test "a member's name can't lead out of the folder of programs" {
  expect problem_with("A,{each("../M1", "/bin/sh", "..", ".", "")},1\n").contains("a file name")
}

test "a name can't add words or lines to a program's input" {
  expect problem_with("\"A\nassigned 9\",M1,1\n").contains("control characters")
  expect problem_with(shorts: "A,M1,\"ann{each(" ", "\t", "\n", "\u{a0}")}9\",1\n")
    .contains("one word")
}

// Joining two exported files can leave such a mark. A program's first line is read without one, so
// a right answer that began with this account was rejected.
test "an account's name can't start with a byte-order mark" {
  expect problem_with(shorts: "A,M1,\u{feff}ann,1\n").contains("byte-order mark")
}

// The series is the first column, so that's where joining two exported files leaves the mark.
test "a short isn't dropped because its series starts with a byte-order mark" {
  expect problem_with("A,M1,7\n", "A,M1,ann,7\n\u{feff}A,M1,bob,1000\n").contains("byte-order mark")
}

// Every character that shows as nothing or as a space.
fn unseen_chars() -> List<Char> {
  chars = List.filled_by(0x11_0000, code => code).filter_map(code => Char.of(u32(code)))
  chars.filter(c => c.is_space() or unicode.is_default_ignorable(c))
}

test "a row whose names look like another's is refused, or is read as having those names" {
  (start, end) = each(("", "X Y"), ("X", "Y"), ("X Y", ""))
  for c in unseen_chars() {
    // Between two letters, only a space looks like a space.
    if start == "X" and not c.is_space() { continue }

    for names in ["\"{start}{c}{end}\",M1", "X Y,\"{c}M1\"", "X Y,\"M1{c}\""] {
      batch = read_batch("X Y,M1,1\n", "X Y,M1,ann,1\n{names},bob,1\n") catch _ { continue }
      expect batch[0].assignments[0].shorts.keys() == ["ann", "bob"]
    }

    expect problem_with("X Y,M1,1\n\"{start}{c}{end}\",M1,1\n") != "none"
    expect problem_with(shorts: "X Y,M1,ann,1\nX Y,M1,\"ann{c}\",1\n") != "none"
  }
}

// How a column is treated, when its cell differs from the shorts.
fn treatment_of(heading: Str) -> Str {
  batch = read_without_shorts("series,\"{heading}\",member,contracts\nA,5,M1,0\n") catch e {
    return if e.message.ends_with(" has to be written as open") { "refused" } else { "invalid" }
  }

  if batch[0].stated_open.is_empty() { "ignored" } else { "checked" }
}

test "a heading that reads as open is checked or refused, wherever a blank character is in it" {
  (word, at) = (each("open", "oPEn"), each(0..=4))
  chars = List.filled_by(0x11_0000, code => code).filter_map(code => Char.of(u32(code)))
  controls = chars.filter(c => unicode.category(c) is :control | :format)
  for c in unseen_chars() + controls + ['\u{2800}'] {
    is_padding = word == "open" and at is 0 | 4 and c is ' ' | '\t'
    due = if is_padding { "checked" } else { "refused" }
    expect (c, treatment_of("{word[..at]}{c}{word[at..]}")) == (c, due)
    expect (c, treatment_of("{c}{word[..at]}{c}{c}{word[at..]}\u{a0}")) == (c, "refused")
  }
}

test "a heading that reads as anything else is ignored" {
  heading = each("opne", "ope", "opens", "open note\u{a0}", "o-pen", "ope\u{301}n", "\u{200b}", "")
  expect treatment_of(heading) == "ignored"
}

test "names may have letters, accents and symbols of any script" {
  expect problem_with("日経 225 €,Société,1\n", "日経 225 €,Société,e\u{301}-№1,1\n") == "none"
}

test "a program can name any account that's accepted" (name: Text) {
  account = "{each("", "\u{feff}", "\u{200b}", "\u{c}", "\u{85}")}{name}".replace("\"", "\"\"")
  batch = read_batch("A,M1,1\n", "A,M1,\"{account}\",1\n") catch _ { return }
  assignment = batch[0].assignments[0]
  expect protocol.read_answer("{assignment.shorts.keys()[0]} 1\n", assignment) == assignment.shorts
}
