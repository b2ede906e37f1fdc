// Reads a batch from its two CSV files.
import csv
import unicode
import ./positions { Assignment, Contracts, Shorts }

// An option series, with an assignment for each member that has to deliver in it.
pub data Series {
  name: Text,
  assignments: List<Assignment>,

  // Each member's open short position, if the clearing house gave them. They aren't part of an
  // assignment, so they have no bearing on a series that's already finalized.
  stated_open: Map<Text, Contracts> = Map(),
}

// Whether each member's shorts add up to exactly its open position, where that's given.
pub spec fn is_reconciled(series: Series) -> Bool {
  every assignment in series.assignments {
    if series.stated_open.get(assignment.member) is some(open) {
      assignment.shorts.values().sum() == open
    }
  }
}

pub spec fn has_distinct_names(all_series: [Series]) -> Bool {
  every i, series in all_series {
    every earlier in all_series[..i] { earlier.name != series.name }
  }
}

// Names go into the lines of a program's input, where a space or a line break would change what's
// meant. A member's name is also the file name of its program.
pub type SeriesName = Text
  where is_visible(it),
    "can't be blank, or have invisible or control characters, such as a byte-order mark"

type MemberName = Text
  where is_word(it) and is_file_name(it), "must be one visible word, and a file name"

type AccountName = Text
  where is_word(it), "must be one word, with no byte-order mark or other invisible character"

// Rows are matched by their names, so a character that can't be seen would keep a short from its
// assignment, or hide a repeated row.
fn is_visible(name: Str) -> Bool {
  not name.is_blank() and name.chars.all(c => c == ' ' or not is_unseen(c))
}

fn is_unseen(c: Char) -> Bool {
  c.is_space() or c.is_unsafe_to_print() or unicode.is_default_ignorable(c)
}

fn is_word(name: Str) -> Bool { is_visible(name) and not name.has(' ') }
fn is_file_name(name: Str) -> Bool { not name.has('/') and name != "." and name != ".." }

data AssignmentRow is csv.Csv { series: SeriesName, member: MemberName, contracts: Contracts }

// The optional column. As an optional field of the row, it would accept a blank cell.
data OpenCell is csv.Csv { open: Contracts }

data ShortRow is csv.Csv {
  series: SeriesName,
  member: MemberName,
  account: AccountName,
  contracts: Contracts,
}

const braille_blank: Char = '\u{2800}'
const padding = ascii_set(" \t")
const trimmed = csv.RecordOptions { trim_cells: true }

pub data Invalid { message: Text }

// Every member's open shorts, by series and member.
pub type OpenShorts = Map<(Text, Text), Shorts>

pub fn read_shorts(text: Str) -> OpenShorts {
  var all = OpenShorts()
  each_row<ShortRow>(text, [], (reader, row) => {
    edit shorts = all.get_or_insert((row.series, row.member), Shorts())
    if shorts.has(row.account) {
      message = "line {reader.line}: {row.account} already has a short in {row.series}"
      fail Invalid { message }
    }

    shorts[row.account] = row.contracts
  })

  all
}

pub fn series_names(open_shorts: OpenShorts) -> Set<Text> {
  claim every name in result {
    any key in open_shorts.keys() { key.0 == name }
  }

  Set.of(open_shorts.keys().map(key => copy key.0))
}

// Returns the series that aren't among `names`, though contracts are assigned in them.
pub fn assigned_outside(names: Set<Text>, all_series: [Series]) -> List<Text> {
  claim result.is_empty() == every series in all_series {
    names.has(series.name) or every assignment in series.assignments { assignment.contracts == 0 }
  }

  all_series
    .filter(series => not names.has(series.name) and series.assignments.any(a => a.contracts > 0))
    .map(series => copy series.name)
}

// Returns the series in the order that they first appear. Each assignment's shorts are moved out of
// `open_shorts`.
pub fn read_assignments(text: Str, edit open_shorts: OpenShorts) -> List<Series> {
  claim if succeeds { has_distinct_names(result) }

  var by_series = Map<Text, Series>(), seen = Set<(Text, Text)>()
  each_row<AssignmentRow>(text, ["open"], (reader, row) => {
    invariant every name, series in by_series { series.name == name }

    AssignmentRow { series, member, contracts } = row
    line = reader.line
    if not seen.add((series, member)) {
      fail Invalid { message: "line {line}: {member} already has an assignment in {series}" }
    }

    shorts = open_shorts.swap_remove((series, member)) else Shorts()
    assignment = Assignment.of(member, contracts, shorts)
      else fail Invalid { message: "line {line}: {member}'s shorts are too large to add up" }
    edit entry = by_series.get_or_insert(series, Series { name: series, assignments: [] })
    entry.assignments.push(assignment)
    if reader.names.has("open") {
      entry.stated_open[member] = reader.decode<OpenCell>(trimmed).open
    }
  })

  by_series.values()
}

fn each_row<Row: csv.Csv + Owned>(
  text: Str,
  optional_columns: [Str],
  handle: fn(csv.Reader, Row) fails Invalid | csv.RecordError,
) {
  {
    var reader = csv.named_reader(text, ',')
    for column in optional_columns {
      for heading in reader.names { refuse_lookalike(heading.trim_chars(padding), column) }
    }

    reader.rename_columns(name => name.trim())

    // Decoding a row would notice this too, but a file that's empty by mistake has no rows.
    for column in csv.column_names<Row>() {
      if not reader.names.has(column) { fail Invalid { message: "there's no column {column}" } }
    }

    while reader.next() { handle(reader, reader.decode<Row>(trimmed)) }
  } catch e {
    fail match e {
      Invalid(invalid) => invalid
      csv.ParseError(cause) => Invalid { message: "{cause}" }
      csv.RecordError(cause) => Invalid { message: "{cause}" }
    }
  }
}

// A heading that only reads as `column` would pass for an extra column, and its check would be
// skipped unnoticed.
fn refuse_lookalike(heading: Str, column: Str) {
  var seen = "", spelled_out = ""
  for c in heading.chars {
    // Names may have these last two kinds, which also show as nothing in many fonts.
    is_blank = is_unseen(c) or unicode.category(c) is :format or c == braille_blank
    if not is_blank { seen.push_char(c) }
    spelled_out.add(if is_blank { "<U+{Int(c).hex(4).upper_ascii()}>" } else { "{c}" })
  }

  if heading != column and seen.equals_no_case_ascii(column) {
    fail Invalid { message: "the heading {spelled_out} has to be written as {column}" }
  }
}
