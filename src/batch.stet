// Reads a batch from its two CSV files.
import csv
import ./csv_rows { Invalid, each_row }
import ./names { AccountName, MemberName, SeriesName }
import ./open_column
import ./positions { Assignment, Contracts, Shorts }

// An option series, with an assignment for each member that has to deliver in it.
pub data Series {
  name: Text,
  assignments: List<Assignment>,

  // What the column `open` says each member's shorts add up to, if the file has it. These aren't
  // part of an assignment, so they have no bearing on a series that's already finalized.
  stated_open: Map<Text, Contracts> = Map(),
}

// Whether each member's shorts add up to exactly its `open`, where that's given.
pub spec fn is_reconciled(series: Series) -> Bool {
  every assignment in series.assignments {
    if series.stated_open.get(assignment.member) is some(open) {
      assignment.shorts.values().sum() == open
    }
  }
}

pub spec fn has_distinct_names(all_series: [Series]) -> Bool {
  every i, series in all_series {
    every earlier in all_series[..i] { earlier.name != series.name }
  }
}

data AssignmentRow is csv.Csv { series: SeriesName, member: MemberName, contracts: Contracts }

data ShortRow is csv.Csv {
  series: SeriesName,
  member: MemberName,
  account: AccountName,
  contracts: Contracts,
}

// Every member's shorts, by series and member.
pub type AllShorts = Map<(Text, Text), Shorts>

pub fn read_shorts(text: Str) -> AllShorts {
  var all = AllShorts()
  each_row<ShortRow>(csv_rows.read_headings(text), (reader, row) => {
    edit shorts = all.get_or_insert((row.series, row.member), Shorts())
    if shorts.has(row.account) {
      message = "line {reader.line}: {row.account} already has a short in {row.series}"
      fail Invalid { message }
    }

    shorts[row.account] = row.contracts
  })

  all
}

pub fn series_names(all_shorts: AllShorts) -> Set<Text> {
  claim every name in result {
    any key in all_shorts.keys() { key.0 == name }
  }

  Set.of(all_shorts.keys().map(key => copy key.0))
}

// Returns the series that aren't among `known`, though contracts are assigned in them.
pub fn assigned_outside(known: Set<Text>, all_series: [Series]) -> List<Text> {
  claim result.is_empty() == every series in all_series {
    known.has(series.name) or every assignment in series.assignments { assignment.contracts == 0 }
  }

  all_series
    .filter(series => not known.has(series.name) and series.assignments.any(a => a.contracts > 0))
    .map(series => copy series.name)
}

// Returns the series in the order that they first appear. Each assignment's shorts are moved out of
// `all_shorts`.
pub fn read_assignments(text: Str, edit all_shorts: AllShorts) -> List<Series> {
  claim if succeeds { has_distinct_names(result) }

  headed = csv_rows.read_headings(text)
  open_column.refuse_near_misses(headed.names)

  var by_series = Map<Text, Series>(), seen = Set<(Text, Text)>()
  each_row<AssignmentRow>(headed, (reader, row) => {
    invariant every name, series in by_series { series.name == name }

    AssignmentRow { series, member, contracts } = row
    line = reader.line
    if not seen.add((series, member)) {
      fail Invalid { message: "line {line}: {member} already has an assignment in {series}" }
    }

    shorts = all_shorts.swap_remove((series, member)) else Shorts()
    assignment = Assignment.of(member, contracts, shorts)
      else fail Invalid { message: "line {line}: {member}'s shorts are too large to add up" }
    edit entry = by_series.get_or_insert(series, Series { name: series, assignments: [] })
    entry.assignments.push(assignment)
    if open_column.read_cell(reader) is some(open) { entry.stated_open[member] = open }
  })

  by_series.values()
}
