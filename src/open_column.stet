// The assignments file's optional column `open`, in which the clearing house states each member's
// whole short position in the series.
import csv
import ./csv_rows { Invalid }
import ./names
import ./positions { Contracts }

const column = "open"

// As an optional field of the assignment's row, this would accept a blank cell.
data OpenCell is csv.Csv { open: Contracts }

// Returns the current row's cell, or none if the file has no such column.
pub fn read_cell(reader: csv.Reader) -> Contracts? {
  if reader.names.has(column) { csv_rows.decode<OpenCell>(reader).open } else { none }
}

// Only these may be around `open`. Finding a column is more lenient, and also drops a line break or
// a form feed, so the test below needs the headings as they were written.
const padding = ascii_set(" \t")

// Refuses a heading that differs from `open` only in case, spaces or characters that look blank. It
// could pass for an extra column, and the check of the shorts would be skipped unnoticed.
pub fn refuse_near_misses(written_headings: [Text]) {
  for written in written_headings {
    heading = written.trim_chars(padding)
    var seen = "", spelled_out = ""
    for c in heading.chars {
      is_blank = names.may_look_blank(c)
      if not is_blank { seen.push_char(c) }
      spelled_out.add(if is_blank { "<U+{Int(c).hex(4).upper_ascii()}>" } else { "{c}" })
    }

    if heading != column and seen.equals_no_case_ascii(column) {
      fail Invalid { message: "the heading {spelled_out} has to be written as {column}" }
    }
  }
}
