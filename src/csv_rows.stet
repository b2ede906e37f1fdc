// Reads the rows of a CSV file whose first row has the headings.
import csv

// What's wrong with a file, in words for the operator.
pub data Invalid { message: Text }

const trimmed = csv.RecordOptions { trim_cells: true }

// Returns a reader whose `names` are the headings, exactly as they were written.
pub fn read_headings(text: Str) -> csv.Reader {
  csv.named_reader(text, ',') catch e { fail Invalid { message: "{e}" } }
}

// Finds Row's columns by their headings, without any ASCII whitespace around them, and ignores the
// other columns.
pub fn each_row<Row: csv.Csv + Owned>(
  take reader: csv.Reader,
  handle: fn(csv.Reader, Row) fails Invalid,
) {
  {
    reader.rename_columns(name => name.trim())

    // Decoding a row would notice this too, but a file that's empty by mistake has no rows.
    for column in csv.column_names<Row>() {
      if not reader.names.has(column) { fail Invalid { message: "there's no column {column}" } }
    }

    while reader.next() { handle(reader, decode<Row>(reader)) }
  } catch csv.ParseError(e) {
    fail Invalid { message: "{e}" }
  }
}

// Reads some of the current row's cells, without the spaces around them.
pub fn decode<Cells: csv.Csv + Owned>(reader: csv.Reader) -> Cells {
  reader.decode<Cells>(trimmed) catch e { fail Invalid { message: "{e}" } }
}
