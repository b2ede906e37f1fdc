// Reads a run's two files, and refuses input that mustn't be run. Every such refusal is made here,
// though batch.stet says what makes a heading or a row invalid.
import io
import ./batch { Series }
import ./csv_rows
import ./results { Results }
import ./selection { Selection }
import ./stops { Stop }

pub fn read_batch(assignments_file: Path, shorts_file: Path, selected: Selection) -> List<Series> {
  var shorts = read_csv(shorts_file, batch.read_shorts)
  shorted = batch.series_names(shorts)
  all_series = read_csv(assignments_file, text => batch.read_assignments(text, edit shorts))

  // Such a name is likely to be misspelled, and the right one would be finalized without its rows.
  lacking = batch.assigned_outside(shorted, all_series)
  if not lacking.is_empty() {
    message = has_no_series(shorts_file, lacking)
    fail Stop { message: "{message}, in which {assignments_file.display()} assigns contracts" }
  }

  unknown = selected.unknown_names(all_series)
  if not unknown.is_empty() {
    fail Stop { message: has_no_series(assignments_file, unknown) }
  }

  all_series
}

// This refusal needs the results, so it's the only one that comes after their folder is locked.
pub fn refuse_other_batch(all_series: [Series], results: Results, results_path: Path) {
  if results.find_conflict(all_series) is some(name) {
    cause = "it has {name} finalized from other input"
    fail Stop { message: "{results_path.display()} is another batch's: {cause}" }
  }
}

fn read_csv<T: Owned>(file: Path, parse: fn(Str) -> T fails csv_rows.Invalid) -> T {
  contents = io.read(file) catch e { fail Stop { message: "{e}" } }

  // CSV doesn't need a last line ending, but without one a row that was cut short can still be
  // valid. This comes before decoding, since the cut may be within a character.
  if contents.last() is some(byte) and byte != '\n' {
    message = "{file.display()}: its last line has no line ending, so it may be cut short"
    fail Stop { message }
  }

  text = contents.into_text() else fail Stop { message: "{io.error(file, :not_utf8)}" }
  parse(text) catch e { fail Stop { message: "{file.display()}: {e.message}" } }
}

fn has_no_series(file: Path, names: [Text]) -> Text {
  "{file.display()} has no series {names.map(name => "\"{name}\"").join(" or ")}"
}
