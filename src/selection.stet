// The series that a run is for: those that --only names, or all of them if it isn't given.
import ./batch { Series }

pub type Selection { names: Set<Text> }

pub fn Selection.new(only: [Text]) -> Selection {
  Selection { names: Set.of(only.map(name => copy name.trim())) }
}

pub fn Selection.has(self, name: Str) -> Bool { @names.is_empty() or @names.has(name) }

// Returns the names that no series in the batch has.
pub fn Selection.unknown_names(self, all_series: [Series]) -> List<Text> {
  known = Set.of(all_series.map(series => copy series.name))
  @names.keys().filter(name => not known.has(name))
}
