// The series that a run is for: those that --only names, or all of them if it isn't given.
import ./batch { Series }

pub spec fn is_asked_for(only: [Text], name: Str) -> Bool {
  only.is_empty() or any given in only { given.trim() == name }
}

pub spec fn are_known(only: [Text], all_series: [Series]) -> Bool {
  every given in only {
    any series in all_series { series.name == given.trim() }
  }
}

pub type Selection { pub readonly names: Set<Text> }

pub fn Selection.new(only: [Text]) -> Selection {
  claim every name: Text { result.has(name) == is_asked_for(only, name) }

  Selection { names: Set.of(only.map(name => copy name.trim())) }
}

pub fn Selection.has(self, name: Str) -> Bool { @names.is_empty() or @names.has(name) }

// Returns each name that no series in the batch has, once.
pub fn Selection.unknown_names(self, all_series: [Series]) -> List<Text> {
  claim result.is_empty() == every name in @names {
    any series in all_series { series.name == name }
  }

  known = Set.of(all_series.map(series => copy series.name))
  @names.keys().filter(name => not known.has(name))
}
