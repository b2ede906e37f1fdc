// What became of each series in a batch.
import json { Json }
import ./batch { Series }
import ./positions { Assignment }
import ./shares { Share }

pub type Outcome = finalized(Finalized) | held_back(HeldBack)
pub data HeldBack { reasons: List<Text> }

pub type Finalized { pub readonly at: Moment, pub readonly shares: List<Share> }
  // This is also tested as results are read.
  claim has_one_per_member(@shares)

pub Finalized is Json

pub fn Finalized.new(at: Moment, take shares: List<Share>) -> Finalized {
  require has_one_per_member(shares)

  Finalized { at, shares }
}

// A series is in a batch only if some member has an assignment in it, and no member has two.
fn has_one_per_member(shares: [Share]) -> Bool {
  members = Set.of(shares.map(share => share.assignment.member))
  not shares.is_empty() and members.size == shares.size
}

Outcome is Json { tag = :member("status") }

pub type Results { pub readonly series: Map<Text, Outcome> = Map() }
  // No series is dropped, and one that's finalized never changes.
  claim every method {
    every name, outcome in old @series {
      @series.has(name) and if outcome is :finalized(_) { @series[name] == outcome }
    }
  }

pub Results is Json { is_saved = true }

pub fn Results.new() -> Results { Results {} }

pub fn Results.is_finalized(self, name: Str) -> Bool { @series.get(name) is some(:finalized(_)) }

pub fn Results.held_count(self) -> Int { @series.count((_, outcome) => outcome is :held_back(_)) }

// Returns a finalized series that this batch lacks, or has with other assignments or shorts.
pub fn Results.find_conflict(self, all_series: [Series]) -> Text? {
  var matched = Set<Text>()
  for series in all_series {
    if @series.get(series.name) is some(:finalized(finalized)) and finalized.is_for(series) {
      matched.add(series.name)
    }
  }

  copy @series.keys().first_where(name => @is_finalized(name) and not matched.has(name))
}

fn Finalized.is_for(self, series: Series) -> Bool {
  @shares.size == series.assignments.size and series.assignments.all(assignment => {
    @shares.any(share => share.assignment == assignment)
  })
}

// A series that's being finalized. It has to end in `commit` or `hold_back`.
pub unique type Finalization { pub readonly series: Series } must finish

pub fn Finalization.begin(take series: Series) -> Finalization { Finalization { series } }

// Whether there's a share for each assignment, and no other.
pub spec fn covers(shares: [Share], assignments: [Assignment]) -> Bool {
  shares.size == assignments.size
    and every i, share in shares { share.assignment == assignments[i] }
}

pub fn Results.commit(edit self, take finalization: Finalization, take finalized: Finalized) {
  require not @is_finalized(finalization.series.name)
  proved require covers(finalized.shares, finalization.series.assignments)

  Finalization { series } = take finalization
  @series[series.name] = :finalized(finalized)
}

pub fn Results.hold_back(edit self, take finalization: Finalization, take reasons: List<Text>) {
  require not @is_finalized(finalization.series.name)

  Finalization { series } = take finalization
  @series[series.name] = :held_back(HeldBack { reasons })
}
