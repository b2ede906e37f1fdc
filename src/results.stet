// What became of each series in a batch.
import json { Json }
import ./batch { Series }
import ./positions { Assignment }
import ./shares { Share }

pub type Outcome = finalized(Finalized) | held_back(HeldBack)
pub data Finalized { at: Moment, shares: List<Share> }
pub data HeldBack { reasons: List<Text> }

Outcome is Json { tag = :member("status") }

pub type Results { pub readonly series: Map<Text, Outcome> = Map() }
  // No series is dropped, and one that's finalized never changes.
  claim every method {
    every name, outcome in old @series {
      @series.has(name) and if outcome is :finalized(_) { @series[name] == outcome }
    }
  }

pub Results is Json { is_saved = true }

pub fn Results.new() -> Results { Results {} }

pub fn Results.is_finalized(self, name: Str) -> Bool { @series.get(name) is some(:finalized(_)) }

// A series that's being finalized. It has to end in `commit` or `hold_back`.
pub unique type Finalization { pub readonly series: Series } must finish

pub fn Finalization.begin(take series: Series) -> Finalization { Finalization { series } }

// Whether there's a share for each assignment, and no other.
pub spec fn covers(shares: [Share], assignments: [Assignment]) -> Bool {
  shares.size == assignments.size
    and every i, share in shares { share.assignment == assignments[i] }
}

pub fn Results.commit(edit self, take finalization: Finalization, take finalized: Finalized) {
  require not @is_finalized(finalization.series.name)
  proved require covers(finalized.shares, finalization.series.assignments)

  Finalization { series } = take finalization
  @series[series.name] = :finalized(finalized)
}

pub fn Results.hold_back(edit self, take finalization: Finalization, take reasons: List<Text>) {
  require not @is_finalized(finalization.series.name)

  Finalization { series } = take finalization
  @series[series.name] = :held_back(HeldBack { reasons })
}
