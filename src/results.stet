// What became of each series in a batch.
import json { Json }
import ./batch { Series }
import ./positions { Assignment }
import ./shares { ReleaseNumber, Share, SignOff, keeps_share }

pub type Outcome = finalized(Finalized) | held_back(HeldBack)
pub data HeldBack { reasons: List<Text> }

pub type Finalized { pub readonly at: Moment, pub readonly shares: List<Share> }
  // This is also tested as results are read.
  claim has_one_per_member(@shares)

pub Finalized is Json

pub fn Finalized.new(at: Moment, take shares: List<Share>) -> Finalized {
  require has_one_per_member(shares)

  Finalized { at, shares }
}

// A series is in a batch only if some member has an assignment in it, and no member has two.
fn has_one_per_member(shares: [Share]) -> Bool {
  members = Set.of(shares.map(share => share.assignment.member))
  not shares.is_empty() and members.size == shares.size
}

Outcome is Json { tag = :member("status") }

pub type Results { pub readonly series: Map<Text, Outcome> = Map() }
  // No series is dropped, and one that's finalized only gains sign-offs and releases.
  claim every method except [sign, release] { keeps_outcomes(old self, self) }
  claim every method { keeps_allocations(old self, self) }

pub Results is Json { is_saved = true }

pub spec fn keeps_outcomes(was: Results, now: Results) -> Bool {
  every name, outcome in was.series {
    now.series.has(name) and if outcome is :finalized(_) { now.series[name] == outcome }
  }
}

// Like `keeps_outcomes`, but a finalized series' shares may change as `keeps_share` allows.
pub spec fn keeps_allocations(was: Results, now: Results) -> Bool {
  every name, outcome in was.series {
    now.series.has(name)
      and if outcome is :finalized(before) {
        now.series[name] is :finalized(after)
          and after.at == before.at
          and after.shares.size == before.shares.size
          and every i, share in before.shares { keeps_share(share, after.shares[i]) }
      }
  }
}

pub fn Results.new() -> Results { Results {} }

pub fn Results.is_finalized(self, name: Str) -> Bool { @series.get(name) is some(:finalized(_)) }

pub fn Results.held_count(self) -> Int { @series.count((_, outcome) => outcome is :held_back(_)) }

// Visits each share of each finalized series, with the series' name.
pub fn Results.each_share<E>(self, visit: fn(Str, Share) fails E) {
  for name, outcome in @series {
    if outcome is :finalized(finalized) {
      for share in finalized.shares { visit(name, share) }
    }
  }
}

// Returns a finalized series that this batch lacks, or has with other assignments or shorts.
pub fn Results.find_conflict(self, all_series: [Series]) -> Text? {
  claim (result is none) == every name, outcome in @series {
    outcome is :held_back(_)
      or any series in all_series { series.name == name and is_finalized_as(outcome, series) }
  }

  var matched = Set<Text>()
  for at, series in all_series {
    invariant every name in matched {
      @series.has(name)
        and any done in all_series { done.name == name and is_finalized_as(@series[name], done) }
    }

    invariant every done in all_series[..at] {
      if @series.get(done.name) is some(outcome) and is_finalized_as(outcome, done) {
        matched.has(done.name)
      }
    }

    if @series.get(series.name) is some(:finalized(finalized)) and finalized.is_for(series) {
      matched.add(series.name)
    }
  }

  copy @series.keys().first_where(name => @is_finalized(name) and not matched.has(name))
}

// Whether the outcome has just these members, with these contracts and shorts, in any order.
pub spec fn is_finalized_as(outcome: Outcome, series: Series) -> Bool {
  outcome is :finalized(finalized)
    and finalized.shares.size == series.assignments.size
    and every assignment in series.assignments {
      any share in finalized.shares { share.assignment == assignment }
    }
}

fn Finalized.is_for(self, series: Series) -> Bool {
  @shares.size == series.assignments.size and series.assignments.all(assignment => {
    @shares.any(share => share.assignment == assignment)
  })
}

// A series that's being finalized. It has to end in `commit` or `hold_back`.
pub unique type Finalization { pub readonly series: Series } must finish

pub fn Finalization.begin(take series: Series) -> Finalization { Finalization { series } }

// Whether there's a share for each assignment, and no other.
pub spec fn covers(shares: [Share], assignments: [Assignment]) -> Bool {
  shares.size == assignments.size
    and every i, share in shares { share.assignment == assignments[i] }
}

pub fn Results.commit(edit self, take finalization: Finalization, take finalized: Finalized) {
  require not @is_finalized(finalization.series.name)
  proved require covers(finalized.shares, finalization.series.assignments)
  proved require batch.is_reconciled(finalization.series)

  Finalization { series } = take finalization
  @series[series.name] = :finalized(finalized)
}

pub fn Results.hold_back(edit self, take finalization: Finalization, take reasons: List<Text>) {
  require not @is_finalized(finalization.series.name)

  Finalization { series } = take finalization
  @series[series.name] = :held_back(HeldBack { reasons })
}

// Signs off each of the member's unsigned draws that matches its seed, and returns how many.
pub fn Results.sign(edit self, member: Str, sign_off: SignOff) -> Int {
  var signed = 0
  for _, edit outcome in @series {
    if edit outcome is :finalized(finalized) {
      for edit share in finalized.shares {
        if share.assignment.member == member and share.sign(sign_off) { signed += 1 }
      }
    }
  }

  signed
}

// Puts every share that's ready, and isn't in a release yet, into a new one. Returns its number, or
// none if there's no such share.
pub fn Results.release(edit self) -> ReleaseNumber? {
  number = @last_release() + 1
  var is_used = false
  for _, edit outcome in @series {
    if edit outcome is :finalized(finalized) {
      for edit share in finalized.shares {
        if share.put_in_release(number) { is_used = true }
      }
    }
  }

  if is_used { number } else { none }
}

// Returns 0 if nothing has been released.
fn Results.last_release(self) -> Int {
  var last = 0
  @each_share((_, share) => {
    if share.release is some(number) { last = max(last, number) }
  })

  last
}

// Whether a release is missing from before the last. Its shares could be released a second time.
pub fn Results.has_lost_release(self) -> Bool {
  var numbers = Set<Int>()
  @each_share((_, share) => {
    if share.release is some(number) { numbers.add(number) }
  })

  numbers.size != @last_release()
}
