// What became of each series in a batch.
import json { Json }
import ./batch { Series }
import ./positions { Assignment }
import ./shares { ReleaseNumber, Share, SignOff, can_release, can_sign, is_fresh, keeps_share }

pub type Outcome = finalized(Finalized) | held_back(HeldBack)
pub data HeldBack { reasons: List<Text> }

pub type Finalized { pub readonly at: Moment, pub readonly shares: List<Share> }
  // This is also tested as results are read.
  claim has_one_per_member(@shares)

pub Finalized is Json

pub fn Finalized.new(at: Moment, take shares: List<Share>) -> Finalized {
  require has_one_per_member(shares)

  Finalized { at, shares }
}

// A series is in a batch only if some member has an assignment in it, and no member has two.
fn has_one_per_member(shares: [Share]) -> Bool {
  members = Set.of(shares.map(share => share.assignment.member))
  not shares.is_empty() and members.size == shares.size
}

Outcome is Json { tag = :member("status") }

pub type Results { pub readonly series: Map<Text, Outcome> = Map() }
  // No series is dropped, and one that's finalized only gains sign-offs and releases.
  claim every method except [sign, release] { keeps_outcomes(old self, self) }
  claim every method { keeps_allocations(old self, self) }

pub Results is Json { is_saved = true }

pub spec fn keeps_outcomes(was: Results, now: Results) -> Bool {
  every name, outcome in was.series {
    now.series.has(name) and if outcome is :finalized(_) { now.series[name] == outcome }
  }
}

// Like `keeps_outcomes`, but a finalized series' shares may change as `keeps_share` allows.
pub spec fn keeps_allocations(was: Results, now: Results) -> Bool {
  every name, outcome in was.series {
    now.series.has(name)
      and if outcome is :finalized(before) {
        now.series[name] is :finalized(after) and changes_series(before, after, keeps_share)
      }
  }
}

// Whether each newly finalized series has no sign-off, and is in no release.
pub spec fn adds_only_fresh(was: Results, now: Results) -> Bool {
  every name, outcome in now.series {
    if outcome is :finalized(finalized) and was.series.get(name) is not some(:finalized(_)) {
      every share in finalized.shares { is_fresh(share) }
    }
  }
}

// Whether no share has joined a release that had already been made.
pub spec fn keeps_releases_closed(was: Results, now: Results) -> Bool {
  every name, outcome in now.series {
    if outcome is :finalized(after) {
      every i, share in after.shares {
        if share.release is some(number) and not is_unused(was, number) {
          was.series.get(name) is some(:finalized(before))
            and i < before.shares.size
            and before.shares[i].release == number
        }
      }
    }
  }
}

pub spec fn every_share(results: Results, holds: fn(Share) -> Bool) -> Bool {
  every _, outcome in results.series {
    if outcome is :finalized(finalized) {
      every share in finalized.shares { holds(share) }
    }
  }
}

// Whether only shares have changed, and each of them as `allows` says.
pub spec fn changes_shares(was: Results, now: Results, allows: fn(Share, Share) -> Bool) -> Bool {
  (every name, _ in now.series { was.series.has(name) }) and every name, outcome in was.series {
    now.series.has(name) and changes_outcome(outcome, now.series[name], allows)
  }
}

spec fn changes_outcome(was: Outcome, now: Outcome, allows: fn(Share, Share) -> Bool) -> Bool {
  match was {
    :held_back(_) => now == was
    :finalized(before) => now is :finalized(after) and changes_series(before, after, allows)
  }
}

spec fn changes_series(was: Finalized, now: Finalized, allows: fn(Share, Share) -> Bool) -> Bool {
  now.at == was.at
    and now.shares.size == was.shares.size
    and every i, share in was.shares { allows(share, now.shares[i]) }
}

pub fn Results.new() -> Results { Results {} }

pub fn Results.is_finalized(self, name: Str) -> Bool { @series.get(name) is some(:finalized(_)) }

pub fn Results.held_count(self) -> Int { @series.count((_, outcome) => outcome is :held_back(_)) }

// Visits each share of each finalized series, with the series' name.
pub fn Results.each_share<E>(self, visit: fn(Str, Share) fails E) {
  for name, outcome in @series {
    if outcome is :finalized(finalized) {
      for share in finalized.shares { visit(name, share) }
    }
  }
}

// Returns a finalized series that this batch lacks, or has with other assignments or shorts.
pub fn Results.find_conflict(self, all_series: [Series]) -> Text? {
  claim (result is none) == every name, outcome in @series {
    outcome is :held_back(_)
      or any series in all_series { series.name == name and is_finalized_as(outcome, series) }
  }

  var matched = Set<Text>()
  for at, series in all_series {
    invariant every name in matched {
      @series.has(name)
        and any done in all_series { done.name == name and is_finalized_as(@series[name], done) }
    }

    invariant every done in all_series[..at] {
      if @series.get(done.name) is some(outcome) and is_finalized_as(outcome, done) {
        matched.has(done.name)
      }
    }

    if @series.get(series.name) is some(:finalized(finalized)) and finalized.is_for(series) {
      matched.add(series.name)
    }
  }

  copy @series.keys().first_where(name => @is_finalized(name) and not matched.has(name))
}

// Whether the outcome has just these members, with these contracts and shorts, in any order.
pub spec fn is_finalized_as(outcome: Outcome, series: Series) -> Bool {
  outcome is :finalized(finalized)
    and finalized.shares.size == series.assignments.size
    and every assignment in series.assignments {
      any share in finalized.shares { share.assignment == assignment }
    }
}

fn Finalized.is_for(self, series: Series) -> Bool {
  @shares.size == series.assignments.size and series.assignments.all(assignment => {
    @shares.any(share => share.assignment == assignment)
  })
}

// Lists a series as held back, unless it already has an outcome.
pub fn Results.enter(edit self, name: Str, reason: Str) {
  if not @series.has(name) { @series[name] = :held_back(HeldBack { reasons: [reason] }) }
}

// A series that's being finalized. It has to end in `commit` or `hold_back`.
pub unique type Finalization { pub readonly series: Series } must finish

pub fn Finalization.begin(take series: Series) -> Finalization { Finalization { series } }

// Whether there's a share for each assignment, and no other.
pub spec fn covers(shares: [Share], assignments: [Assignment]) -> Bool {
  shares.size == assignments.size
    and every i, share in shares { share.assignment == assignments[i] }
}

pub fn Results.commit(edit self, take finalization: Finalization, take finalized: Finalized) {
  require not @is_finalized(finalization.series.name)
  proved require covers(finalized.shares, finalization.series.assignments)
  proved require batch.is_reconciled(finalization.series)

  Finalization { series } = take finalization
  @series[series.name] = :finalized(finalized)
}

pub fn Results.hold_back(edit self, take finalization: Finalization, take reasons: List<Text>) {
  require not @is_finalized(finalization.series.name)

  Finalization { series } = take finalization
  @series[series.name] = :held_back(HeldBack { reasons })
}

// Signs off each of the member's unsigned draws that matches its seed, and returns how many.
pub fn Results.sign(edit self, member: Str, sign_off: SignOff) -> Int {
  claim is_sign_off_of(old self, self, member, sign_off)
  claim keeps_releases_closed(old self, self)

  var signed = 0
  for _, edit outcome in @series {
    invariant every name, before in old @series {
      if _rest.has(name) { identical(@series[name], before) }
    }

    invariant every name, before in old @series {
      _rest.has(name)
        or changes_outcome(
          before,
          @series[name],
          (was, now) => is_signed(was, now, member, sign_off),
        )
    }

    if edit outcome is :finalized(finalized) { signed += finalized.sign(member, sign_off) }
  }

  signed
}

fn Finalized.sign(edit self, member: Str, sign_off: SignOff) -> Int {
  claim changes_series(old self, self, (was, now) => is_signed(was, now, member, sign_off))

  var signed = 0
  for edit share in @shares {
    if share.assignment.member == member and share.sign(sign_off) { signed += 1 }
  }

  // The members are the same, so there's still one share for each.
  prove @shares.map(share => share.assignment.member)
    == (old @shares).map(share => share.assignment.member)
  signed
}

// Whether just the member's unsigned draws that match their seeds have gained the sign-off.
pub spec fn is_sign_off_of(
  before: Results,
  after: Results,
  member: Str,
  sign_off: SignOff,
) -> Bool {
  changes_shares(before, after, (was, now) => is_signed(was, now, member, sign_off))
}

spec fn is_signed(was: Share, now: Share, member: Str, sign_off: SignOff) -> Bool {
  is_due = was.assignment.member == member and can_sign(was)
  keeps_share(was, now)
    and now.release == was.release
    and now.sign_off == if is_due { sign_off } else { was.sign_off }
}

// Puts every share that's ready, and isn't in a release yet, into a new one. Returns its number, or
// none if there's no such share.
pub fn Results.release(edit self) -> ReleaseNumber? {
  claim is_release_of(old self, self, result)
  claim keeps_releases_closed(old self, self)
  claim (result is none) == every_share(old self, share => not can_release(share))

  number = @last_release() + 1
  var is_used = false
  for _, edit outcome in @series {
    invariant every name, before in old @series {
      if _rest.has(name) { identical(@series[name], before) }
    }

    invariant every name, before in old @series {
      _rest.has(name)
        or changes_outcome(before, @series[name], (was, now) => is_released(was, now, number))
    }

    invariant is_used == any name, before in old @series {
      not _rest.has(name)
        and before is :finalized(done)
        and any share in done.shares { can_release(share) }
    }

    if edit outcome is :finalized(finalized) and finalized.release(number) { is_used = true }
  }

  if is_used { number } else { none }
}

// Returns whether any share was put in the release.
fn Finalized.release(edit self, number: ReleaseNumber) -> Bool {
  claim changes_series(old self, self, (was, now) => is_released(was, now, number))
  claim result == any share in old @shares { can_release(share) }

  var is_used = false
  for edit share in @shares {
    if share.put_in_release(number) { is_used = true }
  }

  // The members are the same, so there's still one share for each.
  prove @shares.map(share => share.assignment.member)
    == (old @shares).map(share => share.assignment.member)
  is_used
}

// Whether just the shares that were ready have been released, and all under this number.
pub spec fn is_release_of(before: Results, after: Results, number: Int?) -> Bool {
  changes_shares(before, after, (was, now) => is_released(was, now, number))
}

spec fn is_released(was: Share, now: Share, number: Int?) -> Bool {
  keeps_share(was, now)
    and now.sign_off == was.sign_off
    and if can_release(was) {
      now.release is some(n) and n == number
    } else {
      now.release == was.release
    }
}

spec fn is_unused(results: Results, number: Int) -> Bool {
  every_share(results, share => share.release != number)
}

// Returns 0 if nothing has been released.
fn Results.last_release(self) -> Int {
  claim result >= 0
  claim every_share(self, share => if share.release is some(number) { number <= result })

  var last = 0
  @each_share((_, share) => {
    if share.release is some(number) { last = max(last, number) }
  })

  last
}

// Whether a release is missing from before the last. Its shares could be released a second time.
pub fn Results.has_lost_release(self) -> Bool {
  var numbers = Set<Int>()
  @each_share((_, share) => {
    if share.release is some(number) { numbers.add(number) }
  })

  numbers.size != @last_release()
}
