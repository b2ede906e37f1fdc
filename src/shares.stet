// One member's share of a series: its assignment, and how that was divided among its customers.
import json { Json }
import ./checks
import ./lottery { Seed }
import ./positions { Allocation, Assignment }
import ./protocol

// Why a member's contracts were allocated randomly, and the seed that was used.
pub data Fallback { cause: Text, seed: Seed }

// Who checked a draw, and when.
pub data SignOff { by: Text, at: Moment }

pub type ReleaseNumber = Int where it >= 1

pub type Share {
  pub readonly assignment: Assignment,
  pub readonly allocation: Allocation,
  pub readonly fallback: Fallback?,  // none if the member's program made the allocation
  pub readonly sign_off: SignOff? = none,
  pub readonly release: ReleaseNumber? = none,
}
  // These are also tested as a Share is read, so a file that was edited can't get round them.
  claim checks.is_sound(@allocation, @assignment)
  claim if @sign_off is not none { @fallback is not none }
  claim if @fallback is not none and @release is not none { @sign_off is not none }

pub Share is Json

pub spec fn is_fresh(share: Share) -> Bool { share.sign_off is none and share.release is none }

// Whether the share is a program's answer, as the program gave it.
pub spec fn is_as_given(share: Share, output: [u8]) -> Bool {
  share.fallback is none and protocol.says(output, share.allocation)
}

// Whether the share has a recorded seed, and is the allocation that the seed gives.
pub spec fn is_as_drawn(share: Share) -> Bool {
  (shorts, contracts) = (share.assignment.shorts, share.assignment.contracts)
  share.fallback is some(fallback)
    and contracts <= shorts.values().sum()
    and share.allocation == lottery.allocate(shorts, contracts, fallback.seed)
}

pub fn Share.from_output(assignment: Assignment, output: [u8]) -> Share {
  claim succeeds == protocol.is_right_answer(output, assignment)
  claim if succeeds {
    identical(result.assignment, assignment) and is_as_given(result, output) and is_fresh(result)
  }

  Share { assignment, allocation: protocol.read_answer(output, assignment), fallback: none }
}

pub fn Share.at_random(assignment: Assignment, take fallback: Fallback) -> Share {
  proved require assignment.is_covered()

  claim identical(result.assignment, assignment) and result.fallback == old fallback
  claim is_as_drawn(result) and is_fresh(result)

  allocation = lottery.allocate(assignment.shorts, assignment.contracts, fallback.seed)
  Share { assignment, allocation, fallback }
}

pub fn Share.is_unsigned_draw(self) -> Bool { @fallback is not none and @sign_off is none }

// Whether the share has a seed that gives a different allocation. This makes the draw again.
pub fn Share.is_wrong_draw(self) -> Bool {
  claim result == (@fallback is not none and not is_as_drawn(self))

  fallback = @fallback else return false
  if not @assignment.is_covered() { panic("a share's allocation fits within its shorts") }
  lottery.allocate(@assignment.shorts, @assignment.contracts, fallback.seed) != @allocation
}

// Returns false, and changes nothing, unless this is an unsigned draw that matches its seed.
pub fn Share.sign(edit self, sign_off: SignOff) -> Bool {
  claim result == can_sign(old self) and keeps_share(old self, self)
  claim @sign_off == if result { sign_off } else { old @sign_off }
  claim @release == old @release

  if not @is_unsigned_draw() or @is_wrong_draw() { return false }
  @sign_off = sign_off
  true
}

// Returns false, and changes nothing, unless the share is ready and isn't in a release yet.
pub fn Share.put_in_release(edit self, number: ReleaseNumber) -> Bool {
  claim result == can_release(old self) and keeps_share(old self, self)
  claim @release == if result { number } else { old @release }
  claim @sign_off == old @sign_off

  if @release is not none or @is_unsigned_draw() or @is_wrong_draw() { return false }
  @release = number
  true
}

pub spec fn can_sign(share: Share) -> Bool {
  opaque
  share.sign_off is none and is_as_drawn(share)
}

// A program's own allocation is ready at once, and a draw when it's signed off.
pub spec fn can_release(share: Share) -> Bool {
  opaque
  share.release is none
    and (share.fallback is none or share.sign_off is not none and is_as_drawn(share))
}

// Whether `now` is `was`, apart from a sign-off or a release that it has gained.
pub spec fn keeps_share(was: Share, now: Share) -> Bool {
  identical(now.assignment, was.assignment)
    and identical(now.allocation, was.allocation)
    and now.fallback == was.fallback
    and (was.sign_off is none or now.sign_off == was.sign_off)
    and (was.release is none or now.release == was.release)
}
