// One member's share of a series: its assignment, and how that was divided among its customers.
import json { Json }
import ./checks
import ./lottery { Seed }
import ./positions { Allocation, Assignment }
import ./protocol

// Why a member's contracts were allocated randomly, and the seed that was used.
pub data Fallback { cause: Text, seed: Seed }

pub type Share {
  pub readonly assignment: Assignment,
  pub readonly allocation: Allocation,
  pub readonly fallback: Fallback?,  // none if the member's program made the allocation
}
  // This is also tested as a Share is read, so a file that was edited can't get round it.
  claim checks.is_sound(@allocation, @assignment)

pub Share is Json

// Whether the share is a program's answer, as the program gave it.
pub spec fn is_as_given(share: Share, output: [u8]) -> Bool {
  share.fallback is none and protocol.says(output, share.allocation)
}

// Whether the share has a recorded seed, and is the allocation that the seed gives.
pub spec fn is_as_drawn(share: Share) -> Bool {
  (shorts, contracts) = (share.assignment.shorts, share.assignment.contracts)
  share.fallback is some(fallback)
    and contracts <= shorts.values().sum()
    and share.allocation == lottery.allocate(shorts, contracts, fallback.seed)
}

pub fn Share.from_output(assignment: Assignment, output: [u8]) -> Share {
  claim succeeds == protocol.is_right_answer(output, assignment)
  claim if succeeds {
    identical(result.assignment, assignment) and is_as_given(result, output)
  }

  Share { assignment, allocation: protocol.read_answer(output, assignment), fallback: none }
}

pub fn Share.at_random(assignment: Assignment, take fallback: Fallback) -> Share {
  proved require assignment.is_covered()

  claim identical(result.assignment, assignment) and result.fallback == old fallback
  claim is_as_drawn(result)

  allocation = lottery.allocate(assignment.shorts, assignment.contracts, fallback.seed)
  Share { assignment, allocation, fallback }
}
