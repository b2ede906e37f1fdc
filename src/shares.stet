// One member's share of a series: its assignment, and how that was divided among its customers.
import json { Json }
import ./checks
import ./lottery { Seed }
import ./positions { Allocation, Assignment }
import ./protocol

// Why a member's contracts were allocated randomly, and the seed that was used.
pub data Fallback { cause: Text, seed: Seed }

pub type Share {
  pub readonly assignment: Assignment,
  pub readonly allocation: Allocation,
  pub readonly fallback: Fallback?,  // none if the member's program made the allocation
}
  // This is also tested as a Share is read, so a file that was edited can't get round it.
  claim checks.is_sound(@allocation, @assignment)

pub Share is Json

pub fn Share.from_output(assignment: Assignment, output: [u8]) -> Share {
  claim if succeeds { result.assignment == assignment and result.fallback is none }

  Share { assignment, allocation: protocol.read_answer(output, assignment), fallback: none }
}

pub fn Share.at_random(assignment: Assignment, take fallback: Fallback) -> Share {
  proved require assignment.is_covered()

  claim result.assignment == assignment and result.fallback == old fallback

  allocation = lottery.allocate(assignment.shorts, assignment.contracts, fallback.seed)
  Share { assignment, allocation, fallback }
}
