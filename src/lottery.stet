// The random allocation. It's a lottery in which every short contract is one ticket.
//
// Recorded seeds are drawn again at review, so a change to which numbers are drawn, or to their
// order, would make earlier results fail it.
import random
import ./positions { Allocation, Contracts, Shorts }

// A seed has at most 15 digits, so that JSON readers and spreadsheets don't round it.
pub const seed_count = 1_000_000_000_000_000
pub type Seed = Int where 0 <= it < seed_count

// Picks `assigned` of the short contracts, with every choice of that many equally likely.
pub fn allocate(shorts: Shorts, assigned: Contracts, seed: Seed) -> Allocation uses nothing {
  proved require assigned <= shorts.values().sum() <= Int.max_value()

  claim every account, contracts in result { shorts.has(account) and contracts <= shorts[account] }
  claim result.values().sum() == assigned
  claim never panics
  claim terminates

  // In name order, so that the order of the rows in a file doesn't affect who is picked.
  accounts = shorts.entry_list().sorted_by(entry => entry.key[..])
  var rng = random.new(seed), allocation = Allocation()
  var tickets = shorts.values().sum(), winners = assigned
  for at, entry in accounts {
    invariant tickets == accounts[at..].sum(each => each.value)
    invariant 0 <= winners <= tickets
    invariant allocation.values().sum() + winners == assigned
    invariant every later in accounts[at..] { not allocation.has(later.key) }
    invariant every account, n in allocation { shorts.has(account) and n <= shorts[account] }

    short = entry.value
    won = count_winners(edit rng, short, winners, tickets)
    allocation[entry.key] = won
    winners -= won
    tickets -= short
  }

  allocation
}

pub proof fn same_seed_gives_same_result(shorts: Shorts, assigned: Contracts, a: Seed, b: Seed) {
  require assigned <= shorts.values().sum() <= Int.max_value(), a == b

  claim allocate(shorts, assigned, a) == allocate(shorts, assigned, b)
}

// Returns how many of an account's `held` tickets win, if `winners` of all the `tickets` do.
fn count_winners(edit rng: random.Rng, held: Int, winners: Int, tickets: Int) -> Int {
  proved require 0 <= held <= tickets, 0 <= winners <= tickets

  claim 0 <= result <= min(held, winners)
  claim winners - result <= tickets - held  // The other accounts can take the remaining winners.

  // The overlap of two random sets is the same whichever is drawn, so draw the smaller.
  (draws, marked) = (min(held, winners), max(held, winners))
  var hits = 0
  for drawn in 0..draws {
    invariant 0 <= hits <= drawn and marked - hits <= tickets - drawn

    if rng.below(tickets - drawn) < marked - hits { hits += 1 }
  }

  hits
}
