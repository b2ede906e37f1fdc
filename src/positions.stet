// What a member has to deliver, and the customers' short positions that it may come from.
import json { Json }

pub type Contracts = Int where it >= 0

// The contracts that each account is short in one series.
pub type Shorts = Map<Text, Contracts>

// The contracts that each account has to deliver in one series.
pub type Allocation = Map<Text, Contracts>

// What one member has to deliver in one series.
pub type Assignment {
  pub readonly member: Text,
  pub readonly contracts: Contracts,
  pub readonly shorts: Shorts,
}
  claim @shorts.values().sum() <= Int.max_value()

pub Assignment is Json

// Returns none if the shorts add up to more than an Int can hold.
pub fn Assignment.of(take member: Text, contracts: Contracts, take shorts: Shorts) -> Assignment? {
  _ = try total(shorts)
  Assignment { member, contracts, shorts }
}

pub fn Assignment.total_short(self) -> Contracts { @shorts.values().sum() }

// Whether the member's customers are short enough contracts for any allocation to be right.
pub fn Assignment.is_covered(self) -> Bool { @contracts <= @total_short() }

// Returns none if the total is more than an Int can hold.
pub fn total(by_account: Map<Text, Contracts>) -> Contracts? {
  claim match result {
    some(sum) => sum == by_account.values().sum()
    none => by_account.values().sum() > Int.max_value()
  }

  var sum: Contracts = 0
  for contracts in by_account.values() { sum = try sum.checked_add(contracts) }
  sum
}
