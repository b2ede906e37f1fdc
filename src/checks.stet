// The checks that an allocation has to pass.
import ./positions { Allocation, Assignment, Contracts }

// The rule for one member's allocation in a finalized series.
pub spec fn is_sound(allocation: Allocation, assignment: Assignment) -> Bool {
  allocation.values().sum() == assignment.contracts and every account, contracts in allocation {
    assignment.shorts.has(account) and 0 <= contracts <= assignment.shorts[account]
  }
}

pub type Flaw =
  | unknown_account(Text)
  | over_short(account: Text, contracts: Contracts, short: Contracts)
  | wrong_total(total: Contracts, assigned: Contracts)

Flaw is Shown {
  fn text(self) -> Text {
    match self {
      :unknown_account(account) => "{account} isn't one of the member's accounts in this series"
      :over_short(account, contracts, short) =>
        "{account} is given {contracts} but is short {short}"
      :wrong_total(total, assigned) => "the total is {total} but {assigned} were assigned"
    }
  }
}

pub fn find_flaw(allocation: Allocation, assignment: Assignment) -> Flaw? {
  claim (result is none) == is_sound(allocation, assignment)

  for account, contracts in allocation {
    short = assignment.shorts.get(account) else return :unknown_account(account)
    if contracts > short { return :over_short(account, contracts, short) }
  }

  total = positions.total(allocation) else panic("it's at most the shorts' total, which fits")
  if total == assignment.contracts { none } else { :wrong_total(total, assignment.contracts) }
}
