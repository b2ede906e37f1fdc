// What a member has to deliver, and the customers' short positions that it may come from.

pub type Contracts = Int where it >= 0

// The contracts that each account is short in one series.
pub type Shorts = Map<Text, Contracts>

// The contracts that each account has to deliver in one series.
pub type Allocation = Map<Text, Contracts>
