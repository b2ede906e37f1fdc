// Values that the tests of several modules share.
import ./positions { Assignment, Contracts }

// An assignment to a member whose customers ann and bob are short 6 and 4.
pub fn assignment_of(contracts: Contracts, member: Str = "M1") -> Assignment {
  Assignment.of(member, contracts, Map.of_pairs([("ann", 6), ("bob", 4)])) else panic("10 fits")
}
