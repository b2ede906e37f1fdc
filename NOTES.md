# Notes

## Open questions about the spec
- **May a member's own program give an account more than its open short?** SPEC.md forbids that only for a random allocation. Here such output is rejected too, since a customer would have to deliver contracts that they never wrote.
- **What if a member is assigned more contracts than its customers are short?** No allocation can be right, so the whole series is held back.
- **Is a program that can't be started a crash?** Here it isn't, and the series is held back. The fault may be the clearing house's, such as a wrong folder, and a finalized series can't be undone.
- **Which shorts are eligible, and which accounts are a member's?** Here both are the member's rows for that series in the shorts file. A program that names any other account is rejected, even if it gives that account 0.

## Rules that must always hold
1. A series is finalized only when each member's allocations are non-negative, name only that member's accounts and sum exactly to the contracts it was assigned.
2. No customer is allocated more than their open short position.
3. A random allocation always sums to the assignment, and the same seed gives the same result.
4. A program that times out, crashes or fails the checks gets a random allocation, with its seed recorded. A program that answers correctly keeps its answer.
5. Every series in a batch ends up finalized or held back. None is dropped.
6. A finalized series never changes.
