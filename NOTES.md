# Notes

## Open questions
- **What is "chance"?** I took it to mean that, within one time of day, customers pick each item without regard to the others. A family's large order has many items in it, so a mix of large and small orders makes most combinations somewhat likelier than that. Pairings are ranked by lift, which keeps those at the bottom. Should the size of an order be allowed for?
- **Which times of day?** I chose five fixed ones, by the restaurant's own clock.
- **Should old orders fade?** SPEC.md doesn't say so, and counts run from the first order on.
- **Whose availability?** Each kiosk reports its own, in order with its orders, since it knows what its customer saw.

## What must always hold
1. A count that I read is never above the true count, or below it by more than the stated error.
2. An order counts once for a combination, whatever the quantities, and however often a kiosk sends it.
3. An item isn't judged on orders placed while it was unavailable.
4. Items aren't called a pairing just because they're popular, come in a meal deal, or were prompted.
5. The combinations take bounded memory, however many orders arrive.
6. An order that the server has confirmed is never lost.
