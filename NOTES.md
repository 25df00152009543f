# Notes

## Open questions
SPEC.md is a short brief. Each of these has an answer for now, which the owner may want to change.
- **Should there be a price limit?** There's none. The cheapest copies on offer are ordered, however dear, so the shop should only give accounts to dealers whom it trusts.
- **Who pays for a spare copy?** The shop does. A late copy goes to a member who has none, even if a second dealer has accepted an order for it. That order is cut, and whatever that dealer had already sent is a spare.
- **Should members share the cost evenly?** They don't. Each is charged the dealer's price for their own copy, with no markup. The service records the charge, and takes no payment.
- **What if a group's edition runs out once some members have copies?** The rest wait for a new offer of that edition, however long that takes. Copies are never recalled.

## Rules that must always hold
1. Everyone in my group gets a copy with the same page and line numbering.
2. My copy is never on order with two dealers at once.
3. I'm charged once, for the copy that I got, however late another one turns up.
4. An edition is only chosen for my group if there are enough copies on offer for all of us.
5. When a dealer refuses or misses a deadline, the copies we still need go to the next dealer.
6. As a dealer, I'm never asked for more copies than I offered.
7. No other organizer sees my group, and no other dealer sees my offers or my orders.
