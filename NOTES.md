# Notes

## Open questions
None.

## Rules that must always hold
1. Everyone in my group gets a copy with the same page and line numbering. Once a printing is retired, nobody is handed a copy that would put it beside another printing in their group.
2. My copy is never on order with two dealers at once.
3. I'm charged once, for the copy that I got, however late another one turns up.
4. An edition is only chosen for my group if there are enough copies on offer for all of us.
5. When a dealer refuses or misses a deadline, the copies we still need go to the next dealer, unless we have a retired printing, which no offer can match.
6. As a dealer, I'm never asked for more copies than I offered, or left with an unanswered order for copies of mine that have already arrived.
7. No other organizer sees my group, and no other dealer sees my offers or my orders. No dealer learns who is in my group.
8. I only lose my copy by a recorded return, which credits exactly what I was charged for it, once. That record never changes, even after I leave.
9. A switch gives all of us a copy of the new edition, in hand or on order, or else changes nothing.
10. Each spare is given out once at most, and its member is charged for it once.
11. A parcel, spare or return is recorded once, however late I repeat it.
12. Nobody is charged for a wrong book unless a bookseller gives it to them as a spare.
13. Moving a printing never changes which edition an order was placed in.

## Other rules
**Decided by the owner**
- The shop pays for spares. A late copy goes to a member who has none, even if a second dealer has accepted an order for it. That order is cut, and whatever that dealer had already sent is a spare.
- Each member pays the dealer's price for their own copy, with no markup. The service records the charge, and takes no payment.
- There are no quotas on groups, lines, requests or changes of mind, so the shop has to trust its organizers and dealers. Each offer looks at every waiting line of its work, a request fails after 30 s, and requests that queue for one work can hold up writes to the others.
- What can be inferred about others is acceptable, despite rule 7. A dealer who tries several prices can narrow down a rival's, and an order that comes late suggests that a rival fell through. A dealer sees how many copies a line asks of them, under the line's id. And ids are counters, so gaps in them show how many rows others have added.
- For now there's no price limit. The cheapest copies on offer are ordered, however dear.
- A settled line whose edition runs out waits for a new offer of it, even if another edition could cover everyone, until a bookseller switches it. No line does that by itself.
- A dealer who sends another printing in place of a retired one isn't at fault, if it's of the order's edition. That copy goes to a member if the line can use it.
- Refused and lapsed copies count toward an offer's excess, since they never go back on offer. So a parcel can cut an order that its dealer could have filled, if they refused an earlier one because those copies were already in the post.
- Rule 6 goes offer by offer. So a dealer who sends another printing doesn't have their orders on that printing's offer cut.
- A spare of another edition is only given where the line could already change its edition (see **Spares**). So it's refused if a dealer has accepted an order, or if a line of several members has all its copies on order. A bookseller can switch such a line first.
- A parcel's other spares don't count toward covering a group. So two spares can't start a line of two that has no edition, unless a copy is on offer too.
- The other cases that REVIEWS.md lists for the owner stand, where the rules here don't change them.

**Choosing**
- The edition is the one whose copies cost least for the whole group, and a tie goes to the one recorded first. Within it the cheapest copies are ordered first, and then the oldest offer's.
- A line keeps its edition while that can cover it, even if a cheaper one turns up, unless a bookseller switches it or gives its only member a spare.
- A line is settled while any member has a copy or an accepted order is open. Until then, if its edition can't cover it and another can, its orders are canceled and it moves.
- A line with no copies and no open orders orders nothing until one edition can cover it. Any other line orders whatever there is of its edition, unless a member has a retired printing.
- New or released copies go to the oldest line that can use them.

**Orders**
- A dealer has 48 hours to answer, and 14 days from accepting to deliver. They can refuse after accepting. Nobody is notified, so dealers have to look at their orders.
- A deadline takes effect before any later change to that work, even if the background job is behind. Until one or the other comes, the order still reads as open.
- Time is by the database's clock, and a work's never goes back. So if that clock is set back, the work's new deadlines are late by up to as much.
- A dealer who refuses, accepts only part, misses a deadline or sends a wrong parcel isn't asked again for that line, except for an offer that they make afterward. Those copies don't go back on offer.
- When fewer copies are needed, orders that haven't been accepted are cut first, newest first. Only their copies go back on offer.
- Withdrawing an offer doesn't cancel the orders that it already has.

**Arrivals**
- A parcel can be recorded for any order, open or closed. That can't be undone.
- An order's edition is the one that it was placed in. A merge carries that along, and a move doesn't change it. A parcel's edition is where its printing is filed when it arrives.
- A parcel is *wrong* if it isn't the printing that was ordered, and is either retired or not of the order's edition. Any other is *right*. That's decided once, as it arrives.
- An order can receive as many right copies as were first ordered, and as many wrong ones besides. Its `received` counts both. Right ones that follow wrong ones are handled like any late parcel, and don't clear the dealer.
- A wrong parcel is all spare, whatever edition the line has. It comes off its order's `due`, so those copies are ordered again, and it counts against the dealer.
- Members get a right parcel's copies in the order that they joined the line.
- A right parcel that isn't of the line's edition is spare. But it takes an unsettled line to its own edition, if it's enough for everyone, unless that would undo a switch (see **Quotes and switches**).
- Right copies that arrive after their order gave them back come off offer again. Wrong ones don't, and don't count as arrived. If the offer then has more copies ordered or arrived than it had, the excess is cut at once from its orders that haven't been accepted, newest first, on whichever lines they are. That isn't held against the dealer, and those copies don't go back on offer. The lines then look for copies, oldest first. An accepted order stands.

**Spares**
- Spares are the shop's, and no line takes one by itself. A bookseller can give one to any member who's waiting, on any line of its work, even ahead of those who joined earlier.
- The member is charged the price of the order that it came for, even if it isn't the printing that was ordered. It's then their copy like any other, and a return of it names that order.
- The line's orders are cut as when a member drops out, which isn't held against a dealer. The parcel's `spare` goes down by one. Its `copies`, and its order's `received`, stay as they were.
- A spare is of the edition that its printing is filed under now. One of the line's own edition can be given even if the others then have to wait for an offer, and it settles the line.
- A spare of another edition, or for a line that has none, takes the line to its edition. The line has to be unsettled, and either short of copies or for that member alone, and the offers that it may ask have to cover everyone else. Its open orders are canceled, and it orders the rest at once.
- A retired printing rules out a spare just as it does a parcel's copies.
- A member who isn't on the line, or a parcel of another work, gets a 404. The other refusals are `has_copy`, `no_spare` and `cannot_give`, in that order.

**Retired printings**
- A bookseller can retire a printing, for good. It can be moved or merged just when any other can, and stays retired.
- Its offers are withdrawn, and a new one is refused. It's interchangeable only with itself. Members who have it keep it, and their charge, until it's taken back.
- A line on which nobody has it is never handed it. That line's open orders for it are canceled, and it looks for copies again.
- A line whose members have only that printing keeps its open orders for it, and is handed no other. Its other open orders are canceled, and it orders nothing more.
- A line whose members have it and another printing has all its open orders canceled. It's handed nothing, and orders nothing more.
- Accepted orders are canceled too, and none of this is held against a dealer. Copies are given back as after any cut, and then the oldest line looks first.
- Copies that can't be handed out are spare.

**Returns**
- A bookseller can take back a member's copy. If it's `damaged`, the member waits again in their old place, with no charge, and pays for their next copy at its own price. If they're `leaving`, they come off the line, and nothing is ordered for them.
- The line then looks for copies by the usual rules, which go by what its members have now. So it may no longer be settled. Once its last copy of a retired printing is back, its open orders for that printing are canceled.
- A returned copy is the shop's. It isn't a spare, isn't handed out again or put back on offer, and doesn't stop its printing from being moved. Its parcel, and its order's `received`, stay as they were.
- Neither a return nor a switch is held against a dealer.
- Booksellers see all returns, organizers their own groups', and dealers none.

**Quotes and switches**
- A switch needs a copy for each member, except those who have an unretired printing of that edition. An edition is quoted if the offers that the line may ask have that many remaining. The line's own edition is only quoted if a member has a retired printing, and a line with no members has no quotes.
- A quote is for booksellers and the line's organizer. It names no dealer and reserves nothing, so a later switch may cost more or be refused. Like any read, it takes an overdue order as open until that has lapsed.
- A bookseller can switch a line to any edition that would be quoted. Every copy that isn't an unretired printing of it is taken back, in the order that members joined. All the line's open orders are canceled, accepted ones too, and give copies back as after any cut. The line orders all that it needs, cheapest first, and then other lines look for copies, oldest first.
- Until a switched line next changes edition, no parcel takes it to another while its `unsourced` is 0. That parcel is spare. A merge isn't such a change.
- Otherwise the usual rules apply. So until the line is settled again, a refusal can take it to another edition, even the one that it left, and so can a late parcel while it's short.

**Repeats**
- A key belongs to the account that sent it. A request that was refused doesn't use it up.
- For a day, a different request with a used key gets a 409, `key_reused`. After that it's taken as new, and the earlier parcel, spare or return still can't be repeated.

**Groups and the catalog**
- A group has one line for each work. Someone who's added to the group later has to be put on its lines. An organizer can take a member off a line while they have no copy.
- Two editions of a work can always be merged. A printing can't be moved to another edition while a group has it or has it on order.
- A group has up to 500 members. A dealer can't add an offer while they have 100 open for that work, though copies that are given back can reopen more. An offer is of 1 to 1,000 copies, at up to 100,000,000 cents each. A name or a title has up to 200 characters.

**Data from older builds**
- Where it wasn't recorded, an order counts as placed where its printing was filed at the upgrade, a parcel as right, and a line as not switched. A key from before they were kept for good only lasts its day.
