# Notes

## Open questions
None.

## Rules that must always hold
1. Everyone in my group gets a copy with the same page and line numbering. Once a printing is retired, nobody is handed a copy that would put it beside another printing in their group.
2. My copy is never on order with two dealers at once.
3. I'm charged once, for the copy that I got, however late another one turns up.
4. An edition is only chosen for my group if there are enough copies on offer for all of us.
5. When a dealer refuses or misses a deadline, the copies we still need go to the next dealer, unless we have a retired printing, which no offer can match.
6. As a dealer, I'm never asked for more copies than I offered, or left with an unanswered order for copies of mine that have already arrived.
7. No other organizer sees my group, and no other dealer sees my offers or my orders. No dealer learns who is in my group.
8. I only lose my copy by a recorded return, which credits exactly what I was charged for it, once. That record never changes, even after I leave.
9. A switch gives all of us a copy of the new edition, in hand or on order, or else changes nothing.
10. Each spare is given out once at most, and its member is charged for it once.
11. A parcel, spare or return is recorded once, however late I repeat it.
12. Nobody is charged for a wrong book unless a bookseller gives it to them as a spare.
13. Moving a printing never changes which edition an order was placed in.

## Other rules
**Choosing an edition and copies**
- The edition is the one whose copies cost least for the whole group, and a tie goes to the one recorded first. Within it the cheapest copies are ordered first, however dear, and then the oldest offer's.
- A line keeps its edition while that can cover it, even if a cheaper one turns up or all its members are taken off. Only a switch, a late parcel or a spare for its only member changes that.
- A line is *settled* while any member has a copy or an accepted order is open. Until then, if its edition can't cover it and another can, its orders are canceled and it moves.
- A settled line whose edition runs out waits for a new offer of it, or for a switch, even if another edition could cover everyone. One late copy or one spare is enough to settle a line whose orders have all fallen through.
- A line with no copies and no open orders orders nothing until one edition can cover it. Any other line orders whatever there is of its edition, unless a member has a retired printing.
- New copies, and those that go back on offer, go to the oldest line that can use them. No line gives up an order for another's sake, so two short lines can hold each other up.

**Orders**
- A dealer has 48 hours to answer, and 14 days from accepting to deliver. They can refuse after accepting. Nobody is notified, so dealers have to look at their orders.
- A deadline takes effect before any later change to that work, even if the background job is behind. Until one or the other comes, every read, including a quote, takes the order as open.
- Time is by the database's clock, and a work's never goes back. So if that clock is set back, the work's new deadlines are late by up to as much.
- A dealer *falls short* by refusing, accepting only part, missing a deadline or sending a wrong parcel, and in no other way. Those copies don't go back on offer. That line never asks the dealer again, except for an offer that they make afterward.
- When a line needs fewer copies, its orders are *cut*: unanswered ones before accepted ones, and newest first. Whatever the reason for cutting or canceling an order, its copies only go back on offer if it was unanswered.
- Withdrawing an offer doesn't cancel the orders that it already has.

**Parcels**
- A parcel can be recorded for any order, open or closed. That can't be undone, even if it was miscounted.
- An order's edition is the one that it was placed in, which a merge carries along. A parcel's edition is where its printing is filed when it arrives.
- A parcel is *wrong* if it isn't the printing that was ordered, and is either retired or not of the order's edition. Any other is *right*, even if the printing that was ordered has been retired. That's decided once, as it arrives.
- An order can receive as many right copies as were first ordered, and as many wrong ones besides. Right ones that follow wrong ones are handled like any late parcel, and the dealer has still fallen short.
- A wrong parcel is all spare, whatever edition the line has. It comes off its order's `due`, so those copies are ordered again.
- Members who are waiting get a right parcel's copies in the order that they joined the line. That holds even if the parcel is late and a second dealer has accepted an order for them. That order is cut, and whatever it still brings is spare.
- A right parcel that isn't of the line's edition is spare, unless the line is unsettled and that one parcel is enough for everyone. Then it takes the line to its own edition. But until a switched line next changes edition, no parcel does that while its `unsourced` is 0. A merge isn't such a change.
- Right copies that arrive after their order gave them back come off offer again. If the offer then has more copies ordered or arrived than it had, the excess is cut at once from its unanswered orders, newest first, on whichever lines they are. Those copies don't go back on offer, and the lines look for others, oldest first. An accepted order stands.
- That excess counts refused and lapsed copies, but not wrong ones. So a parcel can cut an order that its dealer could have filled, if they refused an earlier one because those copies were already in the post.
- Rule 6 goes offer by offer. So a dealer who sends another printing doesn't have their orders on that printing's offer cut.

**Charges and spares**
- A member is charged the price of the order that their copy came for, with no markup, even if it isn't the printing that was ordered. The service takes no payment.
- The shop pays for spares, and no line takes one by itself. A bookseller can give one to any member who's waiting, on any line of its work, even ahead of those who joined earlier.
- It's then their copy like any other, and a return of it names the order that it came for. The line's orders are cut, and the parcel's `spare` goes down by one.
- A spare is of the edition that its printing is filed under now. One of the line's own edition can be given even if the others then have to wait for an offer.
- A spare of another edition, or for a line that has none, takes the line to its edition. The line has to be unsettled, and either short of copies or for that member alone. The offers that it may ask have to cover everyone else, and other spares don't count toward that. Its open orders are canceled, and it orders the rest at once.
- A spare for a member who isn't on the line, or from a parcel of another work, gets a 404. The other refusals are `has_copy`, `no_spare` and `cannot_give`, in that order.

**Retired printings**
- A retired printing is interchangeable only with itself, and a new offer of it is refused. Members who have it keep it, and their charge, until it's taken back. It can be moved or merged just when any other can, and stays retired.
- A line on which nobody has it is never handed it. That line's open orders for it are canceled, as they are when a line's last copy of it is taken back.
- A line whose members have only that printing keeps its open orders for it, and is handed no other. Its other open orders are canceled.
- A line whose members have it and another printing has all its open orders canceled, and is handed nothing.
- Those rules cover accepted orders too, and spares as well as parcels. A parcel's copies that they rule out are spare. After a retirement, lines look for copies, oldest first.

**Returns**
- If a copy is taken back as `damaged`, its member waits again in their old place, with no charge, and pays for their next copy at its own price. If they're `leaving`, they come off the line, and nothing is ordered for them.
- The line then looks for copies by the usual rules, which go by what its members have now. So it may no longer be settled.
- A returned copy is the shop's. It isn't a spare, isn't handed out again or put back on offer, and doesn't stop its printing from being moved. It still counts in its parcel's `copies` and its order's `received`, as does a spare that's given.

**Quotes and switches**
- A switch needs a copy for each member, except those who have an unretired printing of that edition. An edition is quoted if the offers that the line may ask have that many remaining. The line's own edition is only quoted if a member has a retired printing, and a line with no members has no quotes.
- A quote names no dealer and reserves nothing, so a later switch may cost more or be refused.
- A switch takes back every copy that isn't an unretired printing of the edition, in the order that members joined, and without waiting for a dealer to accept. All the line's open orders are canceled, accepted ones too. The line orders all that it needs, and then other lines look for copies, oldest first.
- Until the line is settled again, a refusal can take it to another edition, even the one that it left.

**Repeats**
- A key belongs to the account that sent it. A request that was refused doesn't use it up.
- For a day, a different request with a used key gets a 409, `key_reused`. After that it's taken as new.

**Groups and the catalog**
- A group has one line for each work, which opens with at least one member. Someone who's added to the group later has to be put on its lines. An organizer can take a member off a line while they have no copy.
- Two editions of a work can always be merged, and that can't be undone. A printing can't be moved to another edition while a group has it or has it on order.

**Limits and trust**
- A group has up to 500 members. A dealer can't add an offer while they have 100 open for that work, though copies that are given back can reopen more. An offer is of 1 to 1,000 copies, at up to 100,000,000 cents each. A name or a title has up to 200 characters.
- There are no quotas on groups, lines, requests or changes of mind, so the shop has to trust its organizers and dealers. Each offer looks at every waiting line of its work, a request fails after 30 s, and requests that queue for one work can hold up writes to the others.
- Rule 7 allows what can be inferred. A dealer who tries several prices can narrow down a rival's, and an order that comes late suggests that a rival fell short. A dealer sees how many copies a line asks of them, under the line's id. And ids are counters, so gaps in them show how many rows others have added.

**Data from older builds**
- Where it wasn't recorded, an order counts as placed where its printing was filed at the upgrade, a parcel as right, and a line as not switched. A key from before they were kept for good only lasts its day.
