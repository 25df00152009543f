# Reviews

## 2027-01-09, of ca4f23b
One bug was found.

**Tried,** on the built program and Postgres:
- Strangers and wrong roles on 20 routes, odd names, numbers and queries, and repeated keys.
- 100 random histories with every kind of change but a lapse, and 83 more with eight callers at once on two servers. After each step or round I checked editions, charges, spares and offers, and that no line was left short. In the first 100, each switch also had to cost what it was quoted at. Nothing broke, and no reply was a 5xx.
- 600 requests for 200 spares, with one of two servers killed midway and its requests repeated on the other. Exactly 200 were given. Orders that fell due while the servers were off lapsed at the restart. I brought deadlines forward in the database.
- Spares after a move, a merge or a return, and a switch and a spare for a group of 500 at the top price. The slowest request took 5 s, when 1,000 lines' orders lapsed at once.

### Bug: a write that's repeated with its key after a day is done again
**Input.** Dee offers 4 copies at 500, a line opens for four, and Dee accepts. Two copies come, and the bookseller sends `POST /orders/1/arrivals` with `copies` 2 and `Idempotency-Key: p1`. The same request is sent again 25 hours later, as by a till that lost the reply on Saturday and retries on Monday.

**Right answer.** Nothing changes, and two members still wait. README.md says that a write that's repeated with the same key "is done once", and neither it nor NOTES.md gives a time limit.

**What it did.** It answered 201 with a second parcel. All four members have a copy and a charge of 500, though only two copies came. The order is `delivered`, so nobody is asked for the other two, and a parcel can't be undone. A repeat after 23 hours changed nothing.

Spares do the same. Give C one with the key `s`, take it back as `damaged`, and repeat the first request 25 hours later. C is charged 800 for a second spare that nobody handed over, and the parcel's `spare` goes from 1 to 0. I saw both in scenes, with `restart_after`.

### For the owner to decide
These follow NOTES.md, or fall in a gap that it names. I saw each, and each could hurt someone.
1. **One copy can strand a whole group.** A dealer refuses a line's order for 12 of Oxford, and no other Oxford is on offer. One Oxford spare is then given without warning, and the other 11 wait, even once 12 of Loeb are offered. One late copy of a lapsed order does the same by itself. Only a bookseller can free the line, by a switch or a return. Rule 4 is meant to prevent this, and the spare would be refused if the line had no edition yet.
2. **A late parcel can undo a switch.** Dee accepts an order for 3 of Oxford at 500, and the bookseller switches the line to Loeb at 300. Dee's parcel comes before the Loeb dealer answers. The line goes back to Oxford, its members are charged 500, and the Loeb order is canceled. Canceled copies that are already in the post make this likely.
3. **A switch takes copies back before any dealer has accepted.** Two of three members gave theirs up, the new dealer refused, and then nobody had a copy or one on order. Returned copies can't be handed back.
4. **A spare can cost its member far more than waiting would.** A dealer sent a Loeb against an order for Oxford at 9,000. Given as a spare on a Loeb line, it cost its member 9,000 and replaced an order at 300. `GET /arrivals` doesn't show that price.
5. **A miscounted parcel can't be put right.** If 3 are recorded when 2 came, a `damaged` return credits the third member. But the order stays `delivered`, and the real third copy gets a 409, `too_many_copies`, when it comes.
6. **A dealer can still be asked for copies that they've sent.** Dee offers 2 of 1969 and 2 of 1972, two lines order them, and Dee sends the 1972s for the 1969 order. The unanswered order for the 1972s stands, so Dee has to refuse it or let it lapse, and is then passed over for that line. Does rule 6 cover this?
7. **Two short lines can hold each other up.** Each has grown to three, and has 2 of the only 4 copies on order. Neither is covered, though one could be.
8. **Two spares can't serve a line of two that has no edition** (question 2 in NOTES.md). Both members wait while their copies are on the shelf. It works if the organizer takes one member off, and puts them back after the first spare.

## 2027-01-09, of da38d5d
One more bug was found. The code is as it was at the last review, so that one's bug still stands.

**Tried,** on the built program and Postgres, where the last review didn't look. I aged the stored times to bring deadlines forward.
- 20,000 random steps with lapses among them, by eight callers on two servers and a dozen works at once. In half of the steps, database connections were being cut (238 in all), and each 503 was retried with its key. Every parcel and return was recorded once, no line was left short, no deadline was missed, and no reply was a 500.
- Upgrades from the real builds of 8539a8b and ba8735b, with 4,000 random steps before each and as many after. Also a dump and restore, and README.md's example. Nothing broke.
- A shop of 20,000 lines and 240,000 copies, which was upgraded in 4 s. Retiring a printing that 2,000 of its lines had took 11 s of the 30 allowed, and nothing but a retirement took over a second.
- A group of 500 on 4,000 offers of one copy, through seven rounds of lapses, and 300 groups on 8,000 such offers. Nothing took over 4 s. Also 230 quotes, paged across two servers and a merge.
- Corrections to the catalog while a parcel is in the post, which found the bug.

### Bug: moving a printing changes which edition its closed orders were placed in
A parcel for such an order is then judged against the wrong edition. Each case starts with 1969 and 1972 filed under Oxford, and a line of two. Without the move, each gets the right answer.

**1. Members are charged for an edition that was never ordered.** Dee offers 2 of 1969 at 900, and the line orders them. Eli offers 2 of 1972 at 300. Dee's order lapses, and the line orders Eli's. The bookseller moves 1969 to Loeb. Then 2 of Loeb's own printing arrive for Dee's order.
- *Right answer.* Both are spare, and Eli's order stands. NOTES.md says that "a parcel of another edition is spare", unless it's "of the edition that it was ordered in". This one was ordered in Oxford, and isn't the printing that was ordered either.
- *What it did.* The line went to Loeb, which it had never had. Both members were charged 900, and Eli's order at 300 was canceled.

**2. A dealer is blamed for sending the right edition, and a member is left waiting.** Dee offers 2 of 1969 at 500 and 5 of 1972 at 600, and accepts the line's order for the 1969s. The bookseller retires 1969, and moves it to Loeb. Dee sends 2 of 1972 for that order, and the members get them. A third member is put on the line.
- *Right answer.* Dee gets an order for 1 at 600. Dee sent Oxford for an order in Oxford, and the owner decided that such a dealer "isn't at fault".
- *What it did.* It ordered nothing, and showed `unsourced` 1, while Dee's offer had 5 remaining.

**3. A late parcel that serves everyone is shelved.** Dee offers 2 of 1969 at 500, and Eli 2 of Penguin at 800. Dee's order lapses, and the line orders Eli's. The bookseller moves 1969 to Loeb. Then 2 of 1972 arrive for Dee's order, before Eli has answered.
- *Right answer.* The line goes back to Oxford, and both members have a copy at 500. By NOTES.md, that's what "a late parcel of the edition that it was ordered in" does.
- *What it did.* Both copies were spare, so the shop pays for them, and the members still wait for Penguin at 800.

### For the owner to decide
These follow NOTES.md, and aren't in the last review's list. I saw each, and each could hurt someone.
1. **Late copies that would serve everyone are wasted if they come in two parcels.** A line of four has two orders for 2 of Oxford. Both lapse, it orders 4 of Loeb, and then both parcels come. All four copies are spare, though one parcel of four would have been handed out. Giving one gets `cannot_give`. Question 1 in NOTES.md says to switch the line first, but Oxford isn't quoted, since none is on offer.
2. **A dealer who sent the wrong book can't put it right.** Two of Loeb come for an order for 2 of Oxford, which is then `delivered`. When the right two follow, they get a 409, `too_many_copies`, so they can't even be recorded as spares. The members still wait.
3. **A wrong book can be handed out at the right book's price.** A line is switched from Oxford at 9,000 to Loeb at 300, and the Loeb dealer accepts. The Oxford dealer then sends Loebs for the canceled order. Members are charged 9,000, and the order at 300 is canceled. It's like the last review's case 4, but nobody chooses it.
4. **A wrong book can cancel another group's order.** Dee's only 1969 is given back by one line, and ordered by a second. Dee sends a Loeb for the first order. The second line's order is canceled and the offer has none remaining, though the 1969 never came.
5. **One unanswered order can leave a settled group without its only dealer.** Dee has delivered 3 of an offer of 10. A fourth member joins, and Dee, who isn't notified, misses that order. That member and any later one wait, while Dee has 6 on offer. A bookseller can't lift that, and Dee has to think of making a new offer.
6. **A mistaken merge can't be taken back.** A waiting line at once orders a copy from each of the two editions, and moving the printing back then gets a 409, `printing_in_use`. The bookseller can stop the mix by retiring a sound printing, but that is for good.
7. **An emptied line keeps its edition.** Its only member was taken off, and nothing was in hand or on order. The next member's copy was ordered at 9,000, while another edition was on offer at 300.
