# Reviews

## 2027-01-09, of ca4f23b
One bug was found.

**Tried,** on the built program and Postgres:
- Strangers and wrong roles on 20 routes, odd names, numbers and queries, and repeated keys.
- 100 random histories with every kind of change but a lapse, and 83 more with eight callers at once on two servers. After each step or round I checked editions, charges, spares and offers, and that no line was left short. In the first 100, each switch also had to cost what it was quoted at. Nothing broke, and no reply was a 5xx.
- 600 requests for 200 spares, with one of two servers killed midway and its requests repeated on the other. Exactly 200 were given. Orders that fell due while the servers were off lapsed at the restart. I brought deadlines forward in the database.
- Spares after a move, a merge or a return, and a switch and a spare for a group of 500 at the top price. The slowest request took 5 s, when 1,000 lines' orders lapsed at once.

### Bug: a write that's repeated with its key after a day is done again
**Input.** Dee offers 4 copies at 500, a line opens for four, and Dee accepts. Two copies come, and the bookseller sends `POST /orders/1/arrivals` with `copies` 2 and `Idempotency-Key: p1`. The same request is sent again 25 hours later, as by a till that lost the reply on Saturday and retries on Monday.

**Right answer.** Nothing changes, and two members still wait. README.md says that a write that's repeated with the same key "is done once", and neither it nor NOTES.md gives a time limit.

**What it did.** It answered 201 with a second parcel. All four members have a copy and a charge of 500, though only two copies came. The order is `delivered`, so nobody is asked for the other two, and a parcel can't be undone. A repeat after 23 hours changed nothing.

Spares do the same. Give C one with the key `s`, take it back as `damaged`, and repeat the first request 25 hours later. C is charged 800 for a second spare that nobody handed over, and the parcel's `spare` goes from 1 to 0. I saw both in scenes, with `restart_after`.

### For the owner to decide
These follow NOTES.md, or fall in a gap that it names. I saw each, and each could hurt someone.
1. **One copy can strand a whole group.** A dealer refuses a line's order for 12 of Oxford, and no other Oxford is on offer. One Oxford spare is then given without warning, and the other 11 wait, even once 12 of Loeb are offered. One late copy of a lapsed order does the same by itself. Only a bookseller can free the line, by a switch or a return. Rule 4 is meant to prevent this, and the spare would be refused if the line had no edition yet.
2. **A late parcel can undo a switch.** Dee accepts an order for 3 of Oxford at 500, and the bookseller switches the line to Loeb at 300. Dee's parcel comes before the Loeb dealer answers. The line goes back to Oxford, its members are charged 500, and the Loeb order is canceled. Canceled copies that are already in the post make this likely.
3. **A switch takes copies back before any dealer has accepted.** Two of three members gave theirs up, the new dealer refused, and then nobody had a copy or one on order. Returned copies can't be handed back.
4. **A spare can cost its member far more than waiting would.** A dealer sent a Loeb against an order for Oxford at 9,000. Given as a spare on a Loeb line, it cost its member 9,000 and replaced an order at 300. `GET /arrivals` doesn't show that price.
5. **A miscounted parcel can't be put right.** If 3 are recorded when 2 came, a `damaged` return credits the third member. But the order stays `delivered`, and the real third copy gets a 409, `too_many_copies`, when it comes.
6. **A dealer can still be asked for copies that they've sent.** Dee offers 2 of 1969 and 2 of 1972, two lines order them, and Dee sends the 1972s for the 1969 order. The unanswered order for the 1972s stands, so Dee has to refuse it or let it lapse, and is then passed over for that line. Does rule 6 cover this?
7. **Two short lines can hold each other up.** Each has grown to three, and has 2 of the only 4 copies on order. Neither is covered, though one could be.
8. **Two spares can't serve a line of two that has no edition** (question 2 in NOTES.md). Both members wait while their copies are on the shelf. It works if the organizer takes one member off, and puts them back after the first spare.
