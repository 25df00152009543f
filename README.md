# One Edition for Everyone

A bookshop's HTTP service that fills reading groups' orders from secondhand dealers, and keeps each group on one edition. Its data is in Postgres, and any number of copies of the server can share it.

The bookseller records each *work*, and sorts its *printings* into *editions*, within which they're interchangeable. Dealers *offer* copies. An organizer opens a *line* to get a work for their group. The service picks the cheapest edition that covers the group, places *orders*, and moves what's unfilled to the next dealer after a refusal or a deadline. The bookseller records each parcel's *arrival*, and its copies go to members who have none, unless it's the *wrong* book. Any others are *spares*, which the bookseller can give to members who are waiting. A printing that turns out not to match its edition can be *retired*, and is then interchangeable only with itself. The bookseller can take a copy back, as a *return*, or *switch* a stranded line to another edition, for which a *quote* gives the cost. NOTES.md has the finer rules.

## Running it
It needs Postgres 14 or later, and creates its own tables. It listens on 127.0.0.1:8080, unless you set HOST or PORT. Stop any older build before you start a newer one.

```sh
stet build
export ADMIN_TOKEN=$(openssl rand -hex 16)  # the first bookseller's token
kit/bin/with-database tmp/main &            # or set DATABASE_URL, and run tmp/main itself
```

Once it's listening, this takes a group of two from an empty database to its first copy:

```sh
post() { curl -s "127.0.0.1:8080$2" -H "Authorization: Bearer $1" -H "Idempotency-Key: $(openssl rand -hex 8)" --json "$3"; echo; }
post $ADMIN_TOKEN /accounts '{"name": "Ann", "role": "organizer"}'
post $ADMIN_TOKEN /accounts '{"name": "Dee", "role": "dealer"}'
ANN=$(post $ADMIN_TOKEN /accounts/2/token '{}' | cut -d'"' -f4)
DEE=$(post $ADMIN_TOKEN /accounts/3/token '{}' | cut -d'"' -f4)

post $ADMIN_TOKEN /works '{"title": "Aeneid"}'
post $ADMIN_TOKEN /works/1/editions '{"name": "Mynors, Oxford"}'
post $ADMIN_TOKEN /editions/1/printings '{"name": "1969"}'
post $DEE /offers '{"printing_id": 1, "copies": 3, "price_cents": 850}'

post $ANN /groups '{"name": "Latin circle"}'
post $ANN /groups/1/members '{"name": "Marcus"}'
post $ANN /groups/1/members '{"name": "Julia"}'
post $ANN /groups/1/lines '{"work_id": 1}'

post $DEE /orders/1/accept '{"copies": 2}'
post $ADMIN_TOKEN /orders/1/arrivals '{"printing_id": 1, "copies": 1}'
curl -s 127.0.0.1:8080/lines/1 -H "Authorization: Bearer $ANN"  # Marcus has a copy, and Julia is waiting.
```

## Routes
Every route but `GET /healthz` takes a bearer token. Organizers and dealers reach only their own rows, and booksellers read everyone's. A list has up to 100 `items`, and a `next` to pass as `?after=`. For a day, a write that's repeated with the same `Idempotency-Key` header is done once and gets the first reply, except that asking for a token always makes a new one. After that, a repeated parcel, spare or return gets a 409, `already_done`, however late it is, and any other write is done again.

| Who | Route | Body or query |
|-|-|-|
| Anyone | `GET /works`, `/works/:id/editions`, `/works/:id/printings` | |
| Bookseller | `POST /accounts` | `name`, and `role`: `bookseller`, `organizer` or `dealer` |
| | `POST /accounts/:id/token` | Replaces the account's last token. Account 1's is `ADMIN_TOKEN`, so change that setting instead |
| | `POST /works` | `title` |
| | `POST /works/:id/editions`, `/editions/:id/printings` | `name` |
| | `POST /editions/:id/merge`, `/printings/:id/move` | `edition_id`, where it's to go |
| | `POST /printings/:id/retire` | It's for good, and withdraws the printing's offers. Every printing shows `is_retired` |
| | `POST /orders/:id/arrivals` | `printing_id`, `copies`. It needs an `Idempotency-Key` |
| | `GET /arrivals` | `?has_spare=true` lists the parcels that still have spares on the shelf |
| | `POST /lines/:id/spares` | `member_id`, and the `arrival_id` of a parcel of the line's work. It needs an `Idempotency-Key` |
| | `POST /lines/:id/returns` | `member_id`, and `reason`: `damaged` or `leaving`. It needs an `Idempotency-Key` |
| | `POST /lines/:id/switch` | `edition_id`, which has to be one that would be quoted |
| Organizer | `POST /groups`, `/groups/:id/members` | `name` |
| | `POST /groups/:id/lines` | `work_id`, and `member_ids` unless it's for everyone |
| | `POST /lines/:id/members` | `member_id` |
| | `DELETE /lines/:id/members/:member_id` | |
| | `GET /groups`, `/groups/:id/members`, `/lines` | `?group_id=` for lines |
| | `GET /lines/:id` | Shows who has a copy, at what charge, and who is waiting |
| | `GET /lines/:id/quotes` | Lists each edition that the line could switch to, with the `copies` needed, their `total_cents`, and the `credit_cents` that members would get back |
| | `GET /returns` | `?line_id=`. Each has its `credited_cents`, and the reason `switched` if a switch took it back |
| Dealer | `POST /offers` | `printing_id`, `copies`, `price_cents` for each copy |
| | `POST /offers/:id/withdraw`, `/orders/:id/refuse` | |
| | `POST /orders/:id/accept` | `copies`, which may be fewer than are `due` |
| | `GET /offers`, `/orders`, `/orders/:id` | `?work_id=` for offers, and `?line_id=` and `?status=` for orders |

A line's `unsourced` copies are those that it needs and no dealer has been asked for. Its `has_retired_copy` says whether any member has a retired printing, and if so it orders nothing until those copies are back. An order's `due` copies are those that it still expects, and its `received` counts right and wrong ones alike. Its `status` is `placed` or `accepted` while any are, and then `delivered`, `refused`, `lapsed` or `canceled`.

## What's proved, and what's tested
These rules are proved of a line once it's loaded (src/line.stet and src/sourcing.stet). Each is about one step, and a request can take several. In particular, lines look for copies after a change, and one that moves to another edition then cancels all its orders. So a return or a retirement can end with more orders canceled than its own rule says.

A line *may ask* for the copies of any offer, except one of a retired printing, or one that its dealer had already made when they let that line down. To *blame* a dealer is to record that they let it down.

**Proved of every change**
- All the copies that a line's members have, or that are on order for it, are of one edition.
- Its dealers together never owe more copies than there are members waiting.
- A member only gets a copy from a parcel, or as a spare that's given to them. They keep it at its price, and get no other, unless a bookseller takes it back or switches the line.
- Each copy that's taken back gets exactly one return, of that copy at that price. There are no other returns.
- A member only comes off a line if they're taken off it, or return their copy as `leaving`.
- A line only takes a new edition if everyone then has a copy on order or in hand. That doesn't mean that it stays covered: if those orders fall through, one late copy or one spare still ties it to that edition.
- Unless it's switched, a line keeps its edition while an accepted order is open.
- An order keeps its dealer, printing, edition and price, never asks for more, and is never reopened. An accepted order's copies never go back on offer.
- New orders are only for copies that the line may ask for, and for no more than their offers have left.
- Once a printing is retired, nobody is handed a copy that would put it beside another printing on their line. A line that doesn't have it is never handed it.

**Proved of looking for copies**
- A line that has a copy or an open order orders all that it needs, or else all of its edition that it may ask for. But if a member has a retired printing, it orders nothing.
- A line with no copies and no open orders either covers everyone, or orders nothing.

**Proved of parcels and spares**
- Each copy that arrives goes to one member or is spare. A member's is recorded as the printing that came, at its order's price.
- A wrong parcel (see NOTES.md) gives nobody a copy or a charge, leaves the line's edition as it was, and blames its dealer. A right one blames nobody.
- A copy of a right parcel is only spare if nobody is waiting, it isn't of the line's edition, or a retired printing rules it out.
- A right parcel of an unretired printing serves an unsettled line if it's enough for everyone, whatever edition the line had. But no parcel changes the edition of a switched line whose `unsourced` is 0. A line counts as switched until it next changes edition.
- A parcel is refused just if its order would then have had more right copies than were ordered, or more wrong ones. Any other adds its copies to that count, and takes them off the order's `due`, down to 0.
- A spare can be given if its member is waiting, its parcel has one left, and no retired printing rules it out. It also has to be of the line's edition, or able to move the line to its own (see NOTES.md). Any other is refused, and the line doesn't change.
- That member gets the spare, and its parcel has one fewer. Nobody else's copy or place changes.
- A parcel, or a spare of the line's edition, only cuts the line's other orders by as much as is no longer needed, and accepted ones last. A spare of another edition cancels them all. These cuts blame no dealer.
- If an order's copies have already come for another order, cutting it blames no dealer, and changes no other order.

**Proved of retiring, returns and switches**
- Retiring a printing cancels a line's orders for it, unless members have that printing and no other. If any member has it, the line's other orders are canceled.
- Taking back one copy changes no other member's. If it was damaged, its member waits in their old place. If it was the line's last copy of a retired printing, the orders for that printing are canceled.
- Neither of those steps changes any other order, or blames a dealer.
- A line can be switched if it has members, and may ask for enough copies of the edition. That has to be another edition, unless a member has a retired printing. Any other switch changes nothing.
- After a switch, everyone has their old place, and an unretired copy of the new edition in hand or on order. Those who had one keep it. The orders that were open are all canceled, and no dealer is blamed.
- An edition is quoted if the line could switch to it, and not otherwise. The quote's `copies` and `credit_cents` are right.

**Proved of every save of a line** (`save` in src/store.stet): each order that was open past its deadline is saved as lapsed, and gives no copies back. No other order lapses.

**Where the proofs stop:** they can't see what a SQL statement does. They trust the line, offers, parcel, spares and retired printings that they're given, and end at the values that are passed to `save`. Merging editions and moving a printing change the rows directly, so no proof covers those.

**Checked by the database at every commit**
- A line's copies and open orders are of one edition, and no more are due than there are members waiting.
- An order's edition only changes if that edition is deleted, as a merge does.
- A charge never changes, and is only removed along with a return that credits it exactly. A return is never changed or removed.
- A switch that takes copies back leaves none unsourced.
- Every copy received is a member's on some line, a spare or a return, so no spare is given twice.
- No offer is ordered from beyond its size, and its `remaining` leaves out the copies that were ordered or have come in right parcels.
- No order has had more right copies than were ordered, or more wrong ones.
- No right parcel leaves its offer with both an unanswered order and more copies due, or come in right parcels, than it had.
- No new copy puts a retired printing beside another. A retired printing's offers are withdrawn, and no order that it rules out is open.

**Only tested**
- Loading, saving and locking, corrections to the catalog, and the replies, including which refusal is sent. So looking up a spare's printing and price, and saving how many are left, are only tested.
- That a parcel, spare or return is recorded once, however late it's repeated (src/once.tests).
- Looking up a parcel's edition, that a merge takes orders to the right edition and leaves a line switched, and upgrades.
- Finding the overdue orders, the lines that a retirement affects, and the orders whose copies have already come.
- That the cheapest edition and copies are chosen, a quote's `total_cents`, and which editions are considered for quotes.
- Who goes first: that the oldest line gets copies first, that members get a parcel's copies and a switch's returns in the order that they joined, and that the newest orders are cut first.
- When lines look for copies and which offers they're shown, so that none is left short while copies that it may ask for are on offer.
- That the database's work grows in step with the number of waiting lines (src/store.tests).
- Who may see and do what, on every route (src/main.tests). src/privacy.tests also plays scenes twice, and checks that a dealer's replies don't change with a rival's price, offer or acceptance, or with who is in a group, whose copy was taken back or who was given a spare. NOTES.md says what does show. How long a reply takes isn't compared.

Random histories of up to four lines run on the server and on a plain model, which have to agree after each step, even with the clock some minutes off and old requests repeated (src/histories.tests). So does each kind of correction to the catalog, followed by each kind of late parcel. The tests also include generated requests, crashes and lost replies, two real servers racing on one database, the largest group with its switch, its spares and its wrong parcel, a backlog of 1,000 lines, and a retirement and a merge that move as many.
