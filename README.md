# One Edition for Everyone

A bookshop's HTTP service that fills reading groups' orders from secondhand dealers, and keeps each group on one edition. Its data is in Postgres, and any number of copies of the server can share it.

The bookseller records each *work*, and sorts its *printings* into *editions*, within which they're interchangeable. Dealers *offer* copies. An organizer opens a *line* to get a work for their group. The service picks the cheapest edition that covers the group, places *orders*, and moves what's unfilled to the next dealer after a refusal or a deadline. The bookseller records each parcel's *arrival*, and its copies go to members who have none. Any others are *spares*, which the bookseller can give to members who are waiting. A printing that turns out not to match its edition can be *retired*, and is then interchangeable only with itself. The bookseller can take a copy back, as a *return*, or *switch* a stranded line to another edition, for which a *quote* gives the cost. NOTES.md has the finer rules.

## Running it
It needs Postgres 14 or later, and creates its own tables. It listens on 127.0.0.1:8080, unless you set HOST or PORT. Stop any older build before you start a newer one.

```sh
stet build
export ADMIN_TOKEN=$(openssl rand -hex 16)  # the first bookseller's token
kit/bin/with-database tmp/main &            # or set DATABASE_URL, and run tmp/main itself
```

Once it's listening, this takes a group of two from an empty database to its first copy:

```sh
post() { curl -s "127.0.0.1:8080$2" -H "Authorization: Bearer $1" -H "Idempotency-Key: $(openssl rand -hex 8)" --json "$3"; echo; }
post $ADMIN_TOKEN /accounts '{"name": "Ann", "role": "organizer"}'
post $ADMIN_TOKEN /accounts '{"name": "Dee", "role": "dealer"}'
ANN=$(post $ADMIN_TOKEN /accounts/2/token '{}' | cut -d'"' -f4)
DEE=$(post $ADMIN_TOKEN /accounts/3/token '{}' | cut -d'"' -f4)

post $ADMIN_TOKEN /works '{"title": "Aeneid"}'
post $ADMIN_TOKEN /works/1/editions '{"name": "Mynors, Oxford"}'
post $ADMIN_TOKEN /editions/1/printings '{"name": "1969"}'
post $DEE /offers '{"printing_id": 1, "copies": 3, "price_cents": 850}'

post $ANN /groups '{"name": "Latin circle"}'
post $ANN /groups/1/members '{"name": "Marcus"}'
post $ANN /groups/1/members '{"name": "Julia"}'
post $ANN /groups/1/lines '{"work_id": 1}'

post $DEE /orders/1/accept '{"copies": 2}'
post $ADMIN_TOKEN /orders/1/arrivals '{"printing_id": 1, "copies": 1}'
curl -s 127.0.0.1:8080/lines/1 -H "Authorization: Bearer $ANN"  # Marcus has a copy, and Julia is waiting.
```

## Routes
Every route but `GET /healthz` takes a bearer token. Organizers and dealers reach only their own rows, and booksellers read everyone's. A list has up to 100 `items`, and a `next` to pass as `?after=`. A write that's repeated with the same `Idempotency-Key` header is done once, except that asking for a token always makes a new one.

| Who | Route | Body or query |
|-|-|-|
| Anyone | `GET /works`, `/works/:id/editions`, `/works/:id/printings` | |
| Bookseller | `POST /accounts` | `name`, and `role`: `bookseller`, `organizer` or `dealer` |
| | `POST /accounts/:id/token` | Replaces the account's last token. Account 1's is `ADMIN_TOKEN`, so change that setting instead |
| | `POST /works` | `title` |
| | `POST /works/:id/editions`, `/editions/:id/printings` | `name` |
| | `POST /editions/:id/merge`, `/printings/:id/move` | `edition_id`, where it's to go |
| | `POST /printings/:id/retire` | It's for good, and withdraws the printing's offers. Every printing shows `is_retired` |
| | `POST /orders/:id/arrivals` | `printing_id`, `copies`. It needs an `Idempotency-Key` |
| | `GET /arrivals` | `?has_spare=true` lists the parcels that still have spares on the shelf |
| | `POST /lines/:id/spares` | `member_id`, and the `arrival_id` of a parcel of the line's work. It needs an `Idempotency-Key` |
| | `POST /lines/:id/returns` | `member_id`, and `reason`: `damaged` or `leaving`. It needs an `Idempotency-Key` |
| | `POST /lines/:id/switch` | `edition_id`, which has to be one that would be quoted |
| Organizer | `POST /groups`, `/groups/:id/members` | `name` |
| | `POST /groups/:id/lines` | `work_id`, and `member_ids` unless it's for everyone |
| | `POST /lines/:id/members` | `member_id` |
| | `DELETE /lines/:id/members/:member_id` | |
| | `GET /groups`, `/groups/:id/members`, `/lines` | `?group_id=` for lines |
| | `GET /lines/:id` | Shows who has a copy, at what charge, and who is waiting |
| | `GET /lines/:id/quotes` | Lists each edition that the line could switch to, with the `copies` needed, their `total_cents`, and the `credit_cents` that members would get back |
| | `GET /returns` | `?line_id=`. Each has its `credited_cents`, and the reason `switched` if a switch took it back |
| Dealer | `POST /offers` | `printing_id`, `copies`, `price_cents` for each copy |
| | `POST /offers/:id/withdraw`, `/orders/:id/refuse` | |
| | `POST /orders/:id/accept` | `copies`, which may be fewer than are `due` |
| | `GET /offers`, `/orders`, `/orders/:id` | `?work_id=` for offers, and `?line_id=` and `?status=` for orders |

A line's `unsourced` copies are those that it needs and no dealer has been asked for. Its `has_retired_copy` says whether any member has a retired printing, and if so it orders nothing until those copies are back. An order's `due` copies are those that it still expects. Its `status` is `placed` or `accepted` while any are, and then `delivered`, `refused`, `lapsed` or `canceled`.

## What's proved, and what's tested
**Proved,** for every change to a line once it's loaded (src/line.stet and src/sourcing.stet):
- All the copies that its members have, or that are on order for it, are of one edition.
- Its dealers together never owe more copies than there are members waiting.
- A member who has a copy keeps it at its price, and is never given another, unless a bookseller takes it back or switches the line. Each copy that's taken back gets exactly one return, of that copy at that price, and there are no other returns. Only a parcel, or a spare that's given to them, gets a member a copy, and nobody comes off a line unless they're taken off it or return their copy as `leaving`.
- An edition is only chosen if everyone then has a copy on order or in hand. Unless it's switched, a line keeps its edition while an accepted order is open. One whose orders have all fallen through, and that has no copies, orders for everyone or for nobody.
- An order keeps its dealer, printing and price, never asks for more, and is never reopened. An accepted order's copies never go back on offer.
- Each copy that arrives goes to one member, as the printing and edition that came and at its order's price, or else is spare. It's only spare if nobody is waiting, it isn't of the line's edition, or a retired printing rules it out.
- A parcel adds its copies to its own order's `received`, and takes them off its `due`, down to 0. Other orders are only cut by as much as is no longer needed, and accepted ones last.
- When a line that has a copy or an open order looks for copies, it orders all that it needs, or else all that are left in its edition. It only passes over retired printings, and the offers that a dealer had made by the time that they let it down. It asks no offer for more than it has left. But a line whose members have a retired printing orders nothing.
- Once a printing is retired, nobody is handed a copy that would put it beside another printing on their line, and a line that doesn't have it is never handed it.
- A spare is given just when its member is waiting, its parcel has one left, no retired printing rules it out, and it's of the line's edition or may take the line to its own (see NOTES.md). Otherwise the line doesn't change. That member gets it, nobody else's copy or place changes, and the parcel is counted as having one fewer. Looking up its printing and price, and saving that count, are only tested.
- A spare of the line's edition only cuts orders by as much as is no longer needed, and accepted ones last. One of another edition cancels them all, and the new ones only go to offers that the line may ask, for no more than those have left. Neither blames a dealer.
- Retiring a printing cancels a line's orders for it, unless it's the only one that the members have. It cancels the line's other orders if any member has it. It changes no others, and blames no dealer.
- Taking back one copy changes no other member. If it was damaged, its member waits in their old place. It cancels the orders for a retired printing that nobody on the line has any more, changes no others, and blames no dealer.
- A switch succeeds just when the line has members, the edition is another or a member has a retired printing, and there are enough copies that it may ask for. Otherwise it changes nothing. Everyone keeps their place, and has an unretired copy of the new edition in hand or on order. Those who had one keep it. The orders that were open are all canceled, with no blame, and the new ones only go to offers that the line may ask, for no more than those have left.
- Given an edition's offers, a line quotes it just when it could switch to it, with the right `copies` and `credit_cents`. Its `total_cents`, and putting the list together, are only tested.
- Cutting an order whose copies have come for another blames no dealer, and changes no other order. Choosing which to cut, and by how much, is only tested.

**Proved of every save of a line** (`save` in src/store.stet): each order that was open past its deadline is saved as lapsed, and gives no copies back. No other order lapses.

**Where the proofs stop:** they can't see what a SQL statement does. They take the line, the offers and the list of retired printings as they were loaded, and end at the values that are passed to `save`. Merging editions and moving a printing change the rows directly, so no proof covers those.

**Checked by the database at every commit:** the first two of the rules above, that a charge never changes and is only removed along with a return that credits it exactly, that a return is never changed or removed, that a switch which takes copies back leaves none unsourced, that every copy received is a member's on some line, a spare or a return, so that no spare is given twice, that no offer is ordered from beyond its size, and that an offer's `remaining` leaves out the copies that were ordered or have come. Also that no parcel leaves its offer with an unanswered order and more copies due or received than it had, that no new copy puts a retired printing beside another, that a retired printing's offers are withdrawn, and that no order which it rules out is open.

**Only tested:**
- Loading, saving, locking, finding the overdue orders and the lines that a retirement affects, corrections to the catalog, and the replies.
- That the cheapest edition and copies are chosen, that a switch records its returns in the order that members joined, that no line is left short while copies that it may use are on offer, and that the oldest line gets them first. Random histories of up to four lines run on the server and on a plain model, which have to agree after each step, even with the clock some minutes off (src/histories.tests).
- That the database's work grows in step with the number of waiting lines (src/store.tests).
- Who may see and do what, on every route (src/main.tests). src/privacy.tests also plays scenes twice, and checks that a dealer's replies don't change with a rival's price, offer or acceptance, or with who is in a group, whose copy was taken back or who was given a spare. NOTES.md says what does show. How long a reply takes isn't compared.

The tests also include generated requests, crashes and lost replies, two real servers racing on one database, the largest group with its switch and its spares, a backlog of 1,000 lines, and a retirement that moves as many.
