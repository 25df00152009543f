# One Edition for Everyone

This is a bookshop's HTTP service for supplying reading groups from secondhand dealers. A group needs copies that all have the same page and line numbering, and each dealer has only a few. The service picks the cheapest edition that can cover the whole group, and orders it from as many dealers as that takes. If a dealer refuses or misses a deadline, it asks the next one.

Three kinds of people use it.

- **A bookseller** keeps the catalog, and records each parcel that arrives. A *work*, such as the Aeneid, has *printings*, and those that are interchangeable make up an *edition*.
- **A dealer** offers copies of a printing, and accepts or refuses the orders that follow.
- **An organizer** opens a *line*, which asks for one work for the members of their group. It shows who has a copy and who is still waiting.

## Running it
You need Stet, and Postgres 14 or later. From this folder, these commands build the server and start it on 127.0.0.1:8080, with a development database of its own.

```sh
stet build
export ADMIN_TOKEN=$(openssl rand -hex 16)  # the first bookseller's token
kit/bin/with-database tmp/main > server.log 2>&1 &
until curl -sf 127.0.0.1:8080/healthz; do sleep 1; done
```

In the same shell, this takes a group of two to its first copy. Its ids assume an empty database, so run it once.

```sh
post() { curl -s "127.0.0.1:8080$2" -H "Authorization: Bearer $1" -H "Idempotency-Key: $(openssl rand -hex 8)" --json "$3"; echo; }
post $ADMIN_TOKEN /accounts '{"name": "Ann", "role": "organizer"}'
post $ADMIN_TOKEN /accounts '{"name": "Dee", "role": "dealer"}'
ANN=$(post $ADMIN_TOKEN /accounts/2/token '{}' | cut -d'"' -f4)
DEE=$(post $ADMIN_TOKEN /accounts/3/token '{}' | cut -d'"' -f4)

post $ADMIN_TOKEN /works '{"title": "Aeneid"}'
post $ADMIN_TOKEN /works/1/editions '{"name": "Mynors, Oxford"}'
post $ADMIN_TOKEN /editions/1/printings '{"name": "1969"}'
post $DEE /offers '{"printing_id": 1, "copies": 3, "price_cents": 850}'

post $ANN /groups '{"name": "Latin circle"}'
post $ANN /groups/1/members '{"name": "Marcus"}'
post $ANN /groups/1/members '{"name": "Julia"}'
post $ANN /groups/1/lines '{"work_id": 1}'

post $DEE /orders/1/accept '{"copies": 2}'
post $ADMIN_TOKEN /orders/1/arrivals '{"printing_id": 1, "copies": 1}'
curl -s 127.0.0.1:8080/lines/1 -H "Authorization: Bearer $ANN"  # Marcus has a copy, and Julia is waiting.
```

The last reply shows Marcus with `"has_copy":true` and `"charged_cents":850`. Stop the server with `kill $!`.

To use your own database, set DATABASE_URL and run `tmp/main` itself. HOST and PORT say where it listens. It creates its own tables, and any number of copies of it can share them. Stop any older build before you start a newer one.

## When things go wrong
A parcel may come late, or hold the wrong book. Any of its copies that don't go to a member are *spares*, which a bookseller can give to members who are waiting.

A bookseller can take a copy back if it's damaged or its member is leaving. That's a *return*, and it credits what the member was charged.

If a line's edition runs out, a bookseller can *switch* it to another. A *quote* says beforehand what that would cost.

The catalog can be corrected too. A bookseller can merge two editions, or move a printing to another. They can also *retire* a printing that turns out not to match its edition.

NOTES.md has the exact rules for all of these.

## Routes
Every route but `GET /healthz` takes a bearer token. Organizers and dealers reach only their own rows, and booksellers read everyone's. A list has up to 100 `items`, and a `next` to pass as `?after=`.

For a day, a write that's repeated with the same `Idempotency-Key` header is done once and gets the first reply, except that asking for a token always makes a new one. After that, a repeated parcel, spare or return gets a 409, `already_done`, however late it is, and any other write is done again.

| Who | Route | Body or query |
|-|-|-|
| Anyone | `GET /works`, `/works/:id/editions`, `/works/:id/printings` | |
| Bookseller | `POST /accounts` | `name`, and `role`: `bookseller`, `organizer` or `dealer` |
| | `POST /accounts/:id/token` | Replaces the account's last token. Account 1's is `ADMIN_TOKEN`, so change that setting instead |
| | `POST /works` | `title` |
| | `POST /works/:id/editions`, `/editions/:id/printings` | `name` |
| | `POST /editions/:id/merge`, `/printings/:id/move` | `edition_id`, where it's to go |
| | `POST /printings/:id/retire` | It's for good, and withdraws the printing's offers. Every printing shows `is_retired` |
| | `POST /orders/:id/arrivals` | `printing_id`, `copies`. It needs an `Idempotency-Key` |
| | `GET /arrivals` | `?has_spare=true` lists the parcels that still have spares on the shelf |
| | `POST /lines/:id/spares` | `member_id`, and the `arrival_id` of a parcel of the line's work. It needs an `Idempotency-Key` |
| | `POST /lines/:id/returns` | `member_id`, and `reason`: `damaged` or `leaving`. It needs an `Idempotency-Key` |
| | `POST /lines/:id/switch` | `edition_id`, which has to be one that would be quoted |
| Organizer | `POST /groups`, `/groups/:id/members` | `name` |
| | `POST /groups/:id/lines` | `work_id`, and `member_ids` unless it's for everyone |
| | `POST /lines/:id/members` | `member_id` |
| | `DELETE /lines/:id/members/:member_id` | |
| | `GET /groups`, `/groups/:id/members`, `/lines` | `?group_id=` for lines |
| | `GET /lines/:id` | Shows who has a copy, at what charge, and who is waiting |
| | `GET /lines/:id/quotes` | Lists each edition that the line could switch to, with the `copies` needed, their `total_cents`, and the `credit_cents` that members would get back |
| | `GET /returns` | `?line_id=`. Each has its `credited_cents`, and the reason `switched` if a switch took it back |
| Dealer | `POST /offers` | `printing_id`, `copies`, `price_cents` for each copy |
| | `POST /offers/:id/withdraw`, `/orders/:id/refuse` | |
| | `POST /orders/:id/accept` | `copies`, which may be fewer than are `due` |
| | `GET /offers`, `/orders`, `/orders/:id` | `?work_id=` for offers, and `?line_id=` and `?status=` for orders |

A line's `unsourced` copies are those that it needs and no dealer has been asked for. Its `has_retired_copy` says whether any member has a retired printing.

An order's `due` copies are those that it still expects. Its `status` is `placed` or `accepted` while any are, and then `delivered`, `refused`, `lapsed` or `canceled`. Its `received` counts every copy that has come, even of the wrong book.

## What's proved, and what's only tested
`stet prove` checks the proofs, and `stet test --scripts` runs the tests. The database also checks rules of its own at every commit, which are in src/database_rules.stet.

NOTES.md lists thirteen rules that must always hold. All of them are tested, and this table says what else backs each one.

| Rule | Proved of a line | Checked by the database |
|-|-|-|
| 1. One edition for everyone | Its copies and open orders are all of one edition. No new copy puts a retired printing beside another. | It checks both. |
| 2. No copy is on order twice | Its dealers never owe more copies than there are members waiting. | It checks the same. |
| 3. A member is charged once | A member keeps their copy at its price, and gets no other, until it's returned. A parcel's copy costs its order's price. | A member has one charge on a line at most, and it never changes. |
| 4. An edition has to cover the group | It only takes a new edition if everyone then has a copy in hand or on order. Those orders can still fall through. | Nothing is checked. |
| 5. The next dealer is asked | A refused or overdue order closes. When a line that has a copy or an open order looks for copies, it orders all that it needs, or all of its edition that it may ask for, unless it has a retired printing. Any other line is covered in full if one edition can do that. | Nothing is checked. |
| 6. A dealer isn't asked for too much | Its new orders ask no offer for more than it has left. | No offer is ordered from beyond its size. No parcel of the right book leaves its offer with both an unanswered order and more copies due or arrived than it had. |
| 7. Privacy | Nothing is proved. | Nothing is checked. |
| 8. A return credits the charge | Each copy that a member loses has exactly one return, at that copy's price. | It checks the same, and that a return is never changed or removed. |
| 9. A switch is all or nothing | A switch leaves everyone with a copy of the new edition in hand or on order, or else changes nothing. | A switch that takes copies back leaves none unsourced. |
| 10. A spare is given once | Giving a spare charges just that member, and leaves one fewer. | Every copy that has come is a member's, a spare or a return, and only one of those. |
| 11. A repeat is recorded once | Nothing is proved. | Nothing is checked. |
| 12. Nobody pays for a wrong book | A wrong parcel gives nobody a copy or a charge. | Nothing is checked. |
| 13. An order keeps its edition | No change to a line alters an order's edition, but no proof covers moving a printing. | An order's edition only changes if that edition is deleted, as in a merge. |

So rules 7 and 11 are only tested. The claims in src/line.stet, src/line/ and src/order.stet also cover many of the finer rules, such as when a parcel, a spare or a switch is refused.

**The proofs stop at the database.** Each is about one step on one line that has been loaded, and a request can take several steps. They trust the offers, parcel, spares and retired printings that they're given, and can't see what a SQL statement does. So apart from the database's checks, these are only tested:

- Loading, saving and locking are only tested, and so are merges, moves, upgrades and the replies.
- So is looking up a parcel's edition, or a spare's printing and price.
- So is finding the lines and orders that a deadline, a retirement or a late parcel affects, and having lines look for copies whenever they should.
- So is every choice of who or what goes first, such as the cheapest edition, the oldest line or the newest order, and so is a quote's `total_cents`.

The tests compare the server with a plain model on random histories, and put it through crashes, lost replies and races between two real servers. They also run the largest group, and a backlog of 1,000 lines. The tests of privacy compare what callers are sent, but not how long it takes.
