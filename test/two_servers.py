#!/usr/bin/env python3
"""Two copies of the server share a database, while dealers and booksellers act on both at once."""
import random
from concurrent.futures import ThreadPoolExecutor

from shop import ADMIN, PORT, account, add, call, group, items, new_work, ok, server

with server(PORT), server(PORT + 1), ThreadPoolExecutor(12) as pool:
    rng = random.Random(1)
    work, editions, _ = new_work(editions=2, printings_each=2)
    edition_of = {each["id"]: each["edition_id"] for each in items(ADMIN, f"/works/{work}/printings")}
    dealers = [account("dealer") for _ in range(4)]
    organizer = account("organizer")
    groups = [group(organizer, 12) for _ in range(8)]

    def at_once(posts):
        rng.shuffle(posts)
        replies = pool.map(
            lambda i: call(posts[i][0], "POST", *posts[i][1:], port=PORT + i % 2), range(len(posts))
        )
        for status, reply in replies:
            assert status in (200, 201, 409), (status, reply)

    def offers():
        return [
            (dealer, "/offers", {"printing_id": id, "copies": 2, "price_cents": rng.randint(100, 900)})
            for dealer in dealers
            for id in edition_of
        ]

    def arrival(order, copies):
        body = {"printing_id": order["printing_id"], "copies": copies}
        return ADMIN, f"/orders/{order['id']}/arrivals", body

    at_once(offers() + [(organizer, f"/groups/{id}/lines", {"work_id": work}) for id in groups])

    # Any order may be accepted, refused and delivered at the same time, so many copies come late.
    for _ in range(4):
        posts = offers()
        for dealer in dealers:
            for order in items(dealer, "/orders?status=placed"):
                acceptance = (dealer, f"/orders/{order['id']}/accept", {"copies": 1})
                refusal = (dealer, f"/orders/{order['id']}/refuse", None)
                posts += rng.sample([acceptance, refusal, arrival(order, 1)], 2)
        at_once(posts)

    # With enough on offer, and everything that was ever ordered delivered, nobody is left waiting.
    for id in edition_of:
        add(dealers[0], "/offers", printing_id=id, copies=100, price_cents=1000)
    orders = [order for order in items(ADMIN, "/orders") if order["received"] < order["ordered"]]
    at_once([arrival(order, order["ordered"] - order["received"]) for order in orders])

    for id in [line["id"] for line in items(organizer, "/lines")]:
        line = ok(organizer, "GET", f"/lines/{id}")
        assert (line["with_copy"], line["on_order"]) == (12, 0), line
        assert {edition_of[member["printing_id"]] for member in line["members"]} == {line["edition_id"]}

    arrivals = items(ADMIN, "/arrivals")
    assert sum(each["copies"] - each["spare"] for each in arrivals) == 12 * len(groups)
    assert any(each["spare"] for each in arrivals)

    # Each line is switched, and some of its copies are taken back twice, all at the same time.
    lines = [ok(organizer, "GET", f"/lines/{line['id']}") for line in items(organizer, "/lines")]
    charged = {member["id"]: member["charged_cents"] for line in lines for member in line["members"]}
    for id in edition_of:
        add(dealers[0], "/offers", printing_id=id, copies=100, price_cents=1000)
    posts = []
    for line in lines:
        [other] = set(editions) - {line["edition_id"]}
        posts.append((ADMIN, f"/lines/{line['id']}/switch", {"edition_id": other}))
        for member in line["members"][:3] * 2:
            posts.append((ADMIN, f"/lines/{line['id']}/returns", {"member_id": member["id"], "reason": "damaged"}))
    at_once(posts)

    credited = [(each["member_id"], each["credited_cents"]) for each in items(organizer, "/returns")]
    assert sorted(credited) == sorted(charged.items())
    for was in lines:
        line = ok(organizer, "GET", f"/lines/{was['id']}")
        assert line["on_order"] == 12 and line["edition_id"] != was["edition_id"], line

    # Every spare is offered to a member of every line, and each member is offered several, at once.
    shelf = items(ADMIN, "/arrivals?has_spare=true")
    at_once([
        (ADMIN, f"/lines/{line['id']}/spares", {"member_id": rng.choice(line["members"])["id"], "arrival_id": each["id"]})
        for line in lines
        for each in shelf
    ])

    price_of = {order["id"]: order["price_cents"] for order in items(ADMIN, "/orders")}
    left = {each["id"]: each["spare"] for each in items(ADMIN, "/arrivals")}
    given = [
        (each["printing_id"], price_of[each["order_id"]])
        for each in shelf
        for _ in range(each["spare"] - left[each["id"]])
    ]
    members = [member for line in lines for member in ok(organizer, "GET", f"/lines/{line['id']}")["members"]]
    held = [(member["printing_id"], member["charged_cents"]) for member in members if member["has_copy"]]
    assert given and sorted(held) == sorted(given)
