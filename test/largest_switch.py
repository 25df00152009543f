#!/usr/bin/env python3
"""The largest group is quoted among many editions, and switched while many lines want its copies."""
from shop import ADMIN, account, add, group, items, new_edition, new_work, ok, server, timed

MEMBERS, EDITIONS, TOP_PRICE = 500, 500, 100_000_000


def offer_singly(printing):
    for at in range(MEMBERS):
        add(dealers[at % 5], "/offers", printing_id=printing, copies=1, price_cents=TOP_PRICE)


with server():
    organizer = account("organizer")
    dealers = [account("dealer") for _ in range(10)]
    largest = group(organizer, MEMBERS, name="\U0001d504" * 200)

    # Everyone has a copy, and the next edition comes from 500 offers.
    work, [_, loeb], [first, second] = new_work(editions=2)
    add(dealers[0], "/offers", printing_id=first, copies=MEMBERS, price_cents=TOP_PRICE)
    line = add(organizer, f"/groups/{largest}/lines", work_id=work)
    [order] = items(ADMIN, f"/orders?line_id={line}")
    add(ADMIN, f"/orders/{order['id']}/arrivals", printing_id=first, copies=MEMBERS)
    offer_singly(second)
    with timed("take back one of 500 copies"):
        member = ok(organizer, "GET", f"/lines/{line}")["members"][0]["id"]
        add(ADMIN, f"/lines/{line}/returns", member_id=member, reason="damaged")
    with timed("a switch that takes back the rest, and places 500 orders"):
        assert ok(ADMIN, "POST", f"/lines/{line}/switch", {"edition_id": loeb})["on_order"] == MEMBERS
    with timed("list 500 returns"):
        assert [each["credited_cents"] for each in items(organizer, "/returns")] == [TOP_PRICE] * MEMBERS

    # The line gives those orders back, and 500 lines are waiting. They've all refused the dealer
    # who has the next edition, so they can't take that first.
    penguin, [third] = new_edition(work)
    add(dealers[5], "/offers", printing_id=third, copies=MEMBERS, price_cents=1)
    add(dealers[5], "/offers", printing_id=third, copies=MEMBERS, price_cents=2)
    for _ in range(MEMBERS):
        add(organizer, f"/groups/{group(organizer, 1)}/lines", work_id=work)
    for order in items(dealers[5], "/orders"):
        ok(dealers[5], "POST", f"/orders/{order['id']}/refuse")
    with timed("a switch whose 500 canceled orders go to 500 lines"):
        ok(ADMIN, "POST", f"/lines/{line}/switch", {"edition_id": penguin})
    assert all(each["unsourced"] == 0 for each in items(organizer, "/lines"))

    for at in range(EDITIONS):
        _, [printing] = new_edition(work)
        add(dealers[at % 10], "/offers", printing_id=printing, copies=1000, price_cents=TOP_PRICE)
    with timed("list 500 quotes"):
        quotes = items(organizer, f"/lines/{line}/quotes")
    assert [quote["total_cents"] for quote in quotes] == [MEMBERS * TOP_PRICE] * EDITIONS
