#!/usr/bin/env python3
"""The largest group, filled a copy at a time, and a work that many groups are waiting for."""
from shop import ADMIN, account, add, group, items, new_work, ok, server, timed

MEMBERS, OFFERS_EACH, WAITING_GROUPS, TOP_PRICE = 500, 100, 500, 100_000_000

with server():
    organizer = account("organizer")
    dealers = [account("dealer") for _ in range(10)]
    largest = group(organizer, MEMBERS, name="\U0001d504" * 200)

    work, _, [printing] = new_work()
    for dealer in dealers:
        for _ in range(OFFERS_EACH):
            add(dealer, "/offers", printing_id=printing, copies=1, price_cents=TOP_PRICE)
    with timed("open a line of 500 orders"):
        line = add(organizer, f"/groups/{largest}/lines", work_id=work)
    with timed("refuse one"):
        order = items(dealers[0], "/orders")[0]
        ok(dealers[0], "POST", f"/orders/{order['id']}/refuse")
    with timed("show the line"):
        assert ok(organizer, "GET", f"/lines/{line}")["on_order"] == MEMBERS

    work, _, [printing] = new_work()
    add(dealers[0], "/offers", printing_id=printing, copies=1000, price_cents=TOP_PRICE)
    line = add(organizer, f"/groups/{largest}/lines", work_id=work)
    [order] = items(ADMIN, f"/orders?line_id={line}")
    with timed("receive 500 copies"):
        add(ADMIN, f"/orders/{order['id']}/arrivals", printing_id=printing, copies=MEMBERS)
    assert ok(organizer, "GET", f"/lines/{line}")["with_copy"] == MEMBERS

    work, _, [printing] = new_work()
    for _ in range(WAITING_GROUPS):
        add(organizer, f"/groups/{group(organizer, 2)}/lines", work_id=work)
    with timed("an offer that covers none of 500 lines"):
        add(dealers[0], "/offers", printing_id=printing, copies=1, price_cents=1)
    with timed("an offer that covers them all"):
        add(dealers[1], "/offers", printing_id=printing, copies=1000, price_cents=1)
    assert all(line["unsourced"] == 0 for line in items(organizer, "/lines"))
