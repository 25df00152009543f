#!/usr/bin/env python3
"""The largest order gets the wrong books and then the right ones, and a merge carries many orders."""
from shop import ADMIN, account, add, call, group, items, new_work, ok, server, timed

MEMBERS, LINES = 500, 1000

with server():
    organizer = account("organizer")
    dealers = [account("dealer") for _ in range(6)]

    # The wrong parcel is replaced by 500 orders of one copy, which the right one then cancels.
    work, _, [oxford, loeb] = new_work(editions=2)
    add(dealers[0], "/offers", printing_id=oxford, copies=MEMBERS, price_cents=500)
    for at in range(MEMBERS):
        add(dealers[1 + at % 5], "/offers", printing_id=oxford, copies=1, price_cents=800)
    line = add(organizer, f"/groups/{group(organizer, MEMBERS)}/lines", work_id=work)
    [order] = items(dealers[0], "/orders")
    arrivals = f"/orders/{order['id']}/arrivals"
    for what, printing, spare in [("wrong", loeb, MEMBERS), ("right", oxford, 0)]:
        with timed(f"receive 500 {what} copies"):
            assert ok(ADMIN, "POST", arrivals, {"printing_id": printing, "copies": MEMBERS})["spare"] == spare
        assert call(ADMIN, "POST", arrivals, {"printing_id": printing, "copies": 1})[0] == 409
    assert ok(dealers[0], "GET", f"/orders/{order['id']}")["received"] == 2 * MEMBERS
    assert {member["charged_cents"] for member in ok(organizer, "GET", f"/lines/{line}")["members"]} == {500}

    work, editions, [oxford, loeb] = new_work(editions=2)
    add(dealers[0], "/offers", printing_id=oxford, copies=LINES, price_cents=500)
    for _ in range(LINES):
        line = add(organizer, f"/groups/{group(organizer, 1)}/lines", work_id=work)
    with timed("merge an edition that has 1,000 orders"):
        ok(ADMIN, "POST", f"/editions/{editions[0]}/merge", {"edition_id": editions[1]})
    [order] = items(ADMIN, f"/orders?line_id={line}")
    assert ok(ADMIN, "POST", f"/orders/{order['id']}/arrivals", {"printing_id": loeb, "copies": 1})["spare"] == 0
