#!/usr/bin/env python3
"""The largest group is started by a spare, and then gets all of its copies from the shelf."""
from shop import ADMIN, account, add, group, items, new_work, ok, server, timed

MEMBERS, TOP_PRICE = 500, 100_000_000

with server():
    organizer = account("organizer")
    dealers = [account("dealer") for _ in range(6)]
    work, _, [oxford, loeb] = new_work(editions=2)

    # A dealer sends the wrong edition, so all 500 copies are spare.
    add(dealers[5], "/offers", printing_id=loeb, copies=MEMBERS, price_cents=TOP_PRICE)
    largest = [group(organizer, MEMBERS, name="\U0001d504" * 200) for _ in range(2)]
    add(organizer, f"/groups/{largest[0]}/lines", work_id=work)
    [order] = items(ADMIN, "/orders")
    parcel = add(ADMIN, f"/orders/{order['id']}/arrivals", printing_id=oxford, copies=MEMBERS)

    # There's one copy too few on offer for a line to start by itself.
    for at in range(MEMBERS - 1):
        add(dealers[at % 5], "/offers", printing_id=oxford, copies=1, price_cents=1)
    line = add(organizer, f"/groups/{largest[1]}/lines", work_id=work)
    members = ok(organizer, "GET", f"/lines/{line}")["members"]

    def give(member):
        return ok(ADMIN, "POST", f"/lines/{line}/spares", {"member_id": member["id"], "arrival_id": parcel})

    with timed("a spare that starts a line, and places 499 orders"):
        assert give(members[0])["on_order"] == MEMBERS - 1
    with timed("499 more spares, each of which cancels an order"):
        for member in members[1:]:
            view = give(member)
    assert [member["charged_cents"] for member in view["members"]] == [TOP_PRICE] * MEMBERS
    assert view["on_order"] == 0 and items(ADMIN, "/arrivals?has_spare=true") == []
