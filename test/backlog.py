#!/usr/bin/env python3
"""One offer moves many lines to another edition, behind as many older lines that can't use it."""
from shop import account, add, group, items, new_work, ok, server, timed

LINES = 500

with server():
    work, _, [sold_out, outgrown, plentiful] = new_work(editions=3)
    organizer, dealer = account("organizer"), account("dealer")

    # The older groups are tied to an edition that has run out.
    add(dealer, "/offers", printing_id=sold_out, copies=2 * LINES, price_cents=500)
    for _ in range(LINES):
        add(organizer, f"/groups/{group(organizer, 2)}/lines", work_id=work)
    for order in items(dealer, "/orders"):
        ok(dealer, "POST", f"/orders/{order['id']}/accept", {"copies": 1})

    # The newer ones have each outgrown theirs, and give a copy back when they move.
    offer = add(dealer, "/offers", printing_id=outgrown, copies=LINES, price_cents=500)
    circles = [group(organizer, 1) for _ in range(LINES)]
    lines = [add(organizer, f"/groups/{circle}/lines", work_id=work) for circle in circles]
    ok(dealer, "POST", f"/offers/{offer}/withdraw")
    for circle, line in zip(circles, lines):
        newcomer = add(organizer, f"/groups/{circle}/members", name="Newcomer")
        add(organizer, f"/lines/{line}/members", member_id=newcomer)

    with timed("the offer"):
        add(dealer, "/offers", printing_id=plentiful, copies=2 * LINES, price_cents=500)
    assert [line["unsourced"] for line in items(organizer, "/lines")] == [1] * LINES + [0] * LINES
