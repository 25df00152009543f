#!/usr/bin/env python3
"""One parcel, or one retirement, cuts as many orders as it can."""
from shop import ADMIN, account, add, group, items, new_work, ok, server, timed

MEMBERS, LINES = 500, 1000


def open_orders(offer):
    return [order for order in items(ADMIN, "/orders?status=placed") if order["offer_id"] == offer]


with server():
    organizer = account("organizer")
    dealers = [account("dealer") for _ in range(5)]
    largest = group(organizer, MEMBERS)
    circles = [group(organizer, 1) for _ in range(LINES)]

    # The largest order is given back, other lines order its copies, and then they all arrive.
    work, _, [printing] = new_work()
    cheap = add(dealers[0], "/offers", printing_id=printing, copies=MEMBERS, price_cents=500)
    dear = add(dealers[1], "/offers", printing_id=printing, copies=MEMBERS, price_cents=800)
    line = add(organizer, f"/groups/{largest}/lines", work_id=work)
    [order] = open_orders(cheap)
    for member in ok(organizer, "GET", f"/lines/{line}")["members"]:
        ok(organizer, "DELETE", f"/lines/{line}/members/{member['id']}")
    for circle in circles[:MEMBERS]:
        add(organizer, f"/groups/{circle}/lines", work_id=work)
    with timed("a parcel that cuts 500 lines' orders"):
        add(ADMIN, f"/orders/{order['id']}/arrivals", printing_id=printing, copies=MEMBERS)
    assert (len(open_orders(cheap)), len(open_orders(dear))) == (0, MEMBERS)

    work, _, [printing, misfiled] = new_work(printings_each=2)
    cheap = add(dealers[0], "/offers", printing_id=misfiled, copies=LINES, price_cents=500)
    dear = add(dealers[1], "/offers", printing_id=printing, copies=LINES, price_cents=800)
    for circle in circles:
        add(organizer, f"/groups/{circle}/lines", work_id=work)
    with timed("retire a printing that 1,000 lines have on order"):
        ok(ADMIN, "POST", f"/printings/{misfiled}/retire")
    assert (len(open_orders(cheap)), len(open_orders(dear))) == (0, LINES)

    # Half of the largest group has the printing, and the rest have an order each, some for another.
    work, _, [printing, misfiled] = new_work(printings_each=2)
    cheap = add(dealers[0], "/offers", printing_id=misfiled, copies=MEMBERS // 2, price_cents=500)
    for at in range(MEMBERS // 2):
        add(dealers[at % 5], "/offers", printing_id=[printing, misfiled][at % 2], copies=1, price_cents=800)
    line = add(organizer, f"/groups/{largest}/lines", work_id=work)
    [order] = open_orders(cheap)
    add(ADMIN, f"/orders/{order['id']}/arrivals", printing_id=misfiled, copies=MEMBERS // 2)
    with timed("retire a printing that half of the largest group has"):
        ok(ADMIN, "POST", f"/printings/{misfiled}/retire")
    assert ok(organizer, "GET", f"/lines/{line}")["unsourced"] == MEMBERS // 4
    with timed("list 1,502 lines"):
        assert [each["id"] for each in items(organizer, "/lines") if each["has_retired_copy"]] == [line]
