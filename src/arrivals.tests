import keys
import tasks
import server/scenarios { becomes_true }
import ./scenes {
  Shop, arrive, bookseller, column, new_edition, new_offer, new_printing, new_work, refuse,
  remaining_of, restart_after, test_keys, with_shop,
}

with scenarios
with Keys, keys.KeyChecks = test_keys()

test "the organizer sees who has a copy and who is still waiting" {
  with_shop(shop => {
    _ = new_offer(shop.dee, shop.oxford_1969, 2, 450)
    line_id = shop.new_line(2)
    expect arrive("a", 1, shop.oxford_1990, 1).int_at("spare") == 0
    expect shop.ann.get("/lines/{line_id}").body
      == [
        `{"id":1,"group_id":1,"work_id":1,"edition_id":1,"unsourced":0,`,
        `"with_copy":1,"waiting":1,"on_order":1,"members":[`,
        `{"id":1,"name":"Member 1","has_copy":true,"printing_id":2,"charged_cents":450},`,
        `{"id":2,"name":"Member 2","has_copy":false,"printing_id":null,"charged_cents":null}]}`,
      ].join("")
    expect shop.dee.get("/lines/{line_id}").status() == 404
  })
}

// Dee's order 1 has lapsed, and its three copies are Eli's order 2.
fn Shop.reordered_line(self) -> Int {
  _ = new_offer(@dee, @oxford_1969, 3, 400)
  _ = new_offer(@eli, @oxford_1990, 3, 700)
  line_id = @new_line(3)
  restart_after(48h)
  expect becomes_true(5s, () => @due() == [0, 3, 0])
  line_id
}

test "late copies go to the members who are waiting, and the rest are spare" {
  with_shop(shop => {
    line_id = shop.reordered_line()
    _ = arrive("a", 2, shop.oxford_1990, 2)
    expect arrive("b", 1, shop.oxford_1969, 3).int_at("spare") == 2
    expect shop.charges(line_id) == [700, 700, 400] and shop.due() == [0, 0, 0]
    expect column(bookseller().get("/arrivals?has_spare=true"), "order_id") == [1]
  })
}

test "when a late parcel and its replacement are recorded at once, each member is charged once" {
  with_shop(shop => {
    line_id = shop.reordered_line()
    spares = tasks.map_index(2, i => arrive("{i}", i + 1, shop.oxford_1969, 3).int_at("spare"))
    expect spares.sorted() == [0, 3]
    expect shop.charges(line_id) == if spares[0] == 0 { [400, 400, 400] } else { [700, 700, 700] }
  })
}

test "a parcel of another edition goes to nobody, and is ordered again" {
  with_shop(shop => {
    for dealer in [shop.dee, shop.eli] { _ = new_offer(dealer, shop.oxford_1969, 5) }
    line_id = shop.new_line(2)
    expect arrive("a", 1, shop.loeb_1999, 2).int_at("spare") == 2
    expect shop.charges(line_id) == [none, none] and shop.due() == [0, 2, 0]
  })
}

test "an arrival needs a bookseller, a key, a printing of the work and no more than was ordered" {
  with_shop(shop => {
    _ = new_offer(shop.dee, shop.oxford_1969, 5)
    _ = shop.new_line(2)
    (path, body) = ("/orders/1/arrivals", `{"printing_id":1,"copies":1}`)
    expect shop.dee.with_header("idempotency-key", "a").post(path, body).status() == 403
    expect bookseller().post(path, body).status() == 400
    expect arrive("b", 1, new_printing(new_edition(new_work("Odes"), "Teubner")), 1).status() == 404
    expect arrive("c", 1, shop.oxford_1969, 3).status() == 409
    expect arrive("d", 2, shop.oxford_1969, 1).status() == 404
  })
}

test "a parcel that's recorded again after a fault only counts once" {
  set_time_limit(5m)
  with_shop(shop => {
    _ = new_offer(shop.dee, shop.oxford_1969, 2)
    line_id = shop.new_line(2)
    _ = simulate(() => arrive("a", 1, shop.oxford_1969, 1))
    expect arrive("a", 1, shop.oxford_1969, 1).status() == 201
    expect shop.charges(line_id) == [500, none] and shop.due() == [1, 0, 0]
  })
}

test "a late parcel that serves everyone cancels the orders for another edition" {
  with_shop(shop => {
    _ = new_offer(shop.dee, shop.oxford_1969, 2, 400)
    _ = new_offer(shop.eli, shop.loeb_1999, 2, 700)
    line_id = shop.new_line(2)
    restart_after(48h)
    expect becomes_true(5s, () => shop.due() == [0, 2, 0])
    expect arrive("a", 1, shop.oxford_1969, 2).int_at("spare") == 0
    expect shop.charges(line_id) == [400, 400] and remaining_of(shop.eli) == [2]
  })
}

test "a dealer who sent copies without accepting isn't asked for them again" {
  with_shop(shop => {
    _ = shop.reordered_line()
    _ = arrive("a", 1, shop.oxford_1969, 3)
    expect remaining_of(shop.eli) == [3]

    // Two of Eli's three were in the post when that order was canceled.
    expect arrive("b", 2, shop.oxford_1990, 2).int_at("spare") == 2
    _ = shop.new_line(2)
    expect shop.due() == [0, 0, 0] and remaining_of(shop.eli) == [1]
    _ = shop.new_line(1)
    expect shop.due() == [0, 1, 0]
  })
}

test "a line that such copies settle doesn't order them again for its other members" {
  with_shop(shop => {
    _ = new_offer(shop.dee, shop.oxford_1969, 2, 400)
    _ = new_offer(shop.eli, shop.oxford_1990, 1, 700)
    _ = new_offer(shop.fay, shop.loeb_1999, 3, 900)
    line_id = shop.new_line(3)

    // The line moves to Fay's edition, which cancels Eli's order 2, and Fay refuses too.
    _ = refuse(shop.dee, 1)
    _ = refuse(shop.fay, 3)

    // It moves back for Dee's new offer, which also falls through.
    _ = new_offer(shop.dee, shop.oxford_1969, 3, 400)
    _ = refuse(shop.dee, 4)
    expect shop.due() == [0, 0, 0] and remaining_of(shop.eli) == [1]

    expect arrive("a", 2, shop.oxford_1990, 1).int_at("spare") == 0
    expect shop.charges(line_id) == [700, none, none] and shop.due() == [0, 0, 0]
  })
}
