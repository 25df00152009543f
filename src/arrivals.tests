import keys
import tasks
import server/scenarios { becomes_true }
import ./scenes {
  Shop, accept, arrive, bookseller, column, give_spare, join, leave, merge, new_edition, new_offer,
  new_printing, new_work, refuse, remaining_of, restart_after, retire, switch, test_keys, with_shop,
}

with scenarios
with Keys, keys.KeyChecks = test_keys()

test "the organizer sees who has a copy and who is still waiting" {
  with_shop(shop => {
    _ = new_offer(shop.dee, shop.oxford_1969, 2, 450)
    line_id = shop.new_line(2)
    expect arrive("a", 1, shop.oxford_1990, 1).int_at("spare") == 0
    expect shop.ann.get("/lines/{line_id}").body
      == [
        `{"id":1,"group_id":1,"work_id":1,"edition_id":1,"unsourced":0,"has_retired_copy":false,`,
        `"with_copy":1,"waiting":1,"on_order":1,"members":[`,
        `{"id":1,"name":"Member 1","has_copy":true,"printing_id":2,"charged_cents":450},`,
        `{"id":2,"name":"Member 2","has_copy":false,"printing_id":null,"charged_cents":null}]}`,
      ].join("")
    expect shop.dee.get("/lines/{line_id}").status() == 404
  })
}

// Dee's order 1 has lapsed, and its three copies are Eli's order 2.
fn Shop.reordered_line(self) -> Int {
  _ = new_offer(@dee, @oxford_1969, 3, 400)
  _ = new_offer(@eli, @oxford_1990, 3, 700)
  line_id = @new_line(3)
  restart_after(48h)
  expect becomes_true(5s, () => @due() == [0, 3, 0])
  line_id
}

test "late copies go to the members who are waiting, and the rest are spare" {
  with_shop(shop => {
    line_id = shop.reordered_line()
    _ = arrive("a", 2, shop.oxford_1990, 2)
    expect arrive("b", 1, shop.oxford_1969, 3).int_at("spare") == 2
    expect shop.charges(line_id) == [700, 700, 400] and shop.due() == [0, 0, 0]
    expect column(bookseller().get("/arrivals?has_spare=true"), "order_id") == [1]
  })
}

test "when a late parcel and its replacement are recorded at once, each member is charged once" {
  with_shop(shop => {
    line_id = shop.reordered_line()
    spares = tasks.map_index(2, i => arrive("{i}", i + 1, shop.oxford_1969, 3).int_at("spare"))
    expect spares.sorted() == [0, 3]
    expect shop.charges(line_id) == if spares[0] == 0 { [400, 400, 400] } else { [700, 700, 700] }
  })
}

test "a parcel of another edition goes to nobody, and is ordered again" {
  with_shop(shop => {
    for dealer in [shop.dee, shop.eli] { _ = new_offer(dealer, shop.oxford_1969, 5) }
    line_id = shop.new_line(2)
    expect arrive("a", 1, shop.loeb_1999, 2).int_at("spare") == 2
    expect shop.charges(line_id) == [none, none] and shop.due() == [0, 2, 0]
  })
}

test "an arrival needs a bookseller, a key, a printing of the work and no more than was ordered" {
  with_shop(shop => {
    _ = new_offer(shop.dee, shop.oxford_1969, 5)
    _ = shop.new_line(2)
    (path, body) = ("/orders/1/arrivals", `{"printing_id":1,"copies":1}`)
    expect shop.dee.with_header("idempotency-key", "a").post(path, body).status() == 403
    expect bookseller().post(path, body).status() == 400
    expect arrive("b", 1, new_printing(new_edition(new_work("Odes"), "Teubner")), 1).status() == 404
    expect arrive("c", 1, shop.oxford_1969, 3).status() == 409
    expect arrive("d", 2, shop.oxford_1969, 1).status() == 404
  })
}

test "a parcel that's recorded again after a fault only counts once" {
  set_time_limit(5m)
  with_shop(shop => {
    _ = new_offer(shop.dee, shop.oxford_1969, 2)
    line_id = shop.new_line(2)
    _ = simulate(() => arrive("a", 1, shop.oxford_1969, 1))
    expect arrive("a", 1, shop.oxford_1969, 1).status() == 201
    expect shop.charges(line_id) == [500, none] and shop.due() == [1, 0, 0]
  })
}

test "a late parcel that serves everyone cancels the orders for another edition" {
  with_shop(shop => {
    _ = new_offer(shop.dee, shop.oxford_1969, 2, 400)
    _ = new_offer(shop.eli, shop.loeb_1999, 2, 700)
    line_id = shop.new_line(2)
    restart_after(48h)
    expect becomes_true(5s, () => shop.due() == [0, 2, 0])
    expect arrive("a", 1, shop.oxford_1969, 2).int_at("spare") == 0
    expect shop.charges(line_id) == [400, 400] and remaining_of(shop.eli) == [2]
  })
}

test "a dealer who sent copies without accepting isn't asked for them again" {
  with_shop(shop => {
    _ = shop.reordered_line()
    _ = arrive("a", 1, shop.oxford_1969, 3)
    expect remaining_of(shop.eli) == [3]

    // Two of Eli's three were in the post when that order was canceled.
    expect arrive("b", 2, shop.oxford_1990, 2).int_at("spare") == 2
    _ = shop.new_line(2)
    expect shop.due() == [0, 0, 0] and remaining_of(shop.eli) == [1]
    _ = shop.new_line(1)
    expect shop.due() == [0, 1, 0]
  })
}

test "a line that such copies settle doesn't order them again for its other members" {
  with_shop(shop => {
    _ = new_offer(shop.dee, shop.oxford_1969, 2, 400)
    _ = new_offer(shop.eli, shop.oxford_1990, 1, 700)
    _ = new_offer(shop.fay, shop.loeb_1999, 3, 900)
    line_id = shop.new_line(3)

    // The line moves to Fay's edition, which cancels Eli's order 2, and Fay refuses too.
    _ = refuse(shop.dee, 1)
    _ = refuse(shop.fay, 3)

    // It moves back for Dee's new offer, which also falls through.
    _ = new_offer(shop.dee, shop.oxford_1969, 3, 400)
    _ = refuse(shop.dee, 4)
    expect shop.due() == [0, 0, 0] and remaining_of(shop.eli) == [1]

    expect arrive("a", 2, shop.oxford_1990, 1).int_at("spare") == 0
    expect shop.charges(line_id) == [700, none, none] and shop.due() == [0, 0, 0]
  })
}

// ## Copies that come after another line has ordered them

// Opens a line and takes everyone off it, so that its order gives its copies back.
fn Shop.abandon_line(self, size: Int) {
  line_id = @new_line(size)
  view = @ann.get("/lines/{line_id}")
  for i in 0..size {
    member_id = view.int_at("members.{i}.id")
    expect leave(@ann, line_id, member_id).status() == 204
  }
}

test "an order for a copy that came for another line is replaced, and its dealer hasn't fallen short" {
  with_shop(shop => {
    for cents in [500, 600] { _ = new_offer(shop.dee, shop.oxford_1969, 1, cents) }
    _ = new_offer(shop.eli, shop.oxford_1969, 1, 800)
    shop.abandon_line(1)
    second = shop.new_line(1)
    expect shop.orders(second) == ["Dee at 500: placed, 1 due"]

    expect arrive("a", 1, shop.oxford_1969, 1).int_at("spare") == 1
    expect shop.orders(second) == ["Dee at 500: canceled, 0 due", "Dee at 600: placed, 1 due"]
    expect remaining_of(shop.dee) == [0, 0]
  })
}

// Dee's order 1 has given back two of her three copies. Returns the lines that have since ordered
// two and one, as orders 2 and 3.
fn Shop.lines_sharing_an_offer(self) -> (Int, Int) {
  _ = new_offer(@dee, @oxford_1969, 3, 500)
  _ = new_offer(@eli, @oxford_1969, 3, 800)
  @abandon_line(2)
  (@new_line(2), @new_line(1))
}

test "the newest orders for such copies are cut first, on whichever lines they are" {
  with_shop(shop => {
    (older, newer) = shop.lines_sharing_an_offer()
    _ = arrive("a", 1, shop.oxford_1969, 2)
    expect shop.orders(older) == ["Dee at 500: placed, 1 due", "Eli at 800: placed, 1 due"]
    expect shop.orders(newer) == ["Dee at 500: canceled, 0 due", "Eli at 800: placed, 1 due"]
    expect remaining_of(shop.dee) == [0]
  })
}

test "an accepted order for such copies stands, and an older one is cut instead" {
  with_shop(shop => {
    (older, newer) = shop.lines_sharing_an_offer()
    _ = accept(shop.dee, 3, 1)
    _ = arrive("a", 1, shop.oxford_1969, 2)
    expect shop.orders(older) == ["Dee at 500: canceled, 0 due", "Eli at 800: placed, 2 due"]
    expect shop.orders(newer) == ["Dee at 500: accepted, 1 due"]
  })
}

test "an older line that loses such a copy looks for another before the parcel's own line does" {
  with_shop(shop => {
    older = shop.new_line(1)
    _ = leave(shop.ann, older, 1)
    _ = new_offer(shop.dee, shop.oxford_1969, 1, 500)
    shop.abandon_line(1)
    _ = join(shop.ann, older, 1)

    // The newer line fills again, and Eli's one copy is too few for it until Dee's has come.
    _ = join(shop.ann, 2, 2)
    _ = shop.add_newcomer(2)
    _ = new_offer(shop.eli, shop.oxford_1969, 1, 800)
    expect arrive("a", 1, shop.oxford_1969, 1).int_at("spare") == 0
    expect shop.orders(older) == ["Dee at 500: canceled, 0 due", "Eli at 800: placed, 1 due"]
    expect column(shop.ann.get("/lines"), "unsourced") == [0, 1]
  })
}

test "copies that were refused count toward the excess, so the last order for the offer is cut" {
  with_shop(shop => {
    _ = new_offer(shop.dee, shop.oxford_1969, 2)
    shop.abandon_line(1)
    _ = shop.new_line(1)
    expect refuse(shop.dee, 2).status() == 200
    third = shop.new_line(1)
    expect shop.orders(third) == ["Dee at 500: placed, 1 due"]

    expect arrive("a", 1, shop.oxford_1969, 1).int_at("spare") == 1
    expect shop.orders(third) == ["Dee at 500: canceled, 0 due"]
    expect shop.ann.get("/lines/{third}").int_at("unsourced") == 1 and remaining_of(shop.dee) == [0]
  })
}

test "a dealer who sends another printing keeps their order on that printing's offer" {
  with_shop(shop => {
    _ = new_offer(shop.dee, shop.oxford_1969, 2, 500)
    _ = new_offer(shop.dee, shop.oxford_1990, 2, 600)
    (first, second) = (shop.new_line(2), shop.new_line(2))
    expect arrive("a", 1, shop.oxford_1990, 2).status() == 201
    expect shop.charges(first) == [500, 500]
    expect shop.orders(second) == ["Dee at 600: placed, 2 due"]
  })
}

// ## Wrong parcels

test "a wrong parcel is spare even if it's of the edition that the line now has" {
  with_shop(shop => {
    _ = new_offer(shop.dee, shop.oxford_1969, 2, 9_000)
    line_id = shop.new_line(2)
    _ = accept(shop.dee, 1, 2)
    _ = new_offer(shop.eli, shop.loeb_1999, 2, 300)
    _ = switch(line_id, shop.loeb)
    _ = accept(shop.eli, 2, 2)

    expect arrive("a", 1, shop.loeb_1999, 2).int_at("spare") == 2
    expect shop.charges(line_id) == [none, none]
    expect shop.orders(line_id) == ["Dee at 9000: canceled, 0 due", "Eli at 300: accepted, 2 due"]

    _ = arrive("b", 2, shop.loeb_1999, 2)
    expect shop.charges(line_id) == [300, 300]
  })
}

test "a retired printing that wasn't ordered is spare even where it would do, but can be given" {
  with_shop(shop => {
    _ = new_offer(shop.dee, shop.oxford_1990, 1, 300)
    _ = new_offer(shop.eli, shop.oxford_1969, 1, 9_000)
    line_id = shop.new_line(2)
    _ = arrive("a", 1, shop.oxford_1990, 1)
    _ = retire(shop.oxford_1990)

    expect arrive("b", 2, shop.oxford_1990, 1).int_at("spare") == 1
    expect shop.charges(line_id) == [300, none]
    expect give_spare("c", line_id, 2, 2).status() == 200 and shop.charges(line_id) == [300, 9_000]
  })
}

test "the right copies can follow the wrong ones, and no more of either than were ordered" {
  with_shop(shop => {
    _ = new_offer(shop.dee, shop.oxford_1969, 5, 500)
    _ = new_offer(shop.eli, shop.oxford_1990, 2, 800)
    line_id = shop.new_line(2)
    _ = accept(shop.dee, 1, 2)
    expect arrive("a", 1, shop.loeb_1999, 2).int_at("spare") == 2
    expect shop.orders(line_id) == ["Dee at 500: delivered, 0 due", "Eli at 800: placed, 2 due"]

    expect arrive("b", 1, shop.oxford_1969, 2).status() == 201
    expect shop.charges(line_id) == [500, 500]
    expect shop.orders(line_id) == ["Dee at 500: delivered, 0 due", "Eli at 800: canceled, 0 due"]
    expect shop.dee.get("/orders/1").int_at("received") == 4 and remaining_of(shop.dee) == [3]
    for printing in [shop.oxford_1969, shop.loeb_1999] {
      refused = arrive("c", 1, printing, 1)
      expect refused.status() == 409 and refused.contains("too_many_copies")
    }

    // Dee has still fallen short, by sending the wrong ones.
    _ = scenes.take_back("d", line_id, 1, "damaged")
    expect shop.orders(line_id)[2..] == ["Eli at 800: placed, 1 due"]
  })
}

test "a wrong book doesn't cut another line's order for the copy that never came" {
  with_shop(shop => {
    _ = new_offer(shop.dee, shop.oxford_1969, 1, 500)
    shop.abandon_line(1)
    second = shop.new_line(1)
    expect arrive("a", 1, shop.loeb_1999, 1).int_at("spare") == 1
    expect shop.orders(second) == ["Dee at 500: placed, 1 due"]

    expect arrive("b", 1, shop.oxford_1969, 1).int_at("spare") == 1
    expect shop.orders(second) == ["Dee at 500: canceled, 0 due"]
    expect shop.ann.get("/lines/{second}").int_at("unsourced") == 1
  })
}

test "a wrong book takes nothing off offer" {
  with_shop(shop => {
    _ = new_offer(shop.dee, shop.oxford_1969, 2)
    shop.abandon_line(2)
    expect arrive("a", 1, shop.loeb_1999, 2).status() == 201 and remaining_of(shop.dee) == [2]
    expect arrive("b", 1, shop.oxford_1990, 1).status() == 201 and remaining_of(shop.dee) == [1]
  })
}

test "a wrong parcel stays spare after a merge, though more of that printing are then right" {
  with_shop(shop => {
    _ = new_offer(shop.dee, shop.oxford_1969, 5, 500)
    line_id = shop.new_line(2)
    expect arrive("a", 1, shop.loeb_1999, 2).int_at("spare") == 2
    expect merge(shop.loeb, shop.oxford).status() == 200
    expect shop.ann.get("/lines/{line_id}").int_at("unsourced") == 2
    expect shop.orders(line_id) == ["Dee at 500: delivered, 0 due"]
    expect remaining_of(shop.dee) == [3]

    expect arrive("b", 1, shop.loeb_1999, 2).status() == 201
    expect shop.charges(line_id) == [500, 500] and shop.dee.get("/orders/1").int_at("received") == 4
    expect column(bookseller().get("/arrivals"), "spare") == [2, 0]
  })
}
