import keys
import tasks
import server/scenarios { TestClient, wait }
import ./scenes {
  Shop, accept, arrive, bookseller, column, created_id, give_spare, leave, move, new_account,
  new_edition, new_group, new_offer, new_printing, new_work, refuse, remaining_of, restart_after,
  spare_json, switch, take_back, test_keys, with_shop,
}

with scenarios
with Keys, keys.KeyChecks = test_keys()

const dees_parcel = 1
const parcel = 2

// Members 1 and 2 are on line 1, and have Dee's late copies. So the two of Eli's order 2 are spare,
// and Eli has two more on offer.
fn with_spares(scene: fn(Shop)) {
  with_shop(shop => {
    _ = new_offer(shop.dee, shop.oxford_1969, 2, 500)
    _ = new_offer(shop.eli, shop.oxford_1990, 4, 800)
    _ = shop.new_line(2)
    restart_after(49h)
    wait(3s)
    _ = accept(shop.eli, 2, 2)
    _ = arrive("dee", 1, shop.oxford_1969, 2)
    expect arrive("eli", 2, shop.oxford_1990, 2).int_at("spare") == 2
    expect remaining_of(shop.eli) == [2]
    scene(shop)
  })
}

// Another organizer opens line 2 for members 3 to 5, which orders Eli's two and Fay's one.
fn Shop.open_second_line(self) -> TestClient {
  _ = new_offer(@fay, @oxford_1969, 1, 900)
  bo = new_account("bo", "organizer")
  _ = created_id(bo.post("/groups/{new_group(bo, 3)}/lines", `{"work_id":1}`))
  expect @orders(2) == ["Eli at 800: placed, 2 due", "Fay at 900: placed, 1 due"]
  bo
}

// How many spares each parcel has.
fn shelf() -> List<Int> { column(bookseller().get("/arrivals"), "spare") }

fn expect_refusal(status: Int, says: Str, line_id: Int, member: Int, arrival: Int) {
  everything = ["/lines/{line_id}", "/orders", "/offers", "/arrivals"]
  before = everything.map(path => bookseller().get(path).body)
  reply = give_spare("refused", line_id, member, arrival)
  expect reply.status() == status and reply.contains(says)
  expect everything.map(path => bookseller().get(path).body) == before
}

test "a bookseller gives a spare once, at its order's price, and the member's order is canceled" {
  with_spares(shop => {
    member = shop.add_newcomer(1)
    expect shop.orders(1)[2..] == ["Eli at 800: placed, 1 due"]
    (path, body) = ("/lines/1/spares", spare_json(member, parcel))
    for other in [shop.ann, shop.eli] {
      expect other.with_header("idempotency-key", "a").post(path, body).status() == 403
    }

    expect bookseller().post(path, body).status() == 400
    given = give_spare("a", 1, member, parcel)
    expect given.status() == 200 and given.body == shop.ann.get("/lines/1").body
    expect given.json_at("members.2")
      == `{"id":3,"name":"Newcomer","has_copy":true,"printing_id":2,"charged_cents":800}`
    expect shop.orders(1)[2..] == ["Eli at 800: canceled, 0 due"] and remaining_of(shop.eli) == [2]
    expect column(bookseller().get("/arrivals"), "copies") == [2, 2] and shelf() == [0, 1]
    expect shop.eli.get("/orders/2").int_at("received") == 2

    expect give_spare("a", 1, member, parcel).body == given.body and shelf() == [0, 1]
    expect_refusal(409, "has_copy", 1, member, parcel)

    // Eli hasn't fallen short, and the line doesn't take the other spare by itself.
    _ = shop.add_newcomer(1)
    expect shop.orders(1)[3..] == ["Eli at 800: placed, 1 due"] and shelf() == [0, 1]
  })
}

test "a spare replaces a damaged copy, and the accepted one that it displaces is spare in turn" {
  with_spares(shop => {
    _ = take_back("a", 1, 1, "damaged")
    expect accept(shop.eli, 3, 1).status() == 200
    expect give_spare("b", 1, 1, parcel).status() == 200 and shop.charges(1) == [800, 500]
    expect column(shop.ann.get("/returns"), "credited_cents") == [500]
    expect shop.orders(1)[2..] == ["Eli at 800: canceled, 0 due"] and remaining_of(shop.eli) == [1]
    expect arrive("c", 3, shop.oxford_1990, 1).int_at("spare") == 1
  })
}

test "another line's members get spares out of turn, until there are none" {
  with_spares(shop => {
    first = shop.ann.get("/lines/1").body
    bo = shop.open_second_line()
    given = give_spare("a", 2, 4, parcel)
    expect given.body == bo.get("/lines/2").body and given.int_at("waiting") == 2
    expect given.json_at("members.1")
      == `{"id":4,"name":"Member 2","has_copy":true,"printing_id":2,"charged_cents":800}`
    expect shop.orders(2) == ["Eli at 800: placed, 2 due", "Fay at 900: canceled, 0 due"]
    expect column(bookseller().get("/arrivals?has_spare=true"), "id") == [parcel]

    expect give_spare("b", 2, 5, parcel).status() == 200
    expect shop.orders(2) == ["Eli at 800: placed, 1 due", "Fay at 900: canceled, 0 due"]
    expect_refusal(409, "no_spare", 2, 3, parcel)
    expect_refusal(409, "has_copy", 2, 4, parcel)
    expect column(bookseller().get("/arrivals?has_spare=true"), "id") == []
    expect shop.ann.get("/lines/1").body == first
  })
}

test "the copy that a spare frees is ordered at once by a line that's waiting" {
  with_spares(shop => {
    (member, _) = (shop.add_newcomer(1), shop.add_newcomer(1))
    second = shop.new_line(1)
    expect shop.orders(second) == []
    _ = give_spare("a", 1, member, parcel)
    expect shop.orders(1)[2..] == ["Eli at 800: placed, 1 due", "Eli at 800: canceled, 0 due"]
    expect shop.orders(second) == ["Eli at 800: placed, 1 due"]
  })
}

test "a switch credits a spare, and only its member's organizer sees the return" {
  with_spares(shop => {
    bo = shop.open_second_line()
    _ = give_spare("a", 2, 4, parcel)
    _ = new_offer(shop.fay, shop.loeb_1999, 3, 600)
    expect bo.get("/lines/2/quotes").json_at("items")
      == `[{"edition_id":2,"copies":3,"total_cents":1800,"credit_cents":800}]`

    expect switch(2, shop.loeb).status() == 200
    returns = bo.get("/returns")
    expect returns.int_at("items.size") == 1
      and returns.json_at("items.0").starts_with(
        `{"id":1,"line_id":2,"member_id":4,"order_id":2,"printing_id":2,"credited_cents":800,`
          + `"reason":"switched",`
      )
    expect column(shop.ann.get("/returns"), "id") == [] and shelf() == [0, 1]
  })
}

test "a spare needs a member of the line and a parcel of its work, and isn't one again if returned" {
  with_spares(shop => {
    member = shop.add_newcomer(1)
    _ = refuse(shop.eli, 3)
    expect shop.ann.get("/lines/1").int_at("unsourced") == 1

    odes = new_work("Odes")
    teubner = new_printing(new_edition(odes, "Teubner"))
    _ = new_offer(shop.fay, teubner, 1)
    _ = shop.ann.post("/groups/{new_group(shop.ann, 1)}/lines", "\{\"work_id\":{odes}}")
    _ = leave(shop.ann, 2, 4)
    expect arrive("a", 4, teubner, 1).int_at("spare") == 1

    for arrival in [parcel, dees_parcel] { expect_refusal(404, "isn't on the line", 1, 4, arrival) }
    for (who, arrival) in [(member, 3), (1, 3), (member, 99)] {
      expect_refusal(404, "isn't a parcel of the line's work", 1, who, arrival)
    }

    expect give_spare("refused", 99, member, parcel).status() == 404
    expect_refusal(409, "no_spare", 1, member, dees_parcel)

    expect give_spare("b", 1, member, parcel).int_at("unsourced") == 0
    expect take_back("c", 1, member, "damaged").int_at("order_id") == 2
    _ = give_spare("b", 1, member, parcel)  // A late retry.
    expect shop.charges(1) == [500, 500, none] and shelf() == [0, 1, 1]

    _ = give_spare("d", 1, member, parcel)
    expect shop.charges(1) == [500, 500, 800] and shelf() == [0, 0, 1]
    expect column(shop.ann.get("/returns"), "credited_cents") == [800]
  })
}

// ## Editions and retired printings

test "a spare is the printing that came, under the edition that it's now filed in" {
  with_spares(shop => {
    member = shop.add_newcomer(1)
    misdelivered = created_id(arrive("a", 3, shop.loeb_1999, 1))
    expect_refusal(409, "cannot_give", 1, member, misdelivered)

    _ = move(shop.loeb_1999, shop.oxford)
    given = give_spare("b", 1, member, misdelivered)
    expect given.int_at("members.2.printing_id") == shop.loeb_1999
    expect shop.charges(1) == [500, 500, 800]
    expect move(shop.loeb_1999, shop.loeb).status() == 409
  })
}

test "a spare isn't given if its printing or the other members' is retired" {
  is_spare_retired = each(true, false)
  with_spares(shop => {
    member = shop.add_newcomer(1)
    _ = scenes.retire(if is_spare_retired { shop.oxford_1990 } else { shop.oxford_1969 })
    expect_refusal(409, "cannot_give", 1, member, parcel)
  })
}

test "a spare starts a line that has no edition, once there's enough on offer for the others" {
  with_spares(shop => {
    second = shop.new_line(4)
    expect_refusal(409, "cannot_give", second, 3, parcel)
    _ = new_offer(shop.fay, shop.oxford_1969, 1, 900)
    expect shop.orders(second) == []
    expect give_spare("a", second, 3, parcel).int_at("edition_id") == shop.oxford
    expect shop.orders(second) == ["Eli at 800: placed, 2 due", "Fay at 900: placed, 1 due"]
  })
}

// ## Races and faults

test "of two members who are given the last spare at once, one gets it and is charged" {
  set_time_limit(5m)
  with_spares(shop => {
    _ = give_spare("a", 1, shop.add_newcomer(1), parcel)
    takers = [(1, shop.add_newcomer(1)), (shop.new_line(1), 5)]
    statuses = simulate(
      only: [],
      () => tasks.map_index(2, i => give_spare("{i}", takers[i].0, takers[i].1, parcel).status()),
    )

    expect statuses.sorted() == [200, 409] and shelf() == [0, 0] and shop.due() == [0, 1, 0]
    for i, charge in [shop.charges(1)[3], shop.charges(2)[0]] {
      expect charge == if statuses[i] == 200 { some(800) } else { none }
    }
  })
}

test "a member who's given a spare just as their own copy arrives gets one, and the other is spare" {
  set_time_limit(5m)
  with_spares(shop => {
    _ = new_offer(shop.fay, shop.oxford_1969, 1, 600)
    member = shop.add_newcomer(1)
    (given, _) = simulate(
      only: [],
      () => tasks.all(
        () => give_spare("a", 1, member, parcel),
        () => arrive("b", 3, shop.oxford_1969, 1),
      ),
    )

    if given.status() == 200 {
      expect shop.charges(1) == [500, 500, 800] and shelf() == [0, 1, 1]
    } else {
      expect given.contains("has_copy")
      expect shop.charges(1) == [500, 500, 600] and shelf() == [0, 2, 0]
    }
  })
}

test "a spare that's given again after a fault only counts once" {
  set_time_limit(5m)
  with_spares(shop => {
    member = shop.add_newcomer(1)
    _ = simulate(() => give_spare("a", 1, member, parcel))
    expect give_spare("a", 1, member, parcel).status() == 200
    expect shop.charges(1) == [500, 500, 800] and shelf() == [0, 1] and shop.due() == [0, 0, 0]
  })
}
