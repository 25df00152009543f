// Rule 7. Each test plays one scene in two worlds that differ only in a secret. Then the outsiders
// try every route, and have to get the same bytes in both.
import keys
import server/scenarios { TestClient }
import server/two_worlds
import ./scenes {
  accept, arrive, leave, named, new_account, new_group, new_offer, new_shop, offer_json, refuse,
  test_keys, with_server, with_shop,
}

with scenarios
with Keys, keys.KeyChecks = test_keys()

// An organizer who opens a line is meant to learn which edition can cover it.
const opening_a_line: Str = "POST /groups/:id/lines"

// The outsiders' own tries can miss a refusal that needs an order in one particular state.
fn answer_in_every_way(dealer: TestClient, order: Int) {
  expect accept(dealer, order, 999).contains("too_many_copies")
  expect accept(dealer, order, 1).status() == 200
  expect accept(dealer, order, 1).contains("already_accepted")
  expect refuse(dealer, order).status() == 200
  expect refuse(dealer, order).contains("order_closed")
  expect accept(dealer, order, 1).contains("order_closed")
}

// Dee is the cheaper in both worlds, since who gets an order does show that much.
test "a dealer can't tell what another charges, though they fill one line together" {
  set_time_limit(5m)
  two_worlds.run(with_server, worlds => {
    shop = new_shop()
    _ = worlds.secretly_either(
      owner: shop.dee,
      outsiders: [shop.eli, shop.fay, new_account("bo", "organizer")],
      () => shop.dee.post("/offers", offer_json(shop.oxford_1969, 2, 310)),
      () => shop.dee.post("/offers", offer_json(shop.oxford_1969, 2, 470)),
    )
    _ = new_offer(shop.eli, shop.oxford_1990, 5, 900)
    _ = shop.new_line(4)
    _ = arrive("a", 1, shop.oxford_1969, 1)
    answer_in_every_way(shop.eli, 2)
  })
}

test "a dealer can't tell which printing another offers, or how many" {
  set_time_limit(5m)
  two_worlds.run(
    with_server,
    worlds => {
      shop = new_shop()
      _ = new_offer(shop.eli, shop.oxford_1969, 5)
      _ = worlds.secretly_either(
        owner: shop.dee,
        outsiders: [shop.eli, shop.ann],
        () => shop.dee.post("/offers", offer_json(shop.oxford_1969, 2, 500)),
        () => shop.dee.post("/offers", offer_json(shop.loeb_1999, 7, 500)),
      )
    },
    except: [opening_a_line],
  )
}

test "a dealer can't tell that another has withdrawn an offer" {
  set_time_limit(5m)
  two_worlds.run(
    with_server,
    worlds => {
      shop = new_shop()
      offer = new_offer(shop.dee, shop.oxford_1969, 2)
      _ = new_offer(shop.eli, shop.oxford_1969, 5)
      _ = worlds.secretly(
        owner: shop.dee,
        outsiders: [shop.eli, shop.ann],
        () => shop.dee.post("/offers/{offer}/withdraw", ""),
      )
    },
    except: [opening_a_line],
  )
}

test "a dealer can't tell that another has accepted an order for the same line" {
  set_time_limit(5m)
  two_worlds.run(with_server, worlds => {
    shop = new_shop()
    for dealer in [shop.dee, shop.eli] { _ = new_offer(dealer, shop.oxford_1969, 2) }
    _ = shop.new_line(4)
    _ = worlds.secretly(owner: shop.dee, outsiders: [shop.eli], () => accept(shop.dee, 1, 2))
    answer_in_every_way(shop.eli, 2)
  })
}

test "a dealer or another organizer can't tell what a group or its members are called" {
  set_time_limit(5m)
  path = each("/groups", "/groups/1/members")
  two_worlds.run(with_server, worlds => {
    (shop, bo) = (new_shop(), new_account("bo", "organizer"))
    group = new_group(shop.ann, 2)
    _ = new_group(bo, 1)
    _ = worlds.secretly_either(
      owner: shop.ann,
      outsiders: [shop.dee, bo],
      () => shop.ann.post(path, named("Marcus")),
      () => shop.ann.post(path, named("Cornelia Africana")),
    )
    _ = new_offer(shop.dee, shop.oxford_1969, 3)
    _ = shop.request_line(group)
    expect arrive("a", 1, shop.oxford_1969, 1).status() == 201
    answer_in_every_way(shop.dee, 1)
  })
}

test "a dealer or another organizer can't tell which members are reading" {
  set_time_limit(5m)
  two_worlds.run(with_server, worlds => {
    (shop, bo) = (new_shop(), new_account("bo", "organizer"))
    path = "/groups/{new_group(shop.ann, 3)}/lines"
    _ = new_group(bo, 1)
    _ = new_offer(shop.dee, shop.oxford_1969, 5)
    _ = worlds.secretly_either(
      owner: shop.ann,
      outsiders: [shop.dee, bo],
      () => shop.ann.post(path, `{"work_id":1,"member_ids":[1,2]}`),
      () => shop.ann.post(path, `{"work_id":1,"member_ids":[3,1]}`),
    )
    expect arrive("a", 1, shop.oxford_1969, 1).status() == 201
    answer_in_every_way(shop.dee, 1)
  })
}

test "a dealer or another organizer can't tell whose copy was taken back" {
  set_time_limit(5m)
  two_worlds.run(with_server, worlds => {
    (shop, bo) = (new_shop(), new_account("bo", "organizer"))
    _ = new_offer(shop.dee, shop.oxford_1969, 5)
    line_id = shop.new_line(2)
    _ = arrive("a", 1, shop.oxford_1969, 2)
    _ = worlds.secretly_either(
      owner: shop.ann,
      outsiders: [shop.dee, bo],
      () => scenes.take_back("b", line_id, 1, "damaged"),
      () => scenes.take_back("b", line_id, 2, "damaged"),
    )
    answer_in_every_way(shop.dee, 2)
  })
}

test "a dealer or the organizer whose parcel it was can't tell who was given a spare" {
  set_time_limit(5m)
  two_worlds.run(with_server, worlds => {
    (shop, bo) = (new_shop(), new_account("bo", "organizer"))
    _ = new_offer(shop.dee, shop.oxford_1969, 3)
    _ = bo.post("/groups/{new_group(bo, 1)}/lines", `{"work_id":1}`)
    line_id = shop.new_line(2)
    _ = leave(bo, 1, 1)
    expect arrive("a", 1, shop.oxford_1969, 1).int_at("spare") == 1
    _ = worlds.secretly_either(
      owner: shop.ann,
      outsiders: [shop.dee, bo],
      () => scenes.give_spare("b", line_id, 2, 1),
      () => scenes.give_spare("b", line_id, 3, 1),
    )
    answer_in_every_way(shop.dee, 2)
  })
}

// Ids come from one counter for each table, so the id of a new row does show how many came before.
test "apart from its own next id, a dealer can't tell that another has made an offer" {
  set_time_limit(5m)
  two_worlds.run(
    with_server,
    worlds => {
      shop = new_shop()
      _ = new_offer(shop.eli, shop.oxford_1969, 5)
      _ = worlds.secretly(
        owner: shop.dee,
        outsiders: [shop.eli, shop.ann],
        () => shop.dee.post("/offers", offer_json(shop.oxford_1969, 2, 500)),
      )
    },
    except: ["POST /offers", opening_a_line],
  )
}

test "apart from their own next id, nobody else can tell that a group has another member" {
  set_time_limit(5m)
  two_worlds.run(
    with_server,
    worlds => {
      (shop, bo) = (new_shop(), new_account("bo", "organizer"))
      _ = new_offer(shop.dee, shop.oxford_1969, 5)
      _ = shop.new_line(2)
      _ = new_group(bo, 1)
      _ = worlds.secretly(
        owner: shop.ann,
        outsiders: [shop.dee, bo],
        () => shop.ann.post("/groups/1/members", named("Marcus")),
      )
    },
    except: ["POST /groups/:id/members"],
  )
}

test "a dealer who guesses another's idempotency key isn't sent that dealer's reply" {
  with_shop(shop => {
    offer = new_offer(shop.dee, shop.oxford_1969, 2, 310)
    statuses = [shop.dee, shop.eli].map(
      dealer => dealer.with_header("idempotency-key", "1")
        .post("/offers/{offer}/withdraw", "")
        .status()
    )
    expect statuses == [200, 404]
  })
}
