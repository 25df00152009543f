import keys
import server/scenarios
import server/test_db
import ./scenes {
  bookseller, leave, new_account, new_edition, new_offer, new_printing, new_work, offer_json,
  remaining_of, test_keys, with_server, with_shop,
}

with scenarios
with Keys, keys.KeyChecks = test_keys()

fn a_printing() -> Int { new_printing(new_edition(new_work("Aeneid"), "Oxford")) }

test "an offer is seen by its dealer and the bookseller, and withdrawn by its dealer" {
  with_server(() => {
    (dee, rival) = (new_account("dee", "dealer"), new_account("rival", "dealer"))
    id = new_offer(dee, a_printing(), 3, 750)
    for reader in [dee, bookseller()] {
      expect reader.get("/offers").int_at("items.0.remaining") == 3
    }

    expect dee.get("/offers?work_id=99").int_at("items.size") == 0
    expect rival.get("/offers").int_at("items.size") == 0
    expect rival.post("/offers/{id}/withdraw", "").status() == 404
    expect dee.post("/offers/{id}/withdraw", "").json_at("is_withdrawn") == "true"
  })
}

test "an offer needs a dealer, a known printing and numbers in range" {
  with_server(() => {
    (dee, printing) = (new_account("dee", "dealer"), a_printing())
    expect new_account("ann", "organizer").post("/offers", offer_json(printing, 1, 1)).status()
      == 403
    expect dee.post("/offers", offer_json(99, 1, 1)).status() == 404
    for (copies, cents) in [(0, 1), (1_001, 1), (1, -1), (1, 100_000_001)] {
      expect dee.post("/offers", offer_json(printing, copies, cents)).status() == 400
    }
  })
}

test "a dealer at the limit can withdraw an offer to make another" {
  with_server(() => {
    (dee, printing) = (new_account("dee", "dealer"), a_printing())
    ids = List.filled_by(max_open_offers, _ => new_offer(dee, printing, 1))
    expect dee.post("/offers", offer_json(printing, 1, 1)).status() == 409
    expect dee.post("/offers/{ids[0]}/withdraw", "").status() == 200
    expect dee.post("/offers", offer_json(printing, 1, 1)).status() == 201
  })
}

test "a copy that's given back can take a dealer past the limit, and then they withdraw two" {
  with_shop(shop => {
    _ = new_offer(shop.dee, shop.oxford_1969, 1)
    line_id = shop.new_line(1)
    ids = List.filled_by(100, _ => new_offer(shop.dee, shop.oxford_1969, 1))
    expect leave(shop.ann, line_id, 1).status() == 204
    expect test_db.rows("select id from offer where remaining > 0 and not is_withdrawn").size == 101

    expect shop.dee.post("/offers/{ids[0]}/withdraw", "").status() == 200
    refused = shop.dee.post("/offers", offer_json(shop.oxford_1969, 1, 500))
    expect refused.status() == 409 and refused.contains("too_many_offers")
    expect shop.dee.post("/offers/{ids[1]}/withdraw", "").status() == 200
    expect shop.dee.post("/offers", offer_json(shop.oxford_1969, 1, 500)).status() == 201
  })
}

test "a withdrawn offer's order stands, and a copy that it gives back isn't ordered again" {
  with_shop(shop => {
    offer = new_offer(shop.dee, shop.oxford_1969, 2)
    first = shop.new_line(2)
    expect shop.dee.post("/offers/{offer}/withdraw", "").status() == 200
    expect shop.orders(first) == ["Dee at 500: placed, 2 due"]

    expect leave(shop.ann, first, 1).status() == 204
    expect shop.orders(first) == ["Dee at 500: placed, 1 due"] and remaining_of(shop.dee) == [1]
    expect shop.dee.get("/offers").json_at("items.0.is_withdrawn") == "true"

    second = shop.new_line(1)
    expect shop.orders(second) == [] and shop.ann.get("/lines/{second}").int_at("unsourced") == 1
  })
}
