import json
import keys
import tasks
import server/scenarios { move_clock, wait }
import ./scenes {
  Shop, arrive, bookseller, column, join, merge, move, new_account, new_edition, new_member,
  new_offer, new_printing, new_work, offer_json, remaining_of, retire, test_keys, with_server,
  with_shop,
}

with scenarios
with Keys, keys.KeyChecks = test_keys()

test "the catalog shows which printings are interchangeable" {
  with_server(() => {
    work = new_work("Aeneid")
    (oxford, loeb) = (new_edition(work, "Oxford"), new_edition(work, "Loeb"))
    for edition in [oxford, loeb, oxford] { _ = new_printing(edition) }
    _ = new_printing(new_edition(new_work("Odes"), "Teubner"))

    dealer = new_account("dee", "dealer")
    expect dealer.get("/works").int_at("items.size") == 2
    expect dealer.get("/works/{work}/editions").int_at("items.size") == 2
    printings = dealer.get("/works/{work}/printings")
    expect printings.int_at("items.size") == 3
    expect [0, 1, 2].map(i => printings.int_at("items.{i}.edition_id")) == [oxford, loeb, oxford]
  })
}

test "only a bookseller adds to the catalog, and only under what's there" {
  with_server(() => {
    work = new_work("Aeneid")
    edition = new_edition(work, "Oxford")
    for role in ["dealer", "organizer"] {
      other = new_account(role, role)
      expect other.post("/works", `{"title":"Odes"}`).status() == 403
      expect other.post("/works/{work}/editions", `{"name":"Loeb"}`).status() == 403
      expect other.post("/editions/{edition}/printings", `{"name":"1972"}`).status() == 403
    }

    expect bookseller().post("/works", `{"title":" "}`).status() == 400
    expect bookseller().post("/works", `{"title":"a\u0000"}`).status() == 400
    expect bookseller().post("/works/99/editions", `{"name":"Loeb"}`).status() == 404
    expect bookseller().post("/editions/99/printings", `{"name":"1972"}`).status() == 404
  })
}

test "a title has up to 200 characters, however many bytes they take" {
  with_server(() => {
    for (size, status) in [(200, 201), (201, 400)] {
      body = json.object().text("title", "é".repeat(size)).finish()
      expect bookseller().post("/works", body).status() == status
    }
  })
}

test "once two editions are found to be interchangeable, a stranded group is filled from both" {
  with_shop(shop => {
    _ = new_offer(shop.dee, shop.oxford_1969, 2, 400)
    line_id = shop.new_line(2)
    _ = arrive("a", 1, shop.oxford_1969, 1)
    _ = scenes.refuse(shop.dee, 1)
    _ = new_offer(shop.eli, shop.loeb_1999, 1, 700)
    expect shop.due() == [0, 0, 0]

    expect merge(shop.oxford, shop.loeb).int_at("id") == shop.loeb
    expect merge(shop.oxford, shop.loeb).status() == 404
    expect arrive("b", 2, shop.loeb_1999, 1).int_at("spare") == 0
    expect shop.charges(line_id) == [400, 700]
  })
}

test "a printing can be moved to another edition, unless that would split a group" {
  with_shop(shop => {
    _ = new_offer(shop.dee, shop.oxford_1969, 1)
    _ = new_offer(shop.eli, shop.loeb_1999, 1)
    _ = shop.new_line(2)
    expect move(shop.loeb_1999, shop.oxford).int_at("edition_id") == shop.oxford
    expect shop.due() == [1, 1, 0]

    expect move(shop.loeb_1999, shop.loeb).contains("printing_in_use")
    _ = arrive("a", 2, shop.loeb_1999, 1)
    expect move(shop.loeb_1999, shop.loeb).contains("printing_in_use")
  })
}

test "a correction stays within one work" {
  with_shop(shop => {
    other = new_edition(new_work("Odes"), "Teubner")
    expect merge(shop.oxford, other).status() == 404
    expect move(shop.loeb_1999, other).status() == 404
    expect merge(shop.loeb, shop.loeb).status() == 400
  })
}

// ## Retiring a printing
// Oxford's second printing is the one that turns out to be misfiled.

test "a group that has a retired printing keeps it, and the next group isn't sent it" {
  with_shop(shop => {
    _ = new_offer(shop.dee, shop.oxford_1990, 4, 500)
    _ = new_offer(shop.eli, shop.oxford_1969, 4, 800)
    first = shop.new_line(2)
    _ = arrive("a", 1, shop.oxford_1990, 2)

    for other in [shop.ann, shop.dee] {
      expect other.post("/printings/{shop.oxford_1990}/retire", "").status() == 403
    }

    for _ in 0..2 {
      reply = retire(shop.oxford_1990)
      expect reply.status() == 200
      expect reply.body
        == `{"id":2,"work_id":1,"edition_id":1,"name":"A printing","is_retired":true}`
    }

    expect retire(99).status() == 404
    printings = shop.ann.get("/works/{shop.work}/printings")
    expect [0, 1, 2].map(i => printings.json_at("items.{i}.is_retired"))
      == ["false", "true", "false"]

    expect shop.dee.get("/offers").json_at("items.0.is_withdrawn") == "true"
    refused = shop.dee.post("/offers", offer_json(shop.oxford_1990, 1, 500))
    expect refused.status() == 409 and refused.contains("printing_retired")
    expect shop.ann.get("/lines/{first}").json_at("has_retired_copy") == "true"
    expect shop.charges(first) == [500, 500]
    expect shop.orders(shop.new_line(4)) == ["Eli at 800: placed, 4 due"]
  })
}

test "retiring replaces an accepted order, whose copies are spare and whose dealer hasn't fallen short" {
  with_shop(shop => {
    _ = new_offer(shop.dee, shop.oxford_1990, 2, 500)
    _ = new_offer(shop.eli, shop.oxford_1969, 2, 800)
    _ = new_offer(shop.dee, shop.oxford_1969, 2, 900)
    line_id = shop.new_line(4)
    _ = scenes.accept(shop.dee, 1, 2)
    _ = retire(shop.oxford_1990)
    orders: List<Text> = [
      "Dee at 500: canceled, 0 due",
      "Eli at 800: placed, 2 due",
      "Dee at 900: placed, 2 due",
    ]
    expect shop.orders(line_id) == orders

    expect arrive("a", 1, shop.oxford_1990, 2).int_at("spare") == 2
    expect shop.charges(line_id) == [none, none, none, none] and shop.orders(line_id) == orders
  })
}

test "a line that loses a retired printing may move to another edition" {
  with_shop(shop => {
    _ = new_offer(shop.dee, shop.oxford_1990, 2, 500)
    _ = new_offer(shop.eli, shop.oxford_1969, 2, 800)
    _ = new_offer(shop.fay, shop.loeb_1999, 4, 900)
    line_id = shop.new_line(4)
    _ = retire(shop.oxford_1990)
    expect shop.orders(line_id)
      == ["Dee at 500: canceled, 0 due", "Eli at 800: canceled, 0 due", "Fay at 900: placed, 4 due"]
    expect remaining_of(shop.eli) == [2]
  })
}

test "a group that has only the retired printing gets the rest of that, and no other" {
  with_shop(shop => {
    _ = new_offer(shop.dee, shop.oxford_1990, 3, 500)
    _ = new_offer(shop.eli, shop.oxford_1969, 1, 800)
    line_id = shop.new_line(4)
    _ = arrive("a", 1, shop.oxford_1990, 1)
    _ = retire(shop.oxford_1990)
    expect shop.orders(line_id) == ["Dee at 500: placed, 2 due", "Eli at 800: canceled, 0 due"]
    expect remaining_of(shop.eli) == [1] and column(shop.ann.get("/lines"), "unsourced") == [1]

    expect arrive("b", 1, shop.oxford_1990, 2).int_at("spare") == 0
    expect arrive("c", 2, shop.oxford_1969, 1).int_at("spare") == 1
    expect shop.charges(line_id) == [500, 500, 500, none]
  })
}

test "a group that has the retired printing beside another gets nothing more" {
  with_shop(shop => {
    _ = new_offer(shop.dee, shop.oxford_1990, 2, 500)
    _ = new_offer(shop.eli, shop.oxford_1969, 2, 800)
    line_id = shop.new_line(4)
    _ = arrive("a", 1, shop.oxford_1990, 1)
    _ = arrive("b", 2, shop.oxford_1969, 1)
    _ = retire(shop.oxford_1990)
    expect column(shop.ann.get("/lines"), "unsourced") == [2]

    _ = new_offer(shop.fay, shop.oxford_1969, 4)
    expect shop.orders(line_id) == ["Dee at 500: canceled, 0 due", "Eli at 800: canceled, 0 due"]
    expect arrive("c", 1, shop.oxford_1990, 1).int_at("spare") == 1
    expect arrive("d", 2, shop.oxford_1969, 1).int_at("spare") == 1
  })
}

test "a dealer who sends a retired printing in place of another has sent a wrong parcel" {
  with_shop(shop => {
    _ = new_offer(shop.eli, shop.oxford_1969, each(2, 4), 800)
    _ = new_offer(shop.fay, shop.oxford_1969, 2, 900)
    _ = retire(shop.oxford_1990)
    line_id = shop.new_line(2)
    expect arrive("a", 1, shop.oxford_1990, 2).int_at("spare") == 2
    expect shop.orders(line_id) == ["Eli at 800: delivered, 0 due", "Fay at 900: placed, 2 due"]
  })
}

test "a printing stays retired through a move or a merge, and can't be moved from under a group" {
  with_shop(shop => {
    _ = new_offer(shop.dee, shop.oxford_1990, 2)
    line_id = shop.new_line(2)
    _ = arrive("a", 1, shop.oxford_1990, 1)
    for printing in [shop.oxford_1969, shop.oxford_1990] { _ = retire(printing) }
    expect move(shop.oxford_1969, shop.loeb).json_at("is_retired") == "true"
    expect move(shop.oxford_1990, shop.loeb).contains("printing_in_use")

    expect merge(shop.oxford, shop.loeb).status() == 200
    expect shop.dee.post("/offers", offer_json(shop.oxford_1990, 1, 500)).status() == 409
    expect arrive("b", 1, shop.loeb_1999, 1).int_at("spare") == 1
    expect shop.charges(line_id) == [500, none]
  })
}

test "an offer that's made just as its printing is retired is refused or withdrawn" {
  set_time_limit(5m)
  with_shop(shop => {
    _ = shop.new_line(2)
    (offered, retired) = simulate(
      only: [],
      () => tasks.all(
        () => shop.dee.post("/offers", offer_json(shop.oxford_1990, 3, 500)),
        () => retire(shop.oxford_1990),
      ),
    )

    expect retired.status() == 200 and shop.due() == [0, 0, 0]
    if offered.status() == 201 {
      expect shop.dee.get("/offers").json_at("items.0.is_withdrawn") == "true"
    } else {
      expect offered.status() == 409 and offered.contains("printing_retired")
    }
  })
}

test "a parcel that's recorded just as its printing is retired counts as before that or after" {
  set_time_limit(5m)
  with_shop(shop => {
    _ = new_offer(shop.dee, shop.oxford_1990, 2, 500)
    _ = new_offer(shop.eli, shop.oxford_1969, 3, 800)
    line_id = shop.new_line(3)
    (arrived, retired) = simulate(
      only: [],
      () => tasks.all(() => arrive("a", 1, shop.oxford_1990, 1), () => retire(shop.oxford_1990)),
    )

    expect retired.status() == 200
    if arrived.int_at("spare") == 0 {
      expect shop.charges(line_id) == [500, none, none] and shop.due() == [1, 0, 0]
    } else {
      expect shop.charges(line_id) == [none, none, none] and shop.due() == [0, 3, 0]
    }
  })
}

// ## Correcting the catalog while a parcel is in the post

// Dee's order 1, for two of 1969 at 900, has lapsed. Line 1 has ordered Eli's Penguins instead.
fn with_lapsed_order(scene: fn(Shop)) {
  with_shop(shop => {
    _ = new_offer(shop.dee, shop.oxford_1969, 2, 900)
    _ = shop.new_line(2)
    _ = new_offer(shop.eli, new_printing(new_edition(shop.work, "Penguin")), 2, 300)
    move_clock(49h)
    wait(3s)
    expect shop.orders(1) == ["Dee at 900: lapsed, 0 due", "Eli at 300: placed, 2 due"]
    scene(shop)
  })
}

fn Shop.expect_served_by_dee(self, edition: Int) {
  expect @charges(1) == [900, 900] and @ann.get("/lines/1").int_at("edition_id") == edition
  expect @orders(1) == ["Dee at 900: lapsed, 0 due", "Eli at 300: canceled, 0 due"]
}

test "a parcel of the edition that the ordered printing was moved to is wrong" {
  with_lapsed_order(shop => {
    expect move(shop.oxford_1969, shop.loeb).status() == 200
    expect arrive("a", 1, shop.loeb_1999, 2).int_at("spare") == 2
    expect shop.orders(1) == ["Dee at 900: lapsed, 0 due", "Eli at 300: placed, 2 due"]
  })
}

test "a parcel of the edition that the ordered printing was moved from is right" {
  with_lapsed_order(shop => {
    expect move(shop.oxford_1969, shop.loeb).status() == 200
    expect arrive("a", 1, shop.oxford_1990, 2).int_at("spare") == 0
    shop.expect_served_by_dee(shop.oxford)
  })
}

test "a parcel of the ordered printing is right, and of the edition that it's now filed in" {
  with_lapsed_order(shop => {
    expect move(shop.oxford_1969, shop.loeb).status() == 200
    expect arrive("a", 1, shop.oxford_1969, 2).int_at("spare") == 0
    shop.expect_served_by_dee(shop.loeb)
  })
}

test "a merge carries an order's edition along" {
  with_lapsed_order(shop => {
    expect merge(shop.oxford, shop.loeb).status() == 200
    expect arrive("a", 1, shop.loeb_1999, 2).int_at("spare") == 0
    shop.expect_served_by_dee(shop.loeb)
  })
}

test "a dealer doesn't fall short by sending the order's edition after its printing was moved" {
  with_shop(shop => {
    _ = new_offer(shop.dee, shop.oxford_1969, 2, 500)
    _ = new_offer(shop.dee, shop.oxford_1990, 5, 600)
    line_id = shop.new_line(2)
    _ = scenes.accept(shop.dee, 1, 2)
    _ = retire(shop.oxford_1969)
    expect move(shop.oxford_1969, shop.loeb).status() == 200
    _ = arrive("a", 1, shop.oxford_1990, 2)
    expect shop.charges(line_id) == [500, 500]

    expect join(shop.ann, line_id, new_member(shop.ann, 1)).int_at("unsourced") == 0
    expect shop.orders(line_id)[2..] == ["Dee at 600: placed, 1 due"]
  })
}
