import json
import keys
import tasks
import server/scenarios { move_clock }
import ./line { Quote }
import ./scenes {
  Shop, accept, arrive, bookseller, column, leave, merge, new_account, new_edition, new_offer,
  new_printing, new_work, refuse, remaining_of, retire, switch, test_keys, with_shop,
}

with scenarios
with Keys, keys.KeyChecks = test_keys()

// Each quote's edition, copies, total and credit.
fn Shop.quotes(self, line_id: Int) -> List<(Int, Int, Int, Int)> {
  json.decode<List<Quote>>(@ann.get("/lines/{line_id}/quotes").json_at("items"))
    .map(quote => (quote.edition_id, Int(quote.copies), quote.total_cents, quote.credit_cents))
}

// Opens a line of 4, for which Dee sends one Oxford copy and Eli refuses the rest. `offer_loebs`
// comes before it opens.
fn Shop.stranded_line(self, offer_loebs: fn()) -> Int {
  _ = new_offer(@dee, @oxford_1969, 1, 500)
  _ = new_offer(@eli, @oxford_1969, 3, 500)
  offer_loebs()
  line_id = @new_line(4)
  _ = arrive("first", 1, @oxford_1969, 1)
  _ = refuse(@eli, 2)
  line_id
}

fn Shop.line_that_loeb_can_cover(self) -> Int {
  @stranded_line(() => {
    _ = new_offer(@fay, @loeb_1999, 3, 600)
    _ = new_offer(@dee, @loeb_1999, 2, 700)
  })
}

// Two members have Oxford's retired printing, one has its other, and the last is waiting.
fn Shop.line_with_retired_copies(self) -> Int {
  _ = new_offer(@dee, @oxford_1990, 2, 500)
  _ = new_offer(@eli, @oxford_1969, 1, 800)
  _ = new_offer(@fay, @oxford_1969, 3, 900)
  line_id = @new_line(4)
  _ = arrive("first", 1, @oxford_1990, 2)
  _ = arrive("second", 2, @oxford_1969, 1)
  _ = retire(@oxford_1990)
  line_id
}

// ## Quotes

test "a quote is for the organizer and booksellers, names no dealer and reserves nothing" {
  with_shop(shop => {
    path = "/lines/{shop.line_that_loeb_can_cover()}/quotes"
    for reader in [shop.ann, bookseller()] {
      expect reader.get(path).json_at("items")
        == `[{"edition_id":2,"copies":4,"total_cents":2500,"credit_cents":500}]`
    }

    for other in [new_account("bo", "organizer"), shop.dee] {
      expect other.get(path).status() == 404
    }

    expect bookseller().get("/lines/99/quotes").status() == 404
    expect remaining_of(bookseller()) == [0, 0, 3, 2]
  })
}

test "a quote leaves out the offers that the line may not ask" {
  with_shop(shop => {
    line_id = shop.stranded_line(() => {
      _ = new_offer(shop.eli, shop.loeb_1999, 2, 600)
      _ = new_offer(shop.fay, shop.loeb_1999, 3, 700)
    })

    expect shop.quotes(line_id) == []

    offer = new_offer(shop.eli, shop.loeb_1999, 1, 650)
    expect shop.quotes(line_id) == [(shop.loeb, 4, 2750, 500)]
    _ = shop.eli.post("/offers/{offer}/withdraw", "")
    expect shop.quotes(line_id) == []
  })
}

test "a line's own edition is quoted for the members who lack a good printing of it" {
  with_shop(shop => {
    line_id = shop.line_with_retired_copies()
    expect shop.quotes(line_id) == [(shop.oxford, 3, 2700, 1000)]
    _ = new_offer(shop.dee, shop.loeb_1999, 4, 100)
    expect shop.quotes(line_id) == [(shop.oxford, 3, 2700, 1000), (shop.loeb, 4, 400, 1800)]
  })
}

test "a line has no quote for its own edition without a retired copy, and none without members" {
  with_shop(shop => {
    _ = new_offer(shop.dee, shop.oxford_1969, 9, 500)
    _ = new_offer(shop.eli, shop.loeb_1999, 9, 600)
    line_id = shop.new_line(1)
    expect shop.quotes(line_id) == [(shop.loeb, 1, 600, 0)]
    _ = leave(shop.ann, line_id, 1)
    expect shop.quotes(line_id) == []
  })
}

test "quotes come in pages, in order of edition" {
  with_shop(shop => {
    _ = new_offer(shop.dee, shop.oxford_1969, 1)
    path = "/lines/{shop.new_line(1)}/quotes?limit=2"
    editions = List.filled_by(3, _ => new_edition(shop.work, "Another"))
    for edition in reverse editions { _ = new_offer(shop.eli, new_printing(edition), 1) }

    first = shop.ann.get(path)
    cursor = first.text_at("next")
    expect column(first, "edition_id") == editions[..2]
    expect column(shop.ann.get("{path}&after={cursor}"), "edition_id") == editions[2..]
  })
}

// ## Switching

// Each return's member, credit and reason.
fn Shop.credits(self) -> List<(Int, Int, Text)> {
  page = @ann.get("/returns")
  List.filled_by(
    page.int_at("items.size"),
    i => (
      page.int_at("items.{i}.member_id"),
      page.int_at("items.{i}.credited_cents"),
      page.text_at("items.{i}.reason"),
    ),
  )
}

test "a stranded line is switched to an edition that covers it, and late copies of the old are spare" {
  with_shop(shop => {
    line_id = shop.line_that_loeb_can_cover()
    refused = switch(line_id, shop.oxford)
    expect refused.status() == 409 and refused.contains("cannot_switch")
    for other in [shop.ann, shop.dee] {
      expect other.post("/lines/{line_id}/switch", `{"edition_id":2}`).status() == 403
    }

    switched = switch(line_id, shop.loeb)
    expect switched.status() == 200 and switched.body == shop.ann.get("/lines/{line_id}").body
    expect switched.int_at("edition_id") == shop.loeb and switched.int_at("waiting") == 4
    expect shop.credits() == [(1, 500, "switched")]
    orders: List<Text> = [
      "Dee at 500: delivered, 0 due",
      "Eli at 500: refused, 0 due",
      "Fay at 600: placed, 3 due",
      "Dee at 700: placed, 1 due",
    ]
    expect shop.orders(line_id) == orders

    expect arrive("a", 2, shop.oxford_1969, 3).int_at("spare") == 3
    expect shop.charges(line_id) == [none, none, none, none] and shop.orders(line_id) == orders
  })
}

test "a switch that wouldn't be quoted, or that's to another work's edition, changes nothing" {
  with_shop(shop => {
    line_id = shop.stranded_line(() => {
      _ = new_offer(shop.eli, shop.loeb_1999, 2, 600)
      _ = new_offer(shop.fay, shop.loeb_1999, 3, 700)
    })

    before = shop.ann.get("/lines/{line_id}").body
    expect switch(line_id, shop.loeb).status() == 409
    expect switch(line_id, new_edition(shop.work, "Unprinted")).status() == 409
    expect switch(line_id, new_edition(new_work("Odes"), "Teubner")).status() == 404
    expect switch(line_id, 99).status() == 404 and switch(99, shop.loeb).status() == 404

    expect shop.ann.get("/lines/{line_id}").body == before
    expect shop.charges(line_id) == [500, none, none, none] and shop.credits() == []
    expect remaining_of(bookseller()) == [0, 0, 2, 3]
  })
}

test "a switch cancels every open order, and other lines get the copies that weren't accepted" {
  with_shop(shop => {
    _ = new_offer(shop.dee, shop.oxford_1969, 1, 500)
    _ = new_offer(shop.eli, shop.oxford_1969, 2, 600)
    _ = new_offer(shop.fay, shop.oxford_1969, 1, 700)
    first = shop.new_line(4)
    _ = arrive("a", 1, shop.oxford_1969, 1)
    _ = accept(shop.fay, 3, 1)
    _ = new_offer(shop.fay, shop.loeb_1999, 4, 900)
    second = shop.new_line(5)
    _ = new_offer(shop.dee, shop.oxford_1969, 3, 550)
    expect shop.orders(second) == []

    expect switch(first, shop.loeb).status() == 200
    expect shop.orders(first) == [
      "Dee at 500: delivered, 0 due",
      "Eli at 600: canceled, 0 due",
      "Fay at 700: canceled, 0 due",
      "Fay at 900: placed, 4 due",
    ]
    expect shop.orders(second) == ["Dee at 550: placed, 3 due", "Eli at 600: placed, 2 due"]
    expect remaining_of(shop.fay) == [0, 0]
  })
}

test "a switch to a line's own edition replaces just its retired copies" {
  with_shop(shop => {
    line_id = shop.line_with_retired_copies()
    expect switch(line_id, shop.oxford).json_at("has_retired_copy") == "false"
    expect shop.credits() == [(1, 500, "switched"), (2, 500, "switched")]
    expect shop.charges(line_id) == [none, none, 800, none]
    expect shop.orders(line_id)[2..] == ["Fay at 900: canceled, 0 due", "Fay at 900: placed, 3 due"]

    _ = arrive("a", 4, shop.oxford_1969, 2)
    expect shop.charges(line_id) == [900, 900, 800, none]
  })
}

test "a switch takes copies back in the order that members joined, and a repeat takes no more" {
  with_shop(shop => {
    _ = new_offer(shop.dee, shop.oxford_1969, 3, 500)
    _ = new_offer(shop.eli, shop.loeb_1999, 9, 600)
    group = scenes.new_group(shop.ann, 3)
    _ = shop.ann.post("/groups/{group}/lines", `{"work_id":1,"member_ids":[3,1,2]}`)
    _ = arrive("a", 1, shop.oxford_1969, 3)

    keyed = bookseller().with_header("idempotency-key", "b")
    first = keyed.post("/lines/1/switch", `{"edition_id":2}`)
    expect keyed.post("/lines/1/switch", `{"edition_id":2}`).body == first.body
    expect switch(1, shop.loeb).status() == 409
    expect shop.credits().map(credit => credit.0) == [3, 1, 2] and shop.due() == [0, 3, 0]
  })
}

test "of two lines that are switched at once to the same copies, one is, and the other keeps its own" {
  set_time_limit(5m)
  with_shop(shop => {
    _ = new_offer(shop.dee, shop.oxford_1969, 4, 500)
    _ = new_offer(shop.eli, shop.loeb_1999, 3, 600)
    ids = [shop.new_line(2), shop.new_line(2)]
    for order in [1, 2] { _ = arrive("{order}", order, shop.oxford_1969, 2) }
    statuses = simulate(only: [], () => tasks.map_index(2, i => switch(ids[i], shop.loeb).status()))

    expect statuses.sorted() == [200, 409] and shop.due() == [0, 2, 0]
    for i, status in statuses {
      charge: Int? = if status == 200 { none } else { 500 }
      expect shop.charges(ids[i]) == [charge, charge]
    }
  })
}

test "a parcel that's recorded just as its line is switched is credited or spare" {
  set_time_limit(5m)
  with_shop(shop => {
    line_id = shop.line_that_loeb_can_cover()
    (arrived, switched) = simulate(
      only: [],
      () => tasks.all(() => arrive("a", 2, shop.oxford_1969, 1), () => switch(line_id, shop.loeb)),
    )

    expect switched.status() == 200 and shop.credits().size + arrived.int_at("spare") == 2
    expect shop.charges(line_id) == [none, none, none, none] and shop.due() == [1, 0, 3]
  })
}

test "a switch is done whole or not at all, whatever fails" {
  set_time_limit(5m)
  with_shop(shop => {
    line_id = shop.line_that_loeb_can_cover()
    _ = simulate(() => switch(line_id, shop.loeb))
    if shop.ann.get("/lines/{line_id}").int_at("edition_id") == shop.loeb {
      expect shop.credits() == [(1, 500, "switched")] and shop.due() == [1, 0, 3]
    } else {
      expect shop.charges(line_id) == [500, none, none, none]
      expect shop.credits() == [] and shop.due() == [0, 0, 0]
    }
  })
}

test "a dealer whose order is overdue is passed over by a switch that comes before the job" {
  with_shop(shop => {
    _ = new_offer(shop.dee, shop.oxford_1969, 2, 500)
    _ = new_offer(shop.dee, shop.loeb_1999, 2, 600)
    _ = new_offer(shop.eli, shop.loeb_1999, 2, 700)
    line_id = shop.new_line(2)
    _ = arrive("a", 1, shop.oxford_1969, 1)
    move_clock(48h + 1m)
    expect switch(line_id, shop.loeb).status() == 200
    expect shop.orders(line_id) == ["Dee at 500: lapsed, 0 due", "Eli at 700: placed, 2 due"]
  })
}

// ## Late parcels of the edition that a line was switched from

// Line 1 is for three, and has been switched from Dee's accepted order 1 to Eli's Loebs, order 2.
fn with_switched_line(scene: fn(Shop)) {
  with_shop(shop => {
    _ = new_offer(shop.dee, shop.oxford_1969, 3, 500)
    line_id = shop.new_line(3)
    _ = accept(shop.dee, 1, 3)
    _ = new_offer(shop.eli, shop.loeb_1999, 3, 300)
    expect switch(line_id, shop.loeb).status() == 200
    scene(shop)
  })
}

fn Shop.expect_late_parcel_is_spare(self, edition: Int) {
  orders = @orders(1)
  expect arrive("late", 1, @oxford_1969, 3).int_at("spare") == 3
  expect @ann.get("/lines/1").int_at("edition_id") == edition and @orders(1) == orders
}

fn Shop.expect_late_parcel_takes_line_back(self) {
  expect arrive("late", 1, @oxford_1969, 3).int_at("spare") == 0
  expect @ann.get("/lines/1").int_at("edition_id") == @oxford and @charges(1) == [500, 500, 500]
}

test "a late parcel doesn't undo a switch, whether or not the new dealer has answered" {
  is_accepted = each(false, true)
  with_switched_line(shop => {
    if is_accepted { _ = accept(shop.eli, 2, 3) }
    shop.expect_late_parcel_is_spare(shop.loeb)
    expect shop.due() == [0, 3, 0]
  })
}

test "nor does it once the switched line has gone on to the next dealer" {
  with_switched_line(shop => {
    _ = new_offer(shop.fay, shop.loeb_1999, 3, 400)
    _ = refuse(shop.eli, 2)
    shop.expect_late_parcel_is_spare(shop.loeb)
    expect shop.due() == [0, 0, 3]
  })
}

test "nor once the line's new edition has been merged into another" {
  with_switched_line(shop => {
    reissue = new_edition(shop.work, "Loeb reissue")
    _ = merge(shop.loeb, reissue)
    shop.expect_late_parcel_is_spare(reissue)
  })
}

test "a late parcel takes back a switched line that's short of copies" {
  with_switched_line(shop => {
    _ = refuse(shop.eli, 2)
    shop.expect_late_parcel_takes_line_back()
  })
}

test "a late parcel takes back a switched line that has changed edition since" {
  with_switched_line(shop => {
    _ = new_offer(shop.fay, new_printing(new_edition(shop.work, "Penguin")), 3, 400)
    _ = refuse(shop.eli, 2)
    expect shop.orders(1)[2..] == ["Fay at 400: placed, 3 due"]
    shop.expect_late_parcel_takes_line_back()
    expect shop.orders(1)[2..] == ["Fay at 400: canceled, 0 due"]
  })
}
