import keys
import tasks
import server/scenarios { wait }
import ./scenes {
  accept, arrive, bookseller, column, join, move, new_account, new_offer, remaining_of,
  restart_after, retire, return_json, take_back, test_keys, with_shop,
}

with scenarios
with Keys, keys.KeyChecks = test_keys()

test "a damaged copy is credited once, and its replacement is charged at its own price" {
  with_shop(shop => {
    _ = new_offer(shop.dee, shop.oxford_1969, 2, 500)
    _ = new_offer(shop.eli, shop.oxford_1969, 2, 800)
    line_id = shop.new_line(2)
    _ = arrive("a", 1, shop.oxford_1969, 2)

    (path, body) = ("/lines/{line_id}/returns", return_json(1, "damaged"))
    for other in [shop.ann, shop.dee] {
      expect other.with_header("idempotency-key", "b").post(path, body).status() == 403
    }

    expect bookseller().post(path, body).status() == 400
    first = take_back("b", line_id, 1, "damaged")
    expect first.status() == 201
    expect first.body.starts_with(
      `{"id":1,"line_id":1,"member_id":1,"order_id":1,"printing_id":1,"credited_cents":500,`
        + `"reason":"damaged","returned_at":"2027-03-01T09:`
    )
    expect shop.ann.get("/lines/{line_id}").json_at("members.0")
      == `{"id":1,"name":"Member 1","has_copy":false,"printing_id":null,"charged_cents":null}`
    expect shop.orders(line_id) == ["Dee at 500: delivered, 0 due", "Eli at 800: placed, 1 due"]
    again = take_back("c", line_id, 1, "damaged")
    expect again.status() == 409 and again.contains("no_copy")

    _ = arrive("d", 2, shop.oxford_1969, 1)
    expect take_back("b", line_id, 1, "damaged").body == first.body
    expect shop.charges(line_id) == [800, 500]
    expect bookseller().get("/returns").json_at("items") == "[{first.body}]"
    order = shop.dee.get("/orders/1")
    expect order.text_at("status") == "delivered" and order.int_at("received") == 2
    expect remaining_of(shop.dee) == [0]
    expect column(bookseller().get("/arrivals"), "spare") == [0, 0]
  })
}

test "a member who leaves with a return is credited, and nothing is ordered unless they rejoin" {
  with_shop(shop => {
    _ = new_offer(shop.dee, shop.oxford_1969, 4, 500)
    line_id = shop.new_line(2)
    _ = arrive("a", 1, shop.oxford_1969, 2)
    returned = take_back("b", line_id, 2, "leaving")
    expect returned.int_at("credited_cents") == 500 and returned.text_at("reason") == "leaving"
    members = shop.ann.get("/lines/{line_id}")
    expect members.int_at("members.size") == 1 and members.int_at("members.0.id") == 1
    expect shop.orders(line_id) == ["Dee at 500: delivered, 0 due"]

    for other in [new_account("bo", "organizer"), shop.dee] {
      for path in ["/returns", "/returns?line_id=1"] { expect column(other.get(path), "id") == [] }
    }

    expect shop.ann.get("/returns").json_at("items") == "[{returned.body}]"
    expect join(shop.ann, line_id, 2).status() == 201
    expect shop.orders(line_id) == ["Dee at 500: delivered, 0 due", "Dee at 500: placed, 1 due"]
    expect shop.ann.get("/returns").json_at("items") == "[{returned.body}]"
  })
}

test "a return needs a member of that line, and one of the two reasons" {
  with_shop(shop => {
    _ = new_offer(shop.dee, shop.oxford_1969, 2)
    (first, second) = (shop.new_line(1), shop.new_line(1))
    for order in [1, 2] { _ = arrive("{order}", order, shop.oxford_1969, 1) }
    for reason in ["switched", "lost", ""] {
      expect take_back("a", first, 1, reason).status() == 400
    }

    expect take_back("a", first, 2, "damaged").status() == 404
    expect take_back("a", 99, 1, "damaged").status() == 404
    expect column(bookseller().get("/returns"), "id") == []

    expect take_back("a", second, 2, "damaged").int_at("order_id") == 2
    expect take_back("b", first, 1, "leaving").int_at("order_id") == 1
    expect column(shop.ann.get("/returns"), "line_id") == [second, first]
    expect column(shop.ann.get("/returns?line_id={first}"), "member_id") == [1]
  })
}

test "a line is free of a retired printing once its last copy is back, and so is the printing" {
  with_shop(shop => {
    _ = new_offer(shop.dee, shop.oxford_1990, 2, 500)
    _ = new_offer(shop.fay, shop.loeb_1999, 2, 900)
    line_id = shop.new_line(2)
    _ = accept(shop.dee, 1, 2)
    _ = arrive("a", 1, shop.oxford_1990, 1)
    _ = retire(shop.oxford_1990)
    expect shop.orders(line_id) == ["Dee at 500: accepted, 1 due"]

    _ = take_back("b", line_id, 1, "damaged")
    expect shop.orders(line_id) == ["Dee at 500: canceled, 0 due", "Fay at 900: placed, 2 due"]
    expect shop.ann.get("/lines/{line_id}").int_at("edition_id") == shop.loeb
    expect arrive("c", 1, shop.oxford_1990, 1).int_at("spare") == 1
    expect move(shop.oxford_1990, shop.loeb).status() == 200
  })
}

test "a late copy replaces a damaged one, and changes no other charge or credit" {
  with_shop(shop => {
    _ = new_offer(shop.dee, shop.oxford_1969, 2, 500)
    _ = new_offer(shop.eli, shop.oxford_1969, 2, 800)
    line_id = shop.new_line(2)
    restart_after(49h)
    wait(3s)
    _ = arrive("a", 2, shop.oxford_1969, 2)
    _ = take_back("b", line_id, 1, "damaged")
    expect shop.orders(line_id) == ["Dee at 500: lapsed, 0 due", "Eli at 800: delivered, 0 due"]

    expect arrive("c", 1, shop.oxford_1969, 2).int_at("spare") == 1
    expect shop.charges(line_id) == [500, 800]
    expect column(shop.ann.get("/returns"), "credited_cents") == [800]
  })
}

test "a copy that two booksellers take back at once is credited once" {
  set_time_limit(5m)
  with_shop(shop => {
    _ = new_offer(shop.dee, shop.oxford_1969, 3)
    line_id = shop.new_line(1)
    _ = arrive("a", 1, shop.oxford_1969, 1)
    statuses = simulate(
      only: [],
      () => tasks.map_index(2, i => take_back("{i}", line_id, 1, "damaged").status()),
    )
    expect statuses.sorted() == [201, 409] and shop.due() == [1, 0, 0]
    expect column(shop.ann.get("/returns"), "credited_cents") == [500]
  })
}

test "a return that's sent again after a fault only counts once" {
  set_time_limit(5m)
  with_shop(shop => {
    _ = new_offer(shop.dee, shop.oxford_1969, 3)
    line_id = shop.new_line(1)
    _ = arrive("a", 1, shop.oxford_1969, 1)
    _ = simulate(() => take_back("b", line_id, 1, "damaged"))
    expect take_back("b", line_id, 1, "damaged").status() == 201
    expect column(shop.ann.get("/returns"), "credited_cents") == [500]
    expect shop.charges(line_id) == [none] and shop.due() == [1, 0, 0]
  })
}
