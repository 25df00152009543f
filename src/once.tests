import keys
import tasks
import server/scenarios { Reply, TestClient, move_clock, wait }
import ./scenes {
  Shop, accept, arrive, bookseller, column, created_id, give_spare, join, leave, new_account,
  new_offer, offer_json, restart_after, take_back, test_keys, with_shop,
}

with scenarios
with Keys, keys.KeyChecks = test_keys()

fn expect_already_done(repeat: Reply) {
  expect repeat.status() == 409 and repeat.contains("already_done")
}

test "a parcel that's repeated after a day, or after a year, is recorded once" {
  with_shop(shop => {
    _ = new_offer(shop.dee, shop.oxford_1969, 4, 500)
    line_id = shop.new_line(4)
    _ = accept(shop.dee, 1, 4)
    _ = created_id(arrive("p1", 1, shop.oxford_1969, 2))

    for is_restarted in [false, true] {
      if is_restarted { restart_after(24h * 400) } else { move_clock(25h) }
      wait(3s)
      repeat = arrive("p1", 1, shop.oxford_1969, 2)
      expect shop.charges(line_id) == [500, 500, none, none]
      expect column(bookseller().get("/arrivals"), "copies") == [2]
      expect shop.dee.get("/orders/1").int_at("received") == 2
      expect_already_done(repeat)
    }

    expect created_id(arrive("p2", 1, shop.oxford_1969, 2)) == 2
  })
}

test "a spare or a return that's repeated after a day is recorded once" {
  with_shop(shop => {
    _ = new_offer(shop.dee, shop.oxford_1969, 2, 800)
    line_id = shop.new_line(2)
    _ = accept(shop.dee, 1, 2)
    for member in [1, 2] { _ = leave(shop.ann, line_id, member) }
    parcel = created_id(arrive("p", 1, shop.oxford_1969, 2))
    _ = join(shop.ann, line_id, 1)
    expect give_spare("s", line_id, 1, parcel).status() == 200
    expect take_back("r", line_id, 1, "damaged").status() == 201
    move_clock(25h)

    spare_again = give_spare("s", line_id, 1, parcel)
    expect shop.charges(line_id) == [none]
    expect column(bookseller().get("/arrivals"), "spare") == [1]
    expect_already_done(spare_again)

    expect give_spare("s2", line_id, 1, parcel).status() == 200
    return_again = take_back("r", line_id, 1, "damaged")
    expect shop.charges(line_id) == [800]
    expect column(shop.ann.get("/returns"), "credited_cents") == [800]
    expect_already_done(return_again)
  })
}

// Line 1 is for four, and has order 1.
fn with_order(scene: fn(Shop)) {
  with_shop(shop => {
    _ = new_offer(shop.dee, shop.oxford_1969, 4, 500)
    _ = shop.new_line(4)
    _ = accept(shop.dee, 1, 4)
    scene(shop)
  })
}

fn post_parcel(sender: TestClient, key: Str, body: Str) -> Reply {
  sender.with_header("idempotency-key", key).post("/orders/1/arrivals", body)
}

test "a late repeat is known by what it asks, whatever its key has been used for since" {
  with_order(shop => {
    _ = created_id(arrive("p", 1, shop.oxford_1969, 1))
    move_clock(25h)
    expect_already_done(post_parcel(bookseller(), "p", `{ "copies": 1, "printing_id": 1 }`))
    _ = created_id(arrive("p", 1, shop.oxford_1969, 2))
    move_clock(25h)
    for copies in [1, 2] {
      expect_already_done(arrive("p", 1, shop.oxford_1969, copies))
    }

    expect column(bookseller().get("/arrivals"), "copies") == [1, 2]
  })
}

test "two booksellers can use the same key, and each one's is remembered" {
  with_order(_ => {
    senders = [bookseller(), new_account("bea", "bookseller")]
    body = `{"printing_id":1,"copies":1}`
    for sender in senders { _ = created_id(post_parcel(sender, "p", body)) }
    move_clock(25h)
    for sender in senders { expect_already_done(post_parcel(sender, "p", body)) }
  })
}

test "a request that was refused can be made again with its key" {
  with_order(shop => {
    expect take_back("r", 1, 1, "leaving").contains("no_copy")
    _ = arrive("p", 1, shop.oxford_1969, 1)
    expect take_back("r", 1, 1, "leaving").status() == 201
    move_clock(25h)
    expect_already_done(take_back("r", 1, 1, "leaving"))
  })
}

test "a very long key, and one that isn't plain, are remembered too" {
  key = each(List.filled_by(4_000, i => "{i}").join("-"), "é", "\"a b\"", "it's;%\\")
  with_order(shop => {
    _ = created_id(arrive(key, 1, shop.oxford_1969, 1))
    move_clock(25h)
    expect_already_done(arrive(key, 1, shop.oxford_1969, 1))
  })
}

test "a parcel is recorded once if its first try meets a fault, and several retries come days later" {
  set_time_limit(5m)
  with_order(shop => {
    _ = simulate(() => arrive("p", 1, shop.oxford_1969, 1))
    for _ in 0..2 {
      move_clock(25h)
      statuses = tasks.map_index(3, _ => arrive("p", 1, shop.oxford_1969, 1).status())
      expect statuses.all(status => status is 201 | 409)
      expect shop.charges(1) == [500, none, none, none]
    }
  })
}

test "any other write gets its first reply for a day, and is then done again" {
  with_shop(shop => {
    keyed = shop.dee.with_header("idempotency-key", "k")
    body = offer_json(shop.oxford_1969, 2, 500)
    first = keyed.post("/offers", body)
    again = keyed.post("/offers", body)
    expect first.status() == 201 and again.status() == 201 and again.body == first.body

    dearer = keyed.post("/offers", offer_json(shop.oxford_1969, 2, 600))
    expect dearer.status() == 409 and dearer.contains("key_reused")
    expect column(shop.dee.get("/offers"), "price_cents") == [500]

    move_clock(25h)
    expect keyed.post("/offers", body).status() == 201
    expect column(shop.dee.get("/offers"), "price_cents") == [500, 500]
  })
}
