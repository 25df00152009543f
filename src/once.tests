import keys
import server/scenarios { Reply, move_clock, wait }
import ./scenes {
  accept, arrive, bookseller, column, created_id, give_spare, new_offer, restart_after, take_back,
  test_keys, with_shop,
}

with scenarios
with Keys, keys.KeyChecks = test_keys()

fn expect_already_done(repeat: Reply) {
  expect repeat.status() == 409 and repeat.contains("already_done")
}

test "a parcel that's repeated after a day, or after a year, is recorded once" {
  with_shop(shop => {
    _ = new_offer(shop.dee, shop.oxford_1969, 4, 500)
    line_id = shop.new_line(4)
    _ = accept(shop.dee, 1, 4)
    _ = created_id(arrive("p1", 1, shop.oxford_1969, 2))

    for is_restarted in [false, true] {
      if is_restarted { restart_after(24h * 400) } else { move_clock(25h) }
      wait(3s)
      repeat = arrive("p1", 1, shop.oxford_1969, 2)
      expect shop.charges(line_id) == [500, 500, none, none]
      expect column(bookseller().get("/arrivals"), "copies") == [2]
      expect shop.dee.get("/orders/1").int_at("received") == 2
      expect_already_done(repeat)
    }

    expect created_id(arrive("p2", 1, shop.oxford_1969, 2)) == 2
  })
}

test "a spare or a return that's repeated after a day is recorded once" {
  with_shop(shop => {
    _ = new_offer(shop.dee, shop.oxford_1969, 2, 800)
    line_id = shop.new_line(2)
    _ = accept(shop.dee, 1, 2)
    for member in [1, 2] { _ = shop.ann.delete("/lines/{line_id}/members/{member}") }
    parcel = created_id(arrive("p", 1, shop.oxford_1969, 2))
    _ = shop.ann.post("/lines/{line_id}/members", `{"member_id":1}`)
    expect give_spare("s", line_id, 1, parcel).status() == 200
    expect take_back("r", line_id, 1, "damaged").status() == 201
    move_clock(25h)

    spare_again = give_spare("s", line_id, 1, parcel)
    expect shop.charges(line_id) == [none]
    expect column(bookseller().get("/arrivals"), "spare") == [1]
    expect_already_done(spare_again)

    expect give_spare("s2", line_id, 1, parcel).status() == 200
    return_again = take_back("r", line_id, 1, "damaged")
    expect shop.charges(line_id) == [800]
    expect column(shop.ann.get("/returns"), "credited_cents") == [800]
    expect_already_done(return_again)
  })
}
