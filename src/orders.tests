import keys
import tasks
import server/scenarios { becomes_true, wait }
import ./scenes {
  accept, bookseller, column, new_offer, refuse, remaining_of, restart_after, test_keys, with_shop,
}

with scenarios
with Keys, keys.KeyChecks = test_keys()

test "what a dealer can't supply goes to the next, and never to another edition once one accepts" {
  with_shop(shop => {
    _ = new_offer(shop.dee, shop.oxford_1969, 9, 400)
    _ = new_offer(shop.eli, shop.oxford_1990, 4, 600)
    _ = new_offer(shop.fay, shop.loeb_1999, 9, 900)
    _ = shop.new_line(5)
    expect accept(shop.dee, 1, 2).text_at("status") == "accepted"
    expect shop.due() == [2, 3, 0]

    expect refuse(shop.eli, 2).text_at("status") == "refused"
    expect shop.due() == [2, 0, 0] and column(shop.ann.get("/lines"), "unsourced") == [3]

    _ = new_offer(shop.eli, shop.oxford_1969, 3)
    expect shop.due() == [2, 3, 0]
  })
}

test "a group whose edition falls through moves to another, and its copies go to a waiting group" {
  with_shop(shop => {
    _ = new_offer(shop.dee, shop.oxford_1969, 2, 100)
    _ = new_offer(shop.eli, shop.oxford_1990, 2, 200)
    _ = shop.new_line(4)
    _ = shop.new_line(2)
    _ = refuse(shop.dee, 1)
    _ = new_offer(shop.fay, shop.loeb_1999, 4)

    expect column(shop.ann.get("/lines"), "edition_id") == [shop.loeb, shop.oxford]
    expect shop.eli.get("/orders/2").text_at("status") == "canceled"
    expect shop.due() == [0, 2, 4] and remaining_of(shop.eli) == [0]
  })
}

test "an order is seen by its dealer and the bookseller, and answered by its dealer" {
  with_shop(shop => {
    _ = new_offer(shop.dee, shop.oxford_1969, 2)
    line_id = shop.new_line(2)
    expect column(bookseller().get("/orders?line_id={line_id}&status=placed"), "due") == [2]
    expect column(shop.dee.get("/orders?status=accepted"), "due") == []
    for other in [shop.eli, shop.ann] { expect other.get("/orders/1").status() == 404 }
    expect accept(shop.eli, 1, 2).status() == 404 and refuse(shop.eli, 1).status() == 404
    expect refuse(shop.ann, 1).status() == 403
    expect accept(shop.dee, 1, 3).status() == 409 and accept(shop.dee, 1, 0).status() == 400
  })
}

test "a refusal that's sent twice at once moves the copies once" {
  with_shop(shop => {
    for dealer in [shop.dee, shop.eli, shop.fay] { _ = new_offer(dealer, shop.oxford_1969, 3) }
    _ = shop.new_line(3)
    expect tasks.map_index(2, _ => refuse(shop.dee, 1).status()).sorted() == [200, 409]
    expect shop.due() == [0, 3, 0]
  })
}

test "an order that isn't answered in two days goes to the next dealer" {
  with_shop(shop => {
    for dealer in [shop.dee, shop.eli] { _ = new_offer(dealer, shop.oxford_1969, 9) }
    _ = shop.new_line(3)
    restart_after(48h - 30s)
    wait(20s)
    expect shop.due() == [3, 0, 0]
    wait(15s)
    expect shop.due() == [0, 3, 0] and shop.dee.get("/orders/1").text_at("status") == "lapsed"
    expect accept(shop.dee, 1, 3).status() == 409
  })
}

test "an accepted order that isn't delivered in two weeks goes to the next dealer" {
  with_shop(shop => {
    for dealer in [shop.dee, shop.eli] { _ = new_offer(dealer, shop.oxford_1969, 9) }
    _ = shop.new_line(3)
    _ = accept(shop.dee, 1, 3)
    restart_after(24h * 13)
    wait(5s)
    expect shop.due() == [3, 0, 0]
    restart_after(24h)
    expect accept(shop.dee, 1, 3).contains("order_closed")
    expect becomes_true(5s, () => shop.due() == [0, 3, 0])
  })
}
