import keys
import server/scenarios { move_clock }
import ./scenes { bookseller, column, new_offer, refuse, remaining_of, test_keys, with_shop }

with scenarios
with Keys, keys.KeyChecks = test_keys()

fn status_of(order: Int) -> Text { bookseller().get("/orders/{order}").text_at("status") }

// The job takes a moment to notice `move_clock`, so the next request gets there first.
test "an overdue order lapses, and isn't canceled, when a new offer comes before the job" {
  with_shop(shop => {
    _ = new_offer(shop.dee, shop.oxford_1969, 2)
    _ = new_offer(shop.eli, shop.oxford_1990, 1)
    _ = shop.new_line(3)
    _ = refuse(shop.eli, 2)
    move_clock(48h + 1m)
    _ = new_offer(shop.fay, shop.loeb_1999, 3)
    expect status_of(1) == "lapsed" and remaining_of(shop.dee) == [0]
    expect shop.due() == [0, 0, 3]
  })
}

test "a line whose order is overdue gets the next copies before a newer line, and before the job" {
  with_shop(shop => {
    for dealer in [shop.dee, shop.eli] { _ = new_offer(dealer, shop.oxford_1969, 2) }
    oldest = shop.new_line(2)
    group = scenes.new_group(shop.ann, 2)
    move_clock(48h + 1m)
    _ = shop.request_line(group)
    expect column(shop.eli.get("/orders"), "line_id") == [oldest]
  })
}
