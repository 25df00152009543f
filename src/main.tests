// Tests of the whole server. The first two find each route by themselves, including new ones.
import keys
import server/access_test { Customer }
import server/request_search
import server/scenarios { becomes_true, wait }
import ./scenes {
  accept, arrive, bookseller, column, created_id, named, new_account, new_edition, new_offer,
  new_printing, new_work, refuse, restart_after, test_keys, with_server, with_shop,
}

with scenarios
with Keys, keys.KeyChecks = test_keys()

// An organizer and a dealer, with a work of their own that's partly delivered.
fn set_up_customer(name: Str) -> Customer {
  organizer = new_account("{name} organizer", "organizer")
  dealer = new_account("{name} dealer", "dealer")
  work = new_work("Aeneid")
  printing = new_printing(new_edition(work, "Oxford"))
  offers = List.filled_by(4, _ => new_offer(dealer, printing, 2))
  _ = dealer.post("/offers/{offers[3]}/withdraw", "")

  group = created_id(organizer.post("/groups", named("{name} circle")))
  members = List.filled_by(
    5,
    i => created_id(organizer.post("/groups/{group}/members", named("{name} {i}"))),
  )
  line_id = created_id(organizer.post("/groups/{group}/lines", "\{\"work_id\":{work}}"))
  _ = organizer.delete("/lines/{line_id}/members/{members[3]}")
  _ = organizer.post("/lines/{line_id}/members", "\{\"member_id\":{members[3]}}")

  placed = column(dealer.get("/orders?status=placed"), "id")
  _ = accept(dealer, placed[0], 2)
  _ = arrive(name, placed[0], printing, 1)
  _ = refuse(dealer, placed[1])
  Customer {
    people: [organizer, dealer],
    staff: [bookseller()],
    staff_only: [
      "/accounts/*", "POST /works/*", "/editions/*", "/printings/*", "/arrivals",
      "/orders/:id/arrivals",
    ],
    refused: [(dealer, "POST DELETE /groups/* /lines/*"), (organizer, "POST /offers/* /orders/*")],
  }
}

test "each route keeps organizers and dealers apart" {
  set_time_limit(10m)
  access_test.run(with_server, set_up_customer, [
    // The catalog is everyone's.
    :shared("/works/*"),
    :shared_input("POST /groups/:id/lines", "work_id"),
    :shared_input("POST /offers", "printing_id"),
  ])
}

test "no sequence of requests breaks a rule of the database, or gets a 500" (
  seed: request_search.Seed,
) {
  set_time_limit(10m)
  request_search.run(with_server, seed, set_up_customer, requests: 250)
}

test "a lapsed order is replaced exactly once, whatever fails at its deadline" {
  set_time_limit(10m)
  with_shop(shop => {
    for dealer in [shop.dee, shop.eli, shop.fay] { _ = new_offer(dealer, shop.oxford_1969, 3) }
    _ = shop.new_line(3)
    restart_after(48h - 2s)
    simulate(() => wait(3s))
    expect becomes_true(5m, () => shop.due() == [0, 3, 0])
    expect column(bookseller().get("/orders"), "ordered") == [3, 3]
  })
}
