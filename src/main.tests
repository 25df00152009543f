// Tests of the whole server. The first two find each route by themselves, including new ones.
import keys
import sql
import server/access_test { Customer }
import server/request_search
import server/scenarios { becomes_true, wait }
import server/test_db
import ./scenes {
  accept, arrive, bookseller, column, created_id, join, leave, merge, named, new_account,
  new_edition, new_member, new_offer, new_printing, new_work, refuse, restart_after, test_keys,
  with_shop,
}

with scenarios
with Keys, keys.KeyChecks = test_keys()

// Each table's ids are long, and unlike any other's. Offers and orders have no text, so only their
// ids can show whose they are.
const long_ids: Sql = """
  select setval('account_id_seq', 110000000000), setval('work_id_seq', 120000000000),
    setval('edition_id_seq', 130000000000), setval('printing_id_seq', 140000000000),
    setval('reading_group_id_seq', 150000000000), setval('member_id_seq', 160000000000),
    setval('offer_id_seq', 170000000000), setval('line_id_seq', 180000000000),
    setval('dealer_order_id_seq', 190000000000), setval('arrival_id_seq', 200000000000),
    setval('returned_copy_id_seq', 210000000000)
  """

fn with_long_ids(scene: fn()) {
  test_db.run(main, database.Migrations.steps, inserts: [long_ids], scene)
}

// An organizer and a dealer, with a work of their own that has been switched and is partly
// delivered. A rival dealer has an order for the same line. `reads_pages` also reads a later page
// of each list, which the access test needs an example of, but which doubles the cost of the
// request search.
fn set_up_customer(name: Str, reads_pages: Bool) -> Customer {
  organizer = new_account("{name} organizer", "organizer")
  dealer = new_account("{name} dealer", "dealer")
  work = new_work("Aeneid")
  (oxford, reissue) = (new_edition(work, "Oxford"), new_edition(work, "Oxford reissue"))
  printing = new_printing(oxford)
  cursor = dealer.get("/works/{work}/editions?limit=1").text_at("next")
  _ = scenes.retire(new_printing(oxford))
  rival = new_account("{name} rival", "dealer")
  rival_offer = new_offer(rival, printing, 1, 87_654_321)
  _ = new_offer(rival, new_printing(new_edition(work, "Loeb")), 5, 100)
  offers = List.filled_by(4, _ => new_offer(dealer, printing, 2))
  _ = dealer.post("/offers/{offers[3]}/withdraw", "")

  group = created_id(organizer.post("/groups", named("{name} circle")))
  members = List.filled_by(5, i => new_member(organizer, group, "{name} {i}"))
  line_id = created_id(organizer.post("/groups/{group}/lines", "\{\"work_id\":{work}}"))
  expect scenes.switch(line_id, oxford).status() == 200
  _ = leave(organizer, line_id, members[3])
  _ = join(organizer, line_id, members[3])

  // The test can't make up a page's cursor. Every list is sorted by id, so one will do for all.
  if reads_pages {
    for list in [
      "/works",
      "/works/{work}/editions",
      "/works/{work}/printings",
      "/groups",
      "/groups/{group}/members",
      "/lines",
      "/lines/{line_id}/quotes",
      "/returns",
    ] {
      expect organizer.get("{list}?after={cursor}").status() == 200
    }

    expect dealer.get("/offers?after={cursor}").status() == 200
  }

  placed = column(dealer.get("/orders?status=placed"), "id")
  _ = accept(dealer, placed[0], 2)
  _ = arrive(name, placed[0], printing, 1)
  _ = scenes.take_back("{name} return", line_id, members[0], "damaged")
  _ = arrive("{name} replacement", placed[2], printing, 1)
  _ = refuse(dealer, placed[1])
  rival_order = rival.get("/orders?status=placed").int_at("items.0.id")

  // These are spare because they're of another edition, until that's merged.
  spares = created_id(arrive("{name} reissue", placed[1], new_printing(reissue), 2))
  _ = merge(reissue, oxford)
  expect scenes.give_spare("{name} spare", line_id, members[4], spares).status() == 200

  Customer {
    people: [organizer, dealer],
    staff: [bookseller()],
    staff_only: [
      "/accounts/*", "POST /works/*", "/editions/*", "/printings/*", "/arrivals",
      "/orders/:id/arrivals", "/lines/:id/spares", "/lines/:id/returns", "/lines/:id/switch",
    ],
    refused: [(dealer, "POST DELETE /groups/* /lines/*"), (organizer, "POST /offers/* /orders/*")],
    never_sees: [
      ([dealer], "select id from offer where id = {rival_offer}"),
      ([dealer], "select price_cents from offer where id = {rival_offer}"),
      ([dealer], "select id from dealer_order where offer_id = {rival_offer}"),
      ([dealer], "select id from member where group_id = {group}"),
      ([dealer], "select name from member where group_id = {group}"),
      ([dealer], "select name from reading_group where id = {group}"),
      ([dealer], "select id from returned_copy where line_id = {line_id}"),
    ],
    never_changes: [
      ([organizer, dealer], "select is_withdrawn, copies from offer where id = {rival_offer}"),
      ([organizer, dealer], "select * from returned_copy"),
      ([organizer, dealer], "select * from arrival"),
      ([dealer], "select status, due from dealer_order where id = {rival_order}"),
    ],
  }
}

test "each route keeps organizers and dealers apart" {
  set_time_limit(10m)
  access_test.run(
    with_long_ids,
    name => set_up_customer(name, reads_pages: true),
    [
      // The catalog is everyone's.
      :shared("/works/*"),
      :shared_input("POST /groups/:id/lines", "work_id"),
      :shared_input("POST /offers", "printing_id"),
    ],
    read_rows: test_db.rows,
  )
}

test "no sequence of requests breaks a rule of the database, or gets a 500" (
  seed: request_search.Seed,
) {
  set_time_limit(10m)
  request_search.run(
    with_long_ids,
    seed,
    name => set_up_customer(name, reads_pages: false),
    requests: 250,
  )
}

test "a lapsed order is replaced exactly once, whatever fails at its deadline" {
  set_time_limit(10m)
  with_shop(shop => {
    for dealer in [shop.dee, shop.eli, shop.fay] { _ = new_offer(dealer, shop.oxford_1969, 3) }
    _ = shop.new_line(3)
    restart_after(48h - 2s)
    simulate(() => wait(3s))
    expect becomes_true(5m, () => shop.due() == [0, 3, 0])
    expect column(bookseller().get("/orders"), "ordered") == [3, 3]
  })
}
