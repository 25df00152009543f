import json
import keys
import server/scenarios
import ./scenes {
  arrive, bookseller, new_offer, with_shop, new_account, new_edition, new_printing, new_work,
  test_keys, with_server,
}

with scenarios
with Keys, keys.KeyChecks = test_keys()

test "the catalog shows which printings are interchangeable" {
  with_server(() => {
    work = new_work("Aeneid")
    (oxford, loeb) = (new_edition(work, "Oxford"), new_edition(work, "Loeb"))
    for edition in [oxford, loeb, oxford] { _ = new_printing(edition) }
    _ = new_printing(new_edition(new_work("Odes"), "Teubner"))

    dealer = new_account("dee", "dealer")
    expect dealer.get("/works").int_at("items.size") == 2
    expect dealer.get("/works/{work}/editions").int_at("items.size") == 2
    printings = dealer.get("/works/{work}/printings")
    expect printings.int_at("items.size") == 3
    expect [0, 1, 2].map(i => printings.int_at("items.{i}.edition_id")) == [oxford, loeb, oxford]
  })
}

test "only a bookseller adds to the catalog, and only under what's there" {
  with_server(() => {
    work = new_work("Aeneid")
    edition = new_edition(work, "Oxford")
    for role in ["dealer", "organizer"] {
      other = new_account(role, role)
      expect other.post("/works", `{"title":"Odes"}`).status() == 403
      expect other.post("/works/{work}/editions", `{"name":"Loeb"}`).status() == 403
      expect other.post("/editions/{edition}/printings", `{"name":"1972"}`).status() == 403
    }

    expect bookseller().post("/works", `{"title":" "}`).status() == 400
    expect bookseller().post("/works", `{"title":"a\u0000"}`).status() == 400
    expect bookseller().post("/works/99/editions", `{"name":"Loeb"}`).status() == 404
    expect bookseller().post("/editions/99/printings", `{"name":"1972"}`).status() == 404
  })
}

fn target(edition_id: Int) -> Text { json.object().int("edition_id", edition_id).finish() }

test "once two editions are found to be interchangeable, a stranded group is filled from both" {
  with_shop(shop => {
    _ = new_offer(shop.dee, shop.oxford_1969, 2, 400)
    line_id = shop.new_line(2)
    _ = arrive("a", 1, shop.oxford_1969, 1)
    _ = scenes.refuse(shop.dee, 1)
    _ = new_offer(shop.eli, shop.loeb_1999, 1, 700)
    expect shop.due() == [0, 0, 0]

    merge = "/editions/{shop.oxford}/merge"
    expect bookseller().post(merge, target(shop.loeb)).int_at("id") == shop.loeb
    expect bookseller().post(merge, target(shop.loeb)).status() == 404
    expect arrive("b", 2, shop.loeb_1999, 1).int_at("spare") == 0
    expect shop.charges(line_id) == [400, 700]
  })
}

test "a printing can be moved to another edition, unless that would split a group" {
  with_shop(shop => {
    _ = new_offer(shop.dee, shop.oxford_1969, 1)
    _ = new_offer(shop.eli, shop.loeb_1999, 1)
    _ = shop.new_line(2)
    move = "/printings/{shop.loeb_1999}/move"
    expect bookseller().post(move, target(shop.oxford)).int_at("edition_id") == shop.oxford
    expect shop.due() == [1, 1, 0]

    expect bookseller().post(move, target(shop.loeb)).contains("printing_in_use")
    _ = arrive("a", 2, shop.loeb_1999, 1)
    expect bookseller().post(move, target(shop.loeb)).contains("printing_in_use")
  })
}

test "a correction stays within one work" {
  with_shop(shop => {
    other = target(new_edition(new_work("Odes"), "Teubner"))
    expect bookseller().post("/editions/{shop.oxford}/merge", other).status() == 404
    expect bookseller().post("/printings/{shop.loeb_1999}/move", other).status() == 404
    expect bookseller().post("/editions/{shop.loeb}/merge", target(shop.loeb)).status() == 400
  })
}
