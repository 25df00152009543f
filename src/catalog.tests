import keys
import server/scenarios
import ./scenes {
  bookseller, new_account, new_edition, new_printing, new_work, test_keys, with_server,
}

with scenarios
with Keys, keys.KeyChecks = test_keys()

test "the catalog shows which printings are interchangeable" {
  with_server(() => {
    work = new_work("Aeneid")
    (oxford, loeb) = (new_edition(work, "Oxford"), new_edition(work, "Loeb"))
    for edition in [oxford, loeb, oxford] { _ = new_printing(edition) }
    _ = new_printing(new_edition(new_work("Odes"), "Teubner"))

    dealer = new_account("dee", "dealer")
    expect dealer.get("/works").int_at("items.size") == 2
    expect dealer.get("/works/{work}/editions").int_at("items.size") == 2
    printings = dealer.get("/works/{work}/printings")
    expect printings.int_at("items.size") == 3
    expect [0, 1, 2].map(i => printings.int_at("items.{i}.edition_id")) == [oxford, loeb, oxford]
  })
}

test "only a bookseller adds to the catalog, and only under what's there" {
  with_server(() => {
    work = new_work("Aeneid")
    edition = new_edition(work, "Oxford")
    for role in ["dealer", "organizer"] {
      other = new_account(role, role)
      expect other.post("/works", `{"title":"Odes"}`).status() == 403
      expect other.post("/works/{work}/editions", `{"name":"Loeb"}`).status() == 403
      expect other.post("/editions/{edition}/printings", `{"name":"1972"}`).status() == 403
    }

    expect bookseller().post("/works", `{"title":" "}`).status() == 400
    expect bookseller().post("/works", `{"title":"a\u0000"}`).status() == 400
    expect bookseller().post("/works/99/editions", `{"name":"Loeb"}`).status() == 404
    expect bookseller().post("/editions/99/printings", `{"name":"1972"}`).status() == 404
  })
}
