import json
import keys
import server/scenarios
import ./line { Quote }
import ./scenes {
  Shop, arrive, bookseller, column, new_account, new_edition, new_offer, new_printing, refuse,
  remaining_of, retire, test_keys, with_shop,
}

with scenarios
with Keys, keys.KeyChecks = test_keys()

// Each quote's edition, copies, total and credit.
fn Shop.quotes(self, line_id: Int) -> List<(Int, Int, Int, Int)> {
  json.decode<List<Quote>>(@ann.get("/lines/{line_id}/quotes").json_at("items"))
    .map(quote => (quote.edition_id, Int(quote.copies), quote.total_cents, quote.credit_cents))
}

// Opens a line of 4, for which Dee sends one Oxford copy and Eli refuses the rest. `offer_loebs`
// comes before it opens.
fn Shop.stranded_line(self, offer_loebs: fn()) -> Int {
  _ = new_offer(@dee, @oxford_1969, 1, 500)
  _ = new_offer(@eli, @oxford_1969, 3, 500)
  offer_loebs()
  line_id = @new_line(4)
  _ = arrive("first", 1, @oxford_1969, 1)
  _ = refuse(@eli, 2)
  line_id
}

fn Shop.line_that_loeb_can_cover(self) -> Int {
  @stranded_line(() => {
    _ = new_offer(@fay, @loeb_1999, 3, 600)
    _ = new_offer(@dee, @loeb_1999, 2, 700)
  })
}

// Two members have Oxford's retired printing, one has its other, and the last is waiting.
fn Shop.line_with_retired_copies(self) -> Int {
  _ = new_offer(@dee, @oxford_1990, 2, 500)
  _ = new_offer(@eli, @oxford_1969, 1, 800)
  _ = new_offer(@fay, @oxford_1969, 3, 900)
  line_id = @new_line(4)
  _ = arrive("first", 1, @oxford_1990, 2)
  _ = arrive("second", 2, @oxford_1969, 1)
  _ = retire(@oxford_1990)
  line_id
}

// ## Quotes

test "a quote is for the organizer and booksellers, names no dealer and reserves nothing" {
  with_shop(shop => {
    path = "/lines/{shop.line_that_loeb_can_cover()}/quotes"
    for reader in [shop.ann, bookseller()] {
      expect reader.get(path).json_at("items")
        == `[{"edition_id":2,"copies":4,"total_cents":2500,"credit_cents":500}]`
    }

    for other in [new_account("bo", "organizer"), shop.dee] {
      expect other.get(path).status() == 404
    }

    expect bookseller().get("/lines/99/quotes").status() == 404
    expect remaining_of(bookseller()) == [0, 0, 3, 2]
  })
}

test "a quote leaves out the offers that the line may not ask" {
  with_shop(shop => {
    line_id = shop.stranded_line(() => {
      _ = new_offer(shop.eli, shop.loeb_1999, 2, 600)
      _ = new_offer(shop.fay, shop.loeb_1999, 3, 700)
    })

    expect shop.quotes(line_id) == []

    offer = new_offer(shop.eli, shop.loeb_1999, 1, 650)
    expect shop.quotes(line_id) == [(shop.loeb, 4, 2750, 500)]
    _ = shop.eli.post("/offers/{offer}/withdraw", "")
    expect shop.quotes(line_id) == []
  })
}

test "a line's own edition is quoted for the members who lack a good printing of it" {
  with_shop(shop => {
    line_id = shop.line_with_retired_copies()
    expect shop.quotes(line_id) == [(shop.oxford, 3, 2700, 1000)]
    _ = new_offer(shop.dee, shop.loeb_1999, 4, 100)
    expect shop.quotes(line_id) == [(shop.oxford, 3, 2700, 1000), (shop.loeb, 4, 400, 1800)]
  })
}

test "a line has no quote for its own edition without a retired copy, and none without members" {
  with_shop(shop => {
    _ = new_offer(shop.dee, shop.oxford_1969, 9, 500)
    _ = new_offer(shop.eli, shop.loeb_1999, 9, 600)
    line_id = shop.new_line(1)
    expect shop.quotes(line_id) == [(shop.loeb, 1, 600, 0)]
    _ = shop.ann.delete("/lines/{line_id}/members/1")
    expect shop.quotes(line_id) == []
  })
}

test "quotes come in pages, in order of edition" {
  with_shop(shop => {
    _ = new_offer(shop.dee, shop.oxford_1969, 1)
    path = "/lines/{shop.new_line(1)}/quotes?limit=2"
    editions = List.filled_by(3, _ => new_edition(shop.work, "Another"))
    for edition in reverse editions { _ = new_offer(shop.eli, new_printing(edition), 1) }

    first = shop.ann.get(path)
    cursor = first.text_at("next")
    expect column(first, "edition_id") == editions[..2]
    expect column(shop.ann.get("{path}&after={cursor}"), "edition_id") == editions[2..]
  })
}
