fn offer(id: Int, edition_id: Int, remaining: Count, price_cents: Cents) -> Offer {
  Offer {
    id,
    dealer_id: id,
    printing_id: id,
    edition_id,
    price_cents,
    remaining,
    made_at: Moment.epoch(),
  }
}

test "the cheapest copies go first, and then the oldest offer" {
  offers = [offer(3, 1, 4, 500), offer(1, 1, 4, 900), offer(2, 1, 4, 500), offer(4, 2, 9, 1)]
  expect cheapest_copies(offers, 1, 6).map(pick => (pick.offer.id, pick.copies)) == [(2, 4), (3, 2)]
}

test "a cheap edition that can't cover the group isn't chosen" {
  offers = [offer(1, 1, 11, 100), offer(2, 2, 7, 900), offer(3, 2, 5, 900)]
  expect cheapest_edition(offers, 11) == 1
  expect cheapest_edition(offers, 12) == 2
  expect cheapest_edition(offers, 13) is none
  expect cheapest_edition([], 1) is none
}

test "a tie goes to the edition that was recorded first" {
  expect cheapest_edition([offer(1, 8, 2, 300), offer(2, 7, 1, 100), offer(3, 7, 1, 500)], 2) == 7
}

type Few = Int where 0 <= it <= 3

// The plain way lays out every copy's price by itself.
test "no edition could cover the group for less" (drawn: [(Few, Few, Few)], extra: Few) {
  offers = List.filled_by(drawn.size, i => offer(i, drawn[i].0, drawn[i].1, drawn[i].2))
  wanted = extra + 1
  var best: (Int, Int)? = none
  for edition_id in 0..=3 {
    prices = offers
      .filter(listed => listed.edition_id == edition_id)
      .flat_map(listed => List.filled(listed.remaining, listed.price_cents))
    total = prices.sorted().first_items(wanted).sum()
    picks = cheapest_copies(offers, edition_id, wanted)
    expect cost(picks) == total and Set.of(picks.map(pick => pick.offer.id)).size == picks.size
    if prices.size >= wanted and (best is none or (best is some((least, _)) and total < least)) {
      best = (total, edition_id)
    }
  }

  expect cheapest_edition(offers, wanted) == best.map(found => found.1)
}
