// Chooses among dealers' offers: which edition to buy, and whose copies of it.
import sql { Row }
import ./fields { Cents, Count }

// `remaining` leaves out the copies that have already been ordered.
pub data Offer is Row {
  id: Int,
  dealer_id: Int,
  printing_id: Int,
  edition_id: Int,
  price_cents: Cents,
  remaining: Count,
  made_at: Moment,
}

pub data Pick { offer: Offer, copies: Count }

pub spec fn supply(offers: [Offer], edition_id: Int) -> Int {
  offers.filter(offer => offer.edition_id == edition_id).sum(offer => offer.remaining)
}

pub spec fn left_of(offers: [Offer], id: Int) -> Int {
  offers.sum(offer => if offer.id == id { offer.remaining } else { 0 })
}

pub spec fn picked_from(picks: [Pick], id: Int) -> Int {
  picks.sum(pick => if pick.offer.id == id { pick.copies } else { 0 })
}

// Returns `wanted` copies of the edition, or all that there are. At one price, older offers go
// first.
pub fn cheapest_copies(offers: [Offer], edition_id: Int, wanted: Size) -> List<Pick> {
  claim result.sum(pick => pick.copies) == min(wanted, supply(offers, edition_id))
  claim every pick in result {
    offers.has(pick.offer)
      and pick.offer.edition_id == edition_id
      and 1 <= pick.copies <= pick.offer.remaining
  }

  // No offer gives more than it has, however many picks name it.
  claim every id: Int { picked_from(result, id) <= left_of(offers, id) }

  var ranked = offers.filter(offer => offer.edition_id == edition_id)
  ranked.sort_by(offer => (offer.price_cents, offer.id))
  var picks = List<Pick>(), missing = wanted
  for at, offer in ranked {
    invariant picks.sum(pick => pick.copies) == wanted - missing
    invariant every id: Int { picked_from(picks, id) <= left_of(ranked[..at], id) }
    invariant wanted - missing == min(wanted, ranked[..at].sum(each => each.remaining))

    copies = min(missing, offer.remaining)
    if copies > 0 { picks.push(Pick { offer, copies }) }
    missing -= copies
  }

  picks
}

pub fn can_cover(offers: [Offer], edition_id: Int, wanted: Size) -> Bool {
  claim result == (supply(offers, edition_id) >= wanted)

  offers.filter(offer => offer.edition_id == edition_id).sum(offer => offer.remaining) >= wanted
}

// Returns the edition whose `wanted` copies cost least in all. A tie goes to the one recorded
// first.
pub fn cheapest_edition(offers: [Offer], wanted: Size) -> Int? {
  claim if result is some(edition_id) { supply(offers, edition_id) >= wanted }
  claim if result is none {
    every offer in offers { supply(offers, offer.edition_id) < wanted }
  }

  editions = Set.of(offers.map(offer => offer.edition_id)).keys()
  editions
    .filter(edition_id => can_cover(offers, edition_id, wanted))
    .min_by(edition_id => (cost(cheapest_copies(offers, edition_id, wanted)), edition_id))
}

pub fn cost(picks: [Pick]) -> Int { picks.sum(pick => pick.copies * pick.offer.price_cents) }
