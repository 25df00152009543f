// Choosing a line's edition, and placing orders for the copies that it needs.
part of line

// Orders the copies that are still unsourced, and first chooses an edition if it has to.
pub fn Line.source(edit self, offers: [Offer], now: Moment) {
  claim may_place(old self, @orders[(old @orders).size..], offers, now)

  // An edition is only chosen if it covers everyone.
  claim if @edition_id != old @edition_id { @on_order() == @readers.size }

  // A line whose orders have all fallen through orders for everyone or for nobody.
  claim if not (old self).is_settled() and (old self).on_order() == 0 {
    @on_order() == 0 or @on_order() == @readers.size
  }

  // A line that's free to change its edition is covered in full if any edition can do that.
  claim every offer in offers {
    if not (old self).is_settled() and is_askable(old @orders, @retired, offer) {
      if supply(askable(old @orders, @retired, offers), offer.edition_id) >= @waiting() {
        @on_order() == @waiting()
      }
    }
  }

  // A line whose members have a retired printing orders nothing more.
  claim nobody_has_any(@readers, @retired) or identical(self, old self)

  // Any other that's under way orders all that it needs, or else all that there is of its edition.
  claim if (old self).is_settled() or (old self).on_order() > 0 {
    if old @edition_id is some(edition_id) and nobody_has_any(@readers, @retired) {
      available = supply(askable(old @orders, @retired, offers), edition_id)
      @on_order() >= min(@waiting(), (old self).on_order() + available)
    }
  }

  // A line keeps its edition while that can cover it.
  claim if old @edition_id is some(edition_id) and nobody_has_any(@readers, @retired) {
    if supply(askable(old @orders, @retired, offers), edition_id) >= (old self).unsourced() {
      @edition_id == edition_id and @on_order() == @waiting()
    }
  }

  // Earlier orders are only cut for a change of edition, so an accepted one never is.
  claim only_cut(old @orders, @orders[..(old @orders).size])
  claim if @edition_id == old @edition_id { @orders[..(old @orders).size] == old @orders }

  if @unsourced() == 0 or has_retired_copy(@readers, @retired) { return }
  usable = offers.filter(offer => @may_ask(offer))
  is_covered = @edition_id is some(current) and sourcing.can_cover(usable, current, @unsourced())
  if not is_covered and not @is_settled() {
    if sourcing.cheapest_edition(usable, @waiting()) is some(other) {
      @move_to(other)
    } else if @on_order() == 0 {
      return  // Buying a few copies now would tie the group to an edition that can't cover it.
    }
  }

  @place_orders(usable, now)
}

// Each added order is new, and on the terms of an offer that the line may ask. Together they fit
// within what's on offer.
spec fn may_place(line: Line, added: [Order], offers: [Offer], now: Moment) -> Bool {
  fit_within(added, offers) and every order in added {
    is_new(order, now) and any offer in offers {
      is_from(order, offer) and is_askable(line.orders, line.retired, offer)
    }
  }
}

spec fn is_passed_over(orders: [Order], offer: Offer) -> Bool {
  any order in orders {
    order.dealer_id == offer.dealer_id and order.fell_short_at is some(at) and at >= offer.made_at
  }
}

spec fn is_askable(orders: [Order], retired: Set<Int>, offer: Offer) -> Bool {
  not retired.has(offer.printing_id) and not is_passed_over(orders, offer)
}

spec fn askable(orders: [Order], retired: Set<Int>, offers: [Offer]) -> [Offer] {
  offers.filter(offer => is_askable(orders, retired, offer))
}

// A dealer who has fallen short on this line isn't asked again, except for an offer that they've
// made since.
fn Line.may_ask(self, offer: Offer) -> Bool {
  claim result == is_askable(@orders, @retired, offer)

  if @retired.has(offer.printing_id) { return false }
  not @orders.any(order => {
    order.dealer_id == offer.dealer_id and order.fell_short_at is some(at) and offer.made_at <= at
  })
}

fn Line.move_to(edit self, edition_id: Int) {
  proved require @waiting() == @readers.size and not has_accepted_order(@orders)
  proved require @edition_id != edition_id
  claim cancels_all(old @orders, @orders)
  claim @edition_id == edition_id and @on_order() == 0 and identical(@readers, old @readers)

  cancel_all(edit @orders)
  @edition_id = edition_id
  @is_switched = false
}

fn Line.place_orders(edit self, offers: [Offer], now: Moment) {
  proved require nobody_has_any(@readers, @retired)
  proved require every offer in offers { not @retired.has(offer.printing_id) }
  claim @orders.size >= (old @orders).size and @orders[..(old @orders).size] == old @orders
  claim every order in @orders[(old @orders).size..] {
    is_new(order, now) and any offer in offers { is_from(order, offer) }
  }

  claim fit_within(@orders[(old @orders).size..], offers)
  claim @edition_id == old @edition_id and identical(@readers, old @readers)
  claim if @edition_id is some(edition_id) {
    @on_order() == min(@waiting(), (old self).on_order() + supply(offers, edition_id))
  }

  edition_id = @edition_id else return
  picks = sourcing.cheapest_copies(offers, edition_id, @unsourced())
  @orders += picks.map(pick => Order.place(pick, now))
}
