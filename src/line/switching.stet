// A bookseller's switch of a line to another edition, and the quotes for one.
part of line

// What a switch to the edition would take, and what members would get back.
pub data Quote is Json { edition_id: Int, copies: Size, total_cents: Int, credit_cents: Int }

// Takes back every copy that isn't an unretired printing of the edition, cancels every open order,
// and orders all that the line then needs.
pub fn Line.switch(edit self, edition_id: Int, offers: [Offer], now: Moment) {
  claim succeeds == can_switch(old self, edition_id, offers)
  claim if succeeds { @is_switched } else { identical(self, old self) }

  // Everyone stays, and has an unretired copy of the edition, in hand or on order.
  claim @readers.keys() == (old @readers).keys()
  claim if succeeds {
    @edition_id == edition_id and nobody_has_any(@readers, @retired) and @unsourced() == 0
  }

  // Those who had one keep it, and the others have nothing.
  claim if succeeds {
    every member_id, reader in old @readers {
      @readers.get(member_id)
        == if keeps(reader, edition_id, @retired) { reader } else { Reader {} }
    }
  }

  claim every returned in @returns[(old @returns).size..] { returned.reason is :switched }

  // The open orders are all canceled, and their dealers haven't fallen short.
  claim if succeeds { cancels_all(old @orders, @orders[..(old @orders).size]) }
  claim may_place(old self, @orders[(old @orders).size..], offers, now)

  if @quote(edition_id, offers) is none { fail Refusal.cannot_switch }
  usable = offers.filter(offer => @may_ask(offer))
  @returns += take_back_others(edit @readers, edition_id, @retired)
  cancel_all(edit @orders)
  @edition_id = edition_id
  @is_switched = true
  @place_orders(usable, now)
}

// Goes through the members in the order that they joined.
fn take_back_others(
  edit readers: Map<Int, Reader>,
  edition_id: Int,
  retired: Set<Int>,
) -> List<Return> {
  claim lacking(readers) == needed_for(edition_id, old readers, retired)
  claim accounts_for(result, old readers, readers)
  claim every returned in result { returned.reason is :switched }
  claim readers.keys() == (old readers).keys()
  claim every member_id, reader in old readers {
    readers.get(member_id) == if keeps(reader, edition_id, retired) { reader } else { Reader {} }
  }

  var taken = List<Return>()
  for member_id, edit reader in readers {
    invariant needed_for(edition_id, readers, retired)
      == needed_for(edition_id, old readers, retired)

    if reader.held is some(held) and not can_keep(reader, edition_id, retired) {
      taken.push(Return { member_id, held, reason: :switched })
      reader.held = none
    }
  }

  prove every _, reader in readers {
    (reader.held is none) == not keeps(reader, edition_id, retired)
  }

  taken
}

// The editions that the line could switch to, in no particular order.
pub fn Line.quotes(self, offers: [Offer]) -> List<Quote> {
  offers.group_by(offer => offer.edition_id).filter_map((id, own) => @quote(id, own))
}

fn Line.quote(self, edition_id: Int, offers: [Offer]) -> Quote? {
  claim (result is not none) == can_switch(self, edition_id, offers)
  claim if result is some(quote) {
    quote.edition_id == edition_id
      and quote.copies == needed_for(edition_id, @readers, @retired)
      and quote.credit_cents == @readers.values().sum(reader => {
        if keeps(reader, edition_id, @retired) { 0 } else { reader.held?.price_cents else 0 }
      })
  }

  if @readers.is_empty() { return none }
  if @edition_id == edition_id and not has_retired_copy(@readers, @retired) { return none }
  copies = @readers.count((_, reader) => not can_keep(reader, edition_id, @retired))
  usable = offers.filter(offer => @may_ask(offer))
  if not sourcing.can_cover(usable, edition_id, copies) { return none }
  Quote {
    edition_id,
    copies,
    total_cents: sourcing.cost(sourcing.cheapest_copies(usable, edition_id, copies)),
    credit_cents: @readers.values().sum(reader => {
      if can_keep(reader, edition_id, @retired) { 0 } else { Int(reader.held?.price_cents else 0) }
    }),
  }
}

fn can_keep(reader: Reader, edition_id: Int, retired: Set<Int>) -> Bool {
  claim result == keeps(reader, edition_id, retired)

  held = reader.held else return false
  held.edition_id == edition_id and not retired.has(held.printing_id)
}

spec fn can_switch(line: Line, edition_id: Int, offers: [Offer]) -> Bool {
  available = supply(askable(line.orders, line.retired, offers), edition_id)
  line.readers.size > 0
    and (line.edition_id != edition_id or not nobody_has_any(line.readers, line.retired))
    and available >= needed_for(edition_id, line.readers, line.retired)
}

spec fn needed_for(edition_id: Int, readers: Map<Int, Reader>, retired: Set<Int>) -> Int {
  readers.count((_, reader) => not keeps(reader, edition_id, retired))
}

// Whether the member has an unretired printing of the edition.
spec fn keeps(reader: Reader, edition_id: Int, retired: Set<Int>) -> Bool {
  reader.held is some(held) and held.edition_id == edition_id and not retired.has(held.printing_id)
}
