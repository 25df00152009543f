// Giving a member a copy from the shop's shelf.
part of line

// What's on the shop's shelf of one parcel. `each` is a copy as its member would have it.
pub data Spares is Row { each: HeldCopy, left: Count }

// Gives a member one of the spares, and returns how many are left. The offers only matter if that
// takes the line to another edition.
pub fn Line.give_spare(
  edit self,
  member_id: Int,
  spares: Spares,
  offers: [Offer],
  now: Moment,
) -> Count {
  claim succeeds
    == ((old @readers).get(member_id) == Reader { held: none }
      and spares.left > 0
      and can_be_given(old self, spares.each, offers))
  claim if fails { identical(self, old self) }

  // One spare leaves the shelf, and just that member gets it, at its price.
  claim if succeeds {
    result == spares.left - 1 and @readers.get(member_id) == Reader { held: spares.each }
  }

  claim @readers.keys() == (old @readers).keys()
  claim only_changes_member(old @readers, @readers, member_id)

  // It never ends up beside another edition, or puts a retired printing beside another.
  claim if succeeds {
    every _, other in @readers {
      if other.held is some(beside) and beside.printing_id != spares.each.printing_id {
        beside.edition_id == spares.each.edition_id
          and not @retired.has(beside.printing_id)
          and not @retired.has(spares.each.printing_id)
      }
    }
  }

  claim has_same_of(@retired, old @readers, @readers)

  // Orders are cut as when a member drops out.
  claim if @edition_id == old @edition_id {
    only_cut(old @orders, @orders)
      and cuts_accepted_last(old @orders, @orders)
      and @on_order() == min((old self).on_order(), @waiting())
  }

  // For another edition they're all canceled, and new ones are placed.
  claim if @edition_id != old @edition_id {
    cancels_all(old @orders, @orders[..(old @orders).size])
  }

  claim may_place(old self, @orders[(old @orders).size..], offers, now)

  held = spares.each
  reader = @readers.get(member_id) else fail Refusal.not_reading
  if reader.held is not none { fail Refusal.has_copy }
  if spares.left == 0 { fail Refusal.no_spare }
  if not can_use(held.printing_id, @readers, @retired) { fail Refusal.cannot_give }

  if @edition_id == held.edition_id {
    @readers[member_id] = Reader { held }
    cut_down_to(edit @orders, lacking(@readers))
  } else {
    usable = offers.filter(offer => @may_ask(offer))
    if not @can_follow_spare(held.edition_id, usable) { fail Refusal.cannot_give }
    @move_to(held.edition_id)
    @readers[member_id] = Reader { held }
    @place_orders(usable, now)
  }

  spares.left - 1
}

// One member's spare doesn't take the others from an edition that covers them, or tie them to one
// that can't.
fn Line.can_follow_spare(self, edition_id: Int, usable: [Offer]) -> Bool {
  if @is_settled() { return false }
  @waiting() == 1 or (@unsourced() > 0 and sourcing.can_cover(usable, edition_id, @waiting() - 1))
}

spec fn can_be_given(line: Line, spare: HeldCopy, offers: [Offer]) -> Bool {
  members = line.readers.size
  can_move = not has_accepted_order(line.orders)
    and (every _, reader in line.readers { reader.held is none })
    and (members == 1 or line.orders.sum(order => order.due) < members)
    and supply(askable(line.orders, line.retired, offers), spare.edition_id) >= members - 1
  suits(spare.printing_id, line.readers, line.retired)
    and (line.edition_id == spare.edition_id or can_move)
}
