// What a line does with a parcel that comes for one of its orders.
part of line

// Hands a right parcel's copies to members who have none, even if its order has closed, and cuts
// any orders that this leaves unneeded. Returns how many copies are spare.
pub fn Line.receive(edit self, number: Size, parcel: Parcel, now: Moment) -> Count {
  spec was = (old @orders)[number]
  spec is_right_book = is_right(parcel, was, old @retired)
  claim succeeds == has_room_for(was, parcel.copies, is_right_book)
  claim if fails { identical(self, old self) }
  claim if succeeds {
    has_taken_in(was, @orders[number], parcel.copies, is_right_book, now)
  }

  claim if succeeds { cuts_others(old self, self, number, parcel.copies) }

  // Each copy either goes to one member or is spare.
  claim if succeeds { (old self).waiting() - @waiting() + result == parcel.copies }
  claim only_charges_for(parcel, was.price_cents, old @readers, @readers)
  claim mixes_no_retired(old @readers, @readers, @retired)
  claim has_same_of(@retired, old @readers, @readers)

  // Nobody is charged for a wrong book, and it takes no line to its edition. A right one is used.
  claim if not is_right_book {
    identical(@readers, old @readers) and @edition_id == old @edition_id
  }

  claim if succeeds and is_right_book { wastes_nothing(old self, self, parcel, result) }

  // It only changes the edition if that gives everyone a copy, and undoes no switch that stands.
  claim if @edition_id != old @edition_id { @waiting() == 0 and not switch_stands(old self) }

  price_cents = @orders[number].price_cents
  is_wrong = @is_wrong(number, parcel)

  // This goes by the line as the parcel found it, so it's asked first. `take_in` lowers what's due
  // and may close an accepted order, and the line would then seem short or unsettled.
  should_follow = @should_follow_parcel(parcel)
  @orders[number].take_in(parcel.copies, is_wrong, now)
  if is_wrong or not can_use(parcel.printing_id, @readers, @retired) { return parcel.copies }
  if should_follow { @move_to(parcel.edition_id) }
  if @edition_id != parcel.edition_id { return parcel.copies }

  held = HeldCopy {
    order_id: parcel.order_id,
    printing_id: parcel.printing_id,
    edition_id: parcel.edition_id,
    price_cents,
  }

  spare = serve_waiting(edit @readers, held, parcel.copies)
  cut_down_to(edit @orders, lacking(@readers))
  spare
}

pub fn Line.is_wrong(self, number: Size, parcel: Parcel) -> Bool {
  @orders[number].is_wrong(parcel, @retired)
}

// A late parcel takes the line to its own edition if it can serve everyone at once. That's usually
// one that the line has left, but it can be any, if the printing has been moved since it was
// ordered. A bookseller's choice stands for as long as it covers the group.
fn Line.should_follow_parcel(self, parcel: Parcel) -> Bool {
  if @is_switched and @unsourced() == 0 { return false }
  @edition_id != parcel.edition_id and not @is_settled() and parcel.copies >= @waiting()
}

spec fn switch_stands(line: Line) -> Bool { line.is_switched and line.unsourced() == 0 }

// A right parcel's copy is only spare if nobody waiting can use it. One that's enough for all of an
// unsettled line serves it, whatever edition it had.
spec fn wastes_nothing(before: Line, after: Line, parcel: Parcel, spare: Int) -> Bool {
  is_usable = after.edition_id == parcel.edition_id
    and suits(parcel.printing_id, before.readers, before.retired)
  can_serve_all = not before.retired.has(parcel.printing_id)
    and not before.is_settled()
    and parcel.copies >= before.waiting()
    and not switch_stands(before)
  (spare == 0 or after.waiting() == 0 or not is_usable)
    and (not can_serve_all or (after.edition_id == parcel.edition_id and after.waiting() == 0))
}

// The members are the same, and one who gets a copy is charged that price. Their copy is recorded
// as what came, so by the line's own claim it can't be of another edition.
spec fn only_charges_for(
  parcel: Parcel,
  price_cents: Int,
  before: Map<Int, Reader>,
  after: Map<Int, Reader>,
) -> Bool {
  has_same_members = every member_id: Int { after.has(member_id) == before.has(member_id) }
  has_same_members and every member_id, reader in after {
    if reader.held is some(held) and before.get(member_id) != reader {
      held.price_cents == price_cents
        and held.order_id == parcel.order_id
        and held.printing_id == parcel.printing_id
        and held.edition_id == parcel.edition_id
    }
  }
}

// No copy that a member has gained puts a retired printing beside another.
spec fn mixes_no_retired(
  before: Map<Int, Reader>,
  after: Map<Int, Reader>,
  retired: Set<Int>,
) -> Bool {
  every member_id, reader in after {
    if reader.held is some(held) and before.get(member_id) != reader {
      every _, other in after {
        if other.held is some(beside) and beside.printing_id != held.printing_id {
          not retired.has(held.printing_id) and not retired.has(beside.printing_id)
        }
      }
    }
  }
}

// No other order is credited with the copies, and they're only cut by as much as is no longer
// needed.
spec fn cuts_others(before: Line, after: Line, number: Size, copies: Int) -> Bool {
  still_due = before.on_order() - min(before.orders[number].due, copies)
  after.on_order() == min(still_due, after.waiting())
    and after.orders.size == before.orders.size
    and every other, was in before.orders {
      other == number
        or (is_cut_from(was, after.orders[other]) and is_cut_in_turn(was, other, after.orders))
    }
}

// Stops asking for copies that have come for another order. The dealer hasn't fallen short.
pub fn Line.cut_unanswered(edit self, number: Size, copies: Count) {
  require @orders[number].status is :placed and copies <= @orders[number].due
  claim @orders[number].due == (old @orders)[number].due - copies
  claim @orders[number].released == (old @orders)[number].released + copies
  claim only_cut(old @orders, @orders) and only_changes(old @orders, @orders, number)

  @orders[number].cut(copies)
}

// Serves members in the order that they joined, and returns how many copies are left.
fn serve_waiting(edit readers: Map<Int, Reader>, held: HeldCopy, copies: Count) -> Count {
  claim result <= copies and (result == 0 or lacking(readers) == 0)
  claim lacking(readers) == lacking(old readers) - (copies - result)
  claim every member_id: Int {
    readers.get(member_id) == (old readers).get(member_id)
      or ((old readers).get(member_id) == Reader {} and readers.get(member_id) == Reader { held })
  }

  var left = copies
  for _, edit reader in readers {
    invariant if left > 0 {
      every id, each in readers { _rest.has(id) or each.held is not none }
    }

    if left > 0 and reader.held is none {
      reader.held = held
      left -= 1
    }
  }

  left
}
