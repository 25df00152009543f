// A line is one group's need for one work: the members who each want a copy, and the orders that
// were placed for them. These are its rules, on plain values, with no database and no clock. This
// file has what's true of every line, its members and its dealers' answers. Its parts do the rest.
part line/ordering, line/parcels, line/retiring, line/returns, line/spares, line/switching

import json { Json }
import sql { Row }
import ./fields { Cents, Copies, Count }
import ./order {
  Order, Parcel, cancel_all, cancels_all, cut_down_to, cuts_accepted_last, fallen_through,
  fit_within, has_accepted_order, has_received_same, has_room_for, has_taken_in, is_canceled,
  is_cut_from, is_cut_in_turn, is_from, is_new, is_right, only_changes, only_cut, orders_follow,
}
import ./refusal { Refusal }
import ./sourcing { Offer, supply }

// A member's copy, the order that it came for, and what they're charged for it.
pub data HeldCopy is Row { order_id: Int, printing_id: Int, edition_id: Int, price_cents: Cents }

pub data Reader { held: HeldCopy? = none }

pub type Line {
  pub readonly edition_id: Int? = none,
  pub readonly is_switched: Bool = false,          // Whether a bookseller chose that edition.
  pub readonly readers: Map<Int, Reader> = Map(),  // By member, in the order that they joined.
  pub readonly orders: List<Order> = [],           // An order's number is its place here.
  pub readonly retired: Set<Int> = Set(),          // The work's retired printings.
  pub readonly returns: List<Return> = [],         // Only those since it was loaded.
}
  // Every copy that a member has, or that's on order, is of the line's edition.
  claim every _, reader in @readers {
    if reader.held is some(held) { @edition_id == held.edition_id }
  }
  claim every order in @orders {
    if order.due > 0 { @edition_id == order.edition_id }
  }

  // Nothing is on order that a retired printing has made useless to the line.
  claim every order in @orders {
    if order.due > 0 { suits(order.printing_id, @readers, @retired) }
  }

  claim every method except [retire] { identical(@retired, old @retired) }

  // No copy is on order twice: all dealers together owe no more copies than members lack.
  claim @orders.sum(order => order.due) <= @readers.count((_, reader) => reader.held is none)

  // A member who has a copy keeps it at its price, and is never given another, unless it's recorded
  // as returned. Returns are only added.
  claim every method {
    @returns.size >= (old @returns).size
      and @returns[..(old @returns).size] == old @returns
      and accounts_for(@returns[(old @returns).size..], old @readers, @readers)
  }

  // A line never gives up a copy by itself.
  claim every method except [take_back, switch] { @returns == old @returns }

  // Only these add or remove a member, or change their copy or their charge.
  claim every method except [join, leave, receive, give_spare, take_back, switch] {
    identical(@readers, old @readers)
  }

  // An edition is only chosen if everyone then has a copy, or has one on order. `move_to` is the
  // first half of such a change.
  claim every method except [move_to] { @edition_id == old @edition_id or @unsourced() == 0 }

  // Until a bookseller switches it, a line with an accepted order keeps its edition, since those
  // copies may be in the post. This doesn't call `is_settled`, or a slip there would change the
  // rule along with the code.
  claim every method except [switch] {
    if has_accepted_order(old @orders) { @edition_id == old @edition_id }
  }

  // A line counts as switched until it next changes edition.
  claim every method except [switch] {
    @is_switched == (old @is_switched and @edition_id == old @edition_id)
  }

  // Orders are only added, and each one only moves forward.
  claim every method { orders_follow(old @orders, @orders) }

// Returns the line that has these parts, or none if they break its rules.
pub fn Line.restore(
  edition_id: Int?,
  is_switched: Bool,
  take readers: Map<Int, Reader>,
  take orders: List<Order>,
  take retired: Set<Int>,
) -> Line? {
  claim if result is some(line) {
    line.edition_id == edition_id
      and line.is_switched == is_switched
      and identical(line.readers, old readers)
      and line.orders == old orders
      and identical(line.retired, old retired)
      and line.returns.is_empty()
  }

  is_one_edition = readers.all(
    (_, reader) => reader.held is none or reader.held?.edition_id == edition_id
  ) and orders.all(order => order.due == 0 or edition_id == order.edition_id)
  is_ordered_once = orders.sum(order => order.due) <= lacking(readers)
  is_usable = orders.all(order => order.due == 0 or can_use(order.printing_id, readers, retired))
  if not (is_one_edition and is_ordered_once and is_usable) { return none }
  Line { edition_id, is_switched, readers, orders, retired }
}

fn lacking(readers: Map<Int, Reader>) -> Size { readers.count((_, reader) => reader.held is none) }

pub fn Line.waiting(self) -> Size { lacking(@readers) }

pub fn Line.on_order(self) -> Size { @orders.sum(order => order.due) }

// The copies that are needed, and that no dealer has been asked for.
pub fn Line.unsourced(self) -> Size {
  claim result + @orders.sum(order => order.due)
    == @readers.count((_, reader) => reader.held is none)

  @waiting() - @on_order()
}

// Whether it's too late to change the edition.
pub fn Line.is_settled(self) -> Bool {
  claim result
    == (has_accepted_order(@orders) or any _, reader in @readers { reader.held is not none })

  @waiting() < @readers.size or @orders.any(order => order.status is :accepted and order.due > 0)
}

// ## Members

pub fn Line.join(edit self, member_id: Int) {
  claim fails == (old @readers).has(member_id)
  claim @orders == old @orders
  claim if succeeds { @readers.get(member_id) == Reader { held: none } }
  claim if fails { identical(@readers, old @readers) }
  claim only_changes_member(old @readers, @readers, member_id)

  if @readers.has(member_id) { fail Refusal.already_reading }
  @readers[member_id] = Reader {}
}

// A member who's still waiting may drop out, and then one copy fewer is needed.
pub fn Line.leave(edit self, member_id: Int) {
  claim succeeds == ((old @readers).get(member_id) == Reader { held: none })
  claim if succeeds { not @readers.has(member_id) } else { identical(@readers, old @readers) }
  claim only_changes_member(old @readers, @readers, member_id)

  // Orders are only cut by as much as is no longer needed.
  claim only_cut(old @orders, @orders) and cuts_accepted_last(old @orders, @orders)
  claim @on_order() == min((old self).on_order(), @waiting())

  reader = @readers.get(member_id) else fail Refusal.not_reading
  if reader.held is not none { fail Refusal.has_copy }
  @readers.retain((id, _) => id != member_id)
  cut_down_to(edit @orders, lacking(@readers))
}

// No other member is added or removed, or has their copy or their charge changed.
spec fn only_changes_member(
  before: Map<Int, Reader>,
  after: Map<Int, Reader>,
  member_id: Int,
) -> Bool {
  every other: Int { other == member_id or after.get(other) == before.get(other) }
}

// ## Dealers' answers and deadlines

// The dealer will send `copies`, and has refused any others.
pub fn Line.accept(edit self, number: Size, copies: Copies, now: Moment) {
  claim if (old @orders)[number].status is :placed {
    succeeds == (copies <= (old @orders)[number].due)
  }

  claim if (old @orders)[number].status is :accepted or (old @orders)[number].due == 0 { fails }
  claim if succeeds {
    was = (old @orders)[number]
    order = @orders[number]
    order.status is :accepted
      and order.due == copies
      and order.deadline == now + 24h * 14
      and has_received_same(was, order)
      and order.released == was.released
      and order.fell_short_at == if copies < was.due { some(now) } else { was.fell_short_at }
  }

  claim only_changes(old @orders, @orders, number)
  claim if fails { @orders == old @orders }

  @orders[number].accept(copies, now)
}

// A dealer may also back out after accepting.
pub fn Line.refuse(edit self, number: Size, now: Moment) {
  claim fails == ((old @orders)[number].due == 0)
  claim @on_order() == (old self).on_order() - (old @orders)[number].due
  claim if succeeds {
    @orders[number] == fallen_through((old @orders)[number], :refused, now)
  }

  claim only_changes(old @orders, @orders, number)

  @orders[number].refuse(now)
}

// Closes each order whose deadline has come.
pub fn Line.lapse(edit self, now: Moment) {
  claim @orders.size == (old @orders).size
  claim every number, was in old @orders {
    if was.due > 0 and was.deadline <= now {
      @orders[number] == fallen_through(was, :lapsed, was.deadline)
    } else {
      @orders[number] == was
    }
  }

  for edit order in @orders { order.lapse(now) }
}
