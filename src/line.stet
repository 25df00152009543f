// A line is one group's need for one work: the members who each want a copy, and the orders that
// were placed for them. These are its rules, on plain values, with no database and no clock.
import json { Json }
import sql { Row }
import ./fields { Cents, Copies, Count }
import ./order {
  Order, Parcel, cancel_all, cancels_all, cut_down_to, cuts_accepted_last, fallen_through,
  has_accepted_order, has_received_same, is_canceled, is_cut_from, is_cut_in_turn, is_from, is_new,
  is_right, only_changes, only_cut, fit_within, has_room_for, has_taken_in, orders_follow,
}
import ./refusal { Refusal }
import ./sourcing { Offer, supply }

// A member's copy, the order that it came for, and what they're charged for it.
pub data HeldCopy is Row { order_id: Int, printing_id: Int, edition_id: Int, price_cents: Cents }

// What's on the shop's shelf of one parcel. `each` is a copy as its member would have it.
pub data Spares is Row { each: HeldCopy, left: Count }

pub data Reader { held: HeldCopy? = none }

pub type Reason = damaged | leaving | switched
pub Reason is Json
pub Reason is Row

// Why one copy may be taken back by itself.
pub table SingleReason | recorded: Reason {
  damaged              | :damaged
  leaving              | :leaving
}

pub SingleReason is Json

// A copy that was taken back. Its member is credited what it had been charged at.
pub data Return { member_id: Int, held: HeldCopy, reason: Reason }

// What a switch to the edition would take, and what members would get back.
pub data Quote is Json { edition_id: Int, copies: Size, total_cents: Int, credit_cents: Int }

pub type Line {
  pub readonly edition_id: Int? = none,
  pub readonly is_switched: Bool = false,          // Whether a bookseller chose that edition.
  pub readonly readers: Map<Int, Reader> = Map(),  // By member, in the order that they joined.
  pub readonly orders: List<Order> = [],           // An order's number is its place here.
  pub readonly retired: Set<Int> = Set(),          // The work's retired printings.
  pub readonly returns: List<Return> = [],         // Only those since it was loaded.
}
  // Every copy that a member has, or that's on order, is of the line's edition.
  claim every _, reader in @readers {
    if reader.held is some(held) { @edition_id == held.edition_id }
  }
  claim every order in @orders {
    if order.due > 0 { @edition_id == order.edition_id }
  }

  // Nothing is on order that a retired printing has made useless to the line.
  claim every order in @orders {
    if order.due > 0 { suits(order.printing_id, @readers, @retired) }
  }

  claim every method except [retire] { identical(@retired, old @retired) }

  // No copy is on order twice: all dealers together owe no more copies than members lack.
  claim @orders.sum(order => order.due) <= @readers.count((_, reader) => reader.held is none)

  // A member who has a copy keeps it at its price, and is never given another, unless it's recorded
  // as returned. Returns are only added.
  claim every method {
    @returns.size >= (old @returns).size
      and @returns[..(old @returns).size] == old @returns
      and accounts_for(@returns[(old @returns).size..], old @readers, @readers)
  }

  // A line never gives up a copy by itself.
  claim every method except [take_back, switch] { @returns == old @returns }

  // Only these add or remove a member, or change their copy or their charge.
  claim every method except [join, leave, receive, give_spare, take_back, switch] {
    identical(@readers, old @readers)
  }

  // An edition is only chosen if everyone then has a copy, or has one on order. `move_to` is the
  // first half of such a change.
  claim every method except [move_to] { @edition_id == old @edition_id or @unsourced() == 0 }

  // Until a bookseller switches it, a line with an accepted order keeps its edition, since those
  // copies may be in the post. This doesn't call `is_settled`, or a slip there would change the
  // rule along with the code.
  claim every method except [switch] {
    if has_accepted_order(old @orders) { @edition_id == old @edition_id }
  }

  // A line counts as switched until it next changes edition.
  claim every method except [switch] {
    @is_switched == (old @is_switched and @edition_id == old @edition_id)
  }

  // Orders are only added, and each one only moves forward.
  claim every method { orders_follow(old @orders, @orders) }

// Each copy that a member has lost has one return, of just that copy at its price, and they're left
// with no charge. There's no other return.
spec fn accounts_for(added: [Return], before: Map<Int, Reader>, after: Map<Int, Reader>) -> Bool {
  are_real = every returned in added {
    before.get(returned.member_id)?.held == returned.held
      and after.get(returned.member_id)?.held is none
  }

  are_real and every member_id, reader in before {
    is_lost = reader.held is not none and after.get(member_id) != reader
    added.count(returned => returned.member_id == member_id) == if is_lost { 1 } else { 0 }
  }
}

// A retired printing only suits a line whose members have it and no other. Any other printing only
// suits one whose members have nothing that's retired.
spec fn suits(printing_id: Int, readers: Map<Int, Reader>, retired: Set<Int>) -> Bool {
  if retired.has(printing_id) {
    someone_has(readers, printing_id) and nobody_has_another(readers, printing_id)
  } else {
    nobody_has_any(readers, retired)
  }
}

spec fn someone_has(readers: Map<Int, Reader>, printing_id: Int) -> Bool {
  any _, reader in readers {
    reader.held is some(held) and held.printing_id == printing_id
  }
}

// The line neither gains its first copy of one of the printings, nor loses its last.
spec fn has_same_of(
  printings: Set<Int>,
  before: Map<Int, Reader>,
  after: Map<Int, Reader>,
) -> Bool {
  every id in printings { someone_has(after, id) == someone_has(before, id) }
}

spec fn nobody_has_another(readers: Map<Int, Reader>, printing_id: Int) -> Bool {
  every _, reader in readers {
    if reader.held is some(held) { held.printing_id == printing_id }
  }
}

spec fn nobody_has_any(readers: Map<Int, Reader>, printings: Set<Int>) -> Bool {
  every _, reader in readers {
    if reader.held is some(held) { not printings.has(held.printing_id) }
  }
}

// Returns the line that has these parts, or none if they break its rules.
pub fn Line.restore(
  edition_id: Int?,
  is_switched: Bool,
  take readers: Map<Int, Reader>,
  take orders: List<Order>,
  take retired: Set<Int>,
) -> Line? {
  claim if result is some(line) {
    line.edition_id == edition_id
      and line.is_switched == is_switched
      and identical(line.readers, old readers)
      and line.orders == old orders
      and identical(line.retired, old retired)
      and line.returns.is_empty()
  }

  is_one_edition = readers.all(
    (_, reader) => reader.held is none or reader.held?.edition_id == edition_id
  ) and orders.all(order => order.due == 0 or edition_id == order.edition_id)
  is_ordered_once = orders.sum(order => order.due) <= lacking(readers)
  is_usable = orders.all(order => order.due == 0 or can_use(order.printing_id, readers, retired))
  if not (is_one_edition and is_ordered_once and is_usable) { return none }
  Line { edition_id, is_switched, readers, orders, retired }
}

fn lacking(readers: Map<Int, Reader>) -> Size { readers.count((_, reader) => reader.held is none) }

pub fn Line.waiting(self) -> Size { lacking(@readers) }

pub fn Line.on_order(self) -> Size { @orders.sum(order => order.due) }

// The copies that are needed, and that no dealer has been asked for.
pub fn Line.unsourced(self) -> Size {
  claim result + @orders.sum(order => order.due)
    == @readers.count((_, reader) => reader.held is none)

  @waiting() - @on_order()
}

// Whether it's too late to change the edition.
pub fn Line.is_settled(self) -> Bool {
  claim result
    == (has_accepted_order(@orders) or any _, reader in @readers { reader.held is not none })

  @waiting() < @readers.size or @orders.any(order => order.status is :accepted and order.due > 0)
}

// ## Members

pub fn Line.join(edit self, member_id: Int) {
  claim fails == (old @readers).has(member_id)
  claim @orders == old @orders
  claim if succeeds { @readers.get(member_id) == Reader { held: none } }
  claim if fails { identical(@readers, old @readers) }
  claim only_changes_member(old @readers, @readers, member_id)

  if @readers.has(member_id) { fail Refusal.already_reading }
  @readers[member_id] = Reader {}
}

// A member who's still waiting may drop out, and then one copy fewer is needed.
pub fn Line.leave(edit self, member_id: Int) {
  claim succeeds == ((old @readers).get(member_id) == Reader { held: none })
  claim if succeeds { not @readers.has(member_id) } else { identical(@readers, old @readers) }
  claim only_changes_member(old @readers, @readers, member_id)

  // Orders are only cut by as much as is no longer needed.
  claim only_cut(old @orders, @orders) and cuts_accepted_last(old @orders, @orders)
  claim @on_order() == min((old self).on_order(), @waiting())

  reader = @readers.get(member_id) else fail Refusal.not_reading
  if reader.held is not none { fail Refusal.has_copy }
  @readers.retain((id, _) => id != member_id)
  cut_down_to(edit @orders, lacking(@readers))
}

// No other member is added or removed, or has their copy or their charge changed.
spec fn only_changes_member(
  before: Map<Int, Reader>,
  after: Map<Int, Reader>,
  member_id: Int,
) -> Bool {
  every other: Int { other == member_id or after.get(other) == before.get(other) }
}

// ## Retired printings

// From now on the printing is interchangeable only with itself. Cancels the orders that this leaves
// useless, even if they were accepted.
pub fn Line.retire(edit self, printing_id: Int) {
  claim every id: Int {
    @retired.has(id) == (id == printing_id or (old @retired).has(id))
  }

  claim @edition_id == old @edition_id and only_cut(old @orders, @orders)
  claim every number, was in old @orders {
    order = @orders[number]
    stands = if someone_has(@readers, printing_id) {
      was.printing_id == printing_id and nobody_has_another(@readers, printing_id)
    } else {
      was.printing_id != printing_id
    }

    if stands or was.due == 0 { order == was } else { is_canceled(was, order) }
  }

  @retired.add(printing_id)
  cancel_useless(edit @orders, @readers, @retired)
}

fn cancel_useless(edit orders: List<Order>, readers: Map<Int, Reader>, retired: Set<Int>) {
  for edit order in orders {
    if order.due > 0 and not can_use(order.printing_id, readers, retired) { order.cut(order.due) }
  }
}

// This leaves the edition aside.
fn can_use(printing_id: Int, readers: Map<Int, Reader>, retired: Set<Int>) -> Bool {
  claim result == suits(printing_id, readers, retired)

  if not retired.has(printing_id) { return not has_retired_copy(readers, retired) }
  readers.any((_, reader) => reader.held is not none)
    and readers.all((_, reader) => reader.held is none or reader.held?.printing_id == printing_id)
}

fn has_retired_copy(readers: Map<Int, Reader>, retired: Set<Int>) -> Bool {
  claim result == not nobody_has_any(readers, retired)

  readers.any((_, reader) => reader.held is some(held) and retired.has(held.printing_id))
}

// ## Dealers' answers and deadlines

// The dealer will send `copies`, and has refused any others.
pub fn Line.accept(edit self, number: Size, copies: Copies, now: Moment) {
  claim if (old @orders)[number].status is :placed {
    succeeds == (copies <= (old @orders)[number].due)
  }

  claim if (old @orders)[number].status is :accepted or (old @orders)[number].due == 0 { fails }
  claim if succeeds {
    was = (old @orders)[number]
    order = @orders[number]
    order.status is :accepted
      and order.due == copies
      and order.deadline == now + 24h * 14
      and has_received_same(was, order)
      and order.released == was.released
      and order.fell_short_at == if copies < was.due { some(now) } else { was.fell_short_at }
  }

  claim only_changes(old @orders, @orders, number)
  claim if fails { @orders == old @orders }

  @orders[number].accept(copies, now)
}

// A dealer may also back out after accepting.
pub fn Line.refuse(edit self, number: Size, now: Moment) {
  claim fails == ((old @orders)[number].due == 0)
  claim @on_order() == (old self).on_order() - (old @orders)[number].due
  claim if succeeds {
    @orders[number] == fallen_through((old @orders)[number], :refused, now)
  }

  claim only_changes(old @orders, @orders, number)

  @orders[number].refuse(now)
}

// Closes each order whose deadline has come.
pub fn Line.lapse(edit self, now: Moment) {
  claim @orders.size == (old @orders).size
  claim every number, was in old @orders {
    if was.due > 0 and was.deadline <= now {
      @orders[number] == fallen_through(was, :lapsed, was.deadline)
    } else {
      @orders[number] == was
    }
  }

  for edit order in @orders { order.lapse(now) }
}

// ## Arrivals

// Hands a right parcel's copies to members who have none, even if its order has closed, and cuts
// any orders that this leaves unneeded. Returns how many copies are spare.
pub fn Line.receive(edit self, number: Size, parcel: Parcel, now: Moment) -> Count {
  spec was = (old @orders)[number]
  spec is_right_book = is_right(parcel, was, old @retired)
  claim succeeds == has_room_for(was, parcel.copies, is_right_book)
  claim if fails { identical(self, old self) }
  claim if succeeds {
    has_taken_in(was, @orders[number], parcel.copies, is_right_book, now)
  }

  claim if succeeds { cuts_others(old self, self, number, parcel.copies) }

  // Each copy either goes to one member or is spare.
  claim if succeeds { (old self).waiting() - @waiting() + result == parcel.copies }
  claim only_charges_for(parcel, was.price_cents, old @readers, @readers)
  claim mixes_no_retired(old @readers, @readers, @retired)
  claim has_same_of(@retired, old @readers, @readers)

  // Nobody is charged for a wrong book, and it takes no line to its edition. A right one is used.
  claim if not is_right_book {
    identical(@readers, old @readers) and @edition_id == old @edition_id
  }

  claim if succeeds and is_right_book { wastes_nothing(old self, self, parcel, result) }

  // It only changes the edition if that gives everyone a copy, and undoes no switch that stands.
  claim if @edition_id != old @edition_id { @waiting() == 0 and not switch_stands(old self) }

  price_cents = @orders[number].price_cents
  is_wrong = @orders[number].is_wrong(parcel, @retired)

  // This goes by the line as the parcel found it, so it's asked first. `take_in` lowers what's due
  // and may close an accepted order, and the line would then seem short or unsettled.
  should_follow = @should_follow_parcel(parcel)
  @orders[number].take_in(parcel.copies, is_wrong, now)
  if is_wrong or not can_use(parcel.printing_id, @readers, @retired) { return parcel.copies }
  if should_follow { @move_to(parcel.edition_id) }
  if @edition_id != parcel.edition_id { return parcel.copies }

  held = HeldCopy {
    order_id: parcel.order_id,
    printing_id: parcel.printing_id,
    edition_id: parcel.edition_id,
    price_cents,
  }

  spare = hand_out(edit @readers, held, parcel.copies)
  cut_down_to(edit @orders, lacking(@readers))
  spare
}

// A late parcel takes the line to its own edition if it can serve everyone at once. That's usually
// one that the line has left, but it can be any, if the printing has been moved since it was
// ordered. A bookseller's choice stands for as long as it covers the group.
fn Line.should_follow_parcel(self, parcel: Parcel) -> Bool {
  if @is_switched and @unsourced() == 0 { return false }
  @edition_id != parcel.edition_id and not @is_settled() and parcel.copies >= @waiting()
}

spec fn switch_stands(line: Line) -> Bool { line.is_switched and line.unsourced() == 0 }

// A right parcel's copy is only spare if nobody waiting can use it. One that's enough for all of an
// unsettled line serves it, whatever edition it had.
spec fn wastes_nothing(before: Line, after: Line, parcel: Parcel, spare: Int) -> Bool {
  is_usable = after.edition_id == parcel.edition_id
    and suits(parcel.printing_id, before.readers, before.retired)
  can_serve_all = not before.retired.has(parcel.printing_id)
    and not before.is_settled()
    and parcel.copies >= before.waiting()
    and not switch_stands(before)
  (spare == 0 or after.waiting() == 0 or not is_usable)
    and (not can_serve_all or (after.edition_id == parcel.edition_id and after.waiting() == 0))
}

// The members are the same, and one who gets a copy is charged that price. Their copy is recorded
// as what came, so by the line's own claim it can't be of another edition.
spec fn only_charges_for(
  parcel: Parcel,
  price_cents: Int,
  before: Map<Int, Reader>,
  after: Map<Int, Reader>,
) -> Bool {
  has_same_members = every member_id: Int { after.has(member_id) == before.has(member_id) }
  has_same_members and every member_id, reader in after {
    if reader.held is some(held) and before.get(member_id) != reader {
      held.price_cents == price_cents
        and held.order_id == parcel.order_id
        and held.printing_id == parcel.printing_id
        and held.edition_id == parcel.edition_id
    }
  }
}

// No copy that a member has gained puts a retired printing beside another.
spec fn mixes_no_retired(
  before: Map<Int, Reader>,
  after: Map<Int, Reader>,
  retired: Set<Int>,
) -> Bool {
  every member_id, reader in after {
    if reader.held is some(held) and before.get(member_id) != reader {
      every _, other in after {
        if other.held is some(beside) and beside.printing_id != held.printing_id {
          not retired.has(held.printing_id) and not retired.has(beside.printing_id)
        }
      }
    }
  }
}

// No other order is credited with the copies, and they're only cut by as much as is no longer
// needed.
spec fn cuts_others(before: Line, after: Line, number: Size, copies: Int) -> Bool {
  still_due = before.on_order() - min(before.orders[number].due, copies)
  after.on_order() == min(still_due, after.waiting())
    and after.orders.size == before.orders.size
    and every other, was in before.orders {
      other == number
        or (is_cut_from(was, after.orders[other]) and is_cut_in_turn(was, other, after.orders))
    }
}

// Stops asking for copies that have come for another order. The dealer isn't at fault.
pub fn Line.cut_unanswered(edit self, number: Size, copies: Count) {
  require @orders[number].status is :placed and copies <= @orders[number].due
  claim @orders[number].due == (old @orders)[number].due - copies
  claim @orders[number].released == (old @orders)[number].released + copies
  claim only_cut(old @orders, @orders) and only_changes(old @orders, @orders, number)

  @orders[number].cut(copies)
}

// Serves members in the order that they joined, and returns how many copies are left.
fn hand_out(edit readers: Map<Int, Reader>, held: HeldCopy, copies: Count) -> Count {
  claim result <= copies and (result == 0 or lacking(readers) == 0)
  claim lacking(readers) == lacking(old readers) - (copies - result)
  claim every member_id: Int {
    readers.get(member_id) == (old readers).get(member_id)
      or ((old readers).get(member_id) == Reader {} and readers.get(member_id) == Reader { held })
  }

  var left = copies
  for _, edit reader in readers {
    invariant if left > 0 {
      every id, each in readers { _rest.has(id) or each.held is not none }
    }

    if left > 0 and reader.held is none {
      reader.held = held
      left -= 1
    }
  }

  left
}

// ## Spares

// Gives a member one of the spares, and returns how many are left. The offers only matter if that
// takes the line to another edition.
pub fn Line.give_spare(
  edit self,
  member_id: Int,
  spares: Spares,
  offers: [Offer],
  now: Moment,
) -> Count {
  claim succeeds
    == ((old @readers).get(member_id) == Reader { held: none }
      and spares.left > 0
      and can_be_given(old self, spares.each, offers))
  claim if fails { identical(self, old self) }

  // One spare leaves the shelf, and just that member gets it, at its price.
  claim if succeeds {
    result == spares.left - 1 and @readers.get(member_id) == Reader { held: spares.each }
  }

  claim @readers.keys() == (old @readers).keys()
  claim only_changes_member(old @readers, @readers, member_id)

  // It never ends up beside another edition, or puts a retired printing beside another.
  claim if succeeds {
    every _, other in @readers {
      if other.held is some(beside) and beside.printing_id != spares.each.printing_id {
        beside.edition_id == spares.each.edition_id
          and not @retired.has(beside.printing_id)
          and not @retired.has(spares.each.printing_id)
      }
    }
  }

  claim has_same_of(@retired, old @readers, @readers)

  // Orders are cut as when a member drops out.
  claim if @edition_id == old @edition_id {
    only_cut(old @orders, @orders)
      and cuts_accepted_last(old @orders, @orders)
      and @on_order() == min((old self).on_order(), @waiting())
  }

  // For another edition they're all canceled, and new ones are placed.
  claim if @edition_id != old @edition_id {
    cancels_all(old @orders, @orders[..(old @orders).size])
  }

  claim may_place(old self, @orders[(old @orders).size..], offers, now)

  held = spares.each
  reader = @readers.get(member_id) else fail Refusal.not_reading
  if reader.held is not none { fail Refusal.has_copy }
  if spares.left == 0 { fail Refusal.no_spare }
  if not can_use(held.printing_id, @readers, @retired) { fail Refusal.cannot_give }

  if @edition_id == held.edition_id {
    @readers[member_id] = Reader { held }
    cut_down_to(edit @orders, lacking(@readers))
  } else {
    usable = offers.filter(offer => @may_ask(offer))
    if not @can_follow_spare(held.edition_id, usable) { fail Refusal.cannot_give }
    @move_to(held.edition_id)
    @readers[member_id] = Reader { held }
    @place_orders(usable, now)
  }

  spares.left - 1
}

// One member's spare doesn't take the others from an edition that covers them, or tie them to one
// that can't.
fn Line.can_follow_spare(self, edition_id: Int, usable: [Offer]) -> Bool {
  if @is_settled() { return false }
  @waiting() == 1 or (@unsourced() > 0 and sourcing.can_cover(usable, edition_id, @waiting() - 1))
}

spec fn can_be_given(line: Line, spare: HeldCopy, offers: [Offer]) -> Bool {
  members = line.readers.size
  can_move = not has_accepted_order(line.orders)
    and (every _, reader in line.readers { reader.held is none })
    and (members == 1 or line.orders.sum(order => order.due) < members)
    and supply(askable(line.orders, line.retired, offers), spare.edition_id) >= members - 1
  suits(spare.printing_id, line.readers, line.retired)
    and (line.edition_id == spare.edition_id or can_move)
}

// ## Returns

// The member then waits again in their old place, unless they're leaving.
pub fn Line.take_back(edit self, member_id: Int, reason: SingleReason) {
  claim fails == ((old @readers).get(member_id)?.held is none)
  claim if fails { identical(self, old self) }
  claim if succeeds and (old @readers).get(member_id)?.held is some(held) {
    @returns == old @returns + [Return { member_id, held, reason: reason.recorded }]
  }

  claim if succeeds and reason is :leaving { not @readers.has(member_id) }
  claim if succeeds and reason is :damaged {
    @readers.get(member_id) == Reader { held: none } and @readers.keys() == (old @readers).keys()
  }

  claim only_changes_member(old @readers, @readers, member_id)

  // It only cancels the orders for a retired printing that nobody has any more.
  claim @edition_id == old @edition_id and only_cut(old @orders, @orders)
  claim every number, was in old @orders {
    if was.due > 0
        and @retired.has(was.printing_id)
        and not someone_has(@readers, was.printing_id) {
      is_canceled(was, @orders[number])
    } else {
      @orders[number] == was
    }
  }

  reader = @readers.get(member_id) else fail Refusal.not_reading
  held = reader.held else fail Refusal.no_copy
  @returns.push(Return { member_id, held, reason: reason.recorded })
  if reason is :leaving {
    @readers.retain((id, _) => id != member_id)
  } else {
    @readers[member_id] = Reader {}
  }

  cancel_useless(edit @orders, @readers, @retired)
}

// ## Switching

// Takes back every copy that isn't an unretired printing of the edition, cancels every open order,
// and orders all that the line then needs.
pub fn Line.switch(edit self, edition_id: Int, offers: [Offer], now: Moment) {
  claim succeeds == can_switch(old self, edition_id, offers)
  claim if succeeds { @is_switched } else { identical(self, old self) }

  // Everyone stays, and has an unretired copy of the edition, in hand or on order.
  claim @readers.keys() == (old @readers).keys()
  claim if succeeds {
    @edition_id == edition_id and nobody_has_any(@readers, @retired) and @unsourced() == 0
  }

  // Those who had one keep it, and the others have nothing.
  claim if succeeds {
    every member_id, reader in old @readers {
      @readers.get(member_id)
        == if keeps(reader, edition_id, @retired) { reader } else { Reader {} }
    }
  }

  claim every returned in @returns[(old @returns).size..] { returned.reason is :switched }

  // The open orders are all canceled, with no blame.
  claim if succeeds { cancels_all(old @orders, @orders[..(old @orders).size]) }
  claim may_place(old self, @orders[(old @orders).size..], offers, now)

  if @quote(edition_id, offers) is none { fail Refusal.cannot_switch }
  usable = offers.filter(offer => @may_ask(offer))
  @returns += take_back_others(edit @readers, edition_id, @retired)
  cancel_all(edit @orders)
  @edition_id = edition_id
  @is_switched = true
  @place_orders(usable, now)
}

// Goes through the members in the order that they joined.
fn take_back_others(
  edit readers: Map<Int, Reader>,
  edition_id: Int,
  retired: Set<Int>,
) -> List<Return> {
  claim lacking(readers) == needed_for(edition_id, old readers, retired)
  claim accounts_for(result, old readers, readers)
  claim every returned in result { returned.reason is :switched }
  claim readers.keys() == (old readers).keys()
  claim every member_id, reader in old readers {
    readers.get(member_id) == if keeps(reader, edition_id, retired) { reader } else { Reader {} }
  }

  var taken = List<Return>()
  for member_id, edit reader in readers {
    invariant needed_for(edition_id, readers, retired)
      == needed_for(edition_id, old readers, retired)

    if reader.held is some(held) and not can_keep(reader, edition_id, retired) {
      taken.push(Return { member_id, held, reason: :switched })
      reader.held = none
    }
  }

  prove every _, reader in readers {
    (reader.held is none) == not keeps(reader, edition_id, retired)
  }

  taken
}

// The editions that the line could switch to, in no particular order.
pub fn Line.quotes(self, offers: [Offer]) -> List<Quote> {
  offers.group_by(offer => offer.edition_id).filter_map((id, own) => @quote(id, own))
}

fn Line.quote(self, edition_id: Int, offers: [Offer]) -> Quote? {
  claim (result is not none) == can_switch(self, edition_id, offers)
  claim if result is some(quote) {
    quote.edition_id == edition_id
      and quote.copies == needed_for(edition_id, @readers, @retired)
      and quote.credit_cents == @readers.values().sum(reader => {
        if keeps(reader, edition_id, @retired) { 0 } else { reader.held?.price_cents else 0 }
      })
  }

  if @readers.is_empty() { return none }
  if @edition_id == edition_id and not has_retired_copy(@readers, @retired) { return none }
  copies = @readers.count((_, reader) => not can_keep(reader, edition_id, @retired))
  usable = offers.filter(offer => @may_ask(offer))
  if not sourcing.can_cover(usable, edition_id, copies) { return none }
  Quote {
    edition_id,
    copies,
    total_cents: sourcing.cost(sourcing.cheapest_copies(usable, edition_id, copies)),
    credit_cents: @readers.values().sum(reader => {
      if can_keep(reader, edition_id, @retired) { 0 } else { Int(reader.held?.price_cents else 0) }
    }),
  }
}

fn can_keep(reader: Reader, edition_id: Int, retired: Set<Int>) -> Bool {
  claim result == keeps(reader, edition_id, retired)

  held = reader.held else return false
  held.edition_id == edition_id and not retired.has(held.printing_id)
}

spec fn can_switch(line: Line, edition_id: Int, offers: [Offer]) -> Bool {
  available = supply(askable(line.orders, line.retired, offers), edition_id)
  line.readers.size > 0
    and (line.edition_id != edition_id or not nobody_has_any(line.readers, line.retired))
    and available >= needed_for(edition_id, line.readers, line.retired)
}

spec fn needed_for(edition_id: Int, readers: Map<Int, Reader>, retired: Set<Int>) -> Int {
  readers.count((_, reader) => not keeps(reader, edition_id, retired))
}

// Whether the member has an unretired printing of the edition.
spec fn keeps(reader: Reader, edition_id: Int, retired: Set<Int>) -> Bool {
  reader.held is some(held) and held.edition_id == edition_id and not retired.has(held.printing_id)
}

// ## Placing orders

// Orders the copies that are still unsourced, and first chooses an edition if it has to.
pub fn Line.source(edit self, offers: [Offer], now: Moment) {
  claim may_place(old self, @orders[(old @orders).size..], offers, now)

  // An edition is only chosen if it covers everyone.
  claim if @edition_id != old @edition_id { @on_order() == @readers.size }

  // A line whose orders have all fallen through orders for everyone or for nobody.
  claim if not (old self).is_settled() and (old self).on_order() == 0 {
    @on_order() == 0 or @on_order() == @readers.size
  }

  // A line that's free to change its edition is covered in full if any edition can do that.
  claim every offer in offers {
    if not (old self).is_settled() and is_askable(old @orders, @retired, offer) {
      if supply(askable(old @orders, @retired, offers), offer.edition_id) >= @waiting() {
        @on_order() == @waiting()
      }
    }
  }

  // A line whose members have a retired printing orders nothing more.
  claim nobody_has_any(@readers, @retired) or identical(self, old self)

  // Any other that's under way orders all that it needs, or else all that there is of its edition.
  claim if (old self).is_settled() or (old self).on_order() > 0 {
    if old @edition_id is some(edition_id) and nobody_has_any(@readers, @retired) {
      available = supply(askable(old @orders, @retired, offers), edition_id)
      @on_order() >= min(@waiting(), (old self).on_order() + available)
    }
  }

  // A line keeps its edition while that can cover it.
  claim if old @edition_id is some(edition_id) and nobody_has_any(@readers, @retired) {
    if supply(askable(old @orders, @retired, offers), edition_id) >= (old self).unsourced() {
      @edition_id == edition_id and @on_order() == @waiting()
    }
  }

  // Earlier orders are only cut for a change of edition, so an accepted one never is.
  claim only_cut(old @orders, @orders[..(old @orders).size])
  claim if @edition_id == old @edition_id { @orders[..(old @orders).size] == old @orders }

  if @unsourced() == 0 or has_retired_copy(@readers, @retired) { return }
  usable = offers.filter(offer => @may_ask(offer))
  is_covered = @edition_id is some(current) and sourcing.can_cover(usable, current, @unsourced())
  if not is_covered and not @is_settled() {
    if sourcing.cheapest_edition(usable, @waiting()) is some(other) {
      @move_to(other)
    } else if @on_order() == 0 {
      return  // Buying a few copies now would tie the group to an edition that can't cover it.
    }
  }

  @place_orders(usable, now)
}

// Each added order is new, and on the terms of an offer that the line may ask. Together they fit
// within what's on offer.
spec fn may_place(line: Line, added: [Order], offers: [Offer], now: Moment) -> Bool {
  fit_within(added, offers) and every order in added {
    is_new(order, now) and any offer in offers {
      is_from(order, offer) and is_askable(line.orders, line.retired, offer)
    }
  }
}

spec fn is_passed_over(orders: [Order], offer: Offer) -> Bool {
  any order in orders {
    order.dealer_id == offer.dealer_id and order.fell_short_at is some(at) and at >= offer.made_at
  }
}

spec fn is_askable(orders: [Order], retired: Set<Int>, offer: Offer) -> Bool {
  not retired.has(offer.printing_id) and not is_passed_over(orders, offer)
}

spec fn askable(orders: [Order], retired: Set<Int>, offers: [Offer]) -> [Offer] {
  offers.filter(offer => is_askable(orders, retired, offer))
}

// A dealer who has let this line down isn't asked again, except for an offer that they've made
// since.
fn Line.may_ask(self, offer: Offer) -> Bool {
  claim result == is_askable(@orders, @retired, offer)

  if @retired.has(offer.printing_id) { return false }
  not @orders.any(order => {
    order.dealer_id == offer.dealer_id and order.fell_short_at is some(at) and offer.made_at <= at
  })
}

fn Line.move_to(edit self, edition_id: Int) {
  proved require @waiting() == @readers.size and not has_accepted_order(@orders)
  proved require @edition_id != edition_id
  claim cancels_all(old @orders, @orders)
  claim @edition_id == edition_id and @on_order() == 0 and identical(@readers, old @readers)

  cancel_all(edit @orders)
  @edition_id = edition_id
  @is_switched = false
}

fn Line.place_orders(edit self, offers: [Offer], now: Moment) {
  proved require nobody_has_any(@readers, @retired)
  proved require every offer in offers { not @retired.has(offer.printing_id) }
  claim @orders.size >= (old @orders).size and @orders[..(old @orders).size] == old @orders
  claim every order in @orders[(old @orders).size..] {
    is_new(order, now) and any offer in offers { is_from(order, offer) }
  }

  claim fit_within(@orders[(old @orders).size..], offers)
  claim @edition_id == old @edition_id and identical(@readers, old @readers)
  claim if @edition_id is some(edition_id) {
    @on_order() == min(@waiting(), (old self).on_order() + supply(offers, edition_id))
  }

  edition_id = @edition_id else return
  picks = sourcing.cheapest_copies(offers, edition_id, @unsourced())
  @orders += picks.map(pick => Order.place(pick, now))
}
