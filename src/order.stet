// An order asks one dealer for copies of one of their offers. These are the rules for an order, and
// for cutting a list of them, on plain values. line.stet decides when each one applies.
import json { Json }
import sql { Row }
import ./fields { Cents, Copies, Count }
import ./refusal { Refusal }
import ./sourcing { Offer, Pick, left_of }

const time_to_answer = 48h
const time_to_deliver = 24h * 14  // from when the dealer accepts

// An order is open while it's placed or accepted.
pub type OrderStatus = placed | accepted | delivered | refused | lapsed | canceled
pub OrderStatus is Json
pub OrderStatus is Row

pub data Order is Row {
  offer_id: Int,
  dealer_id: Int,
  printing_id: Int,
  edition_id: Int,  // The one that it was placed in, even if its printing has been moved since.
  price_cents: Cents,
  status: OrderStatus,
  ordered: Count,
  due: Count,          // The copies that the line still expects.
  received: Size = 0,  // Right and wrong copies alike.
  received_wrong: Count = 0,
  released: Count = 0,  // The copies that were given back to the offer.
  deadline: Moment,

  // A dealer falls short by refusing, accepting only part, missing the deadline or sending a wrong
  // parcel. This is when they last did.
  fell_short_at: Moment? = none,
}

// Copies of one printing, which came for one order. Its edition is where that printing is filed.
pub data Parcel { order_id: Int, printing_id: Int, edition_id: Int, copies: Copies }

pub spec fn orders_follow(before: [Order], after: [Order]) -> Bool {
  after.size >= before.size and every number, was in before { follows(was, after[number]) }
}

// An order keeps its terms, never asks for more, and stays as it was closed. Copies only go back on
// offer if they were still due, and the dealer hadn't accepted.
spec fn follows(was: Order, order: Order) -> Bool {
  has_same_terms = order.offer_id == was.offer_id
    and order.dealer_id == was.dealer_id
    and order.printing_id == was.printing_id
    and order.edition_id == was.edition_id
    and order.price_cents == was.price_cents
    and order.ordered == was.ordered
  has_same_terms
    and 0 <= order.released - was.released <= was.due - order.due
    and (was.due > 0 or order.status == was.status)
    and (was.status is :placed or (order.status is not :placed and order.released == was.released))
}

pub spec fn only_changes(before: [Order], after: [Order], number: Int) -> Bool {
  after.size == before.size
    and every other, was in before { other == number or after[other] == was }
}

pub spec fn has_received_same(was: Order, order: Order) -> Bool {
  order.received == was.received and order.received_wrong == was.received_wrong
}

// ## Placing

pub fn Order.place(pick: Pick, now: Moment) -> Order {
  Order {
    offer_id: pick.offer.id,
    dealer_id: pick.offer.dealer_id,
    printing_id: pick.offer.printing_id,
    edition_id: pick.offer.edition_id,
    price_cents: pick.offer.price_cents,
    status: :placed,
    ordered: pick.copies,
    due: pick.copies,
    deadline: now + time_to_answer,
  }
}

pub spec fn is_new(order: Order, now: Moment) -> Bool {
  is_untouched = order.received == 0
    and order.received_wrong == 0
    and order.released == 0
    and order.fell_short_at is none
  is_untouched
    and order.status is :placed
    and order.due == order.ordered
    and order.deadline == now + 48h
}

pub spec fn is_from(order: Order, offer: Offer) -> Bool {
  order.offer_id == offer.id
    and order.dealer_id == offer.dealer_id
    and order.printing_id == offer.printing_id
    and order.edition_id == offer.edition_id
    and order.price_cents == offer.price_cents
    and 1 <= order.ordered <= offer.remaining
}

// Together the orders ask no offer for more copies than it has left.
pub spec fn fit_within(orders: [Order], offers: [Offer]) -> Bool {
  every id: Int { ordered_from(orders, id) <= left_of(offers, id) }
}

spec fn ordered_from(orders: [Order], offer_id: Int) -> Int {
  orders.sum(order => if order.offer_id == offer_id { order.ordered } else { 0 })
}

// ## Dealers' answers and deadlines

pub fn Order.accept(edit self, copies: Copies, now: Moment) {
  if @due == 0 { fail Refusal.order_closed }
  if @status is :accepted { fail Refusal.already_accepted }
  if copies > @due { fail Refusal.too_many_copies }
  if copies < @due { @fell_short_at = now }
  @due = copies
  @status = :accepted
  @deadline = now + time_to_deliver
}

pub fn Order.refuse(edit self, now: Moment) {
  if @due == 0 { fail Refusal.order_closed }
  @fall_through(:refused, now)
}

pub fn Order.lapse(edit self, now: Moment) {
  if @due > 0 and @deadline <= now { @fall_through(:lapsed, @deadline) }
}

// The dealer evidently lacks these copies, so they don't go back on offer.
fn Order.fall_through(edit self, status: OrderStatus, at: Moment) {
  @status = status
  @due = 0
  @fell_short_at = at
}

pub spec fn fallen_through(was: Order, status: OrderStatus, at: Moment) -> Order {
  Order { ..was, status, due: 0, fell_short_at: at }
}

pub spec fn has_accepted_order(orders: [Order]) -> Bool {
  any order in orders { order.status is :accepted and order.due > 0 }
}

// ## Parcels

fn Order.received_right(self) -> Int { @received - @received_wrong }

// Copies that went back on offer may turn up all the same, and then the dealer no longer has them.
// A wrong parcel's copies aren't the offer's.
pub fn Order.taken_from_offer(self) -> Int { max(@ordered - @released, @received_right()) }

// A retired printing is only right if it's the one that was ordered.
pub fn Order.is_wrong(self, parcel: Parcel, retired: Set<Int>) -> Bool {
  parcel.printing_id != @printing_id
    and (retired.has(parcel.printing_id) or parcel.edition_id != @edition_id)
}

// It's the printing that was ordered, or an unretired one of the order's edition.
pub spec fn is_right(parcel: Parcel, order: Order, retired: Set<Int>) -> Bool {
  parcel.printing_id == order.printing_id
    or (parcel.edition_id == order.edition_id and not retired.has(parcel.printing_id))
}

// Wrong copies come off what's due too, so that they're sought from the next dealer.
pub fn Order.take_in(edit self, copies: Copies, is_wrong: Bool, now: Moment) {
  so_far = if is_wrong { Int(@received_wrong) } else { @received_right() }
  if copies > @ordered - so_far { fail Refusal.too_many_copies }
  @received += copies
  if is_wrong {
    @received_wrong += copies
    @fell_short_at = now
  }

  if @due == 0 { return }
  @due -= min(@due, copies)
  if @due == 0 { @status = :delivered }
}

// An order can receive as many right copies as were ordered, and as many wrong ones besides.
pub spec fn has_room_for(order: Order, copies: Int, are_right: Bool) -> Bool {
  so_far = if are_right { order.received - order.received_wrong } else { order.received_wrong }
  so_far + copies <= order.ordered
}

// It counts every copy as received, right or wrong, and expects that many fewer.
pub spec fn has_taken_in(
  was: Order,
  order: Order,
  copies: Int,
  are_right: Bool,
  now: Moment,
) -> Bool {
  wrong = if are_right { 0 } else { copies }
  order.received == was.received + copies
    and order.received_wrong == was.received_wrong + wrong
    and order.due == max(was.due - copies, 0)
    and order.released == was.released
    and order.fell_short_at == if are_right { was.fell_short_at } else { some(now) }
    and order.status == if 0 < was.due <= copies { :delivered } else { was.status }
}

// ## Cutting

// Stops expecting some copies. Once the dealer has accepted they may be in the post, so only until
// then do they go back on offer.
pub fn Order.cut(edit self, copies: Count) {
  if copies == 0 { return }
  if @status is :placed { @released += copies }
  @due -= copies
  if @due == 0 { @status = :canceled }
}

// Cuts orders until no more than `needed` copies are due. Those that no dealer has accepted go
// first.
pub fn cut_down_to(edit orders: List<Order>, needed: Size) {
  claim orders.sum(order => order.due) == min(needed, (old orders).sum(order => order.due))
  claim only_cut(old orders, orders) and cuts_accepted_last(old orders, orders)

  surplus = orders.sum(order => order.due) - needed
  if surplus <= 0 { return }
  rest = cut_newest(edit orders, surplus, skips_accepted: true)
  _ = cut_newest(edit orders, rest, skips_accepted: false)
}

// Returns how many of `copies` it couldn't cut.
fn cut_newest(edit orders: List<Order>, copies: Size, skips_accepted: Bool) -> Size {
  claim orders.sum(order => order.due) == (old orders).sum(order => order.due) - (copies - result)
  claim result <= copies and only_cut(old orders, orders)
  claim if not skips_accepted and result > 0 { orders.all(order => order.due == 0) }
  claim if copies == 0 { orders == old orders }
  claim if skips_accepted {
    every number, was in old orders {
      if was.status is :accepted {
        orders[number] == was
      } else {
        result == 0 or orders[number].due == 0
      }
    }
  }

  var left = copies
  for edit order in reverse orders {
    if skips_accepted and order.status is :accepted { continue }
    share = min(left, order.due)
    order.cut(share)
    left -= share
  }

  left
}

pub fn cancel_all(edit orders: List<Order>) {
  claim cancels_all(old orders, orders) and orders.sum(order => order.due) == 0

  for edit order in orders { order.cut(order.due) }
}

// A cut is the line's doing, so the dealer hasn't fallen short.
pub spec fn is_cut_from(was: Order, order: Order) -> Bool {
  follows(was, order)
    and has_received_same(was, order)
    and order.fell_short_at == was.fell_short_at
    and (order.status == was.status or order.status is :canceled)
}

pub spec fn only_cut(before: [Order], after: [Order]) -> Bool {
  after.size == before.size and every number, was in before { is_cut_from(was, after[number]) }
}

// Copies that may be in the post are only given up once no others are on order.
pub spec fn is_cut_in_turn(was: Order, number: Int, after: [Order]) -> Bool {
  was.status is not :accepted
    or after[number].due == was.due
    or every order in after { order.status is not :placed or order.due == 0 }
}

pub spec fn cuts_accepted_last(before: [Order], after: [Order]) -> Bool {
  every number, was in before { is_cut_in_turn(was, number, after) }
}

pub spec fn is_canceled(was: Order, order: Order) -> Bool {
  order.status is :canceled
    and order.due == 0
    and order.released == was.released + if was.status is :placed { was.due } else { 0 }
}

pub spec fn cancels_all(before: [Order], after: [Order]) -> Bool {
  only_cut(before, after) and every number, was in before {
    if was.due > 0 { is_canceled(was, after[number]) } else { after[number] == was }
  }
}
