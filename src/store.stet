// Applies a line's rules to its rows, and decides which lines then look for copies. Lines compete
// for their work's offers, so every change to either first locks the work's row. All of this
// module's SQL is in its two parts.
part store/reading, store/writing

import error
import sql { Row }
import server/db { Tx }
import server/row
import ./access
import ./fields { Count }
import ./line { HeldCopy, Line, Quote, Reader, Return, Spares }
import ./order { Order, orders_follow }
import ./refusal { Refusal }
import ./sourcing { Offer }

// Shows that this transaction has locked the work. Read its rows after getting one, and not before.
// `now` is later than every change to the work that came before.
pub check LockedWork { pub readonly id: Int, pub readonly now: Moment }

// Also acts on the deadlines that have passed, so that a request does the same whether or not the
// job got there first.
pub fn lock_work(edit tx: Tx, id: Int) -> LockedWork {
  work = LockedWork { id, now: lock_work_row(edit tx, id) }
  lapse_overdue_orders(edit tx, work)
  work
}

// Makes a change to one of the work's lines, and then orders whatever it still needs.
pub fn change_line<T: Owned>(
  edit tx: Tx,
  work: LockedWork,
  id: Int,
  change: fn(edit Line) -> T fails Refusal,
) -> T {
  (before, current) = load(edit tx, work, id)
  var changed = current
  outcome = change(edit changed) catch refusal { fail refusal.to_error() }

  // This comes before the offers are read, since a parcel can take copies off offer.
  save(edit tx, work, id, before, changed)

  // If an older line has lost copies to that parcel, it looks before this one does.
  if received_right(changed) > received_right(before) and cut_excess_orders(edit tx, work) {
    source_waiting_lines(edit tx, work)
    return outcome
  }

  var after = copy changed
  if after.unsourced() > 0 {
    after.source(open_offers(edit tx, work.id), work.now)
    save(edit tx, work, id, changed, after)
  }

  if released(after) > released(before) { source_waiting_lines(edit tx, work) }
  outcome
}

pub fn switch_line(edit tx: Tx, work: LockedWork, id: Int, edition_id: Int) {
  offers = open_offers(edit tx, work.id)
  change_line(edit tx, work, id, line => line.switch(edition_id, offers, work.now))
}

// Returns how many spares are left, which the caller has to save.
pub fn give_spare(edit tx: Tx, work: LockedWork, id: Int, member_id: Int, spares: Spares) -> Count {
  offers = open_offers(edit tx, work.id)
  change_line(edit tx, work, id, line => line.give_spare(member_id, spares, offers, work.now))
}

// This takes no lock, so its transaction has to read one snapshot.
pub fn quotes(edit tx: Tx, work_id: Int, line_id: Int) -> List<Quote> {
  load_stored(edit tx, work_id, line_id).quotes(open_offers(edit tx, work_id))
}

// Shares what's on offer among the lines that are short of copies, oldest line first. When a line
// moves to another edition and so releases copies, the turns begin again. A line only moves to one
// that covers it, so it does that once.
pub fn source_waiting_lines(edit tx: Tx, work: LockedWork) {
  var offers = open_offers(edit tx, work.id)
  ids = short_lines(edit tx, work)

  // Each line may get a turn for each that moves, so a later turn has to be cheap. The line isn't
  // loaded again, and only looks at the editions that have gained copies.
  var stored = List<Line>(), restocked_editions = Set<Int>(), restocked_offers = List<Offer>()
  var at = 0
  while at < ids.size and not offers.is_empty() {
    is_first_turn = at == stored.size
    if is_first_turn { stored.push(load(edit tx, work, ids[at]).0) }
    before = stored[at]
    var after = copy before
    after.lapse(work.now)
    after.source(if is_first_turn { offers } else { restocked_offers }, work.now)
    if after == before {
      at += 1
      continue
    }

    save(edit tx, work, ids[at], before, after)
    has_released = released(after) > released(before)
    if has_released and before.edition_id is some(left) { restocked_editions.add(left) }
    offers = open_offers(edit tx, work.id)
    restocked_offers = offers.filter(offer => restocked_editions.has(offer.edition_id))
    stored[at] = after
    at = if has_released { 0 } else { at + 1 }
  }
}

fn released(of: Line) -> Int { of.orders.sum(order => order.released) }
fn received_right(of: Line) -> Int { of.orders.sum(order => order.received_right) }

// Copies that were given back can arrive after they've been ordered again. This cuts that excess
// from each offer's unanswered orders, newest first, and returns whether there were any. What's cut
// counts as released, but that only offsets what came, so the offer still has none remaining.
fn cut_excess_orders(edit tx: Tx, work: LockedWork) -> Bool {
  var cuts_by_line = Map<Int, List<(Size, Count)>>()
  for excess in overdrawn_offers(edit tx, work) {
    var left = excess.copies
    for order in unanswered_orders(edit tx, excess.offer_id) {
      if left == 0 { break }
      copies = min(left, order.due)
      cuts_by_line.get_or_insert(order.line_id, []).push((order.number, copies))
      left -= copies
    }
  }

  for id, cuts in cuts_by_line {
    (before, current) = load(edit tx, work, id)
    var after = current
    for (number, copies) in cuts { after.cut_unanswered(number, copies) }
    save(edit tx, work, id, before, after)
  }

  not cuts_by_line.is_empty()
}

// Withdraws the printing's offers, and cancels the orders that retiring it leaves useless. The
// caller then has to mark it as retired. If that came first, a line with such an order wouldn't
// load.
pub fn stop_supplying(edit tx: Tx, work: LockedWork, printing_id: Int) {
  withdraw_offers(edit tx, printing_id)
  for id in open_lines_using(edit tx, work, printing_id) {
    (before, current) = load(edit tx, work, id)
    var after = current
    after.retire(printing_id)
    save(edit tx, work, id, before, after)
  }
}

// ## Deadlines

// The job locks the row that holds its time. So that's in the work's row and not in each order's,
// where it would take its locks in the opposite order to a request.
pub fn watch_deadlines() { access.work_deadlines().when_due(meet_deadline) }

// A migration also sets that time, for a work that an older build left with excess orders.
fn meet_deadline(_: Text, edit tx: Tx, work_id: Str) {
  work = lock_work(edit tx, work_id.to_int() else panic("a work's id is a number"))
  if cut_excess_orders(edit tx, work) { source_waiting_lines(edit tx, work) }
}

// They all lapse before any line looks for copies, so that the oldest line still gets first pick.
fn lapse_overdue_orders(edit tx: Tx, work: LockedWork) {
  line_ids = overdue_lines(edit tx, work)
  for id in line_ids {
    (before, current) = load(edit tx, work, id)
    save(edit tx, work, id, before, current)
  }

  if not line_ids.is_empty() { source_waiting_lines(edit tx, work) }
}
