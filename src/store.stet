// Applies a line's rules to its rows, and decides which lines then look for copies. Lines compete
// for their work's offers, so every change to either first locks the work's row. All of this
// module's SQL is in its two parts.
part store/reading, store/writing

import error
import sql { Row }
import server/db { Tx }
import server/row
import ./access
import ./fields { Count }
import ./line { HeldCopy, Line, Quote, Reader, Return, Spares }
import ./order { Order, Parcel, orders_follow }
import ./refusal { Refusal }
import ./sourcing { Offer }

// Shows that this transaction has locked the work. Read its rows after getting one, and not before.
// `now` is later than every change to the work that came before.
pub check LockedWork { pub readonly id: Int, pub readonly now: Moment }

// Also acts on the deadlines that have passed, so that a request does the same whether or not the
// job got there first.
pub fn lock_work(edit tx: Tx, id: Int) -> LockedWork {
  work = LockedWork { id, now: lock_work_row(edit tx, id) }
  lapse_overdue_orders(edit tx, work)
  work
}

// This takes no lock, so its transaction has to read one snapshot.
pub fn quotes(edit tx: Tx, work_id: Int, line_id: Int) -> List<Quote> {
  load(edit tx, work_id, line_id).quotes(open_offers(edit tx, work_id))
}

// ## Changing lines

// A line that has just been saved, and whether the change gave any copies back to their offers.
data Saved { id: Int, line: Line, has_released: Bool }

// Loads the line, lapses its overdue orders, makes the change and saves it all. No line looks for
// copies yet.
fn lapse_and_change<T: Owned>(
  edit tx: Tx,
  work: LockedWork,
  id: Int,
  change: fn(edit Line) -> T fails Refusal,
) -> (T, Saved) {
  before = load(edit tx, work.id, id)
  var after = copy before
  after.lapse(work.now)
  outcome = change(edit after) catch refusal { fail refusal.to_error() }
  save(edit tx, work, id, before, after)
  (outcome, Saved { id, has_released: has_released(before, after), line: after })
}

fn has_released(before: Line, after: Line) -> Bool {
  after.orders.sum(order => order.released) > before.orders.sum(order => order.released)
}

// Makes a change to one of the work's lines, and then orders whatever it still needs. A parcel
// needs more than that, so it goes through `receive_parcel`.
pub fn change_line<T: Owned>(
  edit tx: Tx,
  work: LockedWork,
  id: Int,
  change: fn(edit Line) -> T fails Refusal,
) -> T {
  (outcome, saved) = lapse_and_change(edit tx, work, id, change)
  source_changed_line(edit tx, work, saved)
  outcome
}

// Returns how many of its copies are spare.
pub fn receive_parcel(
  edit tx: Tx,
  work: LockedWork,
  id: Int,
  number: Size,
  parcel: Parcel,
) -> Count {
  (spare, saved) =
    lapse_and_change(edit tx, work, id, line => line.receive(number, parcel, work.now))

  // Other lines may have ordered a right parcel's copies. If they lose those, an older one looks
  // for more before this one does.
  if not saved.line.is_wrong(number, parcel) and cut_excess_orders(edit tx, work) {
    source_waiting_lines(edit tx, work)
  } else {
    source_changed_line(edit tx, work, saved)
  }

  spare
}

pub fn switch_line(edit tx: Tx, work: LockedWork, id: Int, edition_id: Int) {
  offers = open_offers(edit tx, work.id)
  change_line(edit tx, work, id, line => line.switch(edition_id, offers, work.now))
}

// Returns how many spares are left, which the caller has to save.
pub fn give_spare(edit tx: Tx, work: LockedWork, id: Int, member_id: Int, spares: Spares) -> Count {
  offers = open_offers(edit tx, work.id)
  change_line(edit tx, work, id, line => line.give_spare(member_id, spares, offers, work.now))
}

// Copies that were given back can arrive after they've been ordered again. This cuts that excess
// from each offer's unanswered orders, newest first, and returns whether there were any. What's cut
// counts as released, but that only offsets what came, so the offer still has none remaining.
fn cut_excess_orders(edit tx: Tx, work: LockedWork) -> Bool {
  var cuts_by_line = Map<Int, List<(Size, Count)>>()
  for excess in overdrawn_offers(edit tx, work) {
    var left = excess.copies
    for order in unanswered_orders(edit tx, excess.offer_id) {
      if left == 0 { break }
      copies = min(left, order.due)
      cuts_by_line.get_or_insert(order.line_id, []).push((order.number, copies))
      left -= copies
    }
  }

  for id, cuts in cuts_by_line {
    _ = lapse_and_change(edit tx, work, id, line => {
      for (number, copies) in cuts { line.cut_unanswered(number, copies) }
    })
  }

  not cuts_by_line.is_empty()
}

// Withdraws the printing's offers, and cancels the orders that retiring it leaves useless. The
// caller then has to mark it as retired. If that came first, a line with such an order wouldn't
// load.
pub fn stop_supplying(edit tx: Tx, work: LockedWork, printing_id: Int) {
  withdraw_offers(edit tx, printing_id)
  for id in open_lines_using(edit tx, work, printing_id) {
    _ = lapse_and_change(edit tx, work, id, line => line.retire(printing_id))
  }
}

// ## Looking for copies

// Orders what the line needs from these offers, and returns none if there was nothing to order.
fn source_line(edit tx: Tx, work: LockedWork, id: Int, before: Line, offers: [Offer]) -> Saved? {
  var after = copy before
  after.lapse(work.now)  // `lock_work` has done that, but `save` can't take it on trust.
  after.source(offers, work.now)
  if after == before { return none }
  save(edit tx, work, id, before, after)
  Saved { id, has_released: has_released(before, after), line: after }
}

// The line that changed looks first. The others only have something new to look at if it has given
// copies back, in that change or by moving to another edition now.
fn source_changed_line(edit tx: Tx, work: LockedWork, changed: Saved) {
  var sourced: Saved? = none
  if changed.line.unsourced() > 0 {
    sourced = source_line(edit tx, work, changed.id, changed.line, open_offers(edit tx, work.id))
  }

  if changed.has_released or sourced?.has_released == true { source_waiting_lines(edit tx, work) }
}

// Shares what's on offer among the lines that are short of copies, oldest line first. When one
// moves to another edition and so gives copies back, those that have had a turn all get another. A
// line only moves to an edition that covers it, so it does that once.
pub fn source_waiting_lines(edit tx: Tx, work: LockedWork) {
  var stock = Stock { offers: open_offers(edit tx, work.id) }, loaded = Map<Int, Line>()
  for id in short_lines(edit tx, work) {
    if stock.offers.is_empty() { return }
    var line = load(edit tx, work.id, id)
    var is_restocked = stock.give_turn(edit tx, work, id, edit line, :first)
    loaded[id] = line
    while is_restocked {
      is_restocked = stock.give_later_turns(edit tx, work, edit loaded)
    }
  }
}

// Each line may get a turn for each that moves, so a later turn has to be cheap. The line isn't
// loaded again, and only looks at the editions that have been restocked.
type Turn = first | later

// What's on offer while lines take turns. An edition is restocked when a line that leaves it gives
// copies back.
type Stock {
  offers: List<Offer>,
  restocked_editions: Set<Int> = Set(),
  restocked_offers: List<Offer> = [],
}

// Returns whether the line restocked an edition.
fn Stock.give_turn(
  edit self,
  edit tx: Tx,
  work: LockedWork,
  id: Int,
  edit line: Line,
  turn: Turn,
) -> Bool {
  shown = match turn {
    :first => @offers[..]
    :later => @restocked_offers[..]
  }

  saved = source_line(edit tx, work, id, line, shown) else return false
  if saved.has_released and line.edition_id is some(left) { @restocked_editions.add(left) }
  @offers = open_offers(edit tx, work.id)
  @restocked_offers = @offers.filter(offer => @restocked_editions.has(offer.edition_id))
  line = saved.line
  saved.has_released
}

// Stops as soon as a line restocks an edition, since the oldest has to see that first, and returns
// whether one did.
fn Stock.give_later_turns(
  edit self,
  edit tx: Tx,
  work: LockedWork,
  edit lines: Map<Int, Line>,
) -> Bool {
  for id, edit line in lines {
    if @give_turn(edit tx, work, id, edit line, :later) { return true }
  }

  false
}

// ## Deadlines

// The job locks the row that holds its time. So that's in the work's row and not in each order's,
// where it would take its locks in the opposite order to a request.
pub fn watch_deadlines() { access.work_deadlines().when_due(meet_deadline) }

// A migration also sets that time, for a work that an older build left with excess orders.
fn meet_deadline(_: Text, edit tx: Tx, work_id: Str) {
  work = lock_work(edit tx, work_id.to_int() else panic("a work's id is a number"))
  if cut_excess_orders(edit tx, work) { source_waiting_lines(edit tx, work) }
}

// They all lapse before any line looks for copies, so that the oldest line still gets first pick.
fn lapse_overdue_orders(edit tx: Tx, work: LockedWork) {
  line_ids = overdue_lines(edit tx, work)
  for id in line_ids {
    _ = lapse_and_change(edit tx, work, id, _ => {})
  }

  if not line_ids.is_empty() { source_waiting_lines(edit tx, work) }
}
