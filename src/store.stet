// Loads a line, applies its rules and saves what changed. Lines compete for their work's offers, so
// every change to either first locks the work's row.
import error
import sql { Row }
import server/db { Tx }
import server/row
import ./access
import ./fields { Count }
import ./line { HeldCopy, Line, Quote, Reader, Return, Spares }
import ./order { Order, orders_follow }
import ./refusal { Refusal }
import ./sourcing { Offer }

// Shows that this transaction has locked the work. Read its rows after getting one, and not before.
// `now` is later than every change to the work that came before.
pub check LockedWork { pub readonly id: Int, pub readonly now: Moment }

// Also acts on the deadlines that have passed, so that a request does the same whether or not the
// job got there first.
pub fn lock_work(edit tx: Tx, id: Int) -> LockedWork {
  // Times decide whether an offer came before a refusal, so they're all from the database's clock,
  // and never go back even if that does. The update takes the lock.
  now = error.found(tx.execute_one<Moment>("""
    update {access.all_works()}
    set changed_at = greatest(clock_timestamp(), changed_at + {1us})
    where id = {id} returning changed_at
    """))
  work = LockedWork { id, now }
  lapse_overdue_orders(edit tx, work)
  work
}

// Returns the id of a new line, which has no members yet.
pub fn add_line(edit tx: Tx, work: LockedWork, group_id: Int) -> Int {
  tx.execute_one<Int>("""
    insert into {access.all_lines()} (group_id, work_id) values ({group_id}, {work.id})
    on conflict (group_id, work_id) do nothing returning id
    """)
    else fail error.conflict("The group has a line for that work.", code: "line_exists")
}

// Makes a change to one of the work's lines, and then orders whatever it still needs.
pub fn change_line<T: Owned>(
  edit tx: Tx,
  work: LockedWork,
  id: Int,
  change: fn(edit Line) -> T fails Refusal,
) -> T {
  (before, current) = load(edit tx, work, id)
  var changed = current
  outcome = change(edit changed) catch refusal { fail refusal.to_error() }

  // This comes before the offers are read, since a parcel can take copies off offer.
  save(edit tx, work, id, before, changed)

  // If an older line has lost copies to that parcel, it looks before this one does.
  if received_right(changed) > received_right(before) and cut_excess_orders(edit tx, work) {
    source_waiting_lines(edit tx, work)
    return outcome
  }

  var after = copy changed
  if after.unsourced() > 0 {
    after.source(open_offers(edit tx, work.id), work.now)
    save(edit tx, work, id, changed, after)
  }

  if released(after) > released(before) { source_waiting_lines(edit tx, work) }
  outcome
}

pub fn switch_line(edit tx: Tx, work: LockedWork, id: Int, edition_id: Int) {
  offers = open_offers(edit tx, work.id)
  change_line(edit tx, work, id, line => line.switch(edition_id, offers, work.now))
}

// Returns how many spares are left, which the caller has to save.
pub fn give_spare(edit tx: Tx, work: LockedWork, id: Int, member_id: Int, spares: Spares) -> Count {
  offers = open_offers(edit tx, work.id)
  change_line(edit tx, work, id, line => line.give_spare(member_id, spares, offers, work.now))
}

// Shares what's on offer among the lines that are short of copies, oldest line first. When a line
// moves to another edition and so releases copies, the turns begin again. A line only moves to one
// that covers it, so it does that once.
pub fn source_waiting_lines(edit tx: Tx, work: LockedWork) {
  var offers = open_offers(edit tx, work.id)
  ids = tx.all<Int>(
    "select id from {access.all_lines()} where work_id = {work.id} and unsourced > 0 order by id"
  )

  // Each line may get a turn for each that moves, so a later turn has to be cheap. The line isn't
  // loaded again, and only looks at the editions that have gained copies.
  var stored = List<Line>(), restocked_editions = Set<Int>(), restocked_offers = List<Offer>()
  var at = 0
  while at < ids.size and not offers.is_empty() {
    is_first_turn = at == stored.size
    if is_first_turn { stored.push(load(edit tx, work, ids[at]).0) }
    before = stored[at]
    var after = copy before
    after.lapse(work.now)
    after.source(if is_first_turn { offers } else { restocked_offers }, work.now)
    if after == before {
      at += 1
      continue
    }

    save(edit tx, work, ids[at], before, after)
    has_released = released(after) > released(before)
    if has_released and before.edition_id is some(left) { restocked_editions.add(left) }
    offers = open_offers(edit tx, work.id)
    restocked_offers = offers.filter(offer => restocked_editions.has(offer.edition_id))
    stored[at] = after
    at = if has_released { 0 } else { at + 1 }
  }
}

fn released(of: Line) -> Int { of.orders.sum(order => order.released) }
fn received_right(of: Line) -> Int { of.orders.sum(order => order.received_right) }

// `taken_from_offer`, for an order's row.
const taken: Sql = "greatest(ordered - released, received - received_wrong)"

data Excess is Row { offer_id: Int, copies: Size }
data Unanswered is Row { line_id: Int, number: Size, due: Count }

// Copies that were given back can arrive after they've been ordered again. This cuts that excess
// from each offer's unanswered orders, newest first, and returns whether there were any. What's cut
// counts as released, but that only offsets what came, so the offer still has none remaining.
fn cut_excess_orders(edit tx: Tx, work: LockedWork) -> Bool {
  overdrawn = tx.all<Excess>("""
    select offer.id as offer_id, sum({taken})::bigint - copies as copies
    from {access.all_offers()} join {access.all_orders()} on dealer_order.offer_id = offer.id
    where remaining = 0 and offer.id in (
      select offer_id from {access.all_orders()}
      where work_id = {work.id} and due > 0 and status = 'placed')
    group by offer.id, copies having sum({taken}) > copies
    """)

  var cuts_by_line = Map<Int, List<(Size, Count)>>()
  for excess in overdrawn {
    var left = excess.copies
    for order in tx.all<Unanswered>("""
      select line_id, number, due from {access.all_orders()}
      where offer_id = {excess.offer_id} and status = 'placed' order by id desc
      """) {
      if left == 0 { break }
      copies = min(left, order.due)
      cuts_by_line.get_or_insert(order.line_id, []).push((order.number, copies))
      left -= copies
    }
  }

  for id, cuts in cuts_by_line {
    (before, current) = load(edit tx, work, id)
    var after = current
    for (number, copies) in cuts { after.cut_unanswered(number, copies) }
    save(edit tx, work, id, before, after)
  }

  not cuts_by_line.is_empty()
}

// ## Corrections to the catalog

// The caller has to move all of the edition's printings too.
pub fn replace_edition(edit tx: Tx, work: LockedWork, old_id: Int, new_id: Int) {
  tx.execute("""
    update {access.all_lines()} set edition_id = {new_id}
    where work_id = {work.id} and edition_id = {old_id}
    """)
  tx.execute("update {access.all_orders()} set edition_id = {new_id} where edition_id = {old_id}")
}

// Whether a line of any other edition has copies of the printing, or has some on order.
pub fn is_used_outside(edit tx: Tx, work: LockedWork, printing_id: Int, edition_id: Int) -> Bool {
  tx.one<Int>("""
    select id from {access.all_lines()}
    where work_id = {work.id} and edition_id <> {edition_id} and id in (
      select line_id from {access.all_copies()} where printing_id = {printing_id}
      union all
      select line_id from {access.all_orders()} where printing_id = {printing_id} and due > 0)
    limit 1
    """)
    is not none
}

// Withdraws the printing's offers, and cancels the orders that retiring it leaves useless. The
// caller then has to mark it as retired. If that came first, a line with such an order wouldn't
// load.
pub fn stop_supplying(edit tx: Tx, work: LockedWork, printing_id: Int) {
  tx.execute(
    "update {access.all_offers()} set is_withdrawn = true where printing_id = {printing_id}"
  )
  line_ids = tx.all<Int>("""
    select distinct line_id from {access.all_orders()}
    where work_id = {work.id} and due > 0 and (printing_id = {printing_id}
      or line_id in (select line_id from {access.all_copies()} where printing_id = {printing_id}))
    """)
  for id in line_ids {
    (before, current) = load(edit tx, work, id)
    var after = current
    after.retire(printing_id)
    save(edit tx, work, id, before, after)
  }
}

// ## Deadlines

// The job locks the row that holds its time. So that's in the work's row and not in each order's,
// where it would take its locks in the opposite order to a request.
pub fn watch_deadlines() { access.work_deadlines().when_due(meet_deadline) }

// A migration also sets that time, for a work that an older build left with excess orders.
fn meet_deadline(_: Text, edit tx: Tx, work_id: Str) {
  work = lock_work(edit tx, work_id.to_int() else panic("a work's id is a number"))
  if cut_excess_orders(edit tx, work) { source_waiting_lines(edit tx, work) }
}

// They all lapse before any line looks for copies, so that the oldest line still gets first pick.
fn lapse_overdue_orders(edit tx: Tx, work: LockedWork) {
  line_ids = tx.all<Int>("""
    select distinct line_id from {access.all_orders()}
    where work_id = {work.id} and due > 0 and deadline <= {work.now} order by line_id
    """)
  for id in line_ids {
    (before, current) = load(edit tx, work, id)
    save(edit tx, work, id, before, current)
  }

  if not line_ids.is_empty() { source_waiting_lines(edit tx, work) }
}

fn save_next_deadline(edit tx: Tx, work: LockedWork) {
  tx.must_change("""
    update {access.all_works()}
    set next_deadline =
      (select min(deadline) from {access.all_orders()} where work_id = {work.id} and due > 0)
    where id = {work.id}
    """)
}

// ## Loading

// This takes no lock, so its transaction has to read one snapshot.
pub fn quotes(edit tx: Tx, work_id: Int, line_id: Int) -> List<Quote> {
  load_stored(edit tx, work_id, line_id).quotes(open_offers(edit tx, work_id))
}

fn open_offers(edit tx: Tx, work_id: Int) -> List<Offer> {
  tx.all<Offer>("""
    select offer.*, printing.edition_id
    from {access.all_offers()} join {access.printings()} on printing.id = offer.printing_id
    where offer.work_id = {work_id} and remaining > 0 and not is_withdrawn
    """)
}

data LineRow is Row { edition_id: Int?, is_switched: Bool, retired: List<Int> }
data HeldCopyRow is Row { member_id: Int, held: HeldCopy }

// Returns the line as it's stored, and as it is once its overdue orders have lapsed.
fn load(edit tx: Tx, work: LockedWork, id: Int) -> (Line, Line) {
  stored = load_stored(edit tx, work.id, id)
  var current = copy stored
  current.lapse(work.now)
  (stored, current)
}

fn load_stored(edit tx: Tx, work_id: Int, id: Int) -> Line {
  found = row.required(tx.one<LineRow>("""
    select edition_id, is_switched,
      array(select id from {access.printings()} where work_id = {work_id} and is_retired) as retired
    from {access.all_lines()} where id = {id} and work_id = {work_id}
    """))
  orders = tx.all<Order>("""
    select *, received - received_wrong as received_right
    from {access.all_orders()} where line_id = {id} order by number
    """)

  readers = load_readers(edit tx, id)
  Line.restore(found.edition_id, found.is_switched, readers, orders, Set.of(found.retired))
    else fail error.other("line {id} is stored in a state that breaks its rules")
}

fn load_readers(edit tx: Tx, line_id: Int) -> Map<Int, Reader> {
  members = tx.all<Int>(
    "select member_id from {access.all_readers()} where line_id = {line_id} order by id"
  )
  copies = tx.all<HeldCopyRow>("""
    select held_copy.*, printing.edition_id
    from {access.all_copies()} join {access.printings()} on printing.id = held_copy.printing_id
    where line_id = {line_id}
    """)

  var readers = Map.of(members, member_id => (member_id, Reader {}))
  for found in copies { readers[found.member_id] = Reader { held: found.held } }
  readers
}

// ## Saving

fn save(edit tx: Tx, work: LockedWork, id: Int, before: Line, after: Line) {
  // Whatever the change was, each overdue order is saved as lapsed, and gives back no copies.
  // No other order lapses.
  proved require orders_follow(before.orders, after.orders)
  proved require every number, was in before.orders {
    order = after.orders[number]
    if was.due > 0 and was.deadline <= work.now {
      order.status is :lapsed and order.due == 0 and order.released == was.released
    } else {
      order.status is not :lapsed or was.status is :lapsed
    }
  }

  tx.must_change("""
    update {access.all_lines()}
    set edition_id = {after.edition_id}, is_switched = {after.is_switched},
      unsourced = {after.unsourced()}
    where id = {id}
    """)

  for number, order in after.orders {
    match before.orders.get(number) {
      some(was) => if order != was { update_order(edit tx, id, number, was, order) }
      none => insert_order(edit tx, work, id, number, order)
    }
  }

  if after.orders != before.orders { save_next_deadline(edit tx, work) }

  for returned in after.returns[before.returns.size..] { save_return(edit tx, work, id, returned) }
  save_readers(edit tx, id, before.readers, after.readers)
}

fn save_return(edit tx: Tx, work: LockedWork, line_id: Int, returned: Return) {
  Return { member_id, held, reason } = returned
  tx.execute("""
    insert into {access.all_returns()} (
      line_id, member_id, order_id, printing_id, credited_cents, reason, returned_at)
    values (
      {line_id}, {member_id}, {held.order_id}, {held.printing_id}, {held.price_cents}, {reason},
      {work.now})
    """)
  tx.must_change(
    "delete from {access.all_copies()} where line_id = {line_id} and member_id = {member_id}"
  )
}

fn save_readers(edit tx: Tx, line_id: Int, before: Map<Int, Reader>, after: Map<Int, Reader>) {
  for member_id, _ in before {
    if not after.has(member_id) {
      tx.must_change(
        "delete from {access.all_readers()} where line_id = {line_id} and member_id = {member_id}"
      )
    }
  }

  for member_id, reader in after {
    if not before.has(member_id) {
      tx.execute(
        "insert into {access.all_readers()} (line_id, member_id) values ({line_id}, {member_id})"
      )
    }

    if reader.held is some(held) and before.get(member_id) != reader {
      tx.execute("""
        insert into {access.all_copies()} (line_id, member_id, order_id, printing_id, price_cents)
        values ({line_id}, {member_id}, {held.order_id}, {held.printing_id}, {held.price_cents})
        """)
    }
  }
}

fn insert_order(edit tx: Tx, work: LockedWork, line_id: Int, number: Int, order: Order) {
  tx.execute("""
    insert into {access.all_orders()} (
      line_id, number, work_id, offer_id, dealer_id, printing_id, edition_id, price_cents, status,
      ordered, due, deadline)
    values (
      {line_id}, {number}, {work.id}, {order.offer_id}, {order.dealer_id}, {order.printing_id},
      {order.edition_id}, {order.price_cents}, {order.status}, {order.ordered}, {order.due},
      {order.deadline})
    """)
  tx.must_change("""
    update {access.all_offers()} set remaining = remaining - {order.ordered}
    where id = {order.offer_id}
    """)
}

fn update_order(edit tx: Tx, line_id: Int, number: Int, was: Order, order: Order) {
  tx.must_change("""
    update {access.all_orders()}
    set status = {order.status}, due = {order.due},
      received = {Int(order.received_right) + order.received_wrong},
      received_wrong = {order.received_wrong}, released = {order.released},
      deadline = {order.deadline}, fell_short_at = {order.fell_short_at}
    where line_id = {line_id} and number = {number}
    """)
  if taken_from_offer(order) != taken_from_offer(was) { recount_offer(edit tx, order.offer_id) }
}

// Copies that went back on offer may turn up all the same, and then the dealer no longer has them.
// A wrong parcel's copies aren't the offer's.
fn taken_from_offer(order: Order) -> Int {
  max(order.ordered - order.released, order.received_right)
}

// Another line may have ordered those copies in the meantime, so this stops at 0.
fn recount_offer(edit tx: Tx, id: Int) {
  tx.must_change("""
    update {access.all_offers()}
    set remaining = greatest(0, copies - (
      select sum({taken}) from {access.all_orders()} where offer_id = {id}))
    where id = {id}
    """)
}
