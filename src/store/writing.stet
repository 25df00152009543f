// Writes the rows of a work's lines, orders and offers.
part of store

// Returns the time of this change. Times decide whether an offer came before a refusal, so they're
// all from the database's clock, and never go back even if that does. The update takes the lock.
fn lock_work_row(edit tx: Tx, id: Int) -> Moment {
  error.found(tx.execute_one<Moment>("""
    update {access.all_works()}
    set changed_at = greatest(clock_timestamp(), changed_at + {1us})
    where id = {id} returning changed_at
    """))
}

// Returns the id of a new line, which has no members yet.
pub fn add_line(edit tx: Tx, work: LockedWork, group_id: Int) -> Int {
  tx.execute_one<Int>("""
    insert into {access.all_lines()} (group_id, work_id) values ({group_id}, {work.id})
    on conflict (group_id, work_id) do nothing returning id
    """)
    else fail error.conflict("The group has a line for that work.", code: "line_exists")
}

// The caller has to move all of the edition's printings too.
pub fn replace_edition(edit tx: Tx, work: LockedWork, old_id: Int, new_id: Int) {
  tx.execute("""
    update {access.all_lines()} set edition_id = {new_id}
    where work_id = {work.id} and edition_id = {old_id}
    """)
  tx.execute("update {access.all_orders()} set edition_id = {new_id} where edition_id = {old_id}")
}

fn withdraw_offers(edit tx: Tx, printing_id: Int) {
  tx.execute(
    "update {access.all_offers()} set is_withdrawn = true where printing_id = {printing_id}"
  )
}

// ## Saving a line

fn save(edit tx: Tx, work: LockedWork, id: Int, before: Line, after: Line) {
  // Whatever the change was, each overdue order is saved as lapsed, and gives back no copies.
  // No other order lapses.
  proved require orders_follow(before.orders, after.orders)
  proved require every number, was in before.orders {
    order = after.orders[number]
    if was.due > 0 and was.deadline <= work.now {
      order.status is :lapsed and order.due == 0 and order.released == was.released
    } else {
      order.status is not :lapsed or was.status is :lapsed
    }
  }

  tx.must_change("""
    update {access.all_lines()}
    set edition_id = {after.edition_id}, is_switched = {after.is_switched},
      unsourced = {after.unsourced()}
    where id = {id}
    """)

  for number, order in after.orders {
    match before.orders.get(number) {
      some(was) => if order != was { update_order(edit tx, id, number, was, order) }
      none => insert_order(edit tx, work, id, number, order)
    }
  }

  if after.orders != before.orders { save_next_deadline(edit tx, work) }

  for returned in after.returns[before.returns.size..] { save_return(edit tx, work, id, returned) }
  save_readers(edit tx, id, before.readers, after.readers)
}

fn save_next_deadline(edit tx: Tx, work: LockedWork) {
  tx.must_change("""
    update {access.all_works()}
    set next_deadline =
      (select min(deadline) from {access.all_orders()} where work_id = {work.id} and due > 0)
    where id = {work.id}
    """)
}

fn save_return(edit tx: Tx, work: LockedWork, line_id: Int, returned: Return) {
  Return { member_id, held, reason } = returned
  tx.execute("""
    insert into {access.all_returns()} (
      line_id, member_id, order_id, printing_id, credited_cents, reason, returned_at)
    values (
      {line_id}, {member_id}, {held.order_id}, {held.printing_id}, {held.price_cents}, {reason},
      {work.now})
    """)
  tx.must_change(
    "delete from {access.all_copies()} where line_id = {line_id} and member_id = {member_id}"
  )
}

fn save_readers(edit tx: Tx, line_id: Int, before: Map<Int, Reader>, after: Map<Int, Reader>) {
  for member_id, _ in before {
    if not after.has(member_id) {
      tx.must_change(
        "delete from {access.all_readers()} where line_id = {line_id} and member_id = {member_id}"
      )
    }
  }

  for member_id, reader in after {
    if not before.has(member_id) {
      tx.execute(
        "insert into {access.all_readers()} (line_id, member_id) values ({line_id}, {member_id})"
      )
    }

    if reader.held is some(held) and before.get(member_id) != reader {
      tx.execute("""
        insert into {access.all_copies()} (line_id, member_id, order_id, printing_id, price_cents)
        values ({line_id}, {member_id}, {held.order_id}, {held.printing_id}, {held.price_cents})
        """)
    }
  }
}

fn insert_order(edit tx: Tx, work: LockedWork, line_id: Int, number: Int, order: Order) {
  tx.execute("""
    insert into {access.all_orders()} (
      line_id, number, work_id, offer_id, dealer_id, printing_id, edition_id, price_cents, status,
      ordered, due, deadline)
    values (
      {line_id}, {number}, {work.id}, {order.offer_id}, {order.dealer_id}, {order.printing_id},
      {order.edition_id}, {order.price_cents}, {order.status}, {order.ordered}, {order.due},
      {order.deadline})
    """)
  tx.must_change("""
    update {access.all_offers()} set remaining = remaining - {order.ordered}
    where id = {order.offer_id}
    """)
}

fn update_order(edit tx: Tx, line_id: Int, number: Int, was: Order, order: Order) {
  tx.must_change("""
    update {access.all_orders()}
    set status = {order.status}, due = {order.due}, received = {order.received},
      received_wrong = {order.received_wrong}, released = {order.released},
      deadline = {order.deadline}, fell_short_at = {order.fell_short_at}
    where line_id = {line_id} and number = {number}
    """)
  if order.taken_from_offer() != was.taken_from_offer() { recount_offer(edit tx, order.offer_id) }
}

// `Order.taken_from_offer`, for the statements that add it up over an offer's rows.
const taken_from_offer: Sql = "greatest(ordered - released, received - received_wrong)"

// Another line may have ordered those copies in the meantime, so this stops at 0.
fn recount_offer(edit tx: Tx, id: Int) {
  tx.must_change("""
    update {access.all_offers()}
    set remaining = greatest(0, copies - (
      select sum({taken_from_offer}) from {access.all_orders()} where offer_id = {id}))
    where id = {id}
    """)
}
