// Loads a line from its rows, and finds the lines, offers and orders that a change affects.
part of store

data LineRow is Row { edition_id: Int?, is_switched: Bool, retired: List<Int> }
data HeldCopyRow is Row { member_id: Int, held: HeldCopy }

fn load(edit tx: Tx, work_id: Int, id: Int) -> Line {
  found = row.required(tx.one<LineRow>("""
    select edition_id, is_switched,
      array(select id from {access.printings()} where work_id = {work_id} and is_retired) as retired
    from {access.all_lines()} where id = {id} and work_id = {work_id}
    """))
  orders = tx.all<Order>("select * from {access.all_orders()} where line_id = {id} order by number")
  readers = load_readers(edit tx, id)
  Line.restore(found.edition_id, found.is_switched, readers, orders, Set.of(found.retired))
    else fail error.other("line {id} is stored in a state that breaks its rules")
}

fn load_readers(edit tx: Tx, line_id: Int) -> Map<Int, Reader> {
  members = tx.all<Int>(
    "select member_id from {access.all_readers()} where line_id = {line_id} order by id"
  )
  copies = tx.all<HeldCopyRow>("""
    select held_copy.*, printing.edition_id
    from {access.all_copies()} join {access.printings()} on printing.id = held_copy.printing_id
    where line_id = {line_id}
    """)

  var readers = Map.of(members, member_id => (member_id, Reader {}))
  for found in copies { readers[found.member_id] = Reader { held: found.held } }
  readers
}

// ## Finding lines

// Oldest first.
fn short_lines(edit tx: Tx, work: LockedWork) -> List<Int> {
  tx.all<Int>(
    "select id from {access.all_lines()} where work_id = {work.id} and unsourced > 0 order by id"
  )
}

fn overdue_lines(edit tx: Tx, work: LockedWork) -> List<Int> {
  tx.all<Int>("""
    select distinct line_id from {access.all_orders()}
    where work_id = {work.id} and due > 0 and deadline <= {work.now} order by line_id
    """)
}

// The lines that have an open order, and have the printing in hand or on order.
fn open_lines_using(edit tx: Tx, work: LockedWork, printing_id: Int) -> List<Int> {
  tx.all<Int>("""
    select distinct line_id from {access.all_orders()}
    where work_id = {work.id} and due > 0 and (printing_id = {printing_id}
      or line_id in (select line_id from {access.all_copies()} where printing_id = {printing_id}))
    """)
}

// Whether a line of any other edition has copies of the printing, or has some on order.
pub fn is_used_outside(edit tx: Tx, work: LockedWork, printing_id: Int, edition_id: Int) -> Bool {
  tx.one<Int>("""
    select id from {access.all_lines()}
    where work_id = {work.id} and edition_id <> {edition_id} and id in (
      select line_id from {access.all_copies()} where printing_id = {printing_id}
      union all
      select line_id from {access.all_orders()} where printing_id = {printing_id} and due > 0)
    limit 1
    """)
    is not none
}

// ## Finding offers and orders

fn open_offers(edit tx: Tx, work_id: Int) -> List<Offer> {
  tx.all<Offer>("""
    select offer.*, printing.edition_id
    from {access.all_offers()} join {access.printings()} on printing.id = offer.printing_id
    where offer.work_id = {work_id} and remaining > 0 and not is_withdrawn
    """)
}

data Excess is Row { offer_id: Int, copies: Size }

// The offers that have an unanswered order, and more copies ordered or arrived than they had.
fn overdrawn_offers(edit tx: Tx, work: LockedWork) -> List<Excess> {
  tx.all<Excess>("""
    select offer.id as offer_id, sum({taken_from_offer})::bigint - copies as copies
    from {access.all_offers()} join {access.all_orders()} on dealer_order.offer_id = offer.id
    where remaining = 0 and offer.id in (
      select offer_id from {access.all_orders()}
      where work_id = {work.id} and due > 0 and status = 'placed')
    group by offer.id, copies having sum({taken_from_offer}) > copies
    """)
}

data Unanswered is Row { line_id: Int, number: Size, due: Count }

// Newest first.
fn unanswered_orders(edit tx: Tx, offer_id: Int) -> List<Unanswered> {
  tx.all<Unanswered>("""
    select line_id, number, due from {access.all_orders()}
    where offer_id = {offer_id} and status = 'placed' order by id desc
    """)
}
