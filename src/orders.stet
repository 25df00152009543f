// Dealers see the orders that were placed with them, and accept or refuse each.
import error
import json { Json }
import sql { Row }
import server/db { Page, Tx }
import server/http { MaybeStaff }
import server/row
import server/verbs { Verbs }
import ./access { Dealer, Orders }
import ./fields { Copies, Paging }
import ./line { Line }
import ./order { OrderStatus }
import ./refusal { Refusal }
import ./store

pub fn add_routes(edit router: http.Router<Text>) {
  router.read("GET /orders", list_orders)
  router.read("GET /orders/:id", show_order)
  router.change("POST /orders/:id/accept", accept_order)
  router.change("POST /orders/:id/refuse", refuse_order)
}

data OrderView is Json, Row {
  id: Int,
  line_id: Int,
  offer_id: Int,
  dealer_id: Int,
  printing_id: Int,
  price_cents: Int,
  status: OrderStatus,
  ordered: Int,
  due: Int,
  received: Int,
  deadline: Moment,
}

data Filter is http.Query { line_id: Int? = none, status: OrderStatus? = none }

fn list_orders(user: MaybeStaff<Text>, filter: Filter, paging: Paging) -> Page<OrderView> {
  var rows = access.visible_orders(user)
  if filter.line_id is some(line_id) { rows = rows.where("line_id = {line_id}") }
  if filter.status is some(status) { rows = rows.where("status = {status}") }
  db.page<OrderView>(rows, "id", paging.page())
}

fn show_order(user: MaybeStaff<Text>, id: Int) -> OrderView {
  error.found(db.one<OrderView>("select * from {access.visible_orders(user)} where id = {id}"))
}

// The dealer names the number, because the order may have been cut since they saw it.
data Acceptance is Json { copies: Copies }

fn accept_order(dealer: Dealer, edit tx: Tx, id: Int, answer: Acceptance) -> OrderView {
  change_order(
    edit tx,
    dealer.orders(),
    id,
    (line, number, now) => line.accept(number, answer.copies, now),
  )
}

fn refuse_order(dealer: Dealer, edit tx: Tx, id: Int) -> OrderView {
  change_order(edit tx, dealer.orders(), id, (line, number, now) => line.refuse(number, now))
}

// These never change, so they can be read before the work is locked.
pub data Place is Row { id: Int, work_id: Int, line_id: Int, number: Size }

fn change_order(
  edit tx: Tx,
  orders: sql.Rows<Orders>,
  id: Int,
  change: fn(edit Line, Size, Moment) fails Refusal,
) -> OrderView {
  place = error.found(tx.find<Place>(orders, id))
  work = store.lock_work(edit tx, place.work_id)
  store.change_line(edit tx, work, place.line_id, line => change(edit line, place.number, work.now))
  row.required(tx.find<OrderView>(orders, id))
}
