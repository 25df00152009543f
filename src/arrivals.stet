// A bookseller records each parcel as it comes in, with the printing that's really in it.
import error
import json { Json }
import sql { Row }
import server/db { Page, Tx }
import server/http { Created, Staff }
import server/row
import server/verbs { Verbs }
import ./access { Printing }
import ./fields { Copies, Count, Paging }
import ./once
import ./order { Parcel }
import ./orders { Place }
import ./store

pub fn add_routes(edit router: http.Router<Text>) {
  // Without a key, a retry would look like a second parcel, and charge members for copies that
  // never came.
  router.change("POST /orders/:id/arrivals", record_arrival, key: :required)
  router.read("GET /arrivals", list_arrivals)
}

data Arrival is Json, Row {
  id: Int,
  order_id: Int,
  printing_id: Int,
  copies: Copies,
  spare: Count,
  arrived_at: Moment,
}

data NewArrival is Json { printing_id: Int, copies: Copies }

fn record_arrival(
  staff: Staff<Text>,
  edit tx: Tx,
  id: Int,
  key: once.Key,
  new: NewArrival,
) -> Created<Arrival> {
  once.refuse_repeat(edit tx, staff, key, "parcel {id} {new.printing_id} {new.copies}")
  place = error.found(tx.find<Place>(access.orders_for_staff(staff), id))
  work = store.lock_work(edit tx, place.work_id)
  printing = tx.find<Printing>(access.printings().where("work_id = {work.id}"), new.printing_id)
    else fail error.not_found("That isn't a printing of the work that was ordered.")

  parcel = Parcel {
    order_id: id,
    printing_id: new.printing_id,
    edition_id: printing.edition_id,
    copies: new.copies,
  }

  spare = store.receive_parcel(edit tx, work, place.line_id, place.number, parcel)
  Created(row.required(tx.execute_one<Arrival>("""
    insert into {access.arrivals_for_staff(staff)} (order_id, printing_id, copies, spare, arrived_at)
    values ({id}, {printing.id}, {new.copies}, {spare}, {work.now}) returning *
    """)))
}

data Filter is http.Query { has_spare: Bool = false }

fn list_arrivals(staff: Staff<Text>, filter: Filter, paging: Paging) -> Page<Arrival> {
  var rows = access.arrivals_for_staff(staff)
  if filter.has_spare { rows = rows.where("spare > 0") }
  db.page<Arrival>(rows, "id", paging.page())
}
