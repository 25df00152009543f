// A bookseller gives a copy from the shop's shelf to a member who's waiting.
import error
import json { Json }
import server/db { Tx }
import server/http { Staff }
import server/verbs { Verbs }
import ./access
import ./line { Spares }
import ./lines { LineView }
import ./once
import ./store

pub fn add_routes(edit router: http.Router<Text>) {
  // Without a key, a late retry would give another spare to a member who has returned the first.
  router.change("POST /lines/:id/spares", give, key: :required)
}

data SpareToGive is Json { member_id: Int, arrival_id: Int }

fn give(staff: Staff<Text>, edit tx: Tx, id: Int, key: once.Key, given: SpareToGive) -> LineView {
  once.refuse_repeat(edit tx, staff, key, "spare {id} {given.member_id} {given.arrival_id}")
  work = lines.lock_work_of(edit tx, access.lines_for_staff(staff), id)
  arrivals = access.arrivals_for_staff(staff)

  // The printing is the one that came, which may not be the one that was ordered.
  spares = tx.one<Spares>("""
    select arrival.order_id, arrival.printing_id, printing.edition_id, dealer_order.price_cents,
      arrival.spare as left
    from {arrivals}
      join {access.orders_for_staff(staff)} on dealer_order.id = arrival.order_id
      join {access.printings()} on printing.id = arrival.printing_id
    where arrival.id = {given.arrival_id} and dealer_order.work_id = {work.id}
    """)
    else fail error.not_found("That isn't a parcel of the line's work.")

  left = store.give_spare(edit tx, work, id, given.member_id, spares)
  tx.must_change("update {arrivals} set spare = {left} where id = {given.arrival_id}")
  lines.view_for_staff(edit tx, staff, id)
}
