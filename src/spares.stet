// A bookseller gives a copy from the shop's shelf to a member who's waiting.
import error
import json { Json }
import server/db { Tx }
import server/http { Staff }
import server/verbs { Verbs }
import ./access
import ./line { Spares }
import ./lines { LineView }
import ./once
import ./store

pub fn add_routes(edit router: http.Router<Text>) {
  // Without a key, a late retry would give another spare to a member who has returned the first.
  router.change("POST /lines/:id/spares", hand_over, key: :required)
}

data Handover is Json { member_id: Int, arrival_id: Int }

fn hand_over(
  staff: Staff<Text>,
  edit tx: Tx,
  id: Int,
  key: once.Key,
  handover: Handover,
) -> LineView {
  once.refuse_repeat(edit tx, staff, key, "spare {id} {handover.member_id} {handover.arrival_id}")
  (every_line, arrivals) = (access.lines_for_staff(staff), access.arrivals_for_staff(staff))
  work_id = error.found(tx.one<Int>("select work_id from {every_line} where id = {id}"))
  work = store.lock_work(edit tx, work_id)

  // The printing is the one that came, which may not be the one that was ordered.
  spares = tx.one<Spares>("""
    select arrival.order_id, arrival.printing_id, printing.edition_id, dealer_order.price_cents,
      arrival.spare as left
    from {arrivals}
      join {access.orders_for_staff(staff)} on dealer_order.id = arrival.order_id
      join {access.printings()} on printing.id = arrival.printing_id
    where arrival.id = {handover.arrival_id} and dealer_order.work_id = {work.id}
    """)
    else fail error.not_found("That isn't a parcel of the line's work.")

  left = store.give_spare(edit tx, work, id, handover.member_id, spares)
  tx.must_change("update {arrivals} set spare = {left} where id = {handover.arrival_id}")
  lines.view(edit tx, every_line, access.members_for_staff(staff), id)
}
