// Dealers offer copies of a printing. An offer can be withdrawn, but not changed.
import error
import json { Json }
import sql { Row }
import server/db { Page, Tx }
import server/http { Created, MaybeStaff }
import server/row
import server/verbs { Verbs }
import ./access { Dealer, Printing }
import ./fields { Cents, Copies, Count, Paging }
import ./store

pub fn add_routes(edit router: http.Router<Text>) {
  router.change("POST /offers", make_offer)
  router.read("GET /offers", list_offers)
  router.change("POST /offers/:id/withdraw", withdraw_offer)
}

// For one dealer and one work, since all of a work's open offers are loaded to choose among them.
const max_open_offers = 100

data OfferView is Json, Row {
  id: Int,
  dealer_id: Int,
  work_id: Int,
  printing_id: Int,
  price_cents: Cents,
  copies: Copies,
  remaining: Count,
  is_withdrawn: Bool,
}

data NewOffer is Json { printing_id: Int, copies: Copies, price_cents: Cents }

fn make_offer(dealer: Dealer, edit tx: Tx, new: NewOffer) -> Created<OfferView> {
  printing = error.found(tx.find<Printing>(access.printings(), new.printing_id))
  work = store.lock_work(edit tx, printing.work_id)

  // This reads it again, since it may have been retired while this waited for the lock.
  if row.required(tx.find<Printing>(access.printings(), new.printing_id)).is_retired {
    fail error.conflict("That printing has been retired.", code: "printing_retired")
  }

  offers = dealer.offers()
  open = row.required(
    tx.one<Int>(
      "select count(*) from {offers} where work_id = {work.id} and remaining > 0 and not is_withdrawn"
    )
  )
  if open >= max_open_offers {
    fail error.conflict("Withdraw one of your offers of this work first.", code: "too_many_offers")
  }

  id = row.required(tx.execute_one<Int>("""
    insert into {offers} (work_id, printing_id, price_cents, copies, remaining, made_at)
    values ({work.id}, {printing.id}, {new.price_cents}, {new.copies}, {new.copies}, {work.now})
    returning id
    """))
  store.source_waiting_lines(edit tx, work)
  Created(row.required(tx.find<OfferView>(offers, id)))
}

data Filter is http.Query { work_id: Int? = none }

fn list_offers(user: MaybeStaff<Text>, filter: Filter, paging: Paging) -> Page<OfferView> {
  var rows = access.visible_offers(user)
  if filter.work_id is some(work_id) { rows = rows.where("work_id = {work_id}") }
  db.page<OfferView>(rows, "id", paging.page())
}

// The orders that it has already had still stand.
fn withdraw_offer(dealer: Dealer, edit tx: Tx, id: Int) -> OfferView {
  offer = error.found(tx.find<OfferView>(dealer.offers(), id))
  _ = store.lock_work(edit tx, offer.work_id)
  row.required(
    tx.execute_one<OfferView>(
      "update {dealer.offers()} set is_withdrawn = true where id = {id} returning *"
    )
  )
}
