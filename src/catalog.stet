// The catalog. A work is a text that a group might read. An edition is a set of its printings that
// the bookseller has found to be interchangeable, because their page and line numbering agree.
import error
import json { Json }
import server/db { Page, Tx }
import server/http { Created, SignedIn, Staff }
import server/row
import server/verbs { Verbs }
import ./access { Edition, Printing, Work }
import ./fields { Name, Named, Paging, Target }
import ./store { LockedWork }

pub fn add_routes(edit router: http.Router<Text>) {
  router.change("POST /works", add_work)
  router.read("GET /works", list_works)
  router.change("POST /works/:id/editions", add_edition)
  router.query("GET /works/:id/editions", list_editions)
  router.change("POST /editions/:id/printings", add_printing)
  router.query("GET /works/:id/printings", list_printings)
  router.change("POST /editions/:id/merge", merge_edition)
  router.change("POST /printings/:id/move", move_printing)
  router.change("POST /printings/:id/retire", retire_printing)
}

data NewWork is Json { title: Name }

fn add_work(staff: Staff<Text>, edit tx: Tx, new: NewWork) -> Created<Work> {
  Created(
    row.required(
      tx.execute_one<Work>(
        "insert into {access.works_for_staff(staff)} (title) values ({new.title}) returning *"
      )
    )
  )
}

fn list_works(_: SignedIn<Text>, paging: Paging) -> Page<Work> {
  db.page<Work>(access.works(), "id", paging.page())
}

fn add_edition(staff: Staff<Text>, edit tx: Tx, id: Int, new: Named) -> Created<Edition> {
  work = error.found(tx.find<Work>(access.works(), id))
  Created(row.required(tx.execute_one<Edition>("""
    insert into {access.editions_for_staff(staff)} (work_id, name) values ({work.id}, {new.name})
    returning *
    """)))
}

fn list_editions(_: SignedIn<Text>, edit tx: Tx, id: Int, paging: Paging) -> Page<Edition> {
  work = error.found(tx.find<Work>(access.works(), id))
  tx.page<Edition>(access.editions().where("work_id = {work.id}"), "id", paging.page())
}

fn add_printing(staff: Staff<Text>, edit tx: Tx, id: Int, new: Named) -> Created<Printing> {
  work = lock_work_of_edition(edit tx, id)
  Created(row.required(tx.execute_one<Printing>("""
    insert into {access.printings_for_staff(staff)} (work_id, edition_id, name)
    values ({work.id}, {id}, {new.name}) returning *
    """)))
}

fn list_printings(_: SignedIn<Text>, edit tx: Tx, id: Int, paging: Paging) -> Page<Printing> {
  work = error.found(tx.find<Work>(access.works(), id))
  tx.page<Printing>(access.printings().where("work_id = {work.id}"), "id", paging.page())
}

// ## Corrections

// Two editions have turned out to be interchangeable. The first one's printings, lines and orders
// go to the target, and it's deleted.
fn merge_edition(staff: Staff<Text>, edit tx: Tx, id: Int, target: Target) -> Edition {
  if id == target.edition_id {
    fail error.bad_request("An edition can't be merged with itself.")
  }

  work = lock_work_of_edition(edit tx, id)
  kept = edition_of(edit tx, work, target.edition_id)
  tx.execute(
    "update {access.printings_for_staff(staff)} set edition_id = {kept.id} where edition_id = {id}"
  )
  store.replace_edition(edit tx, work, id, target.edition_id)
  tx.must_change("delete from {access.editions_for_staff(staff)} where id = {id}")
  store.source_waiting_lines(edit tx, work)
  kept
}

// A printing was recorded under the wrong edition.
fn move_printing(staff: Staff<Text>, edit tx: Tx, id: Int, target: Target) -> Printing {
  work = lock_work_of_printing(edit tx, id)
  edition = edition_of(edit tx, work, target.edition_id)
  if store.is_used_outside(edit tx, work, id, target.edition_id) {
    fail error.conflict("A group has that printing, or has it on order.", code: "printing_in_use")
  }

  moved = row.required(tx.execute_one<Printing>("""
    update {access.printings_for_staff(staff)} set edition_id = {edition.id} where id = {id}
    returning *
    """))
  store.source_waiting_lines(edit tx, work)
  moved
}

// A printing doesn't match its edition, and groups may have it already.
fn retire_printing(staff: Staff<Text>, edit tx: Tx, id: Int) -> Printing {
  work = lock_work_of_printing(edit tx, id)
  store.stop_supplying(edit tx, work, id)
  retired = row.required(
    tx.execute_one<Printing>(
      "update {access.printings_for_staff(staff)} set is_retired = true where id = {id} returning *"
    )
  )
  store.source_waiting_lines(edit tx, work)
  retired
}

fn lock_work_of_printing(edit tx: Tx, id: Int) -> LockedWork {
  store.lock_work(edit tx, error.found(tx.find<Printing>(access.printings(), id)).work_id)
}

fn lock_work_of_edition(edit tx: Tx, id: Int) -> LockedWork {
  work = store.lock_work(edit tx, error.found(tx.find<Edition>(access.editions(), id)).work_id)
  _ = edition_of(edit tx, work, id)  // It may have been merged while this waited for the lock.
  work
}

pub fn edition_of(edit tx: Tx, work: LockedWork, id: Int) -> Edition {
  tx.find<Edition>(access.editions().where("work_id = {work.id}"), id)
    else fail error.not_found("The work has no such edition.")
}
