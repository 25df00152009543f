// The catalog. A work is a text that a group might read. An edition is a set of its printings that
// the bookseller has found to be interchangeable, because their page and line numbering agree.
import error
import json { Json }
import server/db { Page, Tx }
import server/http { Created, SignedIn, Staff }
import server/row
import server/verbs { Verbs }
import ./access { Edition, Printing, Work }
import ./fields { Name, Paging }

pub fn add_routes(edit router: http.Router<Text>) {
  router.change("POST /works", add_work)
  router.read("GET /works", list_works)
  router.change("POST /works/:id/editions", add_edition)
  router.query("GET /works/:id/editions", list_editions)
  router.change("POST /editions/:id/printings", add_printing)
  router.query("GET /works/:id/printings", list_printings)
}

data NewWork is Json { title: Name }

fn add_work(staff: Staff<Text>, edit tx: Tx, new: NewWork) -> Created<Work> {
  Created(
    row.required(
      tx.execute_one<Work>(
        "insert into {access.works_for_staff(staff)} (title) values ({new.title}) returning *"
      )
    )
  )
}

fn list_works(_: SignedIn<Text>, paging: Paging) -> Page<Work> {
  db.page<Work>(access.works(), "id", paging.page())
}

data Named is Json { name: Name }

fn add_edition(staff: Staff<Text>, edit tx: Tx, id: Int, new: Named) -> Created<Edition> {
  work = error.found(tx.find<Work>(access.works(), id))
  Created(row.required(tx.execute_one<Edition>("""
    insert into {access.editions_for_staff(staff)} (work_id, name) values ({work.id}, {new.name})
    returning *
    """)))
}

fn list_editions(_: SignedIn<Text>, edit tx: Tx, id: Int, paging: Paging) -> Page<Edition> {
  work = error.found(tx.find<Work>(access.works(), id))
  tx.page<Edition>(access.editions().where("work_id = {work.id}"), "id", paging.page())
}

fn add_printing(staff: Staff<Text>, edit tx: Tx, id: Int, new: Named) -> Created<Printing> {
  edition = error.found(tx.find<Edition>(access.editions(), id))
  Created(row.required(tx.execute_one<Printing>("""
    insert into {access.printings_for_staff(staff)} (work_id, edition_id, name)
    values ({edition.work_id}, {edition.id}, {new.name}) returning *
    """)))
}

fn list_printings(_: SignedIn<Text>, edit tx: Tx, id: Int, paging: Paging) -> Page<Printing> {
  work = error.found(tx.find<Work>(access.works(), id))
  tx.page<Printing>(access.printings().where("work_id = {work.id}"), "id", paging.page())
}
