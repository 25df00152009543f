// A line that's stranded can be switched to another edition. A quote says what that would cost.
import sql { Row }
import server/db { Page, Tx }
import server/http { MaybeStaff, Staff }
import server/verbs { Verbs }
import ./access
import ./catalog
import ./fields { Paging, Target }
import ./line { Quote }
import ./lines { LineView }
import ./store

pub fn add_routes(edit router: http.Router<Text>) {
  router.query("GET /lines/:id/quotes", list_quotes)
  router.change("POST /lines/:id/switch", switch_line)
}

data EditionId is Row { id: Int }

fn list_quotes(user: MaybeStaff<Text>, edit tx: Tx, id: Int, paging: Paging) -> Page<Quote> {
  work_id = lines.work_of(edit tx, access.visible_lines(user), id)
  quotes = Map.of(store.quotes(edit tx, work_id, id), quote => (quote.edition_id, quote))

  // Quotes aren't rows, so their editions are what's paged.
  editions = access.editions().where("id = any({quotes.keys()})")
  page = tx.page<EditionId>(editions, "id", paging.page())
  Page { items: page.items.map(edition => quotes[edition.id]), next: page.next }
}

fn switch_line(staff: Staff<Text>, edit tx: Tx, id: Int, target: Target) -> LineView {
  work = lines.lock_work_of(edit tx, access.lines_for_staff(staff), id)
  _ = catalog.edition_of(edit tx, work, target.edition_id)
  store.switch_line(edit tx, work, id, target.edition_id)
  lines.view_for_staff(edit tx, staff, id)
}
