// A line that's stranded can be switched to another edition. A quote says what that would cost.
import error
import sql { Row }
import server/db { Page, Tx }
import server/http { MaybeStaff }
import server/verbs { Verbs }
import ./access
import ./fields { Paging }
import ./line { Quote }
import ./store

pub fn add_routes(edit router: http.Router<Text>) {
  router.query("GET /lines/:id/quotes", list_quotes)
}

data EditionId is Row { id: Int }

fn list_quotes(user: MaybeStaff<Text>, edit tx: Tx, id: Int, paging: Paging) -> Page<Quote> {
  work_id =
    error.found(tx.one<Int>("select work_id from {access.visible_lines(user)} where id = {id}"))
  quotes = Map.of(store.quotes(edit tx, work_id, id), quote => (quote.edition_id, quote))

  // Quotes aren't rows, so their editions are what's paged.
  editions = access.editions().where("id = any({quotes.keys()})")
  page = tx.page<EditionId>(editions, "id", paging.page())
  Page { items: page.items.map(edition => quotes[edition.id]), next: page.next }
}
