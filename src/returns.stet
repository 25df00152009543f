// A bookseller takes back a member's copy. Each one that's taken back is on record for good.
import json { Json }
import sql { Row }
import server/db { Page, Tx }
import server/http { Created, MaybeStaff, Staff }
import server/row
import server/verbs { Verbs }
import ./access
import ./fields { Cents, Paging }
import ./line { Reason, SingleReason }
import ./lines
import ./once
import ./store

pub fn add_routes(edit router: http.Router<Text>) {
  // Without a key, a late retry would take back the copy that replaced the first.
  router.change("POST /lines/:id/returns", record_return, key: :required)
  router.read("GET /returns", list_returns)
}

data ReturnView is Json, Row {
  id: Int,
  line_id: Int,
  member_id: Int,
  order_id: Int,
  printing_id: Int,
  credited_cents: Cents,
  reason: Reason,
  returned_at: Moment,
}

data NewReturn is Json { member_id: Int, reason: SingleReason }

fn record_return(
  staff: Staff<Text>,
  edit tx: Tx,
  id: Int,
  key: once.Key,
  new: NewReturn,
) -> Created<ReturnView> {
  once.refuse_repeat(edit tx, staff, key, "return {id} {new.member_id} {new.reason.name}")
  every_line = access.lines_for_staff(staff)
  work = lines.lock_work_of(edit tx, every_line, id)
  store.change_line(edit tx, work, id, line => line.take_back(new.member_id, new.reason))

  // The work is still locked, so this is the line's latest.
  Created(
    row.required(
      tx.one<ReturnView>(
        "select * from {access.returns_on(every_line)} where line_id = {id} order by id desc limit 1"
      )
    )
  )
}

data Filter is http.Query { line_id: Int? = none }

fn list_returns(user: MaybeStaff<Text>, filter: Filter, paging: Paging) -> Page<ReturnView> {
  var rows = access.returns_on(access.visible_lines(user))
  if filter.line_id is some(line_id) { rows = rows.where("line_id = {line_id}") }
  db.page<ReturnView>(rows, "id", paging.page())
}
