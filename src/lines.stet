// An organizer opens a line to get a work for their group, and sees how far it has got.
import error
import json { Json }
import sql { Row }
import server/db { Page, Tx }
import server/http { Created, MaybeStaff }
import server/row
import server/verbs { Verbs }
import ./access { Organizer }
import ./fields { Paging }
import ./groups { Group }
import ./store

pub fn add_routes(edit router: http.Router<Text>) {
  router.change("POST /groups/:id/lines", open_line)
  router.read("GET /lines", list_lines)
}

data Summary { id: Int, group_id: Int, work_id: Int, edition_id: Int?, unsourced: Int }
Summary is Json { writes_null = true }
Summary is Row

// Without `member_ids`, it's for everyone who's in the group now.
data NewLine is Json { work_id: Int, member_ids: List<Int>? = none }

fn open_line(organizer: Organizer, edit tx: Tx, id: Int, new: NewLine) -> Created<Summary> {
  _ = error.found(tx.find<Group>(organizer.groups(), id))
  everyone = tx.all<Int>("select id from {organizer.members_of(id)} order by id")
  member_ids = new.member_ids else everyone
  if member_ids.is_empty() {
    fail error.bad_request("A line needs a member.", code: "no_members")
  }

  if not Set.of(everyone).has_all(Set.of(member_ids)) {
    fail error.not_found("That member isn't in the group.")
  }

  work = store.lock_work(edit tx, new.work_id)
  line_id = store.add_line(edit tx, work, id)
  store.change_line(edit tx, work, line_id, line => {
    for member_id in member_ids { line.join(member_id) }
  })

  Created(row.required(tx.find<Summary>(organizer.lines(), line_id)))
}

data Filter is http.Query { group_id: Int? = none }

fn list_lines(user: MaybeStaff<Text>, filter: Filter, paging: Paging) -> Page<Summary> {
  var rows = access.visible_lines(user)
  if filter.group_id is some(group_id) { rows = rows.where("group_id = {group_id}") }
  db.page<Summary>(rows, "id", paging.page())
}
