// An organizer opens a line to get a work for their group, and sees how far it has got.
import error
import format
import json { Json }
import sql { Row }
import server/db { Page, Tx }
import server/http { Created, MaybeStaff, Staff }
import server/row
import server/row_ids { Id }
import server/verbs { Verbs }
import ./access { Lines, Members, Organizer }
import ./fields { Paging }
import ./groups { Group }
import ./store { LockedWork }

pub fn add_routes(edit router: http.Router<Text>) {
  router.change("POST /groups/:id/lines", open_line)
  router.read("GET /lines", list_lines)
  router.query("GET /lines/:id", show_line)
  router.change("POST /lines/:id/members", join_line)
  router.change("DELETE /lines/:id/members/:member_id", leave_line)
}

pub data Summary {
  id: Int,
  group_id: Int,
  work_id: Int,
  edition_id: Int?,
  unsourced: Int,
  has_retired_copy: Bool,
}

Summary is Json { writes_null = true }
Summary is Row

fn summaries(lines: sql.Rows<Lines>) -> sql.Rows<Summary> {
  """
    select line.*, exists (
      select 1 from {access.copies_on(lines)}
        join {access.printings()} on printing.id = held_copy.printing_id
      where held_copy.line_id = line.id and printing.is_retired) as has_retired_copy
    from {lines}
    """
}

// Fails with 404 unless the line is one of `lines`. A line's work never changes, so this needs no
// lock.
pub fn work_of(edit tx: Tx, lines: sql.Rows<Lines>, id: Int) -> Int {
  error.found(tx.one<Int>("select work_id from {lines} where id = {id}"))
}

pub fn lock_work_of(edit tx: Tx, lines: sql.Rows<Lines>, id: Int) -> LockedWork {
  store.lock_work(edit tx, work_of(edit tx, lines, id))
}

// Without `member_ids`, it's for everyone who's in the group now.
data NewLine is Json { work_id: Int, member_ids: List<Int>? = none }

fn open_line(organizer: Organizer, edit tx: Tx, id: Int, new: NewLine) -> Created<Summary> {
  _ = error.found(tx.find<Group>(organizer.groups(), id))
  everyone = tx.all<Int>("select id from {organizer.members_of(id)} order by id")
  member_ids = new.member_ids else everyone
  if member_ids.is_empty() {
    fail error.bad_request("A line needs a member.", code: "no_members")
  }

  if not Set.of(everyone).has_all(Set.of(member_ids)) { fail not_in_group() }

  work = store.lock_work(edit tx, new.work_id)
  line_id = store.add_line(edit tx, work, id)
  store.change_line(edit tx, work, line_id, line => {
    for member_id in member_ids { line.join(member_id) }
  })

  Created(row.required(tx.find<Summary>(summaries(organizer.lines()), line_id)))
}

data Joining is Json { member_id: Int }

fn join_line(organizer: Organizer, edit tx: Tx, id: Int, new: Joining) -> Created<Summary> {
  summary = error.found(tx.find<Summary>(summaries(organizer.lines()), id))
  members = organizer.members_of(summary.group_id)
  member_id =
    tx.one<Int>("select id from {members} where id = {new.member_id}") else fail not_in_group()

  work = store.lock_work(edit tx, summary.work_id)
  store.change_line(edit tx, work, id, line => line.join(member_id))
  Created(row.required(tx.find<Summary>(summaries(organizer.lines()), id)))
}

fn not_in_group() -> error.Error { error.not_found("That member isn't in the group.") }

fn leave_line(organizer: Organizer, edit tx: Tx, id: Int, member_id: Int) {
  work = lock_work_of(edit tx, organizer.lines(), id)
  store.change_line(edit tx, work, id, line => line.leave(member_id))
}

data Filter is http.Query { group_id: Int? = none }

fn list_lines(user: MaybeStaff<Text>, filter: Filter, paging: Paging) -> Page<Summary> {
  var rows = summaries(access.visible_lines(user))
  if filter.group_id is some(group_id) { rows = rows.where("group_id = {group_id}") }
  db.page<Summary>(rows, "id", paging.page())
}

// A member who's still waiting has no printing and no charge.
pub data MemberView {
  id: Id<Members>,
  name: Text,
  has_copy: Bool,
  printing_id: Int?,
  charged_cents: Int?,
}

MemberView is Json { writes_null = true }
MemberView is Row

pub data LineView is Json {
  summary: format.Flat<Summary>,
  with_copy: Int,
  waiting: Int,
  on_order: Int,
  members: List<MemberView>,
}

fn show_line(user: MaybeStaff<Text>, edit tx: Tx, id: Int) -> LineView {
  view(edit tx, access.visible_lines(user), access.visible_members(user), id)
}

pub fn view_for_staff(edit tx: Tx, staff: Staff<Text>, id: Int) -> LineView {
  view(edit tx, access.lines_for_staff(staff), access.members_for_staff(staff), id)
}

fn view(edit tx: Tx, lines: sql.Rows<Lines>, people: sql.Rows<Members>, id: Int) -> LineView {
  summary = error.found(tx.find<Summary>(summaries(lines), id))
  members = tx.all<MemberView>("""
    select member.id, member.name, held_copy.member_id is not null as has_copy,
      held_copy.printing_id, held_copy.price_cents as charged_cents
    from {access.readers_on(lines)}
      join {people} on member.id = reader.member_id
      left join {access.copies_on(lines)}
        on held_copy.line_id = reader.line_id and held_copy.member_id = reader.member_id
    where reader.line_id = {id} order by reader.id
    """)

  with_copy = members.count(member => member.has_copy)
  waiting = members.size - with_copy
  on_order = waiting - summary.unsourced
  LineView { summary: format.Flat(summary), with_copy, waiting, on_order, members }
}
