// Reading groups and their members. A member is a name on the organizer's list, with no account.
import error
import json { Json }
import sql { Row }
import server/db { Page, Tx }
import server/http { Created, MaybeStaff }
import server/row
import server/row_ids { Id }
import server/verbs { Verbs }
import ./access { Groups, Members, Organizer }
import ./fields { Named, Paging }

pub fn add_routes(edit router: http.Router<Text>) {
  router.change("POST /groups", add_group)
  router.read("GET /groups", list_groups)
  router.change("POST /groups/:id/members", add_member)
  router.query("GET /groups/:id/members", list_members)
}

// All of a group's members are loaded for each change to one of its lines.
pub const max_members = 500

pub data Group is Json, Row { id: Id<Groups>, organizer_id: Int, name: Text }
data Member is Json, Row { id: Id<Members>, name: Text }

fn add_group(organizer: Organizer, edit tx: Tx, new: Named) -> Created<Group> {
  Created(
    row.required(
      tx.execute_one<Group>(
        "insert into {organizer.groups()} (name) values ({new.name}) returning *"
      )
    )
  )
}

fn list_groups(user: MaybeStaff<Text>, paging: Paging) -> Page<Group> {
  db.page<Group>(access.visible_groups(user), "id", paging.page())
}

fn add_member(organizer: Organizer, edit tx: Tx, id: Int, new: Named) -> Created<Member> {
  _ = error.found(tx.find_for_update<Group>(organizer.groups(), id))
  members = organizer.members_of(id)
  if row.required(tx.one<Int>("select count(*) from {members}")) >= max_members {
    fail error.conflict("The group has as many members as it may.", code: "group_full")
  }

  Created(
    row.required(
      tx.execute_one<Member>("insert into {members} (name) values ({new.name}) returning *")
    )
  )
}

fn list_members(user: MaybeStaff<Text>, edit tx: Tx, id: Int, paging: Paging) -> Page<Member> {
  _ = error.found(tx.find<Group>(access.visible_groups(user), id))
  tx.page<Member>(access.visible_members(user).where("group_id = {id}"), "id", paging.page())
}
