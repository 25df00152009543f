import keys
import tasks
import server/scenarios
import ./scenes { bookseller, named, new_account, new_group, test_keys, with_server }

with scenarios
with Keys, keys.KeyChecks = test_keys()

test "a group is seen by its organizer and the bookseller, and changed by its organizer" {
  with_server(() => {
    (ann, bo) = (new_account("ann", "organizer"), new_account("bo", "organizer"))
    members = "/groups/{new_group(ann, 2)}/members"
    for reader in [ann, bookseller()] {
      expect reader.get("/groups").int_at("items.size") == 1
      expect reader.get(members).text_at("items.1.name") == "Member 2"
    }

    expect bo.get("/groups").int_at("items.size") == 0
    expect bo.get(members).status() == 404 and bo.post(members, named("Bo")).status() == 404

    dealer = new_account("dee", "dealer")
    expect dealer.get(members).status() == 404
    expect dealer.post("/groups", named("Dealers")).status() == 403
  })
}

test "of two members who are added at once, only one gets a group's last place" {
  set_time_limit(120s)
  with_server(() => {
    ann = new_account("ann", "organizer")
    members = "/groups/{new_group(ann, max_members - 1)}/members"
    expect tasks.map_index(2, _ => ann.post(members, named("Last")).status()).sorted() == [201, 409]
  })
}
