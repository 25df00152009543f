import keys
import tasks
import server/scenarios
import ./scenes {
  arrive, bookseller, column, join, leave, new_account, new_group, new_member, new_offer,
  remaining_of, retire, test_keys, with_shop,
}

with scenarios
with Keys, keys.KeyChecks = test_keys()

test "a line waits until the offers of one edition add up" {
  with_shop(shop => {
    _ = new_offer(shop.dee, shop.oxford_1969, 7)
    _ = new_offer(shop.fay, shop.loeb_1999, 11, 100)
    _ = shop.new_line(12)
    expect shop.ann.get("/lines").json_at("items.0.edition_id") == "null"

    _ = new_offer(shop.eli, shop.oxford_1990, 6)
    lines = shop.ann.get("/lines")
    expect column(lines, "edition_id") == [shop.oxford] and column(lines, "unsourced") == [0]
    expect [shop.dee, shop.eli, shop.fay].flat_map(dealer => remaining_of(dealer)) == [0, 1, 11]
  })
}

test "a withdrawn offer gets no orders" {
  with_shop(shop => {
    _ = shop.dee.post("/offers/{new_offer(shop.dee, shop.oxford_1969, 2)}/withdraw", "")
    _ = shop.new_line(2)
    expect column(shop.ann.get("/lines"), "unsourced") == [2]
  })
}

test "new copies go to the oldest line that they can cover" {
  with_shop(shop => {
    for size in [4, 2, 2] { _ = shop.new_line(size) }
    _ = new_offer(shop.dee, shop.oxford_1969, 3)
    expect column(shop.ann.get("/lines"), "unsourced") == [4, 0, 2]
  })
}

test "groups that open lines at once don't get the same copies" {
  with_shop(shop => {
    _ = new_offer(shop.dee, shop.oxford_1969, 5)
    ids = List.filled_by(3, _ => new_group(shop.ann, 2))
    expect tasks.map_index(3, i => shop.request_line(ids[i]).status()) == [201, 201, 201]
    expect column(shop.ann.get("/lines"), "unsourced").sorted() == [0, 0, 2]
    expect remaining_of(shop.dee) == [1]
  })
}

test "a line is for members of the organizer's own group, and there's one for each work" {
  with_shop(shop => {
    (group, empty, _) = (new_group(shop.ann, 2), new_group(shop.ann, 0), new_group(shop.ann, 1))
    path = "/groups/{group}/lines"
    expect shop.request_line(empty).status() == 400
    expect new_account("bo", "organizer").post(path, `{"work_id":1}`).status() == 404
    expect shop.ann.post(path, `{"work_id":99}`).status() == 404
    expect shop.ann.post(path, `{"work_id":1,"member_ids":[1,3]}`).status() == 404
    expect shop.ann.post(path, `{"work_id":1,"member_ids":[1,1]}`).status() == 409
    expect shop.ann.post(path, `{"work_id":1,"member_ids":[2]}`).int_at("unsourced") == 1
    expect shop.request_line(group).status() == 409
  })
}

test "a second line, a member who's put on twice and an empty group each have an error code" {
  with_shop(shop => {
    line_id = shop.new_line(1)
    second = shop.request_line(1)
    expect second.status() == 409 and second.contains("line_exists")
    twice = join(shop.ann, line_id, 1)
    expect twice.status() == 409 and twice.contains("already_reading")
    empty = shop.request_line(new_group(shop.ann, 0))
    expect empty.status() == 400 and empty.contains("no_members")
  })
}

test "a member who joins later gets the group's edition, though another is cheaper" {
  with_shop(shop => {
    _ = new_offer(shop.dee, shop.oxford_1969, 1)
    line_id = shop.new_line(1)
    _ = arrive("a", 1, shop.oxford_1969, 1)
    _ = new_offer(shop.eli, shop.oxford_1990, 5, 900)
    _ = new_offer(shop.fay, shop.loeb_1999, 5, 100)

    expect shop.add_newcomer(line_id) == 2
    expect join(shop.ann, line_id, 2).status() == 409
    expect shop.due() == [0, 1, 0]

    _ = new_group(shop.ann, 1)
    expect join(shop.ann, line_id, 3).status() == 404
  })
}

test "the copy of a member who drops out goes to a group that's waiting" {
  with_shop(shop => {
    _ = new_offer(shop.dee, shop.oxford_1969, 3)
    (first, second) = (shop.new_line(3), shop.new_line(1))
    expect leave(shop.ann, first, 2).status() == 204
    expect leave(shop.ann, first, 2).status() == 404
    orders = shop.dee.get("/orders")
    expect column(orders, "line_id") == [first, second] and column(orders, "due") == [2, 1]
  })
}

test "a group that shrinks can be covered by fewer copies" {
  with_shop(shop => {
    _ = new_offer(shop.dee, shop.oxford_1969, 2)
    _ = leave(shop.ann, shop.new_line(3), 1)
    expect shop.due() == [2, 0, 0]
  })
}

test "a member who has a copy can't drop out, and so be charged again" {
  with_shop(shop => {
    _ = new_offer(shop.dee, shop.oxford_1969, 2)
    line_id = shop.new_line(1)
    _ = arrive("a", 1, shop.oxford_1969, 1)
    expect leave(shop.ann, line_id, 1).status() == 409
    expect shop.charges(line_id) == [500]
  })
}

test "wherever a line is shown, it says whether a member has a retired printing" {
  with_shop(shop => {
    _ = new_offer(shop.dee, shop.oxford_1990, 2)
    (first, _) = (shop.new_line(1), shop.new_line(1))
    _ = arrive("a", 1, shop.oxford_1990, 1)
    _ = arrive("b", 2, shop.oxford_1969, 1)
    _ = retire(shop.oxford_1990)
    expect shop.request_line(new_group(shop.ann, 1)).json_at("has_retired_copy") == "false"
    for reader in [shop.ann, bookseller()] {
      lines = reader.get("/lines")
      expect [0, 1, 2].map(i => lines.json_at("items.{i}.has_retired_copy"))
        == ["true", "false", "false"]
    }

    // A newcomer waits, since no copy on offer would match.
    _ = new_offer(shop.eli, shop.oxford_1969, 9)
    joined = join(shop.ann, first, new_member(shop.ann, 1))
    expect joined.json_at("has_retired_copy") == "true" and joined.int_at("unsourced") == 1
  })
}
