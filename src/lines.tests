import keys
import tasks
import server/scenarios
import ./scenes { column, new_account, new_group, new_offer, remaining_of, test_keys, with_shop }

with scenarios
with Keys, keys.KeyChecks = test_keys()

test "a line waits until the offers of one edition add up" {
  with_shop(shop => {
    _ = new_offer(shop.dee, shop.oxford_1969, 7)
    _ = new_offer(shop.fay, shop.loeb_1999, 11, 100)
    _ = shop.new_line(12)
    expect shop.ann.get("/lines").json_at("items.0.edition_id") == "null"

    _ = new_offer(shop.eli, shop.oxford_1990, 6)
    lines = shop.ann.get("/lines")
    expect column(lines, "edition_id") == [shop.oxford] and column(lines, "unsourced") == [0]
    expect [shop.dee, shop.eli, shop.fay].flat_map(dealer => remaining_of(dealer)) == [0, 1, 11]
  })
}

test "a withdrawn offer gets no orders" {
  with_shop(shop => {
    _ = shop.dee.post("/offers/{new_offer(shop.dee, shop.oxford_1969, 2)}/withdraw", "")
    _ = shop.new_line(2)
    expect column(shop.ann.get("/lines"), "unsourced") == [2]
  })
}

test "new copies go to the oldest line that they can cover" {
  with_shop(shop => {
    for size in [4, 2, 2] { _ = shop.new_line(size) }
    _ = new_offer(shop.dee, shop.oxford_1969, 3)
    expect column(shop.ann.get("/lines"), "unsourced") == [4, 0, 2]
  })
}

test "groups that open lines at once don't get the same copies" {
  with_shop(shop => {
    _ = new_offer(shop.dee, shop.oxford_1969, 5)
    ids = List.filled_by(3, _ => new_group(shop.ann, 2))
    expect tasks.map_index(3, i => shop.request_line(ids[i]).status()) == [201, 201, 201]
    expect column(shop.ann.get("/lines"), "unsourced").sorted() == [0, 0, 2]
    expect remaining_of(shop.dee) == [1]
  })
}

test "a line is for members of the organizer's own group, and there's one for each work" {
  with_shop(shop => {
    (group, empty, _) = (new_group(shop.ann, 2), new_group(shop.ann, 0), new_group(shop.ann, 1))
    path = "/groups/{group}/lines"
    expect shop.request_line(empty).status() == 400
    expect new_account("bo", "organizer").post(path, `{"work_id":1}`).status() == 404
    expect shop.ann.post(path, `{"work_id":99}`).status() == 404
    expect shop.ann.post(path, `{"work_id":1,"member_ids":[1,3]}`).status() == 404
    expect shop.ann.post(path, `{"work_id":1,"member_ids":[1,1]}`).status() == 409
    expect shop.ann.post(path, `{"work_id":1,"member_ids":[2]}`).int_at("unsourced") == 1
    expect shop.request_line(group).status() == 409
  })
}
