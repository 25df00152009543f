// What the scenes share. Each runs the real server beside an empty database, on a simulated network
// and clock.
import json
import keys { FakeKeys }
import server/db { Schema }
import server/scenarios { Reply, TestClient, as_user, kill, move_clock, start, wait }
import server/test_db
import ./database
import ./main

const admin_token: Str = "the admin's token for tests"

// The test database accepts any client, so its password is empty.
pub fn test_keys() -> FakeKeys {
  FakeKeys.with_keys([("DATABASE_URL", "".bytes), ("ADMIN_TOKEN", admin_token.bytes)])
}

pub fn with_server(scene: fn()) { test_db.run(main.main, database.Migrations.steps, scene) }

pub fn with_token(name: Str, token: Str) -> TestClient {
  as_user(name).with_header("authorization", "Bearer {token}")
}

pub fn bookseller() -> TestClient { with_token("admin", admin_token) }

pub fn new_account(name: Str, role: Str) -> TestClient {
  body = json.object().text("name", name).text("role", role).finish()
  id = bookseller().post("/accounts", body).int_at("id")
  with_token(name, bookseller().post("/accounts/{id}/token", "").text_at("token"))
}

pub fn created_id(reply: Reply) -> Int {
  expect reply.status() == 201
  reply.int_at("id")
}

pub fn named(name: Str) -> Text { json.object().text("name", name).finish() }

pub fn new_work(title: Str) -> Int {
  created_id(bookseller().post("/works", json.object().text("title", title).finish()))
}

pub fn new_edition(work: Int, name: Str) -> Int {
  created_id(bookseller().post("/works/{work}/editions", named(name)))
}

pub fn new_printing(edition: Int) -> Int {
  created_id(bookseller().post("/editions/{edition}/printings", named("A printing")))
}

pub fn new_member(organizer: TestClient, group: Int, name: Str = "Newcomer") -> Int {
  created_id(organizer.post("/groups/{group}/members", named(name)))
}

pub fn new_group(organizer: TestClient, size: Int) -> Int {
  group = created_id(organizer.post("/groups", named("Latin circle")))
  for n in 1..=size { _ = new_member(organizer, group, "Member {n}") }
  group
}

pub fn offer_json(printing: Int, copies: Int, cents: Int) -> Text {
  json.object()
    .int("printing_id", printing)
    .int("copies", copies)
    .int("price_cents", cents)
    .finish()
}

pub fn new_offer(dealer: TestClient, printing: Int, copies: Int, cents: Int = 500) -> Int {
  created_id(dealer.post("/offers", offer_json(printing, copies, cents)))
}

// One work in two editions, with an organizer and three dealers. The Oxford edition has two
// printings.
pub data Shop {
  work: Int,
  oxford: Int,
  oxford_1969: Int,
  oxford_1990: Int,
  loeb: Int,
  loeb_1999: Int,
  ann: TestClient,
  dee: TestClient,
  eli: TestClient,
  fay: TestClient,
}

pub fn new_shop() -> Shop {
  work = new_work("Aeneid")
  (oxford, loeb) = (new_edition(work, "Oxford"), new_edition(work, "Loeb"))
  Shop {
    work,
    oxford,
    oxford_1969: new_printing(oxford),
    oxford_1990: new_printing(oxford),
    loeb,
    loeb_1999: new_printing(loeb),
    ann: new_account("ann", "organizer"),
    dee: new_account("dee", "dealer"),
    eli: new_account("eli", "dealer"),
    fay: new_account("fay", "dealer"),
  }
}

pub fn with_shop(scene: fn(Shop)) { with_server(() => scene(new_shop())) }

pub fn Shop.request_line(self, group: Int) -> Reply {
  @ann.post("/groups/{group}/lines", json.object().int("work_id", @work).finish())
}

// Opens a line for a new group of this size.
pub fn Shop.new_line(self, size: Int) -> Int { created_id(@request_line(new_group(@ann, size))) }

pub fn join(organizer: TestClient, line: Int, member: Int) -> Reply {
  organizer.post("/lines/{line}/members", json.object().int("member_id", member).finish())
}

pub fn leave(organizer: TestClient, line: Int, member: Int) -> Reply {
  organizer.delete("/lines/{line}/members/{member}")
}

// Adds a member to the line's group, puts them on the line, and returns their id.
pub fn Shop.add_newcomer(self, line: Int) -> Int {
  member = new_member(@ann, @ann.get("/lines/{line}").int_at("group_id"))
  expect join(@ann, line, member).status() == 201
  member
}

// How many copies are left of each of the dealer's offers.
pub fn remaining_of(dealer: TestClient) -> List<Int> { column(dealer.get("/offers"), "remaining") }

pub fn column(page: Reply, field: Str) -> List<Int> {
  List.filled_by(page.int_at("items.size"), i => page.int_at("items.{i}.{field}"))
}

// How many copies Dee, Eli and Fay each owe.
pub fn Shop.due(self) -> List<Int> {
  [@dee, @eli, @fay].map(dealer => column(dealer.get("/orders"), "due").sum())
}

// Each of the line's orders, oldest first, as its dealer's name and what that dealer sees of it.
pub fn Shop.orders(self, line: Int) -> List<Text> {
  var found = List<(Int, Text)>()
  for (name, dealer) in [("Dee", @dee), ("Eli", @eli), ("Fay", @fay)] {
    page = dealer.get("/orders?line_id={line}")
    for i, id in column(page, "id") {
      (cents, due) = (page.int_at("items.{i}.price_cents"), page.int_at("items.{i}.due"))
      status = page.text_at("items.{i}.status")
      found.push((id, "{name} at {cents}: {status}, {due} due"))
    }
  }

  found.sorted().map(order => order.1)
}

pub fn accept(dealer: TestClient, order: Int, copies: Int) -> Reply {
  dealer.post("/orders/{order}/accept", json.object().int("copies", copies).finish())
}

pub fn refuse(dealer: TestClient, order: Int) -> Reply { dealer.post("/orders/{order}/refuse", "") }

pub fn retire(printing: Int) -> Reply { bookseller().post("/printings/{printing}/retire", "") }

fn post_edition(path: Str, edition: Int) -> Reply {
  bookseller().post(path, json.object().int("edition_id", edition).finish())
}

pub fn merge(edition: Int, into: Int) -> Reply { post_edition("/editions/{edition}/merge", into) }

pub fn move(printing: Int, to: Int) -> Reply { post_edition("/printings/{printing}/move", to) }

pub fn switch(line: Int, edition: Int) -> Reply { post_edition("/lines/{line}/switch", edition) }

// Time passes quickest while the server is off.
pub fn restart_after(time: Duration) {
  kill()
  wait(time)
  start([])
}

// Runs `step` while the clock is wrong, as on one copy of the server, or before a correction.
pub fn with_clock_off(by: Duration, step: fn()) {
  move_clock(by)
  step()
  move_clock(-by)
}

// Each parcel needs a `key` of its own.
pub fn arrive(key: Str, order: Int, printing: Int, copies: Int) -> Reply {
  body = json.object().int("printing_id", printing).int("copies", copies).finish()
  bookseller().with_header("idempotency-key", key).post("/orders/{order}/arrivals", body)
}

pub fn return_json(member: Int, reason: Str) -> Text {
  json.object().int("member_id", member).text("reason", reason).finish()
}

// So does each return.
pub fn take_back(key: Str, line: Int, member: Int, reason: Str) -> Reply {
  bookseller()
    .with_header("idempotency-key", key)
    .post("/lines/{line}/returns", return_json(member, reason))
}

pub fn spare_json(member: Int, arrival: Int) -> Text {
  json.object().int("member_id", member).int("arrival_id", arrival).finish()
}

// And each spare that's given.
pub fn give_spare(key: Str, line: Int, member: Int, arrival: Int) -> Reply {
  bookseller()
    .with_header("idempotency-key", key)
    .post("/lines/{line}/spares", spare_json(member, arrival))
}

// What each of the line's members has been charged, if they have a copy.
pub fn Shop.charges(self, line: Int) -> List<Int?> {
  view = @ann.get("/lines/{line}")
  List.filled_by(
    view.int_at("members.size"),
    i => view.json_at("members.{i}.charged_cents").to_int(),
  )
}
