import keys
import server/scenarios { TestClient, anonymous }
import ./scenes { new_account, bookseller, test_keys, with_server, with_token }

with scenarios
with Keys, keys.KeyChecks = test_keys()

test "only a bookseller adds accounts and hands out tokens" {
  with_server(() => {
    ann = new_account("ann", each("organizer", "dealer"))
    new = `{"name":"bo","role":"bookseller"}`
    expect anonymous().post("/accounts", new).status() == 401
    expect ann.post("/accounts", new).status() == 403
    expect ann.post("/accounts/2/token", "").status() == 403
  })
}

test "the health check needs no token, and the catalog does" {
  with_server(() => {
    expect anonymous().get("/healthz").status() == 200 and anonymous().get("/works").status() == 401
  })
}

test "a new token ends the last one" {
  with_server(() => {
    ann = new_account("ann", "bookseller")
    new = `{"name":"bo","role":"dealer"}`
    expect ann.post("/accounts", new).status() == 201
    expect bookseller().post("/accounts/2/token", "").status() == 201
    expect ann.post("/accounts", new).status() == 401
  })
}

test "the first bookseller isn't told that ADMIN_TOKEN has been replaced" {
  with_server(() => {
    refused = bookseller().post("/accounts/1/token", "")
    expect refused.status() == 409 and refused.contains("token_is_a_setting")
    expect bookseller().get("/arrivals").status() == 200
  })
}

test "whoever's token is asked for, just one of theirs works afterward" {
  with_server(() => {
    owners =
      [bookseller()] + ["bookseller", "organizer", "dealer"].map(role => new_account(role, role))
    at = each(0..4)
    reply = owners[1].post("/accounts/{at + 1}/token", "")
    var holders: List<TestClient> = [owners[at]]
    if reply.status() == 201 { holders.push(with_token("new", reply.text_at("token"))) }
    expect holders.count(holder => holder.get("/works").status() == 200) == 1
  })
}
