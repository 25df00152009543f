// Each test starts the server on rows that the first release could have left.
import keys
import sql { Statement }
import server/db { Schema }
import server/scenarios { becomes_true, start, wait }
import server/test_db
import ./database
import ./main
import ./scenes { arrive, bookseller, column, give_spare, move, remaining_of, take_back, test_keys }

with scenarios
with Keys, keys.KeyChecks = test_keys()

const steps_at_first_release = 18

// An edition's id is unlike its first printing's, so that a step can't take one for the other.
const loeb = 1
const oxford = 2
const oxford_1969 = 1
const oxford_1972 = 2
const loeb_1999 = 3

// Group 1 has member 1, and group 2 has member 2.
const catalog_and_groups: Sql = """
  insert into work (title) values ('Aeneid');
  insert into edition (work_id, name) values (1, 'Loeb'), (1, 'Oxford');
  insert into printing (work_id, edition_id, name) values (1, 2, '1969'), (1, 2, '1972'), (1, 1, '1999');
  insert into reading_group (organizer_id, name) values (1, 'First'), (1, 'Second');
  insert into member (group_id, name) values (1, 'Marcus'), (2, 'Julia')
  """

// The rows only keep the database's rules once they're all there, so they're one transaction.
fn with_upgrade_of(rows: [Statement], scene: fn()) {
  old_steps = database.Migrations.steps[..steps_at_first_release]
  test_db.run(main.main, old_steps, autostart: false, inserts: [catalog_and_groups], () => {
    with db.Pool = db.new_pool(), db.Db = test_db.of_scene() {
      db.transaction(tx => {
        for row in rows { tx.execute(row) }
        tx.execute(
          "update work set next_deadline = (select min(deadline) from dealer_order where due > 0)"
        )
      })
    }

    start([])  // This returns before the migrations have run.
    expect becomes_true(1m, () => bookseller().get("/works").end is :status(200))
    scene()
  })
}

// A line has the same id as its group.
fn old_line(id: Int, edition: Int? = oxford, unsourced: Int = 0) -> Statement {
  "insert into line (group_id, work_id, edition_id, unsourced) values ({id}, 1, {edition}, {unsourced})"
}

// Puts the group's member on the line.
fn old_reader(line: Int) -> Statement {
  "insert into reader (line_id, member_id) values ({line}, {line})"
}

// Gives that member a copy, from the line's order.
fn old_copy(line: Int) -> Statement {
  "insert into held_copy values ({line}, {line}, 0, {oxford_1969}, 500)"
}

fn old_offer(copies: Int, remaining: Int, cents: Int = 500) -> Statement {
  """
    insert into offer (dealer_id, work_id, printing_id, price_cents, copies, remaining, made_at)
    values (1, 1, {oxford_1969}, {cents}, {copies}, {remaining}, now())
    """
}

// The line's only order, which is number 0 on it, and is from the first offer.
fn old_order(
  line: Int,
  status: Str,
  ordered: Int,
  due: Int = 0,
  released: Int = 0,
  received: Int = 0,
) -> Statement {
  """
    insert into dealer_order (
      line_id, number, work_id, offer_id, dealer_id, printing_id, price_cents, status, ordered, due,
      released, received, deadline)
    values (
      {line}, 0, 1, 1, 1, {oxford_1969}, 500, {status}, {ordered}, {due}, {released}, {received},
      now() + interval '2 days')
    """
}

fn old_parcel(order: Int, copies: Int, spare: Int, printing: Int = oxford_1969) -> Statement {
  """
    insert into arrival (order_id, printing_id, copies, spare, arrived_at)
    values ({order}, {printing}, {copies}, {spare}, now())
    """
}

// Line 1 has nobody on it. Its order gave its copies back, and then as many came.
fn given_back_and_arrived(copies: Int, printing: Int = oxford_1969) -> List<Statement> {
  [
    old_line(1, edition: none),
    old_order(line: 1, status: "canceled", ordered: copies, released: copies, received: copies),
    old_parcel(order: 1, copies: copies, spare: copies, printing: printing),
  ]
}

// The line's order has come in full. Its member has one of the copies, and the rest are spare.
fn delivered(line: Int, order: Int, copies: Int) -> List<Statement> {
  [
    old_reader(line),
    old_order(line: line, status: "delivered", ordered: copies, received: copies),
    old_parcel(order: order, copies: copies, spare: copies - 1),
    old_copy(line),
  ]
}

test "an upgrade takes copies off offer that had arrived after their order gave them back" {
  offer = old_offer(copies: 3, remaining: 3)
  with_upgrade_of([offer, offer] + given_back_and_arrived(2), () => {
    expect remaining_of(bookseller()) == [1, 3]
  })
}

test "a parcel from before an upgrade counts as right, whatever was in it" {
  rows = [old_offer(copies: 3, remaining: 3)] + given_back_and_arrived(2, loeb_1999)
  with_upgrade_of(rows, () => {
    expect arrive("a", 1, oxford_1969, 1).contains("too_many_copies")
    expect arrive("b", 1, loeb_1999, 2).status() == 201
    expect remaining_of(bookseller()) == [1]
  })
}

test "an upgrade replaces an order for a copy that had come, and its dealer hasn't fallen short" {
  offers = [old_offer(copies: 1, remaining: 0), old_offer(copies: 1, remaining: 1, cents: 600)]
  ordered_again = [
    old_line(2),
    old_reader(2),
    old_order(line: 2, status: "placed", ordered: 1, due: 1),
  ]
  with_upgrade_of(offers + given_back_and_arrived(1) + ordered_again, () => {
    wait(3s)
    orders = bookseller().get("/orders?line_id=2")
    expect column(orders, "price_cents") == [500, 600]
    expect column(orders, "due") == [0, 1] and orders.text_at("items.0.status") == "canceled"
  })
}

test "a copy that was handed out before an upgrade can be taken back" {
  rows = [old_offer(copies: 1, remaining: 0), old_line(1)] + delivered(line: 1, order: 1, copies: 1)
  with_upgrade_of(rows, () => {
    expect take_back("a", 1, 1, "damaged").int_at("credited_cents") == 500
  })
}

// Both orders are number 0 on their lines, and their ids are the other way round from the lines'.
test "an upgrade keeps each copy with the order that it came for, and its spares can be given" {
  rows = [old_offer(copies: 3, remaining: 0), old_line(1), old_line(2)]
    + delivered(line: 2, order: 1, copies: 1)
    + delivered(line: 1, order: 2, copies: 2)
  with_upgrade_of(rows, () => {
    expect take_back("a", 1, 1, "damaged").int_at("order_id") == 2
    expect take_back("b", 2, 2, "damaged").int_at("order_id") == 1
    expect give_spare("c", 2, 2, 2).int_at("members.0.charged_cents") == 500
  })
}

// The order's line has moved on to Loeb, and is short.
test "an order from before an upgrade counts as placed where its printing was then filed" {
  rows = [
    old_offer(copies: 2, remaining: 0),
    old_line(1, edition: loeb, unsourced: 1),
    old_reader(1),
    old_order(line: 1, status: "lapsed", ordered: 2),
  ]
  with_upgrade_of(rows, () => {
    expect move(oxford_1969, loeb).status() == 200
    expect arrive("a", 1, loeb_1999, 1).int_at("spare") == 1
    expect arrive("b", 1, oxford_1972, 1).int_at("spare") == 0
  })
}

test "an upgrade ends a token that the first bookseller had beside ADMIN_TOKEN, and no other" {
  tokens: List<Statement> = [
    "update account set token_hash = 'first'",
    "insert into account (name, role, token_hash) values ('Dee', 'dealer', 'second')",
  ]
  with_upgrade_of(tokens, () => {
    expect test_db.rows("select id from account where token_hash is not null") == [[some("2")]]
  })
}
