import keys
import sql
import server/scenarios
import server/test_db
import ./scenes { arrive, new_offer, test_keys, with_server, with_shop }

with scenarios
with Keys, keys.KeyChecks = test_keys()

// Members 1 and 2 are on line 1. The first has a copy, and the second's is on order.
fn expect_refused(rule: Str, statements: [sql.Statement]) {
  with_shop(shop => {
    _ = new_offer(shop.dee, shop.oxford_1969, 3)
    _ = shop.new_line(2)
    _ = arrive("a", 1, shop.oxford_1990, 1)
    with db.Pool = db.new_pool(), db.Db = test_db.of_scene() {
      db.transaction(tx => {
        for statement in statements { tx.execute(statement) }
      }) catch e {
        // This compares the whole name, since a rule's name may contain that of one that was
        // dropped.
        expect "{e.detail()}".trim_suffix(")").ends_with(" {rule}")
        return
      }
    }

    panic("the database took a write that breaks {rule}")
  })
}

// If this fails, bring database_rules.stet up to date as well as this list.
test "the rules in force are just those of database_rules.stet" {
  with_server(() => {
    in_force = test_db.rows("""
      select substr(proname, length('st_rule_') + 1) from pg_proc
      where starts_with(proname, 'st_rule_') order by proname
      """)
    expect in_force.filter_map(row => row[0]) == [
      "arrivals_add_up_across_lines", "charge_is_kept_or_returned", "charge_never_changes",
      "copies_are_one_edition", "line_adds_up", "offer_is_not_overdrawn", "order_keeps_its_edition",
      "orders_are_one_edition", "orders_suit_retired", "remaining_adds_up_with_right_copies",
      "retired_is_not_mixed", "retired_is_not_offered", "return_is_final", "return_is_kept",
      "right_parcel_cuts_excess", "switch_covers_everyone",
    ]
  })
}

test "the database refuses a second edition" {
  expect_refused("copies_are_one_edition", ["update printing set edition_id = 2 where id = 2"])
  expect_refused("orders_are_one_edition", ["update printing set edition_id = 2 where id = 1"])
}

test "the database refuses to change an order's edition, short of a merge" {
  expect_refused("order_keeps_its_edition", ["update dealer_order set edition_id = 2"])
}

test "the database refuses an order that nobody needs, or that wasn't offered" {
  expect_refused("line_adds_up", ["delete from reader where member_id = 2"])
  expect_refused("offer_is_not_overdrawn", [
    "update dealer_order set ordered = 4",
    "update offer set remaining = 0",
  ])
  expect_refused("remaining_adds_up_with_right_copies", ["update offer set remaining = 2"])
}

test "the database refuses a parcel that leaves its dealer asked for the same copies" {
  expect_refused("right_parcel_cuts_excess", [
    """
      insert into dealer_order (
        line_id, number, work_id, offer_id, dealer_id, printing_id, edition_id, price_cents, status,
        ordered, due, released, deadline)
      select line_id, 1, work_id, offer_id, dealer_id, printing_id, 1, 500, 'canceled', 2, 0, 2, now()
      from dealer_order
      """,
    "update dealer_order set received = 2 where id = 2",
    "insert into arrival (order_id, printing_id, copies, spare, arrived_at) values (2, 1, 2, 2, now())",
    "update offer set remaining = 0",
  ])
}

test "the database refuses more right or wrong copies than were ordered, or any that are still due" {
  expect_refused("right_copies_fit", [
    "update dealer_order set status = 'delivered', due = 0, received = 3",
  ])
  expect_refused("wrong_copies_fit", [
    "update dealer_order set status = 'delivered', due = 0, received = 4, received_wrong = 3",
  ])
  expect_refused("due_has_not_come", ["update dealer_order set received = 2, received_wrong = 1"])
}

test "the database refuses an offer, an order or a copy that a retired printing rules out" {
  withdraw_all: sql.Statement = "update offer set is_withdrawn = true"
  expect_refused("orders_suit_retired", ["update printing set is_retired = true where id = 2"])
  expect_refused("orders_suit_retired", [
    "update printing set is_retired = true where id = 1",
    withdraw_all,
  ])
  expect_refused("retired_is_not_offered", [
    "update printing set is_retired = true where id = 3",
    "update offer set printing_id = 3",
  ])
  for id in [1, 2] {
    expect_refused("retired_is_not_mixed", [
      "update printing set is_retired = true where id = {id}",
      withdraw_all,
      "update dealer_order set status = 'delivered', due = 0, received = 2",
      """
        insert into held_copy (line_id, member_id, order_id, printing_id, price_cents)
        values (1, 2, 1, 1, 500)
        """,
    ])
  }
}

test "the database refuses a stored token for the first bookseller" {
  expect_refused("admin_has_no_stored_token", ["update account set token_hash = 'x' where id = 1"])
}

test "the database refuses a second charge, a changed one, and a copy that's unaccounted for" {
  expect_refused("charged_once", ["insert into held_copy select * from held_copy"])
  expect_refused("charge_never_changes", ["update held_copy set price_cents = 1"])
  expect_refused("arrivals_add_up_across_lines", ["update arrival set spare = 1"])
  expect_refused("charge_is_kept_or_returned", [
    "delete from held_copy",
    "update line set unsourced = 1",
    "update arrival set spare = 1",
  ])
}

test "the database refuses a spare that's given and stays on the shelf, or that wasn't there" {
  // The order has a second copy, which is spare, and a second line has a member who's waiting.
  spare_and_line: List<sql.Statement> = [
    "update dealer_order set status = 'delivered', due = 0, received = 2",
    "insert into arrival (order_id, printing_id, copies, spare, arrived_at) values (1, 1, 1, 1, now())",
    "update line set unsourced = 1",
    "insert into reading_group (organizer_id, name) values (2, 'Second')",
    "insert into member (group_id, name) values (2, 'Julia')",
    "insert into line (group_id, work_id, edition_id) values (2, 1, 1)",
    "insert into reader (line_id, member_id) values (2, 3)",
  ]
  give: List<sql.Statement> = [
    """
      insert into held_copy (line_id, member_id, order_id, printing_id, price_cents)
      values (2, 3, 1, 1, 500)
      """,
  ]
  expect_refused("arrivals_add_up_across_lines", spare_and_line + give)
  expect_refused(
    "arrival_check",
    spare_and_line + give + ["update arrival set spare = spare - 1 where id = 1"],
  )
}

// These take back the first member's copy, which is of printing 2 and was charged at 500.
fn returning(
  member: Int,
  printing: Int,
  cents: Int,
  reason: Str = "damaged",
) -> List<sql.Statement> {
  [
    """
      insert into returned_copy (
        line_id, member_id, order_id, printing_id, credited_cents, reason, returned_at)
      select 1, {member}, 1, {printing}, {cents}, {reason}, changed_at from work
      """,
    "delete from held_copy",
    "update line set unsourced = 1",
  ]
}

test "the database refuses a return that isn't of just the copy that was lost, or is made twice" {
  for wrong in [returning(2, 2, 500), returning(1, 1, 500), returning(1, 2, 499)] {
    expect_refused("charge_is_kept_or_returned", wrong)
  }

  expect_refused(
    "charge_is_kept_or_returned",
    returning(1, 2, 500) + ["update work set changed_at = changed_at + interval '1 second'"],
  )
  expect_refused("arrivals_add_up_across_lines", returning(1, 2, 500) + returning(1, 2, 500))
  expect_refused("arrivals_add_up_across_lines", returning(1, 2, 500)[..1])
}

test "the database refuses to change or remove a return" {
  expect_refused(
    "return_is_final",
    returning(1, 2, 500) + ["update returned_copy set reason = 'leaving'"],
  )
  expect_refused(
    "return_is_kept",
    returning(1, 2, 500) + returning(1, 2, 500) + ["delete from returned_copy where id = 2"],
  )
}

test "the database refuses a switch that takes a copy back and doesn't order another" {
  expect_refused("switch_covers_everyone", returning(1, 2, 500, "switched"))
}
