// The database's history, as the steps that made its tables. For the rules that hold today, read
// database_rules.stet. Each rule that's written out here has since been dropped.
import server/db
import server/db_rules
import server/idempotency_sql
import server/jobs_sql
import ./database_rules as rules

pub type Migrations {}

// At startup the server runs any of these that it hasn't run before. To change a table, add a step
// at the end, and never edit one that has run.
pub Migrations is db.Schema {
  steps = [
    // Another app has another id, so neither starts on the other's database.
    db.app_id("a2a6b9359ca6449c"),
    idempotency_sql.create_table,
    db.step(
      "create_account",
      """
        create table account (
          id bigserial primary key,
          name text not null,
          role text not null check (role in ('dealer', 'organizer', 'bookseller')),
          token_hash bytea unique);
        insert into account (name, role) values ('admin', 'bookseller')
        """,
    ),
    db.step(
      "create_catalog",
      """
        create table work (id bigserial primary key, title text not null);
        create table edition (
          id bigserial primary key,
          work_id bigint not null references work,
          name text not null,
          unique (work_id, id));
        create table printing (
          id bigserial primary key,
          work_id bigint not null,
          edition_id bigint not null,
          name text not null,
          unique (work_id, id),
          foreign key (work_id, edition_id) references edition (work_id, id))
        """,
    ),
    db.step(
      "create_groups",
      """
        create table reading_group (
          id bigserial primary key,
          organizer_id bigint not null references account,
          name text not null);
        create index group_by_organizer on reading_group (organizer_id, id);
        create table member (
          id bigserial primary key,
          group_id bigint not null references reading_group,
          name text not null,
          unique (group_id, id))
        """,
    ),
    db.step(
      "create_offer",
      """
        create table offer (
          id bigserial primary key,
          dealer_id bigint not null references account,
          work_id bigint not null,
          printing_id bigint not null,
          price_cents bigint not null check (price_cents >= 0),
          copies bigint not null check (copies > 0),
          remaining bigint not null check (remaining between 0 and copies),
          is_withdrawn boolean not null default false,
          made_at timestamptz not null,
          foreign key (work_id, printing_id) references printing (work_id, id));
        create index offer_by_dealer on offer (dealer_id, id);
        create index offer_by_work on offer (work_id, id);
        create index offer_by_printing on offer (printing_id);
        create index open_offer on offer (work_id) where remaining > 0 and not is_withdrawn
        """,
    ),
    db.step(
      "create_lines",
      """
        create table line (
          id bigserial primary key,
          group_id bigint not null references reading_group,
          work_id bigint not null references work,
          edition_id bigint,
          unsourced bigint not null default 0 check (unsourced >= 0),
          unique (group_id, work_id),
          foreign key (work_id, edition_id) references edition (work_id, id));
        create index line_by_edition on line (edition_id);
        create index short_line on line (work_id, id) where unsourced > 0;
        create table reader (
          id bigserial primary key,
          line_id bigint not null references line,
          member_id bigint not null references member,
          unique (line_id, member_id));
        create table dealer_order (
          id bigserial primary key,
          line_id bigint not null references line,
          number bigint not null,
          work_id bigint not null references work,
          offer_id bigint not null references offer,
          dealer_id bigint not null references account,
          printing_id bigint not null references printing,
          price_cents bigint not null,
          status text not null,
          ordered bigint not null check (ordered > 0),
          due bigint not null check (due >= 0),
          released bigint not null default 0 check (released >= 0),
          deadline timestamptz not null,
          unique (line_id, number),
          check (due + released <= ordered),
          constraint open_while_due check ((status in ('placed', 'accepted')) = (due > 0)));
        create index order_by_dealer on dealer_order (dealer_id, id);
        create index order_by_offer on dealer_order (offer_id);
        create index order_by_printing on dealer_order (printing_id)
        """,
    ),
    db.step("add_fell_short_at", "alter table dealer_order add fell_short_at timestamptz"),
    jobs_sql.create_calls_table,
    db.step(
      "add_next_deadline",
      """
        alter table work add next_deadline timestamptz;
        create index work_by_deadline on work (next_deadline, id) where next_deadline is not null;
        create index open_order on dealer_order (work_id, deadline) where due > 0
        """,
    ),
    db.step(
      "create_arrivals",
      """
        alter table dealer_order
          add received bigint not null default 0 check (received >= 0),
          add check (due + received <= ordered);
        create table arrival (
          id bigserial primary key,
          order_id bigint not null references dealer_order,
          printing_id bigint not null references printing,
          copies bigint not null check (copies > 0),
          spare bigint not null check (spare between 0 and copies),
          arrived_at timestamptz not null);
        create index arrival_by_order on arrival (order_id);
        create index spare_arrival on arrival (id) where spare > 0;
        create table held_copy (
          line_id bigint not null,
          member_id bigint not null,
          order_number bigint not null,
          printing_id bigint not null references printing,
          price_cents bigint not null,
          constraint charged_once primary key (line_id, member_id),
          foreign key (line_id, member_id) references reader (line_id, member_id),
          foreign key (line_id, order_number) references dealer_order (line_id, number));
        create index held_copy_by_printing on held_copy (printing_id)
        """,
    ),
    rules.copies_are_one_edition,
    rules.orders_are_one_edition,
    rules.line_adds_up,
    db_rules.always(
      "offer_adds_up",
      "offer",
      """
        remaining = copies
          - (select coalesce(sum(ordered - released), 0) from dealer_order where offer_id = offer.id)
        """,
    ),
    db_rules.always(
      "arrivals_add_up",
      "dealer_order",
      """
        received = (select coalesce(sum(spare), 0) from arrival where order_id = dealer_order.id)
          + (select count(*) from held_copy
            where line_id = dealer_order.line_id and order_number = dealer_order.number)
        """,
    ),
    db_rules.on_update("charge_is_final", "held_copy", "false"),
    db_rules.on_delete("charge_is_kept", "held_copy", "false"),
    // A copy that has arrived is no longer on offer, even if its order had given it back.
    db_rules.drop("offer_adds_up"),
    db.step(
      "take_received_copies_off_offer",
      """
        update offer
        set remaining = greatest(0, copies - (
          select sum(greatest(ordered - released, received)) from dealer_order
          where offer_id = offer.id))
        where id in (select offer_id from dealer_order where received > ordered - released)
        """,
    ),
    rules.offer_is_not_overdrawn,
    db_rules.always(
      "remaining_adds_up",
      "offer",
      """
        remaining = greatest(0, copies - (
          select coalesce(sum(greatest(ordered - released, received)), 0) from dealer_order
          where offer_id = offer.id))
        """,
    ),
    db.step("add_changed_at", "alter table work add changed_at timestamptz").ignorable(),
    // The first bookseller signs in by ADMIN_TOKEN alone, so that changing it ends their old
    // access.
    db.step(
      "admin_has_no_stored_token",
      """
        update account set token_hash = null where id = 1;
        alter table account add constraint admin_has_no_stored_token check (id <> 1 or token_hash is null)
        """,
    ),
    // No parcel leaves its dealer with an unanswered order for copies that have come.
    db_rules.on_update(
      "parcel_cuts_excess",
      "dealer_order",
      """
        new.received = old.received or not exists (
          select 1 from dealer_order where offer_id = new.offer_id
          having bool_or(status = 'placed')
            and sum(due + received) > (select copies from offer where id = new.offer_id))
        """,
    ),
    // The deadline job cuts any such orders that are already there.
    db.step(
      "wake_works_with_excess",
      """
        update work set next_deadline = now() where id in (
          select offer.work_id from offer join dealer_order on dealer_order.offer_id = offer.id
          group by offer.id
          having bool_or(status = 'placed') and sum(greatest(ordered - released, received)) > copies)
        """,
    ).ignorable(),
    // An older build would hand out a retired printing, so it mustn't start.
    db.step("add_is_retired", "alter table printing add is_retired boolean not null default false")
      .block_rollback(),
    rules.retired_is_not_mixed,
    rules.retired_is_not_offered,
    rules.orders_suit_retired,
    db.step(
      "create_returns",
      """
        create table returned_copy (
          id bigserial primary key,
          line_id bigint not null references line,
          member_id bigint not null references member,
          order_id bigint not null references dealer_order,
          printing_id bigint not null references printing,
          credited_cents bigint not null,
          reason text not null check (reason in ('damaged', 'leaving', 'switched')),
          returned_at timestamptz not null);
        create index return_by_line on returned_copy (line_id, id);
        create index return_by_order on returned_copy (order_id, member_id)
        """,
    ),
    rules.return_is_final,
    rules.return_is_kept,
    // A copy that has come is spare, a member's or returned, so none can be credited twice.
    db_rules.drop("arrivals_add_up"),
    db_rules.always(
      "arrivals_add_up_with_returns",
      "dealer_order",
      """
        received = (select coalesce(sum(spare), 0) from arrival where order_id = dealer_order.id)
          + (select count(*) from held_copy
            where line_id = dealer_order.line_id and order_number = dealer_order.number)
          + (select count(*) from returned_copy where order_id = dealer_order.id)
        """,
    ),
    db_rules.drop("charge_is_kept"),
    db_rules.on_delete(
      "charge_is_kept_or_credited",
      "held_copy",
      """
        exists (
          select 1 from dealer_order
            join work on work.id = dealer_order.work_id
            join returned_copy returned on returned.order_id = dealer_order.id
          where dealer_order.line_id = old.line_id and dealer_order.number = old.order_number
            and returned.line_id = old.line_id and returned.member_id = old.member_id
            and returned.printing_id = old.printing_id and returned.credited_cents = old.price_cents
            and returned.returned_at = work.changed_at)
        """,
    ),
    rules.switch_covers_everyone,
    // A spare may have come for another line, so a copy names its order by id, and no longer by its
    // number on the member's line. The rules in the way of that are dropped, and then put back.
    db.step(
      "add_copy_order_id",
      "alter table held_copy add order_id bigint references dealer_order",
    ).block_rollback(),
    db_rules.drop("charge_is_final"),
    db.step(
      "fill_copy_order_id",
      """
        update held_copy set order_id = (
          select id from dealer_order
          where line_id = held_copy.line_id and number = held_copy.order_number)
        """,
    ),
    rules.charge_never_changes,
    db_rules.drop("arrivals_add_up_with_returns"),
    db_rules.drop("charge_is_kept_or_credited"),
    db.step(
      "drop_copy_order_number",
      """
        alter table held_copy alter order_id set not null, drop order_number;
        create index held_copy_by_order on held_copy (order_id)
        """,
    ),
    rules.arrivals_add_up_across_lines,
    rules.charge_is_kept_or_returned,
    // An older build wouldn't look here, and would record a late repeat again.
    db.step(
      "create_done_request",
      """
        create table done_request (
          account_id bigint not null references account,
          key_hash bytea not null,
          request text not null,
          primary key (account_id, key_hash, request))
        """,
    ).block_rollback(),
    // An order keeps the edition that it was placed in, wherever its printing is filed later.
    db.step("add_order_edition_id", "alter table dealer_order add edition_id bigint")
      .block_rollback(),
    db.step(
      "fill_order_edition_id",
      """
        update dealer_order
        set edition_id = (select edition_id from printing where id = dealer_order.printing_id)
        """,
    ),
    db.step(
      "require_order_edition_id",
      """
        alter table dealer_order
          alter edition_id set not null,
          add foreign key (work_id, edition_id) references edition (work_id, id);
        create index order_by_edition on dealer_order (edition_id)
        """,
    ),
    rules.order_keeps_its_edition,
    // An order can receive its copies in wrong parcels, and then again in right ones. `received`
    // counts both, and only the right ones are the offer's.
    db.step(
      "add_received_wrong",
      """
        alter table dealer_order
          add received_wrong bigint not null default 0,
          drop constraint dealer_order_check1,
          add constraint wrong_copies_fit check (received_wrong between 0 and ordered),
          add constraint right_copies_fit check (received - received_wrong between 0 and ordered),
          add constraint due_has_not_come check (due = 0 or due + received <= ordered)
        """,
    ).block_rollback(),
    db_rules.drop("remaining_adds_up"),
    rules.remaining_adds_up_with_right_copies,
    db_rules.drop("parcel_cuts_excess"),
    rules.right_parcel_cuts_excess,
    // Earlier switches don't count. An older build wouldn't clear this when a line moves on.
    db.step("add_is_switched", "alter table line add is_switched boolean not null default false")
      .block_rollback(),
  ]
}
