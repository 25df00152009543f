// The rules that the database checks today, before each commit. line.stet's are proved on values,
// and these check the rows that were really saved.
//
// Each is a step in database.stet, so it can't be edited once it has run. To change one, move it
// back there as it is, drop it, and add its successor here under another name.
//
// The tables' own constraints hold too. Beside keys, references, and counts that can't be negative:
// - A member has one copy on a line at most (charged_once), and a group has one line for a work.
// - An order is placed or accepted just while copies are due (open_while_due).
// - A copy that's due hasn't been given back, and hasn't come (dealer_order_check and
//   due_has_not_come).
// - An order has had no more right copies than were ordered, and no more wrong ones
//   (right_copies_fit and wrong_copies_fit).
// - An offer's `remaining` and a parcel's `spare` are no more than its `copies` (offer_check and
//   arrival_check).
// - The first bookseller has no stored token (admin_has_no_stored_token).
import server/db_rules

// ## Lines

// Each copy that a member has is of their line's edition.
pub const copies_are_one_edition = db_rules.always(
  "copies_are_one_edition",
  "line",
  """
    not exists (
      select 1 from held_copy join printing on printing.id = held_copy.printing_id
      where held_copy.line_id = line.id and printing.edition_id is distinct from line.edition_id)
    """,
)

// So is each printing that's on order.
pub const orders_are_one_edition = db_rules.always(
  "orders_are_one_edition",
  "line",
  """
    not exists (
      select 1 from dealer_order join printing on printing.id = dealer_order.printing_id
      where dealer_order.line_id = line.id and dealer_order.due > 0
        and printing.edition_id is distinct from line.edition_id)
    """,
)

// `unsourced` can't be negative, so this also says that no copy is on order twice.
pub const line_adds_up = db_rules.always(
  "line_adds_up",
  "line",
  """
    unsourced = (select count(*) from reader where line_id = line.id)
      - (select count(*) from held_copy where line_id = line.id)
      - (select coalesce(sum(due), 0) from dealer_order where line_id = line.id)
    """,
)

// An order stays in the edition that it was placed in until that's deleted, as only a merge does.
pub const order_keeps_its_edition = db_rules.on_update(
  "order_keeps_its_edition",
  "dealer_order",
  """
    new.edition_id = old.edition_id
      or not exists (select 1 from edition where id = old.edition_id)
    """,
)

// ## Offers

// No dealer is asked for more than they offered.
pub const offer_is_not_overdrawn = db_rules.always(
  "offer_is_not_overdrawn",
  "offer",
  """
    copies >= (select coalesce(sum(ordered - released), 0) from dealer_order where offer_id = offer.id)
    """,
)

// A copy that has come in a right parcel is no longer on offer, even if its order had given it
// back.
pub const remaining_adds_up_with_right_copies = db_rules.always(
  "remaining_adds_up_with_right_copies",
  "offer",
  """
    remaining = greatest(0, copies - (
      select coalesce(sum(greatest(ordered - released, received - received_wrong)), 0)
      from dealer_order where offer_id = offer.id))
    """,
)

// No right parcel leaves its dealer with an unanswered order for copies that have come.
pub const right_parcel_cuts_excess = db_rules.on_update(
  "right_parcel_cuts_excess",
  "dealer_order",
  """
    new.received - new.received_wrong = old.received - old.received_wrong or not exists (
      select 1 from dealer_order where offer_id = new.offer_id
      having bool_or(status = 'placed')
        and sum(due + received - received_wrong) > (select copies from offer where id = new.offer_id))
    """,
)

// ## Charges, spares and returns

// A copy that has come is spare, a member's or returned, so none is given or credited twice.
pub const arrivals_add_up_across_lines = db_rules.always(
  "arrivals_add_up_across_lines",
  "dealer_order",
  """
    received = (select coalesce(sum(spare), 0) from arrival where order_id = dealer_order.id)
      + (select count(*) from held_copy where order_id = dealer_order.id)
      + (select count(*) from returned_copy where order_id = dealer_order.id)
    """,
)

pub const charge_never_changes = db_rules.on_update("charge_never_changes", "held_copy", "false")

// A charge is only removed along with a return that credits it exactly. The return has to be dated
// by this very change, so that an earlier one can't stand in for it.
pub const charge_is_kept_or_returned = db_rules.on_delete(
  "charge_is_kept_or_returned",
  "held_copy",
  """
    exists (
      select 1 from dealer_order
        join work on work.id = dealer_order.work_id
        join returned_copy returned on returned.order_id = dealer_order.id
      where dealer_order.id = old.order_id
        and returned.line_id = old.line_id and returned.member_id = old.member_id
        and returned.printing_id = old.printing_id and returned.credited_cents = old.price_cents
        and returned.returned_at = work.changed_at)
    """,
)

pub const return_is_final = db_rules.on_update("return_is_final", "returned_copy", "false")

pub const return_is_kept = db_rules.on_delete("return_is_kept", "returned_copy", "false")

// No copy is taken back for a switch that leaves anyone without one on order.
pub const switch_covers_everyone = db_rules.on_insert(
  "switch_covers_everyone",
  "returned_copy",
  "new.reason <> 'switched' or (select unsourced from line where id = new.line_id) = 0",
)

// ## Retired printings

// No new copy puts a retired printing beside another.
pub const retired_is_not_mixed = db_rules.on_insert(
  "retired_is_not_mixed",
  "held_copy",
  """
    not exists (
      select 1 from held_copy join printing on printing.id in (held_copy.printing_id, new.printing_id)
      where held_copy.line_id = new.line_id and held_copy.printing_id <> new.printing_id
        and printing.is_retired)
    """,
)

pub const retired_is_not_offered = db_rules.always(
  "retired_is_not_offered",
  "offer",
  """
    is_withdrawn
      or not exists (select 1 from printing where printing.id = offer.printing_id and is_retired)
    """,
)

// Where a retired printing is on order or in hand, every open order and every copy is of it, and
// there's at least one copy.
pub const orders_suit_retired = db_rules.always(
  "orders_suit_retired",
  "line",
  """
    not exists (
      select 1 from dealer_order join printing on printing.id = dealer_order.printing_id
      where dealer_order.line_id = line.id and dealer_order.due > 0 and printing.is_retired
        and array[printing.id] is distinct from (
          select array_agg(distinct printing_id) from held_copy where line_id = line.id))
    and not exists (
      select 1 from held_copy join printing on printing.id = held_copy.printing_id
      where held_copy.line_id = line.id and printing.is_retired and exists (
        select 1 from dealer_order
        where line_id = line.id and due > 0 and printing_id <> printing.id))
    """,
)
