// Who is calling, and which rows they may reach. A statement takes each table from one of these
// functions, and the library adds the owner's condition, so a handler can't forget it.

import error
import json { Json }
import keys
import sql { Row }
import server/auth
import server/http { MaybeStaff, SignedIn, Staff }
import server/jobs_sql
import server/row_ids { Id }
import server/tables
import server/verbs

// ## Callers

// In order of rank, since the library knows a role by its number. Booksellers are its staff.
pub type Role = dealer | organizer | bookseller
pub Role is Json
pub Role is Row

// The first migration adds this account, which is a bookseller.
pub const admin_id = 1

data TokenOwner is Row { id: Int, role: Role }

// The admin's token is a setting. Every other is stored, as its hash.
pub fn sign_in(request: http.SignInRequest, admin_token: keys.Key) -> auth.SignIn<Text> {
  proof = auth.verify_key("ADMIN_TOKEN", request.bearer(), admin_token) catch e {
    return auth.key_unavailable(e)
  }

  if proof is not none {
    return auth.by_proof_lookup(proof, _ => :found("{admin_id}", Int(Role.bookseller)))
  }

  auth.by_hash(request.bearer(), hash => {
    owner = Accounts.whole().find_by_token<TokenOwner>("token_hash", hash) else return :unknown
    :found("{owner.id}", Int(owner.role))
  })
}

fn has_role(user: SignedIn<Text>, role: Role) -> Bool { user.role == Int(role) }

pub check Organizer { user: SignedIn<Text> }

pub Organizer is verbs.Caller<Text> {
  checks = ["organizer"]
  fn admit(take by: SignedIn<Text>, _given: (), edit _tx: verbs.NoDatabase) -> Organizer {
    if not has_role(by, :organizer) { fail error.forbidden("Only an organizer may do that.") }
    Organizer { user: by }
  }
}

pub check Dealer { user: SignedIn<Text> }

pub Dealer is verbs.Caller<Text> {
  checks = ["dealer"]
  fn admit(take by: SignedIn<Text>, _given: (), edit _tx: verbs.NoDatabase) -> Dealer {
    if not has_role(by, :dealer) { fail error.forbidden("Only a dealer may do that.") }
    Dealer { user: by }
  }
}

// ## Accounts

pub type Accounts {}

Accounts is tables.OfMember {
  name = "account"
  member_column = "id"
}

pub fn accounts_for_staff(staff: Staff<Text>) -> sql.Writable<Accounts, sql.Everyone> {
  Accounts.whole().for_staff(staff)
}

// ## The catalog
// Anyone who's signed in reads it, and booksellers write it.

pub type Works {}
pub data Work is Json, Row { id: Id<Works>, title: Text }

Works is tables.Unowned {
  name = "work"
  Public = Work
}

pub Works is row_ids.Table {
  Key = Int
  fn column() -> row_ids.Column { Works.whole().ids_in("id") }
}

pub fn works() -> sql.Rows<Work> { Works.readable() }

pub fn works_for_staff(staff: Staff<Text>) -> sql.Writable<Works, sql.Everyone> {
  Works.whole().for_staff(staff)
}

pub type Editions {}
pub data Edition is Json, Row { id: Id<Editions>, work_id: Int, name: Text }

Editions is tables.Unowned {
  name = "edition"
  Public = Edition
}

pub Editions is row_ids.Table {
  Key = Int
  fn column() -> row_ids.Column { Editions.whole().ids_in("id") }
}

pub fn editions() -> sql.Rows<Edition> { Editions.readable() }

pub fn editions_for_staff(staff: Staff<Text>) -> sql.Writable<Editions, sql.Everyone> {
  Editions.whole().for_staff(staff)
}

pub type Printings {}

pub data Printing is Json, Row {
  id: Id<Printings>,
  work_id: Int,
  edition_id: Int,
  name: Text,
  is_retired: Bool,
}

Printings is tables.Unowned {
  name = "printing"
  Public = Printing
}

pub Printings is row_ids.Table {
  Key = Int
  fn column() -> row_ids.Column { Printings.whole().ids_in("id") }
}

pub fn printings() -> sql.Rows<Printing> { Printings.readable() }

pub fn printings_for_staff(staff: Staff<Text>) -> sql.Writable<Printings, sql.Everyone> {
  Printings.whole().for_staff(staff)
}

// ## Groups
// An organizer keeps their own, and booksellers see them all.

pub type Groups {}

Groups is tables.OfMember {
  name = "reading_group"
  member_column = "organizer_id"
}

pub Groups is row_ids.Table {
  Key = Int
  fn column() -> row_ids.Column { Groups.whole().ids_in("id") }
}

pub type Members {}

Members is tables.OfParent {
  Parent = Groups
  name = "member"
  parent_column = "group_id"
}

pub Members is row_ids.Table {
  Key = Int
  fn column() -> row_ids.Column { Members.whole(Groups.whole()).ids_in("id") }
}

pub fn Organizer.groups(self) -> sql.Writable<Groups> { Groups.writable(@user.owner()) }

pub fn Organizer.members_of(self, group_id: Int) -> sql.Writable<Members> {
  Members.under(@groups().as_parents()).writable().under_parent(group_id)
}

pub fn visible_groups(user: MaybeStaff<Text>) -> sql.Rows<Groups> {
  if user.staff is some(staff) { return Groups.whole().for_staff(staff).read_only() }
  Groups.readable(user.caller.owner())
}

pub fn members_for_staff(staff: Staff<Text>) -> sql.Rows<Members> {
  Members.whole(Groups.whole()).for_staff(staff).read_only()
}

pub fn visible_members(user: MaybeStaff<Text>) -> sql.Rows<Members> {
  if user.staff is some(staff) { return members_for_staff(staff) }
  Members.under(Groups.writable(user.caller.owner()).as_parents()).readable()
}

// ## Offers
// A dealer keeps their own, and booksellers see them all.

pub type Offers {}

Offers is tables.OfMember {
  name = "offer"
  member_column = "dealer_id"
}

pub fn Dealer.offers(self) -> sql.Writable<Offers> { Offers.writable(@user.owner()) }

pub fn visible_offers(user: MaybeStaff<Text>) -> sql.Rows<Offers> {
  if user.staff is some(staff) { return Offers.whole().for_staff(staff).read_only() }
  Offers.readable(user.caller.owner())
}

// ## Lines and orders
// Only store.stet writes these. A line is seen with its group, and an order by its dealer.

pub type Lines {}

Lines is tables.Shared {
  name = "line"
  fixed = ["group_id", "work_id"]
}

pub type Readers {}
Readers is tables.Shared { name = "reader" }

pub type Orders {}
Orders is tables.Shared { name = "dealer_order" }

pub type HeldCopies {}
HeldCopies is tables.Shared { name = "held_copy" }

pub type Returns {}
Returns is tables.Shared { name = "returned_copy" }

fn lines_of(groups: sql.Rows<Groups>) -> sql.Rows<Lines> {
  Lines.rows().where("group_id in (select id from {groups})").read_only()
}

pub fn Organizer.lines(self) -> sql.Rows<Lines> { lines_of(@groups().read_only()) }

pub fn lines_for_staff(_: Staff<Text>) -> sql.Rows<Lines> { Lines.rows().read_only() }

pub fn visible_lines(user: MaybeStaff<Text>) -> sql.Rows<Lines> { lines_of(visible_groups(user)) }

pub fn readers_on(lines: sql.Rows<Lines>) -> sql.Rows<Readers> {
  Readers.rows().where("line_id in (select id from {lines})").read_only()
}

pub fn copies_on(lines: sql.Rows<Lines>) -> sql.Rows<HeldCopies> {
  HeldCopies.rows().where("line_id in (select id from {lines})").read_only()
}

pub fn returns_on(lines: sql.Rows<Lines>) -> sql.Rows<Returns> {
  Returns.rows().where("line_id in (select id from {lines})").read_only()
}

fn orders_of(user: SignedIn<Text>) -> sql.Rows<Orders> {
  Orders.rows().where("dealer_id = {user.id}::bigint").read_only()
}

pub fn Dealer.orders(self) -> sql.Rows<Orders> { orders_of(@user) }

pub fn orders_for_staff(_: Staff<Text>) -> sql.Rows<Orders> { Orders.rows().read_only() }

pub fn visible_orders(user: MaybeStaff<Text>) -> sql.Rows<Orders> {
  if user.staff is some(staff) { orders_for_staff(staff) } else { orders_of(user.caller) }
}

// ## Arrivals
// Only booksellers see these.

pub type Arrivals {}
Arrivals is tables.Unowned { name = "arrival" }

pub fn arrivals_for_staff(staff: Staff<Text>) -> sql.Writable<Arrivals, sql.Everyone> {
  Arrivals.whole().for_staff(staff)
}

// ## Requests that mustn't be repeated
// Only booksellers make these.

pub type DoneRequests {}
DoneRequests is tables.Unowned { name = "done_request" }

pub fn done_requests_for_staff(staff: Staff<Text>) -> sql.Writable<DoneRequests, sql.Everyone> {
  DoneRequests.whole().for_staff(staff)
}

// ## Everyone's rows
// package.stet lets only store.stet call these.

pub fn work_deadlines() -> jobs_sql.Times<Works, tables.Nobody> {
  jobs_sql.times(Works.whole(), "next_deadline", key: "id")
}

pub fn all_works() -> sql.Writable<Works, sql.Everyone> { Works.whole().shared() }
pub fn all_offers() -> sql.Writable<Offers, sql.Everyone> { Offers.whole().shared() }
pub fn all_lines() -> sql.Writable<Lines, sql.Everyone> { Lines.rows() }
pub fn all_readers() -> sql.Writable<Readers, sql.Everyone> { Readers.rows() }
pub fn all_orders() -> sql.Writable<Orders, sql.Everyone> { Orders.rows() }
pub fn all_copies() -> sql.Writable<HeldCopies, sql.Everyone> { HeldCopies.rows() }
pub fn all_returns() -> sql.Writable<Returns, sql.Everyone> { Returns.rows() }
