// Who is calling, and which rows they may reach. A statement takes each table from one of these
// functions, and the library adds the owner's condition, so a handler can't forget it.

import json { Json }
import keys
import sql { Row }
import server/auth
import server/http { Staff }
import server/row_ids { Id }
import server/tables

// ## Callers

// In order of rank, since the library knows a role by its number. Booksellers are its staff.
pub type Role = dealer | organizer | bookseller
pub Role is Json
pub Role is Row

// The first migration adds this account, which is a bookseller.
const admin_id: Str = "1"

data TokenOwner is Row { id: Int, role: Role }

// The admin's token is a setting. Every other is stored, as its hash.
pub fn sign_in(request: http.SignInRequest, admin_token: keys.Key) -> auth.SignIn<Text> {
  proof = auth.verify_key("ADMIN_TOKEN", request.bearer(), admin_token) catch e {
    return auth.key_unavailable(e)
  }

  if proof is not none {
    return auth.by_proof_lookup(proof, _ => :found(copy admin_id, Int(Role.bookseller)))
  }

  auth.by_hash(request.bearer(), hash => {
    owner = Accounts.whole().find_by_token<TokenOwner>("token_hash", hash) else return :unknown
    :found("{owner.id}", Int(owner.role))
  })
}

// ## Accounts

pub type Accounts {}

Accounts is tables.OfMember {
  name = "account"
  member_column = "id"
}

pub fn accounts_for_staff(staff: Staff<Text>) -> sql.Writable<Accounts, sql.Everyone> {
  Accounts.whole().for_staff(staff)
}

// ## The catalog
// Anyone who's signed in reads it, and booksellers write it.

pub type Works {}
pub data Work is Json, Row { id: Id<Works>, title: Text }

Works is tables.Unowned {
  name = "work"
  Public = Work
}

pub Works is row_ids.Table {
  Key = Int
  fn column() -> row_ids.Column { Works.whole().ids_in("id") }
}

pub fn works() -> sql.Rows<Work> { Works.readable() }

pub fn works_for_staff(staff: Staff<Text>) -> sql.Writable<Works, sql.Everyone> {
  Works.whole().for_staff(staff)
}

pub type Editions {}
pub data Edition is Json, Row { id: Id<Editions>, work_id: Int, name: Text }

Editions is tables.Unowned {
  name = "edition"
  Public = Edition
}

pub Editions is row_ids.Table {
  Key = Int
  fn column() -> row_ids.Column { Editions.whole().ids_in("id") }
}

pub fn editions() -> sql.Rows<Edition> { Editions.readable() }

pub fn editions_for_staff(staff: Staff<Text>) -> sql.Writable<Editions, sql.Everyone> {
  Editions.whole().for_staff(staff)
}

pub type Printings {}
pub data Printing is Json, Row { id: Id<Printings>, work_id: Int, edition_id: Int, name: Text }

Printings is tables.Unowned {
  name = "printing"
  Public = Printing
}

pub Printings is row_ids.Table {
  Key = Int
  fn column() -> row_ids.Column { Printings.whole().ids_in("id") }
}

pub fn printings() -> sql.Rows<Printing> { Printings.readable() }

pub fn printings_for_staff(staff: Staff<Text>) -> sql.Writable<Printings, sql.Everyone> {
  Printings.whole().for_staff(staff)
}
