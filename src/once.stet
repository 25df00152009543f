// A parcel, a spare or a return is recorded once, however late it's repeated. The server library
// answers a repeat for a day, and then forgets its key. So these requests are also kept for good.
import error
import server/db { Tx }
import server/http { Staff }
import ./access

pub data Key is http.Header { idempotency_key: Text }

// Fails if this bookseller has made the request with this key before. Call it first, so that a
// repeat isn't refused for some other reason. `request` is compared with those that are stored, so
// its wording must never change.
pub fn refuse_repeat(edit tx: Tx, staff: Staff<Text>, key: Key, request: Str) {
  // The key is hashed because it may be too long for an index.
  _ = tx.execute_one<Text>("""
    insert into {access.done_requests_for_staff(staff)} (account_id, key_hash, request)
    values ({staff.id}::bigint, sha256(convert_to({key.idempotency_key}, 'UTF8')), {request})
    on conflict (account_id, key_hash, request) do nothing returning request
    """)
    else fail error.conflict("That has been recorded already.", code: "already_done")
}
