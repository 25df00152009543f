// Lines compete for their work's offers, so every change to either first locks the work's row.
import error
import server/db { Tx }
import ./access

// Shows that this transaction has locked the work. Read its rows after getting one, and not before.
pub check LockedWork { pub readonly id: Int }

pub fn lock_work(edit tx: Tx, id: Int) -> LockedWork {
  LockedWork {
    id: error.found(tx.one<Int>("select id from {access.all_works()} where id = {id} for update")),
  }
}
