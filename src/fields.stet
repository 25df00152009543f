// The kinds of value that requests may hold.
import json { Json }
import server/owned

// A list's `after` and `limit`, from the query string.
pub type Paging = owned.Wanted<100>

pub type Name = Text
  where not it.is_blank() and it.char_count() <= 200,
    "must have 1 to 200 characters, and not be blank"

pub const max_copies = 1_000

pub type Count = Int where 0 <= it <= max_copies
pub type Copies = Int where 1 <= it <= max_copies

pub type Cents = Int where 0 <= it <= 100_000_000

// ## Bodies that several routes take

pub data Named is Json { name: Name }

// The edition that something is to be merged into, moved to or switched to.
pub data Target is Json { edition_id: Int }
