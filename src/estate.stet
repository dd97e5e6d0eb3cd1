// What an administrator records about one estate.

// Every amount is below 2^53, even with an estate's gifts added, so any JSON reader gets it
// exactly.
pub const max_cents = 1_000_000_000_000_000

pub type Cents = Int where 0 <= it <= max_cents

pub type Name = Text
  where not it.is_blank() and it.char_count() <= 200, "must have 1 to 200 characters"

pub data Estate { decedent: Name, net_cents: Cents }
