// What an administrator records about one estate.
import ./hotchpot { Cents }

pub type Name = Text
  where not it.is_blank() and it.char_count() <= 200, "must have 1 to 200 characters"

pub data Estate { decedent: Name, net_cents: Cents }
