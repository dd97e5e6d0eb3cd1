// Fractional shares, such as 1/3, and the whole-number weights that hotchpot.stet works with.
import ./hotchpot { Weight, max_weight }

pub data Share { numerator: Weight, denominator: Weight } where numerator <= denominator

pub Share is Shown, FromText {
  misfit = "must be a fraction above 0 and up to 1, such as \"1/3\""

  fn text(self) -> Text { "{@numerator}/{@denominator}" }

  // A sole heir's share may be written as "1".
  fn read(text: Str) -> Share? {
    (above, below) = text.cut('/')
    (numerator, denominator) = (try read_weight(above), try read_weight(below else "1"))
    if numerator <= denominator { Share { numerator, denominator } } else { none }
  }
}

fn read_weight(digits: Str) -> Weight? { Weight.of(try Int.of(try digits.to_u64())) }

pub spec fn Share.equals(self, part: Int, whole: Int) -> Bool {
  part * @denominator == @numerator * whole
}

// Returns part / whole in its lowest terms.
pub fn reduced(part: Weight, whole: Weight) -> Share {
  require part <= whole
  claim result.equals(part, whole)

  divisor = part.gcd(whole)
  Share { numerator: part / divisor, denominator: whole / divisor }
}

pub fn Share.in_lowest_terms(self) -> Share { reduced(@numerator, @denominator) }

pub type Misfit = not_one | too_fine

// Returns the product in its lowest terms.
pub fn Share.times(self, other: Share) -> Share {
  (a, b) = (@in_lowest_terms(), other.in_lowest_terms())

  // Canceling first means that only a product which really is too fine overflows.
  (first, second) = (a.numerator.gcd(b.denominator), b.numerator.gcd(a.denominator))
  denominator = checked_product(a.denominator / second, b.denominator / first)
  Share { numerator: (a.numerator / first) * (b.numerator / second), denominator }
}

fn checked_product(a: Int, b: Int) -> Weight {
  Weight.of(a.checked_mul(b) else fail Misfit.too_fine) else fail Misfit.too_fine
}

// Returns the least common denominator.
pub fn common_denominator(shares: [Share]) -> Weight {
  claim if succeeds {
    every share in shares { result * share.numerator % share.denominator == 0 }
  }

  var common: Weight = 1
  for share in shares {
    needed = reduced(share.numerator, share.denominator).denominator
    common = checked_product(common, needed / common.gcd(needed))
  }

  common
}

// Divides `whole` by the shares. Fails unless the parts are whole numbers that add up to it.
pub fn weights_for(shares: [Share], whole: Weight) -> List<Weight> {
  claim if succeeds { result.size == shares.size and result.sum() == whole }
  claim if succeeds {
    every i in 0..shares.size { shares[i].equals(result[i], whole) }
  }

  var weights = List<Weight>(), left: Int = whole
  for share in shares {
    scaled = i128(whole) * share.numerator
    weight = Int(scaled / share.denominator)
    if weight > left or scaled % share.denominator != 0 { fail Misfit.not_one }
    weights.push(weight)
    left -= weight
  }

  if left != 0 { fail Misfit.not_one }
  weights
}
