// What an administrator records about one estate.
import error
import server/store
import ./hotchpot { Cents, Weight, max_cents, max_heirs, max_weight }
import ./shares { Share }

pub type Name = Text
  where not it.is_blank() and it.char_count() <= 200, "must have 1 to 200 characters"

pub type Description = Text where it.char_count() <= 200, "must have at most 200 characters"
pub type GiftCents = Cents where it > 0
pub type Version = Int where it >= 1

// Requests use these two. What's stored keeps the wider types, so that older estates still open.
pub type CleanName = Name where is_clean_name(it), "can't have control characters"

pub type CleanDescription = Description
  where is_clean_description(it), "can't have control characters other than tabs and line breaks"

fn is_control(c: Char) -> Bool { Int(c) is 0..=0x1F | 0x7F..=0x9F }

fn is_clean_name(text: Str) -> Bool { not text.chars.any(is_control) }

pub fn is_clean_description(text: Str) -> Bool {
  text.chars.all(c => not is_control(c) or c is '\t' | '\n' | '\r')
}

pub const max_gifts = 2_000

// A spouse takes a first sum, and a share of the balance, before the heirs and outside hotchpot.
// Here and below, `interim_cents` is all that someone has been paid from the estate so far.
pub data Spouse { name: Name, share: Share, first_cents: Cents, interim_cents: Cents = 0 }

// An heir who has issue is a parent, who died first. The issue's weights add up to the parent's.
pub data Heir {
  id: Text,
  name: Name,
  weight: Weight,
  issue: List<Issue> = [],
  interim_cents: Cents = 0,
}

pub data Issue { id: Text, name: Name, weight: Weight, interim_cents: Cents = 0 }

pub data Gift { id: Text, heir_id: Text, cents: GiftCents, description: Description }

// The heirs are in the order in which they get leftover cents, and the gifts are in the order in
// which they were recorded. The version goes up with each correction, and gifts leave it alone.
pub type Estate {
  pub readonly decedent: Name,
  pub readonly net_cents: Cents,
  pub readonly heirs: List<Heir>,
  pub readonly gifts: List<Gift> = [],
  pub readonly version: Version = 1,
  pub readonly spouse: Spouse? = none,
}
  claim 1 <= @heirs.size <= max_heirs
  claim 1 <= @heirs.sum(heir => heir.weight) <= max_weight
  claim every heir in @heirs { heir.is_shared_out() }
  claim every heir in @heirs { not heir.is_paid_parent() }
  claim are_listed_once(@heirs)
  claim @gifts.size <= max_gifts
  claim @gifts.sum(gift => gift.cents) <= max_cents
  claim all_went_to(@gifts, @heirs)
  // An id names one gift, so removing it can't take another along.
  claim have_different_ids(@gifts)

pub Estate is store.Row

pub spec fn Heir.is_shared_out(self) -> Bool {
  @issue.is_empty() or @issue.sum(one => one.weight) == @weight
}

// A parent has no line in the distribution, so a payment to one would be left out of what's due.
fn Heir.is_paid_parent(self) -> Bool { not @issue.is_empty() and @interim_cents > 0 }

// The ids of everyone who may have a gift: heirs, parents and issue.
pub spec fn everyone(heirs: [Heir]) -> [Text] {
  heirs.flat_map(heir => [heir.id] + heir.issue.map(one => one.id))
}

// Returns none if there are too many.
fn ids_of(heirs: [Heir]) -> List<Text>? {
  claim never panics
  claim (result is none) == (everyone(heirs).size > max_heirs)
  claim if result is some(ids) { ids == everyone(heirs) }

  var ids = List<Text>()
  for at, heir in heirs {
    invariant ids == everyone(heirs[..at])

    if heir.issue.size >= max_heirs - ids.size { return none }
    ids.push(heir.id)
    ids.append(heir.issue.map(one => one.id))
  }

  ids
}

// The store tests an estate's claims at every write and every start, so these three use a Set and
// don't compare pairs. Sizes are tested and not required, since the store's proofs need them to
// return for any list.
fn are_listed_once(heirs: [Heir]) -> Bool {
  claim never panics
  claim result == (everyone(heirs).size <= max_heirs and everyone(heirs).all_distinct(id => id))

  ids = ids_of(heirs) else return false
  Set.of(ids).size == ids.size
}

fn all_went_to(gifts: [Gift], heirs: [Heir]) -> Bool {
  claim never panics
  claim result
    == (everyone(heirs).size <= max_heirs
      and every gift in gifts { everyone(heirs).has(gift.heir_id) })

  ids = Set.of(ids_of(heirs) else return false)
  gifts.all(gift => ids.has(gift.heir_id))
}

fn have_different_ids(gifts: [Gift]) -> Bool {
  claim never panics
  claim result == (gifts.size <= max_gifts and gifts.all_distinct(gift => gift.id))

  gifts.size <= max_gifts and Set.of(gifts.map(gift => gift.id)).size == gifts.size
}

// An heir as the administrator lists them. The issue's shares are fractions of their parent's.
pub data Listed {
  id: Text,
  name: Name,
  share: Share,
  issue: List<ListedIssue>? = none,
  interim_cents: Cents = 0,
}

pub data ListedIssue { id: Text, name: Name, share: Share, interim_cents: Cents = 0 }

fn check_count(listed: [Listed]) {
  if not (1 <= listed.size <= max_heirs) {
    fail error.bad_request("An estate has 1 to {max_heirs} heirs.", code: "heir_count")
  }

  if listed.any(heir => heir.issue?.size == 0) {
    fail error.bad_request("A list of issue can't be empty.", code: "heir_count")
  }

  if listed.size + listed.sum(heir => heir.issue?.size else 0) > max_heirs {
    fail error.bad_request(
      "An estate has at most {max_heirs} heirs, counting parents and issue.",
      code: "heir_count",
    )
  }
}

// The shares of the whole estate that those who take this heir's place have.
fn Listed.taker_shares(self) -> List<Share> {
  issue = @issue else return [@share]
  issue.map(one => one.share.times(@share))
}

fn Listed.with_weight(self, weight: Weight) -> Heir {
  claim if succeeds {
    result.weight == weight and result.is_as_listed(self) and result.is_shared_out()
  }

  listed = @issue else return Heir { id: @id, name: @name, weight, interim_cents: @interim_cents }
  weights = shares.weights_for(listed.map(one => one.share), weight)
  issue = List.filled_by(listed.size, i => Issue {
    id: listed[i].id,
    name: listed[i].name,
    weight: weights[i],
    interim_cents: listed[i].interim_cents,
  })

  Heir { id: @id, name: @name, weight, issue, interim_cents: @interim_cents }
}

// If a parent's issue add up to 1, the takers' denominator suits the parent's share too.
fn weighed(listed: [Listed]) -> List<Heir> {
  claim if succeeds {
    are_as_listed(result, listed) and 1 <= result.sum(heir => heir.weight) <= max_weight
  }

  claim if succeeds {
    every heir in result { heir.is_shared_out() }
  }

  whole = shares.common_denominator(listed.flat_map(heir => heir.taker_shares()))
  weights = shares.weights_for(listed.map(heir => heir.share), whole)
  var heirs = List<Heir>()
  for at, heir in listed {
    invariant every i in 0..at {
      heirs[i].weight == weights[i]
        and heirs[i].is_as_listed(listed[i])
        and heirs[i].is_shared_out()
    }

    heirs.push(heir.with_weight(weights[at]))
  }

  heirs
}

pub fn Estate.new(
  decedent: Name,
  net_cents: Cents,
  listed: [Listed],
  spouse: Spouse? = none,
) -> Estate {
  claim if succeeds { result.has_particulars(decedent, net_cents, listed, spouse) }
  claim if succeeds { result.gifts.is_empty() and result.version == 1 }

  check_count(listed)
  heirs = weighed(listed) catch misfit {
    fail match misfit {
      :not_one => error.bad_request("The shares have to add up to 1.", code: "shares_not_one")
      :too_fine => error.bad_request(
        "The shares need a common denominator of at most {max_weight}.",
        code: "shares_too_fine",
      )
    }
  }

  if not are_listed_once(heirs) {
    fail error.bad_request("An heir is listed twice.", code: "repeated_heir")
  }

  if heirs.any(heir => heir.is_paid_parent()) {
    fail error.bad_request("A parent can't have an interim payment.", code: "parent_has_interim")
  }

  Estate { decedent, net_cents, heirs, spouse }
}

// All that an administrator states about an estate, apart from its gifts.
pub spec fn Estate.has_particulars(
  self,
  decedent: Str,
  net_cents: Int,
  listed: [Listed],
  spouse: Spouse?,
) -> Bool {
  @decedent == decedent
    and @net_cents == net_cents
    and are_as_listed(@heirs, listed)
    and @spouse == spouse
}

// These are just the listed heirs, in that order, and their weights give exactly those shares.
pub spec fn are_as_listed(heirs: [Heir], listed: [Listed]) -> Bool {
  heirs.size == listed.size and every i in 0..listed.size {
    heirs[i].is_as_listed(listed[i])
      and listed[i].share.equals(heirs[i].weight, heirs.sum(heir => heir.weight))
  }
}

// The same for one heir's id, name, interim payment and issue, whose shares are of the heir's
// weight.
spec fn Heir.is_as_listed(self, listed: Listed) -> Bool {
  issue = listed.issue else []
  @id == listed.id
    and @name == listed.name
    and @interim_cents == listed.interim_cents
    and @issue.size == issue.size
    and every i, one in issue {
      @issue[i].id == one.id
        and @issue[i].name == one.name
        and @issue[i].interim_cents == one.interim_cents
        and one.share.equals(@issue[i].weight, @weight)
    }
}

// Whether two estates are the same, apart from their gifts.
pub fn Estate.has_particulars_of(self, other: Estate) -> Bool {
  // List a new field here.
  Estate { decedent, net_cents, heirs, gifts: _, version, spouse } = other
  @version == version
    and @decedent == decedent
    and @net_cents == net_cents
    and @heirs == heirs
    and @spouse == spouse
}

pub fn Estate.has_clean_names(self) -> Bool {
  is_clean_name(@decedent)
    and (if @spouse is some(spouse) { is_clean_name(spouse.name) } else { true })
    and @heirs.all(heir => heir.has_clean_names())
}

pub fn Heir.has_clean_names(self) -> Bool {
  claim result == (is_clean_name(@name) and every one in @issue { is_clean_name(one.name) })

  is_clean_name(@name) and @issue.all(one => is_clean_name(one.name))
}

pub spec fn Listed.has_clean_names(self) -> Bool {
  is_clean_name(@name) and every one in (@issue else []) { is_clean_name(one.name) }
}

pub proof fn names_stay_clean(heirs: [Heir], listed: [Listed]) {
  require are_as_listed(heirs, listed), every heir in listed { heir.has_clean_names() }
  claim every heir in heirs { heir.has_clean_names() }
}

pub spec fn Heir.family_interim(self) -> Int {
  @interim_cents + @issue.sum(one => one.interim_cents)
}

// What has been paid so far to whoever has this id. It's 0 if nobody has.
pub spec fn interim_of(id: Str, heirs: [Heir]) -> Int {
  heirs.sum(heir => {
    (if heir.id == id { heir.interim_cents } else { 0 })
      + heir.issue.sum(one => if one.id == id { one.interim_cents } else { 0 })
  })
}

// The interim payment of each heir and each of the issue, by their id.
pub fn Estate.interim_payments(self) -> Map<Text, Cents> {
  claim every id: Text { (result.get(id) else 0) == interim_of(id, @heirs) }

  var payments = List<(Text, Cents)>()
  for at, heir in @heirs {
    invariant payments.map(payment => payment.0) == everyone(@heirs[..at])
    invariant every id: Text { sum_for(id, payments) == interim_of(id, @heirs[..at]) }

    payments.push((heir.id, heir.interim_cents))
    payments.append(heir.issue.map(one => (one.id, one.interim_cents)))
  }

  proof each_id_has_one(payments)
  Map.of_pairs(payments)
}

spec fn sum_for(id: Str, payments: [(Text, Cents)]) -> Int {
  payments.sum(payment => if payment.0 == id { payment.1 } else { 0 })
}

proof fn each_id_has_one(payments: [(Text, Cents)]) {
  require payments.all_distinct(payment => payment.0)
  claim every payment in payments { sum_for(payment.0, payments) == payment.1 }
}

// The sum of all the interim payments.
pub spec fn Estate.total_interim(self) -> Int {
  (@spouse?.interim_cents else 0) + @heirs.sum(heir => heir.family_interim())
}

pub fn Estate.has_interim_payments(self) -> Bool {
  claim result == (@total_interim() > 0)

  (@spouse is some(spouse) and spouse.interim_cents > 0)
    or @heirs.any(heir => heir.interim_cents > 0 or heir.issue.any(one => one.interim_cents > 0))
}

// Everyone who had been paid from the earlier estate is listed in this one.
pub fn Estate.has_payees_of(self, earlier: Estate) -> Bool {
  claim result
    == ((@spouse is not none or (earlier.spouse?.interim_cents else 0) == 0)
      and every heir in earlier.heirs {
        (heir.interim_cents == 0 or everyone(@heirs).has(heir.id))
          and every one in heir.issue { one.interim_cents == 0 or everyone(@heirs).has(one.id) }
      })

  if @spouse is none and earlier.spouse is some(spouse) and spouse.interim_cents > 0 {
    return false
  }

  ids = Set.of(ids_of(@heirs) else panic("an estate is within its limits"))
  earlier.heirs.all(heir => {
    (heir.interim_cents == 0 or ids.has(heir.id))
      and heir.issue.all(one => one.interim_cents == 0 or ids.has(one.id))
  })
}

// The two estates have the same people, shares and gifts, whatever anyone has been paid so far.
pub spec fn Estate.differs_only_in_interim(self, other: Estate) -> Bool {
  @net_cents == other.net_cents
    and @gifts == other.gifts
    and @spouse.map(it => Spouse { ..it, interim_cents: 0 })
      == other.spouse.map(it => Spouse { ..it, interim_cents: 0 })
    and are_same_heirs(@heirs, other.heirs)
}

pub spec fn are_same_heirs(heirs: [Heir], others: [Heir]) -> Bool {
  heirs.size == others.size and every i, heir in heirs { heir.is_same_as(others[i]) }
}

pub spec fn Heir.is_same_as(self, other: Heir) -> Bool {
  @id == other.id
    and @name == other.name
    and @weight == other.weight
    and @issue.size == other.issue.size
    and every i, one in @issue {
      one.id == other.issue[i].id
        and one.name == other.issue[i].name
        and one.weight == other.issue[i].weight
    }
}

pub fn Estate.share_of(self, heir: Heir) -> Share {
  shares.reduced(heir.weight, @heirs.sum(each => each.weight))
}

// The fraction of their parent's share that one of the issue takes.
pub fn Heir.fraction_for(self, one: Issue) -> Share { shares.reduced(one.weight, @weight) }

// Fails unless each of these ids is an heir's, which includes parents and issue.
pub fn Estate.check_heirs(self, ids: [Text]) {
  known = Set.of(ids_of(@heirs) else panic("an estate is within its limits"))
  if not ids.all(id => known.has(id)) {
    fail error.bad_request("The estate has no such heir.", code: "unknown_heir")
  }
}

// Returns the estate's next version, with new particulars and the same gifts.
pub fn Estate.corrected(
  self,
  decedent: Name,
  net_cents: Cents,
  listed: [Listed],
  spouse: Spouse? = none,
) -> Estate {
  claim if succeeds { result.has_particulars(decedent, net_cents, listed, spouse) }
  claim if succeeds { result.gifts == @gifts and result.version == @version + 1 }
  claim if succeeds { result.has_payees_of(self) }

  fresh = Estate(decedent, net_cents, listed, spouse)
  if not all_went_to(@gifts, fresh.heirs) {
    fail error.conflict("Remove an heir's gifts before the heir.", code: "heir_has_gifts")
  }

  if not fresh.has_payees_of(self) {
    fail error.conflict(
      "Someone who has been paid is left out. Correct their interim payment to 0 first.",
      code: "payee_has_interim",
    )
  }

  Estate { ..fresh, gifts: @gifts, version: @version + 1 }
}

// The estate has this heir, and a gift of this size would keep it within its limits.
pub spec fn Estate.has_room_for(self, heir_id: Str, cents: Int) -> Bool {
  everyone(@heirs).has(heir_id)
    and @gifts.size < max_gifts
    and @gifts.sum(gift => gift.cents) + cents <= max_cents
}

// allow(slow-guard): this goes through the gifts anyway
pub fn Estate.add_gift(edit self, gift: Gift) {
  require @gifts.all(each => each.id != gift.id)
  claim succeeds == (old self).has_room_for(gift.heir_id, gift.cents)
  claim @gifts == if succeeds { old @gifts + [gift] } else { old @gifts }
  claim @has_particulars_of(old self)

  @check_heirs([gift.heir_id])
  if @gifts.size == max_gifts {
    fail error.conflict("An estate has at most {max_gifts} gifts.", code: "too_many_gifts")
  }

  if @gifts.sum(each => each.cents) + gift.cents > max_cents {
    fail error.conflict("The gifts may add up to {max_cents} cents.", code: "gifts_too_large")
  }

  @gifts.push(gift)
}

pub fn Estate.remove_gift(edit self, id: Str) {
  claim fails == not (old @gifts).any(gift => gift.id == id)
  claim @gifts == (old @gifts).filter(gift => gift.id != id)
  claim if succeeds {
    any at in 0..(old @gifts).size { @gifts == (old @gifts).without(at) }
  }

  claim @has_particulars_of(old self)

  at = error.found(@gifts.find_where(gift => gift.id == id))
  proof filter_drops_one(@gifts, at)
  _ = @gifts.remove(at)
}

proof fn filter_drops_one(gifts: [Gift], at: Int) {
  require gifts.all_distinct(gift => gift.id), 0 <= at < gifts.size
  claim gifts.filter(gift => gift.id != gifts[at].id) == gifts.without(at)
}
