// What an administrator records about one estate: the stored types, and the rules that they keep.
part estate/listing, estate/interim, estate/gifts, proofs/estate

import error
import server/store
import ./hotchpot { Cents, Weight, max_cents, max_heirs, max_weight }
import ./shares { Share }
import ./text { Description, Name, is_clean_name }

pub type GiftCents = Cents where it > 0
pub type Version = Int where it >= 1

pub const max_gifts = 2_000

// A spouse takes a first sum, and a share of the balance, before the heirs and outside hotchpot.
// Here and below, `interim_cents` is all that someone has been paid from the estate so far.
pub data Spouse { name: Name, share: Share, first_cents: Cents, interim_cents: Cents = 0 }

// An heir who has issue is a parent, who died first. The issue's weights add up to the parent's.
pub data Heir {
  id: Text,
  name: Name,
  weight: Weight,
  issue: List<Issue> = [],
  interim_cents: Cents = 0,
}

pub data Issue { id: Text, name: Name, weight: Weight, interim_cents: Cents = 0 }

pub data Gift { id: Text, heir_id: Text, cents: GiftCents, description: Description }

// The heirs are in the order in which they get leftover cents, and the gifts are in the order in
// which they were recorded. The version goes up with each correction, and gifts leave it alone.
pub type Estate {
  pub readonly decedent: Name,
  pub readonly net_cents: Cents,
  pub readonly heirs: List<Heir>,
  pub readonly gifts: List<Gift> = [],
  pub readonly version: Version = 1,
  pub readonly spouse: Spouse? = none,
}
  claim 1 <= @heirs.size <= max_heirs
  claim 1 <= @heirs.sum(heir => heir.weight) <= max_weight
  claim every heir in @heirs { heir.is_shared_out() }
  claim every heir in @heirs { not heir.is_paid_parent() }
  claim are_listed_once(@heirs)
  claim @gifts.size <= max_gifts
  claim @gifts.sum(gift => gift.cents) <= max_cents
  claim all_went_to(@gifts, @heirs)
  // An id names one gift, so removing it can't take another along.
  claim have_different_ids(@gifts)

pub Estate is store.Row

pub spec fn Heir.is_shared_out(self) -> Bool {
  @issue.is_empty() or @issue.sum(one => one.weight) == @weight
}

// A parent has no line in the distribution, so a payment to one would be left out of what's due.
fn Heir.is_paid_parent(self) -> Bool { not @issue.is_empty() and @interim_cents > 0 }

// The ids of everyone who may have a gift: heirs, parents and issue.
pub spec fn everyone(heirs: [Heir]) -> [Text] {
  heirs.flat_map(heir => [heir.id] + heir.issue.map(one => one.id))
}

// Returns none if there are too many. The store calls this on data that nothing has checked yet, so
// it mustn't panic on any list. That's why it's a loop that stops at the limit, and not a
// `flat_map`. Stet compares it with the copy in saved/, and can't see through a different loop.
fn ids_of(heirs: [Heir]) -> List<Text>? {
  claim never panics
  claim (result is none) == (everyone(heirs).size > max_heirs)
  claim if result is some(ids) { ids == everyone(heirs) }

  var ids = List<Text>()
  for at, heir in heirs {
    invariant ids == everyone(heirs[..at])

    if heir.issue.size >= max_heirs - ids.size { return none }
    ids.push(heir.id)
    ids.append(heir.issue.map(one => one.id))
  }

  ids
}

// Returns none if there are too many, or if someone is listed twice.
fn id_set_of(heirs: [Heir]) -> Set<Text>? {
  ids = try ids_of(heirs)
  distinct_ids = Set.of(ids)
  if distinct_ids.size == ids.size { distinct_ids } else { none }
}

fn Estate.ids(self) -> Set<Text> {
  id_set_of(@heirs) else panic("an estate lists its heirs once, and within the limit")
}

// The store tests an estate's claims at every write and every start, so these three use a Set and
// don't compare pairs. Sizes are tested and not required, since the store's proofs need them to
// return for any list.
fn are_listed_once(heirs: [Heir]) -> Bool {
  claim never panics
  claim result == (everyone(heirs).size <= max_heirs and everyone(heirs).all_distinct(id => id))

  id_set_of(heirs) is not none
}

fn all_went_to(gifts: [Gift], heirs: [Heir]) -> Bool {
  claim never panics
  claim result
    == (everyone(heirs).size <= max_heirs
      and everyone(heirs).all_distinct(id => id)
      and every gift in gifts { everyone(heirs).has(gift.heir_id) })

  ids = id_set_of(heirs) else return false
  gifts.all(gift => ids.has(gift.heir_id))
}

fn have_different_ids(gifts: [Gift]) -> Bool {
  claim never panics
  claim result == (gifts.size <= max_gifts and gifts.all_distinct(gift => gift.id))

  gifts.size <= max_gifts and Set.of(gifts.map(gift => gift.id)).size == gifts.size
}

pub fn Estate.new(
  decedent: Name,
  net_cents: Cents,
  listed: [Listed],
  spouse: Spouse? = none,
) -> Estate {
  claim if succeeds { result.has_particulars(decedent, net_cents, listed, spouse) }
  claim if succeeds { result.gifts.is_empty() and result.version == 1 }

  check_count(listed)
  heirs = weighed(listed) catch misfit {
    fail match misfit {
      :not_one => error.bad_request("The shares have to add up to 1.", code: "shares_not_one")
      :too_fine => error.bad_request(
        "The shares need a common denominator of at most {max_weight}.",
        code: "shares_too_fine",
      )
    }
  }

  if not are_listed_once(heirs) {
    fail error.bad_request("An heir is listed twice.", code: "repeated_heir")
  }

  if heirs.any(heir => heir.is_paid_parent()) {
    fail error.bad_request("A parent can't have an interim payment.", code: "parent_has_interim")
  }

  Estate { decedent, net_cents, heirs, spouse }
}

// All that an administrator states about an estate, apart from its gifts.
pub spec fn Estate.has_particulars(
  self,
  decedent: Str,
  net_cents: Int,
  listed: [Listed],
  spouse: Spouse?,
) -> Bool {
  @decedent == decedent
    and @net_cents == net_cents
    and are_as_listed(@heirs, listed)
    and @spouse == spouse
}

// Whether two estates are the same, apart from their gifts.
pub fn Estate.has_particulars_of(self, other: Estate) -> Bool {
  // List a new field here.
  Estate { decedent, net_cents, heirs, gifts: _, version, spouse } = other
  @version == version
    and @decedent == decedent
    and @net_cents == net_cents
    and @heirs == heirs
    and @spouse == spouse
}

pub fn Estate.has_clean_names(self) -> Bool {
  is_clean_name(@decedent)
    and (if @spouse is some(spouse) { is_clean_name(spouse.name) } else { true })
    and @heirs.all(heir => heir.has_clean_names())
}

pub fn Heir.has_clean_names(self) -> Bool {
  claim result == (is_clean_name(@name) and every one in @issue { is_clean_name(one.name) })

  is_clean_name(@name) and @issue.all(one => is_clean_name(one.name))
}

// Fails unless each of these ids is an heir's, which includes parents and issue.
pub fn Estate.check_heirs(self, ids: [Text]) {
  known = @ids()
  if not ids.all(id => known.has(id)) {
    fail error.bad_request("The estate has no such heir.", code: "unknown_heir")
  }
}

// Returns the estate's next version, with new particulars and the same gifts.
pub fn Estate.corrected(
  self,
  decedent: Name,
  net_cents: Cents,
  listed: [Listed],
  spouse: Spouse? = none,
) -> Estate {
  claim if succeeds { result.has_particulars(decedent, net_cents, listed, spouse) }
  claim if succeeds { result.gifts == @gifts and result.version == @version + 1 }
  claim if succeeds { result.has_payees_of(self) }

  fresh = Estate(decedent, net_cents, listed, spouse)
  if not all_went_to(@gifts, fresh.heirs) {
    fail error.conflict("Remove an heir's gifts before the heir.", code: "heir_has_gifts")
  }

  if not fresh.has_payees_of(self) {
    fail error.conflict(
      "Someone who has been paid is left out. Correct their interim payment to 0 first.",
      code: "payee_has_interim",
    )
  }

  Estate { ..fresh, gifts: @gifts, version: @version + 1 }
}
