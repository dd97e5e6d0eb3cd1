// The interim payments that an estate records.
part of estate

// What has been paid so far to an heir or one of the issue, which may be 0.
data Interim { id: Str, cents: Cents }

// There's one for each id in the estate, and none for the spouse.
fn Estate.interims(self) -> List<Interim> {
  claim result == interims_of(@heirs)

  var interims = List<Interim>()
  for at, heir in @heirs {
    invariant interims == interims_of(@heirs[..at])

    interims.push(Interim { id: heir.id, cents: heir.interim_cents })
    interims.append(heir.issue.map(one => Interim { id: one.id, cents: one.interim_cents }))
  }

  interims
}

// The interim payment of each heir and each of the issue, by their id.
pub fn Estate.interim_payments(self) -> Map<Str, Cents> {
  claim every id: Text { (result.get(id) else 0) == interim_of(id, @heirs) }

  interims = @interims()
  proof interims_have_the_ids(@heirs)
  proof interims_add_up(@heirs)
  proof each_id_has_one(interims)
  Map.of(interims, interim => (interim.id, interim.cents))
}

pub fn Estate.has_interim_payments(self) -> Bool {
  claim result == (@total_interim() > 0)

  proof interims_add_up(@heirs)
  (@spouse?.interim_cents else 0) > 0 or @interims().any(interim => interim.cents > 0)
}

// Everyone who had been paid from the earlier estate is listed in this one.
pub fn Estate.has_payees_of(self, earlier: Estate) -> Bool {
  claim result
    == ((@spouse is not none or (earlier.spouse?.interim_cents else 0) == 0)
      and every heir in earlier.heirs {
        (heir.interim_cents == 0 or everyone(@heirs).has(heir.id))
          and every one in heir.issue { one.interim_cents == 0 or everyone(@heirs).has(one.id) }
      })

  if @spouse is none and earlier.spouse is some(spouse) and spouse.interim_cents > 0 {
    return false
  }

  ids = @ids()
  proof payees_are_among(everyone(@heirs), earlier.heirs)
  earlier.interims().all(interim => interim.cents == 0 or ids.has(interim.id))
}

pub spec fn Heir.family_interim(self) -> Int {
  @interim_cents + @issue.sum(one => one.interim_cents)
}

// What has been paid so far to whoever has this id. It's 0 if nobody has.
pub spec fn interim_of(id: Str, heirs: [Heir]) -> Int {
  heirs.sum(heir => {
    (if heir.id == id { heir.interim_cents } else { 0 })
      + heir.issue.sum(one => if one.id == id { one.interim_cents } else { 0 })
  })
}

// The sum of all the interim payments.
pub spec fn Estate.total_interim(self) -> Int {
  (@spouse?.interim_cents else 0) + @heirs.sum(heir => heir.family_interim())
}

// The two estates have the same people, shares and gifts, whatever anyone has been paid so far.
pub spec fn Estate.differs_only_in_interim(self, other: Estate) -> Bool {
  @net_cents == other.net_cents
    and @gifts == other.gifts
    and @spouse.map(it => Spouse { ..it, interim_cents: 0 })
      == other.spouse.map(it => Spouse { ..it, interim_cents: 0 })
    and are_same_heirs(@heirs, other.heirs)
}

pub spec fn are_same_heirs(heirs: [Heir], others: [Heir]) -> Bool {
  heirs.size == others.size and every i, heir in heirs { heir.is_same_as(others[i]) }
}

pub spec fn Heir.is_same_as(self, other: Heir) -> Bool {
  @id == other.id
    and @name == other.name
    and @weight == other.weight
    and @issue.size == other.issue.size
    and every i, one in @issue {
      one.id == other.issue[i].id
        and one.name == other.issue[i].name
        and one.weight == other.issue[i].weight
    }
}
