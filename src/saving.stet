// Recording, correcting and deleting an estate. A claim can't see through `database.write`, so each
// change is made by a function here, whose claims say what it saves.
import error
import ./access { Viewer }
import ./estate { Estate, Heir, Spouse, interim_of, names_stay_clean }
import ./requests { Correcting, Correction, NewEstate, NewIds, Recording, SentSpouse }
import ./shares { Share }
import ./state { State }

// `new_ids` has an entry for each heir.
pub fn save_new(
  edit state: State,
  viewer: Viewer,
  id: Str,
  new_ids: [NewIds],
  sent: NewEstate,
) -> Estate {
  require new_ids.size == sent.heirs.size
  claim if succeeds {
    viewer.saved(state, id) == result and viewer.changed_only(id, old state, state)
  }

  claim if succeeds { result.has_clean_names() }
  claim if succeeds {
    viewer.saved(old state, id) is none
      and result.decedent == sent.decedent
      and result.net_cents == sent.net_cents
      and has_spouse(result, sent.spouse)
      and result.gifts.is_empty()
      and result.version == 1
      and result.heirs.size == sent.heirs.size
      and every at, heir in sent.heirs { has_heir_at(result, at, heir.name, heir.share) }
  }

  claim if succeeds {
    every at, heir in sent.heirs {
      result.heirs[at].interim_cents == heir.interim_cents
        and result.heirs[at].issue.size == (heir.issue?.size else 0)
        and every i, one in (heir.issue else []) {
          has_issue_at(result.heirs[at], i, one.name, one.share)
            and result.heirs[at].issue[i].interim_cents == one.interim_cents
        }
    }
  }

  listed = requests.listed_in(sent.heirs, new_ids, stored: Map())
  estate = Estate(sent.decedent, sent.net_cents, listed, sent.spouse.map(it => it.replacing(none)))
  proof names_stay_clean(estate.heirs, listed)
  access.add_estate(edit state, viewer, id, estate)
  estate
}

// `new_ids` has an entry for each heir. Its ids are used for those who weren't sent with one.
pub fn save_correction(
  edit state: State,
  viewer: Viewer,
  id: Str,
  new_ids: [NewIds],
  sent: Correction,
) -> Estate {
  require new_ids.size == sent.heirs.size
  claim if succeeds {
    viewer.saved(state, id) == result and viewer.changed_only(id, old state, state)
  }

  // Old figures are refused as such, whatever else is wrong with them.
  claim (fails error.Error { status: 409, code: "stale_version", .. })
    == (viewer.saved(old state, id) is some(was) and was.version != sent.version)

  claim if fails { identical(state, old state) }
  claim if succeeds { result.has_clean_names() }
  claim if succeeds {
    viewer.saved(old state, id) is some(was)
      and was.version == sent.version
      and result.version == was.version + 1
      and result.gifts == was.gifts
      and result.decedent == sent.decedent
      and result.net_cents == sent.net_cents
      and has_corrected_spouse(result, was, sent.spouse)
      and result.heirs.size == sent.heirs.size
      and every at, heir in sent.heirs {
        has_heir_at(result, at, heir.name, heir.share)
          and result.heirs[at].id == (heir.id else new_ids[at].heir)
      }
  }

  claim if succeeds {
    every at, heir in sent.heirs {
      result.heirs[at].issue.size == (heir.issue?.size else 0)
        and every i, one in (heir.issue else []) {
          has_issue_at(result.heirs[at], i, one.name, one.share)
            and result.heirs[at].issue[i].id == (one.id else new_ids[at].issue[i])
        }
    }
  }

  // Nobody who was paid is dropped, and a payment stays as it was unless another amount is sent.
  claim if succeeds {
    viewer.saved(old state, id) is some(was)
      and result.has_payees_of(was)
      and every at, heir in sent.heirs {
        result.heirs[at].interim_cents
            == (heir.interim_cents.value.cents else interim_of(result.heirs[at].id, was.heirs))
          and every i, one in (heir.issue else []) {
            result.heirs[at].issue[i].interim_cents
              == (one.interim_cents.value.cents
                else interim_of(result.heirs[at].issue[i].id, was.heirs))
          }
      }
  }

  current = access.find_estate(state, viewer, id)
  if sent.version != current.version {
    fail error.conflict(
      "That isn't the estate's present version. Read the estate again.",
      code: "stale_version",
    )
  }

  current.check_heirs(requests.ids_sent_in(sent.heirs))
  listed = requests.listed_in(sent.heirs, new_ids, stored: current.interim_payments())
  spouse = sent.spouse.map(it => it.replacing(current.spouse))
  estate = current.corrected(sent.decedent, sent.net_cents, listed, spouse)
  proof names_stay_clean(estate.heirs, listed)
  access.save_estate(edit state, viewer, id, estate)
  estate
}

pub fn remove(edit state: State, viewer: Viewer, id: Str) {
  claim succeeds == (viewer.saved(old state, id) is not none)
  claim if succeeds {
    state.estates.row(viewer.key(id)) is none and viewer.changed_only(id, old state, state)
  }

  _ = access.find_estate(state, viewer, id)  // This fails unless the viewer has such an estate.
  state.estates.remove(viewer.key(id))
}

// The estate has an heir at this place, with this name and exactly this share.
spec fn has_heir_at(estate: Estate, at: Int, name: Str, share: Share) -> Bool {
  estate.heirs.get(at) is some(heir)
    and heir.name == name
    and share.equals(heir.weight, estate.heirs.sum(each => each.weight))
}

// The same for one of a parent's issue, whose share is a fraction of the parent's.
spec fn has_issue_at(parent: Heir, at: Int, name: Str, share: Share) -> Bool {
  parent.issue.get(at) is some(one) and one.name == name and share.equals(one.weight, parent.weight)
}

// The estate has the spouse who was sent, or else has none.
spec fn has_spouse(estate: Estate, sent: SentSpouse<Recording>?) -> Bool {
  SentSpouse { name, share, first_cents, interim_cents } = sent else return estate.spouse is none
  estate.spouse == Spouse { name, share, first_cents, interim_cents }
}

// The estate has the spouse who was sent, or else has none. Their payment is the one that was sent,
// or else the one that the estate had.
spec fn has_corrected_spouse(estate: Estate, was: Estate, sent: SentSpouse<Correcting>?) -> Bool {
  SentSpouse { name, share, first_cents, interim_cents } = sent else return estate.spouse is none
  kept = interim_cents.value.cents else was.spouse?.interim_cents else 0
  estate.spouse == Spouse { name, share, first_cents, interim_cents: kept }
}
