// Heirs as an administrator lists them, and how their shares become the weights that are stored.
part of estate

// An heir as the administrator lists them. The issue's shares are fractions of their parent's.
pub data Listed {
  id: Text,
  name: Name,
  share: Share,
  issue: List<ListedIssue>? = none,
  interim_cents: Cents = 0,
}

pub data ListedIssue { id: Text, name: Name, share: Share, interim_cents: Cents = 0 }

fn check_count(listed: [Listed]) {
  if not (1 <= listed.size <= max_heirs) {
    fail error.bad_request("An estate has 1 to {max_heirs} heirs.", code: "heir_count")
  }

  if listed.any(heir => heir.issue?.size == 0) {
    fail error.bad_request("A list of issue can't be empty.", code: "heir_count")
  }

  if listed.size + listed.sum(heir => heir.issue?.size else 0) > max_heirs {
    fail error.bad_request(
      "An estate has at most {max_heirs} heirs, counting parents and issue.",
      code: "heir_count",
    )
  }
}

// The shares of the whole estate that those who take this heir's place have.
fn Listed.taker_shares(self) -> List<Share> {
  issue = @issue else return [@share]
  issue.map(one => one.share.times(@share))
}

fn Listed.with_weight(self, weight: Weight) -> Heir {
  claim if succeeds {
    result.weight == weight and result.is_as_listed(self) and result.is_shared_out()
  }

  listed = @issue else return Heir { id: @id, name: @name, weight, interim_cents: @interim_cents }
  weights = shares.weights_for(listed.map(one => one.share), weight)
  issue = List.filled_by(listed.size, i => Issue {
    id: listed[i].id,
    name: listed[i].name,
    weight: weights[i],
    interim_cents: listed[i].interim_cents,
  })

  Heir { id: @id, name: @name, weight, issue, interim_cents: @interim_cents }
}

// If a parent's issue add up to 1, the takers' denominator suits the parent's share too.
fn weighed(listed: [Listed]) -> List<Heir> {
  claim if succeeds {
    are_as_listed(result, listed) and 1 <= result.sum(heir => heir.weight) <= max_weight
  }

  claim if succeeds {
    every heir in result { heir.is_shared_out() }
  }

  whole = shares.common_denominator(listed.flat_map(heir => heir.taker_shares()))
  weights = shares.weights_for(listed.map(heir => heir.share), whole)
  var heirs = List<Heir>()
  for at, heir in listed {
    invariant every i in 0..at {
      heirs[i].weight == weights[i]
        and heirs[i].is_as_listed(listed[i])
        and heirs[i].is_shared_out()
    }

    heirs.push(heir.with_weight(weights[at]))
  }

  heirs
}

pub fn Estate.share_of(self, heir: Heir) -> Share {
  shares.reduced(heir.weight, @heirs.sum(each => each.weight))
}

// The fraction of their parent's share that one of the issue takes.
pub fn Heir.fraction_for(self, one: Issue) -> Share { shares.reduced(one.weight, @weight) }

// These are just the listed heirs, in that order, and their weights give exactly those shares.
pub spec fn are_as_listed(heirs: [Heir], listed: [Listed]) -> Bool {
  heirs.size == listed.size and every i in 0..listed.size {
    heirs[i].is_as_listed(listed[i])
      and listed[i].share.equals(heirs[i].weight, heirs.sum(heir => heir.weight))
  }
}

// The same for one heir's id, name, interim payment and issue, whose shares are of the heir's
// weight.
spec fn Heir.is_as_listed(self, listed: Listed) -> Bool {
  issue = listed.issue else []
  @id == listed.id
    and @name == listed.name
    and @interim_cents == listed.interim_cents
    and @issue.size == issue.size
    and every i, one in issue {
      @issue[i].id == one.id
        and @issue[i].name == one.name
        and @issue[i].interim_cents == one.interim_cents
        and one.share.equals(@issue[i].weight, @weight)
    }
}

pub spec fn Listed.has_clean_names(self) -> Bool {
  is_clean_name(@name) and every one in (@issue else []) { is_clean_name(one.name) }
}
