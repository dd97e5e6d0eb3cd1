// Runs generated requests on the server and on the model, and compares all that the server shows
// after each. This covers what the proofs leave out: reading requests, accepting the valid ones,
// passing them to the proved functions, and writing the replies.
import json
import server/scenarios { Reply, TestClient, power_loss, start }
import ./bodies { based_on, estate_of, spouse_of, with_spouse }
import ./clients { give, is_refused, make_key, sign_up, with_server }
import ./model { Estate, Gift, Heir, Spouse }

with scenarios

// A place in a list, which wraps around if the list is shorter.
type Pick = Int where 0 <= it < 4

type Parts = Int where 1 <= it <= 6

// `keeps` picks an existing heir, parent or one of the issue, unless they're already listed or
// there aren't that many. An `interim` that's none is left out of the request. A parent's is sent
// as 0 or left out, since interim.tests tries sending more.
data Person { keeps: Pick, parts: Parts, interim: u16? = none }
type Issue = List<Person> where it.size <= 2
data Listing { heir: Person, issue: Issue = [] }
type Listings = List<Listing> where 1 <= it.size <= 4

data Family { heirs: Listings, spouse: (u16, Parts, u16?)? = none }

type Action =
  | give(heir: Pick, cents: u16)
  | remove_gift(Pick)
  | correct(net_cents: u16, family: Family)
  | correct_other_version(version: Pick, net_cents: u16, family: Family)
  | delete_and_record(net_cents: u16, family: Family)
  | lose_power

data Step { estate: Pick, by_key: Bool, action: Action }
type Steps = List<Step> where it.size <= 12

data Entry { id: Text, version: Int, estate: Estate }

fn Entry.path(self) -> Text { "/estates/{@id}" }

// In a request, this stands for an interim payment that's left out.
const left_out = -1

// A new heir has no id yet. `free` has the ids that nobody has kept so far.
fn heir_for(person: Person, name: Str, edit free: List<Text>) -> Heir {
  id = if person.keeps < free.size { replace(edit free[person.keeps], "") } else { "" }
  Heir { id, name, parts: person.parts, interim: person.interim.map(it => Int(it)) else left_out }
}

// Every name is made from `label`, so that a stale one shows.
fn particulars(label: Str, net_cents: Int, family: Family, existing: [Heir]) -> Estate {
  var heirs = List<Heir>(), free = existing.map(heir => heir.id)
  for at, listing in family.heirs {
    heirs.push(heir_for(listing.heir, "Heir {at} of {label}", edit free))
    if not listing.issue.is_empty() { heirs[at].interim = min(heirs[at].interim, 0) }
    for i, one in listing.issue {
      heirs[at].issue.push(heir_for(one, "Issue {at}.{i} of {label}", edit free))
    }
  }

  spouse = family.spouse.map(((first_cents, parts, interim)) => {
    Spouse {
      name: "Spouse of {label}",
      first_cents,
      parts,
      out_of: 6,
      interim: interim.map(it => Int(it)) else left_out,
    }
  })

  Estate { decedent: label, net_cents, spouse, heirs }
}

// What the estate should be after this request. `was` is none if it records a new one.
fn filled_in(take sent: Estate, was: Estate?) -> Estate {
  for edit heir in sent.heirs {
    if heir.interim == left_out { heir.interim = was.map(it => it.interim_of(heir.id)) else 0 }
    for edit one in heir.issue {
      if one.interim == left_out { one.interim = was.map(it => it.interim_of(one.id)) else 0 }
    }
  }

  if edit sent.spouse is some(spouse) and spouse.interim == left_out {
    spouse.interim = was?.spouse?.interim else 0
  }

  sent
}

// The builders leave out an amount that's empty.
fn interim_json(cents: Int) -> Text {
  if cents == left_out { "" } else { "{cents}" }
}

fn heirs_json(heirs: [Heir]) -> List<Text> {
  heirs.map(heir => {
    issue: List<Text>? = if heir.issue.is_empty() { none } else { heirs_json(heir.issue) }
    bodies.person(heir.name, heir.share_among(heirs), heir.id, interim_json(heir.interim), issue)
  })
}

fn request_json(estate: Estate) -> Text {
  body = estate_of(estate.net_cents, heirs_json(estate.heirs), estate.decedent)
  it = estate.spouse else return body
  with_spouse(body, spouse_of(it.name, it.share(), "{it.first_cents}", interim_json(it.interim)))
}

fn Entry.json(self) -> Text {
  // A reply doesn't show a payment of 0.
  sent = request_json(@estate).replace(`,"interim_cents":0`, "")
  "\{\"id\":\"{@id}\",\"version\":{@version},{sent[1..sent.size - 1]},"
    + "\"gifts\":{json.encode(@estate.gifts)}}"
}

fn Entry.summary_json(self) -> Text {
  "\{\"id\":\"{@id}\",\"decedent\":\"{@estate.decedent}\",\"net_cents\":{@estate.net_cents}}"
}

// Takes the ids that the server chose from its reply, and expects the rest to be what was sent.
fn accepted(take estate: Estate, version: Int, reply: Reply) -> Entry {
  for at, edit heir in estate.heirs {
    if heir.id == "" { heir.id = reply.text_at("heirs.{at}.id") }
    for i, edit one in heir.issue {
      if one.id == "" { one.id = reply.text_at("heirs.{at}.issue.{i}.id") }
    }
  }

  entry = Entry { id: reply.text_at("id"), version, estate }
  expect reply.body == entry.json()
  entry
}

fn record(client: TestClient, label: Str, net_cents: Int, family: Family) -> Entry {
  estate = particulars(label, net_cents, family, [])
  reply = client.post("/estates", request_json(estate))
  expect reply.status() == 201
  accepted(filled_in(estate, none), 1, reply)
}

fn Entry.give(edit self, client: TestClient, label: Str, heir: Pick, cents: Int) {
  everyone = @estate.everyone()
  heir_id = everyone[heir % everyone.size].id
  body = json.object().put("heir_id", heir_id).put("cents", cents).put("description", label)
  reply = client.post("{@path()}/gifts", body.finish())
  expect reply.status() == if cents == 0 { 400 } else { 201 }
  if cents == 0 { return }

  @estate.gifts.push(Gift { id: reply.text_at("id"), heir_id, cents, description: label })
}

fn Entry.remove_gift(edit self, client: TestClient, at: Pick) {
  id = @estate.gifts.get(at)?.id else "made-up"
  is_known = at < @estate.gifts.size
  expect client.delete("{@path()}/gifts/{id}").status() == if is_known { 204 } else { 404 }
  if is_known { _ = @estate.gifts.remove(at) }
}

fn Entry.correct(edit self, client: TestClient, label: Str, net_cents: Int, family: Family) {
  sent = particulars(label, net_cents, family, @estate.everyone())
  reply = client.put(@path(), based_on(@version, request_json(sent)))
  meant = filled_in(sent, @estate)
  if @estate.refusal_of(meant) is some((status, code)) {
    expect is_refused(reply, status, code)
    return
  }

  expect reply.status() == 200
  @version += 1
  @estate = accepted(Estate { ..meant, gifts: @estate.gifts }, @version, reply).estate
}

// `pick` chooses among all the versions but the present one, so it may be older or yet to come.
fn Entry.expect_stale(self, client: TestClient, pick: Pick, sent: Estate) {
  version = if pick + 1 < @version { pick + 1 } else { pick + 2 }
  reply = client.put(@path(), based_on(version, request_json(sent)))
  expect is_refused(reply, 409, "stale_version")
}

fn expect_shown(client: TestClient, ledger: [Entry]) {
  summaries = ledger.map(entry => entry.summary_json())
  expect client.get("/estates").json_at("estates") == "[{summaries.join(",")}]"
  for entry in ledger {
    expect client.get(entry.path()).body == entry.json()
    expect client.get("{entry.path()}/distribution").body == entry.estate.distribution_json()
    sheet = client.get("{entry.path()}/statement.csv").body
    expect model.figures_in(sheet) == entry.estate.statement()
    expect model.excess_in(sheet) == entry.estate.excess()
  }
}

test "the server keeps the ledger that the model does" (steps: Steps) {
  set_time_limit(120s)
  with_server(() => {
    ann = sign_up("ann")
    (tool, _) = make_key(ann)

    // Starting with a gift to each heir lets short runs remove gifts and exclude heirs.
    people = [3, 2, 1].map(parts => Person { keeps: 0, parts })
    plain = Family { heirs: people.map(heir => Listing { heir }) }
    parent = Listing { heir: people[0], issue: people[1..] }
    paid = Listing { heir: Person { ..people[0], interim: 5 } }
    whole = Family { heirs: [parent, paid], spouse: (10, 2, 7) }
    var ledger: List<Entry> = [record(ann, "Dora", 101, plain), record(ann, "Otto", 101, whole)]
    for heir, cents in [500, 120, 1] { ledger[0].give(ann, "Loan", heir, cents) }
    ledger[1].give(ann, "Farm", 0, 50)

    for number, Step { estate, by_key, action } in steps {
      (client, at, label) = (if by_key { tool } else { ann }, estate % 2, "Step {number}")
      match action {
        :give(heir, cents) => ledger[at].give(client, label, heir, cents)
        :remove_gift(gift) => ledger[at].remove_gift(client, gift)
        :correct(net_cents, family) => ledger[at].correct(client, label, net_cents, family)
        :correct_other_version(version, net_cents, family) => {
          sent = particulars(label, net_cents, family, ledger[at].estate.everyone())
          ledger[at].expect_stale(client, version, sent)
        }
        :delete_and_record(net_cents, family) => {
          expect ann.delete(ledger.remove(at).path()).status() == 204
          ledger.push(record(client, label, net_cents, family))
        }
        :lose_power => {
          power_loss()
          start([])
        }
      }

      expect_shown(client, ledger)
    }
  })
}
