// Runs generated requests on the server and on the model, and compares all that the server shows
// after each. This covers what the proofs leave out: reading requests, accepting the valid ones,
// passing them to the proved functions, and writing the replies.
import json
import server/scenarios { Reply, TestClient, power_loss, start }
import ./clients { based_on, make_key, sign_up, with_server }
import ./model { Estate, Gift, Heir }

with scenarios

// A place in a list, which wraps around if the list is shorter.
type Pick = Int where 0 <= it < 4

type Parts = Int where 1 <= it <= 6

// `keeps` picks an existing heir, unless they're already listed or there aren't that many.
data Listing { keeps: Pick, parts: Parts }
type Listings = List<Listing> where 1 <= it.size <= 4

type Action =
  | give(heir: Pick, cents: u16)
  | remove_gift(Pick)
  | correct(net_cents: u16, heirs: Listings)
  | correct_other_version(version: Pick, net_cents: u16, heirs: Listings)
  | delete_and_record(net_cents: u16, heirs: Listings)
  | lose_power

data Step { estate: Pick, by_key: Bool, action: Action }
type Steps = List<Step> where it.size <= 12

data Entry { id: Text, version: Int, estate: Estate }

fn Entry.path(self) -> Text { "/estates/{@id}" }

// Every name is made from `label`, so that a stale one shows. A new heir has no id yet.
fn particulars(label: Str, net_cents: Int, listings: [Listing], existing: [Heir]) -> Estate {
  var heirs = List<Heir>()
  for at, Listing { keeps, parts } in listings {
    is_kept = keeps < existing.size and not listings[..at].any(other => other.keeps == keeps)
    id = if is_kept { existing[keeps].id } else { "" }
    heirs.push(Heir { id, name: "Heir {at} of {label}", parts })
  }

  Estate { decedent: label, net_cents, heirs }
}

fn heirs_json(estate: Estate) -> Text {
  estate.heirs
    .map(heir => {
      id = if heir.id == "" { "" } else { "\"id\":\"{heir.id}\"," }
      "\{{id}\"name\":\"{heir.name}\",\"share\":\"{estate.share_of(heir)}\"}"
    })
    .join(",")
}

fn head_json(estate: Estate) -> Text {
  "\"decedent\":\"{estate.decedent}\",\"net_cents\":{estate.net_cents}"
}

fn request_json(estate: Estate) -> Text {
  "\{{head_json(estate)},\"heirs\":[{heirs_json(estate)}]}"
}

fn Entry.json(self) -> Text {
  "\{\"id\":\"{@id}\",\"version\":{@version},{head_json(@estate)},"
    + "\"heirs\":[{heirs_json(@estate)}],\"gifts\":{json.encode(@estate.gifts)}}"
}

// Takes the ids that the server chose from its reply, and expects the rest to be what was sent.
fn accepted(take estate: Estate, version: Int, reply: Reply) -> Entry {
  for at, edit heir in estate.heirs {
    if heir.id == "" { heir.id = reply.text_at("heirs.{at}.id") }
  }

  entry = Entry { id: reply.text_at("id"), version, estate }
  expect reply.body == entry.json()
  entry
}

fn record(client: TestClient, label: Str, net_cents: Int, listings: [Listing]) -> Entry {
  estate = particulars(label, net_cents, listings, [])
  reply = client.post("/estates", request_json(estate))
  expect reply.status() == 201
  accepted(estate, 1, reply)
}

fn Entry.give(edit self, client: TestClient, label: Str, heir: Pick, cents: Int) {
  heir_id = @estate.heirs[heir % @estate.heirs.size].id
  body = json.object().put("heir_id", heir_id).put("cents", cents).put("description", label)
  reply = client.post("{@path()}/gifts", body.finish())
  expect reply.status() == if cents == 0 { 400 } else { 201 }
  if cents == 0 { return }

  @estate.gifts.push(Gift { id: reply.text_at("id"), heir_id, cents, description: label })
}

fn Entry.remove_gift(edit self, client: TestClient, at: Pick) {
  id = @estate.gifts.get(at)?.id else "made-up"
  is_known = at < @estate.gifts.size
  expect client.delete("{@path()}/gifts/{id}").status() == if is_known { 204 } else { 404 }
  if is_known { _ = @estate.gifts.remove(at) }
}

fn Entry.correct(edit self, client: TestClient, label: Str, net_cents: Int, listings: [Listing]) {
  sent = particulars(label, net_cents, listings, @estate.heirs)
  reply = client.put(@path(), based_on(@version, request_json(sent)))
  is_valid = @estate.gifts.all(gift => sent.heirs.any(heir => heir.id == gift.heir_id))
  expect reply.status() == if is_valid { 200 } else { 409 }
  if is_valid {
    @version += 1
    @estate = accepted(Estate { ..sent, gifts: @estate.gifts }, @version, reply).estate
  }
}

// `pick` chooses among all the versions but the present one, so it may be older or yet to come.
fn Entry.expect_stale(self, client: TestClient, pick: Pick, sent: Estate) {
  version = if pick + 1 < @version { pick + 1 } else { pick + 2 }
  reply = client.put(@path(), based_on(version, request_json(sent)))
  expect reply.status() == 409 and reply.text_at("error") == "stale_version"
}

fn expect_shown(client: TestClient, ledger: [Entry]) {
  summaries = ledger.map(entry => "\{\"id\":\"{entry.id}\",{head_json(entry.estate)}}")
  expect client.get("/estates").json_at("estates") == "[{summaries.join(",")}]"
  for entry in ledger {
    expect client.get(entry.path()).body == entry.json()
    expect client.get("{entry.path()}/distribution").body == entry.estate.distribution_json()
    sheet = client.get("{entry.path()}/statement.csv").body
    expect model.figures_in(sheet) == entry.estate.statement()
  }
}

test "the server keeps the ledger that the model does" (steps: Steps) {
  set_time_limit(120s)
  with_server(() => {
    ann = sign_up("ann")
    (tool, _) = make_key(ann)

    // Starting with a gift to each heir lets short runs remove gifts and exclude heirs.
    listings = [3, 2, 1].map(parts => Listing { keeps: 0, parts })
    var ledger = ["Dora", "Otto"].map(name => record(ann, name, 101, listings))
    for heir, cents in [500, 120, 1] { ledger[0].give(ann, "Loan", heir, cents) }

    for number, Step { estate, by_key, action } in steps {
      (client, at, label) = (if by_key { tool } else { ann }, estate % 2, "Step {number}")
      match action {
        :give(heir, cents) => ledger[at].give(client, label, heir, cents)
        :remove_gift(gift) => ledger[at].remove_gift(client, gift)
        :correct(net_cents, heirs) => ledger[at].correct(client, label, net_cents, heirs)
        :correct_other_version(version, net_cents, heirs) => {
          sent = particulars(label, net_cents, heirs, ledger[at].estate.heirs)
          ledger[at].expect_stale(client, version, sent)
        }
        :delete_and_record(net_cents, heirs) => {
          expect ann.delete(ledger.remove(at).path()).status() == 204
          ledger.push(record(client, label, net_cents, heirs))
        }
        :lose_power => {
          power_loss()
          start([])
        }
      }

      expect_shown(client, ledger)
    }
  })
}
