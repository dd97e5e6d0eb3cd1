// Tries the built server, for what a simulation can't show: real sockets, files and speed.
import csv
import exec
import json { Json }
import unix
import web
import ./running { join, password, session_from, start }

data NewPassword is Json { password: Text, new_password: Text }
data NewIssue { id: Text?, name: Text, share: Text, interim_cents: Int? }

data NewHeir {
  id: Text?,
  name: Text,
  share: Text,
  interim_cents: Int? = none,
  issue: List<NewIssue>? = none,
}

data Spouse { name: Text, share: Text, first_cents: Int, interim_cents: Int? }
data NewEstate is Json { decedent: Text, net_cents: Int, heirs: List<NewHeir> }

data Correction is Json {
  version: Int,
  decedent: Text,
  net_cents: Int,
  spouse: Spouse? = none,
  heirs: List<NewHeir>,
}

data NewGift is Json { heir_id: Text, cents: Int, description: Text }
data Saved is Json { id: Text }
data Estate is Json { id: Text, version: Int, heirs: List<Saved> }
data Line { excluded_in_round: Int?, distribution_cents: Int, due_cents: Int? }
data Distribution is Json { spouse: Line?, heirs: List<Line>, overpaid_cents: Int? }

const most_heirs = 1_000
const most_gifts = 2_000
const net_cents = 100_000_000_000_001
const most_cents = 1_000_000_000_000_000
const longest_text: Text = "𠮷".repeat(200)

fn equal_heirs(count: Size) -> List<NewHeir> {
  List.filled(count, NewHeir { id: none, name: longest_text, share: "1/{count}" })
}

fn json_request(method: Literal, body: Str) -> web.Request {
  web.Request { method, body: :bytes("application/json", body) }
}

// Records an estate with the most heirs and gifts, and the longest texts, that are allowed. Most of
// the heirs come last, by a correction, since that makes each gift quicker to save.
fn record_largest(api: web.Client) -> Url {
  first = NewEstate { decedent: longest_text, net_cents, heirs: equal_heirs(20) }
  estate = api.post_json<Estate>("/estates", json.encode(first))
  for i in 0..=most_gifts {
    at = i % estate.heirs.size
    gift = NewGift {
      heir_id: estate.heirs[at].id,
      cents: at * 99_999_999 + 1,
      description: longest_text,
    }

    sent = api.send("/estates/{estate.id}/gifts", json_request("POST", json.encode(gift)))
    expected: u16 = if i < most_gifts { 201 } else { 409 }
    if sent.status() != expected { panic("gift {i} didn't get {expected}") }
  }

  var heirs = equal_heirs(most_heirs)
  for at, heir in estate.heirs { heirs[at].id = heir.id }
  correction = Correction { version: 1, decedent: longest_text, net_cents, heirs }
  _ = api.request("/estates/{estate.id}", json_request("PUT", json.encode(correction)))
  "/estates/{estate.id}"
}

// Gives the estate a spouse, and lists `people` as parents of equal families. All who have a line
// have been paid `interim_cents`. If that's none, no amount is sent for anyone.
fn divide_into_families(
  api: web.Client,
  path: Url,
  people: [Saved],
  parents: Size,
  interim_cents: Int?,
) {
  count = people.size / parents - 1
  var heirs = equal_heirs(parents)
  for at, edit parent in heirs {
    parent.id = people[at].id

    // They may have been paid as one of the issue.
    parent.interim_cents = interim_cents.map(_ => 0)
    parent.issue = List.filled_by(count, i => {
      NewIssue {
        id: people[parents + at * count + i].id,
        name: longest_text,
        share: "1/{count}",
        interim_cents,
      }
    })
  }

  version = api.get_json<Estate>(path).version
  spouse = Spouse { name: longest_text, share: "1/3", first_cents: 1_000_000, interim_cents }
  correction = Correction { version, decedent: longest_text, net_cents, spouse, heirs }
  _ = api.request(path, json_request("PUT", json.encode(correction)))
}

fn check_division(api: web.Client, path: Url) -> Distribution {
  divided = api.get_json<Distribution>("{path}/distribution")
  paid =
    divided.heirs.sum(line => line.distribution_cents) + (divided.spouse?.distribution_cents else 0)
  if paid != net_cents { panic("cents were lost") }

  rows = csv.rows(api.get("{path}/statement.csv").text(), ',')
  if rows.size < most_heirs + most_gifts { panic("the statement is missing rows") }
  divided
}

fn check_dues(divided: Distribution, interim_cents: Int) {
  lines = divided.heirs + [divided.spouse else panic("the spouse is missing")]
  overpaid = lines.sum(line => max(interim_cents - line.distribution_cents, 0))
  if (divided.overpaid_cents else 0) != overpaid { panic("the wrong amount was overpaid") }

  for line in lines {
    due: Int? = if interim_cents > 0 {
      max(line.distribution_cents - interim_cents, 0)
    } else {
      none
    }

    if line.due_cents != due { panic("the wrong amount is due") }
  }
}

fn main() {
  var server = start(), api = join("ann")
  path = record_largest(api)
  var divided = check_division(api, path)
  people = api.get_json<Estate>(path).heirs
  for interim_cents in [0, 1, most_cents] {
    for parents in [most_heirs / 2, 1] {
      divide_into_families(api, path, people, parents, interim_cents)
      divided = check_division(api, path)
      check_dues(divided, interim_cents)

      divide_into_families(api, path, people, parents, none)
      if check_division(api, path) != divided { panic("a correction lost a payment") }
    }
  }

  // The scenes don't use real password hashes.
  change = NewPassword { password, new_password: "another long password" }
  renewed = session_from(api, "/me/password", json.encode(change))
  if api.send(path, web.Request {}).status() != 401 { panic("the old session still works") }
  api = renewed

  // The estate is really on the disk.
  _ = exec.stop(server, :kill, 0s)
  server = start()
  if api.get_json<Distribution>("{path}/distribution") != divided { panic("the estate changed") }

  // On Windows, :term is a kill.
  stopped = exec.stop(server, :term, 10s)
  if stopped is not :exited(0) and Process.system() is not :windows {
    panic("the server didn't stop cleanly")
  }
}
