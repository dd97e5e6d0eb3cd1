// Tries the built server, for what a simulation can't show: real sockets, files and speed. It runs
// in an empty folder, with the program's path in PROGRAM, a free port in PORT and its address in
// URL.
import csv
import exec
import json { Json }
import settings
import unix
import web

data Login is Json { name: Text, password: Text }
data Joined is Json { token: Text }
data NewHeir { id: Text?, name: Text, share: Text }
data NewEstate is Json { decedent: Text, net_cents: Int, heirs: List<NewHeir> }
data Correction is Json { version: Int, decedent: Text, net_cents: Int, heirs: List<NewHeir> }
data NewGift is Json { heir_id: Text, cents: Int, description: Text }
data Saved is Json { id: Text }
data Estate is Json { id: Text, heirs: List<Saved> }
data Line { excluded_in_round: Int?, distribution_cents: Int }
data Distribution is Json { heirs: List<Line> }

const most_heirs = 1_000
const most_gifts = 2_000
const net_cents = 100_000_000_000_001
const longest_text: Text = "𠮷".repeat(200)

// Starts the server, and waits until it says that it's ready.
fn start() -> exec.Child {
  program = settings.program("PROGRAM") else panic("PROGRAM isn't set")
  options = exec.Start { output: :pipe, error: :inherit, overrides: exec.any_environment() }
  :started(server) = exec.start(program, options) else panic("the server didn't start")
  if Exec.stream(server, :output)?.next() is none { panic("the server didn't start") }
  server
}

fn equal_heirs(count: Size) -> List<NewHeir> {
  List.filled(count, NewHeir { id: none, name: longest_text, share: "1/{count}" })
}

fn json_request(method: Literal, body: Str) -> web.Request {
  web.Request { method, body: :bytes("application/json", body) }
}

// Records an estate with the most heirs and gifts, and the longest texts, that are allowed. Most of
// the heirs come last, by a correction, since that makes each gift quicker to save.
fn record_largest(api: web.Client) -> Url {
  first = NewEstate { decedent: longest_text, net_cents, heirs: equal_heirs(20) }
  estate = api.post_json<Estate>("/estates", json.encode(first))
  for i in 0..=most_gifts {
    at = i % estate.heirs.size
    gift = NewGift {
      heir_id: estate.heirs[at].id,
      cents: at * 99_999_999 + 1,
      description: longest_text,
    }

    sent = api.send("/estates/{estate.id}/gifts", json_request("POST", json.encode(gift)))
    expected: u16 = if i < most_gifts { 201 } else { 409 }
    if sent.status() != expected { panic("gift {i} didn't get {expected}") }
  }

  var heirs = equal_heirs(most_heirs)
  for at, heir in estate.heirs { heirs[at].id = heir.id }
  correction = Correction { version: 1, decedent: longest_text, net_cents, heirs }
  _ = api.request("/estates/{estate.id}", json_request("PUT", json.encode(correction)))
  "/estates/{estate.id}"
}

fn main() {
  url = settings.url("URL") else panic("URL isn't set")
  var api = web.Client { site: web.site(url) }, server = start()
  login = Login { name: "ann", password: "a long password" }
  token = api.post_json<Joined>("/join", json.encode(login)).token
  api.auth = web.bearer_from_secret(copy token, url)
  path = record_largest(api)
  divided = api.get_json<Distribution>("{path}/distribution")
  if divided.heirs.sum(line => line.distribution_cents) != net_cents { panic("cents were lost") }

  rows = csv.rows(api.get("{path}/statement.csv").text(), ',')
  if rows.size < most_heirs + most_gifts { panic("the statement is missing rows") }

  // The estate is really on the disk.
  _ = exec.stop(server, :kill, 0s)
  server = start()
  if api.get_json<Distribution>("{path}/distribution") != divided { panic("the estate changed") }

  // On Windows, :term is a kill.
  stopped = exec.stop(server, :term, 10s)
  if stopped is not :exited(0) and Process.system() is not :windows {
    panic("the server didn't stop cleanly")
  }
}
