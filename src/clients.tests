// What the scenes share. A scene runs the real server on a simulated network, disk and clock.
import json
import server/scenarios { Reply, TestClient, anonymous, as_user }
import ./bodies { based_on, correction, dora, estate_of, person }
import ./main
import ./model { rows_in }

pub fn with_server(scene: fn()) { scenarios.run(main.main, scene) }

pub fn sign_up(name: Str) -> TestClient {
  as_user(name).with_login(anonymous().post("/join", "name={name}&password={name}+password", :form))
}

pub fn log_in(name: Str) -> TestClient {
  as_user(name)
    .with_login(anonymous().post("/login", "name={name}&password={name}+password", :form))
}

// Returns a tool that has a new key of the administrator's, and the key's id.
pub fn make_key(administrator: TestClient) -> (TestClient, Text) {
  name = administrator.name
  reply = administrator.post("/keys", "label={name}&password={name}+password", :form)
  (as_user(name).with_header("authorization", "Bearer {reply.text_at("key")}"), reply.text_at("id"))
}

pub fn is_refused(reply: Reply, status: Int, code: Str) -> Bool {
  reply.status() == status and reply.text_at("error") == code
}

pub fn is_bad_field(reply: Reply, field: Str) -> Bool {
  reply.status() == 400 and reply.text_at("field") == field
}

// An estate that a client has recorded. A parent's id is followed by those of their issue.
pub data Recorded { path: Text, heir_ids: List<Text> }

// Gives each of these people in `body` their id. `names` is in the order of `heir_ids`.
pub fn Recorded.with_ids(self, body: Str, names: [Str]) -> Text {
  var sent: Text = body
  for at, name in names {
    sent = sent.replace("\"{name}\"", "\"{name}\",\"id\":\"{@heir_ids[at]}\"")
  }

  sent
}

// A correction that leaves only the first heir, as Eve.
pub fn Recorded.all_to_eve(self, version: Int, net_cents: Int, decedent: Str = "Dora") -> Text {
  correction(version, net_cents, [person("Eve", "1", @heir_ids[0])], decedent)
}

pub fn record(client: TestClient, body: Str = dora) -> Recorded {
  recorded_in(client.post("/estates", body))
}

pub fn recorded_in(reply: Reply) -> Recorded {
  var heir_ids = List<Text>()
  for i in 0..reply.int_at("heirs.size") {
    heir_ids.push(reply.text_at("heirs.{i}.id"))
    if not reply.json_at("heirs.{i}").contains(`"issue":`) { continue }
    for j in 0..reply.int_at("heirs.{i}.issue.size") {
      heir_ids.push(reply.text_at("heirs.{i}.issue.{j}.id"))
    }
  }

  Recorded { path: "/estates/{reply.text_at("id")}", heir_ids }
}

// Sends the body as a new estate, and as the first correction of this one.
pub fn post_and_put(client: TestClient, estate: Recorded, body: Str) -> List<Reply> {
  [client.post("/estates", body), client.put(estate.path, based_on(1, body))]
}

pub fn give(
  client: TestClient,
  estate: Recorded,
  heir: Int,
  cents: Int,
  description: Str = "",
) -> Reply {
  body = json.object()
    .put("heir_id", estate.heir_ids[heir])
    .put("cents", cents)
    .put("description", description)
    .finish()
  client.post("{estate.path}/gifts", body)
}

// Each heir's distribution, in the order in which they're listed.
pub fn distributions(client: TestClient, estate: Recorded) -> List<Int> {
  reply = client.get("{estate.path}/distribution")
  List.filled_by(reply.int_at("heirs.size"), i => reply.int_at("heirs.{i}.distribution_cents"))
}

// Each heir's distribution, interim payment and amount due, and then the spouse's.
pub fn balances(client: TestClient, estate: Recorded) -> List<(Int, Int, Int)> {
  divided = json.parse(client.get("{estate.path}/distribution").body)
  var lines = divided.at("heirs").items().map(line => balance_in(line))
  if divided.at("spouse").at("name").opt_text() is not none {
    lines.push(balance_in(divided.at("spouse")))
  }

  lines
}

fn balance_in(line: json.Node) -> (Int, Int, Int) {
  (line.at("distribution_cents").int(), line.at("interim_cents").int(), line.at("due_cents").int())
}

// The statement's rows, each with bars between its cells.
pub fn statement_of(client: TestClient, estate: Recorded) -> Text {
  rows_in(client.get("{estate.path}/statement.csv").body).join("\n")
}

// Eve is excluded in the first round. That lowers Finn's share, so he's excluded in the second.
pub fn record_three_rounds(client: TestClient) -> Recorded {
  heirs = [person("Finn", "1/4"), person("Gus", "1/3"), person("Eve", "1/4"), person("Hal", "1/6")]
  estate = record(client, estate_of(10_002, heirs))
  for (heir, cents) in [(2, 20_000), (0, 6000), (3, 100)] { _ = give(client, estate, heir, cents) }
  estate
}

// Pat is the parent of Jo, and Ray of Kit and Lu. Max has been overpaid. The ids are in the order
// Pat, Jo, Max, Ray, Kit and Lu.
pub fn record_two_parents(client: TestClient) -> Recorded {
  estate = record(client, estate_of(10_000, [
    person("Pat", "1/4", issue: [person("Jo", "1/1")]),
    person("Max", "1/4", interim: "4000"),
    person("Ray", "1/2", issue: [person("Kit", "1/3"), person("Lu", "2/3", interim: "100")]),
  ]))

  for (heir, cents, description) in [
    (3, 1001, "$5,000"),
    (2, 600, "3-4"),
    (0, 400, "Loans:\n- car"),
  ] {
    expect give(client, estate, heir, cents, description).status() == 201
  }

  estate
}
