// The JSON that the scenes send for an estate. A field is left out if its argument is empty. A
// person's amounts are given as JSON, so that a test can send a malformed one.
import json

fn field(name: Str, value: Str) -> Text {
  if value == "" { "" } else { ",\"{name}\":{value}" }
}

// An heir or one of the issue. The fields here and below are in the order that a reply has them.
pub fn person(
  name: Str,
  share: Str,
  id: Str = "",
  interim: Str = "",
  issue: List<Text>? = none,
) -> Text {
  head = if id == "" { "" } else { "\"id\":\"{id}\"," }
  listed = issue.map(people => "[{people.join(",")}]") else ""
  "\{{head}\"name\":{json.quote(name)},\"share\":\"{share}\""
    + "{field("interim_cents", interim)}{field("issue", listed)}}"
}

pub fn spouse_of(name: Str, share: Str, first_cents: Str = "", interim: Str = "") -> Text {
  "\{\"name\":{json.quote(name)},\"share\":\"{share}\""
    + "{field("first_cents", first_cents)}{field("interim_cents", interim)}}"
}

// A body that would record an estate.
pub fn estate_of(net_cents: Int, heirs: [Text], decedent: Str = "Dora Hale") -> Text {
  "\{\"decedent\":{json.quote(decedent)},\"net_cents\":{net_cents},\"heirs\":[{heirs.join(",")}]}"
}

pub fn with_spouse(body: Str, spouse: Str) -> Text {
  body.replace(`"heirs":`, "\"spouse\":{spouse},\"heirs\":")
}

// Turns a body that would record an estate into a correction of this version.
pub fn based_on(version: Int, body: Str) -> Text { "\{\"version\":{version},{body[1..]}" }

pub fn correction(
  version: Int,
  net_cents: Int,
  heirs: [Text],
  decedent: Str = "Dora Hale",
) -> Text {
  based_on(version, estate_of(net_cents, heirs, decedent))
}

pub const dora: Str = """
  \{"decedent": "Dora", "net_cents": 9000, "heirs": [
    \{"name": "Eve", "share": "1/2"},
    \{"name": "Finn", "share": "1/3"},
    \{"name": "Gus", "share": "1/6"}
  ]}
  """

// Eve and Finn, at a half each. `eve` and `finn` are their interim payments.
pub fn halves(net_cents: Int, ids: [Text] = [], eve: Str = "", finn: Str = "") -> Text {
  estate_of(net_cents, [
    person("Eve", "1/2", ids.get(0) else "", eve),
    person("Finn", "1/2", ids.get(1) else "", finn),
  ])
}

// Adds Sam as the spouse, with a first sum of 2000 and half of the balance.
pub fn with_sam(body: Str, interim: Str = "") -> Text {
  with_spouse(body, spouse_of("Sam", "1/2", "2000", interim))
}

// Sam is the spouse, and Carl is the parent of Cy and Di. Each argument is an interim payment.
pub fn family(
  sam: Str = "4000000",
  al: Str = "",
  carl: Str = "",
  cy: Str = "250000",
  di: Str = "",
) -> Text {
  issue = [person("Cy", "1/2", interim: cy), person("Di", "1/2", interim: di)]
  heirs = [person("Al", "1/2", interim: al), person("Carl", "1/2", interim: carl, issue: issue)]
  with_spouse(estate_of(10_000_001, heirs), spouse_of("Sam", "1/2", "4000000", sam))
}
