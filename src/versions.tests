// A correction has to be based on the estate as it is now.
import json
import server/scenarios { Reply }
import ./clients { based_on, dora, give, make_key, payments, record, sign_up, with_server }

with scenarios

const hail: Str = """
  \{"decedent": "Dora Hail", "net_cents": 9000000, "heirs": [
    \{"name": "Eve", "share": "1/2"},
    \{"name": "Finn", "share": "1/2"}
  ]}
  """

// What a tool sends back as a correction: all that it read, but for the id and the gifts.
fn particulars_in(reply: Reply) -> Text {
  var shown = json.decode<json.Tree>(reply.body)
  for name in ["id", "gifts"] { _ = shown.remove(name) }
  shown.json()
}

fn with_gus(particulars: Str) -> Text {
  particulars.replace("1/2", "1/3").replace("}]", `},{"name":"Gus","share":"1/3"}]`)
}

fn with_net(particulars: Str, was: Int, now: Int) -> Text {
  particulars.replace("\"net_cents\":{was}", "\"net_cents\":{now}")
}

test "a tool that fixes a name from old figures doesn't undo a correction" {
  with_server(() => {
    ann = sign_up("ann")
    (tool, _) = make_key(ann)
    estate = record(ann, hail)
    first = particulars_in(tool.get(estate.path))
    corrected = ann.put(estate.path, with_gus(with_net(first, 9_000_000, 12_000_000)))
    expect corrected.status() == 200

    late = tool.put(estate.path, first.replace("Hail", "Hale"))
    expect payments(ann, estate) == [4_000_000, 4_000_000, 4_000_000]
    expect late.status() == 409 and late.text_at("error") == "stale_version"
    expect ann.get(estate.path).body == corrected.body
  })
}

test "each correction adds 1 to the version, and gifts leave it alone" {
  with_server(() => {
    ann = sign_up("ann")
    expect ann.post("/estates", dora).int_at("version") == 1

    estate = record(ann)
    gift = give(ann, estate, 0, 100).text_at("id")
    expect ann.get(estate.path).int_at("version") == 1
    for version in [2, 3] {
      unchanged = particulars_in(ann.get(estate.path))
      expect ann.put(estate.path, unchanged).int_at("version") == version
    }

    expect ann.delete("{estate.path}/gifts/{gift}").status() == 204
    expect ann.get(estate.path).int_at("version") == 3
  })
}

test "a correction has to send a version, which is a whole number from 1 up" {
  with_server(() => {
    ann = sign_up("ann")
    estate = record(ann)
    before = ann.get(estate.path).body
    wrong = ["0", "-1", "1.5", `"1"`, "null", "true"].map(it => "\{\"version\":{it},{dora[1..]}")
    for body in wrong + [dora] {
      reply = ann.put(estate.path, body)
      expect reply.status() == 400 and reply.text_at("field") == "version"
    }

    expect ann.get(estate.path).body == before
  })
}
