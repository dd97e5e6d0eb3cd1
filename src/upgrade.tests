// Starts on data from before estates had versions and control characters were refused. That build
// wrote old_data/, for a made-up administrator who has two estates and one key. Don't remake it
// with a later build.
import json
import server/scenarios { TestClient, as_user, kill, start }
import ./clients { Recorded, based_on, give, payments }
import ./main
import ./model { rows_in }

with scenarios

const old_files = embed "old_data/"
const old_key = "key_8c498b8ce6942b88af9ec680098477fd"

fn with_old_data(scene: fn(TestClient)) {
  scenarios.run(main.main, settings: ["DATA=store"], files: old_files, () => {
    scene(as_user("ann").with_header("authorization", "Bearer {old_key}"))
  })
}

fn old_estate(client: TestClient, at: Int) -> Recorded {
  path = "/estates/{client.get("/estates").text_at("estates.{at}.id")}"
  reply = client.get(path)
  heir_ids = List.filled_by(reply.int_at("heirs.size"), i => reply.text_at("heirs.{i}.id"))
  Recorded { path, heir_ids }
}

fn correction(estate: Recorded, names: [Str]) -> Text {
  heirs = List.filled_by(2, i => {
    json.object().put("id", estate.heir_ids[i]).put("name", names[i]).put("share", "1/2").finish()
  })

  based_on(1, "\{\"decedent\":\"Dora\",\"net_cents\":100,\"heirs\":[{heirs.join(",")}]}")
}

test "an old estate opens at version 1 with its text, and a correction has to clean its names" {
  with_old_data(tool => {
    estate = old_estate(tool, 0)
    opened = tool.get(estate.path)
    expect opened.int_at("version") == 1 and opened.text_at("heirs.0.name") == "Eve\0"
    expect opened.text_at("gifts.0.description") == "Car\x1b"
    expect payments(tool, estate) == [45, 55]

    expect give(tool, estate, 1, 10).status() == 201
    kill()
    start([])
    before = tool.get(estate.path)
    refused = tool.put(estate.path, correction(estate, ["Eve\0", "Finn"]))
    expect refused.status() == 400 and refused.text_at("field") == "heirs[0].name"

    renamed = tool.put(estate.path, correction(estate, ["Eve", "Finn"]))
    expect renamed.status() == 200 and renamed.int_at("version") == 2
    expect renamed.json_at("gifts") == before.json_at("gifts")
    expect payments(tool, estate) == [50, 50]
  })
}

test "a gift can be removed from an old estate, whatever its text" {
  with_old_data(tool => {
    estate = old_estate(tool, 0)
    car = tool.get(estate.path).text_at("gifts.0.id")
    for gift in [give(tool, estate, 1, 10).text_at("id"), car] {
      expect tool.delete("{estate.path}/gifts/{gift}").status() == 204
    }

    expect tool.get(estate.path).int_at("version") == 1 and payments(tool, estate) == [50, 50]
  })
}

test "the statement shows old text as it was, each in its own cell" {
  with_old_data(tool => {
    first = rows_in(tool.get("{old_estate(tool, 0).path}/statement.csv").body)
    second = rows_in(tool.get("{old_estate(tool, 1).path}/statement.csv").body)
    expect first.has("Car\x1b|0.10|1. Eve\0")
    expect second[0] == "Statement of distribution for the estate of Do\nra"
    expect second.has("1. Zoë \"Z\", Jr.\nTotal|1/1 share|0.00|Remains|1/1 share|1.00||1.00")
  })
}
