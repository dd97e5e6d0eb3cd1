// Starts on data that older builds wrote, for a made-up administrator who has one key. Don't remake
// it with a later build. Each build has a folder in old_data/, where store/ is its data and any
// replies/ has what it showed for an estate.
// - before_versions has two estates from before there were versions, or control characters were
//   refused.
// - before_families has a plain estate from before spouses and issue.
// - before_interim has a plain estate and a family from before interim payments.
// - before_kept_payments is from before a correction kept interim payments. Its first estate has a
//   spouse. In its second, Eve has been paid.
import server/scenarios { TestClient, as_user, kill, start }
import ./bodies { based_on, correction, halves, person, spouse_of, with_spouse }
import ./clients { Recorded, distributions, give, is_bad_field, is_refused, recorded_in }
import ./main
import ./model { rows_in }

with scenarios

const old_files = embed "old_data/"

table Build            | key: Str {
  before_versions      | "key_8c498b8ce6942b88af9ec680098477fd"
  before_families      | "key_cfd95b34b20b3bb9ea2fba04ba1537cf"
  before_interim       | "key_c276c3c012cdabad31e005c32cc71bef"
  before_kept_payments | "key_9aa4b3d6ab75a80ac0a089bdfa8f49de"
}

fn with_data_from(build: Build, scene: fn(TestClient)) {
  scenarios.run(main.main, settings: ["DATA={build.name}/store"], files: old_files, () => {
    scene(as_user("ann").with_header("authorization", "Bearer {build.key}"))
  })
}

fn old_estate(client: TestClient, at: Int) -> Recorded {
  recorded_in(client.get("/estates/{client.get("/estates").text_at("estates.{at}.id")}"))
}

fn old_file(path: Str) -> List<u8> {
  for (name, bytes) in old_files {
    if name == path { return bytes }
  }

  panic("old_data/ has no such file")
}

// Older builds spoke of a spouse's distribution as paid. No other byte of a statement may differ.
fn reworded(take statement: List<u8>) -> List<u8> {
  for (was, now) in [
    ("Less paid to the spouse", "Less the spouse's distribution"),
    ("First sum paid", "First sum payable"),
    ("Paid to the spouse", "Spouse's distribution"),
    ("The spouse is paid the first sum", "The spouse's distribution is the first sum"),
    ("that payment", "that amount"),
  ] {
    statement = statement.replace(was, now)
  }

  statement
}

// The build's estate at this place in the list is shown as it is in this folder of replies/.
fn expect_shown_as_before(build: Build, at: Int, replies: Str) {
  with_data_from(build, tool => {
    (path, folder) = (old_estate(tool, at).path, "{build.name}/replies/{replies}")
    expect tool.get(path).bytes() == old_file("{folder}/estate.json")
    expect tool.get("{path}/distribution").bytes() == old_file("{folder}/distribution.json")
    expect tool.get("{path}/statement.csv").bytes() == reworded(old_file("{folder}/statement.csv"))
  })
}

test "an old estate opens at version 1 with its text, and a correction has to clean its names" {
  with_data_from(:before_versions, tool => {
    estate = old_estate(tool, 0)
    opened = tool.get(estate.path)
    expect opened.int_at("version") == 1 and opened.text_at("heirs.0.name") == "Eve\0"
    expect opened.text_at("gifts.0.description") == "Car\x1b"
    expect distributions(tool, estate) == [45, 55]

    expect give(tool, estate, 1, 10).status() == 201
    kill()
    start([])
    before = tool.get(estate.path)
    unclean = [
      person("Eve\0", "1/2", estate.heir_ids[0]),
      person("Finn", "1/2", estate.heir_ids[1]),
    ]
    refused = tool.put(estate.path, correction(1, 100, unclean))
    expect is_bad_field(refused, "heirs[0].name")

    renamed = tool.put(estate.path, based_on(1, halves(100, estate.heir_ids)))
    expect renamed.status() == 200 and renamed.int_at("version") == 2
    expect renamed.json_at("gifts") == before.json_at("gifts")
    expect distributions(tool, estate) == [50, 50]
  })
}

test "a gift can be removed from an old estate, whatever its text" {
  with_data_from(:before_versions, tool => {
    estate = old_estate(tool, 0)
    car = tool.get(estate.path).text_at("gifts.0.id")
    for gift in [give(tool, estate, 1, 10).text_at("id"), car] {
      expect tool.delete("{estate.path}/gifts/{gift}").status() == 204
    }

    expect tool.get(estate.path).int_at("version") == 1 and distributions(tool, estate) == [50, 50]
  })
}

test "the statement shows old text as it was, each in its own cell" {
  with_data_from(:before_versions, tool => {
    first = rows_in(tool.get("{old_estate(tool, 0).path}/statement.csv").body)
    second = rows_in(tool.get("{old_estate(tool, 1).path}/statement.csv").body)
    expect first.has("Car\x1b|0.10|1. Eve\0")
    expect second[0] == "Statement of distribution for the estate of Do\nra"
    expect second.has("1. Zoë \"Z\", Jr.\nTotal|1/1 share|0.00|Remains|1/1 share|1.00||1.00")
  })
}

test "an estate from before spouses and issue is shown as it was, byte for byte" {
  expect_shown_as_before(:before_families, 0, "plain")
}

test "a correction can add a spouse to an estate from before there were any" {
  with_data_from(:before_families, tool => {
    estate = old_estate(tool, 0)
    sam = spouse_of("Sam", "1/4", "20")
    body = with_spouse(based_on(1, halves(100, estate.heir_ids)), sam)
    expect tool.put(estate.path, body).status() == 200
    expect tool.get("{estate.path}/distribution").int_at("spouse.distribution_cents") == 40
    expect distributions(tool, estate) == [25, 35]
  })
}

test "estates from before interim payments are shown as they were, but for the spouse's labels" {
  (at, replies) = each((0, "plain"), (1, "family"))
  expect_shown_as_before(:before_interim, at, replies)
}

test "a correction can add an interim payment to an estate from before there were any" {
  with_data_from(:before_interim, tool => {
    estate = old_estate(tool, 0)
    body = based_on(1, halves(100, estate.heir_ids, finn: "20"))
    expect tool.put(estate.path, body).status() == 200
    divided = tool.get("{estate.path}/distribution")
    expect divided.int_at("heirs.0.due_cents") == 45 and divided.int_at("heirs.1.due_cents") == 35
  })
}

test "an estate with a spouse and no interim payment is shown as it was, but for the labels" {
  expect_shown_as_before(:before_kept_payments, 0, "spouse")
}

test "an heir who was paid under an older build can't be dropped" {
  with_data_from(:before_kept_payments, tool => {
    estate = old_estate(tool, 1)
    reply = tool.put(estate.path, correction(1, 100, [person("Finn", "1/1", estate.heir_ids[1])]))
    expect is_refused(reply, 409, "payee_has_interim")
  })
}

test "a correction keeps a payment that an older build recorded" {
  with_data_from(:before_kept_payments, tool => {
    estate = old_estate(tool, 1)
    expect tool.put(estate.path, based_on(1, halves(100, estate.heir_ids))).status() == 200
    expect tool.get("{estate.path}/distribution").int_at("heirs.0.due_cents") == 30
  })
}
