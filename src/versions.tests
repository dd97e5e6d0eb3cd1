// A correction has to be based on the estate as it is now.
import json
import tasks
import server/scenarios { Reply, kill, start }
import ./bodies { based_on, dora, halves, person }
import ./clients {
  distributions, give, is_bad_field, is_refused, make_key, record, sign_up, with_server,
}

with scenarios

const hail: Text = halves(9_000_000).replace("Hale", "Hail")

// What a tool sends back as a correction: all that it read, but for the id and the gifts.
fn particulars_in(reply: Reply) -> Text {
  var shown = json.decode<json.Tree>(reply.body)
  for name in ["id", "gifts"] { _ = shown.remove(name) }
  shown.json()
}

fn with_gus(particulars: Str) -> Text {
  particulars.replace("1/2", "1/3").replace("}]", "},{person("Gus", "1/3")}]")
}

fn with_net(particulars: Str, was: Int, now: Int) -> Text {
  particulars.replace("\"net_cents\":{was}", "\"net_cents\":{now}")
}

test "a tool that fixes a name from old figures doesn't undo a correction" {
  with_server(() => {
    ann = sign_up("ann")
    (tool, _) = make_key(ann)
    estate = record(ann, hail)
    first = particulars_in(tool.get(estate.path))
    corrected = ann.put(estate.path, with_gus(with_net(first, 9_000_000, 12_000_000)))
    expect corrected.status() == 200

    late = tool.put(estate.path, first.replace("Hail", "Hale"))
    expect distributions(ann, estate) == [4_000_000, 4_000_000, 4_000_000]
    expect is_refused(late, 409, "stale_version")
    expect late.text_at("message").contains("Read the estate again")
    expect ann.get(estate.path).body == corrected.body
  })
}

test "each correction adds 1 to the version, and gifts leave it alone" {
  with_server(() => {
    ann = sign_up("ann")
    expect ann.post("/estates", dora).int_at("version") == 1

    estate = record(ann)
    gift = give(ann, estate, 0, 100).text_at("id")
    expect ann.get(estate.path).int_at("version") == 1
    for version in [2, 3] {
      unchanged = particulars_in(ann.get(estate.path))
      expect ann.put(estate.path, unchanged).int_at("version") == version
    }

    expect ann.delete("{estate.path}/gifts/{gift}").status() == 204
    expect ann.get(estate.path).int_at("version") == 3
  })
}

test "a correction has to send a version, which is a whole number from 1 up" {
  with_server(() => {
    ann = sign_up("ann")
    estate = record(ann)
    before = ann.get(estate.path).body
    wrong = ["0", "-1", "1.5", `"1"`, "null", "true"].map(it => "\{\"version\":{it},{dora[1..]}")
    for body in wrong + [dora] {
      reply = ann.put(estate.path, body)
      expect is_bad_field(reply, "version")
    }

    expect ann.get(estate.path).body == before
  })
}

test "a correction keeps a gift that came after its figures, and its retry isn't stale" {
  with_server(() => {
    ann = sign_up("ann")
    estate = record(ann, hail)
    first = particulars_in(ann.get(estate.path))
    second = particulars_in(ann.put(estate.path, with_gus(with_net(first, 9_000_000, 12_000_000))))
    third = particulars_in(ann.put(estate.path, second.replace("Hail", "Hale")))
    gift = give(ann, estate, 0, 3_000_000)

    (k1, k2) = (ann.with_header("idempotency-key", "k1"), ann.with_header("idempotency-key", "k2"))
    raised = with_net(third, 12_000_000, 15_000_000)
    fourth = k1.put(estate.path, raised)
    expect fourth.int_at("version") == 4 and fourth.json_at("gifts") == "[{gift.body}]"
    expect distributions(ann, estate) == [3_000_000, 6_000_000, 6_000_000]

    fifth = ann.put(estate.path, particulars_in(fourth))
    expect fifth.int_at("version") == 5 and fifth.text_at("decedent") == "Dora Hale"
    kill()
    start([])

    retry = k1.put(estate.path, raised)
    expect retry.status() == 200 and retry.body == fifth.body
    expect is_refused(k2.put(estate.path, raised), 409, "stale_version")
    expect ann.get(estate.path).body == fifth.body
  })
}

test "another version is refused before the heirs are looked at, and others still get 404" {
  with_server(() => {
    (ann, bo) = (sign_up("ann"), sign_up("bo"))
    estate = record(ann)
    _ = give(ann, estate, 0, 100)
    before = ann.put(estate.path, particulars_in(ann.get(estate.path))).body

    // The heirs in `dora` have no ids, so it drops Eve.
    made_up = dora.replace(`"Eve"`, `"Eve", "id": "made-up"`)
    for (body, status, code) in [(dora, 409, "heir_has_gifts"), (made_up, 400, "unknown_heir")] {
      for version in [1, 3, Int.max_value()] {
        expect is_refused(ann.put(estate.path, based_on(version, body)), 409, "stale_version")
      }

      expect is_refused(ann.put(estate.path, based_on(2, body)), status, code)
      for version in 1..=3 {
        expect bo.put(estate.path, based_on(version, body)).status() == 404
      }
    }

    expect ann.get(estate.path).body == before
  })
}

fn with_more_cents(count: Int) -> Text { based_on(1, dora.replace("9000", "{9000 + count}")) }

test "of ten corrections that are sent together, just one is saved" {
  with_server(() => {
    ann = sign_up("ann")
    estate = record(ann)
    replies = simulate(only: [], () => tasks.map_index(10, i => {
      ann.put(estate.path, with_more_cents(i + 1))
    }))

    winner = replies.find_where(reply => reply.status() == 200) else panic("none was saved")
    expect replies.count(reply => is_refused(reply, 409, "stale_version")) == 9
    saved = ann.get(estate.path)
    expect saved.int_at("version") == 2 and saved.int_at("net_cents") == 9001 + winner
  })
}

test "whatever fails, one correction of a version is saved, and no later one replaces it" {
  with_server(() => {
    ann = sign_up("ann")
    estate = record(ann)
    var replies = simulate(() => tasks.map_index(3, i => ann.put(estate.path, with_more_cents(i))))
    kill()
    start([])
    replies.push(ann.put(estate.path, with_more_cents(3)))

    saved = ann.get(estate.path)
    expect saved.int_at("version") == 2
    for i, reply in replies {
      if reply.end is :status(200) { expect saved.int_at("net_cents") == 9000 + i }
    }
  })
}
