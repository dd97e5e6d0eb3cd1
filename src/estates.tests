import tasks
import server/scenarios { anonymous, kill, start }
import ./bodies { based_on, correction, dora, estate_of, person }
import ./clients {
  Recorded, give, is_bad_field, is_refused, post_and_put, record, record_two_parents, sign_up,
  with_server,
}

with scenarios

test "an administrator records an estate, and a stranger can't" {
  with_server(() => {
    reply = sign_up("ann").post("/estates", dora)
    expect reply.status() == 201
    expect reply.text_at("decedent") == "Dora" and reply.int_at("net_cents") == 9000
    expect anonymous().post("/estates", dora).status() == 401
  })
}

test "a net value is a whole number of cents, from zero up to the limit" {
  with_server(() => {
    ann = sign_up("ann")
    for cents in ["0", "1000000000000000"] {
      expect ann.post("/estates", dora.replace("9000", cents)).status() == 201
    }

    for cents in ["-1", "90.5", "1000000000000001", "null"] {
      reply = ann.post("/estates", dora.replace("9000", cents))
      expect is_bad_field(reply, "net_cents")
    }
  })
}

test "an estate survives a crash, and only its administrator sees it" {
  with_server(() => {
    (ann, bo) = (sign_up("ann"), sign_up("bo"))
    recorded = ann.post("/estates", dora)
    path = "/estates/{recorded.text_at("id")}"
    kill()
    start([])
    expect ann.get(path).body == recorded.body
    expect bo.get(path).status() == 404 and bo.delete(path).status() == 404
    expect bo.get("/estates").int_at("estates.size") == 0
  })
}

test "estates are listed in pages, oldest first" {
  with_server(() => {
    ann = sign_up("ann")
    for name in ["C", "A", "B"] { _ = ann.post("/estates", dora.replace("Dora", name)) }
    first = ann.get("/estates?limit=2")
    expect first.text_at("estates.0.decedent") == "C" and first.text_at("estates.1.decedent") == "A"
    second = ann.get("/estates?limit=2&from={first.text_at("next")}")
    expect second.text_at("estates.0.decedent") == "B" and second.json_at("next") == "null"
  })
}

test "a page has 50 estates, unless its limit says from 1 to 200" {
  with_server(() => {
    ann = sign_up("ann")
    for _ in 0..51 { _ = record(ann) }
    (usual, longest) = (ann.get("/estates"), ann.get("/estates?limit=200"))
    expect usual.int_at("estates.size") == 50 and usual.json_at("next") != "null"
    expect longest.int_at("estates.size") == 51 and longest.json_at("next") == "null"
    for limit in [0, 201] {
      expect is_bad_field(ann.get("/estates?limit={limit}"), "limit")
    }
  })
}

test "when two requests delete the same estate, only one succeeds" {
  with_server(() => {
    ann = sign_up("ann")
    path = "/estates/{ann.post("/estates", dora).text_at("id")}"
    statuses = simulate(only: [], () => tasks.map_index(2, _ => ann.delete(path).status()))
    expect statuses.has(204) and statuses.has(404)
    expect ann.get(path).status() == 404
  })
}

test "heirs keep their order, and their shares are shown in lowest terms" {
  with_server(() => {
    reply = sign_up("ann").post("/estates", dora.replace("1/2", "50/100"))
    for i, (name, share) in [("Eve", "1/2"), ("Finn", "1/3"), ("Gus", "1/6")] {
      expect reply.text_at("heirs.{i}.name") == name and reply.text_at("heirs.{i}.share") == share
    }
  })
}

test "an estate is refused unless it has heirs whose shares add up to 1" {
  with_server(() => {
    ann = sign_up("ann")
    for (body, code) in [
      (dora.replace("1/6", "1/7"), "shares_not_one"),
      (dora.replace("1/6", "1/5"), "shares_not_one"),
      (dora.replace("1/6", "1/999999999999999989"), "shares_too_fine"),
      (estate_of(1, []), "heir_count"),
    ] {
      reply = ann.post("/estates", body)
      expect is_refused(reply, 400, code)
    }

    expect is_bad_field(ann.post("/estates", dora.replace("1/6", "1/0")), "heirs[2].share")
    expect is_bad_field(ann.post("/estates", dora.replace("Eve", " ")), "heirs[0].name")
    expect ann.get("/estates").int_at("estates.size") == 0
  })
}

test "a correction can rename, reorder, add and drop heirs, and gifts stay with theirs" {
  with_server(() => {
    ann = sign_up("ann")
    estate = record(ann)
    _ = give(ann, estate, 0, 100)
    body = correction(1, 501, [person("Hal", "1/2"), person("Eva", "1/2", estate.heir_ids[0])])
    expect ann.put(estate.path, body).status() == 200
    reply = ann.get("{estate.path}/distribution")
    expect reply.int_at("heirs.size") == 2 and reply.text_at("heirs.1.name") == "Eva"
    expect reply.int_at("heirs.0.distribution_cents") == 301
    expect reply.int_at("heirs.1.distribution_cents") == 200
  })
}

test "a corrected name is shown everywhere, and stays as gifts come and go" {
  with_server(() => {
    ann = sign_up("ann")
    (estate, other) = (record(ann), record(ann))
    body = based_on(1, dora.replace("Dora", "Zoë Hale"))
    expect ann.put(estate.path, body).text_at("decedent") == "Zoë Hale"

    heir_ids: List<Text> = [ann.get(estate.path).text_at("heirs.0.id")]
    gift = give(ann, Recorded { ..estate, heir_ids }, 0, 100).text_at("id")
    expect ann.delete("{estate.path}/gifts/{gift}").status() == 204
    kill()
    start([])

    expect ann.get(estate.path).text_at("decedent") == "Zoë Hale"
    expect ann.get("/estates").text_at("estates.0.decedent") == "Zoë Hale"
    expect ann.get("{estate.path}/statement.csv").contains("for the estate of Zoë Hale")
    expect ann.get(other.path).text_at("decedent") == "Dora"
  })
}

test "a correction can't lose a gift, count it twice or make up an heir's id" {
  with_server(() => {
    ann = sign_up("ann")
    estate = record(ann)
    _ = give(ann, estate, 0, 100)
    (eve, before) = (estate.heir_ids[0], ann.get(estate.path).body)
    for (body, status, code) in [
      (correction(1, 1, [person("Eve", "1")]), 409, "heir_has_gifts"),
      (
        correction(1, 1, [person("Eve", "1/2", eve), person("Eva", "1/2", eve)]),
        400,
        "repeated_heir",
      ),
      (
        correction(1, 1, [person("Eve", "1/2", eve), person("Hal", "1/2", "made-up")]),
        400,
        "unknown_heir",
      ),
      (correction(1, 1, [person("Eve", "1/2", eve)]), 400, "shares_not_one"),
    ] {
      expect is_refused(ann.put(estate.path, body), status, code)
    }

    expect ann.get(estate.path).body == before
  })
}

test "when an heir is dropped just as they're given a gift, only one of those succeeds" {
  with_server(() => {
    ann = sign_up("ann")
    estate = record(ann)
    body = correction(1, 9000, [person("Finn", "1", estate.heir_ids[1])])
    statuses = simulate(only: [], () => tasks.map_index(2, i => {
      if i == 0 { give(ann, estate, 0, 100).status() } else { ann.put(estate.path, body).status() }
    }))

    saved = ann.get(estate.path)
    counts = (saved.int_at("heirs.size"), saved.int_at("gifts.size"))
    expect (statuses == [201, 409] and counts == (3, 1))
      or (statuses == [400, 200] and counts == (1, 0))
  })
}

test "an estate can have 1,000 heirs, and no more" {
  with_server(() => {
    ann = sign_up("ann")
    for (count, status) in [(1000, 201), (1001, 400)] {
      body = estate_of(1, List.filled(count, person("Eve", "1/{count}")))
      expect ann.post("/estates", body).status() == status
    }
  })
}

test "a new estate can't be sent with ids or a version" {
  with_server(() => {
    ann = sign_up("ann")
    for (body, field) in [
      (estate_of(1, [person("Eve", "1", "x")]), "heirs[0].id"),
      (estate_of(1, [`{"id":null,"name":"Eve","share":"1"}`]), "heirs[0].id"),
      (estate_of(1, [person("Pat", "1", issue: [person("Jo", "1", "x")])]), "heirs[0].issue[0].id"),
      (based_on(1, dora), "version"),
    ] {
      reply = ann.post("/estates", body)
      expect is_refused(reply, 400, "unknown_name") and is_bad_field(reply, field)
    }

    expect ann.get("/estates").int_at("estates.size") == 0
  })
}

test "a new estate is refused for its first bad field, and a correction looks at a payment last" {
  with_server(() => {
    ann = sign_up("ann")
    body = estate_of(1, [`{"interim_cents":-1,"name":"","share":"1"}`])
    replies = post_and_put(ann, record(ann), body)
    expect is_bad_field(replies[0], "heirs[0].interim_cents")
    expect is_bad_field(replies[1], "heirs[0].name")
  })
}

test "a correction with several faults is refused for them in a fixed order" {
  with_server(() => {
    ann = sign_up("ann")
    estate = record_two_parents(ann)
    before = ann.get(estate.path).body
    [pat, _, max, ray, _, _] = estate.heir_ids else panic("there are six people")
    (ida, fine) = ([person("Ida", "1/1")], "1/999999999999999989")
    (parent, again) = (person("Max", "1/2", max, issue: ida), person("Max", "1/3", max))
    refusals: List<(List<Text>, Int, Text)> = [
      ([parent, again, person("Zed", fine, "made-up", issue: [])], 400, "unknown_heir"),
      ([parent, again, person("Zed", fine, issue: [])], 400, "heir_count"),
      ([parent, again, person("Zed", fine)], 400, "shares_too_fine"),
      ([parent, again], 400, "shares_not_one"),
      ([parent, person("Max", "1/2", max)], 400, "repeated_heir"),
      ([person("Max", "1/1", max, issue: ida)], 400, "parent_has_interim"),
      ([person("Max", "1/1", max)], 409, "heir_has_gifts"),
      ([again, person("Pat", "1/3", pat), person("Ray", "1/3", ray)], 409, "payee_has_interim"),
    ]

    for (heirs, status, code) in refusals {
      expect is_refused(ann.put(estate.path, correction(1, 10_000, heirs)), status, code)
      expect ann.get(estate.path).body == before
    }
  })
}
