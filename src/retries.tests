// What the server keeps for a day, so that it can answer a write that's sent again.
import json
import tasks
import server/scenarios { TestClient, served_routes, stored_rows, wait }
import ./bodies { based_on, dora }
import ./clients { Recorded, give, is_refused, record, recorded_in, sign_up, with_server }

with scenarios

// The size of all that's stored, apart from the estates themselves.
fn kept_bytes() -> Int {
  stored_rows().filter(row => row.table != "estates").sum(row => row.value.size)
}

// Eve's gifts come to some 6,000 bytes.
fn record_with_gifts(client: TestClient) -> Recorded {
  estate = record(client)
  for _ in 0..20 { _ = give(client, estate, 0, 100, "x".repeat(200)) }
  estate
}

test "short corrections don't each leave a copy of the estate's gifts" {
  with_server(() => {
    ann = sign_up("ann")
    estate = record_with_gifts(ann)
    before = kept_bytes()
    for i in 0..5 {
      retrying = ann.with_header("idempotency-key", "key-{i}")
      expect retrying.put(estate.path, estate.all_to_eve(i + 1, 1)).status() == 200
    }

    expect kept_bytes() - before < 5 * 1000
  })
}

// This finds each route by itself. If a new one accepts none of these bodies, add one for it.
test "no short write keeps much for its retry, however large the estate is" {
  with_server(() => {
    ann = sign_up("ann")
    for (method, pattern) in served_routes() {
      if method == "GET" or not pattern.starts_with("/estates") { continue }

      estate = record_with_gifts(ann)
      gift_id = ann.get(estate.path).text_at("gifts.0.id")
      path = pattern.replace("/estates/:id", estate.path).replace(":gift_id", gift_id)
      gift = json.object().put("heir_id", estate.heir_ids[0]).put("cents", 1).finish()
      bodies: List<Text> = ["", dora, gift, estate.all_to_eve(1, 1)]

      before = kept_bytes()
      retrying = ann.with_header("idempotency-key", gift_id)
      expect bodies.any(body => retrying.call(method, path, body).status() < 300)
      expect kept_bytes() - before < 1000
    }
  })
}

test "a retried correction isn't made again, and shows the estate as it is now" {
  with_server(() => {
    ann = sign_up("ann")
    estate = record(ann)
    retrying = ann.with_header("idempotency-key", "first")
    first = retrying.put(estate.path, estate.all_to_eve(1, 1))
    expect first.status() == 200
    expect retrying.put(estate.path, estate.all_to_eve(1, 1)).body == first.body
    expect is_refused(retrying.put(estate.path, estate.all_to_eve(1, 2)), 409, "key_reused")

    later = ann.put(estate.path, estate.all_to_eve(2, 3))
    retry = retrying.put(estate.path, estate.all_to_eve(1, 1))
    expect retry.status() == 200 and retry.body == later.body

    expect ann.delete(estate.path).status() == 204
    expect retrying.put(estate.path, estate.all_to_eve(1, 1)).status() == 404
  })
}

test "whatever fails, copies of a correction that are sent together make it once" {
  with_server(() => {
    ann = sign_up("ann")
    estate = record(ann)
    retrying = ann.with_header("idempotency-key", "only")
    body = based_on(1, dora.replace("Dora", "Zoe"))
    replies = simulate(() => tasks.map_index(3, _ => retrying.put(estate.path, body)))

    // The heirs are sent without ids, so making the correction again would give them new ones.
    retry = retrying.put(estate.path, body)
    expect retry.status() == 200 and retry.text_at("decedent") == "Zoe"
    expect retry.int_at("version") == 2
    for reply in replies {
      if reply.end is :status(200) { expect reply.body == retry.body }
    }
  })
}

test "a gift that's retried within a day counts once, and after that it's a new gift" {
  with_server(() => {
    ann = sign_up("ann")
    estate = record(ann)
    retrying = ann.with_header("idempotency-key", "only")
    first = give(retrying, estate, 0, 100)
    wait(23h)
    expect give(retrying, estate, 0, 100).body == first.body
    expect ann.get(estate.path).int_at("gifts.size") == 1

    wait(2h)
    expect give(retrying, estate, 0, 100).status() == 201
    expect ann.get(estate.path).int_at("gifts.size") == 2
  })
}

test "a retry gets the first reply for an estate that has been deleted, and doesn't bring it back" {
  with_server(() => {
    ann = sign_up("ann")
    _ = record(ann)
    retrying = ann.with_header("idempotency-key", "k1")
    first = retrying.post("/estates", dora)
    path = recorded_in(first).path
    expect ann.delete(path).status() == 204

    retry = retrying.post("/estates", dora)
    expect retry.status() == 201 and retry.body == first.body
    expect ann.get(path).status() == 404 and ann.get("/estates").int_at("estates.size") == 1
  })
}
