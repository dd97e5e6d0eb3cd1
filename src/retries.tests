// What the server keeps for a day, so that it can answer a write that's sent again.
import json
import server/scenarios { TestClient, stored_rows }
import ./clients { Recorded, give, record, sign_up, with_server }

with scenarios

// The size of all that's stored, apart from the estates themselves.
fn kept_bytes() -> Int {
  stored_rows().filter(row => row.table != "estates").sum(row => row.value.size)
}

// Eve's gifts come to some 6,000 bytes.
fn record_with_gifts(client: TestClient) -> Recorded {
  estate = record(client)
  for _ in 0..20 { _ = give(client, estate, 0, 100, "x".repeat(200)) }
  estate
}

fn all_to_eve(estate: Recorded, net_cents: Int) -> Text {
  eve = json.object().put("id", estate.heir_ids[0]).put("name", "Eve").put("share", "1").finish()
  "\{\"decedent\":\"Dora\",\"net_cents\":{net_cents},\"heirs\":[{eve}]}"
}

test "short corrections don't each leave a copy of the estate's gifts" {
  with_server(() => {
    ann = sign_up("ann")
    estate = record_with_gifts(ann)
    before = kept_bytes()
    for i in 0..5 {
      retrying = ann.with_header("idempotency-key", "key-{i}")
      expect retrying.put(estate.path, all_to_eve(estate, 1)).status() == 200
    }

    expect kept_bytes() - before < 5 * 1000
  })
}
