// Interim payments, which an administrator makes before an estate is settled.
import server/scenarios { Reply, TestClient, kill, start }
import ./bodies { based_on, family, halves }
import ./clients {
  Recorded, balances, distributions, give, is_bad_field, is_refused, record, recorded_in, sign_up,
  statement_of, with_server,
}

with scenarios

// Sends `body`, which is a `family`, as a correction with everyone's id.
fn correct_family(client: TestClient, estate: Recorded, version: Int, body: Str) -> Reply {
  client.put(estate.path, based_on(version, estate.with_ids(body, ["Al", "Carl", "Cy", "Di"])))
}

test "an estate shows an interim payment on just those who have one" {
  with_server(() => {
    ann = sign_up("ann")
    plain = ann.post("/estates", halves(9_000_000, eve: "1000000"))
    expect plain.int_at("heirs.0.interim_cents") == 1_000_000
    expect plain.body.count("interim_cents") == 1

    whole = ann.post("/estates", family(al: "0"))
    expect whole.int_at("spouse.interim_cents") == 4_000_000
    expect whole.int_at("heirs.1.issue.0.interim_cents") == 250_000
    expect whole.body.count("interim_cents") == 2
  })
}

test "interim payments outlast gifts and a crash, until a correction sends other amounts" {
  with_server(() => {
    ann = sign_up("ann")
    recorded = ann.post("/estates", family(al: "7"))
    estate = recorded_in(recorded)
    for at in 0..4 {
      gift = give(ann, estate, at, 20_000_000).text_at("id")
      expect ann.delete("{estate.path}/gifts/{gift}").status() == 204
    }

    kill()
    start([])
    expect ann.get(estate.path).body == recorded.body

    corrected = correct_family(ann, estate, 1, family("1", "2", "0", "3", "4"))
    for at, place in ["spouse", "heirs.0", "heirs.1.issue.0", "heirs.1.issue.1"] {
      expect corrected.int_at("{place}.interim_cents") == at + 1
    }

    expect is_refused(correct_family(ann, estate, 1, family()), 409, "stale_version")
    expect ann.get(estate.path).body == corrected.body
    kept = correct_family(ann, estate, 2, family(sam: "", cy: ""))
    expect kept.body == corrected.body.replace(`"version":2`, `"version":3`)
    expect correct_family(ann, estate, 3, family("0", "0", "", "0", "0")).status() == 200
    expect not ann.get(estate.path).contains("interim_cents")
  })
}

test "an interim payment is checked like a first sum, and a parent can't have one" {
  with_server(() => {
    ann = sign_up("ann")
    estate = record(ann, family())
    before = scenarios.stored_rows("estates")
    paid_parent = family(carl: "1")
    for reply in [ann.post("/estates", paid_parent), correct_family(ann, estate, 1, paid_parent)] {
      expect is_refused(reply, 400, "parent_has_interim")
    }

    for cents in ["-1", "1.5", `"100"`, "null", "1000000000000001"] {
      for (body, field) in [
        (family(al: cents), "heirs[0].interim_cents"),
        (family(sam: cents), "spouse.interim_cents"),
        (family(di: cents), "heirs[1].issue[1].interim_cents"),
      ] {
        for reply in [ann.post("/estates", body), correct_family(ann, estate, 1, body)] {
          expect is_bad_field(reply, field)
        }
      }
    }

    expect scenarios.stored_rows("estates") == before
    expect correct_family(ann, estate, 1, family(carl: "0")).status() == 200
    expect ann.post("/estates", family(al: "1000000000000000")).status() == 201
  })
}

test "what's due is the distribution less the interim payment, as gifts and corrections come" {
  with_server(() => {
    ann = sign_up("ann")
    estate = record(ann, halves(9_000_000, eve: "1000000"))
    path = "{estate.path}/distribution"
    expect balances(ann, estate) == [(4_500_000, 1_000_000, 3_500_000), (4_500_000, 0, 4_500_000)]

    _ = give(ann, estate, 0, 3_000_000)
    kill()
    start([])
    expect ann.get(path).int_at("total_cents") == 12_000_000
    expect balances(ann, estate) == [(3_000_000, 1_000_000, 2_000_000), (6_000_000, 0, 6_000_000)]

    more = based_on(1, halves(9_000_000, estate.heir_ids, eve: "3000000", finn: "500"))
    expect ann.put(estate.path, more).int_at("version") == 2
    expect balances(ann, estate) == [(3_000_000, 3_000_000, 0), (6_000_000, 500, 5_999_500)]

    cleared =
      ann.put(estate.path, based_on(2, halves(9_000_000, estate.heir_ids, eve: "0", finn: "0")))
    expect cleared.status() == 200 and distributions(ann, estate) == [3_000_000, 6_000_000]
    for reply in [cleared, ann.get(estate.path), ann.get(path)] {
      expect not ["interim_cents", "due_cents", "overpaid_cents"].any(name => reply.contains(name))
    }
  })
}

test "the spouse and the issue are shown what's due to them" {
  with_server(() => {
    ann = sign_up("ann")
    expect balances(ann, record(ann, family())) == [
      (1_500_001, 0, 1_500_001),
      (750_000, 250_000, 500_000),
      (750_000, 0, 750_000),
      (7_000_000, 4_000_000, 3_000_000),
    ]

    // One payment, to anyone, puts the fields on every line.
    for body in [family("1", cy: ""), family("", al: "1", cy: ""), family("", cy: "", di: "1")] {
      expect balances(ann, record(ann, body)).sum(((_, _, due)) => due) == 10_000_000
    }
  })
}

const explained: Str = "\nStill to pay is a payee's distribution less"

test "the statement shows what's still to pay, for as long as anyone has an interim payment" {
  with_server(() => {
    ann = sign_up("ann")
    estate = record(ann, halves(9_000_000, eve: "1000000"))
    _ = give(ann, estate, 0, 3_000_000)
    sheet = statement_of(ann, estate)
    expect sheet.contains("Plus all gifts|30000.00")
    expect sheet.contains(explained) and not sheet.contains("overpaid")
    expect sheet.contains("""
      Total distributed|||||||90000.00

      Payee|Distribution|Paid so far|Still to pay
      1. Eve|30000.00|10000.00|20000.00
      2. Finn|60000.00|0.00|60000.00
      Total|90000.00|10000.00|80000.00

      Round|Total|
      """)

    kill()
    start([])
    expect statement_of(ann, estate) == sheet

    // Eve has now had exactly her distribution.
    _ = ann.put(
      estate.path,
      based_on(1, halves(9_000_000, estate.heir_ids, eve: "3000000", finn: "500")),
    )
    expect statement_of(ann, estate).contains("\nTotal|90000.00|30005.00|59995.00\n")
    expect not statement_of(ann, estate).contains("overpaid")

    _ = ann.put(estate.path, based_on(2, halves(9_000_000, estate.heir_ids, eve: "0", finn: "0")))
    cleared = statement_of(ann, estate)
    expect not cleared.contains("Payee") and not cleared.contains(explained)
  })
}

test "the statement's payees are the heirs who have a line, and then the spouse" {
  with_server(() => {
    ann = sign_up("ann")
    expect statement_of(ann, record(ann, family())).contains("""
      Payee|Distribution|Paid so far|Still to pay
      1. Al|15000.01|0.00|15000.01
      2. Cy|7500.00|2500.00|5000.00
      3. Di|7500.00|0.00|7500.00
      Spouse: Sam|70000.00|40000.00|30000.00
      Total|100000.01|42500.00|57500.01

      Round|Total|
      """)
  })
}
