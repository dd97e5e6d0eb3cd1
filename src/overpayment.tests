// Someone whose interim payment is more than their distribution.
import server/scenarios
import ./bodies {
  based_on, correction, estate_of, family, halves, person, spouse_of, with_sam, with_spouse,
}
import ./clients {
  balances, distributions, give, is_refused, record, sign_up, statement_of, with_server,
}
import ./model { rows_in }

with scenarios

test "someone who has been overpaid is due nothing, and isn't asked to pay it back" {
  with_server(() => {
    ann = sign_up("ann")
    estate = record(ann, halves(9_000_000, eve: "4000000"))
    expect give(ann, estate, 0, 3_000_000).status() == 201
    expect balances(ann, estate) == [(3_000_000, 4_000_000, 0), (6_000_000, 0, 6_000_000)]

    // This one excludes Eve.
    expect give(ann, estate, 0, 7_000_000).status() == 201
    expect balances(ann, estate) == [(0, 4_000_000, 0), (9_000_000, 0, 9_000_000)]
    expect balances(ann, record(ann, family(sam: "7000001")))[3] == (7_000_000, 7_000_001, 0)
  })
}

test "the distribution adds up what was overpaid, to heirs, issue and the spouse" {
  with_server(() => {
    ann = sign_up("ann")
    for (body, cents) in [
      (halves(9_000_000, eve: "4000000"), 0),
      (halves(9_000_000, eve: "4500000", finn: "4500000"), 0),
      (halves(9_000_000, eve: "4500001", finn: "1"), 1),
      (family(sam: "7000001", al: "1500021", cy: "750300"), 321),
    ] {
      expect ann.get("{record(ann, body).path}/distribution").int_at("overpaid_cents") == cents
    }
  })
}

test "the statement says how far an overpayment leaves the estate short" {
  with_server(() => {
    ann = sign_up("ann")
    sheet = statement_of(ann, record(ann, family(sam: "7000001", cy: "1000000")))
    expect sheet.contains("come to 2500.01 more than the net estate, since that much was overpaid")
    expect sheet.contains("""
      Payee|Distribution|Paid so far|Still to pay|Overpaid
      1. Al|15000.01|0.00|15000.01|0.00
      2. Cy|7500.00|10000.00|0.00|2500.00
      3. Di|7500.00|0.00|7500.00|0.00
      Spouse: Sam|70000.00|70000.01|0.00|0.01
      Total|100000.01|80000.01|22500.01|2500.01
      """)
  })
}

test "the statement adds up the largest interim payments to the most people" {
  with_server(() => {
    ann = sign_up("ann")
    most = "1000000000000000"
    body = estate_of(100, List.filled(1000, person("Eve", "1/1000", interim: most)))
    estate = record(ann, with_spouse(body, spouse_of("Sam", "1/2", interim: most)))
    expect ann.get("{estate.path}/distribution").int_at("overpaid_cents") == 1001 * 10.pow(15) - 100
    expect statement_of(ann, estate)
      .contains("\nTotal|1.00|10010000000000000.00|0.00|10009999999999999.00\n")
  })
}

test "a payment stays on the statement when a gift comes to light, until it's cleared" {
  with_server(() => {
    ann = sign_up("ann")
    estate = record(ann, halves(9_000_000, eve: "4000000"))
    (path, sheet) = ("{estate.path}/distribution", "{estate.path}/statement.csv")
    expect ann.get(path).int_at("heirs.0.due_cents") == 500_000
    expect ann.get(path).int_at("heirs.1.due_cents") == 4_500_000
    expect ann.get(path).int_at("overpaid_cents") == 0 and not ann.get(sheet).contains("Overpaid")

    [eve, finn] = estate.heir_ids else panic("there are two heirs")
    carl = person("Carl", "1/2", issue: [person("Eve", "1/1", eve)])
    _ = ann.put(estate.path, correction(1, 10_000_000, [carl, person("Finn", "1/2", finn)]))
    gift = give(ann, estate, 0, 5_000_000).text_at("id")
    divided = ann.get(path)
    expect distributions(ann, estate) == [2_500_000, 7_500_000]
    expect divided.int_at("heirs.0.due_cents") == 0
      and divided.int_at("heirs.1.due_cents") == 7_500_000
    expect divided.int_at("overpaid_cents") == 1_500_000

    rows = rows_in(ann.get(sheet).body)
    expect rows[rows.size - 1].contains("come to 15000.00 more than the net estate")
    expect rows.join("\n").contains("""
      Payee|Distribution|Paid so far|Still to pay|Overpaid
      1. Eve|25000.00|40000.00|0.00|15000.00
      2. Finn|75000.00|0.00|75000.00|0.00
      Total|100000.00|40000.00|75000.00|15000.00
      """)

    finn_alone = estate_of(10_000_000, [person("Finn", "1/1", finn)])
    expect is_refused(ann.put(estate.path, based_on(2, finn_alone)), 409, "heir_has_gifts")
    _ = ann.delete("{estate.path}/gifts/{gift}")
    expect is_refused(ann.put(estate.path, based_on(2, finn_alone)), 409, "payee_has_interim")

    cleared = person("Carl", "1/2", issue: [person("Eve", "1/1", eve, "0")])
    _ = ann.put(estate.path, correction(2, 10_000_000, [cleared, person("Finn", "1/2", finn)]))
    expect not ann.get(path).contains("overpaid_cents")
    expect ann.put(estate.path, based_on(3, finn_alone)).int_at("version") == 4
    expect distributions(ann, estate) == [10_000_000]
  })
}

test "an overpaid spouse and heir are marked, until the spouse is cleared and left out" {
  with_server(() => {
    ann = sign_up("ann")
    estate = record(ann, with_sam(halves(10_000, eve: "2500"), interim: "7000"))
    path = "{estate.path}/distribution"
    expect ann.get(path).int_at("overpaid_cents") == 1500

    rows = rows_in(ann.get("{estate.path}/statement.csv").body)
    expect rows.has("Less the spouse's distribution|60.00")
      and rows.has("Spouse's distribution|60.00")
    expect rows.has("First sum payable|20.00")
    expect rows.join("\n").contains("""
      1. Eve|20.00|25.00|0.00|5.00
      2. Finn|20.00|0.00|20.00|0.00
      Spouse: Sam|60.00|70.00|0.00|10.00
      Total|100.00|95.00|20.00|15.00
      """)

    body = halves(10_000, estate.heir_ids)
    _ = ann.put(estate.path, based_on(1, with_sam(body, interim: "0")))
    expect ann.put(estate.path, based_on(2, body)).status() == 200
    expect ann.get(path).int_at("overpaid_cents") == 0
  })
}
