// A spouse, who is paid before the heirs and outside hotchpot.
import server/scenarios { kill, start }
import ./bodies { based_on, dora, halves, spouse_of, with_spouse }
import ./clients { distributions, give, is_bad_field, post_and_put, record, sign_up, with_server }
import ./model { rows_in }

with scenarios

test "a spouse is shown as they were sent, until a correction replaces or leaves them out" {
  with_server(() => {
    ann = sign_up("ann")
    estate = record(ann, with_spouse(dora, spouse_of("Sam", "50/100")))
    kill()
    start([])
    expect ann.get(estate.path).json_at("spouse") == `{"name":"Sam","share":"1/2","first_cents":0}`

    zoe = spouse_of("Zoe", "1/1", "1000000000000000")
    expect ann.put(estate.path, based_on(1, with_spouse(dora, zoe))).json_at("spouse") == zoe
    expect ann.put(estate.path, based_on(2, dora)).status() == 200
    expect not ann.get(estate.path).contains("spouse")
  })
}

test "a spouse is checked like an heir's name, a share and a net estate" {
  with_server(() => {
    ann = sign_up("ann")
    estate = record(ann)
    before = scenarios.stored_rows("estates")
    for (spouse, field) in [
      (`{"name":"Sa\nm","share":"1/2"}`, "spouse.name"),
      (`{"name":" ","share":"1/2"}`, "spouse.name"),
      (`{"name":"Sam"}`, "spouse.share"),
      (`{"name":"Sam","share":"0/2"}`, "spouse.share"),
      (`{"name":"Sam","share":"3/2"}`, "spouse.share"),
      (`{"name":"Sam","share":"1/2","first_cents":-1}`, "spouse.first_cents"),
      (`{"name":"Sam","share":"1/2","first_cents":1000000000000001}`, "spouse.first_cents"),
      (`{"name":"Sam","share":"1/2","id":"1"}`, "spouse.id"),
    ] {
      body = with_spouse(dora, spouse)
      for reply in post_and_put(ann, estate, body) { expect is_bad_field(reply, field) }
    }

    expect scenarios.stored_rows("estates") == before
  })
}

const sam: Text = spouse_of("Sam", "1/2", "4000000")

test "a spouse is paid a first sum and a share of the balance, and the heirs divide the rest" {
  with_server(() => {
    ann = sign_up("ann")
    estate = record(ann, with_spouse(halves(10_000_001), sam))
    path = "{estate.path}/distribution"
    expect ann.get(path).int_at("net_cents") == 10_000_001
    expect ann.get(path).json_at("spouse")
      == `{"name":"Sam","first_paid_cents":4000000,"distribution_cents":7000000}`
    expect distributions(ann, estate) == [1_500_001, 1_500_000]

    // The first sum is now more than the estate.
    _ = give(ann, estate, 1, 100)
    smaller = halves(3_000_000, estate.heir_ids)
    _ = ann.put(estate.path, based_on(1, with_spouse(smaller, sam)))
    expect ann.get(path).json_at("spouse")
      == `{"name":"Sam","first_paid_cents":3000000,"distribution_cents":3000000}`
    expect distributions(ann, estate) == [0, 0]
    expect ann.get(path).int_at("heirs.1.excluded_in_round") == 1

    corrected = ann.put(estate.path, based_on(2, smaller))
    for reply in [corrected, ann.get(path), ann.get("{estate.path}/statement.csv")] {
      expect not reply.body.lower_ascii().contains("spouse")
    }

    expect distributions(ann, estate) == [1_500_050, 1_499_950]
  })
}

test "the statement works out the spouse's payment, and takes it off before it adds the gifts" {
  with_server(() => {
    ann = sign_up("ann")
    estate = record(ann, with_spouse(halves(10_000_001), sam))
    _ = give(ann, estate, 1, 100)
    sheet = ann.get("{estate.path}/statement.csv")
    expect sheet.contains("The spouse's distribution is the first sum")
    expect rows_in(sheet.body)[2..21].join("\n") == """
      Net estate|100000.01
      Less the spouse's distribution|70000.00
      Plus all gifts|1.00
      Less gifts to excluded heirs|0.00
      Total to be shared|30001.01

      Spouse: Sam
      First sum|40000.00
      First sum payable|40000.00
      Balance of the net estate|60000.01
      Share of the balance|1/2 share
      Value of that share|30000.00
      Spouse's distribution|70000.00

      Heir|Share|Gifts|Status|Recomputed share|Value of share|Leftover cent|Distribution
      1. Eve|1/2 share|0.00|Remains|1/2 share|15000.50|0.01|15000.51
      2. Finn|1/2 share|1.00|Remains|1/2 share|15000.50||14999.50
      Spouse: Sam|||||||70000.00
      Total distributed|||||||100000.01
      """
  })
}

test "the statement doesn't say that a spouse who has had nothing was paid" {
  with_server(() => {
    ann = sign_up("ann")
    estate = record(ann, with_spouse(halves(10_000), spouse_of("Sam", "1/2")))
    rows = rows_in(ann.get("{estate.path}/statement.csv").body)
    expect rows.has("Spouse's distribution|50.00")
    expect rows.has("Less the spouse's distribution|50.00") and rows.has("First sum payable|0.00")
    for words in [
      "The spouse's distribution is the first sum, or",
      "No gift changes that amount,",
    ] {
      expect rows.any(row => row.starts_with(words))
    }
  })
}
