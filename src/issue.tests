// The issue of an heir who died first.
import json
import server/scenarios { TestClient, kill, start }
import ./bodies { based_on, correction, estate_of, halves, person, spouse_of, with_spouse }
import ./clients {
  Recorded, distributions, give, is_bad_field, is_refused, post_and_put, record, record_two_parents,
  recorded_in, sign_up, statement_of, with_server,
}
import ./model { rows_in }

with scenarios

fn sole_parent(issue: [Text]) -> Text { estate_of(100, [person("Pat", "1", issue: issue)]) }

test "issue are shown as they were sent, with ids, and with shares in lowest terms" {
  with_server(() => {
    ann = sign_up("ann")
    sent = person("Pat", "2/6", issue: [person("Jo", "2/8"), person("Kit", "75/100")])
    estate = record(ann, estate_of(100, [sent, person("Max", "2/3")]))
    kill()
    start([])

    [pat, jo, kit, max] = estate.heir_ids else panic("each should have an id")
    shown = person("Pat", "1/3", pat, issue: [person("Jo", "1/4", jo), person("Kit", "3/4", kit)])
    expect ann.get(estate.path).json_at("heirs") == "[{shown},{person("Max", "2/3", max)}]"
  })
}

test "a spouse or issue that's null is the same as one that's left out" {
  with_server(() => {
    ann = sign_up("ann")
    body = with_spouse(sole_parent([person("Jo", "1")]), spouse_of("Sam", "1/2"))
    estate = record(ann, body)
    nulls = with_spouse(estate_of(100, [`{"name":"Pat","share":"1","issue":null}`]), "null")
    reply = ann.put(estate.path, based_on(1, nulls))
    expect reply.status() == 200 and not reply.contains("spouse") and not reply.contains("issue")
  })
}

test "issue are refused unless there are some, with no issue, whose shares add up to 1" {
  with_server(() => {
    ann = sign_up("ann")
    estate = record(ann)
    before = scenarios.stored_rows("estates")
    (jo, max) = (person("Jo", "1/2"), person("Max", "1/2"))

    // Here the multiplied shares add up to 1, though neither parent's issue do.
    uneven = [person("Pat", "1/2", issue: [jo]), person("Ray", "1/2", issue: [jo, jo, jo])]
    for (body, code) in [
      (sole_parent([jo, person("Kit", "1/3")]), "shares_not_one"),
      (sole_parent([jo, person("Kit", "2/3")]), "shares_not_one"),
      (estate_of(100, uneven), "shares_not_one"),
      (estate_of(100, [person("Pat", "1/3", issue: [jo, jo]), max]), "shares_not_one"),
      (sole_parent([]), "heir_count"),
    ] {
      for reply in post_and_put(ann, estate, body) { expect is_refused(reply, 400, code) }
    }

    for (body, field) in [
      (sole_parent([person("Jo", "1", issue: [jo, jo])]), "heirs[0].issue[0].issue"),
      (sole_parent([jo, person("\0", "1/2")]), "heirs[0].issue[1].name"),
      (sole_parent([jo, person("Kit", "0/2")]), "heirs[0].issue[1].share"),
    ] {
      for reply in post_and_put(ann, estate, body) { expect is_bad_field(reply, field) }
    }

    expect scenarios.stored_rows("estates") == before
  })
}

test "the limit of 1,000 heirs counts parents and issue" {
  with_server(() => {
    ann = sign_up("ann")
    refused = ann.post("/estates", sole_parent(List.filled(1000, person("Jo", "1/1000"))))
    expect is_refused(refused, 400, "heir_count")
    expect ann.post("/estates", sole_parent(List.filled(999, person("Jo", "1/999")))).status()
      == 201

    for (count, status) in [(500, 201), (501, 400)] {
      parents = List.filled(count, person("Pat", "1/{count}", issue: [person("Jo", "1")]))
      expect ann.post("/estates", estate_of(100, parents)).status() == status
    }
  })
}

// A parent has one part in `whole`, and their first issue has one part in `within` of that.
fn finely_shared(whole: Int, within: Int) -> Text {
  issue = [person("Jo", "1/{within}"), person("Kit", "{within - 1}/{within}")]
  estate_of(100, [person("Pat", "1/{whole}", issue: issue), person("Max", "{whole - 1}/{whole}")])
}

test "the limit on the common denominator applies to the multiplied shares" {
  with_server(() => {
    ann = sign_up("ann")
    refused = ann.post("/estates", finely_shared(10_000_000_000, 1_000_000_000))
    expect is_refused(refused, 400, "shares_too_fine")
    expect ann.post("/estates", finely_shared(10_000_000_000, 100_000_000)).status() == 201

    // The denominators multiply to nearly 10^36, but the parent's numerator cancels one.
    (most, fewer) = (10.pow(18), 10.pow(18) - 1)
    issue = [person("Jo", "1/{fewer}"), person("Kit", "{fewer - 1}/{fewer}")]
    heirs = [person("Pat", "{fewer}/{most}", issue: issue), person("Max", "1/{most}")]
    expect ann.post("/estates", estate_of(100, heirs)).text_at("heirs.0.issue.0.share")
      == "1/{fewer}"
  })
}

test "a correction can't lose, repeat or make up a parent or one of the issue" {
  with_server(() => {
    ann = sign_up("ann")
    estate = record(ann, sole_parent([person("Jo", "1/2"), person("Kit", "1/2")]))
    for at in [0, 1] { expect give(ann, estate, at, 10).status() == 201 }
    before = ann.get(estate.path).body
    (pat, jo) = (estate.heir_ids[0], estate.heir_ids[1])
    (half, all) = (person("Jo", "1/2", jo), person("Jo", "1", jo))
    for (heirs, status, code) in [
      (person("Pat", "1", pat), 409, "heir_has_gifts"),
      (all, 409, "heir_has_gifts"),
      (person("Pat", "1", pat, issue: [half, half]), 400, "repeated_heir"),
      (person("Pat", "1", pat, issue: [half, person("Pat", "1/2", pat)]), 400, "repeated_heir"),
      (
        person("Pat", "1/2", pat, issue: [all]) + "," + person("Ray", "1/2", issue: [all]),
        400,
        "repeated_heir",
      ),
      (person("Pat", "1", pat, issue: [half, person("Lu", "1/2", "made-up")]), 400, "unknown_heir"),
      (person("Pat", "1", "made-up", issue: [all]), 400, "unknown_heir"),
    ] {
      reply = ann.put(estate.path, correction(1, 100, [heirs]))
      expect is_refused(reply, status, code)
    }

    expect ann.get(estate.path).body == before
  })
}

// One field of each line of the distribution, as JSON.
fn column(client: TestClient, estate: Recorded, field: Str) -> Text {
  lines = json.parse(client.get("{estate.path}/distribution").body).at("heirs").items()
  lines.map(line => line.at(field).json()).join(" ")
}

// Al, Bea, Carl, Cy and Di, where Carl died first. Sam is the spouse.
fn record_hales(client: TestClient) -> Recorded {
  carl = person("Carl", "1/3", issue: [person("Cy", "1/2"), person("Di", "1/2")])
  body = estate_of(30_000_000, [person("Al", "1/3"), person("Bea", "1/3"), carl])
  estate = record(client, with_spouse(body, spouse_of("Sam", "1/2")))
  for (at, cents) in [(0, 12_000_000), (1, 1_500_000), (3, 5_000_000)] {
    _ = give(client, estate, at, cents)
  }

  estate
}

test "the issue take their parent's place, with multiplied shares" {
  with_server(() => {
    ann = sign_up("ann")
    estate = record_hales(ann)
    reply = ann.get("{estate.path}/distribution")
    expect reply.json_at("spouse")
      == `{"name":"Sam","first_paid_cents":0,"distribution_cents":15000000}`
    expect reply.json_at("rounds")
      == `[{"total_cents":33500000,"shares":"1/1"},{"total_cents":21500000,"shares":"2/3"}]`
    expect column(ann, estate, "name") == `"Al" "Bea" "Cy" "Di"`
    expect column(ann, estate, "share") == `"1/3" "1/3" "1/6" "1/6"`
    expect column(ann, estate, "excluded_in_round") == "1 null null null"
    expect column(ann, estate, "recomputed_share") == `null "1/2" "1/4" "1/4"`
    expect distributions(ann, estate) == [0, 9_250_000, 375_000, 5_375_000]

    for at in [0, 1] { expect not reply.json_at("heirs.{at}").contains("parent") }
    for at in [2, 3] {
      expect reply.text_at("heirs.{at}.parent_id") == estate.heir_ids[2]
      expect reply.int_at("heirs.{at}.parent_gifts_cents") == 0
    }
  })
}

test "a parent's gift is charged to the issue, and leaves the total with one who is excluded" {
  with_server(() => {
    ann = sign_up("ann")
    estate = record_hales(ann)
    path = "{estate.path}/distribution"
    before = ann.get(path).body
    gift = give(ann, estate, 2, 2_000_000).text_at("id")
    reply = ann.get(path)
    for at in [2, 3] {
      expect reply.int_at("heirs.{at}.parent_gifts_cents") == 1_000_000
    }

    expect reply.json_at("rounds")
      == `[{"total_cents":35500000,"shares":"1/1"},{"total_cents":17500000,"shares":"1/2"}]`
    expect column(ann, estate, "gifts_cents") == "12000000 1500000 6000000 1000000"
    expect column(ann, estate, "excluded_in_round") == "1 null 1 null"
    expect column(ann, estate, "recomputed_share") == `null "2/3" null "1/3"`
    expect column(ann, estate, "has_leftover_cent") == "false true false false"
    expect distributions(ann, estate) == [0, 10_166_667, 0, 4_833_333]
    expect reply.int_at("spouse.distribution_cents") == 15_000_000

    kill()
    start([])
    expect ann.get(path).body == reply.body
    expect ann.delete("{estate.path}/gifts/{gift}").status() == 204
    expect ann.get(path).body == before
  })
}

test "a parent's gifts are added together before they're split" {
  with_server(() => {
    ann = sign_up("ann")
    pat = person("Pat", "1/2", issue: [
      person("Jo", "1/2"),
      person("Kit", "1/3"),
      person("Lu", "1/6"),
    ])
    estate = record(ann, estate_of(1001, [pat, person("Max", "1/2")]))
    for cents in [5, 3] { _ = give(ann, estate, 0, cents) }
    expect ann.get("{estate.path}/distribution").int_at("total_cents") == 1009
    expect column(ann, estate, "gifts_cents") == "4 3 1 0"
    expect column(ann, estate, "has_leftover_cent") == "true false false false"
    expect distributions(ann, estate) == [249, 165, 83, 504]
  })
}

test "an heir keeps their gifts wherever a correction lists them" {
  with_server(() => {
    ann = sign_up("ann")
    first = record(ann, halves(9000))
    _ = give(ann, first, 0, 3000)
    expect distributions(ann, first) == [3000, 6000]

    (eve, finn) = (first.heir_ids[0], first.heir_ids[1])
    parent = person("Eve", "1/2", eve, issue: [person("Gus", "1/2"), person("Hal", "1/2")])
    estate =
      recorded_in(ann.put(first.path, correction(1, 9000, [parent, person("Finn", "1/2", finn)])))
    expect distributions(ann, estate) == [1500, 1500, 6000]
    _ = give(ann, estate, 1, 600)
    expect distributions(ann, estate) == [1050, 1650, 6300]

    (gus, hal) = (estate.heir_ids[1], estate.heir_ids[2])
    others = [person("Finn", "1/3", finn), person("Gus", "1/3", gus)]
    both = person("Eve", "1/3", eve, issue: [person("Gus", "1/2", gus), person("Hal", "1/2", hal)])
    refusals: List<(List<Text>, Int, Text)> = [
      ([person("Eve", "1/2", eve), person("Finn", "1/2", finn)], 409, "heir_has_gifts"),
      ([person("Hal", "1/3", hal)] + others, 409, "heir_has_gifts"),
      ([both] + others, 400, "repeated_heir"),
    ]

    for (heirs, status, code) in refusals {
      reply = ann.put(estate.path, correction(2, 9000, heirs))
      expect is_refused(reply, status, code)
    }

    only_hal = person("Eve", "1/3", eve, issue: [person("Hal", "1", hal)])
    expect ann.put(estate.path, correction(2, 9000, [only_hal] + others)).status() == 200
    expect distributions(ann, estate) == [1200, 4200, 3600]

    // Eve ceases to be a parent, and is now one of Finn's issue.
    swapped =
      person("Finn", "1", finn, issue: [person("Eve", "1/2", eve), person("Gus", "1/2", gus)])
    expect ann.put(estate.path, correction(3, 9000, [swapped])).status() == 200
    expect distributions(ann, estate) == [3300, 5700]
  })
}

test "the largest estate and the largest gift to a parent are divided exactly" {
  with_server(() => {
    ann = sign_up("ann")
    pat = person("Pat", "1", issue: [person("Jo", "1/3"), person("Kit", "2/3")])
    estate = record(ann, with_spouse(estate_of(10.pow(15), [pat]), spouse_of("Sam", "1/3")))
    _ = give(ann, estate, 0, 10.pow(15))
    expect ann.get("{estate.path}/distribution").int_at("spouse.distribution_cents")
      == 333_333_333_333_333
    expect column(ann, estate, "parent_gifts_cents") == "333333333333334 666666666666666"
    expect distributions(ann, estate) == [222_222_222_222_222, 444_444_444_444_445]
  })
}

test "the statement lets the court check the payments to a whole family" {
  with_server(() => {
    ann = sign_up("ann")
    estate = record_hales(ann)
    _ = give(ann, estate, 2, 2_000_000, "Farm")
    path = "{estate.path}/statement.csv"
    sheet = ann.get(path).body
    expect model.figures_in(sheet) == """
      Statement of distribution for the estate of Dora Hale

      Net estate|300000.00
      Less the spouse's distribution|150000.00
      Plus all gifts|205000.00
      Less gifts to excluded heirs|180000.00
      Total to be shared|175000.00

      Spouse: Sam
      First sum|0.00
      First sum payable|0.00
      Balance of the net estate|300000.00
      Share of the balance|1/2 share
      Value of that share|150000.00
      Spouse's distribution|150000.00

      Parents and their issue|Share|Fraction of parent's share|Parent's gifts|Own gifts|Gifts in all
      Parent of 3 to 4: Carl|1/3 share||20000.00
      3. Cy|1/6 share|1/2 share|10000.00|50000.00|60000.00
      4. Di|1/6 share|1/2 share|10000.00|0.00|10000.00

      Heir|Share|Gifts|Status|Recomputed share|Value of share|Leftover cent|Distribution
      1. Al|1/3 share|120000.00|Excluded in round 1||118333.33||0.00
      2. Bea|1/3 share|15000.00|Remains|2/3 share|116666.66|0.01|101666.67
      3. Cy|1/6 share|60000.00|Excluded in round 1||59166.66||0.00
      4. Di|1/6 share|10000.00|Remains|1/3 share|58333.33||48333.33
      Spouse: Sam|||||||150000.00
      Total distributed|||||||300000.00

      Round|Total|Held by the remaining heirs
      Round 1|355000.00|1/1 share
      Round 2|175000.00|1/2 share

      Gift|Amount|Heir
      |120000.00|1. Al
      |15000.00|2. Bea
      Farm|20000.00|Parent of 3 to 4: Carl
      |50000.00|3. Cy
      """

    kill()
    start([])
    expect ann.get(path).body == sheet
  })
}

test "the issue of two parents are numbered around the heir who's listed between them" {
  with_server(() => {
    ann = sign_up("ann")
    estate = record_two_parents(ann)
    divided = ann.get("{estate.path}/distribution")
    expect divided.int_at("total_cents") == 12_001 and divided.int_at("overpaid_cents") == 1600
    expect distributions(ann, estate) == [2601, 2400, 1666, 3333]
    expect column(ann, estate, "due_cents") == "2601 0 1666 3233"
    expect statement_of(ann, estate).contains("""
      Parents and their issue|Share|Fraction of parent's share|Parent's gifts|Own gifts|Gifts in all
      Parent of 1: Pat|1/4 share||4.00
      1. Jo|1/4 share|1/1 share|4.00|0.00|4.00
      Parent of 3 to 4: Ray|1/2 share||10.01
      3. Kit|1/6 share|1/3 share|3.34|0.00|3.34
      4. Lu|1/3 share|2/3 share|6.67|0.00|6.67

      Heir|Share|
      """)
  })
}

test "the method explains just the rules that apply" {
  (has_spouse, has_issue) = (each(false, true), each(false, true))
  with_server(() => {
    ann = sign_up("ann")
    var body = if has_issue {
      sole_parent([person("Jo", "1")])
    } else {
      estate_of(100, [person("Jo", "1")])
    }

    if has_spouse { body = with_spouse(body, spouse_of("Sam", "1/2")) }
    rows = rows_in(ann.get("{record(ann, body).path}/statement.csv").body)
    expect rows.any(row => row.starts_with("The spouse's distribution is")) == has_spouse
    expect rows.any(row => row.starts_with("A parent's gifts are added")) == has_issue
  })
}

test "no name in a family begins a cell, where it could run as a formula" {
  with_server(() => {
    ann = sign_up("ann")
    body = estate_of(100, [person("=1+1", "1", issue: [person("=1+1", "1")])])
    estate = record(ann, with_spouse(body, spouse_of("=1+1", "1/2")))
    for at in [0, 1] { _ = give(ann, estate, at, 10) }
    rows = rows_in(ann.get("{estate.path}/statement.csv").body)
    expect rows.has("|0.10|Parent of 1: =1+1")
    expect not rows.any(row => row.split('|').any(cell => cell.starts_with("=")))
  })
}
