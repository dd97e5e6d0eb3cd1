// The issue of an heir who died first.
import json
import server/scenarios { kill, start }
import ./clients { based_on, give, record, sign_up, with_server }

with scenarios

// An heir as they're sent and shown. A new one has no id.
fn heir(name: Str, share: Str, id: Str = "", issue: List<Text>? = none) -> Text {
  head = if id == "" { "" } else { "\"id\":\"{id}\"," }
  tail = issue.map(heirs => ",\"issue\":[{heirs.join(",")}]") else ""
  "\{{head}\"name\":{json.quote(name)},\"share\":\"{share}\"{tail}}"
}

fn estate_of(net_cents: Int, heirs: [Text]) -> Text {
  "\{\"decedent\":\"Dora Hale\",\"net_cents\":{net_cents},\"heirs\":[{heirs.join(",")}]}"
}

fn sole_parent(issue: [Text]) -> Text { estate_of(100, [heir("Pat", "1", issue: issue)]) }

test "issue are shown as they were sent, with ids, and with shares in lowest terms" {
  with_server(() => {
    ann = sign_up("ann")
    sent = heir("Pat", "2/6", issue: [heir("Jo", "2/8"), heir("Kit", "75/100")])
    estate = record(ann, estate_of(100, [sent, heir("Max", "2/3")]))
    kill()
    start([])

    [pat, jo, kit, max] = estate.heir_ids else panic("each should have an id")
    shown = heir("Pat", "1/3", pat, [heir("Jo", "1/4", jo), heir("Kit", "3/4", kit)])
    expect ann.get(estate.path).json_at("heirs") == "[{shown},{heir("Max", "2/3", max)}]"
  })
}

test "issue are refused unless there are some, with no issue, whose shares add up to 1" {
  with_server(() => {
    ann = sign_up("ann")
    estate = record(ann)
    before = scenarios.stored_rows("estates")
    (jo, max) = (heir("Jo", "1/2"), heir("Max", "1/2"))

    // Here the multiplied shares add up to 1, though neither parent's issue do.
    uneven = [heir("Pat", "1/2", issue: [jo]), heir("Ray", "1/2", issue: [jo, jo, jo])]
    for (body, field, expected) in [
      (sole_parent([jo, heir("Kit", "1/3")]), "error", "shares_not_one"),
      (sole_parent([jo, heir("Kit", "2/3")]), "error", "shares_not_one"),
      (estate_of(100, uneven), "error", "shares_not_one"),
      (estate_of(100, [heir("Pat", "1/3", issue: [jo, jo]), max]), "error", "shares_not_one"),
      (sole_parent([]), "error", "heir_count"),
      (sole_parent([heir("Jo", "1", issue: [jo, jo])]), "field", "heirs[0].issue[0].issue"),
      (sole_parent([jo, heir("\0", "1/2")]), "field", "heirs[0].issue[1].name"),
      (sole_parent([jo, heir("Kit", "0/2")]), "field", "heirs[0].issue[1].share"),
    ] {
      for reply in [ann.post("/estates", body), ann.put(estate.path, based_on(1, body))] {
        expect reply.status() == 400 and reply.text_at(field) == expected
      }
    }

    expect scenarios.stored_rows("estates") == before
  })
}

test "the limit of 1,000 heirs counts parents and issue" {
  with_server(() => {
    ann = sign_up("ann")
    refused = ann.post("/estates", sole_parent(List.filled(1000, heir("Jo", "1/1000"))))
    expect refused.status() == 400 and refused.text_at("error") == "heir_count"
    expect ann.post("/estates", sole_parent(List.filled(999, heir("Jo", "1/999")))).status() == 201

    for (count, status) in [(500, 201), (501, 400)] {
      parents = List.filled(count, heir("Pat", "1/{count}", issue: [heir("Jo", "1")]))
      expect ann.post("/estates", estate_of(100, parents)).status() == status
    }
  })
}

// A parent has one part in `whole`, and their first issue has one part in `within` of that.
fn finely_shared(whole: Int, within: Int) -> Text {
  issue = [heir("Jo", "1/{within}"), heir("Kit", "{within - 1}/{within}")]
  estate_of(100, [heir("Pat", "1/{whole}", issue: issue), heir("Max", "{whole - 1}/{whole}")])
}

test "the limit on the common denominator applies to the multiplied shares" {
  with_server(() => {
    ann = sign_up("ann")
    refused = ann.post("/estates", finely_shared(10_000_000_000, 1_000_000_000))
    expect refused.status() == 400 and refused.text_at("error") == "shares_too_fine"
    expect ann.post("/estates", finely_shared(10_000_000_000, 100_000_000)).status() == 201

    // The denominators multiply to nearly 10^36, but the parent's numerator cancels one.
    (most, fewer) = (10.pow(18), 10.pow(18) - 1)
    issue = [heir("Jo", "1/{fewer}"), heir("Kit", "{fewer - 1}/{fewer}")]
    heirs = [heir("Pat", "{fewer}/{most}", issue: issue), heir("Max", "1/{most}")]
    expect ann.post("/estates", estate_of(100, heirs)).text_at("heirs.0.issue.0.share")
      == "1/{fewer}"
  })
}

test "a correction can't lose, repeat or make up a parent or one of the issue" {
  with_server(() => {
    ann = sign_up("ann")
    estate = record(ann, sole_parent([heir("Jo", "1/2"), heir("Kit", "1/2")]))
    for at in [0, 1] { expect give(ann, estate, at, 10).status() == 201 }
    before = ann.get(estate.path).body
    (pat, jo) = (estate.heir_ids[0], estate.heir_ids[1])
    (half, all) = (heir("Jo", "1/2", jo), heir("Jo", "1", jo))
    for (heirs, status, code) in [
      (heir("Pat", "1", pat), 409, "heir_has_gifts"),
      (all, 409, "heir_has_gifts"),
      (heir("Pat", "1", pat, [half, half]), 400, "repeated_heir"),
      (heir("Pat", "1", pat, [half, heir("Pat", "1/2", pat)]), 400, "repeated_heir"),
      (
        heir("Pat", "1/2", pat, [all]) + "," + heir("Ray", "1/2", issue: [all]),
        400,
        "repeated_heir",
      ),
      (heir("Pat", "1", pat, [half, heir("Lu", "1/2", "made-up")]), 400, "unknown_heir"),
      (heir("Pat", "1", "made-up", [all]), 400, "unknown_heir"),
    ] {
      reply = ann.put(estate.path, based_on(1, estate_of(100, [heirs])))
      expect reply.status() == status and reply.text_at("error") == code
    }

    expect ann.get(estate.path).body == before
  })
}
