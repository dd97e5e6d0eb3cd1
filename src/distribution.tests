import server/scenarios
import ./bodies { dora }
import ./clients { give, record, record_three_rounds, sign_up, with_server }

with scenarios

test "an heir's gifts are added together, and brought back into the estate" {
  with_server(() => {
    ann = sign_up("ann")
    estate = record(ann)
    for cents in [1000, 2000] { _ = give(ann, estate, 1, cents) }
    reply = ann.get("{estate.path}/distribution")
    expect reply.int_at("total_cents") == 12_000 and reply.int_at("heirs.1.gifts_cents") == 3000
    for i, cents in [6000, 1000, 2000] {
      expect reply.int_at("heirs.{i}.distribution_cents") == cents
    }
  })
}

test "the reply shows each round, and how each heir's part was reached" {
  with_server(() => {
    ann = sign_up("ann")
    estate = record(ann, dora.replace("9000", "9001"))
    _ = (give(ann, estate, 0, 20_000), give(ann, estate, 2, 1000))
    reply = ann.get("{estate.path}/distribution")
    expect reply.json_at("rounds")
      == `[{"total_cents":30001,"shares":"1/1"},{"total_cents":10001,"shares":"1/2"}]`

    for i, rest in [
      `"name":"Eve","share":"1/2","gifts_cents":20000,"excluded_in_round":1,"recomputed_share":null,`
        + `"share_cents":15000,"has_leftover_cent":false,"distribution_cents":0}`,
      `"name":"Finn","share":"1/3","gifts_cents":0,"excluded_in_round":null,"recomputed_share":"2/3",`
        + `"share_cents":6667,"has_leftover_cent":true,"distribution_cents":6668}`,
      `"name":"Gus","share":"1/6","gifts_cents":1000,"excluded_in_round":null,"recomputed_share":"1/3",`
        + `"share_cents":3333,"has_leftover_cent":false,"distribution_cents":2333}`,
    ] {
      expect reply.json_at("heirs.{i}") == "\{\"heir_id\":\"{estate.heir_ids[i]}\",{rest}"
    }
  })
}

test "an heir who is excluded in a later round is shown with their share of that round" {
  with_server(() => {
    ann = sign_up("ann")
    estate = record_three_rounds(ann)
    reply = ann.get("{estate.path}/distribution")
    expect reply.int_at("total_cents") == 10_102
    expect reply.json_at("rounds")
      == `[{"total_cents":36102,"shares":"1/1"},{"total_cents":16102,"shares":"3/4"},`
        + `{"total_cents":10102,"shares":"1/2"}]`

    for i, rest in [
      `"name":"Finn","share":"1/4","gifts_cents":6000,"excluded_in_round":2,"recomputed_share":null,`
        + `"share_cents":5367,"has_leftover_cent":false,"distribution_cents":0}`,
      `"name":"Gus","share":"1/3","gifts_cents":0,"excluded_in_round":null,"recomputed_share":"2/3",`
        + `"share_cents":6734,"has_leftover_cent":true,"distribution_cents":6735}`,
      `"name":"Eve","share":"1/4","gifts_cents":20000,"excluded_in_round":1,"recomputed_share":null,`
        + `"share_cents":9025,"has_leftover_cent":false,"distribution_cents":0}`,
      `"name":"Hal","share":"1/6","gifts_cents":100,"excluded_in_round":null,"recomputed_share":"1/3",`
        + `"share_cents":3367,"has_leftover_cent":false,"distribution_cents":3267}`,
    ] {
      expect reply.json_at("heirs.{i}") == "\{\"heir_id\":\"{estate.heir_ids[i]}\",{rest}"
    }
  })
}

test "removing a gift lets an excluded heir back in" {
  with_server(() => {
    ann = sign_up("ann")
    estate = record(ann)
    gift = give(ann, estate, 0, 20_000).text_at("id")
    expect ann.get("{estate.path}/distribution").int_at("heirs.0.distribution_cents") == 0
    _ = ann.delete("{estate.path}/gifts/{gift}")
    expect ann.get("{estate.path}/distribution").int_at("heirs.0.distribution_cents") == 4500
  })
}
