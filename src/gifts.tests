import tasks
import server/scenarios { Reply, TestClient }
import ./clients { Recorded, give, is_refused, record, sign_up, with_server }
import ./hotchpot { max_cents }

with scenarios

test "a gift is recorded, and removing it leaves the others" {
  with_server(() => {
    ann = sign_up("ann")
    estate = record(ann)
    (car, fees) = (give(ann, estate, 0, 500, "Car"), give(ann, estate, 0, 700, "Fees"))
    expect car.status() == 201 and car.text_at("heir_id") == estate.heir_ids[0]
    expect ann.get(estate.path).json_at("gifts") == "[{car.body},{fees.body}]"

    path = "{estate.path}/gifts/{car.text_at("id")}"
    expect ann.delete(path).status() == 204
    expect ann.delete(path).status() == 404
    expect ann.get(estate.path).json_at("gifts") == "[{fees.body}]"
  })
}

test "gifts that are alike each count, and are removed one at a time" {
  with_server(() => {
    ann = sign_up("ann")
    estate = record(ann)
    cars = List.filled_by(3, _ => give(ann, estate, 0, 500, "Car"))
    expect ann.get("{estate.path}/distribution").int_at("heirs.0.gifts_cents") == 1500

    expect ann.delete("{estate.path}/gifts/{cars[1].text_at("id")}").status() == 204
    expect ann.get(estate.path).json_at("gifts") == "[{cars[0].body},{cars[2].body}]"
    expect ann.get("{estate.path}/distribution").int_at("heirs.0.gifts_cents") == 1000
  })
}

test "a gift needs an heir of that estate, and an amount within the limits" {
  with_server(() => {
    ann = sign_up("ann")
    (estate, other) = (record(ann), record(ann))
    mixed = Recorded { path: estate.path, heir_ids: other.heir_ids }
    expect is_refused(give(ann, mixed, 0, 500), 400, "unknown_heir")
    for cents in [0, -1, max_cents + 1] { expect give(ann, estate, 0, cents).status() == 400 }

    expect give(ann, estate, 0, max_cents).status() == 201
    expect is_refused(give(ann, estate, 1, 1), 409, "gifts_too_large")
    expect ann.get(estate.path).int_at("gifts.size") == 1
  })
}

test "a gift, two removals of another and a correction at the same time don't undo each other" {
  with_server(() => {
    ann = sign_up("ann")
    estate = record(ann)
    car = "{estate.path}/gifts/{give(ann, estate, 0, 500, "Car").text_at("id")}"
    replies = simulate(only: [], () => tasks.map_index(4, i => match i {
      0 => give(ann, estate, 0, 700, "Fees")
      1 => ann.put(estate.path, estate.all_to_eve(1, 1, "Zoe"))
      else => ann.delete(car)
    }))

    expect replies.map(reply => reply.status()) is [201, 200, 204, 404] | [201, 200, 404, 204]
    saved = ann.get(estate.path)
    expect saved.text_at("decedent") == "Zoe" and saved.json_at("gifts") == "[{replies[0].body}]"
  })
}

fn give_once(client: TestClient, estate: Recorded, heir: Int) -> Reply {
  give(client.with_header("idempotency-key", "gift-{heir}"), estate, heir, 100)
}

test "whatever fails, gifts that are sent together are each kept once" {
  with_server(() => {
    ann = sign_up("ann")
    estate = record(ann)
    replies = simulate(() => tasks.map_index(3, heir => give_once(ann, estate, heir)))
    saved = ann.get(estate.path)
    for reply in replies {
      if reply.end is :status(201) { expect saved.contains(reply.text_at("id")) }
    }

    // A client that got no reply can't tell if its gift was saved, so it tries again.
    for heir in 0..3 { expect give_once(ann, estate, heir).status() == 201 }
    expect ann.get(estate.path).int_at("gifts.size") == 3
  })
}
