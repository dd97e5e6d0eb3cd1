// Scenes about the whole server: who may reach what, and what survives a failure.
import tasks
import server/access_test { Customer }
import server/request_search
import server/scenarios { Reply, TestClient, anonymous, day, stored_rows, wait }
import server/two_worlds
import ./bodies { based_on, correction, dora, estate_of, person, spouse_of, with_spouse }
import ./clients { give, log_in, make_key, record, sign_up, with_server }
import ./hotchpot { max_cents }

fn add_estate(client: TestClient, i: Int) -> Reply {
  client.with_header("idempotency-key", "key-{i}").post("/estates", dora)
}

test "whatever fails, a retry doesn't record an estate twice" with scenarios {
  with_server(() => {
    ann = sign_up("ann")
    replies = simulate(() => tasks.map_index(3, i => add_estate(ann, i)))

    // A client that got no reply can't tell if its estate was saved, so it tries again.
    for i, reply in replies {
      retry = add_estate(ann, i)
      expect retry.status() == 201
      if reply.end is :status(201) { expect retry.text_at("id") == reply.text_at("id") }
    }

    expect stored_rows("estates").size == 3
  })
}

// The next three tests find each route by themselves. If one can't make a request work, send that
// route one here.
fn set_up_customer(name: Str) -> Customer {
  // The password stays the same, so that the steps below can use it.
  passwords = "password={name}+password&new_password={name}+password"
  expect sign_up(name).post("/me/password", passwords, :form).status() == 200
  (owner, spare) = (log_in(name), log_in(name))
  heirs = [
    person("Eve", "1/2"),
    person("Finn", "1/3", interim: "2"),
    person("Gus", "1/6", issue: [person("Hal", "1", interim: "1")]),
  ]

  body = with_spouse(estate_of(9000, heirs, name), spouse_of("Sam", "1/2", "5", "3"))
  estate = record(owner, body)
  _ = give(owner, estate, 0, 100, name)
  names = ["Eve", "Finn", "Gus", "Hal"]
  renamed = estate.with_ids(body, names).replace("Eve", "Eva")
  expect owner.put(estate.path, based_on(1, renamed)).status() == 200

  // These heirs haven't been paid, so a correction without ids can replace them.
  unpaid = dora.replace("Dora", name)
  expect owner.put(record(owner, unpaid).path, based_on(1, body)).status() == 200
  ((tool, _), (old_tool, old_key)) = (make_key(owner), make_key(owner))
  Customer {
    people: [owner, tool],
    leavers: [
      (spare, spare.new_request("POST", "/logout", "")),
      (old_tool, owner.new_request("DELETE", "/keys/{old_key}", "")),
    ],
  }
}

test "each route keeps administrators apart" with scenarios {
  set_time_limit(5m)

  // Anyone may write any name. The test would find that out by repeating a correction with a
  // made-up one, but the repeat is stale.
  access_test.run(with_server, set_up_customer, [:shared_input("PUT /estates/:id", "decedent")])
}

test "no sequence of requests breaks a rule" (seed: request_search.Seed) with scenarios {
  request_search.run(with_server, seed, set_up_customer)
}

test "nobody else can tell that Ann has recorded an estate" with scenarios {
  two_worlds.run(with_server, worlds => {
    (ann, bo) = (set_up_customer("ann").people[0], set_up_customer("bo").people[0])
    _ = worlds.secretly(owner: ann, outsiders: [bo, anonymous()], () => ann.post("/estates", dora))
  })
}

type Secret = gift | removed_gift | correction | deletion

test "nobody else can tell what Ann has done to an estate" with scenarios {
  set_time_limit(5m)
  secret = each(Secret.all)
  two_worlds.run(with_server, worlds => {
    (ann, others) = (sign_up("ann"), set_up_customer("bo").people + [anonymous()])
    estate = record(ann)
    gift = "{estate.path}/gifts/{give(ann, estate, 0, 100).text_at("id")}"
    only_eva = correction(1, 1, [person("Eva", "1", estate.heir_ids[0])], "Zoe")
    _ = worlds.secretly(owner: ann, outsiders: others, () => match secret {
      :gift => give(ann, estate, 1, max_cents - 100)  // This leaves no room for another.
      :removed_gift => ann.delete(gift)
      :correction => ann.put(estate.path, only_eva)
      :deletion => ann.delete(estate.path)
    })

    // Ann herself would get a different answer to one of these in each world. They need several ids
    // that agree, which the requests that are made up for the outsiders may not have.
    for other in others {
      _ = (give(other, estate, 2, 1), other.put(estate.path, only_eva), other.delete(gift))
    }
  })
}

test "an old session needs the password to delete the account" with scenarios {
  with_server(() => {
    ann = sign_up("ann")
    wait(day)
    expect ann.delete("/me").status() == 403
    expect ann.call("DELETE", "/me", `{"password":"ann password"}`).status() == 204
  })
}

test "deleting the account needs no password for just the first ten minutes" with scenarios {
  with_server(() => {
    (bob, cy) = (sign_up("bob"), sign_up("cy"))
    wait(9m)
    expect bob.delete("/me").status() == 204
    wait(2m)
    expect cy.delete("/me").status() == 403
    expect cy.call("DELETE", "/me", `{"password":"cy password"}`).status() == 204
  })
}
