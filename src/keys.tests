import server/scenarios { served_routes, stored_rows }
import ./bodies { based_on, dora }
import ./clients { give, make_key, record, sign_up, with_server }

with scenarios

test "a tool records an estate for its administrator, until its key is revoked" {
  with_server(() => {
    (ann, bo) = (sign_up("ann"), sign_up("bo"))
    (tool, key_id) = make_key(ann)
    estate = record(tool)
    expect give(tool, estate, 0, 100).status() == 201
    expect tool.get("{estate.path}/statement.csv").status() == 200
    expect ann.get(estate.path).int_at("gifts.size") == 1
    expect tool.get(record(bo).path).status() == 404

    expect ann.get("/keys").text_at("keys.0.id") == key_id
    expect bo.delete("/keys/{key_id}").status() == 404
    expect ann.delete("/keys/{key_id}").status() == 204
    expect tool.get(estate.path).status() == 401
    expect ann.get(estate.path).status() == 200
  })
}

test "a key can't delete an estate or the account, or manage keys" {
  with_server(() => {
    (tool, key_id) = make_key(sign_up("ann"))
    body = `{"label":"more","password":"ann password"}`
    expect tool.delete(record(tool).path).status() == 401
    expect tool.call("DELETE", "/me", body).status() == 401
    expect tool.post("/keys", body).status() == 401
    expect tool.get("/keys").status() == 401
    expect tool.delete("/keys/{key_id}").status() == 401
  })
}

test "no route lets a key delete an estate" {
  with_server(() => {
    ann = sign_up("ann")
    (tool, _) = make_key(ann)
    for (method, pattern) in served_routes() {
      estate = record(ann)
      gift_id = give(ann, estate, 0, 100).text_at("id")
      path = pattern.replace("/estates/:id", estate.path).replace(":gift_id", gift_id)
      bodies: List<Text> = ["", dora, based_on(1, dora)]
      for body in bodies { _ = tool.call(method, path, body) }
      expect ann.get(estate.path).status() == 200
    }
  })
}

test "making a key needs the password" {
  with_server(() => {
    ann = sign_up("ann")
    expect ann.post("/keys", `{"label":"tool"}`).status() == 403
    expect ann.post("/keys", `{"label":"tool","password":"a wrong guess"}`).status() == 403
    expect ann.get("/keys").int_at("keys.size") == 0
  })
}

test "an administrator's keys and estates go with their account" {
  with_server(() => {
    ann = sign_up("ann")
    (tool, _) = make_key(ann)
    _ = record(tool)
    expect ann.delete("/me").status() == 204
    expect tool.post("/estates", dora).status() == 401
    expect scenarios.becomes_true(1m, () => stored_rows("estates").is_empty())
  })
}
