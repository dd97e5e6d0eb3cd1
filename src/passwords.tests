// Changing a password shuts out whoever had the old one, or a session or a key that it gave them.
import json
import tasks
import server/scenarios { Reply, TestClient, anonymous, as_user, kill, start }
import ./clients { log_in, make_key, record, sign_up, with_server }

with scenarios

const first: Str = "ann password"
const second: Str = "another long password"

fn change(client: TestClient, present: Str, new: Str) -> Reply {
  client.post(
    "/me/password",
    json.object().put("password", present).put("new_password", new).finish(),
  )
}

fn login(password: Str, name: Str = "ann") -> Text {
  json.object().put("name", name).put("password", password).finish()
}

fn with_token(token: Str) -> TestClient {
  as_user("ann").with_header("authorization", "Bearer {token}")
}

fn status_for(client: TestClient) -> Int { client.get("/estates").status() }

test "a new password ends the old one, and all of the account's sessions and keys" {
  with_server(() => {
    (ann, spare, bob) = (sign_up("ann"), log_in("ann"), sign_up("bob"))
    ((tool, _), (bobs_tool, _)) = (make_key(ann), make_key(bob))
    estate = record(tool)
    (listed, shown) = (ann.get("/estates").body, ann.get(estate.path).body)

    reply = change(ann, first, second)
    expect reply.status() == 200
    renewed = with_token(reply.text_at("token"))
    for _ in 0..2 {
      expect renewed.get("/estates").body == listed and renewed.get(estate.path).body == shown
      expect renewed.get("/keys").int_at("keys.size") == 0
      expect [ann, spare, tool].all(client => status_for(client) == 401)
      expect anonymous().post("/login", login(first)).status() == 401
      expect anonymous().post("/login", login(second)).status() == 200
      expect status_for(bob) == 200 and status_for(bobs_tool) == 200
      kill()
      start([])
    }
  })
}

test "a change needs a session and the present password, and a refusal changes nothing" {
  with_server(() => {
    (ann, spare) = (sign_up("ann"), log_in("ann"))
    (tool, _) = make_key(ann)
    for client in [tool, anonymous()] { expect change(client, first, second).status() == 401 }
    expect change(ann, "a wrong guess", second).status() == 403
    expect ann.post("/me/password", `{"new_password":"another long password"}`).status() == 403
    expect ann.post("/me/password", `{"password":"ann password"}`).status() == 400
    expect change(ann, first, "short").status() == 400

    expect [ann, spare, tool].all(client => status_for(client) == 200)
    expect anonymous().post("/login", login(first)).status() == 200
    expect anonymous().post("/login", login(second)).status() == 401
  })
}

// Returns whether the password was accepted, once joining and a change have agreed about it.
fn is_accepted(name: Str, password: Str) -> Bool {
  joined = anonymous().post("/join", login(password, name))
  if joined.status() == 200 { _ = with_token(joined.text_at("token")).delete("/me") }

  member = with_token(anonymous().post("/join", login(first, name)).text_at("token"))
  changed = change(member, first, password)
  expect changed.status() == joined.status()
  if changed.status() == 200 { return true }

  expect changed.status() == 400 and changed.body == joined.body and status_for(member) == 200
  expect anonymous().post("/login", login(first, name)).status() == 200
  false
}

test "a new password is refused just when joining would refuse it" {
  longest = "xy".repeat(2048)
  refused: List<Text> = ["", "7 chars", "password", "PASSWORD", longest + "z"]
  accepted: List<Text> = ["8 chars!", "with a \0 in it", longest]
  password = each(refused + accepted)
  with_server(() => {
    expect is_accepted("ann", password) == accepted.has(password)
  })
}

test "a new password can't be the account's name, however that's typed" {
  (name, password, is_name) = each(
    ("annabel-lee", "annabel-lee", true),
    ("Annabel-Lee", "\t ANNABEL-lee\u{a0}", true),
    ("émilie-anne", "E\u{301}milie-anne", true),
    ("anne-straße", "ANNE-STRASSE", true),
    ("anne-strasse", "ANNE-STRAẞE", true),
    ("işık-ipek", "IŞIK-İPEK", true),
    ("annabel-lee", "annabel-lee1", false),
    ("annabel-lee", "annabel-lee\0", false),
    ("émilie-anne", "emilie-anne", false),
    ("finnegan", "\u{fb01}nnegan ", false),
  )

  with_server(() => { expect is_accepted(name, password) != is_name })
}

test "sending the present password as the new one still ends the sessions and keys" {
  with_server(() => {
    ann = sign_up("ann")
    (tool, _) = make_key(ann)
    expect change(ann, first, first).status() == 200
    expect status_for(ann) == 401 and status_for(tool) == 401
  })
}

test "an earlier password may be chosen again, and it then opens the account" {
  with_server(() => {
    ann = sign_up("ann")
    away = change(ann, first, second)
    between = with_token(away.text_at("token"))
    back = change(between, second, first)
    expect away.status() == 200 and back.status() == 200
    expect [ann, between, with_token(back.text_at("token"))].map(status_for) == [401, 401, 200]
    expect anonymous().post("/login", login(first)).status() == 200
    expect anonymous().post("/login", login(second)).status() == 401
  })
}

test "a retry of an earlier join or login doesn't open the account" {
  with_server(() => {
    routes =
      ["/join", "/login"].map(path => (path, anonymous().with_header("idempotency-key", path)))
    for (path, client) in routes { expect client.post(path, login(first)).status() == 200 }
    expect change(log_in("ann"), first, second).status() == 200

    for (path, client) in routes {
      retry = client.post(path, login(first))
      expect retry.status() >= 400 and not retry.contains("token")
    }
  })
}

test "whatever fails, nothing that the old password gets during a change outlasts it" {
  with_server(() => {
    (ann, thief) = (sign_up("ann"), log_in("ann"))
    replies = simulate(() => tasks.map_index(3, i => match i {
      0 => change(ann, first, second)
      1 => anonymous().post("/login", login(first))
      else => thief.post("/keys", `{"label":"mine","password":"ann password"}`)
    }))

    var earlier: List<TestClient> = [ann, thief]
    if replies[1].end is :status(200) { earlier.push(with_token(replies[1].text_at("token"))) }
    if replies[2].end is :status(201) { earlier.push(with_token(replies[2].text_at("key"))) }

    // Without a reply the change may or may not have been saved, but it's all or nothing.
    is_changed = anonymous().post("/login", login(second)).status() == 200
    if replies[0].end is :status(200) { expect is_changed }
    expected = if is_changed { 401 } else { 200 }
    expect anonymous().post("/login", login(first)).status() == expected
    for client in earlier { expect status_for(client) == expected }
  })
}

test "of two changes that are sent together, just one is saved" {
  with_server(() => {
    sessions = [sign_up("ann"), log_in("ann")]
    replies =
      simulate(only: [], () => tasks.map_index(2, i => change(sessions[i], first, "{second} {i}")))
    expect replies.count(reply => reply.status() == 200) == 1
    for i, reply in replies {
      expected = if reply.status() == 200 { 200 } else { 401 }
      expect anonymous().post("/login", login("{second} {i}")).status() == expected
    }
  })
}
