// What the scenes share. A scene runs the real server on a simulated network, disk and clock.
import server/scenarios { TestClient, anonymous, as_user }
import ./main

pub fn with_server(scene: fn()) { scenarios.run(main.main, scene) }

pub fn sign_up(name: Str) -> TestClient {
  as_user(name).with_login(anonymous().post("/join", "name={name}&password={name}+password", :form))
}

pub fn log_in(name: Str) -> TestClient {
  as_user(name)
    .with_login(anonymous().post("/login", "name={name}&password={name}+password", :form))
}

pub const dora: Str = """
  \{"decedent": "Dora", "net_cents": 9000, "heirs": [
    \{"name": "Eve", "share": "1/2"},
    \{"name": "Finn", "share": "1/3"},
    \{"name": "Gus", "share": "1/6"}
  ]}
  """
