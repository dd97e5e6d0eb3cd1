// Keeps a ledger through a server that's started afresh for every request, and stopped by SIGTERM
// after it. Only the disk carries anything from one request to the next.
import fake_net { FakeNet, Network }
import json
import system { FakeDisk, FakeEnv }
import tasks
import server/fakes { FakeSignal }
import ./bodies { dora }
import ./main

with Fs, Disk, FileInfo, FileControl = FakeDisk.new(), Env = FakeEnv.new()
with Network = fake_net.new_fake_network(fake_net.no_faults), Net, Dns, LocalPort = FakeNet {}

type Caller { began: MonotonicTime, token: Text = "" }

// Runs the server for one request, expects `status`, and returns the reply's body.
fn Caller.send(self, route: Str, body: Str, status: Int) -> Text {
  authorization = if @token == "" { "" } else { "authorization: Bearer {@token}\r\n" }
  request = "{route} HTTP/1.1\r\nhost: localhost\r\nconnection: close\r\n{authorization}"
    + "content-type: application/json\r\ncontent-length: {body.size}\r\n\r\n{body}"

  var reply = ""
  with Signal = FakeSignal { at_ms: (Clock.monotonic() - @began + 5s).ms() } {
    (_, exit_code) = tasks.all(
      () => {
        _ = tasks.sleep(1s)  // The server has to be listening first.
        reply = fakes.send_request(8080, request, half_close: false, read_delay_ms: 0).0
      },
      () => main.main(),
    )

    expect exit_code == 0
  }

  fakes.reset_process()
  expect reply.starts_with("HTTP/1.1 {status} ")
  reply.cut_text("\r\n\r\n").1 else panic("the reply has no body")
}

fn field(body: Str, name: Str) -> Text { json.parse(body).at(name).text() }

test "accounts, keys, estates and gifts outlast a restart after every request" {
  var ann = Caller { began: Clock.monotonic() }
  ann.token =
    field(ann.send("POST /join", `{"name":"ann","password":"ann password"}`, 200), "token")
  key = ann.send("POST /keys", `{"label":"tool","password":"ann password"}`, 201)
  tool = Caller { ..ann, token: field(key, "key") }

  estate = json.parse(tool.send("POST /estates", dora, 201))
  path = "/estates/{estate.at("id").text()}"
  for heir, cents in [20_000, 3000] {
    gift = json.object()
      .put("heir_id", estate.at("heirs").item(heir).at("id").text())
      .put("cents", cents)
    _ = tool.send("POST {path}/gifts", gift.finish(), 201)
  }

  divided = json.parse(ann.send("GET {path}/distribution", "", 200))
  for heir, cents in [0, 5000, 4000] {
    expect divided.at("heirs").item(heir).at("distribution_cents").int() == cents
  }

  _ = ann.send("DELETE /keys/{field(key, "id")}", "", 204)
  _ = tool.send("GET {path}/statement.csv", "", 401)
  expect ann.send("GET {path}/statement.csv", "", 200).contains("Excluded in round 1")
}
