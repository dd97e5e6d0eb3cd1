import server/scenarios { anonymous }
import ./clients { dora, sign_up, with_server }

with scenarios

test "an administrator records an estate, and a stranger can't" {
  with_server(() => {
    reply = sign_up("ann").post("/estates", dora)
    expect reply.status() == 201
    expect reply.text_at("decedent") == "Dora" and reply.int_at("net_cents") == 9000
    expect anonymous().post("/estates", dora).status() == 401
  })
}

test "a net value is a whole number of cents, from zero up to the limit" {
  with_server(() => {
    ann = sign_up("ann")
    for cents in ["0", "1000000000000000"] {
      expect ann.post("/estates", dora.replace("9000", cents)).status() == 201
    }

    for cents in ["-1", "90.5", "1000000000000001", "null"] {
      reply = ann.post("/estates", dora.replace("9000", cents))
      expect reply.status() == 400 and reply.text_at("field") == "net_cents"
    }
  })
}
