// Which characters a name or a description may have.
import server/scenarios
import ./clients { dora, sign_up, with_server }

with scenarios

test "an heir whose name nobody can read is refused" {
  with_server(() => {
    ann = sign_up("ann")
    reply = ann.post("/estates", dora.replace("Finn", `\u0000`))
    expect reply.status() == 400 and reply.text_at("field") == "heirs[1].name"
    expect ann.get("/estates").int_at("estates.size") == 0
  })
}
