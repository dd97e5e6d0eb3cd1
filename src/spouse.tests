// A spouse, who is paid before the heirs and outside hotchpot.
import server/scenarios { kill, start }
import ./clients { based_on, dora, record, sign_up, with_server, with_spouse }

with scenarios

test "a spouse is shown as they were sent, until a correction replaces or leaves them out" {
  with_server(() => {
    ann = sign_up("ann")
    estate = record(ann, with_spouse(dora, `{"name":"Sam","share":"50/100"}`))
    kill()
    start([])
    expect ann.get(estate.path).json_at("spouse") == `{"name":"Sam","share":"1/2","first_cents":0}`

    zoe = `{"name":"Zoe","share":"1/1","first_cents":1000000000000000}`
    expect ann.put(estate.path, based_on(1, with_spouse(dora, zoe))).json_at("spouse") == zoe
    expect ann.put(estate.path, based_on(2, dora)).status() == 200
    expect not ann.get(estate.path).contains("spouse")
  })
}

test "a spouse is checked like an heir's name, a share and a net estate" {
  with_server(() => {
    ann = sign_up("ann")
    estate = record(ann)
    before = scenarios.stored_rows("estates")
    for (spouse, field) in [
      (`{"name":"Sa\nm","share":"1/2"}`, "spouse.name"),
      (`{"name":" ","share":"1/2"}`, "spouse.name"),
      (`{"name":"Sam"}`, "spouse.share"),
      (`{"name":"Sam","share":"0/2"}`, "spouse.share"),
      (`{"name":"Sam","share":"3/2"}`, "spouse.share"),
      (`{"name":"Sam","share":"1/2","first_cents":-1}`, "spouse.first_cents"),
      (`{"name":"Sam","share":"1/2","first_cents":1000000000000001}`, "spouse.first_cents"),
      (`{"name":"Sam","share":"1/2","id":"1"}`, "spouse.id"),
    ] {
      body = with_spouse(dora, spouse)
      for reply in [ann.post("/estates", body), ann.put(estate.path, based_on(1, body))] {
        expect reply.status() == 400 and reply.text_at("field") == field
      }
    }

    expect scenarios.stored_rows("estates") == before
  })
}
