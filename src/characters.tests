// Which characters a name or a description may have.
import json
import server/scenarios { Reply, TestClient }
import ./bodies { based_on, dora, estate_of, person, spouse_of, with_spouse }
import ./clients { Recorded, give, is_bad_field, record, sign_up, with_server }

with scenarios

test "an heir whose name nobody can read is refused" {
  with_server(() => {
    ann = sign_up("ann")
    reply = ann.post("/estates", dora.replace("Finn", `\u0000`))
    expect is_bad_field(reply, "heirs[1].name")
    expect ann.get("/estates").int_at("estates.size") == 0
  })
}

test "a name may be in any script, and a description may have several lines" {
  with_server(() => {
    ann = sign_up("ann")
    estate = record(ann, dora.replace("Finn", "Zoë O'Neil-李"))
    expect is_bad_field(give(ann, estate, 1, 10, "Car\x1b"), "description")
    expect give(ann, estate, 1, 10, "Car\r\n\tpaid in May").status() == 201

    saved = ann.get(estate.path)
    expect saved.text_at("heirs.1.name") == "Zoë O'Neil-李" and saved.int_at("gifts.size") == 1
    expect saved.text_at("gifts.0.description") == "Car\r\n\tpaid in May"
  })
}

table Place          | field: Str {
  decedent           | "decedent"
  heir               | "heirs[1].name"
  corrected_decedent | "decedent"
  corrected_heir     | "heirs[1].name"
  spouse             | "spouse.name"
  corrected_spouse   | "spouse.name"
  issue              | "heirs[1].issue[0].name"
  corrected_issue    | "heirs[1].issue[0].name"
  description        | "description"
}

fn send_in(place: Place, text: Str, client: TestClient, estate: Recorded) -> Reply {
  decedent = dora.replace(`"Dora"`, json.quote(text))
  heir = dora.replace(`"Finn"`, json.quote(text))
  spouse = with_spouse(dora, spouse_of(text, "1/2"))
  issue = estate_of(9000, [person("Eve", "1/2"), person("Finn", "1/2", issue: [person(text, "1")])])
  version = client.get(estate.path).int_at("version")
  match place {
    :decedent => client.post("/estates", decedent)
    :heir => client.post("/estates", heir)
    :corrected_decedent => client.put(estate.path, based_on(version, decedent))
    :corrected_heir => client.put(estate.path, based_on(version, heir))
    :spouse => client.post("/estates", spouse)
    :corrected_spouse => client.put(estate.path, based_on(version, spouse))
    :issue => client.post("/estates", issue)
    :corrected_issue => client.put(estate.path, based_on(version, issue))
    :description => give(client, estate, 0, 1, text)
  }
}

// This goes by numbers, and shares nothing with the code that the store's rule calls.
fn is_forbidden(code: u32, place: Place) -> Bool {
  if place is :description and [9, 10, 13].has(code) { return false }
  code < 32 or 127 <= code < 160
}

test "just the control characters are refused, wherever text comes in" {
  set_time_limit(120s)
  place = each(Place.all)
  with_server(() => {
    ann = sign_up("ann")
    estate = record(ann)

    // The last few have bytes or low bits that look like a control character's.
    codes: List<u32> = List.filled_by(0xA2, code => u32(code)) + [0x100, 0x200D, 0x2028, 0x1_0000]
    for code in codes {
      char = Char.of(code) else panic("that isn't a character")
      text = ["{char}Zoë", "Zo{char}ë", "Zoë{char}"][code % 3]
      before = scenarios.stored_rows("estates")
      reply = send_in(place, text, ann, estate)
      if is_forbidden(code, place) {
        expect is_bad_field(reply, place.field)
        expect scenarios.stored_rows("estates") == before
      } else {
        expect reply.status() is 200 | 201
        expect reply.text_at(place.field.replace("[", ".").replace("]", "")) == text
      }
    }
  })
}
