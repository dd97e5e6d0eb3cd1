// A correction never loses an interim payment.
import server/scenarios { Reply, kill, start }
import ./bodies { based_on, correction, estate_of, halves, person, with_sam, with_spouse }
import ./clients { distributions, give, is_bad_field, is_refused, record, sign_up, with_server }

with scenarios

test "an heir who has been paid can't be dropped until that payment is corrected to 0" {
  with_server(() => {
    ann = sign_up("ann")
    estate = record(ann, halves(9_000_000, eve: "4000000"))
    [eve, finn] = estate.heir_ids else panic("there are two heirs")
    before = ann.get(estate.path).body
    finn_alone: List<Text> = [person("Finn", "1/1", finn)]
    another_eve: List<Text> = [
      person("Eve", "1/2", interim: "4000000"),
      person("Finn", "1/2", finn),
    ]
    for heirs in [finn_alone, another_eve] {
      reply = ann.put(estate.path, correction(1, 9_000_000, heirs))
      expect is_refused(reply, 409, "payee_has_interim")
      expect reply.text_at("message").contains("interim payment to 0")
    }

    expect ann.get(estate.path).body == before
    cleared = [person("Eve", "1/2", eve, "0"), person("Finn", "1/2", finn)]
    expect ann.put(estate.path, correction(1, 9_000_000, cleared)).status() == 200
    expect ann.put(estate.path, correction(2, 9_000_000, finn_alone)).status() == 200
    expect distributions(ann, estate) == [9_000_000]
  })
}

test "one of the issue who has been paid can't be dropped, alone or with their parent" {
  with_server(() => {
    ann = sign_up("ann")
    issue = [person("Cy", "1/2", interim: "1"), person("Di", "1/2")]
    estate = record(ann, estate_of(100, [person("Carl", "1/1", issue: issue)]))
    [carl, cy, di] = estate.heir_ids else panic("there are three people")
    for heir in [
      person("Carl", "1/1", carl, issue: [person("Di", "1/1", di)]),
      person("Carl", "1/1", carl),
      person("Di", "1/1", di),
    ] {
      expect is_refused(ann.put(estate.path, correction(1, 100, [heir])), 409, "payee_has_interim")
    }

    expect ann.put(estate.path, correction(1, 100, [person("Cy", "1/1", cy, "1")])).status() == 200
  })
}

test "a spouse who has been paid can't be left out until that payment is corrected to 0" {
  with_server(() => {
    ann = sign_up("ann")
    body = halves(10_000)
    estate = record(ann, with_sam(body, interim: "7000"))
    for without in [body, with_spouse(body, "null")] {
      expect is_refused(ann.put(estate.path, based_on(1, without)), 409, "payee_has_interim")
    }

    expect ann.put(estate.path, based_on(1, with_sam(body, interim: "0"))).status() == 200
    expect ann.put(estate.path, based_on(2, body)).status() == 200
  })
}

test "dropping someone's gifts is refused before dropping someone's payment" {
  with_server(() => {
    ann = sign_up("ann")
    estate = record(ann, with_sam(halves(10_000, eve: "1"), interim: "1"))
    _ = give(ann, estate, each(0, 1), 100)
    reply = ann.put(estate.path, correction(1, 10_000, [person("Gus", "1/1")]))
    expect is_refused(reply, 409, "heir_has_gifts")
  })
}

test "an heir who is sent without an amount keeps their payment, wherever they're listed" {
  with_server(() => {
    ann = sign_up("ann")
    estate = record(ann, halves(9_000_000, eve: "4000000"))
    [eve, finn] = estate.heir_ids else panic("there are two heirs")
    (path, same_finn) = ("{estate.path}/distribution", person("Finn", "1/2", finn))
    kept = ann.put(estate.path, correction(1, 10_000_000, [person("Eve", "1/2", eve), same_finn]))
    expect kept.int_at("version") == 2 and kept.int_at("heirs.0.interim_cents") == 4_000_000
    expect ann.get(path).int_at("heirs.0.due_cents") == 1_000_000

    null = correction(2, 10_000_000, [person("Eve", "1/2", eve, "null"), same_finn])
    reply = ann.put(estate.path, null)
    expect is_bad_field(reply, "heirs[0].interim_cents")

    carl = person("Carl", "1/2", issue: [person("Eve", "1/1", eve)])
    expect ann.put(estate.path, correction(2, 10_000_000, [carl, same_finn])).int_at("version") == 3
    kill()
    start([])
    expect ann.get(path).int_at("heirs.0.interim_cents") == 4_000_000
    expect ann.get(path).int_at("heirs.0.due_cents") == 1_000_000

    // She leaves the issue under another name, and someone new takes her old name and place.
    moved = [person("Eve", "1/4"), same_finn, person("Eva", "1/4", eve)]
    last = ann.put(estate.path, correction(3, 10_000_000, moved))
    expect last.int_at("heirs.2.interim_cents") == 4_000_000
    expect last.body.count("interim_cents") == 1
  })
}

test "an heir can't keep a payment as a parent, but the same correction may clear it" {
  with_server(() => {
    ann = sign_up("ann")
    estate = record(ann, halves(9_000_000, eve: "4000000"))
    [eve, finn] = estate.heir_ids else panic("there are two heirs")
    (issue, same_finn) = ([person("Ida", "1/1")], person("Finn", "1/2", finn))
    keeping = correction(1, 9_000_000, [person("Eve", "1/2", eve, issue: issue), same_finn])
    expect is_refused(ann.put(estate.path, keeping), 400, "parent_has_interim")

    clearing = correction(1, 9_000_000, [person("Eve", "1/2", eve, "0", issue), same_finn])
    expect ann.put(estate.path, clearing).status() == 200
  })
}

test "a spouse who is sent without an amount keeps their payment, even under another name" {
  with_server(() => {
    ann = sign_up("ann")
    estate = record(ann, with_sam(halves(10_000, eve: "2500"), interim: "7000"))
    body = halves(10_000, estate.heir_ids)
    renamed = ann.put(estate.path, based_on(1, with_sam(body).replace("Sam", "Samuel")))
    expect renamed.text_at("spouse.name") == "Samuel"
    expect renamed.int_at("spouse.interim_cents") == 7000
    expect renamed.int_at("heirs.0.interim_cents") == 2500

    expect ann.put(estate.path, based_on(2, with_sam(body, interim: "0"))).status() == 200
    expect ann.put(estate.path, based_on(3, body)).status() == 200
    divided = ann.get("{estate.path}/distribution")
    expect divided.int_at("heirs.0.due_cents") == 2500
      and divided.int_at("heirs.1.due_cents") == 5000

    // This spouse is new.
    expect not ann.put(estate.path, based_on(4, with_sam(body)))
      .json_at("spouse")
      .contains("interim")
  })
}

test "a correction may send null for an id or for issue, though not for a payment" {
  with_server(() => {
    ann = sign_up("ann")
    heir = `{"id":null,"name":"Gus","share":"1/1","issue":null}`
    expect ann.put(record(ann).path, correction(1, 100, [heir])).status() == 200
  })
}
