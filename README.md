# Advancement Hotchpot Ledger

An HTTP service for dividing an estate when gifts made in life count as advances on an inheritance. An administrator records the net estate, each heir's share and the gifts. The service adds the gifts back, excludes any heir whose gifts exceed their share, recomputes the other shares until nobody else drops out, and gives a CSV statement for the court.

## Running it
    stet build
    tmp/main

It listens on 127.0.0.1:8080 and keeps its data in data/. Set `HOST`, `PORT` or `DATA` to change those, and `HOSTS` to the names that it's reached by.

This example needs curl 7.82 or later, and python3 to pick fields out of replies.

```sh
field() { python3 -c "import json, sys; print(json.load(sys.stdin)$1)"; }
url=http://127.0.0.1:8080
token=$(curl -s $url/join --json '{"name": "ann", "password": "a long password"}' | field '["token"]')
key=$(curl -s $url/keys --oauth2-bearer $token \
  --json '{"label": "office", "password": "a long password"}' | field '["key"]')

estate=$(curl -s $url/estates --oauth2-bearer $key --json '{
  "decedent": "Dora Hale", "net_cents": 9000001, "heirs": [
    {"name": "Eve", "share": "1/3"}, {"name": "Finn", "share": "1/3"}, {"name": "Gus", "share": "1/3"}]}')
id=$(echo "$estate" | field '["id"]')
eve=$(echo "$estate" | field '["heirs"][0]["id"]')

curl -s $url/estates/$id/gifts --oauth2-bearer $key \
  --json '{"heir_id": "'$eve'", "cents": 6000000, "description": "House deposit"}'
curl -s $url/estates/$id/statement.csv --oauth2-bearer $key
```

With Eve's 60,000.00 the total is 150,000.01, and her gift is more than a third of that. So she's excluded, Finn gets 45,000.01 and Gus gets 45,000.00. **Leftover cents go to heirs in the order in which they're listed,** passing over any whose share was exact.

## Routes
Send a session's token or an API key as a bearer token. An error is `{"error": code, "message": …}`. To retry a write to an estate safely, send the same `Idempotency-Key` header each time.

| Route | What it does | Takes a key |
|-|-|-|
| `POST /join`, `POST /login` | Starts a session, given `name` and `password` | |
| `POST /logout`, `DELETE /me` | Ends the session, or deletes the account with its estates and keys | no |
| `POST /keys` | Makes a key, given `label` and `password`. It's shown only once | no |
| `GET /keys`, `DELETE /keys/:id` | Lists or revokes keys | no |
| `POST /estates` | Records `decedent`, `net_cents` and `heirs`, each with a `name` and a `share` | yes |
| `GET /estates` | Lists estates, `limit` at a time. Pass a page's `next` as `from` | yes |
| `GET /estates/:id` | Shows an estate with its heirs and gifts | yes |
| `PUT /estates/:id` | Replaces what `POST` recorded. Send each existing heir's `id`, and they keep their gifts | yes |
| `DELETE /estates/:id` | Deletes an estate | no |
| `POST /estates/:id/gifts` | Records `heir_id`, `cents` and an optional `description` | yes |
| `DELETE /estates/:id/gifts/:gift_id` | Removes a gift | yes |
| `GET /estates/:id/distribution` | Shows each heir's `distribution_cents`, and the working | yes |
| `GET /estates/:id/statement.csv` | Downloads the statement | yes |
| `GET /healthz` | Says that the server is up | |

## What's proved
For every estate that can be stored, the distribution is worked out without overflow, and (`for_estate` in src/distribution.stet):
- The payments add up to exactly the net estate, and none is negative.
- Each heir is charged with all of the gifts recorded for them, and with no others.
- The recomputed total is the net estate plus the remaining heirs' gifts, and no excluded heir's.
- An heir is excluded, and paid nothing, exactly when their gifts exceed what their share is worth in the final division.
- Each remaining heir's payment plus gifts is less than a cent from their share of that total.
- No heir is rounded up while one who is listed earlier is rounded down.

It's also proved that accepted shares are kept exactly, that every stored gift belongs to exactly one heir, and that the step that corrects an estate keeps its gifts. A stored estate can be opened or changed only for its own administrator, trusting the library's sign-in and store.

## What's only tested
- Reading requests, accepting every valid one, and saving what they asked for.
- Writing the proved figures as JSON and CSV, and the working beside them: the rounds, the shares as shown, their values and the marks for leftover cents.
- What keys may do, and that replies don't leak one administrator's data to another.
- That acknowledged writes survive restarts, crashes and disk faults, and that retried or simultaneous ones count once each.

The limits in NOTES.md are checked on every write.
