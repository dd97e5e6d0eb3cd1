# Advancement Hotchpot Ledger

This is an HTTP service that helps an administrator divide the estate of someone who died without a will. Gifts that the person made to heirs in life can count as advances on their inheritance. **Hotchpot** is the legal name for evening those out: the gifts are added back to the estate, the total is divided by the heirs' shares, and each heir's gifts are taken off their part. An heir whose gifts exceed their share keeps them and gets nothing more, and the others' shares are worked out again without that heir, until nobody else drops out.

The administrator records the net estate, each heir's share and the gifts. The service works out each person's **distribution,** which is all that they should get from the estate, and gives a CSV statement for the court. It also handles a spouse who takes first, the children of an heir who died first, and payments that have already been made.

**It's for one office's private network,** since anyone who can reach it can join and fill it.

## Running it
Build the server and start it:

    stet build
    tmp/main

It listens on 127.0.0.1:8080 and keeps its data in data/. Set `HOST`, `PORT` or `DATA` to change those, and `HOSTS` to the names that it's reached by.

Then run this example in another terminal. It opens an account, makes an API key, records an estate and a gift, and prints the statement. It needs a server on which nobody has joined as ann, curl 7.82 or later, and python3 to pick fields out of replies.

```sh
field() { python3 -c "import json, sys; print(json.load(sys.stdin)$1)"; }
url=http://127.0.0.1:8080
token=$(curl -s $url/join --json '{"name": "ann", "password": "a long password"}' | field '["token"]')
key=$(curl -s $url/keys --oauth2-bearer $token \
  --json '{"label": "office", "password": "a long password"}' | field '["key"]')

estate=$(curl -s $url/estates --oauth2-bearer $key --json '{
  "decedent": "Dora Hale", "net_cents": 9000001, "heirs": [
    {"name": "Eve", "share": "1/3"}, {"name": "Finn", "share": "1/3"}, {"name": "Gus", "share": "1/3"}]}')
id=$(echo "$estate" | field '["id"]')
eve=$(echo "$estate" | field '["heirs"][0]["id"]')

curl -s -o /dev/null $url/estates/$id/gifts --oauth2-bearer $key \
  --json '{"heir_id": "'$eve'", "cents": 6000000, "description": "House deposit"}'
curl -s $url/estates/$id/statement.csv --oauth2-bearer $key
```

With Eve's 60,000.00 the total is 150,000.01, and her gift is more than a third of that. So she's excluded, Finn gets 45,000.01 and Gus gets 45,000.00. **Leftover cents go to heirs in the order in which they're listed,** passing over any whose share was exact.

## A whole family
Each share is a fraction above 0. The heirs' shares have to add up to exactly 1, and so do those of each parent's issue, who are that parent's children. This is a body for `POST /estates`:

```json
{"decedent": "Dora Hale", "net_cents": 30000000,
 "spouse": {"name": "Sam", "share": "1/2", "first_cents": 4000000},
 "heirs": [
   {"name": "Al", "share": "1/2"},
   {"name": "Carl", "share": "1/2", "issue": [{"name": "Cy", "share": "1/2"}, {"name": "Di", "share": "1/2"}]}]}
```
**The spouse** gets `first_cents`, which is 0 if it's left out, and `share` of the balance, rounded down. So Sam gets 170,000.00 whatever the gifts are, and the heirs divide the other 130,000.00. The distribution's `spouse` has the first sum that's payable, `first_paid_cents`, and the whole amount, `distribution_cents`. Neither says that it has been paid yet.

**An heir who has `issue` is a parent,** who died first and is paid nothing. Cy and Di take Carl's place, with 1/4 each. Any of the three may have gifts, and Carl's are split between Cy and Di by their shares. The distribution has no line for Carl. Theirs have a `parent_id`, and `parent_gifts_cents`, which is included in `gifts_cents`.

**A `PUT` that leaves out `spouse` or `issue` removes them,** so a tool has to send back the ones that it read. It's refused if they have gifts or have been paid.

## Interim payments
The spouse, an heir or one of the issue may have `interim_cents`, which is all that they've been paid from the estate so far. A parent can't, and that gets 400 `parent_has_interim`. It isn't a gift, and `net_cents` is still the whole estate, before any such payment.

**A `PUT` that leaves out `interim_cents` keeps the payment.** An heir or one of the issue keeps it by their `id`, wherever they're listed, and the spouse keeps it even under another name. An amount that's sent replaces the old one, and 0 clears it.

**A `PUT` can't drop anyone who has been paid,** and gets 409 `payee_has_interim` if it would. That includes leaving out the spouse, or sending an heir without their `id`. Correct the payment to 0 first.

If anyone has one, the distribution's `spouse` and each of its `heirs` have `interim_cents` and `due_cents`, which is what's still to be paid. The statement then has a section with the same figures.

**Someone who has been paid more than their distribution has 0 due,** and isn't asked to pay anything back. Nobody else's amount is cut, so the amounts due then come to more than the estate has left. Who bears that is for the administrator and the court. **A tool should check the distribution's `overpaid_cents` before it pays,** which is there if anyone has an interim payment, and says how far the estate is short. When it's above 0, the statement has an `Overpaid` column that shows who had it, and gives the total in its last line.

## Passwords
If a password gets out, change it with `POST /me/password`. A wrong present password gets 403, and a new one that joining would refuse gets 400. A change ends all of the account's sessions and keys, so each office tool then needs a new key. The estates stay as they are.

**Choose a password that you haven't used before.** The present one or an earlier one is accepted too, and it then opens the account for whoever knows it.

`DELETE /me` deletes the account with all of its estates. It needs `password` in its body, and otherwise gets 403, except in the ten minutes after joining or logging in.

**A forgotten password can't be reset.**

## Retries
To retry a write to an estate safely, send the same `Idempotency-Key` header each time, within a day of the first try. After that it counts as a new write, so a gift would be recorded twice. A retried `POST` gets the first reply, and a retried `PUT` gets the estate as it is now.

**A retry that gets 409 `already_done` was saved.** When the server's memory is about half full, that's the answer to a retried `POST` of an estate whose reply is over 2,000 bytes, and it has no id. A tool should then find the estate in `GET /estates`, and not send it under a new `Idempotency-Key`, which would record it twice.

## The statement
The statement puts a `'` before text that a spreadsheet would run as a formula or convert, even after a line break. So the descriptions `$5,000`, `3-4` and `- car` are written as `'$5,000`, `'3-4` and `'- car`. The estate's JSON has them as they were sent.

## Routes
Send a session's token or an API key as a bearer token. An error is `{"error": code, "message": …}`.

An estate's `version` is 1 when it's recorded, and each accepted correction adds 1, even one that changes nothing. Gifts leave it alone. A `PUT` has to send the version that it's based on. If that isn't the present one, it gets 409 `stale_version`, so read the estate again and correct what it says now.

A name can't have control characters, and a gift's description can have only tabs and line breaks among them. The reply is 400, and its `field` says where. Text that's already stored stays as it is.

| Route | What it does | Takes a key |
|-|-|-|
| `POST /join`, `POST /login` | Starts a session, given `name` and `password` | |
| `POST /logout`, `DELETE /me` | Ends the session, or deletes the account with its estates and keys | no |
| `POST /me/password` | Changes the password, given `password` and `new_password`. Ends every session and key, and replies with a new session's `token` | no |
| `POST /keys` | Makes a key, given `label` and `password`. It's shown only once | no |
| `GET /keys`, `DELETE /keys/:id` | Lists or revokes keys | no |
| `POST /estates` | Records `decedent`, `net_cents` and `heirs`, each with a `name`, a `share` and any `issue`, and an optional `spouse`. Anyone but a parent may have `interim_cents` | yes |
| `GET /estates` | Lists estates, 50 at a time, or `limit` from 1 to 200. Pass a page's `next` as `from` | yes |
| `GET /estates/:id` | Shows an estate with its `version`, heirs and gifts | yes |
| `PUT /estates/:id` | Replaces what `POST` recorded. Send the `version` that you read. Send each existing heir's `id`, and they keep their gifts and interim payment wherever they're listed | yes |
| `DELETE /estates/:id` | Deletes an estate | no |
| `POST /estates/:id/gifts` | Records `heir_id`, `cents` and an optional `description` | yes |
| `DELETE /estates/:id/gifts/:gift_id` | Removes a gift | yes |
| `GET /estates/:id/distribution` | Shows the spouse's and each heir's `distribution_cents`, the working, and any `due_cents` and `overpaid_cents` | yes |
| `GET /estates/:id/statement.csv` | Downloads the statement | yes |
| `GET /healthz` | Says that the server is up | |

## What's proved
A proof holds for every input, and a test tries only some. These are the proved rules that an administrator relies on:
- **No cent is lost or made up.** The distributions add up to exactly the net estate, and nobody is asked to pay anything back.
- **The division follows the shares.** An heir is excluded only if their gifts exceed their share. Each remaining heir's distribution and gifts come to within a cent of their share, and every gift counts once.
- **Nobody is shown as due what they've already had.** What's due is the distribution less the interim payment, or 0 if that payment is larger.
- **A correction can't lose a gift or a payment.** It keeps every gift, keeps each interim payment unless it sends another amount, and is refused if it's based on an old version.
- **An estate is private.** No route can open or change it for anyone but its own administrator.

Reading requests, writing the figures as JSON and CSV, passwords and keys, and surviving a crash are [only tested](#whats-only-tested). The rest of this section says exactly what's proved.

### The figures
For every estate that can be stored, the distributions are worked out without overflow, and these hold (`for_estate` in src/distribution.stet):
- The distributions to the spouse and the heirs add up to exactly the net estate, and none is negative.
- The spouse's distribution is the first sum, or the whole net estate if that's less, plus their share of the balance, rounded down. No gift changes that.
- The issue take their parent's place in the order, and a parent has no line. Below, "heir" means anyone who has one.
- Each heir is charged with all of the gifts recorded for them, with their part of their parent's, and with no others.
- Every cent of a parent's gifts is charged once, to that parent's issue. Each part is less than a cent from their share of them, and none is rounded up while an earlier one is rounded down.
- The recomputed total is what the spouse leaves plus the remaining heirs' gifts, and no excluded heir's.
- An heir is excluded exactly when their gifts exceed what their share is worth in the final division. Their distribution is then 0.
- Each remaining heir's distribution plus gifts is less than a cent from their share of that total.
- No heir is rounded up while one who is listed earlier is rounded down.

The working is proved of the same figures:
- Each round's total is what the spouse leaves plus the gifts of the heirs who are still in, and its shares are the sum of theirs.
- An heir is shown as excluded in the first round in which their gifts exceed their share. Every round but the last excludes someone.
- Each share and recomputed share is exact. Its value is the heir's part of the last round that they were in, rounded down.
- A remaining heir's distribution is that value less their gifts, plus one cent if they're marked as getting a leftover cent.

So are the figures about interim payments:
- They change nobody's distribution, and no round.
- If anyone has one, every line shows that person's own, and what's due: their distribution less that payment, or 0 if it's larger. Otherwise no line shows either.
- No amount due is negative, or would take someone past their distribution.
- If anyone has one, `overpaid_cents` is the sum of what each person has had above their distribution. Otherwise it's left out.
- The lines' interim payments add up to all that the estate lists. Those and the amounts due add up to exactly the net estate plus what was overpaid.

All of these proofs stop at the figures, before they're written as JSON or CSV.

### What's saved
These are proved in src/saving.stet, src/gifts.stet and src/state.stet:
- Recording or correcting an estate saves the decedent's name, the net estate, the spouse, the names, order and exact shares of the heirs and their issue, and each interim payment that's sent, as they were sent. It saves nobody who wasn't sent, and no parent with an interim payment. A correction keeps every gift.
- If a correction sends no amount for someone, their payment is the one that was stored under their id, or for the spouse, or else 0.
- A correction is saved only if it sends the estate's present version, and it adds 1 to that. It's refused as stale exactly when it sends another. A refused correction changes nothing.
- A gift is accepted just when the estate has that heir, who may be a parent or one of the issue, and is left within its limits. It's saved as it was sent, after the others.
- Every gift belongs to exactly one heir, and no two of an estate's gifts have the same id. Removing a gift that exists is accepted, and removes only that one.
- Adding or removing a gift changes nothing else in the estate, not even its version. None of these changes, nor deleting an estate, touches another estate.

Those proofs start from a request that has been read, and end at the store. They don't rule out a write's failing for another reason, such as a full disk or a panic.

### Every route
These hold even for a route that's added later:
- While an estate exists, its gifts are never altered. A change that removes a gift does nothing else to the estate, and only the route for removing a gift calls the function that does so.
- While an estate exists, no change drops an heir, one of the issue or the spouse while they have an interim payment.
- While an estate exists, any change to it other than to its gifts adds 1 to its version, and the version moves in no other way. Only a correction calls the function that makes the next version.
- The names in a new or corrected estate, and a new gift's description, pass the test for control characters. That this test picks out the right characters is only tested.
- Only the route for deleting an estate calls the function that deletes one. Deleting an account removes its estates another way, and so could a new route.

### Who may see what
These are proved in src/access.stet, src/state.stet and src/privacy.stet:
- No route can open or change a stored estate for anyone but its own administrator. The proof doesn't follow what's done with an estate once it's open.
- Another administrator's estates make no difference to the answer or the refusal that today's routes give about one estate. That leaves out the list of estates, the ids that the store makes, the quota, and how long a reply takes.

All of this trusts the library's sign-in and store.

## What's checked as it runs
- Every write is checked against the limits in NOTES.md.
- The id that the store makes for a new estate or gift is checked not to be in use. If it were, the request would fail and save nothing.

## What's only tested
- Requests are read correctly and passed with their caller to the proved functions, and every valid estate and correction is accepted. Generated requests are run on the server and on a plain model (src/ledger.tests).
- The figures are written correctly as JSON and CSV, with shares in lowest terms. That includes the statement's own sums, its working for the spouse and the parents, its `Overpaid` column and warning, and its list of gifts. Every figure is compared with the model's, for generated estates and for a range of small and extreme ones (src/working.tests).
- The statement speaks of money as paid only where it's an interim payment, and keeps a spreadsheet from running what a user wrote.
- A key works on its administrator's estates, and can't manage keys or the account. Every route is tried, to see that none lets a key delete an estate.
- Changing a password ends the old one and all earlier sessions and keys, even with a crash or a login at the same moment, and it refuses what joining does (src/passwords.tests). Deleting an account needs the password after ten minutes.
- No reply, including the list of estates, tells an outsider that an estate was recorded, corrected or deleted, or that a gift was added or removed.
- Acknowledged writes survive restarts, crashes and disk faults. Simultaneous ones, and those retried within a day, count once each.
- Only one of several corrections of a version is saved when they're sent together or across a restart. The proofs take one change at a time.
- Estates that were stored before versions open at version 1, with their text as it was. Those from before spouses and issue, or that have no interim payment, are shown byte for byte as they were, apart from the statement's words about the spouse (src/upgrade.tests).
- A short write keeps little for its retry, and large estates don't slow a start out of proportion.

`stet prove` checks the proofs, and `stet test --scripts` runs the tests.
