# Reviews

## 2027-01-07, at ff64c33
**No bug found.**

### What I tried
All of this was on the built server.
- **Figures.** 2,500 random estates with spouses, issue, gifts and interim payments, half of them corrected and reordered, against a separate model in exact fractions. Every distribution, round and amount due agreed, in the JSON and on the statement. 1,050 had an overpayment, and the statement gave the right excess each time.
- **Odd input.** Malformed shares and amounts, repeated and unknown fields, issue whose shares add up only across two families, and names and descriptions with formulas, quotes, line breaks, invisible characters or the statement's own labels.
- **Callers.** Another administrator, no token and a made-up one on each route of an estate, a key on the routes that it may not use, a revoked key, and joining again under a deleted account's name. Nobody saw or changed what wasn't theirs.
- **Repeats and races.** Of 32 corrections of one version, 16 at a time, one was saved. A gift that was retried at once, with another API key or after a restart counted once. Six kills during writes lost nothing that had been acknowledged.
- **Size.** 1,000 heirs and 2,000 gifts with the longest texts and the largest interim payments (28 ms for the statement), 31 rounds, and deleting accounts of 10,000 estates and of 390 MB.
- **The data folder.** It works through a link. A second server is refused, and so is a journal that's emptied, missing, garbled, or cut short after a clean stop. One that's cut short after a kill opens without its last writes, and logs that it dropped a torn end, which is the library's way of starting.

### For the owner to decide
README.md or NOTES.md names each of these gaps, so they aren't bugs, but each could hurt a user. The worst is first. The examples start from an estate of 10000 cents, with Eve and Finn at 1/2 each, and an interim payment of 4000 to Eve, which leaves 6000.

1. **A payment to someone who no longer has a line is forgotten, with no warning.** Correct the estate so that Finn is the sole heir. That gets 200, Finn's distribution is 10000, and neither the JSON nor the statement mentions the 4000. Dropping a paid spouse does the same. So does making Eve a parent, as when she dies before the estate is settled: that's refused until her 4000 is taken off, and then her child shows 5000 with nothing paid. Should such a correction be refused, as it is for an heir who has gifts, or should the payment stay on the statement?
2. **A `PUT` that leaves out `interim_cents` erases it.** Send the estate back without that field, as a tool from before interim payments might. That gets 200, and Eve shows 5000 with nothing paid, so she could be paid twice. The ticket asks for this, but there's no history to get the amount back from.
3. **After an overpayment, more is due than the estate has.** Add a gift of 20000 to Eve. She has 0 due and Finn has 10000. The statement's last line gives the excess of 40.00, but a tool that pays each `due_cents` gets no warning. This is the open question in NOTES.md.
4. **A key can empty an estate, though it can't delete one.** With a key I removed the gifts, and then replaced the decedent, the net estate and all of the heirs. Nothing can bring them back but a backup.
5. **Anyone who can reach the server can fill it.** A new account stored 390 MB in 4 seconds. I didn't go on until it was full.
6. **A retry can mislead a tool.** Retrying the `POST` of an estate that has since been deleted gets 201, with an id that then gets 404. A gift that's retried after a day counts twice, which I saw only by running the project's test of it.

I had no spreadsheet, so I didn't try the rounding in Excel that NOTES.md describes.

### Also noticed
- The guard against formulas puts a `'` into some ordinary text on the court's statement. The description `$5,000` is written as `'$5,000`, and `- car` as `'- car`. Neither README.md nor NOTES.md says so.
- NOTES.md allows U+200B in a name. That's so, but a name of nothing else counts as blank, and gets 400.

## 2027-01-07, at eb11662
**No bug found.** This second review looked where the first didn't, so it didn't check the figures against a model again.

### What I tried
All of this was on the built server.
- **Upgrades.** I built four earlier releases (bf73e1c, dbed790, a56e470 and 93be7c6), had each write 100 random estates, and opened them with this one, directly and through each release in turn, after a kill and after a clean stop. Every estate, distribution and statement was the same, sessions, keys and retried gifts still worked, and each estate took an interim payment. Going back was refused whenever it would have lost something, and left the data whole.
- **Running out of room.** With `STET_MEMORY=200M` I stored estates until I got 507. Reading, logging in, restarting after a kill and deleting all still worked, and deleting the account made room. With a limit on the journal's size, 106 of 250 gifts got 507. Once it was lifted I retried all 250, and after a kill each was there once.
- **Different writes at once.** 600 times each: a gift against a correction that drops its heir, three removals of one gift, and a gift and a correction against deleting the estate. Each ended as if they had come one at a time. Deleting an account while its key was recording estates left none of them in the rewritten journal.
- **Limits and load.** 10,030 estates sent 16 at a time gave exactly 10,000, and paging listed each once, across a restart and while I deleted the cursor's estate. The 101st key is refused. 64 callers reading the largest statement while it was corrected always got one whose total was its net estate. Adding 2,000 gifts to 1,000 heirs with the longest names took 18 seconds, and a body with 100,000 heirs was refused in 0.1.
- **Retries.** An `Idempotency-Key` that was first used to make a key, join, log in, log out or correct another estate never gave a correction 200 without saving it. The reply to recording 1,000 heirs (900 KB) came back the same.
- **Requests and text.** All 127 combinations of the refusals about heirs came in the order that NOTES.md gives. I also tried exponents and nearly whole amounts, bad UTF-8, half a surrogate pair, odd paths and cursors, and the example in README.md. No cell of a statement with formulas in its descriptions began with one, whether it was split at commas, semicolons or tabs.

### For the owner to decide
These add to the first review's six. An owner could have wanted each, but each could hurt a user. The worst is first.

1. **The statement says "paid" of a spouse who hasn't been.** Record 10000 cents, with the spouse Sam at 1/2, and Eve as sole heir with an interim payment of 1000. The statement has `Less paid to the spouse` and `Paid to the spouse`, both 50.00, and further down gives Sam 0.00 under `Paid so far`. The figures are right, and the labels are from before interim payments, but the court could read them as saying that Sam has had the money. Should they change when an estate has interim payments?
2. **A password can't be changed or reset.** No route does either, and neither README.md nor NOTES.md says so. Whoever learns a password keeps the account's estates for good, and can delete them. Someone who forgets theirs can't make another key, and is left with the keys and sessions that they have.
3. **Once memory is half full, a retry may not get the estate's id.** With `STET_MEMORY=200M` and some 800 large estates stored, record one with 30 heirs under an `Idempotency-Key`, and send it again. The first gets 201, and the retry 409 `already_done`, with no id. That's the library's way of saving memory, for replies over 2,000 bytes, but NOTES.md says that the reply is kept for a day. A tool that takes the 409 for a failure, and tries a new key, would record the estate twice.

### Also noticed
- For ten minutes after logging in, `DELETE /me` deletes the account and all of its estates with no password. After that it needs `password` in its body, and without one gets 403 "the password is wrong". README.md says neither.
- The `'` that guards against formulas also goes inside a text. The description `Loans:`, with `- car` and `- house` on lines of their own, gets one before each dash.

There's still no spreadsheet here, so nobody has tried the statement in one.
