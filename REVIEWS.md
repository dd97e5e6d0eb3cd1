# Reviews

## 2027-01-07, at ff64c33
**No bug found.**

### What I tried
All of this was on the built server.
- **Figures.** 2,500 random estates with spouses, issue, gifts and interim payments, half of them corrected and reordered, against a separate model in exact fractions. Every distribution, round and amount due agreed, in the JSON and on the statement. 1,050 had an overpayment, and the statement gave the right excess each time.
- **Odd input.** Malformed shares and amounts, repeated and unknown fields, issue whose shares add up only across two families, and names and descriptions with formulas, quotes, line breaks, invisible characters or the statement's own labels.
- **Callers.** Another administrator, no token and a made-up one on each route of an estate, a key on the routes that it may not use, a revoked key, and joining again under a deleted account's name. Nobody saw or changed what wasn't theirs.
- **Repeats and races.** Of 32 corrections of one version, 16 at a time, one was saved. A gift that was retried at once, with another API key or after a restart counted once. Six kills during writes lost nothing that had been acknowledged.
- **Size.** 1,000 heirs and 2,000 gifts with the longest texts and the largest interim payments (28 ms for the statement), 31 rounds, and deleting accounts of 10,000 estates and of 390 MB.
- **The data folder.** It works through a link. A second server is refused, and so is a journal that's emptied, missing, garbled, or cut short after a clean stop. One that's cut short after a kill opens without its last writes, and logs that it dropped a torn end, which is the library's way of starting.

### For the owner to decide
README.md or NOTES.md names each of these gaps, so they aren't bugs, but each could hurt a user. The worst is first. The examples start from an estate of 10000 cents, with Eve and Finn at 1/2 each, and an interim payment of 4000 to Eve, which leaves 6000.

1. **A payment to someone who no longer has a line is forgotten, with no warning.** Correct the estate so that Finn is the sole heir. That gets 200, Finn's distribution is 10000, and neither the JSON nor the statement mentions the 4000. Dropping a paid spouse does the same. So does making Eve a parent, as when she dies before the estate is settled: that's refused until her 4000 is taken off, and then her child shows 5000 with nothing paid. Should such a correction be refused, as it is for an heir who has gifts, or should the payment stay on the statement?
2. **A `PUT` that leaves out `interim_cents` erases it.** Send the estate back without that field, as a tool from before interim payments might. That gets 200, and Eve shows 5000 with nothing paid, so she could be paid twice. The ticket asks for this, but there's no history to get the amount back from.
3. **After an overpayment, more is due than the estate has.** Add a gift of 20000 to Eve. She has 0 due and Finn has 10000. The statement's last line gives the excess of 40.00, but a tool that pays each `due_cents` gets no warning. This is the open question in NOTES.md.
4. **A key can empty an estate, though it can't delete one.** With a key I removed the gifts, and then replaced the decedent, the net estate and all of the heirs. Nothing can bring them back but a backup.
5. **Anyone who can reach the server can fill it.** A new account stored 390 MB in 4 seconds. I didn't go on until it was full.
6. **A retry can mislead a tool.** Retrying the `POST` of an estate that has since been deleted gets 201, with an id that then gets 404. A gift that's retried after a day counts twice, which I saw only by running the project's test of it.

I had no spreadsheet, so I didn't try the rounding in Excel that NOTES.md describes.

### Also noticed
- The guard against formulas puts a `'` into some ordinary text on the court's statement. The description `$5,000` is written as `'$5,000`, and `- car` as `'- car`. Neither README.md nor NOTES.md says so.
- NOTES.md allows U+200B in a name. That's so, but a name of nothing else counts as blank, and gets 400.
