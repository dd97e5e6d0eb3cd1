# Notes

## Rules that must always hold
1. The spouse's and the heirs' distributions add up to exactly the net estate, to the cent. The interim payments and the amounts due add up to exactly the net estate plus what was overpaid.
2. No heir is asked to pay anything back, even of an interim payment. Nor is the spouse.
3. An heir is excluded only if their gifts exceed their share. They then get nothing more, and their gifts are no part of the total that the others share.
4. Each remaining heir's distribution and gifts come to within a cent of their share of that total. Leftover cents go out in the stated order, one to an heir.
5. A recorded gift counts once, against the heir who got it, until an administrator removes it or deletes the estate. Every cent of a parent's gifts is charged to that parent's issue and nobody else, and each part is less than a cent from their share of them. Removing one gift removes no other.
6. No gift changes the spouse's distribution, and no interim payment changes anyone's.
7. The working that's shown is true: each round's total, the round that excluded an heir, and each share, its value and its mark for a leftover cent.
8. While an estate exists, its particulars, including the decedent's name, the spouse and the issue, stay as they were last recorded or corrected. An interim payment stays until a correction sends another amount for that person.
9. A correction is saved only if it's based on the estate's latest version. So of several that are based on one version, at most one is saved, even across a restart.
10. No new name or description brings a refused control character into an estate.
11. Nobody but its administrator, and that administrator's tools, can see or change an estate.
12. Once a password is changed, no earlier session or key opens the account. Nor does a replaced password, unless the administrator chooses it again.

## Other rules
### Dividing an estate
- The spouse has no gifts and no leftover cent. The heirs divide what's left as if it were the net estate, even if that's nothing.
- A gift counts at the amount recorded, with no interest, and an heir's gifts are added together before they're compared with the share. Gifts that equal the share exactly don't exclude the heir, whose distribution is then 0.
- An excluded heir's share goes to all the remaining heirs in proportion, and not first to those who have the same parent.
- A parent's gifts are added together before they're split, and the cents left over are charged to the issue as leftover cents are handed out. Each part then counts as that heir's own gift in every rule, so it leaves the total with them if they're excluded.
- No estate, correction or change to the gifts is refused for leaving someone overpaid.

### Requests
- A parent has at least one of the issue, and those can't have issue of their own. Two heirs may have the same name.
- A correction may make an heir a parent, or end that. One who keeps an interim payment as they become a parent gets `parent_has_interim`, so send 0 for them.
- A null `spouse` or `issue`, or a null `id` in a correction, is the same as leaving it out. `interim_cents` can't be null, and is 0 for anyone new who is sent without it.
- A correction is refused first with the 400 for any one field, then with 404, and then with `stale_version`. The refusals about the heirs follow: `unknown_heir`, `heir_count`, `shares_too_fine`, `shares_not_one`, `repeated_heir`, `parent_has_interim`, `heir_has_gifts` and `payee_has_interim`.
- The control characters are U+0000 to U+001F and U+007F to U+009F. Any other character is allowed, even one that can't be seen, such as U+200B, but a name of nothing else is refused as blank.
- An estate that was stored with control characters can still have gifts added and removed, but a correction to it has to send clean names.
- A retry's body is checked like a new request's. So a write that an older build accepted, with no version or with a control character, gets 400 if it's retried on this one, though it was saved.
- A retry of recording an estate or a gift gets the first reply even if that estate or gift has since been deleted, unless it gets the `already_done` that README.md describes.
- Another account's estate gets 404.

### What's shown and kept
- Shares are shown in lowest terms.
- A statement shows the estate as it is now. No history is kept, and an estate is never closed to changes.
- Amounts have no currency. The statement writes them with two decimal places. Excel's default format shows only 11 characters of one, so from 100,000,000.00 up it rounds the cents.
- `overpaid_cents` is the one amount that can pass 2^53, which some JSON readers would round.
- A build from before versions, spouses, issue or interim payments refuses data that has them, so going back takes a backup.

### Limits
- The net estate, the spouse's first sum and each interim payment may be from 0 to 10^15 cents, even if one of the last two is more than the net estate. A gift is at least one cent, and an estate's gifts may add up to 10^15.
- Each number in a share may be up to 10^18 as it's sent, and so may the least common denominator of the heirs' shares. That takes the issue's multiplied shares, and leaves out the spouse's.
- A correction's `version` is a whole number from 1 up to 2^63 - 1.
- An estate has up to 1,000 heirs, counting parents and issue, and 2,000 gifts, and a name or a description up to 200 characters. An administrator has up to 10,000 estates and 100 keys.
- Those limits allow one account over 25 GB, all held in memory. If it fills the server, others' writes get 503 or 507.
- A password has at least 8 characters and at most 4,096 bytes, and can't be a common one or the account's name.
