# Notes

## Open questions
- **May a password be chosen again?** A change accepts any password that joining would, which includes the present one and earlier ones. The sessions and keys still end, but whoever knows that password can log in. Rule 16 is taken to mean that a replaced password opens nothing unless the administrator chooses it again. Should that be refused?

## Rules that must always hold
1. The spouse's and the heirs' distributions add up to exactly the net estate, to the cent. The interim payments and the amounts due add up to exactly the net estate plus what was overpaid.
2. No heir is asked to pay anything back, even of an interim payment. Nor is the spouse.
3. An heir is excluded only if their gifts exceed their share. They then get nothing more, and their gifts are no part of the total that the others share.
4. Each remaining heir's payment and gifts come to within a cent of their share of that total.
5. Leftover cents go out in the stated order, one to an heir.
6. A recorded gift counts once, against the heir who got it or, if that's a parent, against their issue, until an administrator removes it or deletes the estate. Removing one gift removes no other.
7. Nobody but its administrator, and that administrator's tools, can see or change an estate.
8. The working that's shown is true: each round's total, the round that excluded an heir, and each share, its value and its mark for a leftover cent.
9. An estate's particulars, including the decedent's name, the spouse and the issue, stay as they were last recorded or corrected.
10. A correction is saved only if it's based on the estate's latest version. So of several that are based on one version, at most one is saved, even across a restart.
11. No new name or description brings a refused control character into an estate.
12. No gift changes the spouse's distribution.
13. Every cent of a parent's gifts is charged once, to that parent's issue and nobody else, and each part is less than a cent from their share of them.
14. An interim payment changes nobody's distribution.
15. While an estate exists, an interim payment stays on it until a correction sends another amount for that person.
16. Once a password is changed, no replaced password, earlier session or earlier key opens the account.

## Other rules
- Shares are fractions above 0 that add up to exactly 1. They're shown in lowest terms, and their least common denominator may be up to 10^18, as may each number in a share as it's sent. That denominator is of the shares that are paid, so it takes the issue's multiplied shares and leaves out the spouse's.
- The spouse's distribution is `first_cents`, or the whole net estate if that's less, plus their share of the balance, rounded down. They have no id, no gifts and no leftover cent. The heirs divide what's left as if it were the net estate, even if that's nothing.
- A parent is an heir who died first, and is paid nothing. Their issue take their place in the order, each with their own share times the parent's. A parent has at least one of them, their shares add up to 1, and they can't have issue.
- A parent's gifts are added together, and charged to the issue by their shares. Each part is rounded down, and the cents left over are charged one each in listed order, passing over any whose part was exact. The part then counts as that heir's own gift in every rule, so it leaves the total with them if they're excluded.
- A correction that leaves out `spouse` or `issue`, or sends null for it, drops those people. An heir who is sent with their id keeps their gifts wherever they're now listed, and may become or cease to be a parent.
- An heir who is sent with their id and no `interim_cents` keeps their payment wherever they're now listed, and gets `parent_has_interim` if that's as a parent. A spouse has no id, so whoever is sent as the spouse keeps the spouse's payment. Anyone new has 0.
- What's due to someone is their distribution less their interim payment, or 0 if that payment is larger. No estate, correction or change to the gifts is refused for leaving someone overpaid.
- Someone is overpaid by their interim payment less their distribution, or else by 0. Nobody else's amount is cut, and who bears the excess is for the administrator and the court.
- If anyone has an interim payment, the distribution has `overpaid_cents`, the sum of those amounts. The statement's `Overpaid` column is there only when that's above 0. It's the one amount that can pass 2^53, which some JSON readers would round.
- An interim payment may be up to 10^15 cents, even if that's more than the net estate, and can't be null. A parent's has to be 0.
- Of the refusals about the heirs, `unknown_heir` comes first, and then `heir_count`, `shares_too_fine`, `shares_not_one`, `repeated_heir`, `parent_has_interim`, `heir_has_gifts` and `payee_has_interim`.
- Leftover cents go in the order in which the heirs are listed. Everyone is rounded down, and then the first heirs get one cent each. An heir who is excluded, or whose share is already a whole number of cents, is passed over.
- An excluded heir's share goes to all the remaining heirs in proportion, and not first to those who have the same parent.
- A negative net estate is refused. Zero is allowed.
- An heir's gifts are added together before they're compared with the share. Gifts that equal the share exactly don't exclude the heir, who is just paid nothing.
- All heirs whose gifts exceed their share of one round's total are excluded in that round.
- A gift counts at the amount recorded, with no interest. It's at least one cent.
- A correction's `version` is a whole number from 1 up to 2^63 - 1, and anything else gets 400. `stale_version` comes after the 400 for any one field and the 404, and before the refusals about the heirs and their shares. A refused correction changes nothing.
- An estate that was stored without a version is at version 1. A build from before versions, spouses, issue or interim payments refuses data that has them, so going back takes a backup.
- An heir who has gifts can't be dropped until those are removed. Nor can anyone who has an interim payment, including the spouse, until an earlier correction has set it to 0. Two heirs may have the same name.
- The statement says that someone has been paid only of their interim payment. The spouse's first sum is "payable", though the JSON still calls it `first_paid_cents`.
- A statement shows the estate as it is now. No history is kept, and an estate is never closed to changes.
- Amounts have no currency. The statement writes them with two decimal places. Excel's default format shows only 11 characters of one, so from 100,000,000.00 up it rounds the cents.
- The control characters are U+0000 to U+001F and U+007F to U+009F. A name may have none, and a description only tabs, line feeds and carriage returns. Any other character is allowed, even one that can't be seen, such as U+200B.
- Text that was stored with control characters stays as it is, and the statement shows it. That estate's gifts can still be added and removed. A correction to it has to send clean names, and keeps its gifts as they are.
- A key may correct an estate and remove gifts, since office tools have to mend their own mistakes. It can't delete an estate.
- Changing a password takes a session and the present password. It ends all of the account's sessions and keys, including the session that asked, and the reply has a new one. As for joining, the new password has at least 8 characters and at most 4,096 bytes, and can't be a common one or the account's name.
- A write can be retried for a day. A gift that's sent again under the same `Idempotency-Key` after that is recorded twice.
- A retry's body is checked like a new request's. So a write that an older build accepted, with no version or with a control character, gets 400 if it's retried on this one, though it was saved.
- The reply to recording an estate or a gift is kept for a day to answer a retry, even if that estate or gift has been deleted.
- Anyone who can reach the service may sign up. An account's limits allow over 25 GB, all held in memory, so one account can fill the server, and then others' writes get 503 or 507.
- An estate belongs to one account, and others get 404 for it.
- The net estate, and an estate's gifts together, may each be up to 10^15 cents. An estate has up to 1,000 heirs, counting parents and issue, and 2,000 gifts, and a name or a description up to 200 characters. An administrator has up to 10,000 estates and 100 keys.
