# Reviews

## 2027-01-07, at 814b430
**No bug found.**

### What was tried
- 2,000 drawn histories, with 7,347 sales, against a day-by-day model that was written for this review. They had possessions, nested splits, all three clauses, transfers, missing bills, and exemptions and payments that name a lot. Dates fell on the edges of years, sales and splits, and the lists were shuffled. Every share, row of `open` and "owes" line agreed to the cent.
- Odd input: repeated and misspelled fields, a file that's cut short or doubled, fractions of a cent, the largest amounts, weights and dates, and names with quotes, joiners and control characters. Each was settled or plainly refused, with no panic.
- Bad arguments, a full disk, the demo, and README.md's steps for adding the library.
- Size: 100,000 parcels, 10,000 lots billed for ten years, splits 2,000 deep, and 500 sales of one lot. Each command took under 2 seconds. One bill with 10,000 payments and exemptions took 9, as README.md says.

### For the owner to decide
Each of these follows the ticket, README.md or NOTES.md, but could hurt a user. Unless it says otherwise, Ann owns parcel p, a year's bill is $7,300 and is due the next August 1, and sales are adjusting, with no threshold or estimate. Lots a and b are equal halves of p, billed together.

**These give an answer with no warning.**
1. **A stay past the year's end stops a sale from waiting for the year of its closing.** Ann sells to Bo on 2025-12-15, with possession on 2026-02-01 and only an estimate of $620 for 2026. With the 2026 bill alone, the letter says "The estimate stands, and no payment is due", and never mentions 2025. Once the 2025 bill is entered, Ann owes Bo $7,300. Should a sale wait for every year from its closing to its possession?
2. **A staying seller's payment can land on another lot, unchecked.** On 2024-01-01 Ann sells a (final) and b to Bo. He sells a to Cy on 2025-12-15, with possession on 2026-02-01. For 2026, Cy pays her $3,340, and Bo his $3,960, naming no lot. He has no deed to a that year, so it all goes to b, and isn't a guess. Ann is told to pay Bo $310, though she left two years before. With his lots named, nobody owes anything.
3. **Someone who owns a lot twice can't say which time they paid.** In 2025, Ann sells to Bo on April 1 (final), Bo to Cy on July 1, and Cy to Ann on October 1. The bill is due on December 1, and Ann pays half before she sells and half after she buys back. Both halves count for her second time, so Bo owes Cy $3,620. With each half in its own time, Cy would owe Bo $30.
4. **A guess that adds up can reverse who owes.** In 2025, Ann sells Bo a on July 1, and b (final) on October 1. Each pays $3,650, naming no lot, and Bo owes Ann $15. If Ann's was for b and Bo's for a, Ann owes Bo $1,810.
5. **A payment for a neighbor's lot is charged to the seller.** On 2024-01-01 Ann sells a to Bo, and b (final) to Cy. Bo pays the whole 2025 bill. Ann is told to pay Bo $3,650, which is Cy's tax, and Cy is asked for nothing.
6. **A mistyped year isn't caught, in a possession any more than in a due date.** In the ticket's first case, Ann owes $300. With possession in 2052 for 2025, on a yearly sale, she's asked for $5,800 at once. With the bill due in 2024 for 2026, Bo owes her $7,000. README.md warns only of the due date.
7. **Money that's paid ahead with no year is asked back.** On a yearly sale whose 2024 estimate was exact, Ann pays $180 toward 2025, which still waits. Bo is told to return it.

**These refuse the whole file, so no other sale gets its letter either.** Each starts from a sale by Ann to Bo with a possession.

8. Bo resells during Ann's stay, with no `possession` of his own. This is an open question in NOTES.md.
9. Bo has an exemption for a year in which he has the deed, but no day of tax. So is this.
10. The sale says `"closing_day": "seller"`, and Bo resells on the day of closing, with a later possession and the default `closing_day`. No day's tax has two owners, yet the message is about the day of closing. Saying `seller` on the resale gets past it, but moves a day of tax from its buyer to Bo.

**Wording.** A final sale's letter says "made the tax split at closing final", and then "The tax is split at possession".
