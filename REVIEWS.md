# Reviews

## 2027-01-07, at 814b430
**No bug found.**

### What was tried
- 2,000 drawn histories, with 7,347 sales, against a day-by-day model that was written for this review. They had possessions, nested splits, all three clauses, transfers, missing bills, and exemptions and payments that name a lot. Dates fell on the edges of years, sales and splits, and the lists were shuffled. Every share, row of `open` and "owes" line agreed to the cent.
- Odd input: repeated and misspelled fields, a file that's cut short or doubled, fractions of a cent, the largest amounts, weights and dates, and names with quotes, joiners and control characters. Each was settled or plainly refused, with no panic.
- Bad arguments, a full disk, the demo, and README.md's steps for adding the library.
- Size: 100,000 parcels, 10,000 lots billed for ten years, splits 2,000 deep, and 500 sales of one lot. Each command took under 2 seconds. One bill with 10,000 payments and exemptions took 9, as README.md says.

### For the owner to decide
Each of these follows the ticket, README.md or NOTES.md, but could hurt a user. Unless it says otherwise, Ann owns parcel p, a year's bill is $7,300 and is due the next August 1, and sales are adjusting, with no threshold or estimate. Lots a and b are equal halves of p, billed together.

**These give an answer with no warning.**
1. **A stay past the year's end stops a sale from waiting for the year of its closing.** Ann sells to Bo on 2025-12-15, with possession on 2026-02-01 and only an estimate of $620 for 2026. With the 2026 bill alone, the letter says "The estimate stands, and no payment is due", and never mentions 2025. Once the 2025 bill is entered, Ann owes Bo $7,300. Should a sale wait for every year from its closing to its possession?
2. **A staying seller's payment can land on another lot, unchecked.** On 2024-01-01 Ann sells a (final) and b to Bo. He sells a to Cy on 2025-12-15, with possession on 2026-02-01. For 2026, Cy pays her $3,340, and Bo his $3,960, naming no lot. He has no deed to a that year, so it all goes to b, and isn't a guess. Ann is told to pay Bo $310, though she left two years before. With his lots named, nobody owes anything.
3. **Someone who owns a lot twice can't say which time they paid.** In 2025, Ann sells to Bo on April 1 (final), Bo to Cy on July 1, and Cy to Ann on October 1. The bill is due on December 1, and Ann pays half before she sells and half after she buys back. Both halves count for her second time, so Bo owes Cy $3,620. With each half in its own time, Cy would owe Bo $30.
4. **A guess that adds up can reverse who owes.** In 2025, Ann sells Bo a on July 1, and b (final) on October 1. Each pays $3,650, naming no lot, and Bo owes Ann $15. If Ann's was for b and Bo's for a, Ann owes Bo $1,810.
5. **A payment for a neighbor's lot is charged to the seller.** On 2024-01-01 Ann sells a to Bo, and b (final) to Cy. Bo pays the whole 2025 bill. Ann is told to pay Bo $3,650, which is Cy's tax, and Cy is asked for nothing.
6. **A mistyped year isn't caught, in a possession any more than in a due date.** In the ticket's first case, Ann owes $300. With possession in 2052 for 2025, on a yearly sale, she's asked for $5,800 at once. With the bill due in 2024 for 2026, Bo owes her $7,000. README.md warns only of the due date.
7. **Money that's paid ahead with no year is asked back.** On a yearly sale whose 2024 estimate was exact, Ann pays $180 toward 2025, which still waits. Bo is told to return it.

**These refuse the whole file, so no other sale gets its letter either.** Each starts from a sale by Ann to Bo with a possession.

8. Bo resells during Ann's stay, with no `possession` of his own. This is an open question in NOTES.md.
9. Bo has an exemption for a year in which he has the deed, but no day of tax. So is this.
10. The sale says `"closing_day": "seller"`, and Bo resells on the day of closing, with a later possession and the default `closing_day`. No day's tax has two owners, yet the message is about the day of closing. Saying `seller` on the resale gets past it, but moves a day of tax from its buyer to Bo.

**Wording.** A final sale's letter says "made the tax split at closing final", and then "The tax is split at possession".

## 2027-01-07, at 83ea0be
**No bug found.** This review looked where the one above didn't.

### What was tried
- 6,000 drawn histories, against a new model that follows NOTES.md. Their payments and exemptions name no lot, their own lot or one that it was split from, and a few people own the same land again and again. The model agreed on all 4,386 that were accepted, with 21,665 sales and 2,827 guessed payments. It also agreed on the 1,301 that were refused for a guess, and on who was named, and on the 313 that were refused for an exemption.
- The letters of those histories, read back from their text: each row of shares, each year's difference, what a yearly letter says that each year calls for, the returns, and how many transfers are marked as not counted.
- NOTES.md's rules 11 and 13, against builds from before those fields were added. The output was the same, byte for byte, on 777 and 3,191 histories.
- About 100 spellings of amounts, dates, clauses and names, with nulls, exponents, escaped field names and other encodings. Each was read rightly or refused.
- Files: a link, a loop of links, a folder, a slow pipe, closed input and output, and the program piped into itself.
- The library, from another project: writing records as JSON and reading them back, entering each balance as a transfer, and catching a refusal.
- Size: 100,000 parcels with 300,000 sales and a million bills took 6 seconds. Case 7 has the slowest shape.

### For the owner to decide
None of these is a bug by the written rules, but each could hurt a user, and none gives a warning. The defaults are those of the review above.

1. **An exemption that's entered as its assessed value is believed.** Ann sells to Bo on 2025-04-01, and the bill is $6,800 after her exemption of $500, so she owes him $1,300. Enter the exemption's $25,000 of assessed value instead, and Bo owes her $17,158.90. An exemption can be more than the bill, so should the letter ask for a check when it is?
2. **What's entered twice counts twice.** With her $500 exemption listed twice, Ann owes $923.29, and not $1,300. With a transfer of $300 listed twice, Bo is told to return $300 that he never had.
3. **A bill under the parcel's old number is spread over all of its lots.** A split can't give a new lot the parcel's id, though a county may keep that number for what's left. Ann splits p in 2024, keeps a, and sells b to Bo on 2025-07-01. If a's $3,650 bill is entered on p, the sale stops waiting, and she owes $905. With each lot's own bill, she owes $1,810. The slip is only caught when b's bill is entered.
4. **A late payment that's refused from a new buyer is misplaced for one who owned the land before.** Ann sells p to Bo on 2024-07-01 (final). He splits it on 2025-06-01, and sells her b on 2025-07-01, with credits of $3,650 for 2024 and $1,810 for 2025. The 2024 bill, due on 2025-03-01, is still unpaid. It then lists $3,650 from Bo for a, and $3,650 from Ann for b. Her payment counts for her first time as owner, so the letter says "it was the seller's side that paid", and that she owes Bo $3,650. With the day of payment as `due`, as README.md asks, nobody owes anything.
5. **Two people with one name are taken for one.** On 2025-04-01, Ann sells a to one Bo, and b to another. She paid the $6,800 bill on 2025-03-01, and the first Bo's exemption of $500 names no lot. Each is asked for $2,500, where $2,250 and $2,750 are right. README.md doesn't say that different people need different names.
6. **An odd cent reopens a finished sale.** On 2024-01-01, Ann sells a to Cy and b to Bo, with exact credits. The 2025 bill is $7,300.01, and lists $3,650 from Cy and $3,650.01 from Bo. Both sales return to the open list, each for $0.01.
7. **One bill for 10,000 lots can take 25 seconds,** where the owner accepted about 10. That's when each lot's exemption and payment name the parcel as their `lot`. Naming each one's own lot takes 6 seconds, and naming none takes 9.

**Wording, and the command.**
- If a bill is due during a stay, the letter's table gives that day to the seller. The next line says "We assume that the owner on the due date, March 15, 2025, paid", and means the buyer, who has the deed.
- If a neighbor's exemption is $350 more than their lot's tax, Bo is taken to have paid $3,300 of his $3,650, and owes Ann $350. His letter doesn't mention the exemption, or say why he paid less.
- With `--sale` given twice, only the second sale's letter is written.
