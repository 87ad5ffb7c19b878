# Notes

## Questions about the spec
None is open. The owner has decided each of these.
- **What if a buyer resells while the first seller is still in the house?** If the resale's buyer would bear tax before the first seller's days are over, the two contracts give the same days to two people, which breaks rule 1. Choosing one would override the other, so the records are refused, naming both sales. They're accepted once the resale has a `possession` that's late enough.
- **What if a buyer has an exemption for a year in which they hold the deed, but don't yet have possession?** They have no day for it to come off, so the records are refused, like those of any holder with no days.
- **What if an exemption is larger than its holder's share?** A seller who left in January may hold an exemption for the whole year. Giving the rest to the other owners would break "benefits only its holder", and dropping it would break "the shares equal the bill". So the holder keeps all of it, and their share is negative.
- **What if an exemption's holder has no day of that year on that land?** The records are refused. It's most likely a misspelled name, or an exemption that the county left on by mistake and will take back.
- **What if a final sale keeps an exemption from reaching its holder?** The contract wins. The shares still give the exemption to its holder alone, but a final sale, or a difference below the threshold, moves no money. A final sale moves none even where a neighbor's exemption lowered what its buyer paid the county.
- **Is the threshold for each tax year, or for the sale?** For the sale, which is settled when the bills for all of its years are in. But if its clause says `yearly`, it's for each year, and each is settled when its own bills are in.
- **What if a bill comes for a year that a sale has no estimate for?** If one side paid the other's tax, that year is added to the sale, even one that had looked settled. Each letter gives the whole amount since closing, less the transfers that count, and says that it replaces earlier ones.
- **Does a sale wait for last year's bill?** Only if it has an estimate for that year, or the seller's last day is in it, or would be with no `possession`. An estimate with a credit of 0 makes it wait.
- **Who paid the bill?** The spec doesn't say, and who owes whom depends on it. Unless a bill lists its payments, each lot's part is taken to be paid by whoever holds that lot's deed on the due date.
- **Which lots is a payment for, if it could be for several?** Payments have no dates, so it's a guess, by the rule below. The guess isn't to be sharpened. Where it doesn't add up, the records are refused, as README.md says.
- **Should odd cents be settled for each lot, or for the whole bill?** For each lot, as if it had its own bill. So the cents add up for someone who sold land that was then split: 22 cents on an $8,000 bill for 200 equal lots, and $8.22 for 2,000.
- **Whose is the day of closing, or of possession?** The buyer's, unless the sale says otherwise.
- **Should any records that are refused be accepted?** No, though some can be real: an exemption left over from last year's owner, sales of one day that return to an owner and are listed out of order, and a payment by the buyer of a lot that was split off after both the tax year and the due date.
- **Is about 10 seconds acceptable for one bill of 10,000 lots?** Yes.
- **Should `open` guard against a spreadsheet running a name that starts with `=` as a formula?** No. It prints names and ids just as they were entered, since the brokerage enters them itself. README.md warns of it.

## Rules that must always hold
1. Each day of tax on each lot belongs to exactly one owner.
2. The shares of a bill add up to the bill, to the cent.
3. An exemption benefits only its holder.
4. Nobody is asked to pay on a sale marked final, or for a difference below their contract's threshold. On a yearly sale, that's each year's difference. The threshold never applies to the balance, so a remainder is still owed, and whoever has received too much returns it.
5. Nobody is asked to pay until the real bills are in: all of the sale's, or on a yearly sale, all of one year's. Then they're asked for exactly the balance, which is what the contract calls for, less the seller's transfers, plus the buyer's. A transfer that names a year isn't counted while that year waits.
6. If every sale is reopened in full, each owner ends up having paid just their own share, counting transfers and balances.
7. No letter is written from a guessed payment that leaves one of its lots overpaid or underpaid, beyond a cent for each guessed payment that could be for that lot.
8. A payment that can be for only one lot is never refused as a guess.
9. Nobody is asked for the same money twice: enter the balance as a transfer that names no year, and the balance becomes 0.
10. One sale's transfers or clause never change another sale's balance, or any share.
11. Records with no transfers and no yearly clause get the shares and letters that they did before those fields were added, apart from the sentences of rules 15 to 17.
12. Unless a bill lists its payments, whoever holds the deed on its due date is taken to have paid it. The deed passes at closing, whatever the possession.
13. Records with no `possession` get the shares, letters and list that they did before that field was added, apart from the sentences of rules 15 to 17.
14. Giving a sale a possession never stops it from waiting for a year that it would have waited for.
15. A letter asks for a check of each bill that it shows whose exemptions add up to more than its amount. It does so once for each, before any table.
16. Below each table of a lot whose total paid differs from its total of shares, even by a cent, a letter says by how much.
17. A letter's words agree with its figures, with or without a possession. So every letter says that "whoever held the deed" is assumed to have paid, and that a final contract made "the estimate" final.

## Other rules
- A bill is divided among the lots that exist at the end of its tax year or on its due date, whichever is later.
- Odd cents between lots go to the largest remainders, and then to the lot that's listed first. Between owners, the tax up to each buyer's first day is rounded to the nearest cent, with a half going up.
- A person's payments on a bill are added up before they're spread, if they name the same lot or none. So are their exemptions.
- An exemption that names no lot is spread over its holder's shares in proportion to their tax.
- In the rules for payments, to own a lot is to hold its deed. With `"closing_day": "seller"`, the seller holds it through the day of closing, even if the sale has a possession. So a resale on that day has to say `seller` too.
- A payment that names no lot goes toward the lots that the payer owns on the due date, in proportion to those lots' parts of the bill. If there are none, it goes toward those that they own in the tax year or between it and the due date. Only if there are none of those does another time as owner count.
- A lot whose exemptions are more than its tax counts as 0 when a payment is spread, so the other lots' owners pay the county less than their parts. The rest is settled through their sales.
- If that leaves two times that a payer owned one lot, the payment counts for the last time that they took it by the due date, or if they hadn't yet, for the first time.
- A payment of 0 can be guessed like any other. A guess that could be for a lot whose part is below zero, beyond the odd cents, is always refused.
- A payment could be for a lot that its payer bought and resold on one day, if that's in the tax year, on the due date or between the two, but not on the first day of that time.
- A sale is settled over every tax year from the one that would have the seller's last day with no `possession` through the one that has it, each year that it has an estimate for, and any other billed year in which one side paid the other's tax. A year with no estimate counts as a credit of 0.
- Sales of one lot on one day are put in the order that makes each seller the owner. If an owner sells it twice that day, the one that's listed first comes first.
- A letter gives a sale's possession even if it's on the day of closing.
- A letter marks every transfer as not counted on a sale that's final, or that has nothing settled yet.
- A letter calls the balance a return as far as its payer has received more in counted transfers than they've sent. If it's more than that, the letter says how much of it is a return.
- A final sale has no waiting years, even if its bills haven't come.
