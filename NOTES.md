# Notes

## Rules that must always hold
1. Each day of tax on each lot belongs to exactly one owner.
2. The shares of a bill add up to the bill, to the cent.
3. An exemption benefits only its holder, who keeps all of it, even if that makes their share negative.
4. Nobody is asked for anything but their sale's balance, which is what the contract calls for, less the seller's transfers, plus the buyer's.
   - A final sale has no balance. Nor has any other until the real bills are in: all of the sale's, or on a yearly sale, all of one year's.
   - A contract calls for nothing on a difference that's below its threshold. On a yearly sale, that's each year's difference.
   - The threshold never applies to the balance, so a remainder is still owed, and whoever has received too much returns it.
   - A transfer that names a year isn't counted while that year waits. Entering the balance as one that names no year makes it 0, so nobody is asked for the same money twice.
5. If every sale is reopened in full, each owner ends up having paid just their own share, counting transfers and balances.
6. One sale's transfers or clause never change another sale's balance, or any share.
7. Unless a bill lists its payments, whoever holds the deed on its due date is taken to have paid it. The deed passes at closing, whatever the possession.
8. A payment is only guessed, or refused as a guess, if it could be for several lots. No letter is written from a guess that leaves one of those lots overpaid or underpaid, beyond a cent for each guessed payment that could be for that lot.
9. Giving a sale a possession never stops it from waiting for a year that it would have waited for.
10. A letter points out the figures that could mislead. Before any table, it asks once for a check of each bill that it shows whose exemptions add up to more than its amount. Below each table of a lot whose total paid differs from its total of shares, even by a cent, it says by how much.
11. A letter's words agree with its figures, with or without a possession. So every letter says that "whoever held the deed" is assumed to have paid, and that a final contract made "the estimate" final.

## Other rules
**Lots and owners**
- A bill is divided among the lots that exist at the end of its tax year or on its due date, whichever is later.
- Odd cents between lots go to the largest remainders, and then to the lot that's listed first. Between owners, the tax up to each buyer's first day of tax is rounded to the nearest cent, with a half going up. That's done for each lot as if it had its own bill, and never for the whole bill.
- Sales of one lot on one day are put in the order that makes each seller the owner. If an owner sells it twice that day, the one that's listed first comes first, and the records are refused if that order doesn't work.
- With `"closing_day": "seller"`, the seller holds the deed through the day of closing, even if the sale has a possession. So a resale on that day has to say `seller` too.

**Exemptions**
- A person's exemptions on a bill are added up before they're spread, if they name the same lot or none.
- An exemption that names no lot is spread over its holder's shares in proportion to their tax.
- An exemption is refused if its holder has no day of that year's tax on that land, even if the county really left it on from last year's owner.

**Payments.** Here, to own a lot is to hold its deed.
- A person's payments on a bill count as one if they name the same lot or none.
- A payment that names no lot goes toward the lots that the payer owns on the due date, in proportion to those lots' parts of the bill. If there are none, it goes toward those that they own in the tax year or between it and the due date. Only if there are none of those does another time as owner count.
- If that leaves two times that a payer owned one lot, the payment counts for the last time that they took it by the due date, or if they hadn't yet, for the first time.
- A payment is refused if its payer never owns any of the bill's lots. That includes the buyer of a lot that was split off after both the tax year and the due date.
- A lot whose exemptions are more than its tax counts as 0 when a payment is spread, so the other lots' owners pay the county less than their parts. The rest is settled through their sales.
- A guess is checked against each lot's part of the bill after exemptions, counting everyone's payments. A refusal names the payer of the first guessed payment that could be for a lot that's out.
- A payment of 0 can be guessed like any other. A guess that could be for a lot whose part is below zero, beyond the odd cents, is always refused.
- A payment could be for a lot that its payer bought and resold on one day, if that's in the tax year, on the due date or between the two, but not on the first day of that time.

**Sales**
- If a bill shows that one side paid the other's tax in a year that the sale has no estimate for, that year is added to the sale, even one that had looked settled. A year with no estimate counts as a credit of 0.
- A final sale, or a difference below the threshold, moves no money even if that keeps an exemption from reaching its holder. Nor does a final sale move any where a neighbor's exemption lowered what its buyer paid the county.
- A transfer may be dated from the day of closing, whatever the possession.
- A final sale has no waiting years, even if its bills haven't come.

**Letters**
- A letter gives the whole amount since closing, less the transfers that count. Unless the sale is final, it says that it replaces earlier ones.
- A letter gives a sale's possession, even if it's on the day of closing. Above the shares, it says that the tax is split then, and whose that day is.
- If a sale is yearly or has transfers, its letter lists any transfers, marks those that aren't counted, and shows how the balance is reached.
- A letter marks every transfer as not counted on a sale that's final, or that has nothing settled yet.
- A letter calls the balance a return as far as its payer has received more in counted transfers than they've sent. If it's more than that, the letter says how much of it is a return.
