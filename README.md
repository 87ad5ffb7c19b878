# Property Tax After Closing

At a home sale, the seller credits the buyer for tax that hasn't been billed yet. This library reopens those estimates when the real bills come. It divides each bill among lots and successive owners, and writes a letter for each sale that says who owes whom, or why the estimate stands. It then follows each sale until it's paid. A small command, `reprorate`, drives it.

    stet build                                            # writes the command to tmp/main
    tmp/main letters examples/elm-street.json             # a letter for each sale
    tmp/main letters examples/elm-street.json --sale S-1  # "Bo Diaz owes Ann Lee $200.00."
    tmp/main shares examples/elm-street.json              # each bill, by lot and owner
    tmp/main open examples/elm-street.json                # the sales that aren't finished, as CSV

A file of `-` is standard input. The command exits with 1 if the records are refused, 2 for a bad argument or an unreadable file, and 3 if output was lost.

## A sale from first letter to paid
In [examples/oak-lane.json](examples/oak-lane.json), Ann sells to Bo with credits for 2024 and 2025, and their contract settles each year by itself. The bill for 2024 has come, and it's $1,700 more than Ann's credit. Make these changes to a copy, and run `letters` and `open` after each.

| What happens | Add | The letter says | The row of `open` |
|-|-|-|-|
| The first letter | | Ann owes Bo $1,700.00. | `S1,oak-lane,Ann,Bo,1700.00,2025` |
| Ann pays | to `transfers`: `{"by": "Ann", "date": "2025-09-01", "amount": 1700}` | No payment is due yet. | `S1,oak-lane,,,0.00,2025` |
| The next bill comes | to `bills`: `{"id": "T25", "lot": "oak-lane", "year": 2025, "due": "2026-08-01", "amount": 7300}` | Ann owes Bo $180.00. | `S1,oak-lane,Ann,Bo,180.00,` |
| Ann pays too much | to `transfers`: `{"by": "Ann", "date": "2026-09-01", "amount": 200}` | Bo owes Ann $20.00. | `S1,oak-lane,Bo,Ann,20.00,` |
| Bo returns it | to `transfers`: `{"by": "Bo", "date": "2026-09-15", "amount": 20}` | Nothing more is due. | |

## The records
They're one JSON object with four lists, as in [examples/elm-street.json](examples/elm-street.json). Amounts are dollars, dates are like `2025-04-11`, and a name has to be spelled the same way each time. Fields marked ? are optional.

| List | Fields |
|-|-|
| `parcels` | `id`, `owner` (before any sale), `tax_year_starts`? (a month, 1 by default; a tax year is named by the year that it starts in) |
| `splits`? | `lot` (a parcel, or an earlier lot), `date`, `into`: [`id`, `weight` (such as the assessed value)] |
| `sales`? | `id`, `lot`, `closing`, `possession`? (the handover), `seller`, `buyer`, `clause`, `closing_day`? (`buyer` by default, or `seller`), `estimates`?: [`year`, `credit` (to the buyer; negative if to the seller)], `transfers`?: [`by`, `date`, `amount`, `year`?] |
| `bills`? | `id`, `lot`, `year`, `due`, `amount` (after exemptions), `exemptions`?: [`holder`, `amount` (the tax saved), `lot`?], `payments`?: [`by`, `amount`, `lot`?] |

- A `clause` is `{"type": "final"}` or `{"type": "adjust", "threshold": 50}`. The threshold is 0 if it's left out. A difference that reaches it is paid in full. An adjusting clause may add `"settle": "yearly"`, and is otherwise `"together"`.
- A transfer is money that the sale's seller or buyer has paid the other since closing. The records are refused if it's `by` anyone else, is dated before the closing, is of 0 or less, or names a `year` that the sale has no estimate for. An estimate of 0 will do.
- Land has one bill for a year, on the parcel or on its lots. Enter installments as that bill's `payments`, which have to add up to it, and a correction by changing the bill. With no `payments`, each lot's part is taken to be paid by whoever holds its deed on the due date. For a bill that was paid late, give the day that it was paid as `due`, and for installments, the day of the last one.
- A bill that's due before the first day of its land's previous tax year is refused, whether or not it lists payments. There's no latest date, since a bill can be paid years late. So a due date that's mistyped too late, or only a little too early, isn't caught, and it can change who owes.
- An exemption is the tax saved, and not the assessed value. If a bill's exemptions, on all of its lots, add up to more than its amount, the amounts are kept, and every letter that shows the bill asks for a check. A wrong exemption that's no more than the bill isn't flagged.
- If someone has owned more than one of a bill's lots, name the `lot` of each of their payments and exemptions. Otherwise the library guesses, which can move money from one of their sales to another.
- A sale waits for the bill of the tax year that has the seller's last day, of each year of a stay (see below), and of each year that it has an estimate for. To make it wait for last year's bill too, give it an estimate of 0 for that year.
- A sale is of one lot, and lots can't be merged.

### A seller who stays on
If the contract has the seller bear the tax until they hand the house over, enter the true `closing`, and that date as `possession`. It works with any clause. Say that Ann closes on `2025-02-14` with `"possession": "2025-04-01"`, and the tax is $20 a day. She then bears 90 days and $1,800, in place of 44 days and $880.

- **The tax is split at possession.** The seller bears it through the day before, and the buyer from that day. With `"closing_day": "seller"`, the day of possession is the seller's. The shares, the days that an exemption comes off and the seller's last day all go by this.
- **The sale takes in every year of the stay,** from the tax year that would have the seller's last day with no `possession`, through the one that has it. They're waited for, settled and shown like its other years, with or without an estimate. So a stay from `2025-12-15` to `2026-02-01` waits for the bills of both 2025 and 2026.
- **The deed still passes at closing.** Who is taken to have paid a bill, which lots a payment could be for and the earliest date for a transfer are as they would be with no `possession`. So the buyer is taken to have paid a bill that's due during the stay. If the seller paid it, list that in its `payments`.
- The letter gives both dates, as in "Lot p, closed February 14, 2025, possession April 1, 2025". Above the shares, it says that the tax is split at possession, and whose that day is.
- The records are refused if a possession is before its closing, or more than 1,000 days after it. One that's mistyped within the 1,000 days isn't flagged, and it can change who owes.
- They're also refused if a buyer has an exemption for a year in which they have no day of tax, or if a resale would give its buyer a day that an earlier seller stays on for. So if the land is sold again during a stay, give the resale a `possession` too.

### Payments that are guessed
A payment *could be for* each of the bill's lots whose deed its payer holds in the tax year, on the due date, or between the two. If there are none, it could be for those that they own at any other time. Naming a `lot` narrows this to that lot's land. A payment that could be for two or more lots is *guessed*, even if it names the lot that they were split from. A person's payments that name the same lot, or none, count as one.

All payments are spread as [NOTES.md](NOTES.md) says. Then, on each lot that a guessed payment could be for, what everyone is credited with has to equal the lot's part of the bill after exemptions, give or take a cent for each guessed payment that could be for it. If not, the records are refused. The message names the bill, and the payer of the first guessed payment that could be for a lot that's out. Name the lot of each of their payments, dividing any that was for several.

A guess that adds up can still be wrong. If two people each paid for one of two lots that both have owned, each may be credited with half of both.

## How a sale is settled
A bill's tax before exemptions is divided among lots by weight, and among each lot's owners by the day. Each exemption then comes off its holder's share.

The seller owes the buyer what the buyer and any later owners paid the county, less their own shares, less the credit at closing. If that's negative, the buyer owes. So money passes only between the two parties to a contract, and one sale's clause never changes what's owed on another. [NOTES.md](NOTES.md) has the finer rules, and the owner's decisions on what the spec left open.

If a lot's owners paid more or less than its part of a bill, even by a cent, each letter says so below that lot's table. The difference is another lot's tax. It passes through the lots' common seller, who bears it if that other lot's sale is final.

A `together` sale waits for the bills of all its years, and its threshold is for their total. A `yearly` sale settles each year once all of the sale's land is billed for it. Its threshold is for each year's difference alone, and the contract calls for the sum of those that reach it.

### The balance
The balance is what the contract calls for, less what the seller has transferred, plus what the buyer has. If it's negative, the buyer owes.
- The threshold never applies to it, so a remainder of $5 is still owed.
- Whoever has received too much returns it. If a corrected bill takes the difference below the threshold, all that was paid goes back.
- A transfer that names a year isn't counted while that year waits. So name the year of money that's paid ahead on a yearly sale, or the letter will ask for it to be returned.
- The balance is 0, and no transfer is counted, on a final sale, on a `together` sale while any year waits, and on a `yearly` sale while every year waits.

If a sale is yearly or has transfers, its letter lists them, marks those that aren't counted, and shows how the balance is reached.

### The list of open sales
`open` prints CSV with the header `sale,lot,payer,payee,amount,waiting_for`, and a row for each adjusting sale that has a balance or a waiting year, in the records' order. With no balance, the amount is `0.00` and there's no payer or payee. Waiting years are separated by spaces. Names and ids are printed as they were entered, so a spreadsheet may run one that starts with `=` as a formula.

## The library
To use it from another Stet project, set `LIBRARY` to the full path of this folder (here, `LIBRARY=$PWD`). Then run these steps in any folder outside it. A project that you already have needs only the `stet add` and the `import`.

```sh
stet new my-app tool empty
cd my-app
stet add "$LIBRARY" tax/reprorate
cat > src/main.stet <<'END'
import io
import tax/reprorate

fn main() {
  records = reprorate.read(io.read_stdin())
  for settlement in reprorate.settle(records).settlements {
    Console.print(reprorate.letter(settlement))
  }
}
END
stet run < "$LIBRARY/examples/elm-street.json"
```

That prints a letter for each sale. `stet add` copies the library, so run it again to take a newer version. It needs no grants.

| Call | Gives |
|-|-|
| `reprorate.read(json)` | `Records`, which you can also build in code, as [examples/demo.stet](examples/demo.stet) does |
| `reprorate.settle(records)` | a `Report` with a `Division` for each bill and a `Settlement` for each sale, or it fails with a `Problem` if the records are refused |
| `reprorate.letter(settlement)` | the letter |
| `reprorate.statement(division)` | the table of shares |
| `reprorate.open_sales(report)` | the list of open sales, as `open` prints it |
| `settlement.balance` | what the seller still owes the buyer, which is negative if the buyer owes |
| `settlement.waiting_years` | the years that it waits for, oldest first |
| `settlement.outcome.payment()` | what the contract calls for from the seller in all, before any transfers |

[reprorate.stet](reprorate.stet) lists the types.

## What's proved, and what's tested
These are proved for every report that the library returns. To read the claims, start at `settle` in [src/proration.stet](src/proration.stet). What someone *paid the county* always means what they're credited with, so it's only as right as the bill's due date, its listed payments and any guess.

**Land and bills**
- The lots, their splits and their owners are just what the records say. Each bill and each sale appears once, and no land has two bills for one year.
- No bill is due before the first day of its land's previous tax year.
- A bill is divided among all of its own land, each part just once, for its own tax year. At each split, a lot's part before exemptions goes by its weight, to within a cent.
- On each lot, each day of that year is in exactly one share, which is that day's owner's, counting from possession if a sale has one. Before exemptions, they all pay the lot's daily rate, and each share is right to within a cent. Over many lots, those cents can add up.
- A bill's shares add up to it, to the cent, and so do the payments that its owners are credited with.
- What's taken off a person's tax is their own exemptions, in full. Apart from that, each share is what it would be if nobody had an exemption.
- If a bill lists its payments, each person is credited with just their own. If not, only those who hold the deeds on the due date are credited. Each is credited with their own lot's part, so long as no lot's part is below zero.
- Each lot that a guessed payment could be for is credited with its part of the bill, to within a cent for each such payment. That's checked on every call, and a refusal for it only ever names someone who made a guessed payment ([src/payments.stet](src/payments.stet)).

**Sales**

The *buyer's side* is the buyer and any later owners, and the *seller's side* is the seller and any earlier ones. A sale's *difference* is what the buyer's side paid the county, less its own shares, less the credit at closing.

- No possession is before its closing, or more than 1,000 days after it.
- In the shares, the days before possession are the seller's side's, and the days after it are the buyer's side's. The day itself goes as `closing_day` says, and a sale with no possession is split at closing. A final clause or a threshold can still leave one side out of pocket for the other's days.
- Unless a bill lists its payments, neither side is taken to have paid one that's due when the other has the deed ([src/proofs/possession.stet](src/proofs/possession.stet)).
- A sale is settled over just these tax years: each from the one with the seller's last day with the deed through the one with their last day of tax, each with an estimate, and each whose bills show that one side paid the other's tax.
- For each of those years, it has the right estimate, the right total for what the buyer's side paid beyond its shares, and just the land that's still unbilled. Its difference counts every bill and each of its estimates just once.
- A final sale's contract calls for no payment. Nor does a `together` sale's, if its difference is below the threshold or it has land still unbilled in one of those years. Otherwise it calls for exactly the difference, from the party who's behind. The reason that its letter is written from is the true one.
- A yearly sale's contract calls for the sum of the differences that reach the threshold, over just the years whose land is all billed. An adjusting sale's waiting years are just those with land still unbilled.
- Each transfer is by its sale's seller or buyer, is dated no earlier than the closing, and names no year or one with an estimate.
- The balance, and which transfers count in it, follow the rules above ([src/settlements.stet](src/settlements.stet)). Nobody is asked to return more than they've received and kept, or to pay more beyond that than the contract calls for from them.
- Entering the balance as a transfer that names no year makes it 0, so long as each year's figures stay the same. That a transfer doesn't change them is only tested.
- If no sale in the records is final, waiting for a bill, or held back by its threshold in any year, each owner ends up having paid just their own share. That counts what they paid the county, the credits at closing, transfers and balances ([src/proofs/balances.stet](src/proofs/balances.stet)). The proof says nothing about records that have even one such sale, on any parcel.

The proofs stop short of these, which are only tested:
- That good records are accepted, and that other contradictions, such as the sale of a lot that was already split, are refused. The proofs don't say that there will be a report.
- Who gets an odd cent, and the order of a lot's sales on one day.
- How one person's exemption or payment is spread over their own lots and their times as owner, including when it names a lot. That can change which sales the money passes through, and so who ends up out of pocket if one is final or has a threshold.
- That guesses which add up are accepted, and which of several guessed payments a refusal blames.
- How much each deed's holder on the due date pays when some lot's part is below zero.
- The rows of a letter's tables of shares. Only each year's total, of what the buyer's side paid beyond its shares, is proved.
- That one sale's transfers or clause change no other sale's balance, and no share.
- That giving a sale a possession never stops it from waiting for a year. The proofs leave out a year that it only has because one side paid the other's tax.
- That a letter asks for a check of exemptions that are more than their bill, and points out a lot that's overpaid or underpaid.
- The reason that a yearly letter gives for each year.
- Reading the records, the text of the letters, statements and refusals, the list of open sales, and the command.

The tests are examples, and generated histories that are checked to the cent against a day-by-day model ([src/model.tests](src/model.tests)). A history has up to three parcels, splits of up to four ways, estimates for up to three years of a sale, bills that may be missing, and exemptions and payments that may name a lot. Its sales may be yearly, and have a possession and up to three transfers. The model also gives each balance, verdict and row of the list, and says which bills are refused for a guess, and who's named, and which possessions are refused. The letters of those histories are read back, for what they say of exemptions, of other lots' tax and of who's taken to have paid. Other generated trades check who's credited when the same people own lots again and again ([src/payments.tests](src/payments.tests)). A test follows the sale above from first letter to paid. A script follows the steps above for adding the library to a new project.

Arithmetic and indexes that aren't proved safe are checked at run time. Records whose amounts, with their transfers, total more than about 46 quadrillion dollars are refused, so that sums fit. Writing letters and shares for 100,000 parcels takes a few seconds. One bill for 10,000 lots, each with its own exemption and payment, takes about 10 seconds, which grows with the square of the lots.
