# Property Tax After Closing

At a home sale, the seller credits the buyer for tax that hasn't been billed yet. This library reopens that estimate when the real bill comes. It divides the bill among lots and successive owners, and writes a letter for each sale that says who owes whom, or why the estimate stands. A small command drives it.

## A first letter
Ann sold her house to Bo on April 1, and credited him $1,500 for her part of the year's tax. The bill has now come. A brokerage enters this record, which is in [examples/first-sale.json](examples/first-sale.json).

```json
{
  "parcels": [{"id": "12-maple", "owner": "Ann"}],
  "sales": [
    {
      "id": "S1", "lot": "12-maple", "closing": "2025-04-01", "seller": "Ann", "buyer": "Bo",
      "clause": {"type": "adjust", "threshold": 50},
      "estimates": [{"year": 2025, "credit": 1500.00}]
    }
  ],
  "bills": [
    {"id": "T25", "lot": "12-maple", "year": 2025, "due": "2026-08-01", "amount": 7300.00}
  ]
}
```

Build the command in this folder, and ask it for the letters.

    stet build
    tmp/main letters examples/first-sale.json

```text
Property tax after closing: sale S1
Lot 12-maple, closed April 1, 2025

Dear Ann (seller) and Bo (buyer),

Ann owes Bo $300.00.

At closing there was a credit of $1,500.00 to the buyer. The real bills call
for a credit of $1,800.00 to the buyer. Your contract calls for the difference
to be paid.

This letter replaces any earlier one for this sale. It doesn't count money
that has changed hands since closing, so allow for any that has.

Each owner bears the tax for their own days, and the day of closing is the
buyer's. The buyer's side, marked *, is the buyer and any later owners. Other
owners settle under their own contracts.

Tax year 2025: January 1, 2025 to December 31, 2025

Bill T25, lot 12-maple
Owner  From        Days        Tax  Exemption      Share       Paid
Ann    2025-01-01    90  $1,800.00      $0.00  $1,800.00      $0.00
Bo *   2025-04-01   275  $5,500.00      $0.00  $5,500.00  $7,300.00
We assume that whoever held the deed on the due date, August 1, 2026, paid.

Paid to the county by the buyer's side  $7,300.00
Less the buyer's side's own share       $5,500.00
Credit that the buyer should have had   $1,800.00
Less the credit at closing              $1,500.00
Difference in the buyer's favor           $300.00
```

Add `--sale S1` to get just one sale's letter. In place of `letters`, `shares` shows each bill by lot and owner, and `open` lists the unfinished sales as CSV. A file of `-` is standard input. The command exits with 1 if the records are refused, 2 for a bad argument or an unreadable file, and 3 if output was lost.

## A sale from first letter to paid
In [examples/oak-lane.json](examples/oak-lane.json), Ann sells to Bo with credits for 2024 and 2025, and their contract settles each year by itself. The bill for 2024 has come, and it's $1,700 more than Ann's credit. Make these changes to a copy, and run `letters` and `open` after each.

| What happens | Add | The letter says | The row of `open` |
|-|-|-|-|
| The first letter | | Ann owes Bo $1,700.00. | `S1,oak-lane,Ann,Bo,1700.00,2025` |
| Ann pays | to `transfers`: `{"by": "Ann", "date": "2025-09-01", "amount": 1700}` | No payment is due yet. | `S1,oak-lane,,,0.00,2025` |
| The next bill comes | to `bills`: `{"id": "T25", "lot": "oak-lane", "year": 2025, "due": "2026-08-01", "amount": 7300}` | Ann owes Bo $180.00. | `S1,oak-lane,Ann,Bo,180.00,` |
| Ann pays too much | to `transfers`: `{"by": "Ann", "date": "2026-09-01", "amount": 200}` | Bo owes Ann $20.00. | `S1,oak-lane,Bo,Ann,20.00,` |
| Bo returns it | to `transfers`: `{"by": "Bo", "date": "2026-09-15", "amount": 20}` | Nothing more is due. | |

## The records
The records are one JSON object with four lists. [examples/elm-street.json](examples/elm-street.json) uses all four. Amounts are dollars, and fields marked ? are optional.

| List | Fields |
|-|-|
| `parcels` | `id`, `owner` (before any sale), `tax_year_starts`? (a month, 1 by default; a tax year is named by the year that it starts in) |
| `splits`? | `lot` (a parcel, or an earlier lot), `date`, `into`: [`id`, `weight` (such as the assessed value)] |
| `sales`? | `id`, `lot`, `closing`, `possession`? (the handover), `seller`, `buyer`, `clause`, `closing_day`? (`buyer` by default, or `seller`), `estimates`?: [`year`, `credit` (to the buyer; negative if to the seller)], `transfers`?: [`by`, `date`, `amount`, `year`?] |
| `bills`? | `id`, `lot`, `year`, `due`, `amount` (after exemptions), `exemptions`?: [`holder`, `amount` (the tax saved), `lot`?], `payments`?: [`by`, `amount`, `lot`?] |

- A `clause` is `{"type": "final"}` or `{"type": "adjust", "threshold": 50}`. The threshold is 0 if it's left out. An adjusting clause may add `"settle": "yearly"`, and is otherwise `"together"`.
- A transfer is money that the seller or the buyer has paid the other since closing. It has to be more than 0, and can only name a year that the sale has an estimate for, even one of 0.
- Land has one bill for a year, on the parcel or on its lots. Enter installments as its `payments`, which have to add up to it, and a correction by changing the bill.
- If a bill lists no payments, whoever holds each lot's deed on the due date is taken to have paid its part. For a bill that was paid late or in installments, give the day of the last payment as `due`.

## The library
To use it from another Stet project, set `LIBRARY` to the full path of this folder (here, `LIBRARY=$PWD`). Then run these steps in any folder outside it. A project that you already have needs only the `stet add` and the `import`.

```sh
stet new my-app tool empty
cd my-app
stet add "$LIBRARY" tax/reprorate
cat > src/main.stet <<'END'
import io
import tax/reprorate

fn main() {
  records = reprorate.read(io.read_stdin())
  for settlement in reprorate.settle(records).settlements {
    Console.print(reprorate.letter(settlement))
  }
}
END
stet run < "$LIBRARY/examples/elm-street.json"
```

That prints a letter for each sale. `stet add` copies the library, so run it again to take a newer version. It needs no grants.

| Call | Gives |
|-|-|
| `reprorate.read(json)` | `Records`, which you can also build in code, as [examples/demo.stet](examples/demo.stet) does |
| `reprorate.settle(records)` | a `Report` with a `Division` for each bill and a `Settlement` for each sale, or it fails with a `Problem` if the records are refused |
| `reprorate.letter(settlement)` | the letter |
| `reprorate.statement(division)` | the table of shares |
| `reprorate.open_sales(report)` | the list of open sales, as `open` prints it |
| `settlement.balance` | what the seller still owes the buyer, which is negative if the buyer owes |
| `settlement.waiting_years` | the years that it waits for, oldest first |
| `settlement.outcome.payment()` | what the contract calls for from the seller in all, before any transfers |

[reprorate.stet](reprorate.stet) lists the types.

## What's proved, and what's tested
These are proved for every report that the library returns. The claims start at `settle` in [src/proration.stet](src/proration.stet). What someone *paid* means what they're credited with, which is only as right as the due date, the listed payments and any guess.

**Land and bills**
- The lots, splits and owners are just what the records say. Each bill and sale appears once, and no land has two bills for one year.
- No bill is due before its land's previous tax year begins. No possession is before its closing, or more than 1,000 days after it.
- A bill is divided among just its own land, for its own tax year. Before exemptions, each split goes by the weights, to within a cent.
- On each lot, each day is in exactly one share, which is that day's owner's, counting from possession if a sale has one. Before exemptions, each share is at the lot's daily rate, to within a cent.
- A bill's shares add up to it, to the cent, and so does what its owners paid.
- A person's own exemptions come off their tax in full, and change nobody else's share.
- If a bill lists payments, each person is credited with just their own. If not, only the deeds' holders on the due date are, each with their own lot's part if no lot's part is below zero.
- Each lot that a guessed payment could be for is paid its part, to within a cent for each such payment. That's checked on every call, and a refusal for it only names someone whose payment was guessed.

**Sales,** in the terms of [the finer rules](#the-finer-rules)
- In the shares, the days before possession, or closing if there's none, are the seller's side's, and those after it are the buyer's side's. Unless a bill lists payments, neither side is taken to have paid one that's due when the other has the deed ([src/proofs/possession.stet](src/proofs/possession.stet)).
- A sale has just the tax years that are given below. Each has the right estimate, the right total of what the buyer's side paid beyond its shares, and just the land that's still unbilled. Every bill and estimate counts once.
- What the contract calls for, who pays it, the waiting years and the balance follow the rules below. The reason that a letter is written from is the true one.
- Each transfer is by the seller or the buyer, is dated no earlier than the closing, and names no year or one with an estimate.
- Nobody is asked to return more than they've received and kept, or to pay more beyond that than the contract calls for.
- Entering the balance as a transfer that names no year makes it 0, so long as each year's figures stay the same.
- Each owner ends up having paid just their own share, if no sale in the records is final, waiting or held back by its threshold ([src/proofs/balances.stet](src/proofs/balances.stet)). The proof says nothing about records with even one such sale.

**Only tested**
- Good records are accepted, including guesses that add up, and other contradictions are refused. The proofs don't say that there will be a report.
- Tests alone cover who gets an odd cent, the order of one day's sales, which guess a refusal blames, and who pays what when a lot's part is below zero.
- They also cover how one person's exemption or payment is spread over their own lots and times as owner, which can change who is out of pocket.
- A sale's transfers and clause change no year's figures, no share and no other sale's balance.
- Giving a sale a possession never stops it from waiting for a year.
- Reading the records, the command and all that it prints are only tested. That includes a letter's rows of shares, its cautions and its reason for each year.

The tests are examples, including those on this page, and generated histories that are checked to the cent against a day-by-day model ([src/histories/](src/histories/)). Arithmetic and indexes that aren't proved safe are checked at run time.

## Limits
**What the records can't say**
- A sale is of one lot, and lots can't be merged.
- Different people need different names, and each name has to be spelled the same way every time.
- A lot that keeps the parcel's old number needs its own id, or its bill is spread over all of the lots.
- Someone who owned a lot twice can't say which time they paid.

**Slips that aren't caught, and can change who owes**
- An exemption or a transfer that's entered twice counts twice.
- A bill is refused if it's due before its land's previous tax year begins. Any later due date is believed, since a bill can be paid years late.
- A possession is refused if it's before its closing, or more than 1,000 days after it. One that's mistyped within those days isn't flagged.
- An exemption is the tax saved, and not the assessed value. If a bill's exemptions add up to more than its amount, they're kept, and the letters ask for a check. A smaller mistake isn't flagged.
- If someone has owned several of a bill's lots, name the `lot` of each of their payments and exemptions. Otherwise the library guesses, and a guess that adds up can still be wrong. Two people who each paid for one of two lots that both have owned may each be credited with half of both.

**Output and size**
- Each lot is rounded by itself, so the cents can add up for someone who sold land that was then split. On an $8,000 bill, that came to 22 cents for 200 equal lots, and $8.22 for 2,000.
- `open` prints names and ids as they were entered, so a spreadsheet may run one that starts with `=` as a formula.
- Records whose amounts, with their transfers, total more than about 46 quadrillion dollars are refused.
- Letters and shares for 100,000 parcels take a few seconds. One bill for 10,000 lots, each with its own exemption and payment, takes about 5 to 25 seconds, and is slowest when its entries name the parcel. That time grows with the square of the lots.

## The finer rules
[NOTES.md](NOTES.md) has the rules that must always hold, and those for rarer cases.

### How a sale is settled
A bill's tax before exemptions is divided among lots by weight, and among each lot's owners by the day. Each exemption then comes off its holder's share.

The *buyer's side* is the buyer and any later owners, and the *seller's side* is the seller and any earlier ones. A sale's *difference* is what the buyer's side paid the county, less its own shares, less the credit at closing. The seller owes it, or if it's negative, the buyer does. So money only passes between the parties to a contract. If a lot's owners paid more or less than its part of a bill, that passes through the lots' common seller, who bears it if the other lot's sale is final.

A sale's tax years run from the one with the seller's last day with the deed through the one with their last day of tax. They also include each year with an estimate, and each whose bills show that one side paid the other's tax. To make a sale wait for last year's bill, give it an estimate of 0 for that year.

A final sale's contract calls for nothing. A `together` sale waits until all of its land is billed for all of its years, and then calls for the whole difference if that reaches the threshold. A `yearly` sale does that for each year by itself, and calls for the sum.

### The balance
The balance is what the contract calls for, less what the seller has transferred, plus what the buyer has. The threshold never applies to it, so a remainder of $5 is still owed, and whoever has received too much returns it.

The balance is 0, and no transfer counts, on a final sale, on a `together` sale while any year waits, and on a `yearly` sale while every year waits. A transfer that names a year isn't counted while that year waits. So name the year of money that's paid ahead on a yearly sale, or the letter will ask for it back.

`open` has a row for each adjusting sale with a balance or a waiting year, in the records' order. Its header is `sale,lot,payer,payee,amount,waiting_for`, and waiting years are separated by spaces.

### A seller who stays on
If the seller bears the tax until they hand the house over, enter the true `closing`, and that date as `possession`. With any clause, the tax is then split at possession, and `closing_day` says whose that day is. So a stay from `2025-12-15` to `2026-02-01` waits for the bills of both years.

The deed still passes at closing, so the buyer is taken to have paid a bill that's due during the stay, unless its `payments` say otherwise. The records are refused if a buyer has an exemption for a year in which they have no day of tax. They're also refused if a resale gives its buyer a day that an earlier seller stays on for, so give such a resale a `possession` too.

### Payments that are guessed
A payment *could be for* each of the bill's lots whose deed its payer holds in the tax year, on the due date, or between the two. If there are none, any other time counts. Naming a `lot` narrows this to that lot's land. A payment that could be for several lots is *guessed*, even if it names the lot that they were split from.

If a guess leaves one of those lots overpaid or underpaid, beyond a cent for each guess, the records are refused. The message names the bill and a payer. Name the lot of each of that person's payments, dividing any that was for several.
