# Property Tax After Closing

At a home sale, the seller credits the buyer for tax that hasn't been billed yet. This library reopens those estimates when the real bills come. It divides each bill among lots and successive owners, and writes a letter for each sale that says who owes whom, or why the estimate stands. A small command, `reprorate`, drives it.

    stet build                                            # writes the command to tmp/main
    tmp/main letters examples/elm-street.json             # a letter for each sale
    tmp/main letters examples/elm-street.json --sale S-1  # "Bo Diaz owes Ann Lee $200.00."
    tmp/main shares examples/elm-street.json              # each bill, by lot and owner

A file of `-` is standard input. The command exits with 1 if the records are refused, 2 for a bad argument or an unreadable file, and 3 if output was lost.

## The records
They're one JSON object with four lists, as in [examples/elm-street.json](examples/elm-street.json). Amounts are dollars, dates are like `2025-04-11`, and a name has to be spelled the same way each time. Fields marked ? are optional.

| List | Fields |
|-|-|
| `parcels` | `id`, `owner` (before any sale), `tax_year_starts`? (a month, 1 by default; a tax year is named by the year that it starts in) |
| `splits`? | `lot` (a parcel, or an earlier lot), `date`, `into`: [`id`, `weight` (such as the assessed value)] |
| `sales`? | `id`, `lot`, `closing`, `seller`, `buyer`, `clause`, `closing_day`? (`buyer` by default, or `seller`), `estimates`?: [`year`, `credit` (to the buyer; negative if to the seller)] |
| `bills`? | `id`, `lot`, `year`, `due`, `amount` (after exemptions), `exemptions`?: [`holder`, `amount` (the tax saved), `lot`?], `payments`?: [`by`, `amount`, `lot`?] |

- A `clause` is `{"type": "final"}` or `{"type": "adjust", "threshold": 50}`. The threshold is 0 if it's left out. A difference that reaches it is paid in full.
- Land has one bill for a year, on the parcel or on its lots. Enter installments as that bill's `payments`, which have to add up to it, and a correction by changing the bill. With no `payments`, each lot's part is taken to be paid by its owner on the due date. For a bill that was paid late, give the day that it was paid as `due`, and for installments, the day of the last one.
- A bill that's due before the first day of its land's previous tax year is refused, whether or not it lists payments. There's no latest date, since a bill can be paid years late. So a due date that's mistyped too late, or only a little too early, isn't caught, and it can change who owes.
- If someone has owned more than one of a bill's lots, name the `lot` of each of their payments and exemptions. Otherwise the library guesses, which can move money from one of their sales to another.
- A sale waits for the bill of the tax year that has the seller's last day, and of each year that it has an estimate for. To make it wait for last year's bill too, give it an estimate of 0 for that year.
- A sale is of one lot, and lots can't be merged.

### Payments that are guessed
A payment *could be for* each of the bill's lots that its payer owns in the tax year, on the due date, or between the two. If there are none, it could be for those that they own at any other time. Naming a `lot` narrows this to that lot's land. A payment that could be for two or more lots is *guessed*, even if it names the lot that they were split from. A person's payments that name the same lot, or none, count as one.

All payments are spread as [NOTES.md](NOTES.md) says. Then, on each lot that a guessed payment could be for, what everyone is credited with has to equal the lot's part of the bill after exemptions, give or take a cent for each guessed payment that could be for it. If not, the records are refused. The message names the bill, and the payer of the first guessed payment that could be for a lot that's out. Name the lot of each of their payments, dividing any that was for several.

A guess that adds up can still be wrong. If two people each paid for one of two lots that both have owned, each may be credited with half of both.

## How a sale is settled
A bill's tax before exemptions is divided among lots by weight, and among each lot's owners by the day. Each exemption then comes off its holder's share.

The seller owes the buyer what the buyer and any later owners paid the county, less their own shares, less the credit at closing. If that's negative, the buyer owes. So money passes only between the two parties to a contract, and one sale's clause never changes what's owed on another. [NOTES.md](NOTES.md) has the finer rules, and the owner's decisions on what the spec left open.

## The library
To use it from another Stet project, set `LIBRARY` to the full path of this folder (here, `LIBRARY=$PWD`). Then run these steps in any folder outside it. A project that you already have needs only the `stet add` and the `import`.

```sh
stet new my-app tool empty
cd my-app
stet add "$LIBRARY" tax/reprorate
cat > src/main.stet <<'END'
import io
import tax/reprorate

fn main() {
  records = reprorate.read(io.read_stdin())
  for settlement in reprorate.settle(records).settlements {
    Console.print(reprorate.letter(settlement))
  }
}
END
stet run < "$LIBRARY/examples/elm-street.json"
```

That prints a letter for each sale. `stet add` copies the library, so run it again to take a newer version. It needs no grants.

| Call | Gives |
|-|-|
| `reprorate.read(json)` | `Records`, which you can also build in code, as [examples/demo.stet](examples/demo.stet) does |
| `reprorate.settle(records)` | a `Report` with a `Division` for each bill and a `Settlement` for each sale, or it fails with a `Problem` if the records are refused |
| `reprorate.letter(settlement)` | the letter |
| `reprorate.statement(division)` | the table of shares |

[reprorate.stet](reprorate.stet) lists the types.

## What's proved, and what's tested
These are proved for every report that the library returns. To read the claims, start at `settle` in [src/proration.stet](src/proration.stet).

**Land and bills**
- The lots, their splits and their owners are just what the records say. Each bill and each sale appears once, and no land has two bills for one year.
- No bill is due before the first day of its land's previous tax year.
- A bill is divided among all of its own land, each part just once, for its own tax year. At each split, a lot's part goes by its weight, to within a cent.
- On each lot, each day of that year is in exactly one share, which is that day's owner's. Before exemptions, they all pay the lot's daily rate, and each share is right to within a cent. Over many lots, those cents can add up.
- A bill's shares add up to it, to the cent, and so do the payments that its owners are credited with.
- What's taken off a person's tax is their own exemptions, in full. Apart from that, each share is what it would be if nobody had an exemption.
- If a bill lists its payments, each person is credited with just their own. If not, only the owners on the due date are, each with their own lot's part, so long as no lot's part is below zero.
- Each lot that a guessed payment could be for is credited with its part of the bill, to within a cent for each such payment. That's checked on every call, and the check only ever blames someone who made a guessed payment ([src/payments.stet](src/payments.stet)).

**Sales**
- A sale has an account for the tax year of the seller's last day, each year with an estimate, and each year in which one side paid the other's tax, and for no other. Each has that year's estimate, what the bills say that the buyer's side overpaid, and just the land that's still unbilled.
- Its difference counts every bill and each of its estimates just once.
- A final sale produces no payment. Nor does a difference below the threshold, or a sale with land still unbilled in one of those years. Any other sale's payment is exactly the difference, from the party who's behind. The outcome that the letter is written from gives the true reason.
- If every sale is reopened in full, each owner ends up having paid just their own share ([src/balances.stet](src/balances.stet)). That means that no sale is final, waiting for a bill, or held back by its threshold.

The proofs stop short of these, which are only tested:
- That good records are accepted, and that other contradictions, such as the sale of a lot that was already split, are refused. The proofs don't say that there will be a report.
- Who gets an odd cent, and the order of a lot's sales on one day.
- How one person's exemption or payment is spread over their own lots and their times as owner, including when it names a lot. That can change which sales the money passes through.
- That guesses which add up are accepted, and which of several guessed payments a refusal blames.
- How much each owner on the due date pays when some lot's part is below zero.
- The rows of an account. Only what the buyer's side overpaid in all is proved.
- Reading the records, the text of the letters, statements and refusals, and the command.

The tests are examples, and generated histories that are checked to the cent against a day-by-day model ([src/model.tests](src/model.tests)). A history has up to three parcels, splits of up to four ways, estimates for up to three years of a sale, bills that may be missing, and exemptions and payments that may name a lot. The model also says which bills are refused for a guess, and who's named. Other generated trades check who's credited when the same people own lots again and again ([src/payments.tests](src/payments.tests)). A script follows the steps above for adding the library to a new project.

Arithmetic and indexes that aren't proved safe are checked at run time. Records whose amounts total more than about 46 quadrillion dollars are refused, so that sums fit. Writing letters and shares for 100,000 parcels takes a few seconds. One bill for 10,000 lots, each with its own exemption and payment, takes about 10 seconds, which grows with the square of the lots.
