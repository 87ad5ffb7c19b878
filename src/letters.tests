import ./answers { blocks_of, first_letter, unwrapped }
import ./helpers {
  bill, date, elm, sale, sold_in_april, split, stayed_on, t25, together, transfer, two_credits,
  yearly,
}
import ./records { Adjustment, Bill, Clause, Estimate, Exemption, Payment, Records, Sale }

fn to_bo(credit: Usd, clause: Clause = :adjust(Adjustment { threshold: 25 })) -> Sale {
  Sale {
    ..sale("elm", "2025-04-11", "Ann", "Bo"),
    clause,
    estimates: [Estimate { year: 2025, credit }],
  }
}

// Returns the verdict and the reason, on one line.
fn opening(of: Sale, bills: [Bill] = [bill("elm", 2025, 3650)]) -> Text {
  blocks = blocks_of(first_letter(Records { parcels: [elm], sales: [of], bills }))
  "{blocks[2]} {blocks[3]}"
}

test "a letter shows who owes whom, and every figure behind it" {
  exempted = Bill {
    ..bill("elm", 2025, 3250),
    exemptions: [Exemption { holder: "Ann", amount: 400 }],
  }

  sales: List<Sale> = [to_bo(900), sale("elm", "2025-09-01", "Bo", "Cy")]
  expect first_letter(Records { parcels: [elm], sales, bills: [exempted] }) == `
    Property tax after closing: sale Ann>Bo
    Lot elm, closed April 11, 2025

    Dear Ann (seller) and Bo (buyer),

    Bo owes Ann $300.00.

    At closing there was a credit of $900.00 to the buyer. The real bills call for
    a credit of $600.00 to the buyer. Your contract calls for the difference to be
    paid.

    This letter replaces any earlier one for this sale. It doesn't count money
    that has changed hands since closing, so allow for any that has.

    Each owner bears the tax for their own days, and the day of closing is the
    buyer's. The buyer's side, marked *, is the buyer and any later owners. Other
    owners settle under their own contracts.

    Tax year 2025: January 1, 2025 to December 31, 2025

    Bill elm-2025, lot elm
    Owner  From        Days        Tax  Exemption      Share       Paid
    Ann    2025-01-01   100  $1,000.00    $400.00    $600.00      $0.00
    Bo *   2025-04-11   143  $1,430.00      $0.00  $1,430.00      $0.00
    Cy *   2025-09-01   122  $1,220.00      $0.00  $1,220.00  $3,250.00
    We assume that whoever held the deed on the due date, March 1, 2026, paid.

    Paid to the county by the buyer's side  $3,250.00
    Less the buyer's side's own share       $2,650.00
    Credit that the buyer should have had     $600.00
    Less the credit at closing                $900.00
    Difference in the buyer's favor          -$300.00

    `
}

// Ann has 100 days of 2025. Bo pays the bill for 2024, splits the parcel and pays for 2025.
fn two_years() -> Records {
  sold = Sale {
    ..to_bo(900),
    closing: date("2025-04-10"),
    closing_day: :seller,
    estimates: [Estimate { year: 2025, credit: 900 }, Estimate { year: 2024, credit: 3040 }],
  }

  Records {
    parcels: [elm],
    splits: [split("elm", "2025-06-01", [("east", 3), ("west", 1)])],
    sales: [sold],
    bills: [bill("elm", 2025, 3650), Bill { ..bill("elm", 2024, 3000), due: date("2025-05-01") }],
  }
}

test "a letter shows each year and each lot, and opens with their total" {
  expect first_letter(two_years()) == `
    Property tax after closing: sale Ann>Bo
    Lot elm, closed April 10, 2025

    Dear Ann (seller) and Bo (buyer),

    Ann owes Bo $60.00.

    At closing there was a credit of $3,940.00 to the buyer. The real bills call
    for a credit of $4,000.00 to the buyer. Your contract calls for the difference
    to be paid.

    This letter replaces any earlier one for this sale. It doesn't count money
    that has changed hands since closing, so allow for any that has.

    Each owner bears the tax for their own days, and the day of closing is the
    seller's. The buyer's side, marked *, is the buyer and any later owners. Other
    owners settle under their own contracts.

    Tax year 2024: January 1, 2024 to December 31, 2024

    Bill elm-2024, lot elm
    Owner  From        Days        Tax  Exemption      Share       Paid
    Ann    2024-01-01   366  $3,000.00      $0.00  $3,000.00      $0.00
    Bo *                  0      $0.00      $0.00      $0.00  $3,000.00
    We assume that whoever held the deed on the due date, May 1, 2025, paid.

    Paid to the county by the buyer's side  $3,000.00
    Less the buyer's side's own share           $0.00
    Credit that the buyer should have had   $3,000.00
    Less the credit at closing              $3,040.00
    Difference in the buyer's favor           -$40.00

    Tax year 2025: January 1, 2025 to December 31, 2025

    Bill elm-2025, lot east
    Owner  From        Days        Tax  Exemption      Share       Paid
    Ann    2025-01-01   100    $750.00      $0.00    $750.00      $0.00
    Bo *   2025-04-11   265  $1,987.50      $0.00  $1,987.50  $2,737.50
    We assume that whoever held the deed on the due date, March 1, 2026, paid.

    Bill elm-2025, lot west
    Owner  From        Days      Tax  Exemption    Share     Paid
    Ann    2025-01-01   100  $250.00      $0.00  $250.00    $0.00
    Bo *   2025-04-11   265  $662.50      $0.00  $662.50  $912.50
    We assume that whoever held the deed on the due date, March 1, 2026, paid.

    Paid to the county by the buyer's side  $3,650.00
    Less the buyer's side's own share       $2,650.00
    Credit that the buyer should have had   $1,000.00
    Less the credit at closing                $900.00
    Difference in the buyer's favor           $100.00

    `
}

test "a letter waits for just the years that have no bill" {
  only_2025 = Records { ..two_years(), bills: [bill("elm", 2025, 3650)] }
  expect first_letter(only_2025).contains("The real tax for 2024 isn't known yet.")
  expect first_letter(Records { ..two_years(), bills: [] })
    .contains("The real tax for 2024 and 2025 isn't known yet.")
}

test "a letter says that it replaces earlier ones, unless the sale is final" {
  clause = each(Clause.final, Clause.adjust(Adjustment { threshold: 25 }))
  letter = first_letter(Records {
    parcels: [elm],
    sales: [to_bo(each(900, 990, 1000, 1100), clause)],
    bills: [bill("elm", each(2025, 2026), 3650)],
  })

  expect letter.contains("replaces any earlier one") == (clause is :adjust(_))
}

test "a seller who credited too little is told to pay" {
  expect opening(to_bo(-50))
    == "Ann owes Bo $1,050.00. At closing there was a credit of $50.00 to the seller. The real bills call for a credit of $1,000.00 to the buyer. Your contract calls for the difference to be paid."
}

test "a letter says why the estimate stands" {
  stands = "The estimate stands, and no payment is due."
  expect opening(to_bo(1, :final))
    == "{stands} Your contract made the estimate final, whatever the real bills say."
  expect opening(to_bo(1000))
    == "{stands} At closing there was a credit of $1,000.00 to the buyer. The real bills call for a credit of $1,000.00 to the buyer. There is no difference."
  expect opening(to_bo(1024.99))
    == "{stands} At closing there was a credit of $1,024.99 to the buyer. The real bills call for a credit of $1,000.00 to the buyer. The difference of $24.99 is below your contract's threshold of $25.00."
  expect opening(to_bo(900), [])
    == "The estimate stands for now, and no payment is due yet. The real tax for 2025 isn't known yet. This sale will be settled when all of its bills are in."
}

test "a letter names the lots that it waits for, and shows no difference for their year" {
  letter = first_letter(Records {
    parcels: [elm],
    splits: [split("elm", "2025-06-01", [("east", 1), ("west", 1)])],
    sales: [to_bo(900)],
    bills: [bill("east", 2025, 365)],
  })

  expect letter.contains("Bill east-2025, lot east")
    and letter.contains("No bill has come yet for: west.")
  expect not letter.contains("Difference")
}

test "a letter explains a negative share, and assumes no payer if one is given" {
  exempted = Bill {
    ..bill("elm", 2025, 1650),
    exemptions: [Exemption { holder: "Ann", amount: 2000 }],
    payments: [Payment { by: "Bo", amount: 1650 }],
  }

  letter = first_letter(Records { parcels: [elm], sales: [to_bo(0)], bills: [exempted] })
  expect letter.contains("Bo owes Ann $1,000.00.") and letter.contains("A share is negative")
  expect not letter.contains("We assume")
}

test "a credit for a bill that was paid before the lot existed is given back" {
  letter = first_letter(Records {
    parcels: [elm],
    splits: [split("elm", "2026-04-01", [("east", 1), ("west", 1)])],
    sales: [Sale { ..to_bo(900), lot: "east", closing: date("2026-04-11") }],
    bills: [bill("elm", 2025, 3650), bill("elm", 2026, 730)],
  })

  expect letter.contains("Bo owes Ann $800.00.") and letter.contains("before the lot was split off")
}

// Returns what's between the greeting and the general notes.
fn summary(records: Records) -> Text {
  first_letter(records).cut_text("(buyer),\n\n").1?.cut_text("\n\nEach owner").0 else ""
}

test "the verdict on a sale with transfers is for its balance" {
  expect answers.verdict(two_credits(together)) == "Ann owes Bo $1,880.00."
  expect answers.verdict(two_credits(together, [transfer("Ann", 1875)])) == "Ann owes Bo $5.00."
  expect answers.verdict(two_credits(together, [transfer("Ann", 1880)])) == "Nothing more is due."
  expect answers.verdict(two_credits(together, [transfer("Ann", 2000)])) == "Bo owes Ann $120.00."
  expect answers.verdict(two_credits(together, [transfer("Ann", 2000), transfer("Bo", 120)]))
    == "Nothing more is due."
}

test "a letter lists transfers by date, with ties as listed, and shows how the balance is reached" {
  transfers: List<Transfer> = [
    transfer("Bo", 25),
    transfer("Ann", 200),
    transfer("Ann", 5, 2025),
    Transfer { ..transfer("Ann", 1000, 2024), date: date("2025-09-15") },
  ]

  expect summary(two_credits(together, transfers)) == `
    Ann owes Bo $700.00.

    At closing there was a credit of $6,320.00 to the buyer. The real bills call
    for a credit of $8,200.00 to the buyer. Your contract calls for the difference
    to be paid.

    Transfers since closing
    Date        Paid by     Amount  For
    2025-09-15  Ann      $1,000.00  2024
    2026-09-01  Bo          $25.00
    2026-09-01  Ann        $200.00
    2026-09-01  Ann          $5.00  2025

    Called for by the contract, in the buyer's favor  $1,880.00
    Less the seller's transfers that count            $1,205.00
    Plus the buyer's transfers that count                $25.00
    Balance in the buyer's favor                        $700.00

    This letter replaces any earlier one for this sale. If money has changed hands
    since closing that isn't listed here, have it recorded before anyone pays.
    `
}

test "a letter says when a corrected bill has money returned" {
  var records = two_credits(together, [transfer("Ann", 1880)])
  expect not first_letter(records).contains("return")

  records.bills[0].amount = 6320
  expect summary(records).starts_with("Bo owes Ann $1,000.00.\n\nThis returns money that was paid.")

  records.bills[0].amount = 5470
  expect summary(records).starts_with("Bo owes Ann $1,880.00.\n\nThis returns money that was paid.")
  expect unwrapped(first_letter(records))
    .contains("$30.00 is below your contract's threshold of $50.00. So the estimate stands.")

  records.bills[0].amount = 5440
  expect unwrapped(first_letter(records))
    .contains("There is no difference. So the estimate stands.")
}

test "a letter says how much is a return, if the contract calls for the rest" {
  var reversed = two_credits(together, [transfer("Ann", 1880)])
  reversed.bills[0].amount = 5000
  expect summary(reversed).starts_with("Bo owes Ann $2,320.00.\n\nOf this, $1,880.00 returns money")
  expect summary(two_credits(together, [transfer("Bo", 100)]))
    .starts_with("Ann owes Bo $1,980.00.\n\nOf this, $100.00 returns money")
}

test "no transfer is counted while a sale that's settled together waits" {
  records = two_credits(together, [transfer("Ann", 1700), transfer("Ann", 300, 2025)], billed: 1)
  expect answers.verdict(records) == "No payment is due yet."
  expect first_letter(records).count("not counted while a bill is awaited") == 2
  expect not first_letter(records).contains("return")
}

test "a final sale keeps its verdict, and lists a transfer as not counted" {
  expect summary(two_credits(:final, [transfer("Ann", 100)])) == `
    The estimate stands, and no payment is due.

    Your contract made the estimate final, whatever the real bills say.

    Transfers since closing
    Date        Paid by   Amount  For
    2026-09-01  Ann      $100.00       not counted, as the sale is final

    Called for by the contract, in the buyer's favor  $0.00
    Less the seller's transfers that count            $0.00
    Plus the buyer's transfers that count             $0.00
    Balance in the buyer's favor                      $0.00
    `
}

test "a yearly sale is followed from one bill to the next" {
  paid: List<Transfer> = [transfer("Ann", 1700)]
  expect answers.verdict(two_credits(together, billed: 1))
    == "The estimate stands for now, and no payment is due yet."
  expect answers.verdict(two_credits(yearly, billed: 0)) == "No payment is due yet."
  expect answers.verdict(two_credits(yearly, billed: 1)) == "Ann owes Bo $1,700.00."
  expect answers.verdict(two_credits(yearly, paid, billed: 1)) == "No payment is due yet."
  expect answers.verdict(two_credits(yearly, paid)) == "Ann owes Bo $180.00."
}

test "a transfer that names a year is held until that year is billed" {
  named: List<Transfer> = [transfer("Ann", 1700), transfer("Ann", 300, 2025)]
  unnamed: List<Transfer> = [transfer("Ann", 1700), transfer("Ann", 300)]
  expect summary(two_credits(yearly, named, billed: 1)) == `
    No payment is due yet.

    Your contract settles each tax year by itself, and calls for their total.

    The year 2024 calls for $1,700.00 from the seller. At closing there was a
    credit of $5,620.00 to the buyer. The real bills call for a credit of
    $7,320.00 to the buyer. Your contract calls for the difference to be paid.

    The year 2025 waits until all of its bills are in.

    Transfers since closing
    Date        Paid by     Amount  For
    2026-09-01  Ann      $1,700.00
    2026-09-01  Ann        $300.00  2025  not counted while a bill is awaited

    Called for by the contract, in the buyer's favor  $1,700.00
    Less the seller's transfers that count            $1,700.00
    Plus the buyer's transfers that count                 $0.00
    Balance in the buyer's favor                          $0.00

    This letter replaces any earlier one for this sale. If money has changed hands
    since closing that isn't listed here, have it recorded before anyone pays.
    `
  expect answers.verdict(two_credits(yearly, unnamed, billed: 1)) == "Bo owes Ann $300.00."

  either = each(named, unnamed)
  expect answers.verdict(two_credits(yearly, either)) == "Bo owes Ann $120.00."
  expect answers.verdict(two_credits(yearly, either, billed: 0)) == "No payment is due yet."
  expect answers.verdict(two_credits(together, either, billed: 1)) == "No payment is due yet."
}

test "a yearly letter says of each year what it calls for, or why its estimate stands" {
  var records = two_credits(yearly)
  records.sales[0].estimates = [
    Estimate { year: 2024, credit: 7280 },
    Estimate { year: 2025, credit: 840 },
  ]
  expect answers.verdict(records) == "Nothing more is due."
  expect unwrapped(first_letter(records)).count(
    "The difference of $40.00 is below your contract's threshold of $50.00. So the estimate stands."
  ) == 2

  records.sales[0].estimates = [
    Estimate { year: 2024, credit: 7320 },
    Estimate { year: 2025, credit: 930 },
  ]
  expect unwrapped(first_letter(records)).contains(
    "The year 2024 calls for nothing. At closing there was a credit of $7,320.00 to the buyer. The real bills call for a credit of $7,320.00 to the buyer. There is no difference. So the estimate stands."
  )
  expect unwrapped(first_letter(records)).contains("The year 2025 calls for $50.00 from the buyer.")
}

test "a yearly letter with no bills says that each year waits for its own" {
  letter = unwrapped(first_letter(two_credits(yearly, billed: 0)))
  expect letter.contains("Each year will be settled when all of its bills are in.")
  expect letter.contains("The year {each(2024, 2025)} waits until all of its bills are in.")
}

test "a letter gives both dates, and says that the tax is split at possession" {
  expect first_letter(stayed_on()) == `
    Property tax after closing: sale S1
    Lot p, closed February 14, 2025, possession April 1, 2025

    Dear Ann (seller) and Bo (buyer),

    Ann owes Bo $300.00.

    At closing there was a credit of $1,500.00 to the buyer. The real bills call
    for a credit of $1,800.00 to the buyer. Your contract calls for the difference
    to be paid.

    This letter replaces any earlier one for this sale. It doesn't count money
    that has changed hands since closing, so allow for any that has.

    Each owner bears the tax for their own days. The tax is split at possession,
    and the day of possession is the buyer's. The buyer's side, marked *, is the
    buyer and any later owners. Other owners settle under their own contracts.

    Tax year 2025: January 1, 2025 to December 31, 2025

    Bill T25, lot p
    Owner  From        Days        Tax  Exemption      Share       Paid
    Ann    2025-01-01    90  $1,800.00      $0.00  $1,800.00      $0.00
    Bo *   2025-04-01   275  $5,500.00      $0.00  $5,500.00  $7,300.00
    We assume that whoever held the deed on the due date, August 1, 2026, paid.

    Paid to the county by the buyer's side  $7,300.00
    Less the buyer's side's own share       $5,500.00
    Credit that the buyer should have had   $1,800.00
    Less the credit at closing              $1,500.00
    Difference in the buyer's favor           $300.00

    `
}

test "a letter says that the deed decides who paid, and that it's the estimate that's final" {
  var records = stayed_on()
  records.bills[0].due = date("2025-03-15")
  expect answers.verdict(records) == "Ann owes Bo $300.00."

  assumption = "We assume that whoever held the deed on the due date, March 15, 2025, paid."
  records.sales[0].possession = each(date("2025-04-01"), none)
  expect unwrapped(first_letter(records)).contains(assumption)

  records.sales[0].clause = :final
  expect unwrapped(first_letter(records)).contains(assumption)
  expect unwrapped(first_letter(records))
    .contains("Your contract made the estimate final, whatever the real bills say.")
}

test "the sentence on who paid wraps if its date is long" {
  var records = stayed_on()
  records.bills[0].due = date("2025-09-15")
  expect first_letter(records).contains("deed on the due date, September 15, 2025,\npaid.\n")
}

test "any kind of letter gives a possession and whose day it is, even on the day of closing" {
  var records = stayed_on()
  records.sales[0].clause = each(Clause.final, together, yearly)
  records.sales[0].possession = date("2025-02-14")
  records.sales[0].closing_day = :seller
  expect first_letter(records).lines()[1]
    == "Lot p, closed February 14, 2025, possession February 14, 2025"
  expect unwrapped(first_letter(records))
    .contains("The tax is split at possession, and the day of possession is the seller's.")
}

test "a letter's parts come in one order" {
  var records = stayed_on()
  records.sales[0].clause = :adjust(Adjustment { settle: :yearly })
  records.sales[0].estimates.push(Estimate { year: 2026, credit: 0 })
  records.sales[0].transfers = [transfer("Ann", 200)]
  records.bills = [t25(1000, [("Ann", 6300)])]
  beginnings = [
    "Bo owes Ann $6,200.00.",
    "Of this, $200.00 returns money",
    "Your contract settles each tax year by itself",
    "The year 2025 calls for $6,000.00 from the buyer.",
    "The year 2026 waits",
    "The exemptions on bill T25",
    "Transfers since closing",
    "Called for by the contract",
    "This letter replaces",
    "Each owner bears",
    "A share is negative",
    "Tax year 2025",
    "Bill T25, lot p",
    "Paid to the county",
    "Tax year 2026",
    "No bill has come yet for: p.",
  ]

  blocks = blocks_of(first_letter(records))
  after_greeting = blocks[2..]
  expect after_greeting.size == beginnings.size
  for at, beginning in beginnings { expect after_greeting[at].starts_with(beginning) }
}

test "a letter with no bills says so under each year, and has no key to the shares" {
  var records = Records { ..sold_in_april(t25()), bills: [] }
  records.sales[0].estimates = [2024, 2026].map(year => Estimate { year, credit: 0 })
  expect first_letter(records).contains("The real tax for 2024 and 2025 and 2026 isn't known yet.")

  if each(false, true) { records.sales[0].clause = :final }
  letter = unwrapped(first_letter(records))
  expect letter.contains(
    "December 31, {each(2024, 2025, 2026)}  No bill has come yet for: p. At closing there was no credit for this year."
  )
  expect not letter.contains("Each owner bears")
}
