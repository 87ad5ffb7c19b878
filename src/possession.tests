// Sales whose seller stays on, from the records to the verdict and the list.
import ./answers { first_letter, refusal, rows, verdict }
import ./helpers { bill_on_p, date, day, sale, split, stayed_on, together, transfer, yearly }
import ./proration { settle }
import ./records {
  Adjustment, Bill, Clause, Estimate, Exemption, Party, Payment, Records, Sale, Settling, Transfer,
}

// Returns each owner's days and share, on the last bill.
fn shares(of: Records) -> List<Text> {
  settle(of).divisions[of.bills.size - 1].lots
    .flat_map(lot => lot.shares.map(share => "{share.owner} {share.days.size()} {share.amount()}"))
}

test "the seller bears the tax through the day before possession" {
  var records = stayed_on()
  expect shares(records) == ["Ann 90 1800.00", "Bo 275 5500.00"]
  expect settle(records).divisions[0].lots[0].shares[1].days.start == day("2025-04-01")
  expect verdict(records) == "Ann owes Bo $300.00."
  expect rows(records) == ["S1,p,Ann,Bo,300.00,"]

  records.sales[0].possession = each(none, date("2025-02-14"))
  expect shares(records) == ["Ann 44 880.00", "Bo 321 6420.00"]
  expect verdict(records) == "Bo owes Ann $620.00."
}

test "the day of possession may be the seller's" {
  var records = stayed_on()
  records.sales[0].closing_day = :seller
  expect shares(records) == ["Ann 91 1820.00", "Bo 274 5480.00"]
  expect verdict(records) == "Ann owes Bo $320.00."
}

test "a possession before the closing is refused" {
  var records = stayed_on()
  records.sales[0].possession = date("2025-02-13")
  records.sales[0].closing_day = each(Party.all)
  expect refusal(records) == "sale S1: its possession is on 2025-02-13, which is before its closing"
}

test "a possession more than 1,000 days after the closing is refused" {
  var records = stayed_on()
  mistyped = each("2052-04-01", "2027-11-12")
  records.sales[0].possession = date(mistyped)
  records.sales[0].clause = each(yearly, together, Clause.final)
  records.sales[0].closing_day = each(Party.all)
  expect refusal(records)
    == "sale S1: its possession is on {mistyped}, which is more than 1,000 days after its closing on 2025-02-14"
}

test "a possession up to 1,000 days after the closing is believed" {
  var records = stayed_on()
  records.sales[0].clause = :adjust(Adjustment { settle: :yearly })
  expect verdict(records) == "Ann owes Bo $300.00."

  records.sales[0].possession = date("2027-11-11")
  records.sales[0].closing_day = each(Party.all)
  expect verdict(records) == "Ann owes Bo $5,800.00."
  expect rows(records) == ["S1,p,Ann,Bo,5800.00,2026 2027"]
}

test "a bill that's due while the seller stays on is the buyer's to pay, unless it says otherwise" {
  var records = stayed_on()
  records.bills[0].due = date("2025-03-15")
  expect verdict(records) == "Ann owes Bo $300.00."

  records.bills[0].payments = [Payment { by: "Ann", amount: 7300 }]
  expect verdict(records) == "Bo owes Ann $7,000.00."
}

test "a bill that's due on the day of closing is paid as it would be with no possession" {
  var records = stayed_on()
  (whose_day, due, payer) = each(
    (Party.buyer, "2025-02-13", "Ann"),
    (Party.buyer, "2025-02-14", "Bo"),
    (Party.seller, "2025-02-14", "Ann"),
    (Party.seller, "2025-02-15", "Bo"),
  )
  records.sales[0].closing_day = whose_day
  records.bills[0].due = date(due)
  lot = settle(records).divisions[0].lots[0]
  expect lot.shares.first_where(share => share.paid == 7300)?.owner == payer
}

fn over_new_year() -> Records {
  var records = stayed_on()
  records.sales[0].closing = date("2025-12-15")
  records.sales[0].possession = date("2026-02-01")
  records.sales[0].estimates = [Estimate { year: 2025, credit: 7000 }]
  records
}

fn t26() -> Bill { bill_on_p(2026, 7300) }

test "a stay into the next year waits for its bill, and takes the seller's exemption" {
  var records = over_new_year()
  expect rows(records) == ["S1,p,,,0.00,2026"]

  records.bills.push(t26())
  expect shares(records) == ["Ann 31 620.00", "Bo 334 6680.00"]
  expect verdict(records) == "Ann owes Bo $920.00."

  records.bills[1].amount = 6800
  records.bills[1].exemptions = [Exemption { holder: "Ann", amount: 500 }]
  expect shares(records) == ["Ann 31 120.00", "Bo 334 6680.00"]
  expect verdict(records) == "Ann owes Bo $420.00."
}

fn credited_for_2026() -> Records {
  var records = over_new_year()
  records.sales[0].estimates = [Estimate { year: 2026, credit: 620 }]
  records
}

test "a stay into the next year waits for the year of closing too, with no estimate for it" {
  var records = credited_for_2026()
  (settling, waiting) = each(
    (Settling.together, "The estimate stands for now, and no payment is due yet."),
    (Settling.yearly, "No payment is due yet."),
  )
  records.sales[0].clause = :adjust(Adjustment { settle: settling })
  only_t26 = Records { ..records, bills: [t26()] }
  expect verdict(only_t26) == waiting
  expect rows(only_t26) == ["S1,p,,,0.00,2025"]

  records.bills.push(t26())
  expect verdict(records) == "Ann owes Bo $7,300.00."
}

test "a final sale shows each year of a stay, and waits for none" {
  var records = Records { ..credited_for_2026(), bills: [t26()] }
  records.sales[0].clause = :final
  expect rows(records) == []
  expect first_letter(records).contains("Tax year {each(2025, 2026)}:")
}

test "a sale waits for every year from the seller's last without the stay to their last with it" {
  var records = Records { ..credited_for_2026(), bills: [] }
  (closing, possession, whose_day, years) = each(
    ("2025-12-15", "2026-02-01", Party.buyer, "2025 2026"),
    ("2025-12-15", "2028-02-01", Party.buyer, "2025 2026 2027 2028"),
    ("2026-01-01", "2026-02-01", Party.buyer, "2025 2026"),
    ("2026-01-01", "2026-02-01", Party.seller, "2026"),
  )
  records.sales[0].closing = date(closing)
  records.sales[0].possession = date(possession)
  records.sales[0].closing_day = whose_day
  expect rows(records) == ["S1,p,,,0.00,{years}"]
}

test "the years of a stay are tax years, whenever those start" {
  var records = Records { ..credited_for_2026(), bills: [] }
  records.parcels[0].tax_year_starts = 7
  expect rows(records) == ["S1,p,,,0.00,2025 2026"]

  records.sales[0].estimates = []
  expect rows(records) == ["S1,p,,,0.00,2025"]
}

test "an exemption is refused if its holder has the deed that year, but no day of its tax" {
  var records = over_new_year()
  records.bills[0].exemptions = [Exemption { holder: "Bo", amount: 500 }]
  expect refusal(records)
    == "bill T25: Bo has an exemption, but has no day of that year's tax on that land, as an earlier seller stayed on until possession"

  records.sales[0].closing = date("2026-01-01")
  expect settle(records) fails :holder_is_not_owner("T25", "Bo")
}

test "a stay until New Year's Day only waits for that year if the day is the seller's" {
  var records = over_new_year()
  records.sales[0].possession = date("2026-01-01")
  expect rows(records) == ["S1,p,Ann,Bo,300.00,"]

  records.sales[0].closing_day = :seller
  expect rows(records) == ["S1,p,,,0.00,2026"]
}

test "a yearly sale settles the year of closing while the year of possession waits" {
  var records = over_new_year()
  records.sales[0].clause = yearly
  expect rows(records) == ["S1,p,Ann,Bo,300.00,2026"]

  records.bills.push(t26())
  expect rows(records) == ["S1,p,Ann,Bo,920.00,"]
}

test "a stay until the last date is settled" {
  var records = stayed_on()
  records.sales[0].closing = date("9998-02-14")
  records.sales[0].possession = date("9998-12-31")
  records.sales[0].closing_day = each(Party.all)
  expect shares(records) == ["Ann 365 7300.00", "Bo 0 0.00"]
  expect rows(records) == ["S1,p,,,0.00,9998"]
}

test "a transfer may come before possession" {
  var records = stayed_on()
  records.sales[0].transfers = [Transfer { ..transfer("Ann", 300), date: date("2025-03-01") }]
  expect verdict(records) == "Nothing more is due."
}

test "a final sale's tax is split at possession too, and it moves no money" {
  var records = stayed_on()
  records.sales[0].clause = :final
  expect shares(records) == ["Ann 90 1800.00", "Bo 275 5500.00"]
  expect verdict(records) == "The estimate stands, and no payment is due."
}

fn resold(closing: Str, possession: Str?) -> Records {
  var records = stayed_on()
  records.sales.push(Sale {
    ..sale("p", closing, "Bo", "Cy"),
    id: "S2",
    possession: possession.map(text => date(text)),
    estimates: [Estimate { year: 2025, credit: 4000 }],
  })

  records
}

test "each of a lot's sales is split at its own possession" {
  records = resold(each("2025-07-01", "2025-03-01", "2025-02-14"), "2025-08-01")
  expect shares(records) == ["Ann 90 1800.00", "Bo 122 2440.00", "Cy 153 3060.00"]
  expect rows(records) == ["S1,p,Ann,Bo,300.00,", "S2,p,Bo,Cy,240.00,"]
}

test "a resale can't give its buyer a day that the first seller stays on for" {
  expect refusal(resold("2025-03-01", each(none, "2025-03-31")))
    == "sale S2: it gives the buyer days of tax that sale S1 gives to a seller who stays on, so it needs a later possession"

  var records = each(resold("2025-03-01", "2025-04-01"), resold("2025-04-01", none))
  expect shares(records) == ["Ann 90 1800.00", "Bo 0 0.00", "Cy 275 5500.00"]

  records.sales[0].closing_day = :seller
  expect settle(records) fails :sold_during_stay("S2", "S1")
}

test "two sales on one day can't give that day's deed to two owners, whatever their possessions" {
  var records = resold("2025-02-14", "2025-08-01")
  records.sales[0].closing_day = :seller
  expect settle(records) fails :closing_day_claimed_twice("S2")
}

test "a stay carries over to lots that are split off during it" {
  var records = resold("2025-03-15", "2025-08-01")
  records.splits = [split("p", "2025-03-01", [("a", 1), ("b", 1)])]
  records.sales[1].lot = "b"
  expect shares(records)
    == ["Ann 90 900.00", "Bo 275 2750.00", "Ann 90 900.00", "Bo 122 1220.00", "Cy 153 1530.00"]

  records.sales[1].possession = none
  expect settle(records) fails :sold_during_stay("S2", "S1")
}

test "a payment isn't guessed to be for a lot that its payer only stays on in" {
  var records = over_new_year()
  records.splits = [split("p", "2025-01-01", [("a", 1), ("b", 1)])]
  records.sales[0].lot = "a"
  records.bills = [Bill { ..t26(), payments: [Payment { by: "Ann", amount: 7300 }] }]
  expect settle(records).divisions[0].lots.map(lot => lot.shares[0].paid) == [0, 7300]
}
