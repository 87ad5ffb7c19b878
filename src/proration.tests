import ./answers { refusal }
import ./clauses { Outcome }
import ./helpers { bill, date, elm, sale, sold_in_april, split, t25 }
import ./letters
import ./records {
  Adjustment, Amount, Bill, Estimate, Exemption, Parcel, Party, Payment, Sale, Usd,
}

fn outcomes(records: Records) -> List<Outcome> {
  settle(records).settlements.map(settlement => settlement.outcome)
}

fn credited(credit: Usd, of: Sale) -> Sale {
  Sale { ..of, estimates: [Estimate { year: 2025, credit }] }
}

fn to_bo() -> Sale { credited(900, sale("elm", "2025-04-11", "Ann", "Bo")) }

fn to_cy() -> Sale { credited(2187, sale("elm", "2025-09-01", "Bo", "Cy")) }

// The estimates were $9 a day, and the bill is $10 a day.
fn sold_twice() -> Records {
  Records { parcels: [elm], sales: [to_bo(), to_cy()], bills: [bill("elm", 2025, 3650)] }
}

test "a higher bill is passed back from sale to sale, and a lower one forward" {
  expect outcomes(sold_twice()) == [:seller_pays(100), :seller_pays(243)]
  expect outcomes(Records { ..sold_twice(), bills: [bill("elm", 2025, 2920)] })
    == [:buyer_pays(100), :buyer_pays(243)]
  expect outcomes(Records { ..sold_twice(), bills: [bill("elm", 2025, 3285)] }) == [:exact, :exact]
}

test "one sale's clause doesn't change what's owed on another" {
  expect outcomes(Records { ..sold_twice(), sales: [Sale { ..to_bo(), clause: :final }, to_cy()] })
    == [:final, :seller_pays(243)]

  lenient = Sale { ..to_cy(), clause: :adjust(Adjustment { threshold: 250 }) }
  expect outcomes(Records { ..sold_twice(), sales: [to_bo(), lenient] })
    == [:seller_pays(100), :below_threshold(243, 250)]
}

test "a seller's exemption comes back to them through the later sales" {
  exempted = Bill {
    ..bill("elm", 2025, 3250),
    exemptions: [Exemption { holder: "Ann", amount: 400 }],
  }

  expect outcomes(Records { ..sold_twice(), bills: [exempted] })
    == [:buyer_pays(300), :buyer_pays(157)]
}

test "a sale is settled once, on the total for all of its years" {
  two_years = Sale {
    ..to_bo(),
    clause: :adjust(Adjustment { threshold: 150 }),
    estimates: to_bo().estimates + [Estimate { year: 2024, credit: 2900 }],
  }

  earlier = Bill { ..bill("elm", 2024, 3000), due: date("2025-08-01") }
  records = Records { parcels: [elm], sales: [two_years], bills: [earlier] }
  expect outcomes(records) == [:awaiting_bills]
  expect outcomes(Records { ..records, bills: [earlier, bill("elm", 2025, 3650)] })
    == [:seller_pays(200)]
}

test "a buyer who paid the whole parcel's bill collects the neighbor's part through the seller" {
  expect outcomes(Records {
    parcels: [elm],
    splits: [split("elm", "2025-01-01", [("east", 1), ("west", 1)])],
    sales: [sale("east", "2025-04-11", "Ann", "Bo"), sale("west", "2025-04-11", "Ann", "Cy")],
    bills: [Bill { ..bill("elm", 2025, 730), payments: [Payment { by: "Bo", amount: 730 }] }],
  }) == [:seller_pays(465), :buyer_pays(265)]
}

// Bo owns the east lot through 2025, and pays its tax. It's sold again by the due date.
fn paid_and_moved() -> Records {
  halves: List<Payment> = [Payment { by: "Bo", amount: 1825 }, Payment { by: "Ann", amount: 1825 }]
  Records {
    parcels: [elm],
    splits: [split("elm", "2010-01-01", [("east", 1), ("west", 1)])],
    sales: [
      credited(500, sale("east", "2025-04-11", "Ann", "Bo")),
      sale("east", "2026-01-01", "Bo", "Cy"),
    ],
    bills: [Bill { ..bill("elm", 2025, 3650), payments: halves }],
  }
}

test "a payment doesn't go toward a lot that the payer owns years before or after" {
  expect outcomes(paid_and_moved()) == [:exact, :exact]

  year = each(2012, 2030)
  next_door = [
    Sale { ..sale("west", "{year}-06-01", "Ann", "Bo"), id: "west", clause: :final },
    Sale { ..sale("west", "{year}-12-01", "Bo", "Ann"), clause: :final },
  ]
  expect outcomes(Records { ..paid_and_moved(), sales: paid_and_moved().sales + next_door })
    == [:exact, :exact, :final, :final]
}

test "someone who buys their old home back is credited under the new contract" {
  halves: List<Payment> = [Payment { by: "Cy", amount: 1825 }, Payment { by: "Ann", amount: 1825 }]
  expect outcomes(Records {
    parcels: [elm],
    sales: [
      Sale { ..sale("elm", "2015-06-01", "Ann", "Cy"), clause: :final },
      credited(-825, sale("elm", "2025-04-11", "Cy", "Ann")),
    ],
    bills: [Bill { ..bill("elm", 2025, 3650), due: date("2025-02-01"), payments: halves }],
  }) == [:final, :exact]
}

// Bo owns both lots for all of 2025, so nothing is owed on either sale, however Bo's bill is made
// up.
fn outcomes_for_both_lots(of: Bill) -> List<Outcome> {
  east = sale("east", "2025-01-01", "Ann", "Bo")
  outcomes(Records {
    parcels: [elm],
    splits: [split("elm", "2010-01-01", [("east", 1), ("west", 1)])],
    sales: [east, Sale { ..east, id: "west", lot: "west" }],
    bills: [bill("elm", 2024, 0), of],
  })
}

test "paying for two lots in installments leaves no cent owing" {
  half = Payment { by: "Bo", amount: 1825.01 }
  expect outcomes_for_both_lots(Bill { ..bill("elm", 2025, 3650.02), payments: [half, half] })
    == [:exact, :exact]
}

test "two exemptions that together cover two lots leave no cent owing" {
  half = Exemption { holder: "Bo", amount: 1825.01 }
  expect outcomes_for_both_lots(Bill { ..bill("elm", 2025, 0), exemptions: [half, half] })
    == [:exact, :exact]
}

test "sales and bills each have their own id" {
  expect settle(Records {
    ..sold_twice(),
    sales: [to_bo(), Sale { ..to_cy(), id: "Ann>Bo" }],
  }) fails :repeated_id(:sale, "Ann>Bo")

  same_id = Bill { ..bill("elm", 2024, 1), id: "elm-2025" }
  expect settle(Records {
    ..sold_twice(),
    bills: [bill("elm", 2025, 1), same_id],
  }) fails :repeated_id(:bill, "elm-2025")
}

test "huge amounts are settled exactly, or refused" {
  most: Amount = 46_116_860_184_273_879.03
  first_day = sale("elm", "2026-01-01", "Ann", "Bo")
  records = Records { parcels: [elm], sales: [first_day], bills: [bill("elm", 2025, most)] }
  expect outcomes(records) == [:seller_pays(most)]

  extra = credited(each(0.01, -0.01, Usd.units(Int.min_value())), first_day)
  expect settle(Records { ..records, sales: [extra] }) fails :too_much_money
}

test "exemptions and payments count toward the limit on money" {
  most: Amount = 92_233_720_368_547_758.07
  exempted = Bill {
    ..bill("elm", 2025, 1),
    exemptions: [Exemption { holder: "Ann", amount: most }],
  }

  payment = Payment { by: "Ann", amount: most }
  paid_twice = Bill { ..bill("elm", 2025, 1), payments: [payment, payment] }
  expect settle(Records {
    parcels: [elm],
    bills: [each(exempted, paid_twice)],
  }) fails :too_much_money
}

test "the first and last dates are settled, whenever the tax year starts" {
  (year, closing) = each((1000, "1000-01-01"), (9998, "9998-12-31"))
  sold = Sale { ..sale("elm", closing, "Ann", "Bo"), closing_day: each(Party.all) }
  report = settle(Records {
    parcels: [Parcel { ..elm, tax_year_starts: each(1, 12) }],
    sales: [sold],
    bills: [Bill { id: "edge", lot: "elm", year, due: date(closing), amount: 365 }],
  })

  expect report.divisions[0].lots[0].shares.all(share => share.tax == Usd(share.days.size()))
  expect letters.write(report.settlements[0]).contains("Dear Ann")
}

test "a bill for a year with no estimate adds to the total, and a credit of 0 waits for it" {
  unexpected = Bill { ..bill("elm", 2024, 3000), due: date("2025-08-01") }
  records = Records { ..sold_twice(), sales: [to_bo()] }
  expect outcomes(records) == [:seller_pays(100)]
  expect outcomes(Records { ..records, bills: records.bills + [unexpected] })
    == [:seller_pays(3100)]

  forewarned = Sale {
    ..to_bo(),
    estimates: to_bo().estimates + [Estimate { year: 2024, credit: 0 }],
  }

  expect outcomes(Records { ..records, sales: [forewarned] }) == [:awaiting_bills]
}

// Ann sells to Bo with a credit of $1,000, and the 2025 bill is $12 a day.
fn due_on(due: Str) -> Records {
  Records {
    parcels: [elm],
    sales: [credited(1000, to_bo())],
    bills: [Bill { id: "T", lot: "elm", year: 2025, due: date(due), amount: 4380 }],
  }
}

fn too_early(due: Str) -> Text {
  "bill T: it's for tax year 2025, so it can't be due on {due}, before the previous tax year began"
}

test "a due date that's years early is refused, and one that's years late isn't" {
  expect outcomes(due_on(each("2026-03-01", "2036-03-01"))) == [:seller_pays(200)]
  expect refusal(due_on("2016-03-01")) == too_early("2016-03-01")
}

test "a bill may be due from the first day of its land's previous tax year" {
  (month, day_before, first_day) =
    each((1, "2023-12-31", "2024-01-01"), (7, "2024-06-30", "2024-07-01"))
  var records = due_on(day_before)
  records.parcels[0].tax_year_starts = month
  if each(false, true) {
    records.bills[0].payments = [Payment { by: "Bo", amount: 4380 }]
  }

  expect refusal(records) == too_early(day_before)

  records.bills[0].due = date(first_day)
  expect refusal(records) is none
}

test "a bill with several faults is refused for the first: its date, exemptions, total, payers" {
  var records = sold_in_april(Bill {
    ..t25(7300, [("Di", 1)]),
    due: date("2016-08-01"),
    payments: [Payment { by: "Di", amount: 1 }],
  })

  expect settle(records) fails :due_too_early("T25", _, 2025)

  records.bills[0].due = t25().due
  expect settle(records) fails :holder_is_not_owner("T25", "Di")

  records.bills[0].exemptions = []
  expect refusal(records) == "bill T25: its payments add up to 1.00, and not to 7300.00"

  records.bills[0].payments[0].amount = 7300
  expect settle(records) fails :payer_is_not_owner("T25", "Di")

  records.bills[0].payments = [Payment { by: "Bo", amount: 7300, lot: "z" }]
  expect settle(records) fails :unknown_lot("z")
}
