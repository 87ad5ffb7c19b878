// Letters whose amounts are right by the records, but would mislead without a word of caution.
import ./answers { all_letters, blocks_of, first_letter, unwrapped, verdict }
import ./helpers { bill_on_p, date, p, sale, sold_in_april, split, t25, transfer, yearly }
import ./proration { settle }
import ./records { Amount, Bill, Clause, Estimate, Name, Payment, Records, Sale }

// Ann splits the parcel in 2023, and at the end of that year sells a to Bo and b to Cy.
fn neighbors(bill: Bill) -> Records {
  Records {
    parcels: [p],
    splits: [split("p", "2023-06-01", [("a", 1), ("b", 1)])],
    sales: [
      Sale { ..sale("a", "2024-01-01", "Ann", "Bo"), id: "S1" },
      Sale { ..sale("b", "2024-01-01", "Ann", "Cy"), id: "S2" },
    ],
    bills: [Bill { ..bill_on_p(2023, 7300), due: date("2023-12-01") }, bill],
  }
}

// Ann sells the whole parcel to Bo before it's split, and his exemption is more than its bill.
fn sold_whole() -> Records {
  sold = Sale {
    ..sale("p", "2023-04-01", "Ann", "Bo"),
    estimates: [Estimate { year: 2023, credit: 0 }, Estimate { year: 2025, credit: 0 }],
  }

  Records { ..neighbors(t25(3300, [("Bo", 4000)])), sales: [sold] }
}

fn check_exemptions(total: Str, amount: Str) -> Text {
  "The exemptions on bill T25, {total}, are more than the bill, {amount}. Check that they're the tax saved, and not the assessed value."
}

test "an exemption that's more than its bill is kept, and the letter asks for a check" {
  as_saved = unwrapped(first_letter(sold_in_april(t25(6800, [("Ann", 500)]))))
  expect as_saved.contains("Ann owes Bo $1,300.00.") and not as_saved.contains("Check")

  as_assessed = unwrapped(first_letter(sold_in_april(t25(6800, [("Ann", 25_000)]))))
  expect as_assessed.contains("Bo owes Ann $17,158.90.")
  expect as_assessed.contains(check_exemptions("$25,000.00", "$6,800.00"))
}

test "exemptions are added up, and have to pass the bill by a cent" {
  expect not unwrapped(first_letter(sold_in_april(t25(6800, [("Ann", 3400), ("Bo", 3400)]))))
    .contains("Check")
  expect unwrapped(first_letter(sold_in_april(t25(6800, [("Ann", 3400), ("Bo", 3400.01)]))))
    .contains(check_exemptions("$6,800.01", "$6,800.00"))
}

test "the check comes before any table, even that of the transfers" {
  var records = sold_in_april(t25(6800, [("Ann", 25_000)]))
  records.sales[0].clause = each(yearly, Clause.final)
  records.sales[0].transfers = [transfer("Bo", 100)]
  (before_tables, _) = unwrapped(first_letter(records)).cut_text("Transfers since closing")
  expect before_tables.contains(check_exemptions("$25,000.00", "$6,800.00"))
}

test "the check is asked for in a neighbor's letter too, and once however many lots it shows" {
  check = check_exemptions("$4,000.00", "$3,300.00")
  expect all_letters(neighbors(t25(3300, [("Cy", 4000)])))
      .map(letter => unwrapped(letter).count(check))
    == [1, 1]

  whole = unwrapped(first_letter(sold_whole()))
  expect whole.contains("Bill T25, lot a") and whole.contains("Bill T25, lot b")
  expect whole.count(check) == 1
}

test "the checks are asked for by year, though the bills' shares stay in the records' order" {
  var records = sold_in_april(t25(100, [("Ann", 200)]))
  records.sales[0].estimates = [Estimate { year: 2024, credit: 0 }]
  records.bills.push(bill_on_p(2024, 100, [("Ann", 200)]))
  expect verdict(records) == "Bo owes Ann $26.03."

  check = check_exemptions("$200.00", "$100.00")
  expect blocks_of(first_letter(records)).filter(block => block.starts_with("The exemptions"))
    == [check.replace("T25", "T24"), check]
  expect settle(records).divisions.map(division => division.bill.id) == ["T25", "T24"]
}

fn other_lots(difference: Str) -> Text {
  "Its owners paid {difference} than this lot's part of the bill. The difference belongs to the bill's other lots."
}

// Cy's sale is final, so Ann can't pass on to him what Bo pays for his lot.
fn letters_after_paying(payments: [(Name, Amount)]) -> List<Text> {
  listed = payments.map(((by, amount)) => Payment { by, amount })
  var records = neighbors(Bill { ..t25(), payments: listed })
  records.sales[1].clause = :final
  all_letters(records).map(unwrapped)
}

test "a letter that passes on another lot's tax says so" {
  letters = letters_after_paying([("Bo", 7300)])
  expect letters[0].contains("Ann owes Bo $3,650.00.")
  expect letters[0].contains(other_lots("$3,650.00 more"))
  expect letters[1].contains("The estimate stands, and no payment is due.")
  expect letters[1].contains(other_lots("$3,650.00 less"))
}

test "a cent of another lot's tax is pointed out, and a lot that's paid exactly isn't" {
  expect letters_after_paying([("Bo", 3650), ("Cy", 3650)])
    .all(letter => not letter.contains("Its owners"))

  letters = letters_after_paying([("Bo", 3650.01), ("Cy", 3649.99)])
  expect letters[0].contains(other_lots("$0.01 more"))
  expect letters[1].contains(other_lots("$0.01 less"))
}

test "a letter says when a neighbor's exemption lowered what its lot's owners paid" {
  (at, owed, difference) =
    each((0, "Bo owes Ann $350.00.", "$350.00 less"), (1, "Ann owes Cy $350.00.", "$350.00 more"))
  letter = unwrapped(all_letters(neighbors(t25(3300, [("Cy", 4000)])))[at])
  (earlier, for_2025) = letter.cut_text("Bill T25")
  expect earlier.contains(owed) and earlier.contains("Bill T23")
  expect not earlier.contains("Its owners")
  expect for_2025?.contains(other_lots(difference)) == true
}

test "an exemption that's spread over all of the lots leaves none overpaid" {
  expect not unwrapped(first_letter(sold_whole())).contains("Its owners")
}
