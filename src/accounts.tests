import ./bills
import ./helpers { bill, date, elm, sale, split }
import ./records { Bill, Estimate, Parcel, Records }

// Lists the last sale's accounts, as "year: true credit less estimate, unbilled lots".
fn figures(records: Records) -> List<Text> {
  land = Land.new(records)
  divisions = records.bills.map(each_bill => bills.divide(land, each_bill))
  books = Books.new(divisions, Coverage.new(land, records.bills))
  books.accounts(land, records.sales[records.sales.size - 1]).map(account => {
    "{account.year}: {account.true_credit()} less {account.estimate}, [{account.unbilled.join(" ")}]"
  })
}

fn to_bo(estimates: [Estimate] = []) -> Sale {
  Sale { ..sale("elm", "2025-04-11", "Ann", "Bo"), estimates }
}

test "the seller owes for their days if the buyer pays, and is owed for the rest if not" {
  records = Records { parcels: [elm], sales: [to_bo([Estimate { year: 2025, credit: 900 }])] }
  expect figures(Records { ..records, bills: [bill("elm", 2025, 3650)] })
    == ["2025: 1000.00 less 900.00, []"]

  in_advance = Bill { ..bill("elm", 2025, 3650), due: date("2025-02-01") }
  expect figures(Records { ..records, bills: [in_advance] }) == ["2025: -2650.00 less 900.00, []"]
}

test "a second seller answers for the first seller's days too" {
  sales: List<Sale> = [to_bo(), sale("elm", "2025-09-01", "Bo", "Cy")]
  expect figures(Records { parcels: [elm], sales, bills: [bill("elm", 2025, 3650)] })
    == ["2025: 2430.00 less 0.00, []"]
}

test "a year with no estimate counts only if one side paid the other's tax" {
  late = Bill { ..bill("elm", 2024, 3000), due: date("2025-08-01") }
  all: List<Bill> = [bill("elm", 2026, 1), late, bill("elm", 2023, 1)]
  expect figures(Records { parcels: [elm], sales: [to_bo()], bills: all })
    == ["2024: 3000.00 less 0.00, []", "2025: 0.00 less 0.00, [elm]"]
}

test "a sale waits for the tax year of the seller's last day" {
  parcels: List<Parcel> = [Parcel { ..elm, tax_year_starts: 7 }]
  on_the_first = sale("elm", "2025-07-01", "Ann", "Bo")
  expect figures(Records { parcels, sales: [on_the_first] }) == ["2024: 0.00 less 0.00, [elm]"]
  expect figures(Records { parcels, sales: [Sale { ..on_the_first, closing_day: :seller }] })
    == ["2025: 0.00 less 0.00, [elm]"]
}

test "a sale of the whole parcel gathers the bills of its lots" {
  halved = split("elm", "2025-06-01", [("east", 1), ("west", 1)])
  records = Records {
    parcels: [elm],
    splits: [halved],
    sales: [to_bo()],
    bills: [bill("east", 2025, 365)],
  }

  expect figures(records) == ["2025: 100.00 less 0.00, [west]"]
  expect figures(Records { ..records, bills: records.bills + [bill("west", 2025, 730)] })
    == ["2025: 300.00 less 0.00, []"]
}

test "a sale has one estimate for a year" {
  estimate = Estimate { year: 2025, credit: 900 }
  expect figures(Records {
    parcels: [elm],
    sales: [to_bo([estimate, estimate])],
  }) fails :estimated_twice("Ann>Bo", 2025)
}
