// Records that are taken at their word, though a user may have meant something else. README.md
// warns of each among its limits.
import ./answers { first_letter, rows, verdict }
import ./helpers { date, p, s1, sale, sold_in_april, split, t25, transfer }
import ./records { Bill, Name, Payment, Records, Sale }

test "an exemption that's entered twice counts twice" {
  expect verdict(sold_in_april(t25(6800, [("Ann", 500), ("Ann", 500)]))) == "Ann owes Bo $923.29."
}

test "a transfer that's entered twice counts twice" {
  var records = sold_in_april(t25())
  records.sales[0].transfers = [transfer("Ann", 1800), transfer("Ann", 1800)]
  expect verdict(records) == "Bo owes Ann $1,800.00."
  expect first_letter(records).contains("This returns money that was paid.")
}

// Parcel p was split into a and b, and Ann sells only b. Each of these lots has a bill of $3,650.
fn billed_on(lots: [Name]) -> Records {
  Records {
    parcels: [p],
    splits: [split("p", "2023-06-01", [("a", 1), ("b", 1)])],
    sales: [Sale { ..s1("2025-07-01"), lot: "b" }],
    bills: lots.map(lot => Bill { ..t25(3650), id: lot, lot }),
  }
}

test "a lot's bill that's entered under the parcel's id is spread over all of the lots" {
  expect rows(billed_on(["p"])) == ["S1,b,Ann,Bo,905.00,"]
  expect rows(billed_on(["a"])) == ["S1,b,,,0.00,2025"]
  expect rows(billed_on(["a", "b"])) == ["S1,b,Ann,Bo,1810.00,"]
}

test "someone who owned a lot twice has both of their payments counted for one time" {
  half = Payment { by: "Ann", amount: 3650 }
  var records = sold_in_april(Bill { ..t25(), due: date("2025-12-01"), payments: [half, half] })
  records.sales[0].clause = :final
  records.sales.push(Sale { ..sale("p", "2025-07-01", "Bo", "Cy"), id: "S2" })
  records.sales.push(Sale { ..sale("p", "2025-10-01", "Cy", "Ann"), id: "S3" })
  expect rows(records) == ["S2,p,Bo,Cy,3620.00,", "S3,p,Cy,Ann,5460.00,"]
}
