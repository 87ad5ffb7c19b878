import ./answers { rows }
import ./helpers { bill, date, sale, split, together, transfer, two_credits, yearly }
import ./records { Adjustment, Bill, Estimate, Records, Sale }

test "a sale with a balance is listed with who pays whom, until it's paid" {
  expect rows(two_credits(together)) == ["S1,p,Ann,Bo,1880.00,"]
  expect rows(two_credits(together, [transfer("Ann", 1880)])) == []
  expect rows(two_credits(together, [transfer("Ann", 2000)])) == ["S1,p,Bo,Ann,120.00,"]
}

test "a sale that waits is listed with its years, with or without a balance" {
  expect rows(two_credits(together, billed: 1)) == ["S1,p,,,0.00,2025"]
  expect rows(two_credits(yearly, billed: 1)) == ["S1,p,Ann,Bo,1700.00,2025"]
  expect rows(
    two_credits(yearly, [transfer("Ann", 1700), transfer("Ann", 300, each(none, 2025))], billed: 0)
  ) == ["S1,p,,,0.00,2024 2025"]
}

test "a final sale is never listed" {
  expect rows(two_credits(:final, [transfer("Ann", 100)], billed: each(0, 1, 2))) == []
}

test "a year waits for all of a sale's land, and one sale's transfer changes no other row" {
  var records = two_credits(yearly, billed: 1)
  records.splits = [split("p", "2025-06-01", [("a", 1), ("b", 1)])]
  records.sales.push(Sale {
    ..sale("b", "2025-07-01", "Bo", "Cy"),
    id: "S2",
    clause: :adjust(Adjustment { settle: :yearly }),
    estimates: [Estimate { year: 2025, credit: 1800 }],
  })

  records.bills.push(Bill { ..bill("a", 2025, 3650), due: date("2026-08-01") })
  expect rows(records) == ["S1,p,Ann,Bo,1700.00,2025", "S2,b,Bo,Cy,3660.00,2025"]

  records.bills.push(Bill { ..bill("b", 2025, 3650), due: date("2026-08-01") })
  expect rows(records) == ["S1,p,Ann,Bo,1880.00,", "S2,b,Bo,Cy,3670.00,"]
  expect rows(Records { ..records, sales: records.sales.reversed() })
    == ["S2,b,Bo,Cy,3670.00,", "S1,p,Ann,Bo,1880.00,"]

  records.sales[0].transfers = [transfer("Ann", 1880)]
  expect rows(records) == ["S2,b,Bo,Cy,3670.00,"]
}

test "just the fields that hold a comma or a quote mark are quoted" {
  var records = two_credits(together)
  records.sales[0].buyer = `Diaz, "Bo"`
  expect rows(records) == [`S1,p,Ann,"Diaz, ""Bo""",1880.00,`]

  records.parcels[0].id = `5"`
  records.sales[0] = Sale { ..records.sales[0], id: "S,1", lot: `5"` }
  records.bills = []
  expect rows(records) == [`"S,1","5""",,,0.00,2024 2025`]

  plain = each(" Bo ", "O'Neil; Zoë", "=Bo", "\u{feff}Bo")
  expect field(plain) == plain
}
