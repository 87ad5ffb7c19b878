import ./helpers { bill, date, elm, sale, split }
import ./records { Amount, Parcel, Records }

// Lists each share that has any days, as "lot owner days amount".
fn shares_of(records: Records, of: Bill) -> List<Text> {
  divide(Land.new(records), of).lots.flat_map(lot => {
    lot.shares
      .filter(share => share.days.size() > 0)
      .map(share => "{lot.lot} {share.owner} {share.days.size()} {share.amount()}")
  })
}

// Ann keeps the house, and sells the field to Bo.
fn field_sold() -> Records {
  Records {
    parcels: [elm],
    splits: [split("elm", "2025-04-01", [("house", 3), ("field", 1)])],
    sales: [sale("field", "2025-04-11", "Ann", "Bo")],
  }
}

test "a bill for the whole parcel is divided by lot, and then by day" {
  expect shares_of(field_sold(), bill("elm", 2025, 14_600))
    == ["house Ann 365 10950.00", "field Ann 100 1000.00", "field Bo 265 2650.00"]
}

test "a new lot's own bill covers the days before the split too" {
  expect shares_of(field_sold(), bill("field", 2025, 365))
    == ["field Ann 100 100.00", "field Bo 265 265.00"]
}

test "a split counts if it comes by the end of the year or by the due date" {
  expect shares_of(field_sold(), Bill { ..bill("elm", 2025, 400), due: date("2025-01-15") }).size
    == 3
  expect shares_of(field_sold(), Bill { ..bill("elm", 2024, 400), due: date("2025-04-01") })
    == ["house Ann 366 300.00", "field Ann 366 100.00"]
  expect shares_of(field_sold(), Bill { ..bill("elm", 2024, 400), due: date("2025-03-31") })
    == ["elm Ann 366 400.00"]
}

test "a new lot keeps its parcel's tax year" {
  fiscal = Records { ..field_sold(), parcels: [Parcel { ..elm, tax_year_starts: 7 }] }
  expect shares_of(fiscal, bill("field", 2024, 365))
    == ["field Ann 284 284.00", "field Bo 81 81.00"]

  early = Bill { ..bill("field", 2024, 365), due: date("2023-06-30") }
  expect shares_of(fiscal, early) fails :due_too_early("field-2024", _, 2024)
}

test "a bill has to be for known land" {
  expect shares_of(field_sold(), bill("oak", 2025, 1)) fails :unknown_lot("oak")
}

fn exempted(amount: Amount, exemptions: [Exemption]) -> Bill {
  Bill { ..bill("elm", 2025, amount), exemptions }
}

fn sold_to_bo(closing: Str) -> Records {
  Records { parcels: [elm], sales: [sale("elm", closing, "Ann", "Bo")] }
}

test "an exemption lowers only its holder's share" {
  homestead = Exemption { holder: "Ann", amount: 400 }
  veteran = Exemption { holder: "Bo", amount: 50 }
  records = sold_to_bo("2025-04-11")
  expect shares_of(records, exempted(3250, [homestead]))
    == ["elm Ann 100 600.00", "elm Bo 265 2650.00"]
  expect shares_of(records, exempted(3150, [veteran, homestead, veteran]))
    == ["elm Ann 100 600.00", "elm Bo 265 2550.00"]
}

test "the holder keeps an exemption that's more than their tax" {
  expect shares_of(
    sold_to_bo("2025-01-11"),
    exempted(3250, [Exemption { holder: "Ann", amount: 400 }]),
  ) == ["elm Ann 10 -300.00", "elm Bo 355 3550.00"]
}

test "an exemption follows its holder's tax across lots, unless it names one" {
  homestead = Exemption { holder: "Ann", amount: 1195 }
  expect shares_of(field_sold(), exempted(13_405, [homestead]))
    == ["house Ann 365 9855.00", "field Ann 100 900.00", "field Bo 265 2650.00"]
  expect shares_of(field_sold(), exempted(13_405, [Exemption { ..homestead, lot: "house" }]))
    == ["house Ann 365 9755.00", "field Ann 100 1000.00", "field Bo 265 2650.00"]
}

test "an exemption is spread over both of the times that its holder owned a lot" {
  bought_back = Records {
    ..field_sold(),
    sales: field_sold().sales + [sale("field", "2025-09-01", "Bo", "Ann")],
  }

  // It's a tenth of Ann's tax.
  homestead = Exemption { holder: "Ann", amount: 1317 }
  expect shares_of(bought_back, exempted(13_283, [homestead])) == [
    "house Ann 365 9855.00",
    "field Ann 100 900.00",
    "field Bo 143 1430.00",
    "field Ann 122 1098.00",
  ]
}

test "an exemption's holder has to own that land in the year" {
  expect shares_of(
    sold_to_bo("2025-01-01"),
    exempted(1, [Exemption { holder: "Ann", amount: 1 }]),
  ) fails :holder_is_not_owner("elm-2025", "Ann")
  expect shares_of(
    field_sold(),
    exempted(1, [Exemption { holder: "Bo", amount: 1, lot: "house" }]),
  ) fails :holder_is_not_owner("elm-2025", "Bo")
}
