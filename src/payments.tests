import ./bills
import ./helpers { bill, date, elm, sale, split }
import ./records { Date, Exemption, Records, Sale }

// Ann sells two lots to Bo, who sells one of them on to Cy.
fn who_paid(of: Bill) -> List<Text> {
  land = Land.new(Records {
    parcels: [elm],
    splits: [split("elm", "2025-01-01", [("a", 1), ("b", 1), ("c", 2)])],
    sales: [
      sale("b", "2025-04-11", "Ann", "Bo"),
      sale("c", "2025-04-11", "Ann", "Bo"),
      sale("c", "2026-03-01", "Bo", "Cy"),
    ],
  })

  bills.divide(land, of).lots.flat_map(lot => {
    lot.shares.filter(share => share.paid != 0).map(share => "{lot.lot} {share.owner} {share.paid}")
  })
}

fn paid(payments: [Payment]) -> Bill { Bill { ..bill("elm", 2025, 400), payments } }

test "each lot's part is paid by its deed's holder on the due date, unless the bill says otherwise" {
  expect who_paid(paid([])) == ["a Ann 100.00", "b Bo 100.00", "c Cy 200.00"]
  expect who_paid(Bill { ..paid([]), due: date("2026-02-28") })
    == ["a Ann 100.00", "b Bo 100.00", "c Bo 200.00"]
}

test "a neighbor's part isn't lowered by an exemption" {
  exemptions: List<Exemption> = [Exemption { holder: "Ann", amount: 40, lot: "a" }]
  expect who_paid(Bill { ..bill("elm", 2025, 360), exemptions })
    == ["a Ann 60.00", "b Bo 100.00", "c Cy 200.00"]
}

test "a lot whose part is below zero pays nothing, and the others pay the bill" {
  exemptions: List<Exemption> = [Exemption { holder: "Ann", amount: 130, lot: "a" }]
  expect who_paid(Bill { ..bill("elm", 2025, 270), exemptions }) == ["b Bo 90.00", "c Cy 180.00"]
}

test "a payment goes toward the payer's lots on the due date, or the lot that it names" {
  by_bo = Payment { by: "Bo", amount: 100 }
  expect who_paid(paid([by_bo, Payment { ..by_bo, by: "Ann" }, Payment { by: "Cy", amount: 200 }]))
    == ["a Ann 100.00", "b Bo 100.00", "c Cy 200.00"]
  uneven = paid([Payment { by: "Bo", amount: 150 }, Payment { by: "Ann", amount: 250 }])
  expect who_paid(uneven) fails :payment_cannot_be_placed("elm-2025", "Bo")
  expect who_paid(paid([Payment { by: "Bo", amount: 400, lot: "c" }])) == ["c Bo 400.00"]
}

test "a later owner may pay a bill that's overdue" {
  by_ann = Payment { by: "Ann", amount: 100, lot: "a" }
  overdue = Bill { ..paid([by_ann, Payment { by: "Bo", amount: 300 }]), due: date("2025-02-01") }
  expect who_paid(overdue) == ["a Ann 100.00", "b Bo 100.00", "c Bo 200.00"]

  all_by_bo = Bill { ..overdue, payments: [Payment { by: "Bo", amount: 400 }] }
  expect who_paid(all_by_bo) fails :payment_cannot_be_placed("elm-2025", "Bo")
}

test "a payer who owned a lot twice is credited for the last time that they took it by the due date" {
  land = Land.new(Records {
    parcels: [elm],
    sales: [
      sale("elm", "2025-04-11", "Ann", "Bo"),
      sale("elm", "2025-06-01", "Bo", "Cy"),
      sale("elm", "2025-09-01", "Cy", "Bo"),
    ],
  })

  by_bo = paid([Payment { by: "Bo", amount: 400 }])
  for (due, bought_by) in [
    ("2025-04-10", "Ann>Bo"),
    ("2025-08-31", "Ann>Bo"),
    ("2025-09-01", "Cy>Bo"),
  ] {
    shares = bills.divide(land, Bill { ..by_bo, due: date(due) }).lots[0].shares
    expect shares.first_where(share => share.paid == 400)?.sale == bought_by
  }
}

test "a lot counts toward a payment from the tax year's first day to its last, or to the due date" {
  (due, bought, sold, counts) = each(
    ("2025-06-01", "2024-06-01", "2025-01-01", false),
    ("2025-06-01", "2024-06-01", "2025-01-02", true),
    ("2025-06-01", "2025-12-31", "2027-01-01", true),
    ("2025-06-01", "2026-01-01", "2027-01-01", false),
    ("2026-03-01", "2026-02-01", "2026-03-01", true),
    ("2026-03-01", "2026-03-02", "2027-01-01", false),
    ("2024-11-01", "2024-06-01", "2024-11-01", false),
    ("2024-11-01", "2024-11-02", "2024-12-01", true),
  )

  // Bo owns lot a for a month of the year, and never owns either lot on the due date.
  land = Land.new(Records {
    parcels: [elm],
    splits: [split("elm", "2020-01-01", [("a", 1), ("b", 1)])],
    sales: [
      sale("a", "2025-04-01", "Ann", "Bo"),
      sale("a", "2025-05-01", "Bo", "Cy"),
      sale("b", bought, "Ann", "Bo"),
      sale("b", sold, "Bo", "Cy"),
    ],
  })

  by_bo = Bill { ..paid([Payment { by: "Bo", amount: 400 }]), due: date(due) }
  expect bills.divide(land, by_bo).lots[1].shares[1].paid == if counts { 200 } else { 0 }
}

test "a payer who only owned the land at some other time is still credited" {
  by_bo = Bill { ..bill("c", each(2020, 2030), 400), payments: [Payment { by: "Bo", amount: 400 }] }
  expect who_paid(by_bo) == ["c Bo 400.00"]
}

test "payments have to come from owners, and add up to the bill" {
  expect who_paid(paid([Payment { by: "Bo", amount: 399.99 }])) fails :payments_differ(
    "elm-2025",
    399.99,
    400,
  )
  expect who_paid(paid([Payment { by: "Di", amount: 400 }])) fails :payer_is_not_owner(
    "elm-2025",
    "Di",
  )
  expect who_paid(paid([Payment { by: "Cy", amount: 400, lot: "a" }])) fails :payer_is_not_owner(
    "elm-2025",
    "Cy",
  )
}

// Three people trade three lots among themselves for up to eight years, so most own several lots,
// and own them more than once. Each trade is on the first of a month.
type OneOfThree = Int where 0 <= it <= 2
type Month = Int where 0 <= it <= 95
data Trade { lot: OneOfThree, buyer: OneOfThree, month: Month }
type Trades = List<Trade> where it.size <= 16

const traders: List<Name> = ["Ann", "Bo", "Cy"]

fn first_of(month: Month) -> Date {
  date("{2021 + month / 12}-{(month % 12 + 1).zero_pad(2)}-01")
}

fn traded(trades: Trades) -> Records {
  var owners = List.filled(3, traders[0]), sales = List<Sale>()
  for at, trade in trades.sorted_by(trade => trade.month) {
    buyer = traders[trade.buyer]
    if buyer == owners[trade.lot] { continue }
    sold = sale(["a", "b", "c"][trade.lot], "{first_of(trade.month)}", owners[trade.lot], buyer)
    sales.push(Sale { ..sold, id: "{at}" })
    owners[trade.lot] = buyer
  }

  splits = [split("elm", "2020-01-01", [("a", 1), ("b", 1), ("c", 2)])]
  Records { parcels: [elm], splits, sales }
}

// Says whether the owner at this position in a lot's title had its deed at some time from `first`
// to `last`.
fn Records.has_deed(self, lot: Name, at: Int, first: Date, last: Date) -> Bool {
  sales = @sales.filter(sold => sold.lot == lot)
  sales.count(sold => sold.closing <= first) <= at
    and at <= sales.count(sold => sold.closing <= last)
}

fn Records.owned_by(self, person: Name, lots: [LotTax], first: Date, last: Date) -> List<LotTax> {
  lots.filter(lot => {
    List
      .filled_by(lot.shares.size, at => at)
      .any(at => lot.shares[at].owner == person and @has_deed(lot.lot, at, first, last))
  })
}

// Lists the payments that a lot is credited with, naming the lot.
fn payments_on(lot: LotTax) -> List<Payment> {
  payers = lot.shares.filter(share => share.paid != 0)
  payers.map(share => Payment { by: share.owner, amount: share.paid, lot: lot.lot })
}

test "an owner's payment is never credited to a time that has nothing to do with the bill" (
  trades: Trades,
  due: Month,
) {
  records = traded(trades)
  land = Land.new(records)
  for year in 2021..=2028 {
    plain = Bill { ..bill("elm", year, 400), due: first_of(due) }
    if plain.due.year < year - 1 {
      expect bills.divide(land, plain) fails :due_too_early(_, _, _)
      continue
    }

    first = min(date("{year}-01-01"), plain.due)
    last = max(date("{year}-12-31"), plain.due)
    lots = bills.divide(land, plain).lots
    for by in traders {
      possible = records.owned_by(by, lots, first, last)
      if possible.is_empty() { continue }

      // They pay for their own lots, or for all three, and name none.
      when_due = records.owned_by(by, lots, plain.due, plain.due)
      own = if when_due.is_empty() { possible } else { when_due }
      others = lots.filter(lot => not own.has(lot)).flat_map(payments_on)
      for_own = Bill {
        ..plain,
        payments: others + [Payment { by, amount: own.sum(lot => lot.amount()) }],
      }

      for_all = Bill { ..plain, payments: [Payment { by, amount: 400 }] }
      var accepted: List<Bill> = [for_own]
      if possible.size == 1 or own.size == 3 {
        accepted.push(for_all)
      } else {
        expect bills.divide(land, for_all) fails :payment_cannot_be_placed(_, _)
      }

      for lot in accepted.flat_map(of => bills.divide(land, of).lots) {
        for at, share in lot.shares {
          expect share.paid == 0 or records.has_deed(lot.lot, at, first, last)
        }
      }
    }
  }
}
