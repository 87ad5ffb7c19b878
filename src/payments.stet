// Who paid a bill to the county, and toward which lots.
import ./land { Land }
import ./money
import ./problems { Problem }
import ./records { Bill, Payment, Usd }
import ./shares { LotTax }

// Money that went toward one lot, from the owner at position `tenure` in its title.
pub data Outlay { lot: Size, tenure: Size, amount: Usd }

// Returns who paid what. An outlay's `lot` is a position in `lots`.
pub fn outlays(land: Land, bill: Bill, lots: [LotTax]) -> List<Outlay> {
  claim if succeeds { result.sum(outlay => outlay.amount) == bill.amount }
  claim if bill.payments.size == 0 and every lot in lots { land.position(lot.lot) >= 0 } {
    succeeds
  }

  if bill.payments.is_empty() {
    holders = lots.map(lot => some(land.title(lot.lot).holder_on(bill.due.day_number())))
    return spread(bill.amount, lots, holders)
  }

  paid = bill.payments.sum(payment => payment.amount)
  if paid != bill.amount { fail Problem.payments_differ(bill.id, paid, bill.amount) }

  var all = List<Outlay>()
  for payment in bill.payments {
    all.append(spread(payment.amount, lots, payers_tenures(land, bill, lots, payment)))
  }

  all
}

// Returns the payer's tenure in each lot that a payment goes toward. Those are the lots that they
// own on the due date, or if there are none, the ones that they own at any time.
fn payers_tenures(land: Land, bill: Bill, lots: [LotTax], payment: Payment) -> List<Size?> {
  due = bill.due.day_number()
  scope = land.scope(payment.lot)
  var ever = List<Size?>(), when_due = List<Size?>()
  for lot in lots {
    title = land.title(lot.lot)
    tenure = if scope.has(lot.lot) { title.tenure_of(payment.by, due) } else { none }
    ever.push(tenure)
    when_due.push(if tenure == title.holder_on(due) { tenure } else { none })
  }

  if when_due.any(tenure => tenure is not none) { return when_due }
  if ever.any(tenure => tenure is not none) { return ever }
  fail Problem.payer_is_not_owner(bill.id, payment.by)
}

// Divides an amount among the lots that have a payer, in proportion to their parts of the bill.
fn spread(amount: Usd, lots: [LotTax], payers: [Size?]) -> List<Outlay> {
  require payers.size == lots.size
  claim result.sum(outlay => outlay.amount) == amount

  stakes = List.filled_by(lots.size, at => payers[at].map(_ => lots[at].amount()))
  parts = money.spread(amount, stakes)
  var found = List<Outlay>()
  for at, part in parts {
    if payers[at] is some(tenure) { found.push(Outlay { lot: at, tenure, amount: part }) }
  }

  found
}
