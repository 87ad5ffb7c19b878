// A real bill, divided among the lots that it covers and their owners.
import ./days { Span }
import ./land { Land }
import ./money
import ./payments { Outlay }
import ./problems { Problem }
import ./records { Bill, Exemption, Name, Usd }
import ./shares { LotTax }

pub type Division { pub readonly bill: Bill, pub readonly lots: List<LotTax> }
  // The shares add up to the bill, to the cent.
  claim @lots.sum(lot => lot.total()) == @bill.amount.units

  // So does what the owners are credited with paying.
  claim @lots.sum(lot => lot.paid()) == @bill.amount.units

  // What's taken off a person's tax is their own exemptions, in full, and nobody else's.
  claim every person: Name {
    @lots.sum(lot => lot.relief(person)) == held_by(@bill.exemptions, person)
  }

spec fn held_by(exemptions: [Exemption], person: Name) -> Int {
  exemptions.sum(exemption => if exemption.holder == person { exemption.amount.units } else { 0 })
}

pub fn divide(land: Land, bill: Bill) -> Division {
  proved require land.is_forest()
  claim if succeeds { result.bill == bill }

  whole = land.find(bill.lot)
  year = days.tax_year(bill.year, land.lots[whole].tax_year_starts)

  // A split that comes after the year is over and paid for mustn't move a cent of this bill.
  as_of = max(year.end - 1, bill.due.day_number())

  // The tax is divided as if nobody had an exemption, so that one can't lower another owner's
  // share.
  full_tax = bill.amount + bill.exemptions.sum(exemption => exemption.amount)
  var lots = land.apportion(whole, full_tax, as_of).map(portion => {
    lot = land.lots[portion.lot]
    LotTax.divide(lot.name, lot.title, year, portion.tax)
  })

  for at, exemption in bill.exemptions {
    invariant lots.sum(lot => lot.total())
      == full_tax.units - bill.exemptions[..at].sum(done => done.amount.units)
    invariant every person: Name {
      lots.sum(lot => lot.relief(person)) == held_by(bill.exemptions[..at], person)
    }

    scope = land.scope(exemption.lot)
    stakes = lots.map(lot => if scope.has(lot.lot) { lot.tax_of(exemption.holder) } else { none })
    if stakes.all(stake => stake is none) {
      fail Problem.holder_is_not_owner(bill.id, exemption.holder)
    }

    exempt(edit lots, exemption, stakes)
  }

  credit_payers(edit lots, payments.outlays(land, bill, lots))

  Division { bill, lots }
}

fn exempt(edit lots: List<LotTax>, exemption: Exemption, stakes: [Usd?]) {
  require stakes.size == lots.size
  claim lots.sum(lot => lot.paid()) == (old lots).sum(lot => lot.paid())
  claim lots.sum(lot => lot.total()) == (old lots).sum(lot => lot.total()) - exemption.amount.units
  claim every person: Name {
    lots.sum(lot => lot.relief(person))
      == (old lots).sum(lot => lot.relief(person))
        + if person == exemption.holder { exemption.amount.units } else { 0 }
  }

  parts = money.spread(exemption.amount, stakes)
  for at, part in parts {
    invariant lots.sum(lot => lot.total())
      == (old lots).sum(lot => lot.total()) - parts[..at].sum().units
    invariant every person: Name {
      lots.sum(lot => lot.relief(person))
        == (old lots).sum(lot => lot.relief(person))
          + if person == exemption.holder { parts[..at].sum().units } else { 0 }
    }

    if part != 0 { lots[at].exempt(exemption.holder, part) }
  }
}

fn credit_payers(edit lots: List<LotTax>, outlays: [Outlay]) {
  claim lots.sum(lot => lot.paid())
    == (old lots).sum(lot => lot.paid()) + outlays.sum(outlay => outlay.amount.units)
  claim lots.sum(lot => lot.total()) == (old lots).sum(lot => lot.total())
  claim every person: Name {
    lots.sum(lot => lot.relief(person)) == (old lots).sum(lot => lot.relief(person))
  }

  for outlay in outlays { lots[outlay.lot].pay(outlay.tenure, outlay.amount) }
}
