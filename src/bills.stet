// A real bill, divided among the lots that it covers and their owners.
import time
import ./days { Span }
import ./entries { Entry, cents_of, pooled }
import ./guesses
import ./land { Land }
import ./money
import ./payments { Outlay, pooled_payments }
import ./problems { Problem }
import ./records { Bill, Date, Exemption, Name, Usd, Year }
import ./shares { LotTax }

pub type Division {
  pub readonly bill: Bill,
  pub readonly exempted: Usd,  // The total of its exemptions, on all of its lots.
  pub readonly lots: List<LotTax>,
}
  claim @bill.amount.units + @exempted.units == full_cents(@bill)

  // The shares add up to the bill, to the cent.
  claim @lots.sum(lot => lot.total()) == @bill.amount.units

  // So does what the owners are credited with paying.
  claim @lots.sum(lot => lot.paid()) == @bill.amount.units

  // Each person is credited with just their own payments, if the bill lists any.
  claim if @bill.payments.size > 0 {
    every person: Name {
      @lots.sum(lot => lot.paid_by(person)) == payments.listed(@bill.payments, person)
    }
  }

  // If it doesn't, each lot's own part is paid, so long as no lot's part is below zero.
  claim if @bill.payments.size == 0 and every lot in @lots { lot.total() >= 0 } {
    every lot in @lots { lot.paid() == lot.total() }
  }

  // What's taken off a person's tax is their own exemptions, in full, and nobody else's.
  claim every person: Name {
    @lots.sum(lot => lot.relief(person)) == held_by(@bill.exemptions, person)
  }

  // A share is only lowered if its owner holds an exemption, and it's never raised.
  claim every lot in @lots { lot.exempts_only(@bill.exemptions) }

spec fn held_by(exemptions: [Exemption], person: Name) -> Int {
  exemptions.sum(exemption => if exemption.holder == person { exemption.amount.units } else { 0 })
}

// Says whether the lots are the bill's land, each just once, in its tax year and with their owners.
internal spec fn Division.is_of(self, land: Land) -> Bool {
  is_land_of(@lots, @bill.lot, @bill.year, @bill.due, land)
}

// Says whether the bill, before exemptions, is divided among the lots by their weights.
internal spec fn Division.goes_by_weight(self, land: Land) -> Bool {
  any tax: Usd {
    tax.units == full_cents(@bill) and are_weighted(@lots, @bill.lot, tax, land)
  }
}

// Says whether only whoever holds each lot's deed on the due date is credited with paying anything.
internal spec fn Division.is_paid_when_due(self, land: Land) -> Bool {
  every lot in @lots {
    every at, share in lot.shares {
      share.paid == 0 or payments.has_deed_when_due(land, @bill, lot.lot, at)
    }
  }
}

// Says whether a bill is due more than twelve months before its land's tax year begins.
pub spec fn is_due_too_early(bill: Bill, land: Land) -> Bool {
  land.lots.get(land.position(bill.lot)) is some(lot)
    and 12 * (bill.year - bill.due.year) + lot.tax_year_starts - bill.due.month > 12
}

spec fn is_land_of(lots: [LotTax], billed: Name, year: Year, due: Date, land: Land) -> Bool {
  opaque
  whole = land.position(billed)
  0 <= whole < land.lots.size
    and (every lot in lots {
      lot.year.is_tax_year(year, land.lots[whole].tax_year_starts)
        and land.is_piece(land.position(lot.lot), whole, max(lot.year.end - 1, due.day_number()))
        and lot.follows(land.lots[land.position(lot.lot)].title)
    })
    and every ground in 0..land.lots.size {
      if land.is_ground(ground) {
        lots.count(lot => land.contains(land.position(lot.lot), ground))
          == if land.contains(whole, ground) { 1 } else { 0 }
      }
    }
}

spec fn are_weighted(lots: [LotTax], billed: Name, tax: Usd, land: Land) -> Bool {
  every lot in lots {
    land.is_fair_part(lot.tax, land.position(lot.lot), land.position(billed), tax)
  }
}

// Returns what the bill would be if nobody had an exemption.
spec fn full_cents(bill: Bill) -> Int {
  bill.amount.units + bill.exemptions.sum(exemption => exemption.amount.units)
}

spec fn are_taxed_as(lots: [LotTax], others: [LotTax]) -> Bool {
  lots.size == others.size and every at, lot in lots { lot.is_taxed_as(others[at]) }
}

pub fn divide(land: Land, bill: Bill) -> Division {
  proved require land.is_forest()
  claim if succeeds { result.bill == bill and result.is_of(land) }
  claim if succeeds { result.goes_by_weight(land) }
  claim if succeeds { not is_due_too_early(bill, land) }
  claim if succeeds and bill.payments.size == 0 { result.is_paid_when_due(land) }
  claim if succeeds and bill.payments.size > 0 {
    guesses.add_up(pooled_payments(bill.payments), land, bill.due, result.lots)
  }

  // Of the exemptions, only their total bears on the tax for anyone's days.
  claim if succeeds {
    any tax: Usd {
      tax.units == full_cents(bill)
        and before_exemptions(land, bill.lot, bill.year, bill.due, tax) returns plain
        and are_taxed_as(result.lots, plain)
    }
  }

  // A plain bill for known land is only refused for being due too early.
  claim if bill.exemptions.size == 0 and bill.payments.size == 0 {
    fails == (land.position(bill.lot) < 0 or is_due_too_early(bill, land))
  }

  check_due_date(land, bill)

  // The tax is divided as if nobody had an exemption, so that one can't lower another owner's
  // share.
  exempted = bill.exemptions.sum(exemption => exemption.amount)
  full_tax = bill.amount + exempted
  var lots = before_exemptions(land, bill.lot, bill.year, bill.due, full_tax)
  spec plain = lots
  exemptions = pooled_exemptions(bill.exemptions)
  for at, exemption in exemptions {
    invariant are_taxed_as(lots, plain)
    invariant every lot in lots {
      every share in lot.shares { share.paid == 0 }
    }

    invariant every lot in lots { lot.exempts_only(bill.exemptions) }
    invariant lots.sum(lot => lot.total())
      == full_tax.units - exemptions[..at].sum(done => done.amount.units)
    invariant every person: Name {
      lots.sum(lot => lot.relief(person)) == cents_of(exemptions[..at], person)
    }

    scope = land.scope(exemption.lot)
    stakes = lots.map(lot => if scope.has(lot.lot) { lot.tax_of(exemption.person) } else { none })
    if stakes.all(stake => stake is none) {
      fail holder_without_days(land, bill, lots.filter(lot => scope.has(lot.lot)), exemption.person)
    }

    exempt(edit lots, exemption, stakes)
  }

  proof same_land(lots, plain, bill.lot, bill.year, bill.due, land)
  prove every lot in lots { lot.paid() == 0 }
  prove every person: Name { lots.sum(lot => lot.paid_by(person)) == 0 }
  spec unpaid = lots
  credit_payers(edit lots, payments.outlays(land, bill, lots))

  proof guesses.same_guesses(pooled_payments(bill.payments), land, bill.due, lots, unpaid)
  prove if bill.payments.size > 0 {
    guesses.add_up(pooled_payments(bill.payments), land, bill.due, lots)
  }

  proof same_land(lots, plain, bill.lot, bill.year, bill.due, land)
  Division { bill, exempted, lots }
}

// The due date decides who paid, so a mistyped year can reverse who owes. There's no latest date,
// since a bill can be paid years late.
fn check_due_date(land: Land, bill: Bill) {
  claim fails == (land.position(bill.lot) < 0 or is_due_too_early(bill, land))

  month = land.lots[land.find(bill.lot)].tax_year_starts
  earliest = time.Date { year: bill.year - 1, month, day: 1 }
  if bill.due < earliest { fail Problem.due_too_early(bill.id, bill.due, bill.year) }
}

// Says why an exemption's holder has no day on these lots, since they may have had the deed.
fn holder_without_days(land: Land, bill: Bill, lots: [LotTax], holder: Name) -> Problem {
  if lots.any(lot => land.title(lot.lot).has_deed_in(holder, lot.year)) {
    :holder_lacks_possession(bill.id, holder)
  } else {
    :holder_is_not_owner(bill.id, holder)
  }
}

fn before_exemptions(
  land: Land,
  billed: Name,
  tax_year: Year,
  due: Date,
  tax: Usd,
) -> List<LotTax> {
  proved require land.is_forest()
  claim fails == (land.position(billed) < 0)
  claim if succeeds { is_land_of(result, billed, tax_year, due, land) }
  claim if succeeds { are_weighted(result, billed, tax, land) }
  claim if succeeds { result.sum(lot => lot.total()) == tax.units }
  claim if succeeds {
    every lot in result {
      every share in lot.shares { share.exemption == 0 and share.paid == 0 }
    }
  }

  whole = land.find(billed)
  year = days.tax_year(tax_year, land.lots[whole].tax_year_starts)

  // A split that comes after the year is over and paid for mustn't move a cent of this bill.
  as_of = max(year.end - 1, due.day_number())
  portions = land.apportion(whole, tax, as_of)
  lots = portions.map(portion => {
    lot = land.lots[portion.lot]
    LotTax.divide(lot.name, lot.title, year, portion.tax)
  })

  prove every at, lot in lots { land.position(lot.lot) == Int(portions[at].lot) }
  lots
}

fn pooled_exemptions(exemptions: [Exemption]) -> List<Entry> {
  claim result.sum(sum => sum.amount.units) == exemptions.sum(held => held.amount.units)
  claim every person: Name { cents_of(result, person) == held_by(exemptions, person) }
  claim every sum in result {
    any held in exemptions { held.holder == sum.person }
  }

  pooled(exemptions.map(held => Entry { person: held.holder, amount: held.amount, lot: held.lot }))
}

fn exempt(edit lots: List<LotTax>, exemption: Entry, stakes: [Usd?]) {
  require stakes.size == lots.size
  claim are_taxed_as(lots, old lots)
  claim every at, lot in lots { lot.exempts_more((old lots)[at], exemption.person) }
  claim lots.sum(lot => lot.paid()) == (old lots).sum(lot => lot.paid())
  claim lots.sum(lot => lot.total()) == (old lots).sum(lot => lot.total()) - exemption.amount.units
  claim every person: Name {
    lots.sum(lot => lot.relief(person))
      == (old lots).sum(lot => lot.relief(person))
        + if person == exemption.person { exemption.amount.units } else { 0 }
  }

  parts = money.spread(exemption.amount, stakes)
  for at, part in parts {
    invariant lots.sum(lot => lot.total())
      == (old lots).sum(lot => lot.total()) - parts[..at].sum().units
    invariant every person: Name {
      lots.sum(lot => lot.relief(person))
        == (old lots).sum(lot => lot.relief(person))
          + if person == exemption.person { parts[..at].sum().units } else { 0 }
    }

    if part != 0 { lots[at].exempt(exemption.person, part) }
  }
}

fn credit_payers(edit lots: List<LotTax>, outlays: [Outlay]) {
  claim are_taxed_as(lots, old lots)
  claim every at, lot in lots {
    every nth, share in lot.shares { share.exemption == (old lots)[at].shares[nth].exemption }
  }

  claim lots.sum(lot => lot.paid())
    == (old lots).sum(lot => lot.paid()) + outlays.sum(outlay => outlay.amount.units)
  claim lots.sum(lot => lot.total()) == (old lots).sum(lot => lot.total())
  claim every person: Name {
    lots.sum(lot => lot.relief(person)) == (old lots).sum(lot => lot.relief(person))
  }

  claim every person: Name {
    lots.sum(lot => lot.paid_by(person))
      == (old lots).sum(lot => lot.paid_by(person)) + payments.cents_from(outlays, person, old lots)
  }

  claim every at, lot in lots {
    lot.total() == (old lots)[at].total()
      and lot.paid() == (old lots)[at].paid() + payments.cents_toward(outlays, at)
  }

  claim every at, lot in lots {
    every nth, share in lot.shares {
      share.paid == (old lots)[at].shares[nth].paid
        or any outlay in outlays { outlay.lot == at and outlay.tenure == nth }
    }
  }

  for outlay in outlays { lots[outlay.lot].pay(outlay.tenure, outlay.amount) }
}

// An exemption benefits only its holder. `plain` is the bill as it would be if nobody had one. Its
// shares are the same, less each owner's own exemption, which is 0 for all but the holders.
pub proof fn only_holders_benefit(land: Land, bill: Bill, plain: Bill) {
  require land.is_forest()
  require plain.lot == bill.lot and plain.year == bill.year and plain.due == bill.due
  require plain.exemptions.size == 0 and plain.amount.units == full_cents(bill)
  claim if divide(land, bill) returns real and divide(land, plain) returns without {
    are_taxed_as(real.lots, without.lots) and every at, lot in real.lots {
      every nth, share in lot.shares {
        if bill.exemptions.any(exemption => exemption.holder == share.owner) {
          share.cents() == without.lots[at].shares[nth].cents() - share.exemption.units
        } else {
          share.cents() == without.lots[at].shares[nth].cents()
        }
      }
    }
  }
}

proof fn same_land(
  lots: [LotTax],
  plain: [LotTax],
  billed: Name,
  year: Year,
  due: Date,
  land: Land,
) {
  require are_taxed_as(lots, plain) and is_land_of(plain, billed, year, due, land)
  claim is_land_of(lots, billed, year, due, land)

  prove every at, lot in lots { lot.lot == plain[at].lot and lot.year == plain[at].year }
}
