// Who paid a bill to the county, and toward which lots.
import ./days { Day, Span }
import ./entries { Entry, cents_of, pooled }
import ./guesses {
  Guess, could_be_for, first_wrong, guesses_for, is_ever_payers, is_guessed, is_out, is_payers_then,
}
import ./land { Land }
import ./money
import ./problems { Problem }
import ./records { Bill, Name, Payment, Usd }
import ./shares { LotTax }
import ./title { Title }

// Money that went toward one lot, from the owner at position `tenure` in its title.
pub data Outlay { lot: Size, tenure: Size, amount: Usd }

// Returns the cents that a bill lists as one person's payments.
pub spec fn listed(payments: [Payment], person: Name) -> Int {
  payments.sum(payment => if payment.by == person { payment.amount.units } else { 0 })
}

pub spec fn Outlay.is_from(self, person: Name, lots: [LotTax]) -> Bool {
  @lot < lots.size
    and @tenure < lots[@lot].shares.size
    and lots[@lot].shares[@tenure].owner == person
}

pub spec fn cents_from(outlays: [Outlay], person: Name, lots: [LotTax]) -> Int {
  outlays.sum(outlay => if outlay.is_from(person, lots) { outlay.amount.units } else { 0 })
}

pub spec fn cents_toward(outlays: [Outlay], lot: Int) -> Int {
  outlays.sum(outlay => if outlay.lot == lot { outlay.amount.units } else { 0 })
}

// Says whether the owner at this position in a lot's title holds the deed on the bill's due date.
pub spec fn has_deed_when_due(land: Land, bill: Bill, lot: Name, tenure: Int) -> Bool {
  land.position(lot) >= 0
    and land.lots[land.position(lot)].title.holds_deed(tenure, bill.due.day_number())
}

// Says whether each lot has a share for each owner in its title.
pub spec fn have_owners(lots: [LotTax], land: Land) -> Bool {
  every lot in lots {
    land.position(lot.lot) >= 0 and lot.follows(land.lots[land.position(lot.lot)].title)
  }
}

// Says whether the lots add up to an amount, with none below zero.
pub spec fn are_parts_of(lots: [LotTax], amount: Usd) -> Bool {
  lots.sum(lot => lot.total()) == amount.units and every lot in lots { lot.total() >= 0 }
}

// Returns who paid what. An outlay's `lot` is a position in `lots`.
pub fn outlays(land: Land, bill: Bill, lots: [LotTax]) -> List<Outlay> {
  proved require land.is_forest() and have_owners(lots, land)
  claim if succeeds { result.sum(outlay => outlay.amount) == bill.amount }
  claim if succeeds and bill.payments.size > 0 {
    every person: Name {
      cents_from(result, person, lots) == listed(bill.payments, person)
    }
  }

  claim if bill.payments.size == 0 {
    succeeds and every outlay in result {
      outlay.lot < lots.size and has_deed_when_due(land, bill, lots[outlay.lot].lot, outlay.tenure)
    }
  }

  claim if bill.payments.size == 0 and are_parts_of(lots, bill.amount) {
    succeeds and every at, lot in lots { cents_toward(result, at) == lot.total() }
  }

  // No guess leaves a lot overpaid or underpaid, beyond its odd cents.
  claim if succeeds and bill.payments.size > 0 {
    every at, lot in lots {
      not is_out(
        lot.total() - cents_toward(result, at),
        guesses_for(lot, pooled_payments(bill.payments), land, bill.due, lots),
      )
    }
  }

  // A payment that can be for only one lot is never refused as a guess.
  claim if fails Problem.payment_cannot_be_placed(id, payer) {
    id == bill.id and any sum in pooled_payments(bill.payments) {
      sum.person == payer and is_guessed(sum, land, bill.due, lots)
    }
  }

  if bill.payments.is_empty() { return assumed_outlays(land, bill, lots) }

  check_total(bill)
  placed = place_payments(land, bill, lots)
  check_guesses(bill, lots, placed)
  placed.outlays
}

// Takes each lot's part to be paid by whoever holds its deed on the due date.
fn assumed_outlays(land: Land, bill: Bill, lots: [LotTax]) -> List<Outlay> {
  holders = lots.map(lot => some(land.title(lot.lot).deed_holder_on(bill.due.day_number())))
  spread(bill.amount, lots, holders)
}

fn check_total(bill: Bill) {
  paid = bill.payments.sum(payment => payment.amount)
  if paid != bill.amount { fail Problem.payments_differ(bill.id, paid, bill.amount) }
}

// Where a bill's listed payments went, and which of them were guessed.
data Placed { outlays: List<Outlay>, guesses: List<Guess> }

fn place_payments(land: Land, bill: Bill, lots: [LotTax]) -> Placed {
  proved require land.is_forest() and have_owners(lots, land)
  claim never (fails Problem.payment_cannot_be_placed(_, _))
  claim if succeeds {
    result.outlays.sum(outlay => outlay.amount.units)
      == bill.payments.sum(payment => payment.amount.units)
  }

  claim if succeeds {
    every person: Name {
      cents_from(result.outlays, person, lots) == listed(bill.payments, person)
    }
  }

  claim if succeeds {
    every at, lot in lots {
      result.guesses.count(guess => guess.lots.has(at))
        == guesses_for(lot, pooled_payments(bill.payments), land, bill.due, lots)
    }
  }

  // Only guessed payments are kept, so only their payers can be blamed.
  claim if succeeds {
    every guess in result.guesses {
      any sum in pooled_payments(bill.payments) {
        sum.person == guess.payer and is_guessed(sum, land, bill.due, lots)
      }
    }
  }

  payments = pooled_payments(bill.payments)
  deeds = Deeds { lots, titles: lots.map(lot => land.title(lot.lot)), due: bill.due.day_number() }
  var all = List<Outlay>(), guesses = List<Guess>()
  for at, payment in payments {
    invariant every person: Name {
      cents_from(all, person, lots) == cents_of(payments[..at], person)
    }

    invariant every nth, lot in lots {
      guesses.count(guess => guess.lots.has(nth))
        == guesses_for(lot, payments[..at], land, bill.due, lots)
    }

    Target { possible, toward } = take target_of(land, bill, deeds, payment)
    if possible.size > 1 {
      guesses.push(Guess { payer: payment.person, lots: possible })
    }

    parts = spread(payment.amount, lots, toward)
    prove every part in parts { part.is_from(payment.person, lots) }

    all.append(parts)
  }

  Placed { outlays: all, guesses }
}

fn check_guesses(bill: Bill, lots: [LotTax], placed: Placed) {
  if first_wrong(placed.guesses, unpaid(lots, placed.outlays)) is some(guess) {
    fail Problem.payment_cannot_be_placed(bill.id, guess.payer)
  }
}

// Returns what's left of each lot's part of the bill.
fn unpaid(lots: [LotTax], outlays: [Outlay]) -> List<Usd> {
  claim result.size == lots.size
  claim every at, lot in lots { result[at].units == lot.total() - cents_toward(outlays, at) }

  var left = lots.map(lot => lot.amount())
  for outlay in outlays { left[outlay.lot] -= outlay.amount }
  left
}

pub fn pooled_payments(payments: [Payment]) -> List<Entry> {
  claim result.sum(sum => sum.amount.units) == payments.sum(payment => payment.amount.units)
  claim every person: Name { cents_of(result, person) == listed(payments, person) }

  // There's one sum for each person and lot that the payments name.
  claim result.all_distinct(sum => (sum.person, sum.lot))
  claim every sum in result {
    any paid in payments { paid.by == sum.person and paid.lot == sum.lot }
  }

  claim every paid in payments {
    any sum in result { paid.by == sum.person and paid.lot == sum.lot }
  }

  pooled(payments.map(paid => Entry { person: paid.by, amount: paid.amount, lot: paid.lot }))
}

// The positions of the lots that a payment could be for, and the payer's tenure in each of those
// that it goes toward.
data Target { possible: Set<Size>, toward: List<Size?> }

// A payment could be for the lots whose deeds its payer holds around the year, or else ever. Of
// several, it goes toward those whose deeds they hold on the due date, or else toward them all.
fn target_of(land: Land, bill: Bill, deeds: Deeds, payment: Entry) -> Target {
  proved require land.is_forest() and have_owners(deeds.lots, land) and deeds.are_of(land, bill)
  claim never (fails Problem.payment_cannot_be_placed(_, _))
  claim if succeeds {
    result.toward.size == deeds.lots.size
      and are_tenures_of(result.toward, payment.person, deeds.lots)
  }

  claim if succeeds {
    every at, lot in deeds.lots {
      result.possible.has(at) == could_be_for(payment, lot, land, bill.due, deeds.lots)
    }
  }

  claim if succeeds {
    (result.possible.size > 1) == is_guessed(payment, land, bill.due, deeds.lots)
  }

  // No money goes toward a lot that it couldn't be for.
  claim if succeeds {
    every at, tenure in result.toward { tenure is none or result.possible.has(at) }
  }

  payer = payment.person
  scope = land.scope(payment.lot)
  tenures = deeds.held_by(payer, :around_the_year, at => scope.has(deeds.lots[at].lot))
    else deeds.held_by(payer, :ever, at => scope.has(deeds.lots[at].lot))
    else fail Problem.payer_is_not_owner(bill.id, payer)

  possible = positions_of(tenures)
  if possible.size == 1 { return Target { possible, toward: tenures } }

  toward = deeds.held_by(payer, :on_the_due_date, at => tenures[at] is not none) else tenures
  Target { possible, toward }
}

// When a payer holds a lot's deed. `around_the_year` is the tax year, the due date, and the time
// between the two.
type Timing = on_the_due_date | around_the_year | ever

fn Timing.period(self, year: Span, due: Day) -> Span {
  match self {
    :on_the_due_date => Span { start: due, end: due + 1 }
    :around_the_year => Span { start: min(year.start, due), end: max(year.end, due + 1) }
    :ever => days.all_time
  }
}

// A bill's lots with their titles, which are looked up once for all of its payments.
data Deeds { lots: [LotTax], titles: List<read Title>, due: Day }

spec fn Deeds.are_of(self, land: Land, bill: Bill) -> Bool {
  @due == bill.due.day_number() and @titles.size == @lots.size and every at, lot in @lots {
    land.lots.get(land.position(lot.lot)) is some(own) and @titles[at] == own.title
  }
}

// Returns the payer's tenure in each wanted lot whose deed they hold then, or none if no lot has
// one.
fn Deeds.held_by(
  self,
  payer: Name,
  timing: Timing,
  is_wanted: pure fn(Size) -> Bool,
) -> List<Size?>? {
  found: List<Size?> = List.filled_by(@lots.size, at => {
    if not is_wanted(at) { return none }
    @titles[at].tenure_of(payer, timing.period(@lots[at].year, @due), @due)
  })

  if found.any(tenure => tenure is not none) { found } else { none }
}

fn positions_of(tenures: [Size?]) -> Set<Size> {
  claim every at: Size {
    result.has(at) == (at < tenures.size and tenures[at] is not none)
  }

  claim result.size == tenures.count(tenure => tenure is not none)

  var positions = Set<Size>()
  for at, tenure in tenures {
    if tenure is not none { _ = positions.add(at) }
  }

  positions
}

spec fn are_tenures_of(tenures: [Size?], person: Name, lots: [LotTax]) -> Bool {
  tenures.size <= lots.size and every at, found in tenures {
    if found is some(tenure) {
      tenure < lots[at].shares.size and lots[at].shares[tenure].owner == person
    }
  }
}

// Divides an amount among the lots that have a payer, in proportion to their parts of the bill.
fn spread(amount: Usd, lots: [LotTax], payers: [Size?]) -> List<Outlay> {
  require payers.size == lots.size
  claim result.sum(outlay => outlay.amount) == amount
  claim every outlay in result {
    outlay.lot < lots.size and payers[outlay.lot] == outlay.tenure
  }

  claim if are_parts_of(lots, amount) and payers.all(payer => payer is not none) {
    every at, lot in lots { cents_toward(result, at) == lot.total() }
  }

  stakes = List.filled_by(lots.size, at => payers[at].map(_ => lots[at].amount()))
  parts = money.spread(amount, stakes)
  prove every at, lot in lots {
    if payers[at] is not none { stakes[at] is some(stake) and stake.units == lot.total() }
  }

  var found = List<Outlay>()
  for at, part in parts {
    invariant every lot in 0..lots.size {
      cents_toward(found, lot) == if lot < at { parts[lot].units } else { 0 }
    }

    if payers[at] is some(tenure) { found.push(Outlay { lot: at, tenure, amount: part }) }
  }

  found
}
