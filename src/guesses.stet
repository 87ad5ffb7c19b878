// A payment that could be for several lots is spread by a guess, which stands only if it adds up.
import ./days
import ./entries { Entry }
import ./land { Land }
import ./records { Date, Name, Usd }
import ./shares { LotTax }

// Says whether each lot that a guessed payment could be for is paid in full, but for its odd cents.
pub spec fn add_up(payments: [Entry], land: Land, due: Date, lots: [LotTax]) -> Bool {
  every lot in lots {
    not is_out(lot.total() - lot.paid(), guesses_for(lot, payments, land, due, lots))
  }
}

// Says whether a payment could be for one of a bill's lots.
pub spec fn could_be_for(
  payment: Entry,
  lot: LotTax,
  land: Land,
  due: Date,
  lots: [LotTax],
) -> Bool {
  opaque
  if lots.any(other => is_payers_then(payment, other, land, due)) {
    is_payers_then(payment, lot, land, due)
  } else {
    is_ever_payers(payment, lot, land)
  }
}

pub spec fn is_guessed(payment: Entry, land: Land, due: Date, lots: [LotTax]) -> Bool {
  lots.count(lot => could_be_for(payment, lot, land, due, lots)) >= 2
}

// Counts the guessed payments that could be for a lot.
pub spec fn guesses_for(
  lot: LotTax,
  payments: [Entry],
  land: Land,
  due: Date,
  lots: [LotTax],
) -> Int {
  payments.count(
    payment => is_guessed(payment, land, due, lots) and could_be_for(payment, lot, land, due, lots)
  )
}

// Says whether a lot has guesses, and is overpaid or underpaid by more than a cent for each.
pub spec fn is_out(unpaid_cents: Int, guesses: Int) -> Bool {
  guesses > 0 and not (-guesses <= unpaid_cents <= guesses)
}

// Says whether the payer has the lot's deed in the tax year, on the due date, or between the two.
pub spec fn is_payers_then(payment: Entry, lot: LotTax, land: Land, due: Date) -> Bool {
  day = due.day_number()
  is_payers(payment, lot.lot, land, min(lot.year.start, day), max(lot.year.end, day + 1))
}

pub spec fn is_ever_payers(payment: Entry, lot: LotTax, land: Land) -> Bool {
  is_payers(payment, lot.lot, land, days.all_time.start, days.all_time.end)
}

// A lot only counts if it's in the land that the payment names.
spec fn is_payers(payment: Entry, lot: Name, land: Land, start: Int, end: Int) -> Bool {
  at = land.position(lot)
  0 <= at < land.lots.size
    and land.is_meant(payment.lot, at)
    and land.lots[at].title.is_deeded_to(payment.person, start, end)
}

// A guessed payment, with the positions of the bill's lots that it could be for.
pub data Guess { payer: Name, lots: Set<Size> }

// Returns the first guess that could be for a lot that's out by more than a cent for each of its
// guesses. `unpaid` has what's left of each lot's part, which is negative if it's overpaid.
pub fn first_wrong(guesses: [Guess], unpaid: [Usd]) -> Guess? {
  claim if result is none {
    every lot, left in unpaid {
      not is_out(left.units, guesses.count(guess => guess.lots.has(lot)))
    }
  }

  claim if result is some(wrong) {
    guesses.has(wrong) and any lot, left in unpaid {
      wrong.lots.has(lot) and is_out(left.units, guesses.count(guess => guess.lots.has(lot)))
    }
  }

  var odd_cents = List.filled(unpaid.size, 0)
  for at, guess in guesses {
    invariant odd_cents.size == unpaid.size
    invariant every lot, cents in odd_cents {
      cents == guesses[..at].count(done => done.lots.has(lot))
    }

    for lot in guess.lots {
      invariant every other, cents in odd_cents {
        cents
          == guesses[..at].count(done => done.lots.has(other))
            + if guess.lots.has(other) and not _rest.has(other) { 1 } else { 0 }
      }

      odd_cents[lot] += 1
    }
  }

  guesses.first_where(guess => guess.lots.any(lot => unpaid[lot].abs().units > odd_cents[lot]))
}

// Crediting the payments doesn't change which are guessed, or which lots they could be for.
pub proof fn same_guesses(
  payments: [Entry],
  land: Land,
  due: Date,
  lots: [LotTax],
  before: [LotTax],
) {
  require lots.size == before.size
  require every at, lot in lots { lot.lot == before[at].lot and lot.year == before[at].year }
  claim every at, lot in lots {
    guesses_for(lot, payments, land, due, lots)
      == guesses_for(before[at], payments, land, due, before)
  }

  prove every payment in payments {
    is_guessed(payment, land, due, lots) == is_guessed(payment, land, due, before)
      and every at, lot in lots {
        could_be_for(payment, lot, land, due, lots)
          == could_be_for(payment, before[at], land, due, before)
      }
  } by {
    prove every at, lot in lots {
      could_be_for(payment, lot, land, due, lots)
        == could_be_for(payment, before[at], land, due, before)
    }
  }
}
