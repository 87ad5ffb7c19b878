// A payment that could be for several lots is spread by a guess, which stands only if it adds up.
import ./records { Name, Usd }

// A guessed payment, with the positions of the bill's lots that it could be for.
pub data Guess { payer: Name, lots: Set<Size> }

// Returns the first guess that could be for a lot that's out by more than a cent for each of its
// guesses. `unpaid` has what's left of each lot's part, which is negative if it's overpaid.
pub fn first_wrong(guesses: [Guess], unpaid: [Usd]) -> Guess? {
  var odd_cents = List.filled(unpaid.size, 0)
  for guess in guesses {
    for lot in guess.lots { odd_cents[lot] += 1 }
  }

  guesses.first_where(guess => guess.lots.any(lot => unpaid[lot].abs().units > odd_cents[lot]))
}
