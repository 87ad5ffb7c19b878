// What a contract's adjustment clause makes of the difference between an estimate and the real tax.
import ./records { Clause, Usd }

pub type Outcome =
  | seller_pays(Usd)
  | buyer_pays(Usd)
  | final
  | awaiting_bills
  | exact
  | below_threshold(difference: Usd, threshold: Usd)
  // A yearly sale has settled at least one year. The total is from the seller.
  | by_year(total: Usd)

// Returns what the contract calls for the seller to pay the buyer in all, before any transfers.
// It's negative if the buyer pays.
pub fn Outcome.payment(self) -> Usd {
  match self {
    :seller_pays(amount) => amount
    :buyer_pays(amount) => -amount
    :by_year(total) => total
    :final | :awaiting_bills | :exact | :below_threshold(_, _) => 0
  }
}

// Decides on a whole sale, or on one year of a yearly sale. `difference` is how far the seller's
// credit fell short. It's none until all the bills are in.
pub fn decide(clause: Clause, difference: Usd?) -> Outcome {
  // The reason that's given is the true one.
  claim (result is :final) == (clause is :final)
  claim (result is :awaiting_bills) == (clause is :adjust(_) and difference is none)
  claim result is not :by_year(_)
  claim if result is :exact { difference == 0 }
  claim if result is :below_threshold(short, threshold) {
    difference == short
      and clause is :adjust(terms)
      and threshold == terms.threshold
      and -threshold < short < threshold
  }

  // Whoever is told to pay is the one who's behind, and it's never for nothing.
  claim if result is :seller_pays(amount) { amount > 0 and difference == amount }
  claim if result is :buyer_pays(amount) { amount > 0 and difference == -amount }

  :adjust(adjustment) = clause else return :final
  owed = difference else return :awaiting_bills
  if owed == 0 { return :exact }
  if owed.abs() < adjustment.threshold { return :below_threshold(owed, adjustment.threshold) }
  if owed > 0 { :seller_pays(owed) } else { :buyer_pays(-owed) }
}
