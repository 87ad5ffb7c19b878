// The result of reopening one sale.
import ./accounts { Account }
import ./clauses { Outcome }
import ./records { Sale }

pub type Settlement {
  pub readonly sale: Sale,
  pub readonly accounts: List<Account>,
  pub readonly outcome: Outcome,
}
  // Nobody pays on a final sale, or while a bill is still to come.
  claim if @sale.clause is :final { @outcome.payment() == 0 }
  claim if not is_all_billed(@accounts) { @outcome.payment() == 0 }

  // Otherwise the whole difference is paid, unless it's below the threshold.
  claim if @sale.clause is :adjust(terms) and is_all_billed(@accounts) {
    @outcome.payment().units
      == if -terms.threshold.units < shortfall(@accounts) < terms.threshold.units {
        0
      } else {
        shortfall(@accounts)
      }
  }

  // The outcome, which the letter is written from, names the right payer or gives the true reason.
  claim match @outcome {
    :final => @sale.clause is :final
    :awaiting_bills => @sale.clause is :adjust(_) and not is_all_billed(@accounts)
    :exact => is_all_billed(@accounts) and shortfall(@accounts) == 0
    :seller_pays(amount) => amount > 0 and amount.units == shortfall(@accounts)
    :buyer_pays(amount) => amount > 0 and amount.units == -shortfall(@accounts)
    :below_threshold(difference, threshold) => is_all_billed(@accounts)
      and @sale.clause is :adjust(terms)
      and threshold == terms.threshold
      and difference.units == shortfall(@accounts)
      and -threshold.units < difference.units < threshold.units
  }

pub fn Settlement.new(sale: Sale, take accounts: List<Account>) -> Settlement {
  claim result.sale == sale and result.accounts == old accounts

  is_complete = accounts.all(account => account.unbilled.is_empty())
  difference = accounts.sum(account => account.difference())
  outcome = clauses.decide(sale.clause, if is_complete { difference } else { none })
  Settlement { sale, accounts, outcome }
}

pub spec fn is_all_billed(accounts: [Account]) -> Bool {
  every account in accounts { account.unbilled.size == 0 }
}

// Returns the cents that the buyer's side is out of pocket: what it paid the county, less its own
// tax after exemptions, less what it was credited at closing.
pub spec fn shortfall(accounts: [Account]) -> Int {
  accounts.sum(account => {
    account.lines.sum(line => if line.side is :buyer { line.share.paid.units } else { 0 })
      - account.lines.sum(line => if line.side is :buyer {
        line.share.tax.units - line.share.exemption.units
      } else {
        0
      })
      - account.estimate.units
  })
}
