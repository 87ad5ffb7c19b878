// The result of reopening one sale.
import ./accounts { Account }
import ./clauses { Outcome }
import ./records { Clause, Name, Sale, Transfer, Usd }

pub type Settlement {
  pub readonly sale: Sale,
  pub readonly accounts: List<Account>,
  pub readonly outcome: Outcome,          // What the contract calls for.
  pub readonly waiting_years: List<Int>,  // Oldest first. A final sale waits for none.
  // What the seller still owes the buyer. If it's negative, the buyer owes.
  pub readonly balance: Usd,
}
  // Nobody pays on a final sale, or while a bill is still to come.
  claim if @sale.clause is :final { @outcome.payment() == 0 }
  claim if not is_all_billed(@accounts) { @outcome.payment() == 0 }

  // Otherwise the whole difference is paid, unless it's below the threshold.
  claim if @sale.clause is :adjust(terms) and is_all_billed(@accounts) {
    @outcome.payment().units
      == if -terms.threshold.units < shortfall(@accounts) < terms.threshold.units {
        0
      } else {
        shortfall(@accounts)
      }
  }

  // The outcome, which the letter is written from, names the right payer or gives the true reason.
  claim match @outcome {
    :final => @sale.clause is :final
    :awaiting_bills => @sale.clause is :adjust(_) and not is_all_billed(@accounts)
    :exact => is_all_billed(@accounts) and shortfall(@accounts) == 0
    :seller_pays(amount) => amount > 0 and amount.units == shortfall(@accounts)
    :buyer_pays(amount) => amount > 0 and amount.units == -shortfall(@accounts)
    :below_threshold(difference, threshold) => is_all_billed(@accounts)
      and @sale.clause is :adjust(terms)
      and threshold == terms.threshold
      and difference.units == shortfall(@accounts)
      and -threshold.units < difference.units < threshold.units
  }

pub fn Settlement.new(sale: Sale, take accounts: List<Account>) -> Settlement {
  claim result.sale == sale and result.accounts == old accounts

  is_complete = accounts.all(account => account.unbilled.is_empty())
  difference = accounts.sum(account => account.difference())
  outcome = clauses.decide(sale.clause, if is_complete { difference } else { none })
  waiting_years = years_waited_for(sale.clause, accounts)
  counted = sale.transfers.filter(transfer => is_counted(transfer, outcome, waiting_years))
  balance = outcome.payment() - total_by(sale.seller, counted) + total_by(sale.buyer, counted)
  Settlement { sale, accounts, outcome, waiting_years, balance }
}

// Says whether one of the sale's transfers is counted in its balance.
pub fn Settlement.counts(self, transfer: Transfer) -> Bool {
  is_counted(transfer, @outcome, @waiting_years)
}

// Returns the total of a party's transfers that are counted in the balance.
pub fn Settlement.counted_from(self, payer: Name) -> Usd {
  total_by(payer, @sale.transfers.filter(transfer => @counts(transfer)))
}

// Returns how much of the balance gives back money that its payer has received, and not sent back.
pub fn Settlement.returned(self) -> Usd {
  sent_by_seller = @counted_from(@sale.seller) - @counted_from(@sale.buyer)
  received = if @balance < 0 { sent_by_seller } else { -sent_by_seller }
  if received > 0 { min(received, @balance.abs()) } else { 0 }
}

fn years_waited_for(clause: Clause, accounts: [Account]) -> List<Int> {
  if clause is :final { return [] }
  accounts.filter(account => not account.unbilled.is_empty()).map(account => account.year)
}

fn is_counted(transfer: Transfer, outcome: Outcome, waiting_years: [Int]) -> Bool {
  if outcome is :final | :awaiting_bills { return false }
  year = transfer.year else return true
  not waiting_years.has(year)
}

fn total_by(payer: Name, transfers: [Transfer]) -> Usd {
  transfers.sum(transfer => if transfer.by == payer { transfer.amount } else { 0 })
}

pub spec fn is_all_billed(accounts: [Account]) -> Bool {
  every account in accounts { account.unbilled.size == 0 }
}

// Returns the cents that the buyer's side is out of pocket: what it paid the county, less its own
// tax after exemptions, less what it was credited at closing.
pub spec fn shortfall(accounts: [Account]) -> Int {
  accounts.sum(account => {
    account.lines.sum(line => if line.side is :buyer { line.share.paid.units } else { 0 })
      - account.lines.sum(line => if line.side is :buyer {
        line.share.tax.units - line.share.exemption.units
      } else {
        0
      })
      - account.estimate.units
  })
}
