// The result of reopening one sale.
import ./accounts { Account }
import ./clauses { Outcome }
import ./records { Clause, Name, Sale, Transfer, Usd }

pub type Settlement {
  pub readonly sale: Sale,
  pub readonly accounts: List<Account>,
  pub readonly outcome: Outcome,          // What the contract calls for.
  pub readonly waiting_years: List<Int>,  // Oldest first. A final sale waits for none.
  // What the seller still owes the buyer. If it's negative, the buyer owes.
  pub readonly balance: Usd,
}
  // The contract calls for nothing on a final sale, or while it waits for bills.
  claim if @sale.clause is :final { @outcome.payment() == 0 }
  claim if is_too_early(@sale.clause, @accounts) { @outcome.payment() == 0 }

  // Otherwise it calls for the whole difference, unless that's below the threshold.
  claim if @sale.clause is :adjust(terms)
      and terms.settle is :together
      and is_all_billed(@accounts) {
        @outcome.payment().units == unless_below(terms.threshold, shortfall(@accounts))
      }

  // On a yearly sale, that goes for each year whose bills are all in.
  claim if @sale.clause is :adjust(terms) and terms.settle is :yearly {
    @outcome.payment().units == @accounts.sum(account => called_for_in(account, terms.threshold))
  }

  claim if @sale.clause.is_yearly() { @outcome is :awaiting_bills | :by_year(_) }

  // The outcome, which the letter is written from, names the right payer or gives the true reason.
  claim match @outcome {
    :final => @sale.clause is :final
    :awaiting_bills => is_too_early(@sale.clause, @accounts)
    :by_year(_) => @sale.clause.is_yearly() and not is_too_early(@sale.clause, @accounts)
    :exact => is_all_billed(@accounts) and shortfall(@accounts) == 0
    :seller_pays(amount) => amount > 0 and amount.units == shortfall(@accounts)
    :buyer_pays(amount) => amount > 0 and amount.units == -shortfall(@accounts)
    :below_threshold(difference, threshold) => is_all_billed(@accounts)
      and @sale.clause is :adjust(terms)
      and threshold == terms.threshold
      and difference.units == shortfall(@accounts)
      and -threshold.units < difference.units < threshold.units
  }

pub fn Settlement.new(sale: Sale, take accounts: List<Account>) -> Settlement {
  claim result.sale == sale and result.accounts == old accounts

  outcome = if sale.clause.is_yearly() {
    decide_yearly(sale.clause, accounts)
  } else {
    decide_together(sale.clause, accounts)
  }

  waiting_years = years_waited_for(sale.clause, accounts)
  counted = sale.transfers.filter(transfer => is_counted(transfer, outcome, waiting_years))
  balance = outcome.payment() - total_by(sale.seller, counted) + total_by(sale.buyer, counted)
  Settlement { sale, accounts, outcome, waiting_years, balance }
}

pub fn Settlement.is_open(self) -> Bool { @balance != 0 or not @waiting_years.is_empty() }

// Says whether one of the sale's transfers is counted in its balance.
pub fn Settlement.counts(self, transfer: Transfer) -> Bool {
  is_counted(transfer, @outcome, @waiting_years)
}

// Returns the total of a party's transfers that are counted in the balance.
pub fn Settlement.counted_from(self, payer: Name) -> Usd {
  total_by(payer, @sale.transfers.filter(transfer => @counts(transfer)))
}

// Returns how much of the balance gives back money that its payer has received, and not sent back.
pub fn Settlement.returned(self) -> Usd {
  sent_by_seller = @counted_from(@sale.seller) - @counted_from(@sale.buyer)
  received = if @balance < 0 { sent_by_seller } else { -sent_by_seller }
  if received > 0 { min(received, @balance.abs()) } else { 0 }
}

fn decide_together(clause: Clause, accounts: [Account]) -> Outcome {
  is_complete = accounts.all(account => account.unbilled.is_empty())
  difference = accounts.sum(account => account.difference())
  clauses.decide(clause, if is_complete { difference } else { none })
}

fn decide_yearly(clause: Clause, accounts: [Account]) -> Outcome {
  if not accounts.any(account => account.unbilled.is_empty()) { return :awaiting_bills }
  :by_year(accounts.sum(account => decide_year(clause, account).payment()))
}

// Returns what a yearly sale's clause makes of one of its years.
pub fn decide_year(clause: Clause, account: Account) -> Outcome {
  clauses.decide(clause, if account.unbilled.is_empty() { account.difference() } else { none })
}

fn years_waited_for(clause: Clause, accounts: [Account]) -> List<Int> {
  if clause is :final { return [] }
  accounts.filter(account => not account.unbilled.is_empty()).map(account => account.year)
}

fn is_counted(transfer: Transfer, outcome: Outcome, waiting_years: [Int]) -> Bool {
  if outcome is :final | :awaiting_bills { return false }
  year = transfer.year else return true
  not waiting_years.has(year)
}

fn total_by(payer: Name, transfers: [Transfer]) -> Usd {
  transfers.sum(transfer => if transfer.by == payer { transfer.amount } else { 0 })
}

pub spec fn is_all_billed(accounts: [Account]) -> Bool {
  every account in accounts { account.unbilled.size == 0 }
}

// Says whether an adjusting sale has too few of its bills to settle anything.
spec fn is_too_early(clause: Clause, accounts: [Account]) -> Bool {
  clause is :adjust(terms) and match terms.settle {
    :together => not is_all_billed(accounts)
    :yearly => every account in accounts { account.unbilled.size > 0 }
  }
}

pub spec fn unless_below(threshold: Usd, cents: Int) -> Int {
  if -threshold.units < cents < threshold.units { 0 } else { cents }
}

spec fn called_for_in(account: Account, threshold: Usd) -> Int {
  if account.unbilled.size > 0 { 0 } else { unless_below(threshold, shortfall_in(account)) }
}

pub spec fn shortfall(accounts: [Account]) -> Int { accounts.sum(account => shortfall_in(account)) }

// Returns the cents that the buyer's side is out of pocket: what it paid the county, less its own
// tax after exemptions, less what it was credited at closing.
pub spec fn shortfall_in(account: Account) -> Int {
  account.lines.sum(line => if line.side is :buyer { line.share.paid.units } else { 0 })
    - account.lines.sum(line => if line.side is :buyer {
      line.share.tax.units - line.share.exemption.units
    } else {
      0
    })
    - account.estimate.units
}
