// The result of reopening one sale.
import ./accounts { Account }
import ./clauses { Outcome }
import ./records { Clause, Name, Sale, Transfer, Usd }

pub type Settlement {
  pub readonly sale: Sale,
  pub readonly accounts: List<Account>,
  pub readonly outcome: Outcome,          // What the contract calls for.
  pub readonly waiting_years: List<Int>,  // Oldest first. A final sale waits for none.
  // Each party's total of the transfers that count.
  pub readonly sent_by_seller: Usd,
  pub readonly sent_by_buyer: Usd,
  // What the seller still owes the buyer. If it's negative, the buyer owes.
  pub readonly balance: Usd,
}
  // The contract calls for nothing on a final sale, or while it waits for bills.
  claim if @sale.clause is :final { @outcome.payment() == 0 }
  claim if is_too_early(@sale.clause, @accounts) { @outcome.payment() == 0 }

  // Otherwise it calls for the whole difference, unless that's below the threshold.
  claim if @sale.clause is :adjust(terms)
      and terms.settle is :together
      and is_all_billed(@accounts) {
        @outcome.payment().units == unless_below(terms.threshold, shortfall(@accounts))
      }

  // On a yearly sale, that goes for each year whose bills are all in.
  claim if @sale.clause is :adjust(terms) and terms.settle is :yearly {
    @outcome.payment().units == @accounts.sum(account => called_for_in(account, terms.threshold))
  }

  // Each kind of sale has its own outcomes.
  claim if @sale.clause is :final { @outcome is :final }
  claim if is_too_early(@sale.clause, @accounts) { @outcome is :awaiting_bills }
  claim if @sale.clause.is_yearly() { @outcome is :awaiting_bills | :by_year(_) }

  // An adjusting sale waits for just the years in which some of its land is unbilled.
  claim if @sale.clause is :final { @waiting_years.size == 0 }
  claim if @sale.clause is :adjust(_) {
    @waiting_years
      == @accounts.filter(account => account.unbilled.size > 0).map(account => account.year)
  }

  // The balance is what the contract calls for, after the transfers that count, however small it
  // is.
  claim @sent_by_seller.units == counted_cents(@sale.seller, @sale, @accounts, @waiting_years)
  claim @sent_by_buyer.units == counted_cents(@sale.buyer, @sale, @accounts, @waiting_years)
  claim @balance.units == @outcome.payment().units - @sent_by_seller.units + @sent_by_buyer.units

  // Whatever was transferred, nobody is asked for anything until something is settled.
  claim if @sale.clause is :final or is_too_early(@sale.clause, @accounts) { @balance == 0 }

  // The outcome, which the letter is written from, names the right payer or gives the true reason.
  claim match @outcome {
    :final => @sale.clause is :final
    :awaiting_bills => is_too_early(@sale.clause, @accounts)
    :by_year(_) => @sale.clause.is_yearly() and not is_too_early(@sale.clause, @accounts)
    :exact => is_all_billed(@accounts) and shortfall(@accounts) == 0
    :seller_pays(amount) => amount > 0 and amount.units == shortfall(@accounts)
    :buyer_pays(amount) => amount > 0 and amount.units == -shortfall(@accounts)
    :below_threshold(difference, threshold) => is_all_billed(@accounts)
      and @sale.clause is :adjust(terms)
      and threshold == terms.threshold
      and difference.units == shortfall(@accounts)
      and -threshold.units < difference.units < threshold.units
  }

pub fn Settlement.new(sale: Sale, take accounts: List<Account>) -> Settlement {
  claim result.sale == sale and result.accounts == old accounts

  outcome = if sale.clause.is_yearly() {
    decide_yearly(sale.clause, accounts)
  } else {
    decide_together(sale.clause, accounts)
  }

  waiting_years = years_waited_for(sale.clause, accounts)
  sent_by_seller = counted_total(sale.seller, sale.transfers, outcome, waiting_years)
  sent_by_buyer = counted_total(sale.buyer, sale.transfers, outcome, waiting_years)
  balance = outcome.payment() - sent_by_seller + sent_by_buyer
  Settlement { sale, accounts, outcome, waiting_years, sent_by_seller, sent_by_buyer, balance }
}

pub fn Settlement.is_open(self) -> Bool { @balance != 0 or not @waiting_years.is_empty() }

// Says whether one of the sale's transfers is counted in its balance.
pub fn Settlement.counts(self, transfer: Transfer) -> Bool {
  claim result == should_count(transfer, @sale, @accounts, @waiting_years)

  is_counted(transfer, @outcome, @waiting_years)
}

// Returns how much of the balance gives back money that its payer has received, and not sent back.
pub fn Settlement.returned(self) -> Usd {
  claim 0 <= result.units <= @balance.units.abs()

  // Nobody returns more than they've received and kept.
  claim if result > 0 and @balance > 0 {
    result.units <= @sent_by_buyer.units - @sent_by_seller.units
  }

  claim if result > 0 and @balance < 0 {
    result.units <= @sent_by_seller.units - @sent_by_buyer.units
  }

  // Beyond a return, nobody is asked for more than the contract calls for from them.
  claim if @balance > 0 {
    @balance.units - result.units <= max(@outcome.payment().units, 0)
  }

  claim if @balance < 0 {
    -@balance.units - result.units <= max(-@outcome.payment().units, 0)
  }

  buyer_received = @sent_by_seller - @sent_by_buyer
  received = if @balance < 0 { buyer_received } else { -buyer_received }
  if received > 0 { min(received, @balance.abs()) } else { 0 }
}

fn decide_together(clause: Clause, accounts: [Account]) -> Outcome {
  is_complete = accounts.all(account => account.unbilled.is_empty())
  difference = accounts.sum(account => account.difference())
  clauses.decide(clause, if is_complete { difference } else { none })
}

fn decide_yearly(clause: Clause, accounts: [Account]) -> Outcome {
  if not accounts.any(account => account.unbilled.is_empty()) { return :awaiting_bills }
  :by_year(accounts.sum(account => decide_year(clause, account).payment()))
}

// Returns what a yearly sale's clause makes of one of its years.
pub fn decide_year(clause: Clause, account: Account) -> Outcome {
  claim if clause is :adjust(terms) {
    result.payment().units == called_for_in(account, terms.threshold)
  }

  clauses.decide(clause, if account.unbilled.is_empty() { account.difference() } else { none })
}

fn years_waited_for(clause: Clause, accounts: [Account]) -> List<Int> {
  if clause is :final { return [] }
  accounts.filter(account => not account.unbilled.is_empty()).map(account => account.year)
}

fn is_counted(transfer: Transfer, outcome: Outcome, waiting_years: [Int]) -> Bool {
  if outcome is :final | :awaiting_bills { return false }
  year = transfer.year else return true
  not waiting_years.has(year)
}

fn counted_total(
  payer: Name,
  transfers: [Transfer],
  outcome: Outcome,
  waiting_years: [Int],
) -> Usd {
  transfers.sum(transfer => {
    if transfer.by == payer and is_counted(transfer, outcome, waiting_years) {
      transfer.amount
    } else {
      0
    }
  })
}

// Nobody is asked for the same money twice.
pub proof fn paying_clears_the_balance(asked: Settlement, paid: Transfer, after: Settlement) {
  require paid.year is none and to_buyer(paid, asked.sale) == asked.balance.units
  require after.accounts == asked.accounts and after.sale.clause == asked.sale.clause
  require after.sale.seller == asked.sale.seller and after.sale.buyer == asked.sale.buyer
  require after.sale.transfers == asked.sale.transfers + [paid]
  claim after.balance == 0
}

pub spec fn is_all_billed(accounts: [Account]) -> Bool {
  every account in accounts { account.unbilled.size == 0 }
}

// Says whether an adjusting sale has too few of its bills to settle anything.
spec fn is_too_early(clause: Clause, accounts: [Account]) -> Bool {
  clause is :adjust(terms) and match terms.settle {
    :together => not is_all_billed(accounts)
    :yearly => every account in accounts { account.unbilled.size > 0 }
  }
}

spec fn should_count(
  transfer: Transfer,
  sale: Sale,
  accounts: [Account],
  waiting_years: [Int],
) -> Bool {
  sale.clause is :adjust(_)
    and not is_too_early(sale.clause, accounts)
    and not (transfer.year is some(year) and waiting_years.has(year))
}

spec fn counted_cents(payer: Name, sale: Sale, accounts: [Account], waiting_years: [Int]) -> Int {
  sale.transfers.sum(transfer => {
    is_wanted = transfer.by == payer and should_count(transfer, sale, accounts, waiting_years)
    if is_wanted { transfer.amount.units } else { 0 }
  })
}

// Returns the cents that a transfer moves from a sale's seller to its buyer.
pub spec fn to_buyer(transfer: Transfer, sale: Sale) -> Int {
  (if transfer.by == sale.seller { transfer.amount.units } else { 0 })
    - if transfer.by == sale.buyer { transfer.amount.units } else { 0 }
}

pub spec fn unless_below(threshold: Usd, cents: Int) -> Int {
  if -threshold.units < cents < threshold.units { 0 } else { cents }
}

spec fn called_for_in(account: Account, threshold: Usd) -> Int {
  if account.unbilled.size > 0 { 0 } else { unless_below(threshold, shortfall_in(account)) }
}

pub spec fn shortfall(accounts: [Account]) -> Int { accounts.sum(account => shortfall_in(account)) }

// Returns the cents that the buyer's side is out of pocket: what it paid the county, less its own
// tax after exemptions, less what it was credited at closing.
pub spec fn shortfall_in(account: Account) -> Int {
  account.lines.sum(line => if line.side is :buyer { line.share.paid.units } else { 0 })
    - account.lines.sum(line => if line.side is :buyer {
      line.share.tax.units - line.share.exemption.units
    } else {
      0
    })
    - account.estimate.units
}
