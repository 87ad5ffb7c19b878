// A slow model of the library, which goes a day at a time. It's written from the spec, and calls
// none of the library's code. drawing.tests makes its histories, and the other files in this folder
// check the library against it.
import ../helpers { date }
import ../records {
  Bill, Clause, Date, Exemption, Name, Parcel, Payment, Records, Sale, Transfer, Usd,
}

// What the model knows of a lot: the lots that it came from, and its fraction of the parcel.
pub data Plot {
  name: Name,
  parcel: Parcel,
  lineage: List<Name>,
  fraction: F64,
  made: Date,
  ended: Date? = none,
}

pub data World { records: Records, plots: List<Plot> }

pub const first_year = 2023

pub fn later(from: Date, days: Int) -> Date { from.plus_days(days) else panic("stories are short") }

// Returns the sales of a lot and of the land that it came from, oldest first.
pub fn World.chain(self, plot: Plot) -> List<Sale> {
  @records.sales.filter(sale => plot.lineage.has(sale.lot))
}

fn has_closed(sale: Sale, day: Date) -> Bool {
  if sale.closing_day is :buyer { sale.closing <= day } else { sale.closing < day }
}

pub fn World.deed_holder_on(self, plot: Plot, day: Date) -> Name {
  @chain(plot).last_where(sale => has_closed(sale, day))?.buyer else plot.parcel.owner
}

// Says whether the tax for a day falls on a sale's buyer, or on a later owner.
fn has_handed_over(sale: Sale, day: Date) -> Bool {
  possession = sale.possession else return has_closed(sale, day)
  if sale.closing_day is :buyer { possession <= day } else { possession < day }
}

pub fn World.bearer_on(self, plot: Plot, day: Date) -> Name {
  @chain(plot).last_where(sale => has_handed_over(sale, day))?.buyer else plot.parcel.owner
}

pub fn first_day_of_tax(sale: Sale) -> Date {
  var day = sale.closing
  while not has_handed_over(sale, day) { day = later(day, 1) }
  day
}

// Says whether a sale gives its buyer a day that one of the earlier ones leaves with its seller.
pub fn cuts_a_stay_short(sale: Sale, earlier: [Sale]) -> Bool {
  first = first_day_of_tax(sale)
  earlier.any(other => not has_handed_over(other, first))
}

pub fn Plot.days_of(self, year: Int) -> List<Date> {
  month = @parcel.tax_year_starts
  first = date("{year}-{month.zero_pad(2)}-01")
  first.through(later(date("{year + 1}-{month.zero_pad(2)}-01"), -1)).map(day => day)
}

pub fn Plot.shares_ground(self, other: Plot) -> Bool {
  @lineage.has(other.name) or other.lineage.has(@name)
}

pub fn World.plot(self, name: Name) -> Plot {
  @plots.first_where(plot => plot.name == name) else panic("no plot is named {name}")
}

// Returns the lots that a bill is divided among.
pub fn World.plots_of(self, lot: Name, year: Int, due: Date) -> List<Plot> {
  as_of = max(due, @plot(lot).days_of(year).last() else panic("a year has days"))
  @plots.filter(plot => {
    has_begun = plot.name == lot or plot.made <= as_of
    has_ended = plot.ended is some(ended) and ended <= as_of
    plot.lineage.has(lot) and has_begun and not has_ended
  })
}

// One owner's turn on one lot of a bill, in cents. The first owner's turn is 0.
pub data Stint { lot: Name, turn: Int, owner: Name, days: Int, tax: Int, exemption: Int, paid: Int }

pub fn unpaid(stints: [Stint]) -> Int {
  stints.sum(stint => stint.tax - stint.exemption - stint.paid)
}

// Divides cents by the largest remainders, or equally if no stake is above zero.
fn by_stakes(cents: Int, stakes: [Int]) -> List<Int> {
  weights = stakes.map(stake => if stakes.any(other => other > 0) { max(stake, 0) } else { 1 })
  var parts = weights.map(weight => cents * weight / weights.sum())
  var remainders = weights.map(weight => cents * weight % weights.sum())
  while parts.sum() < cents {
    at = remainders.find(remainders.max() else 0) else panic("there's a stake")
    parts[at] += 1
    remainders[at] = -1
  }

  parts
}

// Returns a lot's part of a bill, before exemptions.
fn World.tax_on(self, plot: Plot, bill: Bill) -> Int {
  if plot.name == bill.lot {
    return bill.amount.units + bill.exemptions.sum(exemption => exemption.amount.units)
  }

  parent = @plot(plot.lineage[plot.lineage.size - 2])
  split = @records.splits.first_where(split => split.lot == parent.name) else panic("it was split")
  at = split.into.find_where(new => new.id == plot.name) else panic("the split made it")
  by_stakes(@tax_on(parent, bill), split.into.map(new => new.weight.units / 1_000_000))[at]
}

fn World.stints_on(self, plot: Plot, bill: Bill) -> List<Stint> {
  chain = @chain(plot)
  turns = plot.days_of(bill.year).map(day => chain.count(sale => has_handed_over(sale, day)))
  tax = @tax_on(plot, bill)
  var stints = List<Stint>()
  for turn, owner in [plot.parcel.owner] + chain.map(sale => sale.buyer) {
    so_far = (2 * tax * turns.count(other => other <= turn) + turns.size) / (2 * turns.size)
    days = turns.count(other => other == turn)
    own = so_far - stints.sum(earlier => earlier.tax)
    stints.push(Stint { lot: plot.name, turn, owner, days, tax: own, exemption: 0, paid: 0 })
  }

  stints
}

fn World.is_meant(self, named: Name?, lot: Name) -> Bool {
  @plot(named else return true).shares_ground(@plot(lot))
}

fn World.exempt(self, edit lots: List<List<Stint>>, exemption: Exemption) {
  held = lots
    .map(lot => lot.filter(stint => stint.owner == exemption.holder and stint.days > 0))
    .filter(own => not own.is_empty() and @is_meant(exemption.lot, own[0].lot))
  parts = by_stakes(exemption.amount.units, held.map(own => own.sum(stint => stint.tax)))
  for at, own in held {
    for nth, cents in by_stakes(parts[at], own.map(stint => stint.tax)) {
      edit lot = lots.first_where(lot => lot[0].lot == own[0].lot) else panic("it's from lots")
      lot[own[nth].turn].exemption += cents
    }
  }
}

fn World.deed_turn_on(self, lot: Name, day: Date) -> Int {
  @chain(@plot(lot)).count(sale => has_closed(sale, day))
}

// Says whether an owner had the lot in a bill's tax year, or between that year and its due date.
fn World.is_around(self, bill: Bill, stint: Stint) -> Bool {
  days = @plot(stint.lot).days_of(bill.year)
  @deed_turn_on(stint.lot, min(days[0], bill.due)) <= stint.turn
    and stint.turn <= @deed_turn_on(stint.lot, max(days[days.size - 1], bill.due))
}

// Returns the lots that a payment could be for, each with the payer's turn.
fn World.could_be_for(self, lots: [List<Stint>], payment: Payment, bill: Bill) -> List<(Int, Int)> {
  var all_own = lots.map(lot => {
    lot.filter(stint => stint.owner == payment.by and @is_meant(payment.lot, stint.lot))
  })

  around = all_own.map(own => own.filter(stint => @is_around(bill, stint)))
  if around.any(own => not own.is_empty()) { all_own = around }

  var owned = List<(Int, Int)>()
  for at, own in all_own {
    begun = own.filter(stint => stint.turn <= @deed_turn_on(stint.lot, bill.due))
    if (begun.last() else own.first()) is some(stint) { owned.push((at, stint.turn)) }
  }

  owned
}

// Returns those of them that it goes toward.
pub fn World.paid_for(self, lots: [List<Stint>], payment: Payment, bill: Bill) -> List<(Int, Int)> {
  owned = @could_be_for(lots, payment, bill)
  when_due = owned.filter(((at, turn)) => turn == @deed_turn_on(lots[at][0].lot, bill.due))
  if when_due.is_empty() { owned } else { when_due }
}

fn pay(edit lots: List<List<Stint>>, amount: Usd, payers: [(Int, Int)]) {
  stakes = payers.map(((at, _)) => lots[at].sum(stint => stint.tax - stint.exemption))
  for nth, cents in by_stakes(amount.units, stakes) {
    (at, turn) = payers[nth]
    lots[at][turn].paid += cents
  }
}

// Returns each owner's figures for a bill. Sorting the lots by name puts them in the order listed.
pub fn World.stints_by_lot(self, bill: Bill) -> List<List<Stint>> {
  plots = @plots_of(bill.lot, bill.year, bill.due).sorted_by(plot => plot.name)
  var lots = plots.map(plot => @stints_on(plot, bill))
  for _, own in bill.exemptions.group_by(held => (held.holder, held.lot)) {
    @exempt(edit lots, Exemption { ..own[0], amount: own.sum(held => held.amount) })
  }

  for _, own in bill.payments.group_by(paid => (paid.by, paid.lot)) {
    pay(edit lots, own.sum(paid => paid.amount), @paid_for(lots, own[0], bill))
  }

  if bill.payments.is_empty() {
    pay(
      edit lots,
      bill.amount,
      List.filled_by(lots.size, at => (at, @deed_turn_on(plots[at].name, bill.due))),
    )
  }

  lots
}

pub fn World.stints(self, bill: Bill) -> List<Stint> { @stints_by_lot(bill).flat_map(lot => lot) }

// Returns the payer of the first guessed payment that could be for a lot that's out.
pub fn World.misplaced_payer(self, bill: Bill) -> Name? {
  lots = @stints_by_lot(bill)
  var guesses = List<(Name, List<Int>)>()
  for _, own in bill.payments.group_by(paid => (paid.by, paid.lot)) {
    places = @could_be_for(lots, own[0], bill).map(((at, _)) => at)
    if places.size >= 2 { guesses.push((own[0].by, places)) }
  }

  for (payer, places) in guesses {
    for at in places {
      if unpaid(lots[at]).abs() > guesses.count(guess => guess.1.has(at)) { return payer }
    }
  }

  none
}

// A sale's figures for one year, in cents. `unbilled` has only lots that were never split.
pub data Reckoning { year: Int, estimate: Int, true_credit: Int, unbilled: List<Name> }

// Returns the lots that were never split, and lie within any of these.
pub fn World.ground(self, lots: [Name]) -> List<Name> {
  @plots
    .filter(plot => plot.ended is none and lots.any(lot => plot.lineage.has(lot)))
    .map(plot => plot.name)
}

// Returns what the buyer's side paid beyond its shares, on each lot of a bill that was in the sale.
fn World.overpaid(self, sale: Sale, stints: [Stint]) -> List<Int> {
  stints.chunks_by(stint => stint.lot).filter_map(lot => {
    sellers_turn = try @chain(@plot(lot[0].lot)).find(sale)
    lot[sellers_turn + 1..].sum(stint => stint.paid - stint.tax + stint.exemption)
  })
}

// `stints` has those of each bill in the records.
pub fn World.reckonings(self, sale: Sale, stints: [List<Stint>]) -> List<Reckoning> {
  without_stay = later(first_day_of_tax(Sale { ..sale, possession: none }), -1)
  last_days = without_stay.through(later(first_day_of_tax(sale), -1))
  var reckonings = List<Reckoning>()
  for year in first_year - 1..first_year + 8 {
    var overpaid = List<Int>(), billed = List<Name>()
    for at, bill in @records.bills {
      if bill.year != year { continue }
      overpaid.append(@overpaid(sale, stints[at]))
      billed.append(@ground([bill.lot]))
    }

    estimate = sale.estimates.first_where(estimate => estimate.year == year)
    days = @plot(sale.lot).days_of(year)
    is_sellers_last = last_days.any(day => days[0] <= day <= days[days.size - 1])
    if is_sellers_last or estimate is not none or overpaid.any(cents => cents != 0) {
      reckonings.push(Reckoning {
        year,
        estimate: estimate?.credit.units else 0,
        true_credit: overpaid.sum(),
        unbilled: @ground([sale.lot]).filter(lot => not billed.has(lot)),
      })
    }
  }

  reckonings
}

// Returns what a clause calls for on a difference, in cents.
pub fn called_for(clause: Clause, difference: Int) -> Int {
  if clause is :adjust(terms) and difference.abs() >= terms.threshold.units {
    difference
  } else {
    0
  }
}

// Where a sale stands. The balance is in cents.
pub data Standing { balance: Int = 0, waiting: List<Int> = [], uncounted: List<Transfer> = [] }

pub fn standing(sale: Sale, years: [Reckoning]) -> Standing {
  :adjust(terms) = sale.clause else return Standing { uncounted: sale.transfers }
  waiting = years.filter(year => year.unbilled.size > 0).map(year => year.year)
  if waiting.size == years.size or (terms.settle is :together and waiting.size > 0) {
    return Standing { waiting, uncounted: sale.transfers }
  }

  var differences =
    years.filter(year => year.unbilled.size == 0).map(year => year.true_credit - year.estimate)
  if terms.settle is :together { differences = [differences.sum()] }
  balance = differences.sum(cents => called_for(sale.clause, cents))
  var found = Standing { balance, waiting }
  for transfer in sale.transfers {
    if waiting.any(year => transfer.year == year) {
      found.uncounted.push(transfer)
    } else if transfer.by == sale.seller {
      found.balance -= transfer.amount.units
    } else {
      found.balance += transfer.amount.units
    }
  }

  found
}

// Returns who pays a balance, and whom.
pub fn parties(sale: Sale, cents: Int) -> (Text, Text) {
  if cents == 0 { return ("", "") }
  if cents > 0 { (sale.seller, sale.buyer) } else { (sale.buyer, sale.seller) }
}

pub fn dollars(cents: Int) -> Text { "${Usd.units(cents).text().with_commas()}" }

pub fn Standing.verdict(self, sale: Sale) -> Text {
  (payer, payee) = parties(sale, @balance)
  if @balance != 0 { return "{payer} owes {payee} {dollars(@balance.abs())}." }

  is_followed =
    sale.clause is :adjust(terms) and (terms.settle is :yearly or sale.transfers.size > 0)
  match (is_followed, @waiting.size > 0) {
    (true, true) => "No payment is due yet."
    (true, false) => "Nothing more is due."
    (false, true) => "The estimate stands for now, and no payment is due yet."
    (false, false) => "The estimate stands, and no payment is due."
  }
}

pub fn Standing.row(self, sale: Sale) -> Text {
  if @balance == 0 and @waiting.size == 0 { return "" }
  (payer, payee) = parties(sale, @balance)
  amount = "{@balance.abs() / 100}.{(@balance.abs() % 100).zero_pad(2)}"
  "{sale.id},{sale.lot},{payer},{payee},{amount},{@waiting.map(year => "{year}").join(" ")}\n"
}
