// The figures that each sale is settled on, year by year.
//
// A sale divides a lot's owners in two. The buyer's side is the buyer and everyone who comes after.
// Whatever that side paid the county beyond its own shares is the seller's to make good, and the
// seller in turn looks to the sale before. So money only passes between the parties to a contract.
part boundaries, proofs/accounts

import time
import ./bills { Division }
import ./coverage { Coverage, are_unbilled }
import ./days { Day, Span }
import ./land { Land, is_in_title }
import ./owing
import ./problems { Problem }
import ./records { Bill, Date, Name, Party, Records, Sale, Usd }
import ./shares { Share }
import ./title

// One sale's figures for one tax year.
pub data Account {
  year: Int,
  days: Span,
  estimate: Usd,  // What the seller credited the buyer at closing.
  // The shares of the land that was sold, from the bills so far. They go bill by bill, within a
  // bill lot by lot, and within a lot from its first owner to its last.
  lines: List<Line>,
  unbilled: List<Name>,  // The lots whose bills are still to come.
}

// One owner's share of one lot. It repeats what's known of its bill and its lot, which
// `Account.bills` and `Account.lots` give just once.
pub data Line {
  bill: Name,
  // The whole bill's amount, and the total of its exemptions, on all of its lots.
  bill_amount: Usd,
  bill_exempted: Usd,
  lot: Name,
  side: Party,
  share: Share,
  assumed_paid_on: Date?,  // The due date, if the bill doesn't say who paid it.
}

// A whole bill's amount, and the total of its exemptions.
internal data BillTotals { id: Str, amount: Usd, exempted: Usd }

// One lot's part of a bill.
internal data BilledLot { bill: Str, lot: Str, assumed_paid_on: Date?, lines: [Line] }

// Returns each bill once. This relies on the order of `lines`.
internal fn Account.bills(self) -> List<BillTotals> {
  @lines.chunks_by(line => line.bill[..]).map(lines => {
    first = lines[0]
    BillTotals { id: first.bill, amount: first.bill_amount, exempted: first.bill_exempted }
  })
}

// Returns each lot once. This relies on the order of `lines`, and on land having one bill a year.
internal fn Account.lots(self) -> List<BilledLot> {
  @lines.chunks_by(line => line.lot[..]).map(lines => {
    first = lines[0]
    BilledLot { bill: first.bill, lot: first.lot, assumed_paid_on: first.assumed_paid_on, lines }
  })
}

pub fn Account.buyers_paid(self) -> Usd {
  @lines.sum(line => if line.side is :buyer { line.share.paid } else { 0 })
}

pub fn Account.buyers_share(self) -> Usd {
  @lines.sum(line => if line.side is :buyer { line.share.amount() } else { 0 })
}

// Returns what the seller would have credited the buyer, had they known the real bills.
pub fn Account.true_credit(self) -> Usd { @buyers_paid() - @buyers_share() }

pub fn Account.difference(self) -> Usd { @true_credit() - @estimate }

// Returns the cents that the buyer's side paid the county beyond its own shares.
pub spec fn overpaid(lines: [Line]) -> Int {
  lines.sum(line => if line.side is :buyer {
    line.share.paid.units - line.share.cents()
  } else {
    0
  })
}

// Says whether these are a sale's accounts, going by its estimates and by the bills so far.
pub spec fn are_accounts_of(
  accounts: [Account],
  sale: Sale,
  land: Land,
  bills: [Bill],
  divisions: [Division],
) -> Bool {
  opaque
  lot = land.position(sale.lot)
  0 <= lot < land.lots.size
    // Each has the year's own figures.
    and (every account in accounts {
      account.days.is_tax_year(account.year, land.lots[lot].tax_year_starts)
        and account.estimate.units == estimated(sale, account.year)
        and overpaid(account.lines) == owing.in_year(divisions, sale.id, account.year)
        and are_unbilled(account.unbilled, land, bills, lot, account.year)
    })
    // No year is there twice, or without a reason.
    and (every later, account in accounts {
      every at in 0..later { accounts[at].year < account.year }
    })
    and (every account in accounts {
      has_last_deed_day_or_stay(account.days, sale) or counts(account.year, sale, divisions)
    })
    // No year is left out, and so nor is any day that the seller stays on for.
    and (every day: Int {
      if title.sellers_last_day_with_deed(sale) <= day <= title.sellers_last_day_of_tax(sale) {
        any account in accounts { account.days.has(day) }
      }
    })
    and every year: Int {
      if counts(year, sale, divisions) {
        any account in accounts { account.year == year }
      }
    }
}

// Says whether a year has the seller's last day with the deed, or a day that they stay on for.
spec fn has_last_deed_day_or_stay(year: Span, sale: Sale) -> Bool {
  title.sellers_last_day_with_deed(sale) < year.end
    and year.start <= title.sellers_last_day_of_tax(sale)
}

spec fn estimated(sale: Sale, year: Int) -> Int {
  sale.estimates.sum(estimate => if estimate.year == year { estimate.credit.units } else { 0 })
}

// Says whether a sale has an estimate for a year, or one side paid the other's tax for it.
spec fn counts(year: Int, sale: Sale, divisions: [Division]) -> Bool {
  (any estimate in sale.estimates { estimate.year == year })
    or owing.crosses_in_year(divisions, sale.id, year)
}

// Every divided bill, indexed by the sales that it bears on.
pub type Books {
  pub readonly divisions: [Division],
  boundaries: Index,
  pub readonly coverage: Coverage,
}
  // The index gives the same answers as a search of every bill.
  claim is_sound(@boundaries, @divisions)
  claim every sale: Name {
    every year: Int {
      cents_at(listed(@boundaries, sale), @divisions, year) == owing.in_year(@divisions, sale, year)
        and is_crossed(listed(@boundaries, sale), @divisions, year)
          == owing.crosses_in_year(@divisions, sale, year)
    }
  }

pub fn Books.new(divisions: [Division], take coverage: Coverage) -> Books {
  claim result.divisions == divisions and identical(result.coverage, old coverage)

  var boundaries = Index()
  for division in 0..divisions.size {
    invariant every sale: Name {
      every year: Int {
        cents_at(listed(boundaries, sale), divisions, year)
            == owing.in_year(divisions[..division], sale, year)
          and is_crossed(listed(boundaries, sale), divisions, year)
            == owing.crosses_in_year(divisions[..division], sale, year)
      }
    }

    index_bill(edit boundaries, divisions, division)
  }

  Books { divisions, boundaries, coverage }
}

pub spec fn Books.is_on(self, land: Land) -> Bool { land.is_forest() and @coverage.is_of(land) }

// Returns a sale's accounts, oldest first. It has one for each year from the seller's last with
// the deed to their last of tax, for each year with an estimate, and for any other year in which
// one side paid the other's tax.
pub fn Books.accounts(self, land: Land, sale: Sale) -> List<Account> {
  proved require @is_on(land)
  claim if succeeds {
    are_accounts_of(result, sale, land, @coverage.bills, @divisions)
  }

  lot = land.find(sale.lot)
  first_month = land.lots[lot].tax_year_starts
  estimates = estimates_by_year(sale)
  by_year = @by_year(sale.id)
  last_with_deed = title.buyers_first_day_with_deed(sale) - 1
  last_taxed = title.buyers_first_day_of_tax(sale) - 1
  first_year = days.tax_year_of(last_with_deed, first_month)
  last_year = days.tax_year_of(last_taxed, first_month)
  years = years_to_settle(first_year, last_year, estimates, by_year)
  prove every year: Int {
    years.has(year) == (first_year <= year <= last_year or counts(year, sale, @divisions))
  }

  var accounts = List<Account>()
  for at, year in years {
    invariant accounts.size == at
    invariant every nth, account in accounts {
      account.year == years[nth]
        and account.days.is_tax_year(account.year, first_month)
        and account.estimate.units == estimated(sale, account.year)
        and overpaid(account.lines) == owing.in_year(@divisions, sale.id, account.year)
        and are_unbilled(account.unbilled, land, @coverage.bills, Int(lot), account.year)
    }

    accounts.push(Account {
      year,
      days: days.tax_year(year, first_month),
      estimate: estimates.get(year) else 0,
      lines: @lines_at(by_year.get(year) else []),
      unbilled: @coverage.unbilled(land, lot, year),
    })
  }

  prove every at, year in years { accounts[at].year == year }
  prove every day in last_with_deed..last_taxed + 1 {
    any account in accounts { account.days.has(day) }
  } by {
    has_day_between(accounts, last_with_deed, day, last_taxed, first_month)
  }

  accounts
}

fn Books.by_year(self, sale: Name) -> Map<Int, List<Boundary>> {
  claim every year: Int {
    (result.get(year) else []).sum(boundary => boundary.cents(@divisions))
      == owing.in_year(@divisions, sale, year)
  }

  claim every year: Int {
    (result.get(year) else []).any(boundary => boundary.is_owed_across)
      == owing.crosses_in_year(@divisions, sale, year)
  }

  all = @boundaries.get(sale) else []
  groups = all.group_by(boundary => Int(@divisions[boundary.division].bill.year))
  prove every year: Int {
    (groups.get(year) else []) == all.filter(boundary => boundary.is_for(@divisions, year))
  }

  groups
}

fn years_to_settle(
  first_year: Int,
  last_year: Int,
  estimates: Map<Int, Usd>,
  by_year: Map<Int, List<Boundary>>,
) -> List<Int> {
  claim every later, year in result {
    every at in 0..later { result[at] < year }
  }

  claim every year: Int {
    result.has(year)
      == (first_year <= year <= last_year
        or estimates.has(year)
        or (by_year.get(year) else []).any(boundary => boundary.is_owed_across))
  }

  var years = Set.of(estimates.keys())
  for year in first_year..last_year + 1 { _ = years.add(year) }
  for year, boundaries in by_year {
    invariant every other: Int {
      years.has(other)
        == (first_year <= other <= last_year
          or estimates.has(other)
          or (not _rest.has(other)
            and (by_year.get(other) else []).any(boundary => boundary.is_owed_across)))
    }

    if boundaries.any(boundary => boundary.is_owed_across) { _ = years.add(year) }
  }

  years.keys().sorted()
}

fn Books.lines_at(self, boundaries: [Boundary]) -> List<Line> {
  claim overpaid(result) == boundaries.sum(boundary => boundary.cents(@divisions))

  var lines = List<Line>()
  for boundary in boundaries { lines.append(@lines(boundary)) }
  lines
}

// Returns a lot's shares, apart from the idle ones.
fn Books.lines(self, boundary: Boundary) -> List<Line> {
  claim overpaid(result) == boundary.cents(@divisions)

  division = @divisions[boundary.division]
  tax = division.lots[boundary.lot]
  assumed_paid_on = if division.bill.payments.is_empty() { some(division.bill.due) } else { none }
  var lines = List<Line>()
  for at, share in tax.shares {
    invariant overpaid(lines)
      == if at <= boundary.buyer {
        0
      } else {
        tax.shares[boundary.buyer..at].sum(done => done.paid.units - done.cents())
      }

    if share.is_idle() { continue }
    side: Party = if at < boundary.buyer { :seller } else { :buyer }
    lines.push(Line {
      bill: division.bill.id,
      bill_amount: division.bill.amount,
      bill_exempted: division.exempted,
      lot: tax.lot,
      side,
      share,
      assumed_paid_on,
    })
  }

  lines
}

fn estimates_by_year(sale: Sale) -> Map<Int, Usd> {
  claim if succeeds {
    every year: Int {
      (result.get(year) else 0).units == estimated(sale, year)
        and result.has(year) == any estimate in sale.estimates { estimate.year == year }
    }
  }

  var credits = Map<Int, Usd>()
  for at, estimate in sale.estimates {
    invariant every year: Int {
      (credits.get(year) else 0).units
          == sale.estimates[..at].sum(done => if done.year == year { done.credit.units } else { 0 })
        and credits.has(year) == any done in sale.estimates[..at] { done.year == year }
    }

    if credits.has(estimate.year) { fail Problem.estimated_twice(sale.id, estimate.year) }
    credits[estimate.year] = estimate.credit
  }

  credits
}
