// The figures that each sale is settled on, year by year.
//
// A sale divides a lot's owners in two. The buyer's side is the buyer and everyone who comes after.
// Whatever that side paid the county beyond its own shares is the seller's to make good, and the
// seller in turn looks to the sale before. So money only passes between the parties to a contract.
part boundaries

import ./bills { Division }
import ./coverage { Coverage }
import ./days { Span }
import ./land { Land }
import ./owing
import ./problems { Problem }
import ./records { Date, Name, Party, Sale, Usd }
import ./shares { Share }
import ./title

// One sale's figures for one tax year.
pub data Account {
  year: Int,
  days: Span,
  estimate: Usd,         // What the seller credited the buyer at closing.
  lines: List<Line>,     // The shares of the land that was sold, from the bills so far.
  unbilled: List<Name>,  // The lots whose bills are still to come.
}

pub data Line {
  bill: Name,
  lot: Name,
  side: Party,
  share: Share,
  assumed_paid_on: Date?,  // The due date, if the bill doesn't say who paid it.
}

pub fn Account.buyers_paid(self) -> Usd {
  @lines.sum(line => if line.side is :buyer { line.share.paid } else { 0 })
}

pub fn Account.buyers_share(self) -> Usd {
  @lines.sum(line => if line.side is :buyer { line.share.amount() } else { 0 })
}

// Returns what the seller would have credited the buyer, had they known the real bills.
pub fn Account.true_credit(self) -> Usd { @buyers_paid() - @buyers_share() }

pub fn Account.difference(self) -> Usd { @true_credit() - @estimate }

// Every divided bill, indexed by the sales that it bears on.
pub type Books {
  pub readonly divisions: [Division],
  boundaries: Index,
  pub readonly coverage: Coverage,
}
  // The index gives the same answers as a search of every bill.
  claim is_sound(@boundaries, @divisions)
  claim every sale: Name {
    every year: Int {
      cents_at(listed(@boundaries, sale), @divisions, year) == owing.in_year(@divisions, sale, year)
        and is_crossed(listed(@boundaries, sale), @divisions, year)
          == owing.crosses_in_year(@divisions, sale, year)
    }
  }

pub fn Books.new(divisions: [Division], take coverage: Coverage) -> Books {
  claim result.divisions == divisions and identical(result.coverage, old coverage)

  var boundaries = Index()
  for division in 0..divisions.size {
    invariant is_sound(boundaries, divisions)
    invariant every sale: Name {
      every year: Int {
        cents_at(listed(boundaries, sale), divisions, year)
            == owing.in_year(divisions[..division], sale, year)
          and is_crossed(listed(boundaries, sale), divisions, year)
            == owing.crosses_in_year(divisions[..division], sale, year)
      }
    }

    index_bill(edit boundaries, divisions, division)
  }

  Books { divisions, boundaries, coverage }
}

pub spec fn Books.is_on(self, land: Land) -> Bool { land.is_forest() and @coverage.is_of(land) }

// Returns a sale's accounts, oldest first. It has one for the seller's last year, for each year
// with an estimate, and for any other year in which one side paid the other's tax.
pub fn Books.accounts(self, land: Land, sale: Sale) -> List<Account> {
  proved require @is_on(land)

  lot = land.find(sale.lot)
  first_month = land.lots[lot].tax_year_starts
  estimates = estimates_by_year(sale)
  by_year = (@boundaries.get(sale.id) else []).group_by(
    boundary => Int(@divisions[boundary.division].bill.year)
  )

  var years = Set.of(estimates.keys())
  _ = years.add(days.tax_year_of(title.buyers_first_day(sale) - 1, first_month))
  for year, boundaries in by_year {
    if boundaries.any(boundary => boundary.is_owed_across) { _ = years.add(year) }
  }

  years.keys().sorted().map(year => Account {
    year,
    days: days.tax_year(year, first_month),
    estimate: estimates.get(year) else 0,
    lines: (by_year.get(year) else []).flat_map(boundary => @lines(boundary)),
    unbilled: @coverage.unbilled(land, lot, year),
  })
}

// Returns a lot's shares, apart from the idle ones.
fn Books.lines(self, boundary: Boundary) -> List<Line> {
  division = @divisions[boundary.division]
  tax = division.lots[boundary.lot]
  assumed_paid_on = if division.bill.payments.is_empty() { some(division.bill.due) } else { none }
  var lines = List<Line>()
  for at, share in tax.shares {
    if share.is_idle() { continue }
    side: Party = if at < boundary.buyer { :seller } else { :buyer }
    lines.push(Line { bill: division.bill.id, lot: tax.lot, side, share, assumed_paid_on })
  }

  lines
}

fn estimates_by_year(sale: Sale) -> Map<Int, Usd> {
  var credits = Map<Int, Usd>()
  for estimate in sale.estimates {
    if credits.has(estimate.year) { fail Problem.estimated_twice(sale.id, estimate.year) }
    credits[estimate.year] = estimate.credit
  }

  credits
}
