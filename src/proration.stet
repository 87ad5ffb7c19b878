// The library's entry point: it divides every bill, and settles every sale.
import ./accounts { Books, are_accounts_of, count_everything_once, has_a_year, overpaid }
import ./bills { Division }
import ./coverage { Coverage, is_billed_once }
import ./guesses
import ./land { Land }
import ./owing
import ./payments { pooled_payments }
import ./problems { Kind, Problem }
import ./records { Name, Records, Sale }
import ./settlements { Settlement, shortfall }
import ./transfers

// Both lists are in the order of the records.
pub data Report { divisions: List<Division>, settlements: List<Settlement> }

pub fn settle(records: Records) -> Report fails Problem {
  // No bill or sale is left out, or taken twice.
  claim if succeeds {
    result.divisions.map(division => division.bill) == records.bills
  }

  claim if succeeds {
    result.settlements.map(settlement => settlement.sale) == records.sales
  }

  claim if succeeds { has_distinct_ids(records.sales) }

  // Each transfer is by one of its sale's parties, since closing, for a year with an estimate or
  // none.
  claim if succeeds {
    every sale in records.sales { transfers.are_valid(sale) }
  }

  // The land that the claims below speak of has just the records' parcels, splits and sales.
  claim if succeeds {
    Land.new(records) returns land and land.is_forest() and land.is_from(records)
  }

  // Each bill is divided among just its own land, for its own tax year, by the chains of title.
  claim if succeeds {
    Land.new(records) returns land and every division in result.divisions {
      division.is_of(land) and bills.divide(land, division.bill) == division
    }
  }

  // Its lots share it by weight.
  claim if succeeds {
    Land.new(records) returns land
      and every division in result.divisions { division.goes_by_weight(land) }
  }

  // Unless a bill lists its payments, it's paid by whoever holds its lots' deeds on the due date.
  claim if succeeds {
    Land.new(records) returns land and every division in result.divisions {
      division.bill.payments.size > 0 or division.is_paid_when_due(land)
    }
  }

  // No guessed payment leaves one of its lots overpaid or underpaid, beyond the odd cents.
  claim if succeeds {
    Land.new(records) returns land and every division in result.divisions {
      division.bill.payments.size == 0
        or guesses.add_up(
          pooled_payments(division.bill.payments),
          land,
          division.bill.due,
          division.lots,
        )
    }
  }

  // No bill is due before the first day of its land's previous tax year.
  claim if succeeds {
    Land.new(records) returns land
      and every division in result.divisions { not bills.is_due_too_early(division.bill, land) }
  }

  // No land is taxed twice for one year.
  claim if succeeds {
    Land.new(records) returns land and is_billed_once(land, records.bills)
  }

  // Each sale's accounts come from its estimates, the divided bills and the bills still to come.
  claim if succeeds {
    Land.new(records) returns land and every settled in result.settlements {
      are_accounts_of(settled.accounts, settled.sale, land, records.bills, result.divisions)
    }
  }

  // So its difference is what all of the bills call for, less all of its estimates.
  claim if succeeds {
    every settled in result.settlements {
      shortfall(settled.accounts) == difference(settled.sale, result.divisions)
    }
  }

  // No sale is without a year, so one whose bills are all in has something settled.
  claim if succeeds {
    every settled in result.settlements { settled.accounts.size > 0 }
  }

  check_unique(:sale, records.sales.map(sale => sale.id))
  check_unique(:bill, records.bills.map(bill => bill.id))
  check_total(records)

  land = Land.new(records)
  for sale in records.sales { transfers.check(sale) }
  coverage = Coverage.new(land, records.bills)
  divisions = records.bills.map(bill => bills.divide(land, bill))
  books = Books.new(divisions, coverage)
  settlements = settle_sales(land, books, records.sales)
  prove every settled in settlements {
    shortfall(settled.accounts) == difference(settled.sale, divisions)
  } by {
    count_everything_once(settled.accounts, settled.sale, land, records.bills, divisions)
    prove shortfall(settled.accounts)
      == settled.accounts.sum(account => overpaid(account.lines))
        - settled.accounts.sum(account => account.estimate.units)
  }

  prove every settled in settlements { settled.accounts.size > 0 } by {
    prove records.sales.has(settled.sale)
    has_a_year(settled.accounts, settled.sale, land, records, divisions)
  }

  Report { divisions, settlements }
}

pub spec fn has_distinct_ids(sales: [Sale]) -> Bool { sales.all_distinct(sale => sale.id) }

spec fn difference(sale: Sale, divisions: [Division]) -> Int {
  owing.in_all(divisions, sale.id) - sale.estimates.sum(estimate => estimate.credit.units)
}

fn settle_sales(land: Land, books: Books, sales: [Sale]) -> List<Settlement> {
  proved require books.is_on(land)
  claim if succeeds { result.map(settlement => settlement.sale) == sales }
  claim if succeeds {
    every settled in result {
      are_accounts_of(settled.accounts, settled.sale, land, books.coverage.bills, books.divisions)
    }
  }

  var settlements = List<Settlement>()
  for sale in sales {
    settlements.push(Settlement.new(sale, books.accounts(land, sale)))
  }

  settlements
}

fn check_unique(kind: Kind, ids: [Name]) {
  claim succeeds == ids.all_distinct(id => id)

  var seen = Set<Name>()
  for id in ids {
    if not seen.add(id) { fail Problem.repeated_id(kind, id) }
  }
}

// No figure counts an amount more than twice, so under this total they all fit in a Usd.
const max_total_cents = Int.max_value() / 2

fn check_total(records: Records) {
  var cents: i128 = 0
  for sale in records.sales {
    for estimate in sale.estimates {
      cents += max(i128(estimate.credit.units), -i128(estimate.credit.units))
    }

    for transfer in sale.transfers { cents += transfer.amount.units }
  }

  for bill in records.bills {
    cents += bill.amount.units
    for exemption in bill.exemptions { cents += exemption.amount.units }
    for payment in bill.payments { cents += payment.amount.units }
  }

  if cents > max_total_cents { fail Problem.too_much_money }
}
