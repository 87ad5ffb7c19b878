// Lemmas that add up a sale's accounts.
part of accounts

// Over all of a sale's accounts, every estimate and every bill is counted just once.
pub proof fn count_everything_once(
  accounts: [Account],
  sale: Sale,
  land: Land,
  bills: [Bill],
  divisions: [Division],
) {
  require are_accounts_of(accounts, sale, land, bills, divisions)
  claim accounts.sum(account => account.estimate.units)
    == sale.estimates.sum(estimate => estimate.credit.units)
  claim accounts.sum(account => overpaid(account.lines)) == owing.in_all(divisions, sale.id)

  prove every estimate in sale.estimates { counts(estimate.year, sale, divisions) }

  sum_by_rows_or_columns(
    accounts,
    sale.estimates,
    (account, estimate) => if estimate.year == account.year { estimate.credit.units } else { 0 },
    account => account.estimate.units,
    estimate => estimate.credit.units,
  )

  prove every division in divisions {
    accounts.sum(account => if division.bill.year == account.year {
      owing.on_bill(division, sale.id)
    } else {
      0
    }) == owing.on_bill(division, sale.id)
  } by {
    if any lot in division.lots { owing.crosses(lot, sale.id) } {
      prove counts(division.bill.year, sale, divisions)
    } else {
      // The bill may have no account, but then it adds nothing.
      prove every lot in division.lots { owing.on_lot(lot, sale.id) == 0 }
    }

    in_one_year(accounts, division.bill.year, owing.on_bill(division, sale.id))
  }

  sum_by_rows_or_columns(
    accounts,
    divisions,
    (account, division) => if division.bill.year == account.year {
      owing.on_bill(division, sale.id)
    } else {
      0
    },
    account => overpaid(account.lines),
    division => owing.on_bill(division, sale.id),
  )
}

proof fn in_one_year(accounts: [Account], year: Int, cents: Int) {
  require every later, account in accounts {
    every at in 0..later { accounts[at].year < account.year }
  }

  claim accounts.sum(account => if year == account.year { cents } else { 0 })
    == if accounts.any(account => account.year == year) { cents } else { 0 }

  if accounts.size > 0 { in_one_year(accounts[..accounts.size - 1], year, cents) }
}

// The tax years from one day's to another's have every day in between.
proof fn has_day_between(accounts: [Account], first: Day, day: Day, last: Day, month: time.Month) {
  require first <= day <= last
  require every account in accounts { account.days.is_tax_year(account.year, month) }
  require every year: Int {
    if days.tax_year_of(first, month) <= year <= days.tax_year_of(last, month) {
      any account in accounts { account.year == year }
    }
  }

  claim any account in accounts { account.days.has(day) }

  year = days.tax_year_of(day, month)
  prove any account in accounts { account.year == year }
}

// No possession is before its closing, so the seller's last day is always among a sale's days.
pub proof fn has_a_year(
  accounts: [Account],
  sale: Sale,
  land: Land,
  records: Records,
  divisions: [Division],
) {
  require land.is_from(records) and records.sales.has(sale)
  require are_accounts_of(accounts, sale, land, records.bills, divisions)
  claim any account in accounts { account.days.has(title.sellers_last_day_of_tax(sale)) }

  is_in_title(land, records, sale)
  prove title.sellers_last_day_with_deed(sale) <= title.sellers_last_day_of_tax(sale)
}
