// The proof that if every sale is reopened in full, each owner ends up having paid just their own
// share. Nothing here is built.
import ../bills { Division }
import ../land { Land, has_first_owner, is_chain_of_sales }
import ../owing
import ../proration { Report, has_distinct_ids, settle }
import ../records { Name, Records, Sale, Usd }
import ../settlements { Settlement, is_all_billed, shortfall, shortfall_in, to_buyer }
import ../shares { LotTax, Share }

pub proof fn each_pays_their_own_share(records: Records, person: Name) {
  claim if settle(records) returns report and report.settlements.all(is_reopened_in_full) {
    to_county(report.divisions, person) + to_other_owners(report.settlements, person)
      == own_shares(report.divisions, person)
  }

  if settle(records) returns report and report.settlements.all(is_reopened_in_full) {
    if Land.new(records) returns land {
      report_balances(report, records, land, person)
    } else {
      prove false  // `settle` claims that it only succeeds if the land is accepted.
    }
  }
}

// Says whether a sale's bills are all in, and nothing in its contract holds back the difference.
spec fn is_reopened_in_full(settled: Settlement) -> Bool {
  :adjust(terms) = settled.sale.clause else return false
  is_all_billed(settled.accounts)
    and if terms.settle is :yearly {
      settled.accounts.all(account => is_let_through(terms.threshold, shortfall_in(account)))
    } else {
      is_let_through(terms.threshold, shortfall(settled.accounts))
    }
}

spec fn is_let_through(threshold: Usd, difference: Int) -> Bool {
  difference == 0 or not -threshold.units < difference < threshold.units
}

spec fn to_county(divisions: [Division], person: Name) -> Int {
  divisions.sum(division => division.lots.sum(lot => lot.paid_by(person)))
}

// Returns the cents that a person gave, less those that they got, at closing and afterward, once
// the balances are paid.
spec fn to_other_owners(settlements: [Settlement], person: Name) -> Int {
  settlements.sum(
    settled => borne(settled.sale, person, credits(settled.sale) + since_closing(settled))
  )
}

spec fn since_closing(settled: Settlement) -> Int {
  settled.sale.transfers.sum(transfer => to_buyer(transfer, settled.sale)) + settled.balance.units
}

spec fn credits(sale: Sale) -> Int { sale.estimates.sum(estimate => estimate.credit.units) }

// Returns what it costs a person when a sale's seller gives its buyer these cents.
spec fn borne(sale: Sale, person: Name, cents: Int) -> Int {
  (if sale.seller == person { cents } else { 0 }) - if sale.buyer == person { cents } else { 0 }
}

spec fn own_shares(divisions: [Division], person: Name) -> Int {
  divisions.sum(division => division.lots.sum(lot => own_share(lot, person)))
}

spec fn own_share(lot: LotTax, person: Name) -> Int {
  lot.shares.sum(share => if share.owner == person { share.cents() } else { 0 })
}

// The rest is the argument. On each lot, the sales pass whatever was overpaid back to the first
// owner. All of a bill's lots have the same first owner, and the bill is paid exactly, so nothing
// is left with them either.

// Returns the cents that a person paid beyond their own part of these shares.
spec fn excess(shares: [Share], person: Name) -> Int {
  shares.sum(share => if share.owner == person { share.paid.units - share.cents() } else { 0 })
}

spec fn is_step(lot: LotTax, at: Int, sale: Sale) -> Bool {
  1 <= at < lot.shares.size
    and lot.shares[at].sale == sale.id
    and lot.shares[at - 1].owner == sale.seller
    and lot.shares[at].owner == sale.buyer
}

// Says whether a lot's shares lead from `first` by these sales.
spec fn is_chain(lot: LotTax, first: Name, sales: [Sale]) -> Bool {
  lot.shares.size > 0
    and lot.shares[0].owner == first
    and lot.shares[0].sale is none
    and every at in 1..lot.shares.size {
      any sale in sales { is_step(lot, at, sale) }
    }
}

spec fn owed_from(lot: LotTax, from: Int, sale: Name) -> Int {
  range_list(from, lot.shares.size).sum(at => owing.across(lot, at, sale))
}

proof fn one_sale_balances(lot: LotTax, at: Int, sales: [Sale], sold: Sale, person: Name) {
  require has_distinct_ids(sales) and sales.has(sold) and is_step(lot, at, sold)
  claim sales.sum(sale => borne(sale, person, owing.across(lot, at, sale.id)))
    == borne(sold, person, owing.overpaid(lot, at))
}

proof fn later_owners_balance(lot: LotTax, from: Int, first: Name, sales: [Sale], person: Name) {
  require has_distinct_ids(sales) and is_chain(lot, first, sales) and 1 <= from <= lot.shares.size
  decreases lot.shares.size - from
  claim sales.sum(sale => borne(sale, person, owed_from(lot, from, sale.id)))
      + excess(lot.shares[from - 1..], person)
    == if lot.shares[from - 1].owner == person { owing.overpaid(lot, from - 1) } else { 0 }

  if from < lot.shares.size {
    later_owners_balance(lot, from + 1, first, sales, person)
    if sales.first_where(sale => is_step(lot, from, sale)) is some(sold) {
      one_sale_balances(lot, from, sales, sold, person)
    }

    prove every sale in sales {
      owed_from(lot, from, sale.id)
        == owing.across(lot, from, sale.id) + owed_from(lot, from + 1, sale.id)
    }

    prove sales.sum(sale => borne(sale, person, owed_from(lot, from, sale.id)))
      == sales.sum(sale => borne(sale, person, owing.across(lot, from, sale.id)))
        + sales.sum(sale => borne(sale, person, owed_from(lot, from + 1, sale.id)))
  } else {
    prove every sale in sales { owed_from(lot, from, sale.id) == 0 }
  }
}

proof fn lot_balances(lot: LotTax, first: Name, sales: [Sale], person: Name) {
  require has_distinct_ids(sales) and is_chain(lot, first, sales)
  claim sales.sum(sale => borne(sale, person, owing.on_lot(lot, sale.id)))
      + lot.paid_by(person)
      - own_share(lot, person)
    == if first == person { lot.paid() - lot.total() } else { 0 }

  later_owners_balance(lot, 1, first, sales, person)
  prove every sale in sales { owing.on_lot(lot, sale.id) == owed_from(lot, 1, sale.id) }
  prove excess(lot.shares, person) == lot.paid_by(person) - own_share(lot, person)
  prove owing.overpaid(lot, 0) == lot.paid() - lot.total()
}

spec fn owed_on(lots: [LotTax], sale: Name) -> Int { lots.sum(lot => owing.on_lot(lot, sale)) }

proof fn lots_balance(lots: [LotTax], first: Name, sales: [Sale], person: Name) {
  require has_distinct_ids(sales) and every lot in lots { is_chain(lot, first, sales) }
  claim sales.sum(sale => borne(sale, person, owed_on(lots, sale.id)))
      + lots.sum(lot => lot.paid_by(person))
      - lots.sum(lot => own_share(lot, person))
    == if first == person { lots.sum(lot => lot.paid()) - lots.sum(lot => lot.total()) } else { 0 }

  if lots.last() is some(last) {
    rest = lots[..lots.size - 1]
    lots_balance(rest, first, sales, person)
    lot_balances(last, first, sales, person)
  }
}

proof fn lot_is_chain(lot: LotTax, at: Int, whole: Int, records: Records, land: Land) {
  require land.is_forest() and land.is_from(records)
  require 0 <= whole
    and at < land.lots.size
    and land.contains(whole, at)
    and lot.follows(land.lots[at].title)
  claim is_chain(lot, land.lots[whole].title.tenures[0].owner, records.sales)

  has_first_owner(land, records, whole, at)
  is_chain_of_sales(land, records, at)
}

proof fn bill_balances(division: Division, records: Records, land: Land, person: Name) {
  require has_distinct_ids(records.sales)
    and land.is_forest()
    and land.is_from(records)
    and division.is_of(land)
  claim records.sales.sum(sale => borne(sale, person, owing.on_bill(division, sale.id)))
      + division.lots.sum(lot => lot.paid_by(person))
    == division.lots.sum(lot => own_share(lot, person))

  whole = land.position(division.bill.lot)
  first = land.lots[whole].title.tenures[0].owner
  prove every lot in division.lots { is_chain(lot, first, records.sales) } by {
    lot_is_chain(lot, land.position(lot.lot), whole, records, land)
  }

  lots_balance(division.lots, first, records.sales, person)
}

proof fn bills_balance(divisions: [Division], records: Records, land: Land, person: Name) {
  require has_distinct_ids(records.sales) and land.is_forest() and land.is_from(records)
  require every division in divisions { division.is_of(land) }
  claim records.sales.sum(sale => borne(sale, person, owing.in_all(divisions, sale.id)))
      + to_county(divisions, person)
    == own_shares(divisions, person)

  if divisions.last() is some(last) {
    rest = divisions[..divisions.size - 1]
    bills_balance(rest, records, land, person)
    bill_balances(last, records, land, person)
  }
}

proof fn moves_the_difference(settled: Settlement) {
  require is_reopened_in_full(settled) and settled.accounts.size > 0
  claim since_closing(settled) == shortfall(settled.accounts)

  prove settled.outcome.payment().units == shortfall(settled.accounts)
}

proof fn report_balances(report: Report, records: Records, land: Land, person: Name) {
  require has_distinct_ids(records.sales) and land.is_forest() and land.is_from(records)
  require every division in report.divisions { division.is_of(land) }
  require report.settlements.map(settled => settled.sale) == records.sales
  require report.settlements.all(is_reopened_in_full)
  require every settled in report.settlements { settled.accounts.size > 0 }
  require every settled in report.settlements {
    shortfall(settled.accounts)
      == owing.in_all(report.divisions, settled.sale.id) - credits(settled.sale)
  }

  claim to_county(report.divisions, person) + to_other_owners(report.settlements, person)
    == own_shares(report.divisions, person)

  bills_balance(report.divisions, records, land, person)

  // The estimates cancel out: with the transfers and the balance, each sale moves just what the
  // bills call for.
  prove every settled in report.settlements {
    credits(settled.sale) + since_closing(settled)
      == owing.in_all(report.divisions, settled.sale.id)
  } by {
    moves_the_difference(settled)
  }

  // So what passes between owners is just what the bills call for.
  prove to_other_owners(report.settlements, person) == report.settlements.sum(
    settled => borne(settled.sale, person, owing.in_all(report.divisions, settled.sale.id))
  )
}
