// The proof that if every sale is reopened in full, each owner ends up having paid just their own
// share. Nothing here is built.
part proofs/balances

import ./bills { Division }
import ./land { Land, has_first_owner, is_chain_of_sales }
import ./owing
import ./proration { Report, has_distinct_ids, settle }
import ./records { Name, Records, Sale, Usd }
import ./settlements { Settlement, is_all_billed, shortfall, shortfall_in, to_buyer }
import ./shares { LotTax, Share }

pub proof fn each_pays_their_own_share(records: Records, person: Name) {
  claim if settle(records) returns report and report.settlements.all(is_reopened_in_full) {
    to_county(report.divisions, person) + to_other_owners(report.settlements, person)
      == own_shares(report.divisions, person)
  }

  if settle(records) returns report and report.settlements.all(is_reopened_in_full) {
    if Land.new(records) returns land {
      report_balances(report, records, land, person)
    } else {
      prove false  // `settle` claims that it only succeeds if the land is accepted.
    }
  }
}

// Says whether a sale's bills are all in, and nothing in its contract holds back the difference.
spec fn is_reopened_in_full(settled: Settlement) -> Bool {
  :adjust(terms) = settled.sale.clause else return false
  is_all_billed(settled.accounts)
    and if terms.settle is :yearly {
      settled.accounts.all(account => is_let_through(terms.threshold, shortfall_in(account)))
    } else {
      is_let_through(terms.threshold, shortfall(settled.accounts))
    }
}

spec fn is_let_through(threshold: Usd, difference: Int) -> Bool {
  difference == 0 or not -threshold.units < difference < threshold.units
}

spec fn to_county(divisions: [Division], person: Name) -> Int {
  divisions.sum(division => division.lots.sum(lot => lot.paid_by(person)))
}

// Returns the cents that a person gave, less those that they got, at closing and afterward, once
// the balances are paid.
spec fn to_other_owners(settlements: [Settlement], person: Name) -> Int {
  settlements.sum(
    settled => borne(settled.sale, person, credits(settled.sale) + since_closing(settled))
  )
}

spec fn since_closing(settled: Settlement) -> Int {
  settled.sale.transfers.sum(transfer => to_buyer(transfer, settled.sale)) + settled.balance.units
}

spec fn credits(sale: Sale) -> Int { sale.estimates.sum(estimate => estimate.credit.units) }

// Returns what it costs a person when a sale's seller gives its buyer these cents.
spec fn borne(sale: Sale, person: Name, cents: Int) -> Int {
  (if sale.seller == person { cents } else { 0 }) - if sale.buyer == person { cents } else { 0 }
}

spec fn own_shares(divisions: [Division], person: Name) -> Int {
  divisions.sum(division => division.lots.sum(lot => own_share(lot, person)))
}

spec fn own_share(lot: LotTax, person: Name) -> Int {
  lot.shares.sum(share => if share.owner == person { share.cents() } else { 0 })
}
