// The proof that if every sale is reopened in full, each owner ends up having paid just their own
// share. Nothing here is built.
part proofs/balances

import ./bills { Division }
import ./land { Land, has_first_owner, is_chain_of_sales }
import ./owing
import ./proration { Report, has_distinct_ids, settle }
import ./records { Name, Records, Sale }
import ./settlements { Settlement, is_all_billed, shortfall }
import ./shares { LotTax, Share }

pub proof fn each_pays_their_own_share(records: Records, person: Name) {
  claim if settle(records) returns report and report.settlements.all(is_reopened_in_full) {
    to_county(report.divisions, person) + to_other_owners(report.settlements, person)
      == own_shares(report.divisions, person)
  }

  if settle(records) returns report and Land.new(records) returns land {
    if report.settlements.all(is_reopened_in_full) {
      report_balances(report, records, land, person)
    }
  }
}

// Says whether a sale's bills are all in, and nothing in its contract holds back the difference.
spec fn is_reopened_in_full(settled: Settlement) -> Bool {
  difference = shortfall(settled.accounts)
  settled.sale.clause is :adjust(terms)
    and is_all_billed(settled.accounts)
    and (difference == 0 or not -terms.threshold.units < difference < terms.threshold.units)
}

spec fn to_county(divisions: [Division], person: Name) -> Int {
  divisions.sum(division => division.lots.sum(lot => lot.paid_by(person)))
}

// Returns the cents that a person gave, less those that they got, at closing and afterward.
spec fn to_other_owners(settlements: [Settlement], person: Name) -> Int {
  settlements.sum(
    settled => borne(settled.sale, person, credits(settled.sale) + settled.outcome.payment().units)
  )
}

spec fn credits(sale: Sale) -> Int { sale.estimates.sum(estimate => estimate.credit.units) }

// Returns what it costs a person when a sale's seller gives its buyer these cents.
spec fn borne(sale: Sale, person: Name, cents: Int) -> Int {
  (if sale.seller == person { cents } else { 0 }) - if sale.buyer == person { cents } else { 0 }
}

spec fn own_shares(divisions: [Division], person: Name) -> Int {
  divisions.sum(division => division.lots.sum(lot => own_share(lot, person)))
}

spec fn own_share(lot: LotTax, person: Name) -> Int {
  lot.shares.sum(share => if share.owner == person { share.cents() } else { 0 })
}
