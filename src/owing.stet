// What the divided bills say that a seller owes a buyer, before the credit at closing. Only claims
// use these. They search every bill, where the code uses an index.
import ./bills { Division }
import ./records { Name }
import ./shares { LotTax }

// Says whether the share at this position is that of the sale's buyer.
pub spec fn is_buyer(lot: LotTax, at: Int, sale: Name) -> Bool {
  0 <= at < lot.shares.size and lot.shares[at].sale == sale
}

// Returns the cents that the owners from this position on paid the county beyond their shares.
pub spec fn overpaid(lot: LotTax, from: Int) -> Int {
  if 0 <= from <= lot.shares.size {
    lot.shares[from..].sum(share => share.paid.units - share.cents())
  } else {
    0
  }
}

pub spec fn across(lot: LotTax, at: Int, sale: Name) -> Int {
  if is_buyer(lot, at, sale) { overpaid(lot, at) } else { 0 }
}

pub spec fn on_lot(lot: LotTax, sale: Name) -> Int {
  range_list(0, lot.shares.size).sum(at => across(lot, at, sale))
}

pub spec fn on_bill(division: Division, sale: Name) -> Int {
  division.lots.sum(lot => on_lot(lot, sale))
}

pub spec fn in_year(divisions: [Division], sale: Name, year: Int) -> Int {
  divisions.sum(division => if division.bill.year == year { on_bill(division, sale) } else { 0 })
}

pub spec fn in_all(divisions: [Division], sale: Name) -> Int {
  divisions.sum(division => on_bill(division, sale))
}

// Says whether one side of a sale paid the other's tax on this lot.
pub spec fn crosses(lot: LotTax, sale: Name) -> Bool {
  any at in 0..lot.shares.size { across(lot, at, sale) != 0 }
}

pub spec fn crosses_in_year(divisions: [Division], sale: Name, year: Int) -> Bool {
  any division in divisions {
    division.bill.year == year and any lot in division.lots { crosses(lot, sale) }
  }
}
