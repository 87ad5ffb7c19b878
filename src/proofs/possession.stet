// The proof that a seller who stays on keeps the tax, and not the deed. It goes straight from a
// sale's dates to the report, and uses none of the title's terms. Nothing here is built.
import ../bills { Division }
import ../land { Land, is_chain_of_sales, is_in_title }
import ../owing { is_buyer }
import ../payments
import ../proration { has_distinct_ids, settle }
import ../records { Bill, Date, Records, Sale }
import ../shares { LotTax }

// The days that README.md allows. It's written apart from the code's `records.max_stay`, so that a
// slip in that fails this proof, and doesn't change what's claimed.
const longest_stay = 1000

pub proof fn each_side_keeps_its_own(records: Records, sale: Sale) {
  require records.sales.has(sale)
  claim if settle(records) returns _ and sale.possession is some(possession) {
    possession >= sale.closing
      and possession.day_number() - sale.closing.day_number() <= longest_stay
  }

  claim if settle(records) returns report {
    every division in report.divisions {
      every lot in division.lots { is_fair_to(sale, division.bill, lot) }
    }
  }

  if settle(records) returns report {
    if Land.new(records) returns land {
      is_in_time(sale, records, land)
      prove every division in report.divisions {
        every lot in division.lots { is_fair_to(sale, division.bill, lot) }
      } by {
        bill_is_fair(division, sale, records, land)
      }
    } else {
      prove false  // `settle` claims that it only succeeds if the land is accepted.
    }
  }
}

spec fn is_fair_to(sale: Sale, bill: Bill, lot: LotTax) -> Bool {
  every buyer in 0..lot.shares.size {
    if is_buyer(lot, buyer, sale.id) {
      every at, share in lot.shares {
        // Neither side is charged for a day when the other has the house.
        (every day: Int {
          if share.days.has(day) {
            (at >= buyer) == is_buyers(day, sale.possession else sale.closing, sale)
          }
        })
          // Neither is taken to have paid a bill that's due when the other has the deed.
          and if bill.payments.size == 0 and share.paid != 0 {
            (at >= buyer) == is_buyers(bill.due.day_number(), sale.closing, sale)
          }
      }
    }
  }
}

spec fn is_buyers(day: Int, from: Date, sale: Sale) -> Bool {
  day > from.day_number() or (day == from.day_number() and sale.closing_day is :buyer)
}

proof fn is_in_time(sale: Sale, records: Records, land: Land) {
  require land.is_from(records) and records.sales.has(sale)
  claim if sale.possession is some(possession) {
    possession >= sale.closing
      and possession.day_number() - sale.closing.day_number() <= longest_stay
  }

  is_in_title(land, records, sale)
}

proof fn bill_is_fair(division: Division, sale: Sale, records: Records, land: Land) {
  require has_distinct_ids(records.sales) and records.sales.has(sale)
  require land.is_forest() and land.is_from(records) and division.is_of(land)
  require division.bill.payments.size > 0 or division.is_paid_when_due(land)
  claim every lot in division.lots { is_fair_to(sale, division.bill, lot) }

  prove every lot in division.lots { is_fair_to(sale, division.bill, lot) } by {
    lot_is_fair(lot, division.bill, sale, records, land)
  }
}

proof fn lot_is_fair(lot: LotTax, bill: Bill, sale: Sale, records: Records, land: Land) {
  require has_distinct_ids(records.sales) and records.sales.has(sale) and land.is_from(records)
  require 0 <= land.position(lot.lot) < land.lots.size
  require lot.follows(land.lots[land.position(lot.lot)].title)
  require bill.payments.size > 0 or every at, share in lot.shares {
    share.paid == 0 or payments.has_deed_when_due(land, bill, lot.lot, at)
  }

  claim is_fair_to(sale, bill, lot)

  is_chain_of_sales(land, records, land.position(lot.lot))
  title = land.lots[land.position(lot.lot)].title
  prove every buyer in 0..lot.shares.size {
    if is_buyer(lot, buyer, sale.id) { title.passes_by(buyer, sale) }
  }
}
