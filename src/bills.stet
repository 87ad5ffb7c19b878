// A real bill, divided among the lots that it covers and their owners.
import ./days { Span }
import ./land { Land }
import ./records { Bill }
import ./shares { LotTax }

pub type Division { pub readonly bill: Bill, pub readonly lots: List<LotTax> }
  // The shares add up to the bill, to the cent.
  claim @lots.sum(lot => lot.total()) == @bill.amount.units

pub fn divide(land: Land, bill: Bill) -> Division {
  claim if succeeds { result.bill == bill }

  whole = land.find(bill.lot)
  year = days.tax_year(bill.year, land.lots[whole].tax_year_starts)

  // A split that comes after the year is over and paid for mustn't move a cent of this bill.
  as_of = max(year.end - 1, bill.due.day_number())
  lots = land.apportion(whole, bill.amount, as_of).map(portion => {
    lot = land.lots[portion.lot]
    LotTax.divide(lot.name, lot.title, year, portion.tax)
  })

  Division { bill, lots }
}
