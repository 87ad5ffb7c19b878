// A bill's shares in plain text, for the brokerage's own files.
import ./bills { Division }
import ./wording { dollars }

pub fn write(division: Division) -> Text {
  bill = division.bill
  var text = "Bill {bill.id} for {bill.lot}, tax year {bill.year}: {dollars(bill.amount)}\n"
  for lot in division.lots {
    shown = lot.shares.filter(share => not share.is_idle())
    rows = shown.map(share => wording.share_cells(share.owner, share))
    text.add("\nLot {lot.lot}: {dollars(lot.amount())}\n{wording.share_table(rows)}\n")
  }

  text
}
