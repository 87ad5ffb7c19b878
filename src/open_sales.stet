// The list of sales that still have a balance or a year to wait for, as CSV.
import ./settlements { Settlement }

const header = "sale,lot,payer,payee,amount,waiting_for\n"

pub fn write(settlements: [Settlement]) -> Text {
  header + settlements.filter_map(settlement => row(settlement)).join("")
}

fn row(settlement: Settlement) -> Text? {
  if not settlement.is_open() { return none }

  sale = settlement.sale
  parties = if settlement.balance > 0 {
    "{field(sale.seller)},{field(sale.buyer)}"
  } else if settlement.balance < 0 {
    "{field(sale.buyer)},{field(sale.seller)}"
  } else {
    ","
  }

  years = settlement.waiting_years.map(year => "{year}").join(" ")
  "{field(sale.id)},{field(sale.lot)},{parties},{settlement.balance.abs()},{years}\n"
}

// Only a comma or a quote mark calls for quotes here, where csv.Writer would also quote a name that
// starts with a byte-order mark. A name never has a line break.
fn field(name: Str) -> Text {
  if name.has(',') or name.has('"') { `"` + name.replace(`"`, `""`) + `"` } else { name }
}
