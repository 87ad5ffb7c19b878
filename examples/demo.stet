// Uses the library directly: it builds the records in code, settles them and prints the letter.
// In another project, the import is of tax/reprorate.
import reprorate { Adjustment, Bill, Estimate, Parcel, Records, Sale }
import time

fn main() {
  sale = Sale {
    id: "S-1",
    lot: "elm",
    closing: time.Date { year: 2025, month: 4, day: 11 },
    seller: "Ann",
    buyer: "Bo",
    clause: :adjust(Adjustment { threshold: 25 }),
    estimates: [Estimate { year: 2025, credit: 900 }],
  }

  due = time.Date { year: 2026, month: 3, day: 1 }
  report = reprorate.settle(Records {
    parcels: [Parcel { id: "elm", owner: "Ann" }],
    sales: [sale],
    bills: [Bill { id: "T-1", lot: "elm", year: 2025, due, amount: 3650 }],
  })

  for settlement in report.settlements {
    Console.print("The seller owes {settlement.balance}.\n")
    Console.print(reprorate.letter(settlement))
  }
}
