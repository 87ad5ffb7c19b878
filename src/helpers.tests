// Short ways to write and try records in tests.
import time
import ./days { Day }
import ./proration
import ./records {
  Adjustment, Amount, Bill, Clause, Date, Estimate, Name, NewLot, Parcel, PositiveAmount, Records,
  Sale, Split, Transfer, Weight, Year,
}

pub fn date(text: Str) -> Date { time.Date.parse(text) else panic("{text} isn't a date") }

pub fn day(text: Str) -> Day { date(text).day_number() }

// A sale that's adjusted for any difference. Its id is like "Ann>Bo".
pub fn sale(lot: Name, closing: Str, seller: Name, buyer: Name) -> Sale {
  Sale {
    id: "{seller}>{buyer}",
    lot,
    closing: date(closing),
    seller,
    buyer,
    clause: :adjust(Adjustment {}),
  }
}

pub const elm = Parcel { id: "elm", owner: "Ann" }

pub fn split(lot: Name, on: Str, into: [(Name, Weight)]) -> Split {
  Split { lot, date: date(on), into: into.map(((id, weight)) => NewLot { id, weight }) }
}

// A bill that's due on March 1 of the next year. Its id is like "elm-2025".
pub fn bill(lot: Name, year: Year, amount: Amount) -> Bill {
  Bill { id: "{lot}-{year}", lot, year, due: date("{year + 1}-03-01"), amount }
}

pub fn transfer(by: Name, amount: PositiveAmount, year: Year? = none) -> Transfer {
  Transfer { by, date: date("2026-09-01"), amount, year }
}

pub const together: Clause = :adjust(Adjustment { threshold: 50 })
pub const yearly: Clause = :adjust(Adjustment { threshold: 50, settle: :yearly })

// Ann sells to Bo in sale S1, with credits for 2024 and 2025. Only the first `billed` of those
// years have their bills, which leave differences of $1,700 and $180 in Bo's favor.
pub fn two_credits(clause: Clause, transfers: [Transfer] = [], billed: Size = 2) -> Records {
  sold = Sale {
    ..sale("p", "2025-02-14", "Ann", "Bo"),
    id: "S1",
    clause,
    estimates: [Estimate { year: 2024, credit: 5620 }, Estimate { year: 2025, credit: 700 }],
    transfers,
  }

  bills: List<Bill> = [
    Bill { id: "T24", lot: "p", year: 2024, due: date("2025-08-01"), amount: 7320 },
    Bill { id: "T25", lot: "p", year: 2025, due: date("2026-08-01"), amount: 7300 },
  ]

  Records { parcels: [Parcel { id: "p", owner: "Ann" }], sales: [sold], bills: bills[..billed] }
}

// Ann sells to Bo in sale S1, and stays on until April 1. The bill is $20 a day.
pub fn stayed_on() -> Records {
  sold = Sale {
    ..sale("p", "2025-02-14", "Ann", "Bo"),
    id: "S1",
    possession: date("2025-04-01"),
    estimates: [Estimate { year: 2025, credit: 1500 }],
  }

  t25 = Bill { id: "T25", lot: "p", year: 2025, due: date("2026-08-01"), amount: 7300 }
  Records { parcels: [Parcel { id: "p", owner: "Ann" }], sales: [sold], bills: [t25] }
}

// Returns why the records are refused, or none if they're accepted.
pub fn refusal(of: Records) -> Text? {
  _ = proration.settle(of) catch problem { return "{problem}" }
  none
}
