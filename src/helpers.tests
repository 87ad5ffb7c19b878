// Short ways to write records in tests.
import time
import ./days { Day }
import ./records {
  Adjustment, Amount, Bill, Clause, Date, Estimate, Exemption, Name, NewLot, Parcel, PositiveAmount,
  Records, Sale, Split, Transfer, Weight, Year,
}

pub fn date(text: Str) -> Date { time.Date.parse(text) else panic("{text} isn't a date") }

pub fn day(text: Str) -> Day { date(text).day_number() }

// A sale that's adjusted for any difference. Its id is like "Ann>Bo".
pub fn sale(lot: Name, closing: Str, seller: Name, buyer: Name) -> Sale {
  Sale {
    id: "{seller}>{buyer}",
    lot,
    closing: date(closing),
    seller,
    buyer,
    clause: :adjust(Adjustment {}),
  }
}

pub const elm = Parcel { id: "elm", owner: "Ann" }

pub fn split(lot: Name, on: Str, into: [(Name, Weight)]) -> Split {
  Split { lot, date: date(on), into: into.map(((id, weight)) => NewLot { id, weight }) }
}

// A bill that's due on March 1 of the next year. Its id is like "elm-2025".
pub fn bill(lot: Name, year: Year, amount: Amount) -> Bill {
  Bill { id: "{lot}-{year}", lot, year, due: date("{year + 1}-03-01"), amount }
}

pub fn transfer(by: Name, amount: PositiveAmount, year: Year? = none) -> Transfer {
  Transfer { by, date: date("2026-09-01"), amount, year }
}

pub const together: Clause = :adjust(Adjustment { threshold: 50 })
pub const yearly: Clause = :adjust(Adjustment { threshold: 50, settle: :yearly })

// Many tests are about parcel p, its sale S1 and its bills T24 and T25.
pub const p = Parcel { id: "p", owner: "Ann" }

pub fn s1(closing: Str) -> Sale { Sale { ..sale("p", closing, "Ann", "Bo"), id: "S1" } }

// A bill for p that's due on August 1 of the next year. Its id is like "T25".
pub fn bill_on_p(year: Year, amount: Amount, exemptions: [(Name, Amount)] = []) -> Bill {
  Bill {
    id: "T{year % 100}",
    lot: "p",
    year,
    due: date("{year + 1}-08-01"),
    amount,
    exemptions: exemptions.map(((holder, saved)) => Exemption { holder, amount: saved }),
  }
}

// Unless it's given another amount, it's $20 a day.
pub fn t25(amount: Amount = 7300, exemptions: [(Name, Amount)] = []) -> Bill {
  bill_on_p(2025, amount, exemptions)
}

// Ann sells to Bo in sale S1, with no estimate.
pub fn sold_in_april(billed: Bill) -> Records {
  Records { parcels: [p], sales: [s1("2025-04-01")], bills: [billed] }
}

// Ann sells to Bo in sale S1, with credits for 2024 and 2025. Only the first `billed` of those
// years have their bills, which leave differences of $1,700 and $180 in Bo's favor.
pub fn two_credits(clause: Clause, transfers: [Transfer] = [], billed: Size = 2) -> Records {
  sold = Sale {
    ..s1("2025-02-14"),
    clause,
    estimates: [Estimate { year: 2024, credit: 5620 }, Estimate { year: 2025, credit: 700 }],
    transfers,
  }

  bills: List<Bill> = [bill_on_p(2024, 7320), t25()]
  Records { parcels: [p], sales: [sold], bills: bills[..billed] }
}

// Ann sells to Bo in sale S1, and stays on until April 1.
pub fn stayed_on() -> Records {
  sold = Sale {
    ..s1("2025-02-14"),
    possession: date("2025-04-01"),
    estimates: [Estimate { year: 2025, credit: 1500 }],
  }

  Records { parcels: [p], sales: [sold], bills: [t25()] }
}
