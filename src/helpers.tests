// Short ways to write and try records in tests.
import time
import ./days { Day }
import ./proration
import ./records {
  Adjustment, Amount, Bill, Date, Name, NewLot, Parcel, Records, Sale, Split, Weight, Year,
}

pub fn date(text: Str) -> Date { time.Date.parse(text) else panic("{text} isn't a date") }

pub fn day(text: Str) -> Day { date(text).day_number() }

// A sale that's adjusted for any difference. Its id is like "Ann>Bo".
pub fn sale(lot: Name, closing: Str, seller: Name, buyer: Name) -> Sale {
  Sale {
    id: "{seller}>{buyer}",
    lot,
    closing: date(closing),
    seller,
    buyer,
    clause: :adjust(Adjustment {}),
  }
}

pub const elm = Parcel { id: "elm", owner: "Ann" }

pub fn split(lot: Name, on: Str, into: [(Name, Weight)]) -> Split {
  Split { lot, date: date(on), into: into.map(((id, weight)) => NewLot { id, weight }) }
}

// A bill that's due on March 1 of the next year. Its id is like "elm-2025".
pub fn bill(lot: Name, year: Year, amount: Amount) -> Bill {
  Bill { id: "{lot}-{year}", lot, year, due: date("{year + 1}-03-01"), amount }
}

// Returns why the records are refused, or none if they're accepted.
pub fn refusal(of: Records) -> Text? {
  _ = proration.settle(of) catch problem { return "{problem}" }
  none
}
