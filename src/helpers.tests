// Short ways to write records in tests.
import time
import ./days { Day }
import ./records { Adjustment, Date, Name, NewLot, Parcel, Sale, Split, Weight }

pub fn date(text: Str) -> Date { time.Date.parse(text) else panic("{text} isn't a date") }

pub fn day(text: Str) -> Day { date(text).day_number() }

// A sale that's adjusted for any difference. Its id is like "Ann>Bo".
pub fn sale(lot: Name, closing: Str, seller: Name, buyer: Name) -> Sale {
  Sale {
    id: "{seller}>{buyer}",
    lot,
    closing: date(closing),
    seller,
    buyer,
    clause: :adjust(Adjustment {}),
  }
}

pub const elm = Parcel { id: "elm", owner: "Ann" }

pub fn split(lot: Name, on: Str, into: [(Name, Weight)]) -> Split {
  Split { lot, date: date(on), into: into.map(((id, weight)) => NewLot { id, weight }) }
}
