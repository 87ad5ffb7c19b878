// What a brokerage enters: parcels, sales and bills. The types check each value by itself, and the
// other modules check that the values agree with one another.
import json { Json }
import time

pub type Usd = Decimal(2)
pub type Amount = Usd where it >= 0, "can't be negative"
pub type PositiveAmount = Usd where it > 0, "must be more than 0"

// A person's name, or the id of a lot, a sale or a bill. Names are printed in letters, so a line
// break in one could forge a line.
pub type Name = Text where is_name(it), "must be one line of text that isn't blank"

// A tax year is named by the calendar year that it starts in. Four digits are required so that 25
// isn't taken for 2025, and a year that starts in 9999 could end after the last date.
pub type Year = Int where 1000 <= it <= 9998
pub type Date = time.Date where 1000 <= it.year <= 9998, "must be in the years 1000 to 9998"

pub data Records {
  parcels: List<Parcel>,
  splits: List<Split> = [],
  sales: List<Sale> = [],
  bills: List<Bill> = [],
}

pub data Parcel {
  id: Name,
  owner: Name,  // Who owned it before any of the sales.
  tax_year_starts: time.Month = 1,
}

// A parcel, or a lot from an earlier split, that's replaced by new lots.
pub data Split { lot: Name, date: Date, into: NewLots }
pub type NewLots = List<NewLot> where not it.is_empty(), "can't be empty"

// The new lots share a bill for the undivided land by weight, such as their assessed values.
pub data NewLot { id: Name, weight: Weight }
pub type Measure = Decimal(6)
pub type Weight = Measure where it > 0, "must be more than 0"

pub data Sale {
  id: Name,
  lot: Name,
  closing: Date,
  possession: Date? = none,  // The handover, if the tax is split then and not at closing.
  seller: Name,
  buyer: Name,
  closing_day: Party = :buyer,  // Who bears the tax for the day of closing, or of possession.
  clause: Clause,
  estimates: List<Estimate> = [],
  transfers: List<Transfer> = [],
}

// A possession that's more days than this after its closing is taken for a mistyped year.
pub const max_stay = 1000

pub type Party = seller | buyer

// The contract's adjustment clause.
pub type Clause = final | adjust(Adjustment)
pub data Adjustment { threshold: Amount = 0, settle: Settling = :together }

// Whether a sale's tax years are settled on their total, or each by itself.
pub type Settling = together | yearly

pub fn Clause.is_yearly(self) -> Bool { self is :adjust(terms) and terms.settle is :yearly }

// What the seller credited the buyer at closing. It's negative if the buyer credited the seller.
pub data Estimate { year: Year, credit: Usd }

// Money that has changed hands since closing.
pub data Transfer {
  by: Name,  // The sale's seller or its buyer, who paid the other.
  date: Date,
  amount: PositiveAmount,
  year: Year? = none,  // The tax year that it's for. It's held while that year waits for a bill.
}

pub data Bill {
  id: Name,
  lot: Name,
  year: Year,
  due: Date,
  amount: Amount,  // What the county asks for, after exemptions.
  exemptions: List<Exemption> = [],
  // If there are none, whoever holds each lot's deed on the due date pays its part.
  payments: List<Payment> = [],
}

// What one owner paid the county, or will pay, such as an installment.
pub data Payment { by: Name, amount: Amount, lot: Name? = none }

// A personal exemption, such as a homestead or a veteran's.
pub data Exemption {
  holder: Name,
  amount: Amount,     // The tax that it took off the bill, and not the assessed value.
  lot: Name? = none,  // The lot that it's for, if the bill covers several of the holder's.
}

pub Records is Json
pub Clause is Json { tag = :member("type") }

// Reads records from JSON. An unknown field is refused, since skipping a misspelled one would
// change who owes what.
pub fn read(source: [u8]) -> Records { json.decode_strict<Records>(source) }

fn is_name(text: Str) -> Bool {
  not text.is_blank() and not text.chars.any(c => c.is_unsafe_to_print())
}
