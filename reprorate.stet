// The library, as another project sees it after `stet add`. README.md has the steps.
pub module

import json
import ./src/accounts
import ./src/bills
import ./src/clauses
import ./src/days
import ./src/letters
import ./src/open_sales as open_list
import ./src/problems
import ./src/proration
import ./src/records
import ./src/settlements
import ./src/shares
import ./src/statements

// Reads records from JSON. They can also be built in code.
pub fn read(source: [u8]) -> Records fails json.Error { records.read(source) }

// Divides every bill and settles every sale, or says why the records are refused.
pub fn settle(entered: Records) -> Report fails Problem { proration.settle(entered) }

// Returns a sale's letter, which says who owes whom or why the estimate stands.
pub fn letter(settlement: Settlement) -> Text { letters.write(settlement) }

// Returns a bill's table of shares, by lot and owner.
pub fn statement(division: Division) -> Text { statements.write(division) }

// Returns the sales that have a balance or a waiting year, as CSV.
pub fn open_sales(report: Report) -> Text { open_list.write(report.settlements) }

// What goes in.
pub type Records = records.Records
pub type Parcel = records.Parcel
pub type Split = records.Split
pub type NewLots = records.NewLots
pub type NewLot = records.NewLot
pub type Weight = records.Weight
pub type Measure = records.Measure
pub type Sale = records.Sale
pub type Party = records.Party
pub type Clause = records.Clause
pub type Adjustment = records.Adjustment
pub type Settling = records.Settling
pub type Estimate = records.Estimate
pub type Transfer = records.Transfer
pub type Bill = records.Bill
pub type Payment = records.Payment
pub type Exemption = records.Exemption
pub type Name = records.Name
pub type Year = records.Year
pub type Date = records.Date
pub type Amount = records.Amount
pub type PositiveAmount = records.PositiveAmount
pub type Usd = records.Usd

// What comes out.
pub type Report = proration.Report
pub type Division = bills.Division
pub type LotTax = shares.LotTax
pub type Share = shares.Share
pub type Span = days.Span
pub type Day = days.Day
pub type Settlement = settlements.Settlement
pub type Outcome = clauses.Outcome
pub type Account = accounts.Account
pub type Line = accounts.Line
pub type Problem = problems.Problem
pub type Kind = problems.Kind
