import ./answers { refusal }
import ./helpers { date, together, transfer, two_credits }
import ./proration
import ./records { Clause, Transfer }

// The transfer follows a good one, on a sale that may be final or have no bills yet.
fn refusal_with(entered: Transfer) -> Text? {
  refusal(two_credits(each(Clause.final, together), [transfer("Ann", 1), entered], each(0, 2)))
}

test "a transfer has to be by the seller or the buyer" {
  expect refusal_with(transfer("Cy", 100))
    == "sale S1: it has a transfer by Cy, who is neither its seller nor its buyer"
  expect refusal_with(transfer("Bo", 100)) is none
}

test "a transfer may be dated from the day of closing" {
  expect refusal_with(Transfer { ..transfer("Ann", 100), date: date("2025-02-13") })
    == "sale S1: it has a transfer on 2025-02-13, which is before its closing"
  expect refusal_with(Transfer { ..transfer("Ann", 100), date: date("2025-02-14") }) is none
}

test "a transfer may only name a year that has an estimate" {
  expect refusal_with(transfer("Ann", 100, 2026))
    == "sale S1: it has a transfer for 2026, but no estimate for that year"
  expect refusal_with(transfer("Ann", 100, each(2024, 2025))) is none
}

test "a year that the sale waits for can't be named without an estimate" {
  var records = two_credits(together, [transfer("Ann", 100, 2025)], billed: 1)
  records.sales[0].estimates.truncate(1)
  expect proration.settle(records) fails :transfer_without_estimate("S1", 2025)
}

test "transfers count toward the limit on money" {
  most = transfer("Bo", 92_233_720_368_547_758.07)
  expect proration.settle(two_credits(together, [most, most])) fails :too_much_money
}
