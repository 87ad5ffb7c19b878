import ./helpers { together, transfer, two_credits, yearly }
import ./proration
import ./records { Records }

fn settled(records: Records) -> Settlement { proration.settle(records).settlements[0] }

fn balance_after(transfers: [Transfer]) -> Usd { settled(two_credits(together, transfers)).balance }

test "the balance is what the contract calls for, less the seller's transfers, plus the buyer's" {
  expect balance_after([]) == 1880
  expect balance_after([transfer("Ann", 1880)]) == 0
  expect balance_after([transfer("Ann", 1700, 2024), transfer("Ann", 180, 2025)]) == 0
  expect balance_after([transfer("Ann", 2000)]) == -120
  expect balance_after([transfer("Ann", 2000), transfer("Bo", 120)]) == 0
  expect balance_after([transfer("Bo", 100)]) == 1980
}

test "the threshold never applies to the balance" {
  expect balance_after([transfer("Ann", 1875)]) == 5
  expect balance_after([transfer("Ann", 1880.01)]) == -0.01
}

test "all that was paid goes back if a corrected bill takes the difference below the threshold" {
  var records = two_credits(together, [transfer("Ann", 1880)])
  records.bills[0].amount = 6320
  expect settled(records).balance == -1000

  records.bills[0].amount = 5470
  expect settled(records).outcome == :below_threshold(30, 50)
  expect settled(records).balance == -1880
}

test "a sale that's settled together has no balance while any year waits" {
  paid = transfer(each("Ann", "Bo"), 1700, each(none, 2024, 2025))
  waiting = settled(two_credits(together, [paid], billed: 1))
  expect waiting.balance == 0 and waiting.waiting_years == [2025] and not waiting.counts(paid)
  expect settled(two_credits(together, [paid], billed: 0)).waiting_years == [2024, 2025]
}

test "a final sale has no balance, and waits for nothing" {
  paid = transfer(each("Ann", "Bo"), 100)
  closed = settled(two_credits(:final, [paid], billed: each(0, 1, 2)))
  expect closed.balance == 0 and closed.waiting_years == [] and not closed.counts(paid)
}

test "the largest transfer that's accepted is counted exactly" {
  expect balance_after([transfer("Bo", 46_116_860_184_252_939.03)]) == 46_116_860_184_254_819.03
  expect balance_after([transfer("Bo", 46_116_860_184_252_939.04)]) fails :too_much_money
}

// Returns the balance if the sale is yearly, and if it's settled together.
fn balances_on_credits(for_2024: Usd, for_2025: Usd) -> List<Usd> {
  [yearly, together].map(clause => {
    var records = two_credits(clause)
    records.sales[0].estimates[0].credit = for_2024
    records.sales[0].estimates[1].credit = for_2025
    settled(records).balance
  })
}

test "on a yearly sale, the threshold applies to each year's difference alone" {
  expect balances_on_credits(5620, 910) == [1700, 1670]
  expect balances_on_credits(5620, 930) == [1650, 1650]
  expect balances_on_credits(7280, 840) == [0, 80]
  expect balances_on_credits(7270, 830.01) == [50, 99.99]
  expect balances_on_credits(7220, 970) == [10, 0]
}

test "a yearly sale settles a year as soon as it's billed, even before an earlier one" {
  first = settled(two_credits(yearly, billed: 1))
  expect first.balance == 1700 and first.waiting_years == [2025]

  var records = two_credits(yearly)
  _ = records.bills.remove(0)
  expect settled(records).balance == 180 and settled(records).waiting_years == [2024]
}

test "a yearly sale has no balance while every year waits" {
  paid = transfer(each("Ann", "Bo"), 300, each(none, 2025))
  waiting = settled(two_credits(yearly, [transfer("Ann", 1700), paid], billed: 0))
  expect waiting.balance == 0 and waiting.outcome == :awaiting_bills and not waiting.counts(paid)
}
